# Pass the Coconut On

Ten thousand islanders pass painted coconuts across an archipelago, and nobody has a map. Each hands a coconut to whichever acquaintance lives nearest its address. It's a small-world experiment for a class, written in Stet and drawn by WebGPU.

    stet run      # serves it at http://127.0.0.1:8080
    stet prove    # proves the rules
    stet test     # runs the tests, some of them in Chromium
    slow/full_porches.sh    # tries the lists with 20,000 stranded, in about five minutes

- **Brush in friendships** of short, middling or enormous reach, or erase them. Trails take the color of the tie that carried the coconut. Brush a red heap, and its stranded coconuts stream away.
- **Undo a stroke** that slipped, with the button beside the brushes, Ctrl+Z or ⌘Z.
- **Race the mixtures.** Each recipe that you try, and each mix of your own, is ranked by its handovers on the same 1,000 addresses. Give the race a size to make it fair, and see whether the same reach wins at 300 and at 3,000.
- **Bring any mix back** by choosing its row, and brush a variation without losing the original.
- **Click a coconut** to see its journey beside the shortest chain that existed all along, or **send your own** between any two huts.
- **Look through the porches** under "One coconut", and follow any coconut that's stranded.
- **Zoom in** as far as the porches, and point at a hut to see whom it knows. Stay for nightfall, or sail on to new islands.
- **With no mouse,** Tab to the map. The arrows, plus and minus move the view, Shift and the arrows move a cross, and Enter clicks there. In a list or the ranking, use the arrows, Page Up, Page Down, Home and End.

## What the owner has settled

- **Every stranded coconut can be reached,** even where heaps cover each other.
  - Zoomed in 16 times or more, each heap of two or more shows its count, which takes no clicks.
  - While no coconut is followed, "One coconut" lists the porches that have any, fullest first and then by name. A porch lists its coconuts, lowest number first. Choosing one follows it and leaves its porch clear of the toolbar, the count and the buttons, at any zoom and without zooming. A stranded coconut's story leads back to its porch's list.
  - With the whole map in view, every hut is either clear of those controls or can be dragged clear.
  - The counts and lists keep up with the post, and newcomers don't cost a student their place.
- **A race is Open, or has a size** of 100, 300, 1,000, 3,000 or 10,000 friendships. A visit starts in Open, and so do new islands, with all races and mixes forgotten.
  - In a sized race, neither the map nor any row ever has more friendships than the size. Brushes stop there, even partway through a dab, and the page says why. How much is used shows beside the brushes.
  - "All short", "All middling", "All enormous" and "Even blend" have exactly that many, or 3,000 in Open, and the blend's odd one is short. "A few of each" keeps its 150, so at 100 it's disabled. The same islands, race and recipe always give the same friendships.
  - Each race ranks just what was tried in it, on the same 1,000 addresses. A sized race begins with "Neighbors only". Returning to a race puts back the friendships that it was left with, and choosing the present race does nothing.
- **Choosing a row of the ranking brings back exactly the friendships that it was measured on.** Neither a row nor a recipe asks before it replaces those on the map.
- **A recipe, a row or a change of race finishes the mix that's being brushed.** It's ranked as it last stood, in the race where it was brushed, and is never changed or lost until it's removed or the islands are left. The next brushing or erasing that changes a friendship starts a new mix. Mixes are numbered in one series across the races, and no number is used twice.
- **A student's mix can be removed,** after a question that names it, unless it's the current row. A recipe's row can't be. Removing changes nothing on the map.
- **Choosing a row or a race is one change of friendships, as a recipe is.** One that's on the map both before and after has never ended, and any other is new. Coconuts are freed or stranded at once, and none is cleared away.
- **A stroke touches all that it passes over,** however short or quick, by mouse, finger or Enter.
  - It covers where it's pressed, where it's let go and the whole track between. It may miss the outermost pixel along the sides of its track, and touches nothing outside it.
  - A quick click or tap with a brush makes five friendships, even if it slips by up to 16 pixels.
  - While Enter is down, moving the cross brushes or erases as dragging the mouse does.
- **No friendship is made or ended by a press that was meant for a dialog, or by a pinch.** A double click or tap that closes a dialog does just what a single one does, whatever the tool.
- **Undo takes back the latest stroke,** and doesn't ask first. A stroke is all that a brush or the eraser does from pressing to letting go, by mouse, finger or Enter, and one that changes no friendship doesn't count.
  - The map then has exactly the friendships that it had just before the stroke.
  - The stroke's mix has the amounts and figures that it had before. If the stroke began that mix, its row goes, and the row that it began from is current again. If that row has since been removed, the mix stays, with the friendships that it began from.
  - However quickly a student presses, the ranking ends up showing the figures of what's on the map in its current row.
  - Time isn't wound back. Coconuts stay where they are, and are freed or stranded at once. One that's followed stays followed.
  - There's one step, and no redo. The button is disabled while there's no stroke to take back. Changing the tool, view, tab or pace doesn't lose the stroke.
  - It does nothing in the middle of a stroke, or while a dialog is open.
- **The browser asks before a reload, or before the page is left,** once a brush or the eraser has changed a friendship on the present islands, in any race, even if that mix has since been replaced or removed. Nothing is saved, and every visit starts on the same islands.
- **"Fastest" is the fewest handovers among the coconuts that arrive,** and their share is shown beside it.
- **The neighbors never change on one set of islands,** or else the race wouldn't be fair.

## Limits

The owner has settled these as they are.

- Friendships that Undo brings back are new to a shortest chain.
- Choosing any row loses the Undo, even if it's the current row.
- A brush that's held goes on dabbing, so a slow click is two dabs.
- A stroke goes on under the sidebar.
- "Follow a new coconut" doesn't move the view while paused.
- One heap's count can lie over a followed coconut on the next porch.

## The rules, and what's proved

These are proved, in site/src/rules and site/src/world, for any order of events on one set of islands. A reload or new islands starts everything afresh. A tie joins two neighbors or two friends, and an islander's address book lists their ties.

- **Every handover brings a coconut strictly closer to its address,** in a straight line, so it never returns to a porch that it has left.
- **A holder uses only what they know.** The coconut goes to someone in their own address book, nobody in that book lives closer, and nobody else's ties affect the choice. No book has a wrong address in it.
- **A coconut with no closer friend to go to stays on that porch.** It's stranded as soon as it lands there or is painted there, and time never moves it. It's freed exactly when a change of ties gives its holder a closer friend, and stranded again at once if they lose that friend before it leaves.
- **The count balances:** painted = on the way + on porches + delivered. A coconut counts as delivered just when it lands on its addressee's porch. None is lost or delivered twice, and no two share a number.
- **Every stranded coconut is listed exactly once,** under the porch that it's on, with its own sender and addressee, and can be found by its number, so it can be followed. Each porch that has any is listed once, its count is the length of its list, and the counts add up to "on porches". Porches come fullest first and then by name, and coconuts by number.
- **A coconut stays itself.** Nothing changes its sender, its address, when it set out or the handovers that it has already had. One that's on the way is due within two seconds of play, and time leaves it alone until then. Then it's handed on once, delivered or stranded.
- **The shortest chain is a real chain, and none is shorter,** among the ties that were there all along. If none is found, there is none. Of several that are equally short, it's one that gets closer at every step, if any does.
- **A tie was there all along just if it was on the map when the coconut set out, and hasn't left it since.** One that left and came back is new, even if Undo brought it back. Ties are always mutual.
- **No change of ties goes unrecorded.** A counter, which the heaps, the ranking and the stories watch, goes up whenever a tie is made or ended. A press that does neither frees no coconut. Homes never move.
- **The followed coconut's story is true.** Until delivery, it has the real coconut, says rightly whether that's on the way or stranded, and has the shortest chain for its own sender, address and start. It says "delivered" only of a coconut that was, and is then left as it is.
- **Its closing sentence is chosen rightly.** "Friendships changed" is chosen just when a tie was made or ended between setting out and now, or delivery. "Nobody with a map could have done better" needs a delivered coconut that no route beats, and "nobody could have delivered this one" needs there to be no route. What's said of the chain's steps is true of them, and a step that gets no closer is only blamed if every chain without one is longer.
- **Neither the map nor any row has more friendships than its race has room for,** which is never more than 12,000. The map counts as full at just that many. A brush ends no tie, and the eraser makes none. The four large recipes have exactly the race's size, or 3,000 in Open, and only "A few of each" at 100 is refused.
- **A row brings back exactly the friendships that its figures were measured on,** and becomes the current row. Its amounts count those friendships, and all rows are measured on the same addresses. Until a brush or the eraser changes the map, it has just the current row's friendships. No coconut is cleared away by a recipe, a row or a change of race.
- **A race comes back with the friendships that it was left with,** or begins with "Neighbors only". Choosing the present race changes nothing. Its ranking has all of its own rows, and no others.
- **A recipe, a row or a change of race finishes the mix that's being brushed,** as it last stood and in its own race, whether or not the ranking had caught up.
- **A finished mix is never changed or lost,** except by removing it. Removing takes out just that row, only if it's a mix and isn't current, and leaves the map and the coconuts alone. No mix's number is used twice.
- **After an Undo, the map has exactly the friendships that it had just before the stroke.** It takes back the latest stroke that changed a friendship. A stroke can be undone once, until there's a newer one or its mix is finished. With no stroke to take back, Undo changes nothing.
- **After an Undo, the current row was measured on what's on the map,** whether or not the ranking had caught up. If the stroke began its mix and the row that it began from is still there, that row is current and the mix is gone. Otherwise the mix is current, and is still being brushed. No finished mix changes.
- **Undo doesn't wind time back.** Every coconut is still out, with the same journey so far, "painted" and "delivered" don't change, and the same coconut is followed.
- **No recipe, row, race, brush, eraser or Undo makes or parts neighbors,** and every row is scored among the same neighbors as are on the map.

The proofs don't cover the page itself, or a call that panics or never ends. Ranges, such as of ids and places, are checked at run time wherever they aren't proved. These are only tested:

- That the ranking's figures, "Handovers" and "Arrive", are worked out rightly. What's proved is which friendships and addresses they're measured on. After generated changes, they're compared with what the real post delivers.
- That a row, a race or an Undo brings back the very same figures. "Exactly the friendships" proves who knows whom, but not each address book's order, which decides between friends who are equally close.
- That the page keeps the clock ticking and passes on the right huts, patches, recipe, race or row, and that the panels print the right figures and words. Each closing sentence's wording has a test.
- That the heaps, the web of friendships and the ranking catch up after a change of ties.
- That the page draws the lists and follows the coconut that's chosen. That the lists keep up with the post, keep a student's place, fit a phone and work by mouse, touch and keys, and that the heaps' counts show close up, take no clicks and never cover each other.
- That a recipe's friendships are the same whatever came before, and are Open's at 3,000. That the ranking is in order, and that mixes count up from 1 with no gaps. Generated runs of races, rows, brushes, removals and Undo are compared with a plain model.
- That removing asks first, that new islands forget the races, and that races, rows and removing work by mouse, touch and keys, fit a phone and keep the current row in view.
- That a stroke runs from pressing to letting go, by mouse, finger or Enter, and that Undo does nothing meanwhile or while a dialog is open. That its button and keys work and fit a phone.
- That the browser asks before a reload just when there has been brushwork. A phone's browser may not ask at all.
- That each tool does the same from the keyboard as with a mouse.
- That a stroke touches all that it passes over, and nothing else. Drawn strokes of the eraser by mouse, finger and Enter, and drawn slips of a brush, are compared with each hut's distance from the track.
- That a pinch changes no friendship, and that the second half of a double press on a dialog changes nothing.
- That a chosen coconut's porch is left clear of the controls, and that any hut can be dragged clear, in windows down to 260 pixels high.
- That brushes can fill the map to its limit, and that painting stops at 20,000 stranded coconuts, says so and starts again.
- That a click picks the right coconut or hut, and that a brush touches the hut that it's on. These are compared with what's drawn, at any zoom.
- The islands, the neighbors, the lengths of each reach, whom a brush or the eraser touches, the recipes and the ranking. On three archipelagos, 3,000 middling friendships beat as many short or enormous ones.
- All that you see, including that stranded coconuts show. Page tests on a software GPU look for the sea, land, huts, coconuts, heaps, trails, friendships, deliveries, nightfall, the brush and both routes, and read the page's figures. Nothing has been run on a real GPU.

## Where the brief was silent

- Neighbors are the nearest hut in each of six directions, up to 1,050 m away, so they reach across narrow straits. Coconuts are stranded by wider water.
- Short is up to 1.5 km, middling up to 5 km, and enormous anything longer.
- The ranking's practice coconuts aren't in the count.
- "All along" means from when the coconut set out until now, or until its delivery. So one that's helped by a later friendship, or by one that has since ended, can beat its chain.
- A step of a chain is "away from the address" only if it ends strictly farther off.
- A friendship that's on the map just before and just after a recipe, a row or a change of race doesn't flash as a new one does. A press that changes no friendship leaves every coconut's story as it was.
- A click follows the coconut that's drawn on top at that spot, or else the one whose middle is drawn nearest, within 26 pixels. In a heap, earlier arrivals lie on top, and traveling coconuts pass over them. The followed coconut is drawn large, over all the rest, at the end of its trail, and a click on it keeps it, even once it's delivered.
- A heap's count stands on a stalk above its porch, and the stalk grows if another count is in the way.
- Choosing a coconut from a list moves the view but doesn't zoom it, and on a phone it scrolls back up to the map. Its porch is kept clear of the hints too, if there's room, and stays clear when the phone is turned. Zooming out by a button, a key or the wheel brings the whole map back to the middle. "Let it go" still returns to the mixtures, and "One coconut" then opens at the porches.
- A hut is picked in the same way, by its roof or its porch. A brush touches the huts whose porches it covers, and close up it grows, so that it reaches a porch from the roof.
- A brush dabs every 17 pixels, every 80 ms, and when it's let go. Each dab's five friendships are drawn from all the huts that it has passed over since the last. Enter dabs as it goes down and as it repeats, and otherwise only if the cross has moved over the map.
- A track runs straight between the places that the browser reports. It includes what the view moves under the brush, but not a jump that comes from zooming. Only the pointer or key that began a stroke can move it.
- A finger waits a little over a quarter of a second before it brushes, in case it's the start of a pinch, and then its track catches up. Lifting it ends the wait. A second finger that lands later than that ends a real stroke, which Undo can take back.
- The second half of a double press on a dialog is one that comes within 0.6 seconds and 48 pixels of the first. It doesn't reach any control either.
- Half of a brush's friendships go to people with stranded coconuts, if it covers any.
- The ranking scrolls once it's longer than its room, which is six rows at 1,100 by 700, and the current row is scrolled into view whenever it changes. Removing a mix doesn't finish the one that's being brushed.
- A recipe, a row or a change of race leaves no stroke to undo, since it finishes the mix, and a finished mix is never changed. If one is chosen in the middle of a stroke, the rest of that stroke is a new one. Removing a mix, or choosing the present race, keeps the stroke.
- The Undo button is also disabled in the middle of a stroke. A stroke by Enter ends if the map loses the focus. On a phone the button is above the tools, so that they keep their size.
- Undo is one change of friendships, as a row is. A mix that it takes away has used up its number, even if its row hadn't shown yet, and the browser still asks before a reload. A mix that it leaves is still being brushed.
- Open has room for 12,000 friendships, and shows how many are used as a sized race does.
- There's no limit on mixes. Each keeps its friendships in about 1 MB of the browser's memory.
- Stranded coconuts are never cleared away, so islanders stop painting while 20,000 are waiting.

## The code

In site/src, rules/ has the rules of the post, in whole numbers. world/ builds the islands, runs the experiment and tells the stories, picture/ has the shaders, and panels/ the markup. session.stet holds the page's state, hand.stet takes the pointer and the keys that move it, brush.stet keeps a stroke's track, and stage.stet runs the frames.

The page uses Stet's look, icons, tabs, dialogs, tooltips, shortcuts, data table and gestures. Of extra/zoomable it uses only the buttons, since the canvas has to be drawn afresh at each zoom and a drag is often a brush stroke. It leaves out extra/panes, since the sidebar has one good width and goes below the map on a phone, and toasts, since its notices last as long as their causes do. The races are plain buttons, and not tabs or radio buttons, since an arrow key that passed over a race would end friendships on its way. The ranking and the lists of porches and coconuts are data tables, with widgets/list_keys for the keys. They scroll and don't use the table's pages, since a newcomer could push a row onto another page. They aren't an extra/tree_view, since they have columns, and typing in a tree would compete with the page's shortcuts.
