# Pass the Coconut On

This is an experiment for a class that's studying small worlds. Ten thousand islanders pass painted coconuts across an archipelago, and nobody has a map. Each hands a coconut to whichever acquaintance lives nearest its address. Students brush in friendships of short, middling or enormous reach, race mixtures of them to see which delivers fastest, and compare a coconut's journey with the shortest chain that existed all along.

It's a web page with no server, written in Stet and drawn by WebGPU.

## Run a race, and follow a coconut

Run this in the project's folder, and open http://127.0.0.1:8080 in a browser that has WebGPU.

    stet run

1. Press Pause, at the top of the map. The counts of coconuts depend on how soon you press it, but the figures below don't.
2. Beside "Race", press **300**. Then press **All short**, **All enormous** and **All middling**. Each of these recipes puts 300 friendships on the map, and gets a row in the ranking.
3. Press **3,000**, and then the same three recipes, in the same order. Enormous reach won the small race, but middling reach wins this one:

   | Mixture | Handovers at 300 | Arrive | Handovers at 3,000 | Arrive |
   |-|-|-|-|-|
   | All middling | 39.0 | 88% | 20.7 | 96% |
   | All enormous | 38.2 | 89% | 24.6 | 92% |
   | All short | 44.7 | 85% | 29.5 | 88% |
   | Neighbors only | 47.7 | 86% | 47.7 | 86% |

4. Press **One coconut**, which lists the porches where coconuts are stranded. Choose **Kinimu**, and then **226**.
5. Read the story of "Coconut 226, from Waitala to Vanale". It's stuck on Kinimu's porch, 4.8 km short, with **10** handovers so far and **28** in the shortest chain. The map shows its journey, and the chain in blue.

From there, press Play, pick up a brush, and brush a red heap to see its coconuts stream away. You can also click any coconut to follow it, send your own between two huts, zoom in and point at a hut to see whom it knows, stay for nightfall, or sail to new islands. "How it works" lists the keys.

## What's proved, and what's only tested

    stet prove              # proves the claims
    stet test               # runs the tests, many of them in Chromium
    slow/full_porches.sh    # tries the lists with 20,000 stranded, in a few minutes

It's proved that coconuts are passed by the rules and are all accounted for, that a story and its shortest chain are true, and that races, rows and Undo put the right friendships on the map. Each rule below that's proved begins with *Proved*. The proofs are in site/src/rules and site/src/world, and hold for any order of events on one set of islands. They don't cover the page itself, or a call that panics or never ends. Ranges, such as those of ids and places, are checked at run time wherever they aren't proved.

The other rules are at most tested, and these are the main gaps:

- It's proved which friendships and addresses a row is measured on, but working out its figures and its place is only tested. After generated changes, the figures are compared with what the real post delivers, and the ranking with a plain model.
- "Exactly the friendships" proves who knows whom, but not the order of each address book, which decides between friends who are equally close. So it's only tested that the very same figures come back.
- Making the islands and their neighbors, the length of each reach, and whom a brush or a recipe befriends are only tested. On three archipelagos, 3,000 middling friendships beat as many short or enormous ones.
- It's only tested that the page keeps the clock ticking, passes on what was pressed, keeps up with each change, and prints the right figures and words. Page tests do that by mouse, finger and keys, and at a phone's size. They compare strokes with each hut's distance from the track, and clicks with what's drawn.
- All that you see is only tested, including that stranded coconuts show. The tests look at the pixels of a software GPU, and nothing has been run on a real GPU or touch screen.

## Rules that must always hold

A *tie* joins two neighbors or two friends, and an islander's address book lists their ties.

- *Proved:* Every handover brings a coconut strictly closer to its address, in a straight line, so it never returns to a porch that it has left.
- *Proved:* A holder uses only what they know. The coconut goes to someone in their own book, nobody in that book lives closer, and nobody else's ties affect the choice. Ties are mutual, homes never move, and no book has a wrong address in it.
- *Proved:* A coconut with no closer friend to go to stays on that porch. It's stranded as soon as it lands or is painted there, and time never moves it. It's freed exactly when a change of ties gives its holder a closer friend, and is stranded again at once if they lose that friend before it leaves.
- A stranded coconut stays visible, in a red heap on its porch.
- *Proved:* The count balances: painted = on the way + on porches + delivered. A coconut is delivered just when it lands on its addressee's porch. None is lost or delivered twice, and no two share a number.
- *Proved:* Nothing changes a coconut's sender, its address, when it set out or the handovers that it has had. One that's on the way is due within two seconds of play, and time leaves it alone until then. Then it's handed on once, delivered or stranded.
- *Proved:* The neighbors never change on one set of islands, and every row is measured among those neighbors and on the same addresses, so a race is fair.
- *Proved:* Neither the map nor any row has more friendships than its race has room for, which is never more than 12,000.
- *Proved:* A counter, which the heaps, the ranking and the stories watch, goes up whenever a tie is made or ended. A press that does neither frees no coconut.

## The islands

- Nothing is saved. Every visit starts on the same islands, in the Open race, with "A few of each" on the map. New islands start in the same way, with all races and mixes forgotten.
- Neighbors are the nearest hut in each of six directions, up to 1,050 m away. They reach across narrow straits, and wider water strands coconuts.
- A short friendship is up to 1.5 km long, a middling one up to 5 km, and an enormous one is longer. A trail takes the color of the tie that carried the coconut.
- Stranded coconuts are never cleared away, so islanders stop painting while 20,000 are waiting, and the page says so.
- The browser asks before a reload, or before the page is left, once a brush or the eraser has changed a friendship on the present islands, in any race, even if that mix has gone since. A phone's browser may not ask at all.

## Races and the ranking

A *mixture* is a ready-made *recipe* or a student's own *mix*. Each one that's tried in a race has a *row* in that race's ranking, and the row that's on the map is the *current* one.

- A race is Open, with room for 12,000 friendships, or has a size of 100, 300, 1,000, 3,000 or 10,000. How much of the room is used shows beside the brushes.
- The fastest row has the fewest handovers among the coconuts that arrive, and their share is shown beside it. Rows are measured on 1,000 addresses, with practice coconuts that aren't in the count.
- *Proved:* "All short", "All middling", "All enormous" and "Even blend" have exactly the race's size, or 3,000 in Open. The only recipe that's ever refused is "A few of each" at 100.
- The blend's odd friendship is short, and "A few of each" always has 150. The same islands, race and recipe always give the same friendships, and those at 3,000 are Open's.
- *Proved:* Choosing a row brings back exactly the friendships that it was measured on, and makes it current. Its amounts count those friendships, and the map keeps them until a brush or the eraser changes it.
- *Proved:* A race that's chosen for the first time has "Neighbors only", and after that it comes back with the friendships that it was left with. It ranks all of its own rows, and no others. Choosing the present race changes nothing.
- *Proved:* Choosing a recipe, a row or a race is one change of friendships. One that's on the map both before and after has never ended, and any other is new. No coconut is cleared away.
- A recipe, a row or a race doesn't ask before it replaces the friendships, and only the new ones flash. If no friendship changes, then no story does.
- However quickly a student presses, the current row ends up with the figures of what's on the map.
- The ranking scrolls once it's longer than its room, which is six rows at 1,100 by 700. The current row is scrolled into view whenever it changes.

## Mixes

- Brushing or erasing that changes a friendship starts a new mix, unless one is already being brushed. Mixes count up from 1, in one series across the races.
- *Proved:* A recipe, a row or a change of race finishes the mix that's being brushed. It's ranked as it last stood and in its own race, whether or not the ranking had caught up.
- *Proved:* A finished mix is never changed or lost, except by removing it, and no mix's number is used twice.
- *Proved:* Removing takes out just that row, and only if it's a mix that isn't current. It leaves alone the map, the coconuts and the mix that's being brushed.
- Removing first asks a question that names the mix.
- There's no limit on mixes. Each takes about 1 MB of the browser's memory.

## Brushes and the eraser

A *stroke* is all that a brush or the eraser does from pressing to letting go, by mouse, finger or Enter. It works in *dabs*.

- *Proved:* A brush ends no tie, and the eraser makes none. The map counts as full just when its race has no more room.
- A brush stops when the map is full, even partway through a dab, and the page says why.
- A brush or the eraser touches the huts whose porches it covers. Close up it grows, so that it reaches a porch from the roof.
- A stroke touches all that it passes over, however short or quick it is, and even under the sidebar. That's where it's pressed, where it's let go and the whole track between. It may miss the outermost pixel along its sides, and touches nothing outside them.
- A track runs straight between the places that the browser reports. It includes what the view moves under the brush, but not a jump that comes from zooming. Only the pointer or key that began a stroke can move it.
- A brush dabs every 17 pixels, every 80 ms, and when it's let go. So a quick click or tap is one dab, even if it slips by up to 16 pixels, and a slow click is two.
- A dab makes five friendships, among all the huts that the brush has passed over since the last. Half go to people with stranded coconuts, if it covers any.
- While Enter is down, moving the cross brushes as dragging the mouse does. Enter dabs as it goes down and as it repeats, and otherwise only if the cross has moved over the map. Its stroke ends if the map loses the focus.
- A pinch makes and ends no friendship. So a finger waits 0.28 seconds before it brushes, or until it's lifted, and then its track catches up. A second finger that lands later than that stops a real stroke.

## Undo

- *Proved:* Undo takes back the latest stroke that changed a friendship, and the map then has exactly the friendships that it had just before that stroke. There's one step, and with no stroke to take back, Undo changes nothing.
- *Proved:* Afterward, the current row was measured on what's on the map, whether or not the ranking had caught up. If the stroke began its mix, and the row that it began from is still there, that row is current, and the mix has gone and used up its number. Otherwise the mix is current, and is still being brushed.
- *Proved:* Undo is one change of friendships, as a row is, so those that it brings back are new to a shortest chain. It doesn't wind time back. Every coconut is still out, with the same journey so far, "painted" and "delivered" don't change, and the same coconut is followed.
- *Proved:* A stroke can't be taken back once its mix is finished, even if that was by choosing the current row.
- If a mix is finished in the middle of a stroke, the rest of that stroke is a new one. The stroke isn't lost by removing a mix, choosing the present race, or changing the tool, view, tab or pace.
- Undo is the button beside the brushes, Ctrl+Z or ⌘Z. It doesn't ask first, and there's no redo. It does nothing while a dialog is open, and its button is disabled in the middle of a stroke or with none to take back. On a phone the button is above the tools, so that they keep their size.

## A coconut's story

- *Proved:* A tie was there *all along* just if it was on the map when the coconut set out, and hasn't left it since, up to now or the delivery. One that left and came back is new.
- *Proved:* The shortest chain is a real chain of the ties that were there all along, and none is shorter. If none is found, there is none. Of several that are equally short, it's one that gets closer at every step, if any does.
- A coconut can beat its chain if it's helped by a later friendship, or by one that has since ended.
- *Proved:* Until delivery, the story has the real coconut, says rightly whether that's on the way or stranded, and has the shortest chain for its own sender, address and start. It says "delivered" only of a coconut that was, and is then left as it is.
- *Proved:* The closing sentence is chosen rightly. "Friendships changed" is chosen just when a tie was made or ended between setting out and now, or delivery. "Nobody with a map could have done better" needs a delivered coconut that no route beats, and "nobody could have delivered this one" needs there to be no route. What's said of the chain's steps is true of them, and a step that gets no closer is only blamed if every chain without one is longer.
- A step is "away from the address" only if it ends strictly farther off.
- A click follows the coconut that's drawn on top at that spot, or else the one whose middle is drawn nearest, within 26 pixels. A hut is picked in the same way, by its roof or its porch.
- In a heap, earlier arrivals lie on top, and traveling coconuts pass over them. The followed coconut is drawn large, over the rest, at the end of its trail. A click on it keeps it, even once it's delivered.
- "Follow a new coconut" doesn't move the view while the post is paused. "Let it go" returns to the mixtures.

## Finding a stranded coconut

- *Proved:* Every stranded coconut is listed exactly once, under the porch that it's on, with its own sender and addressee, and can be followed by its number. Each porch that has any is listed once, its count is the length of its list, and the counts add up to "on porches". Porches come fullest first and then by name, and coconuts by number.
- While no coconut is followed, "One coconut" opens at the list of porches, so every coconut can be reached even where heaps cover each other. A stranded coconut's story leads back to its porch's list.
- Zoomed in 16 times or more, each heap of two or more shows its count, which takes no clicks. The count stands on a stalk, which grows if another count is in the way. It can lie over a followed coconut on the next porch.
- The counts and lists keep up with the post, and newcomers don't cost a student their place.
- Choosing a coconut from a list follows it, and moves the view without zooming. On a phone, it also scrolls back up to the map. The porch is left clear of the toolbar, the count and the buttons, and of the hints if there's room. It stays clear when the phone is turned.

## The view, the keys and dialogs

- With the whole map in view, every hut is either clear of the controls or can be dragged clear. Keeping huts and porches clear is tested in windows down to 260 pixels high.
- Zooming out by a button, a key or the wheel brings the whole map back to the middle.
- Each tool does the same from the keyboard as with a mouse. Tab goes to the map, where the arrows, plus and minus move the view, Shift and the arrows move a cross, and Enter clicks there. The lists and the ranking take the arrows, Page Up, Page Down, Home and End.
- A double click or tap that closes a dialog does just what a single one does, whatever the tool. Its second half, which comes within 0.6 seconds and 48 pixels of the first, reaches neither the map nor any control.

## The code

In site/src, rules/ has the rules of the post, in whole numbers. world/ builds the islands, runs the experiment and tells the stories, picture/ has the shaders, and panels/ the markup. session.stet holds the page's state, and stage.stet runs the frames. hand.stet hears each press on the map. It has aim.stet keep where the student is pointing, picks.stet choose coconuts and huts, and brushing.stet run a stroke, whose track is in brush.stet.

The page's tests are at the top of site/src, with a file for each subject, and share the helpers in visits.tests, presses.tests and readouts.tests. readme.tests runs the example above. Spec functions, models and the tests' twins are kept apart from the code that they check, however alike they look, so that one slip can't change both.

The page uses Stet's look, icons, tabs, dialogs, tooltips, shortcuts, data table and gestures. Of extra/zoomable it uses only the buttons, since the canvas has to be drawn afresh at each zoom and a drag is often a brush stroke. It leaves out extra/panes, since the sidebar has one good width and goes below the map on a phone, and toasts, since its notices last as long as their causes do. The races are plain buttons, and not tabs or radio buttons, since an arrow key that passed over a race would end friendships on its way. The ranking and the lists of porches and coconuts are data tables, with widgets/list_keys for the keys. They scroll and don't use the table's pages, since a newcomer could push a row onto another page. They aren't an extra/tree_view, since they have columns, and typing in a tree would compete with the page's shortcuts.
