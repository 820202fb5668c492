# Reviews

Bugs 1 to 4 below have been fixed, and so has the double click on a dialog. The owner settled the other questions as they are, and README.md gives them as limits.

## 2027-01-08, at 61ca0a8

Tried on the built page in Chromium, mostly with the GPU's drawing turned off, and in throwaway tests:

- 330 random steps of strokes, Undo, races, recipes, rows and removals, paused and playing. The count always balanced, and each Undo that was compared (21) put back the amounts and the ranking.
- Short and quick strokes by mouse and finger, letting go over the sidebar, two buttons at once, a change of tool mid-stroke, Ctrl+Z with Caps Lock, a Russian layout or a dialog, and Enter held on "Remove" and "New islands".
- 220 mixes, 12,000 friendships, and brushing and Undo with 20,029 coconuts stranded. No stroke or Undo that was timed took half a second.
- The race of 10,000 on twenty more archipelagos, sixteen window sizes, and a browser with no GPU.

Not tried: a real GPU, touch screen or Mac.

### Bugs

Each starts on a fresh visit, paused, at 1,100 by 700. Kala's hut is at (374, 341) on the canvas.

**1. A click or tap that slips a little does nothing, with any brush or the eraser.**

- Input: press "All middling" and pick up the eraser. Press on Kala's hut, move 6 pixels to the right, and let go 60 ms after pressing.
- Right: about 210 friendships end, as they do after a move of 0, 4 or 17 pixels (218, 210 and 201). README.md says that a brush touches the huts whose porches it covers, and that a stroke touches all that it passes over, however quick it is.
- Seen: it still shows 3,000 of 12,000, with no new mix and no message. The same goes for moves of 5 and 16 pixels, and for the Short brush.
- A finger has longer to do it in. At 360 by 740, with the Short brush, touch Kala's hut, move 11, 14 or 16 pixels, and lift after 250 ms: no friendship is made. A move of 10 or 17 pixels makes five.

**2. A quick drag misses huts that the brush covered where it was pressed and let go.** This may have the same cause.

- Input: press "All middling" and pick up the eraser. Press on Kala's hut, move 50 pixels to the right, and let go at once.
- Right: 2,629 friendships are left, which is what the same drag leaves if it rests for 100 ms at each end. The rules are those in 1.
- Seen: 2,751 are left, so it missed 122 of the 371.

### For the owner to decide

- **Undo doesn't put back a coconut's shortest chain.** Coconut 196, on Kinimu's porch, has 16 in its shortest chain. While paused, drag the eraser from (10, 330) to (730, 330), and press Undo. The map is as it was and no time has passed, but the chain is now 18. README.md says that friendships which come back are new, so a slip still spoils the comparison for coconuts that are out.
- **A click on a row of the ranking loses the Undo,** even on the current row, which changes nothing on the map. Dab with the eraser, and choose "Your mix 1": Undo is disabled. README.md says so. If the slip came late in a mix, the mix as it was before the slip is gone for good.
- **An ordinary click can be two dabs.** A click on Kala's hut with the Short brush makes 5 friendships if it lasts 60 ms, and 10 if it lasts 100 ms. So students who do the same thing can get different mixes, and the ticket's figures need a quick click.

## 2027-01-08, second review, at 9d19de8

The code is the same as in the review above, so its two bugs still stand. This one looked elsewhere, on the built page in Chromium with a software GPU, and in throwaway tests:

- What's drawn: by day and night, close up, on a phone either way up, and with the porches full. Which huts the controls cover, at ten window sizes.
- Stories, under all six recipes. 240 shortest chains and 24 whole journeys matched a search and a walk that were written afresh.
- Keeping a place in the list of porches while the post runs, by wheel and by keys, with up to 78 porches.
- Freeing 9,511 coconuts at once, and playing on. The change took half a second, and no later frame took the processor a tenth of one.
- Sixty archipelagos, sailing on forty times (memory stayed at 14 MB), and losing the GPU and sailing before it's back.
- Double clicks, two-finger taps, a pinch from one spot, a canceled touch, and the other shortcuts while a dialog is open.

Not tried: a real GPU, touch screen, keyboard, screen reader or Mac.

### Bugs

Both are small. Each starts on a fresh visit, paused.

**3. On a phone that's held sideways, choosing a coconut can leave its porch behind the tools.**

- Input: at 740 by 360, tap "One coconut", "Pivepe" and "168".
- Right: the coconut shows on its porch. README.md says that choosing one "brings its porch into view", and SPEC.md that a stranded coconut "stays visibly on that porch".
- Seen: the story opens, but the porch is at (153, 261), and the toolbar begins at y = 247. The trail runs in under the toolbar, and dragging the map doesn't move it until it's zoomed in. The controls cover 444 huts, and 7 of the 51 stranded coconuts. They cover Pivepe's porch at 844 by 390 and 667 by 375 too, and no hut at 360 by 740 or 1,100 by 700.

**4. A stroke by Enter touches nothing that the cross is moved over.**

- Input: at 1,100 by 700, press "All middling" and pick up the eraser. Tab to the map, so that the cross is at (370, 350). Hold Enter down, press Shift and the right arrow twenty times, and let Enter go. Send no repeats of Enter after the first arrow, since a keyboard repeats only its latest key.
- Right: about 2,450 friendships are left, as when the mouse is dragged slowly over the same 160 pixels. README.md says that a stroke runs from pressing to letting go "by mouse, finger or Enter", that it touches all that it passes over, and that each tool does the same from the keyboard as with a mouse.
- Seen: 2,781 are left, so only the spot where Enter went down was erased. The cross reached (530, 350), and Undo stayed disabled on the way, so the page did count the stroke as going on.

### For the owner to decide

- **A stroke goes on under the sidebar, where it can't be seen.** At 1,100 by 700, press "All middling", zoom in twice, and drag the eraser from (700, 300) to (780, 300), where the whole brush has left the map: 2,973 are left. Go on to (1050, 300), and 15 more end.
- **A double click on the dialog's "Remove" also dabs the map behind it.** With "All middling" current and the eraser in hand, it removed the mix, ended 61 friendships and began a new mix. The dab counts as a stroke, so it also replaces the one that Undo would have taken back.
- **"Follow a new coconut" doesn't show it while paused and zoomed in.** Zoom in four times, and press N. The map dims and the story of 551 opens, but the view stays where it was, with no followed coconut in it.
- **One heap's count can hide the followed coconut on the next porch.** At 360 by 740, play until the porches are full, zoom in four times, and choose 13 from Kinimu's list. Anape's "1,031" lies over it, right on Kinimu's porch, which has 1,893.
