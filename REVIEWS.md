# Reviews

## 2027-01-08, at 61ca0a8

Tried on the built page in Chromium, mostly with the GPU's drawing turned off, and in throwaway tests:

- 330 random steps of strokes, Undo, races, recipes, rows and removals, paused and playing. The count always balanced, and each Undo that was compared (21) put back the amounts and the ranking.
- Short and quick strokes by mouse and finger, letting go over the sidebar, two buttons at once, a change of tool mid-stroke, Ctrl+Z with Caps Lock, a Russian layout or a dialog, and Enter held on "Remove" and "New islands".
- 220 mixes, 12,000 friendships, and brushing and Undo with 20,029 coconuts stranded. No stroke or Undo that was timed took half a second.
- The race of 10,000 on twenty more archipelagos, sixteen window sizes, and a browser with no GPU.

Not tried: a real GPU, touch screen or Mac.

### Bugs

Each starts on a fresh visit, paused, at 1,100 by 700. Kala's hut is at (374, 341) on the canvas.

**1. A click or tap that slips a little does nothing, with any brush or the eraser.**

- Input: press "All middling" and pick up the eraser. Press on Kala's hut, move 6 pixels to the right, and let go 60 ms after pressing.
- Right: about 210 friendships end, as they do after a move of 0, 4 or 17 pixels (218, 210 and 201). README.md says that a brush touches the huts whose porches it covers, and that a stroke touches all that it passes over, however quick it is.
- Seen: it still shows 3,000 of 12,000, with no new mix and no message. The same goes for moves of 5 and 16 pixels, and for the Short brush.
- A finger has longer to do it in. At 360 by 740, with the Short brush, touch Kala's hut, move 11, 14 or 16 pixels, and lift after 250 ms: no friendship is made. A move of 10 or 17 pixels makes five.

**2. A quick drag misses huts that the brush covered where it was pressed and let go.** This may have the same cause.

- Input: press "All middling" and pick up the eraser. Press on Kala's hut, move 50 pixels to the right, and let go at once.
- Right: 2,629 friendships are left, which is what the same drag leaves if it rests for 100 ms at each end. The rules are those in 1.
- Seen: 2,751 are left, so it missed 122 of the 371.

### For the owner to decide

- **Undo doesn't put back a coconut's shortest chain.** Coconut 196, on Kinimu's porch, has 16 in its shortest chain. While paused, drag the eraser from (10, 330) to (730, 330), and press Undo. The map is as it was and no time has passed, but the chain is now 18. README.md says that friendships which come back are new, so a slip still spoils the comparison for coconuts that are out.
- **A click on a row of the ranking loses the Undo,** even on the current row, which changes nothing on the map. Dab with the eraser, and choose "Your mix 1": Undo is disabled. README.md says so. If the slip came late in a mix, the mix as it was before the slip is gone for good.
- **An ordinary click can be two dabs.** A click on Kala's hut with the Short brush makes 5 friendships if it lasts 60 ms, and 10 if it lasts 100 ms. So students who do the same thing can get different mixes, and the ticket's figures need a quick click.
