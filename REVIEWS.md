# Reviews

## 2027-01-08, at dbce3a4

I drove the built page in Chromium, with its software GPU where the painting mattered. The window is 1280 by 760 unless a case says otherwise. I found six bugs, none of which loses a token or work that Undo can't bring back.

These held up:
- 360 quick random edits (Add, Remove, Duplicate, cuts, Undo, Redo, Surprise). The total stayed at 100,000.
- Show all on 165 random networks at four window sizes, against a separate model of the painting, and with the breeze off. Nothing was cut off or covered, and the slowest took two seconds.
- Bad weights, weights that are confirmed by clicking elsewhere, damaged addresses, a drag that leaves the pane, turning the window upright, and the total, Add and the patterns at eight sizes.
- Saving the picture, and canceling a poster and then saving one of 200 by 1000.

I didn't try touch, a lost GPU, a long tour or a large poster.

### Bugs, worst first

1. **After Duplicate, the arrow keys do nothing.**
   - Input: open Fern, choose A, click Duplicate, and press Right.
   - Right answer: E's frame moves right. E is chosen, Help says "Move the chosen frame", and the same key works straight after Add.
   - It did: nothing, for all four arrows and for Shift+Right, though M mirrors E. They work again after a click on a frame.

2. **A drag moves the larger of two unrelated frames.**
   - Input: open Tree, choose A, click Duplicate, and press `-` 15 times. Choose A by its button, and drag from (-0.6, -0.1) on the canvas, which is inside A and B but not E.
   - Right answer: B moves, by rule 17. It's the smaller, and has neither A's color nor its center.
   - It did: A moved. With C chosen instead, the same drag moves B.

3. **With the breeze on, Show all cuts off much of a far painting.**
   - Input: at 900 by 600, open `?network=20000.18000.9000.0.0.9000.85.1.1.1.0.0.0.0.0_18000.20000.9000.0.0.9000.355.1.1.1.0.0.0.0.0_20000.20000.9000.0.0.9000.225.1.1.1.0.0.0.0.0_____`. Turn Frames off and Breeze on, wait three seconds, and press Show all.
   - Right answer: the whole painting is in the pane. Rule 9 makes no exception for the breeze.
   - It did: about half of it lay beyond the right edge. It swung back in two seconds later.

4. **The stations' discs are blank when the painting is far from the middle.**
   - Input: the address of bug 3, with the breeze off.
   - Right answer: "each station's disc shows its own part of the picture", as README.md says.
   - It did: all three discs were black, though each station held a third of the tokens and was painting. In Fern, dragging A right by 0.4 is enough to push much of its part out of its disc.

5. **Ctrl+Z after typing a weight only seems to undo it, and then Undo doesn't.**
   - Input: open Fern, choose A, type 9 over its weight to B, and press Enter. Press Ctrl+Z, and then click Undo.
   - Right answer: the weight is 5 again, after one or the other.
   - It did: after Ctrl+Z the field showed 5, but the network and the address kept 9. After Undo the weight was still 9. A second click on Undo gave 5.

6. **Keys edit the network during some drags.**
   - Input: open Fern and choose A. Drag the bare paper to pan, and press Delete before letting go. Or press N while panning, or while dragging the Color slider.
   - Right answer: nothing. README.md says that the keys "do nothing during a drag".
   - It did: Delete removed A, and N replaced the network.

### For the owner to decide

These look deliberate, and I saw each of them.

- **Duplicate can double a light link's traffic.** Duplicating Migration's D changes C's weights from 99, 99, 99, 1 to 99, 99, 99, 1, 1, so the triangle drains twice as fast. The page only says that weights were rounded (rule 15).
- **Duplicate ends the "only dots" warning, though the dots remain.** Give each of Triangle's stations just its loop, and duplicate A. The pane has three dots and no explanation (rule 6).
- **A dead end's copy doesn't get half of its tokens.** Cut all of the links out of Triangle's C, wait, and duplicate it. C keeps 100,000 and the copy has 0 (rule 15).
- **A reload after Duplicate can change the shares.** In Triangle, part C from the others, leaving its loop, and duplicate it. C and D hold a third of the tokens, but half after a reload. README.md doesn't mention this.
- **Undoing Duplicate refills stations that had drained.** In the ticket's case 5, wait until A shows 0, duplicate B, and undo. A has 33,334 again (rule 2).
- **A copy that's been both moved and recolored takes the original's drags.** In Fern, duplicate A, and move and recolor E. Choose A, and drag where they overlap: E moves. The ticket says that the chosen one does (rule 17).
- **Two cuts of an address open another network, with no warning.** One loses station H, and the other turns the weight of H's loop from 25 to 2 (rule 7).

### A claim that says too little

The claims that the poster's dialog edits nothing (poster/form.stet) leave out Duplicate. In a scratch copy, a button in the dialog that duplicates a station passed `stet prove` of that file, where one that removes a station failed. The dialog has no such button today.
