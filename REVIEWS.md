# Reviews

## 2027-01-08, at dbce3a4

I drove the built page in Chromium, with its software GPU where the painting mattered. The window is 1280 by 760 unless a case says otherwise. I found six bugs, none of which loses a token or work that Undo can't bring back.

These held up:
- 360 quick random edits (Add, Remove, Duplicate, cuts, Undo, Redo, Surprise). The total stayed at 100,000.
- Show all on 165 random networks at four window sizes, against a separate model of the painting, and with the breeze off. Nothing was cut off or covered, and the slowest took two seconds.
- Bad weights, weights that are confirmed by clicking elsewhere, damaged addresses, a drag that leaves the pane, turning the window upright, and the total, Add and the patterns at eight sizes.
- Saving the picture, and canceling a poster and then saving one of 200 by 1000.

I didn't try touch, a lost GPU, a long tour or a large poster.

### Bugs, worst first

1. **After Duplicate, the arrow keys do nothing.**
   - Input: open Fern, choose A, click Duplicate, and press Right.
   - Right answer: E's frame moves right. E is chosen, Help says "Move the chosen frame", and the same key works straight after Add.
   - It did: nothing, for all four arrows and for Shift+Right, though M mirrors E. They work again after a click on a frame.

2. **A drag moves the larger of two unrelated frames.**
   - Input: open Tree, choose A, click Duplicate, and press `-` 15 times. Choose A by its button, and drag from (-0.6, -0.1) on the canvas, which is inside A and B but not E.
   - Right answer: B moves, by rule 17. It's the smaller, and has neither A's color nor its center.
   - It did: A moved. With C chosen instead, the same drag moves B.

3. **With the breeze on, Show all cuts off much of a far painting.**
   - Input: at 900 by 600, open `?network=20000.18000.9000.0.0.9000.85.1.1.1.0.0.0.0.0_18000.20000.9000.0.0.9000.355.1.1.1.0.0.0.0.0_20000.20000.9000.0.0.9000.225.1.1.1.0.0.0.0.0_____`. Turn Frames off and Breeze on, wait three seconds, and press Show all.
   - Right answer: the whole painting is in the pane. Rule 9 makes no exception for the breeze.
   - It did: about half of it lay beyond the right edge. It swung back in two seconds later.

4. **The stations' discs are blank when the painting is far from the middle.**
   - Input: the address of bug 3, with the breeze off.
   - Right answer: "each station's disc shows its own part of the picture", as README.md says.
   - It did: all three discs were black, though each station held a third of the tokens and was painting. In Fern, dragging A right by 0.4 is enough to push much of its part out of its disc.

5. **Ctrl+Z after typing a weight only seems to undo it, and then Undo doesn't.**
   - Input: open Fern, choose A, type 9 over its weight to B, and press Enter. Press Ctrl+Z, and then click Undo.
   - Right answer: the weight is 5 again, after one or the other.
   - It did: after Ctrl+Z the field showed 5, but the network and the address kept 9. After Undo the weight was still 9. A second click on Undo gave 5.

6. **Keys edit the network during some drags.**
   - Input: open Fern and choose A. Drag the bare paper to pan, and press Delete before letting go. Or press N while panning, or while dragging the Color slider.
   - Right answer: nothing. README.md says that the keys "do nothing during a drag".
   - It did: Delete removed A, and N replaced the network.

### For the owner to decide

These look deliberate, and I saw each of them.

- **Duplicate can double a light link's traffic.** Duplicating Migration's D changes C's weights from 99, 99, 99, 1 to 99, 99, 99, 1, 1, so the triangle drains twice as fast. The page only says that weights were rounded (rule 15).
- **Duplicate ends the "only dots" warning, though the dots remain.** Give each of Triangle's stations just its loop, and duplicate A. The pane has three dots and no explanation (rule 6).
- **A dead end's copy doesn't get half of its tokens.** Cut all of the links out of Triangle's C, wait, and duplicate it. C keeps 100,000 and the copy has 0 (rule 15).
- **A reload after Duplicate can change the shares.** In Triangle, part C from the others, leaving its loop, and duplicate it. C and D hold a third of the tokens, but half after a reload. README.md doesn't mention this.
- **Undoing Duplicate refills stations that had drained.** In the ticket's case 5, wait until A shows 0, duplicate B, and undo. A has 33,334 again (rule 2).
- **A copy that's been both moved and recolored takes the original's drags.** In Fern, duplicate A, and move and recolor E. Choose A, and drag where they overlap: E moves. The ticket says that the chosen one does (rule 17).
- **Two cuts of an address open another network, with no warning.** One loses station H, and the other turns the weight of H's loop from 25 to 2 (rule 7).

### A claim that says too little

The claims that the poster's dialog edits nothing (poster/form.stet) leave out Duplicate. In a scratch copy, a button in the dialog that duplicates a station passed `stet prove` of that file, where one that removes a station failed. The dialog has no such button today.

## 2027-01-08, second review, at 3406738

The code is the same as above. I tried what that review left: touch, a lost GPU, a long tour and large posters, and also thin paintings. I drove the built page in Chromium, with its software GPU and its emulated touch. I found four more bugs, and didn't try the six above again.

These held up:
- A poster of Fern at 4000 by 4000, made to its end. It was centered, with margins of 5% at the top and bottom.
- Losing the GPU during a poster. The dialog said so, and the next poster was saved. The painting came back after each loss.
- A tour of 19 surprises. The total stayed at 100,000, the address was left alone, and two Undos brought my network back.
- A thousand steps of Undo, after 1,005 edits.
- Show all on 160 networks whose frames barely shrink, among them flat, tiny and far paintings. It took under two seconds on each, and each view outlasted a reload.
- Keys with the focus on a switch, the divider or Help, and zooming with the wheel during a drag.

I didn't try a real GPU, a real phone or another browser.

### Bugs, worst first

1. **After the GPU is lost, the stations' counts can freeze, with no warning.**
   - Input: at 900 by 600, open Triangle and wait five seconds. Crash the GPU's process (`Browser.crashGpuProcess` in the DevTools protocol), wait for the painting to come back, and open Dragon.
   - Right answer: A and B show about 50,000 each, as they do with no crash. Losing the GPU only starts a new run (rule 2).
   - It did: a minute later they still showed Triangle's 33,380 and 33,362, beside "100,000 tokens". The traffic and the painting went on as usual.
   - It happened in six crashes of six. With `destroy()` on the page's device, the counts survived one loss and froze at the second. Stations that I added after that showed 0 while they painted. A faster GPU may meet this less often.

2. **On a touch screen, a typed weight is thrown away by a tap on either picture.**
   - Input: at 390 by 760 with touch, open Triangle, choose A, and type 7 over its weight to B. Tap B's frame, B's disc or the bare paper. Choose A again.
   - Right answer: the weight is 7. That's what the same steps give with a mouse, or with a tap on B's button.
   - It did: the weight was 1, Undo was off, and nothing said that the 7 had been dropped.

3. **A painting that's a level line loses all its color, or not, by where it lies in the pane.**
   - Input: open `?network=-5000.0.5000.0.0.5000.85.1.1.0.0.0.0.0.0_5000.0.5000.0.0.5000.225.1.1.0.0.0.0.0.0______` at 900 by 600 or 1280 by 760, and turn Frames off.
   - Right answer: a thin line that runs from gold through green to blue, as the poster's preview shows. Stamps take their color from the token's route (SPEC.md).
   - It did: the line was pure white, in a gray glow some seven pixels thick. At 900 by 600, panning down by one pixel gave the thin colored line.

4. **A sparse painting's colors are wrong in a poster of the usual size.**
   - Input: open `?network=-6667.0.3333.0.0.3333.55.1.1.0.0.0.0.0.0_6667.0.3333.0.0.3333.265.1.1.0.0.0.0.0.0______`. Save the whole painting on clear paper at 2000 by 200, and then at 2000 by 2000.
   - Right answer: the same colors in both, since they show the same painting at the same scale (rule 12).
   - It did: the first had 138 colors in smooth runs, and the second had 23, in flat bands. Blues near (110, 151, 255) all became (125, 170, 255), and some oranges near (237, 124, 0) became amber, (255, 170, 0). White paper had bands too.

### For the owner to decide

I saw each of these, and none breaks a written rule.

- **A drag on the middle of a thin or small chosen frame stretches it, and doesn't move it.** In Fern, choose C and drag the middle of the stalk right by 0.4. It stays put and becomes 34 times as wide, since a knob takes the press. With touch, the same goes for a square frame that's 9% of the canvas's width.
- **A pinch can move a frame.** In Triangle, at 390 by 760, put a finger on C and let it slide 12 pixels before the second lands. The view zooms, and C stays moved.
- **Three fingers on the traffic cut links, though two don't.** In Triangle, sliding three across the chart below A cut all four links between A and the others.
- **A tour loses the view.** Zoom out, turn Tour on, and later undo back to your network. It's at the usual view, and the address no longer has yours (rule 11).
