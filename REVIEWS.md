# Reviews

## 2027-01-08, at 82c229f

**Tried on the page,** in Chromium with a software GPU: doing things twice, held keys, keys in dialogs and on sliders, a drag that ends over the toolbar, pinches, losing the GPU, a reload, and a dozen window sizes. Through 250 random taps, undos and gales, the flakes and slats always added up, and the road was closed exactly when over its limit.

**Tried without the page:** eight whole winters, with endless or reversing gales, or fences at the verges and the west edge. None panicked or lost a flake, and no gale won a medal. In a ninth, the slats that the fence at 13 m would give back were checked against the snow at every step. No real phone, GPU or screen reader was tried.

Each case begins with the winter that the page opens with, at 960 by 600 unless it gives a size.

### Bugs, worst first

1. **Holding S a little too long loses a fence and its slats, beyond Undo.**
   - Input: pause, and press A 11 times to aim at the fence at 13 m. Hold S until it has repeated four times, which is under a second. Then press U.
   - Right: one press pulls up one fence, and U puts that one back, for 12 in hand, 12 in fences and 0 lost. A slip like this is what Undo is for.
   - Seen: each repeat sets or pulls up a new fence. U says "The fence is back.", but it's a 2.5 m one and not the 3 m one. There are 10 in hand, 11 in fences and 3 lost for good.
2. **On a small upright phone, a toast hides the road, and Undo hides the drifts or an arrow.**
   - Input: on a touch screen of 360 by 640, pull up the fence at 13 m.
   - Right: README.md says that no toast hides the road, and gives no smallest size for that.
   - Seen: the toast runs from 431 to 461 pixels down, over the ground's line at 448. It covers the road's snow and the red line, and Undo covers the autumn's drift. At 320 by 568, Undo also covers 17 of the west arrow's 44 pixels. At 375 by 667 and 390 by 664 all is clear.
3. **Taps on the "This page needs WebGPU." screen are played later, unseen.**
   - Input: pause, and take the GPU away for 8 seconds. While that notice shows, tap three times at 260 pixels from the left. Wait for the picture to return.
   - Right: the winter is as it was left, since there was no field to tap.
   - Seen: the fence at 13 m is gone, and 3 slats are lost. The page says "6 slats back, 0 lost in the snow.", so the latest pull is of a fence that the player never saw.
4. **Now and then a pull returns a slat that's under the snow.**
   - Input: cut at 13.05 m, and pause on the first frame in which the stripes add up to 205 cm. That's step 997, at 16.6 s, when 64,552 flakes have blown in. Pull up the fence at 13 m.
   - Right: "2 slats back, 5 lost in the snow." Its slats' upper edges are at 300, 252, 204 cm and lower, and README.md returns only those above the snow.
   - Seen: "3 slats back, 4 lost in the snow.", however long the pause. It's rare: that fence's count is off by one, either way, at 8 of a winter's 36,000 steps.
5. **Dismissing a toast brings back an older one that's no longer true.**
   - Input: pause. Within a few seconds, pull up the fence at 13 m, press U, pull it up again, and press the toast's ×.
   - Right: no toast, since README.md says that only the latest shows.
   - Seen: "The fence is back.", while the fence is gone and 3 slats are lost.
6. **"1 slats".**
   - Input: pause at 159 s, and pull up the fence at 13 m, which gives 1 slat back. Set one (2.5 m, no gap) at 40 m and one (1.5 m, 24 cm) at 44 m. Press U.
   - Right: "1 slat", as in the pull's own message.
   - Seen: "That fence takes 1 slats, and you have 0."

### For the owner to decide

All of these were seen, and none breaks a written rule.

- **Should a double tap on a fence be undoable?** The first tap pulls it up, and the second sets a new one there. Undo is then refused as too near. Taking the new one down makes that the latest pull, so Undo brings back the new one, and the old one's slats stay lost.
- **Should a double click on Undo reach the field?** The button goes at the first click. At 1280 by 720, the second pulls the fence at 13 m up again. At 960 by 600, it sets a fence for 6 slats, while the toast still says "The fence is back."
- **Should the end of a pinch raise a wind?** If one finger lifts first and the other slips, that's a drag. At 390 by 800, two pinches 6 seconds apart in the first storm, each with a slip of 6 pixels to the west, make the winter practice. So zooming can cost the medal.
- **Should the help stop the clock?** A player who opens it to look up Undo uses up the 10 seconds there, and U does nothing while it's open.
- **Should an uncovered neighbor stop an undo?** This is README.md's open question, and it can happen in ordinary play. Set a fence (1 m, 60 cm) at 6.8 m, and blow a full gale toward the east. After about 10 seconds the buried fence at 6 m shows. Pull up the new one, and one step later Undo says "That's too near another fence.", though the player has set nothing since. This one was run without the page.
