# Reviews

Since these were written, the first review's bugs 1, 2 and 6 and the second's 1 and 2 have been fixed. The owner has answered all ten questions, and README.md gives the answers as rules. The other seven bugs are still open.

## 2027-01-08, at 82c229f

**Tried on the page,** in Chromium with a software GPU: doing things twice, held keys, keys in dialogs and on sliders, a drag that ends over the toolbar, pinches, losing the GPU, a reload, and a dozen window sizes. Through 250 random taps, undos and gales, the flakes and slats always added up, and the road was closed exactly when over its limit.

**Tried without the page:** eight whole winters, with endless or reversing gales, or fences at the verges and the west edge. None panicked or lost a flake, and no gale won a medal. In a ninth, the slats that the fence at 13 m would give back were checked against the snow at every step. No real phone, GPU or screen reader was tried.

Each case begins with the winter that the page opens with, at 960 by 600 unless it gives a size.

### Bugs, worst first

1. **Holding S a little too long loses a fence and its slats, beyond Undo.**
   - Input: pause, and press A 11 times to aim at the fence at 13 m. Hold S until it has repeated four times, which is under a second. Then press U.
   - Right: one press pulls up one fence, and U puts that one back, for 12 in hand, 12 in fences and 0 lost. A slip like this is what Undo is for.
   - Seen: each repeat sets or pulls up a new fence. U says "The fence is back.", but it's a 2.5 m one and not the 3 m one. There are 10 in hand, 11 in fences and 3 lost for good.
2. **On a small upright phone, a toast hides the road, and Undo hides the drifts or an arrow.**
   - Input: on a touch screen of 360 by 640, pull up the fence at 13 m.
   - Right: README.md says that no toast hides the road, and gives no smallest size for that.
   - Seen: the toast runs from 431 to 461 pixels down, over the ground's line at 448. It covers the road's snow and the red line, and Undo covers the autumn's drift. At 320 by 568, Undo also covers 17 of the west arrow's 44 pixels. At 375 by 667 and 390 by 664 all is clear.
3. **Taps on the "This page needs WebGPU." screen are played later, unseen.**
   - Input: pause, and take the GPU away for 8 seconds. While that notice shows, tap three times at 260 pixels from the left. Wait for the picture to return.
   - Right: the winter is as it was left, since there was no field to tap.
   - Seen: the fence at 13 m is gone, and 3 slats are lost. The page says "6 slats back, 0 lost in the snow.", so the latest pull is of a fence that the player never saw.
4. **Now and then a pull returns a slat that's under the snow.**
   - Input: cut at 13.05 m, and pause on the first frame in which the stripes add up to 205 cm. That's step 997, at 16.6 s, when 64,552 flakes have blown in. Pull up the fence at 13 m.
   - Right: "2 slats back, 5 lost in the snow." Its slats' upper edges are at 300, 252, 204 cm and lower, and README.md returns only those above the snow.
   - Seen: "3 slats back, 4 lost in the snow.", however long the pause. It's rare: that fence's count is off by one, either way, at 8 of a winter's 36,000 steps.
5. **Dismissing a toast brings back an older one that's no longer true.**
   - Input: pause. Within a few seconds, pull up the fence at 13 m, press U, pull it up again, and press the toast's ×.
   - Right: no toast, since README.md says that only the latest shows.
   - Seen: "The fence is back.", while the fence is gone and 3 slats are lost.
6. **"1 slats".**
   - Input: pause at 159 s, and pull up the fence at 13 m, which gives 1 slat back. Set one (2.5 m, no gap) at 40 m and one (1.5 m, 24 cm) at 44 m. Press U.
   - Right: "1 slat", as in the pull's own message.
   - Seen: "That fence takes 1 slats, and you have 0."

### For the owner to decide

All of these were seen, and none breaks a written rule.

- **Should a double tap on a fence be undoable?** The first tap pulls it up, and the second sets a new one there. Undo is then refused as too near. Taking the new one down makes that the latest pull, so Undo brings back the new one, and the old one's slats stay lost.
- **Should a double click on Undo reach the field?** The button goes at the first click. At 1280 by 720, the second pulls the fence at 13 m up again. At 960 by 600, it sets a fence for 6 slats, while the toast still says "The fence is back."
- **Should the end of a pinch raise a wind?** If one finger lifts first and the other slips, that's a drag. At 390 by 800, two pinches 6 seconds apart in the first storm, each with a slip of 6 pixels to the west, make the winter practice. So zooming can cost the medal.
- **Should the help stop the clock?** A player who opens it to look up Undo uses up the 10 seconds there, and U does nothing while it's open.
- **Should an uncovered neighbor stop an undo?** This is README.md's open question, and it can happen in ordinary play. Set a fence (1 m, 60 cm) at 6.8 m, and blow a full gale toward the east. After about 10 seconds the buried fence at 6 m shows. Pull up the new one, and one step later Undo says "That's too near another fence.", though the player has set nothing since. This one was run without the page.

## 2027-01-08, second review, at 750a865

This looked where the review above didn't, and doesn't repeat its findings. The code hasn't changed since.

**Tried on the built page,** in Chromium with a software GPU: gestures that touch a panel, two and three fingers, turning a phone, Caps Lock, a Cyrillic keyboard, the Tab order, large text, forced colors, and windows as small as 1 by 1. Five whole winters were played there, three of them in a row, and memory didn't grow. The ticket's case 1 ended with its exact figures, and a finished winter's cut of 16 stripes was tried in eight window sizes.

**Tried without the page:** 36 untouched winters with different weather, short gusts against each storm, and the forecast, the trucks and the gate at every step of a winter. Nothing panicked, and wherever the flakes were counted they added up. No real phone, GPU or screen reader was tried.

Each case begins with the winter that the page opens with, at 960 by 600 unless it gives a size.

### Bugs, worst first

1. **A pinch with one finger on a cut's list blows a wind, and can cost the medal.**
   - Input: on a touch screen of 390 by 800, cut at 60 pixels from the left. Put one finger at (250, 250), which is on the list, and one at (200, 400). Spread them to (280, 220) and (140, 460), and lift both together. Do it again 6 seconds later.
   - Right: no wind, since README.md says that a pinch zooms. With no list open, the same pinch leaves the wind alone.
   - Seen: the storm falls to "Lull: 2 m/s from the west". By 9:48 left, the report says "Practice: you calmed the storms."
2. **Just before a storm, the forecast can name the wrong side.**
   - Input: touch nothing, and pause at 104.6 s, with 8:16 left. Read the report, and go on.
   - Right: "The next storm is due from the east.", since that's where it comes from.
   - Seen: "Lull: 2 m/s from the east" and "The next storm is due from the west." Under a second later it's "Storm 8: 9 m/s from the east". It happens before 7 of that winter's 16 later storms, for 0.3 to 0.9 seconds each, or for as long as a pause there lasts.
3. **Opening the help loses the keys' aim, if the mouse is resting on the field.**
   - Input: pause, leave the mouse in the middle of the field, and press A 11 times to aim at the fence at 13 m. Press `?`, Escape and S, without moving the mouse.
   - Right: "4 slats back, 3 lost in the snow.", as when the mouse is outside the window.
   - Seen: the aim's mark is gone, and S sets a new fence for 6 slats.
4. **Sliding the view with two fingers changes its zoom.**
   - Input: on a touch screen of 390 by 800, slide two fingers 80 pixels to the left, keeping them 100 apart. Then turn it to 800 by 390.
   - Right: the whole 48 m field, as after a slide by the arrow. README.md says "Sliding the view doesn't change its zoom."
   - Seen: only about 31 m, with an arrow at each edge.
5. **In forced colors, a cut's list has no color key.**
   - Input: turn on the browser's forced colors, as a high contrast theme does, and cut at 6.5 m.
   - Right: each storm's swatch has its stripe's tint, which the picture still shows.
   - Seen: all four swatches are black.
6. **The last winter's streaks hang over a new one.**
   - Input: pause, drag across the sky, and start a new winter.
   - Right: a clear sky, since nobody has dragged in this winter.
   - Seen: the drag's streaks are still there, for as long as it's paused.

### For the owner to decide

All of these were seen, and none breaks a written rule.

- **Should gusts alone win a medal?** Half a second against a storm counts as a lull, which calls out the plough. Set no fence, and whenever the road is closed in a storm, blow against it with six quick presses of Q or E. Half a second later, take that back with six of the other key. That stays within the 10 seconds, and turns the untouched winter's 63% into 80% and a silver medal. With exact timing, without the page, it made 85%. One well placed 4 m fence makes 82%.
- **Should a winter that nobody touches win a medal?** Untouched winters ran from 55% to 70%, and 2 of the 36 won bronze. Their seeds were 160000012 and 640000048, which New winter can draw. These were run without the page.
- **Should a tap on the report act on the field behind it?** At 390 by 800, a tap on the words "Road open", at (82, 24), pulls up the fence at 13 m and loses 3 slats, unless it's undone. At 960 by 600, a click on the clock sets a fence.
- **Should one tap too many on an arrow set a fence?** At 390 by 800, the west arrow goes after one tap, and a second tap there sets a fence for 6 slats. It's like the double click on Undo, above.
- **Should drags that add up in the storm's favor count as calming it?** In the first storm, press E four times and Q three times, and do the same 6 seconds later. The wind falls to 7 m/s, and the winter becomes practice. That follows README.md's rule for the limit of 28 m/s, but the help doesn't give that rule, and nothing shows the 10 seconds running out.
