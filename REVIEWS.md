# Reviews

## 2027-01-09, of bf03b47

I drove the built page in Chromium with mouse, key and emulated touch events. I tried the ticket's
cases 1 to 5, and three random walks of eight thickets that mixed turning, dragging, zooming, hints,
misses and reloads in eight sizes of window. Their counts, scores and totals were right, turning
changed none of them, and every hint's ring led to its insect. I also tried two tabs, coming back
by the browser's history, held keys across a wait, double presses, full storage, and leafing quickly
through 39 pages of the sketchbook. No real phone was used.

Below, the wide journal is TICKET.md's:
`{"earlier":[],"current":{"plan":{"seed":128,"number":1,"field":"wide","edition":"second"},"finds":[]}}`.
A tall one is the same with `"field":"tall"` and the seed that's named. Motion is reduced.

### Bugs, worst first

**1. Clicking an insect's pale outline can say "Only leaves", and cost 2 points.**
- Input: open the wide journal at 1280 by 800. Press H twice and Z three times. Click (668, 590),
  which is on the outline of the ringed insect's body, with nothing in front. Or, with no zoom at
  1920 by 1080, press H twice and click (989, 523), on the outline of a leg.
- Right answer: a find. The page says "Point at any outline that comes loose", and README.md says
  "Pointing finds what you can see", with a reach of 14 pixels. A click at (673, 590) or (992, 525)
  does find it, so the bare insect is at most 5 pixels away.
- What it did: "Only leaves. That costs 2." The miss is saved, and can't be undone. Of 24 random
  pixels of that outline at 1280 by 800, 2 missed with no zoom, 9 after one Z, and 19 after two or
  three. With no zoom at 1920 by 1080, 9 did. So zooming in to aim carefully makes it likelier.

**2. Looking around with two fingers changes the zoom, though they stay the same distance apart.**
- Input: open the wide journal at 390 by 800 on a touch screen, and press H twice. The ring is at
  (220, 423), and 154 across. Put a first finger at (150, 400) and a second at (80, 400). Move both
  140 pixels right, in seven moves of 20.
- Right answer: the ring is at (360, 423), and still 154 across. README.md says that you can look
  around "without zooming in", and that's what happens if the fingers go down in the other order.
- What it did: the ring is at (403, 432), and 215 across, so the view is 1.4 times as close. It's
  1.16 times in moves of 10, and 1.08 in moves of 5. It happens in the breeze too, and in a window
  that isn't turned. At full zoom the other order of fingers zooms out: at 1280 by 800, the ring
  went from 979 across to 762.

**3. "Zoom out" isn't spent after zooming all the way back out.** This one is only cosmetic.
- Input: open the wide journal at 1280 by 800 or 390 by 800, and press Z, Z, X, X.
- Right answer: "Zoom out" and "Back to the start" are spent, as they were on opening.
- What it did: both stay lit until X is pressed a third time.

### For the owner to decide

I saw each of these. README.md already names the first three.

- **A turned window can hide every insect.** Open the tall journal of seed 6 at 800 by 390. All
  three are beyond the window or under a bar, while the caption says "You are looking straight at 3
  insects." Someone who hasn't read the help will step further or take hints, and lose points.
- **Turning can put a hint's ring out of view.** Open the tall journal of seed 11 at 390 by 800,
  press H twice, and turn to 800 by 390. The ring's middle is at (439, 432), below the window, and
  the page still says "The walking leaf is inside the ring."
- **Full storage can lose a best.** Finish thicket 7 with the storage full, start a new walk, and
  reload. "Your best: 341" is gone. The page does warn that it couldn't save. At 1280 by 800, that
  notice covers the bottom controls.
- **A double tap on the last insect can skip the closing card.** In the tall thicket of seed 11 at
  390 by 800, with perches 1 and 2 found, press H and tap (232, 660) twice, 0.15 s apart. The second
  tap presses "Walk deeper", and there's no way back. A mouse's double click doesn't do that.
- **Two slips cost more than a player may expect.** Away from the start, a click on the line of
  advice goes through it and costs 2, and a double click on leaves costs 4.
