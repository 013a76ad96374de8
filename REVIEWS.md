# Reviews

## 2027-01-09, of bf03b47

I drove the built page in Chromium with mouse, key and emulated touch events. I tried the ticket's
cases 1 to 5, and three random walks of eight thickets that mixed turning, dragging, zooming, hints,
misses and reloads in eight sizes of window. Their counts, scores and totals were right, turning
changed none of them, and every hint's ring led to its insect. I also tried two tabs, coming back
by the browser's history, held keys across a wait, double presses, full storage, and leafing quickly
through 39 pages of the sketchbook. No real phone was used.

Below, the wide journal is TICKET.md's:
`{"earlier":[],"current":{"plan":{"seed":128,"number":1,"field":"wide","edition":"second"},"finds":[]}}`.
A tall one is the same with `"field":"tall"` and the seed that's named. Motion is reduced.

### Bugs, worst first

**1. Clicking an insect's pale outline can say "Only leaves", and cost 2 points.**
- Input: open the wide journal at 1280 by 800. Press H twice and Z three times. Click (668, 590),
  which is on the outline of the ringed insect's body, with nothing in front. Or, with no zoom at
  1920 by 1080, press H twice and click (989, 523), on the outline of a leg.
- Right answer: a find. The page says "Point at any outline that comes loose", and README.md says
  "Pointing finds what you can see", with a reach of 14 pixels. A click at (673, 590) or (992, 525)
  does find it, so the bare insect is at most 5 pixels away.
- What it did: "Only leaves. That costs 2." The miss is saved, and can't be undone. Of 24 random
  pixels of that outline at 1280 by 800, 2 missed with no zoom, 9 after one Z, and 19 after two or
  three. With no zoom at 1920 by 1080, 9 did. So zooming in to aim carefully makes it likelier.

**2. Looking around with two fingers changes the zoom, though they stay the same distance apart.**
- Input: open the wide journal at 390 by 800 on a touch screen, and press H twice. The ring is at
  (220, 423), and 154 across. Put a first finger at (150, 400) and a second at (80, 400). Move both
  140 pixels right, in seven moves of 20.
- Right answer: the ring is at (360, 423), and still 154 across. README.md says that you can look
  around "without zooming in", and that's what happens if the fingers go down in the other order.
- What it did: the ring is at (403, 432), and 215 across, so the view is 1.4 times as close. It's
  1.16 times in moves of 10, and 1.08 in moves of 5. It happens in the breeze too, and in a window
  that isn't turned. At full zoom the other order of fingers zooms out: at 1280 by 800, the ring
  went from 979 across to 762.

**3. "Zoom out" isn't spent after zooming all the way back out.** This one is only cosmetic.
- Input: open the wide journal at 1280 by 800 or 390 by 800, and press Z, Z, X, X.
- Right answer: "Zoom out" and "Back to the start" are spent, as they were on opening.
- What it did: both stay lit until X is pressed a third time.

### For the owner to decide

I saw each of these. README.md already names the first three.

- **A turned window can hide every insect.** Open the tall journal of seed 6 at 800 by 390. All
  three are beyond the window or under a bar, while the caption says "You are looking straight at 3
  insects." Someone who hasn't read the help will step further or take hints, and lose points.
- **Turning can put a hint's ring out of view.** Open the tall journal of seed 11 at 390 by 800,
  press H twice, and turn to 800 by 390. The ring's middle is at (439, 432), below the window, and
  the page still says "The walking leaf is inside the ring."
- **Full storage can lose a best.** Finish thicket 7 with the storage full, start a new walk, and
  reload. "Your best: 341" is gone. The page does warn that it couldn't save. At 1280 by 800, that
  notice covers the bottom controls.
- **A double tap on the last insect can skip the closing card.** In the tall thicket of seed 11 at
  390 by 800, with perches 1 and 2 found, press H and tap (232, 660) twice, 0.15 s apart. The second
  tap presses "Walk deeper", and there's no way back. A mouse's double click doesn't do that.
- **Two slips cost more than a player may expect.** Away from the start, a click on the line of
  advice goes through it and costs 2, and a double click on leaves costs 4.

## 2027-01-09, a second look, of f74a3c7

The code hasn't changed since the review above, so its three bugs stand. I looked where it didn't.
I grew 4,200 fifth and tenth thickets of the second edition, none of which was an insect short, and
timed the costliest in the built page. I tried pinching outside the thicket, small phones, large
text, forced colors, and keys and focus in and after each dialog. I also tried blocked storage, a
journal cut short, a server that fails after loading, a hidden tab while another starts a new walk,
a tab of an older release, and a walk of 20 thickets, in which memory didn't grow. All but what's
below went well. That was in Chromium with no GPU. Touch was emulated, and no real phone was used.

The tall journal is TICKET.md's, of seed 187. Motion is reduced.

### Bugs, worst first

**1. A new thicket can take over 4 seconds to be ready.**
- Input: after `stet release`, run `SITE=site/dist python3 test/waits.py wide:1415:5`. Or open this
  journal at 1280 by 800, and reload:
  `{"earlier":[],"current":{"plan":{"seed":1415,"number":5,"field":"wide","edition":"second"},"finds":[]}}`.
- Right answer: README.md says "A new thicket is ready within 3 seconds, on walking in and on a
  reload", and that the slowest one known takes 1.5 s.
- What it did: in five runs it took 4.0 to 4.5 s to walk into, and 3.8 to 4.1 s to reload, so the
  project's own script fails. `wide:1014:10`, `wide:1309:10` and `tall:3066:5` went over 3 s on some
  runs. It's rare: those four are from the 4,200, of which 1,000 were wide.
- This machine is a little slower than README.md's, but not by enough to explain it. Tall thicket 5
  of seeds 1 to 40 usually took 0.98 s to walk into and 1.84 s at worst, against its 0.9 s and 1.4 s.

**2. Pinching a sketch to see it closer can leave the game magnified, with no controls in view.**
- Input: on a touch screen of 390 by 800, open the tall journal with
  `"finds":[{"perch":0,"seen_from":{"across":300},"points":10}]`, and open the sketchbook. Put two
  fingers on the exposed picture, at (250, 230) and (310, 230), and spread them to (190, 230) and
  (370, 230). The browser magnifies the page 2.2 times. Try to drag to "Close". Then close the book
  with Escape, and pinch inward.
- Right answer: a magnified page can be dragged around and pinched back, as a plain page could with
  the same touches. Or else closing the book gives the whole game back.
- What it did: no drag moved the magnified book, so "Close" was out of reach. Pinching inward works
  only while the book is open. Once it's closed, the screen shows a fifth of the game, with no
  count, score or buttons, and neither three pinches nor a reload undid that. Two drags to find the
  controls leaned three steps, and finds fell from 10 points to 3.

### For the owner to decide

I saw each of these. README.md already names the last.

- **A pinch with one finger on the controls leans, and can cost points.** Open the tall journal at
  800 by 390. Rest one finger on the path's map at (500, 360), and move another from (450, 300) to
  (290, 240). Nothing zooms. You're "two steps left, on tiptoe", and finds are worth 6.
- **A drag goes on behind the sketchbook.** Open the wide journal at 1280 by 800, drag from
  (300, 400) to (340, 400), press B with the button still down, and move on to (900, 400). The
  thicket stays still, but you're three steps right, and finds are worth 3.
- **A small phone on its side never shows a whole sketch.** At 667 by 375, on thicket 3's page of
  the sketchbook, each picture is 291 pixels high, and scrolls in a space of 179. At 568 by 320 it's
  241 in 124.
- **Large text pushes the hint off the screen.** With the browser's font size at 24, open a tall
  thicket 2 at 360 by 700, and press H. The hint's words run off the right edge, and only 8 pixels
  of the Hint button are left to press for the ring. At the usual 16 it all fits, down to 320 wide.
- **Leafing back can wait on the network.** With a server that forbade caching, and then took 25 s
  over each request, three quick presses of "Earlier page" left "Leafing back…" up for over 40 s.
  With one that refused at once, the page came in half a second.
- **One find in a tab from before there were scores wipes the walk's scores.** With the page of
  e78f385 in a second tab, "This walk: 250 so far" became "No total for this walk", with no warning.
