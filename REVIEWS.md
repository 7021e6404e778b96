# Reviews

## 2027-01-08, at 0263939

Two bugs, neither of which loses a day or gives a wrong count.

### Bugs

**1. A calm stranger can stay in a well-filled pen for minutes, or all day.** README.md says "Strangers walk out again once they're calm", and SPEC.md that calm sheep drift home. Most are out in some 15 seconds. One who isn't can't be penned by her own farm, and the day is only twelve minutes long. These were seen by stepping the rules in a test, and not on the page.

- **Input:** put ewes at every point of a 1.7 m grid that's within 20 m of the middle of Whin Garth's pen, with one in the middle. Add the 437 row by row from the north west, each with her summit as her patch and a quirk of 0.5. Numbers 0, 10, 20 and so on are Moss End's, and the rest are Whin Garth's. Call `Flock.step` from second 0, with `alone(far_dog())`.
- **Right answer:** all 44 strangers walk out.
- **What it did:** one was still inside after five minutes. So were one or two in 11 of 60 such layouts, all at Whin Garth or Ling Cote. In another, with Ling Cote's own 500 and 20 strangers, one stayed for all twelve minutes, and ended at a dead stand with no fear. Barking at the gate freed her.
- **It also comes of orders alone,** though rarely. On day 1, I penned Whin Garth's 500 with the tests' scripted player, drove 29 strangers in, barked from 14 m inside the gate, and sent Cap off the moor. Rowan Gill's ewe 1490 stayed in, calm, for 286 seconds, which is nearly five hours of the day. Of 480 such runs, two took over a minute.

**2. Turning a phone on its side loses the worked dog.**

- **Input:** open `?hour=12&ewes=2` at 390 by 760, and tap at (195, 130). Wait six seconds, for Cap to lie down on Gorse Rigg in plain view. Then turn the window to 760 by 390.
- **Right answer:** Cap is still in view. README.md says that a close view follows the worked dog and that the page keeps him in view, and the player hasn't moved the view.
- **What it did:** ten seconds later he was still off the top, with no marker. The only dog in the picture was Tweed. It also happened after zooming in twice, off the top and off the bottom. Swapping twice brings him back to the edge.

### For the owner to decide

- **Should a mouse be able to reach the swap button without dragging the dog along?** He follows it down to the bar. With Cap at (120, 80) m, moving to "Work Tweed" and clicking left him at (336, 221) m, 260 m from where he was wanted. S and a right click don't do this.
- **Should a slow pinch send the dog?** README.md says that two fingers never do. With the second finger 250 ms behind the first, Cap ran 110 m to the first. At 50 ms he stayed. Until the second lands, the first looks like a resting finger.
- **Should a jostled sheep hold her stare?** One whose speed hovers about 0.3 m a second keeps turning to the dog and back, as the rule asks. With Cap lying on Raddle Pike among its flock, about 110 were watching at a time. In ten seconds, 62 started or stopped more than ten times, and 30 swung through over two full turns more than they otherwise would.
- **Should the count open at its top in a short window?** At 760 by 390 it opens scrolled down to its buttons, with "The sun has set", the total, the column headings and Rowan Gill's row out of sight.

A reload loses the day with no warning, as README.md says and the owner has already allowed.

### What was tried, and held

- **The proved rules,** against a separate test of sight, at every tick of three minutes on days 3 and 7, with both dogs sent in and round the pens: counts, walls, pens, fear, lambs, tracks, and when a look starts and ends.
- **Dawn on days 1 to 3,000.** No sheep starts outside the boundary. On day 4, the scripted player pens all 2,500.
- **The built page in Chromium,** on a software GPU and mostly with its draws skipped. Random clicks, swaps, keys and zooms from 4 pm to sunset left every farm's figures at 500. Also a finger or a pen held as the count opens, a pen lifted over the bar, keys while the count or the question is open, two new days running, odd values of `hour` and `ewes`, and a window shrunk to one pixel and back. A right click's menu is prevented.
- **Pictures at noon** of the contours, the first advice on a phone, and watching sheep in a close view.

No real GPU or phone was tried, and the cost of a frame wasn't measured.
