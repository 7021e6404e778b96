# Reviews

## 2027-01-08, at 0263939

Two bugs, neither of which loses a day or gives a wrong count.

### Bugs

**1. A calm stranger can stay in a well-filled pen for minutes, or all day.** README.md says "Strangers walk out again once they're calm", and SPEC.md that calm sheep drift home. Most are out in some 15 seconds. One who isn't can't be penned by her own farm, and the day is only twelve minutes long. These were seen by stepping the rules in a test, and not on the page.

- **Input:** put ewes at every point of a 1.7 m grid that's within 20 m of the middle of Whin Garth's pen, with one in the middle. Add the 437 row by row from the north west, each with her summit as her patch and a quirk of 0.5. Numbers 0, 10, 20 and so on are Moss End's, and the rest are Whin Garth's. Call `Flock.step` from second 0, with `alone(far_dog())`.
- **Right answer:** all 44 strangers walk out.
- **What it did:** one was still inside after five minutes. So were one or two in 11 of 60 such layouts, all at Whin Garth or Ling Cote. In another, with Ling Cote's own 500 and 20 strangers, one stayed for all twelve minutes, and ended at a dead stand with no fear. Barking at the gate freed her.
- **It also comes of orders alone,** though rarely. On day 1, I penned Whin Garth's 500 with the tests' scripted player, drove 29 strangers in, barked from 14 m inside the gate, and sent Cap off the moor. Rowan Gill's ewe 1490 stayed in, calm, for 286 seconds, which is nearly five hours of the day. Of 480 such runs, two took over a minute.

**2. Turning a phone on its side loses the worked dog.**

- **Input:** open `?hour=12&ewes=2` at 390 by 760, and tap at (195, 130). Wait six seconds, for Cap to lie down on Gorse Rigg in plain view. Then turn the window to 760 by 390.
- **Right answer:** Cap is still in view. README.md says that a close view follows the worked dog and that the page keeps him in view, and the player hasn't moved the view.
- **What it did:** ten seconds later he was still off the top, with no marker. The only dog in the picture was Tweed. It also happened after zooming in twice, off the top and off the bottom. Swapping twice brings him back to the edge.

### For the owner to decide

- **Should a mouse be able to reach the swap button without dragging the dog along?** He follows it down to the bar. With Cap at (120, 80) m, moving to "Work Tweed" and clicking left him at (336, 221) m, 260 m from where he was wanted. S and a right click don't do this.
- **Should a slow pinch send the dog?** README.md says that two fingers never do. With the second finger 250 ms behind the first, Cap ran 110 m to the first. At 50 ms he stayed. Until the second lands, the first looks like a resting finger.
- **Should a jostled sheep hold her stare?** One whose speed hovers about 0.3 m a second keeps turning to the dog and back, as the rule asks. With Cap lying on Raddle Pike among its flock, about 110 were watching at a time. In ten seconds, 62 started or stopped more than ten times, and 30 swung through over two full turns more than they otherwise would.
- **Should the count open at its top in a short window?** At 760 by 390 it opens scrolled down to its buttons, with "The sun has set", the total, the column headings and Rowan Gill's row out of sight.

A reload loses the day with no warning, as README.md says and the owner has already allowed.

### What was tried, and held

- **The proved rules,** against a separate test of sight, at every tick of three minutes on days 3 and 7, with both dogs sent in and round the pens: counts, walls, pens, fear, lambs, tracks, and when a look starts and ends.
- **Dawn on days 1 to 3,000.** No sheep starts outside the boundary. On day 4, the scripted player pens all 2,500.
- **The built page in Chromium,** on a software GPU and mostly with its draws skipped. Random clicks, swaps, keys and zooms from 4 pm to sunset left every farm's figures at 500. Also a finger or a pen held as the count opens, a pen lifted over the bar, keys while the count or the question is open, two new days running, odd values of `hour` and `ewes`, and a window shrunk to one pixel and back. A right click's menu is prevented.
- **Pictures at noon** of the contours, the first advice on a phone, and watching sheep in a close view.

No real GPU or phone was tried, and the cost of a frame wasn't measured.

## 2027-01-08, a second look, at 1fd7194

Two more bugs, both on a touch screen, and the first loses the day. The two above are still open. These were seen on the built page in Chromium, with its touch screen emulated, and taps sent by `Input.dispatchTouchEvent`.

### Bugs

**1. In a small window on a touch screen, tapping to bark through sunset throws the day away.**

- **Input:** open `?hour=18&ewes=4` at 480 by 290, with touch. From 6:57 pm, tap the moor at (349, 150) about every 0.7 seconds, and keep on.
- **Right answer:** it's still Day 1. README.md says that no tap that's meant for the dog loses the day, and that "in windows from 320 by 290 up, the answer isn't drawn over the button that asks as the count opens".
- **What it did:** once the count's first second was over, one tap pressed "Start a new day" and the next pressed "Start again". Day 2 began under three seconds after sunset. The two buttons share 47 by 27 pixels there.
- **The same happened** at 320 by 454, tapping at (177, 313), even four times a second. It also did at 568 by 290 at (371, 150), and at 430 by 412 at (327, 263). Those are the sizes of a small phone, or of half a split screen.
- **Where the buttons overlap,** of the sizes that I measured with touch: at 320 wide, most heights up to 500, and at 430, 480 and 568 wide, heights of 290, 401 and 412. In the count that Pause opens, they also do at 360 and 390 wide, at some heights up to 430. They never did at a height of 568 or more. With a mouse they did only in Pause's count at 320 by 290, by 63 by 11 pixels. I didn't measure "The moor is clear".

**2. The swap button drops a tap at its edge, which Pause takes.**

- **Input:** open `?hour=12&ewes=2` at 390 by 760, with touch. Tap at (270, 721) for 60 ms, with a fingertip whose radius is 12 pixels. Its middle is 4 pixels below "Work Tweed", and the rest overlaps the button.
- **Right answer:** the dogs swap. The browser takes it for a tap on that button, and sends it the press, the lift and the click. The same tap under Pause, at (350, 721), opens the count.
- **What it did:** nothing, so the player's next tap would send the dog who was meant to stay. It was the same from 1 to 11 pixels below the button, 3 and 9 to its left, and 2 to its right. A phone has no other way to swap.

### For the owner to decide

- **Should a resting finger stop the dog in a close view?** Near an edge it doesn't, since the view slides and new ground comes under it. In a phone's opening view, 390 by 760, a finger held still at (330, 330) ran Cap on for six seconds, to 134 m past the ground that it landed on. A tap there stops him in the right place. A resting mouse does the same once you've zoomed in.
- **Should Pause work while a finger rests on the moor?** A tap on it with another finger does nothing, and the day runs on. Nor does Zoom in work then, though the swap button does.
- **Should a double tap or click on "Carry on" reach the moor?** Its second half makes the dog bark, and sends him to the ground under the button. On a phone that was 89 m off.
- **Should the count fit a phone that's 320 wide?** Its last column is cut off until it's scrolled sideways, so that each farm's 500 reads as 5.
- **Should Green Crag's contours be brighter too?** They're now the faint ones, and I could hardly find them in the whole view at noon. Every contour and ring is also thinner on a dense screen, such as a phone's.

### What was tried, and held

- **Ways home.** Of 15,685 lone ewes, started beside every wall, all but one got home or into her own pen. That one was a Ling Cote ewe with a quirk of exactly 0.5, put at (250, 150.68) m, who stayed by the wall's end all day. In the first 400 seconds of days 1 to 30, with the full flock left alone, no ewe was held up on her way for more than 94 seconds.
- **Lambs.** From 26,607 starts in and round the pens, each reached a mother that it could see in the pen.
- **Keys and the mouse:** Caps Lock, a held arrow, Enter held on the swap button and on "Start a new day", keys after each button and after a new day, the wheel, and a right click while the left is held.
- **Fingers:** three at once, a cancelled touch, a pinch that drops to one finger, and a long press or a double tap on the swap button.
- **Losing the GPU,** with a swap and a pause while it was gone, kept the day. With no WebGPU, the page says so and its buttons do no harm.
- **The bar** from 280 to 1,920 pixels wide, and a picture by night with the browser's text at 24 pixels.
- **Memory** stayed level through three minutes of play and a minute and a half paused.
- **A frame's cost on the CPU,** with all 2,500 sheep and the same orders, over eight runs of 3,000 frames each. The median run took 8.3 ms a frame before sheep watched, and 8.1 ms now. Runs ranged from 7 to 13 ms, so that shows no large rise, but can't settle a twentieth.

The GPU was drawn in software, with its draws skipped except for pictures. For some of the keys and fingers, I read the dogs' orders from a copy of the page that printed them. No real GPU or phone was tried.
