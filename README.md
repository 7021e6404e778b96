# The Autumn Gather

This is a sheepdog game for the browser. Five farms share one moor, and their 2,500 sheep are mingled all over it. You have two dogs, and twelve minutes from sunrise to sunset, to get each farm's 500 into the stone pen that flies its color.

## Run it

It's written in Stet, and needs a browser that has WebGPU. Run these from the project's top folder.

    stet run     # serves the game at http://127.0.0.1:8080
    stet prove   # proves the claims
    stet test    # takes some minutes, since it draws the page without a real GPU

## Pen a first flock

1. Start `stet run`, and open http://127.0.0.1:8080 in a wide window.
2. In the first minute, before the sheep have wandered, point at the purple flag on Heather Knott, in the south west. Cap, the black and white dog, runs there.
3. Take about half a minute to move the pointer from there to the gate of Ling Cote's pen, which is between two purple flags. The sheep bunch ahead of him, and some go in.
4. Point at Tweed, the tan dog, to call Cap away, and wait for half a minute. Any sheep of other farms walk out again, and the bar shows that Ling Cote has its first few penned.

That's the whole craft: press a mixed flock and then ease off, and it unravels into streams of one color.

| To do this | Use the mouse | Or touch | Or press |
|-|-|-|-|
| Send the dog | Point | Rest or drag a finger | The arrows |
| Bark | Click | Tap | B |
| Swap dogs | Right click on the moor, or the swap button | The swap button | S |
| Zoom | Scroll | Pinch | Z and X |
| See the full count, or start a new day | Pause | Pause | P |

For a late start or a smaller flock, open an address such as http://127.0.0.1:8080/?hour=17&ewes=40. The hour runs from 0 to 23, and each farm can have from 1 to 400 ewes. Any other value is passed over.

## The rules, and which are proved

A rule that's marked **Proved** holds for every input. The others are only tested, and [Limits](#limits) says where the rules and their checks stop. In short, the counting, the walls, what a sheep can see and what she chooses to do are proved. Motion isn't, since sheep and dogs who never moved would keep every claim. Nor is the picture, or that the page steps the day, obeys the player and shows what the rules say.

The world moves in ticks, twenty to a second. A sheep *minds* a dog who's near enough to trouble her, with no wall between them. A *stranger* is a sheep in another farm's pen.

### Counting

**Proved.** Every sheep is counted once, under her own farm, as on the hill, in its pen, or astray in another's. The count is never out of date, and in a full flock each farm's comes to 500 all day. No tick adds a sheep, loses one or changes her farm. The moor is called clear just when every sheep is in her own pen.

**Only tested.** The ground that counts as a pen reaches right up to its wall and no farther, so a sheep who's crushed against it is counted in. A scripted player who never swaps can pen all 2,500 by sunset on each of the first two days.

### Sight and fear

**Proved.**
- Only walls block a sheep's view, and hills, trees and mist don't. A wall is in the way just when it has a point in common with the line of sight.
- A dog that she doesn't mind makes no difference to her step or her fear in that tick, even as she flees from the other. If she minds neither, she doesn't flee or grow more afraid. A bark changes only the dog who gives it, so she has to see him to mind it.
- If she minds either dog, she's frightened, and her fear is the greater of the two that each would give her alone. She chooses to flee from each one that she minds, unless she's a lamb that can see its mother.
- A lamb's mother is a ewe of its own farm. It chooses to follow her just when no wall is between them, at any distance, and then neither dog makes any difference to its step in that tick.
- Two sheep never push each other through a wall, and the checks of which neighbors a sheep can see let no hidden one through.

**Only tested.**
- The pale ground round a dog is where a sheep would mind him, and he presses harder when he's nearer. If he's kept still he lies down, and then hardly reaches. A dog who reached nobody would keep every claim.
- Fleeing takes her away from him. With two dogs she gives way more to the one who presses harder, and never goes faster than he would send her alone. If they balance she runs from neither, and still crowds. It makes no difference which dog is which, or which you're working.
- Frightened sheep crowd together and run with their neighbors, of any farm, on the hill or in a pen. So one who can't see a dog may still be jostled by those who can. She feels only the neighbors that she can see, and those inside and outside a pen don't draw each other through the gate.
- A fright takes up to five seconds to wear off, and for 35 more she hurries home without grazing. Calm sheep make for the hill where they were raised.
- Following takes a lamb to its mother, and keeps it with her as she runs in a driven crowd.

### Walls and pens

**Proved.** No sheep's step crosses a wall, and no ewe leaves her own pen.

**Only tested.** The boundary has no gap, and a pen's only gap is its gate. A shepherd calls in the farm's own sheep when they come near it. Calm strangers walk out, and shoulder through if the pen is full. With no dog near, each ewe and lamb is out within two minutes, even with all 2,500 in one pen.

### Watching

A sheep who watches a dog warns you that you're getting close. This goes for ewes and lambs, on the hill or in a pen, and for either dog, lying or on his feet.

**Proved.** She picks a dog to watch just when she's calm, is slower than 0.3 m a second, and has one in sight within 50 m. She picks the nearer of two, and Cap in a tie. She starts to watch only when she has picked one, and once she has none, her look ends within a second.

**Only tested.**
- The claims go by whatever walls they're given, and the page gives them the day's own. So a penned sheep watches only a dog who's in the pen or in line with its gate.
- She stops sweeping her head and lifts it, so that her black face shows against her pale chest, even by night. She turns smoothly on the spot to face him within a second, and goes on turning as he moves. Afterward she turns smoothly back to how she'd have looked anyway.
- It's only a look, and changes no step, fear, count or track. The compiler also lets the code for watching only read the sheep, the dogs and the walls.

### Tracks

**Proved.** A sheep who steps onto a new square of ground marks it, though the mark may be too faint to see. No tick makes any ground less worn, or marks ground that has no sheep on it.

**Only tested.** Each mark is in the square that she stepped on, and is drawn there and not beside it. One sheep in twelve cuts a rut, so that the lines don't run together into mud. The others leave faint prints, which show on grass in a close view, though hardly in heather and not from far off.

### The two dogs

Cap and Tweed are equally able. The one that you're working has a ring round him, and a dog's *post* is where he was last sent.

**Proved.** An order reaches only the worked dog, and changes nothing that the other has been told. A swap moves neither post, and the dog who isn't worked always holds his. In a tick each dog goes by his own post alone, and one who holds it on his feet doesn't lie down.

**Only tested.**
- Each day begins with both lying down, Tweed 6 m east of Cap, and with Cap worked.
- A tap is a finger or a pen that stays in place and is lifted within 300 ms. One that rests or drags never makes him bark, and two fingers only move the view.
- The swap button names the dog that it gives you. Like Pause, it takes a fingertip that only overlaps its edge. A long press never swaps, and holding S swaps only once.
- The dog that you leave stays lying if he was lying. Otherwise he finishes any bark, runs on to his post and stays there, minded from as far off as a walking dog. If that's behind a flock at its gate, he pens it.
- The dog that you take up is shown to be waiting until your first order. An arrow, B, or a new press of a finger or a pen is an order at once, and arrows count from his own post.
- After a swap, a mouse or a hovering pen steers nobody until it moves to within 40 pixels of him. A click also takes him up, and sends him with no bark. An arrow, B or a finger doesn't wake the mouse, so if it then moves farther off than that, he's shown to be waiting again.
- A finger or a pen that was down at the swap gives no more orders, and lifting it is no bark. It makes no pinch with a new finger, though a pinch that was under way goes on.

### The day and the full count

**Proved.**
- The day is never called night from 7:00 am until 7:00 pm. At any other time after its first sunset it is, unless the moor is clear.
- No part of the page calls for a new day unless it has just asked, and the answer was yes.

**Only tested.**
- The count's heading says "The sun has set" at night and "The count so far" by day. You can work on by moonlight and into the next morning, and it's still the same day.
- While the count is open, the day stands still, no sheep turns and nothing swaps. The day also waits while the browser has no GPU, and a slow frame makes up for a quarter of a second at most.
- The count opens by itself when the moor is first clear, and at the day's first sunset unless it's clear then. A day that begins at 7:00 pm or later has had that sunset.
- When it opens by itself, it ignores each click or tap that began before it had been open for one second. A click outside never closes it, but its buttons and Escape do. The keyboard never has to wait, and nor does a count that you open with Pause.
- It opens at its top, with the focus on the button that leads back to the moor. In a window from 320 by 290 up, all five columns show whole, and it only scrolls down.
- A new day loses this one's count and tracks, and nothing else on the page starts the day over. When the page asks, keeping the day has the focus, Escape keeps it too, and both lead back to the count.
- "Start a new day" is on the right and "Start again" is on the left, with more than a fingertip between them however the count is scrolled. So a double click only asks, and clicks or taps that keep landing in one place can't both ask and agree, at any pace.

### The view

All of this is only tested.

- A close view follows the worked dog, and has him in sight within a second of a swap, at the same zoom. If he's in view, he still is after you turn the phone or resize the window.
- While the other dog is out of view, a marker at the edge names him and points to him. Clicks and taps go through it.
- Each pen's name hangs just south of it, with its farm's color, and is off its floor and gateway at any zoom.
- Ling Cote's contours and ring are lilac, since its dye is too like the heather. Raddle Pike's and Blea Fell's contours are a brighter red and blue than their dyes, so that they show on heather and on grass.
- At any width, the bar under the moor has each farm's penned figure, with a label, under its name and color.

## Limits

These fall short of the rules above.

- A throng that's grazing outside a gate can keep jostling a stranger back in.
- A day that starts before sunrise has had no sunset, so it says "The count so far" in the dark.
- With very large text in the smallest window, the count may not fit, or may not open at its top.

These may surprise you.

- A reload loses the day, with no warning.
- A mouse leads the dog along on its way to the swap button. S and a right click leave him where he is.
- A pinch whose second finger is late sends him to the first, which looks like a resting finger until then.
- A resting finger or mouse near the edge of a close view runs him on, since the view slides and new ground comes under it.
- Pause and zoom ignore a tap while another finger is down, though the swap button takes it.
- The second half of a double tap on "Carry on" reaches the moor, so he barks and runs to the ground under the button.

The checks have limits too.

- The claims are about calls that return. An index or a sum that isn't proved safe is checked at run time.
- No test can see the browser's own menu, so none checks that a right click opens none.
- A test's finger is a point, so a wider fingertip has only been tried by hand, in Chromium.
- The page has only been drawn on a software GPU, so its frame rate on a real one hasn't been measured.

## The code

It's all in site/src.

- **rules/** is the world, which moves on the CPU. Start with day.stet, whose `Day.step` is the tick that the page calls and carries the claims about it. Then read promises.stet, which spells those out, and flock.stet, sheep.stet and mind.stet. orders.stet has what each dog has been told. watching.stet says which dog a sheep watches and looks.stet turns her, and each has its own claims. Places are whole millimeters, so that sight is exact.
- **picture/** draws a day, starting from scene.stet. There are no images, since each shape is cut out of a quad by its shader. dyes.stet has all of the farms' colors.
- **The files beside them** are the page, which starts at app.stet.
  - game.stet runs the loop. It gets a GPU from gpu_search.stet and the day's settings from address.stet, and news.stet announces what happens.
  - controls.stet holds what the player has asked for. hand.stet says which pointers the dog heeds, and grip.stet tells pointing, a tap and a pinch apart. signs.stet has the marker and the waiting sign.
  - reckoning.stet shows the full count, pause.stet says whether it's open, and shield.stet keeps stray clicks off it.
- **Tests** are in the .tests file beside the code that they check, or else in one that's named for its subject, such as swapping.tests, new_day.tests and picture/watching.tests. first_flock.tests plays the example above. Page tests read the page's text, measure its parts, and look in the picture for the ground, walls, shadows, sheep, dogs, barks, tracks, contours, rings, flags, shepherds, trees and geese. They share helpers/, and the rules' tests share samples.tests and shepherding.tests.

Spec functions and the tests' own workings, such as `minds`, `could_watch`, `with_only` and the helper `pixel_of`, look like copies of the code that they check. They're kept apart so that one slip can't change both.

The page uses Stet's look, dialog, toasts, shortcuts, data_table and gestures, and zoomable's rules and buttons. It leaves out the `Zoomable` frame, since that pans on a drag and on the arrow keys, which here send the dog. The full count is a data_table, but the bar is a plain list, since it's one strip of five live figures. The marker and the waiting sign aren't floating Panels, since those keep to the window and would stray over the bar.
