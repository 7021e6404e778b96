# The Autumn Gather

Five farms share one moor, and their 2,500 sheep are mingled all over it. You have two dogs, and twelve minutes from sunrise to sunset, to get each farm's 500 into the stone pen that flies its color. Frightened sheep crowd together, and calm ones make for the hill where they were raised. So press a mixed flock and then ease off, and it unravels into streams of one color. Their tracks stay in the heather all day.

- **Point,** or use the arrow keys, to send the dog that you're working, who has a ring round him. The pale ground round each dog is where a sheep would see him and mind him. Keep him still and he lies down, which eases the pressure.
- **Click,** tap or press B to bark. A tap is a finger or a pen that stays in place and is lifted within 300 ms. One that rests or drags sends him quietly.
- **Swap** dogs with S, a right click on the moor, or the button in the bar, which names the dog that it gives you. Like Pause, it takes a fingertip that only overlaps its edge.
- **Scroll,** pinch or press Z and X to zoom. A close view follows the dog that you're working, and if he's in it, he still is after you turn the phone or resize the window. Two fingers only move the view.
- **Pause,** or press P, for the full count or a new day. After sunset you can work on by moonlight, and on into the next morning. It's still the same day, and from 7:00 am until 7:00 pm the count says "The count so far" again.

Five things may surprise you:

- **A mouse leads the dog along** on its way to the swap button. S and a right click leave him where he is.
- **A pinch whose second finger is late sends him** to the first, which looks like a resting finger until then.
- **A resting finger or mouse near the edge of a close view runs him on,** since the view slides and new ground comes under it.
- **Pause and zoom ignore a tap while another finger is down.** The swap button takes it.
- **The second half of a double tap on "Carry on" reaches the moor,** so he barks and runs to the ground under the button.

Cap is black and white, and Tweed is tan and white and just as able. Each day begins with both lying down, Tweed 6 m east of Cap, and with Cap worked. Only the worked dog is sent or told to bark, and nothing swaps while the count is open.

- **The dog that you leave** stays lying if he was lying. Otherwise he finishes any bark, runs on to where he was last sent, and stays on his feet there, minded from as far off as a walking dog.
- **The dog that you take up** keeps that post, and is shown to be waiting, until your first order. An arrow, B, or a new press of a finger or a pen is an order at once, and arrows count from his own post.
- **A mouse or a hovering pen** steers nobody after a swap until it moves to within 40 pixels of him. A click also takes him up, and sends him with no bark. An arrow, B or a finger doesn't wake the mouse, so if it then moves farther off than that, he's shown to be waiting again.
- **A finger or a pen that was down at the swap** gives no more orders, and lifting it is no bark. It makes no pinch with a new finger, though a pinch that was under way goes on. A long press never swaps, and nor does holding S swap twice.
- **A close view** has the worked dog in sight within a second of a swap, at the same zoom. While the other is out of view, a marker at the edge names him and points to him. Clicks and taps go through it.
- **A sheep who minds both dogs** is as frightened as the harder pressure alone would make her. She flees from both at once, giving way more to the one who presses harder. If they balance she runs from neither, and still crowds. Two never send her faster than the harder would alone. It makes no difference to her which one you're working.

A calm sheep who's standing watches a dog who's within 50 m, which warns you that you're getting close. Standing is going slower than 0.3 m a second. It goes for ewes and lambs, on the hill or in a pen, and for either dog, lying or on his feet.

- **She has to see him.** A dog behind a wall isn't watched, so a penned sheep watches only one who's in the pen or in line with its gate. If she could watch either, she watches the nearer, and Cap in a tie.
- **She stops sweeping her head and lifts it,** so that her black face shows against her pale chest, even by night. She turns on the spot to face him within a second, and goes on turning as he moves. Nobody turns while the count is open.
- **Once she walks on,** takes fright or has no dog to watch, she's back within a second to how she'd have looked anyway.
- **It's only a look.** It changes no step, fear, count or track.

Each pen's name hangs just south of it, with its farm's color, and off its floor and gateway at any zoom. Ling Cote's contours and ring are lilac, since its dye is too like the heather. Raddle Pike's and Blea Fell's contours are a brighter red and blue than their dyes, so that they show on heather and on grass. At any width, the bar under the moor has each farm's penned figure under its name and color, and labelled.

One sheep in twelve cuts a rut, so that the lines don't run together into mud. The others leave faint prints, which show on grass in a close view, though hardly in heather and not from far off.

The count opens at its top, with the focus on the button that leads back to the moor. From 320 by 290 up, all five columns show whole, and it only scrolls down.

It also opens by itself, at the day's first sunset or when the moor is clear. It then ignores each click or tap that began before it had been open for one second, and a click outside never closes it. Its buttons do, and so does Escape. The keyboard never has to wait, and nor does a count that you open with Pause.

"Start a new day" always asks first, since the day's count and tracks will be lost. Keeping the day has the focus, Escape keeps it too, and both lead back to the count. The day stands still throughout. "Start a new day" is on the right and "Start again" is on the left, so clicks or taps that keep landing in one place can't both ask and agree, at any pace. A reload loses the day.

A shepherd calls in the farm's own sheep when they come near the gate, and keeps its ewes from leaving. In a pen, a frightened sheep crowds with those in the same pen whom she can see, of any farm. Those inside and those outside don't draw each other through the gate. Strangers walk out again once they're calm, shouldering through if the pen is full. With no dog near, each ewe and lamb is out within two minutes, though a throng that's grazing outside the gate may jostle one back in for a moment. For a late start or a smaller flock, add `?hour=17` or `?ewes=40` (for each farm, up to 400) to the address. A day that begins at 7:00 pm or later has had its first sunset, and one that begins before sunrise hasn't.

It's written in Stet, and needs a browser that has WebGPU.

    stet run     # serves it at http://127.0.0.1:8080
    stet prove
    stet test    # takes some minutes, since it draws the page without a real GPU

## The rules

The world moves in ticks, twenty to a second. The claims about a tick are on `Day.step`, which the page calls, and those about the sheep are spelled out in rules/promises.stet. The claims about watching are on `Looks.step` and `dog_watched_by`. A sheep *minds* a dog who's near enough to trouble her, with no wall between them.

| Rule | Proved | Only tested |
|-|-|-|
| Every sheep is counted once, on the hill or in a pen, under its own farm. | Each farm's count has exactly its own sheep: on the hill, in its pen, or astray in another's. It's never out of date, and in a full flock it comes to 500 all day. No tick adds a sheep, loses one or changes her farm. The moor is called clear just when every sheep is in her own pen. | That the ground which counts as a pen reaches right up to its wall and no farther, so that a sheep who's crushed against it is counted in. That the page shows those counts. |
| A sheep reacts only to a dog it can see past the walls. | A dog that she doesn't mind makes no difference to her step or her fear in that tick, even as she flees from the other. If she minds neither, she doesn't flee or grow more afraid. If she minds either, she's frightened, and chooses to flee from each one that she minds, unless she's a lamb that can see its mother. A bark changes only the dog who gives it, so she has to see him to mind it. | That choosing to flee takes her away from him. That she feels nothing of sheep who are behind a wall (see below). |
| Two dogs frighten her as the harder would. | Her fear is the greater of the two that each dog's pressure would give her. | That she gives way more to the harder, stays and crowds where they balance, and takes the same steps with the dogs changed over. |
| A calm, standing sheep watches a dog, and one who's walking or frightened doesn't. | She picks a dog to watch just when she's calm, slower than 0.3 m a second, and has one in sight within 50 m. She picks the nearer of two, and Cap in a tie. She starts to watch only when she has picked one. Once she has none, her look ends within a second. | That she turns smoothly to face the one she picked, holds her head still, and turns smoothly back. That her face shows by day and by night, and that nobody turns while the count is open. |
| Watching is only a look. | No claim says so. But the compiler lets the code for watching only read the sheep, the dogs and the walls. | That two minutes of day 1 give the same places, fear, counts and tracks at each tick as they do with no watching. |
| An order reaches only the dog that's worked, and the other keeps his post. | Sending a dog or calling for a bark changes nothing that the other has been told. A swap moves neither post, and the dog who isn't worked always holds his. In a tick each dog goes by his own post alone, and one who holds it on his feet doesn't lie down. | That the page passes those posts and barks to the right dogs. That a dog reaches his post and stays there, and that one who's left lying stays lying. Which presses and moves are orders after a swap, and that nothing swaps while the count is open. |
| A lamb that can see its mother follows her before anyone else. | It chooses to follow her just when no wall is between them, at any distance, and then neither dog makes any difference to its step in that tick. Its mother is a ewe of its own farm. | That this choice takes it to her, and keeps it with her as she runs in a driven crowd. |
| Walls and pens hold. | No sheep's step crosses a wall, and no ewe leaves her own pen. | That the boundary has no gap, and that a pen's only gap is its gate. |
| A calm stranger gets out of any pen. | | All of it, for ewes and lambs, in each pen, with up to all 2,500 in it. |
| Tracks stay. | A sheep who steps onto new ground marks it, though the mark may be too faint to see. No tick makes any ground less worn, or marks ground that has no sheep on it. | That some cut ruts deep enough to see, and that the ruts are drawn where they are. That the others' prints show on grass in a close view, and the ground beside them is unchanged. |
| No click or tap that's meant for the dog loses the day. | No part of the page calls for a new day unless it has just asked, and the answer was yes. | That the day's loop starts over for nothing else. That a stray click can't give that answer: the count ignores its first second, a double click or tap only asks, and in 24 windows from 320 by 290 up, there's more than a fingertip between the button that asks and the one that agrees, however the count opened or is scrolled. |
| The count says that the sun has set only by night. | The day is never called night from 7:00 am until 7:00 pm. At any other time after its first sunset it is, unless the moor is clear. | That the count's words go by that, and that only the first sunset opens it. |
| A finger or a pen that rests or drags never makes him bark. | | All of it. |

A sheep who can't see a dog may still be jostled by neighbors who can, and while she's frightened she runs with them, but only if she can see those neighbors. An earlier fright takes up to five seconds to wear off, and for 35 more she hurries home without grazing. Only walls block her view, and hills, trees and mist don't.

Where the proofs stop:
- **Sight** is proved both ways: a wall is found to be in the way just when it has a point in common with the line of sight.
- **Neighbors.** Two sheep are proved not to push each other through a wall, and the checks of which neighbors a sheep can see are proved to let no hidden one through. That she then crowds with just those, and with none on the other side of a gate, is only tested.
- **Motion.** Sheep who never moved would keep every claim, so all steering is only tested, and so is the dogs'. So is which square of ground a place is in.
- **Fear.** A dog who reached nobody would keep every claim too. How far he reaches, that he presses harder when he's nearer, and how soon a fright wears off are only tested.
- **Watching.** The claims go by the walls that the page hands to `Looks.step`. That it hands over the day's own is only tested.
- **Panics.** The claims are about calls that return. An index or a sum that isn't proved safe is checked at run time.
- **The page.** That it steps the day, obeys the player, keeps the worked dog in view as he runs and as the window changes, and marks the other is only tested. No test can see the browser's own menu, so none checks that a right click opens none. A test's finger is a point, so a wider fingertip has only been tried by hand, in Chromium. Nothing about the picture is proved.

It's also only tested that frightened sheep bunch on the hill and in a pen, that calm ones sort themselves and find their way home, that a dog who's left on his feet behind a flock pens it, and that a scripted player who never swaps can pen all 2,500 by sunset on each of the first two days.

Page tests look in the picture for the ground, walls, shadows, ewes, lambs, a watching ewe's face, both dogs, bark, tracks, contours, rings, flags, shepherds, trees and geese, read the page's text, and measure where the pens' names, the bar's figures and the count's parts stand. It has only been drawn on a software GPU, so its frame rate on a real one hasn't been measured.

## The code

It's all in site/src.

- **rules/** is the world, which moves on the CPU twenty times a second. Start with day.stet, and then read promises.stet, flock.stet, sheep.stet and mind.stet. orders.stet has what each dog has been told. watching.stet says which dog a sheep watches, and looks.stet turns her. Places are whole millimeters, so that sight is exact.
- **picture/** draws a day, starting from scene.stet. There are no images: each shape is cut out of a quad by its shader.
- The files beside them are the page. game.stet has its loop, hand.stet tells a click, a tap, a drag and a pinch apart, signs.stet has the marker and the waiting sign, and shield.stet keeps stray clicks off the count.

The page uses Stet's look, dialog, toasts, shortcuts, data_table and gestures, and zoomable's rules and buttons. It leaves out the `Zoomable` frame, since that pans on a drag and on the arrow keys, which here send the dog. The bar under the moor is a plain list and not a data_table, since it's one strip of five live figures. The full count is a data_table. The marker and the waiting sign aren't floating Panels, since those keep to the window and would stray over the bar.
