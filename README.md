# The Autumn Gather

Five farms share one moor, and their 2,500 sheep are mingled all over it. You have a dog, and twelve minutes from sunrise to sunset, to get each farm's 500 into the stone pen that flies its color. Frightened sheep crowd together, and calm ones make for the hill where they were raised. So press a mixed flock and then ease off, and it unravels into streams of one color. Their tracks stay in the heather all day.

- **Point,** or use the arrow keys, to send the dog. The pale ground round him is where a sheep would see him and mind him. Keep him still and he lies down, which eases the pressure.
- **Click,** tap or press B to bark.
- **Scroll,** pinch or press Z and X to zoom. A close view follows the dog.
- **Pause,** or press P, for the full count or a new day. After sunset you can work on by moonlight.

A shepherd calls in the farm's own sheep when they come near the gate, and keeps its ewes from leaving. Strangers walk out again once they're calm. For a late start or a smaller flock, add `?hour=17` or `?ewes=40` (for each farm, up to 400) to the address.

It's written in Stet, and needs a browser that has WebGPU.

    stet run     # serves it at http://127.0.0.1:8080
    stet prove
    stet test    # takes some minutes, since it draws the page without a real GPU

## The rules

| Rule | Proved | Only tested |
|-|-|-|
| Every sheep is counted once, on the hill or in a pen, under its own farm. | Each farm's count has exactly its own sheep: on the hill, in its pen, or astray in another's. The counts add up to the whole flock, and are never out of date. No tick adds a sheep, loses one or changes her farm. The moor is called clear just when every sheep is in her own pen. | That each farm starts with 500, that the ground which counts as a pen is inside its wall, and that the page shows those counts. |
| A sheep reacts only to a dog it can see past the walls. | With a wall between them, she does exactly what she'd do with no dog in sight, so she neither flees nor grows more afraid. With no wall between them, a dog who's within his reach frightens her. | That she runs away from him. |
| A lamb that can see its mother follows her before anyone else. | It chooses to follow her just when no wall is between them, at any distance and wherever the dog is. Its mother is a ewe of its own farm. | That this choice takes it to her. |
| Walls and pens hold. | No sheep's step crosses a wall, and no ewe leaves her own pen. | That the boundary has no gap, and that a pen's only gap is its gate. |
| Tracks stay. | No tick makes any ground less worn. | That sheep wear it, and that this is drawn. |

A sheep who can't see the dog may still be jostled by others who can, and an earlier fright takes up to five seconds to wear off. Only walls block her view, and hills, trees and mist don't. It's proved that the test of whether a wall is in the way misses no crossing. That it finds none where there isn't one is only tested.

It's also only tested that frightened sheep bunch, that calm ones sort themselves and find their way home, that one dog can pen a flock of 100 by sunset, and that one farm's 500 can be sorted from the full flock. Nothing about the picture is proved. Page tests look in it for the ground, walls, shadows, ewes, lambs, dog, bark, tracks, flags, shepherds, trees and geese, and read the page's text. It has only been drawn on a software GPU, so its frame rate on a real one hasn't been measured.

## The code

It's all in site/src.

- **rules/** is the world, which moves on the CPU twenty times a second. Start with day.stet, and then read flock.stet, sheep.stet and mind.stet. Places are whole millimeters, so that sight is exact.
- **picture/** draws a day, starting from scene.stet. There are no images: each shape is cut out of a quad by its shader.
- The files beside them are the page. game.stet has its loop.

The page uses Stet's look, dialog, toasts, shortcuts, data_table and gestures, and zoomable's rules and buttons. It leaves out the `Zoomable` frame, since that pans on a drag and on the arrow keys, which here send the dog. The bar under the moor is a plain list and not a data_table, since it's one strip of five live figures. The full count is a data_table.
