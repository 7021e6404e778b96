// A few words on how to work the dogs, which begin when either is first sent.
import ./controls
import ./rules/brace { Name }

// The first names the swap button as it's now labelled.
live sayings: List<Text> = [
  "Point, and the dog will run there. Pen each farm's sheep under its own flags by sunset. Press S or the “Work {controls.orders.worked.other().title}” button to swap dogs.",
  "Frightened sheep crowd together. Get behind a bunch, and walk it to a gate.",
  "Then ease off. As they calm down, each color makes for its own hill, and strangers leave the pen.",
  "Swap dogs with S, a right click or the button below. Leave one on his feet to hold a flock, while the other fetches.",
  "A sheep only minds a dog that she can see. Keep him behind a wall, or still, to let her pass.",
  "Click or tap to bark. Scroll or pinch to look closer.",
]

pub view Advice() {
  var said: Size = 0

  task move_on {
    while Name.all.all(name => controls.orders.posts.of(name).at == name.start) { await sleep(1s) }
    while @said < @sayings.size {
      await sleep(12s)
      @said += 1
    }
  }

  if @sayings.get(@said) is some(saying) { <p class="advice" role="status">{saying}</p> }
}
