// Draws a day on the moor, from the ground upward.
import browser
import gpu
import graphics { Frame, RenderPass, Texture }
import shading { Camera2d, black, transparent }
import ../rules/brace { Brace, Name, each_dog }
import ../rules/day { Day }
import ../rules/looks { Looks }
import ../rules/pace { tick_seconds }
import ./collie { Collie }
import ./flags
import ./fleeces { Fleece }
import ./geese { Goose }
import ./ground
import ./holdings
import ./hoofprints { Hoofprints }
import ./light { Light }
import ./presence { Presence }
import ./scenery { Scenery }
import ./shadows { Caster }
import ./shepherds { Shepherd }
import ./sky { Sky }
import ./stones
import ./terrain { Terrain }
import ./trees

// What's kept from frame to frame. It can all be made again from a Day, so losing the GPU loses
// nothing. `time` is that of the last frame.
pub type Scene {
  terrain: Terrain,
  scenery: Scenery,
  prints: Hoofprints,
  prints_tick: Size = 0,
  presences: Brace<Presence> = Brace { cap: Presence {}, tweed: Presence {} },
  time: F32 = 0,
}

// Everything that moves, as it's posed for one frame.
data Figures {
  flock: List<Fleece>,
  worked_dog: Collie,
  other_dog: Collie,
  people: List<Shepherd>,
  skein: List<Goose>,
}

pub fn Scene.new(day: Day) -> Scene {
  Scene { terrain: Terrain(), scenery: Scenery(day.moor.walls), prints: Hoofprints.of(day.tracks) }
}

// Frames come more often than ticks. `progress` runs from 0.0 at one tick to 1.0 at the next.
pub fn Scene.draw(
  edit self,
  canvas: HTMLCanvasElement,
  view: Camera2d,
  day: Day,
  looks: Looks,
  worked: Name,
  progress: F64,
) {
  sky = Sky.at(F32(day.seconds() + progress * tick_seconds))
  seconds = max(sky.time - replace(edit @time, sky.time), 0)
  for name in Name.all {
    @presences.of(name).follow(day.dogs.of(name), progress, seconds)
  }

  @refresh_prints(day)

  var frame = Frame(canvas)
  light = Light(edit frame, sky, view, @terrain)
  collies = each_dog(name => Collie.of(name, day.dogs.of(name), day.moor.walls, progress, light))
  figures = Figures {
    flock: List.filled_by(
      day.flock.sheep.size,
      k => Fleece.of(day.flock.sheep[k], looks.each[k], progress, sky.time),
    ),
    worked_dog: collies.of(worked),
    other_dog: collies.of(worked.other()),
    people: shepherds.watching(collies.of(worked).at),
    skein: geese.skein(sky.time),
  }

  shade = @draw_shadows(edit frame, figures.casters(), light)
  frame.render_to_screen(black, (edit pass) => @draw_layers(edit pass, day, figures, shade, light))
}

fn Scene.draw_layers(
  self,
  edit pass: RenderPass,
  day: Day,
  figures: Figures,
  shade: Texture,
  light: Light,
) {
  pass.camera = light.view
  ground.draw(edit pass, @terrain, @prints, shade, light)
  holdings.draw(edit pass, day.counts, @terrain, light)
  for name in Name.all { @presences.of(name).draw(edit pass, day.moor.walls, light) }
  stones.draw(edit pass, @scenery.stones, light)
  fleeces.draw(edit pass, gpu.Buffer.of(figures.flock), light)
  shepherds.draw(edit pass, gpu.Buffer.of(figures.people), light)
  flags.draw(edit pass, @scenery.flags, light)
  trees.draw(edit pass, @scenery.boughs, light)

  // The dogs go over the trees, so that the player never loses them.
  figures.worked_dog.draw_ring(edit pass, light)
  figures.other_dog.draw(edit pass, light)
  figures.worked_dog.draw(edit pass, light)
  geese.draw(edit pass, gpu.Buffer.of(figures.skein), light)
  pass.fill_with_alpha(
    :alpha,
    pixel => light.sky.haze().with_alpha(light.mist(pixel.position_2d())),
  )
}

fn Figures.casters(self) -> List<Caster> {
  @flock.map(sheep => sheep.caster())
    + @worked_dog.casters()
    + @other_dog.casters()
    + @people.map(shepherd => shepherd.caster())
    + @skein.map(goose => goose.caster())
}

// A new print is under its sheep for a few ticks, so the tracks needn't be sent at every one.
fn Scene.refresh_prints(edit self, day: Day) {
  if day.ticks < @prints_tick + 3 { return }
  (@prints, @prints_tick) = (Hoofprints.of(day.tracks), day.ticks)
}

fn Scene.draw_shadows(self, edit frame: Frame, moving: List<Caster>, light: Light) -> Texture {
  frame.render_to_texture(frame.width, frame.height, transparent, format: :r8, (edit pass) => {
    pass.camera = light.view
    shadows.draw(edit pass, @scenery.casters, light)
    shadows.draw(edit pass, gpu.Buffer.of(moving), light)
  })
}
