// All that stands on the ground and stays where it is.
import gpu
import ../rules/walls { Wall }
import ./flags { Flag }
import ./shadows { Caster }
import ./stones { Stone }

pub data Scenery { stones: gpu.Buffer<Stone>, flags: gpu.Buffer<Flag>, casters: gpu.Buffer<Caster> }

pub fn Scenery.new(walls: [Wall]) -> Scenery {
  poles = flags.all()
  stonework =
    stones.of_walls(walls) + poles.flat_map(flag => stones.cairn(flag.at, flag.length * 0.2))
  Scenery {
    stones: gpu.Buffer.of(stonework),
    flags: gpu.Buffer.of(poles),
    casters: gpu.Buffer.of(
      stonework.map(stone => stone.caster()) + poles.map(flag => flag.caster())
    ),
  }
}
