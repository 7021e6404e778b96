// All that stands on the ground and stays where it is.
import gpu
import ../rules/walls { Wall }
import ./flags { Flag }
import ./shadows { Caster }
import ./stones { Stone }
import ./trees { Bough }

pub data Scenery {
  stones: gpu.Buffer<Stone>,
  flags: gpu.Buffer<Flag>,
  boughs: gpu.Buffer<Bough>,
  casters: gpu.Buffer<Caster>,
}

pub fn Scenery.new(walls: [Wall]) -> Scenery {
  (poles, boughs) = (flags.all(), trees.all())
  stonework =
    stones.of_walls(walls) + poles.flat_map(flag => stones.cairn(flag.at, flag.length * 0.2))
  Scenery {
    stones: gpu.Buffer.of(stonework),
    flags: gpu.Buffer.of(poles),
    boughs: gpu.Buffer.of(boughs),
    casters: gpu.Buffer.of(
      stonework.map(stone => stone.caster())
        + poles.map(flag => flag.caster())
        + boughs.map(bough => bough.caster())
    ),
  }
}
