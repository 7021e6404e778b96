// The hoof tracks, which are the record of a day. The ground is worn wherever a sheep steps, and
// nothing ever mends it.
import math { tau }
import ./body { Body }
import ./cells { Cells }
import ./point

pub const cells_per_meter = 2
pub const grid = Cells(point.millimeters_per_meter / cells_per_meter)

// A cell's mark has its wear in the low byte, and the latest hoof's heading in the next, in 256ths
// of a turn. That's also a texture's layout, so the marks can go to the GPU as they are.
pub type Tracks { pub readonly marks: List<u32> }
  claim @marks.size == grid.count()

pub fn Tracks.new() -> Tracks { Tracks { marks: List.filled(grid.count(), 0) } }

pub fn wear_of(mark: u32) -> u32 { mark % 256 }

pub spec fn Tracks.keeps_all_of(self, earlier: Tracks) -> Bool {
  @marks.size == earlier.marks.size
    and every cell, mark in earlier.marks { wear_of(@marks[cell]) >= wear_of(mark) }
}

// Every sheep leaves a print in each cell that she enters. A heavy one also cuts the ground, and
// the faster she goes, the deeper.
pub fn Tracks.tread(edit self, walker: Body, is_heavy: Bool) {
  claim @keeps_all_of(old self)

  cell = grid.index_of(walker.at)
  if cell == grid.index_of(walker.was_at) { return }
  cut = if is_heavy { walker.velocity.length_squared().to_int_clamped(0, 30) } else { 0 }
  turn = u8.wrap((walker.heading.y.atan2(walker.heading.x) / tau * 256.0).to_int_clamped(-128, 128))
  @marks[cell] = (wear_of(@marks[cell]) + u32(cut)).clamp(1, 255) + u32(turn) * 256
}
