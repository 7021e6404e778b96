// The page's state, and the loop that steps the day and draws it.
import browser
import gpu
import graphics
import vectors { vec2 }
import ./controls
import ./picture/scene { Scene }
import ./rules/day { Day }
import ./rules/pace { tick_seconds }
import ./rules/point { Vector }
import ./rules/tally { Count }

// A hidden tab gets no frames, so the time that one frame can make up for is limited.
const longest_frame_seconds = 0.25

// Each GPU that the browser gives has a new number, since what was on the last one is gone.
pub type GpuState = sought | missing | ready(Int)

pub var gpu_state = GpuState.sought
pub var day_number = 1
pub var minutes: Size = 0
pub var counts: List<Count> = []
var screen: HTMLCanvasElement? = none

pub fn show_on(canvas: HTMLCanvasElement) { @screen = canvas }

// A browser may take its GPU away, as after a long sleep, and then have none for a while.
task find_gpu {
  var found = 0
  loop {
    if await gpu.start() {
      found += 1
      @gpu_state = :ready(found)
      await gpu.lost()
      @gpu_state = :sought
    } else {
      @gpu_state = :missing
    }

    await sleep(2s)
  }
}

task play {
  run while @screen is some(canvas)

  var today = Day(@day_number)
  report(today)
  controls.reset(size_of(canvas))
  loop {
    _ = await Window.next_frame()
    if @gpu_state is :ready(_) { await play_while_gpu_lasts(edit today, canvas) }
  }
}

fn play_while_gpu_lasts(edit today: Day, canvas: HTMLCanvasElement) {
  first_gpu = @gpu_state
  var picture = Scene(today), last_frame = await Window.next_frame()

  // Starting between two ticks keeps rounding from moving one to another frame.
  var unspent = tick_seconds / 2.0
  loop {
    now = await Window.next_frame()
    if @gpu_state != first_gpu { return }
    seconds = min((now - replace(edit last_frame, now)) / 1000.0, longest_frame_seconds)
    controls.keep_up(size_of(canvas), today.dog, seconds)
    unspent += seconds
    while unspent >= tick_seconds {
      tick(edit today)
      unspent -= tick_seconds
    }

    graphics.resize_to_display(canvas)
    picture.draw(canvas, controls.lens.view(), today, unspent / tick_seconds)
  }
}

fn tick(edit today: Day) {
  if controls.take_bark() { today.bark() }
  today.step(controls.goal)
  report(today)
}

fn report(today: Day) {
  @minutes = today.minutes()
  @counts = today.counts
}

fn size_of(canvas: HTMLCanvasElement) -> Vector {
  vec2(F64(canvas.client_width), F64(canvas.client_height))
}
