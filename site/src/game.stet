// The page's state, and the loop that steps the day and draws it.
import browser
import gpu
import graphics
import vectors { vec2 }
import ./camera { Camera }
import ./picture/scene { Scene }
import ./rules/day { Day }
import ./rules/pace { tick_seconds }
import ./rules/point { Point, Vector }

// A hidden tab gets no frames, so the time that one frame can make up for is limited.
const longest_frame_seconds = 0.25

// Each GPU that the browser gives has a new number, since what was on the last one is gone.
pub type GpuState = sought | missing | ready(Int)

pub var gpu_state = GpuState.sought
var screen: HTMLCanvasElement? = none
var lens = Camera()

// The pixel that the dog has been sent to.
var aim: Vector? = none
var wants_bark = false

pub fn show_on(canvas: HTMLCanvasElement) { @screen = canvas }

pub fn send_dog(pixel: Vector) { @aim = pixel }
pub fn bark() { @wants_bark = true }

// A browser may take its GPU away, as after a long sleep, and then have none for a while.
task find_gpu {
  var found = 0
  loop {
    if await gpu.start() {
      found += 1
      @gpu_state = :ready(found)
      await gpu.lost()
      @gpu_state = :sought
    } else {
      @gpu_state = :missing
    }

    await sleep(2s)
  }
}

task play {
  run while @screen is some(canvas)

  var today = Day(1)
  loop {
    _ = await Window.next_frame()
    if @gpu_state is :ready(_) { await play_while_gpu_lasts(edit today, canvas) }
  }
}

fn play_while_gpu_lasts(edit today: Day, canvas: HTMLCanvasElement) {
  first_gpu = @gpu_state
  var picture = Scene(today)
  var last_frame = await Window.next_frame(), unspent = 0.0
  while @gpu_state == first_gpu {
    graphics.resize_to_display(canvas)
    @lens.resize(vec2(F64(canvas.client_width), F64(canvas.client_height)))
    if replace(edit @wants_bark, false) { today.bark() }
    goal = @aim.map(pixel => Point.near(@lens.place_at(pixel))) else today.dog.at
    while unspent >= tick_seconds {
      today.step(goal)
      unspent -= tick_seconds
    }

    picture.draw(canvas, @lens.view(), today, unspent / tick_seconds)
    now = await Window.next_frame()
    unspent += min((now - last_frame) / 1000.0, longest_frame_seconds)
    last_frame = now
  }
}
