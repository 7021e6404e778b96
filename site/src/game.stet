// The page's state, and the loop that steps the day and draws it.
import browser
import graphics
import vectors { vec2 }
import widgets/toasts
import ./address
import ./controls
import ./gpu_search
import ./pause
import ./picture/scene { Scene }
import ./rules/brace { Name }
import ./rules/day { Day, Phase }
import ./rules/farms { Farm }
import ./rules/looks { Looks }
import ./rules/pace { tick_seconds }
import ./rules/point { Vector }
import ./rules/tally { Count }

// A hidden tab gets no frames, so the time that one frame can make up for is limited.
const longest_frame_seconds = 0.25

pub var day_number = 1
pub var minutes: Size = 0
pub var counts: List<Count> = []
pub var phase = Phase.gathering
var screen: HTMLCanvasElement? = none

pub live sheep_in_all = @counts.sum(count => count.total())

// A lamb may slip out of a full pen and back, but that's only news once.
var has_been_clear = false
var finished_farms = Set<Farm>()

pub fn show_on(canvas: HTMLCanvasElement) { @screen = canvas }

pub fn start_next_day() {
  @day_number += 1
  pause.carry_on()
}

task play {
  run while @screen is some(canvas)
  restart on @day_number

  var today = Day(@day_number, from_hour: address.first_hour(), ewes_each: address.ewes_each())
  var looks = Looks(today.flock.sheep)
  @has_been_clear = false
  @finished_farms = Set()
  report(today)
  controls.reset(size_of(canvas))
  loop {
    _ = await Window.next_frame()
    if gpu_search.state is :ready(_) { await play_while_gpu_lasts(edit today, edit looks, canvas) }
  }
}

fn play_while_gpu_lasts(edit today: Day, edit looks: Looks, canvas: HTMLCanvasElement) {
  first_gpu = gpu_search.state
  var picture = Scene(today), last_frame = await Window.next_frame()

  // Starting between two ticks keeps rounding from moving one to another frame.
  var unspent = tick_seconds / 2.0
  loop {
    now = await Window.next_frame()
    if gpu_search.state != first_gpu { return }
    gap = (now - replace(edit last_frame, now)) / 1000.0
    seconds = if pause.is_on() { 0.0 } else { min(gap, longest_frame_seconds) }
    unspent += seconds
    while unspent >= tick_seconds {
      tick(edit today)
      looks.step(today.flock.sheep, today.moor.walls, today.dogs)
      unspent -= tick_seconds
    }

    progress = unspent / tick_seconds
    controls.keep_up(size_of(canvas), today.dogs, progress, seconds, now)
    graphics.resize_to_display(canvas)
    picture.draw(canvas, controls.lens.view(), today, looks, controls.orders.worked, progress)
  }
}

fn tick(edit today: Day) {
  barks = controls.take_barks()
  for name in Name.all {
    if barks.of(name) { today.bark(name) }
  }

  today.step(controls.orders.posts)
  announce(today)
  report(today)
}

fn report(today: Day) {
  @minutes = today.minutes()
  @counts = today.counts
  @phase = today.phase()
}

fn announce(today: Day) {
  is_news = match today.phase() {
    :gathering => false
    :benighted => today.is_at_first_sunset()
    :gathered => not replace(edit @has_been_clear, true)
  }

  if is_news { pause.open_count(:by_itself) }
  for farm in Farm.all {
    count = today.counts[Int(farm)]
    if count.penned == count.total() and @finished_farms.add(farm) {
      toasts.show("All of {farm.title}'s sheep are in.", kind: :success)
    }
  }
}

fn size_of(canvas: HTMLCanvasElement) -> Vector {
  vec2(F64(canvas.client_width), F64(canvas.client_height))
}
