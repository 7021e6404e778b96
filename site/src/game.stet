// The page's state, and the loop that steps the day and draws it.
import browser
import gpu
import graphics
import router
import vectors { vec2 }
import widgets/toasts
import ./controls
import ./picture/scene { Scene }
import ./rules/brace { Name }
import ./rules/dawn { EweCount }
import ./rules/day { Day, Hour, Phase }
import ./rules/farms { Farm }
import ./rules/looks { Looks }
import ./rules/pace { tick_seconds }
import ./rules/point { Vector }
import ./rules/tally { Count }

// A hidden tab gets no frames, so the time that one frame can make up for is limited.
const longest_frame_seconds = 0.25

// Each GPU that the browser gives has a new number, since what was on the last one is gone.
pub type GpuState = sought | missing | ready(Int)

// How the full count came to be open.
pub type Opening = on_request | by_itself

pub var gpu_state = GpuState.sought
pub var day_number = 1
pub var minutes: Size = 0
pub var counts: List<Count> = []
pub var phase = Phase.gathering
pub var open_count: Opening? = none
var screen: HTMLCanvasElement? = none

pub live sheep_in_all = @counts.sum(count => count.total())

// A lamb may slip out of a full pen and back, but that's only news once.
var has_been_clear = false
var finished_farms = Set<Farm>()

pub fn show_on(canvas: HTMLCanvasElement) { @screen = canvas }
pub fn take_count() { @open_count = :on_request }
pub fn carry_on() { @open_count = none }

pub fn swap_dogs() {
  if @open_count is none { controls.swap() }
}

pub fn start_next_day() {
  @day_number += 1
  carry_on()
}

// A browser may take its GPU away, as after a long sleep, and then have none for a while.
task find_gpu {
  var found = 0
  loop {
    if await gpu.start() {
      found += 1
      @gpu_state = :ready(found)
      await gpu.lost()
      @gpu_state = :sought
    } else {
      @gpu_state = :missing
    }

    await sleep(2s)
  }
}

task play {
  run while @screen is some(canvas)
  restart on @day_number

  var today = new_day(), looks = Looks(today.flock.sheep)
  @has_been_clear = false
  @finished_farms = Set()
  report(today)
  controls.reset(size_of(canvas))
  loop {
    _ = await Window.next_frame()
    if @gpu_state is :ready(_) { await play_while_gpu_lasts(edit today, edit looks, canvas) }
  }
}

// An address that ends in ?hour=17&ewes=40 gives a late start and a small flock.
fn new_day() -> Day {
  hour = Hour.of(number_in_address("hour") else day.sunrise) else day.sunrise
  ewes = EweCount.of(number_in_address("ewes") else dawn.ewes_per_farm) else dawn.ewes_per_farm
  Day(@day_number, from_hour: hour, ewes_each: ewes)
}

fn number_in_address(name: Str) -> Int? { (try router.query(name)).to_int() }

fn play_while_gpu_lasts(edit today: Day, edit looks: Looks, canvas: HTMLCanvasElement) {
  first_gpu = @gpu_state
  var picture = Scene(today), last_frame = await Window.next_frame()

  // Starting between two ticks keeps rounding from moving one to another frame.
  var unspent = tick_seconds / 2.0
  loop {
    now = await Window.next_frame()
    if @gpu_state != first_gpu { return }
    gap = (now - replace(edit last_frame, now)) / 1000.0
    seconds = if @open_count is not none { 0.0 } else { min(gap, longest_frame_seconds) }
    unspent += seconds
    while unspent >= tick_seconds {
      tick(edit today)
      looks.step(today.flock.sheep, today.moor.walls, today.dogs)
      unspent -= tick_seconds
    }

    progress = unspent / tick_seconds
    controls.keep_up(size_of(canvas), today.dogs, progress, seconds, now)
    graphics.resize_to_display(canvas)
    picture.draw(canvas, controls.lens.view(), today, looks, controls.orders.worked, progress)
  }
}

fn tick(edit today: Day) {
  barks = controls.take_barks()
  for name in Name.all {
    if barks.of(name) { today.bark(name) }
  }

  today.step(controls.orders.posts)
  announce(today)
  report(today)
}

fn report(today: Day) {
  @minutes = today.minutes()
  @counts = today.counts
  @phase = today.phase()
}

fn announce(today: Day) {
  is_news = match today.phase() {
    :gathering => false
    :benighted => today.is_at_first_sunset()
    :gathered => not replace(edit @has_been_clear, true)
  }

  if is_news { @open_count = :by_itself }
  for farm in Farm.all {
    count = today.counts[Int(farm)]
    if count.penned == count.total() and @finished_farms.add(farm) {
      toasts.show("All of {farm.title}'s sheep are in.", kind: :success)
    }
  }
}

fn size_of(canvas: HTMLCanvasElement) -> Vector {
  vec2(F64(canvas.client_width), F64(canvas.client_height))
}
