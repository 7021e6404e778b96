// The loop that steps the day and draws it, and the figures that it reports to the rest of the
// page.
import browser
import graphics
import vectors { vec2 }
import ./address
import ./controls
import ./gpu_search
import ./news { News }
import ./pause
import ./picture/scene { Scene }
import ./rules/brace { Name }
import ./rules/day { Day, Phase }
import ./rules/looks { Looks }
import ./rules/pace { tick_seconds }
import ./rules/point { Vector }
import ./rules/tally { Count }

// A hidden tab gets no frames, so the time that one frame can make up for is limited.
const longest_frame_seconds = 0.25

pub var day_number = 1
pub var minutes: Size = 0
pub var counts: List<Count> = []
pub var phase = Phase.gathering
var screen: HTMLCanvasElement? = none

pub live sheep_in_all = @counts.sum(count => count.total())

// All that a tick moves on. It's made afresh for each day, and outlasts the loss of a GPU.
data Game { day: Day, looks: Looks, news: News }

fn Game.new(day: Day) -> Game {
  (looks, news) = (Looks(day.flock.sheep), News(day))
  Game { day, looks, news }
}

pub fn show_on(canvas: HTMLCanvasElement) { @screen = canvas }

pub fn start_next_day() {
  @day_number += 1
  pause.carry_on()
}

task play {
  run while @screen is some(canvas)
  restart on @day_number

  var game = Game(Day(@day_number, from_hour: address.first_hour(), ewes_each: address.ewes_each()))
  report(game.day)
  controls.reset(size_of(canvas))
  loop {
    _ = await Window.next_frame()
    if gpu_search.state is :ready(_) { await play_while_gpu_lasts(edit game, canvas) }
  }
}

fn play_while_gpu_lasts(edit game: Game, canvas: HTMLCanvasElement) {
  first_gpu = gpu_search.state
  var picture = Scene(game.day), last_frame = await Window.next_frame()

  // Starting between two ticks keeps rounding from moving one to another frame.
  var unspent = tick_seconds / 2.0
  loop {
    now = await Window.next_frame()
    if gpu_search.state != first_gpu { return }
    gap = (now - replace(edit last_frame, now)) / 1000.0
    seconds = if pause.is_on() { 0.0 } else { min(gap, longest_frame_seconds) }
    unspent += seconds
    while unspent >= tick_seconds {
      tick(edit game)
      unspent -= tick_seconds
    }

    progress = unspent / tick_seconds
    controls.keep_up(size_of(canvas), game.day.dogs, progress, seconds, now)
    graphics.resize_to_display(canvas)
    picture.draw(
      canvas,
      controls.lens.view(),
      game.day,
      game.looks,
      controls.orders.worked,
      progress,
    )
  }
}

fn tick(edit game: Game) {
  barks = controls.take_barks()
  for name in Name.all {
    if barks.of(name) { game.day.bark(name) }
  }

  game.day.step(controls.orders.posts)
  game.looks.step(game.day.flock.sheep, game.day.moor.walls, game.day.dogs)
  game.news.announce(game.day)
  report(game.day)
}

fn report(today: Day) {
  @minutes = today.minutes()
  @counts = today.counts
  @phase = today.phase()
}

fn size_of(canvas: HTMLCanvasElement) -> Vector {
  vec2(F64(canvas.client_width), F64(canvas.client_height))
}
