// The bar under the moor, with the time and each farm's count.
import ./game
import ./pause
import ./picture/dyes
import ./rules/farms { Farm }
import ./rules/tally { Count }
import ./swap_button { SwapButton }

pub view Scoreboard() {
  <footer class="scoreboard">
    <hgroup>
      <h1>"The Autumn Gather"</h1>
      <p role="timer">"Day {game.day_number}, {clock(game.minutes)}"</p>
    </hgroup>
    <ul>
      for k, count in game.counts key k { <FarmScore farm={Farm.all[k]} count={count}/> }
    </ul>
    <SwapButton/>
    <button on.click={pause.open_count(:on_request)}>"Pause"</button>
  </footer>
}

view FarmScore(farm: Farm, count: Count) {
  <li>
    <span class="farm"><Dye farm={farm}/><span>{farm.title}</span></span>
    <span><strong>"{count.penned}"</strong><small>" penned"</small></span>
    <small class="rest">
      "{count.on_hill} on the hill"
      if count.astray > 0 { <em>", {count.astray} astray"</em> }
    </small>
  </li>
}

pub view Dye(farm: Farm) {
  live hex = dyes.hex_of(farm)

  <i class="dye" style.background-color="rgb({@hex >> 16} {(@hex >> 8) & 255} {@hex & 255})"></i>
}

pub fn clock(minutes: Size) -> Text {
  hour = minutes / 60 % 24
  "{(hour + 11) % 12 + 1}:{(minutes % 60).zero_pad(2)} {if hour < 12 { "am" } else { "pm" }}"
}

expect clock(7 * 60 + 5) == "7:05 am"
expect clock(12 * 60) == "12:00 pm"
expect clock(24 * 60 + 59) == "12:59 am"
