// The full count, which is shown at sunset, when the last sheep is in, or on request. The day
// stands still while it's open.
import fields
import extra/data_table
import widgets/dialog
import widgets/shortcuts
import ./game
import ./keys
import ./pause { Opening }
import ./rules/day { Phase }
import ./rules/farms { Farm }
import ./rules/tally { Count }
import ./scoreboard { Dye, clock }
import ./shield { Shield }

data Row { farm: Text, on_hill: Int, penned: Int, astray: Int, total: Int }
Row is fields.Fields

table heading(phase: Phase) -> Str {
  :gathering => "The count so far"
  :benighted => "The sun has set"
  :gathered  => "The moor is clear"
}

table way_back(phase: Phase) -> Str {
  :gathering => "Carry on"
  :benighted => "Work on by moonlight"
  :gathered  => "Look at the tracks"
}

fn row_of(farm: Farm, count: Count) -> Row {
  Row {
    farm: farm.name,
    on_hill: count.on_hill,
    penned: count.penned,
    astray: count.astray,
    total: count.total(),
  }
}

// The count stays open under the question, so the day goes on standing still. style.css keeps the
// answer that agrees well away from the button that asks.
action ask_for_new_day() {
  skip if running

  is_agreed = await dialog.confirm(
    "Start a new day?",
    detail: "This day's count and tracks will be lost.",
    accept: "Start again",
    decline: "Keep this day",
    is_destructive: true,
  )
  if is_agreed { game.start_next_day() }
}

// A click outside closes a Dialog, but not an AlertDialog.
pub view Reckoning(opening: Opening) {
  if opening == :on_request {
    <dialog.Dialog aria-label="The count" class="reckoning" on.close={pause.carry_on()}>
      <FullCount/>
    </dialog.Dialog>
  } else {
    <Shield>
      <dialog.AlertDialog aria-label="The count" class="reckoning" on.close={pause.carry_on()}>
        <FullCount/>
      </dialog.AlertDialog>
    </Shield>
  }
}

view FullCount() {
  live penned = game.counts.sum(count => Int(count.penned))

  <div class="stack">
    <h2>{heading(game.phase)}</h2>
    <p>
      "By {clock(game.minutes)}, you had penned {@penned.with_commas()} of the {game.sheep_in_all.with_commas()} sheep."
    </p>
    // The count opens scrolled to the focus, so that has to be near its top.
    <div class="row">
      <button type="button" class="primary" autofocus on.click={pause.carry_on()}>
        {way_back(game.phase)}
      </button>
      <button type="button" class="new-day" on.click={ask_for_new_day()}>"Start a new day"</button>
    </div>
    <CountTable/>
    <details><summary>"Keys"</summary><shortcuts.Sheet commands={keys.commands()}/></details>
  </div>
}

view CountTable() {
  live rows = Farm.all.map(farm => row_of(farm, game.counts[Int(farm)]))
  live columns = [
    data_table.column("farm", "Farm", sortable: false),
    data_table.column("on_hill", "On the hill", sortable: false, numeric: true),
    data_table.column("penned", "Own pen", sortable: false, numeric: true),
    data_table.column("astray", "Other pens", sortable: false, numeric: true),
    data_table.column("total", "In all", sortable: false, numeric: true),
  ]
  live counts = data_table.table(@rows, row => row.farm, @columns)

  <data_table.Table table={@counts} label="Each farm's sheep" cards={false}>
    view cell(row, field) {
      if field == "farm" and Farm.from_name(row.farm) is some(farm) {
        <span class="row-title"><Dye farm={farm}/>{farm.title}</span>
      } else {
        "{@counts.cell_text(row, field)}"
      }
    }
  </data_table.Table>
}
