// What the page announces by itself. A lamb may slip out of a full pen and back, and a day that's
// worked through the night has more sunsets, but each milestone is only news once.
import widgets/toasts
import ./pause
import ./rules/day { Day }
import ./rules/farms { Farm }

type Milestone = sunset | clear_moor | full_pen(Farm)

pub type News { passed: Set<Milestone> }

// What's already so as a day starts, such as the sunset after a late start, is no news.
pub fn News.new(today: Day) -> News { News { passed: Set.of(milestones_of(today)) } }

// Call this after each tick.
pub fn News.announce(edit self, today: Day) {
  for milestone in milestones_of(today) {
    if not @passed.add(milestone) { continue }
    match milestone {
      :sunset => if today.phase() != :gathered { pause.open_count(:by_itself) }
      :clear_moor => pause.open_count(:by_itself)
      :full_pen(farm) => toasts.show("All of {farm.title}'s sheep are in.", kind: :success)
    }
  }
}

fn milestones_of(today: Day) -> List<Milestone> {
  var reached = List<Milestone>()
  if today.has_had_sunset() { reached.push(:sunset) }
  if today.phase() == :gathered { reached.push(:clear_moor) }
  for farm in Farm.all {
    count = today.counts[Int(farm)]
    if count.penned == count.total() { reached.push(:full_pen(farm)) }
  }

  reached
}
