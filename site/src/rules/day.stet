// One day's gather: the moor, the flock, the dogs and the time.
import ./brace { Brace, Name, each_dog }
import ./dawn
import ./dog { Dog, Post }
import ./farms { Farm }
import ./flock { Flock }
import ./moor { Moor }
import ./pace { tick_seconds, ticks_per_second }
import ./promises
import ./tally { Count }
import ./tracks { Tracks }

pub type Hour = Int where 0 <= it < 24

pub const sunrise: Hour = 7
pub const sunset: Hour = 19

// A minute passes on the moor for each second of play.
const ticks_per_hour = 60 * ticks_per_second

// If every sheep cut the ground, their lines would soon run together into mud.
const heavy_one_in = 12

// Sunset doesn't stop the work, so a day that's benighted can still end up gathered, or be
// gathering again at sunrise.
pub type Phase = gathering | benighted | gathered

// `ticks` are counted from midnight.
pub type Day {
  pub readonly moor: Moor,
  pub readonly flock: Flock,
  pub readonly dogs: Brace<Dog>,
  pub readonly tracks: Tracks,
  pub readonly counts: List<Count>,
  pub readonly ticks: Size,
  ewes_each: dawn.EweCount,
}
  // The counts are never out of date.
  claim @counts.size == Farm.all.size
  claim every farm: Farm { @counts[Int(farm)] == tally.count(@flock.sheep, farm) }
  // All day long, each farm's count comes to the number that it had at dawn.
  claim every count in @counts { count.total() == dawn.sheep_each(@ewes_each) }

pub fn Day.new(
  seed: Int,
  from_hour: Hour = sunrise,
  ewes_each: dawn.EweCount = dawn.ewes_per_farm,
) -> Day {
  claim every count in result.counts { count.total() == dawn.sheep_each(ewes_each) }
  claim if ewes_each == dawn.ewes_per_farm {
    every count in result.counts { count.total() == 500 }
  }

  moor = Moor()
  flock = dawn.scatter(moor, seed, ewes_each)
  counts = tally.count_all(flock.sheep)
  Day {
    moor,
    flock,
    counts,
    ewes_each,
    dogs: each_dog(name => Dog(name.start, heading: name.facing)),
    tracks: Tracks(),
    ticks: from_hour * ticks_per_hour,
  }
}

// Moves everything on by one tick, with each dog heading for his own post.
pub fn Day.step(edit self, posts: Brace<Post>) {
  claim @ticks == old @ticks + 1 and identical(@moor, old @moor)
  claim @tracks.keeps_all_of(old @tracks)
  claim promises.each_step_onto_new_ground_leaves_a_print(@tracks, @flock.sheep)
  claim promises.only_trodden_ground_changes(old @tracks, @tracks, @flock.sheep)

  // Neither dog heeds the other's orders, and one who holds his post on his feet never lies down.
  claim every name: Name {
    (was, post) = ((old @dogs).of(name), posts.of(name))
    identical(@dogs.of(name), was.after_tick(post))
      and if post.is_held and was.stance != :lying { @dogs.of(name).stance != :lying }
  }

  // The sheep go by this day's own walls, and by the dogs as they now stand.
  spec before = old @flock.sheep
  claim promises.every_sheep_is_kept(before, @flock.sheep)
  claim promises.walls_and_pens_hold(before, @flock.sheep, @moor)
  claim promises.an_unseen_dog_changes_nothing(before, @flock.sheep, @moor, @dogs, @seconds())
  claim promises.a_seen_dog_frightens(before, @flock.sheep, @moor, @dogs)
  claim promises.two_dogs_frighten_as_the_harder_would(before, @flock.sheep, @moor, @dogs)
  claim promises.lambs_follow_their_mothers(before, @flock.sheep, @moor, @seconds())

  @ticks += 1
  for name in Name.all { @dogs.of(name).step(posts.of(name)) }
  @flock.step(@moor, @dogs, @seconds())
  for k, sheep in @flock.sheep {
    // No sheep wipes out an earlier one's print.
    invariant promises.each_step_onto_new_ground_leaves_a_print(@tracks, @flock.sheep[..k])

    @tracks.tread(sheep.body, k % heavy_one_in == 0)
  }

  @counts = tally.count_all(@flock.sheep)
}

// A bark only changes the dog who gives it, so a sheep has to see him to mind it.
pub fn Day.bark(edit self, name: Name) {
  claim identical(self, Day { ..old self, dogs: @dogs })
  claim identical(@dogs.of(name.other()), (old @dogs).of(name.other()))
  claim @dogs.of(name).stance == :barking and @dogs.of(name).at == (old @dogs).of(name).at

  @dogs.of(name).bark()
}

pub fn Day.seconds(self) -> F64 { F64(@ticks) * tick_seconds }

// The time on the moor, in minutes since midnight.
pub fn Day.minutes(self) -> Size { @ticks / ticks_per_second }

pub fn Day.phase(self) -> Phase {
  claim (result == :gathered) == every sheep in @flock.sheep { sheep.is_in_own_pen() }

  // It's never called night while the clock shows day, and after a sunset it's night until sunrise.
  spec is_daytime = 7 * 60 <= @minutes() % (24 * 60) < 19 * 60
  claim if is_daytime { result != :benighted }
  claim if not is_daytime and @minutes() >= 19 * 60 { result != :gathering }

  if @flock.sheep.all(sheep => sheep.is_in_own_pen()) { return :gathered }
  hours = @minutes() / 60
  if hours < sunset or sunrise <= hours % 24 < sunset { :gathering } else { :benighted }
}

// This stays true the morning after.
pub fn Day.has_had_sunset(self) -> Bool { @ticks >= sunset * ticks_per_hour }
