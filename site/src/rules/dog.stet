// A dog, who runs wherever he's sent and clears a wall at a bound.
import vectors { vec2 }
import ./pace { tick_seconds, ticks_per_second }
import ./point { Point, Vector }

// Speeds are in meters a second.
const top_speed = 62.0
const running_speed = 22.0

pub const bark_ticks = 16
const ticks_before_lying = 2 * ticks_per_second

// `reach` is how many meters away a sheep is troubled by him, if she can see him.
pub table Stance | reach: u8 {
  lying          | 10
  walking        | 34
  running        | 40
  barking        | 58
}

// Where a dog was last sent. While he holds it he doesn't lie down, unless he's lying already.
pub data Post { at: Point, is_held: Bool = false }

pub type Dog {
  pub readonly at: Point,
  pub readonly was_at: Point,
  pub readonly velocity: Vector = vec2(0.0, 0.0),
  pub readonly heading: Vector,
  pub readonly stance: Stance = :lying,
  pub readonly bark_ticks_left: Size = 0,
  still_ticks: Size = ticks_before_lying,
}

pub fn Dog.new(at: Point, heading: Vector = vec2(1.0, 0.0)) -> Dog {
  Dog { at, was_at: at, heading }
}

// Where he's drawn, in meters, as `progress` runs from 0.0 at one tick to 1.0 at the next.
pub fn Dog.drawn_at(self, progress: F64) -> Vector { @was_at.meters().mix(@at.meters(), progress) }

pub fn Dog.bark(edit self) {
  (@stance, @bark_ticks_left, @still_ticks) = (:barking, bark_ticks, 0)
}

pub fn Dog.step(edit self, post: Post) {
  claim if post.is_held and old @stance != :lying { @stance != :lying }

  way = @at.to(post.at)
  wanted = way.normalize_or_zero() * min(way.length() * 4.0, top_speed)
  @velocity = @velocity.mix(wanted, 0.5)
  (@was_at, @at) = (@at, Point.near(@at.meters() + @velocity * tick_seconds))
  @heading = (@heading + @velocity * 0.12).normalize() else @heading

  stays_up = post.is_held and @stance != :lying
  @still_ticks = if stays_up or @velocity.length() > 1.0 {
    0
  } else {
    min(@still_ticks + 1, ticks_before_lying)
  }

  @bark_ticks_left = max(@bark_ticks_left - 1, 0)
  @stance = @next_stance()
}

// What a tick makes of him. He goes by his own post, and by nothing else.
pub spec fn Dog.after_tick(self, post: Post) -> Dog {
  var dog = self
  dog.step(post)
  dog
}

fn Dog.next_stance(self) -> Stance {
  if @bark_ticks_left > 0 { return :barking }
  if @still_ticks == ticks_before_lying { return :lying }
  if @velocity.length() > running_speed { :running } else { :walking }
}
