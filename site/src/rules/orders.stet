// What each dog has been told, and which of them the player is working.
import ./brace { Brace, Name, each_dog }
import ./dog { Post }
import ./point { Point }

// `barks` are those that have been called for since the last tick.
pub type Orders { pub readonly worked: Name, pub readonly posts: Brace<Post>, barks: Brace<Bool> }
  // The dog who isn't being worked always holds his post.
  claim @posts.of(@worked.other()).is_held

pub fn Orders.new() -> Orders {
  claim result.worked == :cap
  claim every name: Name {
    result.posts.of(name).at == name.start and not result.barks.of(name)
  }

  Orders {
    worked: :cap,
    posts: each_dog(name => Post { at: name.start, is_held: name != :cap }),
    barks: each_dog(_ => false),
  }
}

// The same dog is worked, and the other has been told nothing new.
spec fn Orders.leaves_the_other_as_in(self, before: Orders) -> Bool {
  other = before.worked.other()
  @worked == before.worked
    and @posts.of(other) == before.posts.of(other)
    and @barks.of(other) == before.barks.of(other)
}

pub fn Orders.send(edit self, goal: Point) {
  claim @leaves_the_other_as_in(old self)
  claim @posts.of(@worked) == Post { at: goal, is_held: false } and @barks == old @barks

  @posts.of(@worked) = Post { at: goal }
}

pub fn Orders.bark(edit self) {
  claim @leaves_the_other_as_in(old self)
  claim @barks.of(@worked) and @posts.of(@worked) == Post { at: old @goal(), is_held: false }

  @send(@goal())
  @barks.of(@worked) = true
}

// A swap is no order. Each dog keeps his post, and any bark that he's yet to give.
pub fn Orders.swap(edit self) {
  claim @worked != old @worked and @barks == old @barks
  claim every name: Name {
    @posts.of(name) == Post { at: (old @posts).of(name).at, is_held: true }
  }

  @posts.of(@worked).is_held = true
  @worked = @worked.other()
}

pub fn Orders.take_barks(edit self) -> Brace<Bool> {
  claim result == old @barks and not @barks.cap and not @barks.tweed
  claim @worked == old @worked and @posts == old @posts

  replace(edit @barks, each_dog(_ => false))
}

// Where the worked dog was last sent.
pub fn Orders.goal(self) -> Point { @posts.of(@worked).at }
