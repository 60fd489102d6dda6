// A game as it stands, and what a tip does to it. attempt.stet adds the moves that led there.
import ./course { Course, flaps_leave_stretches_alone }
import ./ear { Ear }
import ./flow { Rush, follow_on, is_fair, settle, slosh }
import ./grid { Cell, Direction }
import ./puddle { is_awash }
import ./ridge { Split }
import ./sliding { has_slid }
import ./water { Water }

// The way that the top of the head goes.
pub type Tip = left | right
pub type Status = playing | dry | tickled

pub type Game {
  pub readonly course: Course,
  pub readonly water: Water,
  pub readonly tips: Int = 0,
  is_tickled: Bool = false,
}
  // The drops inside and the drops that have drained are the ones that the ear started with.
  claim @water.inside() + @water.drained == @course.ear.drop_count()
  // Between tips, every flap is shut.
  claim @course.open_flaps.is_empty()
  // No tip leaves water lying on a ticklish spot without his noticing.
  claim @tips == 0 or @is_tickled or not lies_on_a_spot(@water, @course)

pub fn Game.new(ear: Ear) -> Game {
  claim result.status() != :tickled and result.tips == 0

  Game { course: Course(Frozen.of(ear), :down), water: Water(ear) }
}

pub fn Game.status(self) -> Status {
  // Nobody wins with a drop left inside, or after a splash on the ticklish spot.
  claim (result == :dry) == (@water.drained == @course.ear.drop_count() and not @is_tickled)
  claim (result == :tickled) == @is_tickled

  if @is_tickled { :tickled } else if @water.inside() == 0 { :dry } else { :playing }
}

// Turns the head a quarter turn, and returns what the water did. Once the game is over, it does
// nothing, and returns no rushes.
pub fn Game.tip(edit self, way: Tip) -> List<Rush> {
  // A tip always ends, and can only panic if a count of tips or drops overflows.
  claim terminates
  claim never panics except [Game.tip, Split.send]

  spec was_playing = old @status() == :playing
  claim result.is_empty() == not was_playing
  claim if was_playing { @tips == old @tips + 1 } else { identical(self, old self) }
  claim if was_playing { @course.down == down_after(old @course, way) }
  claim @course.ear == old @course.ear
  claim @position() == (old @position()).after(@course.ear, way)
  claim every rush in result { is_fair(rush, @course) }

  // The rushes are all that happens to the water, apart from its slide as the head turns.
  claim if was_playing { follow_on(result, @water) }
  claim if was_playing { has_slid(old @water, @course, result[0].before) }

  // A drop that so much as passes through the ticklish spot ends the game.
  claim every rush in result {
    every path in rush.paths {
      every cell in path { @course.ear.tile(cell) != :spot or @status() == :tickled }
    }
  }

  // So does water that lies on it after any rush, and nothing else tickles him.
  claim if was_playing {
    (@status() == :tickled) == any rush in result { splashes(rush) }
  }

  if @status() != :playing { return [] }
  @course = Course(@course.ear, down_after(@course, way))
  slosh(edit @water, @course)
  rushes = settle(edit @water, @course)
  @tips += 1
  @is_tickled = rushes.any(tickles)
  proof flaps_leave_stretches_alone(@course, rushes[rushes.size - 1].course)
  rushes
}

// All that decides how a game will go on, in a given ear.
pub data Position { down: Direction, water: Water, is_tickled: Bool }

pub fn Game.position(self) -> Position {
  Position { down: @course.down, water: @water, is_tickled: @is_tickled }
}

pub fn Position.is_dry(self) -> Bool { not @is_tickled and @water.inside() == 0 }

// Where a tip leads. The solver uses this, since it needs neither the rushes nor the count of tips.
pub fn Position.after(self, ear: Frozen<Ear>, way: Tip) -> Position {
  if @is_tickled or @is_dry() { return self }
  course = Course(ear, down_after(Course(ear, @down), way))
  var water = copy @water
  slosh(edit water, course)
  rushes = settle(edit water, course)
  Position { down: course.down, water, is_tickled: rushes.any(tickles) }
}

fn down_after(course: Course, way: Tip) -> Direction {
  match way {
    :left => course.left()
    :right => course.right()
  }
}

// Whether a drop ran through a ticklish spot, or has come to lie in the same stretch.
pub fn tickles(rush: Rush) -> Bool {
  claim result == splashes(rush)

  ear = rush.course.ear
  rush.paths.any(path => path.any(cell => ear.tile(cell) == :spot))
    or ear.cells().any(cell => ear.tile(cell) == :spot and is_awash(rush.after, rush.course, cell))
}

pub spec fn splashes(rush: Rush) -> Bool {
  lies_on_a_spot(rush.after, rush.course) or any path in rush.paths {
    any cell in path { rush.course.ear.tile(cell) == :spot }
  }
}

spec fn lies_on_a_spot(water: Water, course: Course) -> Bool {
  any spot: Cell {
    course.ear.tile(spot) == :spot
      and any cell: Cell { water.has(cell) and course.share_a_stretch(spot, cell) }
  }
}
