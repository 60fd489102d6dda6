// A game with the moves that led to it, so that they can be undone, or made again after a reload.
import json { Json }
import ./ear { Ear }
import ./flow { Rush }
import ./game { Game, Tip }

const most_undos = 1000

pub type Move = left | right | restart
pub Move is Json

// All that has to be saved. Any moves lead to a real game, so a damaged trail can't make a false
// one.
pub data Trail is Json { moves: List<Move>, undos_left: Int } where 0 <= undos_left <= moves.size

pub type Attempt {
  pub readonly game: Game,
  start: Game,
  moves: List<Move> = [],    // Those that haven't been undone.
  earlier: List<Game> = [],  // The game before each of the last of those.
}
  claim @game.course.ear == @start.course.ear and @start == Game(@start.course.ear.value)
  claim every game in @earlier { game.course.ear == @start.course.ear }
  // The moves lead to this game, and to each one that Undo can bring back.
  claim @game == played(@start, @moves) and @earlier.size <= @moves.size
  claim every i in 0..@earlier.size {
    @earlier[i] == played(@start, @moves[..@moves.size - @earlier.size + i])
  }

pub fn Attempt.new(ear: Ear) -> Attempt { Attempt { game: Game(ear), start: Game(ear) } }

pub fn Attempt.resume(ear: Ear, trail: Trail) -> Attempt {
  claim result.start == Game(ear) and result.moves == trail.moves
  claim result.earlier.size == trail.undos_left

  start = Game(ear)
  var game = copy start, earlier = List<Game>()
  for i, move in trail.moves {
    invariant game == played(start, trail.moves[..i]) and game.course.ear == start.course.ear
    invariant every past in earlier { past.course.ear == start.course.ear }
    invariant earlier.size == max(0, i - (trail.moves.size - trail.undos_left))
    invariant every j in 0..earlier.size {
      earlier[j] == played(start, trail.moves[..trail.moves.size - trail.undos_left + j])
    }

    if i >= trail.moves.size - trail.undos_left { earlier.push(game) }
    game = after(start, game, move)
  }

  Attempt { game, start, moves: trail.moves, earlier }
}

// A game that's won leaves nothing to come back to.
pub fn Attempt.trail(self) -> Trail? {
  claim (result is none) == (@game.status() == :dry)

  if @game.status() == :dry { return none }
  Trail { moves: @moves, undos_left: @earlier.size }
}

// Once the game is over, this does nothing, and returns no rushes.
pub fn Attempt.tip(edit self, way: Tip) -> List<Rush> {
  // A tip counts once, and can be undone.
  claim if old @game.status() == :playing {
    @game.tips == old @game.tips + 1 and @earlier.last() == old @game
  } else {
    identical(self, old self)
  }

  var game = copy @game
  rushes = game.tip(way)
  if not rushes.is_empty() {
    @add(if way == :left { :left } else { :right }, game)
  }

  rushes
}

// This can be undone, since one stray key shouldn't cost a long game.
pub fn Attempt.restart(edit self) -> ignorable Bool {
  claim result == (old @game.tips != 0)
  claim if result { @game == @start and @earlier.last() == old @game }

  if @game.tips == 0 { return false }
  @add(:restart, copy @start)
  true
}

pub fn Attempt.can_undo(self) -> Bool { not @earlier.is_empty() }

pub fn Attempt.undo(edit self) -> ignorable Bool {
  claim result == old @can_undo()
  claim if result { (old @earlier).last() == @game }

  @game = @earlier.pop() else return false
  _ = @moves.pop()
  true
}

fn Attempt.add(edit self, move: Move, take next: Game) {
  proved require next == after(@start, @game, move) and next.course.ear == @start.course.ear

  @moves.push(move)
  @earlier.push(replace(edit @game, next))
  if @earlier.size > most_undos { _ = @earlier.remove(0) }
}

fn after(start: Game, game: Game, move: Move) -> Game {
  if move == :restart { return start }
  var next = copy game
  _ = next.tip(if move == :left { :left } else { :right })
  next
}

spec fn played(start: Game, moves: [Move]) -> Game {
  move = moves.last() else return start
  after(start, played(start, moves[..moves.size - 1]), move)
}

// What comes back is the very same attempt, so every later tip, undo and restart is the same too.
pub proof fn comes_back(attempt: Attempt) {
  claim if attempt.trail() is some(trail) {
    Attempt.resume(attempt.game.course.ear.value, trail) == attempt
  }
}
