// A game with the moves that led to it, so that they can be undone, or made again after a reload.
import json { Json }
import ./ear { Ear }
import ./flow { Pour }
import ./game { Game, Tip }

const most_undos = 1000

pub type Move = left | right | restart
pub Move is Json

// All that has to be saved. Any moves lead to a real game, so a damaged trail can't make a false
// one.
pub data Trail is Json { moves: List<Move>, undos_left: Int } where 0 <= undos_left <= moves.size

pub type Attempt {
  pub readonly game: Game,
  start: Game,
  moves: List<Move> = [],    // Those that haven't been undone.
  earlier: List<Game> = [],  // The game before each of the last of those.
}

pub fn Attempt.new(ear: Ear) -> Attempt { Attempt { game: Game(ear), start: Game(ear) } }

pub fn Attempt.resume(ear: Ear, trail: Trail) -> Attempt {
  start = Game(ear)
  var game = copy start, earlier = List<Game>()
  for i, move in trail.moves {
    if i >= trail.moves.size - trail.undos_left { earlier.push(game) }
    game = after(start, game, move)
  }

  Attempt { game, start, moves: trail.moves, earlier }
}

// A game that's won leaves nothing to come back to.
pub fn Attempt.trail(self) -> Trail? {
  if @game.status() == :dry { return none }
  Trail { moves: @moves, undos_left: @earlier.size }
}

// Once the game is over, this does nothing, and returns no pours.
pub fn Attempt.tip(edit self, way: Tip) -> List<Pour> {
  var game = copy @game
  pours = game.tip(way)
  if not pours.is_empty() {
    @add(if way == :left { :left } else { :right }, game)
  }

  pours
}

// This can be undone, since one stray key shouldn't cost a long game.
pub fn Attempt.restart(edit self) -> ignorable Bool {
  if @game.tips == 0 { return false }
  @add(:restart, copy @start)
  true
}

pub fn Attempt.can_undo(self) -> Bool { not @earlier.is_empty() }

pub fn Attempt.undo(edit self) -> ignorable Bool {
  @game = @earlier.pop() else return false
  _ = @moves.pop()
  true
}

fn Attempt.add(edit self, move: Move, take next: Game) {
  @moves.push(move)
  @earlier.push(replace(edit @game, next))
  if @earlier.size > most_undos { _ = @earlier.remove(0) }
}

fn after(start: Game, game: Game, move: Move) -> Game {
  if move == :restart { return start }
  var next = copy game
  _ = next.tip(if move == :left { :left } else { :right })
  next
}
