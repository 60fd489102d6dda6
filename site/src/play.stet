// The game that's being played, and all that the player can do to it.
import extra/undo
import ./levels { levels }
import ./motion/film { Cue, Film }
import ./motion/show { Show }
import ./rules/game { Game, Tip }

pub var number = 0
pub live level = levels[@number]

pub var game = Game(levels[0].ear())
var history = undo.History<Game>.new()
pub live can_undo = @history.can_undo()

// The screen lags behind the game while the water runs. What the page says follows the screen, so
// that it doesn't give away how a tip will end.
pub var show = Show(@game)
pub live shown = @show.game
pub live drained = @show.drained
pub live inside = @game.water.total - @drained

pub fn tip(way: Tip) {
  before = copy @game
  pours = @game.tip(way)
  if pours.is_empty() { return }
  @history.record(before)
  @show.add(Film(before, way, pours, @game, @show.canal))
}

pub fn take_back() {
  if @history.undo(edit @game) { @show.cut_to(@game) }
}

pub fn open(index: Int) {
  @number = index
  @game = Game(levels[index].ear())
  @history.clear()
  @show.cut_to(@game)
}

pub fn start_over() { open(@number) }

pub fn pass_time(seconds: F64) -> List<Cue> { @show.advance(seconds) }
