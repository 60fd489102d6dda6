// The game that's being played, and all that the player can do to it.
import storage
import extra/undo
import ./levels { levels }
import ./motion/film { Film }
import ./motion/show { Show }
import ./progress { Progress }
import ./rules/game { Game, Tip }
import ./rules/solver { Chart }
import ./sound

// Letting go of the head beyond this angle tips it.
const tipping_point = 0.3

pub type Situation = playing | hinted(way: Tip, tips_left: Int) | stranded | tickled | dry

live saved = storage.slot("progress", Progress())
pub live progress = @saved.value

pub var number = @progress.first_wet_ear() else 0
pub live level = levels[@number]

// After the last level come any that were skipped.
pub live next_ear = if @number + 1 < levels.size {
  some(@number + 1)
} else {
  @progress.first_wet_ear()
}

live chart = Chart.of(@level.ear()) else panic("a level is too tangled")

pub var game = Game(@level.ear())
var history = undo.History<Game>.new()
pub live can_undo = @history.can_undo()

// The screen lags behind the game while the water runs. What the page says follows the screen, so
// that it doesn't give away how a tip will end.
pub var show = Show(@game)
pub live shown = @show.game
pub live drained = @show.drained
pub live inside = @game.water.total - @drained

var wants_hint = false

// How far the player has dragged the head clockwise. Any other move makes them lose their hold.
var hold: F64? = none

live is_still = not @show.is_busy()

pub live situation: Situation = match (@shown.status(), @chart.tips_left(@shown)) {
  (:dry, _) => :dry
  (:tickled, _) => :tickled
  (_, none) => :stranded
  (_, some(tips)) if @wants_hint and @is_still => :hinted(@chart.best_tip(@shown), tips)
  else => :playing
}

pub fn tip(way: Tip) {
  before = copy @game
  pours = @game.tip(way)
  if pours.is_empty() { return }
  sound.wake()
  @history.record(before)
  @wants_hint = false
  @hold = none
  @show.add(Film(before, way, pours, @game, @show.canal))
  if @game.status() == :dry { save_win(@level.name, @game) }
}

pub fn take_hold() {
  if @shown.status() == :playing { @hold = 0.0 }
}

pub fn pull(angle: F64) { @hold = @hold.map(so_far => so_far + angle) }
pub fn drop_hold() { @hold = none }

pub fn let_go() {
  angle = @hold.take() else return
  if angle.abs() >= tipping_point {
    tip(if angle > 0.0 { :right } else { :left })
  }
}

fn save_win(name: Text, won: Game) {
  proved require won.status() == :dry

  @saved.change(it => it.record_win(name, won))
}

pub fn take_back() {
  if @history.undo(edit @game) { cut() }
}

// Takes back tips until the ear can be dried again.
pub fn go_back_to_safety() {
  while @chart.tips_left(@game) is none and @history.can_undo() { @history.undo(edit @game) }
  cut()
}

pub fn ask_for_hint() { @wants_hint = true }

pub fn open(index: Int) {
  @number = index
  @game = Game(levels[index].ear())
  @history.clear()
  cut()
}

// This can be undone, since one stray key shouldn't cost a long game.
pub fn start_over() {
  if @game.tips == 0 { return }
  @history.record(@game)
  @game = Game(@level.ear())
  cut()
}

fn cut() {
  @wants_hint = false
  @hold = none
  @show.cut_to(@game)
}

pub fn pass_time(seconds: F64, is_calm: Bool) {
  if is_calm { @show.skip_swinging() }
  for cue in @show.advance(seconds, pull: @hold else 0.0) { sound.play(cue, @drained) }
}
