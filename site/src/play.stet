// The game that's being played, and all that the player can do to it.
import storage
import widgets/toasts
import ./choice { Choice, KeptGame }
import ./levels { Level, levels }
import ./making/design { Design, Name }
import ./making/drawing { Drawing }
import ./motion/film { Film }
import ./motion/show { Show }
import ./my_ears
import ./progress { Progress }
import ./rules/attempt { Attempt }
import ./rules/game { Game, Tip }
import ./rules/solver { Chart }
import ./sound

// Letting go of the head beyond this angle tips it.
const tipping_point = 0.3

pub type Situation =
  | checking
  | cannot_check
  | playing
  | hinted(way: Tip, tips_left: Int)
  | stranded
  | tickled
  | dry

live saved = storage.slot("progress", Progress())
pub live progress = @saved.value

// Every tab saves its game here, but reads it only as it opens.
live saved_game = storage.slot<KeptGame?>("game", none, shows_notice: false)

// This tab's game, as it was found or last saved. It's none if there's no game to go back to.
var kept: KeptGame? = if @saved_game.value?.ear.find(my_ears.ears) is none {
  none
} else {
  @saved_game.value
}

pub live has_game = @kept is not none

pub var choice: Choice = @kept?.ear.find(my_ears.ears) else first_wet()
pub live number: Int? = if @choice is :level(index) { index } else { none }
pub live my_id: Text? = if @choice is :mine(id, _) | :unchecked(id, _) { id } else { none }

// Another tab may have deleted it.
pub live name: Text = match @choice {
  :level(index) => levels[index].name
  :mine(id, _) | :unchecked(id, _) => my_ears.ears.get(id)?.design.name else "A deleted ear"
}

// Whether the ear in play has been redrawn or deleted since its game began.
pub live is_out_of_date = @choice.kept().find(my_ears.ears) is none

// After the last level come any that were skipped.
pub live next_ear: Int? = match @choice {
  :level(index) if index + 1 < levels.size => index + 1
  :level(_) => @progress.first_wet_ear()
  :mine(_, _) | :unchecked(_, _) => none
}

live chart: Chart? = match @choice {
  :level(index) => Chart.of(levels[index].ear()) else panic("a level is too tangled")
  :mine(_, puzzle) => puzzle.chart
  :unchecked(_, _) => none
}

pub live par = @chart.map(known => known.par() else panic("an ear that can't be dried is in play"))

// A game can be seen before its ear has been checked, but no move can be made in it.
live is_checked = @choice is not :unchecked(_, _)
var has_check_failed = false

task check_kept_ear {
  run while not @is_checked

  :unchecked(id, drawing) = copy @choice else return
  match await my_ears.checked(drawing) {
    some(:passes(puzzle)) => @choice = :mine(id, puzzle)
    some(:has(_)) => open_first_wet()
    none => @has_check_failed = true
  }
}

var attempt = match @kept {
  some(last) => Attempt.resume(@choice.ear(), last.trail)
  none => Attempt(@choice.ear())
}

pub live game = @attempt.game
pub live can_undo = @is_checked and @attempt.can_undo()
pub live can_restart = @is_checked and @game.tips > 0

// The screen lags behind the game while the water runs. What the page says follows the screen, so
// that it doesn't give away how a tip will end.
pub var show = Show(@game)
pub live shown = @show.game
pub live can_tip = @is_checked and @shown.status() == :playing
pub live drained = @show.drained
pub live inside = @game.water.total - @drained

var wants_hint = false

// How far the player has dragged the head clockwise. Any other move makes them lose their hold.
var hold: F64? = none

live is_still = not @show.is_busy()

pub live situation: Situation = match @chart {
  none => if @has_check_failed { :cannot_check } else { :checking }
  some(known) => match (@shown.status(), known.tips_left(@shown)) {
    (:dry, _) => :dry
    (:tickled, _) => :tickled
    (_, none) => :stranded
    (_, some(tips)) if @wants_hint and @is_still => :hinted(known.best_tip(@shown), tips)
    else => :playing
  }
}

pub fn tip(way: Tip) {
  if not @is_checked { return }
  before = copy @game
  pours = @attempt.tip(way)
  if pours.is_empty() { return }
  keep()
  sound.wake()
  @wants_hint = false
  @hold = none
  @show.add(Film(before, way, pours, @game, @show.canal))
  if @game.status() != :dry { return }
  match @choice {
    :level(index) => save_win(levels[index], @game)
    :mine(id, puzzle) => my_ears.save_win(id, @game, puzzle.par)
    :unchecked(_, _) => never
  }
}

pub fn take_hold() {
  if @can_tip { @hold = 0.0 }
}

pub fn pull(angle: F64) { @hold = @hold.map(so_far => so_far + angle) }
pub fn drop_hold() { @hold = none }

pub fn let_go() {
  angle = @hold.take() else return
  if angle.abs() >= tipping_point {
    tip(if angle > 0.0 { :right } else { :left })
  }
}

fn save_win(level: Level, won: Game) {
  proved require won.status() == :dry

  // A made ear never earns a record among the 18, even if it has the same name.
  proved require @choice is :level(_)

  @saved.change(it => it.record_win(level, won))
}

// Only the player's own moves and choices call this, so that an idle tab never replaces a game.
fn keep() {
  @kept = @attempt.trail().map(trail => KeptGame { ear: @choice.kept(), trail })
  @saved_game.set(@kept)
}

// The slot's own notice would come back at every tip, and cover a phone's buttons.
task warn_if_not_kept {
  run while @saved_game.has_failed

  toasts.show("This browser wouldn't keep your game.", kind: :error, duration: 0s)
}

pub fn take_back() {
  if not @can_undo { return }
  @attempt.undo()
  keep()
  cut()
}

// Takes back tips until the ear can be dried again.
pub fn go_back_to_safety() {
  while @chart?.tips_left(@game) is none and @can_undo { @attempt.undo() }
  keep()
  cut()
}

pub fn ask_for_hint() { @wants_hint = true }

// A copy of the ear that's in play.
pub fn design() -> Design {
  drawing = match @choice {
    :level(_) => Drawing.of(@choice.ear()) else panic("a level doesn't fit the board")
    :mine(_, puzzle) => puzzle.drawing
    :unchecked(_, unchecked) => unchecked
  }

  Design { name: Name.of(@name) else panic("a level's name is too long"), drawing }
}

// Choosing the ear that's in play doesn't disturb its game, unless that has been won.
pub fn choose(chosen: Choice) {
  if chosen.kept() != @choice.kept() or @situation == :dry { return open(chosen) }

  // It may have been unchecked until now.
  @choice = chosen
  keep()
}

// The workshop hides the game, so a win counts as one there even if its water is still running.
pub fn try_out(chosen: Choice) {
  if @game.status() == :dry { open(chosen) } else { choose(chosen) }
}

pub fn open(chosen: Choice) {
  begin(chosen)
  keep()
}

// The player didn't choose this ear, so it doesn't replace a game that another tab has saved.
pub fn open_first_wet() {
  begin(first_wet())
  @kept = none
}

fn first_wet() -> Choice { :level(@progress.first_wet_ear() else 0) }

fn begin(chosen: Choice) {
  @choice = chosen
  @attempt = Attempt(@choice.ear())
  cut()
}

pub fn start_over() {
  if not @can_restart { return }
  @attempt.restart()
  keep()
  cut()
}

fn cut() {
  @wants_hint = false
  @hold = none
  @show.cut_to(@game)
}

pub fn pass_time(seconds: F64, is_calm: Bool) {
  if is_calm { @show.skip_swinging() }
  for cue in @show.advance(seconds, pull: @hold else 0.0) { sound.play(cue, @drained) }
}
