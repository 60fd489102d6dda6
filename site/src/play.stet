// The game that's being played, and the moves that the player can make in it. switching.stet
// decides when another game takes its place.
import ./choice { Choice, KeptGame }
import ./grip
import ./kept_game
import ./levels { Level, levels }
import ./making/design { Design, Name }
import ./making/drawing { Drawing }
import ./motion/film { Film }
import ./motion/show { Show }
import ./my_ears
import ./my_records
import ./rules/attempt { Attempt }
import ./rules/game { Game, Tip }
import ./rules/solver { Chart }
import ./sound

pub type Situation =
  | checking
  | cannot_check
  | playing
  | hinted(way: Tip, tips_left: Int)
  | stranded
  | tickled
  | dry

pub var choice: Choice = kept_game.latest?.ear.find(my_ears.ears) else first_wet()
pub live number: Int? = if @choice is :level(index) { index } else { none }
pub live my_id: Text? = if @choice is :mine(id, _) | :unchecked(id, _) { id } else { none }

// Another tab may have deleted it.
pub live name: Text = match @choice {
  :level(index) => levels[index].name
  :mine(id, _) | :unchecked(id, _) => my_ears.ears.get(id)?.design.name else "A deleted ear"
}

// After the last level come any that were skipped.
pub live next_ear: Int? = match @choice {
  :level(index) if index + 1 < levels.size => index + 1
  :level(_) => my_records.progress.first_wet_ear()
  :mine(_, _) | :unchecked(_, _) => none
}

live chart: Chart? = match @choice {
  :level(index) => Chart.of(levels[index].ear()) else panic("a level is too tangled")
  :mine(_, puzzle) => puzzle.chart
  :unchecked(_, _) => none
}

pub live par = @chart.map(known => known.par() else panic("an ear that can't be dried is in play"))

// A game can be seen before its ear has been checked, but no move can be made in it.
live is_checked = @choice is not :unchecked(_, _)
var has_check_failed = false

task check_kept_ear {
  run while not @is_checked

  :unchecked(id, drawing) = copy @choice else return
  match await my_ears.checked(drawing) {
    some(:passes(puzzle)) => @choice = :mine(id, puzzle)
    some(:has(_)) => drop_game()
    none => @has_check_failed = true
  }
}

var attempt = match kept_game.latest {
  some(last) => Attempt.resume(@choice.ear(), last.trail)
  none => Attempt(@choice.ear())
}

pub live game = @attempt.game
pub live can_undo = @is_checked and @attempt.can_undo()
pub live can_restart = @is_checked and @game.tips > 0

// The screen lags behind the game while the water runs. What the page says follows the screen, so
// that it doesn't give away how a tip will end.
pub var show = Show(@game)
pub live shown = @show.game
pub live can_tip = @is_checked and @shown.status() == :playing
pub live drained = @show.drained
pub live inside = @game.water.total - @drained

var wants_hint = false

live is_still = not @show.is_busy()

pub live situation: Situation = match @chart {
  none => if @has_check_failed { :cannot_check } else { :checking }
  some(known) => match (@shown.status(), known.tips_left(@shown)) {
    (:dry, _) => :dry
    (:tickled, _) => :tickled
    (_, none) => :stranded
    (_, some(tips)) if @wants_hint and @is_still => :hinted(known.best_tip(@shown), tips)
    else => :playing
  }
}

pub fn tip(way: Tip) {
  if not @is_checked { return }
  before = copy @game
  rushes = @attempt.tip(way)
  if rushes.is_empty() { return }
  keep()
  sound.wake()
  @wants_hint = false
  grip.lose_hold()
  @show.add(Film(before, way, rushes, @game, @show.canal))
  if @game.status() != :dry { return }
  match @choice {
    :level(index) => save_win(levels[index], @game)
    :mine(id, puzzle) => my_ears.save_win(id, @game, puzzle.par)
    :unchecked(_, _) => never
  }
}

// app.stet claims that the 18's records are saved in no other way.
fn save_win(level: Level, won: Game) {
  proved require won.status() == :dry

  // A made ear never earns a record among the 18, even if it has the same name.
  proved require @choice is :level(_)

  my_records.save_win(level, won)
}

// Only the player's own moves and choices call this, so that an idle tab never replaces a game.
fn keep() {
  kept_game.save(@attempt.trail().map(trail => KeptGame { ear: @choice.kept(), trail }))
}

pub fn take_back() {
  if not @can_undo { return }
  @attempt.undo()
  keep()
  cut()
}

// Takes back tips until the ear can be dried again.
pub fn go_back_to_safety() {
  while @chart?.tips_left(@game) is none and @can_undo { @attempt.undo() }
  keep()
  cut()
}

pub fn restart() {
  if not @can_restart { return }
  @attempt.restart()
  keep()
  cut()
}

pub fn ask_for_hint() { @wants_hint = true }

// A copy of the ear that's in play.
pub fn design() -> Design {
  drawing = match @choice {
    :level(_) => Drawing.of(@choice.ear()) else panic("a level doesn't fit the board")
    :mine(_, puzzle) => puzzle.drawing
    :unchecked(_, unchecked) => unchecked
  }

  Design { name: Name.of(@name) else panic("a level's name is too long"), drawing }
}

// The same game goes on. Its ear is taken again, since it may have been unchecked until now.
pub fn carry_on(same_ear: Choice) {
  @choice = same_ear
  keep()
}

pub fn start_afresh(chosen: Choice) {
  replace_game(chosen)
  keep()
}

// The first wet ear opens. The player didn't choose it, so it isn't kept over another tab's game.
pub fn drop_game() {
  replace_game(first_wet())
  kept_game.forget()
}

fn first_wet() -> Choice { :level(my_records.progress.first_wet_ear() else 0) }

fn replace_game(ear: Choice) {
  @choice = ear
  @attempt = Attempt(@choice.ear())
  cut()
}

fn cut() {
  @wants_hint = false
  grip.lose_hold()
  @show.cut_to(@game)
}

pub fn pass_time(seconds: F64, is_calm: Bool) {
  if is_calm { @show.skip_swinging() }
  for cue in @show.advance(seconds, pull: grip.angle else 0.0) { sound.play(cue, @drained) }
}
