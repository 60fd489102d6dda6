// Plays the films of the player's tips, one after another. The game itself never waits for it.
import math { pi, tau }
import /site/src/rules/game { Game }
import /site/src/shapes/canal { Canal }
import /site/src/shapes/point { toward }
import ./drip { Drip }
import ./film { Cue, Film }
import ./frame { Frame, ramp }

// Any further, and it would look as if the water ought to spill.
const most_lean = 0.65

// After this many seconds, everything has stopped moving.
const long_ago = 60.0

pub type Show {
  pub readonly canal: Canal,
  pub readonly game: Game,    // As it stood after the last film that ended.
  pub readonly drained: Int,  // These two keep up with the film that's playing.
  pub readonly is_giggling: Bool = false,
  pub readonly drips: List<Drip> = [],
  films: List<Film> = [],
  time: F64 = 0.0,  // Into the first film.
  lean: F64 = 0.0,  // How far the head has been dragged round. A film starts from there.
  seconds_still: F64 = long_ago,
  unwinding: F64 = 0.0,  // The angle that the head has yet to swing back through, after a cut.
}

pub fn Show.new(game: Game) -> Show {
  Show { canal: Canal(game.course.ear.value), game, drained: game.water.drained }
}

pub fn Show.is_busy(self) -> Bool { not @films.is_empty() }

pub fn Show.add(edit self, take film: Film) { @films.push(film) }

// Drops whatever is playing, and swings the head round to this game.
pub fn Show.cut_to(edit self, game: Game) {
  tilt = @tilt()
  self = Show(game)
  @unwinding = (tilt - @tilt() + pi).floor_mod(tau) - pi
}

// For people who have asked for less motion, this puts the head straight where it's going.
pub fn Show.skip_swinging(edit self) {
  @unwinding = 0.0
  @seconds_still = long_ago
  if @is_busy() { @time = max(@time, film.turn_seconds) }
}

// Returns the cues that have just come. `pull` is how far the player is dragging the head round.
pub fn Show.advance(edit self, seconds: F64, pull: F64 = 0.0) -> List<Cue> {
  @unwinding *= (-11.0 * seconds).exp()
  @seconds_still += seconds
  for edit drip in @drips { drip.advance(seconds) }
  @drips.retain(drip => drip.splash < 1.0)
  if @films.is_empty() {
    @lean += (pull.clamp(-most_lean, most_lean) - @lean) * (1.0 - (-22.0 * seconds).exp())
    return []
  }

  // It hurries when the player is ahead of it.
  from = @time
  @time += seconds * (1.0 + 1.5 * F64(@films.size - 1))
  cues = @films[0].cues.filter(((time, _)) => from <= time < @time).map(((_, cue)) => cue)
  for cue in cues { @take_cue(cue) }
  if @time >= @films[0].length() {
    @game = @films.remove(0).after
    @time = 0.0
    @lean = 0.0
    @seconds_still = 0.0
  }

  cues
}

fn Show.take_cue(edit self, cue: Cue) {
  match cue {
    :drip(spout) => {
      @drained += 1
      @drips.push(Drip(@canal, spout, @tilt(), @drained))
    }
    :giggle => @is_giggling = true
    else => {}
  }
}

// How far the head is turned from upright, clockwise.
pub fn Show.tilt(self) -> F64 {
  at_rest = pi / 2.0 - toward(@game.course.down).angle()
  at_rest * (1.0 - @relief()) + @unwinding + (@films.first()?.turn(@time, @lean) else @lean)
}

// Goes from 0 to 1 as he straightens up, once the ear is dry.
pub fn Show.relief(self) -> F64 {
  if @game.status() == :dry { ramp(@seconds_still, 0.4, 0.8) } else { 0.0 }
}

pub fn Show.frame(self) -> Frame {
  if @films.first() is some(film) { return film.frame(@time, @lean) }

  // The pools rock for a moment after each tip.
  rocking = 0.07 * (@seconds_still * 11.0).sin() * (-2.4 * @seconds_still).exp()
  frame.leaning(@game.water, @game.course, @lean + rocking)
}
