// One tip, as it's shown: the head turns, and then each rush plays.
import math { pi }
import /site/src/rules/course { end }
import /site/src/rules/flow { Rush }
import /site/src/rules/game { Game, Tip, tickles }
import /site/src/shapes/canal { Canal, Spout }
import ./act { Act }
import ./frame { Frame, ramp }

pub const turn_seconds = 0.42

// Something that happens at one instant, to be heard or counted.
pub type Cue = turn | plop | flap | drip(Spout) | giggle | cheer

pub data Film { before: Game, after: Game, way: Tip, acts: List<Act>, cues: List<(F64, Cue)> }

pub fn Film.new(before: Game, way: Tip, rushes: [Rush], after: Game, canal: Canal) -> Film {
  var acts = List<Act>()
  for i, rush in rushes {
    acts.push(Act(rush, canal, acts.last()?.ends else turn_seconds, i == 0))
  }

  var cues: List<(F64, Cue)> = [(0.0, :turn)]
  for act in acts { cues.extend(cues_in(act, canal)) }
  if acts.first_where(act => tickles(act.rush)) is some(act) {
    cues.push((tickle_time(act), :giggle))
  }

  if after.status() == :dry {
    cues.push((cues.map(((time, _)) => time).max() else 0.0, :cheer))
  }

  Film { before, after, way, acts, cues }
}

pub fn Film.length(self) -> F64 { @acts.last()?.ends else turn_seconds }

// How far the head has turned since the tip began. The player may have dragged it to `lean`
// already.
pub fn Film.turn(self, time: F64, lean: F64) -> F64 {
  whole = if @way == :right { pi / 2.0 } else { -pi / 2.0 }
  lean + (whole - lean) * ramp(time, 0.0, turn_seconds)
}

pub fn Film.frame(self, time: F64, lean: F64) -> Frame {
  if @acts.last_where(act => act.starts <= time) is some(act) { return act.frame(time) }
  frame.leaning(@before.water, @before.course, @turn(time, lean))
}

fn cues_in(act: Act, canal: Canal) -> List<(F64, Cue)> {
  var cues = List<(F64, Cue)>()
  if not act.rush.course.open_flaps.is_empty() { cues.push((act.flaps_open_at(), :flap)) }
  for run in act.runs {
    way_out = canal.spouts.first_where(spout => spout.cell == end(run.path))
    cues.push((run.arrives(), if way_out is some(spout) { :drip(spout) } else { :plop }))
  }

  cues
}

// When a drop first reaches the ticklish spot, or its stretch. If none does, it was wet from the
// start.
fn tickle_time(act: Act) -> F64 {
  course = act.rush.course
  times = act.runs.filter_map(run => {
    if run.path.find_where(cell => course.ear.tile(cell) == :spot) is some(i) {
      return some(run.stops.get(i)?.time else run.arrives())
    }

    lies_on_it = course.stretch(end(run.path)).any(cell => course.ear.tile(cell) == :spot)
    if lies_on_it { run.arrives() } else { none }
  })

  times.min() else act.starts
}
