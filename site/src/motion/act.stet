// One rush, as it's shown.
import /site/src/rules/course { Course, end }
import /site/src/rules/flow { Rush }
import /site/src/rules/grid { Cell }
import /site/src/shapes/canal { Canal }
import /site/src/shapes/point { toward }
import /site/src/shapes/pool { Polygon, filled, stretches, visible_depth }
import ./frame { Bead, Frame, puddle_labels, ramp, sags }
import ./run { Run, schedule }

// A flap strains for a moment before it opens, so that the player can see why it did.
const strain_seconds = 0.3
const swing_seconds = 0.14
const melt_seconds = 0.16

const bead_radius = 0.27
const tail_beads = 8

// A tip's first rush starts from water that's still standing on end, a drop to a cell. The later
// ones start from level pools. Times are in seconds from the start of the tip.
pub data Act { rush: Rush, runs: List<Run>, is_first: Bool, starts: F64, ends: F64 }

pub fn Act.new(rush: Rush, canal: Canal, starts: F64, is_first: Bool) -> Act {
  wait = if rush.course.open_flaps.is_empty() { 0.03 } else { strain_seconds + swing_seconds / 2.0 }
  runs = schedule(rush, canal, starts + wait)
  last_arrival = runs.map(run => run.arrives()).max() else starts
  Act { rush, runs, is_first, starts, ends: last_arrival + max(melt_seconds, swing_seconds) }
}

pub fn Act.flaps_open_at(self) -> F64 { @starts + strain_seconds }

pub fn Act.frame(self, time: F64) -> Frame {
  is_straining = not @rush.course.open_flaps.is_empty() and time < @flaps_open_at()
  Frame {
    down: @rush.course.down,
    pools: @pools(time),
    beads: @runs.flat_map(run => @beads_of(run, time)),
    labels: if is_straining { puddle_labels(@rush.before, @rush.course) } else { [] },
    swings: @swings(time),
  }
}

fn Act.pools(self, time: F64) -> List<Polygon> {
  all = stretches(@rush.course)
  var drops = all.map(stretch => {
    F64(@staying_in(stretch).size) + @runs.sum(run => @share_in(run, stretch, time))
  })

  sink(edit drops, all, @rush.course)
  var pools = List<Polygon>()
  for i, stretch in all { pools.append(@pools_in(stretch, drops[i], time)) }
  pools
}

// The drops don't arrive in the order that the rules moved them, so one may be lying over a cup
// that others have yet to fill. This lets its water down into the cup meanwhile.
fn sink(edit drops: [F64], all: [List<Cell>], course: Course) {
  var openings = List<(Int, Int)>()
  for upper, stretch in all {
    for cell in stretch {
      below = course.ear.beyond(cell, course.down) else continue
      lower = all.find_where(other => other.has(below)) else panic("every cell is in a stretch")
      openings.push((upper, lower))
    }
  }

  // Each round lets the water down by at least one row.
  for _ in 0..grid.width {
    for (upper, lower) in openings {
      room = max(F64(all[lower].size) - drops[lower], 0.0)
      amount = min(drops[upper], room)
      drops[upper] -= amount
      drops[lower] += amount
    }
  }
}

fn Act.staying_in(self, stretch: [Cell]) -> List<Cell> {
  stretch.filter(cell => @rush.before.has(cell) and not @runs.any(run => run.path[0] == cell))
}

fn Act.pools_in(self, stretch: [Cell], drops: F64, time: F64) -> List<Polygon> {
  gravity = toward(@rush.course.down)
  share = drops / F64(stretch.size)
  slumped = if @is_first { ramp(time, @starts, melt_seconds) } else { 1.0 }

  var pools = List<Polygon>()
  if drops * slumped > 0.001 {
    pools.push(filled(stretch, gravity, visible_depth(share * slumped)))
  }

  if slumped < 1.0 {
    for cell in @staying_in(stretch) {
      pools.push(filled([cell], gravity, 1.0 + (visible_depth(share) - 1.0) * slumped))
    }
  }

  pools
}

// How much of a running drop counts toward this stretch's pool.
fn Act.share_in(self, run: Run, stretch: [Cell], time: F64) -> F64 {
  if not @rush.course.is_way_out(end(run.path)) and stretch.has(end(run.path)) {
    return ramp(time, run.arrives() - melt_seconds / 3.0, melt_seconds)
  }

  is_leaving = not @is_first and stretch.has(run.path[0])
  if is_leaving { 1.0 - ramp(time, run.leaves(), melt_seconds) } else { 0.0 }
}

// A running drop is a bead with a tail of smaller ones, which are where it was a moment ago.
fn Act.beads_of(self, run: Run, time: F64) -> List<Bead> {
  is_draining = @rush.course.is_way_out(end(run.path))
  if is_draining and time >= run.arrives() { return [] }

  first_radius = if @is_first { 0.52 } else { 0.0 }
  formed = first_radius + (bead_radius - first_radius) * ramp(time, run.leaves(), 0.1)
  melted = ramp(time, run.arrives(), melt_seconds)
  radius = formed * (1.0 - melted)
  if radius < 0.001 { return [] }

  sink = toward(@rush.course.down) * (0.05 + 0.3 * melted)
  List.filled_by(tail_beads, i => {
    then = time - 0.008 * F64(i)
    place = run.place_at(then - 0.015).part_way_to(run.place_at(then + 0.015), 0.5)
    Bead { place: place + sink, radius: radius * (1.0 - 0.09 * F64(i)) }
  })
}

fn Act.swings(self, time: F64) -> Map<Cell, F64> {
  closing = ramp(time, @ends - swing_seconds, swing_seconds)
  var swings = if @is_first { Map<Cell, F64>() } else { sags(@rush.before, @rush.course) }
  for flap in @rush.course.open_flaps {
    sag = swings.get(flap) else 0.0
    swings[flap] = sag + (1.0 - sag) * ramp(time, @flaps_open_at(), swing_seconds)
  }

  for cell, sag in sags(@rush.after, @rush.course) {
    swing = swings.get(cell) else 0.0
    swings[cell] = swing + (sag - swing) * closing
  }

  swings
}
