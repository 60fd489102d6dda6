// Gives a rush's paths their timing. The rules move one drop at a time, but on the screen they all
// run together, in single file.
import /site/src/rules/course { Course, Path, end }
import /site/src/rules/flow { Rush }
import /site/src/rules/grid { Cell }
import /site/src/shapes/canal { Canal }
import /site/src/shapes/point { Point, center_of }

const seconds_a_cell = 0.085
const seconds_between_drops = 0.075

// One drop's journey, which is at `stops[i].place` at `stops[i].time`.
pub data Run { path: Path, stops: List<Stop> }
pub data Stop { place: Point, time: F64 }

pub fn Run.leaves(self) -> F64 { @stops[0].time }
pub fn Run.arrives(self) -> F64 { @stops[@stops.size - 1].time }

pub fn Run.place_at(self, time: F64) -> Point {
  next = @stops.find_where(stop => stop.time > time) else return @stops[@stops.size - 1].place
  if next == 0 { return @stops[0].place }
  (from, to) = (@stops[next - 1], @stops[next])
  from.place.part_way_to(to.place, (time - from.time) / (to.time - from.time))
}

pub fn schedule(rush: Rush, canal: Canal, start: F64) -> List<Run> {
  var traffic = Traffic {}
  var runs = List<Run>()
  for path in rush.paths {
    var stops = traffic.send(rush.course, shown_part(rush.course, path), start)
    if canal.spouts.first_where(spout => spout.cell == end(path)) is some(spout) {
      stops[stops.size - 1].place = canal.mouth(spout)
      stops[stops.size - 1].time += seconds_a_cell / 2.0
    }

    runs.push(Run { path, stops })
  }

  runs
}

// A drop melts into a stretch where it lands, so the last steps along it to a dry cell aren't
// shown.
fn shown_part(course: Course, path: Path) -> [Cell] {
  if course.is_way_out(end(path)) { return path }
  level = grid.depth(end(path), course.down)
  last_above = path.find_last_where(cell => grid.depth(cell, course.down) != level) else 0
  path[..last_above + 2]
}

// When each cell is free of the last drop that passed, and when the last drop came to rest in it.
type Traffic { free_at: Map<Cell, F64> = Map(), filled_at: Map<Cell, F64> = Map() }

fn Traffic.send(edit self, course: Course, cells: [Cell], start: F64) -> List<Stop> {
  var stops = List<Stop>(), time = start
  for i, cell in cells {
    if i > 0 {
      time = max(time + seconds_a_cell, @free_at.get(cell) else start)
    }

    // A drop can't run over a cup until the drops that fill it have got there.
    if course.step(cell, course.down) is some(below) and cells.get(i + 1) != below and i > 0 {
      time = max(time, @filled_at.get(below) else start)
    }

    @free_at[cell] = time + seconds_between_drops
    stops.push(Stop { place: center_of(cell), time })
  }

  for cell in course.stretch(cells[cells.size - 1]) { @filled_at[cell] = time }
  stops
}
