// How water runs. The drops go one at a time, the lowest first, so each one finds the water below
// it already at rest.
import ./course { Course, Path, end }
import ./grid { Cell, Direction, cell_count, depth, opposite }
import ./legs {
  descends, flies_past, lands_at, shorter, way_over_edge, way_to_nearest_dry, way_under,
}
import ./trips { Trip, has_passed, is_true_record, lead_to, runs_downhill }
import ./ridge { Split, arrow_at }
import ./room { both_sides_have_room, is_part_dry }
import ./sliding { has_slid, slides }
import ./splitting { counts_trips, counts_path, is_sent, join_legs, obeys_ridges, splits_evenly }
import ./water { Water, height }

// One rush of water: the path of each drop that moved, in order, and the water before and after.
pub data Rush {
  course: Course,
  before: Water,
  paths: List<Path>,
  after: Water,
  trips: ProofOnly<List<Trip>>,  // Claims about a path need the water as its drop found it.
}

// While the head turns, each stretch stands on end, and its water slides to the bottom of it.
pub fn slosh(edit water: Water, course: Course) {
  proved require course.open_flaps.is_empty()
  claim water.total == old water.total
  claim has_slid(old water, course, water)

  for start in lowest_first(water, course) {
    line = course.line(start, course.down)
    length = (line[1..].find_where(cell => water.has(cell)) else line.size - 1) + 1
    if length > 1 and water.has(start) {
      spec found = water
      path: Path = copy line[..length]
      water.send(course, path)
      proof slides(found, course, path, water)
    }
  }
}

// Pours until the water is still, and at least once. A flap is only tried by water that has come to
// rest, and it springs shut again after one rush.
pub fn settle(edit water: Water, course: Course) -> List<Rush> {
  proved require course.open_flaps.is_empty()
  claim water.total == old water.total
  claim result.size > 0 and every rush in result { is_fair(rush, course) }
  claim identical(result[0].before, old water) and follow_on(result, water)

  var rushes: List<Rush> = [pour(edit water, course)]
  loop {
    decreases height(water, course.down)

    var rush = pour(edit water, course)
    if rush.paths.is_empty() {
      pressed = course.pressed_by(water)
      if not pressed.open_flaps.is_empty() { rush = pour(edit water, pressed) }
    }

    if rush.paths.is_empty() { return rushes }
    rushes.push(rush)
  }
}

// Each rush starts from the water that the one before it left, and the last leaves `water`.
pub spec fn follow_on(rushes: [Rush], water: Water) -> Bool {
  (every i in 1..rushes.size { identical(rushes[i].before, rushes[i - 1].after) })
    and rushes.size > 0
    and identical(rushes[rushes.size - 1].after, water)
}

// No drop goes through anything solid, and every flap that's open had a large enough puddle on it
// as the rush began. The water runs downhill, and the ridges share it out evenly.
pub spec fn is_fair(rush: Rush, shut: Course) -> Bool {
  rush.course.ear == shut.ear
    and rush.course.down == shut.down
    and (every path in rush.paths { rush.course.allows(path) })
    and (every flap in rush.course.open_flaps { shut.gives_way(flap, rush.before) })
    and is_true_record(rush)
    and runs_downhill(rush)
    and splits_evenly(rush)
}

// Makes one rush, in which every drop runs as far as it can.
pub fn pour(edit water: Water, course: Course) -> Rush {
  claim water.total == old water.total
  claim identical(result.course, course) and identical(result.before, old water)
  claim identical(result.after, water)
  claim if result.paths.is_empty() { identical(water, old water) }
  claim height(water, course.down) <= height(old water, course.down) - result.paths.size
  claim every path in result.paths { course.allows(path) }
  claim is_true_record(result) and splits_evenly(result) and runs_downhill(result)

  before = copy water
  var trips: ProofOnly<List<Trip>> = proof_only([])
  var paths = List<Path>()
  var splits = Map<Cell, Split>()
  for start in lowest_first(water, course) {
    invariant lead_to(trips, course, before, paths, water)
    invariant counts_trips(splits, course, trips)
    invariant height(water, course.down) <= height(before, course.down) - paths.size

    if not water.has(start) { continue }
    path = trace(water, course, start, edit splits)
    if end(path) != start {
      spec found = water
      water.send(course, path)
      trips = proof_only(trips + [Trip { before: found, path, after: water }])
      paths.push(path)
    }
  }

  Rush { course, before, paths, after: water, trips }
}

fn lowest_first(water: Water, course: Course) -> List<Cell> {
  var cells = List<Cell>()
  for cell in 0..cell_count {
    if water.has(cell) { cells.push(cell) }
  }

  cells.sort_by(cell => (-depth(cell, course.down), depth(cell, course.right())))
  cells
}

// The path of one drop, to the cell where it comes to rest or the way out.
fn trace(water: Water, course: Course, start: Cell, edit splits: Map<Cell, Split>) -> Path {
  claim course.allows(result) and result[0] == start
  claim end(result) == start or course.is_way_out(end(result)) or not water.has(end(result))
  claim result.size == 1 or (has_passed(course, result, start) and end(result) != start)
  claim counts_path(old splits, splits, water, course, result)
  claim obeys_ridges(water, course, result, result.size)

  var path: Path = [start]
  while not course.is_way_out(end(path)) {
    decreases if course.is_way_out(end(path)) { 0 } else { grid.way_to_go(end(path), course.down) }

    // A drop that has moved at all has drained, or is lower than it began.
    invariant path.size == 1 or (has_passed(course, path, start) and end(path) != start)
    invariant path.size == 1 or not course.is_way_out(start)
    invariant course.is_way_out(end(path)) or lands_at(water, course, path, path.size - 1)
    invariant every cell: Cell {
      every way: Direction {
        if is_sent(water, course, path, cell, way) { has_passed(course, path, cell) }
      }
    }

    invariant counts_path(old splits, splits, water, course, path)
    invariant obeys_ridges(water, course, path, path.size - 1)

    spec so_far = path
    over = way_down(water, course, end(path), edit splits)
    leg = over else way_under(water, course, end(path)) else break
    path.extend(leg[1..])

    // Each leg ends lower than it began, so no ridge counts the same drop twice.
    prove end(path) == end(leg)
    proof join_legs(water, course, so_far, leg, path)
  }

  // It has stopped where no ridge could send it on.
  prove course.is_way_out(end(path)) or not both_sides_have_room(water, course, end(path))
  if end(path) == start or course.is_way_out(end(path)) { return path }
  prove is_part_dry(water, course, end(path))
  leg = way_to_nearest_dry(water, course, end(path))
    else panic("a drop entered a stretch that was full")
  spec landed = path
  path.extend(leg[1..])
  proof join_legs(water, course, landed, leg, path)

  // No ridge has a say in that last leg.
  prove every cell: Cell {
    every way: Direction { not is_sent(water, course, leg, cell, way) }
  }

  path
}

// A drop falls if it can, and otherwise runs to an edge and falls there. With an edge on each side,
// a ridge divides the water, and without a ridge it takes the nearer one.
fn way_down(water: Water, course: Course, cell: Cell, edit splits: Map<Cell, Split>) -> Path? {
  proved require not course.is_way_out(cell)
  claim if result is some(leg) { course.allows(leg) and leg[0] == cell }
  claim if result is some(leg) {
    flies_past(water, course, leg) and (course.is_way_out(end(leg)) or descends(water, course, leg))
  }

  claim if result is some(leg) {
    counts_path(old splits, splits, water, course, leg) and obeys_ridges(water, course, leg, 1)
  } else {
    identical(splits, old splits) and not both_sides_have_room(water, course, cell)
  }

  // On a ridge that has room on both sides, each drop is counted on the side that it goes to.
  claim if arrow_at(course, cell) is some(arrow) and both_sides_have_room(water, course, cell) {
    was = (old splits).get(cell) else Split()
    now = splits.get(cell) else Split()
    if was.along == was.against {
      result == way_over_edge(water, course, cell, arrow) and now.along == was.along + 1
    } else {
      result == way_over_edge(water, course, cell, opposite(arrow))
        and now.against == was.against + 1
    }
  }

  to_left = way_over_edge(water, course, cell, course.left())
  to_right = way_over_edge(water, course, cell, course.right())
  left = to_left else return to_right
  right = to_right else return left

  if arrow_at(course, cell) is some(arrow) {
    way = splits.get_or_insert(cell, Split()).send(arrow)
    return if way == course.left() { left } else { right }
  }

  match (crosses_ridge(course, left), crosses_ridge(course, right)) {
    (true, false) => right
    (false, true) => left
    else => shorter(left, right)
  }
}

// A leg's last cell is past the edge, so a ridge there isn't crossed.
fn crosses_ridge(course: Course, leg: Path) -> Bool {
  leg[..leg.size - 1].any(cell => arrow_at(course, cell) is not none)
}
