// The ridge's rule for a whole rush, and what its proof needs. None of this runs.
import ./course { Course, Path, end }
import ./flow { Rush }
import ./grid { Cell, Direction, neighbor, opposite }
import ./legs { flies_past, lands_at }
import ./trips { Trip }
import ./ridge { Split, is_on_the_floor }
import ./room { both_sides_have_room }
import ./water { Water }

// Each ridge sends on every drop that lands on it while both sides have room. It sends as many each
// way, or one more along its arrow. This reads the paths, and not the count that the code keeps.
pub spec fn splits_evenly(rush: Rush) -> Bool {
  (every trip in rush.trips {
    obeys_ridges(trip.before, rush.course, trip.path, trip.path.size)
  })
    and every ridge: Cell {
      every arrow: Direction {
        along = number_sent(rush.trips, rush.course, ridge, arrow)
        against = number_sent(rush.trips, rush.course, ridge, opposite(arrow))
        if is_on_the_floor(rush.course, ridge, arrow) { along == against or along == against + 1 }
      }
    }
}

// In its first `length` cells, the drop is sent left or right by each working ridge that it lands
// on.
pub spec fn obeys_ridges(water: Water, course: Course, path: Path, length: Int) -> Bool {
  every i, cell in path {
    every arrow: Direction {
      if i < length
          and is_on_the_floor(course, cell, arrow)
          and lands_at(water, course, path, i)
          and both_sides_have_room(water, course, cell) {
        is_sent(water, course, path, cell, arrow)
          or is_sent(water, course, path, cell, opposite(arrow))
      }
    }
  }
}

spec fn number_sent(trips: [Trip], course: Course, ridge: Cell, way: Direction) -> Int {
  trips.count(trip => is_sent(trip.before, course, trip.path, ridge, way))
}

// The drop lands on this cell while there's room on both sides, and sets off this way.
pub spec fn is_sent(water: Water, course: Course, path: Path, cell: Cell, way: Direction) -> Bool {
  both_sides_have_room(water, course, cell) and any i in 0..path.size - 1 {
    path[i] == cell and lands_at(water, course, path, i) and neighbor(cell, way) == path[i + 1]
  }
}

// The code's count for each ridge is the drops that it has sent each way in these trips.
pub spec fn counts_trips(splits: Map<Cell, Split>, course: Course, trips: [Trip]) -> Bool {
  every ridge: Cell {
    every arrow: Direction {
      split = splits.get(ridge) else Split()
      if is_on_the_floor(course, ridge, arrow) {
        split.along == number_sent(trips, course, ridge, arrow)
          and split.against == number_sent(trips, course, ridge, opposite(arrow))
      }
    }
  }
}

// The counts have gone up at just the ridges that sent this drop, each on the side that it took.
pub spec fn counts_path(
  before: Map<Cell, Split>,
  after: Map<Cell, Split>,
  water: Water,
  course: Course,
  path: Path,
) -> Bool {
  every ridge: Cell {
    every arrow: Direction {
      was = before.get(ridge) else Split()
      now = after.get(ridge) else Split()
      if is_on_the_floor(course, ridge, arrow) {
        now.along == was.along + Int(is_sent(water, course, path, ridge, arrow))
          and now.against == was.against + Int(is_sent(water, course, path, ridge, opposite(arrow)))
      }
    }
  }
}

// A leg that's added to a path can only be sent from the cell where the two meet.
pub proof fn join_legs(water: Water, course: Course, path: Path, leg: Path, whole: Path) {
  require whole == path + leg[1..] and leg[0] == end(path)
  require lands_at(water, course, path, path.size - 1) and flies_past(water, course, leg)
  claim every cell: Cell {
    every way: Direction {
      is_sent(water, course, whole, cell, way)
        == (is_sent(water, course, path, cell, way) or is_sent(water, course, leg, cell, way))
    }
  }

  claim every cell: Cell {
    every way: Direction {
      if is_sent(water, course, leg, cell, way) { cell == leg[0] }
    }
  }

  claim if obeys_ridges(water, course, path, path.size - 1)
      and obeys_ridges(water, course, leg, 1) {
    obeys_ridges(water, course, whole, whole.size - 1)
  }
}
