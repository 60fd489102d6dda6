// What the claims say of a rush's trips. None of this runs.
import ./course { Course, Path, end }
import ./flow { Rush }
import ./grid { Cell, depth }
import ./water { Water, is_moved }

// One drop's path, with the water as that drop found it and left it.
pub data Trip { before: Water, path: Path, after: Water }

// The paths are just what happened: moving a drop along each in turn gives the water afterward.
pub spec fn is_true_record(rush: Rush) -> Bool {
  lead_to(rush.trips, rush.course, rush.before, rush.paths, rush.after)
}

pub spec fn lead_to(
  trips: [Trip],
  course: Course,
  before: Water,
  paths: [Path],
  after: Water,
) -> Bool {
  trips.size == paths.size
    and identical(after, if trips.is_empty() { before } else { trips[trips.size - 1].after })
    and every i, trip in trips {
      identical(trip.path, paths[i])
        and identical(trip.before, if i == 0 { before } else { trips[i - 1].after })
        and is_moved(trip.before, course, trip.path, trip.after)
    }
}

pub spec fn runs_downhill(rush: Rush) -> Bool {
  every path in rush.paths { has_passed(rush.course, path, path[0]) }
}

// The drop has drained, or has ended lower than this cell.
pub spec fn has_passed(course: Course, path: Path, cell: Cell) -> Bool {
  course.is_way_out(end(path)) or depth(end(path), course.down) > depth(cell, course.down)
}
