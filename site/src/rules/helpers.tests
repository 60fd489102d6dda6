import ./course { Course }
import ./ear { Ear }
import ./flow { pour }
import ./grid { Direction }
import ./water { Water }

pub fn set_up(sketch: Str, down: Direction = :down) -> (Course, Water) {
  ear = Ear.from_sketch(sketch) catch _ { panic("the test's sketch has a mistake") }
  (Course(Frozen.of(ear), down), Water(ear))
}

// Each row of cells, with `o` for a drop and a dot for a dry cell. The rows are joined by slashes.
pub fn picture(course: Course, water: Water) -> Text {
  var rows = List<Text>()
  for cell in course.ear.cells() {
    while rows.size <= grid.row(cell) { rows.push("") }
    edit row = rows[grid.row(cell)]
    row = row.pad_end(grid.column(cell))
    row.add(if course.is_way_out(cell) { "E" } else if water.has(cell) { "o" } else { "." })
  }

  rows.join("/")
}

// The picture after one pour.
pub fn poured(sketch: Str, down: Direction = :down) -> Text {
  (course, start) = set_up(sketch, down)
  var water = copy start
  _ = pour(edit water, course)
  picture(course, water)
}
