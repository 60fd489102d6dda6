import ./course { Course }
import ./ear { Ear }
import ./flow { pour }
import ./game { Game, Tip }
import ./grid { Direction }
import ./solver { Chart }
import ./water { Water }

pub fn sketched(sketch: Str) -> Ear {
  Ear.from_sketch(sketch) catch _ { panic("the test's sketch has a mistake") }
}

pub fn set_up(sketch: Str, down: Direction = :down) -> (Course, Water) {
  ear = sketched(sketch)
  (Course(Frozen.of(ear), down), Water(ear))
}

// Each row of cells, with `o` for a drop and a dot for a dry cell. The rows are joined by slashes.
pub fn picture(course: Course, water: Water) -> Text {
  var rows = List<Text>()
  for cell in course.ear.cells() {
    while rows.size <= grid.row(cell) { rows.push("") }
    edit row = rows[grid.row(cell)]
    row = row.pad_end(grid.column(cell))
    row.add(if course.is_way_out(cell) { "E" } else if water.has(cell) { "o" } else { "." })
  }

  rows.join("/")
}

// The picture after one rush.
pub fn poured(sketch: Str, down: Direction = :down) -> Text {
  (course, start) = set_up(sketch, down)
  var water = copy start
  _ = pour(edit water, course)
  picture(course, water)
}

// The game after these tips.
pub fn played(ear: Ear, tips: [Tip]) -> Game {
  var game = Game(ear)
  for way in tips { _ = game.tip(way) }
  game
}

pub fn after(sketch: Str, tips: [Tip]) -> Game { played(sketched(sketch), tips) }

// A tip for each L or R.
pub fn tips_of(letters: Str) -> List<Tip> {
  letters.bytes.map(letter => if letter == 'L' { Tip.left } else { :right })
}

// Tries every sequence of tips, with no memory of where it has been.
pub fn can_win_within(game: Game, tips: Int) -> Bool {
  if game.status() != :playing or tips == 0 { return game.status() == :dry }
  Tip.all.any(way => {
    var next = copy game
    _ = next.tip(way)
    can_win_within(next, tips - 1)
  })
}

pub fn chart_of(ear: Ear) -> Chart { Chart.of(ear) else panic("the test's ear is too tangled") }

pub fn best_tips(start: Game) -> List<Tip>? {
  follow_hints(chart_of(start.course.ear.value), start)
}

// The tips that the hints give from here, or none if the water is stranded or the game is lost.
pub fn follow_hints(chart: Chart, start: Game) -> List<Tip>? {
  var game = copy start, tips = List<Tip>()
  for _ in 0..(try chart.tips_left(start)) {
    way = chart.best_tip(game)
    tips.push(way)
    _ = game.tip(way)
  }

  tips
}

// Any square ear, with its way out on the right. The numbers choose its marks.
// A splash ends a game early, so it has ticklish spots only if they're asked for.
pub fn any_sketch(numbers: [u8], size: Int, is_ticklish: Bool = false) -> Text {
  var sketch = "", used = 0
  for y in 0..2 * size - 1 {
    for x in 0..2 * size - 1 {
      marks = match (x % 2, y % 2) {
        (0, 0) if is_ticklish => "o..*....<>^v.o*."
        (0, 0) => "o..o.o..<>^v.o.."
        (1, 0) => "-- - -2 - -3- 1-"
        (0, 1) => "| || |2 | |3| 1|"
        else => " "
      }

      pick = (Int(numbers[used % numbers.size]) + used * used / 7) % marks.size
      sketch.add(marks[pick..pick + 1])
      used += 1
    }

    sketch.add(if y == 2 { "-E\n" } else { "\n" })
  }

  sketch
}
