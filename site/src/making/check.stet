// Whether a drawing is fit to play.
import /site/src/rules/course { Course }
import /site/src/rules/ear { Ear }
import /site/src/rules/flow { pour }
import /site/src/rules/game { Game }
import /site/src/rules/grid { Cell, Direction, clockwise, counterclockwise, neighbor }
import /site/src/rules/puddle { is_awash }
import /site/src/rules/ridge { arrow_at }
import /site/src/rules/room { ridge_has_room_when_dry, side_has_room_when_dry }
import /site/src/rules/solver { Chart }
import ./drawing { Drawing }

pub const most_drops = 20

// These are in the order that they're looked for.
pub type Fault =
  | no_drops
  | too_many_drops(count: Int)
  | no_way_out
  | way_out_meets_canal(at: Cell)
  | ways_out_meet(at: Cell)
  | ridge_has_no_wall(at: Cell)
  | ridge_has_no_fall(at: Cell)
  | not_at_rest(at: Cell)
  | pours_through_flap(under: Cell)
  | lies_on_spot(at: Cell)
  | too_tangled
  | cannot_be_dried

// A drawing that has passed. Only `check` makes one, and the page can play no other drawing.
pub type Puzzle { pub readonly drawing: Drawing, pub readonly chart: Chart, pub readonly par: Int }
  // rules/par.stet proves that a chart's par is the fewest tips that dry its ear.
  claim @chart.ear.value == @drawing.ear() and @chart.par() == @par
  claim plain_fault(@drawing) is none
  // ridges.stet proves that only full cups can then stop a ridge.
  claim every cell: Cell { ridge_has_room_when_dry(@chart.ear, cell) }

pub type Verdict = passes(Frozen<Puzzle>) | has(Fault)

// This may take seconds, so keep it off the page's thread.
pub fn check(drawing: Drawing) -> Verdict {
  claim if result is :passes(puzzle) { puzzle.drawing == drawing }

  if plain_fault(drawing) is some(fault) { return :has(fault) }
  chart = Chart.of(drawing.ear()) else return :has(:too_tangled)
  par = chart.par() else return :has(:cannot_be_dried)
  :passes(Frozen.of(Puzzle { drawing, chart, par }))
}

// The first fault that can be seen without tipping him.
pub fn plain_fault(drawing: Drawing) -> Fault? {
  claim if result is none {
    every cell: Cell { ridge_has_room_when_dry(Frozen.of(drawing.ear()), cell) }
  }

  ear = drawing.ear()
  if ear.drop_count() == 0 { return :no_drops }
  if ear.drop_count() > most_drops { return :too_many_drops(ear.drop_count()) }
  if drawing.ways_out().is_empty() { return :no_way_out }
  if blocked_way_out(drawing) is some(fault) { return fault }
  if ear.cells().first_where(cell => ridge_has_no_wall(ear, cell)) is some(cell) {
    return :ridge_has_no_wall(cell)
  }

  start = Game(ear)
  if ear.cells().first_where(cell => ridge_has_no_fall(start.course.ear, cell)) is some(cell) {
    return :ridge_has_no_fall(cell)
  }

  unsettled_water(start)
}

fn blocked_way_out(drawing: Drawing) -> Fault? {
  var crossed = Set<Cell>()
  for (square, direction) in drawing.ways_out() {
    var cell: Cell = square
    while neighbor(cell, direction) is some(next) {
      if drawing.fill(next) != :flesh { return :way_out_meets_canal(next) }
      if not crossed.add(next) { return :ways_out_meet(next) }
      cell = next
    }
  }

  none
}

fn ridge_has_no_wall(ear: Ear, cell: Cell) -> Bool {
  :ridge(arrow) = ear.tile(cell) else return false
  [clockwise(arrow), counterclockwise(arrow)].all(floor => ear.side(cell, floor) != :wall)
}

// With some wall that it stands on as the floor, water would have nowhere to go on one side.
fn ridge_has_no_fall(ear: Frozen<Ear>, cell: Cell) -> Bool {
  claim result == not ridge_has_room_when_dry(ear, cell)

  Direction.all.any(down => {
    course = Course(ear, down)
    arrow_at(course, cell) is not none
      and not (can_fall(course, cell, course.left()) and can_fall(course, cell, course.right()))
  })
}

// A fall is what gives a side room in a dry ear. A flap isn't one, since it's shut when the water
// first lands.
fn can_fall(course: Course, cell: Cell, way: Direction) -> Bool {
  proved require course.is_level(way)
  claim result == side_has_room_when_dry(course, cell, way)

  course.line(cell, way)
    .any(edge => course.is_way_out(edge) or course.ear.side(edge, course.down) == :open)
}

fn unsettled_water(start: Game) -> Fault? {
  var water = copy start.water
  if pour(edit water, start.course).paths.first() is some(path) { return :not_at_rest(path[0]) }

  pressed = start.course.pressed_by(water)
  if pour(edit water, pressed).paths.first() is some(path) {
    return :pours_through_flap(first_flap(pressed, path))
  }

  ear = start.course.ear
  spots = ear.cells().filter(cell => ear.tile(cell) == :spot)
  :lies_on_spot(try spots.first_where(spot => is_awash(water, start.course, spot)))
}

// The cell from which this path first drops through a flap.
fn first_flap(course: Course, path: [Cell]) -> Cell {
  for i in 1..path.size {
    if course.open_flaps.has(path[i - 1]) and neighbor(path[i - 1], course.down) == path[i] {
      return path[i - 1]
    }
  }

  panic("still water moved without going through a flap")
}
