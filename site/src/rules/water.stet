// Where the drops are. A cell holds one drop or none.
import ./course { Course, Path, end }
import ./ear { Ear }
import ./grid { Cell, Direction, cell_count, way_to_go }
import ./trips { has_passed }

pub type Water { wet: [Bool; cell_count], pub readonly drained: Int, pub readonly total: Int }
  // The drops inside and the drops that have drained always make up the starting amount.
  claim @wet.count(is_wet => is_wet) + @drained == @total
  claim @drained >= 0

pub fn Water.new(ear: Ear) -> Water {
  claim result.total == ear.drop_count() and result.drained == 0

  Water { wet: ear.starts_wet, drained: 0, total: ear.drop_count() }
}

pub fn Water.has(self, cell: Cell) -> Bool { @wet[cell] }
pub fn Water.inside(self) -> Int { @wet.count(is_wet => is_wet) }
pub fn Water.count_in(self, cells: [Cell]) -> Int { cells.count(cell => @has(cell)) }

// Moves one drop along a path. Nothing else can change the water, so every move that's ever made
// has to meet these conditions.
pub fn Water.send(edit self, course: Course, path: Path) {
  proved require course.allows(path)
  proved require @has(path[0]) and (course.is_way_out(end(path)) or not @has(end(path)))
  claim @total == old @total
  claim @drained == old @drained + (if course.is_way_out(end(path)) { 1 } else { 0 })
  claim is_moved(old self, course, path, self)
  claim if has_passed(course, path, path[0]) {
    height(self, course.down) < height(old self, course.down)
  }

  @wet[path[0]] = false
  if course.is_way_out(end(path)) { @drained += 1 } else { @wet[end(path)] = true }
}

// One drop has left the start of the path, and is at its end or has drained. No other has moved.
pub spec fn is_moved(before: Water, course: Course, path: Path, after: Water) -> Bool {
  before.has(path[0]) and every cell: Cell {
    after.has(cell)
      == if cell == end(path) and not course.is_way_out(cell) {
        true
      } else {
        before.has(cell) and cell != path[0]
      }
  }
}

// How high all the drops are, added up. Every rush lowers it, so the water has to come to rest.
pub spec fn height(water: Water, down: Direction) -> Int {
  claim result >= 0

  range_list(0, cell_count).sum(cell => if water.has(cell) { way_to_go(cell, down) } else { 0 })
}
