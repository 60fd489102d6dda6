// Turns an ear's grid into a soft, winding canal, and fits that inside the giant's ear.
import /site/src/rules/ear { Ear }
import /site/src/rules/grid { Cell, Direction }
import ./point { Point, at, center_of, rounded, toward }

// Half the thickness of a wall, in cells.
pub const lining = 0.14

// In the head's units: the circle that the canal has to fit in, the ear's rim, and a cell.
const room_radius = 298.0
pub const rim_radius = 335.0
const largest_cell = 104.0

// The lobe hangs below the rim, and a spout that goes down has to get through that too.
pub const lobe_radius = 440.0

pub data Canal {
  outline: Text,   // An SVG path, in cells.
  middle: Point,   // The point, in cells, that goes at the middle of the ear.
  cell_size: F64,  // In the head's units.
  spouts: List<Spout>,
}

// A way out, which runs straight on from its cell to the rim.
pub data Spout { cell: Cell, direction: Direction }

pub fn Canal.new(ear: Ear) -> Canal {
  centers = ear.cells().filter(cell => ear.tile(cell) != :way_out).map(center_of)
  middle = at(halfway(centers.map(center => center.x)), halfway(centers.map(center => center.y)))
  reach = (centers.map(center => (center - middle).length()).max() else 0.0) + 0.42
  Canal.fitted(ear, middle, reach)
}

// `reach` is how many cells there's room for round `middle`.
pub fn Canal.fitted(ear: Ear, middle: Point, reach: F64) -> Canal {
  spouts = spouts_of(ear)
  cell_size = min(room_radius / reach, largest_cell)
  var patches = open_patches(ear)
  for spout in spouts {
    patches.extend(patches_of(spout, middle, lobe_radius / cell_size))
  }

  outline = loops_round(patches).map(corners => rounded(corners)).join("")
  Canal { outline, middle, cell_size, spouts }
}

// Where a spout meets the rim of the ear, in cells.
pub fn Canal.mouth(self, spout: Spout) -> Point {
  outward = toward(spout.direction)
  offset = center_of(spout.cell) - @middle
  aside = offset - outward * offset.dot(outward)
  @middle + aside + outward * ((rim_radius / @cell_size).powi(2) - aside.dot(aside)).sqrt()
}

fn halfway(numbers: [F64]) -> F64 { ((numbers.min() else 0.0) + (numbers.max() else 0.0)) / 2.0 }

// In an unfinished ear, two ways out may share a cell.
fn spouts_of(ear: Ear) -> List<Spout> {
  ear.cells().filter(cell => ear.tile(cell) == :way_out).flat_map(cell => {
    inlets = Direction.all.filter(direction => ear.side(cell, direction) != :wall)
    inlets.map(inward => Spout { cell, direction: grid.opposite(inward) })
  })
}

// The outline is traced on a finer grid, which has a patch for each cell, for each passage between
// two cells, and for each corner between four. As in a sketch, the cells have the even places.
type Patch = (Int, Int)

fn patch_of(cell: Cell, direction: Direction, steps: Int) -> Patch {
  (2 * grid.column(cell) + direction.dx * steps, 2 * grid.row(cell) + direction.dy * steps)
}

fn open_patches(ear: Ear) -> Set<Patch> {
  var patches = Set<Patch>()
  for cell in ear.cells() {
    for direction in Direction.all {
      patches.add(patch_of(cell, direction, if ear.side(cell, direction) == :wall { 0 } else { 1 }))
    }

    patches.add(patch_of(cell, :up, 0))
  }

  for cell in ear.cells() {
    (x, y) = patch_of(cell, :up, 0)
    around = [(x + 1, y), (x, y + 1), (x + 2, y + 1), (x + 1, y + 2)]
    if around.all(patch => patches.has(patch)) { patches.add((x + 1, y + 1)) }
  }

  patches
}

// A spout's patches, until it's this many cells beyond the middle.
fn patches_of(spout: Spout, middle: Point, reach: F64) -> List<Patch> {
  length = reach - (center_of(spout.cell) - middle).dot(toward(spout.direction))
  count = (2.0 * length).ceil().to_int() else panic("an ear's size is finite")
  List.filled_by(count + 1, steps => patch_of(spout.cell, spout.direction, steps))
}

// The polygons that bound these patches. A patch's top left corner has the patch's own numbers.
fn loops_round(patches: Set<Patch>) -> List<List<Point>> {
  var next_corner = Map<Patch, Patch>()
  for patch in patches {
    (x, y) = patch
    if not patches.has((x, y - 1)) { next_corner[(x, y)] = (x + 1, y) }
    if not patches.has((x + 1, y)) { next_corner[(x + 1, y)] = (x + 1, y + 1) }
    if not patches.has((x, y + 1)) { next_corner[(x + 1, y + 1)] = (x, y + 1) }
    if not patches.has((x - 1, y)) { next_corner[(x, y + 1)] = (x, y) }
  }

  var loops = List<List<Point>>()
  for first in next_corner.keys() {
    var corners = List<Point>(), corner = first
    while next_corner.swap_remove(corner) is some(next) {
      corners.push(wobbled(at(boundary(corner.0), boundary(corner.1))))
      corner = next
    }

    if not corners.is_empty() { loops.push(corners) }
  }

  loops
}

// Where a column or a row of patches begins, in cells.
fn boundary(place: Int) -> F64 {
  F64(place) / 2.0 + (if place % 2 == 0 { lining - 0.5 } else { -lining })
}

// Nothing in an ear is quite straight.
fn wobbled(point: Point) -> Point {
  point + at((point.y * 2.3 + point.x).sin(), (point.x * 2.1 - point.y * 0.7).sin()) * 0.035
}
