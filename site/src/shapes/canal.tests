import /site/src/levels { levels }
import /site/src/rules/helpers { sketched }

fn canal_of(sketch: Str) -> Canal { Canal(sketched(sketch)) }

fn loop_count(sketch: Str) -> Int { canal_of(sketch).outline.bytes.count(byte => byte == 'M') }

test "a ring of canal has an island in it, and a room doesn't" {
  expect loop_count(".-.-.\n|   |\n.-.-.") == 2
  expect loop_count(".-.\n| |\n.-.") == 1
}

test "the way out doesn't pull the canal off center, and its spout ends on the rim" {
  canal = canal_of(".-.-.-E\n|\n.-.-.")
  expect canal.middle == at(1.0, 0.5)
  expect canal.spouts == [Spout { cell: 3, direction: :right }]
  mouth = canal.mouth(canal.spouts[0])
  expect mouth.y == 0.0 and mouth.x > 1.0
  expect ((mouth - canal.middle).length() * canal.cell_size).is_near(rim_radius, 0.001)
}

test "the first six ears, which are four cells square, are centered and have the largest cells" {
  canal = Canal(levels[each(0..6)].ear())
  expect canal.middle == at(1.5, 1.5) and canal.cell_size == 104.0
}

test "in every level, a spout has a clear run to the rim" {
  ear = levels[each(0..levels.size)].ear()
  for spout in Canal(ear).spouts {
    var cell = spout.cell
    while grid.neighbor(cell, spout.direction) is some(next) {
      expect ear.tile(next) == :flesh
      cell = next
    }
  }
}

// How far the outline gets from the middle of the ear in this direction, in the head's units.
fn reach_of(canal: Canal, direction: Direction) -> F64 {
  pairs = canal.outline.replace("M", "").replace("Z", "").split('Q').list()
  distances = pairs.map(pair => {
    numbers = pair.words().list().filter_map(word => word.to_float())
    (at(numbers[0], numbers[1]) - canal.middle).dot(toward(direction))
  })

  (distances.max() else 0.0) * canal.cell_size
}

test "a spout gets out of the ear from its far side, and through the lobe" {
  expect reach_of(canal_of(".-.-.-.-.-.-.\n|\n.-E"), :right) > lobe_radius
  expect reach_of(canal_of(".\n|\nE"), :down) > lobe_radius
}
