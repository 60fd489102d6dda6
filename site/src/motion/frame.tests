import /site/src/rules/game { Tip }
import /site/src/shapes/point { at }
import /site/src/rules/helpers { after, any_sketch, set_up }

test "each puddle has one label, which is in it and counts all of it" {
  (course, water) = set_up("""
    .-o .-.
    |     |
    o-o-o-o9o
    """)
  expect puddle_labels(water, course).map(label => (label.drops, label.place.x))
    == [(5, 1.5), (1, 4.0)]
}

test "a flap sags by the share of its number that's on it" {
  (course, water) = set_up("o-. .\n2   2\n. .-.")
  expect sags(water, course).get(0) == most_sag / 2.0 and sags(water, course).get(2) == 0.0
}

test "a number moves off an arrow, to the next cell or else to a corner" {
  (course, water) = set_up("o->-.")
  expect puddle_labels(water, course) == [Label { place: at(0.0, 0.0), drops: 1 }]

  game = after("o-^", [:right])
  expect puddle_labels(game.water, game.course) == [Label { place: at(1.5, 0.5), drops: 1 }]
}

// Whether the box round a number, with its outline, comes into the circle round an arrow.
fn hides_an_arrow(label: Label, course: Course) -> Bool {
  half_width = label.size * (0.35 * F64("{label.drops}".size) + 0.13)
  course.ear.cells().filter(cell => course.ear.tile(cell) is :ridge(_)).any(ridge => {
    apart = center_of(ridge) - label.place
    across = apart.dot(toward(course.right())).abs() - half_width
    down = apart.dot(toward(course.down)).abs() - label.size * 0.49
    at(max(across, 0.0), max(down, 0.0)).length() < 0.35
  })
}

test "in any ear, no number hides an arrow, and every drop is counted" (
  numbers: [u8; 81],
  tips: [Tip; 4],
) {
  sketch = any_sketch(numbers, 5)
  for marks in [sketch, sketch.replace(".", ">")] {
    var game = after(marks, [])
    for way in tips {
      _ = game.tip(way)
      labels = puddle_labels(game.water, game.course)
      expect not labels.any(label => hides_an_arrow(label, game.course))
      expect labels.sum(label => label.drops) == game.water.inside()
    }
  }
}

test "a number of two digits hides no arrow, even if its whole puddle is on ridges" {
  sketch = """
    o-o-o-o-o->->->->->
                      |
    o-o-o-o-o-^-^-^-^-^
    """
  game = after(sketch, [:right])
  labels = puddle_labels(game.water, game.course)
  expect labels.map(label => label.drops) == [10] and not hides_an_arrow(labels[0], game.course)
}
