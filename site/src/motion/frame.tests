import /site/src/rules/helpers { set_up }

test "each puddle has one label, which is in it and counts all of it" {
  (course, water) = set_up("""
    .-o .-.
    |     |
    o-o-o-o9o
    """)
  expect puddle_labels(water, course).map(label => (label.drops, label.place.x))
    == [(5, 1.5), (1, 4.0)]
}

test "a flap sags by the share of its number that's on it" {
  (course, water) = set_up("o-. .\n2   2\n. .-.")
  expect sags(water, course).get(0) == most_sag / 2.0 and sags(water, course).get(2) == 0.0
}
