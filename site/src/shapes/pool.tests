import ./point { polar }

test "water keeps its area at any tilt" {
  gravity = polar(F64(each(0..24)) * 0.27, 1.0)
  expect area(filled([11, 12, 13, 14], gravity, 0.25)).is_near(1.0, 0.03)
}

test "water lies at the low end" {
  expect filled([11, 12, 13], at(1.0, 0.0), 1.0 / 3.0).all(corner => corner.x > 2.49)
  expect filled([11, 12, 13], at(0.0, -1.0), 0.5).all(corner => corner.y < 1.01)
}

test "one drop shows in the longest stretch, and so does room for one more" {
  expect visible_depth(0.0) == 0.0 and visible_depth(1.0).is_near(1.0, 0.0001)
  expect visible_depth(1.0 / 8.0) > lining + 0.08
  expect visible_depth(7.0 / 8.0) < 1.0 - lining - 0.08
}
