test "shared areas match those from a textbook" {
  expect shared_area(1.0, 1.0, 1.0).is_near(2.0 * pi / 3.0 - 3.0.sqrt() / 2.0, 1e-14)
  expect shared_area(1.0, 1.0, 2.0.sqrt()).is_near(pi / 2.0 - 1.0, 1e-14)
  expect shared_area(1.0, 1.0, 0.0) == pi
  expect shared_area(1.0, 3.0, 2.0) == pi and shared_area(3.0, 1.0, 0.5) == pi
  expect shared_area(1.0, 3.0, 4.0) == 0.0
}

test "a speck on a large rim is cut in half" {
  expect (shared_area(1e9, 1.0, 1e9) / pi).is_near(0.5, 1e-6)
}

type Percent = Int where 1 <= it <= 99

test "discs at the ideal distance share the wanted area" (a: u32, b: u32, percent: Percent) {
  (area, other_area) = (F64(a) + 1.0, F64(b) + 1.0)
  (radius, other_radius) = (radius_for(area), radius_for(other_area))
  wanted = min(area, other_area) * F64(percent) / 100.0
  distance = ideal_distance(radius, other_radius, wanted)
  expect (shared_area(radius, other_radius, distance) / wanted).is_near(1.0, 1e-8)
}
