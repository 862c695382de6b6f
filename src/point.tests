import ./notation { point_at, shown }

test "a point keeps its coordinates" (x: Fraction, y: Fraction) {
  expect Point(x, y).x().compare(x) == 0 and Point(x, y).y().compare(y) == 0
}

test "distances are exact" {
  expect point_at("0.1", "1/3").squared_distance(point_at("0.4", "11/15")).exact_root() == "1/2"
  expect point_at("-1", "2").squared_distance(point_at("0", "1")).exact_root() == "sqrt(2)"
}

test "a turn is zero only exactly on the line" {
  (a, b) = (point_at("0.1", "0.3"), point_at("0.2", "0.6"))
  expect turn(a, b, point_at("1/3", "1")) == 0
  expect turn(a, b, b) == 0
  expect turn(a, b, point_at("1/3", "1.00000000000000000000001")) == 1
  expect turn(b, a, point_at("1/3", "1.00000000000000000000001")) == -1
}

test "a point is shifted by whole units, whatever its denominator" {
  expect shown(point_at("1/3", "-2.5").shifted(1, -1)) == "4/3 -7/2"
}
