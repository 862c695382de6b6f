fn point(x: Str, y: Str) -> Point {
  Point(Fraction.parse(x) else panic("a valid x"), Fraction.parse(y) else panic("a valid y"))
}

test "a point keeps its coordinates" (x: Fraction, y: Fraction) {
  expect Point(x, y).x().compare(x) == 0 and Point(x, y).y().compare(y) == 0
}

test "distances are exact" {
  expect point("0.1", "1/3").squared_distance(point("0.4", "11/15")).exact_root() == "1/2"
  expect point("-1", "2").squared_distance(point("0", "1")).exact_root() == "sqrt(2)"
}

test "a turn is zero only exactly on the line" {
  (a, b) = (point("0.1", "0.3"), point("0.2", "0.6"))
  expect turn(a, b, point("1/3", "1")) == 0
  expect turn(a, b, b) == 0
  expect turn(a, b, point("1/3", "1.00000000000000000000001")) == 1
  expect turn(b, a, point("1/3", "1.00000000000000000000001")) == -1
}
