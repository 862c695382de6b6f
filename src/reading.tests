import ./notation { number, point_at }
import ./point { Point }

fn place(x: Str, y: Str) -> Reading { Reading(:point(point_at(x, y))) }

fn root_of(square: Str) -> Reading { Reading(:root_of(number(square))) }

const a_little = "00000000000000000000000000000001"

test "a distance that's a short decimal is exact" {
  expect place("1", "-2").distance(place("1.3", "-2.4")).exact() == "1/2"
  expect root_of("9").distance(root_of("6.25")).exact() == "1/2"
}

test "equal values are no distance apart, however they're written" {
  expect place("1/3", "2/7").distance(place("2/6", "6/21")).is_zero()
  expect root_of("2").distance(root_of("6/3")).is_zero()
}

test "a difference beyond the last fine place is still rounded up" {
  expect place("0", "0").distance(place("0.3", "0.4{a_little}")).decimal_rounded_up(3) == "0.501"
  expect root_of("4").distance(root_of("9.{a_little}")).decimal_rounded_up(3) == "1.001"
  expect root_of("2").distance(root_of("2.{a_little}")).decimal_rounded_up(3) == "0.001"
}

fn excess(distance: Fraction, true_square: Fraction) -> Int? {
  distance.scaled(fine_places, :floor).sub(true_square.scaled_root(fine_places)).to_int()
}

test "a distance is too large by only a few of the last fine place" (a: Point, b: Point) {
  distance = Reading(:point(a)).distance(Reading(:point(b)))
  expect excess(distance, a.squared_distance(b)) is some(0..=4)
}

test "and so is the difference of two lengths" (a: (u32, u16), b: (u32, u16)) {
  (p, q) = (number("{a.0}/{Int(a.1) + 1}"), number("{b.0}/{Int(b.1) + 1}"))
  distance = Reading(:root_of(p.times(p))).distance(Reading(:root_of(q.times(q))))
  expect excess(distance, Point(p, p).squared_distance(Point(q, p))) is some(0..=2)
}
