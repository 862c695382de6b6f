import ./notation { point_at, shown }

fn quad(corners: [(Int, Int); 4]) -> Quad {
  [a, b, c, d] = corners
  [Point.whole(a.0, a.1), Point.whole(b.0, b.1), Point.whole(c.0, c.1), Point.whole(d.0, d.1)]
}

fn square() -> Quad { quad([(0, 0), (10, 0), (10, 10), (0, 10)]) }

// The square as a camera sees it. Its sides meet at (50, 100), so the horizon is y = 100.
fn trapezoid() -> Quad { quad([(0, 0), (100, 0), (75, 50), (25, 50)]) }

test "the diagonals cross at the square's center" {
  center = point_at("50", "100/3")
  expect shown(solve(trapezoid(), square()).apply(center)) == "5 5"
}

test "nothing on or beyond the horizon is mapped" {
  mapping = solve(trapezoid(), square())
  expect shown(mapping.apply(Point.whole(50, 99))) == "5 990"
  expect mapping.apply(Point.whole(each(-900, 50, 900), each(100, 101, 9000))) is none
}

test "three points on a line are refused, wherever they come" {
  corner = each(0..4)
  var bad = quad([(0, 0), (1, 2), (2, 4), (3, 6)])
  bad[corner] = Point.whole(9, 1)
  expect solve(bad, square()) fails :clicks_in_line(apart) and apart == corner
  expect solve(square(), bad) fails :places_in_line(apart) and apart == corner
}

test "a point that's given twice is refused" {
  expect solve(quad([(0, 0), (9, 0), (9, 0), (0, 9)]), square()) fails :clicks_in_line(_)
}

test "swapped corners and a dented square are refused" {
  expect solve(quad([(0, 0), (9, 0), (0, 9), (9, 9)]), square()) fails :folded
  expect solve(quad([(0, 0), (9, 0), (2, 2), (0, 9)]), square()) fails :folded
}

test "a mirrored view and references in a dented shape are fine" {
  mirrored = solve(quad([(0, 0), (-20, 0), (-20, 20), (0, 20)]), square())
  expect shown(mirrored.apply(Point.whole(-3, 4))) == "3/2 2"
  dented = quad([(0, 0), (9, 0), (2, 2), (0, 9)])
  expect shown(solve(dented, dented).apply(Point.whole(7, 8))) == "7 8"
}

test "the four points land on their places" (clicks: Quad, places: Quad) {
  mapping = solve(clicks, places) catch _ { return }
  for corner in 0..4 {
    expect shown(mapping.apply(clicks[corner])) == shown(places[corner])
  }
}

test "the inverse takes a place back to its pixel" (clicks: Quad, places: Quad, pixel: Point) {
  mapping = solve(clicks, places) catch _ { return }
  place = mapping.apply(pixel) else return
  expect shown(mapping.inverse().apply(place)) == shown(pixel)
}

test "a place behind the camera has no pixel" {
  back = solve(trapezoid(), square()).inverse()
  expect shown(back.apply(Point.whole(0, -9))) == "-450 -900"
  expect back.apply(Point.whole(0, each(-10, -11))) is none
}
