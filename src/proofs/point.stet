part of point

// A distance depends on where the points are, and not on which vectors stand for them.
pub proof fn same_places_are_as_far_apart(a: Point, b: Point, p: Point, q: Point) {
  require a.is_at(p), b.is_at(q)

  claim a.separation(b).equals(p.separation(q))

  equals_subtract(a.y_value(), b.y_value(), p.y_value(), q.y_value())
  (dx, dy) = (a.x_value().minus(b.x_value()), a.y_value().minus(b.y_value()))
  (ex, ey) = (p.x_value().minus(q.x_value()), p.y_value().minus(q.y_value()))
  equal_sides(dx.above, dy.above, dx.below, ex.above, ey.above, ex.below)
}

pub proof fn equals_subtract(a: Rational, b: Rational, p: Rational, q: Rational) {
  require a.equals(p), b.equals(q)

  claim a.minus(b).equals(p.minus(q))
}

pub proof fn equal_sides(x: Int, y: Int, w: Int, p: Int, q: Int, r: Int) {
  require x * r == p * w, y * r == q * w

  claim (x * x + y * y) * (r * r) == (p * p + q * q) * (w * w)
}

proof fn squares_add(a: Rational, b: Rational) {
  require a.below == b.below

  claim Rational { above: a.above * a.above + b.above * b.above, below: a.below * a.below }.equals(
    a.squared().plus(b.squared())
  )
}

proof fn squares_keep_order(a: Int, b: Int) {
  require a >= 0, b >= 0

  claim (a <= b) == (a * a <= b * b)
}
