part of reading

spec fn fine_scale() -> Int {
  opaque

  claim result > 0

  power(10, fine_places)
}

spec fn Bounds.has(self, number: Rational, scale: Int) -> Bool {
  @low.value() * number.below <= number.above * scale <= @high.value() * number.below
}

spec fn Bounds.has_root(self, square: Rational, scale: Int) -> Bool {
  opaque
  (low, high) = (@low.value(), @high.value())
  0 <= low <= high
    and low * low * square.below <= square.above * (scale * scale) <= high * high * square.below
}

spec fn Bounds.is_root_of(self, square: Bounds) -> Bool {
  (low, high) = (@low.value(), @high.value())
  0 <= low <= high and low * low <= square.low.value() and square.high.value() <= high * high
}

spec fn Bounds.widest_gap(self, other: Bounds) -> Int {
  max(other.high.value() - @low.value(), @high.value() - other.low.value())
}

proof fn root_is_bounded(of_square: Bounds, of_root: Bounds, square: Rational, scale: Int) {
  require square.below > 0, of_square.has(square, scale * scale), of_root.is_root_of(of_square)

  claim of_root.has_root(square, scale)
}

proof fn difference_is_bounded(
  a: Rational,
  b: Rational,
  high: Int,
  low: Int,
  most: Int,
  scale: Int,
) {
  require a.below > 0, b.below > 0, high - low <= most
  require a.above * scale <= high * a.below, low * b.below <= b.above * scale

  claim a.minus(b).above * scale <= most * a.minus(b).below
}

proof fn square_grows(a: Int, most: Int) {
  require most >= 0

  claim (-most <= a <= most) == (a * a <= most * most)
}

// This hides a product whose degree would be too high for the prover.
spec fn product_of_squares(a: Int, b: Int) -> Int {
  opaque
  a * a * b * b
}

proof fn squares_multiply(a: Int, b: Int, p: Int, q: Int, r: Int, allowed: Rational) {
  require a * a == p * q * allowed.below, b * b == allowed.above * r

  claim 4 * allowed.above * allowed.below * (p * q * r) == product_of_squares(2 * a, b)
}

proof fn squaring_twice(from: Int, to: Int, limit: Int, excess: Int) {
  require from >= 0, to >= 0, limit >= 0, excess == to * to - from * from - limit * limit

  claim (to <= from + limit)
    == (excess <= 0 or excess * excess <= product_of_squares(2 * from, limit))

  square_grows(excess, 2 * from * limit)
}

proof fn gap_is_bounded(a: Rational, b: Rational, of_a: Bounds, of_b: Bounds, scale: Int) {
  spec gap = a.minus(b)
  spec most = of_a.widest_gap(of_b)

  require a.below > 0, b.below > 0, of_a.has(a, scale), of_b.has(b, scale)

  claim (gap.above * scale) * (gap.above * scale) <= (most * gap.below) * (most * gap.below)

  difference_is_bounded(a, b, of_a.high.value(), of_b.low.value(), most, scale)
  difference_is_bounded(b, a, of_b.high.value(), of_a.low.value(), most, scale)
  square_grows(gap.above * scale, most * gap.below)
}

proof fn diagonal_is_bounded(x: Int, y: Int, below: Int, dx: Int, dy: Int, limit: Rational) {
  require (x * limit.below) * (x * limit.below) <= (dx * below) * (dx * below)
  require (y * limit.below) * (y * limit.below) <= (dy * below) * (dy * below)
  require dx * dx + dy * dy <= limit.above * limit.above

  claim Rational { above: x * x + y * y, below: below * below }.is_at_most(limit.squared())
}

proof fn gain_is_bounded(
  from: Rational,
  to: Rational,
  of_from: Bounds,
  of_to: Bounds,
  limit: Rational,
) {
  require from.below > 0, to.below > 0, limit.above >= 0
  require of_from.has_root(from, limit.below), of_to.has_root(to, limit.below)
  require of_to.high.value() <= of_from.low.value() + limit.above

  claim root_gains_at_most(from, to, limit)

  (low, high, count) = (of_from.low.value(), of_to.high.value(), limit.above)
  (gain, allowed) = (to.minus(from), limit.squared())
  difference_is_bounded(
    to,
    from,
    high * high,
    low * low,
    2 * low * count + count * count,
    allowed.below,
  )
  (excess, most) = (gain.minus(allowed).above, 2 * low * count * gain.below)
  product_grows(excess, excess, most, most)
  mul_monotonic(
    low * low * from.below,
    from.above * allowed.below,
    allowed.above * (to.below * gain.below),
  )
  prove most * most <= 4 * allowed.above * allowed.below * (from.above * to.below * gain.below)
}

proof fn readings_are_within(a: Reading, b: Reading, dx: Int, dy: Int, count: Int) {
  spec limit = Rational { above: count, below: fine_scale() }

  require dx == a.x.widest_gap(b.x), dy == a.y.widest_gap(b.y)
  require count >= 0, dx * dx + dy * dy <= count * count

  claim if are_alike(a.value, b.value) { is_within(a.value, b.value, limit) }

  if a.value is :point(p) and b.value is :point(q) {
    gap_is_bounded(p.x_value(), q.x_value(), a.x, b.x, fine_scale())
    gap_is_bounded(p.y_value(), q.y_value(), a.y, b.y, fine_scale())
    (x, y) = (p.x_value().minus(q.x_value()), p.y_value().minus(q.y_value()))
    diagonal_is_bounded(x.above, y.above, x.below, dx, dy, limit)
  }

  if a.value is :root_of(p) and b.value is :root_of(q) {
    square_grows(dx, count)
    gain_is_bounded(p.value(), q.value(), a.x, b.x, limit)
    gain_is_bounded(q.value(), p.value(), b.x, a.x, limit)
  }

  if a.value is :sum(p) and b.value is :sum(q) {
    square_grows(dx, count)
    sum_gain_is_bounded(p.value(), q.value(), a.x.low.value(), b.x.high.value(), limit)
    sum_gain_is_bounded(q.value(), p.value(), b.x.low.value(), a.x.high.value(), limit)
  }
}

pub proof fn equal_values_are_within(a: Value, b: Value, scale: Int) {
  require a.equals(b), scale > 0

  claim is_within(a, b, Rational { above: 0, below: scale })

  if a is :sum(p) and b is :sum(q) { same_terms_gain_nothing(p.value(), q.value(), scale) }
}

proof fn excess_shrinks(gain: Rational, weight: Int, small: Rational, large: Rational) {
  spec before = gain.minus(small).above
  spec after = gain.minus(large).above

  require gain.below > 0, weight >= 0, small.below > 0, large.below > 0, small.is_at_most(large)
  require before <= 0 or before * before <= 4 * small.above * small.below * weight

  claim after <= 0 or after * after <= 4 * large.above * large.below * weight

  (m, n) = (small.below, large.below)
  prove after * m <= before * n
  if after > 0 {
    mul_monotonic(before * before, 4 * small.above * m * weight, n * n)
  }
}

proof fn larger_gain_is_allowed(from: Rational, to: Rational, small: Rational, large: Rational) {
  require from.above >= 0, from.below > 0, to.below > 0, small.below > 0, large.below > 0
  require small.squared().is_at_most(large.squared()), root_gains_at_most(from, to, small)

  claim root_gains_at_most(from, to, large)

  gain = to.minus(from)
  excess_shrinks(gain, from.above * to.below * gain.below, small.squared(), large.squared())
}

pub proof fn larger_limit_holds(a: Value, b: Value, small: Rational, large: Rational) {
  require small.below > 0, large.below > 0, small.is_at_most(large), is_within(a, b, small)

  claim is_within(a, b, large)

  prove small.squared().is_at_most(large.squared())

  if a is :root_of(p) and b is :root_of(q) {
    larger_gain_is_allowed(p.value(), q.value(), small, large)
  }
}

spec fn Bounds.equals(self, other: Bounds) -> Bool {
  @low.value() == other.low.value() and @high.value() == other.high.value()
}

// The distance between two sums, in counts of the last fine place.
spec fn Reading.count_to(self, other: Reading) -> Int {
  if @x.equals(other.x) and @value.equals(other.value) { 0 } else { @x.widest_gap(other.x).abs() }
}

proof fn order_keeps_the_reading(a: Reading, b: Reading) {
  require a.value is :sum(p)
    and b.value is :sum(q)
    and is_permutation(p.value().squares, q.value().squares)

  claim a.x.equals(b.x)

  if a.value is :sum(p) and b.value is :sum(q) {
    order_keeps_bounds(p.value(), q.value(), a.x.low.value(), b.x.low.value() + 1, fine_scale())
    order_keeps_bounds(q.value(), p.value(), b.x.low.value(), a.x.low.value() + 1, fine_scale())
    order_keeps_bounds(p.value(), q.value(), a.x.high.value(), b.x.high.value() - 1, fine_scale())
    order_keeps_bounds(q.value(), p.value(), b.x.high.value(), a.x.high.value() - 1, fine_scale())
  }
}

proof fn root_of_a_square(n: Int, root: Int) {
  require root >= 0, n * n <= root * root, root == 0 or (root - 1) * (root - 1) < n * n

  claim root == n.abs()
}
