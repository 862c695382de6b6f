// How far apart two values are. That's a difference of square roots, so it can't be a fraction.
// Each value is put between two decimals, and every rounding after that makes the distance larger.
part proofs/reading

import big { Integer, power }
import ./figures { Value, is_sum, order_keeps_equal_terms, order_only_moves_terms, sum_of_bones }
import ./fraction { Fraction, Rational, power_of_ten, whole_root }
import ./point { Point }
import ./step { State }
import ./survey { BoneId, Survey }
import ./sum { Counts, order_keeps_bounds, same_terms_gain_nothing, sum_gain_is_bounded }

// Twice as many as a report can show.
pub const fine_places = 24

// A number is from `low` to `high`, in counts of the last fine place.
type Bounds { low: Integer, high: Integer }

// For a length, a total or a ratio, y is 0.
pub type Reading { pub readonly value: Value, x: Bounds, y: Bounds }
  claim match @value {
    :point(point) => @x.has(point.x_value(), fine_scale()) and @y.has(point.y_value(), fine_scale())
    :root_of(square) => @x.has_root(square.value(), fine_scale())
    :sum(sum) => sum.value().is_just_between(@x.low.value(), @x.high.value(), fine_scale())
      and @y.low.value() == 0
      and @y.high.value() == 0
  }

// The two values are no further apart than `limit`.
pub spec fn is_within(a: Value, b: Value, limit: Rational) -> Bool {
  opaque
  limit.above >= 0 and match (a, b) {
    (:point(p), :point(q)) => p.separation(q).is_at_most(limit.squared())
    (:root_of(p), :root_of(q)) => root_gains_at_most(p.value(), q.value(), limit)
      and root_gains_at_most(q.value(), p.value(), limit)
    (:sum(p), :sum(q)) =>
      p.value().gains_at_most(q.value(), limit) and q.value().gains_at_most(p.value(), limit)
    else => false
  }
}

// sqrt(to) <= sqrt(from) + limit. Squared, that's to - from - limit^2 <= 2 limit sqrt(from). This
// multiplies by the denominators, and squares it again.
spec fn root_gains_at_most(from: Rational, to: Rational, limit: Rational) -> Bool {
  opaque
  (gain, allowed) = (to.minus(from), limit.squared())
  excess = gain.minus(allowed).above
  excess <= 0
    or excess * excess <= 4 * allowed.above * allowed.below * (from.above * to.below * gain.below)
}

// Where the roots are fractions, that says just what it should.
pub proof fn gain_of_exact_roots(from: Rational, to: Rational, limit: Rational) {
  require from.above >= 0, to.above >= 0, limit.above >= 0
  require from.below > 0, to.below > 0, limit.below > 0

  claim root_gains_at_most(from.squared(), to.squared(), limit) == to.minus(from).is_at_most(limit)

  (a, b) = (from.above * to.below * limit.below, to.above * from.below * limit.below)
  most = limit.above * from.below * to.below
  (gain, allowed) = (to.squared().minus(from.squared()), limit.squared())
  squaring_twice(a, b, most, gain.minus(allowed).above)
  squares_multiply(a, most, from.squared().above, to.squared().below, gain.below, allowed)
}

// Both are points, or both are roots, or both are sums.
pub spec fn are_alike(a: Value, b: Value) -> Bool {
  (a is :point(_)) == (b is :point(_)) and (a is :sum(_)) == (b is :sum(_))
}

pub fn Reading.new(take value: Value) -> Reading {
  claim result.value == old value

  (x, y) = match value {
    :point(point) => (bounds_of(point.x(), fine_places), bounds_of(point.y(), fine_places))
    :root_of(square) => {
      zero = Integer.from_int(0)
      of_square = bounds_of(square, 2 * fine_places)
      of_root = of_square.root()
      proof root_is_bounded(of_square, of_root, square.value(), fine_scale())
      (of_root, Bounds { low: zero, high: zero })
    }
    :sum(sum) => {
      zero = Integer.from_int(0)
      Counts { low, high } = sum.scaled(fine_places)
      (Bounds { low, high }, Bounds { low: zero, high: zero })
    }
  }

  Reading { value, x, y }
}

// Returns 0 if the values are equal, and otherwise never less than the true distance.
pub fn Reading.distance(self, other: Reading) -> Fraction {
  claim if are_alike(@value, other.value) { is_within(@value, other.value, result.value()) }
  claim result.value().above >= 0
  claim if @value is :sum(_) and other.value is :sum(_) {
    result.value() == Rational { above: @count_to(other), below: fine_scale() }
  }

  proof @x.low.equals_by_value(other.x.low)
  proof @x.high.equals_by_value(other.x.high)
  proof @y.low.equals_by_value(other.y.low)
  proof @y.high.equals_by_value(other.y.high)

  // Comparing the bounds is much quicker, and nearly always settles it.
  if @x == other.x and @y == other.y and are_equal(@value, other.value) {
    proof equal_values_are_within(@value, other.value, fine_scale())
    return from_fine(Integer.from_int(0))
  }

  (dx, dy) = (@x.furthest_from(other.x), @y.furthest_from(other.y))
  square = dx.mul(dx).add(dy.mul(dy))
  count = Bounds { low: square, high: square }.root().high
  proof if dy.value() == 0 { root_of_a_square(dx.value(), count.value()) }
  proof readings_are_within(self, other, dx.value(), dy.value(), count.value())
  from_fine(count)
}

// Whatever a slip does, it's found to move a total just as far with its bones in another order.
pub proof fn order_changes_no_distance(
  survey: Survey,
  from: State,
  to: State,
  bones: [BoneId],
  reordered: [BoneId],
  starts: (Reading, Reading),
  ends: (Reading, Reading),
) {
  require is_permutation(bones, reordered)
  require is_sum(starts.0.value, sum_of_bones(survey, from.places, bones))
  require is_sum(starts.1.value, sum_of_bones(survey, from.places, reordered))
  require is_sum(ends.0.value, sum_of_bones(survey, to.places, bones))
  require is_sum(ends.1.value, sum_of_bones(survey, to.places, reordered))

  claim if starts.0.distance(ends.0) returns first {
    if starts.1.distance(ends.1) returns second { first.value() == second.value() }
  }

  // The order changes neither a reading's bounds, nor whether the slip leaves each bone as it was.
  order_only_moves_terms(survey, from, bones, reordered)
  order_keeps_equal_terms(survey, from, to, bones, reordered)
  order_keeps_the_reading(starts.0, starts.1)
  order_keeps_the_reading(ends.0, ends.1)
}

pub fn from_fine(count: Integer) -> Fraction {
  claim result.value() == Rational { above: count.value(), below: fine_scale() }

  Fraction { numerator: count, denominator: power_of_ten(fine_places) }
}

fn are_equal(a: Value, b: Value) -> Bool {
  claim result == a.equals(b)

  match (a, b) {
    (:point(p), :point(q)) => p.x().compare(q.x()) == 0 and p.y().compare(q.y()) == 0
    (:root_of(p), :root_of(q)) => p.compare(q) == 0
    (:sum(p), :sum(q)) => p.matches(q)
    else => false
  }
}

fn bounds_of(number: Fraction, places: Size) -> Bounds {
  claim result.has(number.value(), power(10, places))
  claim result.high.value() <= result.low.value() + 1
  claim if number.value().above >= 0 { result.low.value() >= 0 }

  division = number.numerator.mul(power_of_ten(places)).div_rem_floor(number.denominator)
    else panic("a denominator is positive")
  low = division.quotient
  Bounds { low, high: if division.remainder.is_zero() { low } else { low.add_int(1) } }
}

fn Bounds.root(self) -> Bounds {
  proved require 0 <= @low.value() and @high.value() <= @low.value() + 1

  claim result.is_root_of(self)
  claim if @low == @high and result.high.value() > 0 {
    (result.high.value() - 1) * (result.high.value() - 1) < @high.value()
  }

  low = whole_root(@low.magnitude)
  Bounds { low, high: if low.mul(low).compare(@high) == 0 { low } else { low.add_int(1) } }
}

fn Bounds.furthest_from(self, other: Bounds) -> Integer {
  claim result.value() == @widest_gap(other)

  (up, down) = (other.high.sub(@low), @high.sub(other.low))
  if up.compare(down) > 0 { up } else { down }
}
