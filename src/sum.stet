// Sums of square roots. No fraction holds one, so it's narrowed down until its digits are certain.
part proofs/sum

import big { Integer, power }
import ./figures { Square }
import ./fraction { Fraction, Rational, count_in, is_floor_of_root, power_of_ten, whole_root }

// Each try has this many more decimal places than the last. The first is nearly always enough.
const spare_places = 10

// The square roots of these, added together.
pub data Sum { squares: List<Square> }

// A number is from `low` to `high`, in counts of some small unit.
pub data Counts { low: Integer, high: Integer }

// A sum's value, for claims. They have no real numbers, so they round each root to a grid, and say
// what holds however fine that is.
pub spec data Roots { squares: List<Rational> }
spec data Grid { scale: Int }

pub spec fn Sum.value(self) -> Roots {
  claim result.is_valid()

  Roots { squares: @squares.map(square => square.value()) }
}

pub spec fn Roots.is_valid(self) -> Bool {
  every square in @squares { square.above >= 0 and square.below > 0 }
}

// The square root times `scale`, rounded down.
spec fn root_down(square: Rational, scale: Int) -> Int {
  opaque

  claim if square.above >= 0 and square.below > 0 { is_floor_of_root(result, square, scale) }

  if square.below <= 0 { return 0 }
  floor_root((square.above * scale * scale).floor_div(square.below))
}

spec fn root_up(square: Rational, scale: Int) -> Int {
  root = root_down(square, scale)
  if root * root * square.below == square.above * scale * scale { root } else { root + 1 }
}

spec fn Roots.down(self, scale: Int) -> Int { @squares.sum(square => root_down(square, scale)) }
spec fn Roots.up(self, scale: Int) -> Int { @squares.sum(square => root_up(square, scale)) }

// The sum is at least count / scale.
pub spec fn Roots.is_at_least(self, count: Int, scale: Int) -> Bool {
  opaque
  every grid: Grid {
    grid.scale <= 0 or count * grid.scale <= @up(grid.scale) * scale
  }
}

pub spec fn Roots.is_at_most(self, count: Int, scale: Int) -> Bool {
  opaque
  every grid: Grid {
    grid.scale <= 0 or @down(grid.scale) * scale <= count * grid.scale
  }
}

// The sum is at most `from` plus `limit`.
pub spec fn Roots.gains_at_most(self, from: Roots, limit: Rational) -> Bool {
  opaque
  every grid: Grid {
    grid.scale <= 0
      or (@down(grid.scale) - from.up(grid.scale)) * limit.below <= limit.above * grid.scale
  }
}

// These are the sum times `scale`, rounded down and rounded up.
pub spec fn Roots.is_just_between(self, low: Int, high: Int, scale: Int) -> Bool {
  @is_at_least(low, scale)
    and not @is_at_least(low + 1, scale)
    and @is_at_most(high, scale)
    and not @is_at_most(high - 1, scale)
}

// The text is within half its last place of the sum, and is the larger one in a tie.
pub spec fn Roots.rounds_to(self, text: [u8], places: Size) -> Bool {
  opaque
  count_in(text, places) is some(count)
    and @is_at_least(2 * count - 1, 2 * power(10, places))
    and not @is_at_least(2 * count + 1, 2 * power(10, places))
}

pub spec fn Roots.is_written(self, text: [u8]) -> Bool {
  opaque
  any terms: List<Text> {
    terms.size == @squares.size
      and (every at, term in terms { @squares[at].root_is_written(term) })
      and text == terms.join(" + ")
  }
}

pub spec fn Roots.has_the_terms_of(self, other: Roots) -> Bool {
  @squares.size == other.squares.size
    and every at, square in @squares { square.equals(other.squares[at]) }
}

// In whatever order its terms are, a sum rounds to the same number.
pub proof fn order_changes_no_digit(a: Roots, b: Roots, of_a: [u8], of_b: [u8], places: Size) {
  require is_permutation(a.squares, b.squares), a.rounds_to(of_a, places), b.rounds_to(of_b, places)

  claim count_in(of_a, places) == count_in(of_b, places)

  if count_in(of_a, places) is some(m) and count_in(of_b, places) is some(n) {
    scale = 2 * power(10, places)
    order_keeps_bounds(a, b, 2 * m - 1, 2 * n + 1, scale)
  }
}

pub fn Sum.matches(self, other: Sum) -> Bool {
  claim result == @value().has_the_terms_of(other.value())

  if @squares.size != other.squares.size { return false }
  for at, square in @squares {
    if square.compare(other.squares[at]) != 0 { return false }
  }

  true
}

// Returns the sum as a count of its last decimal place, rounded down and rounded up.
pub fn Sum.scaled(self, places: Size) -> Counts {
  claim @value().is_just_between(result.low.value(), result.high.value(), power(10, places))

  var finer = power_of_ten(spare_places)
  loop {
    if @term_by_term(power_of_ten(places).mul(finer)).coarsened(finer) is some(counts) {
      proof one_grid_settles_it(
        @value(),
        counts.low.value(),
        counts.high.value(),
        power(10, places),
        finer.value(),
      )
      return counts
    }

    // More places would never show that 1/3 + 1/6 is just 0.5, but counting in sixths does. If any
    // root isn't a fraction, neither is the sum, and then enough places do settle it.
    finer = @common_denominator(finer.mul(power_of_ten(spare_places)))
  }
}

// Writes the nearest decimal with this many places. A tie goes up.
pub fn Sum.decimal(self, places: Size) -> Text {
  claim @value().rounds_to(result, places)

  // Every tie has just one more place, so cutting the sum off there can't move it across one.
  cut_off = Fraction { numerator: @scaled(places + 1).low, denominator: power_of_ten(places + 1) }
  text = cut_off.decimal(places)
  proof cutting_off_keeps_the_digits(@value(), cut_off.value(), text, places)
  text
}

// Writes each root, with nothing simplified, as in sqrt(2) + 3/8 + sqrt(2).
pub fn Sum.exact(self) -> Text {
  claim @value().is_written(result)

  terms = @squares.map(square => square.exact_root())
  terms.join(" + ")
}

// Adds up the roots times `scale`, with each rounded down, and with each rounded up.
fn Sum.term_by_term(self, scale: Integer) -> Counts {
  claim result.low.value() == @value().down(scale.value())
  claim result.high.value() == @value().up(scale.value())

  squared_scale = scale.mul(scale)
  var low = Integer.from_int(0), inexact = 0
  for done, square in @squares {
    invariant low.value() == @value().squares[..done].sum(each => root_down(each, scale.value()))
    invariant low.value() + inexact
      == @value().squares[..done].sum(each => root_up(each, scale.value()))

    division = square.numerator.mul(squared_scale).div_rem_floor(square.denominator)
      else panic("a denominator is positive")
    root = whole_root(division.quotient.magnitude)
    proof root_of_quotient(
      square.value(),
      scale.value(),
      division.quotient.value(),
      division.remainder.value(),
      root.value(),
    )
    low = low.add(root)
    if not division.remainder.is_zero() or root.mul(root).compare(division.quotient) != 0 {
      inexact += 1
    }
  }

  Counts { low, high: low.add_int(inexact) }
}

// Returns a multiple of `start` that makes each square whole.
fn Sum.common_denominator(self, take start: Integer) -> Integer {
  claim if (old start).value() > 0 { result.value() > 0 }

  var common = start
  for square in @squares {
    rest = Fraction { ..square, numerator: square.numerator.mul(common) }.in_lowest_terms()
    common = common.mul(rest.denominator)
  }

  common
}

// Returns the closest counts in a unit that's `factor` times as large, or none if these are too far
// apart to tell them.
fn Counts.coarsened(self, factor: Integer) -> Counts? {
  proved require factor.value() > 0

  claim if result is some(coarse) {
    are_closest(
      coarse.low.value(),
      coarse.high.value(),
      @low.value(),
      @high.value(),
      factor.value(),
    )
  }

  division = @low.div_rem_floor(factor) else panic("a factor is positive")
  low = division.quotient
  if division.remainder.is_zero() {
    return if @high.compare(@low) == 0 { Counts { low, high: low } } else { none }
  }

  high = low.add_int(1)
  if @high.compare(high.mul(factor)) < 0 { Counts { low, high } } else { none }
}
