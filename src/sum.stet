// Sums of square roots. No fraction holds one, so it's narrowed down until its digits are certain.
import big { Integer }
import ./figures { Square }
import ./fraction { Fraction, power_of_ten, whole_root }

// Each try has this many more decimal places than the last. The first is nearly always enough.
const spare_places = 10

// The square roots of these, added together.
pub data Sum { squares: List<Square> }

// A number is from `low` to `high`, in counts of some small unit.
pub data Counts { low: Integer, high: Integer }

pub spec fn Sum.has_the_terms_of(self, other: Sum) -> Bool {
  @squares.size == other.squares.size
    and every at, square in @squares { square.value().equals(other.squares[at].value()) }
}

pub fn Sum.matches(self, other: Sum) -> Bool {
  if @squares.size != other.squares.size { return false }
  for at, square in @squares {
    if square.compare(other.squares[at]) != 0 { return false }
  }

  true
}

// Returns the sum as a count of its last decimal place, rounded down and rounded up.
pub fn Sum.scaled(self, places: Size) -> Counts {
  var finer = power_of_ten(spare_places)
  loop {
    if @term_by_term(power_of_ten(places).mul(finer)).coarsened(finer) is some(counts) {
      return counts
    }

    // More places would never show that 1/3 + 1/6 is just 0.5, but counting in sixths does. If any
    // root isn't a fraction, neither is the sum, and then enough places do settle it.
    finer = @common_denominator(finer.mul(power_of_ten(spare_places)))
  }
}

// Writes the nearest decimal with this many places. A tie goes up.
pub fn Sum.decimal(self, places: Size) -> Text {
  // Every tie has just one more place, so cutting the sum off there can't move it across one.
  cut_off = Fraction { numerator: @scaled(places + 1).low, denominator: power_of_ten(places + 1) }
  cut_off.decimal(places)
}

// Writes each root, with nothing simplified, as in sqrt(2) + 3/8 + sqrt(2).
pub fn Sum.exact(self) -> Text { @squares.map(square => square.exact_root()).join(" + ") }

// Adds up the roots times `scale`, with each rounded down, and with each rounded up.
fn Sum.term_by_term(self, scale: Integer) -> Counts {
  squared_scale = scale.mul(scale)
  var low = Integer.from_int(0), inexact = 0
  for square in @squares {
    division = square.numerator.mul(squared_scale).div_rem_floor(square.denominator)
      else panic("a denominator is positive")
    root = whole_root(division.quotient.magnitude)
    low = low.add(root)
    if not division.remainder.is_zero() or root.mul(root) != division.quotient { inexact += 1 }
  }

  Counts { low, high: low.add_int(inexact) }
}

// Returns a multiple of `start` that makes each square whole.
fn Sum.common_denominator(self, take start: Integer) -> Integer {
  var common = start
  for square in @squares {
    rest = Fraction { ..square, numerator: square.numerator.mul(common) }.in_lowest_terms()
    common = common.mul(rest.denominator)
  }

  common
}

// Returns the closest counts in a unit that's `factor` times as large, or none if these are too far
// apart to tell them.
fn Counts.coarsened(self, factor: Integer) -> Counts? {
  division = @low.div_rem_floor(factor) else panic("a factor is positive")
  low = division.quotient
  if division.remainder.is_zero() {
    return if @high == @low { Counts { low, high: low } } else { none }
  }

  high = low.add_int(1)
  if @high.compare(high.mul(factor)) < 0 { Counts { low, high } } else { none }
}
