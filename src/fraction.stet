// Exact fractions of any size: reading them, comparing them and writing them out.
import big { Integer }

// A fraction isn't kept in lowest terms, since reducing costs far more than multiplying. So use
// `compare`, and not `==`.
pub data Fraction { numerator: Integer, denominator: Integer } where denominator.sign() > 0

// A fraction's value, for claims to do plain algebra with. `below` is always positive.
pub spec data Rational { above: Int, below: Int }

pub spec fn Fraction.value(self) -> Rational {
  claim result.below > 0

  Rational { above: @numerator.value(), below: @denominator.value() }
}

pub spec fn Rational.equals(self, other: Rational) -> Bool {
  @above * other.below == other.above * @below
}

pub spec fn Rational.is_at_most(self, other: Rational) -> Bool {
  @above * other.below <= other.above * @below
}

pub spec fn Rational.plus(self, other: Rational) -> Rational {
  Rational { above: @above * other.below + other.above * @below, below: @below * other.below }
}

pub spec fn Rational.minus(self, other: Rational) -> Rational {
  Rational { above: @above * other.below - other.above * @below, below: @below * other.below }
}

pub spec fn Rational.times(self, other: Rational) -> Rational {
  Rational { above: @above * other.above, below: @below * other.below }
}

pub spec fn Rational.squared(self) -> Rational { @times(self) }

// `divisor` has to be positive.
pub spec fn Rational.over(self, divisor: Rational) -> Rational {
  Rational { above: @above * divisor.below, below: @below * divisor.above }
}

pub fn Fraction.whole(n: Int) -> Fraction {
  claim result.value() == Rational { above: n, below: 1 }

  Fraction { numerator: Integer.from_int(n), denominator: Integer.from_int(1) }
}

// Reads a number such as 12, -0.75 or 3/8.
pub fn Fraction.parse(text: Str) -> Fraction? {
  if text.cut('/') is (above, some(below)) {
    denominator = (try big.Nat.parse_decimal(below, below.size)).to_integer()
    if denominator.is_zero() { return none }
    return Fraction { numerator: try Integer.parse_decimal(above, above.size), denominator }
  }

  (whole, after_point) = text.cut('.')
  decimals = after_point else ""
  if not decimals.bytes.all(byte => byte.is_digit()) { return none }
  Fraction {
    numerator: try Integer.parse_decimal("{whole}{decimals}", text.size),
    denominator: power_of_ten(decimals.size),
  }
}

pub fn Fraction.is_zero(self) -> Bool {
  claim result == (@value().above == 0)

  @numerator.is_zero()
}

// Returns -1, 0 or 1, as this is less than, equal to or greater than `other`.
pub fn Fraction.compare(self, other: Fraction) -> Int {
  claim (result == 0) == @value().equals(other.value())
  claim (result <= 0) == @value().is_at_most(other.value())

  @numerator.mul(other.denominator).compare(other.numerator.mul(@denominator))
}

pub fn Fraction.times(self, other: Fraction) -> Fraction {
  claim result.value() == @value().times(other.value())

  Fraction {
    numerator: @numerator.mul(other.numerator),
    denominator: @denominator.mul(other.denominator),
  }
}

// Returns none if `divisor` is zero.
pub fn Fraction.over(self, divisor: Fraction) -> Fraction? {
  claim (result is none) == (divisor.value().above == 0)
  claim if result is some(quotient) { quotient.value().times(divisor.value()).equals(@value()) }
  claim if result is some(quotient) and divisor.value().above > 0 {
    quotient.value() == @value().over(divisor.value())
  }

  if divisor.is_zero() { return none }
  Fraction {
    numerator: @numerator.mul(divisor.denominator).mul_int(divisor.numerator.sign()),
    denominator: @denominator.mul(divisor.numerator.abs()),
  }
}

// Returns the number as a whole count of its last decimal place, so 1.25 to 3 places is 1250.
pub fn Fraction.scaled(self, places: Size, rounding: Round) -> Integer {
  @numerator.mul(power_of_ten(places)).div_rounded(@denominator, rounding)
    else panic("a denominator is positive")
}

// Like `scaled`, for the square root, rounded down.
pub fn Fraction.scaled_root(self, places: Size) -> Integer {
  require not @numerator.negative

  @scaled(2 * places, :floor).magnitude.sqrt().to_integer()
}

// Writes the nearest decimal with this many places. A tie goes away from zero.
pub fn Fraction.decimal(self, places: Size) -> Text {
  with_point(@scaled(places, :half_up), places)
}

// Like `decimal`, but never less than the number itself.
pub fn Fraction.decimal_rounded_up(self, places: Size) -> Text {
  with_point(@scaled(places, :ceiling), places)
}

// Like `decimal`, for the square root.
pub fn Fraction.root_decimal(self, places: Size) -> Text {
  // Every tie has just one more place, so cutting the root off there can't move it across one.
  Fraction { numerator: @scaled_root(places + 1), denominator: power_of_ten(places + 1) }.decimal(
    places
  )
}

// Writes the fraction in lowest terms, as 3/8 or 12.
pub fn Fraction.exact(self) -> Text {
  reduced = @in_lowest_terms()
  if reduced.denominator == Integer.from_int(1) { return "{reduced.numerator}" }
  "{reduced.numerator}/{reduced.denominator}"
}

// Writes the square root as a fraction if it is one, and otherwise as sqrt(3/8).
pub fn Fraction.exact_root(self) -> Text {
  require not @numerator.negative

  reduced = @in_lowest_terms()
  root = Fraction {
    numerator: reduced.numerator.magnitude.sqrt().to_integer(),
    denominator: reduced.denominator.magnitude.sqrt().to_integer(),
  }

  if root.times(root).compare(reduced) == 0 { root.exact() } else { "sqrt({reduced.exact()})" }
}

fn Fraction.in_lowest_terms(self) -> Fraction {
  common = @numerator.magnitude.gcd(@denominator.magnitude).to_integer()
  Fraction {
    numerator: divide_evenly(@numerator, common),
    denominator: divide_evenly(@denominator, common),
  }
}

// The library's gcd isn't proved, so this checks that nothing is left over.
pub fn divide_evenly(n: Integer, factor: Integer) -> Integer {
  claim result.value() * factor.value() == n.value()

  division = n.div_rem_truncated(factor) else panic("a common factor isn't zero")
  if not division.remainder.is_zero() { panic("a common factor leaves no remainder") }
  division.quotient
}

pub fn power_of_ten(exponent: Size) -> Integer { Integer.from_int(10).pow(exponent) }

fn with_point(scaled: Integer, places: Size) -> Text {
  sign = if scaled.negative { "-" } else { "" }
  digits = scaled.magnitude.decimal().pad_start(places + 1, '0')
  point = digits.size - places
  if places == 0 { "{sign}{digits}" } else { "{sign}{digits[..point]}.{digits[point..]}" }
}
