// Exact fractions of any size: reading them, comparing them and writing them out.
part proofs/fraction

import big { Integer, is_rounded_quotient, power }

// A fraction isn't kept in lowest terms, since reducing costs far more than multiplying. So use
// `compare`, and not `==`.
pub data Fraction { numerator: Integer, denominator: Integer } where denominator.sign() > 0

// A fraction's value, for claims to do plain algebra with. `below` is always positive.
pub spec data Rational { above: Int, below: Int }

pub spec fn Fraction.value(self) -> Rational {
  claim result.below > 0

  Rational { above: @numerator.value(), below: @denominator.value() }
}

pub spec fn Rational.equals(self, other: Rational) -> Bool {
  @above * other.below == other.above * @below
}

pub spec fn Rational.is_at_most(self, other: Rational) -> Bool {
  @above * other.below <= other.above * @below
}

pub spec fn Rational.min(self, other: Rational) -> Rational {
  if @is_at_most(other) { self } else { other }
}

pub spec fn Rational.max(self, other: Rational) -> Rational {
  if @is_at_most(other) { other } else { self }
}

pub spec fn Rational.plus(self, other: Rational) -> Rational {
  Rational { above: @above * other.below + other.above * @below, below: @below * other.below }
}

pub spec fn Rational.minus(self, other: Rational) -> Rational {
  Rational { above: @above * other.below - other.above * @below, below: @below * other.below }
}

pub spec fn Rational.times(self, other: Rational) -> Rational {
  Rational { above: @above * other.above, below: @below * other.below }
}

pub spec fn Rational.squared(self) -> Rational { @times(self) }

// `divisor` has to be positive.
pub spec fn Rational.over(self, divisor: Rational) -> Rational {
  Rational { above: @above * divisor.below, below: @below * divisor.above }
}

pub fn Fraction.whole(n: Int) -> Fraction {
  claim result.value() == Rational { above: n, below: 1 }

  Fraction { numerator: Integer.from_int(n), denominator: Integer.from_int(1) }
}

// Reads a number such as 12, -0.75 or 3/8.
pub fn Fraction.parse(text: Str) -> Fraction? {
  if text.cut('/') is (above, some(below)) {
    denominator = (try big.Nat.parse_decimal(below, below.size)).to_integer()
    if denominator.is_zero() { return none }
    return Fraction { numerator: try Integer.parse_decimal(above, above.size), denominator }
  }

  (whole, after_point) = text.cut('.')
  decimals = after_point else ""
  if not decimals.bytes.all(byte => byte.is_digit()) { return none }
  Fraction {
    numerator: try Integer.parse_decimal("{whole}{decimals}", text.size),
    denominator: power_of_ten(decimals.size),
  }
}

pub fn Fraction.is_zero(self) -> Bool {
  claim result == (@value().above == 0)

  @numerator.is_zero()
}

// Returns -1, 0 or 1, as this is less than, equal to or greater than `other`.
pub fn Fraction.compare(self, other: Fraction) -> Int {
  claim (result == 0) == @value().equals(other.value())
  claim (result <= 0) == @value().is_at_most(other.value())

  @numerator.mul(other.denominator).compare(other.numerator.mul(@denominator))
}

pub fn Fraction.min(take self, take other: Fraction) -> Fraction {
  claim result.value() == (old self).value().min((old other).value())

  if @compare(other) <= 0 { self } else { other }
}

pub fn Fraction.max(take self, take other: Fraction) -> Fraction {
  claim result.value() == (old self).value().max((old other).value())

  if @compare(other) <= 0 { other } else { self }
}

pub fn Fraction.times(self, other: Fraction) -> Fraction {
  claim result.value() == @value().times(other.value())

  Fraction {
    numerator: @numerator.mul(other.numerator),
    denominator: @denominator.mul(other.denominator),
  }
}

// Returns none if `divisor` is zero.
pub fn Fraction.over(self, divisor: Fraction) -> Fraction? {
  claim (result is none) == (divisor.value().above == 0)
  claim if result is some(quotient) { quotient.value().times(divisor.value()).equals(@value()) }
  claim if result is some(quotient) and divisor.value().above > 0 {
    quotient.value() == @value().over(divisor.value())
  }

  if divisor.is_zero() { return none }
  Fraction {
    numerator: @numerator.mul(divisor.denominator).mul_int(divisor.numerator.sign()),
    denominator: @denominator.mul(divisor.numerator.abs()),
  }
}

// Returns the number as a whole count of its last decimal place, so 1.25 to 3 places is 1250.
pub fn Fraction.scaled(self, places: Size, rounding: Round) -> Integer {
  claim is_rounded_quotient(
    result.value(),
    @value().above * power(10, places),
    @value().below,
    rounding,
  )

  @numerator.mul(power_of_ten(places)).div_rounded(@denominator, rounding)
    else panic("a denominator is positive")
}

// Like `scaled`, for the square root, rounded down.
pub fn Fraction.scaled_root(self, places: Size) -> Integer {
  require not @numerator.negative

  claim is_floor_of_root(result.value(), @value(), power(10, places))

  square = @scaled(2 * places, :floor)
  root = whole_root(square.magnitude)
  proof big.exponents_add(10, places, places)
  proof floor_keeps_the_root(@value(), power(10, places), square.value(), root.value())
  root
}

// `count` is the square root of `square`, times `scale`, rounded down.
pub spec fn is_floor_of_root(count: Int, square: Rational, scale: Int) -> Bool {
  count >= 0
    and count * count * square.below <= square.above * scale * scale
    and square.above * scale * scale < (count + 1) * (count + 1) * square.below
}

// `count` is within a half of that root, and is the larger one in a tie.
pub spec fn is_nearest_root(count: Int, square: Rational, scale: Int) -> Bool {
  (low, high) = (max(2 * count - 1, 0), 2 * count + 1)
  count >= 0
    and low * low * square.below <= 4 * square.above * scale * scale
    and 4 * square.above * scale * scale < high * high * square.below
}

// Reads a decimal that has just this many places, as a count of the last one: "-1.250" is -1250.
pub spec fn count_in(text: [u8], places: Size) -> Int? {
  opaque
  if places == 0 { return parsed_int(text) }
  point = text.size - places - 1
  if point < 1 or text[point] != '.' { return none }
  parsed_int(text[..point] + text[point + 1..])
}

pub spec fn Rational.rounds_to(self, text: [u8], places: Size) -> Bool {
  opaque
  count_in(text, places) is some(count)
    and is_rounded_quotient(count, @above * power(10, places), @below, :half_up)
}

pub spec fn Rational.rounds_up_to(self, text: [u8], places: Size) -> Bool {
  opaque
  count_in(text, places) is some(count)
    and is_rounded_quotient(count, @above * power(10, places), @below, :ceiling)
}

pub spec fn Rational.root_rounds_to(self, text: [u8], places: Size) -> Bool {
  opaque
  count_in(text, places) is some(count) and is_nearest_root(count, self, power(10, places))
}

// Writes the nearest decimal with this many places. A tie goes away from zero.
pub fn Fraction.decimal(self, places: Size) -> Text {
  claim @value().rounds_to(result, places)

  with_point(@scaled(places, :half_up), places)
}

// Like `decimal`, but never less than the number itself.
pub fn Fraction.decimal_rounded_up(self, places: Size) -> Text {
  claim @value().rounds_up_to(result, places)

  with_point(@scaled(places, :ceiling), places)
}

// Like `decimal`, for the square root.
pub fn Fraction.root_decimal(self, places: Size) -> Text {
  claim @value().root_rounds_to(result, places)

  with_point(@nearest_root(places), places)
}

// Like `root_decimal`, for the root plus a whole number.
pub fn Fraction.root_decimal_plus(self, whole: Int, places: Size) -> Text {
  claim count_in(result, places) is some(count)
    and is_nearest_root(count - whole * power(10, places), @value(), power(10, places))

  with_point(@nearest_root(places).add(power_of_ten(places).mul_int(whole)), places)
}

fn Fraction.nearest_root(self, places: Size) -> Integer {
  claim is_nearest_root(result.value(), @value(), power(10, places))

  // Every tie has just one more place, so cutting the root off there can't move it across one.
  cut_off = Fraction { numerator: @scaled_root(places + 1), denominator: power_of_ten(places + 1) }
  count = cut_off.scaled(places, :half_up)
  proof one_more_place_is_enough(@value(), power(10, places), cut_off.value().above, count.value())
  count
}

spec fn Rational.spelling(self) -> [u8] {
  if @below == 1 {
    signed_decimal(@above)
  } else {
    signed_decimal(@above) + "/" + signed_decimal(@below)
  }
}

pub spec fn Rational.is_written(self, text: [u8]) -> Bool {
  opaque
  any shown: Fraction {
    shown.value().equals(self) and text == shown.value().spelling()
  }
}

pub spec fn Rational.root_is_written(self, text: [u8]) -> Bool {
  opaque
  (any square: Text { @is_written(square) and text == "sqrt(" + square.bytes + ")" })
    or any root: Fraction {
      root.value().above >= 0
        and root.value().squared().equals(self)
        and root.value().is_written(text)
    }
}

// Writes the fraction in lowest terms, as 3/8 or 12.
pub fn Fraction.exact(self) -> Text {
  claim @value().is_written(result)

  reduced = @in_lowest_terms()
  if reduced.denominator == Integer.from_int(1) { return "{reduced.numerator}" }
  "{reduced.numerator}/{reduced.denominator}"
}

// Writes the square root as a fraction if it is one, and otherwise as sqrt(3/8).
pub fn Fraction.exact_root(self) -> Text {
  require not @numerator.negative

  claim @value().root_is_written(result)

  reduced = @in_lowest_terms()
  root = Fraction {
    numerator: reduced.numerator.magnitude.sqrt().to_integer(),
    denominator: reduced.denominator.magnitude.sqrt().to_integer(),
  }

  if root.times(root).compare(self) == 0 { root.exact() } else { "sqrt({@exact()})" }
}

pub fn Fraction.in_lowest_terms(self) -> Fraction {
  claim result.value().equals(@value())

  common = @numerator.magnitude.gcd(@denominator.magnitude).to_integer()
  Fraction {
    numerator: divide_evenly(@numerator, common),
    denominator: divide_evenly(@denominator, common),
  }
}

// The library's gcd isn't proved, so this checks that nothing is left over.
pub fn divide_evenly(n: Integer, factor: Integer) -> Integer {
  claim result.value() * factor.value() == n.value()

  division = n.div_rem_truncated(factor) else panic("a common factor isn't zero")
  if not division.remainder.is_zero() { panic("a common factor leaves no remainder") }
  division.quotient
}

// Returns the square root, rounded down. The library's isn't proved, so this checks it.
pub fn whole_root(square: big.Nat) -> Integer {
  claim result.value() >= 0
  claim result.value() * result.value() <= square.value()
  claim square.value() < (result.value() + 1) * (result.value() + 1)

  root = square.sqrt()
  rest = square.checked_sub(root.mul(root)) else panic("a square root isn't too large")
  if rest.compare(root.add(root)) > 0 { panic("a square root isn't too small") }
  root.to_integer()
}

pub fn power_of_ten(exponent: Size) -> Integer {
  claim result.value() == power(10, exponent)

  Integer.from_int(10).pow(exponent)
}

fn with_point(scaled: Integer, places: Size) -> Text {
  claim count_in(result, places) == scaled.value()

  sign = if scaled.negative { "-" } else { "" }
  digits = scaled.magnitude.decimal().pad_start(places + 1, '0')
  point = digits.size - places
  proof point_reads_back(scaled.value(), places, sign, digits)
  if places == 0 { "{sign}{digits}" } else { "{sign}{digits[..point]}.{digits[point..]}" }
}
