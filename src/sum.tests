import ./notation { number }

fn sum_of(squares: Str) -> Sum { Sum { squares: squares.words().map(word => number(word)) } }

fn counts_of(squares: Str, places: Size) -> Text {
  Counts { low, high } = sum_of(squares).scaled(places)
  "{low} {high}"
}

test "a sum is rounded once, and not term by term" {
  expect sum_of("2 3").decimal(20) == "3.14626436994197234233"
  expect sum_of("2 2").decimal(0) == "3"
  expect sum_of("0 0").decimal(1) == "0.0"
}

test "a tie goes up, though no term is a decimal" {
  expect sum_of("1/9 1/36").decimal(0) == "1"
  expect sum_of("2/98 0 25/196 1/16").decimal(1) == "0.8"
}

test "the counts meet just if the sum is a short decimal" {
  expect counts_of("1/9 4/9", 2) == "100 100"
  expect counts_of("1/9 1/9", 2) == "66 67"
  expect counts_of("2 1", 2) == "241 242"
}

test "a sum that's a hair from a tie falls on its own side" {
  (nines, zeros) = ("9".repeat(200), "0".repeat(200))
  expect sum_of("0.{nines} 1/9 1/36").decimal(0) == "1"
  expect sum_of("1.{zeros}1 1/9 1/36").decimal(0) == "2"
  expect counts_of("1.{zeros}1 4", 0) == "3 4"

  // These two errors all but cancel, and leave the sum a little less than 2.
  expect counts_of("1.{zeros}1 0.{nines}9", 0) == "1 2"
}

test "an exact sum keeps its order, and nothing is simplified" {
  expect sum_of("8 18/8 0 4/2 100 100").exact() == "sqrt(8) + 3/2 + 0 + sqrt(2) + 10 + 10"
}

// The root of 2 * 3 * 3 is 3 times the root of 2, so such roots add up to a single one.
test "multiples of one root add up as their factors do" (
  square: u8,
  factors: List<(u8, u8)>,
  places: u8,
) {
  var squares = List<Square>(), above = Integer.from_int(0), below = Integer.from_int(1)
  for (a, b) in factors {
    factor = number("{a}/{Int(b) + 1}")
    squares.push(factor.times(factor).times(Fraction.whole(square)))
    above = above.mul(factor.denominator).add(factor.numerator.mul(below))
    below = below.mul(factor.denominator)
  }

  whole = Fraction { numerator: above, denominator: below }
  expect Sum { squares }.decimal(places % 13)
    == whole.times(whole).times(Fraction.whole(square)).root_decimal(places % 13)
}
