import ./notation { number }

test "whole numbers, decimals and fractions are read exactly" {
  for (text, exact) in [
    ("12", "12"),
    ("+012", "12"),
    ("-0.75", "-3/4"),
    ("-.5", "-1/2"),
    ("5.", "5"),
    ("-0", "0"),
    ("-6/16", "-3/8"),
    ("0.1000000000000000000000001", "1000000000000000000000001/10000000000000000000000000"),
  ] {
    expect number(text).exact() == exact
  }
}

test "anything else isn't a number" {
  text = each("", ".", "-", "-.", ".-5", "1.2.3", "1,5", "1e3", "1/0", "1/-2", "1/", "1.5/2", "nan")
  expect Fraction.parse(text) is none
}

test "a decimal is the nearest one, and a tie goes away from zero" {
  expect number("2/3").decimal(3) == "0.667"
  expect number("-1/8").decimal(2) == "-0.13"
  expect number("-1/3000").decimal(3) == "0.000"
  expect number("19/2").decimal(0) == "10"
}

test "rounding up never hides a small number" {
  expect number("1/3000").decimal_rounded_up(2) == "0.01"
  expect number("1/4").decimal_rounded_up(2) == "0.25"
}

test "a root is rounded once" {
  expect number("2").root_decimal(20) == "1.41421356237309504880"
  expect number("6.25").root_decimal(0) == "3"
  expect number("6.249999999999999999999999").root_decimal(0) == "2"
  expect number("0").root_decimal(1) == "0.0"
}

test "an exact root is a fraction where it can be" {
  expect number("18/8").exact_root() == "3/2"
  expect number("4/3").exact_root() == "sqrt(4/3)"
  expect number("0/7").exact_root() == "0"
}

test "what's written reads back the same" (fraction: Fraction) {
  expect number(fraction.exact()).compare(fraction) == 0
}

test "dividing undoes multiplying" (a: Fraction, b: Fraction) {
  expect a.times(b).over(b).map(back => back.compare(a)) == if b.is_zero() { none } else { some(0) }
}

test "the root of a square rounds as the number does" (above: u16, below: u8, places: u8) {
  root = number("{above}/{Int(below) + 1}")
  expect root.times(root).root_decimal(places % 6) == root.decimal(places % 6)
}

test "a decimal reads back as the count that was written" (fraction: Fraction, places: u8) {
  rounded = Fraction {
    numerator: fraction.scaled(places, :half_up),
    denominator: power_of_ten(places),
  }

  expect number(fraction.decimal(places)).compare(rounded) == 0
}
