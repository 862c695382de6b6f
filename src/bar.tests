import ./notation { number }

test "the bar is the longest of 1, 2 or 5 times a power of ten that fits in 50 mm" {
  (unit_length, label, length) = each(
    ("1", "50 u", "50"),
    ("1.001", "20 u", "1001/50"),
    ("1/4", "200 u", "50"),
    ("2.6", "10 u", "26"),
    ("5", "10 u", "50"),
    ("25.4", "1 u", "127/5"),
    ("50", "1 u", "50"),
    ("51", "0.5 u", "51/2"),
    ("500", "0.1 u", "50"),
    ("1000", "0.05 u", "50"),
    ("1/1000000000000000000000", "50000000000000000000000 u", "50"),
    ("2000000000000000000000", "0.00000000000000000002 u", "40"),
  )

  bar = Bar("u", number(unit_length))
  expect (bar.label, bar.length.exact()) == (label, length)
}

test "a bar is as long as its label says, and over 20 mm" (above: u16, below: u16) {
  unit_length = number("{Int(above) + 1}/{Int(below) + 1}")
  bar = Bar("u", unit_length)
  expect number(bar.label.trim_suffix(" u")).times(unit_length).compare(bar.length) == 0
  expect bar.length.compare(number("20")) > 0 and bar.length.compare(number("50")) <= 0
}
