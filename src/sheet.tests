import ./notation { number }

const places: List<Point> = [Point.whole(-3, 1), Point.whole(0, 0), Point.whole(57, 10)]

// Returns the page's size, and then each place's position.
fn written(sheet: Sheet, digits: Size) -> List<Text> {
  ([(sheet.width(), sheet.height())] + places.map(place => sheet.position(place))).map(
    ((x, y)) => "{x.decimal(digits)} {y.decimal(digits)}"
  )
}

test "the page is the box with its margins, whichever way y runs" {
  expect written(Sheet(places, false, Fraction.whole(1)), 0)
    == ["100 50", "20 21", "23 20", "80 30"]
  expect written(Sheet(places, true, Fraction.whole(1)), 0) == ["100 50", "20 29", "23 30", "80 20"]
}

test "a narrow page is widened on the right, and a tie is rounded up" {
  expect written(Sheet(places, false, number("1/4")), 0) == ["90 45", "20 21", "22 20", "50 25"]
}

test "a factor that's a square root is rounded only in the positions" {
  expect written(Sheet(places, false, Fraction.whole(2)), 12)[3]
    == "104.852813742386 34.142135623731"
}

test "without a factor, the longer side is 180 mm" {
  expect written(Sheet(places, false, none), 1)[0] == "220.0 70.0"
  tall = Sheet(places.map(place => Point(place.y(), place.x())), true, none)
  expect (tall.width().decimal(1), tall.height().decimal(1)) == ("90.0", "220.0")
}
