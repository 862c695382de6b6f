// Where the slab goes on the page, which is in millimetres, with y running down.
part proofs/sheet

import big { power }
import ./figures { Square }
import ./fraction { Fraction, Rational, count_in, is_nearest_root }
import ./point { Point, equal_sides, winding }

pub const margin = 20
const least_width = 90
const side_without_length = 180

// The slab is turned over if `is_y_up`, moved so that `corner` is inside the margins at the top
// left, and magnified. A `length` can make that factor a square root, so its square is kept.
pub type Sheet {
  pub readonly is_y_up: Bool,
  corner: Point,
  size: Point,
  pub readonly squared_factor: Square,
}

// A distance on the page: `whole` millimetres, and the root of `square` more. It's exact until it's
// written.
pub data Millimetres { whole: Int, square: Square }

// The distance is `whole` millimetres more than `on_slab`, magnified.
pub spec fn Millimetres.is_magnified(self, whole: Int, on_slab: Rational, sheet: Sheet) -> Bool {
  @whole == whole
    and on_slab.above >= 0
    and @square.value() == on_slab.squared().times(sheet.squared_factor.value())
}

// The box's longer side is 180 mm on the page.
pub spec fn Sheet.is_fitted(self) -> Bool {
  opaque
  @size.x_value()
    .max(@size.y_value())
    .squared()
    .times(@squared_factor.value())
    .equals(Rational { above: 180 * 180, below: 1 })
}

// Fits the page around the places. Without a factor, they can't all be at one place.
pub fn Sheet.new(places: [Point], is_y_up: Bool, squared_factor: Square?) -> Sheet {
  claim result.is_y_up == is_y_up
  claim if squared_factor is some(given) {
    result.squared_factor == given
  } else {
    result.is_fitted()
  }

  (corner, far_corner) = box_around(places.map(place => upright(place, is_y_up)))
  size = far_corner.minus(corner)
  Sheet { is_y_up, corner, size, squared_factor: squared_factor else squared_factor_to_fit(size) }
}

// Returns how far the place is from the page's left, and from its top. It has to be inside the box.
pub fn Sheet.position(self, place: Point) -> (Millimetres, Millimetres) {
  claim result.0.is_magnified(20, @offset(place).x_value(), self)
  claim result.1.is_magnified(20, @offset(place).y_value(), self)

  offset = @offset(place)
  (@distance(margin, offset.x()), @distance(margin, offset.y()))
}

// Returns where the place is from the box's top left corner, before it's magnified.
pub fn Sheet.offset(self, place: Point) -> Point { upright(place, @is_y_up).minus(@corner) }

// So every distance on the page is the slab's, times the one factor.
pub proof fn offsets_keep_distances(sheet: Sheet, a: Point, b: Point) {
  claim sheet.offset(a).separation(sheet.offset(b)).equals(a.separation(b))

  (p, q) = (upright(a, sheet.is_y_up), upright(b, sheet.is_y_up))
  moving_keeps_distances(p, q, sheet.corner)
}

pub proof fn only_y_up_turns_over(sheet: Sheet, a: Point, b: Point, c: Point) {
  claim winding(sheet.offset(a), sheet.offset(b), sheet.offset(c)).sign()
    == if sheet.is_y_up { -winding(a, b, c).sign() } else { winding(a, b, c).sign() }

  (p, q, r) = (upright(a, sheet.is_y_up), upright(b, sheet.is_y_up), upright(c, sheet.is_y_up))
  prove winding(p, q, r) == if sheet.is_y_up { -winding(a, b, c) } else { winding(a, b, c) }
  moving_keeps_winding(p, q, r, sheet.corner)
}

pub fn Sheet.width(self) -> Millimetres {
  fitted = @distance(2 * margin, @size.x())
  narrowest = Fraction.whole(least_width - 2 * margin)
  Millimetres { ..fitted, square: fitted.square.max(narrowest.times(narrowest)) }
}

pub fn Sheet.height(self) -> Millimetres { @distance(2 * margin, @size.y()) }

pub fn Millimetres.decimal(self, digits: Size) -> Text {
  // It's rounded once, to the nearest.
  claim count_in(result, digits) is some(count)
    and is_nearest_root(count - @whole * power(10, digits), @square.value(), power(10, digits))

  @square.root_decimal_plus(@whole, digits)
}

fn Sheet.distance(self, whole: Int, on_slab: Fraction) -> Millimetres {
  require not on_slab.numerator.negative

  Millimetres { whole, square: on_slab.times(on_slab).times(@squared_factor) }
}

fn upright(place: Point, is_y_up: Bool) -> Point {
  if is_y_up { place.flipped() } else { place }
}

// Returns the corner with the least x and y, and the one with the greatest.
fn box_around(places: [Point]) -> (Point, Point) {
  (xs, ys) = (places.map(place => place.x()), places.map(place => place.y()))
  ((left, right), (top, bottom)) = (range_of(xs), range_of(ys))
  (Point(left, top), Point(right, bottom))
}

fn range_of(numbers: [Fraction]) -> (Fraction, Fraction) {
  var low = numbers[0], high = numbers[0]
  for number in numbers {
    low = low.min(number)
    high = high.max(number)
  }

  (low, high)
}

fn squared_factor_to_fit(size: Point) -> Square {
  factor = Fraction.whole(side_without_length).over(size.x().max(size.y()))
    else panic("the places aren't all the same")
  factor.times(factor)
}
