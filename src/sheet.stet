// Where the slab goes on the page, which is in millimetres, with y running down.
import ./figures { Square }
import ./fraction { Fraction }
import ./point { Point }

pub const margin = 20
const least_width = 90
const side_without_length = 180

// The slab is turned over if `is_y_up`, moved so that `corner` is inside the margins at the top
// left, and magnified. A `length` can make that factor a square root, so its square is kept.
pub type Sheet { is_y_up: Bool, corner: Point, size: Point, squared_factor: Square }

// `whole` millimetres, and the root of `square` more. It's exact until it's written.
pub data Distance { whole: Int, square: Square }

// Fits the page around the places. Without a factor, they can't all be at one place.
pub fn Sheet.new(places: [Point], is_y_up: Bool, squared_factor: Square?) -> Sheet {
  (corner, far_corner) = box_around(places.map(place => upright(place, is_y_up)))
  size = far_corner.minus(corner)
  Sheet { is_y_up, corner, size, squared_factor: squared_factor else squared_factor_to_fit(size) }
}

// Returns how far the place is from the page's left, and from its top. It has to be inside the box.
pub fn Sheet.position(self, place: Point) -> (Distance, Distance) {
  offset = upright(place, @is_y_up).minus(@corner)
  (@distance(margin, offset.x()), @distance(margin, offset.y()))
}

pub fn Sheet.width(self) -> Distance {
  fitted = @distance(2 * margin, @size.x())
  narrowest = Fraction.whole(least_width - 2 * margin)
  Distance { ..fitted, square: fitted.square.max(narrowest.times(narrowest)) }
}

pub fn Sheet.height(self) -> Distance { @distance(2 * margin, @size.y()) }

pub fn Distance.decimal(self, digits: Size) -> Text { @square.root_decimal_plus(@whole, digits) }

fn Sheet.distance(self, whole: Int, on_slab: Fraction) -> Distance {
  require not on_slab.numerator.negative

  Distance { whole, square: on_slab.times(on_slab).times(@squared_factor) }
}

fn upright(place: Point, is_y_up: Bool) -> Point {
  if is_y_up { place.flipped() } else { place }
}

// Returns the corner with the least x and y, and the one with the greatest.
fn box_around(places: [Point]) -> (Point, Point) {
  (xs, ys) = (places.map(place => place.x()), places.map(place => place.y()))
  ((left, right), (top, bottom)) = (range_of(xs), range_of(ys))
  (Point(left, top), Point(right, bottom))
}

fn range_of(numbers: [Fraction]) -> (Fraction, Fraction) {
  var low = numbers[0], high = numbers[0]
  for number in numbers {
    low = low.min(number)
    high = high.max(number)
  }

  (low, high)
}

fn squared_factor_to_fit(size: Point) -> Square {
  factor = Fraction.whole(side_without_length).over(size.x().max(size.y()))
    else panic("the places aren't all the same")
  factor.times(factor)
}
