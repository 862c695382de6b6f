// How far apart two values are. That's a difference of square roots, so it can't be a fraction.
// Each value is put between two decimals, and every rounding after that makes the distance larger.
import big { Integer }
import ./figures { Value }
import ./fraction { Fraction, power_of_ten, whole_root }

// Twice as many as a report can show.
pub const fine_places = 24

// A number is from `low` to `high`, in counts of the last fine place.
type Bounds { low: Integer, high: Integer }

// For a length or a ratio, y is 0.
pub type Reading { pub readonly value: Value, x: Bounds, y: Bounds }

pub fn Reading.new(take value: Value) -> Reading {
  (x, y) = match value {
    :point(point) => (bounds_of(point.x(), fine_places), bounds_of(point.y(), fine_places))
    :root_of(square) => {
      zero = Integer.from_int(0)
      (bounds_of(square, 2 * fine_places).root(), Bounds { low: zero, high: zero })
    }
  }

  Reading { value, x, y }
}

// Returns 0 if the values are equal, and otherwise never less than the true distance.
pub fn Reading.distance(self, other: Reading) -> Fraction {
  // Comparing the bounds is much quicker, and nearly always settles it.
  if @x == other.x and @y == other.y and are_equal(@value, other.value) {
    return from_fine(Integer.from_int(0))
  }

  (dx, dy) = (@x.furthest_from(other.x), @y.furthest_from(other.y))
  square = dx.mul(dx).add(dy.mul(dy))
  from_fine(Bounds { low: square, high: square }.root().high)
}

pub fn from_fine(count: Integer) -> Fraction {
  Fraction { numerator: count, denominator: power_of_ten(fine_places) }
}

fn are_equal(a: Value, b: Value) -> Bool {
  match (a, b) {
    (:point(p), :point(q)) => p.x().compare(q.x()) == 0 and p.y().compare(q.y()) == 0
    (:root_of(p), :root_of(q)) => p.compare(q) == 0
    else => false
  }
}

fn bounds_of(number: Fraction, places: Size) -> Bounds {
  division = number.numerator.mul(power_of_ten(places)).div_rem_floor(number.denominator)
    else panic("a denominator is positive")
  low = division.quotient
  Bounds { low, high: if division.remainder.is_zero() { low } else { low.add_int(1) } }
}

fn Bounds.root(self) -> Bounds {
  low = whole_root(@low.magnitude)
  Bounds { low, high: if low.mul(low) == @high { low } else { low.add_int(1) } }
}

fn Bounds.furthest_from(self, other: Bounds) -> Integer {
  (up, down) = (other.high.sub(@low), @high.sub(other.low))
  if up.compare(down) > 0 { up } else { down }
}
