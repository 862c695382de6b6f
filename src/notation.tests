// How tests read and write exact numbers and points.
import ./fraction { Fraction }
import ./point { Point }

pub fn number(text: Str) -> Fraction { Fraction.parse(text) else panic("a test's number is valid") }

pub fn point_at(x: Str, y: Str) -> Point { Point(number(x), number(y)) }

// Returns the exact coordinates, as in "3/2 -4", or "none".
pub fn shown(place: Point?) -> Text {
  found = place else return "none"
  "{found.x().exact()} {found.y().exact()}"
}
