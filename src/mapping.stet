// The perspective mapping from one plane to another, solved exactly from four pairs of points.
import big { Integer }
import ./matrix { Matrix, outer_product }
import ./point { Point, turn, winding }
import ./vector { determinant }

// The matrix's last row is the horizon. Its sign is chosen so that the slab's side is positive.
pub type Mapping { matrix: Matrix }

pub type Quad = [Point; 4]
pub type Corner = Int where 0 <= it < 4

pub type Refusal =
  | clicks_in_line(apart: Corner)  // All the corners but this one are on a line in the photo.
  | places_in_line(apart: Corner)  // The same, on the slab.
  | folded  // The horizon would pass between the corners, so no camera could see them all.

// The winding of the three corners that are left when one is left out.
pub spec fn winding_without(quad: Quad, corner: Corner) -> Int {
  [a, b, c, d] = quad
  match corner {
    0 => winding(d, b, c)
    1 => winding(a, d, c)
    2 => winding(a, b, d)
    else => winding(a, b, c)
  }
}

// Returns the mapping that takes each click to its place on the slab.
pub fn solve(clicks: Quad, places: Quad) -> Mapping {
  in_photo = turns(clicks)
  on_slab = turns(places)
  if on_slab.find(0) is some(corner) { fail Refusal.places_in_line(corner) }
  if in_photo.find(0) is some(corner) { fail Refusal.clicks_in_line(corner) }

  // A camera shows every triangle the right way round, or else every one mirrored.
  handedness = in_photo[3] * on_slab[3]
  for corner in 0..3 {
    if in_photo[corner] * on_slab[corner] != handedness { fail Refusal.folded }
  }

  sign = in_photo[0] * in_photo[1] * in_photo[2] * on_slab[3]
  matrix = fit(clicks, places).times(Integer.from_int(sign))

  // Without this, the digits would multiply with each photo in a chain, and not just add up.
  Mapping { matrix: matrix.divided_by(matrix.common_factor()) }
}

// Returns where the point lands, or none if it's on or beyond the horizon.
pub fn Mapping.apply(self, point: Point) -> Point? {
  vector = @matrix.apply(point.vector)
  if vector.w.sign() <= 0 { return none }
  Point { vector }
}

// Returns the sign of `winding_without` for each corner.
fn turns(quad: Quad) -> [Int; 4] {
  [a, b, c, d] = quad
  [turn(d, b, c), turn(a, d, c), turn(a, b, d), turn(a, b, c)]
}

// Returns a matrix that takes each click's vector to a multiple of its place's.
//
// It's a sum of one term for each of the first three corners. A term is zero along the line through
// the other two, so each of those corners is placed by its own term alone. The weights then bring
// the fourth corner into place, by Cramer's rule.
fn fit(clicks: Quad, places: Quad) -> Matrix {
  (a, b, c, d) = (clicks[0].vector, clicks[1].vector, clicks[2].vector, clicks[3].vector)
  (p, q, r, s) = (places[0].vector, places[1].vector, places[2].vector, places[3].vector)
  (for_a, for_b, for_c) = (determinant(d, b, c), determinant(a, d, c), determinant(a, b, d))
  first = outer_product(p.times(determinant(s, q, r)), b.cross(c).times(for_b.mul(for_c)))
  second = outer_product(q.times(determinant(p, s, r)), c.cross(a).times(for_a.mul(for_c)))
  third = outer_product(r.times(determinant(p, q, s)), a.cross(b).times(for_a.mul(for_b)))
  first.plus(second).plus(third)
}
