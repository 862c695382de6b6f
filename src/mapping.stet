// The perspective mapping from one plane to another, solved exactly from four pairs of points.
part proofs/mapping, proofs/perspective

import big { Integer }
import ./fraction { Fraction, Rational, order_is_transitive }
import ./matrix { Matrix, outer_product }
import ./point {
  Point, area_of, doubled_area, equals_subtract, is_near_line, lies_near_line, turn, winding,
}
import ./vector { Triple, Vector, det, determinant }

// A quad is thin if one of its triangles is this many times as long as it's high, or more.
const thin_aspect = 50

// The matrix's last row is the horizon. Its sign is chosen so that the slab's side is positive.
pub type Mapping { matrix: Matrix }

pub type Quad = [Point; 4]
pub type Corner = Int where 0 <= it < 4

pub type Refusal =
  | clicks_in_line(apart: Corner)  // All the corners but this one are on a line in the photo.
  | places_in_line(apart: Corner)  // The same, on the slab.
  | folded  // The horizon would pass between the corners, so no camera could see them all.

// The winding of the three corners that are left when one is left out.
pub spec fn winding_without(quad: Quad, corner: Corner) -> Int {
  opaque
  [a, b, c, d] = quad
  match corner {
    0 => winding(d, b, c)
    1 => winding(a, d, c)
    2 => winding(a, b, d)
    else => winding(a, b, c)
  }
}

pub spec fn has_three_in_line(quad: Quad) -> Bool {
  any corner in 0..4 { winding_without(quad, corner) == 0 }
}

// One corner is no further from the line through two others than a fiftieth of their distance.
pub spec fn has_three_nearly_in_line(quad: Quad) -> Bool {
  opaque
  any a in 0..4 {
    any b in 0..4 {
      any c in 0..4 {
        a != b and a != c and b < c and is_near_line(quad[a], quad[b], quad[c], 50)
      }
    }
  }
}

// Positive if those three corners go the same way round in both quads, negative if they go opposite
// ways, and zero if they're on a line in either.
pub spec fn agreement(clicks: Quad, places: Quad, corner: Corner) -> Int {
  winding_without(clicks, corner) * winding_without(places, corner)
}

// A camera shows every triangle the right way round, or else every one mirrored.
pub spec fn could_be_seen(clicks: Quad, places: Quad) -> Bool {
  (every corner in 0..4 { agreement(clicks, places, corner) > 0 })
    or (every corner in 0..4 { agreement(clicks, places, corner) < 0 })
}

pub spec fn area_without(quad: Quad, corner: Corner) -> Rational {
  [a, b, c, d] = quad
  match corner {
    0 => area_of(d, b, c)
    1 => area_of(a, d, c)
    2 => area_of(a, b, d)
    else => area_of(a, b, c)
  }
}

pub spec fn least_area(quad: Quad) -> Rational {
  opaque

  claim result.below > 0 and any corner in 0..4 { result == area_without(quad, corner) }
  claim every corner in 0..4 { result.is_at_most(area_without(quad, corner)) } by {
    least_of_four(
      area_without(quad, 0),
      area_without(quad, 1),
      area_without(quad, 2),
      area_without(quad, 3),
    )
  }

  area_without(quad, 0)
    .min(area_without(quad, 1))
    .min(area_without(quad, 2))
    .min(area_without(quad, 3))
}

pub spec fn Mapping.is_invertible(self) -> Bool { volume_of(@matrix) != 0 }

pub spec fn Mapping.turns_over(self) -> Bool { @matrix.det() < 0 }

// Positive on the slab's side of the horizon, and zero on the horizon.
pub spec fn Mapping.side(self, point: Point) -> Int { @matrix.image(point.vector.value()).w }

// The click is on the slab's side of the horizon, and lands exactly on the place.
pub spec fn Mapping.takes(self, click: Point, place: Point) -> Bool {
  opaque
  landed = @matrix.image(click.vector.value())
  target = place.vector.value()
  @side(click) > 0
    and landed.x * target.w == target.x * landed.w
    and landed.y * target.w == target.y * landed.w
}

// Returns the mapping that takes each click to its place on the slab.
pub fn solve(clicks: Quad, places: Quad) -> Mapping {
  // The four points land exactly on their known positions.
  claim if succeeds {
    every corner in 0..4 {
      result.apply(clicks[corner]) is some(landed) and landed.is_at(places[corner])
    }
  }

  claim if succeeds {
    every corner in 0..4 { result.takes(clicks[corner], places[corner]) }
  }

  // Three points on one line are refused.
  claim if has_three_in_line(clicks) or has_three_in_line(places) { fails }

  // Whatever a camera could have seen is accepted, and nothing else.
  claim succeeds == could_be_seen(clicks, places)

  in_photo = turns(clicks)
  on_slab = turns(places)
  if refusal_of(in_photo, on_slab) is some(refusal) { fail refusal }

  sign = in_photo[0] * in_photo[1] * in_photo[2] * on_slab[3]
  fitted = fit(clicks, places)
  matrix = fitted.times(Integer.from_int(sign))

  // Without this, the digits would multiply with each photo in a chain, and not just add up.
  factor = matrix.common_factor()
  reduced = matrix.divided_by(factor)
  prove every corner in 0..4 { sends(reduced, clicks[corner], places[corner]) } by {
    multiple_is_positive(clicks, places, sign, corner)
    scaling_keeps_the_point(
      fitted.image(clicks[corner].vector.value()),
      reduced.image(clicks[corner].vector.value()),
      places[corner].vector.value(),
      multiple(clicks, places, corner),
      sign,
      factor.value(),
    )
  }

  Mapping { matrix: reduced }
}

// Returns whether `solve` would succeed, for much less work.
pub fn can_solve(clicks: Quad, places: Quad) -> Bool {
  claim result == could_be_seen(clicks, places)

  refusal_of(turns(clicks), turns(places)) is none
}

fn refusal_of(in_photo: [Int; 4], on_slab: [Int; 4]) -> Refusal? {
  claim (result is none) == every corner in 0..4 {
    in_photo[corner] != 0
      and on_slab[corner] != 0
      and in_photo[corner] * on_slab[corner] == in_photo[3] * on_slab[3]
  }

  if on_slab.find(0) is some(corner) { return :places_in_line(corner) }
  if in_photo.find(0) is some(corner) { return :clicks_in_line(corner) }

  handedness = in_photo[3] * on_slab[3]
  for corner in 0..3 {
    if in_photo[corner] * on_slab[corner] != handedness { return :folded }
  }

  none
}

// Returns where the point lands, or none if it's on or beyond the horizon.
pub fn Mapping.apply(self, point: Point) -> Point? {
  claim (result is none) == (@side(point) <= 0)
  claim if result is some(landed) { @takes(point, landed) }
  claim if result is some(landed) { landed.vector.value() == @matrix.image(point.vector.value()) }

  vector = @matrix.apply(point.vector)
  if vector.w.sign() <= 0 { return none }
  Point { vector }
}

// Returns the mapping from the slab back to the photo. It gives none for what's behind the camera.
pub fn Mapping.inverse(self) -> Mapping {
  claim every pixel: Point {
    every place: Point {
      if @is_invertible() { result.takes(place, pixel) == @takes(pixel, place) }
    }
  } by {
    adjugate_undoes(@matrix, result.matrix, pixel, place)
  }

  Mapping { matrix: @matrix.adjugate().times(Integer.from_int(@handedness())) }
}

// Returns the offset to `pixel` from where `place` is expected, or none if that's behind the
// camera.
pub fn Mapping.gap(self, pixel: Point, place: Point) -> Point? {
  // It's measured from the pixel that would land exactly on the place, if there is one.
  claim every right: Point {
    if @is_invertible() and @takes(right, place) {
      result is some(gap) and gap.is_offset(right, pixel)
    }
  }

  claim if @is_invertible() and result is not none {
    any right: Point { @takes(right, place) }
  }

  back = @inverse()
  expected = try back.apply(place)
  gap = pixel.minus(expected)
  prove every right: Point {
    if back.takes(place, right) { gap.is_offset(right, pixel) }
  } by {
    equals_subtract(pixel.x_value(), expected.x_value(), pixel.x_value(), right.x_value())
    equals_subtract(pixel.y_value(), expected.y_value(), pixel.y_value(), right.y_value())
  }

  gap
}

// Returns -1 if the mapping turns the plane over, and 1 if it doesn't.
pub fn Mapping.handedness(self) -> Int { @matrix.determinant().sign() }

// Straight lines stay straight, and a mapping turns all triangles over or none. A point beyond the
// horizon would break this, since it would land behind the camera, on the wrong side of the others.
pub proof fn keeps_every_triangle(mapping: Mapping, a: Point, b: Point, c: Point) {
  claim if mapping.apply(a) is some(p)
      and mapping.apply(b) is some(q)
      and mapping.apply(c) is some(r) {
    winding(p, q, r) == mapping.matrix.det() * winding(a, b, c)
  }

  Matrix { x, y, w } = mapping.matrix
  determinants_multiply(
    x.value(),
    y.value(),
    w.value(),
    a.vector.value(),
    b.vector.value(),
    c.vector.value(),
  )
}

pub proof fn handedness_tells_direction(mapping: Mapping, a: Point, b: Point, c: Point) {
  require mapping.is_invertible()

  claim if mapping.apply(a) is some(p)
      and mapping.apply(b) is some(q)
      and mapping.apply(c) is some(r) {
    winding(p, q, r).sign()
      == if mapping.turns_over() { -winding(a, b, c).sign() } else { winding(a, b, c).sign() }
  }

  keeps_every_triangle(mapping, a, b, c)
  prove mapping.matrix.det() != 0
}

// Four pairs of points leave no choice, so a solved mapping is the camera's own, whatever its
// slant.
pub proof fn four_points_settle_it(solved: Mapping, camera: Mapping, clicks: Quad, places: Quad) {
  require not has_three_in_line(clicks), not has_three_in_line(places)
  require every corner in 0..4 {
    solved.takes(clicks[corner], places[corner]) and camera.takes(clicks[corner], places[corner])
  }

  claim every click: Point {
    every place: Point {
      if camera.takes(click, place) { solved.takes(click, place) }
    }
  } by {
    matrices_send_alike(solved.matrix, camera.matrix, clicks, places, click, place)
  }
}

pub proof fn four_points_make_it_invertible(mapping: Mapping, clicks: Quad, places: Quad) {
  require not has_three_in_line(places),
    every corner in 0..4 { mapping.takes(clicks[corner], places[corner]) }

  claim mapping.is_invertible()

  matrix_is_invertible(mapping.matrix, clicks, places)
}

// A click lands at just one position, however that's written.
pub proof fn lands_at_one_place(mapping: Mapping, click: Point, place: Point, other: Point) {
  require mapping.takes(click, place)

  claim mapping.takes(click, other) == place.is_at(other)
}

// `square` is the square of the quad's span, the longest distance between two of its corners.
pub spec fn is_squared_span(square: Rational, quad: Quad) -> Bool {
  (any a in quad {
    any b in quad { square == a.separation(b) }
  })
    and every a in quad {
      every b in quad { a.separation(b).is_at_most(square) }
    }
}

pub fn squared_span(quad: Quad) -> Fraction {
  claim is_squared_span(result.value(), quad)

  var longest = quad[0].squared_distance(quad[0])
  for a in quad {
    for b in quad {
      square = a.squared_distance(b)
      if square.compare(longest) > 0 { longest = square }
    }
  }

  longest
}

pub fn is_thin(quad: Quad) -> Bool {
  claim result == has_three_nearly_in_line(quad)

  for a in 0..4 {
    for c in 0..4 {
      for b in 0..c {
        if a != b and a != c and lies_near_line(quad[a], quad[b], quad[c], thin_aspect) {
          return true
        }
      }
    }
  }

  false
}

// Returns twice the area of the smallest of the quad's four triangles.
pub fn smallest_triangle(quad: Quad) -> Fraction {
  claim result.value() == least_area(quad)

  [a, b, c, d] = quad
  doubled_area(d, b, c)
    .min(doubled_area(a, d, c))
    .min(doubled_area(a, b, d))
    .min(doubled_area(a, b, c))
}

// Returns the sign of `winding_without` for each corner.
fn turns(quad: Quad) -> [Int; 4] {
  claim every corner in 0..4 { result[corner] == winding_without(quad, corner).sign() }

  [a, b, c, d] = quad
  [turn(d, b, c), turn(a, d, c), turn(a, b, d), turn(a, b, c)]
}

// Returns a matrix that takes each click's vector to a multiple of its place's.
//
// It's a sum of one term for each of the first three corners. A term is zero along the line through
// the other two, so each of those corners is placed by its own term alone. The weights then bring
// the fourth corner into place, by Cramer's rule.
fn fit(clicks: Quad, places: Quad) -> Matrix {
  claim every corner in 0..4 {
    result.image(clicks[corner].vector.value())
      == places[corner].vector.value().times(multiple(clicks, places, corner))
  } by {
    weights_place_each_corner(result, clicks, places, corner)
  }

  (a, b, c, d) = (clicks[0].vector, clicks[1].vector, clicks[2].vector, clicks[3].vector)
  (p, q, r, s) = (places[0].vector, places[1].vector, places[2].vector, places[3].vector)
  (for_a, for_b, for_c) = (determinant(d, b, c), determinant(a, d, c), determinant(a, b, d))
  first = term(p, b, c, determinant(s, q, r).mul(for_b).mul(for_c))
  second = term(q, c, a, for_a.mul(determinant(p, s, r)).mul(for_c))
  third = term(r, a, b, for_a.mul(for_b).mul(determinant(p, q, s)))
  first.plus(second).plus(third)
}

// Returns a matrix that takes everything to a multiple of `place`, and the line through b and c to
// zero.
fn term(place: Vector, b: Vector, c: Vector, weight: Integer) -> Matrix {
  claim every v: Triple {
    result.image(v) == place.value().times(weight.value() * det(v, b.value(), c.value()))
  }

  outer_product(place.times(weight), b.cross(c))
}
