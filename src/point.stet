// Exact points of a plane, which may be a photo or the slab.
part proofs/point

import big { Integer }
import ./fraction { Fraction, Rational }
import ./vector { Vector, det, determinant }

// The point (x/w, y/w). One point has many vectors, so use `is_at`, and not `==`.
pub data Point { vector: Vector } where vector.w.sign() > 0

pub fn Point.new(x: Fraction, y: Fraction) -> Point {
  claim result.x_value().equals(x.value()) and result.y_value().equals(y.value())

  Point {
    vector: Vector {
      x: x.numerator.mul(y.denominator),
      y: y.numerator.mul(x.denominator),
      w: x.denominator.mul(y.denominator),
    },
  }
}

pub fn Point.whole(x: Int, y: Int) -> Point {
  claim result.x_value() == Rational { above: x, below: 1 }
  claim result.y_value() == Rational { above: y, below: 1 }

  Point(Fraction.whole(x), Fraction.whole(y))
}

pub spec fn Point.x_value(self) -> Rational {
  Rational { above: @vector.x.value(), below: @vector.w.value() }
}

pub spec fn Point.y_value(self) -> Rational {
  Rational { above: @vector.y.value(), below: @vector.w.value() }
}

pub fn Point.x(self) -> Fraction {
  claim result.value() == @x_value()

  Fraction { numerator: @vector.x, denominator: @vector.w }
}

pub fn Point.y(self) -> Fraction {
  claim result.value() == @y_value()

  Fraction { numerator: @vector.y, denominator: @vector.w }
}

// The two points have exactly the same coordinates.
pub spec fn Point.is_at(self, other: Point) -> Bool {
  a = @vector.value()
  b = other.vector.value()
  a.x * b.w == b.x * a.w and a.y * b.w == b.y * a.w
}

pub spec fn Point.is_zero(self) -> Bool { @vector.x.value() == 0 and @vector.y.value() == 0 }

// The square of the distance from (0, 0).
pub spec fn Point.squared_size(self) -> Rational {
  v = @vector.value()
  Rational { above: v.x * v.x + v.y * v.y, below: v.w * v.w }
}

pub spec fn Point.is_offset(self, from: Point, to: Point) -> Bool {
  @x_value().equals(to.x_value().minus(from.x_value()))
    and @y_value().equals(to.y_value().minus(from.y_value()))
}

// Returns the point that's this many whole units further along each axis.
pub fn Point.shifted(self, dx: Int, dy: Int) -> Point {
  claim result.x_value() == @x_value().plus(Rational { above: dx, below: 1 })
  claim result.y_value() == @y_value().plus(Rational { above: dy, below: 1 })

  w = @vector.w
  (x, y) = (@vector.x.add(Integer.from_int(dx).mul(w)), @vector.y.add(Integer.from_int(dy).mul(w)))
  Point { vector: Vector { x, y, w } }
}

// Returns the point whose coordinates are this one's minus `other`'s.
pub fn Point.minus(self, other: Point) -> Point {
  claim result.x_value() == @x_value().minus(other.x_value())
  claim result.y_value() == @y_value().minus(other.y_value())

  (a, b) = (@vector, other.vector)
  Point {
    vector: Vector {
      x: a.x.mul(b.w).sub(b.x.mul(a.w)),
      y: a.y.mul(b.w).sub(b.y.mul(a.w)),
      w: a.w.mul(b.w),
    },
  }
}

// Returns the mirror image in the x axis.
pub fn Point.flipped(self) -> Point {
  claim result.x_value() == @x_value()
  claim result.y_value() == Rational { ..@y_value(), above: -@y_value().above }

  Point { vector: Vector { ..@vector, y: @vector.y.neg() } }
}

pub fn Point.halfway_to(self, other: Point) -> Point {
  Point { vector: @vector.times(other.vector.w).plus(other.vector.times(@vector.w)) }
}

// The square of the distance between two points.
pub spec fn Point.separation(self, other: Point) -> Rational {
  opaque

  // It follows Pythagoras.
  claim result.equals(
    @x_value().minus(other.x_value()).squared().plus(@y_value().minus(other.y_value()).squared())
  ) by {
    squares_add(@x_value().minus(other.x_value()), @y_value().minus(other.y_value()))
  }

  claim result.above >= 0 and result.below > 0
  claim (result.above == 0) == @is_at(other)

  (dx, dy) = (@x_value().minus(other.x_value()), @y_value().minus(other.y_value()))
  Rational { above: dx.above * dx.above + dy.above * dy.above, below: dx.below * dx.below }
}

// A distance is seldom a fraction, but its square always is.
pub fn Point.squared_distance(self, other: Point) -> Fraction {
  claim result.value() == @separation(other)

  Vector { x, y, w } = @minus(other).vector
  Fraction { numerator: x.mul(x).add(y.mul(y)), denominator: w.mul(w) }
}

// Positive if a, b and c go around their triangle one way, negative if they go the other way, and
// zero if they're on one line.
pub spec fn winding(a: Point, b: Point, c: Point) -> Int {
  det(a.vector.value(), b.vector.value(), c.vector.value())
}

// Returns the sign of the points' `winding`.
pub fn turn(a: Point, b: Point, c: Point) -> Int {
  claim result == if winding(a, b, c) > 0 { 1 } else if winding(a, b, c) < 0 { -1 } else { 0 }

  determinant(a.vector, b.vector, c.vector).compare(Integer.from_int(0))
}

// Twice the area of the triangle.
pub spec fn area_of(a: Point, b: Point, c: Point) -> Rational {
  opaque

  claim result.below > 0 and result.above == winding(a, b, c).abs()

  Rational {
    above: winding(a, b, c).abs(),
    below: a.vector.w.value() * b.vector.w.value() * c.vector.w.value(),
  }
}

pub fn doubled_area(a: Point, b: Point, c: Point) -> Fraction {
  claim result.value() == area_of(a, b, c)

  Fraction {
    numerator: determinant(a.vector, b.vector, c.vector).abs(),
    denominator: a.vector.w.mul(b.vector.w).mul(c.vector.w),
  }
}

// a is no further from the line through b and c than the distance between them, over `parts`.
pub spec fn is_near_line(a: Point, b: Point, c: Point, parts: Int) -> Bool {
  opaque
  squared_base = b.separation(c)
  squared_height = area_of(a, b, c).squared().over(squared_base)
  squared_height.is_at_most(squared_base.over(Rational { above: parts * parts, below: 1 }))
}

pub fn lies_near_line(a: Point, b: Point, c: Point, parts: Size) -> Bool {
  claim result == is_near_line(a, b, c, parts)

  // Twice the triangle's area is its height times its base, so no root is needed.
  (area, square) = (doubled_area(a, b, c), b.squared_distance(c))
  proof squares_keep_order(
    area.value().above * parts * square.value().below,
    square.value().above * area.value().below,
  )
  area.times(Fraction.whole(parts)).compare(square) <= 0
}
