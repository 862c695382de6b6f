// Vectors of three whole numbers, which is what points and lines are in homogeneous coordinates.
// Each operation claims to match a `Triple`'s, so that proofs can use plain algebra.
import big { Integer }
import ./fraction { divide_evenly }

pub data Vector { x: Integer, y: Integer, w: Integer }

pub spec data Triple { x: Int, y: Int, w: Int }

pub spec fn Vector.value(self) -> Triple { Triple { x: @x.value(), y: @y.value(), w: @w.value() } }

pub spec fn Triple.plus(self, other: Triple) -> Triple {
  Triple { x: @x + other.x, y: @y + other.y, w: @w + other.w }
}

pub spec fn Triple.times(self, factor: Int) -> Triple {
  Triple { x: @x * factor, y: @y * factor, w: @w * factor }
}

pub spec fn Triple.dot(self, other: Triple) -> Int { @x * other.x + @y * other.y + @w * other.w }

pub spec fn Triple.cross(self, other: Triple) -> Triple {
  Triple {
    x: @y * other.w - @w * other.y,
    y: @w * other.x - @x * other.w,
    w: @x * other.y - @y * other.x,
  }
}

// The determinant.
pub spec fn det(a: Triple, b: Triple, c: Triple) -> Int { a.dot(b.cross(c)) }

pub fn Vector.plus(self, other: Vector) -> Vector {
  claim result.value() == @value().plus(other.value())

  Vector { x: @x.add(other.x), y: @y.add(other.y), w: @w.add(other.w) }
}

pub fn Vector.times(self, factor: Integer) -> Vector {
  claim result.value() == @value().times(factor.value())

  Vector { x: @x.mul(factor), y: @y.mul(factor), w: @w.mul(factor) }
}

pub fn Vector.dot(self, other: Vector) -> Integer {
  claim result.value() == @value().dot(other.value())

  @x.mul(other.x).add(@y.mul(other.y)).add(@w.mul(other.w))
}

pub fn Vector.cross(self, other: Vector) -> Vector {
  claim result.value() == @value().cross(other.value())

  Vector {
    x: @y.mul(other.w).sub(@w.mul(other.y)),
    y: @w.mul(other.x).sub(@x.mul(other.w)),
    w: @x.mul(other.y).sub(@y.mul(other.x)),
  }
}

pub fn determinant(a: Vector, b: Vector, c: Vector) -> Integer {
  claim result.value() == det(a.value(), b.value(), c.value())

  a.dot(b.cross(c))
}

// Returns the greatest common divisor of `start` and the three numbers.
pub fn Vector.common_factor(self, start: big.Nat) -> big.Nat {
  start.gcd(@w.magnitude).gcd(@x.magnitude).gcd(@y.magnitude)
}

// `factor` has to divide all three numbers.
pub fn Vector.divided_by(self, factor: Integer) -> Vector {
  claim result.value().times(factor.value()) == @value()

  Vector {
    x: divide_evenly(@x, factor),
    y: divide_evenly(@y, factor),
    w: divide_evenly(@w, factor),
  }
}
