// Three-by-three matrices of whole numbers.
import big { Integer }
import ./vector { Triple, Vector, det, determinant }

// Each row is named for the part of the result that it gives.
pub data Matrix { x: Vector, y: Vector, w: Vector }

pub spec fn Matrix.image(self, input: Triple) -> Triple {
  Triple { x: @x.value().dot(input), y: @y.value().dot(input), w: @w.value().dot(input) }
}

pub spec fn Matrix.det(self) -> Int { det(@x.value(), @y.value(), @w.value()) }

pub spec fn Matrix.adjugate_image(self, input: Triple) -> Triple {
  opaque
  (x, y, w) = (@x.value(), @y.value(), @w.value())
  y.cross(w).times(input.x).plus(w.cross(x).times(input.y)).plus(x.cross(y).times(input.w))
}

// Returns the matrix that takes any v to `column` times `row.dot(v)`.
pub fn outer_product(column: Vector, row: Vector) -> Matrix {
  claim every v: Triple { result.image(v) == column.value().times(row.value().dot(v)) }

  Matrix { x: row.times(column.x), y: row.times(column.y), w: row.times(column.w) }
}

pub fn Matrix.apply(self, input: Vector) -> Vector {
  claim result.value() == @image(input.value())

  Vector { x: @x.dot(input), y: @y.dot(input), w: @w.dot(input) }
}

pub fn Matrix.plus(self, other: Matrix) -> Matrix {
  claim every v: Triple { result.image(v) == @image(v).plus(other.image(v)) }

  Matrix { x: @x.plus(other.x), y: @y.plus(other.y), w: @w.plus(other.w) }
}

pub fn Matrix.times(self, factor: Integer) -> Matrix {
  claim every v: Triple { result.image(v) == @image(v).times(factor.value()) }

  Matrix { x: @x.times(factor), y: @y.times(factor), w: @w.times(factor) }
}

pub fn Matrix.determinant(self) -> Integer {
  claim result.value() == @det()

  determinant(@x, @y, @w)
}

// Returns the inverse times the determinant, which keeps it in whole numbers.
pub fn Matrix.adjugate(self) -> Matrix {
  claim every v: Triple { result.image(v) == @adjugate_image(v) }

  (a, b, c) = (@y.cross(@w), @w.cross(@x), @x.cross(@y))
  Matrix {
    x: Vector { x: a.x, y: b.x, w: c.x },
    y: Vector { x: a.y, y: b.y, w: c.y },
    w: Vector { x: a.w, y: b.w, w: c.w },
  }
}

// Returns the greatest common divisor of the nine numbers.
pub fn Matrix.common_factor(self) -> Integer {
  claim result.value() >= 0

  @y.common_factor(@x.common_factor(@w.common_factor(big.Nat.zero()))).to_integer()
}

// `factor` has to divide all nine numbers.
pub fn Matrix.divided_by(self, factor: Integer) -> Matrix {
  claim every v: Triple { result.image(v).times(factor.value()) == @image(v) }

  Matrix { x: @x.divided_by(factor), y: @y.divided_by(factor), w: @w.divided_by(factor) }
}
