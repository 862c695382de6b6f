part of drawing

proof fn equal_lengths_magnify_alike(square: Rational, a: Rational, b: Rational, zoom: Rational) {
  require a.equals(b)

  claim square.times(a.times(zoom).squared()).equals(square.times(b.times(zoom).squared()))

  equals_multiply(a, b, zoom, zoom)
}

proof fn equals_multiply(a: Rational, b: Rational, p: Rational, q: Rational) {
  require a.equals(b), p.equals(q)

  claim a.times(p).equals(b.times(q))
}
