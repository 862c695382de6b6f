part of mapping

// How many times its place's vector `fit` makes of a corner's click.
spec fn multiple(clicks: Quad, places: Quad, corner: Corner) -> Int {
  (a, b) = (winding_without(clicks, 0), winding_without(clicks, 1))
  (c, d) = (winding_without(clicks, 2), winding_without(clicks, 3))
  match corner {
    0 => winding_without(places, 0) * b * c * d
    1 => a * winding_without(places, 1) * c * d
    2 => a * b * winding_without(places, 2) * d
    else => a * b * c * winding_without(places, 3)
  }
}

spec fn is_positive_multiple(v: Triple, point: Triple) -> Bool {
  v.w > 0 and v.x * point.w == point.x * v.w and v.y * point.w == point.y * v.w
}

spec fn sends(matrix: Matrix, click: Point, place: Point) -> Bool {
  is_positive_multiple(matrix.image(click.vector.value()), place.vector.value())
}

proof fn determinants_multiply(x: Triple, y: Triple, w: Triple, a: Triple, b: Triple, c: Triple) {
  claim det(
    Triple { x: x.dot(a), y: y.dot(a), w: w.dot(a) },
    Triple { x: x.dot(b), y: y.dot(b), w: w.dot(b) },
    Triple { x: x.dot(c), y: y.dot(c), w: w.dot(c) },
  ) == det(x, y, w) * det(a, b, c)
}

proof fn sign_of_product(a: Int, b: Int, c: Int, d: Int) {
  claim (a * b * c * d).sign() == a.sign() * b.sign() * c.sign() * d.sign()
}

// If the triangles agree, all four multiples have the same sign.
proof fn multiple_is_positive(clicks: Quad, places: Quad, sign: Int, corner: Corner) {
  spec a = winding_without(clicks, 0)
  spec b = winding_without(clicks, 1)
  spec c = winding_without(clicks, 2)
  spec d = winding_without(clicks, 3)
  spec s = winding_without(places, 3)

  require every i in 0..4 {
    winding_without(clicks, i) != 0 and winding_without(places, i) != 0
  }

  require winding_without(clicks, corner).sign() * winding_without(places, corner).sign()
    == d.sign() * s.sign()
  require sign == a.sign() * b.sign() * c.sign() * s.sign()

  claim multiple(clicks, places, corner) * sign > 0

  sign_of_product(winding_without(places, 0), b, c, d)
  sign_of_product(a, winding_without(places, 1), c, d)
  sign_of_product(a, b, winding_without(places, 2), d)
  sign_of_product(a, b, c, s)
  prove multiple(clicks, places, corner).sign() == sign
}

proof fn scaling_keeps_the_point(
  fitted: Triple,
  reduced: Triple,
  point: Triple,
  times: Int,
  sign: Int,
  factor: Int,
) {
  require point.w > 0, times * sign > 0, factor >= 0
  require fitted == point.times(times), reduced.times(factor) == fitted.times(sign)

  claim is_positive_multiple(reduced, point)

  prove reduced.w * factor == point.w * (times * sign)
}

// The sum of `fit`'s three terms.
spec fn blend(clicks: Quad, places: Quad, v: Triple) -> Triple {
  (a, b, c) = (clicks[0].vector.value(), clicks[1].vector.value(), clicks[2].vector.value())
  (for_a, for_b, for_c) =
    (winding_without(clicks, 0), winding_without(clicks, 1), winding_without(clicks, 2))
  first = places[0].vector.value().times(winding_without(places, 0) * for_b * for_c * det(v, b, c))
  second = places[1].vector.value().times(for_a * winding_without(places, 1) * for_c * det(v, c, a))
  third = places[2].vector.value().times(for_a * for_b * winding_without(places, 2) * det(v, a, b))
  first.plus(second).plus(third)
}

proof fn cramers_rule(p: Triple, q: Triple, r: Triple, s: Triple) {
  claim p.times(det(s, q, r)).plus(q.times(det(p, s, r))).plus(r.times(det(p, q, s)))
    == s.times(det(p, q, r))
}

// At the fourth corner, the three terms share the factor a * b * c.
proof fn common_weight(
  p: Triple,
  q: Triple,
  r: Triple,
  s: Triple,
  a: Int,
  b: Int,
  c: Int,
  i: Int,
  j: Int,
  k: Int,
  l: Int,
) {
  require p.times(i).plus(q.times(j)).plus(r.times(k)) == s.times(l)
  claim p.times(i * b * c * a).plus(q.times(a * j * c * b)).plus(r.times(a * b * k * c))
    == s.times(a * b * c * l)
}

proof fn rotations(a: Triple, b: Triple, c: Triple) {
  claim det(a, b, c) == det(b, c, a) and det(a, b, c) == det(c, a, b)
  claim det(a, a, b) == 0 and det(a, b, a) == 0
}

proof fn weights_place_each_corner(matrix: Matrix, clicks: Quad, places: Quad, corner: Corner) {
  spec v = clicks[corner].vector.value()

  require matrix.image(v) == blend(clicks, places, v)

  claim matrix.image(v) == places[corner].vector.value().times(multiple(clicks, places, corner))

  (a, b, c, d) = (
    clicks[0].vector.value(),
    clicks[1].vector.value(),
    clicks[2].vector.value(),
    clicks[3].vector.value(),
  )
  (p, q, r, s) = (
    places[0].vector.value(),
    places[1].vector.value(),
    places[2].vector.value(),
    places[3].vector.value(),
  )
  if corner == 3 {
    prove det(d, b, c) == winding_without(clicks, 0)
    prove det(d, c, a) == winding_without(clicks, 1)
    prove det(d, a, b) == winding_without(clicks, 2)
    cramers_rule(p, q, r, s)
    common_weight(
      p,
      q,
      r,
      s,
      winding_without(clicks, 0),
      winding_without(clicks, 1),
      winding_without(clicks, 2),
      winding_without(places, 0),
      winding_without(places, 1),
      winding_without(places, 2),
      winding_without(places, 3),
    )
  } else {
    prove det(a, b, c) == winding_without(clicks, 3)
    rotations(a, b, c)
    rotations(b, c, a)
    rotations(c, a, b)
    rotations(a, c, b)
    rotations(b, a, c)
    rotations(c, b, a)
    prove blend(clicks, places, v)
      == places[corner].vector.value().times(multiple(clicks, places, corner))
  }
}

proof fn least_of_four(a: Rational, b: Rational, c: Rational, d: Rational) {
  spec least = a.min(b).min(c).min(d)

  require a.below > 0, b.below > 0, c.below > 0, d.below > 0

  claim least.is_at_most(a) and least.is_at_most(b) and least.is_at_most(c) and least.is_at_most(d)

  order_is_transitive(least, a.min(b).min(c), c)
}

pub proof fn what_is_seen_has_area(clicks: Quad, places: Quad) {
  require could_be_seen(clicks, places)

  claim least_area(clicks).above > 0

  prove every corner in 0..4 { winding_without(clicks, corner) != 0 }
  prove every corner in 0..4 { area_without(clicks, corner).above > 0 }
}
