part of mapping

proof fn cancel(a: Int, b: Int, factor: Int) {
  require factor != 0, a * factor == b * factor

  claim a == b
}

proof fn same_direction(a: Triple, b: Triple, c: Triple) {
  require b.w > 0, is_positive_multiple(a, b)

  claim is_positive_multiple(a, c) == is_positive_multiple(b, c)
}

spec fn image_of(matrix: Matrix, point: Point) -> Triple {
  opaque
  matrix.image(point.vector.value())
}

spec fn volume(a: Triple, b: Triple, c: Triple) -> Int {
  opaque
  det(a, b, c)
}

spec fn volume_of(matrix: Matrix) -> Int {
  opaque
  matrix.det()
}

proof fn volumes_of_multiples(a: Triple, b: Triple, c: Triple, p: Triple, q: Triple, r: Triple) {
  require is_positive_multiple(a, p), is_positive_multiple(b, q), is_positive_multiple(c, r)

  claim volume(a, b, c) * (p.w * q.w * r.w) == volume(p, q, r) * (a.w * b.w * c.w)
}

spec fn volume_without(vectors: [Triple; 4], corner: Corner) -> Int {
  [a, b, c, d] = vectors
  match corner {
    0 => volume(d, b, c)
    1 => volume(a, d, c)
    2 => volume(a, b, d)
    else => volume(a, b, c)
  }
}

spec fn images_of(matrix: Matrix, quad: Quad) -> [Triple; 4] {
  [
    image_of(matrix, quad[0]),
    image_of(matrix, quad[1]),
    image_of(matrix, quad[2]),
    image_of(matrix, quad[3]),
  ]
}

proof fn volume_of_images(matrix: Matrix, a: Point, b: Point, c: Point) {
  claim volume(image_of(matrix, a), image_of(matrix, b), image_of(matrix, c))
    == volume_of(matrix) * winding(a, b, c)

  Matrix { x, y, w } = matrix
  (p, q, r) = (a.vector.value(), b.vector.value(), c.vector.value())
  determinants_multiply(x.value(), y.value(), w.value(), p, q, r)
}

proof fn volumes_of_images(matrix: Matrix, quad: Quad, corner: Corner) {
  claim volume_without(images_of(matrix, quad), corner)
    == volume_of(matrix) * winding_without(quad, corner)

  [a, b, c, d] = quad
  match corner {
    0 => volume_of_images(matrix, d, b, c)
    1 => volume_of_images(matrix, a, d, c)
    2 => volume_of_images(matrix, a, b, d)
    else => volume_of_images(matrix, a, b, c)
  }
}

spec fn sends_corners(matrix: Matrix, clicks: Quad, places: Quad) -> Bool {
  every corner in 0..4 {
    is_positive_multiple(image_of(matrix, clicks[corner]), places[corner].vector.value())
  }
}

proof fn matrix_is_invertible(matrix: Matrix, clicks: Quad, places: Quad) {
  require sends_corners(matrix, clicks, places), winding_without(places, 3) != 0

  claim volume_of(matrix) != 0

  [a, b, c, _] = images_of(matrix, clicks)
  (p, q, r) = (places[0].vector.value(), places[1].vector.value(), places[2].vector.value())
  volumes_of_images(matrix, clicks, 3)
  volumes_of_multiples(a, b, c, p, q, r)
  if volume_of(matrix) == 0 { cancel(volume(p, q, r), 0, a.w * b.w * c.w) }
}

// Two triangles share two corners, so their volumes compare as the depths of their third ones do.
proof fn depths_compare(
  volumes: (Int, Int),
  windings: (Int, Int),
  common: (Int, Int),
  first: (Int, Int),
  second: (Int, Int),
) {
  require volumes.0 != 0, windings.0 != 0, windings.1 != 0, common.1 > 0
  require volumes.0 * windings.0 * (common.1 * first.1)
    == volumes.1 * windings.0 * (common.0 * first.0)
  require volumes.0 * windings.1 * (common.1 * second.1)
    == volumes.1 * windings.1 * (common.0 * second.0)

  claim first.0 * second.1 == first.1 * second.0

  (left, right) = (volumes.0 * common.1, volumes.1 * common.0)
  cancel(left * first.1, right * first.0, windings.0)
  big.multiply_both_sides(first.0, left * second.1, right * second.0)
}

proof fn scaled_alike(a: Triple, b: Triple, i: Int, j: Int) {
  require is_positive_multiple(a, b), b.w > 0, a.w * i == b.w * j

  claim a.times(i) == b.times(j)
}

proof fn corners_scale_alike(
  ours: [Triple; 4],
  theirs: [Triple; 4],
  volumes: (Int, Int),
  clicks: Quad,
) {
  require volumes.0 != 0
  require every at in 0..4 {
    winding_without(clicks, at) != 0
      and theirs[at].w > 0
      and is_positive_multiple(ours[at], theirs[at])
  }

  require every at in 0..4 {
    volume_without(ours, at) == volumes.0 * winding_without(clicks, at)
      and volume_without(theirs, at) == volumes.1 * winding_without(clicks, at)
  }

  claim every at in 0..3 { ours[at].times(theirs[3].w) == theirs[at].times(ours[3].w) }

  [a, b, c, d] = ours
  [p, q, r, s] = theirs
  volumes_of_multiples(a, b, c, p, q, r)
  volumes_of_multiples(d, b, c, s, q, r)
  depths_compare(
    volumes,
    (winding_without(clicks, 3), winding_without(clicks, 0)),
    (b.w * c.w, q.w * r.w),
    (a.w, p.w),
    (d.w, s.w),
  )
  scaled_alike(a, p, s.w, d.w)
  volumes_of_multiples(a, d, c, p, s, r)
  depths_compare(
    volumes,
    (winding_without(clicks, 3), winding_without(clicks, 1)),
    (a.w * c.w, p.w * r.w),
    (b.w, q.w),
    (d.w, s.w),
  )
  scaled_alike(b, q, s.w, d.w)
  volumes_of_multiples(a, b, d, p, q, s)
  depths_compare(
    volumes,
    (winding_without(clicks, 3), winding_without(clicks, 2)),
    (a.w * b.w, p.w * q.w),
    (c.w, r.w),
    (d.w, s.w),
  )
  scaled_alike(c, r, s.w, d.w)
}

proof fn three_zeros_are_enough(row: Triple, a: Triple, b: Triple, c: Triple, v: Triple) {
  require volume(a, b, c) != 0, row.dot(a) == 0, row.dot(b) == 0, row.dot(c) == 0

  claim row.dot(v) == 0

  cancel(row.dot(v), 0, det(a, b, c))
}

spec fn row_difference(a: Vector, b: Vector, i: Int, j: Int) -> Triple {
  opaque
  a.value().times(i).plus(b.value().times(-j))
}

proof fn differences_vanish(m: Matrix, n: Matrix, i: Int, j: Int, point: Point) {
  spec v = point.vector.value()

  claim are_scaled_at(m, n, i, j, point)
    == (row_difference(m.x, n.x, i, j).dot(v) == 0
      and row_difference(m.y, n.y, i, j).dot(v) == 0
      and row_difference(m.w, n.w, i, j).dot(v) == 0)

  (ours, theirs) = (image_of(m, point), image_of(n, point))
  prove row_difference(m.x, n.x, i, j).dot(v) == ours.x * i - theirs.x * j
  prove row_difference(m.y, n.y, i, j).dot(v) == ours.y * i - theirs.y * j
  prove row_difference(m.w, n.w, i, j).dot(v) == ours.w * i - theirs.w * j
}

spec fn are_scaled_at(m: Matrix, n: Matrix, i: Int, j: Int, point: Point) -> Bool {
  image_of(m, point).times(i) == image_of(n, point).times(j)
}

proof fn three_points_settle_a_matrix(
  m: Matrix,
  n: Matrix,
  i: Int,
  j: Int,
  quad: Quad,
  point: Point,
) {
  require winding_without(quad, 3) != 0, every at in 0..3 { are_scaled_at(m, n, i, j, quad[at]) }

  claim are_scaled_at(m, n, i, j, point)

  (a, b, c) = (quad[0].vector.value(), quad[1].vector.value(), quad[2].vector.value())
  v = point.vector.value()
  differences_vanish(m, n, i, j, quad[0])
  differences_vanish(m, n, i, j, quad[1])
  differences_vanish(m, n, i, j, quad[2])
  differences_vanish(m, n, i, j, point)
  three_zeros_are_enough(row_difference(m.x, n.x, i, j), a, b, c, v)
  three_zeros_are_enough(row_difference(m.y, n.y, i, j), a, b, c, v)
  three_zeros_are_enough(row_difference(m.w, n.w, i, j), a, b, c, v)
}

proof fn matrices_send_alike(
  m: Matrix,
  n: Matrix,
  clicks: Quad,
  places: Quad,
  click: Point,
  place: Point,
) {
  require not has_three_in_line(clicks), not has_three_in_line(places)
  require sends_corners(m, clicks, places), sends_corners(n, clicks, places)
  require is_positive_multiple(image_of(n, click), place.vector.value())

  claim is_positive_multiple(image_of(m, click), place.vector.value())

  (ours, theirs) = (images_of(m, clicks), images_of(n, clicks))
  matrix_is_invertible(m, clicks, places)
  prove every at in 0..4 { is_positive_multiple(ours[at], theirs[at]) } by {
    same_direction(ours[at], places[at].vector.value(), theirs[at])
  }

  prove every at in 0..4 {
    volume_without(ours, at) == volume_of(m) * winding_without(clicks, at)
      and volume_without(theirs, at) == volume_of(n) * winding_without(clicks, at)
  } by {
    volumes_of_images(m, clicks, at)
  }

  corners_scale_alike(ours, theirs, (volume_of(m), volume_of(n)), clicks)
  three_points_settle_a_matrix(m, n, theirs[3].w, ours[3].w, clicks, click)
  (landed, seen) = (image_of(m, click), image_of(n, click))
  scaling_keeps_the_point(seen, landed, seen, 1, ours[3].w, theirs[3].w)
}

proof fn going_back(back: Matrix, from: Triple, image: Triple, to: Triple, factor: Int) {
  require from.w > 0,
    to.w > 0,
    factor > 0,
    back.image(image) == from.times(factor),
    is_positive_multiple(image, to)

  claim is_positive_multiple(back.image(to), from)

  scaling_keeps_the_point(back.image(image), back.image(to), from, factor, to.w, image.w)
}

proof fn image_scales(matrix: Matrix, v: Triple, factor: Int) {
  claim matrix.image(v.times(factor)) == matrix.image(v).times(factor)
}

proof fn adjugate_cancels(matrix: Matrix, v: Triple) {
  claim matrix.image(matrix.adjugate_image(v)) == v.times(volume_of(matrix))
  claim matrix.adjugate_image(matrix.image(v)) == v.times(volume_of(matrix))
}

proof fn adjugate_undoes(matrix: Matrix, back: Matrix, pixel: Point, place: Point) {
  spec sign = volume_of(matrix).sign()

  require sign != 0, every v: Triple { back.image(v) == matrix.adjugate_image(v).times(sign) }

  claim sends(back, place, pixel) == sends(matrix, pixel, place)

  (u, v) = (pixel.vector.value(), place.vector.value())
  factor = volume_of(matrix) * sign
  if sends(matrix, pixel, place) {
    adjugate_cancels(matrix, u)
    going_back(back, u, matrix.image(u), v, factor)
  }

  if sends(back, place, pixel) {
    adjugate_cancels(matrix, v)
    image_scales(matrix, matrix.adjugate_image(v), sign)
    going_back(matrix, v, back.image(v), u, factor)
  }
}
