part of sheet

proof fn moving_keeps_distances(a: Point, b: Point, origin: Point) {
  claim a.minus(origin).separation(b.minus(origin)).equals(a.separation(b))

  (p, q, w) = (a.minus(origin), b.minus(origin), origin.vector.w.value())
  (dx, dy) = (a.x_value().minus(b.x_value()), a.y_value().minus(b.y_value()))
  (ex, ey) = (p.x_value().minus(q.x_value()), p.y_value().minus(q.y_value()))
  prove ex.above == w * w * dx.above
    and ey.above == w * w * dy.above
    and ex.below == w * w * dx.below
  equal_sides(ex.above, ey.above, ex.below, dx.above, dy.above, dx.below)
}

proof fn moving_keeps_winding(a: Point, b: Point, c: Point, origin: Point) {
  claim winding(a.minus(origin), b.minus(origin), c.minus(origin)).sign() == winding(a, b, c).sign()

  w = origin.vector.w.value()
  prove winding(a.minus(origin), b.minus(origin), c.minus(origin)) == w * w * w * winding(a, b, c)
}
