part of sum

spec fn floor_root(n: Int) -> Int {
  claim result >= 0 and (n < 0 or result * result <= n) and n < (result + 1) * (result + 1)

  if n <= 0 { return 0 }
  below = floor_root(n - 1)
  if (below + 1) * (below + 1) <= n { below + 1 } else { below }
}

// Whatever is from `down` to `up`, divided by `factor`, rounds down to `low` and up to `high`.
spec fn are_closest(low: Int, high: Int, down: Int, up: Int, factor: Int) -> Bool {
  low * factor <= down
    and up < (low + 1) * factor
    and up <= high * factor
    and (high - 1) * factor < down
}

proof fn root_of_quotient(square: Rational, scale: Int, quotient: Int, rest: Int, root: Int) {
  require square.above >= 0, 0 <= rest < square.below
  require square.above * (scale * scale) == quotient * square.below + rest
  require root >= 0, root * root <= quotient.abs() < (root + 1) * (root + 1)

  claim root_down(square, scale) == root
  claim root_up(square, scale)
    == if rest == 0 and root * root == quotient { root } else { root + 1 }

  prove quotient >= 0
}

proof fn roots_keep_order(a: Int, b: Int) {
  require b >= 0, a * a <= b * b

  claim a <= b
}

proof fn down_is_below_up(p: Rational, q: Rational, j: Int, k: Int) {
  require p.above >= 0, p.below > 0, q.above >= 0, q.below > 0, p.equals(q), j > 0, k > 0

  claim k * root_down(p, j) <= j * root_up(q, k)

  (down, up) = (root_down(p, j), root_up(q, k))
  mul_monotonic(down * down * p.below, p.above * j * j, k * k * q.below)
  mul_monotonic(q.above * k * k, up * up * q.below, j * j * p.below)
  scaling_keeps_order((k * down) * (k * down), (j * up) * (j * up), p.below * q.below)
  roots_keep_order(k * down, j * up)
}

// Rounding down on one grid never gives more than rounding up on another.
proof fn grids_agree(a: Roots, b: Roots, j: Int, k: Int) {
  decreases a.squares.size

  require a.is_valid(), b.is_valid(), a.has_the_terms_of(b), j > 0, k > 0

  claim k * a.down(j) <= j * b.up(k)

  if a.squares.size > 0 {
    at = a.squares.size - 1
    (p, q) = (Roots { squares: a.squares[..at] }, Roots { squares: b.squares[..at] })
    grids_agree(p, q, j, k)
    down_is_below_up(a.squares[at], b.squares[at], j, k)
  }
}

proof fn one_grid_settles_it(sum: Roots, low: Int, high: Int, scale: Int, finer: Int) {
  spec fine = scale * finer

  require sum.is_valid(), scale > 0, finer > 0
  require are_closest(low, high, sum.down(fine), sum.up(fine), finer)

  claim sum.is_just_between(low, high, scale)

  prove every grid: Grid {
    if grid.scale > 0 {
      low * grid.scale <= sum.up(grid.scale) * scale
        and sum.down(grid.scale) * scale <= high * grid.scale
    }
  } by {
    grids_agree(sum, sum, fine, grid.scale)
    grids_agree(sum, sum, grid.scale, fine)
    mul_monotonic(low * finer, sum.down(fine), grid.scale)
  }
}

proof fn cutting_off_keeps_the_digits(sum: Roots, cut_off: Rational, text: [u8], places: Size) {
  require sum.is_valid(), cut_off.below == 10 * power(10, places), cut_off.rounds_to(text, places)
  require sum.is_at_least(cut_off.above, cut_off.below),
    not sum.is_at_least(cut_off.above + 1, cut_off.below)

  claim sum.rounds_to(text, places)

  scale = power(10, places)
  prove every grid: Grid { sum.up(grid.scale) >= 0 }

  if count_in(text, places) is some(count) {
    scaling_keeps_order(10 * count - cut_off.above, -5, scale)
  }
}

pub proof fn same_terms_gain_nothing(from: Roots, to: Roots, scale: Int) {
  require from.is_valid(), to.is_valid(), to.has_the_terms_of(from), scale > 0

  claim to.gains_at_most(from, Rational { above: 0, below: scale })

  prove every grid: Grid {
    if grid.scale > 0 { to.down(grid.scale) <= from.up(grid.scale) }
  } by {
    grids_agree(to, from, grid.scale, grid.scale)
  }
}

pub proof fn sum_gain_is_bounded(from: Roots, to: Roots, low: Int, high: Int, limit: Rational) {
  require from.is_at_least(low, limit.below),
    to.is_at_most(high, limit.below),
    high - low <= limit.above

  claim to.gains_at_most(from, limit)
}

pub proof fn order_keeps_bounds(a: Roots, b: Roots, ours: Int, theirs: Int, scale: Int) {
  require is_permutation(a.squares, b.squares), scale > 0

  claim if a.is_at_least(ours, scale) and not b.is_at_least(theirs, scale) { ours < theirs }
  claim if a.is_at_most(ours, scale) and not b.is_at_most(theirs, scale) { ours > theirs }
}
