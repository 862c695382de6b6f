part of fraction

// Rounding a square down first doesn't change its root, once that's rounded down.
proof fn floor_keeps_the_root(square: Rational, scale: Int, floor: Int, root: Int) {
  require square.below > 0, square.above >= 0
  require is_rounded_quotient(floor, square.above * (scale * scale), square.below, :floor)
  require root >= 0, root * root <= floor.abs() < (root + 1) * (root + 1)

  claim is_floor_of_root(root, square, scale)

  mul_nonnegative(square.above, scale * scale)
  prove floor >= 0
  mul_monotonic(root * root, floor, square.below)
  mul_monotonic(floor + 1, (root + 1) * (root + 1), square.below)
}

proof fn one_more_place_is_enough(square: Rational, scale: Int, finer: Int, count: Int) {
  require square.below > 0, scale > 0, is_floor_of_root(finer, square, 10 * scale)
  require is_rounded_quotient(count, finer * scale, 10 * scale, :half_up)

  claim is_nearest_root(count, square, scale)

  scaling_keeps_order(10 * count - finer, 5, scale)
  scaling_keeps_order(10 * count - finer, -5, scale)
  prove 10 * count - 5 <= finer < 10 * count + 5
  (low, high) = (5 * max(2 * count - 1, 0), 5 * (2 * count + 1))
  product_grows(low, low, finer, finer)
  product_grows(finer + 1, finer + 1, high, high)
  mul_monotonic(low * low, finer * finer, square.below)
  mul_monotonic((finer + 1) * (finer + 1), high * high, square.below)
}

proof fn digits_are_single_bytes(text: [u8]) {
  require every byte in text { '0' <= byte <= '9' }

  claim text.char_count() == text.size
}

proof fn point_reads_back(count: Int, places: Size, sign: [u8], digits: [u8]) {
  require if count < 0 { sign == "-" } else { sign == "" }
  require digits == decimal(count.abs()).pad_start(places + 1, '0')

  claim digits.size > places
  claim if places == 0 {
    count_in(sign + digits, places) == count
  } else {
    point = digits.size - places
    count_in(sign + digits[..point] + "." + digits[point..], places) == count
  }

  digits_are_single_bytes(decimal(count.abs()))
  prove sign + digits == zero_padded(count, sign.size + places + 1)

  int_reads_back(count, sign.size + places + 1)
  at = digits.size - places
  text = sign + digits[..at] + "." + digits[at..]
  prove text[..sign.size + at] + text[sign.size + at + 1..] == sign + digits
}

pub proof fn order_is_transitive(a: Rational, b: Rational, c: Rational) {
  require a.below > 0, b.below > 0, c.below > 0, a.is_at_most(b), b.is_at_most(c)

  claim a.is_at_most(c)

  mul_monotonic(a.above * b.below, b.above * a.below, c.below)
  mul_monotonic(b.above * c.below, c.above * b.below, a.below)
  scaling_keeps_order(a.above * c.below, c.above * a.below, b.below)
}
