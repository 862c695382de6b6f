part of fraction

// Rounding a square down first doesn't change its root, once that's rounded down.
proof fn floor_keeps_the_root(square: Rational, scale: Int, floor: Int, root: Int) {
  require square.below > 0, square.above >= 0
  require is_rounded_quotient(floor, square.above * (scale * scale), square.below, :floor)
  require root >= 0, root * root <= floor.abs() < (root + 1) * (root + 1)

  claim is_floor_of_root(root, square, scale)
}

proof fn one_more_place_is_enough(square: Rational, scale: Int, finer: Int, count: Int) {
  require square.below > 0, scale > 0, is_floor_of_root(finer, square, 10 * scale)
  require is_rounded_quotient(count, finer * scale, 10 * scale, :half_up)

  claim is_nearest_root(count, square, scale)

  scaling_keeps_order(10 * count - finer, 5, scale)
  scaling_keeps_order(10 * count - finer, -5, scale)
}

proof fn digits_are_single_bytes(text: [u8]) {
  require every byte in text { '0' <= byte <= '9' }

  claim text.char_count() == text.size
}

proof fn point_reads_back(count: Int, places: Size, sign: [u8], digits: [u8]) {
  require if count < 0 { sign == "-" } else { sign == "" }
  require digits == decimal(count.abs()).pad_start(places + 1, '0')

  claim digits.size > places
  claim if places == 0 {
    count_in(sign + digits, places) == count
  } else {
    point = digits.size - places
    count_in(sign + digits[..point] + "." + digits[point..], places) == count
  }

  digits_are_single_bytes(decimal(count.abs()))
  prove sign + digits == zero_padded(count, sign.size + places + 1)

  int_reads_back(count, sign.size + places + 1)
}

pub proof fn order_is_transitive(a: Rational, b: Rational, c: Rational) {
  require a.below > 0, b.below > 0, c.below > 0, a.is_at_most(b), b.is_at_most(c)

  claim a.is_at_most(c)
}
