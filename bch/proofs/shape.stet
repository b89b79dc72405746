// Why counting a step's new roots gives the textbook's number of check bits.
//
// Squaring takes the powers of alpha round in cycles. A step of strength adds the whole cycle of
// its odd power if that's the cycle's lowest, and otherwise adds nothing.
part of shape

// Either a square is lower and the count is 0, or the count is the length of the cycle.
pub spec fn is_new_root_count(degree: Degree, exponent: Int, count: Int) -> Bool {
  if count == 0 {
    any times in 0..degree { square_of(degree, exponent, times) < exponent }
  } else {
    0 < count <= degree
      and square_of(degree, exponent, count) == exponent
      and every times in 1..count { square_of(degree, exponent, times) > exponent }
  }
}

spec fn is_in_cycle(degree: Degree, start: Int, count: Int, exponent: Int) -> Bool {
  any times in 0..count { square_of(degree, start, times) == exponent }
}

pub proof fn no_strength_needs_no_bits(degree: Degree) { claim check_bits_for(degree, 0) == 0 }

pub proof fn stronger_codes_need_no_fewer_bits(degree: Degree, weaker: Int, stronger: Int) {
  require weaker <= stronger
  claim check_bits_for(degree, weaker) <= check_bits_for(degree, stronger)
}

// Whether no stronger codes in these fields have room.
spec fn PageBits.is_limit(self, sector_degree: Degree, tag_degree: Degree, limit: Int) -> Bool {
  every strength: Size {
    if @has_room_for(sector_degree, tag_degree, strength) { strength <= limit }
  }
}

proof fn weaker_codes_have_room(
  page: PageBits,
  sector_degree: Degree,
  tag_degree: Degree,
  weaker: Int,
  stronger: Int,
) {
  claim if weaker <= stronger and page.has_room_for(sector_degree, tag_degree, stronger) {
    page.has_room_for(sector_degree, tag_degree, weaker)
  }

  if weaker > stronger { return }
  stronger_codes_need_no_fewer_bits(sector_degree, weaker, stronger)

  // The same goes for the tag's check bits.
  stronger_codes_need_no_fewer_bits(tag_degree, weaker, stronger)
}

pub proof fn one_step_stronger(degree: Degree, strength: Int, count: Int) {
  require 0 <= strength, 2 * (strength + 1) < order_of(degree)
  require is_new_root_count(degree, 2 * strength + 1, count)
  claim check_bits_for(degree, strength + 1) == check_bits_for(degree, strength) + count

  odd = 2 * strength + 1
  prove every exponent in 1..order_of(degree) {
    Int(is_root(degree, strength + 1, exponent))
      == Int(is_root(degree, strength, exponent)) + Int(is_in_cycle(degree, odd, count, exponent))
  } by {
    new_roots_are_in_cycle(degree, strength, count, exponent)
    cycle_is_new_roots(degree, strength, count, exponent)
  }

  // So the stronger code has the weaker one's roots and the cycle's, and counts none twice.
  exponents = range_list(1, order_of(degree))
  prove exponents.count(exponent => is_root(degree, strength + 1, exponent))
    == exponents.count(exponent => is_root(degree, strength, exponent))
      + exponents.count(exponent => is_in_cycle(degree, odd, count, exponent))
  cycle_has_no_repeats(degree, odd, count)
}

proof fn new_roots_are_in_cycle(degree: Degree, strength: Int, count: Int, exponent: Int) {
  require 0 <= strength, 2 * (strength + 1) < order_of(degree), 0 < exponent < order_of(degree)
  require is_new_root_count(degree, 2 * strength + 1, count)
  claim if is_root(degree, strength + 1, exponent) and not is_root(degree, strength, exponent) {
    is_in_cycle(degree, 2 * strength + 1, count, exponent)
  }

  odd = 2 * strength + 1
  if is_root(degree, strength, exponent) { return }
  squaring_comes_round(degree, exponent)
  prove every times in 0..3 * degree { square_of(degree, exponent, times) >= odd } by {
    cycle_repeats(degree, exponent, degree, times)
  }

  // The step's even power is the square of a lower one, so it's the odd one that's reached.
  prove every times in 0..degree {
    if square_of(degree, exponent, times) == odd + 1 {
      square_of(degree, exponent, times + degree - 1) == odd
    }
  } by {
    squares_add_up(degree, exponent, degree, times)
    doubling_mod_order(degree, square_of(degree, exponent, times + degree - 1))
  }

  prove every times in 0..2 * degree {
    if square_of(degree, exponent, times) == odd { is_in_cycle(degree, odd, count, exponent) }
  } by {
    squares_add_up(degree, exponent, degree, degree)
    squares_add_up(degree, exponent, times, 2 * degree - times)
    prove every more in 0..degree { square_of(degree, odd, more) >= odd } by {
      squares_add_up(degree, exponent, times, more)
    }

    cycle_repeats(degree, odd, count, 2 * degree - times)
  }
}

proof fn cycle_is_new_roots(degree: Degree, strength: Int, count: Int, exponent: Int) {
  require 0 <= strength, 2 * (strength + 1) < order_of(degree)
  require is_new_root_count(degree, 2 * strength + 1, count)
  claim if is_in_cycle(degree, 2 * strength + 1, count, exponent) {
    is_root(degree, strength + 1, exponent) and not is_root(degree, strength, exponent)
  }

  odd = 2 * strength + 1
  prove every times in 0..count {
    if square_of(degree, odd, times) == exponent {
      is_root(degree, strength + 1, exponent) and not is_root(degree, strength, exponent)
    }
  } by {
    squares_add_up(degree, odd, times, count - times)
    prove every more in 0..degree { square_of(degree, exponent, more) >= odd } by {
      squares_add_up(degree, odd, times, more)
      cycle_repeats(degree, odd, count, times + more)
    }
  }
}

proof fn cycle_has_no_repeats(degree: Degree, start: Int, count: Int) {
  require 0 < start < order_of(degree), 0 <= count <= degree
  require every times in 1..count { square_of(degree, start, times) != start }
  claim range_list(1, order_of(degree))
      .count(exponent => is_in_cycle(degree, start, count, exponent))
    == count
  decreases count

  if count == 0 { return }
  cycle_has_no_repeats(degree, start, count - 1)
  last = square_of(degree, start, count - 1)
  prove every times in 0..count - 1 { square_of(degree, start, times) != last } by {
    squaring_is_one_to_one(degree, start, times, count - 1)
  }

  count_differs_at(
    range_list(1, order_of(degree)),
    last - 1,
    exponent => is_in_cycle(degree, start, count, exponent),
    exponent => is_in_cycle(degree, start, count - 1, exponent),
  )
}

proof fn squaring_is_one_to_one(degree: Degree, start: Int, fewer: Int, more: Int) {
  require 0 < start < order_of(degree), 0 <= fewer <= more
  claim if square_of(degree, start, fewer) == square_of(degree, start, more) {
    square_of(degree, start, more - fewer) == start
  }

  decreases fewer

  if fewer > 0 { squaring_is_one_to_one(degree, start, fewer - 1, more - 1) }
}

proof fn cycle_repeats(degree: Degree, start: Int, count: Int, times: Int) {
  require count > 0, times >= 0, square_of(degree, start, count) == start
  claim is_in_cycle(degree, start, count, square_of(degree, start, times))
  decreases times

  if times >= count {
    cycle_repeats(degree, start, count, times - count)
    squares_add_up(degree, start, count, times - count)
  }
}

proof fn squares_add_up(degree: Degree, start: Int, first: Int, more: Int) {
  require first >= 0, more >= 0
  claim square_of(degree, square_of(degree, start, first), more)
    == square_of(degree, start, first + more)
  decreases more

  if more > 0 { squares_add_up(degree, start, first, more - 1) }
}

proof fn squaring_comes_round(degree: Degree, exponent: Int) {
  require 0 < exponent < order_of(degree)
  claim square_of(degree, exponent, degree) == exponent

  order = order_of(degree)
  wraps = wraps_in(degree, exponent, degree)
  prove square_of(degree, exponent, degree) - exponent == (exponent - wraps) * order
  prove exponent == wraps
}

// How many times the order is taken off, in all.
spec fn wraps_in(degree: Degree, exponent: Int, times: Int) -> Int {
  require 0 < exponent < order_of(degree), 0 <= times <= degree
  claim square_of(degree, exponent, times) + result * order_of(degree) == exponent * (1 << times)

  if times == 0 { return 0 }
  before = square_of(degree, exponent, times - 1)
  proof doubling_mod_order(degree, before)
  2 * wraps_in(degree, exponent, times - 1) + Int(2 * before >= order_of(degree))
}

proof fn doubling_mod_order(degree: Degree, exponent: Int) {
  require 0 <= exponent < order_of(degree)
  claim 2 * exponent % order_of(degree)
    == 2 * exponent - if 2 * exponent >= order_of(degree) { order_of(degree) } else { 0 }
}
