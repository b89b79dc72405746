// Chooses the strongest BCH code that fits a sector, without building any of the candidates.
//
// A code that corrects t flips has a check bit for each root of its generator polynomial. The roots
// are alpha^1 to alpha^2t and their repeated squares. That's `degree * t` roots at most, but strong
// codes have fewer, so they're counted exactly.
must only panic explicitly

part proofs/shape

import ./field { Degree, max_degree, min_degree, order_of }

pub type Shape {
  pub readonly degree: Degree,
  pub readonly strength: Size,
  pub readonly check_bits: Size,
}
  claim 2 * @strength < order_of(@degree) and @check_bits < order_of(@degree)
  claim @check_bits == check_bits_for(@degree, @strength)
  claim @strength == 0 or @check_bits > 0

// Returns the code that corrects the most flips in `data_bits` with at most `room` check bits. Of
// equally strong codes, it's the one in the smallest field. Its strength is 0 if none fits.
pub fn strongest(data_bits: Size, room: Size) -> Shape {
  claim result.strength == 0 or fits(result.degree, result.strength, data_bits, room)
  claim every degree: Degree {
    every strength: Size {
      if fits(degree, strength, data_bits, room) { strength <= result.strength }
    }
  }

  var best = Shape { degree: min_degree, strength: 0, check_bits: 0 }
  for degree in min_degree..=max_degree {
    shape = strongest_in(degree, data_bits, room)
    if shape.strength > best.strength { best = shape }
  }

  best
}

fn strongest_in(degree: Degree, data_bits: Size, room: Size) -> Shape {
  claim result.degree == degree
  claim result.strength == 0 or fits(degree, result.strength, data_bits, room)
  claim every strength: Size {
    if fits(degree, strength, data_bits, room) { strength <= result.strength }
  }

  order = order_of(degree)
  limit = min(room, order - data_bits)
  var strength: Size = 0, check_bits: Size = 0
  while 2 * (strength + 1) < order {
    invariant check_bits == check_bits_for(degree, strength)
    decreases order - strength

    needed = check_bits + new_root_count(degree, 2 * strength + 1)
    proof one_step_stronger(degree, strength, needed - check_bits)
    if needed > limit { break }
    (strength, check_bits) = (strength + 1, needed)
  }

  // The next step of strength didn't fit, so no later one does.
  prove every stronger: Size {
    if stronger > strength and 2 * stronger < order { check_bits_for(degree, stronger) > limit }
  } by {
    // Each step of strength adds roots, and never takes any away.
    stronger_codes_need_no_fewer_bits(degree, strength + 1, stronger)
  }

  Shape { degree, strength, check_bits }
}

// Returns how many roots a generator gains from alpha^exponent and its repeated squares. That's
// none if a lower power of alpha is among them, since it has brought them all in already.
pub fn new_root_count(degree: Degree, exponent: Int) -> Size {
  require 0 < exponent < order_of(degree)
  claim result <= degree
  claim is_new_root_count(degree, exponent, result)

  proof squaring_comes_round(degree, exponent)
  order = order_of(degree)
  var squared = exponent
  for count in 1..degree {
    invariant every times in 1..count { square_of(degree, exponent, times) > exponent }

    prove square_of(degree, exponent, count) == 2 * squared % order
    squared = 2 * squared % order
    if squared < exponent { return 0 }
    if squared == exponent { return count }
  }

  degree  // Squaring any element this many times gives it back.
}

// A code has a check bit for each power of alpha that's a root of its generator.
pub spec fn check_bits_for(degree: Degree, strength: Int) -> Int {
  opaque

  claim 0 <= result < order_of(degree)

  range_list(1, order_of(degree)).count(exponent => is_root(degree, strength, exponent))
}

// This is the textbook's definition: a root, or one of its repeated squares, is among alpha^1 to
// alpha^(2 * strength).
spec fn is_root(degree: Degree, strength: Int, exponent: Int) -> Bool {
  any times in 0..degree { square_of(degree, exponent, times) <= 2 * strength }
}

// The exponent of alpha^exponent, once that's been squared this many times.
spec fn square_of(degree: Degree, exponent: Int, times: Int) -> Int {
  claim if 0 < exponent < order_of(degree) { 0 < result < order_of(degree) }

  if times <= 0 {
    exponent
  } else {
    2 * square_of(degree, exponent, times - 1) % order_of(degree)
  }
}

// Whether there's such a code, its check bits fit the room, and its field can number all the bits.
pub spec fn fits(degree: Degree, strength: Int, data_bits: Int, room: Int) -> Bool {
  check_bits = check_bits_for(degree, strength)
  2 * strength < order_of(degree)
    and check_bits <= room
    and data_bits + check_bits <= order_of(degree)
}
