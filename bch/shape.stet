// Chooses the strongest BCH code that fits a sector, without building any of the candidates.
//
// A code that corrects t flips has a check bit for each root of its generator polynomial. The roots
// are alpha^1 to alpha^2t and their repeated squares. That's `degree * t` roots at most, but strong
// codes have fewer, so they're counted exactly.
must only panic explicitly

part proofs/shape

import ./field { Degree, max_degree, min_degree, order_of }

pub type Shape {
  pub readonly degree: Degree,
  pub readonly strength: Size,
  pub readonly check_bits: Size,
}
  claim 2 * @strength < order_of(@degree) and @check_bits < order_of(@degree)
  claim @check_bits == check_bits_for(@degree, @strength)
  claim @strength == 0 or @check_bits > 0

// Returns the code that corrects the most flips in `data_bits` with at most `room` check bits. Of
// equally strong codes, it's the one in the smallest field. Its strength is 0 if none fits.
pub fn strongest(data_bits: Size, room: Size) -> Shape {
  claim result.strength == 0 or fits(result.degree, result.strength, data_bits, room)
  claim every degree: Degree {
    every strength: Size {
      if fits(degree, strength, data_bits, room) { strength <= result.strength }
    }
  }

  var best = Shape { degree: min_degree, strength: 0, check_bits: 0 }
  for degree in min_degree..=max_degree {
    shape = strongest_in(degree, data_bits, room)
    if shape.strength > best.strength { best = shape }
  }

  best
}

fn strongest_in(degree: Degree, data_bits: Size, room: Size) -> Shape {
  claim result.degree == degree
  claim result.strength == 0 or fits(degree, result.strength, data_bits, room)
  claim every strength: Size {
    if fits(degree, strength, data_bits, room) { strength <= result.strength }
  }

  order = order_of(degree)
  limit = min(room, order - data_bits)
  var strength: Size = 0, check_bits: Size = 0
  while 2 * (strength + 1) < order {
    invariant check_bits == check_bits_for(degree, strength)
    decreases order - strength

    needed = check_bits + new_root_count(degree, 2 * strength + 1)
    proof one_step_stronger(degree, strength, needed - check_bits)
    if needed > limit { break }
    (strength, check_bits) = (strength + 1, needed)
  }

  // The next step of strength didn't fit, so no later one does.
  prove every stronger: Size {
    if stronger > strength and 2 * stronger < order { check_bits_for(degree, stronger) > limit }
  } by {
    // Each step of strength adds roots, and never takes any away.
    stronger_codes_need_no_fewer_bits(degree, strength + 1, stronger)
  }

  Shape { degree, strength, check_bits }
}

// A page's sectors and its tag, and the room that all of their check bits have to share.
pub data TaggedPage { sector_count: Size, sector_bits: Size, tag_bits: Size, room: Int }
  where sector_count > 0 and room >= 0

pub data Shapes { sector: Shape, tag: Shape } where sector.strength == tag.strength

// Returns the codes for the sectors and the tag, at the greatest strength that both can have. Each
// is in the smallest field that gives it that strength, which is 0 if nothing fits.
pub fn strongest_with_tag(page: TaggedPage) -> Shapes {
  spec strength = result.sector.strength

  claim strength == 0 or page.has_room_for(result.sector.degree, result.tag.degree, strength)
  claim every sector_degree: Degree {
    every tag_degree: Degree {
      every other: Size {
        if page.has_room_for(sector_degree, tag_degree, other) { other <= strength }
      }
    }
  }

  no_code = Shape { degree: min_degree, strength: 0, check_bits: 0 }
  var best = Shapes { sector: no_code, tag: no_code }
  for sector_degree in min_degree..max_degree + 1 {
    // No pair of fields that's been tried has stronger codes than the best so far.
    invariant every smaller in min_degree..sector_degree {
      every degree: Degree { page.is_limit(smaller, degree, best.sector.strength) }
    }

    spec earlier = best.sector.strength
    for tag_degree in min_degree..max_degree + 1 {
      invariant earlier <= best.sector.strength and every smaller in min_degree..tag_degree {
        page.is_limit(sector_degree, smaller, best.sector.strength)
      }

      shapes = strongest_in_both(sector_degree, tag_degree, page)
      if shapes.sector.strength > best.sector.strength { best = shapes }
    }
  }

  best
}

fn strongest_in_both(sector_degree: Degree, tag_degree: Degree, page: TaggedPage) -> Shapes {
  claim result.sector.degree == sector_degree and result.tag.degree == tag_degree
  claim result.sector.strength == 0
    or page.has_room_for(sector_degree, tag_degree, result.sector.strength)
  claim every strength: Size {
    if page.has_room_for(sector_degree, tag_degree, strength) { strength <= result.sector.strength }
  }

  (sector_order, tag_order) = (order_of(sector_degree), order_of(tag_degree))
  var strength: Size = 0, per_sector: Size = 0, for_tag: Size = 0
  while 2 * (strength + 1) < min(sector_order, tag_order) {
    invariant per_sector == check_bits_for(sector_degree, strength)
    invariant for_tag == check_bits_for(tag_degree, strength)
    decreases sector_order - strength

    sector_needs = per_sector + new_root_count(sector_degree, 2 * strength + 1)
    tag_needs = for_tag + new_root_count(tag_degree, 2 * strength + 1)
    proof one_step_stronger(sector_degree, strength, sector_needs - per_sector)
    proof one_step_stronger(tag_degree, strength, tag_needs - for_tag)
    if tag_needs > min(page.room, tag_order - page.tag_bits) { break }

    share = (page.room - tag_needs) / page.sector_count
    if sector_needs > min(share, sector_order - page.sector_bits) { break }
    (strength, per_sector, for_tag) = (strength + 1, sector_needs, tag_needs)
  }

  // The next step of strength didn't fit, so no later one does.
  prove every stronger: Size {
    if stronger > strength { not page.has_room_for(sector_degree, tag_degree, stronger) }
  } by {
    weaker_codes_have_room(page, sector_degree, tag_degree, strength + 1, stronger)
  }

  Shapes {
    sector: Shape { degree: sector_degree, strength, check_bits: per_sector },
    tag: Shape { degree: tag_degree, strength, check_bits: for_tag },
  }
}

// Returns how many roots a generator gains from alpha^exponent and its repeated squares. That's
// none if a lower power of alpha is among them, since it has brought them all in already.
pub fn new_root_count(degree: Degree, exponent: Int) -> Size {
  require 0 < exponent < order_of(degree)
  claim result <= degree
  claim is_new_root_count(degree, exponent, result)

  proof squaring_comes_round(degree, exponent)
  order = order_of(degree)
  var squared = exponent
  for count in 1..degree {
    invariant every times in 1..count { square_of(degree, exponent, times) > exponent }

    prove square_of(degree, exponent, count) == 2 * squared % order
    squared = 2 * squared % order
    if squared < exponent { return 0 }
    if squared == exponent { return count }
  }

  degree  // Squaring any element this many times gives it back.
}

// A code has a check bit for each power of alpha that's a root of its generator.
pub spec fn check_bits_for(degree: Degree, strength: Int) -> Int {
  opaque

  claim 0 <= result < order_of(degree)

  range_list(1, order_of(degree)).count(exponent => is_root(degree, strength, exponent))
}

// This is the textbook's definition: a root, or one of its repeated squares, is among alpha^1 to
// alpha^(2 * strength).
spec fn is_root(degree: Degree, strength: Int, exponent: Int) -> Bool {
  any times in 0..degree { square_of(degree, exponent, times) <= 2 * strength }
}

// The exponent of alpha^exponent, once that's been squared this many times.
spec fn square_of(degree: Degree, exponent: Int, times: Int) -> Int {
  claim if 0 < exponent < order_of(degree) { 0 < result < order_of(degree) }

  if times <= 0 {
    exponent
  } else {
    2 * square_of(degree, exponent, times - 1) % order_of(degree)
  }
}

// Whether there's such a code, its check bits fit the room, and its field can number all the bits.
pub spec fn fits(degree: Degree, strength: Int, data_bits: Int, room: Int) -> Bool {
  check_bits = check_bits_for(degree, strength)
  2 * strength < order_of(degree)
    and check_bits <= room
    and data_bits + check_bits <= order_of(degree)
}

// Whether the sectors and the tag have codes of this strength in these fields, and all of their
// check bits fit the room together.
pub spec fn TaggedPage.has_room_for(
  self,
  sector_degree: Degree,
  tag_degree: Degree,
  strength: Int,
) -> Bool {
  for_sectors = @sector_count * check_bits_for(sector_degree, strength)
  fits(sector_degree, strength, @sector_bits, @room)
    and fits(tag_degree, strength, @tag_bits, @room - for_sectors)
}
