// Chooses the strongest BCH codes that fit a page, without building any of the candidates.
//
// A code that corrects t flips has a check bit for each root of its generator polynomial. The roots
// are alpha^1 to alpha^2t and their repeated squares. That's `degree * t` roots at most, but strong
// codes have fewer, so they're counted exactly.
must only panic explicitly

part proofs/shape

import ./field { Degree, max_degree, min_degree, order_of }

pub type Shape {
  pub readonly degree: Degree,
  pub readonly strength: Size,
  pub readonly check_bits: Size,
}
  claim 2 * @strength < order_of(@degree) and @check_bits < order_of(@degree)
  claim @check_bits == check_bits_for(@degree, @strength)
  claim @strength == 0 or @check_bits > 0

// The code that corrects no flips, and so has no check bits.
fn Shape.weakest(degree: Degree) -> Shape { Shape { degree, strength: 0, check_bits: 0 } }

// A page's sectors, its tag, and the room that all of their check bits have to share. If there's no
// tag, `tag_bits` is 0.
pub data PageBits { sector_count: Size, sector_bits: Size, tag_bits: Size, room: Int }
  where sector_count > 0 and room >= 0

// The tag's code is as strong as the sectors', or has no strength or check bits if there's no tag.
pub data Shapes { sector: Shape, tag: Shape }

// Returns the codes for the sectors and any tag, at the greatest strength that all can have. Each
// is in the smallest field that gives it that strength, which is 0 if nothing fits.
pub fn strongest_for(page: PageBits) -> Shapes {
  claim page.allows(result)
  claim every sector_degree: Degree {
    every tag_degree: Degree {
      every other: Size {
        if page.has_room_for(sector_degree, tag_degree, other) { other <= result.sector.strength }
      }
    }
  }

  // Without a tag, its field makes no difference.
  last_tag_degree = if page.tag_bits == 0 { min_degree } else { max_degree }
  var best = Shapes { sector: Shape.weakest(min_degree), tag: Shape.weakest(min_degree) }
  for sector_degree in min_degree..max_degree + 1 {
    // No pair of fields that's been tried has stronger codes than the best so far.
    invariant page.allows(best)
    invariant every smaller in min_degree..sector_degree {
      every degree: Degree { page.is_limit(smaller, degree, best.sector.strength) }
    }

    spec earlier = best.sector.strength
    for tag_degree in min_degree..last_tag_degree + 1 {
      invariant earlier <= best.sector.strength and every smaller in min_degree..tag_degree {
        page.is_limit(sector_degree, smaller, best.sector.strength)
      }

      shapes = strongest_in(sector_degree, tag_degree, page)
      if shapes.sector.strength > best.sector.strength { best = shapes }
    }
  }

  best
}

// The same, in just these two fields.
fn strongest_in(sector_degree: Degree, tag_degree: Degree, page: PageBits) -> Shapes {
  claim result.sector.degree == sector_degree and result.tag.degree == tag_degree
  claim page.allows(result)
  claim page.is_limit(sector_degree, tag_degree, result.sector.strength)

  var best = Shapes { sector: Shape.weakest(sector_degree), tag: Shape.weakest(tag_degree) }
  while page.one_stronger(best) is some(stronger) {
    invariant best.sector.degree == sector_degree and best.tag.degree == tag_degree
    invariant page.allows(best)
    decreases order_of(sector_degree) - best.sector.strength

    best = stronger
  }

  // The next step of strength didn't fit, so no later one does.
  prove every stronger: Size {
    if stronger > best.sector.strength {
      not page.has_room_for(sector_degree, tag_degree, stronger)
    }
  } by {
    weaker_codes_have_room(page, sector_degree, tag_degree, best.sector.strength + 1, stronger)
  }

  best
}

// Returns the codes in the same fields that correct one more flip, if the page has room for them.
inline fn PageBits.one_stronger(self, shapes: Shapes) -> Shapes? {
  var tag = shapes.tag
  if @tag_bits > 0 { tag = try tag.one_stronger(@tag_bits, @room) }

  share = (@room - tag.check_bits) / @sector_count
  Shapes { sector: try shapes.sector.one_stronger(@sector_bits, share), tag }
}

// Returns the code in the same field that corrects one more flip in `data_bits`, if it has at most
// `room` check bits.
inline fn Shape.one_stronger(self, data_bits: Size, room: Int) -> Shape? {
  claim (result is not none) == fits(@degree, @strength + 1, data_bits, room)
  claim if result is some(next) { next.degree == @degree and next.strength == @strength + 1 }

  order = order_of(@degree)
  if 2 * (@strength + 1) >= order { return none }

  added = new_root_count(@degree, 2 * @strength + 1)
  proof one_step_stronger(@degree, @strength, added)
  if @check_bits + added > min(room, order - data_bits) { return none }
  Shape { degree: @degree, strength: @strength + 1, check_bits: @check_bits + added }
}

// Returns how many roots a generator gains from alpha^exponent and its repeated squares. That's
// none if a lower power of alpha is among them, since it has brought them all in already.
pub fn new_root_count(degree: Degree, exponent: Int) -> Size {
  require 0 < exponent < order_of(degree)
  claim result <= degree
  claim is_new_root_count(degree, exponent, result)

  proof squaring_comes_round(degree, exponent)
  order = order_of(degree)
  var squared = exponent
  for count in 1..degree {
    invariant every times in 1..count { square_of(degree, exponent, times) > exponent }

    prove square_of(degree, exponent, count) == 2 * squared % order
    squared = 2 * squared % order
    if squared < exponent { return 0 }
    if squared == exponent { return count }
  }

  degree  // Squaring any element this many times gives it back.
}

// A code has a check bit for each power of alpha that's a root of its generator.
pub spec fn check_bits_for(degree: Degree, strength: Int) -> Int {
  opaque

  claim 0 <= result < order_of(degree)

  range_list(1, order_of(degree)).count(exponent => is_root(degree, strength, exponent))
}

// This is the textbook's definition: a root, or one of its repeated squares, is among alpha^1 to
// alpha^(2 * strength).
spec fn is_root(degree: Degree, strength: Int, exponent: Int) -> Bool {
  any times in 0..degree { square_of(degree, exponent, times) <= 2 * strength }
}

// The exponent of alpha^exponent, once that's been squared this many times.
spec fn square_of(degree: Degree, exponent: Int, times: Int) -> Int {
  claim if 0 < exponent < order_of(degree) { 0 < result < order_of(degree) }

  if times <= 0 {
    exponent
  } else {
    2 * square_of(degree, exponent, times - 1) % order_of(degree)
  }
}

// Whether there's such a code, its check bits fit the room, and its field can number all the bits.
pub spec fn fits(degree: Degree, strength: Int, data_bits: Int, room: Int) -> Bool {
  check_bits = check_bits_for(degree, strength)
  2 * strength < order_of(degree)
    and check_bits <= room
    and data_bits + check_bits <= order_of(degree)
}

// Whether the sectors and any tag have codes of this strength in these fields, and all of their
// check bits fit the room together.
pub spec fn PageBits.has_room_for(
  self,
  sector_degree: Degree,
  tag_degree: Degree,
  strength: Int,
) -> Bool {
  room_left = @room - @sector_count * check_bits_for(sector_degree, strength)
  fits(sector_degree, strength, @sector_bits, @room)
    and room_left >= 0
    and (@tag_bits == 0 or fits(tag_degree, strength, @tag_bits, room_left))
}

// Whether any tag's code is as strong as the sectors', and they fit unless their strength is 0.
pub spec fn PageBits.allows(self, shapes: Shapes) -> Bool {
  Shapes { sector, tag } = shapes
  tag.strength == (if @tag_bits > 0 { sector.strength } else { 0 })
    and (sector.strength == 0 or @has_room_for(sector.degree, tag.degree, sector.strength))
}
