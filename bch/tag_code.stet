// A BCH code for a page's tag. Its check bits are made as a sector's are, and follow the sectors'
// in their stream.
//
// A tag is short and is only one codeword, so both kinds of arithmetic use this portable code.
must only panic explicitly

import ./code { is_blank }
import ./divider { Divider }
import ./field { Field }
import ./format {
  Format, Place, Repair, Snapshot, are_places, bits_apart, changed_bits, flips_in, is_all_ones,
  one_more_bit,
}
import ./generator { generator }
import ./locator { Locator }
import ./shape { Shape }
import ./stream { Writer, add_check_bits, bit_at, flip_bit }

pub type TagCode {
  // The tag takes the place of the format's sector.
  pub readonly format: Format,
  // Where its check bits start in the stream.
  pub readonly first_bit: Int,
  divider: Divider,
  locator: Locator,
} where first_bit >= 0 and format.check_bits <= 64 * divider.width
  claim @locator.strength() == @format.strength

pub fn TagCode.new(shape: Shape, tag_size: Size, first_bit: Int) -> TagCode {
  require shape.strength > 0, 0 < tag_size < 1 << 17, first_bit >= 0
  claim result.format == Format.new(shape, tag_size) and result.first_bit == first_bit

  TagCode {
    format: Format.new(shape, tag_size),
    first_bit,
    divider: Divider.new(generator(shape), shape.check_bits),
    locator: Locator.new(Field.new(shape.degree), shape),
  }
}

// Whether a tag is the right size, and a stream has room for its check bits.
pub spec fn TagCode.fits(self, tag_size: Int, stream_size: Int) -> Bool {
  tag_size == @format.sector_size and @end() <= 8 * stream_size
}

// Adds the tag's check bits to a stream that has the sectors', and sets the bits that are left
// over.
pub fn TagCode.encode(self, tag: [u8], edit stream: [u8]) {
  require @are_sizes_right(tag, stream)
  proved require @fits(tag.size, stream.size)
  claim every bit in 0..@first_bit { bit_at(stream, bit) == bit_at(old stream, bit) }

  remainder = @divider.remainders(tag, tag.size)
  var writer = Writer.resume(stream, @first_bit)
  writer.write(edit stream, @format.check_bits, k => remainder[k])
  writer.finish(edit stream)
}

// Undoes the flips in a tag and its check bits. If there are found to be too many, or the spare
// area is dead, it returns none and changes nothing.
pub fn TagCode.repair(self, edit tag: [u8], edit stream: [u8]) -> Repair? {
  spec as_read = Snapshot { page: old tag, stream: old stream }

  require @are_sizes_right(tag, stream)
  proved require @fits(tag.size, stream.size)
  claim @is_only_change(old stream, stream)
  claim flips_in(result) == @changed_in(as_read, Snapshot { page: tag, stream })
  claim flips_in(result) <= @format.strength
  claim if flips_in(result) == 0 { tag == old tag and stream == old stream }
  claim Locator.locate never returned none or result is none
  claim if result is some(repair) { repair.is_blank == is_all_ones(tag) }

  // Unless the spare area is dead, the tag is divided just once, and flips are only looked for if
  // that leaves a remainder.
  claim Divider.remainders.calls.size == Int(not @is_dead(old tag, old stream))
  claim before Locator.locate(_, remainder, _) {
    any word in remainder { word != 0 }
  }

  if @is_dead(tag, stream) { return none }

  var words = @divider.remainders(tag, tag.size)
  edit remainder = words[..@format.check_bits.ceil_div(64)]
  var flips: Size = 0
  if add_check_bits(edit remainder, stream, @first_bit, @format.check_bits) {
    places = try @locator.locate(remainder, @format.length())
    @flip(places, edit tag, edit stream)
    flips = places.size
  }

  Repair { flips, is_blank: is_blank(tag) }
}

// Zeros can be a codeword, or near one, so the check bits can't tell a dead chip from a write. But
// a write sets the bits that are left over, and if there are more of those than the strength, flips
// within the strength can't clear them all. This stops at the first byte that isn't zero.
fn TagCode.is_dead(self, tag: [u8], stream: [u8]) -> Bool {
  proved require @fits(tag.size, stream.size)

  left_over = 8 * stream.size - @first_bit - @format.check_bits
  left_over > @format.strength and tag.all(byte => byte == 0) and stream.all(byte => byte == 0)
}

fn TagCode.are_sizes_right(self, tag: [u8], stream: [u8]) -> Bool {
  claim result == @fits(tag.size, stream.size)

  tag.size == @format.sector_size and @first_bit <= 8 * stream.size - @format.check_bits
}

// This is Format.flip, for check bits that start at `first_bit`.
fn TagCode.flip(self, places: [Place], edit tag: [u8], edit stream: [u8]) {
  spec before = Snapshot { page: old tag, stream: old stream }

  proved require @fits(tag.size, stream.size), are_places(places, @format.length())
  claim @changed_in(before, Snapshot { page: tag, stream }) == places.size
  claim @is_only_change(old stream, stream)
  claim if places.size == 0 { tag == old tag and stream == old stream }

  tag_bits = 8 * tag.size
  for done, place in places {
    // Each flip adds one to the count, since no earlier one has touched its bit.
    invariant @changed_in(before, Snapshot { page: tag, stream }) == done
    invariant every later in done..places.size {
      @bit_of(places[later], Snapshot { page: tag, stream }) == @bit_of(places[later], before)
    }

    spec last = Snapshot { page: tag, stream }
    if place < tag_bits {
      flip_bit(edit tag, place)
      proof one_more_bit(before.page, last.page, tag, 0, tag_bits, place)
    } else {
      flip_bit(edit stream, @first_bit + place - tag_bits)
      proof one_more_bit(before.stream, last.stream, stream, @first_bit, @end(), place - tag_bits)
    }
  }
}

// The rest of this module defines the words that claims about a tag use. A snapshot of a tag has
// the tag in place of the page.

// Where the tag's check bits end in the stream.
pub spec fn TagCode.end(self) -> Int { @first_bit + @format.check_bits }

// How many bits differ in a tag and its check bits.
pub spec fn TagCode.changed_in(self, before: Snapshot, after: Snapshot) -> Int {
  bits_apart(before.page, after.page)
    + changed_bits(before.stream, after.stream, @first_bit, @end())
}

// Whether nothing differs in a stream outside the tag's check bits.
pub spec fn TagCode.is_only_change(self, before: [u8], after: [u8]) -> Bool {
  after.size == before.size and every bit in 0..8 * after.size {
    @first_bit <= bit < @end() or bit_at(after, bit) == bit_at(before, bit)
  }
}

spec fn TagCode.bit_of(self, place: Int, stored: Snapshot) -> Bool {
  if place < 8 * @format.sector_size {
    bit_at(stored.page, place)
  } else {
    bit_at(stored.stream, @first_bit + place - 8 * @format.sector_size)
  }
}
