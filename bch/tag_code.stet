// A BCH code for a page's tag. Its check bits are made as a sector's are, and follow the sectors'
// in their stream.
//
// A tag is short and is only one codeword, so both kinds of arithmetic use this portable code.
must only panic explicitly

import ./code { repair_codeword }
import ./divider { Divider }
import ./field { Field }
import ./format {
  CheckBits, Repair, are_same_outside, bits_apart, changed_bits, flips_in, is_all_ones,
}
import ./generator { generator }
import ./locator { Locator }
import ./shape { Shape }
import ./stream { Writer, bit_at }

pub type TagCode {
  pub readonly tag_size: Size,
  pub readonly check_bits: CheckBits,
  pub readonly strength: Size,
  // Where its check bits start in the stream.
  pub readonly first_bit: Int,
  divider: Divider,
  locator: Locator,
} where 0 < tag_size < 1 << 17 and first_bit >= 0 and check_bits <= 64 * divider.width
  claim @locator.strength() == @strength

pub fn TagCode.new(shape: Shape, tag_size: Size, first_bit: Int) -> TagCode {
  require shape.strength > 0, 0 < tag_size < 1 << 17, first_bit >= 0
  claim result.tag_size == tag_size and result.first_bit == first_bit
  claim result.check_bits == shape.check_bits and result.strength == shape.strength

  TagCode {
    tag_size,
    check_bits: shape.check_bits,
    strength: shape.strength,
    first_bit,
    divider: Divider.new(generator(shape), shape.check_bits),
    locator: Locator.new(Field.new(shape.degree), shape),
  }
}

// Whether a tag is the right size, and a stream has room for its check bits.
pub spec fn TagCode.fits(self, tag_size: Int, stream_size: Int) -> Bool {
  tag_size == @tag_size and @end() <= 8 * stream_size
}

// Adds the tag's check bits to a stream that has the sectors', and sets the bits that are left
// over.
pub fn TagCode.encode(self, tag: [u8], edit stream: [u8]) {
  require @are_sizes_right(tag, stream)
  proved require @fits(tag.size, stream.size)
  claim every bit in 0..@first_bit { bit_at(stream, bit) == bit_at(old stream, bit) }

  remainder = @divider.remainders(tag, tag.size)
  var writer = Writer.resume(stream, @first_bit)
  writer.write(edit stream, @check_bits, k => remainder[k])
  writer.finish(edit stream)
}

// Undoes the flips in a tag and its check bits. If there are found to be too many, or the spare
// area is dead, it returns none and changes nothing.
pub fn TagCode.repair(self, edit tag: [u8], edit stream: [u8]) -> Repair? {
  require @are_sizes_right(tag, stream)
  proved require @fits(tag.size, stream.size)
  claim @is_only_change(old stream, stream)
  claim flips_in(result) == @changed_in(old tag, old stream, tag, stream)
  claim flips_in(result) <= @strength
  claim if flips_in(result) == 0 { tag == old tag and stream == old stream }
  claim (result is none) == (@is_dead(old tag, old stream) or Locator.locate returned none)
  claim if result is some(repair) { repair.is_blank == is_all_ones(tag) }

  // Unless the spare area is dead, the tag is divided just once, and flips are only looked for if
  // that leaves a remainder.
  claim Divider.remainders.calls.size == Int(not @is_dead(old tag, old stream))
  claim before Locator.locate(_, remainder, _) {
    any word in remainder { word != 0 }
  }

  if @is_dead(tag, stream) { return none }

  var words = @divider.remainders(tag, tag.size)
  edit remainder = words[..@check_bits.ceil_div(64)]
  repair_codeword(@locator, edit remainder, edit tag, edit stream, @first_bit, @check_bits)
}

// Zeros can be a codeword, or near one, so the check bits can't tell a dead chip from a write. But
// a write sets the bits that are left over, and if there are more of those than the strength, flips
// within the strength can't clear them all. This stops at the first byte that isn't zero.
fn TagCode.is_dead(self, tag: [u8], stream: [u8]) -> Bool {
  proved require @fits(tag.size, stream.size)

  left_over = 8 * stream.size - @first_bit - @check_bits
  left_over > @strength and tag.all(byte => byte == 0) and stream.all(byte => byte == 0)
}

// `encode` and `repair` require this both at run time and by proof, for the reason that's given at
// Code.are_sizes_right.
fn TagCode.are_sizes_right(self, tag: [u8], stream: [u8]) -> Bool {
  claim result == @fits(tag.size, stream.size)

  tag.size == @tag_size and @first_bit <= 8 * stream.size - @check_bits
}

// The rest of this module defines the words that claims about a tag use.

// Where the tag's check bits end in the stream.
pub spec fn TagCode.end(self) -> Int { @first_bit + @check_bits }

// How many bits differ in a tag and its check bits.
pub spec fn TagCode.changed_in(
  self,
  old_tag: [u8],
  old_stream: [u8],
  tag: [u8],
  stream: [u8],
) -> Int {
  bits_apart(old_tag, tag) + changed_bits(old_stream, stream, @first_bit, @end())
}

// Whether nothing differs in a stream outside the tag's check bits.
pub spec fn TagCode.is_only_change(self, before: [u8], after: [u8]) -> Bool {
  are_same_outside(before, after, @first_bit, @end())
}
