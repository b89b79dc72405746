// A BCH code for a page's tag. Its check bits are made as a sector's are, and follow the sectors'
// in their stream.
//
// A tag is short and is only one codeword, so both kinds of arithmetic use this portable code.
must only panic explicitly

import ./code { is_blank }
import ./divider { Divider }
import ./field { Field }
import ./format { Format, Place, Repair }
import ./generator { generator }
import ./locator { Locator }
import ./shape { Shape }
import ./stream { Writer, add_check_bits, flip_bit }

pub type TagCode {
  // The tag takes the place of the format's sector.
  pub readonly format: Format,
  // Where its check bits start in the stream.
  pub readonly first_bit: Int,
  divider: Divider,
  locator: Locator,
} where first_bit >= 0 and format.check_bits <= 64 * divider.width
  claim @locator.strength() == @format.strength

pub fn TagCode.new(shape: Shape, tag_size: Size, first_bit: Int) -> TagCode {
  require shape.strength > 0, 0 < tag_size < 1 << 17, first_bit >= 0
  claim result.format == Format.new(shape, tag_size) and result.first_bit == first_bit

  TagCode {
    format: Format.new(shape, tag_size),
    first_bit,
    divider: Divider.new(generator(shape), shape.check_bits),
    locator: Locator.new(Field.new(shape.degree), shape),
  }
}

// Whether a tag is the right size, and a stream has room for its check bits.
pub spec fn TagCode.fits(self, tag_size: Int, stream_size: Int) -> Bool {
  tag_size == @format.sector_size and @first_bit + @format.check_bits <= 8 * stream_size
}

// Adds the tag's check bits to a stream that has the sectors', and sets the bits that are left
// over.
pub fn TagCode.encode(self, tag: [u8], edit stream: [u8]) {
  proved require @fits(tag.size, stream.size)

  remainder = @divider.remainders(tag, tag.size)
  var writer = Writer.resume(stream, @first_bit)
  writer.write(edit stream, @format.check_bits, k => remainder[k])
  writer.finish(edit stream)
}

// Undoes the flips in a tag and its check bits. If there are found to be too many, it returns none
// and changes nothing.
pub fn TagCode.repair(self, edit tag: [u8], edit stream: [u8]) -> Repair? {
  proved require @fits(tag.size, stream.size)

  var words = @divider.remainders(tag, tag.size)
  edit remainder = words[..@format.check_bits.ceil_div(64)]
  var flips: Size = 0
  if add_check_bits(edit remainder, stream, @first_bit, @format.check_bits) {
    places = try @locator.locate(remainder, @format.length())
    @flip(places, edit tag, edit stream)
    flips = places.size
  }

  Repair { flips, is_blank: is_blank(tag) }
}

fn TagCode.flip(self, places: [Place], edit tag: [u8], edit stream: [u8]) {
  proved require @fits(tag.size, stream.size)

  tag_bits = 8 * tag.size
  for place in places {
    if place < tag_bits {
      flip_bit(edit tag, place)
    } else {
      flip_bit(edit stream, @first_bit + place - tag_bits)
    }
  }
}
