// A BCH code for one sector: it makes the check bits, and repairs the sector by them.
//
// A codeword is the sector followed by its check bits. Those are in a stream of bytes that all of a
// page's sectors share, lowest bit first, and needn't start or end at a byte's edge. Like the
// sector they're inverted, so an erased sector has erased check bits.
import ./divider { Divider }
import ./field { Field }
import ./generator { generator }
import ./locator { Locator }
import ./shape { Shape }

// A stream has this many extra bytes at its end, so that it can be read a word at a time.
pub const stream_slack = 8

pub type Code { divider: Divider, locator: Locator, check_bits: Size }

// `is_blank` says that all of the sector's bits are ones, once its flips are undone.
pub data Repair { flips: Size, is_blank: Bool }

pub fn Code.new(shape: Shape) -> Code {
  require shape.strength > 0

  field = Field.new(shape.degree)
  divider = Divider.new(generator(field, shape), shape.check_bits)
  Code { divider, locator: Locator.new(field, shape), check_bits: shape.check_bits }
}

// Returns the scratch space that `encode` and `repair` need, which any number of calls can reuse.
pub fn Code.scratch(self) -> List<u64> { List.filled(@divider.width, u64(0)) }

// Writes the check bits of sector number `index` into the stream, where they have to be all ones.
pub fn Code.encode(self, sector: [u8], index: Size, edit stream: [u8], edit scratch: [u64]) {
  @divider.divide(sector, edit scratch)
  for k in 0..@check_bits.ceil_div(64) {
    flip_word(edit stream, index * @check_bits + 64 * k, scratch[k])
  }
}

// Undoes the flips in sector number `index` and its check bits. If it finds that there are too
// many, it returns none and changes neither.
pub fn Code.repair(
  self,
  edit sector: [u8],
  index: Size,
  edit stream: [u8],
  edit scratch: [u64],
) -> Repair? {
  first_check_bit = index * @check_bits
  @divider.divide(sector, edit scratch)
  var differences = u64(0)
  for k in 0..@check_bits.ceil_div(64) {
    mask = u64.max_value() >> max(64 * (k + 1) - @check_bits, 0)
    scratch[k] ^= ~load_word(stream, first_check_bit + 64 * k) & mask
    differences |= scratch[k]
  }

  if differences == 0 { return Repair { flips: 0, is_blank: is_blank(sector) } }

  data_bits = 8 * sector.size
  places = try @locator.locate(scratch, data_bits + @check_bits)
  for place in places {
    if place < data_bits {
      flip_bit(edit sector, place)
    } else {
      flip_bit(edit stream, first_check_bit + place - data_bits)
    }
  }

  Repair { flips: places.size, is_blank: is_blank(sector) }
}

fn is_blank(sector: [u8]) -> Bool { sector.all(byte => byte == 0xff) }

fn flip_bit(edit bytes: [u8], bit: Size) { bytes[bit / 8] ^= u8(1) << (bit % 8) }

// Returns the 64 bits that start at any bit of a stream.
fn load_word(stream: [u8], first_bit: Size) -> u64 {
  (at, shift) = (first_bit / 8, first_bit % 8)
  (stream.load_le64(at) >> shift) | ((u64(stream[at + 8]) << 1) <<% (63 - shift))
}

// Flips those of the 64 bits from `first_bit` on that are set in `word`.
fn flip_word(edit stream: [u8], first_bit: Size, word: u64) {
  (at, shift) = (first_bit / 8, first_bit % 8)
  stream.store_le64(at, stream.load_le64(at) ^ (word <<% shift))
  stream[at + 8] ^= u8((word >> 1) >> (63 - shift))
}
