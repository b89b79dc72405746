// A page as a chip stores it, for the programs in native/ and bench/.
import flashbch { Codec }
import random

pub data Stored { page: List<u8>, spare: List<u8> }

// Writes a page onto a spare area of 0xFF.
pub fn Stored.written(codec: Codec, take page: List<u8>, tag: [u8] = []) -> Stored {
  var spare = List.filled(codec.geometry.spare_size, u8(0xff))
  codec.encode_with_tag(page, tag, edit spare)
  Stored { page, spare }
}

// Copies another page of the same geometry over this one, as a read from a chip would.
pub fn Stored.set_to(edit self, other: Stored) {
  @page.copy_from(other.page)
  @spare.copy_from(other.spare)
}

// Flips a place among a sector's data bits and then its spare bits, which start at `first_bit`.
pub fn Stored.flip(edit self, codec: Codec, sector: Int, first_bit: Int, place: Int) {
  data_bits = 8 * codec.geometry.sector_size
  if place < data_bits {
    flip_bit(edit @page, sector * data_bits + place)
  } else {
    flip_bit(edit @spare, first_bit + place - data_bits)
  }
}

pub fn flip_bit(edit bytes: [u8], bit: Int) { bytes[bit / 8] ^= u8(1) << (bit % 8) }

// Draws `count` different places below `length`.
pub fn draw_places(count: Int, length: Int, edit rng: random.Rng) -> Set<Int> {
  var places = Set<Int>()
  while places.size < count { places.add(rng.below(length)) }
  places
}

pub fn draw_tag(size: Size, edit rng: random.Rng) -> List<u8> {
  var tag = rng.bytes(size)
  tag[0] &= 0xfe  // A blank tag would be refused.
  tag
}
