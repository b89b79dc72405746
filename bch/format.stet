// Where each sector's codeword is in a page and its stream of check bits, and what a repair may do
// to it. Both kinds of arithmetic only find flips, and leave it to this module to undo them.
//
// A codeword is some data, which is a sector or a tag, followed by its check bits. A place is one
// of its bits, counted from 0.
must only panic explicitly

part proofs/format

import ./shape { Shape }
import ./stream { bit_at, flip_bit }

pub type SectorSize = Int where 1 <= it < 1 << 17
pub type CheckBits = Int where 1 <= it < 1 << 20
pub type Place = u32

pub data Format { sector_size: SectorSize, check_bits: CheckBits, strength: Size }

// `is_blank` says that all of the sector's or the tag's bits are ones, once its flips are undone.
pub data Repair { flips: Size, is_blank: Bool }

pub fn Format.new(shape: Shape, sector_size: Size) -> Format {
  require 0 < sector_size < 1 << 17, shape.strength > 0

  Format { sector_size, check_bits: shape.check_bits, strength: shape.strength }
}

// The bits in a codeword.
pub inline fn Format.length(self) -> Size { 8 * @sector_size + @check_bits }

// Flips some places in one sector's codeword.
pub inline fn Format.flip(self, index: Size, places: [Place], edit page: [u8], edit stream: [u8]) {
  spec before = Snapshot { page: old page, stream: old stream }

  proved require @fits(page.size, stream.size), index < page.size / @sector_size
  proved require are_places(places, @length())
  claim @changed_in(index, before, Snapshot { page, stream }) == places.size
  claim @is_only_change(index, before, Snapshot { page, stream })

  edit sector = page[index * @sector_size..][..@sector_size]
  flip_places(places, edit sector, edit stream, index * @check_bits, @check_bits)
  proof sector_is_codeword(self, index, before, Snapshot { page, stream })
}

// Flips some places in a codeword whose check bits start at `first_bit` in the stream.
pub inline fn flip_places(
  places: [Place],
  edit data: [u8],
  edit stream: [u8],
  first_bit: Int,
  check_bits: CheckBits,
) {
  spec end = first_bit + check_bits

  proved require 0 <= first_bit, first_bit + check_bits <= 8 * stream.size
  proved require are_places(places, 8 * data.size + check_bits)
  claim bits_apart(old data, data) + changed_bits(old stream, stream, first_bit, end) == places.size
  claim are_same_outside(old stream, stream, first_bit, end)
  claim if places.size == 0 { data == old data and stream == old stream }

  data_bits = 8 * data.size
  for done, place in places {
    // Each flip adds one to the count, since no earlier one has touched its bit.
    invariant bits_apart(old data, data) + changed_bits(old stream, stream, first_bit, end) == done
    invariant every later in done..places.size {
      bit_of(places[later], data, stream, first_bit)
        == bit_of(places[later], old data, old stream, first_bit)
    }

    spec last_data = data
    spec last_stream = stream
    if place < data_bits {
      flip_bit(edit data, place)
      proof one_more_bit(old data, last_data, data, 0, data_bits, place)
    } else {
      flip_bit(edit stream, first_bit + place - data_bits)
      proof one_more_bit(old stream, last_stream, stream, first_bit, end, place - data_bits)
    }
  }
}

// The rest of this module defines the words that claims about a repair use.

pub spec data Snapshot { page: List<u8>, stream: List<u8> }

// Whether a page is whole sectors, and a stream has room for all of their check bits.
pub spec fn Format.fits(self, page_size: Int, stream_size: Int) -> Bool {
  page_size % @sector_size == 0 and page_size / @sector_size * @check_bits <= 8 * stream_size
}

// Whether these are different places in a codeword of this length.
pub spec fn are_places(places: [Place], length: Int) -> Bool {
  places.all_distinct(place => place) and every place in places { place < length }
}

// How many of the bits from `start` to `end` differ.
pub spec fn changed_bits(before: [u8], after: [u8], start: Int, end: Int) -> Int {
  range_list(start, end).count(bit => bit_at(before, bit) != bit_at(after, bit))
}

pub spec fn bits_apart(before: [u8], after: [u8]) -> Int {
  changed_bits(before, after, 0, 8 * before.size)
}

// Whether no bit differs outside those from `start` to `end`.
pub spec fn are_same_outside(before: [u8], after: [u8], start: Int, end: Int) -> Bool {
  after.size == before.size and every bit in 0..8 * after.size {
    start <= bit < end or bit_at(after, bit) == bit_at(before, bit)
  }
}

// How many bits differ in a sector and its check bits.
pub spec fn Format.changed_in(self, index: Int, before: Snapshot, after: Snapshot) -> Int {
  opaque

  claim result >= 0

  (data_bits, check_bits) = (8 * @sector_size, @check_bits)
  changed_bits(before.page, after.page, index * data_bits, (index + 1) * data_bits)
    + changed_bits(before.stream, after.stream, index * check_bits, (index + 1) * check_bits)
}

// The same for each of a page's sectors.
pub spec fn Format.changed_in_each(self, before: Snapshot, after: Snapshot) -> [Int] {
  range_list(0, before.page.size / @sector_size).map(index => @changed_in(index, before, after))
}

pub spec fn is_all_ones(bytes: [u8]) -> Bool {
  every byte in bytes { byte == 0xff }
}

pub spec fn Format.is_blank(self, index: Int, page: [u8]) -> Bool {
  opaque

  every at in index * @sector_size..(index + 1) * @sector_size { page.get(at) == 0xff }
}

// A sector that's beyond repair has none.
pub spec fn flips_in(sector: Repair?) -> Int {
  if sector is some(repair) { repair.flips } else { 0 }
}

// Whether each sector's entry tells just what was done to it, and nothing else was done.
pub spec fn Format.is_record(self, sectors: [Repair?], before: Snapshot, after: Snapshot) -> Bool {
  opaque

  @fits(before.page.size, before.stream.size)
    and sectors.size == before.page.size / @sector_size
    and after.page.size == before.page.size
    and after.stream.size == before.stream.size
    and (every bit in sectors.size * @check_bits..8 * after.stream.size {
      bit_at(after.stream, bit) == bit_at(before.stream, bit)
    })
    and every index, sector in sectors {
      flips_in(sector) == @changed_in(index, before, after)
        and flips_in(sector) <= @strength
        and if sector is some(repair) { repair.is_blank == @is_blank(index, after.page) }
    }
}
