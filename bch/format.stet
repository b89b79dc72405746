// Where each sector's codeword is in a page and its stream of check bits, and what a repair may do
// to it. Both kinds of arithmetic only find flips, and leave it to this module to undo them.
//
// A codeword is a sector followed by its check bits. A place is one of its bits, counted from 0.
must only panic explicitly

part proofs/format

import ./shape { Shape }
import ./stream { bit_at, flip_bit }

pub type SectorSize = Int where 1 <= it < 1 << 17
pub type CheckBits = Int where 1 <= it < 1 << 20
pub type Place = u32

pub data Format { sector_size: SectorSize, check_bits: CheckBits, strength: Size }

// `is_blank` says that all of the sector's bits are ones, once its flips are undone.
pub data Repair { flips: Size, is_blank: Bool }

pub fn Format.new(shape: Shape, sector_size: Size) -> Format {
  require 0 < sector_size < 1 << 17, shape.strength > 0

  Format { sector_size, check_bits: shape.check_bits, strength: shape.strength }
}

// The bits in a codeword.
pub inline fn Format.length(self) -> Size { 8 * @sector_size + @check_bits }

// Flips some places in one sector's codeword.
pub inline fn Format.flip(self, index: Size, places: [Place], edit page: [u8], edit stream: [u8]) {
  spec before = Snapshot { page: old page, stream: old stream }

  proved require @fits(page.size, stream.size), index < page.size / @sector_size
  proved require are_places(places, @length())
  claim @changed_in(index, before, Snapshot { page, stream }) == places.size
  claim @is_only_change(index, before, Snapshot { page, stream })

  proof nothing_changed(self, index, before)
  data_bits = 8 * @sector_size
  for done, place in places {
    // Each flip adds one to the count, since no earlier one has touched its bit.
    invariant @changed_in(index, before, Snapshot { page, stream }) == done
    invariant every later in done..places.size {
      @bit_of(index, places[later], Snapshot { page, stream })
        == @bit_of(index, places[later], before)
    }

    spec last = Snapshot { page, stream }
    if place < data_bits {
      flip_bit(edit page, index * data_bits + place)
    } else {
      flip_bit(edit stream, index * @check_bits + place - data_bits)
    }

    proof one_more_flip(self, index, place, before, last, Snapshot { page, stream })
  }
}

// The rest of this module defines the words that claims about a repair use.

pub spec data Snapshot { page: List<u8>, stream: List<u8> }

// Whether a page is whole sectors, and a stream has room for all of their check bits.
pub spec fn Format.fits(self, page_size: Int, stream_size: Int) -> Bool {
  page_size % @sector_size == 0 and page_size / @sector_size * @check_bits <= 8 * stream_size
}

// Whether these are different places in a codeword of this length.
pub spec fn are_places(places: [Place], length: Int) -> Bool {
  places.all_distinct(place => place) and every place in places { place < length }
}

// How many of the bits from `start` to `end` differ.
pub spec fn changed_bits(before: [u8], after: [u8], start: Int, end: Int) -> Int {
  range_list(start, end).count(bit => bit_at(before, bit) != bit_at(after, bit))
}

pub spec fn bits_apart(before: [u8], after: [u8]) -> Int {
  changed_bits(before, after, 0, 8 * before.size)
}

// How many bits differ in a sector and its check bits.
pub spec fn Format.changed_in(self, index: Int, before: Snapshot, after: Snapshot) -> Int {
  opaque

  claim result >= 0

  (data_bits, check_bits) = (8 * @sector_size, @check_bits)
  changed_bits(before.page, after.page, index * data_bits, (index + 1) * data_bits)
    + changed_bits(before.stream, after.stream, index * check_bits, (index + 1) * check_bits)
}

pub spec fn is_all_ones(bytes: [u8]) -> Bool {
  every byte in bytes { byte == 0xff }
}

pub spec fn Format.is_blank(self, index: Int, page: [u8]) -> Bool {
  opaque

  every at in index * @sector_size..(index + 1) * @sector_size { page.get(at) == 0xff }
}

// A sector that's beyond repair has none.
pub spec fn flips_in(sector: Repair?) -> Int {
  if sector is some(repair) { repair.flips } else { 0 }
}

// Whether each sector's entry tells just what was done to it, and nothing else was done.
pub spec fn Format.is_record(self, sectors: [Repair?], before: Snapshot, after: Snapshot) -> Bool {
  opaque

  @fits(before.page.size, before.stream.size)
    and sectors.size == before.page.size / @sector_size
    and after.page.size == before.page.size
    and after.stream.size == before.stream.size
    and (every bit in sectors.size * @check_bits..8 * after.stream.size {
      bit_at(after.stream, bit) == bit_at(before.stream, bit)
    })
    and every index, sector in sectors {
      flips_in(sector) == @changed_in(index, before, after)
        and flips_in(sector) <= @strength
        and if sector is some(repair) { repair.is_blank == @is_blank(index, after.page) }
    }
}
