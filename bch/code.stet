// A BCH code for the sectors of a page: it makes their check bits, and repairs them by those.
//
// The check bits are in a stream of bytes that all of a page's sectors share.
must only panic explicitly

import ./divider { Divider }
import ./field { Field }
import ./format {
  CheckBits, Format, Repair, Snapshot, are_same_outside, bits_apart, blank_means_all_ones,
  changed_bits, codeword_is_inside, flip_places, flips_in, is_all_ones, nothing_changed,
  record_grows, record_starts, sector_is_codeword, word_of_ones,
}
import ./generator { generator }
import ./locator { Locator }
import ./shape { Shape }
import ./stream { Writer, add_check_bits }

pub type Code { divider: Divider, locator: Locator, pub readonly format: Format }
  where format.check_bits <= 64 * divider.width and divider.width <= format.check_bits
  claim @locator.strength() == @format.strength

pub fn Code.new(shape: Shape, sector_size: Size) -> Code {
  require shape.strength > 0, 0 < sector_size < 1 << 17
  claim result.format == Format.new(shape, sector_size)

  divider = Divider.new(generator(shape), shape.check_bits)
  locator = Locator.new(Field.new(shape.degree), shape)
  Code { divider, locator, format: Format.new(shape, sector_size) }
}

// Fills the stream with each sector's check bits.
pub fn Code.encode(self, page: [u8], edit stream: [u8]) {
  require @are_sizes_right(page, stream)
  proved require @format.fits(page.size, stream.size)

  remainders = @divider.remainders(page, @format.sector_size)
  var writer = Writer.new()
  for index in 0..page.size / @format.sector_size {
    invariant writer.position() == index * @format.check_bits

    remainder = remainders[index * @divider.width..][..@divider.width]
    writer.write(edit stream, @format.check_bits, k => remainder[k])
  }

  writer.finish(edit stream)
}

// Undoes the flips in each sector and its check bits. A sector that's found to have too many gets
// none, and neither it nor its check bits are changed.
pub fn Code.repair(self, edit page: [u8], edit stream: [u8]) -> List<Repair?> {
  spec as_read = Snapshot { page: old page, stream: old stream }

  require @are_sizes_right(page, stream)
  proved require @format.fits(page.size, stream.size)
  claim @format.is_record(result, as_read, Snapshot { page, stream })
  claim Locator.locate never returned none or result.any(repair => repair is none)

  var remainders = @divider.remainders(page, @format.sector_size)
  var repairs = List<Repair?>.filled(page.size / @format.sector_size, none)
  proof record_starts(@format, repairs, as_read)
  for index in 0..repairs.size {
    invariant @format.is_record(repairs, as_read, Snapshot { page, stream })
    invariant every later in index..repairs.size { repairs[later] is none }
    invariant Locator.locate never returned none
      or any earlier in 0..index { repairs[earlier] is none }

    spec last = Snapshot { page, stream }
    edit remainder = remainders[index * @divider.width..][..@format.check_bits.ceil_div(64)]
    repair = @repair_sector(index, edit remainder, edit page, edit stream)
    proof record_grows(@format, repairs, index, repair, as_read, last, Snapshot { page, stream })
    repairs[index] = repair
  }

  repairs
}

// Whether a page is whole sectors, and a stream has room for all of their check bits.
//
// `encode` and `repair` require this twice. The `proved require` makes callers prove it, so no user
// can get it wrong, but it never runs. The thorough tests call them with buffers of other sizes,
// and only a plain `require` tells those tests which sizes they take.
fn Code.are_sizes_right(self, page: [u8], stream: [u8]) -> Bool {
  claim result == @format.fits(page.size, stream.size)

  Format { sector_size, check_bits, .. } = @format
  page.size % sector_size == 0 and page.size / sector_size <= 8 * stream.size / check_bits
}

fn Code.repair_sector(
  self,
  index: Size,
  edit remainder: [u64],
  edit page: [u8],
  edit stream: [u8],
) -> Repair? {
  spec before = Snapshot { page: old page, stream: old stream }

  proved require @format.fits(page.size, stream.size), index < page.size / @format.sector_size
  proved require remainder.size == @format.check_bits.ceil_div(64)
  claim @format.is_only_change(index, before, Snapshot { page, stream })
  claim flips_in(result) == @format.changed_in(index, before, Snapshot { page, stream })
  claim flips_in(result) <= @format.strength
  claim Locator.locate never returned none or result is none
  claim if result is some(repair) { repair.is_blank == @format.is_blank(index, page) }

  Format { sector_size, check_bits, .. } = @format
  edit sector = page[index * sector_size..][..sector_size]
  repair = repair_codeword(
    @locator,
    edit remainder,
    edit sector,
    edit stream,
    index * check_bits,
    check_bits,
  )
  proof sector_is_codeword(@format, index, before, Snapshot { page, stream })
  repair
}

// Undoes the flips in a sector or a tag, and in its check bits, which start at `first_bit` in the
// stream. `remainder` is what dividing the data left. If there are found to be too many flips, it
// returns none and changes neither the data nor the stream.
pub inline fn repair_codeword(
  locator: Locator,
  edit remainder: [u64],
  edit data: [u8],
  edit stream: [u8],
  first_bit: Size,
  check_bits: CheckBits,
) -> Repair? {
  spec end = first_bit + check_bits

  proved require first_bit + check_bits <= 8 * stream.size,
    remainder.size == check_bits.ceil_div(64)
  claim are_same_outside(old stream, stream, first_bit, end)
  claim flips_in(result)
    == bits_apart(old data, data) + changed_bits(old stream, stream, first_bit, end)
  claim flips_in(result) <= locator.strength()
  claim if flips_in(result) == 0 { data == old data and stream == old stream }
  claim (result is none) == (Locator.locate returned none)
  claim if result is some(repair) { repair.is_blank == is_all_ones(data) }

  var flips: Size = 0
  if add_check_bits(edit remainder, stream, first_bit, check_bits) {
    places = try locator.locate(remainder, 8 * data.size + check_bits)
    flip_places(places, edit data, edit stream, first_bit, check_bits)
    flips = places.size
  }

  Repair { flips, is_blank: is_blank(data) }
}

// This stops at the first word that has any data in it.
pub fn is_blank(data: [u8]) -> Bool {
  claim result == is_all_ones(data)

  odd_bytes = data.size % 8
  for word in 0..data.size / 8 {
    at = odd_bytes + 8 * word
    if data.load_le64(at) != u64.max_value() { return false }
  }

  data[..odd_bytes].all(byte => byte == 0xff)
}
