// Why flipping bits in one codeword changes just those, and how a record of repairs grows.
part of format

spec fn Format.bit_of(self, index: Int, place: Int, stored: Stored) -> Bool {
  if place < 8 * @sector_size {
    bit_at(stored.page, index * (8 * @sector_size) + place)
  } else {
    bit_at(stored.stream, index * @check_bits + place - 8 * @sector_size)
  }
}

// Whether nothing differs outside a sector and its check bits.
pub spec fn Format.is_only_change(self, index: Int, before: Stored, after: Stored) -> Bool {
  after.page.size == before.page.size
    and after.stream.size == before.stream.size
    and (every at in 0..after.page.size {
      index * @sector_size <= at < (index + 1) * @sector_size or after.page[at] == before.page[at]
    })
    and every bit in 0..8 * after.stream.size {
      index * @check_bits <= bit < (index + 1) * @check_bits
        or bit_at(after.stream, bit) == bit_at(before.stream, bit)
    }
}

pub proof fn codeword_is_inside(format: Format, index: Int, page_size: Int, stream_size: Int) {
  require format.fits(page_size, stream_size), 0 <= index < page_size / format.sector_size
  claim 0 <= index * format.sector_size <= page_size - format.sector_size
  claim 0 <= index * format.check_bits <= 8 * stream_size - format.check_bits
}

pub proof fn nothing_changed(format: Format, index: Int, stored: Stored) {
  claim format.changed_in(index, stored, stored) == 0

  unfold format.changed_in(index, stored, stored)
}

spec fn is_flipped(bit: Int, before: [u8], after: [u8]) -> Bool {
  every other in 0..8 * before.size {
    (bit_at(after, other) != bit_at(before, other)) == (other == bit)
  }
}

proof fn one_more_flip(
  format: Format,
  index: Int,
  place: Int,
  first: Stored,
  last: Stored,
  now: Stored,
) {
  spec data_bits = 8 * format.sector_size

  require format.fits(last.page.size, last.stream.size)
  require 0 <= index < last.page.size / format.sector_size, 0 <= place < format.length()
  require format.bit_of(index, place, last) == format.bit_of(index, place, first)
  require if place < data_bits {
    now.stream == last.stream and is_flipped(index * data_bits + place, last.page, now.page)
  } else {
    now.page == last.page
      and is_flipped(index * format.check_bits + place - data_bits, last.stream, now.stream)
  }

  claim format.changed_in(index, first, now) == format.changed_in(index, first, last) + 1

  codeword_is_inside(format, index, last.page.size, last.stream.size)
  unfold format.changed_in(index, first, now)
  unfold format.changed_in(index, first, last)
  if place < data_bits {
    one_more_bit(first.page, last.page, now.page, index * data_bits, (index + 1) * data_bits, place)
  } else {
    (start, end) = (index * format.check_bits, (index + 1) * format.check_bits)
    one_more_bit(first.stream, last.stream, now.stream, start, end, place - data_bits)
  }
}

proof fn one_more_bit(first: [u8], last: [u8], now: [u8], start: Int, end: Int, offset: Int) {
  require 0 <= start <= start + offset < end <= 8 * last.size, is_flipped(start + offset, last, now)
  require bit_at(last, start + offset) == bit_at(first, start + offset)
  claim changed_bits(first, now, start, end) == changed_bits(first, last, start, end) + 1

  count_differs_at(
    range_list(start, end),
    offset,
    bit => bit_at(first, bit) != bit_at(now, bit),
    bit => bit_at(first, bit) != bit_at(last, bit),
  )
}

// A record can start with every sector as it was read, or as lost.
pub proof fn record_starts(format: Format, sectors: [Repair?], stored: Stored) {
  require format.fits(stored.page.size, stored.stream.size)
  require sectors.size == stored.page.size / format.sector_size
  require every index, sector in sectors {
    if sector is some(repair) {
      repair.flips == 0 and repair.is_blank == format.is_blank(index, stored.page)
    }
  }

  claim format.is_record(sectors, stored, stored)

  prove every index in 0..sectors.size { format.changed_in(index, stored, stored) == 0 } by {
    nothing_changed(format, index, stored)
  }

  unfold format.is_record(sectors, stored, stored)
}

// The entry for a sector that hadn't been changed can be replaced by what's now been done to it.
pub proof fn record_grows(
  format: Format,
  sectors: [Repair?],
  index: Int,
  entry: Repair?,
  first: Stored,
  last: Stored,
  now: Stored,
) {
  require format.is_record(sectors, first, last), 0 <= index < sectors.size
  require flips_in(sectors[index]) == 0, format.is_only_change(index, last, now)
  require flips_in(entry) == format.changed_in(index, last, now) <= format.strength
  require if entry is some(repair) { repair.is_blank == format.is_blank(index, now.page) }
  claim format.is_record(sectors.with_item_at(index, entry), first, now)

  unfold format.is_record(sectors, first, last)
  codeword_is_inside(format, index, last.page.size, last.stream.size)
  change_is_whole(format, index, first, last, now)
  prove every other in 0..sectors.size {
    if other != index {
      format.changed_in(other, first, now) == format.changed_in(other, first, last)
        and format.is_blank(other, now.page) == format.is_blank(other, last.page)
    }
  } by {
    others_are_left(format, index, other, first, last, now)
  }

  prove (index + 1) * format.check_bits <= sectors.size * format.check_bits
  unfold format.is_record(sectors.with_item_at(index, entry), first, now)
}

proof fn change_is_whole(format: Format, index: Int, first: Stored, last: Stored, now: Stored) {
  require format.changed_in(index, first, last) == 0
  claim format.changed_in(index, first, now) == format.changed_in(index, last, now)

  unfold format.changed_in(index, first, last)
  unfold format.changed_in(index, first, now)
  unfold format.changed_in(index, last, now)
  (data_bits, check_bits) = (8 * format.sector_size, format.check_bits)
  same_bits_count_alike(first.page, last.page, now.page, index * data_bits, (index + 1) * data_bits)
  (start, end) = (index * check_bits, (index + 1) * check_bits)
  same_bits_count_alike(first.stream, last.stream, now.stream, start, end)
}

proof fn others_are_left(
  format: Format,
  index: Int,
  other: Int,
  first: Stored,
  last: Stored,
  now: Stored,
) {
  require format.fits(last.page.size, last.stream.size), format.is_only_change(index, last, now)
  require 0 <= other < last.page.size / format.sector_size, other != index
  claim format.changed_in(other, first, now) == format.changed_in(other, first, last)
  claim format.is_blank(other, now.page) == format.is_blank(other, last.page)

  (size, check_bits) = (format.sector_size, format.check_bits)
  codeword_is_inside(format, other, last.page.size, last.stream.size)
  prove (other + 1) * size <= index * size or (index + 1) * size <= other * size
  prove (other + 1) * check_bits <= index * check_bits
    or (index + 1) * check_bits <= other * check_bits
  prove every at in other * size..(other + 1) * size { last.page[at] == now.page[at] }
  prove every bit in other * (8 * size)..(other + 1) * (8 * size) {
    bit_at(last.page, bit) == bit_at(now.page, bit)
  }

  same_bits_count_alike(
    last.page,
    now.page,
    first.page,
    other * (8 * size),
    (other + 1) * (8 * size),
  )
  (start, end) = (other * check_bits, (other + 1) * check_bits)
  same_bits_count_alike(last.stream, now.stream, first.stream, start, end)
  unfold format.changed_in(other, first, now)
  unfold format.changed_in(other, first, last)
  unfold format.is_blank(other, now.page)
  unfold format.is_blank(other, last.page)
}

proof fn same_bits_count_alike(a: [u8], b: [u8], other: [u8], start: Int, end: Int) {
  require changed_bits(a, b, start, end) == 0
    or every bit in start..end { bit_at(a, bit) == bit_at(b, bit) }
  claim changed_bits(a, other, start, end) == changed_bits(b, other, start, end)
  claim changed_bits(other, a, start, end) == changed_bits(other, b, start, end)

  prove every bit in start..end { bit_at(a, bit) == bit_at(b, bit) } by {
    prove range_list(start, end)[bit - start] == bit
  }
}

pub proof fn blank_means_all_ones(format: Format, index: Int, page: [u8]) {
  require 0 <= index < page.size / format.sector_size
  claim format.is_blank(index, page)
    == is_all_ones(page[index * format.sector_size..][..format.sector_size])

  prove (index + 1) * format.sector_size <= page.size

  unfold format.is_blank(index, page)
}

pub proof fn word_of_ones(bytes: [u8], at: Int) {
  require 0 <= at <= bytes.size - 8
  claim (bytes.load_le64(at) == u64.max_value()) == every k in at..at + 8 { bytes[k] == 0xff }
}
