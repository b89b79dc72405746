// Why flipping bits in one codeword changes just those, and how a record of repairs grows.
part of format

spec fn bit_of(place: Int, data: [u8], stream: [u8], first_bit: Int) -> Bool {
  if place < 8 * data.size {
    bit_at(data, place)
  } else {
    bit_at(stream, first_bit + place - 8 * data.size)
  }
}

// Whether nothing differs outside a sector and its check bits.
pub spec fn Format.is_only_change(self, index: Int, before: Snapshot, after: Snapshot) -> Bool {
  after.page.size == before.page.size
    and after.stream.size == before.stream.size
    and (every at in 0..after.page.size {
      index * @sector_size <= at < (index + 1) * @sector_size or after.page[at] == before.page[at]
    })
    and every bit in 0..8 * after.stream.size {
      index * @check_bits <= bit < (index + 1) * @check_bits
        or bit_at(after.stream, bit) == bit_at(before.stream, bit)
    }
}

pub proof fn codeword_is_inside(format: Format, index: Int, page_size: Int, stream_size: Int) {
  require format.fits(page_size, stream_size), 0 <= index < page_size / format.sector_size
  claim 0 <= index * format.sector_size <= page_size - format.sector_size
  claim 0 <= index * format.check_bits <= 8 * stream_size - format.check_bits
}

pub proof fn nothing_changed(format: Format, index: Int, stored: Snapshot) {
  claim format.changed_in(index, stored, stored) == 0
}

spec fn is_flipped(bit: Int, before: [u8], after: [u8]) -> Bool {
  every other in 0..8 * before.size {
    (bit_at(after, other) != bit_at(before, other)) == (other == bit)
  }
}

// What's changed in a sector of a page is what's changed in it as a codeword by itself.
pub proof fn sector_is_codeword(format: Format, index: Int, before: Snapshot, after: Snapshot) {
  spec start = index * format.sector_size
  spec first_bit = index * format.check_bits

  require 0 <= index, start + format.sector_size <= before.page.size == after.page.size

  claim format.changed_in(index, before, after)
    == bits_apart(
      before.page[start..][..format.sector_size],
      after.page[start..][..format.sector_size],
    ) + changed_bits(before.stream, after.stream, first_bit, first_bit + format.check_bits)

  slices_count_alike(before.page, after.page, start, format.sector_size, 8 * format.sector_size)
}

proof fn slices_count_alike(before: [u8], after: [u8], start: Int, size: Int, bits: Int) {
  require 0 <= start, 0 <= bits <= 8 * size, start + size <= before.size == after.size
  claim changed_bits(before[start..][..size], after[start..][..size], 0, bits)
    == changed_bits(before, after, 8 * start, 8 * start + bits)
  decreases bits

  if bits == 0 { return }
  slices_count_alike(before, after, start, size, bits - 1)

  // The last bit is the same one of the slice and of the whole, on each side.
  prove bit_at(before[start..][..size], bits - 1) == bit_at(before, 8 * start + bits - 1)
  prove bit_at(after[start..][..size], bits - 1) == bit_at(after, 8 * start + bits - 1)
}

proof fn one_more_bit(first: [u8], last: [u8], now: [u8], start: Int, end: Int, offset: Int) {
  require 0 <= start <= start + offset < end <= 8 * last.size, is_flipped(start + offset, last, now)
  require bit_at(last, start + offset) == bit_at(first, start + offset)
  claim changed_bits(first, now, start, end) == changed_bits(first, last, start, end) + 1
}

// A record can start with every sector as it was read, or as lost.
pub proof fn record_starts(format: Format, sectors: [Repair?], stored: Snapshot) {
  require format.fits(stored.page.size, stored.stream.size)
  require sectors.size == stored.page.size / format.sector_size
  require every index, sector in sectors {
    if sector is some(repair) {
      repair.flips == 0 and repair.is_blank == format.is_blank(index, stored.page)
    }
  }

  claim format.is_record(sectors, stored, stored)
}

// The entry for a sector that hadn't been changed can be replaced by what's now been done to it.
pub proof fn record_grows(
  format: Format,
  sectors: [Repair?],
  index: Int,
  entry: Repair?,
  first: Snapshot,
  last: Snapshot,
  now: Snapshot,
) {
  require format.is_record(sectors, first, last), 0 <= index < sectors.size
  require flips_in(sectors[index]) == 0, format.is_only_change(index, last, now)
  require flips_in(entry) == format.changed_in(index, last, now) <= format.strength
  require if entry is some(repair) { repair.is_blank == format.is_blank(index, now.page) }
  claim format.is_record(sectors.with_item_at(index, entry), first, now)

  change_is_whole(format, index, first, last, now)
  prove every other in 0..sectors.size {
    if other != index {
      format.changed_in(other, first, now) == format.changed_in(other, first, last)
        and format.is_blank(other, now.page) == format.is_blank(other, last.page)
    }
  } by {
    others_are_left(format, index, other, first, last, now)
  }
}

proof fn change_is_whole(
  format: Format,
  index: Int,
  first: Snapshot,
  last: Snapshot,
  now: Snapshot,
) {
  require format.changed_in(index, first, last) == 0
  claim format.changed_in(index, first, now) == format.changed_in(index, last, now)

  (data_bits, check_bits) = (8 * format.sector_size, format.check_bits)
  same_bits_count_alike(first.page, last.page, now.page, index * data_bits, (index + 1) * data_bits)

  // The same goes for its check bits.
  (start, end) = (index * check_bits, (index + 1) * check_bits)
  same_bits_count_alike(first.stream, last.stream, now.stream, start, end)
}

proof fn others_are_left(
  format: Format,
  index: Int,
  other: Int,
  first: Snapshot,
  last: Snapshot,
  now: Snapshot,
) {
  require format.fits(last.page.size, last.stream.size), format.is_only_change(index, last, now)
  require 0 <= other < last.page.size / format.sector_size, other != index
  claim format.changed_in(other, first, now) == format.changed_in(other, first, last)
  claim format.is_blank(other, now.page) == format.is_blank(other, last.page)

  (size, check_bits) = (format.sector_size, format.check_bits)
  prove (other + 1) * check_bits <= index * check_bits
    or (index + 1) * check_bits <= other * check_bits
  prove every bit in other * (8 * size)..(other + 1) * (8 * size) {
    bit_at(last.page, bit) == bit_at(now.page, bit)
  }
}

proof fn same_bits_count_alike(a: [u8], b: [u8], other: [u8], start: Int, end: Int) {
  require changed_bits(a, b, start, end) == 0
    or every bit in start..end { bit_at(a, bit) == bit_at(b, bit) }
  claim changed_bits(a, other, start, end) == changed_bits(b, other, start, end)
  claim changed_bits(other, a, start, end) == changed_bits(other, b, start, end)

  prove every bit in start..end { bit_at(a, bit) == bit_at(b, bit) } by {
    prove range_list(start, end)[bit - start] == bit
  }
}

pub proof fn blank_means_all_ones(format: Format, index: Int, page: [u8]) {
  require 0 <= index < page.size / format.sector_size
  claim format.is_blank(index, page)
    == is_all_ones(page[index * format.sector_size..][..format.sector_size])
}

pub proof fn word_of_ones(bytes: [u8], at: Int) {
  require 0 <= at <= bytes.size - 8
  claim (bytes.load_le64(at) == u64.max_value()) == every k in at..at + 8 { bytes[k] == 0xff }
}

pub proof fn record_adds_up(format: Format, sectors: [Repair?], before: Snapshot, after: Snapshot) {
  require format.is_record(sectors, before, after)
  claim sectors.sum(sector => flips_in(sector))
    == bits_apart(before.page, after.page) + bits_apart(before.stream, after.stream)

  unfold format.is_record(sectors, before, after)
  first_sectors_add_up(format, sectors, sectors.size, before, after)
  used = sectors.size * format.check_bits
  ranges_add_up(before.stream, after.stream, used, 8 * before.stream.size)
}

proof fn first_sectors_add_up(
  format: Format,
  sectors: [Repair?],
  count: Int,
  before: Snapshot,
  after: Snapshot,
) {
  require 0 <= count <= sectors.size
  require every index, sector in sectors {
    flips_in(sector) == format.changed_in(index, before, after)
  }

  claim sectors[..count].sum(sector => flips_in(sector))
    == changed_bits(before.page, after.page, 0, count * (8 * format.sector_size))
      + changed_bits(before.stream, after.stream, 0, count * format.check_bits)
  decreases count

  if count == 0 { return }
  first_sectors_add_up(format, sectors, count - 1, before, after)
  unfold format.changed_in(count - 1, before, after)
  (data_bits, check_bits) = (8 * format.sector_size, format.check_bits)
  ranges_add_up(before.page, after.page, (count - 1) * data_bits, count * data_bits)

  // The same goes for the check bits.
  ranges_add_up(before.stream, after.stream, (count - 1) * check_bits, count * check_bits)
}

pub proof fn ranges_add_up(before: [u8], after: [u8], middle: Int, end: Int) {
  require 0 <= middle <= end
  claim changed_bits(before, after, 0, end)
    == changed_bits(before, after, 0, middle) + changed_bits(before, after, middle, end)
}

pub proof fn record_finds_blanks(
  format: Format,
  sectors: [Repair?],
  before: Snapshot,
  after: Snapshot,
) {
  require format.is_record(sectors, before, after), every sector in sectors { sector is not none }
  claim is_all_ones(after.page)
    == every sector in sectors { sector is some(repair) and repair.is_blank }

  prove every at in 0..after.page.size {
    at / format.sector_size < sectors.size
      and if format.is_blank(at / format.sector_size, after.page) { after.page[at] == 0xff }
  }
}

pub proof fn no_bits_apart(before: [u8], after: [u8]) {
  require before.size == after.size
  claim (bits_apart(before, after) == 0) == (before == after)

  if bits_apart(before, after) > 0 { return }
  prove every at in 0..before.size { before[at] == after[at] } by {
    prove every k in 0..8 { has_bit(before[at], k) == has_bit(after[at], k) } by {
      prove range_list(0, 8 * before.size)[8 * at + k] == 8 * at + k
      prove bit_at(before, 8 * at + k) == bit_at(after, 8 * at + k)
    }
  }
}

// One more byte on each side adds what differs between those two.
pub proof fn bytes_add_up(before: [u8], after: [u8], was: u8, now: u8) {
  require before.size == after.size
  claim bits_apart(before + [was], after + [now])
    == bits_apart(before, after) + bits_apart([was], [now])

  (longer_before, longer_after, end) = (before + [was], after + [now], 8 * before.size)
  prove every bit in 0..end {
    bit_at(longer_before, bit) == bit_at(before, bit)
      and bit_at(longer_after, bit) == bit_at(after, bit)
  }

  prove every count in 0..9 {
    changed_bits(longer_before, longer_after, end, end + count)
      == changed_bits([was], [now], 0, count)
  }
}

pub proof fn parts_add_up(before: [u8], after: [u8], middle: Int) {
  require before.size == after.size, 0 <= middle <= before.size
  claim bits_apart(before, after)
    == bits_apart(before[..middle], after[..middle]) + bits_apart(before[middle..], after[middle..])
  decreases before.size

  if middle == before.size { return }
  last = before.size - 1
  parts_add_up(before[..last], after[..last], middle)
  bytes_add_up(before[..last], after[..last], before[last], after[last])
  bytes_add_up(before[middle..last], after[middle..last], before[last], after[last])
}

// A change between `start` and `end`, and then one below `start`, don't affect each other's counts.
pub proof fn changes_add_up(first: [u8], second: [u8], third: [u8], start: Int, end: Int) {
  require first.size == second.size == third.size, 0 <= start <= end <= 8 * first.size
  require every bit in 0..8 * first.size {
    start <= bit < end or bit_at(second, bit) == bit_at(first, bit)
  }

  require every bit in start..8 * first.size { bit_at(third, bit) == bit_at(second, bit) }
  claim changed_bits(first, third, start, end) == changed_bits(first, second, start, end)
  claim bits_apart(first, third)
    == changed_bits(first, second, start, end) + bits_apart(second, third)

  size = 8 * first.size
  same_bits_count_alike(first, second, third, 0, start)
  ranges_add_up(first, third, start, end)
  ranges_add_up(first, third, end, size)
  prove changed_bits(first, third, end, size) == 0
  prove changed_bits(second, third, start, size) == 0
}

pub proof fn no_sector_changed(format: Format, index: Int, before: Snapshot, after: Snapshot) {
  require format.fits(before.page.size, before.stream.size)
  require after.page.size == before.page.size, after.stream.size == before.stream.size
  require bits_apart(before.page, after.page) + bits_apart(before.stream, after.stream) == 0
  claim format.changed_in(index, before, after) == 0

  no_bits_apart(before.page, after.page)
  no_bits_apart(before.stream, after.stream)
}

// A change that's past the sectors' check bits, before a repair or after it, isn't counted in them.
pub proof fn only_sector_bits_count(format: Format, a: Snapshot, b: Snapshot, other: Snapshot) {
  spec count = a.page.size / format.sector_size

  require a.page == b.page, other.page.size == a.page.size
  require every bit in 0..count * format.check_bits {
    bit_at(a.stream, bit) == bit_at(b.stream, bit)
  }

  claim format.changed_in_each(a, other) == format.changed_in_each(b, other)
  claim format.changed_in_each(other, a) == format.changed_in_each(other, b)
}
