// Divides sectors by a code's generator in one table-driven pass, eight bytes at a time. Apart
// from comparing the remainder with the check bits, that's all the work that a clean sector takes.
// A tag is divided in just the same way.
//
// A sector is read from bit 0 of byte 0, which is its highest power, and each bit is inverted. So
// a blank sector is the polynomial 0, which is a codeword of every code. A remainder is in the
// same order, from bit 0 of word 0, and is padded with zeros.
must only panic explicitly

import ./format { CheckBits }

// There's a row for each value of each of a word's eight bytes.
const row_count = 8 * 256

pub type Divider {
  // The number of words in a remainder, and so in a row.
  pub readonly width: Size,
  // Each row is the remainder of a word that has just that byte.
  rows: List<u64>,
}
  claim 0 < @width <= 1 << 14 and @rows.size == row_count * @width

pub fn Divider.new(generator: [u64], check_bits: CheckBits) -> Divider {
  require generator.size >= check_bits.ceil_div(64)
  claim check_bits.ceil_div(64) <= result.width <= check_bits

  words = check_bits.ceil_div(64)
  width = padded_width(words)
  var rows = List.filled(row_count * width, u64(0))

  // A word's last bit leaves the generator without its highest term. Each earlier bit leaves x
  // times as much as the next one.
  var feedback = copy generator
  drop_first_bit(edit feedback)
  var remainder = copy feedback[..words]
  for bit in reverse 0..64 {
    row = 256 * (bit / 8) + (1 << (bit % 8))
    rows[row * width..row * width + words].copy_from(remainder)
    overflows = remainder[0] & 1 == 1
    drop_first_bit(edit remainder)
    if overflows {
      for k in 0..words { remainder[k] ^= feedback[k] }
    }
  }

  // The row for a byte with several bits is the sum of those for its lowest bit and for the rest.
  for row in 0..row_count {
    byte = row % 256
    if byte.count_ones() < 2 { continue }
    lowest = 1 << byte.trailing_zeros()
    for k in 0..width {
      rows[row * width + k] =
        rows[(row - byte + lowest) * width + k] ^ rows[(row - lowest) * width + k]
    }
  }

  Divider { width, rows }
}

// Rounds a number of words up to a width that has its own loop, or else to whole cache lines.
fn padded_width(words: Size) -> Size {
  require 0 < words <= 1 << 14
  claim words <= result < 2 * words and result <= 1 << 14

  [1, 2, 4, 8, 16, 32].first_where(width => width >= words) else words.round_up(8)
}

fn drop_first_bit(edit words: [u64]) {
  var carry = u64(0)
  for k in reverse 0..words.size {
    (words[k], carry) = ((words[k] >> 1) | carry, words[k] <<% 63)
  }
}

// Returns the remainder of each sector times x^check_bits, end to end.
pub fn Divider.remainders(self, sectors: [u8], sector_size: Size) -> List<u64> {
  require sector_size > 0, sectors.size % sector_size == 0
  proved require sectors.size / sector_size * @width <= 1 << 56
  claim result.size == sectors.size / sector_size * @width

  // Each byte is looked up just once, and so is any padding that makes a sector whole words.
  claim row_for.calls.size == sectors.size / sector_size * sector_size.round_up(8)

  count = sectors.size / sector_size
  var remainders = List.filled(count * @width, u64(0))

  // Leading zeros don't change a polynomial, so any odd bytes are taken first, as a padded word.
  odd_bytes = sector_size % 8
  if odd_bytes > 0 {
    for index in 0..count {
      invariant row_for.calls.size == 8 * index

      sector = sectors[index * sector_size..][..sector_size]
      var padded = [u8(0xff); 8]
      padded[8 - odd_bytes..].copy_from(sector[..odd_bytes])
      absorb_word(@rows, padded.load_le64(0), edit remainders[index * @width..][..@width])
    }
  }

  spec padded_bytes = if odd_bytes > 0 { 8 * count } else { 0 }
  match @width {
    1 => absorb_in_groups<1>(@rows, sectors, sector_size, edit remainders)
    2 => absorb_in_groups<2>(@rows, sectors, sector_size, edit remainders)
    4 => absorb_in_groups<4>(@rows, sectors, sector_size, edit remainders)
    8 => absorb_in_groups<8>(@rows, sectors, sector_size, edit remainders)
    16 => absorb_in_groups<16>(@rows, sectors, sector_size, edit remainders)
    32 => absorb_in_groups<32>(@rows, sectors, sector_size, edit remainders)
    else => for index in 0..count {
      invariant row_for.calls.size == padded_bytes + index * (sector_size - odd_bytes)

      sector = sectors[index * sector_size..][..sector_size]
      for word in 0..sector_size / 8 {
        invariant row_for.calls.size == padded_bytes + index * (sector_size - odd_bytes) + 8 * word

        at = odd_bytes + 8 * word
        absorb_word(@rows, sector.load_le64(at), edit remainders[index * @width..][..@width])
      }
    }
  }

  remainders
}

// Carries a division on through one stored word, at any width.
simd fn absorb_word(rows: [u64], stored: u64, edit remainder: [u64]) {
  require remainder.size > 0, rows.size == row_count * remainder.size
  claim row_for.calls.size == 8

  width = remainder.size
  word = remainder[0] ^ ~stored
  remainder.copy_items(1, 0, width - 1)
  remainder[width - 1] = 0
  for byte in 0..8 by 4 {
    a = rows[row_for(word, byte) * width..][..width]
    b = rows[row_for(word, byte + 1) * width..][..width]
    c = rows[row_for(word, byte + 2) * width..][..width]
    d = rows[row_for(word, byte + 3) * width..][..width]
    for k in 0..width { remainder[k] ^= a[k] ^ b[k] ^ c[k] ^ d[k] }
  }
}

// Each step of a division has to wait for the last one's lookups, so four sectors side by side take
// little longer than one.
fn absorb_in_groups<width>(rows: [u64], sectors: [u8], size: Size, edit remainders: [u64]) {
  require rows.size == row_count * width, sectors.size == remainders.size / width * size
  claim row_for.calls.size == remainders.size / width * (size - size % 8)

  count = remainders.size / width
  var done: Size = 0
  while done < count {
    invariant row_for.calls.size == done * (size - size % 8)

    lanes = if count - done >= 4 { 4 } else { min(count - done, 2) }
    group = sectors[done * size..(done + lanes) * size]
    edit group_remainders = remainders[done * width..(done + lanes) * width]
    match lanes {
      4 => absorb_group<width, 4>(rows, group, edit group_remainders)
      2 => absorb_group<width, 2>(rows, group, edit group_remainders)
      else => absorb_group<width, 1>(rows, group, edit group_remainders)
    }

    done += lanes
  }
}

// Does what absorb_word does, for all the whole words of `lanes` sectors, and in registers.
simd fn absorb_group<width, lanes>(rows: [u64], sectors: [u8], edit remainders: [u64]) {
  require rows.size == row_count * width, remainders.size == lanes * width
  claim row_for.calls.size == lanes * (sectors.size / lanes / 8 * 8)

  size = sectors.size / lanes
  var states = [[u64(0); width]; lanes]
  for lane in 0..lanes {
    for k in 0..width { states[lane][k] = remainders[lane * width + k] }
  }

  for done in 0..size / 8 {
    invariant row_for.calls.size == 8 * lanes * done

    at = size % 8 + 8 * done
    for lane in 0..lanes {
      invariant row_for.calls.size == 8 * lanes * done + 8 * lane

      word = states[lane][0] ^ ~sectors.load_le64(lane * size + at)
      var next = [u64(0); width]
      for k in 0..width {
        next[k] = if k + 1 < width { states[lane][k + 1] } else { 0 }
      }

      for byte in 0..8 {
        start = row_for(word, byte) * width
        for k in 0..width { next[k] ^= rows[start + k] }
      }

      states[lane] = next
    }
  }

  for lane in 0..lanes {
    for k in 0..width { remainders[lane * width + k] = states[lane][k] }
  }
}

inline fn row_for(word: u64, byte: Int) -> Size {
  require 0 <= byte < 8
  claim result < row_count

  256 * byte + u8.wrap(word >> (8 * byte))
}
