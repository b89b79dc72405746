// Divides a sector by a code's generator in one table-driven pass, eight bytes at a time. Apart
// from comparing the remainder with the check bits, that's all the work that a clean sector takes.
//
// A sector is read from bit 0 of byte 0, which is its highest power, and each bit is inverted. So
// an erased sector is the polynomial 0, which is a codeword of every code. A remainder is in the
// same order, from bit 0 of word 0, and is padded with zeros.

// There's a row for each value of each of a word's eight bytes.
const row_count = 8 * 256

pub type Divider {
  // The number of words in a remainder, and so in a row.
  pub readonly width: Size,
  // Each row is the remainder of a word that has just that byte.
  rows: List<u64>,
}

pub fn Divider.new(generator: [u64], check_bits: Size) -> Divider {
  width = check_bits.ceil_div(64)
  var rows = List.filled(row_count * width, u64(0))

  // A word's last bit leaves the generator without its highest term. Each earlier bit leaves x
  // times as much as the next one.
  var feedback = copy generator
  drop_first_bit(edit feedback)
  var remainder = copy feedback[..width]
  for bit in reverse 0..64 {
    row = 256 * (bit / 8) + (1 << (bit % 8))
    rows[row * width..(row + 1) * width].copy_from(remainder)
    overflows = remainder[0] & 1 == 1
    drop_first_bit(edit remainder)
    if overflows {
      for k in 0..width { remainder[k] ^= feedback[k] }
    }
  }

  // The row for a byte with several bits is the sum of those for its lowest bit and for the rest.
  for row in 0..row_count {
    byte = row % 256
    if byte.count_ones() < 2 { continue }
    lowest = 1 << byte.trailing_zeros()
    for k in 0..width {
      rows[row * width + k] =
        rows[(row - byte + lowest) * width + k] ^ rows[(row - lowest) * width + k]
    }
  }

  Divider { width, rows }
}

fn drop_first_bit(edit words: [u64]) {
  var carry = u64(0)
  for k in reverse 0..words.size {
    (words[k], carry) = ((words[k] >> 1) | carry, words[k] <<% 63)
  }
}

// Sets `remainder` to that of the sector times x^check_bits.
pub fn Divider.divide(self, sector: [u8], edit remainder: [u64]) {
  require remainder.size == @width

  remainder.fill(0)

  // Leading zeros don't change a polynomial, so any odd bytes are taken first, as a padded word.
  odd_bytes = sector.size % 8
  if odd_bytes > 0 {
    var padded = [u8(0xff); 8]
    padded[8 - odd_bytes..].copy_from(sector[..odd_bytes])
    absorb(@rows, padded, edit remainder)
  }

  absorb(@rows, sector[odd_bytes..], edit remainder)
}

// Carries the division on through some whole words.
fn absorb(rows: [u64], bytes: [u8], edit remainder: [u64]) {
  width = remainder.size
  for at in 0..bytes.size by 8 {
    word = remainder[0] ^ ~bytes.load_le64(at)
    remainder.copy_items(1, 0, width - 1)
    remainder[width - 1] = 0
    for byte in 0..8 {
      start = (256 * byte + u8.wrap(word >> (8 * byte))) * width
      for k in 0..width { remainder[k] ^= rows[start + k] }
    }
  }
}
