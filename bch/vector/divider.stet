// Divides a sector by a code's generator in one table-driven pass. The table has a row for each
// word of the sector, which is the remainder that the word's first bit leaves. So the sector's
// remainder is the sum of each word times its row, and no step has to wait for another.
//
// Winograd's identity halves the multiplications. For words a and b, whose rows have p and q,
//   a p + b q = (a + q)(b + p) + a b + p q,
// where a b is the same for the whole row, and p q doesn't depend on the sector.
//
// Remainders are just as bch/divider.stet gives them.
must only panic explicitly

import masks { bitmask_x64 }
import cpu/simd512 { clmul_hl_x4, clmul_lh_x4, clmul_ll_x4, permute2_u64x8 }
import ../format { Place, SectorSize, is_all_ones, word_of_ones }
import ./words { Words, add, add3, inverse_of, no_words, repeat_lane, shift_down }

// The pass takes this many bytes at a time.
const block_size = 64

// A page may not be in the cache, if a device has just written it.
const prefetch_distance = 2048

// A row has one of these numbers of vectors, since each has a loop of its own.
const row_sizes: [RowSize; 8] = [1, 2, 3, 4, 6, 8, 12, 16]

type RowSize = Int where it is 1 | 2 | 3 | 4 | 6 | 8 | 12 | 16

pub const max_words = 64
pub const max_check_bits = 64 * (max_words - 1) - 1

// A remainder, followed by vectors that mean nothing.
pub type Remainder = [Words; max_words / 8]

pub type Divider {
  pub readonly sector_size: SectorSize,
  // The vectors in a row, which has a lane for each of the generator's words.
  row_size: RowSize,
  // Whether a row's last lane is free. Its words are then zero, so it adds up a b.
  has_free_lane: Bool,
  // The bits before a sector that make it whole blocks.
  padding_bits: Size,
  // A row for each pair of words. Each lane has a word of the second's remainder, and the first's.
  rows: List<Words>,
  // A row that cancels p q, and allows for the sector's bits being inverted.
  bias: List<Words>,
  // A row that has the generator in the first word of each lane. Its second word is the inverse of
  // its first, modulo y^64.
  generator: List<Words>,
}
  where bias.size == row_size
    and generator.size == row_size
    and rows.size == 4 * ((sector_size + block_size - 1) / block_size) * row_size
    and padding_bits == 8 * ((sector_size + block_size - 1) / block_size * block_size - sector_size)

pub fn Divider.new(generator: [u64], sector_size: SectorSize) -> Divider {
  require 0 < generator.size < max_words, generator[0] & 1 == 1
  claim result.sector_size == sector_size and generator.size <= 8 * result.remainder_size()

  // A row normally has a lane more than the generator has words, which adds up a b at no cost. But
  // four words fill one vector, and a second would double the multiplications. It takes fewer to
  // add up a b separately: one more for each block, and not four. Longer generators that fill their
  // vectors would save a smaller share that way, and have no loop for it.
  needed = if generator.size == 4 { 1 } else { generator.size / 4 + 1 }
  row_size = row_sizes.first_where(size => size >= needed) else panic("the last size fits any")
  word_count = sector_size.round_up(block_size) / 8
  var rows = List.filled(word_count / 2 * row_size, no_words)

  // The rows are y^64 times too large, which `reduce` puts right.
  var remainder = List.filled_by(generator.size, k => u64(Int(k == 0)))
  for index in reverse 0..word_count {
    spread(remainder, 1 - index % 2, edit rows[index / 2 * row_size..])
    shift_down(edit remainder, generator)
  }

  var divider = Divider {
    sector_size,
    row_size,
    has_free_lane: generator.size < 4 * row_size,
    padding_bits: 64 * word_count - 8 * sector_size,
    rows,
    bias: List.filled(row_size, no_words),
    generator: List.filled(row_size, no_words),
  }

  spread(generator, 0, edit divider.generator)
  spread([inverse_of(generator[0])], 1, edit divider.generator)

  // A sector whose only zero is its last bit has to leave y^-1, and the bias makes up the
  // difference.
  var bias = List.filled(8 * row_size, u64(0)), probe = List.filled(sector_size, u8(0xff))
  for k, word in generator {
    bias[k] = (word >> 1) | ((generator.get(k + 1) else 0) <<% 63)
  }

  probe[sector_size - 1] = 0x7f
  divider.divide_each(probe, (_, unbiased, _) => {
    for k in 0..8 * unbiased.size { bias[k] ^= unbiased[k / 8][k % 8] }
  })

  spread(bias[..4 * row_size], 1, edit divider.bias)
  divider
}

// Puts a word in one half of each lane.
fn spread(words: [u64], half: Int, edit row: [Words]) {
  require 0 <= half < 2, words.size <= 4 * row.size

  for k, word in words { row[k / 4][2 * (k % 4) + half] = word }
}

// The vectors in a remainder.
pub fn Divider.remainder_size(self) -> Size { @row_size.ceil_div(2) }

// Visits each sector's index, its remainder times x^check_bits, and whether it's blank. The
// remainder is padded with zeros, to at most `max_words`.
pub inline fn Divider.divide_each(self, sectors: [u8], visit: fn(Int, [Words], Bool)) {
  match @row_size {
    1 if @has_free_lane => divide_each_by<1, 1>(self, sectors, visit)
    1 => divide_each_by<1, 0>(self, sectors, visit)
    2 => divide_each_by<2, 1>(self, sectors, visit)
    3 => divide_each_by<3, 1>(self, sectors, visit)
    4 => divide_each_by<4, 1>(self, sectors, visit)
    6 => divide_each_by<6, 1>(self, sectors, visit)
    8 => divide_each_by<8, 1>(self, sectors, visit)
    12 => divide_each_by<12, 1>(self, sectors, visit)
    else => divide_each_by<16, 1>(self, sectors, visit)
  }
}

simd fn divide_each_by<n, free_lanes>(
  divider: Divider,
  sectors: [u8],
  visit: fn(Int, [Words], Bool),
) {
  require divider.row_size == n

  var rest = sectors, remainder = [no_words; (n + 1) / 2]
  for index in 0..sectors.size / divider.sector_size {
    invariant rest == sectors[index * divider.sector_size..]
    invariant divide.calls.size <= index

    is_sector_blank = is_blank(rest[..divider.sector_size])
    if is_sector_blank {
      for i in 0..(n + 1) / 2 { remainder[i] = no_words }
    } else {
      divide<n, free_lanes>(divider, rest, edit remainder)
    }

    visit(index, remainder, is_sector_blank)
    rest = rest[divider.sector_size..]
  }
}

// Whether all of a sector's bits are ones. This nearly always stops at once if they aren't.
pub inline fn is_blank(sector: [u8]) -> Bool {
  claim result == is_all_ones(sector)

  if sector.size < 2 * block_size { return sector.all(byte => byte == 0xff) }
  if sector.load_le64(0) != u64.max_value() { return false }

  for pair in 0..sector.size.ceil_div(2 * block_size) {
    invariant every at in 0..min(2 * block_size * pair, sector.size) { sector[at] == 0xff }

    start = min(2 * block_size * pair, sector.size - 2 * block_size)
    if not are_two_blocks_blank(sector, start) { return false }
  }

  true
}

inline fn are_two_blocks_blank(sector: [u8], start: Size) -> Bool {
  require start + 2 * block_size <= sector.size
  claim result == every at in start..start + 2 * block_size { sector[at] == 0xff }

  blocks = sector[start..][..2 * block_size]
  bytes_with_data = bitmask_x64(k => (blocks[k] & blocks[block_size + k]) != 0xff)
  bytes_with_data == 0
}

// Divides the first of the sectors.
inline fn divide<n, free_lanes>(divider: Divider, sectors: [u8], edit remainder: [Words]) {
  require divider.row_size == n, divider.sector_size <= sectors.size

  // Each block is multiplied by its rows just once.
  claim add_block.calls.size == divider.sector_size.ceil_div(block_size)

  sector = sectors[..divider.sector_size]
  var sums = [no_words; n], products = no_words

  // Leading zeros don't change a polynomial, so any odd bytes are taken first, as a padded block.
  odd_bytes = sector.size % block_size
  if odd_bytes > 0 {
    var padded = [u8(0xff); block_size]
    padded[block_size - odd_bytes..].copy_from(sector[..odd_bytes])
    add_block<n, free_lanes>(edit sums, edit products, padded, divider.rows[..4 * n])
  }

  blocks = sector[odd_bytes..]
  count = blocks.size / block_size
  rows = divider.rows[divider.rows.size - 4 * n * count..]
  for index in 0..count {
    sectors.prefetch(block_size * index + prefetch_distance)
    block = blocks[block_size * index..][..block_size]
    add_block<n, free_lanes>(edit sums, edit products, block, rows[4 * n * index..][..4 * n])
  }

  excess = if free_lanes > 0 { repeat_lane<3>(sums[n - 1]) } else { sum_of_lanes(products) }
  bias = divider.bias[..n]
  for i in 0..n { sums[i] = add3(sums[i], excess, bias[i]) }
  reduce<n>(divider, sums, edit remainder)
}

inline fn add_block<n, free_lanes>(
  edit sums: [Words; n],
  edit products: Words,
  block: [u8],
  rows: [Words],
) {
  require block.size == block_size, rows.size == 4 * n

  for half in 0..2 {
    (first, second) = (repeated_pair(block, 32 * half), repeated_pair(block, 32 * half + 16))
    for i in 0..n {
      sums[i] = add3(
        sums[i],
        multiply_halves(add(first, rows[2 * half * n + i])),
        multiply_halves(add(second, rows[(2 * half + 1) * n + i])),
      )
    }
  }

  if free_lanes == 0 {
    var words = no_words
    for k in 0..8 { words[k] = block.load_le64(8 * k) }
    products = add(products, multiply_halves(words))
  }
}

// Works out what flips at these places in a sector add to its remainder. Any places that are past
// its end are left out.
pub inline fn Divider.divide_flips(self, places: [Place], edit remainder: Remainder) {
  match @row_size {
    1 => divide_flips_by_rows<1>(self, places, edit remainder)
    2 => divide_flips_by_rows<2>(self, places, edit remainder)
    3 => divide_flips_by_rows<3>(self, places, edit remainder)
    4 => divide_flips_by_rows<4>(self, places, edit remainder)
    6 => divide_flips_by_rows<6>(self, places, edit remainder)
    8 => divide_flips_by_rows<8>(self, places, edit remainder)
    12 => divide_flips_by_rows<12>(self, places, edit remainder)
    else => divide_flips_by_rows<16>(self, places, edit remainder)
  }
}

// Each pair of words that has just one bit set. Loading one is quicker than making it in a vector.
const single_bits = List.filled_by(2 * 128, i => u64(Int(i % 2 == i / 128)) << (i / 2 % 64))

simd fn divide_flips_by_rows<n>(divider: Divider, places: [Place], edit remainder: Remainder) {
  require divider.row_size == n

  var sums = [no_words; n]
  for place in places {
    if place >= 8 * divider.sector_size { continue }

    bit: Size = Size(place) + divider.padding_bits
    row = divider.rows[bit / 128 * n..][..n]
    var pair = no_words
    for k in 0..8 { pair[k] = single_bits[2 * (bit % 128) + k % 2] }
    for i in 0..n {
      sums[i] = add3(sums[i], clmul_lh_x4(pair, row[i]), clmul_hl_x4(pair, row[i]))
    }
  }

  reduce<n>(divider, sums, edit remainder)
}

// Divides a sum of rows' multiples by y^64, by adding the multiple of the generator that clears its
// first word. Each lane has 128 bits of the sum, and starts a word after the one before.
inline fn reduce<n>(divider: Divider, sums: [Words; n], edit remainder: [Words]) {
  generator = divider.generator[..n]
  quotient = repeat_lane<0>(clmul_lh_x4(sums[0], generator[0]))
  var lanes = [no_words; n + 2]
  for i in 0..n { lanes[i] = add(sums[i], clmul_ll_x4(quotient, generator[i])) }

  // Each lane's second word is added to the next lane's first.
  var joined = [no_words; n + 1]
  for i in 0..n {
    var next = no_words
    for k in 0..8 {
      next[k] = if k < 7 { lanes[i][k + 1] } else { lanes[i + 1][0] }
    }

    joined[i] = add(lanes[i], next)
  }

  for i in 0..(n + 1) / 2 {
    remainder[i] = permute2_u64x8(joined[2 * i], joined[2 * i + 1], [1, 3, 5, 7, 9, 11, 13, 15])
  }
}

inline fn repeated_pair(block: [u8], at: Size) -> Words {
  var words = no_words
  for k in 0..8 { words[k] = block.load_le64(at + 8 * (k % 2)) }
  words
}

inline fn multiply_halves(words: Words) -> Words { clmul_lh_x4(words, words) }

// Returns the sum of the four lanes, in each of them.
inline fn sum_of_lanes(words: Words) -> Words {
  var pairs = no_words, sum = no_words
  for k in 0..8 { pairs[k] = words[k] ^ words[k ^ 4] }
  for k in 0..8 { sum[k] = pairs[k] ^ pairs[k ^ 2] }
  sum
}
