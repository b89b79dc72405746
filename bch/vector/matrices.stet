// Multiplying by a given element is linear in the bits of the other, so it's a matrix of bits. One
// instruction applies an 8 by 8 matrix to 64 bytes, and an element has two bytes.
must only panic explicitly

import ./small_field { Element, SmallField }

pub type ByteVector = [u8; 64]

// Each quarter takes one byte of an element to its share of one byte of the answer.
pub type Matrix = [u64; 4]

pub const low_to_low = 0
pub const high_to_high = 1
pub const low_to_high = 2
pub const high_to_low = 3

// Returns the matrix of a function that's linear in an element's bits.
pub inline fn matrix_of(field: SmallField, function: fn(Element) -> Element) -> Matrix {
  var matrix: Matrix = [0; 4]
  for from in 0..field.degree {
    image = function(Element(1) << from)
    for to in 0..field.degree {
      quarter = [[low_to_low, low_to_high], [high_to_low, high_to_high]][from / 8][to / 8]
      matrix[quarter] |= u64((image >> to) & 1) << (8 * (7 - to % 8) + from % 8)
    }
  }

  matrix
}

// Finds the matrix that multiplies by any element, as the sum of those for each five of its bits.
pub type Multipliers {
  // The first two quarters of each matrix, and then the last two. They're apart so that each pair
  // is loaded straight into every lane of a vector.
  parts: List<[u64; 2]>,
} where parts.size == 2 * part_count

const part_count = 3 * 32

pub fn Multipliers.new(field: SmallField) -> Multipliers {
  var parts = List.filled(2 * part_count, [u64(0); 2])
  for index in 0..part_count {
    factor = Element(((index % 32) << (5 * (index / 32))) & field.order)
    for quarter, bits in matrix_of(field, element => field.multiply(factor, element)) {
      parts[quarter / 2 * part_count + index][quarter % 2] = bits
    }
  }

  Multipliers { parts }
}

pub inline fn Multipliers.quarter(self, factor: Element, quarter: Int) -> u64 {
  require 0 <= quarter < 4

  @part(factor, 0, quarter) ^ @part(factor, 1, quarter) ^ @part(factor, 2, quarter)
}

inline fn Multipliers.part(self, factor: Element, third: Int, quarter: Int) -> u64 {
  @parts[quarter / 2 * part_count + 32 * third + ((factor >> (5 * third)) & 31)][quarter % 2]
}

pub inline fn Multipliers.matrix(self, factor: Element) -> Matrix {
  var matrix: Matrix = [0; 4]
  for quarter in 0..4 { matrix[quarter] = @quarter(factor, quarter) }
  matrix
}

pub inline fn add_bytes(a: ByteVector, b: ByteVector) -> ByteVector {
  var sum = [u8(0); 64]
  for k in 0..64 { sum[k] = a[k] ^ b[k] }
  sum
}
