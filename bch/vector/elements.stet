// Vectors of 64 elements, which are eight groups of eight. Each group can have its own factor.
must only panic explicitly

import masks { bitmask_x64 }
import cpu/simd { shuffle_u8x64 }
import cpu/simd512 { gf2_affine_u8x64, permute_u8x64 }
import ./matrices {
  ByteVector, Matrix, Multipliers, add_bytes, high_to_high, high_to_low, low_to_high, low_to_low,
}
import ./small_field { Element }
import ./words { Words, no_words }

pub data Elements { low: ByteVector, high: ByteVector }

pub const no_elements = Elements { low: [0; 64], high: [0; 64] }

pub fn Elements.set(edit self, lane: Int, element: Element) {
  require 0 <= lane < 64

  (@low[lane], @high[lane]) = (u8.wrap(element), u8(element >> 8))
}

pub inline fn Elements.plus(self, other: Elements) -> Elements {
  Elements { low: add_bytes(@low, other.low), high: add_bytes(@high, other.high) }
}

// Returns a bit for each lane, which is set if the element is zero.
pub inline fn Elements.zero_lanes(self) -> u64 { bitmask_x64(k => (@low[k] | @high[k]) == 0) }

// Returns a vector that has one of these groups in all eight.
pub inline fn Elements.repeat_group(self, group: Int) -> Elements {
  require 0 <= group < 8

  var low = [u8(0); 64], high = [u8(0); 64]
  for k in 0..64 { low[k] = @low[8 * group + k % 8] }
  for k in 0..64 { high[k] = @high[8 * group + k % 8] }
  Elements { low, high }
}

// Returns a vector in which every group has this element of each of these groups.
pub inline fn Elements.repeat_column(self, column: Int) -> Elements {
  require 0 <= column < 8

  var picks = [u8(0); 64]
  for k in 0..64 { picks[k] = u8(8 * (k % 8) + column) }
  Elements { low: permute_u8x64(@low, picks), high: permute_u8x64(@high, picks) }
}

// Moves the elements whose lane has this bit set to the lanes that don't, and leaves zeros behind.
pub inline fn Elements.moved_down<bit>(self) -> Elements {
  var picks = [u8(0); 64]
  for k in 0..64 {
    picks[k] = if k & bit == 0 { u8(k % 16 + bit) } else { 0x80 }
  }

  Elements { low: shuffle_u8x64(@low, picks), high: shuffle_u8x64(@high, picks) }
}

// For each quarter of a matrix, that quarter of each group's factor.
pub type Factors = [Words; 4]

pub inline fn same_factor(matrix: Matrix) -> Factors {
  var factors = [no_words; 4]
  for quarter in 0..4 { factors[quarter] = [matrix[quarter]; 8] }
  factors
}

pub inline fn factors_of(multipliers: Multipliers, factor: Element) -> Factors {
  var factors = [no_words; 4]
  for quarter in 0..4 {
    for k in 0..8 { factors[quarter][k] = multipliers.quarter(factor, quarter) }
  }

  factors
}

pub inline fn group_factors(multipliers: Multipliers, factor_for: fn(Int) -> Element) -> Factors {
  var factors = [no_words; 4]
  for group in 0..8 {
    matrix = multipliers.matrix(factor_for(group))
    for quarter in 0..4 { factors[quarter][group] = matrix[quarter] }
  }

  factors
}

pub inline fn Elements.plus_product(self, factors: Factors, other: Elements) -> Elements {
  low = add_bytes(
    add_bytes(@low, gf2_affine_u8x64(other.low, factors[low_to_low])),
    gf2_affine_u8x64(other.high, factors[high_to_low]),
  )
  high = add_bytes(
    add_bytes(@high, gf2_affine_u8x64(other.low, factors[low_to_high])),
    gf2_affine_u8x64(other.high, factors[high_to_high]),
  )
  Elements { low, high }
}
