// Evaluates a remainder at the odd powers of alpha, four at a time.
//
// A group of four powers are all roots of one polynomial that fits a word. So the remainder is cut
// down to a word, modulo that polynomial, and the word's values are looked up a nibble at a time.
import cpu/simd512 { clmul_hh_x4, clmul_ll_x4, clmul_lh_x4 }
import ../generator { minimal_polynomial, multiply_bits }
import ../shape { Shape }
import ./small_field { Element, SmallField, max_degree }
import ./words { Words, add, add3, inverse_of, no_words, shift_down }

// Four syndromes, with the first in the lowest 16 bits.
pub type Group = u64

pub type Evaluator {
  // How many pairs of words a remainder has.
  pair_count: Size,
  // A vector has a lane for each of four groups, which are called a batch. For each batch and pair
  // of words, these are what the words are multiplied by.
  factors: List<Words>,
  // For each batch, each group's polynomial and its inverse modulo y^64.
  moduli: List<Words>,
  // For each group, and each value of each nibble of its word, the syndromes of just that nibble.
  nibbles: List<[[Group; 16]; max_degree]>,
}

pub fn Evaluator.new(field: SmallField, shape: Shape) -> Evaluator {
  pair_count = shape.check_bits.ceil_div(128)
  group_count = shape.strength.ceil_div(4)
  var factors = List.filled(group_count.ceil_div(4) * pair_count, no_words)
  var moduli = List.filled(group_count.ceil_div(4), no_words)
  words = shape.check_bits.ceil_div(64)
  for group in 0..group_count {
    var modulus = [u64(1)], factor = [u64(1)]
    for exponent in exponents_of(group) {
      multiply_bits(edit modulus, minimal_polynomial(field.degree, exponent, field.degree))
    }

    (batch, lane) = (group / 4, group % 4)
    moduli[batch][2 * lane] = modulus[0]
    moduli[batch][2 * lane + 1] = inverse_of(modulus[0])
    for k in reverse 0..words {
      factors[batch * pair_count + k / 2][2 * lane + k % 2] = factor[0]
      shift_down(edit factor, modulus)
    }
  }

  // Cutting a remainder down divides it by y^64 for each of its words.
  first_power = shape.check_bits - 1 - 64 * words
  nibbles = List.filled_by(group_count, group => nibble_values(field, group, first_power))
  Evaluator { pair_count, factors, moduli, nibbles }
}

fn exponents_of(group: Int) -> [Int; 4] {
  [8 * group + 1, 8 * group + 3, 8 * group + 5, 8 * group + 7]
}

// The word's first bit stands for x^first_power.
fn nibble_values(field: SmallField, group: Int, first_power: Int) -> [[Group; 16]; max_degree] {
  var values = [[Group(0); 16]; max_degree]
  for nibble in 0..max_degree {
    for value in 1..16 {
      power = first_power - (4 * nibble + value.trailing_zeros())
      var sum = values[nibble][value & (value - 1)]
      for i, exponent in exponents_of(group) {
        sum ^= Group(field.power(exponent * power)) << (16 * i)
      }

      values[nibble][value] = sum
    }
  }

  values
}

pub inline fn syndrome(group: Group, index: Int) -> Element { Element.wrap(group >> (16 * index)) }

// Returns the values at alpha^1, alpha^3, alpha^5 and alpha^7.
pub inline fn Evaluator.first_group(self, remainder: [Words]) -> Group {
  @look_up(0, @cut_down(0, remainder)[1])
}

// Stores all the odd syndromes, as two bytes each, and up to three more that mean nothing.
pub simd fn Evaluator.store_all(self, remainder: [Words], edit syndromes: [u8]) {
  for batch in 0..@moduli.size {
    words = @cut_down(batch, remainder)
    for lane in 0..min(@nibbles.size - 4 * batch, 4) {
      group = 4 * batch + lane
      syndromes.store_le64(8 * group, @look_up(group, words[2 * lane + 1]))
    }
  }
}

// Returns a word for each group of a batch, in the second half of its lane.
inline fn Evaluator.cut_down(self, batch: Size, remainder: [Words]) -> Words {
  var sum = no_words
  for pair, factors in @factors[batch * @pair_count..][..@pair_count] {
    var words = no_words
    for k in 0..8 { words[k] = remainder[pair / 4][2 * (pair % 4) + k % 2] }
    sum = add3(sum, clmul_ll_x4(words, factors), clmul_hh_x4(words, factors))
  }

  moduli = @moduli[batch]
  add(sum, clmul_ll_x4(clmul_lh_x4(sum, moduli), moduli))
}

inline fn Evaluator.look_up(self, group: Size, word: u64) -> Group {
  nibbles = @nibbles[group]
  var sum = Group(0)
  for nibble in 0..max_degree { sum ^= nibbles[nibble][Int((word >> (4 * nibble)) & 15)] }
  sum
}
