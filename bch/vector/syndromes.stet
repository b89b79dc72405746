// Evaluates a remainder at the odd powers of alpha, four at a time.
//
// A group of four powers are all roots of one polynomial that fits a word. So the remainder is cut
// down to a word, modulo that polynomial, and the word's values are looked up a nibble at a time.
must only panic explicitly

import cpu/simd512 { clmul_hh_x4, clmul_ll_x4, clmul_lh_x4 }
import ../field { order_of }
import ../generator { minimal_polynomial, multiply_bits }
import ../shape { Shape }
import ./small_field { Element, SmallDegree, SmallField, max_degree }
import ./words { Words, add, add3, inverse_of, no_words, shift_down }

// Four syndromes, with the first in the lowest 16 bits.
pub type Group = u64

// Whether all four are elements of the field.
pub spec fn is_in_field(degree: SmallDegree, group: Group) -> Bool {
  every index in 0..4 { syndrome(group, index) <= order_of(degree) }
}

inline fn add_groups(degree: SmallDegree, a: Group, b: Group) -> Group {
  proved require is_in_field(degree, a), is_in_field(degree, b)
  claim is_in_field(degree, result)

  a ^ b
}

// For each value of each nibble of a group's word, the syndromes of just that nibble.
type Nibbles = [[Group; 16]; max_degree]

spec fn are_in_field(degree: SmallDegree, nibbles: Nibbles) -> Bool {
  every nibble in 0..max_degree {
    every value in 0..16 { is_in_field(degree, nibbles[nibble][value]) }
  }
}

pub type Evaluator {
  pub readonly degree: SmallDegree,
  // How many pairs of words a remainder has.
  pub readonly pair_count: Size,
  // A vector has a lane for each of four groups, which are called a batch. For each batch and pair
  // of words, these are what the words are multiplied by.
  factors: List<Words>,
  // For each batch, each group's polynomial and its inverse modulo y^64.
  moduli: List<Words>,
  // A table for each group.
  nibbles: List<Nibbles>,
}
  where nibbles.size > 0
    and moduli.size == (nibbles.size + 3) / 4
    and factors.size == moduli.size * pair_count
  claim every values in @nibbles { are_in_field(@degree, values) }

pub fn Evaluator.group_count(self) -> Size { @nibbles.size }

pub fn Evaluator.new(field: SmallField, shape: Shape) -> Evaluator {
  require 0 < shape.strength < 1 << 20, shape.check_bits < 1 << 20
  claim result.degree == field.degree and result.pair_count == shape.check_bits.ceil_div(128)
  claim result.group_count() == shape.strength.ceil_div(4)

  pair_count = shape.check_bits.ceil_div(128)
  group_count = shape.strength.ceil_div(4)
  var factors = List.filled(group_count.ceil_div(4) * pair_count, no_words)
  var moduli = List.filled(group_count.ceil_div(4), no_words)
  words = shape.check_bits.ceil_div(64)
  for group in 0..group_count {
    var modulus = [u64(1)], factor = [u64(1)]
    for exponent in exponents_of(group) {
      multiply_bits(edit modulus, minimal_polynomial(field.degree, exponent, field.degree))
    }

    (batch, lane) = (group / 4, group % 4)
    moduli[batch][2 * lane] = modulus[0]
    moduli[batch][2 * lane + 1] = inverse_of(modulus[0])
    for k in reverse 0..words {
      factors[batch * pair_count + k / 2][2 * lane + k % 2] = factor[0]
      shift_down(edit factor, modulus)
    }
  }

  // Cutting a remainder down divides it by y^64 for each of its words.
  first_power = shape.check_bits - 1 - 64 * words
  nibbles = List.filled_by(group_count, group => nibble_values(field, group, first_power))
  Evaluator { degree: field.degree, pair_count, factors, moduli, nibbles }
}

type GroupIndex = Int where 0 <= it < 1 << 18
type Exponent = Int where 0 < it < 1 << 21

fn exponents_of(group: GroupIndex) -> [Exponent; 4] {
  [8 * group + 1, 8 * group + 3, 8 * group + 5, 8 * group + 7]
}

// The word's first bit stands for x^first_power.
fn nibble_values(field: SmallField, group: GroupIndex, first_power: Int) -> Nibbles {
  require -64 <= first_power < 0
  claim are_in_field(field.degree, result)

  var values = [[Group(0); 16]; max_degree]
  for nibble in 0..max_degree {
    invariant are_in_field(field.degree, values)

    for value in 1..16 {
      lowest_bit =
        values_of_power(field, group, first_power - (4 * nibble + value.trailing_zeros()))
      values[nibble][value] =
        add_groups(field.degree, lowest_bit, values[nibble][value & (value - 1)])
    }
  }

  values
}

// Returns the syndromes of just x^power.
fn values_of_power(field: SmallField, group: GroupIndex, power: Int) -> Group {
  require -256 <= power < 0
  claim is_in_field(field.degree, result)

  var values = [Element(0); 4]
  for i, exponent in exponents_of(group) { values[i] = field.power(exponent * power) }
  [a, b, c, d] = values
  Group(a) | (Group(b) << 16) | (Group(c) << 32) | (Group(d) << 48)
}

pub inline fn syndrome(group: Group, index: Int) -> Element {
  require 0 <= index < 4

  Element.wrap(group >> (16 * index))
}

// Returns the values at alpha^1, alpha^3, alpha^5 and alpha^7.
pub inline fn Evaluator.first_group(self, remainder: [Words]) -> Group {
  require @pair_count <= 4 * remainder.size
  claim is_in_field(@degree, result)

  @look_up(0, @cut_down(0, remainder)[1])
}

// Stores all the odd syndromes, as two bytes each, and up to three more that mean nothing.
pub simd fn Evaluator.store_all(self, remainder: [Words], edit syndromes: [u8]) {
  require @pair_count <= 4 * remainder.size, 8 * @group_count() <= syndromes.size

  for batch in 0..@moduli.size {
    words = @cut_down(batch, remainder)
    for lane in 0..min(@nibbles.size - 4 * batch, 4) {
      group = 4 * batch + lane
      syndromes.store_le64(8 * group, @look_up(group, words[2 * lane + 1]))
    }
  }
}

// Returns a word for each group of a batch, in the second half of its lane.
inline fn Evaluator.cut_down(self, batch: Size, remainder: [Words]) -> Words {
  var sum = no_words
  for pair, factors in @factors[batch * @pair_count..][..@pair_count] {
    var words = no_words
    for k in 0..8 { words[k] = remainder[pair / 4][2 * (pair % 4) + k % 2] }
    sum = add3(sum, clmul_ll_x4(words, factors), clmul_hh_x4(words, factors))
  }

  moduli = @moduli[batch]
  add(sum, clmul_ll_x4(clmul_lh_x4(sum, moduli), moduli))
}

inline fn Evaluator.look_up(self, group: Size, word: u64) -> Group {
  claim is_in_field(@degree, result)

  nibbles = @nibbles[group]
  var sum = Group(0)
  for nibble in 0..max_degree {
    sum = add_groups(@degree, sum, nibbles[nibble][Int((word >> (4 * nibble)) & 15)])
  }

  sum
}
