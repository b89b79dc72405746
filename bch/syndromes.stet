// Evaluates a remainder at alpha^1 to alpha^(2 * strength). The generator is 0 at each of those, so
// the values, which are called syndromes, depend only on the flips.
//
// The odd powers are worked out side by side, a word of the remainder at a time, by Horner's rule.
// Each even one is the square of an earlier one.
must only panic explicitly

import ./field { Element, Field, Logarithm }
import ./shape { Shape }

// A block has this many odd powers, which fill a vector.
const lanes = 8

// There's a row for each value of each of a word's sixteen nibbles.
const rows_per_block = 16 * 16

pub type Evaluator {
  pub readonly strength: Size,
  // Each row has the values of a remainder that has just that nibble, in its last word.
  rows: List<[Element; lanes]>,
  // For each odd power, what a value is multiplied by when its word is one further from the end.
  word_steps: List<Logarithm>,
}
  claim @word_steps.size == @strength < 1 << 20
  claim @rows.size == @strength.ceil_div(lanes) * rows_per_block

// Whether its tables are of this field's elements.
pub spec fn Evaluator.is_for(self, field: Field) -> Bool {
  field.has_logs(@word_steps) and every row in @rows { field.has_all(row) }
}

pub fn Evaluator.new(field: Field, shape: Shape) -> Evaluator {
  claim result.strength == shape.strength and result.is_for(field)

  var rows = List.filled(shape.strength.ceil_div(lanes) * rows_per_block, [Element(0); lanes])
  var word_steps = List<Logarithm>()
  for i in 0..shape.strength {
    invariant every row in rows { field.has_all(row) }

    exponent = 2 * i + 1
    word_steps.push(Logarithm(64 * exponent % field.order))
    for nibble in 0..16 {
      first = i / lanes * rows_per_block + 16 * nibble
      for value in 1..16 {
        // The power is negative for a bit of the padding, which is never set.
        power = (shape.check_bits - 1) % 64 - (4 * nibble + value.trailing_zeros())
        lowest_bit = field.power((exponent * power).floor_mod(field.order))
        other_bits = rows[first + (value & (value - 1))][i % lanes]
        rows[first + value][i % lanes] = field.add(lowest_bit, other_bits)
      }
    }
  }

  Evaluator { strength: shape.strength, rows, word_steps }
}

// The remainder has to have just the words that its check bits need.
pub fn Evaluator.syndromes(self, field: Field, remainder: [u64]) -> List<Element> {
  proved require @is_for(field)
  claim result.size == 2 * @strength and field.has_all(result)

  var sums = List.filled(@strength.round_up(lanes), Element(0))
  for index, word in remainder {
    invariant field.has_all(sums)

    if index > 0 {
      for i, step in @word_steps { sums[i] = field.power(Int(field.log(sums[i])) + step) }
    }

    add_word(field, @rows, word, edit sums)
  }

  var syndromes = List.filled(2 * @strength, Element(0))
  for i in 0..@strength {
    syndromes[2 * i] = sums[i]
    syndromes[2 * i + 1] = field.square(syndromes[i])
  }

  syndromes
}

simd fn add_word(field: Field, rows: [[Element; lanes]], word: u64, edit sums: [Element]) {
  proved require rows.size == sums.size / lanes * rows_per_block
  proved require field.has_all(sums), every row in rows { field.has_all(row) }
  claim field.has_all(sums)

  for index in 0..sums.size / lanes {
    invariant field.has_all(sums)

    block = rows[index * rows_per_block..][..rows_per_block]
    var values = [Element(0); lanes]
    for nibble in 0..16 {
      invariant field.has_all(values)

      row = 16 * nibble + Int((word >> (4 * nibble)) & 15)
      for k in 0..lanes { values[k] = field.add(values[k], block[row][k]) }
    }

    edit block_sums = sums[index * lanes..][..lanes]
    for k in 0..lanes { block_sums[k] = field.add(block_sums[k], values[k]) }
  }
}
