import random
import ../field { Field }
import ../shape { strongest }
import ../syndromes as portable

test "syndromes are those that the portable code gives" (room: u16, seed: Int) {
  var rng = random.new(seed)
  shape = strongest(256 << rng.below(7), room % 1000 + 15)
  words = shape.check_bits.ceil_div(64)
  var remainder = List.filled_by(words.round_up(8), _ => rng.next())
  remainder[words - 1] >>= 64 * words - shape.check_bits

  field = Field.new(shape.degree)
  expected = portable.Evaluator.new(field, shape).syndromes(field, remainder[..words])
  var vectors = List.filled(remainder.size / 8, no_words)
  for k, word in remainder { vectors[k / 8][k % 8] = word }

  evaluator = Evaluator.new(SmallField.new(shape.degree), shape)
  var all = List.filled(2 * shape.strength.round_up(4), u8(0))
  evaluator.store_all(vectors, edit all)
  for i in 0..shape.strength { expect all.load_le16(2 * i) == expected[2 * i] }
  expect evaluator.first_group(vectors) == all.load_le64(0)
}
