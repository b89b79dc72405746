import random
import ./plain
import ./shape { strongest }

test "syndromes are the remainder's values, as a bit at a time gives them" (room: u8, seed: Int) {
  var rng = random.new(seed)
  shape = strongest(8 << rng.below(11), Int(room) + 14)
  var remainder = List.filled_by(shape.check_bits.ceil_div(64), _ => rng.next())
  remainder[remainder.size - 1] >>= 64 * remainder.size - shape.check_bits

  bits = plain.bits_of_words(remainder)
  expected = List.filled_by(2 * shape.strength, i => {
    x = plain.power_of_alpha(shape.degree, i + 1)
    var value = u32(0)
    for bit in bits[..shape.check_bits] {
      value = plain.multiply(shape.degree, value, x) ^ u32(Int(bit))
    }

    value
  })

  field = Field.new(shape.degree)
  expect Evaluator.new(field, shape).syndromes(field, remainder) == expected
}
