import random
import ./plain

test "check bits of any length are packed, inverted, and cancel their remainder" {
  (check_bits, left_over) = (each(1..=130), each(0, 9))
  var rng = random.new(check_bits)
  words = check_bits.ceil_div(64)
  remainders = List.filled_by(9, _ => List.filled_by(words, k => {
    rng.next() >> max(64 * (k + 1) - check_bits, 0)
  }))

  var stream = rng.bytes((9 * check_bits).ceil_div(8) + left_over), writer = Writer.new()
  for remainder in remainders { writer.write(edit stream, check_bits, k => remainder[k]) }
  writer.finish(edit stream)

  var expected = remainders.flat_map(bits => copy plain.bits_of_words(bits)[..check_bits])
  expected.grow_to(8 * stream.size, false)
  expect plain.bits_of(stream) == expected.map(bit => not bit)

  for index, remainder in remainders {
    var sum = copy remainder
    expect not add_check_bits(edit sum, stream, index * check_bits, check_bits)
    expect sum == List.filled(words, u64(0))

    bit = rng.below(check_bits)
    flip_bit(edit stream, index * check_bits + bit)
    sum = copy remainder
    expect add_check_bits(edit sum, stream, index * check_bits, check_bits)
    expect plain.bits_of_words(sum) == List.filled_by(64 * words, i => i == bit)
  }
}
