import random
import ../plain

test "it reads from any bit, up to the stream's end and past it" {
  size = each(1, 63, 64, 65, 66, 200)
  var rng = random.new(size)
  stream = rng.bytes(size)
  (reader, bits) = (Reader.new(stream), plain.bits_of(stream))
  for first in 0..8 * size + 600 {
    var mask = no_words
    for bit in 0..min(8 * size - first, 512) { mask[bit / 64] |= u64(1) << (bit % 64) }
    expected = List.filled_by(512, bit => bits.get(first + bit) == false)
    expect plain.bits_of_words(reader.inverted(first, mask)) == expected
  }
}
