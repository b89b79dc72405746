import random
import ./plain
import ./shape { strongest }
import ./stream { flip_bit }

test "a tag's check bits are a sector's, wherever they start" (bytes: List<u8>, room: u8) {
  tag = bytes + [room]
  shape = strongest(8 * tag.size, Int(room) + 20)
  remainder = plain.remainder(plain.generator(shape.degree, shape.strength), tag)
  var rng = random.new(room)
  for first_bit in 64..72 {
    var stream = rng.bytes((first_bit + shape.check_bits).ceil_div(8) + rng.below(3))
    var expected = plain.bits_of(stream)[..first_bit] + remainder.map(bit => not bit)
    expected.grow_to(8 * stream.size, true)

    TagCode.new(shape, tag.size, first_bit).encode(tag, edit stream)
    expect plain.bits_of(stream) == expected
  }
}

test "every pair of flips in a small tag and its check bits is undone, and nothing else is" {
  written: List<u8> = each([0x00, 0x00, 0x00], [0x12, 0xab, 0xff], [0xff, 0xff, 0xff])
  code = TagCode.new(strongest(24, 12), 3, 11)
  var written_stream: List<u8> = [0x5a, 0x5a, 0x5a]
  code.encode(written, edit written_stream)
  flip_bit(edit written_stream, 23)  // This bit is left over.
  for first in 0..36 {
    for second in first..36 {
      places = Set.of([first, second])
      var tag = copy written, stream = copy written_stream
      for place in places {
        if place < 24 { flip_bit(edit tag, place) } else { flip_bit(edit stream, place - 13) }
      }

      repaired = Repair { flips: places.size, is_blank: written[0] == 0xff }
      expect code.repair(edit tag, edit stream) == repaired
      expect tag == written and stream == written_stream
    }
  }
}

test "a tag that's far beyond repair is left as it was" {
  code = TagCode.new(strongest(128, 108), 16, 3)
  var rng = random.new(1)
  (noise, noisy_stream) = (rng.bytes(16), rng.bytes(14))
  var tag = copy noise, stream = copy noisy_stream
  expect code.repair(edit tag, edit stream) is none
  expect tag == noise and stream == noisy_stream
}
