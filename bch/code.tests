import random
import ./plain
import ./shape { strongest }

fn erased_stream(shape: Shape, sector_count: Size) -> List<u8> {
  List.filled((sector_count * shape.check_bits).ceil_div(8) + stream_slack, u8(0xff))
}

test "check bits are the inverted remainder, at any alignment" (sector: List<u8>, room: u8) {
  shape = strongest(8 * sector.size, Int(room) + 20)
  code = Code.new(shape)
  remainder = plain.remainder(plain.generator(shape.degree, shape.strength), sector)
  var scratch = code.scratch()
  for index in 0..8 {
    var stream = erased_stream(shape, 8)
    code.encode(sector, index, edit stream, edit scratch)

    var expected = List.filled(8 * stream.size, true)
    for i, bit in remainder { expected[index * shape.check_bits + i] = not bit }
    expect plain.bits_of(stream) == expected
  }
}

test "every pair of flips in a small sector and its check bits is undone and counted" {
  written: List<u8> = each([0x00, 0x00, 0x00], [0x12, 0xab, 0xff], [0xff, 0xff, 0xff])
  shape = strongest(24, 12)
  code = Code.new(shape)
  var scratch = code.scratch(), written_stream = erased_stream(shape, 3)
  code.encode(written, 1, edit written_stream, edit scratch)
  expect shape.strength == 2
  for first in 0..36 {
    for second in first..36 {
      places = Set.of([first, second])
      var sector = copy written, stream = copy written_stream
      for place in places {
        if place < 24 { flip_bit(edit sector, place) } else { flip_bit(edit stream, place - 12) }
      }

      repair = code.repair(edit sector, 1, edit stream, edit scratch)
      expect repair == Repair { flips: places.size, is_blank: written[0] == 0xff }
      expect sector == written and stream == written_stream
    }
  }
}

test "a sector that's far beyond repair is left as it was" {
  shape = strongest(4096, 208)
  code = Code.new(shape)
  var rng = random.new(1)
  (noise, noisy_stream) = (rng.bytes(512), rng.bytes(26 + stream_slack))
  var sector = copy noise, stream = copy noisy_stream, scratch = code.scratch()
  expect code.repair(edit sector, 0, edit stream, edit scratch) is none
  expect sector == noise and stream == noisy_stream
}
