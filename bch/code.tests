import random
import ./plain
import ./shape { strongest }
import ./stream { flip_bit }

fn erased_stream(shape: Shape, sector_count: Size) -> List<u8> {
  List.filled((sector_count * shape.check_bits).ceil_div(8), u8(0xff))
}

test "check bits are the inverted remainder, at any alignment" (bytes: List<u8>, room: u8) {
  sector = bytes + [room]
  shape = strongest(8 * sector.size, Int(room) + 20)
  code = Code.new(shape, sector.size)
  remainder = plain.remainder(plain.generator(shape.degree, shape.strength), sector)
  for index in 0..8 {
    var page = List.filled(8 * sector.size, u8(0xff)), stream = erased_stream(shape, 8)
    page[index * sector.size..][..sector.size].copy_from(sector)
    code.encode(page, edit stream)

    var expected = List.filled(8 * stream.size, true)
    for i, bit in remainder { expected[index * shape.check_bits + i] = not bit }
    expect plain.bits_of(stream) == expected
  }
}

test "every pair of flips in a small sector and its check bits is undone and counted" {
  sector: List<u8> = each([0x00, 0x00, 0x00], [0x12, 0xab, 0xff], [0xff, 0xff, 0xff])
  written = concat(["abc", sector, "xyz"])
  shape = strongest(24, 12)
  code = Code.new(shape, 3)
  var written_stream = erased_stream(shape, 3)
  code.encode(written, edit written_stream)
  expect shape.strength == 2
  for first in 0..36 {
    for second in first..36 {
      places = Set.of([first, second])
      var page = copy written, stream = copy written_stream
      for place in places {
        if place < 24 { flip_bit(edit page, place + 24) } else { flip_bit(edit stream, place - 12) }
      }

      clean = Repair { flips: 0, is_blank: false }
      repaired = Repair { flips: places.size, is_blank: sector[0] == 0xff }
      expect code.repair(edit page, edit stream) == [some(clean), some(repaired), some(clean)]
      expect page == written and stream == written_stream
    }
  }
}

test "a sector that's far beyond repair is left as it was" {
  code = Code.new(strongest(4096, 208), 512)
  var rng = random.new(1)
  (noise, noisy_stream) = (rng.bytes(512), rng.bytes(26))
  var sector = copy noise, stream = copy noisy_stream
  expect code.repair(edit sector, edit stream) == [none]
  expect sector == noise and stream == noisy_stream
}

test "one zero bit anywhere keeps a sector from being blank" {
  size = each(1..=25)
  expect is_blank(List.filled(size, u8(0xff)))
  for bit in 0..8 * size {
    var sector = List.filled(size, u8(0xff))
    flip_bit(edit sector, bit)
    expect not is_blank(sector)
  }
}
