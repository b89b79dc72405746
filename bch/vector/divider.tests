import random
import ../plain

// Division doesn't care whether the generator is a code's, so any width can be tried.
fn any_generator(check_bits: Size, edit rng: random.Rng) -> List<u64> {
  var generator = List.filled_by(check_bits / 64 + 1, _ => rng.next())
  generator[check_bits / 64] =
    (generator[check_bits / 64] | (u64(1) << 63)) >> (63 - check_bits % 64)
  generator[0] |= 1
  generator
}

fn bits_of(remainder: [Words]) -> List<Bool> {
  remainder.flat_map(words => plain.bits_of_words(words))
}

fn remainder_bits(divider: Divider, sector: [u8]) -> List<Bool> {
  var bits = List<Bool>()
  divider.divide_each(sector, (_, remainder, _) => bits.append(bits_of(remainder)))
  bits
}

fn expect_long_division(check_bits: Size, sector: [u8], edit rng: random.Rng) {
  generator = any_generator(check_bits, edit rng)
  bits = remainder_bits(Divider.new(generator, sector.size), sector)
  expected = plain.remainder(plain.bits_of_words(generator)[..check_bits + 1], sector)
  expect bits[..check_bits] == expected
  expect not bits[check_bits..].has(true)
}

test "the table agrees with long division" (size: u8, bytes: List<u8>, seed: Int) {
  var rng = random.new(seed)
  expect_long_division(Int(size) + 1, bytes + [size], edit rng)
}

test "it agrees at the edges of every width" {
  check_bits = min(64 * each(1..max_words) - each(0, 1, 63), max_check_bits)
  var rng = random.new(check_bits)
  expect_long_division(check_bits, rng.bytes(8 * (check_bits / 64) + 69), edit rng)
}

test "flips leave what a sector with just those would" (size: u8, room: u16, seed: Int) {
  var rng = random.new(seed), sector = List.filled(Int(size) + 1, u8(0xff))
  check_bits = room % max_check_bits + 1
  divider = Divider.new(any_generator(check_bits, edit rng), sector.size)
  places = List.filled_by(4, _ => Place(rng.below(9 * sector.size)))
  for place in places {
    if place < 8 * sector.size { sector[place / 8] ^= u8(1) << (place % 8) }
  }

  var remainder: Remainder = [[rng.next(); 8]; max_words / 8]
  divider.divide_flips(places, edit remainder)
  expect bits_of(remainder[..divider.remainder_size()]) == remainder_bits(divider, sector)
}

test "one zero bit anywhere keeps a sector from being blank" {
  size = each(1, 7, 127, 128, 129, 255, 256, 300)
  var sector = List.filled(size, u8(0xff))
  expect is_blank(sector)
  for bit in 0..8 * size {
    sector[bit / 8] ^= u8(1) << (bit % 8)
    expect not is_blank(sector)
    sector[bit / 8] = 0xff
  }
}
