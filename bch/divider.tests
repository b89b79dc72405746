import random
import ./plain

// Division doesn't care whether the generator is a code's, so any width can be tried.
fn expect_long_division(check_bits: Size, sector: [u8], seed: Int) {
  var rng = random.new(seed)
  var generator = List.filled_by(check_bits / 64 + 1, _ => rng.next())
  generator[0] |= 1
  generator[check_bits / 64] &= u64.max_value() >> (63 - check_bits % 64)

  divider = Divider.new(generator, check_bits)
  var remainder = List.filled(divider.width, u64.max_value())
  divider.divide(sector, edit remainder)

  bits = plain.bits_of_words(remainder)
  expected = plain.remainder(plain.bits_of_words(generator)[..check_bits + 1], sector)
  expect bits[..check_bits] == expected
  expect not bits[check_bits..].has(true)
}

test "the tables agree with long division" (size: u8, sector: List<u8>, seed: Int) {
  expect_long_division(Int(size) + 1, sector, seed)
}

test "they agree at the edges of every width" {
  check_bits = 64 * each(1..=34) - each(0, 63)
  var rng = random.new(check_bits)
  expect_long_division(check_bits, rng.bytes(8 * (check_bits / 64) + 21), check_bits)
}
