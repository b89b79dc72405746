import random
import ./plain

// Division doesn't care whether the generator is a code's, so any width can be tried.
fn expect_long_division(check_bits: Size, sectors: [u8], sector_size: Size, edit rng: random.Rng) {
  var generator = List.filled_by(check_bits / 64 + 1, _ => rng.next())
  generator[0] |= 1
  generator[check_bits / 64] &= u64.max_value() >> (63 - check_bits % 64)

  divider = Divider.new(generator, check_bits)
  remainders = divider.remainders(sectors, sector_size)
  for index, sector in sectors.chunks(sector_size) {
    bits = plain.bits_of_words(remainders[index * divider.width..][..divider.width])
    expected = plain.remainder(plain.bits_of_words(generator)[..check_bits + 1], sector)
    expect bits[..check_bits] == expected
    expect not bits[check_bits..].has(true)
  }
}

test "the tables agree with long division" (size: u8, sectors: List<u8>, seed: Int) {
  var rng = random.new(seed)
  for count in 1..=min(sectors.size, 9) {
    sector_size = sectors.size / count
    expect_long_division(Int(size) + 1, sectors[..count * sector_size], sector_size, edit rng)
  }
}

// Seven sectors are taken as groups of four, two and one.
test "they agree at the edges of every width" {
  check_bits = 64 * each(1..=34) - each(0, 63)
  var rng = random.new(check_bits)
  sector_size = 8 * (check_bits / 64) + 21
  expect_long_division(check_bits, rng.bytes(7 * sector_size), sector_size, edit rng)
}
