// Slow, textbook versions of the package's arithmetic, for the tests to compare it with. All that
// they share with the real code is the choice of primitive polynomials.
import ./field { Degree, primitive_polynomial }

// Multiplies by shifting and adding, with no tables.
pub fn multiply(degree: Degree, a: u32, b: u32) -> u32 {
  var product = u32(0)
  for bit in reverse 0..degree {
    product <<= 1
    if product >> degree == 1 { product ^= primitive_polynomial(degree) }
    if (b >> bit) & 1 == 1 { product ^= a }
  }

  product
}

// Returns the exponents of a generator's roots: 1 to 2 * strength, and their repeated doubles.
pub fn root_exponents(degree: Degree, strength: Int) -> List<Int> {
  var exponents = Set<Int>()
  for first in 1..=2 * strength {
    var exponent = first
    while not exponents.has(exponent) {
      exponents.add(exponent)
      exponent = 2 * exponent % ((1 << degree) - 1)
    }
  }

  exponents.keys()
}

// Tries every field and strength, and returns the greatest strength that fits.
pub fn greatest_strength(data_bits: Int, room: Int) -> Int {
  var greatest = 0
  for degree in 4..=20 {
    while 2 * (greatest + 1) < 1 << degree {
      check_bits = root_exponents(degree, greatest + 1).size
      if check_bits > room or data_bits + check_bits >= 1 << degree { break }
      greatest += 1
    }
  }

  greatest
}

pub data Choice { degree: Degree, check_bits: Size }

// Returns the smallest field that has a code of this strength for these bits.
pub fn smallest_field(data_bits: Int, strength: Int) -> Choice? {
  for degree in 4..=20 {
    if 2 * strength >= 1 << degree { continue }
    check_bits = root_exponents(degree, strength).size
    if data_bits + check_bits < 1 << degree { return Choice { degree, check_bits } }
  }

  none
}

// Returns the greatest strength at which the check bits of the sectors and the tag all fit.
pub fn greatest_strength_with_tag(
  sector_count: Int,
  sector_bits: Int,
  tag_bits: Int,
  room: Int,
) -> Int {
  var greatest = 0
  while smallest_field(sector_bits, greatest + 1) is some(sector)
      and smallest_field(tag_bits, greatest + 1) is some(tag)
      and sector_count * sector.check_bits + tag.check_bits <= room {
    greatest += 1
  }

  greatest
}

pub fn power_of_alpha(degree: Degree, exponent: Int) -> u32 {
  var power = u32(1)
  for bit in reverse 0..exponent.bit_width() {
    power = multiply(degree, power, power)
    if (exponent >> bit) & 1 == 1 { power = multiply(degree, power, 2) }
  }

  power
}

// Returns the product of x - root over all the roots, highest power first.
pub fn with_roots(degree: Degree, roots: [u32]) -> List<u32> {
  var product: List<u32> = [1]
  for root in roots {
    product.push(0)
    for i in reverse 1..product.size { product[i] ^= multiply(degree, product[i - 1], root) }
  }

  product
}

// Returns a generator's coefficients, highest power first.
pub fn generator(degree: Degree, strength: Int) -> List<Bool> {
  roots = root_exponents(degree, strength).map(exponent => power_of_alpha(degree, exponent))
  with_roots(degree, roots).map(coefficient => coefficient == 1)
}

pub fn bits_of_words(words: [u64]) -> List<Bool> {
  List.filled_by(64 * words.size, i => (words[i / 64] >> (i % 64)) & 1 == 1)
}

// Returns the bits of some bytes, lowest first.
pub fn bits_of(bytes: [u8]) -> List<Bool> {
  List.filled_by(8 * bytes.size, i => (bytes[i / 8] >> (i % 8)) & 1 == 1)
}

// Returns the remainder of the inverted sector times x^check_bits, by long division.
pub fn remainder(generator: [Bool], sector: [u8]) -> List<Bool> {
  var bits = bits_of(sector).map(bit => not bit) + List.filled(generator.size - 1, false)
  for at in 0..8 * sector.size {
    if not bits[at] { continue }
    for i, coefficient in generator { bits[at + i] = bits[at + i] != coefficient }
  }

  copy bits[8 * sector.size..]
}
