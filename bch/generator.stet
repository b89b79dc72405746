// Builds a code's generator polynomial, which divides every codeword.
import ./field { Degree, Element, primitive_polynomial }
import ./shape { Shape, new_root_count }

// Returns the generator's coefficients as bits, with the highest power in bit 0 of word 0.
pub fn generator(shape: Shape) -> List<u64> {
  var product = List.filled(shape.check_bits / 64 + 1, u64(0)), product_degree = 0
  product[0] = 1
  for exponent in 1..2 * shape.strength by 2 {
    root_count = new_root_count(shape.degree, exponent)
    if root_count == 0 { continue }
    product_degree += root_count
    factor = minimal_polynomial(shape.degree, exponent, root_count)
    multiply_bits(edit product[..product_degree / 64 + 1], factor)
  }

  product
}

// Returns the polynomial whose roots are alpha^exponent and its repeated squares, with the highest
// power in bit 0. Its coefficients always come out as 0 or 1.
pub fn minimal_polynomial(degree: Degree, exponent: Int, root_count: Size) -> u32 {
  var coefficients = List.filled(root_count + 1, Element(0))
  var root = power_of_alpha(degree, exponent)
  coefficients[0] = 1
  for done in 0..root_count {
    for i in reverse 0..=done {
      coefficients[i + 1] ^= multiply(degree, coefficients[i], root)
    }

    root = multiply(degree, root, root)
  }

  var bits = u32(0)
  for i, coefficient in coefficients { bits |= coefficient << i }
  bits
}

fn power_of_alpha(degree: Degree, exponent: Int) -> Element {
  var power = Element(1)
  for bit in reverse 0..exponent.bit_width() {
    power = multiply(degree, power, power << ((exponent >> bit) & 1))
  }

  power
}

// This needs no tables, so that each kind of code can build just its own. `b` may have an extra
// bit.
pub fn multiply(degree: Degree, a: Element, b: u32) -> Element {
  modulus = primitive_polynomial(degree)
  var product = Element(0), shifted = a
  for bit in 0..b.bit_width() {
    product ^= shifted * ((b >> bit) & 1)
    shifted = (shifted << 1) ^ (modulus * (shifted >> (degree - 1)))
  }

  product
}

// Multiplies two polynomials over GF(2) in place. `words` has to have room for the product.
pub fn multiply_bits(edit words: [u64], factor: u32) {
  var carry = u64(0)
  for edit word in words {
    var low = carry, high = u64(0)
    for shift in 0..32 {
      if (factor >> shift) & 1 == 1 {
        low ^= word <<% shift
        if shift > 0 { high ^= word >> (64 - shift) }
      }
    }

    (word, carry) = (low, high)
  }
}
