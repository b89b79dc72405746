// Builds a code's generator polynomial, which divides every codeword.
must only panic explicitly

import ./field { Degree, Element, order_of, sums_stay_in_field, times_alpha }
import ./shape {
  Shape, check_bits_for, new_root_count, no_strength_needs_no_bits, one_step_stronger,
  stronger_codes_need_no_fewer_bits,
}

// Returns the generator's coefficients as bits, with the highest power in bit 0 of word 0.
pub fn generator(shape: Shape) -> List<u64> {
  claim result.size == shape.check_bits / 64 + 1 and result[0] & 1 == 1

  var product = List.filled(shape.check_bits / 64 + 1, u64(0)), product_degree = 0
  product[0] = 1
  for step in 0..shape.strength {
    invariant product_degree == check_bits_for(shape.degree, step) and product[0] & 1 == 1

    exponent = 2 * step + 1
    root_count = new_root_count(shape.degree, exponent)
    proof one_step_stronger(shape.degree, step, root_count)
    if root_count == 0 { continue }
    product_degree += root_count
    factor = minimal_polynomial(shape.degree, exponent, root_count)
    multiply_bits(edit product[..product_degree / 64 + 1], factor)
  }

  product
}

// Returns the polynomial whose roots are alpha^exponent and its repeated squares, with the highest
// power in bit 0. Its coefficients always come out as 0 or 1.
pub fn minimal_polynomial(degree: Degree, exponent: Size, root_count: Size) -> u32 {
  require root_count <= degree
  claim result & 1 == 1

  var coefficients = List.filled(root_count + 1, Element(0))
  var root = power_of_alpha(degree, exponent)
  coefficients[0] = 1
  for done in 0..root_count {
    for i in reverse 0..done + 1 {
      term = multiply(degree, coefficients[i], root)
      proof sums_stay_in_field(degree, coefficients[i + 1], term)
      coefficients[i + 1] ^= term
    }

    root = multiply(degree, root, root)
  }

  var bits = u32(1)
  for i in 1..coefficients.size {
    invariant bits & 1 == 1

    coefficient = coefficients[i]
    if coefficient > 1 { panic("a minimal polynomial isn't binary") }
    bits |= coefficient << i
  }

  bits
}

fn power_of_alpha(degree: Degree, exponent: Size) -> Element {
  claim result <= order_of(degree)

  var power = Element(1)
  for bit in reverse 0..exponent.bit_width() {
    power = multiply(degree, power, power << ((exponent >> bit) & 1))
  }

  power
}

// This needs no tables, so that each kind of code can build just its own. `b` may have an extra
// bit.
pub fn multiply(degree: Degree, a: Element, b: u32) -> Element {
  require a <= order_of(degree)
  claim result <= order_of(degree)

  var product = Element(0), shifted = a
  for bit in 0..b.bit_width() {
    proof sums_stay_in_field(degree, product, shifted)
    product ^= shifted * ((b >> bit) & 1)
    shifted = times_alpha(degree, shifted)
  }

  product
}

// Multiplies two polynomials over GF(2) in place. `words` has to have room for the product.
pub fn multiply_bits(edit words: [u64], factor: u32) {
  claim if words.size > 0 { words[0] & 1 == (old words)[0] & 1 & factor }

  var carry = u64(0)
  for k in 0..words.size {
    invariant if k == 0 {
      carry == 0 and words == old words
    } else {
      words[0] & 1 == (old words)[0] & 1 & factor
    }

    word = words[k]
    var low = carry, high = u64(0)
    for shift in 0..32 {
      invariant low & 1 == (carry ^ if shift == 0 { 0 } else { word & factor }) & 1

      if (factor >> shift) & 1 == 1 {
        low ^= word <<% shift
        if shift > 0 { high ^= word >> (64 - shift) }
      }
    }

    (words[k], carry) = (low, high)
  }
}
