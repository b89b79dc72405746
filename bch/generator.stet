// Builds a code's generator polynomial, which divides every codeword.
import ./field { Element, Field }
import ./shape { Shape, new_root_count }

// Returns the generator's coefficients as bits, with the highest power in bit 0 of word 0.
pub fn generator(field: Field, shape: Shape) -> List<u64> {
  var product = List.filled(shape.check_bits / 64 + 1, u64(0)), product_degree = 0
  product[0] = 1
  for exponent in 1..2 * shape.strength by 2 {
    root_count = new_root_count(field.degree, exponent)
    if root_count == 0 { continue }
    product_degree += root_count
    factor = minimal_polynomial(field, field.power(exponent), root_count)
    multiply_bits(edit product[..product_degree / 64 + 1], factor)
  }

  product
}

// Returns the polynomial whose roots are `first_root` and its repeated squares, with the highest
// power in bit 0. Its coefficients always come out as 0 or 1.
fn minimal_polynomial(field: Field, first_root: Element, root_count: Size) -> u32 {
  var coefficients = List.filled(root_count + 1, Element(0)), root = first_root
  coefficients[0] = 1
  for done in 0..root_count {
    for i in reverse 0..=done { coefficients[i + 1] ^= field.multiply(coefficients[i], root) }
    root = field.square(root)
  }

  var bits = u32(0)
  for i, coefficient in coefficients { bits |= coefficient << i }
  bits
}

// Multiplies two polynomials over GF(2) in place. `words` has to have room for the product.
fn multiply_bits(edit words: [u64], factor: u32) {
  var carry = u64(0)
  for edit word in words {
    var low = carry, high = u64(0)
    for shift in 0..32 {
      if (factor >> shift) & 1 == 1 {
        low ^= word <<% shift
        if shift > 0 { high ^= word >> (64 - shift) }
      }
    }

    (word, carry) = (low, high)
  }
}
