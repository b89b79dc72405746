// Slow, textbook versions of the package's arithmetic, for the tests to compare it with. All that
// they share with the real code is the choice of primitive polynomials.
import ./field { Degree, primitive_polynomial }

// Multiplies by shifting and adding, with no tables.
pub fn multiply(degree: Degree, a: u32, b: u32) -> u32 {
  var product = u32(0)
  for bit in reverse 0..degree {
    product <<= 1
    if product >> degree == 1 { product ^= primitive_polynomial(degree) }
    if (b >> bit) & 1 == 1 { product ^= a }
  }

  product
}
