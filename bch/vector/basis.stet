// The basis of polynomials in which Lin, Chung and Han's additive Fourier transform works.
//
// s_i is the polynomial of degree 2^i that's zero on the elements below 2^i, and 1 on 2^i itself.
// It's linear: s_i(a + b) = s_i(a) + s_i(b). Basis polynomial k is the product of s_i over the bits
// i that are set in k, so it has degree k.
import ./small_field { Element, SmallField }

// s_0 is x, and s_i^2 + s_i = steps[i] s_(i + 1).
pub type Basis { steps: List<Element> }

pub fn Basis.new(field: SmallField) -> Basis {
  var basis = Basis { steps: [] }
  for level in 0..field.degree - 1 {
    value = basis.value(field, level, Element(2) << level)
    basis.steps.push(field.multiply(value, value ^ 1))
  }

  basis
}

// Returns s_level(point).
pub fn Basis.value(self, field: SmallField, level: Size, point: Element) -> Element {
  var value = point
  for step in @steps[..level] {
    value = field.multiply(field.multiply(value, value ^ 1), field.inverse(step))
  }

  value
}

// Multiplies a polynomial in this basis by x.
pub fn Basis.times_x(self, field: SmallField, terms: [Element]) -> List<Element> {
  var product = List.filled(terms.size + 1, Element(0))
  for k, term in terms {
    // Multiplying by s_0 is like adding 1 to k. Each s_i that's there already carries on to the
    // next.
    var carried = term, rest = k
    for level in 0..(k + 1).trailing_zeros() {
      product[rest] ^= carried
      (carried, rest) = (field.multiply(carried, @steps[level]), rest - (1 << level))
    }

    product[k + 1] ^= carried
  }

  product
}
