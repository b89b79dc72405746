// The basis of polynomials in which Lin, Chung and Han's additive Fourier transform works.
//
// s_i is the polynomial of degree 2^i that's zero on the elements below 2^i, and 1 on 2^i itself.
// It's linear: s_i(a + b) = s_i(a) + s_i(b). Basis polynomial k is the product of s_i over the bits
// i that are set in k, so it has degree k.
must only panic explicitly

import ./small_field { Element, SmallField }

// s_0 is x, and s_i^2 + s_i = steps[i] s_(i + 1).
pub type Basis { steps: List<Element> }

// Whether it has this many levels, of this field's elements.
pub spec fn Basis.has_levels(self, field: SmallField, levels: Int) -> Bool {
  levels <= @steps.size and every step in @steps { 0 < step <= field.order }
}

pub fn Basis.new(field: SmallField) -> Basis {
  claim result.has_levels(field, field.degree - 1)

  var basis = Basis { steps: [] }
  for level in 0..field.degree - 1 {
    value = basis.value(field, level, Element(2) << level)
    step = field.multiply(value, field.add(value, 1))
    if step == 0 { panic("a level of the basis has too many roots") }
    basis.steps.push(step)
  }

  basis
}

// Returns s_level(point).
pub fn Basis.value(self, field: SmallField, level: Size, point: Element) -> Element {
  proved require @has_levels(field, level), point <= field.order
  claim result <= field.order

  var value = point
  for step in @steps[..level] {
    value = field.multiply(field.multiply(value, field.add(value, 1)), field.inverse(step))
  }

  value
}

// Multiplies a polynomial in this basis by x.
pub fn Basis.times_x(self, field: SmallField, terms: [Element]) -> List<Element> {
  proved require @has_levels(field, field.degree - 1), terms.size < 1 << field.degree
  proved require every term in terms { term <= field.order }
  claim result.size == terms.size + 1 and every term in result { term <= field.order }

  var product = List.filled(terms.size + 1, Element(0))
  for k, term in terms {
    invariant every sum in product { sum <= field.order }

    // Multiplying by s_0 is like adding 1 to k. Each s_i that's there already carries on to the
    // next.
    var carried = term, rest = k
    for level in 0..(k + 1).trailing_zeros() {
      invariant rest == k + 1 - (1 << level) and carried <= field.order
      invariant every sum in product { sum <= field.order }

      product[rest] = field.add(product[rest], carried)
      (carried, rest) = (field.multiply(carried, @steps[level]), rest - (1 << level))
    }

    product[k + 1] = field.add(product[k + 1], carried)
  }

  product
}
