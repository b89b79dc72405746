// The fields of bch/field.stet that fit 15 bits, with tables that are small enough to stay cached.
import ../field { Degree, order_of, primitive_polynomial }

pub const max_degree = 15

pub type Element = u16

// `power` takes exponents up to this many times the order.
const max_rounds = 8

pub type SmallField {
  pub readonly degree: Degree,
  pub readonly order: Size,
  // One round of the powers of alpha, and the start of the next.
  powers: List<Element>,
  logarithms: List<u16>,
}

pub fn SmallField.new(degree: Degree) -> SmallField {
  require degree <= max_degree

  order = order_of(degree)
  var logarithms = List.filled(order + 1, u16(0)), element = u32(1)
  powers = List.filled_by(order + max_rounds, exponent => {
    power = Element(element)
    if exponent < order { logarithms[power] = u16(exponent) }
    element <<= 1
    if element > order { element ^= primitive_polynomial(degree) }
    power
  })

  SmallField { degree, order, powers, logarithms }
}

// Zero has no logarithm, and gets that of 1.
pub inline fn SmallField.log(self, element: Element) -> Int { @logarithms[element] }

// Returns alpha to the power of a sum of up to `max_rounds` logarithms.
pub inline fn SmallField.power(self, exponent: Int) -> Element { @powers[@fold(exponent)] }

// Returns an exponent of the same power, which is hardly more than the order.
inline fn SmallField.fold(self, exponent: Int) -> Int {
  (exponent & @order) + (exponent >> @degree)
}

pub fn SmallField.multiply(self, a: Element, b: Element) -> Element {
  if a == 0 or b == 0 { 0 } else { @power(@log(a) + @log(b)) }
}

pub fn SmallField.inverse(self, element: Element) -> Element {
  require element != 0

  @power(@order - @log(element))
}
