// The fields of bch/field.stet that fit 15 bits, with tables that are small enough to stay cached.
import ../field { Degree, order_of, primitive_polynomial }

pub const max_degree = 15

pub type Element = u16

// This is the only table that's kept once a code has been built.
pub type Logarithms { pub readonly degree: Degree, logs: List<u16> }

// Zero has no logarithm, and gets that of 1.
pub inline fn Logarithms.of(self, element: Element) -> Int { @logs[element] }

pub type SmallField {
  pub readonly degree: Degree,
  pub readonly order: Size,
  pub readonly logarithms: Logarithms,
  powers: List<Element>,
}

pub fn SmallField.new(degree: Degree) -> SmallField {
  require degree <= max_degree

  order = order_of(degree)
  var logs = List.filled(order + 1, u16(0)), element = u32(1)
  powers = List.filled_by(order, exponent => {
    power = Element(element)
    logs[power] = u16(exponent)
    element <<= 1
    if element > order { element ^= primitive_polynomial(degree) }
    power
  })

  SmallField { degree, order, logarithms: Logarithms { degree, logs }, powers }
}

pub fn SmallField.into_logarithms(take self) -> Logarithms { take @logarithms }

pub fn SmallField.log(self, element: Element) -> Int { @logarithms.of(element) }

pub fn SmallField.power(self, exponent: Int) -> Element { @powers[exponent.floor_mod(@order)] }

pub fn SmallField.multiply(self, a: Element, b: Element) -> Element {
  if a == 0 or b == 0 { 0 } else { @power(@log(a) + @log(b)) }
}

pub fn SmallField.inverse(self, element: Element) -> Element {
  require element != 0

  @power(-@log(element))
}
