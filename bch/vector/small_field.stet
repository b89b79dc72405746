// The fields of bch/field.stet that fit 15 bits, with tables that are small enough to stay cached.
must only panic explicitly

import ../field { Degree, order_of, sums_stay_in_field, times_alpha }

pub const max_degree = 15

pub type SmallDegree = Degree where it <= max_degree
pub type Element = u16

// This is the only table that's kept once a code has been built.
pub type Logarithms { pub readonly degree: SmallDegree, pub readonly order: Size, logs: List<u16> }
  where logs.size == order + 1
  claim @order == order_of(@degree) and every log in @logs { log < @order }

// Zero has no logarithm, and gets that of 1.
pub inline fn Logarithms.of(self, element: Element) -> Int {
  require element <= @order
  claim 0 <= result < @order

  @logs[element]
}

pub type SmallField {
  pub readonly degree: SmallDegree,
  pub readonly order: Size,
  pub readonly logarithms: Logarithms,
  powers: List<Element>,
} where order + 1 == 1 << degree and order < 1 << max_degree and powers.size == order
  claim @order == order_of(@degree) and @logarithms.degree == @degree
  claim every power in @powers { 0 < power <= @order }

pub fn SmallField.new(degree: SmallDegree) -> SmallField {
  claim result.degree == degree

  order = order_of(degree)
  var logs = List.filled(order + 1, u16(0)), powers = List.filled(order, Element(1))
  var element = u32(1)
  for exponent in 0..order {
    powers[exponent] = Element(element)
    logs[element] = u16(exponent)
    element = times_alpha(degree, element)
  }

  SmallField { degree, order, logarithms: Logarithms { degree, order, logs }, powers }
}

pub fn SmallField.into_logarithms(take self) -> Logarithms { take @logarithms }

pub fn SmallField.log(self, element: Element) -> Int {
  require element <= @order
  claim 0 <= result < @order

  @logarithms.of(element)
}

pub fn SmallField.power(self, exponent: Int) -> Element {
  claim 0 < result <= @order

  @powers[exponent.floor_mod(@order)]
}

pub fn SmallField.add(self, a: Element, b: Element) -> Element {
  require a <= @order, b <= @order
  claim result <= @order

  a ^ b
}

pub fn SmallField.multiply(self, a: Element, b: Element) -> Element {
  require a <= @order, b <= @order
  claim result <= @order

  if a == 0 or b == 0 { 0 } else { @power(@log(a) + @log(b)) }
}

pub fn SmallField.inverse(self, element: Element) -> Element {
  require 0 < element <= @order
  claim result <= @order

  @power(-@log(element))
}
