// Arithmetic in the finite field GF(2^degree), by tables of logarithms.
//
// An element is a polynomial over GF(2), with a bit for each coefficient, so adding is `^`. The
// element 2 is called alpha, and every element but 0 is a power of it.
must only panic explicitly

pub const min_degree = 4   // The smallest field whose codewords have room for a byte.
pub const max_degree = 20  // The tables take 24 MiB here, and double with each degree.

pub type Degree = Int where min_degree <= it <= max_degree
pub type Element = u32

// The power of alpha that gives an element. Zero has one too, so that products need no branch.
pub type Logarithm = u32

// These are part of the stored format: with another polynomial, old pages couldn't be read.
pub table primitive_polynomial(degree: Degree) -> u32 {
  4  => 0x13
  5  => 0x25
  6  => 0x43
  7  => 0x83
  8  => 0x11d
  9  => 0x211
  10 => 0x409
  11 => 0x805
  12 => 0x1053
  13 => 0x201b
  14 => 0x402b
  15 => 0x8003
  16 => 0x1100b
  17 => 0x20009
  18 => 0x40081
  19 => 0x80027
  20 => 0x100009
}

// The number of nonzero elements, which is also the most bits that a codeword can have.
pub fn order_of(degree: Degree) -> Size {
  claim result + 1 == 1 << degree, 15 <= result < 1 << max_degree, result % 2 == 1

  (1 << degree) - 1
}

pub inline fn times_alpha(degree: Degree, element: Element) -> Element {
  require element <= order_of(degree)
  claim result <= order_of(degree) and (result == 0) == (element == 0) by { cases degree }

  (element << 1) ^ (primitive_polynomial(degree) * (element >> (degree - 1)))
}

pub proof fn sums_stay_in_field(degree: Degree, a: Element, b: Element) {
  require a <= order_of(degree), b <= order_of(degree)
  claim a ^ b <= order_of(degree)
}

pub type Field {
  pub readonly degree: Degree,
  pub readonly order: Size,
  // Two rounds of the powers of alpha, and then zeros. The logarithm of 0 is 2 * order, so the sum
  // of any two logarithms is the index of their product.
  powers: List<Element>,
  logarithms: List<Logarithm>,
  // For each c, a y for which y^2 + y = c, or 0 if there's none.
  quadratic_roots: List<Element>,
}
  claim @order == order_of(@degree) and @powers.size == 4 * @order + 1
  claim @logarithms.size == @order + 1 and @quadratic_roots.size == @order + 1
  claim @powers[@order] == 1 and every power in @powers { power <= @order }
  claim @logarithms[0] == 2 * @order and every i in 1..@order + 1 { @logarithms[i] < @order }
  claim every root in @quadratic_roots { root <= @order }

pub spec fn Field.has(self, element: Element) -> Bool { element <= @order }

pub spec fn Field.has_all(self, elements: [Element]) -> Bool {
  every element in elements { element <= @order }
}

pub spec fn Field.has_logs(self, logs: [Logarithm]) -> Bool {
  every log in logs { log <= 2 * @order }
}

pub fn Field.new(degree: Degree) -> Field {
  claim result.degree == degree

  order = order_of(degree)
  var powers = List.filled(4 * order + 1, Element(0))
  var logarithms = List.filled(order + 1, Logarithm(2 * order))
  var element = Element(1)
  for exponent in 0..order {
    invariant 0 < element <= order and every power in powers { power <= order }
    invariant logarithms[0] == 2 * order
      and (if exponent == 0 { element } else { powers[order] }) == 1

    powers[exponent] = element
    powers[exponent + order] = element
    logarithms[element] = Logarithm(exponent)
    element = times_alpha(degree, element)
  }

  if not logarithms[1..].all(log => log < order) { panic("a field's polynomial isn't primitive") }

  var quadratic_roots = List.filled(order + 1, Element(0))
  for exponent in 0..order {
    invariant every root in quadratic_roots { root <= order }

    proof sums_stay_in_field(degree, powers[2 * exponent], powers[exponent])
    quadratic_roots[powers[2 * exponent] ^ powers[exponent]] = powers[exponent]
  }

  Field { degree, order, powers, logarithms, quadratic_roots }
}

pub fn Field.log(self, element: Element) -> Logarithm {
  proved require @has(element)
  claim result <= 2 * @order and (element == 0 or result < @order)

  @logarithms[element]
}

// Returns alpha to the power of a logarithm, or of the sum of two.
pub fn Field.power(self, exponent: Int) -> Element {
  proved require 0 <= exponent <= 4 * @order
  claim @has(result)

  @powers[exponent]
}

pub inline fn Field.add(self, a: Element, b: Element) -> Element {
  proved require @has(a), @has(b)
  claim @has(result)

  a ^ b
}

pub fn Field.multiply(self, a: Element, b: Element) -> Element {
  proved require @has(a), @has(b)
  claim @has(result)

  @power(Int(@log(a)) + @log(b))
}

pub fn Field.square(self, a: Element) -> Element {
  proved require @has(a)
  claim @has(result)

  @multiply(a, a)
}

pub fn Field.divide(self, a: Element, b: Element) -> Element {
  require b != 0
  proved require @has(a), @has(b)
  claim @has(result) and if a == b { result == 1 }

  @power(@order + @log(a) - @log(b))
}

// Returns the two roots of x^2 + a x + b, or none if they're equal or aren't in the field.
pub fn Field.solve_quadratic(self, a: Element, b: Element) -> (Element, Element)? {
  proved require @has(a), @has(b)
  claim if result is some((first, second)) { @has(first) and @has(second) }

  if a == 0 { return none }

  // With x = a y, the equation becomes y^2 + y = b / a^2.
  y = @quadratic_roots[@divide(@divide(b, a), a)]
  if y == 0 { return none }
  root = @multiply(a, y)
  (root, @add(root, a))
}
