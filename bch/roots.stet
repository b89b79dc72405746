// Finds a polynomial's roots by Berlekamp's trace algorithm. Unlike trying each bit of a sector in
// turn, its cost depends on the number of flips, and hardly at all on the sector's size.
//
// The trace of y is y + y^2 + y^4 + …, with a term for each bit of an element, and is always 0
// or 1. So the common divisor of a polynomial and trace(b x) has about half of its roots, and
// splitting by b = 1, alpha, alpha^2… separates them all.
//
// Coefficients are listed from the lowest power. A monic polynomial leaves out its leading 1, so it
// takes the same room as its factors, and in the end as its roots.
must only panic explicitly

import ./field { Element, Field, Logarithm }

// A table of high powers halves the work of squaring a polynomial, but grows with the square of its
// size. Larger ones than this are reduced by long division, which needs no more memory.
const max_tabled_size = 512

// Replaces a monic polynomial's coefficients with its roots, in no particular order. Returns false,
// and leaves nothing useful, unless they're all different and all in the field.
pub fn solve(field: Field, edit monic: [Element]) -> Bool {
  proved require field.has_all(monic), monic.size <= 1 << 20
  claim field.has_all(monic)

  if monic.size <= 2 { return solve_small(field, edit monic) }
  squares = repeated_squares(field, monic) else return false
  var splitter = Splitter { size: monic.size, squares }
  splitter.split(field, edit monic, 0)
  true
}

fn solve_small(field: Field, edit monic: [Element]) -> Bool {
  require monic.size <= 2
  proved require field.has_all(monic)
  claim field.has_all(monic)

  if monic.size < 2 { return true }  // The root of x + c is c.
  (first, second) = field.solve_quadratic(monic[1], monic[0]) else return false
  (monic[0], monic[1]) = (first, second)
  true
}

// Returns x, x^2, x^4… modulo the polynomial, end to end, one for each term of a trace. The next
// would be x again exactly if the roots are all different and in the field. If not, returns none.
fn repeated_squares(field: Field, monic: [Element]) -> List<Logarithm>? {
  require 2 <= monic.size <= 1 << 20
  proved require field.has_all(monic)
  claim if result is some(logs) {
    logs.size == field.degree * monic.size and field.has_logs(logs)
  }

  size = monic.size
  var monic_logs = List.filled(size, Logarithm(0))
  store_logs(field, monic, edit monic_logs)
  is_tabled = size <= max_tabled_size
  high_powers: List<Logarithm> = if is_tabled { high_even_powers(field, monic_logs) } else { [] }
  first_tabled = if is_tabled { size.ceil_div(2) } else { size }

  var squares = List.filled(field.degree * size, Logarithm(0))
  var square = List.filled(2 * size - 1, Element(0))
  square[1] = 1
  for term in 0..field.degree {
    invariant field.has_all(square) and field.has_logs(squares)

    edit last = squares[term * size..][..size]
    store_logs(field, square[..size], edit last)

    // In this field, the square of a sum is the sum of the terms' squares.
    square.fill(0)
    for i in 0..first_tabled { square[2 * i] = field.power(2 * last[i]) }

    for i in first_tabled..size {
      row = high_powers[(i - first_tabled) * size..][..size]
      add_multiple(field, edit square[..size], row, field.log(field.power(2 * last[i])))
    }

    for top in reverse size..2 * first_tabled - 1 {
      add_multiple(field, edit square[top - size..top], monic_logs, field.log(square[top]))
    }
  }

  square[1] ^= 1
  if square[..size].all(coefficient => coefficient == 0) { squares } else { none }
}

// Returns the even powers from x^size to x^(2 * size - 2) modulo the polynomial, end to end.
fn high_even_powers(field: Field, monic_logs: [Logarithm]) -> List<Logarithm> {
  require 2 <= monic_logs.size <= max_tabled_size
  proved require field.has_logs(monic_logs)
  claim result.size == monic_logs.size / 2 * monic_logs.size and field.has_logs(result)

  size = monic_logs.size

  // A window slides down this list, which multiplies what's in it by x.
  var window = List.filled(2 * size, Element(0))
  window[2 * size - 1] = 1
  var powers = List.filled(size / 2 * size, Logarithm(0))
  for exponent in size..2 * size - 1 {
    invariant field.has_all(window) and field.has_logs(powers)

    top = 3 * size - 1 - exponent
    add_multiple(field, edit window[top - size..top], monic_logs, field.log(window[top]))
    if exponent % 2 == 0 {
      start = (exponent - size) / 2 * size
      store_logs(field, window[top - size..top], edit powers[start..start + size])
    }
  }

  powers
}

type Splitter {
  size: Size,
  squares: List<Logarithm>,
  // trace(alpha^level x) modulo the whole polynomial, for each level that's been needed so far.
  traces: List<Element> = [],
  levels: Size = 0,
  // The rest is scratch space, which is kept to save allocations.
  dividend: List<Element> = [],
  divisor: List<Element> = [],
  divisor_logs: List<Logarithm> = [],
}

// Whether it has the traces below this level, and all that it takes to work out more.
spec fn Splitter.is_ready(self, field: Field, level: Int) -> Bool {
  0 < @size <= 1 << 20
    and @squares.size == field.degree * @size
    and level <= @levels <= field.degree
    and @traces.size == @levels * @size
    and field.has_logs(@squares)
    and field.has_all(@traces)
}

// Replaces a monic factor with its roots, which the traces below this level didn't separate.
fn Splitter.split(edit self, field: Field, edit factor: [Element], level: Size) {
  require level <= field.degree
  proved require @is_ready(field, level), field.has_all(factor)
  claim @is_ready(field, old @levels) and field.has_all(factor)
  decreases field.degree - level

  if factor.size <= 2 {
    if not solve_small(field, edit factor) { panic("a factor lost its roots") }
    return
  }

  if level == field.degree { panic("different roots have all the same traces") }
  if level == @levels { @add_trace(field) }
  first_size = @split_once(field, edit factor, level)
  @split(field, edit factor[..first_size], level + 1)
  @split(field, edit factor[first_size..], level + 1)
}

fn Splitter.add_trace(edit self, field: Field) {
  proved require @is_ready(field, 0), @levels < field.degree
  claim @is_ready(field, old @levels + 1)

  start = @traces.size
  var scale = field.power(@levels)
  @traces.grow_by(@size, 0)
  @levels += 1
  for term in 0..field.degree {
    square = @squares[term * @size..][..@size]
    add_multiple(field, edit @traces[start..], square, field.log(scale))
    scale = field.square(scale)
  }
}

// Replaces a monic factor with two, of which one may be empty, and returns the size of the first.
fn Splitter.split_once(edit self, field: Field, edit factor: [Element], level: Size) -> Size {
  proved require @is_ready(field, level + 1), field.has_all(factor)
  claim @is_ready(field, old @levels) and field.has_all(factor) and result <= factor.size

  @dividend.clear()
  @dividend.extend(@traces[level * @size..(level + 1) * @size])
  set_to_monic(edit @divisor, factor)

  // Euclid's algorithm leaves the greatest common divisor in `divisor`.
  loop {
    invariant field.has_all(@dividend) and is_divisor(field, @divisor)
    decreases @divisor.size

    divide(field, edit @dividend, @divisor, edit @divisor_logs)
    @dividend.truncate(@divisor.size - 1)
    while @dividend.last() == 0 { _ = @dividend.pop() }

    if @dividend.is_empty() { break }
    swap(edit @dividend, edit @divisor)
  }

  first_size = @divisor.size - 1
  leading = @divisor[first_size]
  for i in 0..@divisor.size { @divisor[i] = field.divide(@divisor[i], leading) }

  set_to_monic(edit @dividend, factor)
  divide(field, edit @dividend, @divisor, edit @divisor_logs)
  factor[..first_size].copy_from(@divisor[..first_size])
  factor[first_size..].copy_from(@dividend[first_size..factor.size])
  first_size
}

// Replaces the dividend with the remainder, followed by the quotient.
fn divide(
  field: Field,
  edit dividend: [Element],
  divisor: [Element],
  edit scratch: List<Logarithm>,
) {
  proved require field.has_all(dividend), is_divisor(field, divisor)
  claim field.has_all(dividend)

  degree = divisor.size - 1
  scratch.grow_to(degree, 0)
  edit logs = scratch[..degree]
  store_logs(field, divisor[..degree], edit logs)
  for top in reverse degree..dividend.size {
    invariant field.has_all(dividend)

    quotient = field.divide(dividend[top], divisor[degree])
    dividend[top] = quotient
    add_multiple(field, edit dividend[top - degree..top], logs, field.log(quotient))
  }
}

spec fn is_divisor(field: Field, polynomial: [Element]) -> Bool {
  polynomial.size > 0 and polynomial[polynomial.size - 1] != 0 and field.has_all(polynomial)
}

fn set_to_monic(edit polynomial: List<Element>, monic: [Element]) {
  polynomial.clear()
  polynomial.extend(monic)
  polynomial.push(1)
}

fn store_logs(field: Field, elements: [Element], edit logs: [Logarithm]) {
  require logs.size == elements.size
  proved require field.has_all(elements)
  claim field.has_logs(logs)

  for i, element in elements { logs[i] = field.log(element) }
}

// Adds `scale` times each term to `sum`. Most of the time goes here.
fn add_multiple(field: Field, edit sum: [Element], terms: [Logarithm], scale: Logarithm) {
  require sum.size == terms.size
  proved require field.has_all(sum), field.has_logs(terms), scale <= 2 * field.order
  claim field.has_all(sum)

  for i, term in terms { sum[i] = field.add(sum[i], field.power(Int(scale) + term)) }
}
