// Guesses where up to four flips are from their first four syndromes, by formulas for the error
// polynomial (Peterson's) and for its roots. Most damaged sectors have no more than that.
//
// Each element is kept as a logarithm, so a product is a sum, and a sum or a root is one lookup.
//
// The guess has to be checked, since it's nonsense if there were more flips. So it can also afford
// to be wrong in the rare case that a term happens to be zero, which has no logarithm.
must only panic explicitly

import ../field { order_of }
import ./small_field { Logarithms, SmallDegree, SmallField }
import ./syndromes { Group, is_in_field, syndrome }

// A logarithm that hasn't been reduced. None here gets to `margin` times the order, either way.
type Log = Int

const margin = 32

// The flips would be at x to the first `count` of these powers.
pub data Guess { count: Size, powers: [u16; 4] } where count <= 4

pub type Guesser {
  pub readonly strength: Size,
  pub readonly degree: SmallDegree,
  order: Size,
  // For the logarithm of each c, these have that of 1 + c, that of a y for which y^2 + y = c, and
  // that of a w for which w^3 + w = c. They have 0 where there's none, and a margin at each end.
  successors: List<u16>,
  quadratic_roots: List<u16>,
  cubic_roots: List<u16>,
}
  claim @strength > 0 and @order == order_of(@degree) and @order < 1 << 15
  claim is_table(@successors, @order)
    and is_table(@quadratic_roots, @order)
    and is_table(@cubic_roots, @order)

spec fn is_table(logs: [u16], order: Int) -> Bool {
  logs.size == order + 2 * margin and every log in logs { log < order }
}

// Whether a logarithm is from `low` to `high` times the order.
spec fn Guesser.is_within(self, log: Log, low: Int, high: Int) -> Bool {
  low * @order <= log <= high * @order
}

pub fn Guesser.new(field: SmallField, strength: Size) -> Guesser {
  require strength > 0
  claim result.strength == strength and result.degree == field.degree

  (degree, order) = (field.degree, field.order)
  var successors = List.filled(order + 2 * margin, u16(0))
  var quadratic_roots = copy successors, cubic_roots = copy successors
  for log in 1..order {
    invariant is_table(successors, order)
      and is_table(quadratic_roots, order)
      and is_table(cubic_roots, order)

    successor = field.log(field.add(field.power(log), 1))
    successors[margin + log] = u16(successor)
    quadratic_roots[margin + (log + successor) % order] = u16(log)
    cubic_roots[margin + (log + 2 * successor) % order] = u16(log)
  }

  fill_margins(edit successors)
  fill_margins(edit quadratic_roots)
  fill_margins(edit cubic_roots)
  Guesser { strength, degree, order, successors, quadratic_roots, cubic_roots }
}

fn fill_margins(edit logs: [u16]) {
  require logs.size >= 2 * margin
  claim every order: Size {
    if is_table(old logs, order) { is_table(logs, order) }
  }

  logs.copy_items(logs.size - 2 * margin, 0, margin)
  logs.copy_items(margin, logs.size - margin, margin)
}

type Kind = one | two | more

// The start of a guess, which goes far enough to tell how to go on. The syndromes are s1, s3, s5
// and s7, and each d is how far one of them is from what a single flip would give.
pub type Start {
  kind: Kind,
  s1: Log,
  s3: Log,
  s5: Log,
  d3: Log,
  // The x^2 term of the error polynomial, if it's a quartic.
  b: Log,
}

pub const no_start = Start { kind: :one, s1: 0, s3: 0, s5: 0, d3: 0, b: 0 }

// A start never leads to more flips than the strength, or to a logarithm that's past the margins.
pub spec fn Guesser.can_finish(self, start: Start) -> Bool {
  fewest_needed = match start.kind {
    :one => 1
    :two => 2
    :more => 4
  }

  @strength >= fewest_needed
    and @is_within(start.s1, 0, 1)
    and @is_within(start.s3, 0, 1)
    and @is_within(start.s5, 0, 1)
    and @is_within(start.d3, 0, 2)
    and @is_within(start.b, -4, 4)
}

pub inline fn Guesser.start(self, logs: Logarithms, group: Group) -> Start {
  proved require logs.degree == @degree, is_in_field(@degree, group)
  claim @can_finish(result)

  (s1, s3) = (logs.of(syndrome(group, 0)), logs.of(syndrome(group, 1)))
  (s5, s7) = (logs.of(syndrome(group, 2)), logs.of(syndrome(group, 3)))
  (d3, d5, d7) = (@add(s3, 3 * s1), @add(s5, 5 * s1), @add(s7, 7 * s1))
  determinant = @add(s3 + d3, s1 + d5)
  is_one = (d3 == s3) | (@strength == 1)
  is_two = (determinant == s3 + d3) | (@strength < 4)
  kind: Kind = if is_one { :one } else if is_two { :two } else { :more }
  Start { kind, s1, s3, s5, d3, b: @add(s1 + d7, s3 + d5) - determinant }
}

pub inline fn Guesser.finish(self, start: Start) -> Guess {
  proved require @can_finish(start)
  claim result.count <= @strength

  Start { kind, s1, s3, s5, d3, b } = start
  match kind {
    :one => Guess { count: 1, powers: [u16(s1), 0, 0, 0] }
    :two => {
      (first, second) = @solve_quadratic(s1, d3 - s1)
      Guess { count: 2, powers: [@reduce(first), @reduce(second), 0, 0] }
    }
    :more => {
      part = @add(s1 + s3, s5 - s1)
      d = @add(part, d3 + b - s1)
      @solve_quartic(s1, b, @add(d3, s1 + b), d, is_d_zero: d == part)
    }
  }
}

// Factors x^4 + a x^3 + b x^2 + c x + d as (x^2 + s x + u)(x^2 + t x + v), and solves those.
inline fn Guesser.solve_quartic(self, a: Log, b: Log, c: Log, d: Log, is_d_zero: Bool) -> Guess {
  proved require @is_within(a, 0, 1), @is_within(b, -4, 4), @is_within(c, 0, 3), @is_within(d, 0, 4)

  // The product s t is a root of y^3 + p y + q. With y = sqrt(p) w, that's w^3 + w + q / sqrt(p)^3.
  p = @add(a + c, 2 * b)
  part = @add(2 * c, a + b + c)
  whole = @add(part, 2 * a + d)
  q = if is_d_zero { part } else { whole }
  scale = (p + (p & 1) * @order) >> 1
  y = scale + @cubic_roots[@index(q - 3 * scale)]
  (s, t) = @solve_quadratic(a, y)

  // Since u + v = b + s t, and s v + t u = c.
  sum = @add(y, b)
  u = @add(c, s + sum) - a

  // With three flips, u or v is zero, and the other is their sum. The factor that has the zero is
  // put second, and its only root that counts is its middle term.
  is_u_zero = u == c - a
  (first, second) = @solve_quadratic(if is_u_zero { t } else { s }, if is_d_zero { sum } else { u })
  (third, fourth) = @solve_quadratic(t, d - u)
  lone = if is_u_zero { s } else { t }
  Guess {
    count: 4 - Int(is_d_zero),
    powers: [
      @reduce(first),
      @reduce(second),
      @reduce(if is_d_zero { lone } else { third }),
      @reduce(fourth),
    ],
  }
}

// Returns the roots of x^2 + a x + b. With x = a y, that's y^2 + y + b / a^2.
inline fn Guesser.solve_quadratic(self, a: Log, b: Log) -> (Log, Log) {
  proved require @is_within(a, -4, 4), @is_within(b, -8, 8)
  claim a <= result.0 <= a + @order and result.1 == b - result.0

  root = a + @quadratic_roots[@index(b - 2 * a)]
  (root, b - root)
}

// Returns `a` itself exactly if the sum is zero.
inline fn Guesser.add(self, a: Log, b: Log) -> Log {
  proved require @is_within(a, -16, 16), @is_within(b, -16, 16)
  claim a <= result <= a + @order

  a + @successors[@index(b - a)]
}

inline fn Guesser.index(self, log: Log) -> Int {
  proved require @is_within(log, -margin, margin)
  claim 0 <= result < @order + 2 * margin by { cases @degree }

  margin + @fold(log)
}

// Returns a logarithm of the same element, which is much nearer to being from 0 to the order.
inline fn Guesser.fold(self, log: Log) -> Log { (log & @order) + (log >> @degree) }

// Folding a positive number twice leaves one from 1 to the order.
inline fn Guesser.reduce(self, log: Log) -> u16 {
  proved require @is_within(log, -margin, margin)

  folded = @fold(@fold(log + margin * @order + 1))
  prove 1 <= folded <= 1 << 16
  u16(folded - 1)
}
