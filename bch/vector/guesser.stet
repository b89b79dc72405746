// Guesses the locations of up to four flips from their first four syndromes, by formulas for the
// error polynomial (Peterson's) and for its roots. Most damaged sectors have no more than that.
//
// The guess has to be checked, since it's nonsense if there were more flips. So it can also afford
// to be wrong in the rare case that a term happens to be zero, and takes logarithms without asking.
import ./small_field { Element, SmallField }
import ./syndromes { Group, syndrome }

// Those of the four that aren't needed are zero, and come last.
pub type Locations = [Element; 4]

pub type Guesser {
  strength: Size,
  // A y for which y^2 + y = c is the sum of an entry for each of c's bytes, if there is one.
  quadratic_roots: [[Element; 256]; 2],
  // For the logarithm of each c, that of a w for which w^3 + w = c, if there is one.
  cubic_roots: List<u16>,
}

pub fn Guesser.new(field: SmallField, strength: Size) -> Guesser {
  // Half of the elements have no y. Pairing one of those with y = 0 makes the map linear.
  var roots = List.filled(field.order + 1, Element(0))
  for log in 1..field.order {
    y = field.power(log)
    if y & 1 == 0 { roots[field.power(2 * log) ^ y] = y }
  }

  rootless = 1 + (roots[1..].find(0) else panic("y^2 + y takes only half of the values"))
  var quadratic_roots = [[Element(0); 256]; 2]
  for half in 0..2 {
    for byte in 0..256 {
      c = (byte << (8 * half)) & field.order
      quadratic_roots[half][byte] = roots[c] | roots[c ^ rootless]
    }
  }

  // The list has done its first job, and is the right size for this one.
  for log in 1..field.order {
    roots[field.log(field.power(3 * log) ^ field.power(log))] = u16(log)
  }

  Guesser { strength, quadratic_roots, cubic_roots: roots }
}

// The syndromes are s1, s3, s5 and s7, and the error polynomial is x^4 + s1 x^3 + b x^2 + c x + d.
pub inline fn Guesser.guess(self, field: SmallField, group: Group) -> Locations {
  (s1, s3, s5, s7) =
    (syndrome(group, 0), syndrome(group, 1), syndrome(group, 2), syndrome(group, 3))
  s1_log = field.log(s1)
  over_s1 = field.order - s1_log

  // Each of these is zero if there's a single flip.
  d3 = s3 ^ field.power(3 * s1_log)
  d5 = s5 ^ field.power(5 * s1_log)
  d7 = s7 ^ field.power(7 * s1_log)
  if d3 == 0 or @strength == 1 { return [s1, 0, 0, 0] }

  (s3_log, d3_log, d5_log) = (field.log(s3), field.log(d3), field.log(d5))
  determinant = field.power(s3_log + d3_log) ^ field.power(s1_log + d5_log)
  if determinant == 0 or @strength < 4 {
    root = @solve_quadratic(field, s1_log, d3_log + over_s1)
    return [root, root ^ s1, 0, 0]
  }

  numerator = field.power(s1_log + field.log(d7)) ^ field.power(s3_log + d5_log)
  b_log = field.log(numerator) + field.order - field.log(determinant)
  c = d3 ^ field.power(s1_log + b_log)
  d = field.power(s1_log + s3_log)
    ^ field.power(field.log(s5) + over_s1)
    ^ field.power(d3_log + b_log + over_s1)
  @solve_quartic(field, s1, field.power(b_log), c, d)
}

// Factors x^4 + a x^3 + b x^2 + c x + d as (x^2 + s x + u)(x^2 + t x + v), and solves those.
inline fn Guesser.solve_quartic(
  self,
  field: SmallField,
  a: Element,
  b: Element,
  c: Element,
  d: Element,
) -> Locations {
  (a_log, b_log, c_log) = (field.log(a), field.log(b), field.log(c))

  // The product s t is a root of y^3 + p y + q. With y = sqrt(p) w, that's w^3 + w + q / sqrt(p)^3.
  p = field.power(2 * b_log) ^ field.power(a_log + c_log)
  q = field.power(a_log + b_log + c_log)
    ^ field.power(2 * c_log)
    ^ (field.power(2 * a_log + field.log(d)) * u16(Int(d != 0)))
  p_log = field.log(p)
  scale = (p_log + (p_log & 1) * field.order) / 2
  y_log = scale + @cubic_roots[field.fold(field.fold(field.log(q) + 3 * (field.order - scale)))]

  s = @solve_quadratic(field, a_log, y_log)
  t = s ^ a
  (s_log, t_log) = (field.log(s), field.log(t))

  // Since u + v = b + s t, and s v + t u = c.
  sum = b ^ field.power(y_log)
  u = field.power(c_log + field.order - a_log)
    ^ field.power(s_log + field.log(sum) + field.order - a_log)
  v = sum ^ u

  // With three flips, u or v is zero, and so is one of that factor's roots.
  first = if u == 0 { s } else { @solve_quadratic(field, s_log, field.log(u)) }
  second = if v == 0 { t } else { @solve_quadratic(field, t_log, field.log(v)) }
  (third, fourth) = (first ^ s, second ^ t)
  [first, second, max(third, fourth), min(third, fourth)]
}

// Returns a root of x^2 + a x + b. The other is a more.
inline fn Guesser.solve_quadratic(self, field: SmallField, a_log: Int, b_log: Int) -> Element {
  // With x = a y, the equation becomes y^2 + y = b / a^2.
  c = field.power(b_log + 2 * (field.order - a_log))
  y = @quadratic_roots[0][c & 0xff] ^ @quadratic_roots[1][c >> 8]
  field.power(a_log + field.log(y))
}
