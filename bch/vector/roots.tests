import random
import ../plain

// The polynomial is given from its highest power down.
fn sorted_roots(field: SmallField, polynomial: [u32], edit scratch: Scratch) -> List<Element>? {
  var terms = List<u8>(), roots = List.filled(polynomial.size - 1, Element(0))
  for term in polynomial { terms.put_le16(field.multiply(Element(term), 77)) }
  multipliers = Multipliers.new(field)
  finder = RootFinder.new(field, multipliers, roots.size)
  if finder.solve(field.logarithms, multipliers, terms, edit roots, edit scratch) {
    roots.map(log => field.power(log)).sorted()
  } else {
    none
  }
}

fn expect_found(field: SmallField, roots: [u32], edit scratch: Scratch) {
  expected = roots.map(root => Element(root)).sorted()
  expect sorted_roots(field, plain.with_roots(field.degree, roots), edit scratch) == expected
}

fn any_roots(field: SmallField, count: Size, edit rng: random.Rng) -> List<u32> {
  rng.sample(List.filled_by(field.order, i => u32(i + 1)), count)
}

test "it finds any set of roots, and refuses zero or a repeated one" (seed: Int) {
  var rng = random.new(seed), scratch = Scratch.new()
  field = SmallField.new(rng.between(9, 12))
  roots = any_roots(field, rng.between(1, (field.order >> lane_bits) - 1), edit rng)
  expect_found(field, roots, edit scratch)

  repeated = plain.with_roots(field.degree, roots + [roots[0]])
  expect sorted_roots(field, repeated, edit scratch) is none
  expect sorted_roots(field, plain.with_roots(field.degree, roots + [0]), edit scratch) is none
}

test "it finds them at the edges of every number of levels" {
  field = SmallField.new(each(14, 15))
  var rng = random.new(1), scratch = Scratch.new()
  for count in [255, 1, 7, 8, 15, 16, 31, 32, 63, 64, 127, 128] {
    expect_found(field, any_roots(field, count, edit rng), edit scratch)
  }
}

test "it finds roots that share a point, or a lane" {
  field = SmallField.new(13)
  (first, stride) = (each(1, 127), each(1, 128))
  var scratch = Scratch.new()
  expect_found(field, List.filled_by(64, i => u32(first + stride * i)), edit scratch)
}

test "any polynomial agrees with trying each element" (seed: Int) {
  var rng = random.new(seed), scratch = Scratch.new()
  field = SmallField.new(9)
  polynomial = List.filled_by(rng.between(2, 5), i => u32(if i == 0 { 1 } else { rng.below(512) }))
  roots = List.filled_by(512, i => Element(i)).filter(x => {
    var value = u32(0)
    for term in polynomial { value = plain.multiply(9, value, x) ^ term }
    value == 0 and x != 0
  })

  expected = if roots.size == polynomial.size - 1 { some(roots) } else { none }
  expect sorted_roots(field, polynomial, edit scratch) == expected
}
