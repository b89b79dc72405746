import random
import ./plain

fn monic_with_roots(field: Field, roots: [u32]) -> List<u32> {
  plain.with_roots(field.degree, roots)[1..].reversed()
}

fn sorted_roots(field: Field, take monic: List<u32>) -> List<u32>? {
  if solve(field, edit monic) { monic.sorted() } else { none }
}

test "every polynomial up to a quartic in the smallest field agrees with trying each element" {
  field = Field.new(4)
  elements = List.filled_by(16, i => u32(i))
  for size in 0..=4 {
    for digits in 0..1 << (4 * size) {
      monic = List.filled_by(size, i => u32((digits >> (4 * i)) & 15))
      roots = elements.filter(x => {
        var value = u32(1)
        for coefficient in reverse monic { value = plain.multiply(4, value, x) ^ coefficient }
        value == 0
      })

      expect sorted_roots(field, monic) == if roots.size == size { some(roots) } else { none }
    }
  }
}

test "it finds any set of roots, and refuses a repeated one" (count: u8, seed: Int) {
  var rng = random.new(seed)
  field = Field.new(rng.between(4, 14))
  roots = Set.of(List.filled_by(count / 2 + 1, _ => u32(rng.below(field.order + 1)))).keys()
  expect sorted_roots(field, monic_with_roots(field, roots)) == roots.sorted()
  expect sorted_roots(field, monic_with_roots(field, roots + [roots[0]])) is none
}

// No roots are harder to separate: these take a split by every trace.
test "it finds roots that fill the field" {
  field = Field.new(each(4, 5, 6))
  roots = List.filled_by(field.order + 1, i => u32(i))
  expect sorted_roots(field, monic_with_roots(field, roots)) == roots
}

test "it gives the same answers on each side of the largest size that has a table" {
  field = Field.new(13)
  count = max_tabled_size + each(0, 1, 2)
  roots = List.filled_by(count, i => u32(15 * i + 1))
  expect sorted_roots(field, monic_with_roots(field, roots)) == roots
  expect sorted_roots(field, monic_with_roots(field, roots[1..] + [roots[1]])) is none
}
