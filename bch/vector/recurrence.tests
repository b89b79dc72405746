import random
import ../plain

fn odd_syndromes(field: SmallField, strength: Size, logs: [Int], edit rng: random.Rng) -> Terms {
  // Whatever follows the syndromes mustn't matter.
  var terms: Terms = [0; 2 * max_terms]
  for i in 0..max_terms {
    var sum = if i < strength { Element(0) } else { Element(rng.below(field.order)) }
    for log in logs { sum ^= field.power((2 * i + 1) * log % field.order) }
    terms.store_le16(2 * i, sum)
  }

  terms
}

fn expect_solved(field: SmallField, strength: Size, logs: [Int], edit rng: random.Rng) {
  var terms = odd_syndromes(field, strength, logs, edit rng)
  expect Solver.new(field, strength).solve(Multipliers.new(field), edit terms) == logs.size

  scale = field.inverse(terms.load_le16(0))
  monic = List.filled_by(logs.size + 1, i => u32(field.multiply(scale, terms.load_le16(2 * i))))
  expect monic == plain.with_roots(field.degree, logs.map(log => u32(field.power(log))))
}

fn any_logs(field: SmallField, count: Size, edit rng: random.Rng) -> List<Int> {
  rng.sample(List.filled_by(field.order, log => log), count)
}

// In the smallest field, a step often finds no error by chance.
test "it finds the polynomial whose roots are the flips' locations" (strength: u8, seed: Int) {
  var rng = random.new(seed)
  field = SmallField.new(9)
  expect_solved(field, strength, any_logs(field, rng.between(0, strength), edit rng), edit rng)
}

test "it does so at the edges of every number of runs" {
  field = SmallField.new(15)
  strength = min(32 * each(1..=8) - each(0, 1), max_terms - 1)
  var rng = random.new(strength)
  for count in [1, strength] {
    expect_solved(field, strength, any_logs(field, count, edit rng), edit rng)
  }
}

// The seventh roots of 1 have no syndromes but the multiples of 7, so the recurrence grows by
// leaps.
test "it copes with syndromes that start with zeros" {
  field = SmallField.new(9)
  var rng = random.new(1)
  logs = List.filled_by(7, i => 73 * i)
  expect_solved(field, each(7, 31), logs, edit rng)

  var terms = odd_syndromes(field, 6, logs, edit rng)
  expect Solver.new(field, 6).solve(Multipliers.new(field), edit terms) is none
}
