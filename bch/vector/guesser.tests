import random

// A wrong guess would only cost time, so no other test would notice one.
test "nearly every guess at up to four flips is right" {
  field = SmallField.new(each(13, 14, 15))
  (strength, count) = each((1, 1), (2, 2), (3, 2), (4, 1), (4, 2), (4, 3), (4, 4))
  guesser = Guesser.new(field, strength)
  var rng = random.new(count), right = 0
  for _ in 0..1000 {
    logs = List.filled_by(count, _ => rng.below(field.order))
    var group = Group(0)
    for log in logs {
      for i in 0..4 { group ^= Group(field.power((2 * i + 1) * log)) << (16 * i) }
    }

    // Past the strength, a remainder's values have nothing to do with the flips.
    if strength < 4 {
      group ^= (rng.next() & 0x01ff_01ff_01ff_01ff) <<% (16 * strength)
    }

    guess = guesser.finish(guesser.start(field.logarithms, group))
    right += Int(guess.powers[..guess.count].sorted() == logs.map(log => u16(log)).sorted())
  }

  expect right >= 990
}

test "any syndromes at all get a guess that's in the field, and within the strength" {
  (field, strength) = (SmallField.new(each(9, 15)), each(1, 2, 3, 4))
  guesser = Guesser.new(field, strength)
  var rng = random.new(strength)
  for _ in 0..20_000 {
    var group = Group(0)
    for i in 0..4 {
      extremes = [0, 1, field.power(field.order - 1), u16(rng.below(field.order + 1))]
      group |= Group(extremes[min(rng.below(8), 3)]) << (16 * i)
    }

    guess = guesser.finish(guesser.start(field.logarithms, group))
    expect guess.count <= strength and guess.powers.all(power => power < field.order)
  }
}
