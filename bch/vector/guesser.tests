import random

// A wrong guess would only cost time, so no other test would notice one.
test "nearly every guess at up to four flips is right" {
  field = SmallField.new(each(13, 14, 15))
  (strength, count) = each((1, 1), (2, 2), (3, 2), (4, 1), (4, 2), (4, 3), (4, 4))
  guesser = Guesser.new(field, strength)
  var rng = random.new(count), right = 0
  for _ in 0..1000 {
    logs = List.filled_by(count, _ => rng.below(field.order))
    var group = Group(0)
    for log in logs {
      for i in 0..4 { group ^= Group(field.power((2 * i + 1) * log)) << (16 * i) }
    }

    // Past the strength, a remainder's values have nothing to do with the flips.
    if strength < 4 {
      group ^= (rng.next() & 0x01ff_01ff_01ff_01ff) <<% (16 * strength)
    }

    guess = guesser.guess(field, group)
    if guess[..count].sorted() == logs.map(log => field.power(log)).sorted() {
      right += Int(guess[count..].all(location => location == 0))
    }
  }

  expect right >= 990
}
