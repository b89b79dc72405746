import random
import ./plain
import ./shape { strongest }

// Returns the remainder that a flip leaves, for each place in a codeword.
fn flip_remainders(shape: Shape, length: Size) -> List<List<u64>> {
  generator = plain.generator(shape.degree, shape.strength)
  var bits = List.filled_by(shape.check_bits, i => i == shape.check_bits - 1)
  var remainders = List<List<u64>>()
  for _ in 0..length {
    var words = List.filled(shape.check_bits.ceil_div(64), u64(0))
    for i, bit in bits { words[i / 64] |= u64(Int(bit)) << (i % 64) }
    remainders.push(words)
    bits.push(false)
    bits = List.filled_by(shape.check_bits, i => bits[i + 1] != (bits[0] and generator[i + 1]))
  }

  remainders.reversed()
}

fn in_order(places: [Place]) -> List<Size> { places.sorted().map(place => Size(place)) }

// The reference is a table of every set of flips that the code promises to correct.
test "for every possible remainder, it finds the one small set of flips that leaves it, if any" {
  (data_bits, room) = each((8, 4), (7, 8), (16, 10), (8, 15), (16, 15), (40, 12))
  shape = strongest(data_bits, room)
  length = data_bits + shape.check_bits
  remainders = flip_remainders(shape, length)
  var explanations = Map<u64, List<Size>>.of_pairs([(0, [])])
  for _ in 0..shape.strength {
    for remainder, places in copy explanations {
      for place in 0..(places.first() else length) {
        explanations[remainder ^ remainders[place][0]] = [place] + places
      }
    }
  }

  locator = Locator.new(Field.new(shape.degree), shape)
  for remainder in 0..1 << shape.check_bits {
    found = locator.locate([u64(remainder)], length).map(places => in_order(places))
    expect found == explanations.get(u64(remainder))
  }
}

test "it finds any flips within a larger code's strength" (bytes: u8, room: u8, seed: Int) {
  data_bits = 8 * (Int(bytes) + 1)
  shape = strongest(data_bits, Int(room) + 12)
  length = data_bits + shape.check_bits
  remainders = flip_remainders(shape, length)
  locator = Locator.new(Field.new(shape.degree), shape)
  var rng = random.new(seed)
  for count in 0..=shape.strength {
    places = rng.sample(List.filled_by(length, place => place), count)
    var remainder = List.filled(remainders[0].size, u64(0))
    for place in places {
      for k, word in remainders[place] { remainder[k] ^= word }
    }

    expect locator.locate(remainder, length).map(found => in_order(found)) == places.sorted()
  }
}
