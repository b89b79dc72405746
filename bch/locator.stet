// Works out which bits of a codeword were flipped, from the remainder that they leave.
import ./field { Element, Field, Logarithm }
import ./roots
import ./shape { Shape }

pub type Locator {
  field: Field,
  shape: Shape,
  // For each odd power of alpha below 2 * strength, and each of the 256 bytes, the value at that
  // power of a remainder that has just that byte, as its last.
  byte_values: List<Logarithm>,
}

pub fn Locator.new(take field: Field, shape: Shape) -> Locator {
  var byte_values = List<Logarithm>()
  for exponent in 1..2 * shape.strength by 2 {
    var values = [Element(0); 256]
    for byte in 1..256 {
      // The power is negative for a bit of the padding, which is never set.
      power = (shape.check_bits - 1) % 8 - byte.trailing_zeros()
      term = field.power((exponent * power).floor_mod(field.order))
      values[byte] = values[byte & (byte - 1)] ^ term
    }

    for value in values { byte_values.push(field.log(value)) }
  }

  Locator { field, shape, byte_values }
}

// Returns the places of the flipped bits in a codeword of `length` bits, counted from its start, or
// none if no set of flips within the code's strength leaves this remainder.
pub fn Locator.locate(self, remainder: [u64], length: Size) -> List<Size>? {
  var locations = try error_polynomial(@field, @syndromes(remainder))
  if not roots.solve(@field, edit locations) { return none }

  // A flip at x^p has the location alpha^p. Most codewords are too short to have every p.
  var places = List<Size>()
  for location in locations { places.push(try Size.of(length - 1 - @field.log(location))) }
  places
}

// Returns the remainder's values at alpha^1 to alpha^(2 * strength). The generator is 0 there, so
// they depend only on the flips.
fn Locator.syndromes(self, remainder: [u64]) -> List<Element> {
  var syndromes = List.filled(2 * @shape.strength, Element(0))
  for i in 0..@shape.strength {
    values = @byte_values[256 * i..256 * (i + 1)]
    step = 8 * (2 * i + 1) % @field.order
    var sum = Element(0), shift = 0
    for at in reverse 0..@shape.check_bits.ceil_div(8) {
      byte = u8.wrap(remainder[at / 8] >> (8 * (at % 8)))
      sum ^= @field.power(shift + values[byte])
      shift = if shift + step < @field.order { shift + step } else { shift + step - @field.order }
    }

    syndromes[2 * i] = sum
    syndromes[2 * i + 1] = @field.square(syndromes[i])
  }

  syndromes
}

// Returns the monic polynomial whose roots would be the flips' locations, in the form that
// roots.solve takes, or none if there would be too many.
//
// This is the Berlekamp-Massey algorithm, which finds the shortest recurrence that gives the
// syndromes. In a binary code, every second step would change nothing, and is left out.
fn error_polynomial(field: Field, syndromes: [Element]) -> List<Element>? {
  strength = syndromes.size / 2
  var recurrence = List.filled(strength + 1, Element(0)), length = 0
  recurrence[0] = 1

  // The recurrence as it was before it last grew, how far it was off then, and how long ago that
  // was.
  var earlier = copy recurrence, earlier_length = 0, earlier_error = Element(1), gap = 1
  var saved = copy recurrence
  for step in 0..syndromes.size by 2 {
    var error = syndromes[step]
    for i in 1..=length { error ^= field.multiply(recurrence[i], syndromes[step - i]) }
    if error != 0 {
      new_length = max(length, step + 1 - length)
      if new_length > strength { return none }
      saved[..length + 1].copy_from(recurrence[..length + 1])
      scale = field.divide(error, earlier_error)
      for i in 0..=earlier_length { recurrence[gap + i] ^= field.multiply(scale, earlier[i]) }
      if new_length > length {
        swap(edit earlier, edit saved)
        (earlier_length, earlier_error, gap, length) = (length, error, 0, new_length)
      }
    }

    gap += 2
  }

  recurrence[1..length + 1].reversed()
}
