// Works out which bits of a codeword were flipped, from the remainder that they leave.
must only panic explicitly

import ./field { Element, Field }
import ./format { Place, are_places }
import ./roots
import ./shape { Shape }
import ./syndromes { Evaluator }

pub type Locator { field: Field, evaluator: Evaluator }
  claim @evaluator.is_for(@field)

pub spec fn Locator.strength(self) -> Int { @evaluator.strength }

pub fn Locator.new(take field: Field, shape: Shape) -> Locator {
  claim result.strength() == shape.strength

  Locator { evaluator: Evaluator.new(field, shape), field }
}

// Returns the places of the flipped bits in a codeword of `length` bits, counted from its start, or
// none if no set of flips within the code's strength leaves this remainder.
pub fn Locator.locate(self, remainder: [u64], length: Size) -> List<Place>? {
  claim if result is some(places) { are_places(places, length) and places.size <= @strength() }

  var locations = try error_polynomial(@field, @evaluator.syndromes(@field, remainder))
  if not roots.solve(@field, edit locations) { return none }

  // A flip at x^p has the location alpha^p. Most codewords are too short to have every p.
  var places = List<Place>()
  for location in locations {
    place = try Place.of(length - 1 - @field.log(location))

    // The roots are all different, but that's only tested, and the count of flips rests on it.
    if places.has(place) { return none }
    places.push(place)
  }

  places
}

// Returns the monic polynomial whose roots would be the flips' locations, in the form that
// roots.solve takes, or none if there would be too many.
//
// This is the Berlekamp-Massey algorithm, which finds the shortest recurrence that gives the
// syndromes. In a binary code, every second step would change nothing, and is left out.
fn error_polynomial(field: Field, syndromes: [Element]) -> List<Element>? {
  proved require field.has_all(syndromes)
  claim if result is some(polynomial) { polynomial.size <= syndromes.size / 2 }
  claim if result is some(polynomial) { field.has_all(polynomial) }

  strength = syndromes.size / 2
  var recurrence = List.filled(strength + 1, Element(0)), length = 0
  recurrence[0] = 1

  // The recurrence as it was before it last grew, how far it was off then, and how long ago that
  // was.
  var earlier = copy recurrence, earlier_length = 0, earlier_error = Element(1), gap = 1
  var saved = copy recurrence
  for pair in 0..strength {
    // Together, these keep each update inside the recurrence.
    invariant 0 <= length <= min(strength, 2 * pair) and 0 <= earlier_length <= strength
    invariant gap > 0 and gap + earlier_length == 2 * pair + 1 - length
    invariant field.has_all(recurrence) and field.has_all(earlier) and field.has_all(saved)

    step = 2 * pair
    var error = syndromes[step]
    for i in 1..length + 1 {
      error = field.add(error, field.multiply(recurrence[i], syndromes[step - i]))
    }

    if error != 0 {
      new_length = max(length, step + 1 - length)
      if new_length > strength { return none }
      saved[..length + 1].copy_from(recurrence[..length + 1])
      scale = field.divide(error, earlier_error)
      for i in 0..earlier_length + 1 {
        recurrence[gap + i] = field.add(recurrence[gap + i], field.multiply(scale, earlier[i]))
      }

      if new_length > length {
        swap(edit earlier, edit saved)
        (earlier_length, earlier_error, gap, length) = (length, error, 0, new_length)
      }
    }

    gap += 2
  }

  recurrence[1..length + 1].reversed()
}
