// The same code as bch/code.stet's, with the same answers, worked out by vector instructions. It
// covers the sectors and strengths that chips have, and leaves the extremes to that one.
//
// A scan divides each sector by the generator, which is all that a clean one needs. For one that
// has flips, a quick guess is checked against the remainder, and only if that fails is there a
// search.
import ../format { Format, Repair }
import ../generator { generator }
import ../shape { Shape }
import ../stream { Writer, flip_bit }
import ./check_bits { Reader }
import ./divider { Divider, Remainder, is_blank, max_check_bits, max_words }
import ./guesser { Guess, Guesser, no_start }
import ./matrices { Multipliers }
import ./recurrence { Solver, Terms, max_terms }
import ./roots { RootFinder, Scratch }
import ./small_field { Logarithms, SmallField, max_degree }
import ./syndromes { Evaluator, Group }
import ./words { Words, add, either, is_zero, no_words }

// Guesses are made for this many damaged sectors at a time.
const batch_size = 16

pub type VectorCode {
  pub readonly format: Format,
  // A one for each check bit, in as many vectors as a remainder has.
  check_masks: List<Words>,
  logarithms: Logarithms,
  divider: Divider,
  evaluator: Evaluator,
  guesser: Guesser,
  multipliers: Multipliers,
  solver: Solver,
  root_finder: RootFinder,
}

pub fn covers(shape: Shape) -> Bool {
  shape.degree <= max_degree
    and roots.covers(shape.degree, shape.strength)
    and shape.strength < max_terms
    and shape.check_bits <= max_check_bits
}

pub fn VectorCode.new(shape: Shape, sector_size: Size) -> VectorCode {
  require shape.strength > 0, covers(shape), sector_size > 0
  claim result.format == Format.new(shape, sector_size)

  field = SmallField.new(shape.degree)
  multipliers = Multipliers.new(field)
  divider = Divider.new(generator(shape), sector_size)
  var check_masks = List.filled(divider.remainder_size(), no_words)
  for bit in 0..shape.check_bits { check_masks[bit / 512][bit / 64 % 8] |= u64(1) << (bit % 64) }

  VectorCode {
    format: Format.new(shape, sector_size),
    check_masks,
    divider,
    evaluator: Evaluator.new(field, shape),
    guesser: Guesser.new(field, shape.strength),
    solver: Solver.new(field, shape.strength),
    root_finder: RootFinder.new(field, multipliers, shape.strength),
    multipliers,
    logarithms: field.into_logarithms(),
  }
}

// Fills the stream with each sector's check bits.
pub fn VectorCode.encode(self, page: [u8], edit stream: [u8]) {
  var writer = Writer.new()
  @divider.divide_each(page, (_, remainder, _) => {
    writer.write(edit stream, @format.check_bits, k => remainder[k / 8][k % 8])
  })

  writer.finish(edit stream)
}

// What one pass over a page finds.
pub type Scan {
  // Whether every sector that has no flips is blank.
  pub readonly is_blank: Bool,
  // The sectors that have flips, in order, and their codewords' remainders, end to end.
  damaged: List<Size>,
  remainders: List<Words>,
}

pub fn Scan.has_flips(self) -> Bool { not @damaged.is_empty() }

pub fn VectorCode.scan(self, page: [u8], stream: [u8]) -> Scan {
  var scan = Scan { is_blank: true, damaged: [], remainders: [] }
  reader = Reader.new(stream)
  @divider.divide_each(page, (index, remainder, is_erased) => {
    (first_bit, masks) = (index * @format.check_bits, @check_masks[..remainder.size])

    // With the check bits added in, it's the whole codeword's remainder, which only flips leave.
    var any_bits = no_words
    for i, words in remainder {
      any_bits = either(any_bits, add(words, reader.inverted(first_bit + 512 * i, masks[i])))
    }

    if not is_zero(any_bits) {
      if scan.damaged.is_empty() {
        scan.damaged.reserve_exact(@sector_count(page) - index)
        scan.remainders.reserve_exact((@sector_count(page) - index) * remainder.size)
      }

      scan.damaged.push(index)
      for i, words in remainder {
        scan.remainders.push(add(words, reader.inverted(first_bit + 512 * i, masks[i])))
      }
    } else if not is_erased {
      scan.is_blank = false
    }
  })

  scan
}

inline fn VectorCode.sector_count(self, page: [u8]) -> Size { page.size / @format.sector_size }

// Undoes the flips that a scan of the same page found. A sector that has too many gets none, and
// neither it nor its check bits are changed.
pub simd fn VectorCode.repair(
  self,
  scan: Scan,
  edit page: [u8],
  edit stream: [u8],
) -> List<Repair?> {
  var repairs = List.filled_by(page.size / @format.sector_size, index => {
    some(Repair {
      flips: 0,
      is_blank: is_blank(page[index * @format.sector_size..][..@format.sector_size]),
    })
  })

  (data_bits, stride) = (8 * @format.sector_size, @check_masks.size)
  var places = [u16(0); max_terms]
  var guessed: Remainder = [no_words; max_words / 8]
  var scratch = Scratch.new()
  var groups = [Group(0); batch_size], starts = [no_start; batch_size]
  var guesses = [Guess { count: 0, powers: [0; 4] }; batch_size]
  for i, index in scan.damaged {
    // A guess is a long chain of lookups. Each stage is done for a batch of sectors at once, so
    // that their lookups overlap, and so that no branch has to wait for one.
    if i % batch_size == 0 {
      batch = min(scan.damaged.size - i, batch_size)
      for k in 0..batch {
        groups[k] = @evaluator.first_group(scan.remainders[(i + k) * stride..][..stride])
      }

      for k in 0..batch { starts[k] = @guesser.start(@logarithms, groups[k]) }
      for k in 0..batch { guesses[k] = @guesser.finish(starts[k]) }
    }

    remainder = scan.remainders[i * stride..][..stride]
    count = @check(guesses[i % batch_size], remainder, edit places, edit guessed)
      else @search(remainder, edit places, edit scratch) else {
        repairs[index] = none
        continue
      }

    edit sector = page[index * @format.sector_size..][..@format.sector_size]
    for place in places[..count] {
      if place < data_bits {
        flip_bit(edit sector, place)
      } else {
        flip_bit(edit stream, index * @format.check_bits + place - data_bits)
      }
    }

    repairs[index] = Repair { flips: count, is_blank: is_blank(sector) }
  }

  repairs
}

// Finds the places of a few flips, and returns how many there are. A guess only stands if those
// flips leave just this remainder, which no others within the strength can.
inline fn VectorCode.check(
  self,
  guess: Guess,
  remainder: [Words],
  edit places: [u16],
  edit guessed: Remainder,
) -> Size? {
  data_bits = 8 * @format.sector_size
  count = guess.count
  for k, power in guess.powers[..count] {
    places[k] = try @place_of(power)
    for earlier in guess.powers[..k] {
      if earlier == power { return none }
    }
  }

  @divider.divide_flips(places[..count], edit guessed)
  for place in places[..count] {
    if Size.of(place - data_bits) is some(bit) {
      guessed[bit / 512][bit / 64 % 8] ^= u64(1) << (bit % 64)
    }
  }

  var difference = no_words
  for i, words in remainder { difference = either(difference, add(words, guessed[i])) }
  if is_zero(difference) { count } else { none }
}

// Finds the places of any flips within the strength, and returns how many there are.
fn VectorCode.search(self, remainder: [Words], edit places: [u16], edit scratch: Scratch) -> Size? {
  var terms: Terms = [0; 2 * max_terms]
  @evaluator.store_all(remainder, edit terms)
  count = try @solver.solve(@multipliers, edit terms)

  // A flip at x^p has the location alpha^p, which is a root of the error polynomial.
  edit found = places[..count]
  polynomial = terms[..2 * (count + 1)]
  if not @root_finder.solve(@logarithms, @multipliers, polynomial, edit found, edit scratch) {
    return none
  }

  for edit power in found { power = try @place_of(power) }
  count
}

// Most codewords are too short to have every power of x.
inline fn VectorCode.place_of(self, power: Int) -> u16? {
  u16.of(8 * @format.sector_size + @format.check_bits - 1 - power)
}
