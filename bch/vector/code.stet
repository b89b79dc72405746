// The same code as bch/code.stet's, with the same answers, worked out by vector instructions. It
// covers the sectors and strengths that chips have, and leaves the extremes to that one.
//
// A scan divides each sector by the generator, which is all that a clean one needs. For one that
// has flips, a quick guess is checked against the remainder, and only if that fails is there a
// search.
must only panic explicitly

import ../field { order_of }
import ../format {
  Format, Place, Repair, Snapshot, are_places, blank_means_all_ones, codeword_is_inside, flips_in,
  is_all_ones, nothing_changed, record_grows, record_starts,
}
import ../generator { generator }
import ../shape { Shape }
import ../stream { Writer, bit_at, flip_bit, is_set }
import ./check_bits { Reader }
import ./divider { Divider, Remainder, is_blank, max_check_bits, max_words }
import ./guesser { Guess, Guesser, no_start }
import ./matrices { Multipliers }
import ./recurrence { Solver, Terms, max_terms }
import ./roots { RootFinder, Scratch }
import ./shifter
import ./small_field { Logarithms, SmallField, max_degree }
import ./syndromes { Evaluator, Group, is_in_field }
import ./words { Words, add, either, is_zero, no_words }

// Guesses are made for this many damaged sectors at a time.
const batch_size = 16

pub type VectorCode {
  pub readonly format: Format,
  // A one for each check bit, in as many vectors as a remainder has.
  check_masks: List<Words>,
  logarithms: Logarithms,
  divider: Divider,
  evaluator: Evaluator,
  guesser: Guesser,
  multipliers: Multipliers,
  solver: Solver,
  root_finder: RootFinder,
}
  where divider.sector_size == format.sector_size
    and format.length() < 1 << max_degree
    and check_masks.size == divider.remainder_size()
    and format.check_bits <= 512 * check_masks.size
    and evaluator.pair_count <= 4 * check_masks.size
    and 4 * evaluator.group_count() <= max_terms
  claim @solver.strength == @format.strength and @guesser.strength == @format.strength
  claim @evaluator.degree == @logarithms.degree and @guesser.degree == @logarithms.degree
  claim @root_finder.strength() == @format.strength and @root_finder.degree() == @logarithms.degree

pub fn covers(shape: Shape) -> Bool {
  shape.degree <= max_degree
    and shifter.covers(shape.degree, shape.strength)
    and shape.strength < max_terms
    and shape.check_bits <= max_check_bits
}

pub fn VectorCode.new(shape: Shape, sector_size: Size) -> VectorCode {
  require shape.strength > 0, covers(shape), sector_size > 0
  require 8 * sector_size + shape.check_bits <= order_of(shape.degree)
  claim result.format == Format.new(shape, sector_size)

  field = SmallField.new(shape.degree)
  multipliers = Multipliers.new(field)
  divider = Divider.new(generator(shape), sector_size)
  var check_masks = List.filled(divider.remainder_size(), no_words)
  for bit in 0..shape.check_bits { check_masks[bit / 512][bit / 64 % 8] |= u64(1) << (bit % 64) }

  VectorCode {
    format: Format.new(shape, sector_size),
    check_masks,
    divider,
    evaluator: Evaluator.new(field, shape),
    guesser: Guesser.new(field, shape.strength),
    solver: Solver.new(field, shape.strength),
    root_finder: RootFinder.new(field, multipliers, shape.strength),
    multipliers,
    logarithms: field.into_logarithms(),
  }
}

// Fills the stream with each sector's check bits.
pub fn VectorCode.encode(self, page: [u8], edit stream: [u8]) {
  proved require @format.fits(page.size, stream.size)

  var writer = Writer.new()
  @divider.divide_each(page, (index, remainder, _) => {
    invariant writer.position() == index * @format.check_bits

    proof codeword_is_inside(@format, index, page.size, stream.size)
    writer.write(edit stream, @format.check_bits, k => remainder[k / 8][k % 8])
  })

  writer.finish(edit stream)
}

// What one pass over a page finds.
pub type Scan {
  // Whether every sector that has no flips is blank.
  pub readonly is_blank: Bool,
  // The sectors that have flips, in order, and their codewords' remainders, end to end.
  damaged: List<Size>,
  remainders: List<Words>,
}

// Whether a scan could be this code's, of a page with this many sectors.
pub spec fn Scan.fits(self, code: VectorCode, sector_count: Int) -> Bool {
  @remainders.size == @damaged.size * code.check_masks.size and every i, index in @damaged {
    index < sector_count and every earlier in 0..i { @damaged[earlier] < index }
  }
}

pub fn Scan.has_flips(self) -> Bool { not @damaged.is_empty() }

pub fn VectorCode.scan(self, page: [u8], stream: [u8]) -> Scan {
  proved require @format.fits(page.size, stream.size)
  claim result.fits(self, page.size / @format.sector_size)
  claim result.has_flips() or result.is_blank == is_all_ones(page)
  claim divider.divide.calls.size <= page.size / @format.sector_size

  var scan = Scan { is_blank: true, damaged: [], remainders: [] }
  reader = Reader.new(stream)
  @divider.divide_each(page, (index, remainder, is_sector_blank) => {
    invariant scan.fits(self, index)
    invariant scan.has_flips() or scan.is_blank == is_all_ones(page[..index * @format.sector_size])

    (first_bit, masks) = (index * @format.check_bits, @check_masks[..remainder.size])

    // With the check bits added in, it's the whole codeword's remainder, which only flips leave.
    var any_bits = no_words
    for i, words in remainder {
      any_bits = either(any_bits, add(words, reader.inverted(first_bit + 512 * i, masks[i])))
    }

    if not is_zero(any_bits) {
      if scan.damaged.is_empty() {
        scan.damaged.reserve_exact(@sector_count(page) - index)
        scan.remainders.reserve_exact((@sector_count(page) - index) * remainder.size)
      }

      scan.damaged.push(index)
      for i, words in remainder {
        scan.remainders.push(add(words, reader.inverted(first_bit + 512 * i, masks[i])))
      }
    } else if not is_sector_blank {
      scan.is_blank = false
    }
  })

  scan
}

inline fn VectorCode.sector_count(self, page: [u8]) -> Size { page.size / @format.sector_size }

// Undoes the flips that a scan of the same page found. A sector that has too many gets none, and
// neither it nor its check bits are changed.
pub simd fn VectorCode.repair(
  self,
  scan: Scan,
  edit page: [u8],
  edit stream: [u8],
) -> List<Repair?> {
  spec as_read = Snapshot { page: old page, stream: old stream }

  proved require @format.fits(page.size, stream.size),
    scan.fits(self, page.size / @format.sector_size)
  claim @format.is_record(result, as_read, Snapshot { page, stream })
  claim VectorCode.search never returned none or result.any(repair => repair is none)

  var repairs = List.filled_by(@sector_count(page), index => {
    some(Repair { flips: 0, is_blank: @is_blank(index, page) })
  })

  proof record_starts(@format, repairs, as_read)
  stride = @check_masks.size
  var places = [Place(0); max_terms]
  var guessed: Remainder = [no_words; max_words / 8]
  var scratch = Scratch.new()
  var groups = [Group(0); batch_size], starts = [no_start; batch_size]
  var guesses = [Guess { count: 0, powers: [0; 4] }; batch_size]
  for i, index in scan.damaged {
    invariant @format.is_record(repairs, as_read, Snapshot { page, stream })
    invariant every later in i..scan.damaged.size { flips_in(repairs[scan.damaged[later]]) == 0 }
    invariant VectorCode.search never returned none
      or any earlier in 0..i { repairs[scan.damaged[earlier]] is none }
    invariant every guess in guesses { guess.count <= @format.strength }
    invariant every start in starts { @guesser.can_finish(start) }
    invariant every group in groups { is_in_field(@evaluator.degree, group) }

    // A guess is a long chain of lookups. Each stage is done for a batch of sectors at once, so
    // that their lookups overlap, and so that no branch has to wait for one.
    if i % batch_size == 0 {
      batch = min(scan.damaged.size - i, batch_size)
      for k in 0..batch {
        groups[k] = @evaluator.first_group(scan.remainders[(i + k) * stride..][..stride])
      }

      for k in 0..batch { starts[k] = @guesser.start(@logarithms, groups[k]) }
      for k in 0..batch { guesses[k] = @guesser.finish(starts[k]) }
    }

    remainder = scan.remainders[i * stride..][..stride]
    found = @check(guesses[i % batch_size], remainder, edit places, edit guessed)
      else @search(remainder, edit places, edit scratch)

    spec last = Snapshot { page, stream }
    proof nothing_changed(@format, index, last)
    var repair: Repair? = none
    if found is some(count) {
      @format.flip(index, places[..count], edit page, edit stream)
      repair = Repair { flips: count, is_blank: @is_blank(index, page) }
    }

    proof record_grows(@format, repairs, index, repair, as_read, last, Snapshot { page, stream })
    repairs[index] = repair
  }

  repairs
}

inline fn VectorCode.is_blank(self, index: Size, page: [u8]) -> Bool {
  proved require index < page.size / @format.sector_size
  claim result == @format.is_blank(index, page)

  is_blank(page[index * @format.sector_size..][..@format.sector_size])
}

// Finds the places of a few flips, and returns how many there are. A guess only stands if those
// flips leave just this remainder, which no others within the strength can.
inline fn VectorCode.check(
  self,
  guess: Guess,
  remainder: [Words],
  edit places: [Place; max_terms],
  edit guessed: Remainder,
) -> Size? {
  claim if result is some(count) {
    count == guess.count and are_places(places[..count], @format.length())
  }

  data_bits = 8 * @format.sector_size
  count = guess.count
  for k, power in guess.powers[..count] {
    invariant are_places(places[..k], @format.length())

    place = try @place_of(power)
    for earlier in places[..k] {
      if earlier == place { return none }
    }

    places[k] = place
  }

  @divider.divide_flips(places[..count], edit guessed)
  for place in places[..count] {
    if Size.of(place - data_bits) is some(bit) {
      guessed[bit / 512][bit / 64 % 8] ^= u64(1) << (bit % 64)
    }
  }

  var difference = no_words
  for i, words in remainder { difference = either(difference, add(words, guessed[i])) }
  if is_zero(difference) { count } else { none }
}

// Finds the places of any flips within the strength, and returns how many there are.
simd fn VectorCode.search(
  self,
  remainder: [Words],
  edit places: [Place; max_terms],
  edit scratch: Scratch,
) -> Size? {
  require remainder.size == @check_masks.size
  claim if result is some(count) {
    count <= min(@format.strength, max_terms) and are_places(places[..count], @format.length())
  }

  var terms: Terms = [0; 2 * max_terms]
  @evaluator.store_all(remainder, edit terms)
  count = try @solver.solve(@multipliers, edit terms)
  if count == 0 { panic("a remainder that isn't zero has no syndromes") }

  // A flip at x^p has the location alpha^p, which is a root of the error polynomial.
  var all_powers = [u16(0); max_terms]
  edit powers = all_powers[..count]
  polynomial = terms[..2 * (count + 1)]
  if not @root_finder.solve(@logarithms, @multipliers, polynomial, edit powers, edit scratch) {
    return none
  }

  // The roots are all different, but that's only tested, and the count of flips rests on it.
  var seen = [u8(0); (1 << max_degree) / 8]
  for k, power in powers {
    invariant are_places(places[..k], @format.length())
    invariant every earlier in 0..k { bit_at(seen, places[earlier]) }

    place = try @place_of(power)
    if is_set(seen, place) { return none }
    flip_bit(edit seen, place)
    places[k] = place
  }

  count
}

// Most codewords are too short to have every power of x.
inline fn VectorCode.place_of(self, power: u16) -> Place? { Place.of(@format.length() - 1 - power) }
