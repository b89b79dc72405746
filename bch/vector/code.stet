// The same code as bch/code.stet's, with the same answers, worked out by vector instructions. It
// covers the sectors and strengths that chips have, and leaves the extremes to that one.
import ../code { Repair }
import ../generator { generator }
import ../shape { Shape }
import ../stream { Writer, add_check_bits, flip_bit }
import ./divider { Divider, Remainder, max_check_bits, max_words }
import ./small_field { Element, SmallField, max_degree }
import ./guesser { Guesser }
import ./matrices { Multipliers }
import ./recurrence { Solver, Terms, max_terms }
import ./roots { RootFinder, Scratch }
import ./syndromes { Evaluator }

pub type VectorCode {
  sector_size: Size,
  check_bits: Size,
  field: SmallField,
  divider: Divider,
  evaluator: Evaluator,
  guesser: Guesser,
  multipliers: Multipliers,
  solver: Solver,
  root_finder: RootFinder,
}

pub fn covers(shape: Shape) -> Bool {
  shape.degree <= max_degree
    and roots.covers(shape.degree, shape.strength)
    and shape.strength < max_terms
    and shape.check_bits <= max_check_bits
}

pub fn VectorCode.new(shape: Shape, sector_size: Size) -> VectorCode {
  require shape.strength > 0, covers(shape)

  field = SmallField.new(shape.degree)
  multipliers = Multipliers.new(field)
  VectorCode {
    sector_size,
    check_bits: shape.check_bits,
    divider: Divider.new(generator(shape), sector_size),
    evaluator: Evaluator.new(field, shape),
    guesser: Guesser.new(field, shape.strength),
    solver: Solver.new(field, shape.strength),
    root_finder: RootFinder.new(field, multipliers, shape.strength),
    multipliers,
    field,
  }
}

// Fills the stream with each sector's check bits.
pub simd fn VectorCode.encode(self, page: [u8], edit stream: [u8]) {
  var remainder: Remainder = [0; max_words], writer = Writer.new()
  for at in 0..page.size by @sector_size {
    @divider.divide(page[at..][..@sector_size], edit remainder)
    writer.write(edit stream, remainder[..@check_bits.ceil_div(64)], @check_bits)
  }

  writer.finish(edit stream)
}

// What one pass over a page finds.
pub type Scan {
  // Whether every sector that has no flips is blank.
  pub readonly is_blank: Bool,
  // The sectors that have flips, in order, and their codewords' remainders, as whole pairs of
  // words.
  damaged: List<Size>,
  remainders: List<u64>,
}

pub fn Scan.has_flips(self) -> Bool { not @damaged.is_empty() }

pub simd fn VectorCode.scan(self, page: [u8], stream: [u8]) -> Scan {
  var scan = Scan { is_blank: true, damaged: [], remainders: [] }
  var remainder: Remainder = [0; max_words]
  words = @check_bits.ceil_div(64)
  for index in 0..page.size / @sector_size {
    sector = page[index * @sector_size..][..@sector_size]
    is_sector_blank = is_blank(sector)
    if is_sector_blank {
      remainder[..words].fill(0)
    } else {
      @divider.divide(sector, edit remainder)
    }

    if add_check_bits(edit remainder[..words], stream, index * @check_bits, @check_bits) {
      scan.damaged.push(index)
      scan.remainders.extend(remainder[..words.round_up(2)])
    } else if not is_sector_blank {
      scan.is_blank = false
    }
  }

  scan
}

// Undoes the flips that a scan of the same page found. A sector that has too many gets none, and
// neither it nor its check bits are changed.
pub simd fn VectorCode.repair(
  self,
  scan: Scan,
  edit page: [u8],
  edit stream: [u8],
) -> List<Repair?> {
  var repairs = List.filled_by(page.size / @sector_size, index => {
    some(Repair { flips: 0, is_blank: is_blank(page[index * @sector_size..][..@sector_size]) })
  })

  (data_bits, stride) = (8 * @sector_size, 2 * @check_bits.ceil_div(128))
  var places = [u16(0); max_terms], guessed: Remainder = [0; max_words], scratch = Scratch.new()
  for i, index in scan.damaged {
    remainder = scan.remainders[i * stride..][..stride]
    count = @guess(remainder, edit places, edit guessed)
      else @search(remainder, edit places, edit scratch) else {
        repairs[index] = none
        continue
      }

    edit sector = page[index * @sector_size..][..@sector_size]
    for place in places[..count] {
      if place < data_bits {
        flip_bit(edit sector, place)
      } else {
        flip_bit(edit stream, index * @check_bits + place - data_bits)
      }
    }

    repairs[index] = Repair { flips: count, is_blank: is_blank(sector) }
  }

  repairs
}

// Finds the places of a few flips, and returns how many there are. A guess only stands if those
// flips leave just this remainder, which no others within the strength can.
inline fn VectorCode.guess(
  self,
  remainder: [u64],
  edit places: [u16],
  edit guessed: Remainder,
) -> Size? {
  data_bits = 8 * @sector_size
  var count: Size = 0
  for location in @guesser.guess(@field, @evaluator.first_group(remainder)) {
    if location == 0 { break }
    place = try @place_of(location)
    if places[..count].has(place) { return none }
    places[count] = place
    count += 1
  }

  @divider.divide_flips(places[..count], edit guessed)
  for place in places[..count] {
    if Size.of(place - data_bits) is some(bit) { guessed[bit / 64] ^= u64(1) << (bit % 64) }
  }

  var difference = u64(0)
  for k in 0..@check_bits.ceil_div(64) { difference |= guessed[k] ^ remainder[k] }
  if difference == 0 { count } else { none }
}

// Finds the places of any flips within the strength, and returns how many there are.
fn VectorCode.search(self, remainder: [u64], edit places: [u16], edit scratch: Scratch) -> Size? {
  var terms: Terms = [0; 2 * max_terms]
  @evaluator.store_all(remainder, edit terms)
  count = try @solver.solve(@multipliers, edit terms)

  edit found = places[..count]
  if not @root_finder.solve(
    @field,
    @multipliers,
    terms[..2 * (count + 1)],
    edit found,
    edit scratch,
  ) {
    return none
  }

  for edit location in found { location = try @place_of(location) }
  count
}

// A flip at x^p has the location alpha^p. Most codewords are too short to have every p.
inline fn VectorCode.place_of(self, location: Element) -> u16? {
  if location == 0 { return none }
  u16.of(8 * @sector_size + @check_bits - 1 - @field.log(location))
}

// A sector with data in it seldom gets past the first test.
inline fn is_blank(sector: [u8]) -> Bool {
  if sector.size >= 8 and sector.load_le64(0) != u64.max_value() { return false }

  var common = u8(0xff)
  for byte in sector { common &= byte }
  common == 0xff
}
