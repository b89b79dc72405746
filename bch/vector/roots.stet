// Finds a polynomial's roots by evaluating it at every element of the field, with an additive
// Fourier transform. That takes half a multiplication at each point for each bit of the degree.
//
// A point's top six bits are its lane. Each lane starts with the polynomial shifted by those bits,
// so that all 64 can then run the same transform over the points that are left.
import ./basis { Basis }
import ./elements { Elements, Factors, no_elements, same_factor }
import ./matrices { Matrix, Multipliers }
import ./small_field { Element, SmallField }
import ./words { add, no_words }

const lane_bits = 6

// The transform's last levels are done in registers, on this many vectors.
const leaf_levels = 3
const leaf_size = 1 << leaf_levels

pub fn covers(degree: Int, strength: Size) -> Bool {
  degree >= lane_bits + leaf_levels and strength < 1 << (degree - lane_bits)
}

pub type RootFinder {
  // The bits of a point that aren't its lane.
  point_bits: Size,
  // For each j, (x + c)^j in the transform's basis, with a group for each term. Within a group, c
  // is each value of a lane's lower three bits. Each power takes a vector for every eight terms.
  powers: List<Elements>,
  // For each level, s_level of each value of a lane's upper three bits.
  shifts: List<Factors>,
  // s_level of the first point of each block, in a tree: node n's halves are nodes 2n and 2n + 1.
  twiddles: List<Matrix>,
}

pub fn RootFinder.new(field: SmallField, multipliers: Multipliers, strength: Size) -> RootFinder {
  require covers(field.degree, strength)

  point_bits = field.degree - lane_bits
  basis = Basis.new(field)
  shifts = List.filled_by(point_bits, level => {
    var factors = [no_words; 4]
    for group in 0..8 {
      matrix = multipliers.matrix(basis.value(field, level, Element(8 * group) << point_bits))
      for quarter in 0..4 { factors[quarter][group] = matrix[quarter] }
    }

    factors
  })

  var twiddles = List.filled(1 << point_bits, multipliers.matrix(0))
  for node in 1..twiddles.size {
    level = point_bits - node.bit_width()
    first_point = Element((node << (level + 1)) - twiddles.size)
    twiddles[node] = multipliers.matrix(basis.value(field, level, first_point))
  }

  RootFinder { point_bits, powers: shifted_powers(field, basis, strength), shifts, twiddles }
}

fn shifted_powers(field: SmallField, basis: Basis, strength: Size) -> List<Elements> {
  var powers = List.filled(first_vector(strength + 1), no_elements)
  for lane in 0..8 {
    var power: List<Element> = [1]
    for exponent in 0..=strength {
      for k, term in power {
        powers[first_vector(exponent) + k / 8].set(8 * (k % 8) + lane, term)
      }

      power = basis.times_linear(field, power, Element(lane) << (field.degree - lane_bits))
    }
  }

  powers
}

// Returns how many vectors the lower powers take.
inline fn first_vector(exponent: Size) -> Size {
  (exponent / 8 + 1) * (4 * (exponent / 8) + exponent % 8)
}

// Room to work in, which one search can leave for the next.
pub type Scratch {
  vectors: List<Elements>,
  // The points at which some lanes were zero, and a bit for each of those lanes.
  hits: List<(Int, u64)>,
}

pub fn Scratch.new() -> Scratch { Scratch { vectors: [], hits: [] } }

// Fills `roots` with those of a polynomial of that degree, in no particular order. Returns false,
// and leaves nothing useful, unless they're all different and all in the field. The terms are two
// bytes each, from the highest power down, and the first mustn't be zero.
pub simd fn RootFinder.solve(
  self,
  field: SmallField,
  multipliers: Multipliers,
  terms: [u8],
  edit roots: [Element],
  edit scratch: Scratch,
) -> Bool {
  require roots.size > 0, terms.size == 2 * (roots.size + 1)

  term_count = (roots.size + 1).round_up(leaf_size)
  block_size = max(1 << roots.size.bit_width(), leaf_size)
  scratch.vectors.grow_to(term_count + block_size, no_elements)
  scratch.hits.grow_to(roots.size + 1, (0, 0))
  @shift(multipliers, terms, edit scratch.vectors[..term_count])

  // The roots add up to the second term over the first, so the last needn't be looked for.
  hit_count = @transform(
    scratch.vectors[..term_count][..roots.size + 1],
    edit scratch.vectors[term_count..],
    roots.size - 1,
    edit scratch.hits,
  )

  var found: Size = 0, last = field.multiply(terms.load_le16(2), field.inverse(terms.load_le16(0)))
  for (point, lanes) in scratch.hits[..hit_count] {
    var rest = lanes
    while rest != 0 {
      roots[found] = Element(point | (rest.trailing_zeros() << @point_bits))
      last ^= roots[found]
      (found, rest) = (found + 1, rest & (rest - 1))
    }
  }

  if found != roots.size - 1 { return found == roots.size }
  roots[found] = last
  not roots[..found].has(last)
}

// Works out each lane's polynomial in the transform's basis, eight terms at a time. The shift by a
// lane's upper bits is only made for the leaves' levels, since the others get it for nothing.
inline fn RootFinder.shift(self, multipliers: Multipliers, terms: [u8], edit shifted: [Elements]) {
  degree = terms.size / 2 - 1
  sum_count = shifted.size / leaf_size
  for i in 0..sum_count { shifted[leaf_size * i] = no_elements }

  var at: Size = 0
  for exponent in 0..=degree {
    factors = same_factor(multipliers.matrix(terms.load_le16(2 * (degree - exponent))))
    for i, power in @powers[at..][..exponent / 8 + 1] {
      shifted[leaf_size * i] = shifted[leaf_size * i].plus_product(factors, power)
    }

    at += exponent / 8 + 1
  }

  shifts = @shifts[..leaf_levels]
  for i in 0..sum_count {
    edit block = shifted[leaf_size * i..][..leaf_size]
    var leaf = [no_elements; leaf_size]
    for k in 0..leaf_size { leaf[k] = block[0].repeat_group(k) }
    for level in 0..leaf_levels {
      for k in 0..leaf_size {
        if (k >> level) & 1 == 1 {
          leaf[k ^ (1 << level)] = leaf[k ^ (1 << level)].plus_product(shifts[level], leaf[k])
        }
      }
    }

    for k in 0..leaf_size { block[k] = leaf[k] }
  }
}

// Evaluates the shifted polynomials a block of points at a time, until enough roots have been hit.
// Returns how many hits it stored.
inline fn RootFinder.transform(
  self,
  shifted: [Elements],
  edit room: [Elements],
  enough: Size,
  edit hits: [(Int, u64)],
) -> Size {
  levels = max((shifted.size - 1).bit_width(), leaf_levels)
  edit block = room[..1 << levels]
  if levels == leaf_levels {
    for k in 0..leaf_size {
      block[k] = if k < shifted.size { shifted[k] } else { no_elements }
    }
  }

  var hit_count: Size = 0, root_count = 0
  for point in 0..1 << @point_bits by leaf_size {
    if root_count >= enough { break }

    // Each block that starts at this point is split in two, from the largest down.
    offset = point & (block.size - 1)
    if offset == 0 and levels > leaf_levels {
      split_from(shifted, @factors(levels - 1, point), edit block)
    }

    for level in reverse leaf_levels..min(offset.trailing_zeros(), levels - 1) {
      split(edit block[offset..][..2 << level], @factors(level, point))
    }

    var leaf = [no_elements; leaf_size]
    source = block[offset..][..leaf_size]
    for k in 0..leaf_size { leaf[k] = source[k] }
    node = (@twiddles.size + point) / leaf_size
    for depth in 0..leaf_levels {
      twiddles = @twiddles[node << depth..][..1 << depth]
      half = leaf_size >> (depth + 1)
      for k in 0..leaf_size {
        if k & half == 0 {
          leaf[k] = leaf[k].plus_product(same_factor(twiddles[k / (2 * half)]), leaf[k + half])
          leaf[k + half] = leaf[k + half].plus(leaf[k])
        }
      }
    }

    for k in 0..leaf_size {
      lanes = leaf[k].zero_lanes()
      hits[hit_count] = (point + k, lanes)
      hit_count += Int(lanes != 0)
      root_count += lanes.count_ones()
    }
  }

  hit_count
}

// Returns s_level of the first point of a block, with each group's shift added in.
inline fn RootFinder.factors(self, level: Size, point: Size) -> Factors {
  var factors = same_factor(@twiddles[(@twiddles.size + point) >> (level + 1)])
  for quarter in 0..4 {
    factors[quarter] = add(factors[quarter], @shifts[level][quarter])
  }

  factors
}

// A block has the terms of a + s b, where s is `factors` on the first half of its points, and 1
// more on the second. This replaces them with the terms of what's left on each half.
inline fn split(edit block: [Elements], factors: Factors) {
  half = block.size / 2
  for k in 0..half {
    upper = block[half + k]
    lower = block[k].plus_product(factors, upper)
    (block[k], block[half + k]) = (lower, lower.plus(upper))
  }
}

// Does what `split` would with a copy of `terms`, which has more than half of the block's size.
inline fn split_from(terms: [Elements], factors: Factors, edit block: [Elements]) {
  half = block.size / 2
  for k in 0..terms.size - half {
    upper = terms[half + k]
    lower = terms[k].plus_product(factors, upper)
    (block[k], block[half + k]) = (lower, lower.plus(upper))
  }

  for k in terms.size - half..half { (block[k], block[half + k]) = (terms[k], terms[k]) }
}
