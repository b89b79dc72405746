// Finds a polynomial's roots by evaluating it at every element of the field, with an additive
// Fourier transform. That takes half a multiplication at each point for each bit of the degree.
//
// A point's top six bits are its lane. Each lane starts with the polynomial shifted by those bits,
// so that all 64 can then run the same transform over the points that are left.
must only panic explicitly

import masks { bitmask_x64, clear_first_set_bit, first_set_bit }
import ../field { sums_stay_in_field }
import ../generator { multiply }
import ./basis { Basis }
import ./elements { Elements, Factors, group_factors, no_elements, same_factor }
import ./matrices { Matrix, Multipliers }
import ./shifter { Shifter, covers, lane_bits, leaf_levels, leaf_size }
import ./small_field { Element, Logarithms, SmallField, max_degree }

// The bits of a point that aren't its lane.
type PointBits = Int where leaf_levels <= it <= max_degree - lane_bits

pub type RootFinder {
  point_bits: PointBits,
  shifter: Shifter,
  // Blocks of points form a tree, in which node n's halves are nodes 2n and 2n + 1. A block is
  // split by s_level of its first point. Above the leaves, each group has its shift added to that.
  upper_twiddles: List<Factors>,
  leaf_twiddles: List<[Matrix; leaf_size - 1]>,
}
  where shifter.strength < 1 << point_bits
    and leaf_size * upper_twiddles.size == 1 << point_bits
    and leaf_twiddles.size == upper_twiddles.size

pub fn RootFinder.degree(self) -> Size { @point_bits + lane_bits }

// The most roots that it can find.
pub fn RootFinder.strength(self) -> Size { @shifter.strength }

pub fn RootFinder.new(field: SmallField, multipliers: Multipliers, strength: Size) -> RootFinder {
  require covers(field.degree, strength)
  claim result.degree() == field.degree and result.strength() == strength

  point_bits = field.degree - lane_bits
  basis = Basis.new(field)
  leaf_count = 1 << (point_bits - leaf_levels)
  upper_twiddles = List.filled_by(leaf_count, node => {
    (level, point) = block_of(max(node, 1), point_bits)
    group_factors(
      multipliers,
      group => basis.value(field, level, Element(point | (group << (field.degree - 3)))),
    )
  })

  leaf_twiddles = List.filled_by(leaf_count, leaf => {
    var twiddles = [multipliers.matrix(0); leaf_size - 1]
    for inner in 1..leaf_size {
      (level, offset) = block_of(inner, leaf_levels)
      twiddles[inner - 1] =
        multipliers.matrix(basis.value(field, level, Element(leaf_size * leaf + offset)))
    }

    twiddles
  })

  shifter = Shifter.new(field, basis, multipliers, strength)
  RootFinder { point_bits, shifter, upper_twiddles, leaf_twiddles }
}

// Returns the level that splits a node, and its first point, in a tree of this many levels.
fn block_of(node: Size, levels: PointBits) -> (Size, Size) {
  require 0 < node < 1 << levels
  claim result.0 < levels and result.1 < 1 << levels

  level = levels - node.bit_width()
  (level, (node << (level + 1)) - (1 << levels))
}

// Room to work in, which one search can leave for the next.
pub type Scratch {
  vectors: List<Elements>,
  // For each point, a bit for each lane that's zero there.
  zeros: List<u64>,
}

pub fn Scratch.new() -> Scratch { Scratch { vectors: [], zeros: [] } }

// Fills `roots` with the logarithms of the roots of a polynomial of that degree, in no particular
// order. Returns false, and leaves nothing useful, unless they're all different powers of alpha.
// The terms are two bytes each, from the highest power down, and the first mustn't be zero.
pub simd fn RootFinder.solve(
  self,
  logs: Logarithms,
  multipliers: Multipliers,
  terms: [u8],
  edit roots: [u16],
  edit scratch: Scratch,
) -> Bool {
  require 0 < roots.size <= @strength(), terms.size == 2 * (roots.size + 1)
  require logs.degree == @degree()

  if terms.load_le16(2 * roots.size) == 0 { return false }  // Zero is a root.

  term_count = (roots.size + 1).round_up(leaf_size)
  point_count = max(1 << @point_bits, 64)
  scratch.vectors.grow_to(term_count + room_for(max(roots.size + 1, leaf_size)), no_elements)
  scratch.zeros.grow_to(point_count, 0)
  scratch.zeros.fill(0)
  @shifter.shift(multipliers, terms, edit scratch.vectors[..term_count])

  // The roots add up to the second term over the first, so the last needn't be looked for.
  var missing = roots.size - 1
  @transform(
    scratch.vectors[..term_count][..max(roots.size + 1, leaf_size)],
    0,
    edit scratch.zeros[..1 << @point_bits],
    edit missing,
    edit scratch.vectors[term_count..],
  )

  var found: Size = 0, sum = Element(0)
  for start in 0..point_count by 64 {
    zeros = scratch.zeros[start..][..64]
    var points = bitmask_x64(k => zeros[k] != 0)
    while points != 0 {
      point = first_set_bit(points)
      var lanes = zeros[point]
      while lanes != 0 {
        invariant found <= roots.size and sum <= logs.order

        if found == roots.size { panic("a polynomial has more roots than its degree") }
        root = @element_at(start + point, first_set_bit(lanes))
        proof sums_stay_in_field(logs.degree, sum, root)
        roots[found] = u16(logs.of(root))
        (found, sum, lanes) = (found + 1, sum ^ root, clear_first_set_bit(lanes))
      }

      points = clear_first_set_bit(points)
    }
  }

  if found != roots.size - 1 { return found == roots.size }

  (first, second) = (terms.load_le16(0), terms.load_le16(2))
  if max(first, second) > logs.order { panic("a polynomial's terms aren't in the field") }
  product = multiply(logs.degree, first, sum)
  scaled = second ^ Element(product)
  last = u16((logs.of(scaled) - logs.of(first)).floor_mod(logs.order))
  roots[found] = last
  not roots[..found].has(last)
}

inline fn RootFinder.element_at(self, point: Size, lane: Size) -> Element {
  require point < max(1 << @point_bits, 64), lane < 64
  claim result < 1 << @degree()

  Element(point | (lane << @point_bits))
}

// The fewest points that a polynomial with this many terms is evaluated on.
fn block_size_for(term_count: Size) -> Size {
  require 0 < term_count <= 1 << (max_degree - lane_bits)

  1 << (term_count - 1).bit_width()
}

// The vectors that `transform` works in.
fn room_for(term_count: Size) -> Size {
  require 0 < term_count <= 1 << (max_degree - lane_bits)

  block_size = block_size_for(term_count)
  if block_size > leaf_size * leaf_size { block_size + leaf_size * leaf_size } else { block_size }
}

// Marks the zeros of the shifted polynomials at points from `first` on, until none are missing.
simd fn RootFinder.transform(
  self,
  terms: [Elements],
  first: Size,
  edit zeros: [u64],
  edit missing: Int,
  edit room: [Elements],
) {
  proved require leaf_size <= terms.size <= zeros.size, first + zeros.size <= 1 << @point_bits
  proved require zeros.size % block_size_for(terms.size) == 0, room.size >= room_for(terms.size)
  decreases terms.size

  if terms.size == leaf_size {
    mark_zeros(terms, @leaf_twiddles[first / leaf_size..], edit zeros, edit missing)
    return
  }

  // Each block of points is split into parts, which are either leaves or blocks of eight leaves.
  levels = (terms.size - 1).bit_width()
  part_levels = if levels > 2 * leaf_levels { 2 * leaf_levels } else { leaf_levels }
  (block_size, part_size) = (1 << levels, 1 << part_levels)
  for block in 0..zeros.size >> levels {
    if missing <= 0 { return }

    start = block << levels
    node = ((1 << @point_bits) + first + start) >> levels
    match levels - part_levels {
      1 => split<1>(terms, @upper_twiddles, node, edit room[..block_size])
      2 => split<2>(terms, @upper_twiddles, node, edit room[..block_size])
      else => split<3>(terms, @upper_twiddles, node, edit room[..block_size])
    }

    if part_size == leaf_size {
      twiddles = @leaf_twiddles[(first + start) / leaf_size..]
      mark_zeros(room[..block_size], twiddles, edit zeros[start..][..block_size], edit missing)
    } else {
      for index in 0..block_size >> part_levels {
        at = index << part_levels
        @transform(
          room[..block_size][at..][..part_size],
          first + start + at,
          edit zeros[start + at..][..part_size],
          edit missing,
          edit room[block_size..],
        )
      }
    }
  }
}

// Splits a node of the tree `levels` times, and stores the terms of what the polynomial comes to on
// each part. There have to be terms for more than half of the block.
inline fn split<levels>(
  terms: [Elements],
  twiddles: [Factors],
  node: Size,
  edit block: [Elements],
) {
  part_size = block.size >> levels
  for at in 0..part_size {
    var parts = [no_elements; 1 << levels]
    for k in 0..1 << (levels - 1) {
      lower = terms[at + k * part_size]
      if terms.get(at + k * part_size + block.size / 2) is some(upper) {
        (parts[k], parts[k + (1 << (levels - 1))]) = butterfly(lower, upper, twiddles[node])
      } else {
        (parts[k], parts[k + (1 << (levels - 1))]) = (lower, lower)
      }
    }

    for depth in 1..levels {
      half = 1 << (levels - 1 - depth)
      factors = twiddles[node << depth..][..1 << depth]
      for k in 0..1 << levels {
        if k & half == 0 {
          (parts[k], parts[k + half]) =
            butterfly(parts[k], parts[k + half], factors[k / (2 * half)])
        }
      }
    }

    for k in 0..1 << levels { block[at + k * part_size] = parts[k] }
  }
}

// Evaluates leaves in turn. If there are fewer of them than points, they're gone through again.
inline fn mark_zeros(
  leaves: [Elements],
  twiddles: [[Matrix; leaf_size - 1]],
  edit zeros: [u64],
  edit missing: Int,
) {
  for index, matrices in twiddles[..zeros.size / leaf_size] {
    if missing <= 0 { return }

    terms = leaves[(leaf_size * index) & (leaves.size - 1)..][..leaf_size]
    var values = [no_elements; leaf_size]
    for k in 0..leaf_size { values[k] = terms[k] }
    for depth in 0..leaf_levels {
      half = leaf_size >> (depth + 1)
      for k in 0..leaf_size {
        if k & half == 0 {
          factors = same_factor(matrices[(1 << depth) - 1 + k / (2 * half)])
          (values[k], values[k + half]) = butterfly(values[k], values[k + half], factors)
        }
      }
    }

    edit leaf_zeros = zeros[leaf_size * index..][..leaf_size]
    for k in 0..leaf_size {
      lanes = values[k].zero_lanes()
      leaf_zeros[k] = lanes
      missing -= lanes.count_ones()
    }
  }
}

// Returns a + s b on each half of a block, where s is `factors` on the first and 1 more on the
// second.
inline fn butterfly(a: Elements, b: Elements, factors: Factors) -> (Elements, Elements) {
  first = a.plus_product(factors, b)
  (first, first.plus(b))
}
