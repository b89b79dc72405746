// Readies a polynomial f for the transform in roots.stet. Lane c gets the terms of f(x + c) in the
// transform's basis, where c is an element whose top six bits are the lane's number.
//
// Since s_i(x + c) = s_i(x) + s_i(c), a shift takes one step for each level i: s_i(c) times each
// term that has s_i is added to the term that lacks it. A factor is shared by a group of eight
// lanes, so the lane's lower three bits and its upper three are each dealt with as groups in turn.
must only panic explicitly

import ../field { Degree }
import ./basis { Basis }
import ./elements { Elements, Factors, group_factors, no_elements, factors_of }
import ./matrices { Multipliers }
import ./small_field { Element, SmallField }

pub const lane_bits = 6

// Eight vectors of elements fit in registers, so the transform does up to three levels at a time.
// The last three are called a leaf.
pub const leaf_levels = 3
pub const leaf_size = 1 << leaf_levels

// Whether a polynomial of this degree has no more terms than a lane has points.
pub fn covers(degree: Degree, strength: Size) -> Bool {
  degree >= lane_bits + leaf_levels and strength < 1 << (degree - lane_bits)
}

pub type Shifter {
  pub readonly strength: Size,
  // For each run of 64 terms, what each power of x that reaches it has there, in the basis.
  powers: List<List<Elements>>,
  // For each level, s_level of each value of a lane's lower bits, and of its upper bits. The upper
  // bits are only needed for a leaf's levels, since the transform adds them to its other factors.
  lower_shifts: List<Factors>,
  upper_shifts: List<Factors>,
}
  where leaf_levels <= lower_shifts.size <= 9
    and strength < 1 << lower_shifts.size
    and upper_shifts.size == leaf_levels
  claim has_runs(@powers, @strength)

spec fn has_runs(powers: [List<Elements>], strength: Size) -> Bool {
  powers.size == strength / 64 + 1
    and every run in 0..powers.size { powers[run].size == strength + 1 - 64 * run }
}

pub fn Shifter.new(
  field: SmallField,
  basis: Basis,
  multipliers: Multipliers,
  strength: Size,
) -> Shifter {
  require covers(field.degree, strength)
  proved require basis.has_levels(field, field.degree - 1)
  claim result.strength == strength

  var powers =
    List.filled_by(strength / 64 + 1, run => List.filled(strength + 1 - 64 * run, no_elements))
  var power: List<Element> = [1]
  for exponent in 0..strength + 1 {
    invariant has_runs(powers, strength)
    invariant power.size == exponent + 1 and every term in power { term <= field.order }

    for k, term in power {
      invariant has_runs(powers, strength)

      powers[k / 64][exponent - k / 64 * 64].set(k % 64, term)
    }

    power = basis.times_x(field, power)
  }

  point_bits = field.degree - lane_bits
  lower_shifts = List.filled_by(point_bits, level => {
    group_factors(multipliers, group => basis.value(field, level, Element(group) << point_bits))
  })

  upper_shifts = List.filled_by(leaf_levels, level => {
    group_factors(multipliers, group => basis.value(field, level, Element(8 * group) << point_bits))
  })

  Shifter { strength, powers, lower_shifts, upper_shifts }
}

// The terms are two bytes each, from the highest power down. `shifted` gets them from the lowest
// up, and has to be just the leaves that they need.
pub simd fn Shifter.shift(self, multipliers: Multipliers, terms: [u8], edit shifted: [Elements]) {
  require 0 < terms.size / 2 <= @strength + 1, shifted.size == (terms.size / 2).round_up(leaf_size)

  // At first, each leaf is only its first vector, in which every group has the leaf's eight terms.
  (degree, leaf_count) = (terms.size / 2 - 1, shifted.size / leaf_size)
  for run in 0..=degree / 64 {
    var sum = no_elements
    top = degree - 64 * run
    for i, power in @powers[run][..top + 1] {
      sum = sum.plus_product(factors_of(multipliers, terms.load_le16(2 * (top - i))), power)
    }

    shifted[64 * run] = sum
    for group in reverse 0..min(leaf_count - 8 * run, 8) {
      shifted[64 * run + 8 * group] = shifted[64 * run].repeat_group(group)
    }
  }

  for level in 0..(leaf_count - 1).bit_width() {
    factors = @lower_shifts[leaf_levels + level]
    var leaf = 1 << level
    while leaf < leaf_count {
      lower = leaf_size * (leaf - (1 << level))
      shifted[lower] = shifted[lower].plus_product(factors, shifted[leaf_size * leaf])
      leaf = (leaf + 1) | (1 << level)
    }
  }

  for leaf in 0..leaf_count { @shift_leaf(edit shifted[leaf_size * leaf..][..leaf_size]) }
}

inline fn Shifter.shift_leaf(self, edit leaf: [Elements]) {
  (lower_shifts, upper_shifts) = (@lower_shifts[..leaf_levels], @upper_shifts[..leaf_levels])
  var packed = leaf[0]
  packed = packed.plus_product(lower_shifts[0], packed.moved_down<1>())
  packed = packed.plus_product(lower_shifts[1], packed.moved_down<2>())
  packed = packed.plus_product(lower_shifts[2], packed.moved_down<4>())

  var terms = [no_elements; leaf_size]
  for k in 0..leaf_size { terms[k] = packed.repeat_column(k) }
  for level in 0..leaf_levels {
    for k in 0..leaf_size {
      if (k >> level) & 1 == 1 {
        lower = k ^ (1 << level)
        terms[lower] = terms[lower].plus_product(upper_shifts[level], terms[k])
      }
    }
  }

  for k in 0..leaf_size { leaf[k] = terms[k] }
}
