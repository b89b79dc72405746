// Finds the error polynomial by the Berlekamp-Massey algorithm, as bch/locator.stet does, but with
// whole vectors at each step.
//
// It keeps how far off the recurrence would be at every later step, and updates those errors along
// with the recurrence, so no step has to add up a vector. Nor does one divide: the recurrence is
// scaled instead, which doesn't move its roots.
must only panic explicitly

import cpu/simd512 { gf2_affine_u8x64, permute2_u8x64, permute_u8x64 }
import ./matrices { ByteVector, Matrix, Multipliers, add_bytes, low_to_high, low_to_low, matrix_of }
import ./small_field { Element, SmallField }
import ./words { Words, no_words }

pub const max_terms = 256

// Elements as two bytes each, with the low one first.
pub type Terms = [u8; 2 * max_terms]

// 32 elements. Each 16 bytes are the low bytes of eight of them, and then their high bytes.
type Run = ByteVector

fn byte_in_run(element: Int, half: Int) -> u8 {
  require 0 <= element < 64, 0 <= half < 2

  u8(16 * (element / 8) + 8 * half + element % 8)
}

// Returns a permutation that takes each element of a run from the given one of two other runs.
inline fn picking(source: fn(Int) -> Int) -> ByteVector {
  var picks = [u8(0); 64]
  for element in 0..32 {
    for half in 0..2 {
      picks[byte_in_run(element, half)] = byte_in_run(source(element), half)
    }
  }

  picks
}

const one_down = picking(element => element + 1)
const two_up = picking(element => element + 30)

const interleaved = [
  picking(element => element / 2 + 32 * (element % 2)),
  picking(element => 16 + element / 2 + 32 * (element % 2)),
]

inline fn bytes_by(byte: fn(Int) -> u8) -> ByteVector {
  var bytes = [u8(0); 64]
  for k in 0..64 { bytes[k] = byte(k) }
  bytes
}

const run_from_terms = bytes_by(k => u8(16 * (k / 16) + 2 * (k % 8) + k / 8 % 2))
const terms_from_run = bytes_by(k => byte_in_run(k / 2, k % 2))

pub type Solver { pub readonly strength: Size, squaring: Matrix } where strength < max_terms

pub fn Solver.new(field: SmallField, strength: Size) -> Solver {
  require strength < max_terms
  claim result.strength == strength

  Solver { strength, squaring: matrix_of(field, element => field.multiply(element, element)) }
}

// Replaces the odd syndromes with the error polynomial, from its highest power down, and returns
// its degree. Returns none if that would be more than the strength.
pub fn Solver.solve(self, multipliers: Multipliers, edit terms: Terms) -> Size? {
  claim if result is some(degree) { degree <= @strength }

  match @strength / 32 {
    0 => solve_in_runs<1>(self, multipliers, edit terms)
    1 => solve_in_runs<2>(self, multipliers, edit terms)
    2 => solve_in_runs<3>(self, multipliers, edit terms)
    3 | 4 => solve_in_runs<5>(self, multipliers, edit terms)
    else => solve_in_runs<8>(self, multipliers, edit terms)
  }
}

simd fn solve_in_runs<n>(solver: Solver, multipliers: Multipliers, edit terms: Terms) -> Size? {
  claim if result is some(degree) { degree <= solver.strength }

  var errors = [[u8(0); 64]; n], recurrence = [[u8(0); 64]; n], length: Size = 0
  for i in 0..n {
    var bytes = [u8(0); 64]
    for k in 0..64 { bytes[k] = terms[64 * i + k] }
    errors[i] = permute_u8x64(bytes, run_from_terms)
  }

  // The recurrence as it was before it last grew, moved along to this step, and its errors then.
  var earlier = [[u8(0); 64]; n], earlier_errors = even_syndromes<n>(errors, solver.squaring)
  var earlier_error = multiplier(multipliers, 1)
  (recurrence[0], earlier[0]) = (power_of_x(0), power_of_x(1))

  for step in 0..solver.strength {
    first = Element(errors[0][0]) | (Element(errors[0][8]) << 8)
    if first != 0 {
      error = multiplier(multipliers, first)
      var next = recurrence, next_errors = errors
      for i in 0..n {
        next_errors[i] = combine(earlier_error, errors[i], error, earlier_errors[i])
        next[i] = combine(earlier_error, recurrence[i], error, earlier[i])
      }

      if length <= step {
        length = 2 * step + 1 - length
        if length > solver.strength { return none }
        (earlier, earlier_errors, earlier_error) = (recurrence, errors, error)
      }

      (recurrence, errors) = (next, next_errors)
    }

    // What wraps round is never used: the errors run out first, or the recurrence is too long.
    var moved = earlier, moved_errors = errors
    for i in 0..n {
      moved_errors[i] = permute2_u8x64(errors[i], errors[(i + 1) % n], one_down)
      moved[i] = permute2_u8x64(earlier[(i + n - 1) % n], earlier[i], two_up)
    }

    (earlier, errors) = (moved, moved_errors)
  }

  for i in 0..n {
    bytes = permute_u8x64(recurrence[i], terms_from_run)
    for k in 0..64 { terms[64 * i + k] = bytes[k] }
  }

  length
}

// Returns 1 and then the even syndromes, each of which is the square of the one half as far along.
inline fn even_syndromes<n>(odd: [Run; n], squaring: Matrix) -> [Run; n] {
  var square = Multiplier { straight: no_words, crossed: no_words }
  for k in 0..8 { square.straight[k] = squaring[low_to_low + k % 2] }
  for k in 0..8 { square.crossed[k] = squaring[low_to_high + k % 2] }

  // The first run depends on itself, and each round gets one more power of 2 right.
  var even = [power_of_x(0); n]
  for _ in 0..5 {
    even[0] = apply(square, permute2_u8x64(even[0], odd[0], interleaved[0]))
  }

  for i in 1..n {
    even[i] = apply(square, permute2_u8x64(even[i / 2], odd[i / 2], interleaved[i % 2]))
  }

  even
}

inline fn power_of_x(power: Int) -> Run {
  var run = [u8(0); 64]
  for k in 0..64 { run[k] = u8(Int(k == power)) }
  run
}

// A matrix, laid out to match a run. What comes of `crossed` belongs in the element's other byte.
type Multiplier { straight: Words, crossed: Words }

inline fn multiplier(multipliers: Multipliers, factor: Element) -> Multiplier {
  var straight = no_words, crossed = no_words
  for k in 0..8 {
    straight[k] = multipliers.quarter(factor, low_to_low + k % 2)
  }

  for k in 0..8 {
    crossed[k] = multipliers.quarter(factor, low_to_high + k % 2)
  }

  Multiplier { straight, crossed }
}

inline fn apply(by: Multiplier, run: Run) -> Run {
  add_bytes(gf2_affine_u8x64(run, by.straight), swap_halves(gf2_affine_u8x64(run, by.crossed)))
}

// Returns a x + b y.
inline fn combine(a: Multiplier, x: Run, b: Multiplier, y: Run) -> Run {
  crossed = add_bytes(gf2_affine_u8x64(x, a.crossed), gf2_affine_u8x64(y, b.crossed))
  straight = add_bytes(gf2_affine_u8x64(x, a.straight), gf2_affine_u8x64(y, b.straight))
  add_bytes(straight, swap_halves(crossed))
}

inline fn swap_halves(run: Run) -> Run {
  var swapped = run
  for k in 0..64 { swapped[k] = run[k ^ 8] }
  swapped
}
