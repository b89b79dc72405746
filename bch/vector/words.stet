// Vectors of eight words, which carry-less multiplication treats as four lanes of two.
//
// Where words hold a polynomial over GF(2), bit 0 of word 0 is its constant term. A sector starts
// with its highest power of x, so these are polynomials in y = 1 / x.
must only panic explicitly

pub type Words = [u64; 8]

pub const no_words: Words = [0; 8]

pub inline fn add(a: Words, b: Words) -> Words {
  var sum = no_words
  for k in 0..8 { sum[k] = a[k] ^ b[k] }
  sum
}

pub inline fn add3(a: Words, b: Words, c: Words) -> Words { add(add(a, b), c) }

// Returns the bits that are set in either.
pub inline fn either(a: Words, b: Words) -> Words {
  var union = no_words
  for k in 0..8 { union[k] = a[k] | b[k] }
  union
}

pub inline fn is_zero(words: Words) -> Bool {
  var nonzero = u8(0)
  for k in 0..8 {
    nonzero |= if words[k] != 0 { u8(1) << k } else { 0 }
  }

  nonzero == 0
}

// Returns a vector that has one of these lanes in all four.
pub inline fn repeat_lane<lane>(words: Words) -> Words {
  var repeated = no_words
  for k in 0..8 { repeated[k] = words[2 * lane + k % 2] }
  repeated
}

// Divides by y^64, modulo a polynomial whose constant term is 1. Both have to have as many words.
pub fn shift_down(edit words: [u64], modulus: [u64]) {
  require words.size == modulus.size, words.size > 0

  for _ in 0..64 {
    is_odd = words[0] & 1 == 1
    var carry = u64(0)
    for k in reverse 0..words.size {
      word = if is_odd { words[k] ^ modulus[k] } else { words[k] }
      (words[k], carry) = ((word >> 1) | carry, word <<% 63)
    }
  }
}

// Returns the word whose product with this one is 1, modulo y^64.
pub fn inverse_of(word: u64) -> u64 {
  require word & 1 == 1

  var inverse = u64(0), product = u64(0)
  for bit in 0..64 {
    if ((product ^ 1) >> bit) & 1 == 1 {
      inverse |= u64(1) << bit
      product ^= word <<% bit
    }
  }

  inverse
}
