// The check bits of a page's sectors, and then of any tag, end to end in a stream of bytes, lowest
// bit first.
//
// A sector's check bits needn't start or end at a byte's edge. They're its remainder, inverted as
// the sector is, so a blank sector has check bits of all ones.
must only panic explicitly

pub spec fn bit_at(bytes: [u8], bit: Int) -> Bool {
  0 <= bit < 8 * bytes.size and has_bit(bytes[bit / 8], bit % 8)
}

pub inline fn is_set(bytes: [u8], bit: Size) -> Bool {
  require bit / 8 < bytes.size
  claim result == bit_at(bytes, bit)

  (bytes[bit / 8] >> (bit % 8)) & 1 == 1
}

pub inline fn flip_bit(edit bytes: [u8], bit: Size) {
  require bit / 8 < bytes.size
  claim every at in 0..bytes.size { at == bit / 8 or bytes[at] == (old bytes)[at] }
  claim every other in 0..8 * bytes.size {
    (bit_at(bytes, other) != bit_at(old bytes, other)) == (other == bit)
  }

  bytes[bit / 8] ^= u8(1) << (bit % 8)
}

// Adds a sector's check bits to its remainder. That makes it the whole codeword's remainder, which
// only flips leave. Returns whether there are any.
pub inline fn add_check_bits(
  edit remainder: [u64],
  stream: [u8],
  first_bit: Size,
  check_bits: Size,
) -> Bool {
  require check_bits > 0, remainder.size == check_bits.ceil_div(64)
  proved require first_bit + check_bits <= 8 * stream.size
  claim result == any word in remainder { word != 0 }

  (start, shift) = (first_bit / 8, first_bit % 8)
  last = remainder.size - 1
  var any_bits = u64(0)
  for k in 0..last {
    invariant (any_bits != 0) == any done in 0..k { remainder[done] != 0 }

    remainder[k] ^= ~load_word(stream, start + 8 * k, shift)
    any_bits |= remainder[k]
  }

  at = start + 8 * last
  word = if at + 9 <= stream.size {
    load_word(stream, at, shift)
  } else {
    stream[at..].load_le64_padded() >> shift
  }

  remainder[last] ^= ~word & (u64.max_value() >> (64 * remainder.size - check_bits))
  (any_bits | remainder[last]) != 0
}

// Returns the 64 bits that start `shift` bits into a byte.
inline fn load_word(stream: [u8], at: Size, shift: Int) -> u64 {
  (stream.load_le64(at) >> shift) | (stream.load_le64(at + 1) <<% (8 - shift))
}

type BitCount = Int where 0 <= it < 64

// Fills a stream with each sector's check bits in turn.
pub type Writer {
  // How many bytes have been stored.
  at: Size,
  // The bits that don't fill a word yet.
  pending: u64,
  pending_count: BitCount,
}

// How many bits have been written.
pub spec fn Writer.position(self) -> Int { 8 * @at + @pending_count }

// One of those bits, as it will be in the stream once it's stored.
pub spec fn Writer.written(self, stream: [u8], bit: Int) -> Bool {
  if bit < 8 * @at { bit_at(stream, bit) } else { not has_bit(@pending, bit - 8 * @at) }
}

pub fn Writer.new() -> Writer { Writer { at: 0, pending: 0, pending_count: 0 } }

// Carries on from a bit of a stream, and keeps the bits before it.
pub fn Writer.resume(stream: [u8], bit: Int) -> Writer {
  require 0 <= bit < 8 * stream.size
  claim result.position() == bit
  claim every earlier in 0..bit { result.written(stream, earlier) == bit_at(stream, earlier) }

  (at, count) = (bit / 8, bit % 8)
  Writer { at, pending: u64(~stream[at]) & ((u64(1) << count) - 1), pending_count: count }
}

// `word_at` gives the words of a remainder, which has to be padded with zeros.
pub inline fn Writer.write(
  edit self,
  edit stream: [u8],
  check_bits: Size,
  word_at: fn(Size) -> u64,
) {
  require check_bits > 0
  proved require @position() + check_bits <= 8 * stream.size
  claim @position() == (old self).position() + check_bits
  claim every bit in 0..(old self).position() {
    @written(stream, bit) == (old self).written(old stream, bit)
  }

  last = (check_bits - 1) / 64
  for k in 0..last {
    invariant @at == old @at + 8 * k and @pending_count == old @pending_count
    invariant every bit in 0..(old self).position() {
      @written(stream, bit) == (old self).written(old stream, bit)
    }

    @store(edit stream, word_at(k))
  }

  count = @pending_count + check_bits - 64 * last
  if count >= 64 {
    @store(edit stream, word_at(last))
  } else {
    @pending |= word_at(last) <<% @pending_count
  }

  @pending_count = count % 64
}

inline fn Writer.store(edit self, edit stream: [u8], word: u64) {
  proved require @at + 8 <= stream.size
  claim every bit in 0..(old self).position() {
    bit_at(stream, bit) == (old self).written(old stream, bit)
  }

  stream.store_le64(@at, ~(@pending | (word <<% @pending_count)))
  @at += 8
  @pending = (word >> 1) >> (63 - @pending_count)
}

// Stores the last of the check bits, and sets the bits that are left over.
pub fn Writer.finish(self, edit stream: [u8]) {
  proved require @position() <= 8 * stream.size
  claim every bit in 0..@position() { bit_at(stream, bit) == @written(old stream, bit) }

  var rest = @pending
  for done, edit byte in stream[@at..] {
    invariant rest == if done < 8 { @pending >> (8 * done) } else { 0 }
    invariant every bit in 0..min(@position(), 8 * (@at + done)) {
      bit_at(stream, bit) == @written(old stream, bit)
    }

    byte = ~u8.wrap(rest)
    rest >>= 8
  }
}
