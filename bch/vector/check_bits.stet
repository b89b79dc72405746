// Reads a sector's check bits from the stream a vector at a time, to add them to its remainder.
must only panic explicitly

import ./words { Words, no_words }

// A vector's bits needn't start at a byte's edge, so they're taken from this many bytes.
const window_size = 65

pub type Reader {
  stream: [u8],
  // Any window that starts from here on would overrun the stream, so it's read from a padded copy.
  tail_start: Size,
  tail: [u8; 2 * window_size],
} where tail_start == max(stream.size - 64, 0)

pub inline fn Reader.new(stream: [u8]) -> Reader {
  var reader = Reader { stream, tail_start: max(stream.size - 64, 0), tail: [0; 2 * window_size] }
  if stream.size >= 64 {
    reader.tail[..64].copy_from(stream[stream.size - 64..])
  } else {
    reader.tail[..stream.size].copy_from(stream)
  }

  reader
}

// Returns the inverse of the 512 bits from this one on, under a mask. The mask has to leave out any
// that are past the stream's end.
pub inline fn Reader.inverted(self, first_bit: Int, mask: Words) -> Words {
  require first_bit >= 0

  (start, shift) = (first_bit / 8, first_bit % 8)
  window = if start < @tail_start {
    @stream[start..][..window_size]
  } else {
    @tail[min(start - @tail_start, window_size)..][..window_size]
  }

  var words = no_words
  for k in 0..8 {
    word = (window.load_le64(8 * k) >> shift) | (window.load_le64(8 * k + 1) <<% (8 - shift))
    words[k] = ~word & mask[k]
  }

  words
}
