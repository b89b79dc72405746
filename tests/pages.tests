// Pages as a chip stores them, for tests to write, damage and read. A helper whose name starts with
// `draw` picks at random.
import random
import ../bch/plain
import ../flashbch { Codec, Flips, Geometry, Outcome, Tag, TagOutcome, TaggedRead }
import ./chips { free_bits, sectors_in }

pub const usual_tag: List<u8> = [1, 2, 3, 4, 5, 6, 7, 8]
pub const next_tag: List<u8> = [0x11, 0x12, 0x13, 0x14, 0x15, 0x16, 0x17, 0x18]

pub fn zeros(size: Size) -> List<u8> { List.filled(size, u8(0)) }

pub fn ones(size: Size) -> List<u8> { List.filled(size, u8(0xff)) }

pub fn counting(size: Size) -> List<u8> { List.filled_by(size, i => u8(i % 251)) }

// Half of the tags are only a bit away from a blank one.
pub fn draw_tag(size: Size, edit rng: random.Rng) -> List<u8> {
  if size == 0 { return [] }
  var tag = if rng.chance(0.5) { rng.bytes(size) } else { ones(size) }
  tag[rng.below(size)] &= ~(u8(1) << rng.below(8))
  tag
}

// Making a stored page

pub data Stored { page: List<u8>, spare: List<u8> }

// This doesn't use a codec, since nothing encodes a page that's erased or dead.
pub fn Stored.filled(geometry: Geometry, byte: u8) -> Stored {
  Stored {
    page: List.filled(geometry.page_size, byte),
    spare: List.filled(geometry.spare_size, byte),
  }
}

// Writes a page onto a spare area of 0xFF.
pub fn Stored.written(codec: Codec, take page: List<u8>, tag: [u8] = []) -> Stored {
  var flash = Stored { page, spare: ones(codec.geometry.spare_size) }
  flash.encode(codec, tag)
  flash
}

pub type Contents = noise | zeros | never_written | all_ones | one_zero_bit

// The reserved bytes are given random values, which no call may change or heed.
pub fn Stored.draw(codec: Codec, contents: Contents, edit rng: random.Rng) -> Stored {
  Geometry { page_size, spare_size, reserved, tag_size, .. } = codec.geometry
  var flash = Stored.filled(codec.geometry, 0xff)
  match contents {
    :noise => flash.page = rng.bytes(page_size)
    :zeros => flash.page.fill(0)
    :never_written => {
      for offset in reserved { flash.spare[offset] = u8(rng.below(256)) }
      return flash
    }
    :all_ones => {}
    :one_zero_bit => flash.page[rng.below(page_size)] ^= u8(1) << rng.below(8)
  }

  flash.spare = rng.bytes(spare_size)
  flash.encode(codec, draw_tag(tag_size, edit rng))
  flash
}

// Damaging it

// Flips as many different bits in each sector as `counts` says. A tag comes after the last sector.
pub fn Stored.damage(edit self, codec: Codec, counts: [Int], edit rng: random.Rng) {
  for sector, count in counts {
    length = if sector == sectors_in(codec) {
      8 * codec.geometry.tag_size + codec.tag_check_bits
    } else {
      8 * codec.geometry.sector_size + codec.check_bits
    }

    var places = Set<Int>()
    while places.size < count { places.add(rng.below(length)) }
    @flip(codec, sector, places.keys())
  }
}

// A sector's places are its data bits, and then its check bits.
pub fn Stored.flip(edit self, codec: Codec, sector: Int, places: [Int]) {
  (is_tag, tag_bits) = (sector == sectors_in(codec), 8 * codec.geometry.tag_size)
  data_bits = if is_tag { tag_bits } else { 8 * codec.geometry.sector_size }
  spare_bits = free_bits(codec.geometry)
  for place in places {
    if place >= data_bits {
      bit = spare_bits[tag_bits + sector * codec.check_bits + place - data_bits]
      flip_bit(edit @spare, bit)
    } else if is_tag {
      flip_bit(edit @spare, spare_bits[place])
    } else {
      flip_bit(edit @page, sector * data_bits + place)
    }
  }
}

pub fn Stored.set_spare_bits(edit self, bits: [Int], is_one: Bool) {
  as_read = plain.bits_of(@spare)
  for bit in bits {
    if as_read[bit] != is_one { flip_bit(edit @spare, bit) }
  }
}

pub fn flip_bit(edit bytes: [u8], bit: Int) { bytes[bit / 8] ^= u8(1) << (bit % 8) }

// Calling the codec on it

pub fn Stored.encode(edit self, codec: Codec, tag: [u8] = []) {
  if tag.is_empty() {
    codec.encode(@page, edit @spare)
  } else {
    codec.encode_with_tag(@page, tag, edit @spare)
  }
}

pub fn Stored.repair(edit self, codec: Codec) -> Outcome { codec.repair(edit @page, edit @spare) }

pub fn Stored.repair_with_tag(edit self, codec: Codec) -> TaggedRead {
  codec.repair_with_tag(edit @page, edit @spare)
}

// Reads the tag from a copy of the spare area, and returns that copy too.
pub fn Stored.tag_alone(self, codec: Codec) -> (TagOutcome, List<u8>) {
  var spare = copy @spare
  (codec.repair_tag(edit spare), spare)
}

pub fn Stored.prepare_move(edit self, codec: Codec, new_tag: [u8]) -> TaggedRead {
  codec.prepare_move(edit @page, edit @spare, new_tag)
}

// Checking the answers

pub fn flips_of(total: Size, in_worst_sector: Size, should_rewrite: Bool) -> Flips {
  Flips { total, in_worst_sector, should_rewrite }
}

pub fn lost_sectors(whole: Outcome) -> List<Size> {
  if whole is :unrecoverable(sectors) { sectors } else { [] }
}

pub fn tag_in(alone: TagOutcome) -> Tag {
  match alone {
    :clean(bytes) | :corrected(bytes, _) => :written(bytes)
    :blank(_) => :blank
    :unrecoverable => :lost
  }
}

// Tries both of the calls that read a whole page.
pub fn expect_read(codec: Codec, as_read: Stored, whole: Outcome, tag: Tag, as_left: Stored) {
  var flash = copy as_read, again = copy as_read
  expect flash.repair_with_tag(codec) == TaggedRead { outcome: whole, tag }
  expect again.repair(codec) == whole
  expect flash == as_left and again == as_left
}

// Every kind of read finds this tag and this outcome, and nothing to repair.
pub fn expect_no_flips(codec: Codec, flash: Stored, whole: Outcome, tag: [u8]) {
  expect_read(codec, flash, whole, :written(tag), flash)
  expect flash.tag_alone(codec) == (:clean(tag), flash.spare)
}

// Damages a copy of a page by `counts`. Every kind of read has to undo and count just those flips.
pub fn expect_repaired(codec: Codec, original: Stored, counts: [Int], edit rng: random.Rng) {
  var flash = copy original
  flash.damage(codec, counts, edit rng)
  worst = counts.max() else 0
  flips = Flips {
    total: counts.sum(),
    in_worst_sector: worst,
    should_rewrite: F64(worst) >= 0.75 * F64(codec.strength),
  }

  is_erased = (original.page + original.tag_bytes(codec.geometry)).all(byte => byte == 0xff)
  expected: Outcome = if is_erased {
    :erased(flips)
  } else if worst == 0 {
    :clean
  } else {
    :corrected(flips)
  }

  if codec.geometry.tag_size > 0 {
    var again = copy flash
    bytes = original.tag_bytes(codec.geometry)
    tag: Tag = if bytes.all(byte => byte == 0xff) { :blank } else { :written(bytes) }
    expect again.repair_with_tag(codec) == TaggedRead { outcome: expected, tag }
    expect again == original

    in_tag = counts.get(sectors_in(codec)) else 0
    tag_flips = flips_of(in_tag, in_tag, F64(in_tag) >= 0.75 * F64(codec.strength))
    alone: TagOutcome = if tag is :blank {
      :blank(tag_flips)
    } else if in_tag == 0 {
      :clean(bytes)
    } else {
      :corrected(bytes, tag_flips)
    }

    expect flash.tag_alone(codec).0 == alone
  }

  expect flash.repair(codec) == expected
  expect flash == original
}

// The bytes where a tag is stored, whatever state they're in.
fn Stored.tag_bytes(self, geometry: Geometry) -> List<u8> {
  offsets = List.filled_by(@spare.size, i => i).filter(i => not geometry.reserved.has(i))
  offsets[..geometry.tag_size].map(offset => @spare[offset])
}
