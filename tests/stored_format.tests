// The bytes that a write stores, against textbook arithmetic and against fixed samples.
import codec as encoding
import random
import ../bch/plain
import ../bch/shape { strongest }
import ../flashbch { Codec }
import ./chips { chip, draw_geometry, draw_tagged_geometry, each_codec, free_bits, sectors_in }
import ./pages { Stored, counting, draw_tag, expect_read, flips_of, ones, zeros }

fn plain_check_bits(bytes: [u8], strength: Size) -> List<Bool> {
  field = plain.smallest_field(8 * bytes.size, strength) else panic("no field has that code")
  plain.remainder(plain.generator(field.degree, strength), bytes).map(bit => not bit)
}

fn spare_for(sector_size: Size, spare_size: Size) -> Text {
  var spare = zeros(spare_size)
  codec = Codec.new(chip(sector_size, sector_size, spare_size))
  codec.encode(counting(sector_size), edit spare)
  encoding.hex(spare)
}

test "the spare area is laid out as documented" (seed: Int) {
  var rng = random.new(seed)
  geometry = draw_geometry(:small, edit rng)
  codec = Codec.new(geometry)
  page = rng.bytes(geometry.page_size)
  var spare = rng.bytes(geometry.spare_size)

  degree = strongest(8 * geometry.sector_size, codec.check_bits).degree
  generator = plain.generator(degree, codec.strength)
  var remainders = List<Bool>(), expected = plain.bits_of(spare)
  for sector in page.chunks(geometry.sector_size) {
    remainders.append(plain.remainder(generator, sector))
  }

  for i, bit in free_bits(geometry) { expected[bit] = i >= remainders.size or not remainders[i] }
  codec.encode(page, edit spare)
  expect plain.bits_of(spare) == expected
}

test "a tag and the strongest check bits that fit are laid out as documented" (seed: Int) {
  var rng = random.new(seed)
  geometry = draw_tagged_geometry(:small, edit rng)
  codec = Codec.new(geometry)
  (page, tag) = (rng.bytes(geometry.page_size), draw_tag(geometry.tag_size, edit rng))
  var spare = rng.bytes(geometry.spare_size)

  (sector_bits, tag_bits) = (8 * geometry.sector_size, 8 * tag.size)
  room = free_bits(geometry).size - tag_bits
  strength = plain.greatest_strength_with_tag(sectors_in(codec), sector_bits, tag_bits, room)
  expect codec.strength == strength

  var bits = plain.bits_of(tag), expected = plain.bits_of(spare)
  for sector in page.chunks(geometry.sector_size) {
    bits.append(plain_check_bits(sector, strength))
  }

  bits.append(plain_check_bits(tag, strength))
  for i, bit in free_bits(geometry) { expected[bit] = i >= bits.size or bits[i] }
  codec.encode_with_tag(page, tag, edit spare)
  expect plain.bits_of(spare) == expected
}

// Pages outlive the code that wrote them. A separate program worked these bytes out.
test "the stored format stays the same" {
  codec = Codec.new(chip(512, 512, 16, [5]))
  var spare = zeros(16)
  codec.encode(counting(512), edit spare)
  expect encoding.hex(spare) == "150b1b322000cdcca587b1b7455ea5e7"
}

// The same for each field in turn, from GF(2^4) to GF(2^20). Only this would notice a change to a
// field's polynomial, since the textbook versions share those.
test spare_for {
  1, 1      => "fd"
  2, 2      => "90d6"
  4, 4      => "452db1f9"
  8, 6      => "3dc3279610fd"
  16, 6     => "37f88c69819b"
  32, 6     => "684d711b0cf4"
  64, 6     => "a41b0f9b26ff"
  128, 6    => "b0c66d18a2fa"
  256, 6    => "00e7efdfa7ac"
  512, 6    => "6ec2ba85b3ff"
  1024, 6   => "4268debf7fff"
  2048, 6   => "f932e9c082e8"
  4096, 6   => "37d343c8d1a6"
  8192, 6   => "39029053fdff"
  16_384, 6 => "a5988effffff"
  32_768, 6 => "dad87243fdff"
  65_536, 6 => "3d92c1250bff"
}

test "the stored format of a tag stays the same" {
  codec = each_codec(chip(512, 512, 16, [5], tag_size: 6))
  var flash = Stored { page: counting(512), spare: zeros(16) }
  codec.encode_with_tag(flash.page, [1, 2, 3, 4, 5, 6], edit flash.spare)
  expect codec.strength == 3
  expect encoding.hex(flash.spare) == "010203040500066ec2ba85337c4bf0ff"
  expect_read(codec, flash, :clean, :written([1, 2, 3, 4, 5, 6]), flash)
  expect flash.tag_alone(codec) == (:clean([1, 2, 3, 4, 5, 6]), flash.spare)
}

test "a tag is stored and repaired around the reserved bytes that are inside it" {
  codec = each_codec(chip(512, 512, 16, [3, 1, 3], tag_size: 4))
  tag: List<u8> = [0xd2, 0x04, 0x00, 0x00]
  var flash = Stored { page: counting(512), spare: ones(16) }
  (flash.spare[1], flash.spare[3]) = (0xa5, 0x5a)
  flash.encode(codec, tag)
  expect encoding.hex(flash.spare) == "d2a5045a000018f9903386bbd65ceaf7"

  for offset in [0, 1, 5] { flash.spare[offset] ^= 1 }
  (alone, spare) = flash.tag_alone(codec)
  expect alone == :corrected(tag, flips_of(2, 2, false))
  expect encoding.hex(spare) == "d2a4045a000018f9903386bbd65ceaf7"
}
