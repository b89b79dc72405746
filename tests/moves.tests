// Readying a page to be written to another block, with a new tag.
import codec as encoding
import random
import ../bch/plain
import ../flashbch { Arithmetic, Codec, Outcome, Tag, TaggedRead }
import ./chips { chip, draw_tagged_geometry, each_codec, free_bits, sectors_in, usual_tagged_codec }
import ./pages {
  Contents, Stored, counting, draw_tag, expect_no_flips, expect_read, flip_bit, flips_of,
  lost_sectors, next_tag, usual_tag,
}

// A move as a driver would make it, by a read and a write. Lost sectors get their check bits back.
fn Stored.read_and_write(edit self, codec: Codec, new_tag: [u8]) -> TaggedRead {
  as_read = plain.bits_of(@spare)
  found = @repair_with_tag(codec)
  codec.encode_with_tag(@page, new_tag, edit @spare)

  written = plain.bits_of(@spare)
  stream_bits = free_bits(codec.geometry)[8 * new_tag.size..]
  for sector in lost_sectors(found.outcome) {
    for bit in stream_bits[sector * codec.check_bits..][..codec.check_bits] {
      if written[bit] != as_read[bit] { flip_bit(edit @spare, bit) }
    }
  }

  found
}

test "a move gives the old tag, and stores the new one" {
  codec = each_codec(chip(512, 512, 16, [5], tag_size: 6))
  page = counting(512)
  spare = encoding.from_hex("010203040500066ec2ba85337c4bf0ff") else panic("that isn't hex")
  var flash = Stored { page, spare }
  found = flash.prepare_move(codec, [0x0a, 0x0b, 0x0c, 0x0d, 0x0e, 0x0f])
  expect found == TaggedRead { outcome: :clean, tag: :written([1, 2, 3, 4, 5, 6]) }
  expect flash.page == page
  expect encoding.hex(flash.spare) == "0a0b0c0d0e000f6ec2ba85b35f6cf4ff"
}

test "a move undoes flips, sets the bits that are left over, and keeps the reserved bytes" {
  codec = usual_tagged_codec()
  original = Stored.written(codec, counting(2048), usual_tag)
  var flash = copy original
  flash.page[600] ^= 0b11
  flash.spare[55] ^= 0b11_1000
  flash.spare[63] ^= 1
  flash.spare[1] = 0x5a

  found = flash.prepare_move(codec, next_tag)
  expect found
    == TaggedRead { outcome: :corrected(flips_of(5, 2, false)), tag: :written(usual_tag) }
  expect flash.page == original.page and flash.spare[1] == 0x5a and flash.spare[63] == 0xff
  expect_no_flips(codec, flash, :clean, next_tag)
}

test "a move can keep the same tag" {
  codec = usual_tagged_codec()
  original = Stored.written(codec, counting(2048), usual_tag)
  var flash = copy original
  flash.page[0] ^= 0b11_1111

  found = flash.prepare_move(codec, usual_tag)
  expect found == TaggedRead { outcome: :corrected(flips_of(6, 6, true)), tag: :written(usual_tag) }
  expect flash == original
}

test "a move replaces a lost tag" {
  codec = usual_tagged_codec()
  original = Stored.written(codec, counting(2048), usual_tag)
  var flash = copy original
  flash.spare[2] ^= 0xff
  flash.page[0] ^= 1

  expect flash.prepare_move(codec, next_tag)
    == TaggedRead { outcome: :unrecoverable([]), tag: :lost }
  expect flash.page == original.page
  expect_no_flips(codec, flash, :clean, next_tag)
}

test "a move makes an erased page a page of 0xFF with a tag" {
  codec = usual_tagged_codec()
  erased = Stored.filled(codec.geometry, 0xff)
  var flash = copy erased
  flash.page[0] = 0xfe

  found = flash.prepare_move(codec, next_tag)
  expect found == TaggedRead { outcome: :erased(flips_of(1, 1, false)), tag: :blank }
  expect flash.page == erased.page
  expect_no_flips(codec, flash, :clean, next_tag)
}

test "a lost sector is still lost after a move, and the page has its new tag" {
  codec = usual_tagged_codec()
  var flash = Stored.written(codec, counting(2048), usual_tag)
  var expected = Stored.written(codec, flash.page, next_tag)

  // Sector 3's last check bits share spare byte 55 with the tag's.
  flash.page[1536] ^= 0xff
  expected.page[1536] ^= 0xff
  flash.spare[55] ^= 0b1000
  expected.spare[55] ^= 0b1000

  // These are in sector 0, in its check bits, and in the bits that are left over.
  flash.page[0] ^= 1
  flash.spare[10] ^= 1
  flash.spare[63] ^= 1

  (tag_flips, tag): (u8, Tag) = each((1, :written(usual_tag)), (0xff, :lost))
  flash.spare[2] ^= tag_flips
  expect flash.prepare_move(codec, next_tag) == TaggedRead { outcome: :unrecoverable([3]), tag }
  expect flash == expected
  expect_no_flips(codec, flash, :unrecoverable([3]), next_tag)
}

test "a lost sector can come back after two moves" {
  codec = usual_tagged_codec()
  last_tag: List<u8> = [0x21, 0x22, 0x23, 0x24, 0x25, 0x26, 0x27, 0x28]
  var flash = Stored.written(codec, counting(2048), usual_tag)
  flash.page[1024] ^= 0xff

  lost: Outcome = :unrecoverable([2])
  expect flash.prepare_move(codec, next_tag)
    == TaggedRead { outcome: lost, tag: :written(usual_tag) }
  expect flash.prepare_move(codec, last_tag)
    == TaggedRead { outcome: lost, tag: :written(next_tag) }

  flash.page[1024] ^= 1
  as_left = Stored.written(codec, counting(2048), last_tag)
  expect_read(codec, flash, :corrected(flips_of(7, 7, true)), :written(last_tag), as_left)
}

// The damage goes past the strength too, where a weak code often takes a sector for another.
test "whatever is read, a move does what a read and a write would, and hides no loss" (seed: Int) {
  var rng = random.new(seed)
  geometry = draw_tagged_geometry(:mixed, edit rng)
  codec = Codec.new(geometry, Arithmetic.all[rng.below(2)])
  for contents in Contents.all {
    var flash = Stored.draw(codec, contents, edit rng)
    most = [0, Int(codec.strength), codec.strength + 3][rng.below(3)]
    flash.damage(codec, List.filled_by(sectors_in(codec) + 1, _ => rng.below(most + 1)), edit rng)
    if rng.chance(0.2) { flash.spare = rng.bytes(geometry.spare_size) }

    var expected = copy flash
    new_tag = draw_tag(geometry.tag_size, edit rng)
    found = flash.prepare_move(codec, new_tag)
    expect found == expected.read_and_write(codec, new_tag)
    expect flash == expected

    lost = lost_sectors(found.outcome)
    later: Outcome = if lost.is_empty() { :clean } else { :unrecoverable(lost) }
    expect_no_flips(codec, flash, later, new_tag)
  }
}
