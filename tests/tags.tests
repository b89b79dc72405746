// Reads of pages that have a tag, whole or for the tag alone.
import random
import ../flashbch { Codec, Outcome, TagOutcome }
import ./chips { chip, draw_tagged_geometry, sectors_in, usual_tagged_codec }
import ./pages {
  Contents, Stored, counting, expect_read, expect_repaired, flips_of, ones, tag_in, usual_tag,
}

test "flips within the strength are undone and counted, in the tag too" (seed: Int) {
  var rng = random.new(seed)
  codec = Codec.new(draw_tagged_geometry(:mixed, edit rng))
  count = sectors_in(codec) + 1
  for contents in Contents.all {
    original = Stored.draw(codec, contents, edit rng)
    mixed = List.filled_by(count, _ => rng.below(codec.strength + 1))
    expect_repaired(codec, original, mixed, edit rng)
    expect_repaired(codec, original, List.filled(count - 1, 0) + [mixed[0]], edit rng)
    expect_repaired(codec, original, List.filled(count, 0), edit rng)
    expect_repaired(codec, original, List.filled(count, Int(codec.strength)), edit rng)
  }
}

test "real chips' tags are repaired at every count of flips" {
  (page_size, sector_size, spare_size, tag_size) =
    each((2048, 512, 64, 3), (2048, 512, 64, 54), (4096, 512, 224, 16), (16_384, 1024, 1872, 32))
  codec = Codec.new(chip(page_size, sector_size, spare_size, [0, 1], tag_size))
  var rng = random.new(tag_size)
  for contents in [Contents.noise, :never_written] {
    original = Stored.draw(codec, contents, edit rng)
    for count in 0..=codec.strength {
      counts = List.filled(sectors_in(codec) - 1, 0) + [codec.strength - count, count]
      expect_repaired(codec, original, counts, edit rng)
    }
  }
}

// The tag's own bytes don't count toward the limit on a sector and its share of the spare area.
test "the largest tag is repaired, in the largest field" {
  size = 131_031
  codec = Codec.new(chip(size, size, size + 40, tag_size: size))
  expect codec.strength == 8 and codec.tag_check_bits == 160

  var rng = random.new(1)
  tag = rng.bytes(size)
  original = Stored.written(codec, rng.bytes(size), tag)
  var flash = copy original
  for at in [0, 1, size / 2, size - 1, size + 20, size + 21, size + 38, size + 39] {
    flash.spare[at] ^= 0x80
  }

  flips = flips_of(8, 8, true)
  expect flash.tag_alone(codec) == (:corrected(tag, flips), original.spare)
  expect_read(codec, flash, :corrected(flips), :written(tag), original)
}

test "a tag's flips count toward the advice, even in a byte that it shares with a sector" {
  (shared_flips, in_tag, should_rewrite) = each((0b11_1000, 6, true), (0b01_1000, 5, false))
  codec = usual_tagged_codec()
  original = Stored.written(codec, counting(2048), usual_tag)
  var flash = copy original
  flash.spare[2] ^= 0b1111
  flash.spare[55] ^= u8(shared_flips)
  flash.page[600] ^= 0b11

  whole: Outcome = :corrected(flips_of(in_tag + 3, in_tag, should_rewrite))
  expect_read(codec, flash, whole, :written(usual_tag), original)

  var as_left = copy original.spare
  as_left[55] ^= 0b1000  // This bit is sector 3's.
  alone: TagOutcome = :corrected(usual_tag, flips_of(in_tag, in_tag, should_rewrite))
  expect flash.tag_alone(codec) == (alone, as_left)
}

test "an erased page has a blank tag, despite stray bits" {
  codec = usual_tagged_codec()
  erased = Stored.filled(codec.geometry, 0xff)
  var flash = copy erased
  (flash.page[0], flash.spare[2]) = (0xfe, 0x80)
  expect_read(codec, flash, :erased(flips_of(8, 7, true)), :blank, erased)
  expect flash.tag_alone(codec) == (:blank(flips_of(7, 7, true)), erased.spare)
}

test "an erased page loses a sector that has too many stray bits, and its tag is still blank" {
  codec = usual_tagged_codec()
  var as_left = Stored.filled(codec.geometry, 0xff)
  as_left.page[512] = 0
  var flash = copy as_left
  (flash.page[0], flash.spare[2]) = (0x80, 0xfe)
  expect_read(codec, flash, :unrecoverable([1]), :blank, as_left)
}

test "a page of 0xFF with a tag isn't erased, even if a flip makes the tag look blank" {
  codec = usual_tagged_codec()
  tag: List<u8> = [0xfe, 0xff, 0xff, 0xff, 0xff, 0xff, 0xff, 0xff]
  original = Stored.written(codec, ones(2048), tag)
  expect_read(codec, original, :clean, :written(tag), original)
  expect original.tag_alone(codec) == (:clean(tag), original.spare)

  var flash = copy original
  flash.spare[2] = 0xff
  expect_read(codec, flash, :corrected(flips_of(1, 1, false)), :written(tag), original)
  expect flash.tag_alone(codec) == (:corrected(tag, flips_of(1, 1, false)), original.spare)
}

test "good data under a blank tag is clean or corrected" {
  codec = usual_tagged_codec()
  var original = Stored.written(codec, counting(2048), usual_tag)
  original.spare[2..10].fill(0xff)
  original.spare[55] |= 0xf0
  original.spare[56..].fill(0xff)
  expect_read(codec, original, :clean, :blank, original)

  var flash = copy original
  flash.spare[3] ^= 1
  expect_read(codec, flash, :corrected(flips_of(1, 1, false)), :blank, original)
}

test "a lost tag is left as it was read, and the sectors are still repaired" {
  codec = usual_tagged_codec()
  var as_left = Stored.written(codec, counting(2048), usual_tag), lost = List<Size>()
  as_left.spare[2] ^= 0xff
  if each(false, true) {
    as_left.page[1024] ^= 0xff
    lost.push(2)
  }

  var flash = copy as_left
  flash.page[0] ^= 1
  expect_read(codec, flash, :unrecoverable(lost), :lost, as_left)
  expect flash.tag_alone(codec) == (:unrecoverable, flash.spare)
}

test "a page with a lost sector still gives its tag" {
  codec = usual_tagged_codec()
  var as_left = Stored.written(codec, counting(2048), usual_tag)
  as_left.page[1024] ^= 0xff
  var flash = copy as_left
  flash.spare[9] ^= 1
  expect_read(codec, flash, :unrecoverable([2]), :written(usual_tag), as_left)
  expect flash.tag_alone(codec) == (:corrected(usual_tag, flips_of(1, 1, false)), as_left.spare)
}

// The tag's own damage goes past the strength too, where a weak code often takes it for another.
test "however damaged the sectors are, both reads make the same of the tag" (seed: Int) {
  var rng = random.new(seed)
  geometry = draw_tagged_geometry(:mixed, edit rng)
  (codec, portable) = (Codec.new(geometry), Codec.new(geometry, :portable))
  count = sectors_in(codec)
  for contents in Contents.all {
    var flash = Stored.draw(codec, contents, edit rng)
    flash.damage(codec, List.filled(count, 0) + [rng.below(codec.strength + 4)], edit rng)
    (alone, repaired_spare) = flash.tag_alone(codec)

    // The same damage to the sectors is still there once the tag alone has been repaired.
    var as_left = Stored { page: flash.page, spare: repaired_spare }
    counts = List.filled_by(count, _ => rng.below(codec.check_bits))
    var same_rng = copy rng
    flash.damage(codec, counts, edit rng)
    as_left.damage(codec, counts, edit same_rng)
    expect flash.tag_alone(codec) == (alone, as_left.spare)

    var again = copy flash
    whole = flash.repair_with_tag(codec)
    expect whole.tag == tag_in(alone)
    expect again.repair_with_tag(portable) == whole and again == flash
  }
}
