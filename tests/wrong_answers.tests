// Wrong answers that no read can tell from right ones, which the README warns of.
import ../flashbch { TaggedRead }
import ./chips { chip, each_codec, free_bits, left_over_bits, usual_tagged_codec }
import ./pages { Stored, counting, expect_no_flips, expect_read, flips_of, usual_tag }

test "a move with a weak code can make a wrong repair permanent" {
  codec = each_codec(chip(512, 512, 16, [0, 1], tag_size: 8))
  original = Stored.written(codec, counting(512), usual_tag)
  var flash = copy original
  flash.page[0] ^= 0b10_0101

  found = flash.prepare_move(codec, usual_tag)
  expect found == TaggedRead { outcome: :corrected(flips_of(2, 2, true)), tag: :written(usual_tag) }
  wrong = List.filled_by(512, at => at).filter(at => flash.page[at] != original.page[at])
  expect wrong == [0, 282, 359]
  expect_no_flips(codec, flash, :clean, usual_tag)
}

test "a weak tag with one flip too many can pass for another" {
  codec = each_codec(chip(512, 512, 16, [0, 1], tag_size: 4))
  var flash = Stored.written(codec, counting(512), [0xd2, 0x04, 0x00, 0x00])
  flash.spare[2] ^= 0b101_0111
  expect flash.tag_alone(codec).0 == :corrected([0x85, 0x04, 0x02, 0x40], flips_of(4, 4, true))
}

test "zeros can pass for a strong code's tag, if too few bits are left over" {
  codec = each_codec(chip(4096, 1024, 224, [0, 1], tag_size: 1))
  expect codec.strength == 29 and left_over_bits(codec).size == 25
  expect Stored.filled(codec.geometry, 0).tag_alone(codec).0 == :clean([0])
}

test "a page whose write never reached a sector reads as clean, with its tag" {
  codec = usual_tagged_codec()
  expect codec.check_bits == 91

  var flash = Stored.written(codec, counting(2048), usual_tag)
  flash.page[512..1024].fill(0xff)
  flash.set_spare_bits(free_bits(codec.geometry)[64 + 91..][..91], true)
  expect_read(codec, flash, :clean, :written(usual_tag), flash)
}
