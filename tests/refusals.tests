// Which geometries and calls are refused, for what reason, and that a refusal changes nothing.
import ../flashbch { BadGeometry, BlankTag, Codec, NoTag, WrongSize }
import ./chips { chip, each_codec, usual_chip, usual_tagged_codec }
import ./pages { Stored, counting, next_tag, ones, usual_tag }

test "a geometry that can't work is refused, with the reason" {
  expect Codec.new(chip(0, 512, 16)) fails :uneven_sectors
  expect Codec.new(chip(512, 0, 16)) fails :uneven_sectors
  expect Codec.new(chip(1000, 512, 16)) fails :uneven_sectors
  expect Codec.new(chip(512, 1024, 16)) fails :uneven_sectors
  expect Codec.new(chip(512, 512, 16, [0, 16])) fails :reserved_outside_spare(16)
  expect Codec.new(chip(512, 512, 0)) fails :no_room
  expect Codec.new(chip(512, 512, 2, [1])) fails :no_room
  expect Codec.new(chip(1 << 56, 1, 16)) fails :no_room
  expect Codec.new(chip(131_069, 131_069, 3)) fails :sector_too_large
  expect Codec.new(chip(1 << 56, 1 << 56, 1 << 56)) fails :sector_too_large
}

test "a tag can be as large as a sector, if it leaves room to correct a flip" {
  expect Codec.new(chip(16, 16, 64, tag_size: 16)).strength == 22
  expect Codec.new(chip(16, 16, 64, tag_size: 17)) fails :tag_too_large
  expect Codec.new(usual_chip(tag_size: each(55, 62, 63, 512))) fails :no_room
  expect Codec.new(usual_chip(tag_size: each(513, 1 << 56))) fails :tag_too_large
  expect Codec.new(chip(1 << 56, 1, 64, [0, 1], tag_size: 1)) fails :no_room
  expect Codec.new(chip(1 << 56, 1 << 56, 1 << 56, [0, 1], tag_size: 1)) fails :sector_too_large
}

test "a geometry with several faults gets the first reason" {
  (geometry, expected) = each(
    (chip(1000, 512, 16, [20, 16], tag_size: 513), "a page has to be one or more whole sectors"),
    (chip(1024, 512, 16, [20, 16], tag_size: 513), "reserved byte 20 is outside the spare area"),
    (chip(131_072, 131_072, 16, tag_size: 131_073), "a tag can't be larger than a sector"),
    (
      chip(131_072, 131_072, 16, tag_size: 16),
      "a sector and its share of the free spare bytes have to be under 128 KiB",
    ),
    (
      chip(1024, 512, 16, tag_size: 16),
      "the free spare bytes are too few to correct even one flip in each sector",
    ),
  )
  var message = ""
  _ = each_codec(geometry) catch reason { message = "{reason}" }
  expect message == expected
}

test "a buffer of the wrong size isn't encoded" {
  codec = Codec.new(chip(4, 4, 2))
  var spare: List<u8> = [7, 7], long_spare: List<u8> = [7, 7, 7]
  expect codec.encode("abc", edit spare) fails WrongSize { buffer: :page, expected: 4, actual: 3 }
  expect codec.encode("abcd", edit long_spare) fails WrongSize { buffer: :spare, actual: 3, .. }
  expect spare == [7, 7] and long_spare == [7, 7, 7]
}

test "a tag that's missing, the wrong size or blank isn't written" {
  codec = usual_tagged_codec()
  page = List.filled(2048, u8(1))
  var spare = List.filled(64, u8(7))
  expect codec.encode(page, edit spare) fails WrongSize { buffer: :tag, expected: 8, actual: 0 }
  for size in [0, 7, 9] {
    expect codec.encode_with_tag(page, List.filled(size, u8(1)), edit spare) fails WrongSize {
      buffer: :tag,
      expected: 8,
      ..,
    }
  }

  expect codec.encode_with_tag(page, ones(8), edit spare) fails BlankTag {}
  expect codec.encode_with_tag("abc", "12345678", edit spare) fails WrongSize { buffer: :page, .. }
  expect spare == List.filled(64, u8(7))
}

test "a geometry without a tag takes only an empty one" {
  codec = Codec.new(chip(4, 4, 2))
  var spare: List<u8> = [7, 7], expected: List<u8> = [7, 7]
  expect codec.encode_with_tag("abcd", "x", edit spare) fails WrongSize { buffer: :tag, .. }
  codec.encode_with_tag("abcd", [], edit spare)
  codec.encode("abcd", edit expected)
  expect spare == expected
}

test "a buffer of the wrong size isn't repaired" {
  codec = Codec.new(chip(4, 4, 2))
  var long_page = Stored { page: [1, 2, 3, 4, 5], spare: [6, 7] }
  expect long_page.repair(codec) fails WrongSize { buffer: :page, expected: 4, actual: 5 }
  var short_spare = Stored { page: [1, 2, 3, 4], spare: [6] }
  expect short_spare.repair(codec) fails WrongSize { buffer: :spare, expected: 2, actual: 1 }
}

test "a read for the tag is refused for the wrong size, or if the geometry has none" {
  codec = usual_tagged_codec()
  var flash = Stored.written(codec, counting(2048), usual_tag)
  untagged = Codec.new(usual_chip())
  expect flash.repair_with_tag(untagged) fails NoTag {}
  expect flash.tag_alone(untagged) fails NoTag {}

  flash.spare.truncate(63)
  expect flash.repair_with_tag(codec) fails WrongSize { buffer: :spare, actual: 63, .. }
  expect flash.tag_alone(codec) fails WrongSize { buffer: :spare, actual: 63, .. }
}

test "having no tag comes before a wrong size" {
  codec = each_codec(usual_chip())
  var flash = Stored { page: counting(2047), spare: ones(63) }
  expect flash.repair_with_tag(codec) fails NoTag {}
  expect flash.tag_alone(codec) fails NoTag {}
}

test "a move that's refused gives the first reason, and leaves even a flipped bit" {
  codec = usual_tagged_codec()
  var as_read = Stored.written(codec, counting(2048), usual_tag)
  as_read.page[0] ^= 1
  var flash = copy as_read
  blank = ones(8)

  for short in [next_tag[..7], blank[..7]] {
    expect flash.prepare_move(codec, short) fails WrongSize { buffer: :tag, expected: 8, actual: 7 }
  }

  expect flash.prepare_move(codec, next_tag + [0]) fails WrongSize { buffer: :tag, actual: 9, .. }
  expect flash.prepare_move(codec, blank) fails BlankTag {}
  expect flash == as_read

  untagged = Codec.new(usual_chip())
  for tag in [next_tag[..], next_tag[..7], blank[..], blank[..0]] {
    expect flash.prepare_move(untagged, tag) fails NoTag {}
    expect untagged.prepare_move(edit flash.page[1..], edit flash.spare[1..], tag) fails NoTag {}
    expect codec.prepare_move(
      edit flash.page[..2047],
      edit flash.spare[..63],
      tag,
    ) fails WrongSize { buffer: :page, expected: 2048, actual: 2047 }
    expect codec.prepare_move(edit flash.page, edit flash.spare[..63], tag) fails WrongSize {
      buffer: :spare,
      expected: 64,
      actual: 63,
    }

    expect flash == as_read
  }
}

test "a failure's message says what was wrong" {
  expect "{BadGeometry.reserved_outside_spare(16)}" == "reserved byte 16 is outside the spare area"
  wrong_size = WrongSize { buffer: :spare, expected: 64, actual: 16 }
  expect "{wrong_size}" == "the spare buffer has 16 bytes, but needs 64"
  expect "{BadGeometry.tag_too_large}" == "a tag can't be larger than a sector"
  expect "{NoTag {}}" == "this geometry has no tag to read"
  expect "{BlankTag {}}" == "a tag can't be all 0xFF, since that's how an erased one reads"
}
