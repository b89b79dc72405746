// Spare areas of zeros, and the left-over bits that tell a dead one from a written one.
import codec as encoding
import random
import ../bch/plain
import ../flashbch { Arithmetic, Codec, Geometry, Outcome, TaggedRead }
import ./chips { chip, draw_tagged_geometry, each_codec, free_bits, left_over_bits, sectors_in }
import ./pages {
  Contents, Stored, counting, draw_tag, expect_no_flips, expect_read, lost_sectors, ones, tag_in,
  zeros,
}

// Its tag of zeros has check bits of zeros, so only the 53 left-over bits show that it was written.
fn zero_tag_chip() -> Geometry { chip(2048, 512, 64, [0, 1, 2, 3], tag_size: 3) }

// Most of these have so few bytes that zeros are often a codeword or near one, and the left-over
// bits are often about as many as the strength.
fn draw_codec_for_zeros(edit rng: random.Rng) -> Codec {
  arithmetic = Arithmetic.all[rng.below(2)]
  if rng.chance(0.3) {
    return Codec.new(draw_tagged_geometry(:mixed, edit rng), arithmetic)
  }

  (sector_count, sector_size) = (rng.between(1, 3), rng.between(1, 8))
  reserved_count = rng.below(3)
  tag_size = rng.between(1, sector_size)
  spare_size = reserved_count + tag_size + rng.between(sector_count + 1, 6 * (sector_count + 1))
  reserved: List<Size> = List.filled_by(reserved_count, _ => Size(rng.below(spare_size)))
  geometry = chip(sector_count * sector_size, sector_size, spare_size, reserved, tag_size)
  Codec.new(geometry, arithmetic)
}

// Compares every call with what it makes of the same bytes, once their left-over bits are ones.
fn expect_only_dead_is_lost(codec: Codec, as_read: Stored, edit rng: random.Rng) {
  (left_over, bits) = (left_over_bits(codec), plain.bits_of(as_read.spare))
  is_dead = left_over.size > codec.strength and free_bits(codec.geometry).all(bit => not bits[bit])

  var intact = copy as_read
  intact.set_spare_bits(left_over, true)
  var as_left = copy intact
  var expected = as_left.repair_with_tag(codec)
  var alone = intact.tag_alone(codec).0
  as_left.set_spare_bits(left_over.filter(bit => not bits[bit]), false)
  if is_dead {
    expected = TaggedRead { outcome: :unrecoverable(lost_sectors(expected.outcome)), tag: :lost }
    alone = :unrecoverable
    expect as_read.tag_alone(codec).1 == as_read.spare

    // The sectors are still repaired, but the tag and its check bits are left as zeros.
    (free, tag_bits) = (free_bits(codec.geometry), 8 * codec.geometry.tag_size)
    sectors_end = tag_bits + sectors_in(codec) * codec.check_bits
    as_left.set_spare_bits(free[..tag_bits] + free[sectors_end..], false)
  }

  expect as_read.tag_alone(codec).0 == alone
  expect_read(codec, as_read, expected.outcome, expected.tag, as_left)

  var moved = copy as_read
  new_tag = draw_tag(codec.geometry.tag_size, edit rng)
  _ = intact.prepare_move(codec, new_tag)
  expect moved.prepare_move(codec, new_tag) == expected and moved == intact
}

test "a dead spare area's tag is lost, whatever its reserved bytes are" {
  codec = each_codec(zero_tag_chip())
  expect codec.strength == 7 and left_over_bits(codec).size == 53

  var flash = Stored.filled(codec.geometry, 0)
  flash.spare[..4].fill(each(0, 0xff))
  expect flash.tag_alone(codec) == (:unrecoverable, flash.spare)
  expect_read(codec, flash, :unrecoverable([0, 1, 2, 3]), :lost, flash)
}

test "a dead spare area's tag is lost with strong codes and weak ones" {
  (page_size, sector_size, spare_size, reserved_count, tag_size, strength, left_over) = each(
    (2048, 1024, 64, 8, 8, 10, 41),
    (8192, 1024, 448, 2, 1, 30, 81),
    (512, 512, 16, 2, 8, 2, 8),
  )
  reserved: List<Size> = List.filled_by(reserved_count, offset => offset)
  codec = each_codec(chip(page_size, sector_size, spare_size, reserved, tag_size))
  expect codec.strength == strength and left_over_bits(codec).size == left_over
  expect Stored.filled(codec.geometry, 0).tag_alone(codec) == (:unrecoverable, zeros(spare_size))
}

test "a dead spare area's tag is lost even if no sector is" {
  codec = each_codec(chip(3, 3, 14, tag_size: 3))
  expect codec.strength == 7 and left_over_bits(codec).size == 10

  flash = Stored.filled(codec.geometry, 0)
  expect_read(codec, flash, :unrecoverable([]), :lost, flash)
}

test "a spare area is dead as it was read, even if a sector's repair puts a one in it" {
  codec = each_codec(chip(6, 6, 7, tag_size: 2))
  flash = Stored { page: List.filled(6, u8(0x62)), spare: zeros(7) }
  var as_left = copy flash
  (as_left.page[0], as_left.spare[4]) = (0x72, 0x01)
  expect_read(codec, flash, :unrecoverable([]), :lost, as_left)
}

test "zeros are dead with one more left-over bit than the strength" {
  codec = each_codec(chip(6, 6, 7, tag_size: 2))
  expect codec.strength == 3 and left_over_bits(codec).size == 4

  var flash = Stored.filled(codec.geometry, 0)
  expect flash.tag_alone(codec) == (:unrecoverable, zeros(7))
  expect flash.repair_with_tag(codec).tag == :lost
}

test "zeros aren't dead with only as many left-over bits as the strength" {
  codec = each_codec(chip(4, 2, 8, tag_size: 2))
  expect codec.strength == 3 and left_over_bits(codec).size == 3

  flash = Stored.filled(codec.geometry, 0)
  expect flash.tag_alone(codec) == (:clean(zeros(2)), flash.spare)
  expect_read(codec, flash, :clean, :written(zeros(2)), flash)
}

test "a spare area with a single stray one isn't dead" {
  codec = each_codec(zero_tag_chip())
  var flash = Stored.filled(codec.geometry, 0)
  flash.spare[63] = 0x80
  expect flash.tag_alone(codec) == (:clean(zeros(3)), flash.spare)
}

test "a tag of zeros is read back, even with every left-over bit cleared" {
  codec = each_codec(zero_tag_chip())
  var flash = Stored.written(codec, counting(2048), zeros(3))
  expect encoding.hex(flash.spare)
    == "ffffffff000000662182c87538e5a6c65a8f6e5b9859ab89a40f58a946fa20c1"
      + "488489e396f5f1fc431735dc51705f37fc1bc1c60e00000000f8ffffffffffff"

  if each(false, true) { flash.spare[57..].fill(0) }
  expect_read(codec, flash, :clean, :written(zeros(3)), flash)
  expect flash.tag_alone(codec) == (:clean(zeros(3)), flash.spare)
}

test "a move loses a dead spare area's tag, and gives it the new one" {
  codec = each_codec(zero_tag_chip())
  var flash = Stored.filled(codec.geometry, 0)
  lost: Outcome = :unrecoverable([0, 1, 2, 3])
  expect flash.prepare_move(codec, zeros(3)) == TaggedRead { outcome: lost, tag: :lost }
  expect flash.page == zeros(2048) and flash.spare == zeros(57) + [0xf8] + ones(6)
  expect_no_flips(codec, flash, lost, zeros(3))
}

test "left-over bits only affect a read or a move by losing a dead spare area's tag" (seed: Int) {
  var rng = random.new(seed)
  codec = draw_codec_for_zeros(edit rng)
  free = free_bits(codec.geometry)
  for contents in Contents.all {
    var flash = Stored.draw(codec, contents, edit rng)
    flash.set_spare_bits(left_over_bits(codec), false)
    expect_only_dead_is_lost(codec, flash, edit rng)

    flash.set_spare_bits(free, false)
    expect_only_dead_is_lost(codec, flash, edit rng)

    flash.set_spare_bits([free[rng.below(free.size)]], true)
    expect_only_dead_is_lost(codec, flash, edit rng)
  }
}

// Zeros are what comes nearest to a dead spare area, and each flip takes it nearer.
test "a tag that's written or moved survives the loss of as many ones as the strength" (seed: Int) {
  var rng = random.new(seed)
  codec = draw_codec_for_zeros(edit rng)
  tag = zeros(codec.geometry.tag_size)
  var written = Stored.filled(codec.geometry, 0), moved = Stored.filled(codec.geometry, 0)
  codec.encode_with_tag(written.page, tag, edit written.spare)
  _ = moved.prepare_move(codec, tag)

  for original in [written, moved] {
    bits = plain.bits_of(original.spare)
    expect left_over_bits(codec).all(bit => bits[bit])

    var flash = copy original, set_bits = free_bits(codec.geometry).filter(bit => bits[bit])
    rng.shuffle(edit set_bits)
    flash.set_spare_bits(set_bits.first_items(codec.strength), false)
    expect tag_in(flash.tag_alone(codec).0) == :written(tag)
    expect flash.repair_with_tag(codec).tag == :written(tag)
  }
}
