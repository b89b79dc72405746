import codec as encoding
import cores
import random
import ./bch/plain
import ./tests/chips {
  chip, draw_geometry, draw_tagged_geometry, each_codec, free_bits, left_over_bits, sectors_in,
  usual_tagged_codec,
}
import ./tests/pages {
  Contents, Stored, counting, draw_tag, expect_no_flips, expect_read, expect_repaired, flip_bit,
  flips_of, lost_sectors, next_tag, ones, tag_in, usual_tag, zeros,
}

test "several threads can use one codec at once" {
  codec = Codec.new(chip(256, 64, 32, [0], tag_size: each(0, 2)))
  simulate(only: [], () => {
    results = cores.map([1, 2, 3], count => {
      var rng = random.new(count)
      original = Stored.draw(codec, :noise, edit rng)
      var flash = copy original
      flash.damage(codec, [0, count], edit rng)
      flash.repair(codec) is :corrected(flips) and flips.total == count and flash == original
    })

    expect results == [true, true, true]
  })
}

test "both kinds of arithmetic give the same answers, even beyond the strength" (seed: Int) {
  var rng = random.new(seed)
  geometry = draw_geometry(:medium, edit rng)
  trace(geometry)
  (fast, portable) = (Codec.new(geometry), Codec.new(geometry, :portable))
  for contents in Contents.all {
    var flash = Stored.draw(portable, contents, edit rng), spare = copy flash.spare
    for offset, edit byte in spare {
      if not geometry.reserved.has(offset) { byte = u8(rng.below(256)) }
    }

    fast.encode(flash.page, edit spare)
    expect spare == flash.spare

    most = rng.choice([0, 1, 5, Int(fast.strength), fast.strength + 3]) else 0
    counts = List.filled_by(geometry.page_size / geometry.sector_size, _ => rng.below(most + 1))
    flash.damage(fast, counts, edit rng)
    var expected = copy flash
    expect flash.repair(fast) == expected.repair(portable)
    expect flash == expected
  }
}

// In the smallest field that the vector code has, guesses often meet a zero, and noise often passes
// for a few flips.
test "both kinds of arithmetic make the same of weak codes' flips and noise" {
  geometry = chip(20 * 50, 50, (20 * 9 * each(1..=7)).ceil_div(8))
  (fast, portable) = (Codec.new(geometry), Codec.new(geometry, :portable))
  expect fast.engine is :vector(_)

  var rng = random.new(fast.strength)
  for _ in 0..40 {
    var flash = Stored.draw(portable, :noise, edit rng)
    flash.damage(fast, List.filled_by(20, _ => rng.below(fast.strength + 3)), edit rng)
    var expected = copy flash
    expect flash.repair(fast) == expected.repair(portable)
    expect flash == expected
  }
}

test "the strongest codes on each side of the vector code's limits are repaired" {
  (size, spare_size, is_vector) =
    each((2048, 476, true), (2048, 477, false), (512, 204, true), (512, 205, false))
  codec = Codec.new(chip(size, size, spare_size))
  expect (codec.engine is :vector(_)) == is_vector

  var rng = random.new(spare_size)
  original = Stored.draw(codec, :noise, edit rng)
  for count in [0, 4, 5, Int(codec.strength)] {
    expect_repaired(codec, original, [count], edit rng)
  }
}

// Otherwise those scripts would try the portable code twice.
test "the codes whose every remainder is tried by a script use the vector code" {
  (size, check_bits, strength) = each(
    (32, 9, 1),
    (62, 9, 1),
    (512, 13, 1),
    (4094, 15, 1),
    (32, 18, 2),
    (61, 18, 2),
    (125, 20, 2),
    (60, 27, 3),
  )
  codec = Codec.new(chip(8 * size, size, check_bits))
  expect codec.engine is :vector(_)
    and codec.check_bits == check_bits
    and codec.strength == strength
}

// Otherwise it would take the slow way, and no answer would show it.
test "one pass settles a page that has no flips" (seed: Int) {
  var rng = random.new(seed)
  codec = Codec.new(draw_geometry(:medium, edit rng))
  :vector(code) = codec.engine else return
  for contents in Contents.all {
    var flash = Stored.draw(codec, contents, edit rng)
    scan =
      codec.layout.edit_free_bytes(edit flash.spare, (edit stream) => code.scan(flash.page, stream))
    expect not scan.has_flips()
  }
}

// The next tests are of moves.

test "a move gives the old tag, and stores the new one" {
  codec = each_codec(chip(512, 512, 16, [5], tag_size: 6))
  page = counting(512)
  spare = encoding.from_hex("010203040500066ec2ba85337c4bf0ff") else panic("that isn't hex")
  var flash = Stored { page, spare }
  found = flash.prepare_move(codec, [0x0a, 0x0b, 0x0c, 0x0d, 0x0e, 0x0f])
  expect found == TaggedRead { outcome: :clean, tag: :written([1, 2, 3, 4, 5, 6]) }
  expect flash.page == page
  expect encoding.hex(flash.spare) == "0a0b0c0d0e000f6ec2ba85b35f6cf4ff"
}

test "a move undoes flips, sets the bits that are left over, and keeps the reserved bytes" {
  codec = usual_tagged_codec()
  original = Stored.written(codec, counting(2048), usual_tag)
  var flash = copy original
  flash.page[600] ^= 0b11
  flash.spare[55] ^= 0b11_1000
  flash.spare[63] ^= 1
  flash.spare[1] = 0x5a

  found = flash.prepare_move(codec, next_tag)
  expect found
    == TaggedRead { outcome: :corrected(flips_of(5, 2, false)), tag: :written(usual_tag) }
  expect flash.page == original.page and flash.spare[1] == 0x5a and flash.spare[63] == 0xff
  expect_no_flips(codec, flash, :clean, next_tag)
}

test "a move can keep the same tag" {
  codec = usual_tagged_codec()
  original = Stored.written(codec, counting(2048), usual_tag)
  var flash = copy original
  flash.page[0] ^= 0b11_1111

  found = flash.prepare_move(codec, usual_tag)
  expect found == TaggedRead { outcome: :corrected(flips_of(6, 6, true)), tag: :written(usual_tag) }
  expect flash == original
}

test "a move replaces a lost tag" {
  codec = usual_tagged_codec()
  original = Stored.written(codec, counting(2048), usual_tag)
  var flash = copy original
  flash.spare[2] ^= 0xff
  flash.page[0] ^= 1

  expect flash.prepare_move(codec, next_tag)
    == TaggedRead { outcome: :unrecoverable([]), tag: :lost }
  expect flash.page == original.page
  expect_no_flips(codec, flash, :clean, next_tag)
}

test "a move makes an erased page a page of 0xFF with a tag" {
  codec = usual_tagged_codec()
  erased = Stored.filled(codec.geometry, 0xff)
  var flash = copy erased
  flash.page[0] = 0xfe

  found = flash.prepare_move(codec, next_tag)
  expect found == TaggedRead { outcome: :erased(flips_of(1, 1, false)), tag: :blank }
  expect flash.page == erased.page
  expect_no_flips(codec, flash, :clean, next_tag)
}

test "a lost sector is still lost after a move, and the page has its new tag" {
  codec = usual_tagged_codec()
  var flash = Stored.written(codec, counting(2048), usual_tag)
  var expected = Stored.written(codec, flash.page, next_tag)

  // Sector 3's last check bits share spare byte 55 with the tag's.
  flash.page[1536] ^= 0xff
  expected.page[1536] ^= 0xff
  flash.spare[55] ^= 0b1000
  expected.spare[55] ^= 0b1000

  // These are in sector 0, in its check bits, and in the bits that are left over.
  flash.page[0] ^= 1
  flash.spare[10] ^= 1
  flash.spare[63] ^= 1

  (tag_flips, tag): (u8, Tag) = each((1, :written(usual_tag)), (0xff, :lost))
  flash.spare[2] ^= tag_flips
  expect flash.prepare_move(codec, next_tag) == TaggedRead { outcome: :unrecoverable([3]), tag }
  expect flash == expected
  expect_no_flips(codec, flash, :unrecoverable([3]), next_tag)
}

// A move as a driver would make it, by a read and a write. Lost sectors get their check bits back.
fn Stored.read_and_write(edit self, codec: Codec, new_tag: [u8]) -> TaggedRead {
  as_read = plain.bits_of(@spare)
  found = @repair_with_tag(codec)
  codec.encode_with_tag(@page, new_tag, edit @spare)

  written = plain.bits_of(@spare)
  stream_bits = free_bits(codec.geometry)[8 * new_tag.size..]
  for sector in lost_sectors(found.outcome) {
    for bit in stream_bits[sector * codec.check_bits..][..codec.check_bits] {
      if written[bit] != as_read[bit] { flip_bit(edit @spare, bit) }
    }
  }

  found
}

// The damage goes past the strength too, where a weak code often takes a sector for another.
test "whatever is read, a move does what a read and a write would, and hides no loss" (seed: Int) {
  var rng = random.new(seed)
  geometry = draw_tagged_geometry(:mixed, edit rng)
  codec = Codec.new(geometry, Arithmetic.all[rng.below(2)])
  for contents in Contents.all {
    var flash = Stored.draw(codec, contents, edit rng)
    most = [0, Int(codec.strength), codec.strength + 3][rng.below(3)]
    flash.damage(codec, List.filled_by(sectors_in(codec) + 1, _ => rng.below(most + 1)), edit rng)
    if rng.chance(0.2) { flash.spare = rng.bytes(geometry.spare_size) }

    var expected = copy flash
    new_tag = draw_tag(geometry.tag_size, edit rng)
    found = flash.prepare_move(codec, new_tag)
    expect found == expected.read_and_write(codec, new_tag)
    expect flash == expected

    lost = lost_sectors(found.outcome)
    later: Outcome = if lost.is_empty() { :clean } else { :unrecoverable(lost) }
    expect_no_flips(codec, flash, later, new_tag)
  }
}

// The next tests are of dead spare areas.

// Its tag of zeros has check bits of zeros, so only the 53 left-over bits show that it was written.
fn zero_tag_chip() -> Geometry { chip(2048, 512, 64, [0, 1, 2, 3], tag_size: 3) }

test "a dead spare area's tag is lost, whatever its reserved bytes are" {
  codec = each_codec(zero_tag_chip())
  expect codec.strength == 7 and left_over_bits(codec).size == 53

  var flash = Stored.filled(codec.geometry, 0)
  flash.spare[..4].fill(each(0, 0xff))
  expect flash.tag_alone(codec) == (:unrecoverable, flash.spare)
  expect_read(codec, flash, :unrecoverable([0, 1, 2, 3]), :lost, flash)
}

test "a dead spare area's tag is lost with strong codes and weak ones" {
  (page_size, sector_size, spare_size, reserved_count, tag_size, strength, left_over) = each(
    (2048, 1024, 64, 8, 8, 10, 41),
    (8192, 1024, 448, 2, 1, 30, 81),
    (512, 512, 16, 2, 8, 2, 8),
  )
  reserved: List<Size> = List.filled_by(reserved_count, offset => offset)
  codec = each_codec(chip(page_size, sector_size, spare_size, reserved, tag_size))
  expect codec.strength == strength and left_over_bits(codec).size == left_over
  expect Stored.filled(codec.geometry, 0).tag_alone(codec) == (:unrecoverable, zeros(spare_size))
}

test "a tag of zeros is read back, even with every left-over bit cleared" {
  codec = each_codec(zero_tag_chip())
  var flash = Stored.written(codec, counting(2048), zeros(3))
  expect encoding.hex(flash.spare)
    == "ffffffff000000662182c87538e5a6c65a8f6e5b9859ab89a40f58a946fa20c1"
      + "488489e396f5f1fc431735dc51705f37fc1bc1c60e00000000f8ffffffffffff"

  if each(false, true) { flash.spare[57..].fill(0) }
  expect_read(codec, flash, :clean, :written(zeros(3)), flash)
  expect flash.tag_alone(codec) == (:clean(zeros(3)), flash.spare)
}

test "a move loses a dead spare area's tag, and gives it the new one" {
  codec = each_codec(zero_tag_chip())
  var flash = Stored.filled(codec.geometry, 0)
  lost: Outcome = :unrecoverable([0, 1, 2, 3])
  expect flash.prepare_move(codec, zeros(3)) == TaggedRead { outcome: lost, tag: :lost }
  expect flash.page == zeros(2048) and flash.spare == zeros(57) + [0xf8] + ones(6)
  expect_no_flips(codec, flash, lost, zeros(3))
}

test "zeros are dead with one more left-over bit than the strength" {
  codec = each_codec(chip(6, 6, 7, tag_size: 2))
  expect codec.strength == 3 and left_over_bits(codec).size == 4

  var flash = Stored.filled(codec.geometry, 0)
  expect flash.tag_alone(codec) == (:unrecoverable, zeros(7))
  expect flash.repair_with_tag(codec).tag == :lost
}

test "zeros aren't dead with only as many left-over bits as the strength" {
  codec = each_codec(chip(4, 2, 8, tag_size: 2))
  expect codec.strength == 3 and left_over_bits(codec).size == 3

  flash = Stored.filled(codec.geometry, 0)
  expect flash.tag_alone(codec) == (:clean(zeros(2)), flash.spare)
  expect_read(codec, flash, :clean, :written(zeros(2)), flash)
}

test "a dead spare area's tag is lost even if no sector is" {
  codec = each_codec(chip(3, 3, 14, tag_size: 3))
  expect codec.strength == 7 and left_over_bits(codec).size == 10

  flash = Stored.filled(codec.geometry, 0)
  expect_read(codec, flash, :unrecoverable([]), :lost, flash)
}

test "a spare area with a single stray one isn't dead" {
  codec = each_codec(zero_tag_chip())
  var flash = Stored.filled(codec.geometry, 0)
  flash.spare[63] = 0x80
  expect flash.tag_alone(codec) == (:clean(zeros(3)), flash.spare)
}

// Most of these have so few bytes that zeros are often a codeword or near one, and the left-over
// bits are often about as many as the strength.
fn draw_codec_for_zeros(edit rng: random.Rng) -> Codec {
  arithmetic = Arithmetic.all[rng.below(2)]
  if rng.chance(0.3) {
    return Codec.new(draw_tagged_geometry(:mixed, edit rng), arithmetic)
  }

  (sector_count, sector_size) = (rng.between(1, 3), rng.between(1, 8))
  reserved_count = rng.below(3)
  tag_size = rng.between(1, sector_size)
  spare_size = reserved_count + tag_size + rng.between(sector_count + 1, 6 * (sector_count + 1))
  reserved: List<Size> = List.filled_by(reserved_count, _ => Size(rng.below(spare_size)))
  geometry = chip(sector_count * sector_size, sector_size, spare_size, reserved, tag_size)
  Codec.new(geometry, arithmetic)
}

// Compares every call with what it makes of the same bytes, once their left-over bits are ones.
fn expect_only_dead_is_lost(codec: Codec, as_read: Stored, edit rng: random.Rng) {
  (left_over, bits) = (left_over_bits(codec), plain.bits_of(as_read.spare))
  is_dead = left_over.size > codec.strength and free_bits(codec.geometry).all(bit => not bits[bit])

  var intact = copy as_read
  intact.set_spare_bits(left_over, true)
  var as_left = copy intact
  var expected = as_left.repair_with_tag(codec)
  var alone = intact.tag_alone(codec).0
  as_left.set_spare_bits(left_over.filter(bit => not bits[bit]), false)
  if is_dead {
    expected = TaggedRead { outcome: :unrecoverable(lost_sectors(expected.outcome)), tag: :lost }
    alone = :unrecoverable
    expect as_read.tag_alone(codec).1 == as_read.spare

    // The sectors are still repaired, but the tag and its check bits are left as zeros.
    (free, tag_bits) = (free_bits(codec.geometry), 8 * codec.geometry.tag_size)
    sectors_end = tag_bits + sectors_in(codec) * codec.check_bits
    as_left.set_spare_bits(free[..tag_bits] + free[sectors_end..], false)
  }

  expect as_read.tag_alone(codec).0 == alone
  expect_read(codec, as_read, expected.outcome, expected.tag, as_left)

  var moved = copy as_read
  new_tag = draw_tag(codec.geometry.tag_size, edit rng)
  _ = intact.prepare_move(codec, new_tag)
  expect moved.prepare_move(codec, new_tag) == expected and moved == intact
}

test "left-over bits only affect a read or a move by losing a dead spare area's tag" (seed: Int) {
  var rng = random.new(seed)
  codec = draw_codec_for_zeros(edit rng)
  free = free_bits(codec.geometry)
  for contents in Contents.all {
    var flash = Stored.draw(codec, contents, edit rng)
    flash.set_spare_bits(left_over_bits(codec), false)
    expect_only_dead_is_lost(codec, flash, edit rng)

    flash.set_spare_bits(free, false)
    expect_only_dead_is_lost(codec, flash, edit rng)

    flash.set_spare_bits([free[rng.below(free.size)]], true)
    expect_only_dead_is_lost(codec, flash, edit rng)
  }
}

// Zeros are what comes nearest to a dead spare area, and each flip takes it nearer.
test "a tag that's written or moved survives the loss of as many ones as the strength" (seed: Int) {
  var rng = random.new(seed)
  codec = draw_codec_for_zeros(edit rng)
  tag = zeros(codec.geometry.tag_size)
  var written = Stored.filled(codec.geometry, 0), moved = Stored.filled(codec.geometry, 0)
  codec.encode_with_tag(written.page, tag, edit written.spare)
  _ = moved.prepare_move(codec, tag)

  for original in [written, moved] {
    bits = plain.bits_of(original.spare)
    expect left_over_bits(codec).all(bit => bits[bit])

    var flash = copy original, set_bits = free_bits(codec.geometry).filter(bit => bits[bit])
    rng.shuffle(edit set_bits)
    flash.set_spare_bits(set_bits.first_items(codec.strength), false)
    expect tag_in(flash.tag_alone(codec).0) == :written(tag)
    expect flash.repair_with_tag(codec).tag == :written(tag)
  }
}

test "zeros can pass for a strong code's tag, if too few bits are left over" {
  codec = each_codec(chip(4096, 1024, 224, [0, 1], tag_size: 1))
  expect codec.strength == 29 and left_over_bits(codec).size == 25
  expect Stored.filled(codec.geometry, 0).tag_alone(codec).0 == :clean([0])
}

// The rest of these tests are of wrong answers that no read can tell from right ones, which the
// README warns of.

test "a move with a weak code can make a wrong repair permanent" {
  codec = each_codec(chip(512, 512, 16, [0, 1], tag_size: 8))
  original = Stored.written(codec, counting(512), usual_tag)
  var flash = copy original
  flash.page[0] ^= 0b10_0101

  found = flash.prepare_move(codec, usual_tag)
  expect found == TaggedRead { outcome: :corrected(flips_of(2, 2, true)), tag: :written(usual_tag) }
  wrong = List.filled_by(512, at => at).filter(at => flash.page[at] != original.page[at])
  expect wrong == [0, 282, 359]
  expect_no_flips(codec, flash, :clean, usual_tag)
}

test "a weak tag with one flip too many can pass for another" {
  codec = each_codec(chip(512, 512, 16, [0, 1], tag_size: 4))
  var flash = Stored.written(codec, counting(512), [0xd2, 0x04, 0x00, 0x00])
  flash.spare[2] ^= 0b101_0111
  expect flash.tag_alone(codec).0 == :corrected([0x85, 0x04, 0x02, 0x40], flips_of(4, 4, true))
}

test "a page whose write never reached a sector reads as clean, with its tag" {
  codec = usual_tagged_codec()
  expect codec.check_bits == 91

  var flash = Stored.written(codec, counting(2048), usual_tag)
  flash.page[512..1024].fill(0xff)
  flash.set_spare_bits(free_bits(codec.geometry)[64 + 91..][..91], true)
  expect_read(codec, flash, :clean, :written(usual_tag), flash)
}
