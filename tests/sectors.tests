// Reads of pages that have no tag.
import random
import ../bch/field { Field }
import ../flashbch { Arithmetic, Codec, Flips, Outcome }
import ./chips { chip, draw_geometry, each_codec, usual_chip }
import ./pages { Contents, Stored, counting, expect_repaired, flips_of, ones }

test "flips within the strength are undone and counted, whatever the page holds" (seed: Int) {
  var rng = random.new(seed)
  codec = Codec.new(draw_geometry(:small, edit rng))
  sector_count = codec.geometry.page_size / codec.geometry.sector_size
  for contents in Contents.all {
    original = Stored.draw(codec, contents, edit rng)
    mixed = List.filled_by(sector_count, _ => rng.below(codec.strength + 1))
    expect_repaired(codec, original, mixed, edit rng)
    expect_repaired(codec, original, List.filled(sector_count, 0), edit rng)
    expect_repaired(codec, original, List.filled(sector_count, Int(codec.strength)), edit rng)
  }
}

test "real chips' pages are repaired at every count of flips" {
  geometry = each(
    chip(512, 512, 16, [5]),
    chip(2048, 512, 64, [0, 1]),
    chip(4096, 512, 224, [0, 1]),
    chip(8192, 1024, 448, [0, 1]),
    chip(8192, 1024, 640, [0, 1]),
    chip(16_384, 1024, 1872, [0, 1]),
    chip(16_384, 2048, 1216, [0, 1]),
  )
  codec = Codec.new(geometry)
  var rng = random.new(geometry.page_size)
  for contents in [Contents.noise, :never_written] {
    original = Stored.draw(codec, contents, edit rng)
    for count in 0..=codec.strength {
      var counts = List.filled(geometry.page_size / geometry.sector_size, 0)
      counts[count % counts.size] = count
      expect_repaired(codec, original, counts, edit rng)
    }
  }
}

test "a burst of flips is undone wherever it starts, even across reserved bytes" {
  codec = Codec.new(chip(128, 64, 16, [0, 5, 9, 10]))
  var rng = random.new(1)
  original = Stored.draw(codec, :noise, edit rng)
  (sector, count) = (each(0, 1), each(1, codec.strength))
  for start in 0..=512 + codec.check_bits - count {
    var flash = copy original
    flash.flip(codec, sector, List.filled_by(count, i => start + i))
    expect flash.repair(codec) is :corrected(flips) and flips.total == count
    expect flash == original
  }
}

// If the flips' locations are all the sums of a few elements, the first syndromes are zero. Random
// flips hardly ever do that. These codewords fill their fields, so every location is a place.
test "flips whose first syndromes cancel out are still undone" (seed: Int) {
  var rng = random.new(seed)
  (size, spare_size, degree) = [(56, 8, 9), (216, 40, 11), (967, 57, 13)][rng.below(3)]
  field = Field.new(degree)
  for arithmetic in Arithmetic.all {
    codec = Codec.new(chip(size, size, spare_size), arithmetic)
    original = Stored.draw(codec, :noise, edit rng)
    var sums: List<u32> = [0]
    while 2 * sums.size - 1 <= codec.strength {
      element = u32(rng.below(field.order + 1))
      if sums.has(element) { continue }
      sums.append(sums.map(sum => sum ^ element))

      var flash = copy original
      flash.flip(codec, 0, sums[1..].map(location => field.order - 1 - field.log(location)))
      expect flash.repair(codec) is :corrected(flips) and flips.total == sums.size - 1
      expect flash == original
    }
  }
}

test "the largest sectors are repaired, in the largest fields" {
  (size, spare_size) = each((4096, 300), (8192, 40), (16_384, 40), (32_768, 40), (131_031, 40))
  codec = Codec.new(chip(size, size, spare_size))
  var rng = random.new(size)
  original = Stored.draw(codec, :noise, edit rng)
  expect_repaired(codec, original, [Int(codec.strength)], edit rng)
}

test "the weakest codes advise a rewrite at their thresholds, and not before" {
  (spare_size, strength, threshold) = each((2, 1, 1), (4, 2, 2), (5, 3, 3), (7, 4, 3))
  codec = each_codec(chip(512, 512, spare_size))
  expect codec.strength == strength and codec.rewrite_threshold() == threshold

  var flash = Stored.written(codec, counting(512))
  flash.page[0] ^= (u8(1) << threshold) - 1
  expect flash.repair(codec) == :corrected(flips_of(threshold, threshold, true))

  fewer = threshold - 1
  flash.page[0] ^= (u8(1) << fewer) - 1
  expected: Outcome = if fewer == 0 { :clean } else { :corrected(flips_of(fewer, fewer, false)) }
  expect flash.repair(codec) == expected
}

test "a page that's half data is corrected, and not erased" {
  codec = each_codec(usual_chip())
  original = Stored.written(codec, counting(1024) + ones(1024))
  var flash = copy original
  flash.page[0] ^= 1
  flash.page[1536] = 0x80
  expect flash.repair(codec) == :corrected(flips_of(8, 7, true))
  expect flash == original
}

test "spare bits that are left over don't count as flips" {
  codec = Codec.new(chip(512, 512, 16, [5]))
  var rng = random.new(1)
  var flash = Stored.draw(codec, :noise, edit rng)
  flash.spare[15] ^= 0b1110_0000
  expect flash.repair(codec) == :clean
}

test "lost sectors are named and left as they were read, and the rest are repaired" {
  codec = Codec.new(chip(4096, 512, 224, [0, 1]))
  var rng = random.new(1)
  var expected = Stored.draw(codec, each(Contents.all), edit rng)
  expected.damage(codec, [0, 18, 0, 0, 0, 0, 0, 2000], edit rng)
  var flash = copy expected
  flash.damage(codec, [17, 0, 3], edit rng)
  expect flash.repair(codec) == :unrecoverable([1, 7])
  expect flash == expected
}

test "a page of zero bits, as a dead chip returns, is unrecoverable" {
  codec = Codec.new(usual_chip())
  var flash = Stored.filled(codec.geometry, 0)
  expect flash.repair(codec) == :unrecoverable([0, 1, 2, 3])
}

// Weak codes often mistake too many flips for a few, so this reaches those cases too.
test "whatever is read, a repair leaves a valid page and counts what it changed" (seed: Int) {
  var rng = random.new(seed)
  size = rng.between(1, 40)
  codec = Codec.new(chip(size, size, rng.between(3, 6), [1]))
  for _ in 0..20 {
    as_read = Stored { page: rng.bytes(size), spare: rng.bytes(codec.geometry.spare_size) }
    var flash = copy as_read
    total = match flash.repair(codec) {
      :corrected(flips) | :erased(flips) => flips.total
      :clean => 0
      :unrecoverable(_) => {
        expect flash == as_read
        continue
      }
    }

    (before, after) = (as_read.page + as_read.spare, flash.page + flash.spare)
    changed = List.filled_by(before.size, i => (before[i] ^ after[i]).count_ones()).sum()
    expect total == changed and total <= codec.strength
    expect flash.repair(codec) is :clean | :erased(Flips { total: 0, .. })
  }
}
