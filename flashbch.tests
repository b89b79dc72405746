// Tests of the two kinds of arithmetic, which look inside a codec, and of sharing one. The tests of
// the calls are in tests/, with a file for each subject. The helpers that they all share are in
// tests/chips.tests and tests/pages.tests.
import cores
import random
import ./tests/chips { chip, draw_geometry }
import ./tests/pages { Contents, Stored, expect_repaired }

test "both kinds of arithmetic give the same answers, even beyond the strength" (seed: Int) {
  var rng = random.new(seed)
  geometry = draw_geometry(:medium, edit rng)
  trace(geometry)
  (fast, portable) = (Codec.new(geometry), Codec.new(geometry, :portable))
  for contents in Contents.all {
    var flash = Stored.draw(portable, contents, edit rng), spare = copy flash.spare
    for offset, edit byte in spare {
      if not geometry.reserved.has(offset) { byte = u8(rng.below(256)) }
    }

    fast.encode(flash.page, edit spare)
    expect spare == flash.spare

    most = rng.choice([0, 1, 5, Int(fast.strength), fast.strength + 3]) else 0
    counts = List.filled_by(geometry.page_size / geometry.sector_size, _ => rng.below(most + 1))
    flash.damage(fast, counts, edit rng)
    var expected = copy flash
    expect flash.repair(fast) == expected.repair(portable)
    expect flash == expected
  }
}

// In the smallest field that the vector code has, guesses often meet a zero, and noise often passes
// for a few flips.
test "both kinds of arithmetic make the same of weak codes' flips and noise" {
  geometry = chip(20 * 50, 50, (20 * 9 * each(1..=7)).ceil_div(8))
  (fast, portable) = (Codec.new(geometry), Codec.new(geometry, :portable))
  expect fast.engine is :vector(_)

  var rng = random.new(fast.strength)
  for _ in 0..40 {
    var flash = Stored.draw(portable, :noise, edit rng)
    flash.damage(fast, List.filled_by(20, _ => rng.below(fast.strength + 3)), edit rng)
    var expected = copy flash
    expect flash.repair(fast) == expected.repair(portable)
    expect flash == expected
  }
}

test "the strongest codes on each side of the vector code's limits are repaired" {
  (size, spare_size, is_vector) =
    each((2048, 476, true), (2048, 477, false), (512, 204, true), (512, 205, false))
  codec = Codec.new(chip(size, size, spare_size))
  expect (codec.engine is :vector(_)) == is_vector

  var rng = random.new(spare_size)
  original = Stored.draw(codec, :noise, edit rng)
  for count in [0, 4, 5, Int(codec.strength)] {
    expect_repaired(codec, original, [count], edit rng)
  }
}

// Otherwise those scripts would try the portable code twice.
test "the codes whose every remainder is tried by a script use the vector code" {
  (size, check_bits, strength) = each(
    (32, 9, 1),
    (62, 9, 1),
    (512, 13, 1),
    (4094, 15, 1),
    (32, 18, 2),
    (61, 18, 2),
    (125, 20, 2),
    (60, 27, 3),
  )
  codec = Codec.new(chip(8 * size, size, check_bits))
  expect codec.engine is :vector(_)
    and codec.check_bits == check_bits
    and codec.strength == strength
}

// Otherwise it would take the slow way, and no answer would show it.
test "one pass settles a page that has no flips" (seed: Int) {
  var rng = random.new(seed)
  codec = Codec.new(draw_geometry(:medium, edit rng))
  :vector(code) = codec.engine else return
  for contents in Contents.all {
    var flash = Stored.draw(codec, contents, edit rng)
    scan =
      codec.layout.edit_free_bytes(edit flash.spare, (edit free) => code.scan(flash.page, free))
    expect not scan.has_flips()
  }
}

test "several threads can use one codec at once" {
  codec = Codec.new(chip(256, 64, 32, [0], tag_size: each(0, 2)))
  simulate(only: [], () => {
    results = cores.map([1, 2, 3], count => {
      var rng = random.new(count)
      original = Stored.draw(codec, :noise, edit rng)
      var flash = copy original
      flash.damage(codec, [0, count], edit rng)
      flash.repair(codec) is :corrected(flips) and flips.total == count and flash == original
    })

    expect results == [true, true, true]
  })
}
