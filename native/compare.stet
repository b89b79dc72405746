// Compares the two kinds of arithmetic on many damaged pages. Tests emulate vector instructions, so
// test/compare.sh builds this to try the real ones. Its argument is the pages for each geometry.
import flashbch { Codec, Geometry, Outcome, TaggedRead }
import random
import ../support/stored { Stored, draw_tag, flip_bit }

const geometry_count = 3000
const tagged_count = 1000

fn any_geometry(edit rng: random.Rng) -> Geometry {
  sector_count = if rng.chance(0.1) { rng.between(6, 40) } else { rng.between(1, 5) }
  sector_size = if rng.chance(0.5) {
    32 << rng.below(8)
  } else {
    rng.between(30, 64 << rng.below(7))
  }

  most_spare = min(4 << rng.below(8), sector_size / 3)
  spare_size = 3 + rng.between(2 * sector_count, most_spare * sector_count)
  reserved: List<Size> = List.filled_by(rng.below(4), i => {
    Size(if rng.chance(0.7) { i } else { rng.below(spare_size) })
  })

  Geometry { page_size: sector_count * sector_size, sector_size, spare_size, reserved }
}

// The spare area grows by the tag, and by enough for at least its weakest code.
fn any_tagged_geometry(edit rng: random.Rng) -> Geometry {
  geometry = any_geometry(edit rng)
  tag_size = rng.between(1, min(geometry.sector_size, 4 << rng.below(5)))
  Geometry { ..geometry, spare_size: geometry.spare_size + tag_size + 2, tag_size }
}

// Flips up to `most` bits in each sector, or in the part of the spare area where its check bits
// are.
fn damage(edit flash: Stored, codec: Codec, most: Int, edit rng: random.Rng) {
  Geometry { page_size, sector_size, spare_size, .. } = codec.geometry
  sector_count = page_size / sector_size
  spare_bits = 8 * spare_size / sector_count
  for sector in 0..sector_count {
    for _ in 0..rng.below(most + 1) {
      flash.flip(codec, sector, sector * spare_bits, rng.below(8 * sector_size + spare_bits))
    }
  }
}

// A failing chip can give back anything: noise, a stuck byte, or a page that's partly written.
fn ruin(edit flash: Stored, edit rng: random.Rng) {
  stuck = [0, 0xff, u8(rng.below(256))][rng.below(3)]
  match rng.below(4) {
    0 => flash.spare = rng.bytes(flash.spare.size)
    1 => flash.spare.fill(stuck)
    2 => flash.page[rng.below(flash.page.size)..].fill(stuck)
    else => {
      flash.page.fill(stuck)
      flash.spare.fill(stuck)
    }
  }
}

fn compare(geometry: Geometry, pages_each: Int, edit rng: random.Rng) {
  (fast, portable) = (Codec.new(geometry), Codec.new(geometry, :portable))
  for _ in 0..pages_each {
    var page = rng.bytes(geometry.page_size)
    if rng.chance(0.3) { page[..min(rng.below(2 * page.size), page.size)].fill(0xff) }

    var actual = Stored { page, spare: rng.bytes(geometry.spare_size) }, expected = copy actual
    if geometry.tag_size == 0 {
      fast.encode(actual.page, edit actual.spare)
      portable.encode(expected.page, edit expected.spare)
    } else {
      tag = draw_tag(geometry.tag_size, edit rng)
      fast.encode_with_tag(actual.page, tag, edit actual.spare)
      portable.encode_with_tag(expected.page, tag, edit expected.spare)
    }

    if actual != expected { panic("the check bits differ for {geometry}") }

    most = [0, 1, 4, 4, 6, Int(fast.strength), fast.strength + 3][rng.below(7)]
    damage(edit actual, fast, most, edit rng)
    if rng.chance(0.1) { ruin(edit actual, edit rng) }
    if geometry.tag_size > 0 { check_move(fast, portable, actual, edit rng) }

    expected = copy actual
    is_same = if geometry.tag_size == 0 {
      fast.repair(edit actual.page, edit actual.spare)
        == portable.repair(edit expected.page, edit expected.spare)
    } else {
      fast.repair_with_tag(edit actual.page, edit actual.spare)
        == portable.repair_with_tag(edit expected.page, edit expected.spare)
    }

    if not is_same or actual != expected { panic("a repair differs for {geometry}") }
  }
}

// Moves a copy of a page by each kind of arithmetic, and reads it back.
fn check_move(fast: Codec, portable: Codec, as_read: Stored, edit rng: random.Rng) {
  new_tag = draw_tag(fast.geometry.tag_size, edit rng)
  var actual = copy as_read, expected = copy as_read
  found = fast.prepare_move(edit actual.page, edit actual.spare, new_tag)
  is_same = found == portable.prepare_move(edit expected.page, edit expected.spare, new_tag)
  if not is_same or actual != expected { panic("a move differs for {fast.geometry}") }

  // Lost sectors are still lost, and nothing else is wrong.
  outcome: Outcome = if found.outcome is :unrecoverable([_, ..]) { found.outcome } else { :clean }
  later = fast.repair_with_tag(edit actual.page, edit actual.spare)
  if later != TaggedRead { outcome, tag: :written(new_tag) } or actual != expected {
    panic("a moved page reads wrongly for {fast.geometry}")
  }
}

// The largest sectors and tag, with as many flips in each as their code can undo.
fn move_largest(edit rng: random.Rng) {
  size = 131_031
  geometry = Geometry {
    page_size: 4 * size,
    sector_size: size,
    spare_size: size + 100,
    tag_size: size,
  }

  (fast, portable) = (Codec.new(geometry), Codec.new(geometry, :portable))
  var flash = Stored { page: rng.bytes(4 * size), spare: rng.bytes(size + 100) }
  fast.encode_with_tag(flash.page, draw_tag(size, edit rng), edit flash.spare)
  for _ in 0..fast.strength {
    flip_bit(edit flash.spare, rng.below(8 * size))
    for sector in 0..4 {
      flip_bit(edit flash.page[sector * size..], rng.below(8 * size))
    }
  }

  check_move(fast, portable, flash, edit rng)
}

// The largest sector and tag that leave 16 bits over at strength 8, so that zeros are dead.
fn move_largest_dead() {
  size = 131_029
  geometry = Geometry { page_size: size, sector_size: size, spare_size: size + 42, tag_size: size }
  codec = Codec.new(geometry)
  zeros = List.filled(size, u8(0))
  var flash = Stored { page: zeros, spare: List.filled(size + 42, u8(0)) }
  if codec.repair_tag(edit flash.spare) is not :unrecoverable
      or codec.prepare_move(edit flash.page, edit flash.spare, zeros).tag is not :lost {
    panic("a dead spare area gave a tag")
  }

  if codec.repair_tag(edit flash.spare) != :clean(zeros) { panic("a moved tag of zeros was lost") }
}

fn main() {
  [argument] = Env.args() else panic("give the number of pages for each geometry")
  pages_each = argument.to_int() else panic("that isn't a number of pages")
  var rng = random.new(1)
  for _ in 0..geometry_count { compare(any_geometry(edit rng), pages_each, edit rng) }
  for _ in 0..tagged_count { compare(any_tagged_geometry(edit rng), pages_each, edit rng) }
  move_largest(edit rng)
  move_largest_dead()
  Console.print("They agree on {(geometry_count + tagged_count) * pages_each} pages.")
}
