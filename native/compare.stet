// Compares the two kinds of arithmetic on many damaged pages. Tests emulate vector instructions, so
// test/compare.sh builds this to try the real ones. Its argument is the pages for each geometry.
import flashbch { Codec, Geometry, Outcome, TaggedRead }
import random
import ../support/stored { Stored, draw_tag }

const untagged_count = 3000
const tagged_count = 1000

fn draw_geometry(edit rng: random.Rng) -> Geometry {
  sector_count = if rng.chance(0.1) { rng.between(6, 40) } else { rng.between(1, 5) }
  sector_size = if rng.chance(0.5) {
    32 << rng.below(8)
  } else {
    rng.between(30, 64 << rng.below(7))
  }

  most_spare = min(4 << rng.below(8), sector_size / 3)
  spare_size = 3 + rng.between(2 * sector_count, most_spare * sector_count)
  reserved: List<Size> = List.filled_by(rng.below(4), i => {
    Size(if rng.chance(0.7) { i } else { rng.below(spare_size) })
  })

  Geometry { page_size: sector_count * sector_size, sector_size, spare_size, reserved }
}

// The spare area grows by the tag, and by enough for at least its weakest code.
fn draw_tagged_geometry(edit rng: random.Rng) -> Geometry {
  geometry = draw_geometry(edit rng)
  tag_size = rng.between(1, min(geometry.sector_size, 4 << rng.below(5)))
  Geometry { ..geometry, spare_size: geometry.spare_size + tag_size + 2, tag_size }
}

// Flips up to `most` bits in each sector, or in the part of the spare area where its check bits
// are.
fn damage(edit flash: Stored, codec: Codec, most: Int, edit rng: random.Rng) {
  Geometry { page_size, sector_size, spare_size, .. } = codec.geometry
  sector_count = page_size / sector_size
  spare_bits = 8 * spare_size / sector_count
  for sector in 0..sector_count {
    for _ in 0..rng.below(most + 1) {
      flash.flip(codec, sector, sector * spare_bits, rng.below(8 * sector_size + spare_bits))
    }
  }
}

// A failing chip can give back anything: noise, a stuck byte, or a page that's partly written.
fn ruin(edit flash: Stored, edit rng: random.Rng) {
  stuck = [0, 0xff, u8(rng.below(256))][rng.below(3)]
  match rng.below(4) {
    0 => flash.spare = rng.bytes(flash.spare.size)
    1 => flash.spare.fill(stuck)
    2 => flash.page[rng.below(flash.page.size)..].fill(stuck)
    else => {
      flash.page.fill(stuck)
      flash.spare.fill(stuck)
    }
  }
}

// One geometry's codec, by each kind of arithmetic.
data Pair { fast: Codec, portable: Codec }

fn Pair.new(geometry: Geometry) -> Pair {
  Pair { fast: Codec.new(geometry), portable: Codec.new(geometry, :portable) }
}

// Makes a call by each codec, which have to give the same answer and leave the same bytes.
fn Pair.agree<R: Equal, E>(
  self,
  what: Str,
  edit flash: Stored,
  call: fn(Codec, edit [u8], edit [u8]) -> R fails E,
) -> R fails E {
  var other = copy flash
  answer = call(@fast, edit flash.page, edit flash.spare)
  if answer != call(@portable, edit other.page, edit other.spare) or flash != other {
    panic("{what} differs for {@fast.geometry}")
  }

  answer
}

// Returns a page that both codecs wrote alike, as a worn chip might give it back.
fn Pair.worn_page(self, tag: [u8], edit rng: random.Rng) -> Stored {
  Geometry { page_size, spare_size, .. } = @fast.geometry
  var flash = Stored { page: rng.bytes(page_size), spare: rng.bytes(spare_size) }
  if rng.chance(0.3) {
    flash.page[..min(rng.below(2 * page_size), page_size)].fill(0xff)
  }

  // With an empty tag, this is just `encode`.
  @agree(
    "a write",
    edit flash,
    (codec, edit page, edit spare) => codec.encode_with_tag(page, tag, edit spare),
  )

  most = [0, 1, 4, 4, 6, Int(@fast.strength), @fast.strength + 3][rng.below(7)]
  damage(edit flash, @fast, most, edit rng)
  if rng.chance(0.1) { ruin(edit flash, edit rng) }
  flash
}

fn Pair.compare_untagged(self, edit rng: random.Rng) {
  var flash = @worn_page([], edit rng)
  _ = @agree(
    "a read",
    edit flash,
    (codec, edit page, edit spare) => codec.repair(edit page, edit spare),
  )
}

fn Pair.compare_tagged(self, edit rng: random.Rng) {
  size = @fast.geometry.tag_size
  var flash = @worn_page(draw_tag(size, edit rng), edit rng)
  @compare_move(flash, draw_tag(size, edit rng))
  _ = @agree(
    "a read",
    edit flash,
    (codec, edit page, edit spare) => codec.repair_with_tag(edit page, edit spare),
  )
}

// Moves a copy of a page, and reads it back.
fn Pair.compare_move(self, as_read: Stored, new_tag: [u8]) {
  var moved = copy as_read
  found = @agree(
    "a move",
    edit moved,
    (codec, edit page, edit spare) => codec.prepare_move(edit page, edit spare, new_tag),
  )

  // Lost sectors are still lost, and nothing else is wrong.
  outcome: Outcome = if found.outcome is :unrecoverable([_, ..]) { found.outcome } else { :clean }
  var flash = copy moved
  later = @fast.repair_with_tag(edit flash.page, edit flash.spare)
  if later != TaggedRead { outcome, tag: :written(new_tag) } or flash != moved {
    panic("a moved page reads wrongly for {@fast.geometry}")
  }
}

fn main() {
  [argument] = Env.args() else panic("give the number of pages for each geometry")
  pages_each = argument.to_int() else panic("that isn't a number of pages")
  var rng = random.new(1)
  for _ in 0..untagged_count {
    pair = Pair.new(draw_geometry(edit rng))
    for _ in 0..pages_each { pair.compare_untagged(edit rng) }
  }

  for _ in 0..tagged_count {
    pair = Pair.new(draw_tagged_geometry(edit rng))
    for _ in 0..pages_each { pair.compare_tagged(edit rng) }
  }

  Console.print("They agree on {(untagged_count + tagged_count) * pages_each} pages.")
}
