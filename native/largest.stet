// Moves pages that have the largest sectors and tags. test/largest.sh builds and runs this.
import flashbch { Arithmetic, Codec, Flips, Geometry, TaggedRead }
import random
import ../support/stored { Stored, draw_places, draw_tag, flip_bit }

// Each sector, and the tag, has as many flips as its code can undo.
fn move_worn(arithmetic: Arithmetic) {
  size = 131_031
  geometry = Geometry {
    page_size: 4 * size,
    sector_size: size,
    spare_size: size + 100,
    tag_size: size,
  }

  codec = Codec.new(geometry, arithmetic)
  strength = codec.strength

  var rng = random.new(1)
  (page, old_tag, new_tag) =
    (rng.bytes(4 * size), draw_tag(size, edit rng), draw_tag(size, edit rng))
  var flash = Stored.written(codec, page, old_tag)
  for bit in draw_places(strength, 8 * size, edit rng) { flip_bit(edit flash.spare, bit) }
  for start in 0..page.size by size {
    for bit in draw_places(strength, 8 * size, edit rng) { flip_bit(edit flash.page[start..], bit) }
  }

  flips = Flips { total: 5 * strength, in_worst_sector: strength, should_rewrite: true }
  found = codec.prepare_move(edit flash.page, edit flash.spare, new_tag)
  if found != TaggedRead { outcome: :corrected(flips), tag: :written(old_tag) } {
    panic("a move gave the wrong answer")
  }

  expected = Stored.written(codec, page, new_tag)
  if flash != expected { panic("a move left the wrong bytes") }

  later = codec.repair_with_tag(edit flash.page, edit flash.spare)
  if later != TaggedRead { outcome: :clean, tag: :written(new_tag) } or flash != expected {
    panic("a moved page reads wrongly")
  }
}

// The largest sector and tag that leave 16 bits over at strength 8, so that zeros are dead.
fn move_dead(arithmetic: Arithmetic) {
  size = 131_029
  geometry = Geometry { page_size: size, sector_size: size, spare_size: size + 42, tag_size: size }
  codec = Codec.new(geometry, arithmetic)
  zeros = List.filled(size, u8(0))
  var flash = Stored { page: zeros, spare: List.filled(size + 42, u8(0)) }
  if codec.repair_tag(edit flash.spare) is not :unrecoverable
      or codec.prepare_move(edit flash.page, edit flash.spare, zeros).tag is not :lost {
    panic("a dead spare area gave a tag")
  }

  if codec.repair_tag(edit flash.spare) != :clean(zeros) { panic("a moved tag of zeros was lost") }
}

fn main() {
  for arithmetic in Arithmetic.all {
    move_worn(arithmetic)
    move_dead(arithmetic)
  }

  Console.print("The largest pages are moved rightly.")
}
