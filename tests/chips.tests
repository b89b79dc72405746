// The geometries and codecs that tests use. A helper whose name starts with `draw` picks at random.
import random
import ../flashbch { Arithmetic, Codec, Geometry }

pub fn chip(
  page_size: Size,
  sector_size: Size,
  spare_size: Size,
  reserved: [Size] = [],
  tag_size: Size = 0,
) -> Geometry {
  Geometry { page_size, sector_size, spare_size, reserved, tag_size }
}

pub fn usual_chip(tag_size: Size = 0) -> Geometry { chip(2048, 512, 64, [0, 1], tag_size) }

// A test that calls this runs once for each kind of arithmetic.
pub fn each_codec(geometry: Geometry) -> Codec { Codec.new(geometry, each(Arithmetic.all)) }

pub fn usual_tagged_codec() -> Codec { each_codec(usual_chip(tag_size: 8)) }

pub type Scale =
  // Few bytes, so that the textbook arithmetic can keep up.
  | small
  // Large enough for the vector code.
  | medium
  // Mostly small, and sometimes medium.
  | mixed

// It has no tag, and often has odd sizes and scattered reserved bytes.
pub fn draw_geometry(scale: Scale, edit rng: random.Rng) -> Geometry {
  is_small = scale is :small or (scale is :mixed and rng.chance(0.7))
  sector_count = rng.between(1, 5)
  if is_small {
    (sector_size, reserved_count) = (rng.between(1, 70), rng.below(6))
    spare_size = reserved_count + rng.between(2 * sector_count, 24 * sector_count)
    reserved: List<Size> = List.filled_by(reserved_count, _ => Size(rng.below(spare_size)))
    return chip(sector_count * sector_size, sector_size, spare_size, reserved)
  }

  sector_size = if rng.chance(0.5) { 64 << rng.below(5) } else { rng.between(33, 1100) }
  most_spare = min(4 << rng.below(6), sector_size / 6)
  spare_size = 3 + rng.between(2 * sector_count, most_spare * sector_count)
  reserved: List<Size> = List.filled_by(rng.below(4), i => {
    Size(if rng.chance(0.7) { i } else { rng.below(spare_size) })
  })

  chip(sector_count * sector_size, sector_size, spare_size, reserved)
}

// The spare area grows by the tag, and by enough for at least its weakest code.
pub fn draw_tagged_geometry(scale: Scale, edit rng: random.Rng) -> Geometry {
  geometry = draw_geometry(scale, edit rng)
  tag_size = rng.between(1, min(geometry.sector_size, 1 << rng.below(8)))
  Geometry { ..geometry, spare_size: geometry.spare_size + tag_size + 2, tag_size }
}

pub fn sectors_in(codec: Codec) -> Size { codec.geometry.page_size / codec.geometry.sector_size }

// Returns the numbers of the spare area's bits that aren't reserved, in order.
pub fn free_bits(geometry: Geometry) -> List<Int> {
  bits = List.filled_by(8 * geometry.spare_size, bit => bit)
  bits.filter(bit => not geometry.reserved.has(bit / 8))
}

// Returns the numbers of the free bits that come after all of the check bits.
pub fn left_over_bits(codec: Codec) -> List<Int> {
  used = 8 * codec.geometry.tag_size + sectors_in(codec) * codec.check_bits + codec.tag_check_bits
  copy free_bits(codec.geometry)[used..]
}
