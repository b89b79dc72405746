import random
import ./bch/plain

fn geometry_of(page_size: Size, sector_size: Size, spare_size: Size, reserved: [Size]) -> Geometry {
  Geometry { page_size, sector_size, spare_size, reserved }
}

fn strength_for(page_size: Size, sector_size: Size, spare_size: Size, reserved: [Size]) -> Size {
  Codec.new(geometry_of(page_size, sector_size, spare_size, reserved)).strength
}

test strength_for {
  512, 512, 16, [5]       => 9
  512, 512, 16, [5, 0, 1] => 8
  512, 512, 16, [5, 5, 5] => 9
  512, 512, 2, []         => 1
  2048, 512, 64, [0, 1]   => 9
  8192, 1024, 448, [0, 1] => 31
  8192, 8192, 448, [0, 1] => 209
  1, 1, 1, []             => 1

  // With each sector's check bits in whole bytes, only 16 would fit.
  4096, 512, 224, [0, 1]  => 17
}

test "a geometry that can't work is refused, with the reason" {
  expect strength_for(0, 512, 16, []) fails :uneven_sectors
  expect strength_for(512, 0, 16, []) fails :uneven_sectors
  expect strength_for(1000, 512, 16, []) fails :uneven_sectors
  expect strength_for(512, 1024, 16, []) fails :uneven_sectors
  expect strength_for(512, 512, 16, [0, 16]) fails :reserved_outside_spare(16)
  expect strength_for(512, 512, 0, []) fails :no_room
  expect strength_for(512, 512, 2, [1]) fails :no_room
  expect strength_for(1 << 56, 1, 16, []) fails :no_room
  expect strength_for(131_069, 131_069, 3, []) fails :sector_too_large
  expect strength_for(1 << 56, 1 << 56, 1 << 56, []) fails :sector_too_large
}

// A geometry with few bytes, but with odd sizes and scattered reserved bytes.
fn small_geometry(edit rng: random.Rng) -> Geometry {
  (sector_count, sector_size) = (rng.between(1, 5), rng.between(1, 70))
  reserved_count = rng.below(6)
  spare_size = reserved_count + rng.between(2 * sector_count, 24 * sector_count)
  reserved: List<Size> = List.filled_by(reserved_count, _ => Size(rng.below(spare_size)))
  geometry_of(sector_count * sector_size, sector_size, spare_size, reserved)
}

// Returns the numbers of the spare area's bits that aren't reserved, in order.
fn free_bits(geometry: Geometry) -> List<Int> {
  bits = List.filled_by(8 * geometry.spare_size, bit => bit)
  bits.filter(bit => not geometry.reserved.has(bit / 8))
}

test "the strength is the greatest that fits" (seed: Int) {
  var rng = random.new(seed)
  geometry = small_geometry(edit rng)
  room = free_bits(geometry).size / (geometry.page_size / geometry.sector_size)
  expect Codec.new(geometry).strength == plain.greatest_strength(8 * geometry.sector_size, room)
}

test "the spare area is laid out as documented" (seed: Int) {
  var rng = random.new(seed)
  geometry = small_geometry(edit rng)
  codec = Codec.new(geometry)
  page = rng.bytes(geometry.page_size)
  var spare = rng.bytes(geometry.spare_size)

  degree = strongest(8 * geometry.sector_size, codec.check_bits).degree
  generator = plain.generator(degree, codec.strength)
  var remainders = List<Bool>(), expected = plain.bits_of(spare)
  for sector in page.chunks(geometry.sector_size) {
    remainders.append(plain.remainder(generator, sector))
  }

  for i, bit in free_bits(geometry) { expected[bit] = i >= remainders.size or not remainders[i] }
  codec.encode(page, edit spare)
  expect plain.bits_of(spare) == expected
}

test "a buffer of the wrong size isn't encoded" {
  codec = Codec.new(geometry_of(4, 4, 2, []))
  var spare: List<u8> = [7, 7], long_spare: List<u8> = [7, 7, 7]
  expect codec.encode("abc", edit spare) fails WrongSize { buffer: :page, expected: 4, actual: 3 }
  expect codec.encode("abcd", edit long_spare) fails WrongSize { buffer: :spare, actual: 3, .. }
  expect spare == [7, 7] and long_spare == [7, 7, 7]
}
