// Which code a geometry gets.
import random
import ../bch/plain
import ../flashbch { Codec, Geometry }
import ./chips { chip, draw_geometry, free_bits, usual_chip }

fn strength_for(geometry: Geometry) -> Size { Codec.new(geometry).strength }

test strength_for {
  chip(512, 512, 16, [5])       => 9
  chip(512, 512, 16, [5, 0, 1]) => 8
  chip(512, 512, 16, [5, 5, 5]) => 9
  chip(512, 512, 2)             => 1
  chip(2048, 512, 64, [0, 1])   => 9
  chip(8192, 1024, 448, [0, 1]) => 31
  chip(8192, 8192, 448, [0, 1]) => 209
  chip(1, 1, 1)                 => 1

  // With each sector's check bits in whole bytes, only 16 would fit.
  chip(4096, 512, 224, [0, 1])  => 17
}

// Returns the strength, each sector's check bits and the tag's.
fn codes_for(geometry: Geometry) -> [Size; 3] {
  codec = Codec.new(geometry)
  [codec.strength, codec.check_bits, codec.tag_check_bits]
}

test codes_for {
  usual_chip(tag_size: 0)                        => [9, 117, 0]
  usual_chip(tag_size: 3)                        => [8, 104, 56]
  usual_chip(tag_size: 8)                        => [7, 91, 49]
  usual_chip(tag_size: 54)                       => [1, 13, 9]
  chip(4096, 512, 224, [0, 1], tag_size: 16)     => [14, 182, 108]
  chip(16_384, 1024, 1872, [0, 1], tag_size: 32) => [63, 882, 570]
}

test "the strength is the greatest that fits" (seed: Int) {
  var rng = random.new(seed)
  geometry = draw_geometry(:small, edit rng)
  room = free_bits(geometry).size / (geometry.page_size / geometry.sector_size)
  expect Codec.new(geometry).strength == plain.greatest_strength(8 * geometry.sector_size, room)
}
