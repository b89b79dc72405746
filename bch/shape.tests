import random
import ./plain

// The code for one sector by itself, which is all that most tests need.
pub fn strongest(data_bits: Size, room: Size) -> Shape {
  strongest_for(PageBits { sector_count: 1, sector_bits: data_bits, tag_bits: 0, room }).sector
}

test "it finds the codes in the published tables of BCH codes" {
  // Each is a codeword's length, its data bits and its strength.
  (length, data_bits, strength) = each(
    (15, 11, 1),
    (15, 7, 2),
    (15, 5, 3),
    (31, 16, 3),
    (31, 11, 5),
    (31, 6, 7),
    (63, 36, 5),
    (63, 18, 10),
    (127, 64, 10),
    (127, 43, 14),
    (255, 191, 8),
    (255, 131, 18),
    (255, 9, 63),
    (511, 259, 30),
    (1023, 513, 57),
  )
  shape = strongest(data_bits, length - data_bits)
  expect shape.strength == strength
  expect order_of(shape.degree) == length and shape.check_bits == length - data_bits
}

test strongest {
  4096, 12  => Shape { degree: 4, strength: 0, check_bits: 0 }
  4096, 13  => Shape { degree: 13, strength: 1, check_bits: 13 }
  4096, 103 => Shape { degree: 13, strength: 7, check_bits: 91 }
  4096, 104 => Shape { degree: 13, strength: 8, check_bits: 104 }
  8192, 560 => Shape { degree: 14, strength: 40, check_bits: 560 }

  // The 65th step adds only seven roots in this field.
  8192, 903 => Shape { degree: 14, strength: 65, check_bits: 903 }

  // The data alone would fit the field of degree 12, but not with two steps of check bits.
  4080, 26  => Shape { degree: 13, strength: 2, check_bits: 26 }
}

test "no field has a stronger code that fits" (bytes: u8, room: u8) {
  shape = strongest(8 * (Int(bytes) + 1), room)
  expect shape.strength == plain.greatest_strength(8 * (Int(bytes) + 1), room)
  expect shape.check_bits == plain.root_exponents(shape.degree, shape.strength).size
}

fn choice_of(shape: Shape) -> plain.Choice {
  plain.Choice { degree: shape.degree, check_bits: shape.check_bits }
}

test "sectors and a tag get the greatest strength, each in its smallest field" (seed: Int) {
  var rng = random.new(seed)
  (sector_count, sector_size) = (rng.between(1, 5), rng.between(1, 1 << rng.below(10)))
  (sector_bits, tag_bits) = (8 * sector_size, 8 * rng.between(1, sector_size))
  room = rng.below(500)
  shapes = strongest_for(PageBits { sector_count, sector_bits, tag_bits, room })

  strength = plain.greatest_strength_with_tag(sector_count, sector_bits, tag_bits, room)
  expect shapes.sector.strength == strength
  if strength == 0 { return }
  expect plain.smallest_field(sector_bits, strength) == choice_of(shapes.sector)
  expect plain.smallest_field(tag_bits, strength) == choice_of(shapes.tag)
}

test "a tag's last check bit can take the last of the room" {
  (room, strength) = each((472, 8), (471, 7))
  page = PageBits { sector_count: 4, sector_bits: 4096, tag_bits: 24, room }
  expect strongest_for(page).sector.strength == strength
}
