import ./plain
import ./shape { strongest }

fn octal_generator(data_bits: Size, room: Size) -> Text {
  shape = strongest(data_bits, room)
  word = generator(shape)[0]
  (word.reverse_bits() >> (63 - shape.check_bits)).to_radix(8)
}

// These are from the published tables of BCH generators.
test octal_generator {
  7, 8    => "721"
  5, 10   => "2467"
  16, 15  => "107657"
  11, 20  => "5423325"
  45, 18  => "1701317"
  223, 32 => "75626641375"
}

test "a generator of many words has the roots that it should" {
  shape = strongest(each(8, 64, 4096), each(63, 64, 65, 128, 300))
  bits = plain.bits_of_words(generator(shape))
  expect bits[..shape.check_bits + 1] == plain.generator(shape.degree, shape.strength)
  expect not bits[shape.check_bits + 1..].has(true)
}
