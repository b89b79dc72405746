type Offset = Int where 0 <= it < 12

test "the stream is exactly the bytes that aren't reserved" (offsets: List<Offset>) {
  reserved: List<Size> = offsets.map(offset => Size(offset))
  layout = Layout.new(12, reserved)
  var spare = List.filled_by(12, offset => u8(offset))
  free = spare.filter(offset => not reserved.has(offset))
  expect layout.free_size == free.size

  var stream = List.filled(free.size, u8(0))
  layout.gather(spare, edit stream)
  expect stream == free

  layout.scatter(stream.map(byte => byte + 100), edit spare)
  expect spare == List.filled_by(12, at => u8(if reserved.has(at) { at } else { at + 100 }))
}
