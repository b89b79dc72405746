type Offset = Int where 0 <= it < 12

test "the free bytes are exactly those that aren't reserved" (offsets: List<Offset>) {
  reserved: List<Size> = offsets.map(offset => Size(offset))
  layout = Layout.new(12, reserved)
  var spare = List.filled_by(12, offset => u8(offset))
  free = spare.filter(offset => not reserved.has(offset))
  expect layout.free_size == free.size

  seen = layout.edit_free_bytes(edit spare, (edit bytes) => {
    before = copy bytes
    for edit byte in bytes { byte += 100 }
    before
  })

  expect seen == free
  expect spare == List.filled_by(12, at => u8(if reserved.has(at) { at } else { at + 100 }))
}
