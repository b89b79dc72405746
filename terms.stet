// The words that the codec's claims use. Nothing here runs. A spec function may look like the code
// that it describes, but is kept apart from it, so that one slip can't change both.
part of flashbch

// A geometry

// Whether a page is one or more whole sectors, its reserved bytes are in its spare area, its tag is
// no larger than a sector, and a sector and its share of the room for check bits are under 128 KiB.
spec fn is_within_limits(geometry: Geometry) -> Bool {
  Geometry { page_size, sector_size, spare_size, reserved, tag_size } = geometry
  0 < sector_size <= page_size
    and page_size % sector_size == 0
    and (every offset in reserved { offset < spare_size })
    and tag_size <= sector_size
    and sector_size + room_per_sector(geometry) / 8 < 128 * 1024
}

// The spare bits that aren't reserved or taken by the tag.
spec fn room_for_check_bits(geometry: Geometry) -> Int {
  8 * max(unreserved_below(geometry.spare_size, geometry.reserved) - geometry.tag_size, 0)
}

// The most check bits that every sector can have, if they share all of that room.
spec fn room_per_sector(geometry: Geometry) -> Int {
  if geometry.sector_size == 0 or geometry.page_size < geometry.sector_size { return 0 }
  room_for_check_bits(geometry) / (geometry.page_size / geometry.sector_size)
}

// Whether there's a tag, and it and the sectors have codes of this strength, in these fields, whose
// check bits all fit the room.
spec fn fits_with_tag(
  geometry: Geometry,
  degree: Degree,
  tag_degree: Degree,
  strength: Int,
) -> Bool {
  Geometry { page_size, sector_size, tag_size, .. } = geometry
  if sector_size == 0 or tag_size == 0 { return false }
  room = room_for_check_bits(geometry)
  for_sectors = page_size / sector_size * check_bits_for(degree, strength)
  fits(degree, strength, 8 * sector_size, room)
    and fits(tag_degree, strength, 8 * tag_size, room - for_sectors)
}

// A codec, and the parts of its spare area

spec fn Engine.format(self) -> Format {
  match self {
    :vector(code) => code.format
    :portable(code) => code.format
  }
}

spec fn Codec.has_code(self, code: TagCode) -> Bool {
  @tag_code is some(own) and identical(own, code)
}

spec fn Codec.are_sizes_right(self, page: [u8], spare: [u8]) -> Bool {
  page.size == @geometry.page_size and spare.size == @geometry.spare_size
}

// The free bytes after the tag, which have all of the check bits.
spec fn Codec.stream_size(self) -> Int { @layout.free_size - @geometry.tag_size }

// A spare area's free bytes are any tag, and then the stream.
spec fn Codec.free_in(self, spare: [u8]) -> [u8] { free_bytes(spare, @geometry.reserved) }

spec fn Codec.stored_tag(self, free: [u8]) -> [u8] { free[..min(@geometry.tag_size, free.size)] }

spec fn Codec.stream_in(self, free: [u8]) -> [u8] { free[min(@geometry.tag_size, free.size)..] }

// Where the sectors' check bits end in the stream, and so where a tag's start.
spec fn Codec.end_of_sector_bits(self) -> Int {
  @geometry.page_size / @engine.format().sector_size * @check_bits
}

// The bits of the stream that come after all of the check bits.
spec fn Codec.left_over_bits(self) -> [Int] {
  range_list(@end_of_sector_bits() + @tag_check_bits, 8 * @stream_size())
}

// Whether a spare area with these free bytes is dead.
spec fn Codec.is_dead(self, free: [u8]) -> Bool {
  @geometry.tag_size > 0 and @left_over_bits().size > @strength and every byte in free { byte == 0 }
}

// What a call did

// How many bits differ in the tag and its check bits, between two spare areas' free bytes.
spec fn Codec.changed_in_tag(self, before: [u8], after: [u8]) -> Int {
  code = @tag_code else return 0
  code.changed_in(@stored_tag(before), @stream_in(before), @stored_tag(after), @stream_in(after))
}

spec fn Codec.snapshot(self, page: [u8], free: [u8]) -> Snapshot {
  Snapshot { page, stream: @stream_in(free) }
}

// What differs between a page and its free bytes as they were read, and as they were left.
spec fn Codec.changes(self, old_page: [u8], old_free: [u8], page: [u8], free: [u8]) -> Changes {
  Changes {
    in_sectors: @engine.format()
      .changed_in_each(@snapshot(old_page, old_free), @snapshot(page, free)),
    in_tag: if @geometry.tag_size > 0 { @changed_in_tag(old_free, free) } else { none },
    total: bits_apart(old_page, page) + bits_apart(old_free, free),
    left_all_ones: is_all_ones(page) and is_all_ones(@stored_tag(free)),
  }
}

// Whether two spare areas' free bytes have the same check bits for every sector.
spec fn Codec.have_same_sector_bits(self, before: [u8], after: [u8]) -> Bool {
  every bit in 0..@end_of_sector_bits() {
    bit_at(@stream_in(after), bit) == bit_at(@stream_in(before), bit)
  }
}

spec fn no_search_gave_up() -> Bool {
  Locator.locate never returned none and VectorCode.search never returned none
}

// What a read would do
//
// A claim can't call a step that edits its arguments, so these two call one on copies. That keeps
// them from being spec functions, but only claims use them. They let a claim say that two calls
// agree, and say nothing of whether either is right.

data PredictedRead { outcome: Outcome, page: List<u8>, free: List<u8> }

// What `repair` would return and leave.
fn Codec.predicted_read(self, page: [u8], free: [u8]) -> PredictedRead {
  proved require page.size == @geometry.page_size, free.size == @layout.free_size

  var new_page = copy page, new_free = copy free
  answer = @do_repair(edit new_page, edit new_free)
  PredictedRead { outcome: answer, page: new_page, free: new_free }
}

// What a repair of the tag in these free bytes would find.
fn Codec.predicted_tag(self, free: [u8]) -> Tag {
  proved require free.size == @layout.free_size

  code = @tag_code else return :blank
  var tag = copy free[..@geometry.tag_size], stream = copy free[@geometry.tag_size..]
  repair = code.repair(edit tag, edit stream)
  outcome.tag_of(repair, tag)
}
