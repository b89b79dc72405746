// Protects flash pages with the strongest binary BCH code that fits in their spare bytes.
//
// Each sector of a page has its own check bits, and so does its tag, if it has one. The tag takes
// the first spare bytes that aren't reserved, just as it was given. The rest have the check bits,
// packed end to end and lowest bit first: the sectors' in order, and then the tag's. Bits that are
// left over are ones.
//
// A spare area is dead if every byte that isn't reserved was read as 0x00, and its geometry has a
// tag and more left-over bits than the strength. Its tag is lost. Otherwise a read ignores them.

pub module

must only panic explicitly

// This file has all that a caller can use. steps.stet has the calls' private steps, and terms.stet
// defines the words that their claims use.
part steps, terms

import ./bch/code { Code, is_blank }
import ./bch/divider { Divider }
import ./bch/field { Degree, max_degree, order_of }
import ./bch/format {
  Format, Repair, Snapshot, bits_apart, changes_add_up, flips_in, is_all_ones, no_bits_apart,
  no_sector_changed, only_sector_bits_count, parts_add_up, record_adds_up,
}
import ./bch/locator { Locator }
import ./bch/roots
import ./bch/shape { PageBits, Shapes, check_bits_for, fits, strongest_for }
import ./bch/stream { bit_at }
import ./bch/tag_code { TagCode }
import ./bch/vector/code as vector_code { VectorCode }
import ./bch/vector/divider as vector_divider
import ./bch/vector/roots as vector_roots { RootFinder }
import ./layout {
  Layout, free_bytes, only_free_bytes_count, only_free_bytes_differ, unreserved_below,
}
import ./outcome { Changes, is_account, is_same_tag, sector_changes }

pub type Outcome = outcome.Outcome
pub type Flips = outcome.Flips
pub type TaggedRead = outcome.TaggedRead
pub type Tag = outcome.Tag
pub type TagOutcome = outcome.TagOutcome

// Sizes are in bytes.
pub data Geometry {
  // The data in a page, without its spare area.
  page_size: Size,
  // The piece of a page that's protected and repaired by itself.
  sector_size: Size,
  spare_size: Size,
  // The offsets in the spare area of the bytes to leave alone, such as a bad-block marker.
  reserved: List<Size> = [],
  // The caller's own bytes that are kept and protected with each page, such as its logical number.
  tag_size: Size = 0,
}

// How a codec does its arithmetic. Both ways give the same answers, and read each other's pages.
pub type Arithmetic =
  // By vector instructions, which are emulated where a processor lacks them.
  | vector
  // By looking up bytes and logarithms, which suits any processor.
  | portable

// A codec never changes once it's built, so one can serve every page and thread.
pub type Codec {
  pub readonly geometry: Geometry,
  // The most flips that can be corrected in each sector and in the tag, counting those in its
  // check bits.
  pub readonly strength: Size,
  // How many check bits each sector has.
  pub readonly check_bits: Size,
  // How many check bits the tag has, which is 0 if there's no tag.
  pub readonly tag_check_bits: Size,
  engine: Engine,
  tag_code: TagCode?,
  layout: Layout,
}
  claim @layout.spare_size == @geometry.spare_size and @layout.reserved == @geometry.reserved
  claim @engine.format().sector_size == @geometry.sector_size
  claim @engine.format().check_bits == @check_bits and @engine.format().strength == @strength
  claim @engine.format().fits(@geometry.page_size, @stream_size()) and @geometry.page_size > 0
  claim @strength > 0
  claim (@tag_code is none) == (@geometry.tag_size == 0)
  claim if @tag_code is some(code) {
    code.fits(@geometry.tag_size, @stream_size())
      and code.first_bit == @end_of_sector_bits()
      and code.check_bits == @tag_check_bits
      and code.strength == @strength
  }

// Builds the strongest code that fits, and its tables. Choose `:portable` for WebAssembly,
// JavaScript or a script, where the default is many times slower.
pub fn Codec.new(take geometry: Geometry, arithmetic: Arithmetic = :vector) -> Codec
    fails BadGeometry {
  spec data_bits = 8 * old geometry.sector_size
  spec room = room_per_sector(old geometry)

  claim if succeeds {
    result.geometry == old geometry and 1 <= result.strength and result.check_bits <= room
  }

  claim if succeeds {
    any degree: Degree {
      fits(degree, result.strength, data_bits, room)
        and result.check_bits == check_bits_for(degree, result.strength)
    }
  }

  // No code that fits is stronger, and there's only said to be no room if none corrects a flip.
  claim every degree: Degree {
    every strength: Size {
      if old geometry.tag_size == 0 and strength >= 1 and fits(degree, strength, data_bits, room) {
        if succeeds { strength <= result.strength } else { never fails :no_room }
      }
    }
  }

  // The same goes for the pair of codes that a geometry with a tag has.
  claim if succeeds and old geometry.tag_size > 0 {
    any degree: Degree {
      any tag_degree: Degree {
        fits_with_tag(old geometry, degree, tag_degree, result.strength)
          and result.check_bits == check_bits_for(degree, result.strength)
          and result.tag_check_bits == check_bits_for(tag_degree, result.strength)
      }
    }
  }

  claim every degree: Degree {
    every tag_degree: Degree {
      every strength: Size {
        if strength >= 1 and fits_with_tag(old geometry, degree, tag_degree, strength) {
          if succeeds { strength <= result.strength } else { never fails :no_room }
        }
      }
    }
  }

  // A geometry that's within the documented limits is only refused for lack of room.
  claim if is_within_limits(old geometry) {
    never fails :uneven_sectors | :reserved_outside_spare(_) | :sector_too_large | :tag_too_large
  } else {
    fails
  }

  Geometry { page_size, sector_size, spare_size, reserved, tag_size } = geometry
  if page_size == 0 or sector_size == 0 or page_size % sector_size != 0 { fail :uneven_sectors }
  if reserved.first_where(offset => offset >= spare_size) is some(outside) {
    fail :reserved_outside_spare(outside)
  }

  if tag_size > sector_size { fail :tag_too_large }
  layout = Layout.new(spare_size, reserved)
  sector_count = page_size / sector_size
  room = 8 * max(layout.free_size - tag_size, 0)

  // Beyond this, the strongest code could need a larger field than there are tables for.
  (sector_bits, tag_bits) = (8 * sector_size, 8 * tag_size)
  if sector_bits + room / sector_count > order_of(max_degree) { fail :sector_too_large }

  Shapes { sector, tag } = strongest_for(PageBits { sector_count, sector_bits, tag_bits, room })
  if sector.strength == 0 { fail :no_room }

  engine: Engine = if arithmetic is :vector and vector_code.covers(sector) {
    :vector(VectorCode.new(sector, sector_size))
  } else {
    :portable(Code.new(sector, sector_size))
  }

  tag_code: TagCode? = if tag_size > 0 {
    TagCode.new(tag, tag_size, sector_count * sector.check_bits)
  } else {
    none
  }

  Codec {
    geometry,
    strength: sector.strength,
    check_bits: sector.check_bits,
    tag_check_bits: tag.check_bits,
    engine,
    tag_code,
    layout,
  }
}

// Fills the spare bytes that aren't reserved with the page's check bits. If the geometry has a tag,
// this refuses the page for lack of one.
pub fn Codec.encode(self, page: [u8], edit spare: [u8]) fails WrongSize {
  claim fails == (not @are_sizes_right(page, spare) or @geometry.tag_size > 0)
  claim if fails { spare == old spare }
  claim never panics
  claim terminates
  claim every offset in @geometry.reserved { spare.get(offset) == (old spare).get(offset) }

  @check_sizes(page, spare)
  check_size(:tag, @geometry.tag_size, 0)
  @layout.edit_free_bytes(edit spare, (edit free) => @encode_sectors(page, edit free))
}

// Fills the spare bytes that aren't reserved with the tag, the page's check bits and the tag's.
pub fn Codec.encode_with_tag(self, page: [u8], tag: [u8], edit spare: [u8])
    fails WrongSize | BlankTag {
  claim fails
    == (not @are_sizes_right(page, spare)
      or tag.size != @geometry.tag_size
      or (tag.size > 0 and is_all_ones(tag)))
  claim if fails { spare == old spare }
  claim never panics
  claim terminates
  claim every offset in @geometry.reserved { spare.get(offset) == (old spare).get(offset) }
  claim if succeeds { @stored_tag(@free_in(spare)) == tag }

  @check_sizes(page, spare)
  check_size(:tag, @geometry.tag_size, tag.size)
  code = @tag_code else return @encode(page, edit spare)
  if is_blank(tag) { fail BlankTag {} }

  @layout.edit_free_bytes(
    edit spare,
    (edit free) => @do_encode_with_tag(code, page, tag, edit free),
  )
}

// Undoes the flips in a page that was just read, in its tag if it has one, and in their check bits.
//
// A sector with more flips than the strength is nearly always found to be unrecoverable by a strong
// code, but no BCH code can promise that: it may be taken for other data that has few flips.
pub fn Codec.repair(self, edit page: [u8], edit spare: [u8]) -> Outcome fails WrongSize {
  claim fails == not @are_sizes_right(page, spare)
  claim if fails { page == old page and spare == old spare }
  claim every offset in @geometry.reserved { spare.get(offset) == (old spare).get(offset) }

  // The outcome, its counts and its advice tell just what was done. See `is_account`.
  claim if succeeds {
    is_account(result, @changes(old page, @free_in(old spare), page, @free_in(spare)), @strength)
  }

  // That account is of the free bytes, but its total is true of the whole spare area too.
  claim if succeeds and result is :corrected(flips) | :erased(flips) {
    flips.total == bits_apart(old page, page) + bits_apart(old spare, spare)
  }

  claim if succeeds and result is :clean { page == old page and spare == old spare }

  // If a search gives up on any sector or the tag, the page never passes for a good one.
  claim if succeeds and result is not :unrecoverable(_) { no_search_gave_up() }

  // Nor does a page whose spare area is dead.
  claim if succeeds and @is_dead(@free_in(old spare)) { result is :unrecoverable(_) }

  // The read follows from the page and the free bytes alone.
  claim if succeeds {
    expected = @predicted_read(old page, @free_in(old spare))
    result == expected.outcome and page == expected.page and @free_in(spare) == expected.free
  }

  // However the spare area is laid out, the page is divided at most once, and so is a tag.
  claim if succeeds { TagCode.repair.calls.size == Int(@geometry.tag_size > 0) }
  claim Divider.remainders.calls.size + vector_divider.Divider.divide_each.calls.size
    <= 1 + Int(@geometry.tag_size > 0)

  // Whatever bytes are read, only a search can panic, and only if a fact of algebra were false.
  claim never panics except [
    roots.Splitter.split,
    VectorCode.search,
    RootFinder.solve,
    "deep recursion",
  ]
  claim terminates

  @check_sizes(page, spare)
  answer = @layout.edit_free_bytes(edit spare, (edit free) => @do_repair(edit page, edit free))

  proof only_free_bytes_differ(spare.size, old spare, spare, @geometry.reserved)
  proof no_bits_apart(old page, page)
  proof no_bits_apart(old spare, spare)
  answer
}

// Does just what `repair` does, and also returns the tag, or says that it's blank or lost.
pub fn Codec.repair_with_tag(self, edit page: [u8], edit spare: [u8]) -> TaggedRead
    fails WrongSize | NoTag {
  claim fails == (not @are_sizes_right(page, spare) or @geometry.tag_size == 0)
  claim if fails { page == old page and spare == old spare }
  claim every offset in @geometry.reserved { spare.get(offset) == (old spare).get(offset) }

  // So what's claimed of `repair`'s outcome, and of what it leaves, is true here too.
  claim if succeeds {
    expected = @predicted_read(old page, @free_in(old spare))
    result.outcome == expected.outcome
      and page == expected.page
      and @free_in(spare) == expected.free
  }

  claim if succeeds {
    stored = @stored_tag(@free_in(spare))
    match result.tag {
      :written(bytes) => bytes == stored and not is_all_ones(bytes)
      :blank => is_all_ones(stored)
      :lost => result.outcome is :unrecoverable(_)
        and @changed_in_tag(@free_in(old spare), @free_in(spare)) == 0
    }
  }

  // An unrecoverable page has something named as lost.
  claim if succeeds and result.outcome is :unrecoverable([]) { result.tag is :lost }

  // The tag follows from the free bytes alone, whatever the page's data is like.
  claim if succeeds { result.tag == @predicted_tag(@free_in(old spare)) }
  claim if succeeds and @is_dead(@free_in(old spare)) { result.tag is :lost }

  claim if succeeds { TagCode.repair.calls.size == 1 }
  claim Divider.remainders.calls.size + vector_divider.Divider.divide_each.calls.size <= 2
  claim never panics except [
    roots.Splitter.split,
    VectorCode.search,
    RootFinder.solve,
    "deep recursion",
  ]
  claim terminates

  code = @tag_code else fail NoTag {}
  @check_sizes(page, spare)
  @layout.edit_free_bytes(
    edit spare,
    (edit free) => @do_repair_with_tag(code, edit page, edit free),
  )
}

// Undoes the flips in just the tag and its check bits, so it needs none of the page's data.
pub fn Codec.repair_tag(self, edit spare: [u8]) -> TagOutcome fails WrongSize | NoTag {
  claim fails == (spare.size != @geometry.spare_size or @geometry.tag_size == 0)
  claim if fails or result is :clean(_) | :unrecoverable { spare == old spare }

  // No bit is changed outside the tag and its check bits.
  claim every offset in @geometry.reserved { spare.get(offset) == (old spare).get(offset) }
  claim if succeeds and @tag_code is some(code) {
    code.is_only_change(@stream_in(@free_in(old spare)), @stream_in(@free_in(spare)))
  }

  claim if succeeds and result is :corrected(_, flips) | :blank(flips) {
    flips.total == @changed_in_tag(@free_in(old spare), @free_in(spare))
      and flips.in_worst_sector == flips.total <= @strength
      and flips.should_rewrite == (4 * flips.total >= 3 * @strength)
      and (flips.total > 0 or result is :blank(_))
  }

  claim if succeeds and result is :clean(bytes) | :corrected(bytes, _) {
    bytes == @stored_tag(@free_in(spare)) and not is_all_ones(bytes)
  }

  claim if succeeds and result is :blank(_) { is_all_ones(@stored_tag(@free_in(spare))) }
  claim if succeeds and result is not :unrecoverable { no_search_gave_up() }
  claim if succeeds { is_same_tag(result, @predicted_tag(@free_in(old spare))) }

  // A dead spare area never gives a tag. Any other only loses it if a search gives up.
  claim if succeeds and @is_dead(@free_in(old spare)) { result is :unrecoverable }
  claim if succeeds and result is :unrecoverable and no_search_gave_up() {
    @is_dead(@free_in(old spare))
  }

  // A write leaves the left-over bits as ones, so no flips within the strength can pass for that.
  claim if succeeds and result is :unrecoverable and no_search_gave_up() {
    @left_over_bits().count(bit => not bit_at(@stream_in(@free_in(old spare)), bit)) > @strength
  }

  claim Divider.remainders.calls.size <= 1
  claim never panics except [roots.Splitter.split, "deep recursion"]
  claim terminates

  code = @tag_code else fail NoTag {}
  check_size(:spare, @geometry.spare_size, spare.size)
  answer = @layout.edit_free_bytes(edit spare, (edit free) => @do_repair_tag(code, edit free))
  proof only_free_bytes_count(spare.size, old spare, spare, @geometry.reserved)
  answer
}

// Readies a page that was just read to be written to another block, with a new tag. It repairs the
// page and answers as `repair_with_tag` does, so the tag that it returns is the old one.
//
// The spare area is left as `encode_with_tag` would leave it, except that a lost sector keeps the
// check bits that were read. New ones would make its bad data read as clean. A sector that's
// repaired wrongly does read as clean afterward, so with a weak code, test a checksum of your own
// before you write the page.
pub fn Codec.prepare_move(self, edit page: [u8], edit spare: [u8], new_tag: [u8]) -> TaggedRead
    fails WrongSize | NoTag | BlankTag {
  claim if @geometry.tag_size == 0 {
    fails NoTag
  } else if not @are_sizes_right(page, spare) or new_tag.size != @geometry.tag_size {
    fails WrongSize
  } else if is_all_ones(new_tag) {
    fails BlankTag
  } else {
    succeeds
  }

  claim if fails { page == old page and spare == old spare }
  claim every offset in @geometry.reserved { spare.get(offset) == (old spare).get(offset) }
  claim if succeeds { @stored_tag(@free_in(spare)) == new_tag }
  claim if succeeds and @is_dead(@free_in(old spare)) { result.tag is :lost }

  // The answer, the page and the sectors' check bits are just what a read would give.
  claim if succeeds {
    expected = @predicted_read(old page, @free_in(old spare))
    result.outcome == expected.outcome
      and result.tag == @predicted_tag(@free_in(old spare))
      and page == expected.page
      and @have_same_sector_bits(expected.free, @free_in(spare))
  }

  // Bad data never gets good check bits.
  claim if succeeds and result.outcome is :unrecoverable(lost) {
    @changes(old page, @free_in(old spare), page, @free_in(spare)).leave_alone(lost)
  }

  // The old tag and the new one are divided once each, and the page at most once.
  claim if succeeds {
    TagCode.repair.calls.size == 1 and TagCode.encode.calls.size == 1
  }

  claim Divider.remainders.calls.size + vector_divider.Divider.divide_each.calls.size <= 3
  claim never panics except [
    roots.Splitter.split,
    VectorCode.search,
    RootFinder.solve,
    "deep recursion",
  ]
  claim terminates

  code = @tag_code else fail NoTag {}
  @check_sizes(page, spare)
  check_size(:tag, @geometry.tag_size, new_tag.size)
  if is_blank(new_tag) { fail BlankTag {} }

  @layout.edit_free_bytes(
    edit spare,
    (edit free) => @do_prepare_move(code, edit page, edit free, new_tag),
  )
}

// A rewrite is advised once any sector, or the tag, has this many flips: three quarters of the
// strength, rounded up. For another policy, compare a read's `in_worst_sector` with `strength`
// yourself.
pub fn Codec.rewrite_threshold(self) -> Size { @strength - @strength / 4 }

// Why a geometry or a call is refused

pub type BadGeometry =
  | uneven_sectors
  | reserved_outside_spare(Size)
  | no_room
  | sector_too_large
  | tag_too_large

BadGeometry is Shown {
  fn text(self) -> Text {
    match self {
      :uneven_sectors => "a page has to be one or more whole sectors"
      :reserved_outside_spare(offset) => "reserved byte {offset} is outside the spare area"
      :no_room => "the free spare bytes are too few to correct even one flip in each sector"
      :sector_too_large => "a sector and its share of the free spare bytes have to be under 128 KiB"
      :tag_too_large => "a tag can't be larger than a sector"
    }
  }
}

// A buffer wasn't the size that the geometry gives.
pub data WrongSize { buffer: Buffer, expected: Size, actual: Size }
pub type Buffer = page | spare | tag

WrongSize is Shown {
  fn text(self) -> Text {
    "the {@buffer.name} buffer has {@actual} bytes, but needs {@expected}"
  }
}

// A tag to be written was all 0xFF, so it would have read back as no tag at all.
pub data BlankTag {}

BlankTag is Shown {
  fn text(self) -> Text {
    "a tag can't be all 0xFF, since that's how an erased one reads"
  }
}

// A tag was asked for, but the geometry has none.
pub data NoTag {}

NoTag is Shown {
  fn text(self) -> Text { "this geometry has no tag to read" }
}
