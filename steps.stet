// The private steps of the calls in flashbch.stet.
//
// A call checks its arguments, and then hands the spare area's free bytes to the step that has its
// name with `do_` in front. Those bytes are any tag, and then the stream of check bits. A read goes
// down through these steps, which are in the same order below:
//
//   do_prepare_move -> do_repair_with_tag -> correct_tag_and_sectors
//   do_repair -> correct_tag_and_sectors, or just correct_sectors if there's no tag
//   correct_tag_and_sectors -> TagCode.repair, and then correct_sectors
//   correct_sectors -> Code.repair, or VectorCode.scan and VectorCode.repair
//   do_repair_tag -> TagCode.repair
part of flashbch

type Engine = vector(VectorCode) | portable(Code)

fn Codec.check_sizes(self, page: [u8], spare: [u8]) fails WrongSize {
  check_size(:page, @geometry.page_size, page.size)
  check_size(:spare, @geometry.spare_size, spare.size)
}

fn check_size(buffer: Buffer, expected: Size, actual: Size) fails WrongSize {
  if actual != expected { fail WrongSize { buffer, expected, actual } }
}

// Writing

fn Codec.do_encode_with_tag(self, code: TagCode, page: [u8], tag: [u8], edit free: [u8]) {
  proved require page.size == @geometry.page_size, tag.size == @geometry.tag_size
  proved require @has_code(code), free.size == @layout.free_size

  free[..tag.size].copy_from(tag)
  @encode_sectors(page, edit free[tag.size..])
  code.encode(tag, edit free[tag.size..])
}

// This is all that `encode` has to do, since with no tag the free bytes are all stream.
fn Codec.encode_sectors(self, page: [u8], edit stream: [u8]) {
  proved require page.size == @geometry.page_size, stream.size == @stream_size()

  match @engine {
    :vector(code) => code.encode(page, edit stream)
    :portable(code) => code.encode(page, edit stream)
  }
}

// Reading and moving

fn Codec.do_prepare_move(
  self,
  code: TagCode,
  edit page: [u8],
  edit free: [u8],
  new_tag: [u8],
) -> TaggedRead {
  spec expected = @predicted_read(old page, old free)

  proved require page.size == @geometry.page_size, new_tag.size == @geometry.tag_size
  proved require @has_code(code), free.size == @layout.free_size
  claim @stored_tag(free) == new_tag and result.tag == @predicted_tag(old free)
  claim result.outcome == expected.outcome and page == expected.page
  claim @have_same_sector_bits(expected.free, free)
  claim if result.outcome is :unrecoverable(lost) {
    @changes(old page, old free, page, free).leave_alone(lost)
  }

  // A repaired sector already has the check bits that a write would give it.
  found = @do_repair_with_tag(code, edit page, edit free)
  prove free == expected.free
  free[..new_tag.size].copy_from(new_tag)
  code.encode(new_tag, edit free[new_tag.size..])

  // The read left the lost sectors alone, and the new tag doesn't reach their check bits.
  spec as_read = @snapshot(old page, old free)
  proof only_sector_bits_count(
    @engine.format(),
    @snapshot(page, expected.free),
    @snapshot(page, free),
    as_read,
  )
  found
}

fn Codec.do_repair_with_tag(self, code: TagCode, edit page: [u8], edit free: [u8]) -> TaggedRead {
  proved require page.size == @geometry.page_size, free.size == @layout.free_size, @has_code(code)

  (whole, tag) = @correct_tag_and_sectors(code, edit page, edit free)
  TaggedRead { outcome: whole, tag: outcome.tag_of(tag, free[..@geometry.tag_size]) }
}

fn Codec.do_repair(self, edit page: [u8], edit free: [u8]) -> Outcome {
  proved require page.size == @geometry.page_size, free.size == @layout.free_size
  claim is_account(result, @changes(old page, old free, page, free), @strength)

  code = @tag_code else return @correct_sectors(edit page, edit free)
  @correct_tag_and_sectors(code, edit page, edit free).0
}

// Returns the whole page's outcome, and the tag's repair.
fn Codec.correct_tag_and_sectors(
  self,
  code: TagCode,
  edit page: [u8],
  edit free: [u8],
) -> (Outcome, Repair?) {
  proved require page.size == @geometry.page_size, free.size == @layout.free_size, @has_code(code)
  claim is_account(result.0, @changes(old page, old free, page, free), @strength)
  claim if result.0 is :unrecoverable([]) { result.1 is none }
  claim if result.1 is some(repair) {
    repair.is_blank == is_all_ones(@stored_tag(free))
  } else {
    result.0 is :unrecoverable(_) and @changed_in_tag(old free, free) == 0
  }

  claim outcome.tag_of(result.1, free[..@geometry.tag_size]) == @predicted_tag(old free)

  // The tag goes first, since a spare area is dead or not as it was read, and a sector's repair can
  // change its check bits.
  size = @geometry.tag_size
  spec as_read = Snapshot { page, stream: free[size..] }
  tag = code.repair(edit free[..size], edit free[size..])
  spec between = Snapshot { page, stream: free[size..] }
  sectors = @correct_sectors(edit page, edit free[size..])
  spec as_left = Snapshot { page, stream: free[size..] }

  // The two repairs change different bits, so each one's account is still true of both together.
  prove @stream_in(old free) == as_read.stream and @stream_in(free) == as_left.stream
  prove @changed_in_tag(old free, free) == flips_in(tag)
      and bits_apart(old free, free)
        == flips_in(tag) + bits_apart(between.stream, as_left.stream) by {
    parts_add_up(old free, free, size)
    changes_add_up(as_read.stream, between.stream, as_left.stream, code.first_bit, code.end())
  }

  whole = outcome.with_tag(sectors, tag, @rewrite_threshold())
  spec without_tag = sector_changes(@engine.format(), between, as_left)
  spec changes = @changes(old page, old free, page, free)
  prove every index in 0..without_tag.in_sectors.size {
    if without_tag.total == 0 { without_tag.in_sectors[index] == 0 }
  } by {
    no_sector_changed(@engine.format(), index, between, as_left)
  }

  prove is_account(whole, changes, @strength) by {
    only_sector_bits_count(@engine.format(), as_read, between, as_left)
    outcome.tag_joins_account(
      whole,
      sectors,
      tag,
      @rewrite_threshold(),
      @strength,
      without_tag,
      changes,
    )
  }

  (whole, tag)
}

// Repairs just the sectors, by whichever arithmetic the codec has.
fn Codec.correct_sectors(self, edit page: [u8], edit stream: [u8]) -> Outcome {
  spec as_read = Snapshot { page: old page, stream: old stream }

  proved require page.size == @geometry.page_size, stream.size == @stream_size()
  claim is_account(
    result,
    sector_changes(@engine.format(), as_read, Snapshot { page, stream }),
    @strength,
  )
  claim every bit in @end_of_sector_bits()..8 * stream.size {
    bit_at(stream, bit) == bit_at(old stream, bit)
  }

  claim result is :unrecoverable(_) or no_search_gave_up()

  // A page is divided just once, and flips are only looked for if that leaves a remainder.
  claim Divider.remainders.calls.size + vector_divider.Divider.divide_each.calls.size <= 1
  claim before Locator.locate(_, remainder, _) {
    any word in remainder { word != 0 }
  }

  claim before VectorCode.repair(_, scan, _, _) { scan.has_flips() }

  threshold = @rewrite_threshold()
  repairs = match @engine {
    :portable(code) => code.repair(edit page, edit stream)
    :vector(code) => {
      scan = code.scan(page, stream)
      if not scan.has_flips() {
        // With no flips to tell its sectors apart, the page counts as one.
        whole = outcome.summarize([some(Repair { flips: 0, is_blank: scan.is_blank })], threshold)
        proof outcome.no_flips_is_account(whole, @engine.format(), as_read)
        return whole
      }

      code.repair(scan, edit page, edit stream)
    }
  }

  spec as_left = Snapshot { page, stream }
  proof record_adds_up(@engine.format(), repairs, as_read, as_left)
  summary = outcome.summarize(repairs, threshold)
  proof outcome.summary_is_account(summary, repairs, threshold, @engine.format(), as_read, as_left)
  summary
}

fn Codec.do_repair_tag(self, code: TagCode, edit free: [u8]) -> TagOutcome {
  proved require free.size == @layout.free_size, @has_code(code)

  size = @geometry.tag_size
  tag = code.repair(edit free[..size], edit free[size..])
  outcome.tag_alone(tag, free[..size], @rewrite_threshold())
}
