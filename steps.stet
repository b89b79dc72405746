// The private steps of the calls in flashbch.stet.
part of flashbch

type Engine = vector(VectorCode) | portable(Code)

fn Codec.check_sizes(self, page: [u8], spare: [u8]) fails WrongSize {
  check_size(:page, @geometry.page_size, page.size)
  check_size(:spare, @geometry.spare_size, spare.size)
}

fn check_size(buffer: Buffer, expected: Size, actual: Size) fails WrongSize {
  if actual != expected { fail WrongSize { buffer, expected, actual } }
}

fn Codec.encode_tagged(self, code: TagCode, page: [u8], tag: [u8], edit free: [u8]) {
  proved require page.size == @geometry.page_size, tag.size == @geometry.tag_size
  proved require @has_code(code), free.size == @layout.free_size

  free[..tag.size].copy_from(tag)
  @encode_stream(page, edit free[tag.size..])
  code.encode(tag, edit free[tag.size..])
}

fn Codec.encode_stream(self, page: [u8], edit stream: [u8]) {
  proved require page.size == @geometry.page_size, stream.size == @stream_size()

  match @engine {
    :vector(code) => code.encode(page, edit stream)
    :portable(code) => code.encode(page, edit stream)
  }
}

fn Codec.repair_free(self, edit page: [u8], edit free: [u8]) -> Outcome {
  proved require page.size == @geometry.page_size, free.size == @layout.free_size

  code = @tag_code else return @repair_stream(edit page, edit free)
  @repair_tagged(code, edit page, edit free).0
}

fn Codec.read_tagged(self, code: TagCode, edit page: [u8], edit free: [u8]) -> TaggedRead {
  proved require page.size == @geometry.page_size, free.size == @layout.free_size, @has_code(code)

  (whole, tag) = @repair_tagged(code, edit page, edit free)
  TaggedRead { outcome: whole, tag: outcome.tag_of(tag, free[..@geometry.tag_size]) }
}

fn Codec.read_tag_alone(self, code: TagCode, edit free: [u8]) -> TagOutcome {
  proved require free.size == @layout.free_size, @has_code(code)

  size = @geometry.tag_size
  tag = code.repair(edit free[..size], edit free[size..])
  outcome.tag_alone(tag, free[..size], @rewrite_threshold())
}

// Returns the whole page's outcome, and the tag's repair.
fn Codec.repair_tagged(
  self,
  code: TagCode,
  edit page: [u8],
  edit free: [u8],
) -> (Outcome, Repair?) {
  proved require page.size == @geometry.page_size, free.size == @layout.free_size, @has_code(code)
  claim @is_account_of(result.0, old page, old free, page, free)
  claim if result.0 is :corrected(flips) | :erased(flips) {
    flips.should_rewrite == (4 * flips.in_worst_sector >= 3 * @strength)
      and flips.total == bits_apart(old page, page) + bits_apart(old free, free)
  }

  claim if result.0 is :clean { bits_apart(old page, page) + bits_apart(old free, free) == 0 }
  claim if result.0 is not :unrecoverable(_) {
    (result.0 is :erased(_)) == (is_all_ones(page) and is_all_ones(@stored_tag(free)))
  }

  claim if result.0 is :unrecoverable([]) { result.1 is none }
  claim if result.1 is some(repair) {
    repair.is_blank == is_all_ones(@stored_tag(free))
  } else {
    result.0 is :unrecoverable(_) and @changed_in_tag(old free, free) == 0
  }

  claim outcome.tag_of(result.1, free[..@geometry.tag_size]) == @tag_found(old free)

  // The tag goes first, since a spare area is dead or not as it was read, and a sector's repair can
  // change its check bits.
  size = @geometry.tag_size
  spec as_read = Snapshot { page, stream: free[size..] }
  tag = code.repair(edit free[..size], edit free[size..])
  spec between = Snapshot { page, stream: free[size..] }
  sectors = @repair_stream(edit page, edit free[size..])
  spec as_left = Snapshot { page, stream: free[size..] }

  // The two repairs change different bits, so each one's account is still true of both together.
  prove @stream_in(old free) == as_read.stream and @stream_in(free) == as_left.stream
  prove @changed_in_tag(old free, free) == flips_in(tag)
      and bits_apart(old free, free)
        == flips_in(tag) + bits_apart(between.stream, as_left.stream) by {
    parts_add_up(old free, free, size)
    changes_add_up(as_read.stream, between.stream, as_left.stream, code.first_bit, code.end())
  }

  whole = outcome.with_tag(sectors, tag, @rewrite_threshold())
  prove is_tagged_account(whole, @engine.format(), as_read, as_left, flips_in(tag)) by {
    outcome.tag_joins_account(whole, sectors, tag, @engine.format(), as_read, between, as_left)
  }

  (whole, tag)
}

// Repairs just the sectors.
fn Codec.repair_stream(self, edit page: [u8], edit stream: [u8]) -> Outcome {
  spec as_read = Snapshot { page: old page, stream: old stream }

  proved require page.size == @geometry.page_size, stream.size == @stream_size()
  claim is_account(result, @engine.format(), as_read, Snapshot { page, stream })
  claim every bit in page.size / @geometry.sector_size * @check_bits..8 * stream.size {
    bit_at(stream, bit) == bit_at(old stream, bit)
  }

  claim result is :unrecoverable(_) or no_search_gave_up()
  claim if result is :corrected(flips) | :erased(flips) {
    flips.should_rewrite == (4 * flips.in_worst_sector >= 3 * @strength)
  }

  // A page is divided just once, and flips are only looked for if that leaves a remainder.
  claim Divider.remainders.calls.size + vector_divider.Divider.divide_each.calls.size <= 1
  claim before Locator.locate(_, remainder, _) {
    any word in remainder { word != 0 }
  }

  claim before VectorCode.repair(_, scan, _, _) { scan.has_flips() }

  threshold = @rewrite_threshold()
  repairs = match @engine {
    :portable(code) => code.repair(edit page, edit stream)
    :vector(code) => {
      scan = code.scan(page, stream)
      if not scan.has_flips() {
        // With no flips to tell its sectors apart, the page counts as one.
        whole = outcome.summarize([some(Repair { flips: 0, is_blank: scan.is_blank })], threshold)
        proof outcome.no_flips_is_account(whole, @engine.format(), as_read)
        return whole
      }

      code.repair(scan, edit page, edit stream)
    }
  }

  spec as_left = Snapshot { page, stream }
  proof record_adds_up(@engine.format(), repairs, as_read, as_left)
  summary = outcome.summarize(repairs, threshold)
  proof outcome.summary_is_account(summary, repairs, threshold, @engine.format(), as_read, as_left)
  summary
}

fn Codec.retag(self, code: TagCode, edit page: [u8], edit free: [u8], new_tag: [u8]) -> TaggedRead {
  spec repaired = @repaired(old page, old free)

  proved require page.size == @geometry.page_size, new_tag.size == @geometry.tag_size
  proved require @has_code(code), free.size == @layout.free_size
  claim @stored_tag(free) == new_tag and result.tag == @tag_found(old free)
  claim result.outcome == repaired.0 and page == repaired.1
  claim @have_same_sector_bits(repaired.2, free)
  claim if result.outcome is :unrecoverable(lost) {
    @are_left_as_read(lost, old page, old free, page, free)
  }

  // A repaired sector already has the check bits that a write would give it.
  found = @read_tagged(code, edit page, edit free)
  prove free == repaired.2
  free[..new_tag.size].copy_from(new_tag)
  code.encode(new_tag, edit free[new_tag.size..])

  // The read left the lost sectors alone, and the new tag doesn't reach their check bits.
  spec as_read = Snapshot { page: old page, stream: @stream_in(old free) }
  spec between = Snapshot { page, stream: @stream_in(repaired.2) }
  spec as_left = Snapshot { page, stream: @stream_in(free) }
  spec in_tag = @changed_in_tag(old free, repaired.2)
  proof outcome.losses_stay(found.outcome, @engine.format(), as_read, between, as_left, in_tag)
  found
}
