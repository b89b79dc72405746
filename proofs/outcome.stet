// Why summing up the sectors gives a true account of the page.
part of outcome

pub proof fn summary_is_account(
  summary: Outcome,
  sectors: [Repair?],
  threshold: Size,
  format: Format,
  before: Snapshot,
  after: Snapshot,
) {
  require format.is_record(sectors, before, after), 0 < sectors.size <= Size.max_items()
  require sectors.sum(sector => flips_in(sector)) <= 1 << 56
  require summarize(sectors, threshold) returns _, summary == summarize(sectors, threshold)
  claim is_account(summary, format, before, after)

  prove sectors.size == before.page.size / format.sector_size and every index in 0..sectors.size {
    flips_in(sectors[index]) == format.changed_in(index, before, after) <= format.strength
  }

  if summary is :unrecoverable(lost) { return }

  record_adds_up(format, sectors, before, after)
  record_finds_blanks(format, sectors, before, after)
}

pub proof fn no_flips_is_account(outcome: Outcome, format: Format, stored: Snapshot) {
  require stored.page.size >= format.sector_size
  require if is_all_ones(stored.page) {
    outcome is :erased(Flips { total: 0, in_worst_sector: 0, .. })
  } else {
    outcome is :clean
  }

  claim is_account(outcome, format, stored, stored)

  nothing_changed(format, 0, stored)
}

// Whether a page's counts and losses are those of its sectors and its tag together.
pub spec fn is_with_tag(whole: Outcome, sectors: Outcome, tag: Repair?) -> Bool {
  worst = if sectors is :corrected(flips) | :erased(flips) { flips.in_worst_sector } else { 0 }
  match whole {
    :clean => true
    :corrected(flips) | :erased(flips) => sectors is not :unrecoverable(_)
      and flips.in_worst_sector == max(worst, flips_in(tag))
      and (whole is :erased(_) or flips.total > 0)
    :unrecoverable(lost) => whole == sectors or (lost.size == 0 and tag is none)
  }
}

// `between` is what was left once the tag had been repaired, and before the sectors were.
pub proof fn tag_joins_account(
  whole: Outcome,
  sectors: Outcome,
  tag: Repair?,
  format: Format,
  before: Snapshot,
  between: Snapshot,
  after: Snapshot,
) {
  spec count = before.page.size / format.sector_size

  require format.fits(before.page.size, before.stream.size), count > 0
  require is_with_tag(whole, sectors, tag), flips_in(tag) <= format.strength
  require is_account(sectors, format, between, after), before.page == between.page
  require after.page.size == before.page.size
  require after.stream.size == between.stream.size == before.stream.size
  require every bit in 0..count * format.check_bits {
    bit_at(between.stream, bit) == bit_at(before.stream, bit)
  }

  claim is_tagged_account(whole, format, before, after, flips_in(tag))

  prove every index in 0..count {
    format.changed_in(index, before, after) == format.changed_in(index, between, after)
  }

  if sectors is not :clean { return }
  prove every index in 0..count { format.changed_in(index, between, after) == 0 } by {
    no_sector_changed(format, index, between, after)
  }
}

// A change that's past the sectors' check bits leaves the lost ones as they were read.
pub proof fn losses_stay(
  whole: Outcome,
  format: Format,
  before: Snapshot,
  between: Snapshot,
  after: Snapshot,
  in_tag: Int,
) {
  spec count = before.page.size / format.sector_size

  require is_tagged_account(whole, format, before, between, in_tag), after.page == between.page
  require every bit in 0..count * format.check_bits {
    bit_at(after.stream, bit) == bit_at(between.stream, bit)
  }

  claim if whole is :unrecoverable(lost) {
    every index in lost { format.changed_in(index, before, after) == 0 }
  }
}
