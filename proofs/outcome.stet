// Why summing up the sectors gives a true account of the page.
part of outcome

pub proof fn summary_is_account(
  summary: Outcome,
  sectors: [Repair?],
  threshold: Size,
  format: Format,
  before: Snapshot,
  after: Snapshot,
) {
  require format.is_record(sectors, before, after), 0 < sectors.size <= Size.max_items()
  require sectors.sum(sector => flips_in(sector)) <= 1 << 56
  require summarize(sectors, threshold) returns _, summary == summarize(sectors, threshold)
  claim is_account(summary, format, before, after)

  prove sectors.size == before.page.size / format.sector_size and every index in 0..sectors.size {
    flips_in(sectors[index]) == format.changed_in(index, before, after) <= format.strength
  }

  if summary is :unrecoverable(lost) { return }

  record_adds_up(format, sectors, before, after)
  record_finds_blanks(format, sectors, before, after)
}

pub proof fn no_flips_is_account(outcome: Outcome, format: Format, stored: Snapshot) {
  require stored.page.size >= format.sector_size
  require if is_all_ones(stored.page) {
    outcome is :erased(Flips { total: 0, in_worst_sector: 0, .. })
  } else {
    outcome is :clean
  }

  claim is_account(outcome, format, stored, stored)

  nothing_changed(format, 0, stored)
}
