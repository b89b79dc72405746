// Why summing up the sectors gives a true account of the page.
part of outcome

pub proof fn summary_is_account(
  summary: Outcome,
  sectors: [Repair?],
  threshold: Size,
  format: Format,
  before: Snapshot,
  after: Snapshot,
) {
  require format.is_record(sectors, before, after), 0 < sectors.size <= Size.max_items()
  require sectors.sum(sector => flips_in(sector)) <= 1 << 56
  require summarize(sectors, threshold) returns _, summary == summarize(sectors, threshold)
  claim is_account(summary, format, before, after)

  prove sectors.size == before.page.size / format.sector_size and every index in 0..sectors.size {
    flips_in(sectors[index]) == format.changed_in(index, before, after) <= format.strength
  } by {
    unfold format.is_record(sectors, before, after)
  }

  if summary is :unrecoverable(lost) {
    prove every index in lost { lost.has(index) and sectors[index] is none }
    prove lost.size > 0
    return
  }

  record_adds_up(format, sectors, before, after)
  record_finds_blanks(format, sectors, before, after)
  prove (summary is :erased(_)) == is_all_ones(after.page)
  prove if summary is :clean { sectors.sum(sector => flips_in(sector)) == 0 }
  prove if summary is :corrected(flips) | :erased(flips) {
    any index in 0..sectors.size { flips_in(sectors[index]) == flips.in_worst_sector }
  } by {
    prove flips_in(sectors[0]) >= 0
  }
}

pub proof fn no_flips_is_account(outcome: Outcome, format: Format, stored: Snapshot) {
  require stored.page.size >= format.sector_size
  require if is_all_ones(stored.page) {
    outcome is :erased(Flips { total: 0, in_worst_sector: 0, .. })
  } else {
    outcome is :clean
  }

  claim is_account(outcome, format, stored, stored)

  nothing_changed(format, 0, stored)
  prove every index in 0..stored.page.size / format.sector_size {
    format.changed_in(index, stored, stored) == 0
  } by {
    nothing_changed(format, index, stored)
  }
}
