// Why summing up the sectors, and then adding the tag, gives a true account of the page.
part of outcome

pub proof fn summary_is_account(
  summary: Outcome,
  sectors: [Repair?],
  threshold: Size,
  format: Format,
  before: Snapshot,
  after: Snapshot,
) {
  require format.is_record(sectors, before, after), 0 < sectors.size <= Size.max_items()
  require sectors.sum(sector => flips_in(sector)) <= 1 << 56
  require summarize(sectors, threshold) returns _, summary == summarize(sectors, threshold)
  require threshold == format.strength - format.strength / 4
  claim is_account(summary, sector_changes(format, before, after), format.strength)

  prove sectors.size == before.page.size / format.sector_size and every index in 0..sectors.size {
    flips_in(sectors[index]) == format.changed_in(index, before, after) <= format.strength
  }

  counts = format.changed_in_each(before, after)
  prove counts.size == sectors.size
    and every index in 0..sectors.size { counts[index] == flips_in(sectors[index]) }
  if summary is :unrecoverable(lost) { return }

  record_adds_up(format, sectors, before, after)
  record_finds_blanks(format, sectors, before, after)
}

pub proof fn no_flips_is_account(outcome: Outcome, format: Format, stored: Snapshot) {
  require stored.page.size >= format.sector_size, format.strength > 0
  require if is_all_ones(stored.page) {
    outcome is :erased(Flips { total: 0, in_worst_sector: 0, should_rewrite: false })
  } else {
    outcome is :clean
  }

  claim is_account(outcome, sector_changes(format, stored, stored), format.strength)

  counts = format.changed_in_each(stored, stored)
  prove every index in 0..counts.size { counts[index] == 0 }
  prove counts[0] == 0
}

pub proof fn tag_joins_account(
  whole: Outcome,
  sectors: Outcome,
  tag: Repair?,
  threshold: Size,
  strength: Size,
  without_tag: Changes,
  changes: Changes,
) {
  require total_of(sectors) + flips_in(tag) <= 1 << 56, threshold == strength - strength / 4
  require with_tag(sectors, tag, threshold) returns _, whole == with_tag(sectors, tag, threshold)
  require is_account(sectors, without_tag, strength), without_tag.in_tag is none
  require without_tag.total > 0 or without_tag.are_at_most(0)
  require changes.in_sectors == without_tag.in_sectors
  require changes.in_tag is some(in_tag) and in_tag == flips_in(tag) <= strength
  require changes.total == without_tag.total + flips_in(tag)
  require if tag is some(repair) {
    changes.left_all_ones == (without_tag.left_all_ones and repair.is_blank)
  }

  claim is_account(whole, changes, strength)
}
