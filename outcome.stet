// What a read of a whole page comes to, given what became of each sector.
must only panic explicitly

part proofs/outcome

import ./bch/format {
  Format, Repair, Snapshot, bits_apart, flips_in, is_all_ones, nothing_changed, record_adds_up,
  record_finds_blanks,
}

pub type Outcome =
  // No bit was wrong.
  | clean
  // Some bits were wrong, and all of them have been put right.
  | corrected(Flips)
  // Apart from any stray bits, which have been put right, the page and any tag are all ones.
  | erased(Flips)
  // These sectors, counted from 0, had too many flips and were left as they were read. The others
  // have been repaired. There's no advice, since rewriting would give bad data good check bits.
  // The list is empty if only the tag was lost.
  | unrecoverable(List<Size>)

// A tag, with its check bits, counts as one more sector.
pub data Flips {
  // How many bits were wrong, in all of the page's data and check bits.
  total: Size,
  // The most that were wrong in any one sector.
  in_worst_sector: Size,
  // Whether the worst sector has reached the codec's rewrite threshold.
  should_rewrite: Bool,
}

fn count_flips(total: Size, worst: Size, rewrite_threshold: Size) -> Flips {
  Flips { total, in_worst_sector: worst, should_rewrite: worst >= rewrite_threshold }
}

// What a read of a whole page found, and what became of its tag.
pub data TaggedRead { outcome: Outcome, tag: Tag }

pub type Tag =
  // The tag, with any flips put right. A page whose sectors are lost can still have one.
  | written(List<u8>)
  // Apart from any stray bits, which have been put right, it's all ones. No write gives such a tag.
  | blank
  // It had too many flips, or its spare area was dead, and it was left as it was read. The page is
  // then unrecoverable.
  | lost

// Takes a tag's repair, or none if it was beyond repair, and the bytes that were left.
pub fn tag_of(tag: Repair?, bytes: [u8]) -> Tag {
  repair = tag else return :lost
  if repair.is_blank { :blank } else { :written(bytes) }
}

// What a read of just the tag found. Its flips and advice leave out the page's sectors.
pub type TagOutcome =
  // No bit was wrong.
  | clean(List<u8>)
  // Some bits were wrong, and all of them have been put right.
  | corrected(List<u8>, Flips)
  // Apart from any stray bits, which have been put right, it's all ones.
  | blank(Flips)
  // It had too many flips, or its spare area was dead, and it was left as it was read.
  | unrecoverable

// Takes the same as `tag_of`.
pub fn tag_alone(tag: Repair?, bytes: [u8], rewrite_threshold: Size) -> TagOutcome {
  repair = tag else return :unrecoverable
  flips = count_flips(repair.flips, repair.flips, rewrite_threshold)
  if repair.is_blank { return :blank(flips) }
  if repair.flips > 0 { :corrected(bytes, flips) } else { :clean(bytes) }
}

// Each sector has its repair, or none if it was beyond repair.
pub fn summarize(sectors: [Repair?], rewrite_threshold: Size) -> Outcome {
  proved require sectors.sum(sector => flips_in(sector)) <= 1 << 56
  claim (result is :unrecoverable(_)) == sectors.any(sector => sector is none)
  claim (result is :erased(_)) == sectors.all(sector => sector is some(repair) and repair.is_blank)
  claim if result is :clean { sectors.all(sector => flips_in(sector) == 0) }
  claim if result is :corrected(flips) { flips.total > 0 }
  claim if result is :unrecoverable(lost) {
    (every index in 0..sectors.size { lost.has(index) == (sectors[index] is none) })
      and every index in lost { index < sectors.size }
  }

  claim if result is :corrected(flips) | :erased(flips) {
    flips.total == sectors.sum(sector => flips_in(sector))
      and sectors.all(sector => flips_in(sector) <= flips.in_worst_sector)
      and (flips.in_worst_sector == 0
        or sectors.any(sector => flips_in(sector) == flips.in_worst_sector))
      and flips.should_rewrite == (flips.in_worst_sector >= rewrite_threshold)
  }

  // Whatever the other sectors are like, one that's nearing the limit is never passed over.
  claim if rewrite_threshold > 0 and sectors.any(sector => flips_in(sector) >= rewrite_threshold) {
    result is :unrecoverable(_)
      or (result is :corrected(flips) | :erased(flips) and flips.should_rewrite)
  }

  var lost = List<Size>(), total: Size = 0, worst: Size = 0, is_blank = true
  for index, sector in sectors {
    invariant sectors[..index].all(done => flips_in(done) <= worst)
    invariant worst == 0 or sectors[..index].any(done => flips_in(done) == worst)

    if sector is some(repair) {
      total += repair.flips
      worst = max(worst, repair.flips)
      is_blank = is_blank and repair.is_blank
    } else {
      lost.push(index)
    }
  }

  if not lost.is_empty() { return :unrecoverable(lost) }
  nothing_lost(total, worst, is_blank, rewrite_threshold)
}

// Adds a tag's repair, or none if it was beyond repair, to what its page's sectors came to.
pub fn with_tag(sectors: Outcome, tag: Repair?, rewrite_threshold: Size) -> Outcome {
  proved require total_of(sectors) + flips_in(tag) <= 1 << 56
  claim if sectors is :unrecoverable(_) {
    result == sectors
  } else if tag is some(repair) {
    (result is :erased(_)) == (sectors is :erased(_) and repair.is_blank)
      and result is not :unrecoverable(_)
      and total_of(result) == total_of(sectors) + repair.flips
  } else {
    result is :unrecoverable([])
  }

  claim if result is :corrected(flips) | :erased(flips) {
    flips.should_rewrite == (flips.in_worst_sector >= rewrite_threshold)
  }

  claim if result is :corrected(flips) { flips.total > 0 }
  claim if result is :corrected(flips) | :erased(flips) {
    flips.in_worst_sector == max(worst_of(sectors), flips_in(tag))
  }

  (total, worst) = match sectors {
    :clean => (0, 0)
    :corrected(flips) | :erased(flips) => (flips.total, flips.in_worst_sector)
    :unrecoverable(_) => return sectors
  }

  repair = tag else return :unrecoverable([])
  is_blank = repair.is_blank and sectors is :erased(_)
  nothing_lost(total + repair.flips, max(worst, repair.flips), is_blank, rewrite_threshold)
}

fn nothing_lost(total: Size, worst: Size, is_blank: Bool, rewrite_threshold: Size) -> Outcome {
  flips = count_flips(total, worst, rewrite_threshold)
  if is_blank { :erased(flips) } else if total > 0 { :corrected(flips) } else { :clean }
}

pub spec fn total_of(outcome: Outcome) -> Int {
  if outcome is :corrected(flips) | :erased(flips) { flips.total } else { 0 }
}

spec fn worst_of(outcome: Outcome) -> Int {
  if outcome is :corrected(flips) | :erased(flips) { flips.in_worst_sector } else { 0 }
}

// What a read did to a page, going only by its bytes before and after. The counts are of bits.
pub spec data Changes {
  // In each sector and its check bits.
  in_sectors: List<Int>,
  // In the tag and its check bits, or none if there's no tag.
  in_tag: Int?,
  // Anywhere in the page or its free spare bytes.
  total: Int,
  // Whether it left the data, and any tag, all ones.
  left_all_ones: Bool,
}

// What a read of a whole page promises, with a tag or without: its outcome tells just what it did.
pub spec fn is_account(outcome: Outcome, changes: Changes, strength: Int) -> Bool {
  Changes { in_tag, total, left_all_ones, .. } = changes
  changes.are_at_most(strength) and match outcome {
    :clean => total == 0 and not left_all_ones
    :corrected(flips) | :erased(flips) => flips.total == total
      and changes.have_worst(flips.in_worst_sector)
      and flips.should_rewrite == (4 * flips.in_worst_sector >= 3 * strength)
      and (outcome is :erased(_)) == left_all_ones
      and (outcome is :erased(_) or total > 0)

    // What's lost is left as it was read. If no sector is named, that's the tag.
    :unrecoverable(lost) => changes.leave_alone(lost) and (lost.size > 0 or in_tag is some(0))
  }
}

// Whether no sector, and no tag, had more bits changed than this.
pub spec fn Changes.are_at_most(self, limit: Int) -> Bool {
  (@in_tag else 0) <= limit and every count in @in_sectors { count <= limit }
}

// Whether this is the most that any sector, or the tag, had changed.
pub spec fn Changes.have_worst(self, worst: Int) -> Bool {
  @are_at_most(worst) and ((@in_tag is some(count) and count == worst) or @in_sectors.has(worst))
}

// Whether these are sectors of the page, and no bit was changed in them or in their check bits.
pub spec fn Changes.leave_alone(self, sectors: [Size]) -> Bool {
  every index in sectors { index < @in_sectors.size and @in_sectors[index] == 0 }
}

// The changes to a page's sectors, leaving out any tag.
pub spec fn sector_changes(format: Format, before: Snapshot, after: Snapshot) -> Changes {
  Changes {
    in_sectors: format.changed_in_each(before, after),
    in_tag: none,
    total: bits_apart(before.page, after.page) + bits_apart(before.stream, after.stream),
    left_all_ones: is_all_ones(after.page),
  }
}

// Whether a read of the tag alone gives this tag, or this loss of it.
pub spec fn is_same_tag(alone: TagOutcome, tag: Tag) -> Bool {
  match alone {
    :clean(bytes) | :corrected(bytes, _) => tag is :written(same) and same == bytes
    :blank(_) => tag is :blank
    :unrecoverable => tag is :lost
  }
}
