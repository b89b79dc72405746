# Notes

## Open questions
None.

## Rules that must always hold
1. If neither my tag nor any sector has more flips than the strength, I get both back exactly, and the
   flips are counted exactly, including those in the check bits. The only exception is rule 11.
2. No stronger code would have fitted in my spare area, beside my tag.
3. My reserved spare bytes are never changed, and never affect a read.
4. An erased page reads as erased despite stray bits, up to the strength in each sector and in the tag.
   Within that limit, a page with my data in it never does, and one that I wrote with a tag never
   reads as erased or blank.
5. I'm advised to rewrite a page exactly when its worst sector, or its tag, is nearing the limit.
6. A sector or a tag that can't be repaired is named, and left just as it was read, check bits and all,
   except that a move replaces the tag. A lost tag is never handed back as a tag.
7. A clean sector costs one table-driven pass, even in a move, and so does a clean tag.
8. Reading the tag alone gives me the same tag, or the same loss of it, as reading the whole page,
   however damaged the sectors are. It changes no bit outside the tag and its check bits.
9. A page that I've moved gives its new tag, by either kind of read.
10. A move that's refused changes nothing, not even a flipped bit.
11. A dead spare area never gives me a tag, by any read or move. It's dead if, as it was read, every
    unreserved byte is 0x00, and its geometry has a tag and more left-over bits than the strength.
12. A spare area that I've written or moved is never dead, even after as many flips as the strength.

## Other rules
- Every sector has the same strength, and so does the tag. It's the greatest that fits, even where a
  weak code then often takes too many flips for a few, and nothing limits it but size.
- The sectors and the tag each use the smallest field that gives them that strength.
- The unreserved spare bytes hold the tag as given, then the sectors' check bits, and then the tag's.
  Check bits are packed without padding, so two sectors, or the last one and the tag, may share a byte.
- Spare bits that are left over are written as ones. They only affect a read by making a spare area
  dead, and are never repaired or counted.
- A dead spare area's tag is lost like any other, and its sectors are read as usual.
- Reserved offsets may be in any order and may repeat. One outside the spare area is refused.
- A geometry is refused if the page isn't whole sectors, if the tag is larger than a sector, or if not
  even one flip could be corrected. A tag that's too large is refused as that, even if it also leaves
  no room.
- The tag's own bytes don't count toward the 128 KiB limit on a sector and its share of the spare area.
- A write is refused, and changes nothing, if its tag is missing, of the wrong size or all 0xFF. Where
  the geometry has no tag, an empty one is the right size.
- Where the geometry has no tag, both of the reads that return one are refused, before any size is
  checked.
- The tag and its check bits count as one more sector in a page's total, worst count and advice.
- An erased page gets rewrite advice too, by its worst sector's stray bits. An unrecoverable page
  gets none, since rewriting it would give bad data good check bits.
- A read of the tag alone counts, and gives advice by, just the tag's flips.
- On an unrecoverable page, the sectors that can be repaired still are, and so is the tag.
- A page is erased only if its data and its tag are all ones once repaired. One with some sectors blank
  and others written, or with good data under a blank tag, is clean or corrected.
- A blank tag is reported as blank by either read, and never as bytes of 0xFF.
- A move repairs a page, and answers, as `repair_with_tag` does. It then leaves the spare area as a
  write with the new tag would, apart from any lost sector's check bits. A lost sector doesn't stop
  it, and reserved bytes are kept as they were read.
- A move's new tag replaces a written, blank or lost one, and may be the same as the old one. An erased
  page becomes a page of 0xFF with a tag.
- A move is only refused if the geometry has no tag, if the page, the spare area or the new tag is the
  wrong size, or if the new tag is all 0xFF. The first of those is the reason given.
- "Table-driven" includes a table with a row for each word's position, as the default arithmetic has.
