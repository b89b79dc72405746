# Notes

## Open questions
None.

## Rules that must always hold
1. If neither my tag nor any sector has more flips than the strength, I get both back exactly, and the
   flips are counted exactly, including those in the check bits. The only exception is rule 11.
2. No stronger code would have fitted in my spare area, beside my tag.
3. My reserved spare bytes are never changed, and never affect a read.
4. An erased page reads as erased despite stray bits, up to the strength in each sector and in the tag.
   Within that limit, a page with my data in it never does, and one that I wrote with a tag never
   reads as erased or blank.
5. I'm advised to rewrite a page exactly when its worst sector, or its tag, is nearing the limit.
6. A sector or a tag that can't be repaired is named, and left just as it was read, check bits and all,
   except that a move replaces the tag. A lost tag is never handed back as a tag.
7. A clean sector costs one table-driven pass, even in a move, and so does a clean tag. The table may
   have a row for each word's position, as the default arithmetic's does.
8. Reading the tag alone gives me the same tag, or the same loss of it, as reading the whole page,
   however damaged the sectors are. It changes no bit outside the tag and its check bits.
9. A page that I've moved gives its new tag, by either kind of read.
10. A call that's refused changes nothing, not even a flipped bit.
11. A dead spare area never gives me a tag, by any read or move, and one that I've written or moved is
    never dead, even after as many flips as the strength. It's dead if, as it was read, every
    unreserved byte is 0x00, and its geometry has a tag and more left-over bits than the strength.

## Other rules
- The unreserved spare bytes hold the tag as given, then the sectors' check bits, and then the tag's.
  Check bits are packed without padding, so two sectors, or the last one and the tag, may share a byte.
  The bits that are left over are never repaired or counted.
- Reserved offsets may be in any order and may repeat.
- A refusal gives the first reason that applies. For a geometry, the order is uneven sectors, the first
  listed reserved byte that's outside the spare area, a tag that's too large, a sector that's too
  large, and no room. For wrong sizes, it's the page, the spare area, and then the tag.
- Where the geometry has no tag, `encode_with_tag` takes an empty one.
- A page with some sectors blank and others written, or with good data under a blank tag, is clean or
  corrected.
