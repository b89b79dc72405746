# Notes

## Open questions
- **Should a weak code give up some strength to notice more damage?** Here it doesn't, since the spec
  asks for the greatest strength. But at strengths 1, 2, 3 and 4, one flip too many in a 512-byte sector
  comes back as corrected, with wrong data and rewrite advice, about 1 time in 2, 8, 50 and 400. One
  more check bit for each sector would always catch one flip too many. It would change the stored
  format, and cost a step of strength where no bit is left over.
- **Should there be a limit on the strength?** Here there's only the one on size. No chip comes near
  it, but a 1-byte sector with 131,000 spare bytes takes 500 MiB, and two minutes to undo one flip.
- **Does "table-driven" mean looking up the data's bytes?** Here it doesn't have to. By default a clean
  sector takes one pass over a table that has a row for each word's position, and the word is
  multiplied by its row. That's several times faster. `:portable` looks up each byte by its value.
- **Should the default suit processors without GFNI?** Here it's tuned for those that have it, and
  repairs worn sectors more slowly on the others than `:portable` does. Choosing by itself would need
  `may use Chip` from every caller.
- **Is a page that was written with nothing but 0xFF "erased"?** Here it is. Its check bits are all
  ones too, so it's bit for bit an erased page, and its data reads back right. Telling the two apart
  would take a spare bit, and where the check bits fit exactly, that would cost a step of strength.
- **How near the limit is "nearing" it?** Here, three quarters of the strength, rounded up. A read also
  gives the worst sector's count, so a caller can apply another policy.

## Rules that must always hold
1. If no sector has more flips than the strength, I get back exactly what I wrote, and the flips are
   counted exactly, including those in the check bits.
2. No stronger code would have fitted in my spare area.
3. My reserved spare bytes are never changed, and never affect a read.
4. An erased page reads as erased despite stray bits, up to the strength in each sector, and a page
   with my data in it never does within that limit.
5. I'm advised to rewrite a page exactly when its worst sector is nearing the limit.
6. A sector that can't be repaired is named, and left just as it was read.
7. A clean sector costs one table-driven pass.

## Other rules
- Every sector has the same strength. Their check bits are packed without padding, so two sectors may
  share a spare byte.
- Of equally strong codes, the one in the smallest field is chosen.
- Spare bits that are left over are written as ones, and a read ignores them.
- Reserved offsets may be in any order and may repeat. One outside the spare area is refused.
- A geometry is refused if the page isn't whole sectors, or if not even one flip could be corrected.
- An erased page gets rewrite advice too, by its worst sector's stray bits. An unrecoverable page
  gets none, since rewriting it would give bad data good check bits.
- On an unrecoverable page, the sectors that can be repaired still are.
- A page with some sectors blank and others written is clean or corrected, and not erased.
