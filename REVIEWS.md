# Reviews

## 2027-01-07, of commit 1e69961
**No bug was found.** Four known gaps could hurt a user, and are listed below for the owner.

### What was tried
All of it went through a separate program that adds the package, on a processor with GFNI.
- About 1.1 million calls on 17,000 geometries, by both kinds of arithmetic, against a textbook model
  that shares no code with the package. Strengths, stored bytes, repairs, counts, advice, tags and
  moves all matched. They had sectors from 1 byte to 8 KiB, tags up to a sector, scattered reserved
  bytes, blank and half-blank pages, bursts, and flips at the limit and at each end of a codeword.
- 10,000 moves of pages that had flips on both sides of the strength, or whose write was cut short,
  each moved a second time. Lost sectors stayed lost, and the rest got the check bits of a write.
- Sizes of 0 and 2^56, both sides of the 128 KiB limit, a code of strength 31,302 (1.3 s to build), and
  a move of a 64 MiB page of noise with 131,072 reserved bytes (1.1 s).
- Dead pages of zeros on 18 chips, with tags of 1 to 32 bytes.
- The README's examples, its table of strengths, and its odds at strengths 1 and 4 and for a tag.

### For the owner to decide
Chips are given as page / sector + spare. The usual chip, page and tags are those of the ticket for moves.

1. **Should a dead spare area pass for a clean tag, even with a strong code?** Take 2048 / 512 + 64
   with spare bytes 0 to 3 reserved and a 3-byte tag, so the strength is 7. `repair_tag` on 64 bytes
   of zeros gives `:clean([0, 0, 0])`, with no flips and no advice. A start-up scan would take such a
   page for logical page 0, though a read of the whole page finds every sector lost. The same happens
   on 2048 / 1024 + 64 with bytes 0 to 7 reserved and an 8-byte tag (strength 10), and on
   8192 / 1024 + 448 with bytes 0 and 1 reserved and a 1-byte tag (strength 30). It's beyond the
   strength, so no rule is broken, but the README only warns of zeros at strength 2.
2. **Should a move with a weak code make a wrong repair permanent?** Take 512 / 512 + 16 with spare
   bytes 0 and 1 reserved and an 8-byte tag, so the strength is 2. Write `i % 251` in each byte `i`,
   and flip bits 0, 2 and 5 of byte 0. A move says corrected, with 2 flips and a rewrite advised, and
   leaves bytes 0, 282 and 359 wrong. The moved page then reads as clean. That happened to 1 in 8 sectors
   with three flips. A read and a write would do the same, and the README says to test a checksum
   before a rewrite, but gives no odds at strength 2 and doesn't say so of a move.
3. **Should a move carry a flipped bad-block marker to the new block?** On the usual page, set reserved
   spare byte 0 to 0xFE. The move is clean, and the byte is still 0xFE, as the ticket asks. A driver
   that writes that spare area as it is could mark a good block as bad. The README says that reserved
   bytes aren't protected, but not that the driver has to reset them after a move.
4. **Should a lost sector stay lost after a move?** This is the open question in NOTES.md. On the usual
   page, flip all of page byte 0. The move names sector 0 as lost, and so does a later read, so the
   spare area isn't the write's that the ticket asks for. That's the safer choice, since the ticket's
   would make the bad data read as clean.
