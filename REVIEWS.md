# Reviews
The owner has decided all seven of the gaps below. A dead spare area's tag is now lost (1). The other
six stay as they were, and README.md gives each limit.

## 2027-01-07, of commit 1e69961
**No bug was found.** Four known gaps could hurt a user, and are listed below for the owner.

### What was tried
All of it went through a separate program that adds the package, on a processor with GFNI.
- About 1.1 million calls on 17,000 geometries, by both kinds of arithmetic, against a textbook model
  that shares no code with the package. Strengths, stored bytes, repairs, counts, advice, tags and
  moves all matched. They had sectors from 1 byte to 8 KiB, tags up to a sector, scattered reserved
  bytes, blank and half-blank pages, bursts, and flips at the limit and at each end of a codeword.
- 10,000 moves of pages that had flips on both sides of the strength, or whose write was cut short,
  each moved a second time. Lost sectors stayed lost, and the rest got the check bits of a write.
- Sizes of 0 and 2^56, both sides of the 128 KiB limit, a code of strength 31,302 (1.3 s to build), and
  a move of a 64 MiB page of noise with 131,072 reserved bytes (1.1 s).
- Dead pages of zeros on 18 chips, with tags of 1 to 32 bytes.
- The README's examples, its table of strengths, and its odds at strengths 1 and 4 and for a tag.

### For the owner to decide
Chips are given as page / sector + spare. The usual chip, page and tags are those of the ticket for moves.

1. **Should a dead spare area pass for a clean tag, even with a strong code?** Take 2048 / 512 + 64
   with spare bytes 0 to 3 reserved and a 3-byte tag, so the strength is 7. `repair_tag` on 64 bytes
   of zeros gives `:clean([0, 0, 0])`, with no flips and no advice. A start-up scan would take such a
   page for logical page 0, though a read of the whole page finds every sector lost. The same happens
   on 2048 / 1024 + 64 with bytes 0 to 7 reserved and an 8-byte tag (strength 10), and on
   8192 / 1024 + 448 with bytes 0 and 1 reserved and a 1-byte tag (strength 30). It's beyond the
   strength, so no rule is broken, but the README only warns of zeros at strength 2.
2. **Should a move with a weak code make a wrong repair permanent?** Take 512 / 512 + 16 with spare
   bytes 0 and 1 reserved and an 8-byte tag, so the strength is 2. Write `i % 251` in each byte `i`,
   and flip bits 0, 2 and 5 of byte 0. A move says corrected, with 2 flips and a rewrite advised, and
   leaves bytes 0, 282 and 359 wrong. The moved page then reads as clean. That happened to 1 in 8 sectors
   with three flips. A read and a write would do the same, and the README says to test a checksum
   before a rewrite, but gives no odds at strength 2 and doesn't say so of a move.
3. **Should a move carry a flipped bad-block marker to the new block?** On the usual page, set reserved
   spare byte 0 to 0xFE. The move is clean, and the byte is still 0xFE, as the ticket asks. A driver
   that writes that spare area as it is could mark a good block as bad. The README says that reserved
   bytes aren't protected, but not that the driver has to reset them after a move.
4. **Should a lost sector stay lost after a move?** This is the open question in NOTES.md. On the usual
   page, flip all of page byte 0. The move names sector 0 as lost, and so does a later read, so the
   spare area isn't the write's that the ticket asks for. That's the safer choice, since the ticket's
   would make the bad data read as clean.

## 2027-01-07, of commit e00d85c
**No bug was found.** This review looked where the one above didn't, and adds three gaps for the owner.

### What was tried
All of it went through separate programs that add the package.
- About 800,000 reads of flips that were built to be hard, on 3,100 geometries, by both kinds of
  arithmetic. They were in GF(2^5) to GF(2^16), at strengths up to 260, on written and erased pages.
  The flips cancelled their first syndromes (subspaces, subgroups and weaker codes' codewords), or were
  evenly spaced, or left check bits that point outside the sector. Each was undone and counted exactly
  within the strength. Past it, the sector was lost and left alone, or became a nearby codeword.
- Smaller runs of the same on other builds: a release, `--min`, `--no-avx512`, Wasm, JavaScript, and
  under valgrind, which stands in for a processor without GFNI. ARM and RISC-V builds compile, but
  weren't run.
- Eight workers in a parallel loop on one codec, each moving a page 5,000 times with new flips before
  every move, on the README's five chips and by both kinds of arithmetic. Nothing drifted.
- 6,165 pages stuck at 0x00, 0x55, 0xAA or 0xFF, of which none passed for data above strength 3, and
  pages read with the wrong tag size, whose sectors were all lost.
- Times with a whole page as one sector. The slowest, 64 KiB at strength 2,490, took 1.5 s to repair.

### For the owner to decide
Chips are given as above, with spare bytes 0 and 1 reserved.

5. **Should a tag be ten times likelier than a sector to be repaired wrongly?** Take 512 / 512 + 16
   with a 4-byte tag, which is in the README's table at strength 4. Write the tag `d2 04 00 00`, which
   is page 1234, and flip bits 0, 1, 2, 4 and 6 of spare byte 2. A read says corrected, with 4 flips and
   a rewrite advised, and gives the tag `85 04 02 40`. About 1 in 42 tags with five flips passed for
   another, and so did as many spare areas of noise, where a sector's odds are 1 in 400. With an 8-byte
   tag (strength 2) it was about 1 in 5. It's beyond the strength, and the README warns of it, but the
   only odds that it gives for a tag are 1 in 14,000.
6. **Should a page that was only partly written read as clean?** On the usual page, set sector 1 and
   its 91 check bits to ones, as if the write had never reached them. `repair_with_tag` says clean and
   gives the tag, with 512 bytes of 0xFF in place of the data. NOTES.md has this rule, and the read
   can't tell it from a sector that was written as 0xFF. But the README doesn't say that a clean read
   with a good tag is no proof that the write finished.
7. **Should the default arithmetic be so slow in Wasm and JavaScript?** In Wasm, a clean page of
   2048 / 512 + 64 took 75 µs by default and 2.2 µs with `:portable`, and one of 16384 / 1024 + 1872
   took 2.7 ms and 0.1 ms. In JavaScript, the default was 9 to 23 times slower on clean pages. The
   answers were right. The README suggests `:portable` without GFNI, but its only figures for that
   have clean sectors quicker by default, and the spec asks for a quick pass.
