# flashbch

Flash memory returns pages with a few bits wrong, and gives each page a small spare area for
protection. This Stet package fills that area with check bits when you write a page, and uses them to
repair the page when you read it. It also recognizes erased pages despite stray bits, and advises you
to rewrite a page before it gets too worn to repair.

You describe the page's geometry, and the package builds the strongest binary BCH code that fits. A
page is divided into sectors, each of which has its own check bits. A wrong bit is called a **flip**,
and the code's **strength** is how many flips it can undo in each sector and its check bits.

## Writing and reading a page
Add the package to a project with `stet add DIR flash/flashbch`, where DIR is this folder. Build a
codec once, call `encode` before each write, and call `repair` after each read.

```stet
import flash/flashbch { Codec, Geometry }

fn main() {
  // Spare bytes 0 and 1 are the bad-block marker. The rest are enough for 9 flips in each sector.
  codec = Codec.new(Geometry { page_size: 2048, sector_size: 512, spare_size: 64, reserved: [0, 1] })

  var page = List.filled(2048, u8(42)), spare = List.filled(64, u8(0xff))
  codec.encode(page, edit spare)  // Write both to the chip.

  page[700] ^= 0b101  // Later, they're read back with two bits wrong.
  match codec.repair(edit page, edit spare) {
    :clean => Console.print("clean")
    :corrected(flips) => Console.print("{flips.total} corrected, rewrite: {flips.should_rewrite}")
    :erased(flips) => Console.print("erased, with {flips.total} stray bits")
    :unrecoverable(sectors) => Console.print("lost sectors {sectors}")
  }
}
```

That prints `2 corrected, rewrite: false`.

**If you build for WebAssembly or JavaScript, or run as a script, use `Codec.new(geometry, :portable)`.**
The default arithmetic needs vector instructions that those builds have to emulate, so it reads clean
pages about 18 to 40 times slower than `:portable` in WebAssembly, and 6 to 18 times slower in the
others. Keep the default for an optimized build on a recent x86-64 processor, and see Speed, below, for
other processors. Both give the same answers, and read each other's pages.

A read has one of four outcomes, and `stet run demo/main.stet` shows them all.

| Outcome | What it means |
|-|-|
| `:clean` | No bit was wrong. |
| `:corrected(flips)` | Some bits were wrong, and they've been put right. |
| `:erased(flips)` | The page is all ones, once any stray bits are put right. It may have as many of those in each sector as the strength. |
| `:unrecoverable(sectors)` | These sectors, counted from 0, had too many flips. They're **lost**, and are left as they were read. The others have been repaired. |

`flips` has the page's `total`, the count `in_worst_sector`, and `should_rewrite`, which is true once
that count reaches three quarters of the strength. An unrecoverable page gets no such advice, since
rewriting it would give bad data good check bits.

## Keeping a tag with each page
A driver can keep a few bytes of its own with each page, such as its logical page number. Give the
geometry a `tag_size`, and this **tag** is protected as strongly as a sector is. A read treats it as one
more sector, in its counts, its advice and in judging whether the page is erased. It can also be read
from the spare area alone.

```stet
import flash/flashbch { Codec, Geometry }

fn main() {
  geometry = Geometry { page_size: 2048, sector_size: 512, spare_size: 64, reserved: [0, 1] }
  codec = Codec.new(Geometry { ..geometry, tag_size: 4 })

  var page = List.filled(2048, u8(42)), spare = List.filled(64, u8(0xff))
  codec.encode_with_tag(page, u32(1234).le_bytes(), edit spare)

  // At start-up, fetch just the spare area of each page. This one has a flip in its tag.
  spare[3] ^= 1
  match codec.repair_tag(edit spare) {
    :clean(tag) | :corrected(tag, _) => Console.print("page {tag.load_le32(0)}")
    :blank(_) => Console.print("no tag")
    :unrecoverable => Console.print("lost tag")
  }

  // A read of the whole page gives the tag too, even if sectors are lost.
  page[1024..1040].fill(0)
  read = codec.repair_with_tag(edit page, edit spare)
  if read.outcome is :unrecoverable(sectors) {
    match read.tag {
      :written(tag) => Console.print("lost sectors {sectors} of page {tag.load_le32(0)}")
      :blank => Console.print("lost sectors {sectors}, with no tag")
      :lost => Console.print("lost the tag, and sectors {sectors}")
    }
  }
}
```

That prints `page 1234`, and then `lost sectors [2] of page 1234`.

The tag and its check bits take room from the sectors' check bits, so a tag costs strength. These are
the strengths with spare bytes 0 and 1 reserved:

| Page / sector + spare | No tag | 4 bytes | 8 bytes | 16 bytes | 32 bytes |
|-|-:|-:|-:|-:|-:|
| 512 / 512 + 16 | 8 | 4 | 2 | no room | no room |
| 2048 / 512 + 64 | 9 | 7 | 7 | 6 | 3 |
| 4096 / 512 + 224 | 17 | 15 | 15 | 14 | 13 |
| 8192 / 1024 + 448 | 31 | 29 | 29 | 28 | 27 |
| 16384 / 1024 + 1872 | 67 | 65 | 65 | 63 | 63 |

## Moving a page
To copy a tagged page to another block, read it, call `prepare_move` with its new tag, and write the
same buffers. The call repairs the page and returns the old tag, as `repair_with_tag` does. It then
leaves the spare area as `encode_with_tag` would with the new tag, which may be the same as the old one.

```stet
import flash/flashbch { Codec, Geometry }

fn main() {
  geometry = Geometry { page_size: 2048, sector_size: 512, spare_size: 64, reserved: [0, 1] }
  codec = Codec.new(Geometry { ..geometry, tag_size: 4 })

  var page = List.filled(2048, u8(42)), spare = List.filled(64, u8(0xff))
  codec.encode_with_tag(page, u32(1234).le_bytes(), edit spare)

  page[700] ^= 0b101  // The page is read from its old block, with two bits wrong.
  found = codec.prepare_move(edit page, edit spare, u32(5678).le_bytes())
  if found.outcome is :unrecoverable(sectors) { Console.print("lost sectors {sectors}") }
  if found.tag is :written(tag) { Console.print("was page {tag.load_le32(0)}") }

  spare[..2].fill(0xff)  // Set the bad-block marker, and write both to the new block.
  later = codec.repair_with_tag(edit page, edit spare)
  if later.tag is :written(tag) {
    Console.print("now page {tag.load_le32(0)}, clean: {later.outcome is :clean}")
  }
}
```

That prints `was page 1234`, and then `now page 5678, clean: true`.

**A lost sector is still lost after a move.** It keeps the check bits that were read, since new ones
would make its bad data read as clean. The page gets its new tag all the same. To accept the data as it
is, call `encode_with_tag`. A lost or blank tag is just replaced, and an erased page becomes a page of
0xFF with a tag.

## Calls
| Call | What it does |
|-|-|
| `Codec.new(geometry)`, `Codec.new(geometry, :portable)` | Builds the code and its tables. A codec never changes, so threads can share it. |
| `encode(page, edit spare)` | Fills the spare bytes that aren't reserved with check bits. |
| `encode_with_tag(page, tag, edit spare)` | Does the same, with a tag. A geometry that has one needs this call. |
| `repair(edit page, edit spare)` | Undoes the flips in the page, any tag and their check bits, and returns the outcome. If only the tag is lost, that's `:unrecoverable([])`. |
| `repair_with_tag(edit page, edit spare)` | Does the same, and returns the `outcome` with the `tag`. That's `:written(bytes)`, `:blank` if it's all ones, or `:lost`. |
| `repair_tag(edit spare)` | Undoes, counts and advises on the flips in just the tag and its check bits. It returns `:clean(bytes)`, `:corrected(bytes, flips)`, `:blank(flips)` or `:unrecoverable`. |
| `prepare_move(edit page, edit spare, new_tag)` | Readies a page that was just read to be written to another block, and answers as `repair_with_tag` does. |
| `strength`, `check_bits`, `tag_check_bits` | These are the flips that each sector and the tag can survive, and the check bits that each has. |
| `rewrite_threshold()` | Returns the flips in one sector, or in the tag, at which a rewrite is advised. |

`Codec.new` fails with `BadGeometry` unless all of these are true:
- The page is one or more whole sectors.
- Every reserved byte is inside the spare area.
- The tag is no larger than a sector.
- A sector and its share of the unreserved spare bytes, less any tag, are under 128 KiB.
- There's room to correct at least one flip in each sector and in any tag.

Asking for a tag where the geometry has none fails with `NoTag`. A call fails with `WrongSize` if a
buffer doesn't fit the geometry, or if the tag to write is missing. Writing a tag of all 0xFF fails with
`BlankTag`. A call fails with the first of those that applies, and never because of damage. One that
fails changes nothing.

## Limits and warnings
- **More flips than the strength can pass for a few.** That's so of any BCH code, and the read then
  returns wrong data as corrected, nearly always with advice to rewrite it. For a 512-byte sector with
  even one flip too many, the odds are about 1 in 2 at strength 1, 1 in 8 at strength 2, 1 in 400 at
  strength 4, and 1 in 8 million at strength 8. With a weak code, keep a checksum in your data, and
  test it before a rewrite.
- **A move can make such a wrong repair permanent,** since the moved page then reads as clean. On
  512 / 512 + 16 with an 8-byte tag, the strength is 2, so about 1 in 8 sectors with three flips is
  moved as corrected, with wrong data. Test your checksum after `prepare_move`, and before you write
  the page.
- **A weak tag is far less safe than a strong one,** and a tag has fewer check bits than a sector. On
  512 / 512 + 16, one flip too many gives another tag about 1 time in 43 with a 4-byte tag (strength 4),
  and 1 in 5 with an 8-byte tag (strength 2). Noise passes for a tag about as often. At strength 7,
  noise passes for an 8-byte tag about 1 time in 14,000. With a weak code, have your checksum cover the
  tag too.
- **Without a tag, a page of nothing but 0xFF reads as erased,** even if you wrote it, since its check
  bits are all ones too. One that was written with a tag doesn't.
- **A blank tag doesn't show that the page is erased,** since a write may have been cut short. Only a
  read of the whole page does.
- **A clean read doesn't show that a write finished.** If the write never reached a sector and its
  check bits, the page reads as clean, with its tag, and with 0xFF in place of that data. That's just
  how a sector that was written as 0xFF reads. To tell, keep a checksum of the whole page, or record
  elsewhere that the write finished.
- **Reserved bytes aren't protected,** and a move keeps them as they were read, flips and all. So set
  any bad-block marker yourself before you write a moved page. Every other spare byte belongs to the
  codec.
- **The format is its own,** and follows from the geometry, so read a page with the geometry that
  wrote it, tag size included. The top of flashbch.stet describes it. It isn't Linux's, or any
  controller's.

### Dead spare areas
A failed chip may return nothing but zeros, which can look just like a tag with good check bits. A
write sets the bits that are left over after the check bits to ones, and that tells the two apart.

A spare area is **dead** if, as it was read, every unreserved byte is 0x00, and its geometry has a tag
and more left-over bits than the strength. Its tag is lost, by every read and by a move, and its
sectors are read as usual. This is the only time that left-over bits affect a read, and the only
exception to getting a tag back within the strength. A tag of zeros can be written and read like any
other.

The package guesses no further, so **zeros can still pass for a tag, even with a strong code:**
- **With fewer left-over bits.** On 4096 / 1024 + 224, with spare bytes 0 and 1 reserved and a 1-byte
  tag, the strength is 29 but only 25 bits are left over. Zeros read as the tag 00.
- **With a single stray one,** in any unreserved byte. Repairing a sector's check bits can put one
  there too, so go by the first read of a page, and don't read the same buffer again.

To try your own geometry, read the tag from a spare area of zeros, and then with each bit set in turn:

```stet
import flash/flashbch { Codec, Geometry }

fn gives_tag(codec: Codec, take spare: List<u8>) -> Bool {
  codec.repair_tag(edit spare) is :clean(_) | :corrected(_, _)
}

fn main() {
  geometry = Geometry { page_size: 2048, sector_size: 512, spare_size: 64, reserved: [0, 1, 2, 3] }
  codec = Codec.new(Geometry { ..geometry, tag_size: 3 })
  zeros = List.filled(geometry.spare_size, u8(0))

  var risky_bits = 0
  for bit in 0..8 * zeros.size {
    var spare = copy zeros
    spare[bit / 8] = u8(1) << (bit % 8)
    if gives_tag(codec, spare) { risky_bits += 1 }
  }

  Console.print("zeros pass: {gives_tag(codec, zeros)}, stray ones that pass: {risky_bits}")
}
```

That prints `zeros pass: false, stray ones that pass: 480`, which is every unreserved bit. If any
pass, try another tag size, or have your scan read the whole page and test your checksum before it
trusts a tag that's all or nearly all zeros.

## Speed
There are two kinds of arithmetic. The default is the **vector code**, and `:portable` chooses the
**portable code**.

In the vector code, a clean sector takes one pass, in which each word is multiplied by its row of a
table. Up to four flips are found by formula, and more by evaluating a polynomial on the whole field, 64
points at a time. These are MB/s for an optimized native build, on one core of a shared Xeon server with
AVX-512, where runs varied by up to two times. For your own, build bench/main.stet with
`stet build bench/main.stet -o tmp/bench`, and run that. bench/traffic.stet times a driver's mix of
pages on five chips.

| Page / sector + spare | Strength | Encode | Clean | 1 flip a sector | 4 flips | At the limit |
|-|-:|-:|-:|-:|-:|-:|
| 512 / 512 + 16 | 8 | 7800 | 6700 | 2000 | 2100 | 435 |
| 2048 / 512 + 64 | 9 | 10400 | 9600 | 3400 | 2100 | 378 |
| 4096 / 512 + 224 | 17 | 9800 | 13100 | 5100 | 3000 | 330 |
| 8192 / 1024 + 448 | 31 | 8500 | 9500 | 4900 | 3100 | 345 |
| 8192 / 1024 + 640 | 45 | 7400 | 7800 | 4500 | 4100 | 288 |
| 16384 / 1024 + 1872 | 67 | 5100 | 5700 | 4900 | 2700 | 183 |
| 16384 / 2048 + 2208 | 148 | 1700 | 1600 | 1300 | 1200 | 144 |

- **None of this table holds in WebAssembly, JavaScript or a script.** In WebAssembly, a clean page of
  2048 / 512 + 64 took about 70 µs by default, and 2 µs with `:portable`. In JavaScript it took 340 µs
  and 47 µs, and under `stet run` or with `--dev`, 76 µs and 7 µs.
- **On a processor without GFNI, consider `:portable`.** Only recent x86-64 ones have it, such as Ice
  Lake and Zen 4, and a package can't ask without a grant. Elsewhere it's emulated. With only AVX2,
  clean sectors were still quicker than in the portable code, but a sector with more than four flips
  was up to 30 times slower, and the driver's mix took over twice as long. With AVX-512, it's the
  portable code that's slower on that mix, by about eight times.
- **Unusual geometries always get the portable code.** Those are sectors of under about 32 bytes or
  from about 4 KiB up, and strengths of over 255 or about a quarter of the sector's bytes. Its repairs
  slow down with the square of the strength, to 0.1 s a sector at strength 1,000 and 20 s at 16,000.
  So keep a sector's share of the spare area under about 1 KiB.
- A codec for one of the five chips takes about 90 to 210 KiB, and a millisecond or less to build.
- A tag always gets the portable code, which adds its tables to the codec: from about 25 KiB at
  strength 7 to 350 KiB at 63. A clean one takes one pass, of about 35 ns for 8 bytes at strength 7,
  and 80 ns for 32 bytes at 63.

## What's proved, and what's tested
A read first makes one pass over each sector and the tag, to see whether they match their check bits.
For one that doesn't, it has to work out which bits flipped, and that's called a **search**. A search
**gives up** if it finds no set of flips within the strength that explains the mismatch, and the sector
or the tag is then lost.

**That a read finds the right flips is only tested.** The proofs cover the choice of code, and that a
read truly reports what it did. They don't say that it notices a flip, that the bits it changes are
the ones that flipped, or that it only gives up beyond the strength. Nor do they say which check bits
a write or a move makes.

The proofs are for both kinds of arithmetic and whatever bytes a call is given. They hold of every
call that doesn't panic, and the last list in this section says what could.

**Proved of choosing the code:**
- The code fits in the spare bytes that aren't reserved, beside any tag and its check bits.
- No stronger BCH code would fit, of those that give every sector and the tag the same strength, in
  any fields from GF(2^4) to GF(2^20).
- A geometry is only refused for one of the five reasons under Calls, above.

**Proved of reading a page,** where the tag counts as one more sector:
- A corrected or erased page's total is the number of bits that the read changed, in the page and the
  spare area. Its worst count is the most that it changed in any one sector.
- A read never changes more bits in a sector than the strength, and a clean read changes none.
- A corrected or erased page gets rewrite advice exactly when its worst count has reached three
  quarters of the strength.
- If the search for any sector's flips gives up, the page is called unrecoverable. That the answer
  names every such sector is only tested.
- A sector that's named as lost is left just as it was read, check bits and all.
- Unless something is lost, a page is called erased exactly when the read leaves its data, and any
  tag, all ones.
- `repair_with_tag` has the same outcome as `repair`, and leaves the same bytes.

**Proved of tags:**
- A write puts the tag, just as given, in the first spare bytes that aren't reserved.
- `repair_tag` and `repair_with_tag` agree on the tag, or on its being blank or lost, however damaged
  the page is.
- The tag that a read hands back is the one that it left in the spare area, and is never all ones. A
  tag that it calls blank is left all ones. A lost tag makes the page unrecoverable.
- A dead spare area's tag is lost, by either of those reads and by a move, and `repair` calls its page
  unrecoverable.
- Otherwise a tag is only lost if the search for its flips gives up. So it's never taken for dead unless
  more of the left-over bits than the strength are zeros.
- `repair_tag` changes no bit outside the tag and its check bits, and none at all if the tag is clean
  or lost. It counts the bits that it changed, and gives advice by the same threshold.

**Proved of moves:**
- A move gives the answer that `repair_with_tag` would, and leaves the same data and the same check
  bits for every sector. So a sector that it names as lost is left just as it was read.
- It puts the new tag's bytes where a write does.

**Proved of every write, read and move:**
- Reserved spare bytes are never changed, and never affect what `repair` does.
- A call is refused in exactly the cases under Calls, above. That it gives the first reason is proved
  of a move, and only tested of the others.
- A call that's refused changes nothing.
- No call loops forever, or fails on an index, a sum or a shift. A write never panics, and a read or a
  move can only panic in a search for flips, at the run-time checks below.

**Proved of the cost of a clean page,** counted in steps and not in time:
- A read makes at most one table-driven pass over the page, and one over the tag. A move makes at most
  three, for the page, the old tag and the new one. That leaves out a look at whether a sector is
  blank, which stops at its first data, and one at whether the spare area is dead, which stops at its
  first byte that isn't zero.
- The portable code only searches a sector or a tag for flips if the pass shows that it doesn't match
  its check bits. The vector code only searches a page if the pass has marked a sector as damaged.

**Only tested:**
- Flips within the strength are all found, in data, tags, check bits and erased pages, apart from a
  dead spare area's tag. So a page written with a tag never reads as erased or blank within the
  strength. A page with no flips needs no search. Tests try generated geometries, and real chips' at
  every count of flips.
- A moved page gives its new tag by either kind of read. Its lost sectors are still lost, and the rest
  are clean. Its spare area is what a write would leave, apart from the lost sectors' check bits.
- A write or a move sets every left-over bit, so its spare area is never dead, even after as many flips
  as the strength. Those bits don't affect the read of a spare area that isn't dead, or the sectors of
  one that is.
- Flips in the sectors' check bits don't affect the tag, even in a byte that they share, except by
  deciding whether the spare area is dead.
- The sectors and the tag each get the smallest field for their strength.
- test/remainders.sh reads a sector with every possible value of its check bits, for seven codes of
  strength 1 and 2, by both kinds of arithmetic. slow/remainders.sh does so for one of strength 3.
- The fast arithmetic and the stored format agree with slow, textbook versions (bch/plain.tests).
  In every field, a page's check bits also match those from a separate program.
- The vector code gives the portable code's answers, even beyond the strength. Tests emulate its
  instructions, so test/compare.sh tries the real ones, if the processor has them, on 80,000 pages
  of 4,000 geometries. A quarter have tags, and are also moved and read back. A tenth of the pages are
  ruined. slow/compare.sh tries 1,200,000.
- test/largest.sh moves pages that have the largest sectors and tags.

**Checked at run time:**
- A search for flips relies on five facts of algebra, such as that a polynomial has no more roots
  than its degree, and would panic if a bug made one false. Three are in the vector code, and two in
  the portable. A search also recurses, at most about 20 calls deep, and the stack isn't proved to
  have room for that.
- `Codec.new` checks three facts about its own tables in the same way. They depend only on the
  geometry.
- A sector is only repaired if the places that were found are all different, and are inside it or
  its check bits. Otherwise it's named as lost.

## Finding your way in the source
| Where | What's there |
|-|-|
| flashbch.stet | It has the stored format, the calls and their claims. |
| steps.stet | It has the calls' private steps, in the order that a read takes them. |
| terms.stet | It defines the words that the calls' claims use. |
| outcome.stet | It sums up a read, and its `is_account` says what a read promises. |
| layout.stet | It keeps the reserved bytes out of every call's way. |
| proved.stet, proofs/ | They have the rules that compare two calls, and the lemmas. |
| bch/, bch/vector/ | They have the portable code and the vector code. |
| tests/ | It has the tests of the calls, with a file for each subject. Other tests are beside their code. |
| native/, bench/, support/ | They have the programs that test/ and slow/ run, the benchmarks, and what those share. |
