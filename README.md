# flashbch

Repairs the bits that flash memory gets wrong. Given a page's geometry, it builds the strongest
binary BCH code that fits in the spare bytes. A read then comes back clean, corrected, erased or
unrecoverable, with advice to rewrite a page that's nearing the limit.

Add it to a project with `stet add DIR flash/flashbch`, where DIR is this folder.

```stet
import flash/flashbch { Codec, Geometry }

fn main() {
  // Spare bytes 0 and 1 are the bad-block marker. The rest are enough for 9 flips in each sector.
  codec = Codec.new(Geometry { page_size: 2048, sector_size: 512, spare_size: 64, reserved: [0, 1] })

  var page = List.filled(2048, u8(42)), spare = List.filled(64, u8(0xff))
  codec.encode(page, edit spare)  // Write both to the chip.

  page[700] ^= 0b101  // Later, they're read back with two bits wrong.
  match codec.repair(edit page, edit spare) {
    :clean => Console.print("clean")
    :corrected(flips) => Console.print("{flips.total} corrected, rewrite: {flips.should_rewrite}")
    :erased(flips) => Console.print("erased, with {flips.total} stray bits")
    :unrecoverable(sectors) => Console.print("lost sectors {sectors}")
  }
}
```

That prints `2 corrected, rewrite: false`. `stet run demo/main.stet` shows every kind of outcome.

| Call | What it does |
|-|-|
| `Codec.new(geometry)` | Builds the code and its tables, or fails with `BadGeometry`. Build it once: it never changes, so threads can share it. |
| `Codec.new(geometry, :portable)` | The same code, without vector instructions. See Speed, below, for when to choose it. |
| `encode(page, edit spare)` | Fills the spare bytes that aren't reserved with check bits. |
| `repair(edit page, edit spare)` | Undoes the flips in the page and its check bits, and returns the outcome. |
| `strength`, `check_bits` | The flips that each sector can survive, and the check bits that it has. |
| `rewrite_threshold()` | The flips in one sector at which a rewrite is advised: 3/4 of the strength, rounded up. |

`encode` and `repair` fail with `WrongSize`, and change nothing, if a buffer doesn't fit the geometry.

## What to know
- **More flips than the strength can pass for a few.** That's so of any BCH code, and the read then
  returns wrong data as corrected, nearly always with advice to rewrite it. For a 512-byte sector with
  even one flip too many, the odds are about 1 in 2 at strength 1, 1 in 400 at strength 4, and 1 in 8
  million at strength 8. With a weak code, keep a checksum in your data, and test it before a rewrite.
- **A page of nothing but 0xFF reads as erased,** even if you wrote it, since its check bits are all
  ones too. An erased page may have as many stray bits in each sector as the strength.
- **Reserved bytes aren't protected.** Every other spare byte belongs to the codec.
- **The format is its own,** and follows from the geometry, so read a page with the geometry that
  wrote it. The top of flashbch.stet describes it. It isn't Linux's, or any controller's.
- A sector and its share of the free spare bytes have to be under 128 KiB.

## Speed
A clean sector takes one pass, in which each word is multiplied by its row of a table. Up to four
flips are found by formula, and more by evaluating a polynomial on the whole field, 64 points at a
time. These are MB/s on one core of a shared Xeon server with AVX-512, where runs varied by up to two
times. For your own, build bench/main.stet with `stet build bench/main.stet -o tmp/bench`, and run
that. bench/traffic.stet times a driver's mix of pages on five chips.

| Page / sector + spare | Strength | Encode | Clean | 1 flip a sector | 4 flips | At the limit |
|-|-:|-:|-:|-:|-:|-:|
| 512 / 512 + 16 | 8 | 7800 | 6700 | 2000 | 2100 | 435 |
| 2048 / 512 + 64 | 9 | 10400 | 9600 | 3400 | 2100 | 378 |
| 4096 / 512 + 224 | 17 | 9800 | 13100 | 5100 | 3000 | 330 |
| 8192 / 1024 + 448 | 31 | 8500 | 9500 | 4900 | 3100 | 345 |
| 8192 / 1024 + 640 | 45 | 7400 | 7800 | 4500 | 4100 | 288 |
| 16384 / 1024 + 1872 | 67 | 5100 | 5700 | 4900 | 2700 | 183 |
| 16384 / 2048 + 2208 | 148 | 1700 | 1600 | 1300 | 1200 | 144 |

- **On a processor without GFNI, consider `:portable`.** Only recent x86-64 ones have it, such as Ice
  Lake and Zen 4, and a package can't ask without a grant. Elsewhere it's emulated. With only AVX2,
  clean sectors were still quicker than in the portable code, but a sector with more than four flips
  was up to 30 times slower, and the driver's mix took over twice as long. With AVX-512, it's the
  portable code that's slower on that mix, by about eight times. Both give the same answers, and read
  each other's pages.
- **Unusual geometries always get the portable code.** Those are sectors of under about 32 bytes or
  from about 4 KiB up, and strengths of over 255 or about a quarter of the sector's bytes. Its repairs
  slow down with the square of the strength, to 0.1 s a sector at strength 1,000 and 20 s at 16,000.
  So keep a sector's share of the spare area under about 1 KiB.
- A codec for one of the five chips takes about 90 to 210 KiB, and a millisecond or less to build.

## What's proved, and what's tested
Proved of both kinds of arithmetic, for every call that returns, whatever bytes it's given:
- **A read's outcome is a true account of what it changed.** The total is the number of bits that it
  changed, in the page and the spare area, and the worst sector's count is the most that it changed
  in any one. That's never more than the strength. A clean read changes nothing. A sector that's
  named as lost is left just as it was read, and so are its check bits.
- If the search for a sector's flips gives up, the page is called unrecoverable.
- Unless a sector is lost, a page is called erased exactly when the read leaves its data all ones.
- A corrected or erased page gets rewrite advice exactly when its worst sector's count has reached
  three quarters of the strength.
- `encode` and `repair` never change a reserved spare byte, and two reads that differ only in those
  come to the same. They refuse exactly the buffers of the wrong size, and then change nothing.
- The chosen code fits the spare bits that aren't reserved, shared equally by the sectors, and no
  stronger one does in any field from GF(2^4) to GF(2^20). A code's check bits are counted by the
  textbook's definition of its roots.
- A page of whole sectors, with its reserved bytes inside the spare area, is only refused if it's over
  the 128 KiB limit or no such code corrects even one flip.
- A read divides the page at most once, and that takes each word through its table at most once. The
  portable code only searches a sector that leaves a remainder, and the vector code only goes on
  from that pass if it has marked a sector as damaged. This counts calls, and not time, and leaves
  out seeing whether a sector is blank, which stops at its first data.
- No index, sum or shift in the package can fail. `encode` never panics, and `repair` can only panic
  in a search for flips, at the run-time checks listed below. Neither can loop forever.

**The proofs stop short of the algebra.** They don't say that the bits which a read changes are the
ones that flipped, that it notices a flip at all, or that it only gives up beyond the strength. Nor
do they say what check bits `encode` writes. So these are only tested:
- Flips within the strength are all found, in data, check bits and erased pages, and a page with no
  flips leaves no remainder. Tests try generated geometries, and real chips' at every count of flips.
- test/remainders.sh reads every remainder of seven codes of strength 1 and 2, by both kinds of
  arithmetic, and slow/remainders.sh does so for one of strength 3.
- The fast arithmetic and the stored format agree with slow, textbook versions (bch/plain.tests).
  In every field, a page's check bits also match those from a separate program.
- The vector code gives the portable code's answers, even beyond the strength. Tests emulate its
  instructions, so test/compare.sh tries the real ones, if the processor has them, on 60,000 pages
  of 3,000 geometries. A tenth of the pages are ruined. slow/compare.sh tries 900,000.

Checked at run time:
- A search for flips relies on five facts of algebra, such as that a polynomial has no more roots
  than its degree, and would panic if a bug made one false. Three are in the vector code, and two in
  the portable. A search also recurses, at most about 20 calls deep, and the stack isn't proved to
  have room for that.
- `Codec.new` checks three facts about its own tables in the same way. They depend only on the
  geometry.
- A sector is only repaired if the places that were found are all different, and are inside it or
  its check bits. Otherwise it's named as lost.
