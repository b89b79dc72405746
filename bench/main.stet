// Times the codec on the pages of some typical chips. Every read's result is checked.
import flashbch { Codec, Geometry }
import random

const batch_bytes = 1 << 20
const rounds = 15

data Stored { page: List<u8>, spare: List<u8> }

fn encoded(codec: Codec, take page: List<u8>) -> Stored {
  var spare = List.filled(codec.geometry.spare_size, u8(0xff))
  codec.encode(page, edit spare)
  Stored { page, spare }
}

fn damaged(take stored: Stored, sector_size: Size, flips: Size, edit rng: random.Rng) -> Stored {
  for start in 0..stored.page.size by sector_size {
    var bits = Set<Int>()
    while bits.size < flips { bits.add(rng.below(8 * sector_size)) }
    for bit in bits { stored.page[start + bit / 8] ^= u8(1) << (bit % 8) }
  }

  stored
}

// Returns the best rate, in MB/s, at which `work` turns each page of `batch` into its `expected`.
fn rate<E>(batch: [Stored], expected: [Stored], work: fn(edit Stored) fails E) -> Text fails E {
  var best = 1h
  for _ in 0..rounds {
    var pages = copy batch
    start = Clock.monotonic()
    for edit stored in pages { work(edit stored) }
    best = min(best, Clock.monotonic() - start)
    if pages != expected { panic("a page came back wrong") }
  }

  (F64(batch_bytes) / best.float_seconds() / 1e6).to_fixed(0).pad_start(9)
}

fn read_rate(codec: Codec, written: [Stored], flips: Size, edit rng: random.Rng) -> Text {
  batch = written.map(stored => damaged(stored, codec.geometry.sector_size, flips, edit rng))
  rate(batch, written, (edit stored) => { _ = codec.repair(edit stored.page, edit stored.spare) })
}

fn main() {
  Console.print(
    "MB/s for page/sector+spare  strength   encode    clean   erased   1 flip  4 flips at limit"
  )
  var rng = random.new(1)
  for (page_size, sector_size, spare_size) in [
    (512, 512, 16),
    (2048, 512, 32),
    (2048, 512, 64),
    (4096, 512, 224),
    (8192, 1024, 448),
    (8192, 1024, 640),
    (16_384, 1024, 1872),
    (16_384, 2048, 2208),
  ] {
    codec = Codec.new(Geometry { page_size, sector_size, spare_size, reserved: [0, 1] })
    written = List.filled_by(batch_bytes / page_size, _ => encoded(codec, rng.bytes(page_size)))
    erased = written.map(_ => encoded(codec, List.filled(page_size, u8(0xff))))

    var line = "{page_size}/{sector_size}+{spare_size}".pad_start(26)
    line += "{codec.strength}".pad_start(10)
    line += rate(written, written, (edit stored) => codec.encode(stored.page, edit stored.spare))
    line += read_rate(codec, written, 0, edit rng)
    line += read_rate(codec, erased, 0, edit rng)
    for flips in [1, 4, codec.strength] { line += read_rate(codec, written, flips, edit rng) }
    Console.print(line)
  }
}
