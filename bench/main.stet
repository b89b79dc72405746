// Times the codec on the pages of some typical chips. Every read's result is checked.
import flashbch { Codec, Geometry }
import random
import ../support/stored { Stored, draw_places, flip_bit }

const batch_bytes = 1 << 20
const rounds = 15

fn damaged(take flash: Stored, sector_size: Size, flips: Size, edit rng: random.Rng) -> Stored {
  for start in 0..flash.page.size by sector_size {
    for bit in draw_places(flips, 8 * sector_size, edit rng) {
      flip_bit(edit flash.page[start..], bit)
    }
  }

  flash
}

// Returns the best rate, in MB/s, at which `work` turns each page of `batch` into its `expected`.
fn rate<E>(batch: [Stored], expected: [Stored], work: fn(edit Stored) fails E) -> Text fails E {
  var best = 1h
  for _ in 0..rounds {
    var pages = copy batch
    start = Clock.monotonic()
    for edit flash in pages { work(edit flash) }
    best = min(best, Clock.monotonic() - start)
    if pages != expected { panic("a page came back wrong") }
  }

  (F64(batch_bytes) / best.float_seconds() / 1e6).to_fixed(0).pad_start(9)
}

fn read_rate(codec: Codec, written: [Stored], flips: Size, edit rng: random.Rng) -> Text {
  batch = written.map(flash => damaged(flash, codec.geometry.sector_size, flips, edit rng))
  rate(batch, written, (edit flash) => { _ = codec.repair(edit flash.page, edit flash.spare) })
}

fn main() {
  Console.print(
    "MB/s for page/sector+spare  strength   encode    clean   erased   1 flip  4 flips at limit"
  )
  var rng = random.new(1)
  for (page_size, sector_size, spare_size) in [
    (512, 512, 16),
    (2048, 512, 32),
    (2048, 512, 64),
    (4096, 512, 224),
    (8192, 1024, 448),
    (8192, 1024, 640),
    (16_384, 1024, 1872),
    (16_384, 2048, 2208),
  ] {
    codec = Codec.new(Geometry { page_size, sector_size, spare_size, reserved: [0, 1] })
    written =
      List.filled_by(batch_bytes / page_size, _ => Stored.written(codec, rng.bytes(page_size)))
    erased = written.map(_ => Stored.written(codec, List.filled(page_size, u8(0xff))))

    var line = "{page_size}/{sector_size}+{spare_size}".pad_start(26)
    line += "{codec.strength}".pad_start(10)
    line += rate(written, written, (edit flash) => codec.encode(flash.page, edit flash.spare))
    line += read_rate(codec, written, 0, edit rng)
    line += read_rate(codec, erased, 0, edit rng)
    for flips in [1, 4, codec.strength] { line += read_rate(codec, written, flips, edit rng) }
    Console.print(line)
  }
}
