// Writes a page, and reads it back as its cells wear out.
import flashbch { Codec, Geometry, Outcome }

fn describe(outcome: Outcome) -> Text {
  match outcome {
    :clean => "clean"
    :corrected(flips) => {
      advice = if flips.should_rewrite { ", so rewrite it" } else { "" }
      "corrected {flips.total} flips, {flips.in_worst_sector} in the worst sector{advice}"
    }
    :erased(flips) => "erased, with {flips.total} stray bits"
    :unrecoverable(sectors) => "unrecoverable in sectors {sectors}"
  }
}

// Returns a page as worn cells would, with a given number of flips in each of its sectors.
fn worn(take page: List<u8>, sector_size: Size, flip_counts: [Int]) -> List<u8> {
  for sector, count in flip_counts {
    for flip in 0..count { page[sector * sector_size + 37 * flip] ^= 0x10 }
  }

  page
}

fn main() {
  // The first two spare bytes are the factory's bad-block marker.
  geometry = Geometry { page_size: 2048, sector_size: 512, spare_size: 64, reserved: [0, 1] }
  codec = Codec.new(geometry)
  Console.print("Each sector survives {codec.strength} flips, by {codec.check_bits} check bits.")

  written = List.filled_by(geometry.page_size, i => u8(i % 251))
  var written_spare = List.filled(geometry.spare_size, u8(0xff))
  codec.encode(written, edit written_spare)

  for flip_counts in [[0, 0, 0, 0], [3, 2, 3, 2], [0, 7, 1, 0], [1, 0, 12, 0]] {
    var page = worn(written, geometry.sector_size, flip_counts), spare = copy written_spare
    outcome = codec.repair(edit page, edit spare)
    Console.print("{flip_counts}: {describe(outcome)} (data intact: {page == written})")
  }

  var page = worn(List.filled(geometry.page_size, u8(0xff)), geometry.sector_size, [2, 0, 0, 1])
  var spare = List.filled(geometry.spare_size, u8(0xff))
  Console.print("Never written: {describe(codec.repair(edit page, edit spare))}")
}
