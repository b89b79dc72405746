// Times a flash driver's traffic on five chips: 256 MiB of pages encoded, and then 1 GiB read. Each
// read copies a page from a simulated chip into the driver's buffers, and repairs it there.
import flashbch { Codec, Geometry, Outcome }
import random
import ../support/stored { Stored, draw_places }

const encoded_bytes = 256 << 20
const read_bytes = 1 << 30
const chip_bytes = 32 << 20

// What a page is like when it's read, and how many in a thousand are like that.
table Wear   | share: Int {
  clean      | 600
  erased     | 90
  stray_bits | 10
  light      | 249
  worn       | 50
  lost       | 1
}

// Flips different bits, anywhere in a sector's data and check bits.
fn damage(edit flash: Stored, codec: Codec, sector: Int, flips: Int, edit rng: random.Rng) {
  // The check bits start after the two reserved bytes.
  first_bit = 16 + sector * codec.check_bits
  for place in draw_places(flips, 8 * codec.geometry.sector_size + codec.check_bits, edit rng) {
    flash.flip(codec, sector, first_bit, place)
  }
}

// Returns a page as the chip would give it, after checking that it can be put right.
fn stored_page(codec: Codec, wear: Wear, edit rng: random.Rng) -> Stored {
  Geometry { page_size, sector_size, .. } = codec.geometry
  is_erased = wear is :erased | :stray_bits
  page = if is_erased { List.filled(page_size, u8(0xff)) } else { rng.bytes(page_size) }
  written = Stored.written(codec, page)

  var flips = List.filled(page_size / sector_size, 0)
  match wear {
    :clean | :erased => {}
    :stray_bits => for _ in 0..rng.between(1, 3) { flips[rng.below(flips.size)] += 1 }
    :light => for edit count in flips { count = rng.between(0, 4) }
    :worn => for edit count in flips { count = rng.between(codec.strength / 2, codec.strength) }
    :lost => flips[rng.below(flips.size)] = 2 * codec.strength
  }

  var flash = copy written
  for sector, count in flips { damage(edit flash, codec, sector, count, edit rng) }
  var repaired = copy flash
  found = flips_in(codec.repair(edit repaired.page, edit repaired.spare))
  if wear is not :lost and (repaired != written or found != flips.sum()) {
    panic("a page came back wrong")
  }

  flash
}

fn flips_in(outcome: Outcome) -> Int {
  if outcome is :corrected(flips) | :erased(flips) { flips.total } else { 0 }
}

// Prints the chip's times, and returns their sum.
fn time_chip(geometry: Geometry, edit rng: random.Rng) -> Duration {
  codec = Codec.new(geometry)
  var mix = Wear.all.flat_map(wear => List.filled(wear.share, wear))
  mix = mix.repeat(chip_bytes / geometry.page_size / mix.size)
  rng.shuffle(edit mix)
  chip = mix.map(wear => stored_page(codec, wear, edit rng))
  written = List.filled_by(64, _ => rng.bytes(geometry.page_size))
  var buffer = copy chip[0], checksum = 0, corrected = 0

  start = Clock.monotonic()
  for index in 0..encoded_bytes / geometry.page_size {
    codec.encode(written[index % written.size], edit buffer.spare)
    checksum += buffer.spare[2 + index % 60]
  }

  encoded = Clock.monotonic()
  for index in 0..read_bytes / geometry.page_size {
    buffer.set_to(chip[index % chip.size])
    corrected += flips_in(codec.repair(edit buffer.page, edit buffer.spare))
  }

  end = Clock.monotonic()
  name = "{geometry.page_size}/{geometry.sector_size}+{geometry.spare_size}".pad_start(15)
  times = "encode {(encoded - start).ms()} ms, read {(end - encoded).ms()} ms"
  Console.print("{name}: {times} (checksum {checksum}, {corrected} flips corrected)")
  end - start
}

fn main() {
  var rng = random.new(1), total = 0s
  for (page_size, sector_size, spare_size) in [
    (2048, 512, 64),
    (4096, 512, 224),
    (8192, 1024, 448),
    (8192, 1024, 640),
    (16_384, 1024, 1872),
  ] {
    total += time_chip(Geometry { page_size, sector_size, spare_size, reserved: [0, 1] }, edit rng)
  }

  Console.print("All five took {total.ms()} ms.")
}
