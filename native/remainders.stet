// Reads a sector with every remainder that its code has, by each kind of arithmetic. A decoder sees
// nothing but the remainder, so that's everything that it could ever be given. The arguments are
// the sector's size and its check bits.
//
// This needs no second decoder to say what's right. Each repair has to reach a codeword by no more
// flips than the strength. Different remainders need different flips, so if as many are repaired as
// there are such sets of flips, then every one of those sets is.
import flashbch { Arithmetic, Codec, Geometry }
import random
import ../support/stored { Stored }

// With eight sectors, each has as many check bits as the page has spare bytes, and they start at
// each bit of a byte if that's odd. Only one is damaged at a time.
const sector_count = 8

fn bits_apart(a: [u8], b: [u8]) -> Int {
  var count = 0
  for i, byte in a { count += (byte ^ b[i]).count_ones() }
  count
}

// How many ways there are to flip from one to `most` of a codeword's bits.
fn flip_sets(length: Int, most: Int) -> Int {
  var ways = 1, total = 0
  for count in 1..=most {
    ways = ways * (length + 1 - count) / count
    total += ways
  }

  total
}

fn try_every_remainder(codec: Codec) {
  var rng = random.new(1)
  Geometry { page_size, sector_size, spare_size, .. } = codec.geometry
  var written = Stored { page: rng.bytes(page_size), spare: rng.bytes(spare_size) }
  codec.encode(written.page, edit written.spare)

  var as_read = copy written, flash = copy written, encoded = copy written.spare, repaired = 0
  for remainder in 1..1 << codec.check_bits {
    sector = rng.below(sector_count)
    as_read.spare.copy_from(written.spare)
    for i in 0..codec.check_bits {
      bit = sector * codec.check_bits + i
      as_read.spare[bit / 8] ^= u8((remainder >> i) & 1) << (bit % 8)
    }

    flash.set_to(as_read)
    is_right = match codec.repair(edit flash.page, edit flash.spare) {
      :corrected(flips) => {
        repaired += 1
        codec.encode(flash.page, edit encoded)
        changed = bits_apart(flash.page, as_read.page) + bits_apart(flash.spare, as_read.spare)
        encoded == flash.spare and flips.total == changed and changed <= codec.strength
      }
      :unrecoverable(lost) => lost is [only] and only == sector and flash == as_read
      :clean | :erased(_) => false
    }

    if not is_right {
      panic("remainder {remainder} was read wrongly in sector {sector}")
    }
  }

  expected = flip_sets(8 * sector_size + codec.check_bits, codec.strength)
  if repaired != expected {
    panic("{repaired} remainders were repaired, and not {expected}")
  }
}

fn main() {
  [sector_size, check_bits] = Env.args().filter_map(argument => Size.of(try argument.to_int()))
    else panic("give a sector's size and its check bits")

  geometry = Geometry { page_size: sector_count * sector_size, sector_size, spare_size: check_bits }
  for arithmetic in Arithmetic.all { try_every_remainder(Codec.new(copy geometry, arithmetic)) }
  Console.print("Every remainder of {check_bits} bits is read rightly in {sector_size} bytes.")
}
