// A BCH code for the sectors of a page: it makes their check bits, and repairs them by those.
//
// A codeword is a sector followed by its check bits. Those are in a stream of bytes that all of a
// page's sectors share.
import ./divider { Divider }
import ./field { Field }
import ./generator { generator }
import ./locator { Locator }
import ./shape { Shape }
import ./stream { Writer, add_check_bits, flip_bit }

pub type Code { divider: Divider, locator: Locator, sector_size: Size, check_bits: Size }

// `is_blank` says that all of the sector's bits are ones, once its flips are undone.
pub data Repair { flips: Size, is_blank: Bool }

pub fn Code.new(shape: Shape, sector_size: Size) -> Code {
  require shape.strength > 0

  divider = Divider.new(generator(shape), shape.check_bits)
  locator = Locator.new(Field.new(shape.degree), shape)
  Code { divider, locator, sector_size, check_bits: shape.check_bits }
}

// Fills the stream with each sector's check bits.
pub fn Code.encode(self, page: [u8], edit stream: [u8]) {
  require @are_sizes_right(page, stream)

  remainders = @divider.remainders(page, @sector_size)
  var writer = Writer.new()
  for remainder in remainders.chunks(@divider.width) {
    writer.write(edit stream, @check_bits, k => remainder[k])
  }

  writer.finish(edit stream)
}

// Undoes the flips in each sector and its check bits. A sector that's found to have too many gets
// none, and neither it nor its check bits are changed.
pub fn Code.repair(self, edit page: [u8], edit stream: [u8]) -> List<Repair?> {
  require @are_sizes_right(page, stream)

  var remainders = @divider.remainders(page, @sector_size)
  List.filled_by(page.size / @sector_size, index => {
    edit sector = page[index * @sector_size..][..@sector_size]
    edit remainder = remainders[index * @divider.width..][..@check_bits.ceil_div(64)]
    @repair_sector(edit sector, edit remainder, edit stream, index * @check_bits)
  })
}

// Whether a page is whole sectors, and a stream has room for all of their check bits.
fn Code.are_sizes_right(self, page: [u8], stream: [u8]) -> Bool {
  page.size % @sector_size == 0 and page.size / @sector_size * @check_bits <= 8 * stream.size
}

fn Code.repair_sector(
  self,
  edit sector: [u8],
  edit remainder: [u64],
  edit stream: [u8],
  first_check_bit: Size,
) -> Repair? {
  if not add_check_bits(edit remainder, stream, first_check_bit, @check_bits) {
    return Repair { flips: 0, is_blank: is_blank(sector) }
  }

  data_bits = 8 * sector.size
  places = try @locator.locate(remainder, data_bits + @check_bits)
  for place in places {
    if place < data_bits {
      flip_bit(edit sector, place)
    } else {
      flip_bit(edit stream, first_check_bit + place - data_bits)
    }
  }

  Repair { flips: places.size, is_blank: is_blank(sector) }
}

// This stops at the first word that has any data in it.
fn is_blank(sector: [u8]) -> Bool {
  odd_bytes = sector.size % 8
  for at in odd_bytes..sector.size - 7 by 8 {
    if sector.load_le64(at) != u64.max_value() { return false }
  }

  sector[..odd_bytes].all(byte => byte == 0xff)
}
