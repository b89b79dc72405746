// Rules that compare two calls. Nothing calls these functions: they're here to be proved.
import ./flashbch { Codec, NoTag, WrongSize }
import ./layout { is_reserved, only_free_bytes_count }
import ./outcome { is_same_tag }

// Two reads that differ only in their reserved bytes come to the same, and still differ only there.
pub fn reserved_bytes_never_affect_a_read(
  codec: Codec,
  page: [u8],
  spare: [u8],
  other_spare: [u8],
) -> ProofOnly<Bool> fails WrongSize {
  proved require differ_only_in(codec.geometry.reserved, spare, other_spare)
  claim if succeeds { result }

  var first_page = copy page, first_spare = copy spare
  var second_page = copy page, second_spare = copy other_spare
  first = codec.repair(edit first_page, edit first_spare)
  second = codec.repair(edit second_page, edit second_spare)

  proof only_free_bytes_count(spare.size, spare, other_spare, codec.geometry.reserved)
  proof only_free_bytes_count(spare.size, first_spare, second_spare, codec.geometry.reserved)
  proof_only(
    first == second
      and first_page == second_page
      and differ_only_in(codec.geometry.reserved, first_spare, second_spare),
  )
}

// Whatever bytes are read, the tag alone is the tag that the whole page gives, or is lost with it.
pub fn both_reads_give_the_same_tag(codec: Codec, page: [u8], spare: [u8]) -> ProofOnly<Bool>
    fails WrongSize | NoTag {
  claim if succeeds { result }

  var new_page = copy page, with_page = copy spare, by_itself = copy spare
  whole = codec.repair_with_tag(edit new_page, edit with_page)
  alone = codec.repair_tag(edit by_itself)
  proof_only(is_same_tag(alone, whole.tag))
}

// The two reads of a whole page have the same outcome, and leave the same bytes.
pub fn asking_for_the_tag_changes_nothing(codec: Codec, page: [u8], spare: [u8]) -> Bool
    fails WrongSize | NoTag {
  claim if succeeds { result }

  var first_page = copy page, first_spare = copy spare
  var second_page = copy page, second_spare = copy spare
  first = codec.repair(edit first_page, edit first_spare)
  second = codec.repair_with_tag(edit second_page, edit second_spare)

  proof only_free_bytes_count(spare.size, first_spare, second_spare, codec.geometry.reserved)
  first == second.outcome and first_page == second_page and first_spare == second_spare
}

spec fn differ_only_in(reserved: [Size], a: [u8], b: [u8]) -> Bool {
  a.size == b.size
    and every offset in 0..a.size { is_reserved(offset, reserved) or a[offset] == b[offset] }
}
