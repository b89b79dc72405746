// Which of a page's spare bytes are free, for any tag and the check bits, because they aren't
// reserved. Nothing else writes to a spare area.
must only panic explicitly

part proofs/layout

import ./bch/format { bits_apart, bytes_add_up, no_bits_apart }

data Run { start: Size, end: Size } where start <= end

pub type Layout {
  // The stretches between reserved bytes, in order.
  runs: List<Run>,
  pub readonly free_size: Size,
  pub readonly spare_size: Size,
  pub readonly reserved: ProofOnly<List<Size>>,
} where runs.size != 1 or runs[0].end <= spare_size
  claim @free_size == unreserved_below(@spare_size, @reserved)
  claim are_runs_below(@runs, @spare_size, @reserved)

// The reserved offsets may be in any order, and may repeat.
pub fn Layout.new(spare_size: Size, reserved: [Size]) -> Layout {
  require reserved.all(offset => offset < spare_size)
  claim result.spare_size == spare_size and result.reserved == reserved

  var runs = List<Run>(), free_size: Size = 0, start: Size = 0
  sorted = reserved.sorted()
  for at, offset in sorted {
    invariant start == if at == 0 { 0 } else { sorted[at - 1] + 1 }
    invariant free_size == unreserved_below(start, reserved)
    invariant are_runs_below(runs, start, reserved)

    proof count_gap(start, max(start, offset), reserved)
    if start < offset {
      runs.push(Run { start, end: offset })
      free_size += offset - start
    }

    start = offset + 1
  }

  proof count_gap(start, spare_size, reserved)
  if start < spare_size { runs.push(Run { start, end: spare_size }) }
  Layout {
    runs,
    free_size: free_size + spare_size - start,
    spare_size,
    reserved: proof_only(reserved),
  }
}

// Lets `work` edit the free bytes of a spare area as one slice. They're only copied if there are
// reserved bytes among them.
pub inline fn Layout.edit_free_bytes<R>(self, edit spare: [u8], work: fn(edit [u8]) -> R) -> R {
  require spare.size == @spare_size

  if @only_run() is some(run) { return work(edit spare[run.start..run.end]) }

  var free = List.filled(@free_size, u8(0))
  @gather(spare, edit free)
  answer = work(edit free)
  @scatter(free, edit spare)
  answer
}

fn Layout.only_run(self) -> Run? {
  claim if result is some(run) { run.end <= @spare_size }
  claim if result is some(run) { run.end - run.start == @free_size }
  claim if result is some(run) {
    every offset in @reserved { offset < run.start or run.end <= offset }
  }

  claim every spare: List<u8> {
    if result is some(run) and spare.size == @spare_size {
      free_bytes(spare, @reserved) == spare[run.start..run.end]
    }
  }

  [run] = @runs else return none
  proof one_run_has_all(self, repeated_byte(0, @spare_size))
  run
}

// Copies the free bytes of a spare area, in order, to `free`.
fn Layout.gather(self, spare: [u8], edit free: [u8]) {
  proved require spare.size == @spare_size, free.size == @free_size
  claim free == free_bytes(spare, @reserved)

  var at: Size = 0
  for index, run in @runs {
    invariant at == unreserved_below(end_of(@runs, index), @reserved)
    invariant at <= free.size and free[..at] == free_below(end_of(@runs, index), spare, @reserved)

    proof next_run(self, index, spare)
    next = at + run.end - run.start
    free[at..next].copy_from(spare[run.start..run.end])
    at = next
  }

  proof skip_reserved(end_of(@runs, @runs.size), spare.size, spare, @reserved)
}

// Copies `free` to the free bytes of a spare area, in order.
fn Layout.scatter(self, free: [u8], edit spare: [u8]) {
  proved require spare.size == @spare_size, free.size == @free_size
  claim free == free_bytes(spare, @reserved)
  claim every offset in @reserved { spare.get(offset) == (old spare).get(offset) }

  var at: Size = 0
  for index, run in @runs {
    invariant at == unreserved_below(end_of(@runs, index), @reserved)
    invariant at <= free.size and free[..at] == free_below(end_of(@runs, index), spare, @reserved)

    proof next_run(self, index, spare)
    next = at + run.end - run.start
    spare[run.start..run.end].copy_from(free[at..next])
    proof next_run(self, index, spare)
    at = next
  }

  proof skip_reserved(end_of(@runs, @runs.size), spare.size, spare, @reserved)
}

// The bytes of a spare area that aren't reserved, in order.
pub spec fn free_bytes(spare: [u8], reserved: [Size]) -> [u8] {
  free_below(spare.size, spare, reserved)
}

pub spec fn free_below(end: Int, spare: [u8], reserved: [Size]) -> [u8] {
  claim if end <= spare.size { result.size == unreserved_below(end, reserved) }

  if end <= 0 or end > spare.size { return [] }
  before = free_below(end - 1, spare, reserved)
  if is_reserved(end - 1, reserved) { before } else { before + [spare[end - 1]] }
}

// How many of the offsets below `end` aren't reserved.
pub spec fn unreserved_below(end: Int, reserved: [Size]) -> Int {
  claim 0 <= result <= max(end, 0)

  if end <= 0 { return 0 }
  unreserved_below(end - 1, reserved) + if is_reserved(end - 1, reserved) { 0 } else { 1 }
}

pub spec fn is_reserved(offset: Int, reserved: [Size]) -> Bool {
  any other in reserved { other == offset }
}
