// Which of a page's spare bytes are free for check bits. Nothing else writes to a spare area.

data Run { start: Size, end: Size } where start <= end

pub type Layout {
  // The stretches between reserved bytes, in order.
  runs: List<Run>,
  pub readonly free_size: Size,
}

// The reserved offsets may be in any order, and may repeat.
pub fn Layout.new(spare_size: Size, reserved: [Size]) -> Layout {
  require reserved.all(offset => offset < spare_size)
  claim every offset in reserved { not result.is_free(offset) }
  claim result.free_size == unreserved_below(spare_size, reserved)

  var runs = List<Run>(), free_size: Size = 0, start: Size = 0
  sorted = reserved.sorted()
  for at, offset in sorted {
    invariant start == if at == 0 { 0 } else { sorted[at - 1] + 1 }
    invariant free_size == unreserved_below(start, reserved)

    // The prover can do without this, but it's why no run covers a reserved byte.
    invariant every run in runs {
      every other in reserved { other < run.start or run.end <= other }
    }

    proof count_gap(start, max(start, offset), reserved)
    if start < offset {
      runs.push(Run { start, end: offset })
      free_size += offset - start
    }

    start = offset + 1
  }

  proof count_gap(start, spare_size, reserved)
  if start < spare_size { runs.push(Run { start, end: spare_size }) }
  Layout { runs, free_size: free_size + spare_size - start }
}

// Lets `work` edit the free bytes of a spare area as one stream. They're only copied if there are
// reserved bytes among them.
pub inline fn Layout.edit_free_bytes<R>(self, edit spare: [u8], work: fn(edit [u8]) -> R) -> R {
  claim every offset in 0..spare.size { @is_free(offset) or spare[offset] == (old spare)[offset] }

  if @runs is [run] { return work(edit spare[run.start..run.end]) }

  var stream = List.filled(@free_size, u8(0))
  @gather(spare, edit stream)
  answer = work(edit stream)
  @scatter(stream, edit spare)
  answer
}

// Copies the free bytes of a spare area, in order, to the start of `stream`.
fn Layout.gather(self, spare: [u8], edit stream: [u8]) {
  var at: Size = 0
  for run in @runs {
    next = at + run.end - run.start
    stream[at..next].copy_from(spare[run.start..run.end])
    at = next
  }
}

// Copies the start of `stream` to the free bytes of a spare area, in order.
fn Layout.scatter(self, stream: [u8], edit spare: [u8]) {
  claim every offset in 0..spare.size { @is_free(offset) or spare[offset] == (old spare)[offset] }

  var at: Size = 0
  for run in @runs {
    next = at + run.end - run.start
    spare[run.start..run.end].copy_from(stream[at..next])
    at = next
  }
}

pub spec fn Layout.is_free(self, offset: Int) -> Bool {
  any run in @runs { run.start <= offset < run.end }
}

// How many of the offsets below `end` aren't reserved.
pub spec fn unreserved_below(end: Int, reserved: [Size]) -> Int {
  if end <= 0 { return 0 }
  unreserved_below(end - 1, reserved)
    + if reserved.any(offset => offset == end - 1) { 0 } else { 1 }
}

proof fn count_gap(start: Int, end: Int, reserved: [Size]) {
  require 0 <= start <= end, every offset in reserved { offset < start or end <= offset }
  claim unreserved_below(end, reserved) == unreserved_below(start, reserved) + end - start
  decreases end

  if start < end { count_gap(start, end - 1, reserved) }
}
