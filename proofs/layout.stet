// Why copying a layout's runs copies just the bytes that aren't reserved.
part of layout

// Where the first `count` runs end.
spec fn end_of(runs: [Run], count: Int) -> Int {
  if 0 < count <= runs.size { runs[count - 1].end } else { 0 }
}

spec fn are_reserved(start: Int, end: Int, reserved: [Size]) -> Bool {
  start <= end and every offset in start..end { is_reserved(offset, reserved) }
}

// No run has a reserved byte, and every other byte below `end` is reserved.
spec fn are_runs_below(runs: [Run], end: Int, reserved: [Size]) -> Bool {
  are_reserved(end_of(runs, runs.size), end, reserved) and every index, run in runs {
    run.end <= end
      and are_reserved(end_of(runs, index), run.start, reserved)
      and every offset in reserved { offset < run.start or run.end <= offset }
  }
}

proof fn count_gap(start: Int, end: Int, reserved: [Size]) {
  require 0 <= start <= end, every offset in reserved { offset < start or end <= offset }
  claim unreserved_below(end, reserved) == unreserved_below(start, reserved) + end - start
  decreases end

  if start < end { count_gap(start, end - 1, reserved) }
}

proof fn take_gap(start: Int, end: Int, spare: [u8], reserved: [Size]) {
  require 0 <= start <= end <= spare.size
  require every offset in reserved { offset < start or end <= offset }
  claim free_below(end, spare, reserved) == free_below(start, spare, reserved) + spare[start..end]
  decreases end

  if start < end { take_gap(start, end - 1, spare, reserved) }
}

proof fn skip_reserved(start: Int, end: Int, spare: [u8], reserved: [Size]) {
  require 0 <= start, end <= spare.size, are_reserved(start, end, reserved)
  claim free_below(end, spare, reserved) == free_below(start, spare, reserved)
  decreases end

  if start < end { skip_reserved(start, end - 1, spare, reserved) }
}

proof fn next_run(layout: Layout, index: Int, spare: [u8]) {
  require 0 <= index < layout.runs.size, spare.size == layout.spare_size

  spec run = layout.runs[index]
  spec start = end_of(layout.runs, index)
  claim start <= run.start and run.end <= spare.size
  claim free_below(run.end, spare, layout.reserved)
    == free_below(start, spare, layout.reserved) + spare[run.start..run.end]
  claim unreserved_below(run.end, layout.reserved)
    == unreserved_below(start, layout.reserved) + run.end - run.start
  claim unreserved_below(run.end, layout.reserved) <= layout.free_size

  skip_reserved(start, run.start, spare, layout.reserved)
  take_gap(run.start, run.end, spare, layout.reserved)
}

proof fn one_run_has_all(layout: Layout, spare: [u8]) {
  require layout.runs.size == 1, spare.size == layout.spare_size

  spec run = layout.runs[0]
  claim run.end <= spare.size and free_bytes(spare, layout.reserved) == spare[run.start..run.end]

  next_run(layout, 0, spare)
  skip_reserved(run.end, spare.size, spare, layout.reserved)
}

// Two spare areas have the same free bytes exactly if they only differ in reserved ones.
pub proof fn only_free_bytes_count(end: Int, a: [u8], b: [u8], reserved: [Size]) {
  require 0 <= end <= a.size, a.size == b.size
  claim (free_below(end, a, reserved) == free_below(end, b, reserved))
    == every offset in 0..end { is_reserved(offset, reserved) or a[offset] == b[offset] }
  decreases end

  if end > 0 { only_free_bytes_count(end - 1, a, b, reserved) }
}

// If the reserved bytes are the same, then all that differs is in the free ones.
pub proof fn only_free_bytes_differ(end: Int, a: [u8], b: [u8], reserved: [Size]) {
  require 0 <= end <= a.size, a.size == b.size
  require every offset in reserved { a.get(offset) == b.get(offset) }
  claim bits_apart(free_below(end, a, reserved), free_below(end, b, reserved))
    == bits_apart(a[..end], b[..end])
  decreases end

  if end == 0 { return }
  last = end - 1
  only_free_bytes_differ(last, a, b, reserved)
  bytes_add_up(a[..last], b[..last], a[last], b[last])
  bytes_add_up(free_below(last, a, reserved), free_below(last, b, reserved), a[last], b[last])
}
