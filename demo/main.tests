import system { FakeLog, FakeStdout }

test "the demo shows each kind of outcome" {
  var stdout = FakeStdout.new()
  code = with Console = edit stdout, Log = FakeLog.new() { main() }
  expect code == 0
  expect stdout.out.utf8_lossy().lines() == [
    "Each sector survives 9 flips, by 117 check bits.",
    "[0, 0, 0, 0]: clean (data intact: true)",
    "[3, 2, 3, 2]: corrected 10 flips, 3 in the worst sector (data intact: true)",
    "[0, 7, 1, 0]: corrected 8 flips, 7 in the worst sector, so rewrite it (data intact: true)",
    "[1, 0, 12, 0]: unrecoverable in sectors [2] (data intact: false)",
    "Never written: erased, with 3 stray bits",
  ]
}
