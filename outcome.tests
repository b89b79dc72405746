fn written(flips: Size) -> Repair? { Repair { flips, is_blank: false } }

fn blank(flips: Size) -> Repair? { Repair { flips, is_blank: true } }

test "a page is erased only if every sector is blank" {
  no_flips = Flips { total: 0, in_worst_sector: 0, should_rewrite: false }
  expect summarize([blank(0), blank(0)], 3) == :erased(no_flips)
  expect summarize([blank(0), written(0)], 3) == :clean
  expect summarize([blank(0), none], 3) == :unrecoverable([1])
}

test "advice follows the worst sector, and not the total" {
  spread = Flips { total: 6, in_worst_sector: 2, should_rewrite: false }
  expect summarize([written(2), written(2), written(2)], 3) == :corrected(spread)

  bunched = Flips { total: 4, in_worst_sector: 3, should_rewrite: true }
  expect summarize([written(0), written(3), written(1)], 3) == :corrected(bunched)
  expect summarize([blank(3), blank(1)], 3) == :erased(bunched)
}

test "every lost sector is named" {
  expect summarize([none, written(1), none], 3) == :unrecoverable([0, 2])
}
