fn written(flips: Size) -> Repair? { Repair { flips, is_blank: false } }

fn blank(flips: Size) -> Repair? { Repair { flips, is_blank: true } }

test "a page is erased only if every sector is blank" {
  no_flips = Flips { total: 0, in_worst_sector: 0, should_rewrite: false }
  expect summarize([blank(0), blank(0)], 3) == :erased(no_flips)
  expect summarize([blank(0), written(0)], 3) == :clean
  expect summarize([blank(0), none], 3) == :unrecoverable([1])
}

test "advice follows the worst sector, and not the total" {
  spread = Flips { total: 6, in_worst_sector: 2, should_rewrite: false }
  expect summarize([written(2), written(2), written(2)], 3) == :corrected(spread)

  bunched = Flips { total: 4, in_worst_sector: 3, should_rewrite: true }
  expect summarize([written(0), written(3), written(1)], 3) == :corrected(bunched)
  expect summarize([blank(3), blank(1)], 3) == :erased(bunched)
}

test "every lost sector is named" {
  expect summarize([none, written(1), none], 3) == :unrecoverable([0, 2])
}

test "a tag counts as one more sector" {
  repairs = [written(0), written(2), written(3), blank(0), blank(1), blank(3)]
  for tag in repairs {
    for first in repairs {
      for second in repairs {
        expect with_tag(summarize([first, second], 3), tag, 3) == summarize([first, second, tag], 3)
      }
    }
  }
}

test "a lost tag makes the page unrecoverable, and isn't named as a sector" {
  expect with_tag(summarize([each(written(0), written(3), blank(0))], 3), none, 3)
    == :unrecoverable([])
  expect with_tag(:unrecoverable([2]), each(none, written(3), blank(0)), 3) == :unrecoverable([2])
}
