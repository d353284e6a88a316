import test_tabs { css }
import ../playing { begin_reign, draws, looks_of, reign_7_after, trusting_moves_until }

with test_tabs

test "the sidebar measures the heir against the standard" {
  tab = begin_reign(7)
  expect tab.texts(css(".heir .fault"))
    == ["5 short", "3 long", "4 jutting", "3 small", "3 domed", "1 thin"]
  expect tab.is_visible("Your heir: 43 points")
  expect tab.count(css(".heir .bar[style*='left: 19%'][style*='width: 31%']")) == 1
  expect tab.count(css(".heir .bar[style*='left: 50%'][style*='width: 25%']")) == 1
  expect tab.is_visible("All the rage: a domed brow and a slender figure")
  expect draws(tab, ".heir", looks_of([5, 10, 6, 7, 13, 8]))
  expect draws(tab, ".standard", looks_of([10, 7, 2, 10, 10, 9]))
  expect draws(tab, ".fashion", looks_of([10, 7, 2, 10, 15, 4]))
}

test "the fashion changes with the year" {
  tab = reign_7_after(trusting_moves_until(1662))
  expect tab.is_visible("All the rage: a stout figure and short ears")
  expect draws(tab, ".fashion", looks_of([5, 7, 2, 10, 10, 14]))
}
