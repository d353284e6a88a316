import test_tabs { css }
import ../playing { bijous_wagers, finished_reign, judged, resume }
import ../rules/habits { honest }

with test_tabs

// Casimir is 6 8 2 6 7 6, which Van Tyke makes 11 8 2 10 10 6.
test "the ledger sets each portrait's promise beside the dog" {
  var chronicle = finished_reign()
  chronicle.notes[:van_tyke] = honest.with_shift(:ears, 5)
  tab = resume(chronicle)
  expect tab.count(css(".ledger tbody tr")) == 7
  expect tab.texts(css(".ledger tbody tr:first-child :is(th, td)"))
    == ["1660", "Casimir of Barkendam", "Van Tyke", "85", "55"]
}

test "the ledger sorts by what the dogs earned, either way, and equals stay in order of year" {
  tab = resume(judged(bijous_wagers(), []))
  (years, points) = (css(".ledger tbody tr > :first-child"), css(".ledger tbody tr > :last-child"))
  tab.click("In the flesh")
  expect tab.texts(years) == ["1662", "1661", "1660", "1663", "1666", "1664", "1665"]
  expect tab.texts(points) == ["40", "49", "55", "73", "73", "85", "94"]
  tab.click("In the flesh")
  expect tab.texts(years) == ["1665", "1664", "1663", "1666", "1660", "1661", "1662"]
}
