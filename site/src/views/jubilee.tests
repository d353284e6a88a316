import test_tabs { css }
import ../playing {
  at_wagers, bijous_wagers, draws, judged, looks_of, resume, trusting_moves_until,
}
import ../rules/chronicle { Chronicle }
import ../rules/habits { Habits, honest }

with test_tabs

fn finished_reign() -> Chronicle {
  judged(at_wagers(Chronicle(7, moves: trusting_moves_until(1667)), 7, :le_bark), [])
}

test "the last heir is judged in the flesh" {
  tab = resume(finished_reign())
  expect draws(tab, ".presented", looks_of([7, 9, 2, 9, 10, 5]))
  expect tab.texts(css(".total")) == ["70 honors"]
  expect tab.texts(css(".verdict h2")) == ["You are made Under-Keeper of the Bowls"]
  line = tab.texts(css(".line p"))
  expect line.size == 8 and line[0] == "Meringue 43" and line[7] == "Ottoline II 70"
}

// Casimir is 6 8 2 6 7 6, which Van Tyke makes 11 8 2 10 10 6.
test "the ledger sets each portrait's promise beside the dog" {
  var chronicle = finished_reign()
  chronicle.notes[:van_tyke] = honest.with_shift(:ears, 5)
  tab = resume(chronicle)
  expect tab.count(css(".ledger tbody tr")) == 7
  expect tab.texts(css(".ledger tbody tr:first-child :is(th, td)"))
    == ["1660", "Casimir of Barkendam", "Van Tyke", "85", "55"]
}

test "the ledger sorts by what the dogs earned, either way, and equals stay in order of year" {
  tab = resume(judged(bijous_wagers(), []))
  (years, points) = (css(".ledger tbody tr > :first-child"), css(".ledger tbody tr > :last-child"))
  tab.click("In the flesh")
  expect tab.texts(years) == ["1662", "1661", "1660", "1663", "1666", "1664", "1665"]
  expect tab.texts(points) == ["40", "49", "55", "73", "73", "85", "94"]
  tab.click("In the flesh")
  expect tab.texts(years) == ["1665", "1664", "1663", "1666", "1660", "1661", "1662"]
}

test "the painters' true habits are set against the keeper's notes" {
  var chronicle = finished_reign()
  chronicle.notes[:van_tyke] = honest.with_shift(:ears, 5).with_shift(:eyes, 3)
  chronicle.notes[:perrazquez] = Habits { follows_fashion: true }
  tab = resume(chronicle)
  expect tab.texts(css(".unmasked > li:nth-child(2) .lies li"))
    == ["Lengthens the ears by 5", "Enlarges the eyes by 4", "Raises the brow by 3"]
  expect tab.texts(css(".caught"))[..3]
    == ["You caught 0 of 2.", "You caught 1 of 3, and made 1 wrong mark.", "You caught 1 of 1."]
  expect draws(tab, ".unmasked .frame-van_tyke", looks_of([12, 9, 2, 13, 13, 5]))
}

test "a new reign has none of the old one's notes" {
  var chronicle = finished_reign()
  chronicle.notes[:van_tyke] = honest.with_shift(:ears, 5)
  tab = resume(chronicle)
  tab.click("Begin a new reign")
  tab.click("Yes, begin again")
  tab.type("Reign number", "7")
  tab.click("Take up your post")
  expect tab.texts(css(".lies")) == List.filled(5, "No habits marked")
}

test "beginning a new reign takes the focus to the welcome" {
  tab = resume(finished_reign())
  for label in ["Begin a new reign", "Yes, begin again"] { tab.press_in(label, "enter") }
  expect tab.is_focused(css("h1", text: "Portrait of a Suitor"))
}
