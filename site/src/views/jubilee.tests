import test_tabs { css }
import ../playing { draws, finished_reign, looks_of, resume }
import ../rules/habits { Habits, honest }

with test_tabs

test "the last heir is judged in the flesh" {
  tab = resume(finished_reign())
  expect draws(tab, ".presented", looks_of([7, 9, 2, 9, 10, 5]))
  expect tab.texts(css(".total")) == ["70 honors"]
  expect tab.texts(css(".verdict h2")) == ["You are made Under-Keeper of the Bowls"]
  line = tab.texts(css(".line p"))
  expect line.size == 8 and line[0] == "Meringue 43" and line[7] == "Ottoline II 70"
}

test "the painters' true habits are set against the keeper's notes" {
  var chronicle = finished_reign()
  chronicle.notes[:van_tyke] = honest.with_shift(:ears, 5).with_shift(:eyes, 3)
  chronicle.notes[:perrazquez] = Habits { follows_fashion: true }
  tab = resume(chronicle)
  expect tab.texts(css(".unmasked > li:nth-child(2) .lies li"))
    == ["Lengthens the ears by 5", "Enlarges the eyes by 4", "Raises the brow by 3"]
  expect tab.texts(css(".caught"))[..3]
    == ["You caught 0 of 2.", "You caught 1 of 3, and made 1 wrong mark.", "You caught 1 of 1."]
  expect draws(tab, ".unmasked .frame-van_tyke", looks_of([12, 9, 2, 13, 13, 5]))
}

test "a new reign has none of the old one's notes" {
  var chronicle = finished_reign()
  chronicle.notes[:van_tyke] = honest.with_shift(:ears, 5)
  tab = resume(chronicle)
  tab.click("Begin a new reign")
  tab.click("Yes, begin again")
  tab.type("Reign number", "7")
  tab.click("Take up your post")
  expect tab.texts(css(".lies")) == List.filled(5, "No habits marked")
}

test "beginning a new reign takes the focus to the welcome" {
  tab = resume(finished_reign())
  for label in ["Begin a new reign", "Yes, begin again"] { tab.press_in(label, "enter") }
  expect tab.is_focused(css("h1", text: "Portrait of a Suitor"))
}
