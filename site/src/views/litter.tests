import test_tabs { css }
import ../playing { draws, looks_of, reign_7_after, trusting_moves_until }

with test_tabs

test "the puppy that's kept is next year's heir, and the court remembers our painter" {
  tab = reign_7_after([:commission(:le_bark), :send_portrait, :accept(:cucciola)])
  tab.click("On to the puppies")
  tab.click("Ferdinand")
  faults = tab.texts(css(".chosen .fault"))
  tab.click("Keep Ferdinand")
  expect tab.texts(css("h1")) == ["Who shall paint Ferdinand?"]
  expect tab.texts(css(".heir .fault")) == faults and faults.size == 6
  expect tab.is_visible("Jubilee in 6 years") and tab.is_disabled("Choose a painter")
  expect tab.texts(css(".known"))[3].ends_with("and Cucciola")
}

// Dumpling was painted with ears of 9, but his are 4, and Meringue's are 5.
test "the puppies have their real father's ears" {
  tab = reign_7_after([:commission(:van_tyke), :send_portrait, :accept(:barkendam), :see_litter])
  expect tab.texts(css(".score")) == [
    "A son, with 52 points",
    "A daughter, with 37 points",
    "A son, with 49 points",
    "A daughter, with 37 points",
  ]
  faults = tab.texts(css(".choice .fault"))
  expect [0, 6, 12, 18].map(i => faults[i]) == ["6 short", "6 short", "6 short", "5 short"]
  expect draws(tab, ".choice:first-child", looks_of([4, 7, 4, 6, 7, 8]))
  expect tab.is_disabled("Choose a puppy")
}

test "the last litter warns that a puppy given away may be a champion" {
  moves = trusting_moves_until(1667)
  expect reign_7_after(moves[..29]).has_text(css(".onward"), "you may meet their descendants.")
  expect reign_7_after(moves[..34]).has_text(css(".onward"), "one may be its champion.")
}
