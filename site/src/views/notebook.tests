import test_tabs { css }
import ../playing { begin_reign, draws, looks_of, reign_7_after, trusting_moves_until }

with test_tabs

test "the notebook is empty until someone has sat" {
  tab = begin_reign(7)
  tab.click("Notebook")
  tab.click("Le Bark (0)")
  expect tab.is_visible(
    "You have met none of Le Bark's sitters. Commission a portrait, or send for a suitor."
  )
}

test "a mark made in the notebook corrects an offer, and the choice that was half made is kept" {
  tab = reign_7_after([:commission(:van_tyke), :send_portrait])
  tab.click("Figaro")
  tab.click("Notebook")
  expect tab.texts(css("#painters [role=tab]"))
    == ["Houndbein (0)", "Van Tyke (1)", "Perrázquez (0)", "Le Bark (0)", "Cagnoleschi (0)"]
  expect draws(tab, ".sitter", looks_of([5, 10, 6, 7, 13, 8]))
  tab.type("Ears", "-5")
  tab.click("Kennel")
  expect tab.texts(css(".appraisal .shown b"))[1] == "61"
  expect not tab.is_disabled("Send for Figaro")
}

// Perrázquez painted Violetta, who is 6 8 4 8 8 9, in 1662.
test "an old portrait is corrected by the fashion of its own year" {
  tab = reign_7_after(trusting_moves_until(1664))
  tab.click("Notebook")
  tab.click("Perrázquez (2)")
  tab.click("Violetta by Perrázquez")
  expect draws(tab, ".canvas", looks_of([5, 7, 3, 9, 9, 12]))
  tab.click("Pulls everything toward the fashion")
  expect draws(tab, ".canvas", looks_of([5, 7, 4, 8, 8, 10]))
}
