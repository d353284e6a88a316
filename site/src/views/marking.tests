import test_tabs { BrowserTab, css, open_tab }
import ../playing { begin_reign, reign_7_after }

with test_tabs

pub const explained = "Your marks explain this portrait."
pub const caution = "One portrait can mislead, so ask the kennel boy."

// Moves each slider, from the ears down.
pub fn slide(tab: BrowserTab, row: [Int; 6]) {
  for i, feature in Feature.all { tab.type(words.label(feature), "{row[i]}") }
}

pub fn progress(tab: BrowserTab) -> List<Text> { tab.texts(css(".progress > *")) }

test "marks outlast a reload, and can be rubbed out" {
  tab = reign_7_after([:commission(:van_tyke)])
  expect tab.is_disabled("Rub out")
  tab.type("Ears", "-5")
  tab.reload()
  expect tab.value("Ears") == "-5"
  tab.click("Rub out")
  expect tab.value("Ears") == "0" and tab.is_visible("3 features are still unexplained.")
}

test "with the fashion box ticked, the keeper is told that the fit may be a step off" {
  caveat = "The pull is rounded, so even true marks may leave the fit a step off."
  tab = reign_7_after([:commission(:perrazquez)])
  for is_ticked in [false, true, false] {
    expect tab.is_visible(caveat) == is_ticked
    tab.click("Pulls everything toward the fashion")
  }
}

test "two tabs mark the same notebook" {
  first = reign_7_after([:commission(:van_tyke)])
  second = open_tab("/")
  first.type("Ears", "-5")
  second.type("Eyes", "-4")
  first.type("Brow", "-3")
  expect second.is_visible("Your marks explain this portrait.")
}

// In reign 2 Houndbein raises every brow by 3, but Ottoline's is only 2 from the end of the scale.
test "a mark that fits only because the scale ran out comes with a warning" {
  tab = begin_reign(2)
  tab.click("Hans Houndbein")
  tab.click("Commission Houndbein")
  for (feature, steps) in [("Ears", "-4"), ("Figure", "-4"), ("Brow", "-2")] {
    tab.type(feature, steps)
  }

  expect tab.is_visible("Your marks explain this portrait.")
  expect tab.texts(css(".doubt"))
    == ["But no painter could go further with the brow, so check against another sitter."]
}

test "the warning counts one painter's portraits, and not all that are on the shelf" {
  tab = reign_7_after([
    :commission(:van_tyke),
    :send_portrait,
    :ask_second_opinion(:barkendam, :cagnoleschi),
    :accept(:barkendam),
  ])
  slide(tab, [-5, 0, 0, -4, -3, 0])
  expect progress(tab) == [explained]
  tab.click("Dumpling by Cagnoleschi")
  tab.type("Figure", "4")
  expect progress(tab) == [explained, caution]
  for label in ["Notebook", "Cagnoleschi (1)"] { tab.click(label) }
  expect progress(tab) == [explained, caution]
}
