import test_tabs { BrowserTab, css, open_tab }
import ../art/anatomy
import ../playing { begin_reign, draws, looks_of, reign_7_after }
import ../rules/looks { Feature }
import ../words

with test_tabs

const meringue = looks_of([5, 10, 6, 7, 13, 8])
const explained = "Your marks explain this portrait."
const caution = "One portrait can mislead, so ask the kennel boy."
const boxes_are_right = "Both boxes are right, as they are."

test "the portrait is the painter's, and marking it brings it back to the dog" {
  tab = begin_reign(7)
  tab.click("Anthony van Tyke")
  tab.click("Commission Van Tyke")
  expect draws(tab, ".canvas", looks_of([10, 10, 6, 11, 16, 8])) and draws(tab, ".sitter", meringue)
  expect tab.is_visible("3 features are still unexplained.")
  expect tab.count(css(".tracing path[d='{anatomy.ear(meringue)}']")) == 1

  tab.type("Ears", "-5")
  tab.type("Eyes", "-4")
  expect draws(tab, ".canvas", looks_of([5, 10, 6, 7, 16, 8]))
  expect tab.count(css(".tracing path[d='{anatomy.ear(meringue)}']")) == 1
  expect tab.is_visible("1 feature is still unexplained.")

  tab.type("Brow", "-3")
  expect tab.is_visible("Your marks explain this portrait.") and draws(tab, ".canvas", meringue)
  expect tab.texts(css(".reading"))
    == ["5 shorter", "as it is", "as it is", "4 smaller", "3 flatter", "as it is"]

  tab.click("As painted")
  expect draws(tab, ".canvas", looks_of([10, 10, 6, 11, 16, 8]))
}

test "marks outlast a reload, and can be rubbed out" {
  tab = reign_7_after([:commission(:van_tyke)])
  expect tab.is_disabled("Rub out")
  tab.type("Ears", "-5")
  tab.reload()
  expect tab.value("Ears") == "-5"
  tab.click("Rub out")
  expect tab.value("Ears") == "0" and tab.is_visible("3 features are still unexplained.")
}

test "one tick explains a painter who follows the fashion" {
  tab = reign_7_after([:commission(:perrazquez)])
  expect draws(tab, ".canvas", looks_of([8, 8, 4, 9, 14, 6]))
  tab.click("Ask the kennel boy")
  expect tab.has_text(css(".progress q"), "fashion plate")
  tab.click("Pulls everything toward the fashion")
  expect tab.is_visible(explained) and tab.texts(css(".progress q")) == [boxes_are_right]
  expect tab.count(css(".doubt")) == 0
}

test "with the fashion box ticked, the keeper is told that the fit may be a step off" {
  caveat = "The pull is rounded, so even true marks may leave the fit a step off."
  tab = reign_7_after([:commission(:perrazquez)])
  for is_ticked in [false, true, false] {
    expect tab.is_visible(caveat) == is_ticked
    tab.click("Pulls everything toward the fashion")
  }
}

test "the kennel boy leads the way to a hidden underbite" {
  tab = reign_7_after([:commission(:houndbein)])
  tab.click("Ask the kennel boy")
  expect tab.texts(css("q")) == ["That one has never painted an underbite, and never will."]
  tab.type("Jaw", "1")
  tab.click("Never paints an underbite")
  expect tab.is_disabled("Jaw") and tab.texts(css(".reading"))[2] == "hidden"
  expect tab.texts(css("q")) == ["I'd make the brow flatter, if I were you."]
}

test "two tabs mark the same notebook" {
  first = reign_7_after([:commission(:van_tyke)])
  second = open_tab("/")
  first.type("Ears", "-5")
  second.type("Eyes", "-4")
  first.type("Brow", "-3")
  expect second.is_visible("Your marks explain this portrait.")
}

test "a double click on a commission doesn't send the portrait unseen" {
  tab = begin_reign(7)
  tab.click("Anthony van Tyke")
  tab.double_click("Commission Van Tyke")
  expect tab.texts(css("h1")) == ["Van Tyke unveils the portrait"]
}

// In reign 2 Houndbein raises every brow by 3, but Ottoline's is only 2 from the end of the scale.
test "a mark that fits only because the scale ran out comes with a warning" {
  tab = begin_reign(2)
  tab.click("Hans Houndbein")
  tab.click("Commission Houndbein")
  for (feature, steps) in [("Ears", "-4"), ("Figure", "-4"), ("Brow", "-2")] {
    tab.type(feature, steps)
  }

  expect tab.is_visible("Your marks explain this portrait.")
  expect tab.texts(css(".doubt"))
    == ["But no painter could go further with the brow, so check against another sitter."]
}

// Moves each slider, from the ears down.
fn slide(tab: BrowserTab, row: [Int; 6]) {
  for i, feature in Feature.all { tab.type(words.label(feature), "{row[i]}") }
}

fn progress(tab: BrowserTab) -> List<Text> { tab.texts(css(".progress > *")) }

test "sliders that fit a follower's first portrait get a warning, and the kennel boy's hint" {
  tab = reign_7_after([:commission(:perrazquez)])
  slide(tab, [-3, 2, 2, -2, -1, 2])
  expect progress(tab) == [explained, caution]
  tab.click("Ask the kennel boy")
  expect tab.texts(css("q"))
    == ["There's a fashion plate pinned to that easel. Rub out, and tick the first box."]

  for label in ["Rub out", "Pulls everything toward the fashion"] { tab.click(label) }
  expect progress(tab) == [explained, caution, boxes_are_right]
  tab.click("Send it to the courts")
  expect tab.texts(css(".choice:nth-child(3) :is(h2, .shown)")) == ["Nutmeg", "58 roughly"]

  for label in ["Nutmeg", "Send for Nutmeg"] { tab.click(label) }
  expect tab.texts(css(".shelf small")) == ["explained", "explained"]
  expect progress(tab) == [explained]
}

test "sliders that fit a hidden underbite get the kennel boy's hint" {
  tab = reign_7_after([:commission(:le_bark)])
  slide(tab, [-4, -5, 4, 0, 0, 0])
  expect progress(tab) == [explained, caution]
  tab.click("Ask the kennel boy")
  expect tab.texts(css("q")) == ["That one has never painted an underbite, and never will."]
  tab.click("Never paints an underbite")
  expect progress(tab) == [explained, caution, boxes_are_right]
}

test "the kennel boy speaks against a box that's wrongly ticked, the fashion's first" {
  tab = reign_7_after([:commission(:van_tyke)])
  slide(tab, [-5, 0, 0, -4, -3, 0])
  for label in ["Ask the kennel boy", "Never paints an underbite"] { tab.click(label) }
  expect progress(tab)
    == ["1 feature is still unexplained.", "That one will paint an underbite readily enough."]
  tab.click("Pulls everything toward the fashion")
  expect progress(tab)
    == ["5 features are still unexplained.", "That painter doesn't give a fig for fashion."]
}

test "true marks get the same warning, and nothing of the boxes until the kennel boy is asked" {
  tab = reign_7_after([:commission(:cagnoleschi)])
  expect progress(tab) == ["1 feature is still unexplained."]
  tab.type("Figure", "4")
  expect progress(tab) == [explained, caution]
  tab.click("Ask the kennel boy")
  expect progress(tab) == [explained, caution, boxes_are_right]
}

test "the warning counts one painter's portraits, and not all that are on the shelf" {
  tab = reign_7_after([
    :commission(:van_tyke),
    :send_portrait,
    :ask_second_opinion(:barkendam, :cagnoleschi),
    :accept(:barkendam),
  ])
  slide(tab, [-5, 0, 0, -4, -3, 0])
  expect progress(tab) == [explained]
  tab.click("Dumpling by Cagnoleschi")
  tab.type("Figure", "4")
  expect progress(tab) == [explained, caution]
  for label in ["Notebook", "Cagnoleschi (1)"] { tab.click(label) }
  expect progress(tab) == [explained, caution]
}
