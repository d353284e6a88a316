import test_tabs { css }
import ../playing { draws, looks_of, reign_7_after }
import ./marking { caution, explained, progress, slide }

with test_tabs

const boxes_are_right = "Both boxes are right, as they are."

test "one tick explains a painter who follows the fashion" {
  tab = reign_7_after([:commission(:perrazquez)])
  expect draws(tab, ".canvas", looks_of([8, 8, 4, 9, 14, 6]))
  tab.click("Ask the kennel boy")
  expect tab.has_text(css(".progress q"), "fashion plate")
  tab.click("Pulls everything toward the fashion")
  expect tab.is_visible(explained) and tab.texts(css(".progress q")) == [boxes_are_right]
  expect tab.count(css(".doubt")) == 0
}

test "the kennel boy leads the way to a hidden underbite" {
  tab = reign_7_after([:commission(:houndbein)])
  tab.click("Ask the kennel boy")
  expect tab.texts(css("q")) == ["That one has never painted an underbite, and never will."]
  tab.type("Jaw", "1")
  tab.click("Never paints an underbite")
  expect tab.is_disabled("Jaw") and tab.texts(css(".reading"))[2] == "hidden"
  expect tab.texts(css("q")) == ["I'd make the brow flatter, if I were you."]
}

test "sliders that fit a follower's first portrait get a warning, and the kennel boy's hint" {
  tab = reign_7_after([:commission(:perrazquez)])
  slide(tab, [-3, 2, 2, -2, -1, 2])
  expect progress(tab) == [explained, caution]
  tab.click("Ask the kennel boy")
  expect tab.texts(css("q"))
    == ["There's a fashion plate pinned to that easel. Rub out, and tick the first box."]

  for label in ["Rub out", "Pulls everything toward the fashion"] { tab.click(label) }
  expect progress(tab) == [explained, caution, boxes_are_right]
  tab.click("Send it to the courts")
  expect tab.texts(css(".choice:nth-child(3) :is(h2, .shown)")) == ["Nutmeg", "58 roughly"]

  for label in ["Nutmeg", "Send for Nutmeg"] { tab.click(label) }
  expect tab.texts(css(".shelf small")) == ["explained", "explained"]
  expect progress(tab) == [explained]
}

test "sliders that fit a hidden underbite get the kennel boy's hint" {
  tab = reign_7_after([:commission(:le_bark)])
  slide(tab, [-4, -5, 4, 0, 0, 0])
  expect progress(tab) == [explained, caution]
  tab.click("Ask the kennel boy")
  expect tab.texts(css("q")) == ["That one has never painted an underbite, and never will."]
  tab.click("Never paints an underbite")
  expect progress(tab) == [explained, caution, boxes_are_right]
}

test "the kennel boy speaks against a box that's wrongly ticked, the fashion's first" {
  tab = reign_7_after([:commission(:van_tyke)])
  slide(tab, [-5, 0, 0, -4, -3, 0])
  for label in ["Ask the kennel boy", "Never paints an underbite"] { tab.click(label) }
  expect progress(tab)
    == ["1 feature is still unexplained.", "That one will paint an underbite readily enough."]
  tab.click("Pulls everything toward the fashion")
  expect progress(tab)
    == ["5 features are still unexplained.", "That painter doesn't give a fig for fashion."]
}

test "true marks get the same warning, and nothing of the boxes until the kennel boy is asked" {
  tab = reign_7_after([:commission(:cagnoleschi)])
  expect progress(tab) == ["1 feature is still unexplained."]
  tab.type("Figure", "4")
  expect progress(tab) == [explained, caution]
  tab.click("Ask the kennel boy")
  expect progress(tab) == [explained, caution, boxes_are_right]
}
