import test_tabs { css }
import ../art/anatomy
import ../playing { draws, looks_of, reign_7_after, resume }
import ../rules/chronicle { Chronicle }
import ../rules/houses { Painter }

with test_tabs

test "the dog that arrives is the real one" {
  tab = reign_7_after([:commission(:van_tyke), :send_portrait])
  tab.click("Gaspard")
  tab.click("Figaro")
  tab.click("Send for Figaro")
  expect tab.texts(css(".lead")) == [
    "The portrait promised 85 points, and the dog earns 40. The ambassador has left by a window.",
  ]
  expect draws(tab, ".canvas", looks_of([10, 5, 2, 11, 9, 10]))
  expect draws(tab, ".sitter", looks_of([6, 0, 8, 11, 9, 10]))
  expect tab.is_visible("Corrections for Le Bark") and tab.count(css(".shelf")) == 0
}

test "marks that suit one sitter are checked against the painter's others" {
  // Meringue's brow went off the scale, so her portrait is explained by too large a mark.
  tab = reign_7_after([:commission(:van_tyke), :send_portrait, :accept(:barkendam)])
  for (feature, steps) in [("Ears", "-5"), ("Eyes", "-4"), ("Brow", "-5")] {
    tab.type(feature, steps)
  }

  expect tab.texts(css(".shelf small")) == ["unexplained", "explained"]
  expect tab.texts(css(".lead"))[0]
    .starts_with("The portrait promised 76 points, and the dog earns 40.")
  expect tab.count(css(".tracing path[d='{anatomy.ear(looks_of([4, 7, 3, 5, 6, 5]))}']")) == 1
  tab.click("Meringue by Van Tyke")
  expect draws(tab, ".sitter", looks_of([5, 10, 6, 7, 13, 8]))
  tab.type("Brow", "-3")
  expect tab.texts(css(".shelf small")) == ["explained", "explained"]
}

test "the court's gossip goes by how far the dog falls short of its portrait" {
  (painter, suitor, promised, earned, remark) = each(
    (Painter.houndbein, "Crumpet", 76, 70, "The court is pleasantly surprised."),
    (Painter.van_tyke, "Orlando", 70, 61, "There is some coughing among the ladies."),
    (Painter.van_tyke, "Gaspard", 82, 58, "The Queen asks whether this is the luggage."),
  )
  tab = resume(Chronicle(4242, moves: [:commission(painter), :send_portrait]))
  for label in ["{suitor}", "Send for {suitor}"] { tab.click(label) }
  expect tab.texts(css(".lead"))
    == ["The portrait promised {promised} points, and the dog earns {earned}. {remark}"]
}

expect gossip(-3) == "The painter was unkind."
