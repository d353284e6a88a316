import test_tabs { css }
import ../playing { draws, looks_of, reign_7_after, resume, trusting_moves_until }
import ../rules/chronicle { Chronicle }
import ../rules/habits { honest }

with test_tabs

test "a second painter shows the underbite that the first one hid" {
  tab = reign_7_after([:commission(:van_tyke), :send_portrait])
  tab.click("Look closer at Figaro")
  expect tab.is_visible("Figaro is from the provinces, and has no parents on record.")
  expect tab.is_visible("Send Cagnoleschi") and not tab.is_visible("Send Le Bark")
  tab.click("Send Cagnoleschi")
  expect draws(tab, ".opinion .frame-le_bark", looks_of([10, 5, 2, 11, 9, 10]))
  expect draws(tab, ".opinion .frame-cagnoleschi", looks_of([6, 0, 8, 11, 9, 6]))
  expect tab.texts(css(".opinion .shown b")) == ["85", "34"]
  expect tab.count(css(".errand")) == 0

  tab.press("escape")
  expect tab.is_visible("See Cagnoleschi's picture") and tab.is_disabled("Choose a suitor")
  tab.click("Figaro")
  tab.click("Send for Figaro")
  tab.click("Figaro by Cagnoleschi")
  tab.type("Figure", "4")
  expect tab.is_visible("Corrections for Cagnoleschi")
  expect tab.texts(css(".shelf small")) == ["unexplained", "explained"]
}

test "the treasury pays for three journeys" {
  tab = reign_7_after([:commission(:van_tyke), :send_portrait])
  for (name, left) in [
    ("Gaspard", "3 more journeys"), ("Dumpling", "2 more journeys"), ("Custard", "1 more journey"),
  ] {
    tab.click("Look closer at {name}")
    expect tab.has_text(css(".errand"), "pay for {left} in")
    tab.click("Send Le Bark")
    tab.click("Close")
  }

  tab.click("Look closer at Percival")
  expect tab.is_visible("The treasury will pay for no more journeys.")
  expect tab.count(css(".errand button")) == 0
}

test "a suitor's family is shown" {
  tab = reign_7_after(trusting_moves_until(1662) + [:commission(:van_tyke), :send_portrait])
  tab.click("Look closer at Bijou")
  parents = tab.texts(css(".family > ul > li > .ancestor b"))
  tab.click("Close")
  tab.click("Pedigrees")
  tab.click("Perragon")
  expect tab.texts(css(".union p"))[0].contains("Bijou")
  expect tab.texts(css(".spouse b"))[..2] == parents
}

// In reign 22 the standard is 11 6 2 7 6 6. Truffle is 16 4 2 2 1 6, which earns 49 points, and
// Perrázquez paints him 16 4 2 0 0 6.
test "a feature that's painted to the end of the scale is shown as unknown" {
  var chronicle = Chronicle(22, moves: [:commission(:houndbein), :send_portrait])
  chronicle.notes[:perrazquez] =
    honest.with_shift(:ears, 5).with_shift(:eyes, -4).with_shift(:brow, -5)
  tab = resume(chronicle)
  tab.click("Look closer at Truffle")
  tab.click("Send Perrázquez")
  expect tab.texts(css(".opinion .fault"))[6..]
    == ["unknown", "2 short", "just so", "unknown", "unknown", "just so"]
  expect tab.texts(css(".opinion .shown"))[1] == "82 at best"

  tab.click(css("dialog button", text: "As painted"))
  expect tab.texts(css(".opinion .fault"))[6] == "5 long"
}

test "the focus goes to a second opinion, and after resigning to the welcome" {
  tab = reign_7_after([:commission(:van_tyke), :send_portrait])
  tab.press_in("Look closer at Gaspard", "enter")
  tab.press_in("Send Le Bark", "enter")
  expect tab.is_focused(css("h3", text: "By Le Bark"))
  tab.press("escape")
  expect tab.is_focused("Look closer at Gaspard")

  // Looking again begins at the top, as ever.
  tab.press("enter")
  expect tab.is_focused("Close")
  for label in ["Close", "Resign", "Yes, resign"] { tab.press_in(label, "enter") }
  expect tab.is_focused(css("h1", text: "Portrait of a Suitor"))
}
