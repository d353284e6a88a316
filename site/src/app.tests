import test_tabs { BrowserTab, css, open_tab }
import ./playing { begin_reign, bijous_reign, first_moves, reign_7_after, resume }
import ./saves { open_save, saved_reign }

with test_tabs

test "a reign begins with or without a number, and outlasts a reload" {
  tab = open_tab("/")
  tab.click("Take up your post")
  heir = tab.texts(css(".heir"))
  tab.reload()
  expect heir.size == 1 and tab.texts(css(".heir")) == heir
  expect tab.is_visible("Jubilee in 7 years")
}

test "the welcome explains the contest" {
  tab = open_tab("/")
  expect ["champions", "wager", "close breeding"].all(word => tab.has_text(css(".letter"), word))
}

test "a mistyped number doesn't begin a reign" {
  typed = each("0", "1000000", "4x", "-3")
  tab = open_tab("/")
  tab.type("Reign number", typed)
  tab.press("enter")
  expect tab.is_visible("Give a number from 1 to 999999, or leave it blank.")
  expect tab.is_disabled("Take up your post")
}

test "a number may have spaces round it or zeros before it, but no exponent" {
  (typed, number, heir) = each((" 999999 ", 999_999, "Nerissa"), ("007", 7, "Meringue"))
  tab = open_tab("/")
  tab.type("Reign number", "1e3")
  expect tab.is_disabled("Take up your post")
  tab.type("Reign number", typed)
  tab.click("Take up your post")
  expect tab.texts(css("h1")) == ["Who shall paint {heir}?"] and saved_reign(tab)?.number == number
}

test "the calendar counts down to the Jubilee" {
  tab = resume(first_moves(bijous_reign(), 30))
  expect tab.texts(css(".calendar :is(strong, small)")) == ["1666", "Jubilee in 1 year"]
}

test "resigning asks first" {
  tab = begin_reign(7)
  tab.click("Resign")
  tab.click("Cancel")
  expect tab.is_visible("1660")
  tab.click("Resign")
  tab.click("Yes, resign")
  tab.reload()
  expect tab.is_visible("Take up your post")
}

test "a new reign begins in the kennel, wherever the last one was left" {
  tab = begin_reign(7)
  for label in ["Notebook", "Resign", "Yes, resign"] { tab.click(label) }
  tab.type("Reign number", each("7", "8"))
  tab.click("Take up your post")
  expect tab.texts(css("#rooms [aria-selected=true]")) == ["Kennel"]
}

test "a damaged save is reported, and a new reign can begin" {
  tab = open_save(`{"reign":{"number":0}}`)
  expect tab.is_visible("Your saved reign couldn't be read.")
  tab.click("Take up your post")
  expect tab.is_visible("1660")
}

test "resigning doesn't erase a reign that another tab has begun meanwhile" {
  first = begin_reign(7)
  first.click("Resign")
  second = open_tab("/")
  second.click("Resign")
  second.click("Yes, resign")
  second.type("Reign number", "8")
  second.click("Take up your post")
  first.click("Yes, resign")
  expect second.is_visible("1660")
}

test "a move in one tab is followed in another" {
  first = reign_7_after([:commission(:van_tyke), :send_portrait])
  second = open_tab("/")
  second.click("Look closer at Gaspard")
  first.click("Figaro")
  first.click("Send for Figaro")
  expect second.texts(css("h1")) == ["Figaro arrives"] and second.count(css("dialog")) == 0
}

test "the game goes on when the browser can't save it" {
  tab = begin_reign(7)
  tab.set_storage_full(true)
  tab.click("Anthony van Tyke")
  tab.click("Commission Van Tyke")
  tab.type("Ears", "-5")
  tab.click("Send it to the courts")
  expect tab.texts(css(".appraisal .shown b"))[1] == "61"
}

test "a whole reign can be played, and each scene takes the focus" {
  tab = begin_reign(each(1, 2))
  for year in 1660..=1667 {
    expect tab.texts(css(".calendar strong")) == ["{year}"]
    for _ in 0..if year < 1667 { 5 } else { 4 } {
      expect tab.is_focused(css("h1"))
      if tab.count(css(".choice")) > 0 { tab.click(css(".choice:nth-child(2) .choose")) }
      tab.click(css(".onward button"))
    }
  }

  expect tab.texts(css("h1")) == ["The Jubilee of 1667"]
}

test "a control that Tab reaches isn't left behind the bar at the foot of the window" {
  tab = reign_7_after([:commission(:van_tyke), :send_portrait])
  tab.resize(1280, 700)
  tab.press_in("Gaspard", "tab")
  expect tab.is_focused("Look closer at Gaspard")
  expect not tab.bounding_box(css(":focus")).overlaps(tab.bounding_box(css(".onward")))
}

test "in a narrow window, the pictures leave room to use the sliders" {
  tab = reign_7_after([:commission(:van_tyke), :send_portrait, :accept(:barkendam)])
  tab.resize(730, 650)
  tab.press_in("Never paints an underbite", "shift+tab")
  for _ in 0..6 { tab.press("shift+tab") }
  expect tab.is_focused("Ears")
  (easels, foot) = (tab.bounding_box(css(".easels")), tab.bounding_box(css(".onward")))
  expect not tab.bounding_box("Ears").overlaps(easels)
  expect foot.y - easels.height >= 200.0
}
