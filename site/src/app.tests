import random
import test_tabs { BrowserTab, css, open_tab }
import ./playing {
  begin_reign, bijous_reign, bijous_wagers, first_moves, press_again, reign_7_after, resume,
  trusting_moves_until,
}
import ./rules/chronicle { Chronicle }
import ./rules/game { Move }
import ./rules/habits { honest }
import ./rules/houses { Painter }
import ./saves { open_save, saved_reign }

with test_tabs

test "a reign begins with or without a number, and outlasts a reload" {
  tab = open_tab("/")
  tab.click("Take up your post")
  heir = tab.texts(css(".heir"))
  tab.reload()
  expect heir.size == 1 and tab.texts(css(".heir")) == heir
  expect tab.is_visible("Jubilee in 7 years")
}

test "the welcome explains the contest" {
  tab = open_tab("/")
  expect ["champions", "wager", "close breeding"].all(word => tab.has_text(css(".letter"), word))
}

test "a mistyped number doesn't begin a reign" {
  typed = each("0", "1000000", "4x", "-3")
  tab = open_tab("/")
  tab.type("Reign number", typed)
  tab.press("enter")
  expect tab.is_visible("Give a number from 1 to 999999, or leave it blank.")
  expect tab.is_disabled("Take up your post")
}

test "a number may have spaces round it or zeros before it, but no exponent" {
  (typed, number, heir) = each((" 999999 ", 999_999, "Nerissa"), ("007", 7, "Meringue"))
  tab = open_tab("/")
  tab.type("Reign number", "1e3")
  expect tab.is_disabled("Take up your post")
  tab.type("Reign number", typed)
  tab.click("Take up your post")
  expect tab.texts(css("h1")) == ["Who shall paint {heir}?"] and saved_reign(tab)?.number == number
}

test "the calendar counts down to the Jubilee" {
  tab = resume(first_moves(bijous_reign(), 30))
  expect tab.texts(css(".calendar :is(strong, small)")) == ["1666", "Jubilee in 1 year"]
}

test "resigning asks first" {
  tab = begin_reign(7)
  tab.click("Resign")
  tab.click("Cancel")
  expect tab.is_visible("1660")
  tab.click("Resign")
  tab.click("Yes, resign")
  tab.reload()
  expect tab.is_visible("Take up your post")
}

test "a new reign begins in the kennel, wherever the last one was left" {
  tab = begin_reign(7)
  for label in ["Notebook", "Resign", "Yes, resign"] { tab.click(label) }
  tab.type("Reign number", each("7", "8"))
  tab.click("Take up your post")
  expect tab.texts(css("#rooms [aria-selected=true]")) == ["Kennel"]
}

test "a damaged save is reported, and a new reign can begin" {
  tab = open_save(`{"reign":{"number":0}}`)
  expect tab.is_visible("Your saved reign couldn't be read.")
  tab.click("Take up your post")
  expect tab.is_visible("1660")
}

test "resigning doesn't erase a reign that another tab has begun meanwhile" {
  first = begin_reign(7)
  first.click("Resign")
  second = open_tab("/")
  second.click("Resign")
  second.click("Yes, resign")
  second.type("Reign number", "8")
  second.click("Take up your post")
  first.click("Yes, resign")
  expect second.is_visible("1660")
}

test "a move in one tab is followed in another" {
  first = reign_7_after([:commission(:van_tyke), :send_portrait])
  second = open_tab("/")
  second.click("Look closer at Gaspard")
  first.click("Figaro")
  first.click("Send for Figaro")
  expect second.texts(css("h1")) == ["Figaro arrives"] and second.count(css("dialog")) == 0
}

test "the game goes on when the browser can't save it" {
  tab = begin_reign(7)
  tab.set_storage_full(true)
  tab.click("Anthony van Tyke")
  tab.click("Commission Van Tyke")
  tab.type("Ears", "-5")
  tab.click("Send it to the courts")
  expect tab.texts(css(".appraisal .shown b"))[1] == "61"
}

test "a whole reign can be played, and each scene takes the focus" {
  tab = begin_reign(each(1, 2))
  for year in 1660..=1667 {
    expect tab.texts(css(".calendar strong")) == ["{year}"]
    for _ in 0..if year < 1667 { 5 } else { 4 } {
      expect tab.is_focused(css("h1"))
      if tab.count(css(".choice")) > 0 { tab.click(css(".choice:nth-child(2) .choose")) }
      tab.click(css(".onward button"))
    }
  }

  expect tab.texts(css("h1")) == ["The Jubilee of 1667"]
}

test "nothing that's pressed at random breaks the page" {
  set_time_limit(120s)
  moves = trusting_moves_until(1667)
  tab = reign_7_after(moves[..moves.size - each(1, 3, 4)])
  tab.run_random_steps(40)
}

test "every screen fits a phone" {
  set_time_limit(120s)
  moves = trusting_moves_until(1667)
  tab = reign_7_after(moves[..moves.size - each(0..=5)])
  tab.resize(each(320, 360), 740)
  for room in ["Kennel", "Notebook", "Pedigrees"] {
    tab.click(room)
    expect not tab.overflows_horizontally(css("html"))
  }
}

test "a control that Tab reaches isn't left behind the bar at the foot of the window" {
  tab = reign_7_after([:commission(:van_tyke), :send_portrait])
  tab.resize(1280, 700)
  tab.press_in("Gaspard", "tab")
  expect tab.is_focused("Look closer at Gaspard")
  expect not tab.bounding_box(css(":focus")).overlaps(tab.bounding_box(css(".onward")))
}

test "in a narrow window, the pictures leave room to use the sliders" {
  tab = reign_7_after([:commission(:van_tyke), :send_portrait, :accept(:barkendam)])
  tab.resize(730, 650)
  tab.press_in("Never paints an underbite", "shift+tab")
  for _ in 0..6 { tab.press("shift+tab") }
  expect tab.is_focused("Ears")
  (easels, foot) = (tab.bounding_box(css(".easels")), tab.bounding_box(css(".onward")))
  expect not tab.bounding_box("Ears").overlaps(easels)
  expect foot.y - easels.height >= 200.0
}

// Whether the focus is in the window, and clear of each part that stays in view as the page
// scrolls.
fn is_focus_in_sight(tab: BrowserTab, height: Int) -> Bool {
  focus = tab.bounding_box(css(":focus"))
  middle = focus.y + focus.height / 2.0
  covers = [".onward", ".easels"].map(part => css("{part}:not(:focus-within)"))
  0.0 < middle < F64(height)
    and covers.all(
      cover => tab.texts(cover).is_empty() or not focus.overlaps(tab.bounding_box(cover))
    )
}

// Goes through the scene's controls and back, expecting each to be in sight, and counts them.
fn tab_through(tab: BrowserTab, height: Int) -> Int {
  var reached = 0
  for key in ["tab", "shift+tab"] {
    tab.press(key)
    while tab.count(css(".scene :focus:not(.onward *)")) == 1 {
      expect is_focus_in_sight(tab, height)
      reached += 1
      tab.press(key)
    }
  }

  reached
}

test "every control of a year is in sight when Tab reaches it, going either way" {
  set_time_limit(120s)
  (width, height) = each((1280, 600), (730, 650), (360, 740))
  moves = trusting_moves_until(1667)
  tab = reign_7_after(moves[..moves.size - each(1..=5)])
  tab.resize(width, height)
  expect tab_through(tab, height) >= 7
}

test "whatever is pressed from the keyboard, something has the focus afterward" {
  set_time_limit(120s)
  (steps_back, walk) = (each(0..=5), each(0..3))
  moves = trusting_moves_until(1667)
  var chronicle = Chronicle(7, moves: moves[..moves.size - steps_back])
  for painter in Painter.all { chronicle.notes[painter] = honest.with_shift(:ears, 1) }
  tab = resume(chronicle)
  var rng = random.new(6 * walk + steps_back)
  for _ in 0..15 {
    for _ in 0..rng.below(12) { tab.press("tab") }
    if tab.count(css("button:focus")) == 0 { continue }
    tab.press("enter")
    expect tab.count(css(":focus")) == 1
  }
}

type ContestScene = entry | painter | unveiling | wagers | jubilee

fn contest_at(scene: ContestScene) -> BrowserTab {
  var chronicle = bijous_reign()
  moves: List<Move> = [:enter(6, :van_tyke), :send_portrait, :go_to_judging]
  chronicle.moves += moves[..max(0, Int(scene) - 1)]
  tab = resume(chronicle)
  if scene == :painter {
    for label in ["Bijou II", "Enter Bijou II"] { tab.click(label) }
  }

  tab
}

test "every scene of the contest fits a phone" {
  set_time_limit(120s)
  scene = each(ContestScene.all)
  tab = contest_at(scene)
  tab.resize(320, 740)
  expect not tab.overflows_horizontally(css("html"))
  if scene == :wagers {
    expect not tab.overflows_horizontally(css(".onward button"))
    tab.click("Look closer at Ottoline II")
    expect not tab.overflows_horizontally(css("dialog"))
  }
}

test "every control of the contest is in sight when Tab reaches it, going either way" {
  set_time_limit(120s)
  (width, height) = each((1280, 600), (360, 740))
  tab = contest_at(each(ContestScene.entry, :painter, :wagers))
  tab.resize(width, height)
  expect tab_through(tab, height) >= 12
}

test "nothing that's pressed at random breaks the contest" {
  set_time_limit(120s)
  contest_at(each(ContestScene.painter, :wagers)).run_random_steps(40)
}

// Sending a portrait and seeing a litter leave nothing to decide, so they're safe to do unseen.
test "however often the way onward is pressed, it decides nothing that wasn't chosen" {
  set_time_limit(120s)
  made = each(30..=37)
  (width, height, is_by_keyboard) =
    each((1280, 900, true), (1280, 900, false), (390, 664, false), (667, 375, false))
  tab = resume(first_moves(bijous_wagers(), made))
  tab.resize(width, height)
  onward = css(".onward button")
  if made == 35 {
    for label in ["Bijou II", "Enter Bijou II"] { tab.click(label) }
  }

  has_chosen = tab.is_disabled(onward)
  if has_chosen { tab.click(css(".choice:nth-child(2) .choose")) }
  if is_by_keyboard { tab.press_in(onward, "enter") } else { tab.click(onward) }
  for _ in 0..4 {
    if is_by_keyboard { tab.press("enter") } else { press_again(tab) }
  }

  saved = saved_reign(tab) else panic("nobody has resigned")
  unchosen = saved.moves[made + Int(has_chosen)..]
  expect unchosen.filter(move => move is not :send_portrait | :see_litter) == []
}
