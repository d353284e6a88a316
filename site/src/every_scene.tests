// What has to hold in any scene, of a year or of the contest.
import random
import test_tabs { BrowserTab, css }
import ./playing { bijous_wagers, first_moves, judged, press_again, resume, trusting_moves_until }
import ./rules/chronicle { Chronicle }
import ./rules/habits { honest }
import ./rules/houses { Painter }
import ./saves { saved_reign }

with test_tabs

// `moves` is how many have been made. The first six are a trusting keeper's, and the rest are in
// Bijou II's reign.
table Scene        | moves: Int {
  commission       | 30
  unveiling        | 31
  offers           | 32
  arrival          | 33
  litter           | 34
  entering         | 35
  bijous_line      | 35
  bijous_painter   | 35
  bijous_unveiling | 36
  wagers           | 37
  jubilee          | 38
}

fn Scene.is_bijous(self) -> Bool { Int(self) >= Int(Scene.bijous_line) }

fn open_at(scene: Scene) -> BrowserTab {
  reign = if scene.is_bijous() {
    judged(bijous_wagers(), [])
  } else {
    Chronicle(7, moves: trusting_moves_until(1667))
  }

  tab = resume(first_moves(reign, scene.moves))
  if scene == :bijous_painter {
    for label in ["Bijou II", "Enter Bijou II"] { tab.click(label) }
  }

  tab
}

test "every scene and room fits a phone" {
  set_time_limit(120s)
  scene = each(Scene.all)
  tab = open_at(scene)
  tab.resize(each(320, 360), 740)
  for room in ["Notebook", "Pedigrees", "Kennel"] {
    tab.click(room)
    expect not tab.overflows_horizontally(css("html"))
  }

  if scene == :wagers {
    expect not tab.overflows_horizontally(css(".onward button"))
    tab.click("Look closer at Ottoline II")
    expect not tab.overflows_horizontally(css("dialog"))
  }
}

test "nothing that's pressed at random breaks the page" {
  set_time_limit(120s)
  open_at(each(Scene.unveiling, :offers, :litter, :bijous_painter, :wagers)).run_random_steps(40)
}

// Whether the focus is in the window, and clear of each part that stays in view as the page
// scrolls.
fn is_focus_in_sight(tab: BrowserTab, height: Int) -> Bool {
  focus = tab.bounding_box(css(":focus"))
  middle = focus.y + focus.height / 2.0
  covers = [".onward", ".easels"].map(part => css("{part}:not(:focus-within)"))
  0.0 < middle < F64(height)
    and covers.all(
      cover => tab.texts(cover).is_empty() or not focus.overlaps(tab.bounding_box(cover))
    )
}

// Goes through the scene's controls and back, expecting each to be in sight, and counts them.
fn tab_through(tab: BrowserTab, height: Int) -> Int {
  var reached = 0
  for key in ["tab", "shift+tab"] {
    tab.press(key)
    while tab.count(css(".scene :focus:not(.onward *)")) == 1 {
      expect is_focus_in_sight(tab, height)
      reached += 1
      tab.press(key)
    }
  }

  reached
}

test "every control is in sight when Tab reaches it, going either way" {
  set_time_limit(120s)
  scene = each(
    Scene.commission, :unveiling, :offers, :arrival, :litter, :bijous_line, :bijous_painter,
    :wagers,
  )
  (width, height) = each((1280, 600), (730, 650), (360, 740))
  tab = open_at(scene)
  tab.resize(width, height)
  expect tab_through(tab, height) >= if scene.is_bijous() { 12 } else { 7 }
}

test "whatever is pressed from the keyboard, something has the focus afterward" {
  set_time_limit(120s)
  (steps_back, walk) = (each(0..=5), each(0..3))
  moves = trusting_moves_until(1667)
  var chronicle = Chronicle(7, moves: moves[..moves.size - steps_back])
  for painter in Painter.all { chronicle.notes[painter] = honest.with_shift(:ears, 1) }
  tab = resume(chronicle)
  var rng = random.new(6 * walk + steps_back)
  for _ in 0..15 {
    for _ in 0..rng.below(12) { tab.press("tab") }
    if tab.count(css("button:focus")) == 0 { continue }
    tab.press("enter")
    expect tab.count(css(":focus")) == 1
  }
}

// Sending a portrait and seeing a litter leave nothing to decide, so they're safe to do unseen.
test "however often the way onward is pressed, it decides nothing that wasn't chosen" {
  set_time_limit(120s)
  made = each(30..=37)
  (width, height, is_by_keyboard) =
    each((1280, 900, true), (1280, 900, false), (390, 664, false), (667, 375, false))
  tab = resume(first_moves(bijous_wagers(), made))
  tab.resize(width, height)
  onward = css(".onward button")
  if made == 35 {
    for label in ["Bijou II", "Enter Bijou II"] { tab.click(label) }
  }

  has_chosen = tab.is_disabled(onward)
  if has_chosen { tab.click(css(".choice:nth-child(2) .choose")) }
  if is_by_keyboard { tab.press_in(onward, "enter") } else { tab.click(onward) }
  for _ in 0..4 {
    if is_by_keyboard { tab.press("enter") } else { press_again(tab) }
  }

  saved = saved_reign(tab) else panic("nobody has resigned")
  unchosen = saved.moves[made + Int(has_chosen)..]
  expect unchosen.filter(move => move is not :send_portrait | :see_litter) == []
}
