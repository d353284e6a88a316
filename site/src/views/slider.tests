import random
import test_tabs { BrowserTab, css }
import ../playing { arrival_with_marks, bijous_unveiling, ears_5_longer, reign_7_after, resume }
import ../rules/chronicle { Chronicle }
import ../rules/habits { Habits, honest }
import ../rules/looks { by_feature }
import ../saves { saved_marks, saved_text }

with test_tabs

// Puts a finger on a slider, this share of the way along its track, and takes it through points
// that are measured from there.
fn touch(tab: BrowserTab, slider: Str, share: F64, path: [(F64, F64)]) {
  track = tab.bounding_box(slider)
  (x, y) = (track.width * share, track.height / 2.0)
  tab.finger_down(slider, x, y)
  for (right, down) in path { tab.finger_move(slider, x + right, y + down) }
}

fn scrolled_by(tab: BrowserTab) -> F64 { -tab.bounding_box(css("#top")).y }

test "on a phone, a swipe from a slider only scrolls, and a drag or a tap sets its mark" {
  tab = reign_7_after([:commission(:van_tyke)])
  tab.resize(390, 664)
  for (slider, steps) in [("Ears", "-5"), ("Eyes", "-4"), ("Brow", "-3")] {
    tab.type(slider, steps)
  }

  tab.reload()
  for (slider, share) in [("Ears", 0.8), ("Eyes", 0.5)] {
    before = scrolled_by(tab)
    touch(tab, slider, share, [(0.0, -120.0)])
    tab.finger_up()
    expect scrolled_by(tab) > before + 50.0
  }

  for _ in 0..2 {
    expect tab.texts(css(".reading"))
      == ["5 shorter", "as it is", "as it is", "4 smaller", "3 flatter", "as it is"]
    expect ["Ears", "Eyes", "Brow"].map(slider => tab.value(slider)) == ["-5", "-4", "-3"]
    tab.reload()
  }

  tab.focus("Muzzle")
  touch(tab, "Muzzle", 0.5, [(110.0, 0.0)])
  tab.finger_up()
  expect tab.texts(css(".reading"))[1] == "6 longer"
  tab.tap("Muzzle")
  expect tab.texts(css(".reading"))[1] == "as it is"
}

// Everywhere that has sliders.
type Place = unveiling | arrival | notebook | entry_unveiling

fn phone_at(place: Place, marks: Habits) -> BrowserTab {
  var chronicle = match place {
    :unveiling => Chronicle(7, moves: [:commission(:van_tyke)])
    :arrival | :notebook => arrival_with_marks(marks)
    :entry_unveiling => bijous_unveiling()
  }

  chronicle.notes[:van_tyke] = marks
  tab = resume(chronicle)
  tab.resize(390, 664)
  if place == :notebook {
    for label in ["Notebook", "Van Tyke (2)"] { tab.click(label) }
  }

  tab
}

// The touches that the browser takes over.
type Swipe = up | down | slanting | diagonal | after_a_wobble | then_sideways | interrupted

fn Swipe.path(self) -> List<(F64, F64)> {
  match self {
    :up => [(0.0, -80.0)]
    :down => [(0.0, 60.0)]
    :slanting => [(40.0, -80.0)]
    :diagonal => [(-64.0, -64.0)]
    :after_a_wobble => [(-12.0, 0.0), (-12.0, -160.0)]
    :then_sideways => [(0.0, -40.0), (-90.0, -40.0)]
    :interrupted => []
  }
}

test "a touch that the browser takes over changes nothing, wherever there are sliders" {
  set_time_limit(120s)
  (place, swipe) = (each(Place.all), each(Swipe.all))
  var rng = random.new(Swipe.all.size * Int(place) + Int(swipe))
  tab = phone_at(place, Habits { shifts: by_feature(_ => rng.between(-max_shift, max_shift)) })
  if rng.below(2) == 0 { tab.click("Rub out") }
  feature = Feature.all[rng.below(6)]
  slider = words.label(feature)
  tab.focus(slider)

  // The screen has the thumbs, the picture and any offer to put marks back.
  (save, screen) = (saved_text(tab), tab.screen())
  touch(tab, slider, 0.1 + 0.8 * rng.float(), swipe.path())
  expect saved_text(tab) == save
  if swipe == :interrupted { tab.cancel_touch() } else { tab.finger_up() }
  expect saved_text(tab) == save and tab.screen() == screen

  // The keyboard goes on from the mark, and not from where the finger was.
  shift = saved_marks(tab, :van_tyke).shifts.at(feature)
  tab.press_in(slider, if shift > 0 { "right" } else { "left" })
  expect saved_marks(tab, :van_tyke).shifts.at(feature)
    == if shift > 0 { shift - 1 } else { shift + 1 }
}

test "a tap marks what a click there would, and a drag marks as it goes" {
  (place, share) = (each(Place.unveiling, :notebook), each(0.1, 0.8))
  tab = phone_at(place, honest)
  tab.focus("Eyes")
  track = tab.bounding_box("Eyes")
  tab.point_at("Eyes", track.width * share, track.height / 2.0)
  tab.pointer_down()
  clicked = saved_marks(tab, :van_tyke).shifts.eyes
  expect clicked == if share < 0.5 { 5 } else { -4 }
  tab.point_at("Eyes", track.width / 2.0, -40.0)
  tab.pointer_up()
  expect saved_marks(tab, :van_tyke) == honest

  touch(tab, "Eyes", share, [(3.0, -4.0)])
  tab.finger_up()
  expect saved_marks(tab, :van_tyke).shifts.eyes == clicked

  touch(tab, "Eyes", 0.5, [(110.0, 5.0)])
  expect tab.texts(css(".reading"))[3] == "6 larger"
  tab.finger_move("Eyes", -10.0, -60.0)
  tab.finger_up()
  expect saved_marks(tab, :van_tyke) == honest.with_shift(:eyes, 6)
}

test "a drag that the browser takes over leaves the mark as it was" {
  tab = phone_at(:unveiling, ears_5_longer)
  touch(tab, "Ears", 0.5, [(110.0, 0.0)])
  tab.cancel_touch()
  expect saved_marks(tab, :van_tyke) == ears_5_longer and tab.value("Ears") == "-5"
}
