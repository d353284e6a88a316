import test_tabs { BrowserTab, css, open_tab }
import ../playing {
  at_wagers, bijous_reign, bijous_unveiling, bijous_wagers, close_bred_reign, draws, game_of,
  looks_of, press_again, resume, trifles_wagers,
}
import ../rules/chronicle { Chronicle }
import ../rules/game { Game }
import ../rules/habits { honest }
import ../rules/houses { Painter }
import ../rules/keepers { Keeper }
import ../rules/looks { Feature, Looks }
import ../saves { saved_text }

with test_tabs

fn as_painted(tab: BrowserTab) -> List<Text> {
  tab.texts(css(".choice .appraisal span:first-child b"))
}

fn stakes(tab: BrowserTab) -> List<Text> { tab.texts(css(".stake b")) }

fn expected(tab: BrowserTab) -> List<Text> { tab.texts(css(".letter b")) }

test "the champions are shown by portrait, and only one that we have met in the flesh" {
  tab = resume(bijous_wagers())
  expect tab.texts(css(".choice h2"))
    == ["Gaspard III", "Ottoline II", "Dumpling III", "Casimir III", "Wilhelmina III"]
  expect as_painted(tab) == ["88", "49", "76", "79", "91"]
  expect tab.texts(css(".choice:has(.flesh) h2")) == ["Ottoline II"]
  expect tab.texts(css(".met")) == ["85 in the flesh"]
}

test "a court that doesn't know our painter believes the portrait" {
  tab = resume(bijous_wagers())
  expect expected(tab) == ["52", "88", "52", "52", "52"]
    and stakes(tab) == ["6", "2", "6", "6", "6"]
  expect tab.texts(css(".letter"))[..2] == [
    "The Elector takes Van Tyke on trust, and expects 52 of Bijou II.",
    "The Stadtholder knows Van Tyke, and expects 88 of Bijou II.",
  ]
  expect tab.texts(css(".stake small"))[..2] == ["Win 6, or lose 12", "Win 2, or lose 4"]

  for name in tab.texts(css(".choice h2")) { tab.click("Wager against {name}") }
  tab.click("Go in to the judging with 5 wagers")
  expect tab.texts(css(".total, .verdict h2")) == ["114 honors", "You are made Lord High Keeper"]
}

test "courts that know our painter stake little against a better dog" {
  tab = resume(at_wagers(bijous_reign(), 6, :cagnoleschi))
  expect expected(tab) == List.filled(5, "88") and stakes(tab) == List.filled(5, "2")
  for name in tab.texts(css(".choice h2")) { tab.click("Wager against {name}") }
  tab.click("Go in to the judging with 5 wagers")
  expect tab.texts(css(".total, .verdict h2")) == ["98 honors", "You are made Knight of the Leash"]
}

test "a champion that only equals what its court expects is staked at 2" {
  tab = resume(at_wagers(bijous_reign(), 7, :houndbein))
  expect expected(tab) == ["64", "85", "79", "64", "73"]
    and stakes(tab) == ["6", "2", "2", "6", "6"]
}

test "a close-bred champion's portrait is read with its deduction" {
  tab = resume(at_wagers(close_bred_reign(7), 4, :van_tyke))
  expect tab.texts(css(".choice h2"))[4] == "Florian II"
  expect tab.texts(css(".footnote"))[4] == "Show points, less 6 for close breeding"

  // His portrait is 12 steps from the standard.
  expect as_painted(tab)[4] == "58"

  game = game_of(close_bred_reign(7))
  runner_up = game.rivals[4].cousins[0]
  expect (runner_up.birth_name, game.points_for(runner_up.looks)) == ("Gaspard III", 76)
}

test "a card's line on show points stands under its figures, and above the gauges" {
  tab = resume(trifles_wagers())
  tab.resize(each(390, 1280), 800)
  expect tab.texts(css(".appraisal .footnote"))[0] == "Show points, no deductions"
  expect tab.count(css(".choice .deductions")) == 0
  for card in 1..=5 {
    [figure, line, gauges] = [".appraisal span:first-child", ".footnote", ".gauges"].map(part => {
      tab.bounding_box(css(".choice:nth-child({card}) {part}"))
    }) else panic("there are three parts")

    expect 0.0 <= line.y - (figure.y + figure.height) < gauges.y - (line.y + line.height)
  }
}

test "wagers can be taken and dropped until the judging, and outlast a reload" {
  tab = resume(trifles_wagers())
  expect tab.texts(css(".heir strong, .heir .show-points"))
    == ["Trifle II", "91 show points 94 points, less 3 for age"]
  expect expected(tab) == ["73", "70", "88", "91", "73"]
    and stakes(tab) == ["6", "6", "2", "6", "6"]
  expect as_painted(tab) == ["79", "91", "79", "67", "52"]
  expect tab.is_visible("Go in to the judging with no wagers")

  names = tab.texts(css(".choice h2"))
  for i in [1, 2, 4, 1] {
    tab.press_in("Wager against {names[i]}", "enter")
    expect tab.is_focused("Wager against {names[i]}")
  }

  tab.reload()
  expect tab.texts(css(".stake strong")) == ["Take it", "Take it", "Taken", "Take it", "Taken"]
  tab.click("Go in to the judging with 2 wagers")
  for _ in 0..2 {
    expect tab.texts(css(".total")) == ["99 honors"] and tab.count(css(".choose")) == 0
    tab.reload()
  }
}

test "the stakes are in sight without scrolling, in a short window" {
  tab = resume(trifles_wagers())
  tab.resize(1280, 600)
  bar = tab.bounding_box(css(".onward"))
  expect tab.bounding_boxes(css(".stake")).count(stake => stake.y + stake.height < bar.y) == 5
}

test "marks and a second opinion correct a champion, and change no stake" {
  var chronicle = trifles_wagers()
  chronicle.notes[:houndbein] = honest.with_shift(:ears, 4)
  tab = resume(chronicle)
  expect tab.texts(css(".choice:first-child :is(h2, .appraisal span)"))
    == ["Biscuit III", "79 as painted", "91 corrected"]

  tab.click("Look closer at Meringue III")
  tab.click("Send Houndbein")
  for _ in 0..2 {
    expect draws(tab, ".opinion .frame-houndbein", looks_of([10, 6, 2, 8, 10, 7]))
    tab.click(css("dialog button", text: "As painted"))
    expect draws(tab, ".opinion .frame-houndbein", looks_of([14, 6, 2, 8, 10, 7]))
    expect tab.texts(css(".opinion .appraisal span"))[2..] == ["88 as painted", "94 corrected"]
    tab.click("Close")
    expect stakes(tab) == ["6", "6", "2", "6", "6"]
      and tab.texts(css(".heir strong")) == ["Trifle II"]
    tab.reload()
    tab.click("Look closer at Meringue III")
  }

  tab.click("Close")
  tab.click("Look closer at Biscuit III")
  expect tab.has_text(css(".errand"), "pay for 2 more journeys")
}

test "champions get the journeys that suitors have left, and stay out of the notebook" {
  var chronicle = bijous_wagers()
  for at in [7, 2] {
    chronicle.moves.insert(at, :ask_second_opinion(:barkendam, :le_bark))
  }

  tab = resume(chronicle)
  tab.click("Look closer at Ottoline II")
  expect tab.has_text(css(".errand"), "pay for 1 more journey in")
  tab.click("Send Houndbein")
  expect tab.texts(css(".opinion :is(h3, .appraisal span:first-child)"))
    == ["By Van Tyke", "49 as painted", "By Houndbein", "76 as painted"]
  tab.click("Close")
  expect tab.texts(css(".choice:nth-child(2) :is(h2, .closer)"))
    == ["Ottoline II", "See Houndbein's picture"]

  tab.click("Look closer at Gaspard III")
  expect tab.is_visible("The treasury will pay for no more journeys.")
  for label in ["Close", "Notebook"] { tab.click(label) }
  expect tab.texts(css("#painters [role=tab]"))
    == ["Houndbein (0)", "Van Tyke (8)", "Perrázquez (0)", "Le Bark (2)", "Cagnoleschi (7)"]
}

fn numbers_in(tab: BrowserTab, selector: Str) -> List<Int> {
  words = tab.texts(css(selector)).join(" ").replace(",", " ").replace(".", " ")
  words.words().list().filter_map(word => word.to_int())
}

const ears_2_longer = honest.with_shift(:ears, 2)

// The figures that go with a picture, when its painter's only mark is that the ears are 2 too long.
fn readings(picture: Looks, deducted: Int, game: Game) -> List<Int> {
  corrected = ears_2_longer.correct(picture, picture)
  shown = Feature.all.filter(feature => not ears_2_longer.obscures(picture, feature))
  faults = shown.map(feature => looks.gap(corrected, game.realm.standard, feature))
  [picture, corrected].map(it => max(0, game.points_for(it) - deducted))
    + faults.filter(steps => steps > 0)
}

// Every figure and every dog on show is accounted for, without the looks of a champion not met.
test "until the judging, a champion that we haven't met is shown by its portraits alone" {
  set_time_limit(120s)
  number = each(1..=8)
  var game = Game(number), chronicle = Chronicle(number)
  while game.stage is not :wagers(_) and Keeper.trusting.next_move(game) is some(move) {
    game.play(move)
    chronicle.moves.push(move)
  }

  for painter in Painter.all { chronicle.notes[painter] = ears_2_longer }
  :wagers(contest) = game.stage else panic("the portrait has been sent")
  last_litter = game.book.pedigree(:ours)[6].puppies
  met = contest.wagers.count(wager => last_litter.has(wager.terms.champion.dog))
  tab = resume(chronicle)
  expect tab.count(css(".scene .spaniel")) == 5 + met and tab.count(css(".flesh")) == 1 + met
  expect numbers_in(tab, ".lead, .onward") == [contest.ours.show_points(game.realm.standard)]

  for i, wager in contest.wagers {
    (terms, dog, card) = (wager.terms, wager.terms.champion.dog, ".choice:nth-child({i + 1})")
    if last_litter.has(dog) { continue }
    picture = game.realm.portrait(game.candidates()[i].sittings()[0]).looks
    deductions: List<Int> = if terms.champion.deductions.is_close_bred { [6] } else { [] }
    figures = readings(picture, deductions.sum(), game)
    expect draws(tab, card, ears_2_longer.correct(picture, picture))
    expect numbers_in(tab, card)
      == figures[..2]
        + deductions
        + figures[2..]
        + [terms.expected, terms.stake, terms.stake, 2 * terms.stake]

    tab.click("Look closer at {dog.birth_name}")
    journeys_and_marks: List<Int> = [3, 2, 2, 2, 2]
    expect numbers_in(tab, "dialog") == deductions + figures + journeys_and_marks
    expect tab.count(css("dialog .spaniel")) == 1 + tab.count(css(".ancestor"))
    expect draws(tab, ".opinion", ears_2_longer.correct(picture, picture))
    tab.click("Close")
  }
}

test "two tabs take wagers on the same contest, and it's judged once" {
  first = resume(trifles_wagers())
  second = open_tab("/")
  first.click("Wager against Beatrix III")
  second.click("Wager against Gaspard III")
  first.click("Go in to the judging with 2 wagers")
  expect second.texts(css(".total")) == ["99 honors"] and second.count(css(".choose")) == 0
}

test "more presses where the entry's portrait was sent don't throw away the wagers" {
  tab = resume(bijous_unveiling())
  (width, height) = each((1280, 900), (390, 664))
  tab.resize(width, height)
  tab.click("Send it to the courts")
  for _ in 0..2 { press_again(tab) }
  for _ in 0..2 {
    expect tab.texts(css(".stake strong")) == List.filled(5, "Take it")
    tab.reload()
  }
}

const question = "Go in with no wagers?"

test "a keeper who says yes goes in with no wagers, and sees the Jubilee from its top" {
  tab = resume(bijous_wagers())
  tab.resize(390, 664)
  tab.focus("Look closer at Wilhelmina III")
  for label in ["Go in to the judging with no wagers", "Yes, go in"] { tab.click(label) }
  expect tab.texts(css(".total")) == ["88 honors"]
  expect tab.is_focused(css("h1")) and tab.bounding_box(css("#top")).y == 0.0
}

test "declining changes nothing, and with wagers taken nobody is asked" {
  tab = resume(bijous_wagers())
  before = (saved_text(tab), tab.screen())
  tab.press_in("Go in to the judging with no wagers", "enter")
  expect tab.is_visible(question)
  if each(true, false) { tab.click("Cancel") } else { tab.press(each("enter", "escape")) }
  expect (saved_text(tab), tab.screen()) == before
  expect tab.is_focused("Go in to the judging with no wagers")

  for name in tab.texts(css(".choice h2")) { tab.click("Wager against {name}") }
  tab.click("Go in to the judging with 5 wagers")
  expect tab.texts(css(".total")) == ["114 honors"] and not tab.is_visible(question)
}

test "the question never covers the button that asked it, however short the window" {
  tab = resume(bijous_wagers())
  (width, height) = each((1000, 220), (667, 375), (568, 240), (320, 490), (320, 256))
  tab.resize(width, height)
  tab.focus("Look closer at Wilhelmina III")
  pressed = tab.bounding_box(css(".onward button"))
  tab.click("Go in to the judging with no wagers")
  expect pressed.y < F64(height) and not tab.bounding_box(css("dialog")).overlaps(pressed)
  tab.click("Yes, go in")
  expect tab.texts(css(".total")) == ["88 honors"]
}

test "a yes only catches up, if another tab has taken a wager meanwhile" {
  first = resume(bijous_wagers())
  first.click("Go in to the judging with no wagers")
  open_tab("/").click("Wager against Ottoline II")
  first.click("Yes, go in")
  for _ in 0..2 {
    expect first.texts(css(".stake strong"))
      == ["Take it", "Taken", "Take it", "Take it", "Take it"]
    expect first.count(css("dialog")) == 0
    first.reload()
  }
}

test "a yes changes nothing, if another tab has gone in meanwhile" {
  first = resume(bijous_wagers())
  first.click("Go in to the judging with no wagers")
  second = open_tab("/")
  for label in ["Wager against Ottoline II", "Go in to the judging with 1 wager"] {
    second.click(label)
  }

  first.click("Yes, go in")
  for tab in [first, second] { expect tab.texts(css(".total")) == ["90 honors"] }
}
