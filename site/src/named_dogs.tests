// A dog that the keeper has named, wherever the page shows it. naming.tests has the naming.
import test_tabs { BrowserTab, css }
import ./playing {
  at_wagers, bijous_reign, bijous_wagers, close_bred_reign, first_moves, game_of, judged, resume,
  resume_after, with_names, years_with,
}
import ./rules/chronicle { Chronicle }
import ./rules/habits

with test_tabs

// A whole reign with matches of kin, and with marks, so that the painters' forecasts are drawn.
fn whole_reign() -> Chronicle {
  var chronicle = judged(at_wagers(close_bred_reign(7), 6, :van_tyke), [])
  chronicle.notes[:le_bark] = habits.honest.with_shift(:ears, 1)
  chronicle
}

// Looks at the scene, and at all that can be seen from it with no move, in this room and the
// others.
fn tour(tab: BrowserTab, look: fn()) {
  look()
  for card in 1..=tab.count(css(".closer")) {
    tab.click(css(".choice:nth-child({card}) .closer"))
    look()
    tab.click("Close")
  }

  if tab.count(css(".entrants")) > 0 {
    for target in [css(".choice:last-child .choose"), css(".onward button")] {
      tab.click(target)
      look()
    }
  }

  tab.click("Notebook")
  look()
  tab.click("Pedigrees")
  for house in ["Whitepaw (yours)", "Barkendam", "Perragon"] {
    tab.click(house)
    look()
  }
}

// All that's shown or described on a tour.
fn screens(chronicle: Chronicle) -> List<Text> {
  tab = resume(chronicle)
  var seen = List<Text>()
  tour(tab, () => seen.push(tab.screen().replace("\u{a0}", " ")))
  tab.close()
  seen
}

// Passes over a name that only starts the same, as Flora II does for Flora, and Flora III for both.
fn renamed(screen: Str, from: Str, to: Str) -> Text {
  longer = if from.has(' ') { "{from}I" } else { "{from} I" }
  screen.replace(longer, "\u{0}").replace(from, to).replace("\u{0}", longer)
}

test "a named reign reads just as it would have, but for the names of the dogs that were kept" {
  set_time_limit(120s)
  moves = each(5, 6, 8, 9, 17, 32, 35, 36, 37, 38)
  names: List<Text> = ["Button", "Queen's Own", "Sir Wagsalot", "Zoë", "<i>Pip</i>", "A", "B"]
  plain = first_moves(whole_reign(), moves)
  var expected = screens(plain)
  for i, dog in game_of(plain).line()[1..] {
    for edit screen in expected { screen = renamed(screen, dog.birth_name, names[i]) }
  }

  expect expected[0].contains(names[moves / 5 - 1]) or moves > 35
  expect screens(with_names(plain, names)) == expected
}

test "a named dog is among the forebears through whom a suitor is kin" {
  var chronicle = close_bred_reign(3)
  chronicle.moves[4] = :keep_as(1, "Button")
  tab = resume_after(chronicle, [:commission(:van_tyke), :send_portrait])
  tab.click("Look closer at Bonbon")
  expect tab.has_text(css(".kinship"), "Bonbon is kin to Clotilde through Custard and Button.")
  expect tab.has_text(css("dialog h2"), "Bonbon of Perragon")
  expect tab.count(css(".family ul ul li:last-child .ancestor"), showing: "Button") == 1
}

test "both families' pedigrees name a match's shared forebears by the names that they go by" {
  var moves = years_with(:van_tyke, [:barkendam, :schnauzburg, :barkendam, :perragon], 1)
  moves[4] = :keep_as(1, "Sir Wagsalot")
  tab = resume(Chronicle(4242, moves: moves))
  tab.click("Pedigrees")
  for house in ["Whitepaw (yours)", "Perragon"] {
    tab.click(house)
    expect tab.texts(css(".entry:first-child :is(.spouse b, h2, .kin)"))
      == ["Bonbon", "1663", "A match of kin, through Custard and Sir Wagsalot", "Clotilde"]
  }
}

test "an heir who has a suitor's name is no kin of his, and they can marry" {
  chronicle = with_names(close_bred_reign(1), ["Custard"])
  tab = resume_after(chronicle, [:commission(:van_tyke), :send_portrait])
  expect tab.texts(css("h1")) == ["5 suitors for Custard"]
  expect tab.count(css(".choice:first-child .kin")) == 0
  for label in ["Custard", "Send for Custard", "Pedigrees"] { tab.click(label) }
  expect tab.texts(css(".tree .ancestor b"))
    == ["Custard", "Nutmeg", "Hortense", "Custard", "Orlando", "Damson"]
  expect tab.count(css(".entry .kin")) == 0
}

test "heirs who share a name are told apart by the year in the notebook" {
  tab = resume(with_names(close_bred_reign(3), ["Rex", "Rex", "Rex"]))
  tab.click("Notebook")
  expect tab.is_visible("Rex by Van Tyke, 1661") and tab.is_visible("Rex by Van Tyke, 1662")
  expect tab.is_visible("Damson by Van Tyke")
}

test "a line whose dogs all have a champion's name is judged as it would have been" {
  chronicle = judged(bijous_wagers(), [])
  tab = resume(with_names(chronicle, List.filled(7, "Ottoline II")))
  expect tab.texts(css(".ranking h3"))[..2]
    == ["First Ottoline II of Whitepaw", "Second equal Ottoline II of Barkendam"]
  expect tab.texts(css(".line b")) == ["43", "58", "58", "40", "70", "82", "91", "88"]
  expect tab.texts(css(".total")) == ["88 honors"]
}

test "a dog that's named in 1665 has that name all through the contest" {
  tab = resume(first_moves(bijous_reign(), 29))
  tab.click("Bijou II")
  tab.type("Name", "Sir Wagsalot")
  for label in [
    "Keep Sir Wagsalot",
    "Artemisia Cagnoleschi",
    "Commission Cagnoleschi",
    "Send it to the courts",
  ] {
    tab.click(label)
  }

  suitor = tab.texts(css(".choice h2"))[1]
  for label in [
    suitor,
    "Send for {suitor}",
    "On to the puppies",
    "Marzipan II",
    "Keep Marzipan II",
  ] {
    tab.click(label)
  }

  expect tab.texts(css(".choice:nth-child(7) :is(h2, b)")) == ["Sir Wagsalot", "88"]
  for label in [
    "Sir Wagsalot",
    "Enter Sir Wagsalot",
    "Anthony van Tyke",
    "Commission Van Tyke",
    "Send it to the courts",
  ] {
    tab.click(label)
  }

  for name in tab.texts(css(".choice h2")) { tab.click("Wager against {name}") }
  tab.click("Go in to the judging with 5 wagers")
  expect tab.texts(css(".total")) == ["114 honors"]
  expect tab.texts(css(".ranking h3"))[0] == "First Sir Wagsalot of Whitepaw"
  expect tab.texts(css(".reckoning dt"))[0] == "Sir Wagsalot's show points"
  expect tab.texts(css(".line p"))[5..] == ["Lysander II 82", "Sir Wagsalot 91", "Marzipan II 88"]
}

fn longest_names() -> List<Text> { List.filled_by(7, i => "W".repeat(19) + "{i + 1}") }

// Each thing that holds a name, and each card that such a thing is in. A chosen card is left out,
// since its seal hangs over the edge.
const holders: List<Text> = [
  "html", "dialog", "aside", "h1", "h2", "h3", "main p", "dt", "figure", "figcaption", ".heir",
  ".onward", ".onward button", ".choice:not(.chosen)", ".tastes", ".easels", ".shelf button",
  ".entry", ".spouse", ".union", ".ancestor", ".judgment", ".reckoning", ".ranking li", ".line li",
]

fn overflowing(tab: BrowserTab) -> List<Text> {
  holders.filter(it => not tab.texts(css(it)).is_empty() and tab.overflows_horizontally(css(it)))
}

test "the longest names stay in their cards, in every room and scene" {
  set_time_limit(120s)
  moves = each(30, 31, 32, 33, 34, 35, 36, 37, 38)
  tab = resume(with_names(first_moves(whole_reign(), moves), longest_names()))
  (width, height) = each((390, 800), (320, 600), (1250, 800))
  tab.resize(width, height)
  tour(tab, () => { expect overflowing(tab) == [] })
}

test "the longest name is all on its button, and a far longer one doesn't swell the bar" {
  tab = resume(first_moves(whole_reign(), 4))
  tab.resize(each(320, 390, 660), 800)
  tab.click("Celeste")
  tab.type("Name", longest_names()[0])
  expect overflowing(tab) == []
  tab.paste("Name", "Wagsalot ".repeat(500))
  expect not tab.overflows_horizontally(css("html"))
  expect tab.bounding_box(css(".onward")).height < 180.0
}
