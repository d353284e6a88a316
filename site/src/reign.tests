import json
import test_tabs { BrowserTab, css, open_tab }
import ./playing { begin_reign, reign_7_after, resume, trifles_wagers, trusting_moves_until }
import ./rules/game { Game }
import ./saves { hear_save, miss_save, open_save, save_of, saved_reign, saved_text }

with test_tabs

test "a move in one tab is followed in another" {
  first = reign_7_after([:commission(:van_tyke), :send_portrait])
  second = open_tab("/")
  second.click("Look closer at Gaspard")
  first.click("Figaro")
  first.click("Send for Figaro")
  expect second.texts(css("h1")) == ["Figaro arrives"] and second.count(css("dialog")) == 0
}

test "the game goes on when the browser can't save it" {
  tab = begin_reign(7)
  tab.set_storage_full(true)
  tab.click("Anthony van Tyke")
  tab.click("Commission Van Tyke")
  tab.type("Ears", "-5")
  tab.click("Send it to the courts")
  expect tab.texts(css(".appraisal .shown b"))[1] == "61"
}

test "resigning doesn't erase a reign that another tab has begun meanwhile" {
  first = begin_reign(7)
  first.click("Resign")
  second = open_tab("/")
  second.click("Resign")
  second.click("Yes, resign")
  second.type("Reign number", "8")
  second.click("Take up your post")
  first.click("Yes, resign")
  expect second.is_visible("1660")
}

test "a welcome that was left open doesn't replace the reign that has been played since" {
  tab = open_tab("/")
  newer = Chronicle(7, moves: trusting_moves_until(1662))
  miss_save(tab, save_of(newer))
  tab.click("Take up your post")
  expect saved_reign(tab) == newer and tab.is_visible("Jubilee in 5 years")
}

test "a puppy that's chosen from last year's litter doesn't choose for this year's" {
  played = trusting_moves_until(1662)
  tab = reign_7_after(played[..4])
  tab.click("Honey")
  newer = Chronicle(7, moves: played[..9])
  miss_save(tab, save_of(newer))
  tab.click("Keep Honey")
  expect saved_reign(tab) == newer and tab.texts(css("h1")) == ["The litter of 1661"]
}

test "a tab that has missed the naming of a puppy doesn't name it again" {
  played = trusting_moves_until(1661)[..4] + [Move.keep_as(0, "Button")]
  tab = reign_7_after(played[..4])
  tab.click(css(".choice:first-child .choose"))
  tab.type("Name", "Rex")
  newer = Chronicle(7, moves: played)
  miss_save(tab, save_of(newer))
  tab.click("Keep Rex")
  expect saved_reign(tab) == newer and tab.texts(css("h1")) == ["Who shall paint Button?"]
}

test "resigning doesn't erase a second try at the same reign, begun while the question was up" {
  first = reign_7_after(trusting_moves_until(1662))
  first.click("Resign")
  second = open_tab("/")
  second.click("Resign")
  second.click("Yes, resign")
  second.type("Reign number", "7")
  second.click("Take up your post")
  first.click("Yes, resign")
  expect second.is_visible("Jubilee in 7 years")
}

// What another tab may have done to the reign that this one shows.
type Meanwhile = played_a_year | marked(Painter, Habits) | began_again | began_another | resigned

fn after(meanwhile: Meanwhile, shown: Chronicle) -> Chronicle? {
  var newer = copy shown
  match meanwhile {
    :played_a_year => newer.moves = trusting_moves_until(1667)[..shown.moves.size + 5]
    :marked(painter, notes) => newer.notes[painter] = notes
    :began_again => newer.moves.truncate(shown.moves.size % 5)
    :began_another => newer = Chronicle(8, moves: shown.moves[..shown.moves.size % 5])
    :resigned => return none
  }

  newer
}

// Each way to save from the scene that's on show.
type Deed = go_on | mark | second_opinion | resign

fn attempt(tab: BrowserTab, deed: Deed) {
  match deed {
    :second_opinion if tab.count(css(".closer")) > 0 => {
      tab.click(css(".choice:first-child .closer"))
      tab.click(css(".errand div:last-child button"))
    }
    :go_on | :second_opinion => {
      if tab.count(css(".choice")) > 0 { tab.click(css(".choice:first-child .choose")) }
      tab.click(css(".onward button"))
    }
    :mark => {
      if tab.count(css(".marking")) == 0 { tab.click("Notebook") }
      tab.type("Ears", "1")
    }
    :resign => {
      tab.click("Resign")
      tab.click("Yes, resign")
    }
  }
}

test "a tab that has missed a save leaves it alone, and catches up" (
  step: u8,
  meanwhile: Meanwhile,
  deed: Deed,
) {
  set_time_limit(120s)
  shown = Chronicle(7, moves: trusting_moves_until(1667)[..5 + Int(step) % 25])
  newer = after(meanwhile, shown)
  tab = reign_7_after(shown.moves)
  miss_save(tab, save_of(newer))
  attempt(tab, deed)
  expect saved_reign(tab) == newer
  year = newer.map(it => "{1660 + it.moves.size / 5}")
  expect tab.texts(css(".calendar strong")).first() == year
}

test "a tab that has missed a save changes no wager, and settles none that it didn't show" {
  (missed, press) = each(
    (Move.go_to_judging, "Wager against Lulu III"),
    (Move.take_wager(:barkendam), "Go in to the judging with no wagers"),
  )
  var newer = trifles_wagers()
  tab = resume(newer)
  newer.add(missed)
  miss_save(tab, save_of(newer))
  tab.click(press)
  if missed != :go_to_judging { tab.click("Yes, go in") }
  expect saved_reign(tab) == newer
  expect tab.is_visible(
    if missed == :go_to_judging { "91 honors" } else { "Go in to the judging with 1 wager" }
  )
}

const other_rules = "Your saved reign was played under other rules, so it can't be opened."
const refused_move = "Your saved reign can't be played, since it has a move that the rules refuse."

// Reign 7 in 1662, with a mark on Van Tyke, just as the page saved it before there were editions.
const save_without_edition = `{"reign":{"number":7,"moves":[{"commission":"van_tyke"},"send_portrait",{"accept":"barkendam"},"see_litter",{"keep":1},{"commission":"van_tyke"},"send_portrait",{"accept":"barkendam"},"see_litter",{"keep":1}],"notes":[["van_tyke",{"shifts":{"ears":5,"muzzle":0,"jaw":0,"eyes":0,"brow":0,"figure":0},"hides_underbite":false,"follows_fashion":false}]]}}`

test "a save that names no edition isn't played, and is kept until a reign begins" {
  tab = open_tab("/")
  hear_save(tab, save_without_edition)
  for _ in 0..2 {
    expect tab.texts(css(".alert")) == [other_rules] and tab.value("Reign number") == "7"
    expect saved_text(tab) == save_without_edition
    tab.reload()
  }

  tab.click("Take up your post")
  expect tab.is_visible("1660") and tab.texts(css("h1")) == ["Who shall paint Meringue?"]
  expect tab.texts(css(".lies")) == List.filled(5, "No habits marked")
}

test "a save of the edition that had no contest isn't played" {
  text = save_without_edition.replace(`"number":7,`, `"number":7,"edition":877637100,`)
  tab = open_save(text)
  expect tab.texts(css(".alert")) == [other_rules] and tab.value("Reign number") == "7"
  expect saved_text(tab) == text
}

// These two are just as the page saved them before puppies could be named.
const save_at_litter = `{"reign":{"number":4242,"edition":878425146,"moves":[{"commission":"van_tyke"},"send_portrait",{"accept":"barkendam"},"see_litter"],"notes":[]}}`
const save_after_judging = `{"reign":{"number":7,"edition":878425146,"moves":[{"commission":"cagnoleschi"},"send_portrait",{"accept":"barkendam"},"see_litter",{"keep":0},{"commission":"cagnoleschi"},"send_portrait",{"accept":"barkendam"},"see_litter",{"keep":0},{"commission":"cagnoleschi"},"send_portrait",{"accept":"barkendam"},"see_litter",{"keep":0},{"commission":"cagnoleschi"},"send_portrait",{"accept":"barkendam"},"see_litter",{"keep":0},{"commission":"cagnoleschi"},"send_portrait",{"accept":"barkendam"},"see_litter",{"keep":0},{"commission":"cagnoleschi"},"send_portrait",{"accept":"barkendam"},"see_litter",{"keep":0},{"commission":"cagnoleschi"},"send_portrait",{"accept":"barkendam"},"see_litter",{"keep":0},{"enter":[6,"van_tyke"]},"send_portrait",{"take_wager":"schnauzburg"},{"take_wager":"barkendam"},{"take_wager":"perragon"},{"take_wager":"bellechien"},{"take_wager":"cucciola"},"go_to_judging"],"notes":[]}}`

test "a save from before there was naming opens at its litter, where a puppy can be named" {
  tab = open_save(save_at_litter)
  tab.click("Celeste")
  tab.type("Name", "Button")
  tab.click("Keep Button")
  expect tab.texts(css(".heir strong, .heir small")) == ["Button", "Your heir: 46 points"]
}

test "a save from before there was naming opens with the same dogs and honors" {
  tab = open_save(save_after_judging)
  expect tab.texts(css(".total, .presented figcaption")) == ["Bijou II", "114 honors"]
  expect tab.texts(css(".line p")) == [
    "Meringue 43", "Rollo 58", "Mungo 58", "Cosimo 40", "Dumpling II 70", "Lysander II 82",
    "Bijou II 91", "Marzipan II 88",
  ]
}

test "a save whose name has hidden characters opens, and shows the name without them" {
  (saved_name, shown) = each(("\u{200b}", "Celeste"), ("\u{202e}Button", "Button"))
  text =
    save_at_litter.replace(`"see_litter"`, "\"see_litter\",\{\"keep_as\":[1,\"{saved_name}\"]}")
  tab = open_save(text)
  expect tab.is_visible("1661") and tab.texts(css("h1")) == ["Who shall paint {shown}?"]
  expect tab.texts(css(".heir strong, .heir small")) == [shown, "Your heir: 46 points"]
}

test "a save with a name that can't be given isn't played" {
  name = each("", " Rex", "Wolfgang Wagglebottom")
  tab = reign_7_after(trusting_moves_until(1661)[..4] + [Move.keep_as(0, name)])
  expect tab.texts(css(".alert")) == [refused_move]
}

test "a save with a move that's refused isn't played" {
  tab = reign_7_after([:commission(:van_tyke), :accept(:barkendam), :send_portrait])
  expect tab.texts(css(".alert")) == [refused_move] and tab.value("Reign number") == "7"
}

test "a save that takes a wager before the entry's portrait is sent isn't played" {
  early: List<Move> = each([], [:enter(7, :le_bark)])
  tab = reign_7_after(trusting_moves_until(1667) + early + [Move.take_wager(:perragon)])
  expect tab.texts(css(".alert")) == [refused_move] and tab.value("Reign number") == "7"
}

// What may have become of one move of a save.
type Slip = intact | lost | repeated | replaced(Move)

test "a save opens as the reign that its moves make, or not at all" (
  step: u8,
  later: u8,
  slip: Slip,
) {
  set_time_limit(120s)
  at = Int(step) % 30
  var recorded = trusting_moves_until(1667)
  recorded.truncate(at + 1 + Int(later) % 6)
  match slip {
    :intact => {}
    :lost => _ = recorded.remove(at)
    :repeated => recorded.insert(at, copy recorded[at])
    :replaced(move) => recorded[at] = move
  }

  tab = reign_7_after(recorded)
  var played = Game(7)
  for move in recorded {
    played.play(move) catch _ {
      expect tab.texts(css(".alert")) == [refused_move] and tab.count(css(".calendar")) == 0
      return
    }
  }

  expect tab.texts(css(".calendar strong")) == ["{played.year}"]
  expect tab.texts(css(".heir strong, .presented figcaption")) == [played.heir.birth_name]
}

test "a damaged save is reported, and a new reign can begin" {
  tab = open_save(`{"reign":{"number":0}}`)
  expect tab.is_visible("Your saved reign couldn't be read.")
  tab.click("Take up your post")
  expect tab.is_visible("1660")
}

// Reign 12, with a move that this edition has never heard of.
fn strange_save(named: Int) -> Text {
  json.fill(`{"reign":{"number":12,"edition":?,"moves":["elope"],"dowry":3}}`, named)
}

test "a save of another edition is told from a damaged one, whatever its moves" {
  tab = open_tab("/")
  hear_save(tab, strange_save(current_edition))
  expect tab.texts(css(".alert")) == ["Your saved reign couldn't be read."]

  readable = Chronicle { number: 12, edition: current_edition + 1 }
  hear_save(tab, each(save_of(readable), strange_save(current_edition + 1)))
  expect tab.texts(css(".alert")) == [other_rules] and tab.value("Reign number") == "12"
  tab.type("Reign number", "7")
  tab.click("Take up your post")
  expect saved_reign(tab) == Chronicle(7)
}

test "a tab that has missed a save of another edition leaves its text untouched" {
  text = each(save_without_edition, strange_save(current_edition + 1))
  tab = reign_7_after([:commission(:van_tyke)])
  miss_save(tab, text)
  tab.click("Send it to the courts")
  expect saved_text(tab) == text and tab.texts(css(".alert")) == [other_rules]
}

test "a welcome to a save that can't be played doesn't replace the reign that has begun since" {
  tab = reign_7_after([:send_portrait])
  newer = Chronicle(7, moves: trusting_moves_until(1662))
  miss_save(tab, save_of(newer))
  tab.click("Take up your post")
  expect saved_reign(tab) == newer and tab.is_visible("Jubilee in 5 years")
}
