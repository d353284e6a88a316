import test_tabs { BrowserTab, css }
import ../playing {
  begin_reign, close_bred_reign, draws, looks_of, reign_7_after, resume, trusting_moves_until,
}
import ../rules/chronicle { Chronicle, ReignNumber }
import ../rules/game { Game, Move }
import ../rules/habits { Habits }
import ../rules/houses { Painter }
import ../rules/keepers { Keeper }
import ../rules/looks { Looks, by_feature }
import ../rules/realm { Sitting }

with test_tabs

test "a pedigree is empty at first" {
  tab = begin_reign(7)
  tab.click("Pedigrees")
  expect tab.is_visible("Whitepaw has made no match yet.")
}

test "our match is entered with the portraits that were sent, and leads to the other family" {
  tab = reign_7_after([:commission(:van_tyke), :send_portrait, :accept(:bellechien)])
  tab.click("Pedigrees")
  for _ in 0..2 {
    expect tab.texts(css(".spouse b")) == ["Figaro", "Meringue"]
    expect tab.texts(css(".union p")) == ["had Rollo, Ginevra, Ferdinand and Honey"]
    expect draws(tab, ".spouse .frame-le_bark", looks_of([10, 5, 2, 11, 9, 10]))
    expect draws(tab, ".spouse .frame-van_tyke", looks_of([10, 10, 6, 11, 16, 8]))
    tab.click("Bellechien's pedigree, from 1660")
    expect tab.texts(css("#houses [aria-selected=true]")) == ["Bellechien"]
  }
}

test "the tree shows a dog in the flesh only if we have met it" {
  tab = reign_7_after([:commission(:van_tyke), :send_portrait, :accept(:bellechien)])
  tab.click("Pedigrees")
  expect draws(tab, ".ancestor .flesh", looks_of([6, 0, 8, 11, 9, 10]))
  tab.click("Perragon")
  expect tab.count(css(".ancestor .flesh")) == 0 and tab.count(css(".ancestor .frame")) == 2
}

test "the tree has each parent's own parents" {
  tab = reign_7_after(trusting_moves_until(1662))
  tab.click("Pedigrees")
  spouses = tab.texts(css(".spouse b"))
  expect tab.texts(css(".tree > ul > li > .ancestor b")) == spouses[..2]
  grandparents = tab.texts(css(".tree ul ul .ancestor b"))
  expect grandparents.has(spouses[2]) and grandparents.has(spouses[3])
}

// Perrázquez painted Violetta, who is 6 8 4 8 8 9, in 1662.
test "a pedigree keeps a portrait as it was sent, whatever the fashion and the notes are now" {
  var chronicle = Chronicle(7, moves: trusting_moves_until(1664))
  chronicle.notes[:perrazquez] = Habits { follows_fashion: true }
  tab = resume(chronicle)
  tab.click("Pedigrees")
  expect draws(tab, ".spouse .frame-perrazquez", looks_of([5, 7, 3, 9, 9, 12]))
}

// The words of each entry, and what its two pictures show.
fn entries(tab: BrowserTab) -> List<Text> {
  List.filled_by(tab.count(css(".entry")), i => {
    entry = ".entry:nth-child({i + 1})"
    pictures = ["first", "last"].map(side => {
      tab.attribute(css("{entry} .spouse:{side}-child svg"), "aria-label")
        else panic("it has a label")
    })

    (tab.texts(css(entry)) + pictures).join(" ")
  })
}

test "after a whole reign, each of the 21 matches reads the same in just two pedigrees" {
  tab = reign_7_after(trusting_moves_until(1667))
  tab.click("Pedigrees")
  var readers = Map<Text, List<Text>>()
  for house in all_houses {
    tab.click(if house == :ours { "Whitepaw (yours)" } else { house.title() })
    for entry in entries(tab) { readers.get_or_insert(entry, []).push(house.title()) }
  }

  expect readers.size == 21
  for entry, titles in readers {
    expect titles.size == 2 and titles.all(title => entry.contains("of {title}"))
  }
}

// A reign in which every picture is noted in the year that it's painted, by its sitter's name.
data Gallery { chronicle: Chronicle, game: Game, pictures: Map<Text, Looks> }

fn gallery_of(number: ReignNumber) -> Gallery {
  var game = Game(number), chronicle = Chronicle(number), pictures = Map<Text, Looks>()
  while Keeper.trusting.next_move(game) is some(move) {
    if game.stage is :offers(ours, _) {
      pictures[ours.sitter.birth_name] = game.realm.portrait(ours).looks
      for rival in game.rivals {
        for sitter in rival.heirs + rival.cousins {
          sitting = Sitting { sitter, painter: rival.court.painter, year: game.year }
          pictures[sitter.birth_name] = game.realm.portrait(sitting).looks
        }
      }

      // Neither a second opinion nor the keeper's marks belong in a pedigree.
      if move is :accept(court) and game.second_opinions_left > 0 {
        ask = Move.ask_second_opinion(court, Painter.all[(Int(court) + 1) % 5])
        game.play(ask)
        chronicle.moves.push(ask)
      }
    }

    game.play(move)
    chronicle.moves.push(move)
  }

  for painter in Painter.all {
    chronicle.notes[painter] = Habits { shifts: by_feature(_ => 2) }
  }

  Gallery { chronicle, game, pictures }
}

test "every pedigree draws each of its matches with the two portraits that were exchanged" {
  gallery = gallery_of(each(1, 2))
  tab = resume(gallery.chronicle)
  tab.click("Pedigrees")
  for house in all_houses {
    tab.click(if house == :ours { "Whitepaw (yours)" } else { house.title() })
    expect tab.count(css(".entry")) == 7
    for i, entry in gallery.game.book.pedigree(house) {
      for (side, party) in [("first", entry.sire), ("last", entry.dam)] {
        spouse = ".entry:nth-child({7 - i}) .spouse:{side}-child"
        expect tab.texts(css("{spouse} b")) == [party.dog.birth_name]
        expect draws(
          tab,
          "{spouse} .frame-{party.painter.name}",
          gallery.pictures[party.dog.birth_name],
        )
      }
    }
  }
}

test "a match of kin is marked in both families' pedigrees" {
  tab = resume(close_bred_reign(3))
  tab.click("Pedigrees")
  for house in ["Whitepaw (yours)", "Barkendam"] {
    tab.click(house)
    expect tab.texts(css(".entry:has(.kin) .spouse b")) == ["Horace", "Olympia"]
    expect tab.texts(css(".kin")) == ["A match of kin, through Orlando and Damson"]
  }
}
