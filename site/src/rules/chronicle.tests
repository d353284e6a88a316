import ./keepers { offers_in }
import ./looks { Feature, Looks }

// A reign whose moves depend on its number and on which courts make offers, and on nothing else.
fn scripted(number: ReignNumber) -> Chronicle {
  var chronicle = Chronicle { number }, game = Game(number)
  for turn in number..number + 7 {
    for step in 0..5 {
      offers = offers_in(game)
      move: Move = match step {
        0 => :commission(Painter.all[turn % 5])
        1 => :send_portrait
        2 => :accept(offers[turn % offers.size].court)
        3 => :see_litter
        else => :keep(turn % 4)
      }

      game.play(move)
      chronicle.moves.push(move)
    }
  }

  chronicle
}

fn measures(looks: Looks) -> List<Int> { Feature.all.map(feature => Int(looks.at(feature))) }

// A save holds only the moves. So if this fails, the change would also rewrite the dogs and the
// pedigrees of every reign that's in progress. Keep the old rules for those, or ask the owner,
// before you change the figure.
test "saved reigns replay to the same stud books as when they were played" {
  var checksum = 0
  for number in 1..=100 {
    game = replay(number, scripted(number).moves)
    var facts = measures(game.realm.standard)
    for entry in game.book.matches {
      for party in [entry.sire, entry.dam] {
        facts += measures(game.realm.portrait(entry.sitting_of(party)).looks)
      }

      for dog in [entry.sire.dog, entry.dam.dog] + entry.puppies {
        facts += measures(dog.looks) + dog.name.bytes.map(byte => Int(byte)) + [Int(dog.coat)]
      }
    }

    for fact in facts { checksum = (checksum * 131 + fact) % 1_000_000_007 }
  }

  expect checksum == 767_732_534
}
