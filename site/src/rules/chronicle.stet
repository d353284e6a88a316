// A reign as it's saved: its number, the moves so far, and the keeper's notes. The game is played
// again from these, so no saved text can hold a dog or a match that the rules didn't make.
import json { Json }
import ./game { Game, Move }
import ./habits { Habits, honest }
import ./houses { Painter }

pub const last_reign = 999_999

pub type ReignNumber = Int where 1 <= it <= last_reign, "Give a number from 1 to 999999."

pub data Chronicle is Json {
  number: ReignNumber,
  moves: List<Move> = [],
  notes: Map<Painter, Habits> = Map(),
}

// A move that the rules refuse can only have been written by hand, and is passed over.
pub fn replay(number: Int, moves: [Move]) -> Game {
  // No move is passed over.
  claim result.moves_made() == moves.size

  var game = Game(number)
  for made, move in moves {
    invariant game.moves_made() == made

    game.play(move) catch _ { continue }
  }

  game
}

// A move that isn't allowed, such as the same one made twice, is left out.
pub fn Chronicle.add(edit self, move: Move) {
  var game = replay(@number, @moves)
  game.play(move) catch _ { return }
  @moves.push(move)
}

pub fn Chronicle.notes_on(self, painter: Painter) -> Habits { @notes.get(painter) else honest }

test "a move that's made twice is recorded once" {
  var chronicle = Chronicle { number: 7 }
  chronicle.add(:commission(:le_bark))
  chronicle.add(:commission(:le_bark))
  chronicle.add(:send_portrait)
  expect chronicle.moves == [:commission(:le_bark), :send_portrait]
}

test "a chronicle reads back as it was saved" (chronicle: Chronicle) {
  expect json.try_decode<Chronicle>(json.encode(chronicle)) == chronicle
}
