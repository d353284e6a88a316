// A reign as it's saved: its number and edition, the moves so far, and the keeper's notes. The game
// is played again from these, so no save can hold a dog or a match that the rules didn't make.
import json { Json }
import ./game { Game, Move }
import ./habits { Habits, honest }
import ./houses { Painter }

pub const last_reign = 999_999

pub type ReignNumber = Int where 1 <= it <= last_reign, "Give a number from 1 to 999999."

// An edition of the rules is named by a checksum of what they decide, which chronicle.tests works
// out. So that test fails after a change of rules until this has changed too.
pub const current_edition = 878_425_146

pub data Chronicle is Json {
  number: ReignNumber,
  // The edition that it was played under. The oldest saves name none.
  edition: Int? = none,
  moves: List<Move> = [],
  notes: Map<Painter, Habits> = Map(),
}

pub fn Chronicle.new(number: ReignNumber, take moves: List<Move> = []) -> Chronicle {
  Chronicle { number, edition: current_edition, moves }
}

// The reign that a save holds, or why it can't be played.
pub type Replay = played(Game) | other_rules | refused_move

pub fn replay(edition: Int?, number: Int, moves: [Move]) -> Replay {
  claim (result is :other_rules) == (edition != current_edition)

  // No move is passed over.
  claim if result is :played(game) { game.moves_made() == moves.size }

  if edition != current_edition { return :other_rules }
  var game = Game(number)
  for made, move in moves {
    // Each move that is played adds just one to the count.
    invariant game.moves_made() == made

    game.play(move) catch _ { return :refused_move }
  }

  :played(game)
}

// A move that isn't allowed, such as the same one made twice, is left out.
pub fn Chronicle.add(edit self, move: Move) {
  if replay(@edition, @number, @moves + [move]) is :played(_) { @moves.push(move) }
}

pub fn Chronicle.notes_on(self, painter: Painter) -> Habits { @notes.get(painter) else honest }

test "a move that's made twice is recorded once" {
  var chronicle = Chronicle(7)
  chronicle.add(:commission(:le_bark))
  chronicle.add(:commission(:le_bark))
  chronicle.add(:send_portrait)
  expect chronicle.moves == [:commission(:le_bark), :send_portrait]
}

test "a chronicle reads back as it was saved" (chronicle: Chronicle) {
  expect json.try_decode<Chronicle>(json.encode(chronicle)) == chronicle
}
