// The reigns and the steps that the page tests share. Most of them play reign 7, whose facts are
// these. Each row of numbers has the ears, muzzle, jaw, eyes, brow and figure.
//
//     The standard          10  7  2 10 10  9
//     The fashion of 1660   10  7  2 10 15  4
//     The fashion of 1662    5  7  2 10 10 14
//     Meringue, our heir     5 10  6  7 13  8
//     Gaspard, Schnauzburg   6  7 10  9  8 10
//     Dumpling, Barkendam    4  7  3  5  6  5
//     Percival, Perragon     7  7  1  7  9  5
//     Figaro, Bellechien     6  0  8 11  9 10
//     Custard, Cucciola      6  8  2 11  9 14
//
//     Houndbein     brow +3, and hides an underbite
//     Van Tyke      ears +5, eyes +4, brow +3
//     Perrázquez    follows the fashion
//     Le Bark       ears +4, muzzle +5, and hides an underbite
//     Cagnoleschi   figure -4
import test_tabs { BrowserTab, css, open_tab, wait }
import ./art/anatomy
import ./rules/chronicle { Chronicle }
import ./rules/game { Game, Move }
import ./rules/habits { Habits, honest }
import ./rules/houses { Court, Painter }
import ./rules/keepers { Keeper }
import ./rules/looks { Looks, by_feature }
import ./saves { open_save, save_of }

pub fn begin_reign(number: Int) -> BrowserTab {
  tab = open_tab("/")
  tab.type("Reign number", "{number}")
  tab.click("Take up your post")
  tab
}

pub fn resume(chronicle: Chronicle) -> BrowserTab { open_save(save_of(chronicle)) }

pub fn resume_after(chronicle: Chronicle, more: List<Move>) -> BrowserTab {
  resume(followed_by(chronicle, more))
}

pub fn reign_7_after(moves: List<Move>) -> BrowserTab { resume(Chronicle(7, moves: moves)) }

fn followed_by(chronicle: Chronicle, more: List<Move>) -> Chronicle {
  Chronicle { ..chronicle, moves: chronicle.moves + more }
}

pub fn first_moves(chronicle: Chronicle, count: Int) -> Chronicle {
  Chronicle { ..chronicle, moves: chronicle.moves[..count] }
}

pub fn game_of(chronicle: Chronicle) -> Game {
  var game = Game(chronicle.number)
  for move in chronicle.moves { game.play(move) }
  game
}

// The moves of a keeper who believes every portrait, up to the start of a year.
pub fn trusting_moves_until(year: Int) -> List<Move> {
  var game = Game(7), moves = List<Move>()
  while game.year < year and Keeper.trusting.next_move(game) is some(move) {
    game.play(move)
    moves.push(move)
  }

  moves
}

// A year's moves for each of these courts, with the same painter and the same pick of the litter.
pub fn years_with(painter: Painter, courts: [Court], puppy: Int) -> List<Move> {
  courts.flat_map(court => {
    [Move.commission(painter), :send_portrait, :accept(court), :see_litter, :keep(puppy)]
  })
}

// Reign 4242, with Barkendam's suitor in even years and Schnauzburg's in odd ones.
pub fn close_bred_reign(years: Int) -> Chronicle {
  courts = List.filled_by(years, i => if i % 2 == 0 { Court.barkendam } else { :schnauzburg })
  Chronicle(4242, moves: years_with(:van_tyke, courts, 1))
}

// Reign 7, with Cagnoleschi, Barkendam's suitor and the first puppy every year.
pub fn bijous_reign() -> Chronicle {
  Chronicle(7, moves: years_with(:cagnoleschi, List.filled(7, Court.barkendam), 0))
}

// After seven years, the dog at this place in the line has been entered, and its portrait sent.
pub fn at_wagers(years: Chronicle, place: Int, painter: Painter) -> Chronicle {
  followed_by(years, [:enter(place, painter), :send_portrait])
}

// The keeper has taken these courts' wagers, and gone in.
pub fn judged(wagers: Chronicle, taken: [Court]) -> Chronicle {
  followed_by(wagers, taken.map(court => Move.take_wager(court)) + [Move.go_to_judging])
}

// Bijou II has been entered, and Van Tyke's portrait of him sent.
pub fn bijous_wagers() -> Chronicle { at_wagers(bijous_reign(), 6, :van_tyke) }

// A step earlier, with that portrait not yet sent.
pub fn bijous_unveiling() -> Chronicle { first_moves(bijous_wagers(), 36) }

// Reign 4242, with Van Tyke, Barkendam's suitor and the second puppy every year. Trifle II has been
// entered, and Cagnoleschi's portrait of her sent.
pub fn trifles_wagers() -> Chronicle {
  years = years_with(:van_tyke, List.filled(7, Court.barkendam), 1)
  at_wagers(Chronicle(4242, moves: years), 6, :cagnoleschi)
}

// The trusting keeper's reign, with the last heir entered by Le Bark, and no wagers taken.
pub fn finished_reign() -> Chronicle {
  judged(at_wagers(Chronicle(7, moves: trusting_moves_until(1667)), 7, :le_bark), [])
}

// Presses wherever the pointer is, too late to be dropped as half of a double click.
pub fn press_again(tab: BrowserTab) {
  wait(600ms)
  tab.pointer_down()
  tab.pointer_up()
}

pub fn looks_of(row: [Int; 6]) -> Looks { by_feature(feature => row[Int(feature)]) }

// Whether there's a dog with just these looks inside the element.
pub fn draws(tab: BrowserTab, selector: Str, looks: Looks) -> Bool {
  shapes = [anatomy.ear(looks), anatomy.head(looks), anatomy.jaw(looks), anatomy.body(looks)]
  eye = "g[transform$='scale({anatomy.eye_radius(looks) / 10.0})']"
  tab.count(css("{selector} .spaniel {eye}")) > 0
    and shapes.all(shape => tab.count(css("{selector} .spaniel path[d='{shape}']")) > 0)
}

// The same reign, with these names for the puppies that are kept, in turn.
pub fn with_names(chronicle: Chronicle, names: [Text]) -> Chronicle {
  var named = copy chronicle, kept = 0
  for edit move in named.moves {
    :keep(puppy) = copy move else continue
    move = :keep_as(puppy, names[kept])
    kept += 1
  }

  named
}

// Dumpling has arrived with two portraits, and Van Tyke has painted Meringue too.
pub fn arrival_with_marks(on_van_tyke: Habits) -> Chronicle {
  var chronicle = Chronicle(7, moves: [:commission(:van_tyke), :send_portrait])
  chronicle.moves += [Move.ask_second_opinion(:barkendam, :le_bark), :accept(:barkendam)]
  chronicle.notes[:van_tyke] = on_van_tyke
  chronicle
}

pub const ears_5_longer = honest.with_shift(:ears, 5)
