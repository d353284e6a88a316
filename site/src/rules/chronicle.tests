import ./breeding { Dog }
import ./contest { title_for }
import ./houses { Court }
import ./keepers { offers_in }
import ./kinship { shared_in }
import ./looks { Feature, Looks }
import ./realm { Sitting }
import ./show { Exhibit }

// Seven years' moves, which depend on the reign's number and on which courts make offers.
fn scripted(number: ReignNumber) -> List<Move> {
  var game = Game(number), moves = List<Move>()
  for turn in number..number + 7 {
    for step in 0..6 {
      offers = offers_in(game)
      move: Move = match step {
        0 => :commission(Painter.all[turn % 5])
        1 => :send_portrait
        2 => {
          if turn % 2 == 0 or game.second_opinions_left == 0 { continue }
          court = offers[turn % 3 % offers.size].court
          :ask_second_opinion(court, Painter.all[(Int(court) + 1) % 5])
        }
        3 => :accept(offers[turn % offers.size].court)
        4 => :see_litter
        else => :keep(turn % 4)
      }

      game.play(move)
      moves.push(move)
    }
  }

  moves
}

// The contest that follows those years. The number's low bits say which wagers are taken.
fn scripted_contest(number: ReignNumber) -> List<Move> {
  place = if number % 3 == 0 { number % 8 } else { 7 - number % 2 }
  var moves: List<Move> = [:enter(place, Painter.all[number % 5]), :send_portrait]
  for i, court in Court.all {
    if (number >> i) % 2 == 1 { moves.push(:take_wager(court)) }
  }

  if number % 4 == 1 { moves.push(:drop_wager(:schnauzburg)) }
  moves + [Move.go_to_judging]
}

// The moves that the checksum tries at each step of a year. Adding one, such as `:keep_as`, would
// change the edition.
fn moves_tried_in_a_year() -> List<Move> {
  var moves: List<Move> = [:send_portrait, :see_litter]
  for puppy in -1..=4 { moves.push(:keep(puppy)) }
  for court in Court.all {
    moves += [Move.commission(court.painter), :accept(court)]
    for painter in Painter.all { moves.push(:ask_second_opinion(court, painter)) }
  }

  moves
}

fn moves_tried_in_the_contest() -> List<Move> {
  var moves = moves_tried_in_a_year() + [Move.go_to_judging]
  for court in Court.all { moves += [Move.take_wager(court), :drop_wager(court)] }
  for place in -1..=8 { moves.push(:enter(place, :le_bark)) }
  moves
}

// A checksum of what the rules decide. It doesn't depend on how the code is laid out.
data Fingerprint { sum: Int = 0 }

fn Fingerprint.add(edit self, fact: Int) { @sum = (@sum * 131 + fact).floor_mod(1_000_000_007) }

fn Fingerprint.add_looks(edit self, looks: Looks) {
  for feature in Feature.all { @add(looks.at(feature)) }
}

fn Fingerprint.add_dog(edit self, dog: Dog) {
  @add_looks(dog.looks)
  for byte in dog.birth_name.bytes { @add(byte) }
  @add(Int(dog.coat))
  @add(Int(dog.sex))
}

fn Fingerprint.add_sitting(edit self, sitting: Sitting, game: Game) {
  @add_dog(sitting.sitter)
  @add_looks(game.realm.portrait(sitting).looks)
}

// Which moves are open to the keeper, and how the courts have replied.
fn Fingerprint.add_choices(edit self, game: Game, moves: [Move]) {
  var trial = copy game
  for move in moves {
    trial.play(move) catch _ {
      @add(0)
      continue
    }

    @add(1)
    trial = copy game
  }

  :offers(_, replies) = game.stage else return
  for reply in replies {
    @add(reply.esteem)
    @add(Int(reply.verdict()))
    suitor = game.candidate(reply.court) else continue
    for sitting in suitor.sittings() { @add_sitting(sitting, game) }
  }
}

fn Fingerprint.add_outcome(edit self, game: Game) {
  @add_looks(game.realm.standard)
  for heir in game.line() { @add(game.points_for(heir.looks)) }
  for sitting in game.studies { @add_sitting(sitting, game) }
  for entry in game.book.matches {
    for party in [entry.sire, entry.dam] { @add_sitting(entry.sitting_of(party), game) }
    for puppy in entry.puppies { @add_dog(puppy) }
  }
}

fn Fingerprint.add_exhibit(edit self, exhibit: Exhibit, game: Game) {
  @add_dog(exhibit.dog)
  @add(exhibit.deductions.for_age())
  @add(exhibit.deductions.for_breeding())
  @add(exhibit.show_points(game.realm.standard))
}

fn Fingerprint.add_contest(edit self, game: Game) {
  :jubilee(contest) = game.stage else panic("the contest has been played")
  standard = game.realm.standard
  for entry in game.book.matches { @add(shared_in(entry, game.book).size) }
  for exhibit in game.entrants() { @add_exhibit(exhibit, game) }
  @add_sitting(contest.ours.sitting_for(contest.painter), game)
  for wager in contest.wagers {
    @add_exhibit(wager.terms.champion, game)
    @add_sitting(wager.terms.champion.sitting_for(wager.court.painter), game)
    for fact in [wager.terms.expected, wager.terms.stake, contest.winnings(wager, standard)] {
      @add(fact)
    }
  }

  for placing in contest.ranking(standard) {
    @add_dog(placing.exhibit.dog)
    @add(placing.place)
  }

  @add(contest.honors(standard))
}

// If a change of rules fails this, give `current_edition` the new sum. Every reign in progress then
// has to be begun again, so leave what the sum takes in as it is unless the rules change too.
test "the edition is that of the rules as they are" {
  var years = Fingerprint {}, contests = Fingerprint {}
  for number in 1..=100 {
    var game = Game(number)
    for move in scripted(number) {
      years.add_choices(game, moves_tried_in_a_year())
      game.play(move)
    }

    years.add_outcome(game)
    for move in scripted_contest(number) {
      contests.add_choices(game, moves_tried_in_the_contest())
      game.play(move)
    }

    contests.add_choices(game, moves_tried_in_the_contest())
    contests.add_contest(game)
  }

  for honors in 0..=130 { contests.add(Int(title_for(honors))) }
  contests.add(years.sum)
  expect contests.sum == current_edition

  // The seven years go just as they did in the edition that had no contest.
  expect years.sum == 877_637_100
}

test "a reign that's saved move by move opens just as it was left" (
  number: ReignNumber,
  tries: List<Move>,
) {
  var chronicle = Chronicle(number), game = Game(number)
  for move in tries + scripted(number) + scripted_contest(number) {
    chronicle.add(move)
    game.play(move) catch _ { continue }
    saved = json.decode<Chronicle>(json.encode(chronicle))
    expect replay(saved.edition, saved.number, saved.moves) is :played(opened)
      and (opened.heir, opened.stage, opened.book) == (game.heir, game.stage, game.book)
      and opened.candidates() == game.candidates()
  }
}
