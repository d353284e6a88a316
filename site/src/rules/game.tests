import ./breeding { takes_after }
import ./habits { Habits }
import ./houses { all_houses }
import ./keepers { Keeper, offers_in }
import ./looks { Feature, Looks, gap }
import ./realm { years_in_reign }

fn at_offers(seed: Int, painter: Painter) -> Game {
  var game = Game(seed)
  game.play(:commission(painter))
  game.play(:send_portrait)
  game
}

test "a whole reign gives every house a match a year" (seed: u32, keeper: Keeper) {
  game = keeper.play_reign(seed)
  expect game.stage is :jubilee(_) and game.year == 1667
  for house in all_houses {
    expect game.book.pedigree(house).map(entry => entry.year) == List.filled_by(7, i => 1660 + i)
  }

  line = game.line()
  expect line.size == years_in_reign + 1
  for i, entry in game.book.pedigree(:ours) {
    expect entry.sides(:ours).0.dog == line[i]
    expect takes_after(line[i + 1], entry.sire.dog, entry.dam.dog)
  }

  parents =
    game.book.matches.flat_map(entry => [entry.sire.dog.birth_name, entry.dam.dog.birth_name])
  expect Set.of(parents).size == parents.size
}

test "whatever is tried, there's a way on to the jubilee" (seed: u32, moves: List<Move>) {
  var game = Game(seed)
  for move in moves {
    game.play(move) catch _ { game.play(Keeper.trusting.next_move(game) else break) }
  }

  while Keeper.trusting.next_move(game) is some(move) {
    if game.stage is :offers(_, _) { expect offers_in(game).size >= 2 }
    game.play(move)
  }

  expect game.stage is :jubilee(_)
}

// Which courts can't marry depends only on whom the keeper took last year, and how the rest paired.
test "the other courts can pair off, whichever courts are taken in two years running" {
  var tried = Set<(Court, Court)>()
  for seed in 0..20 {
    before = at_offers(seed, :le_bark)
    for first in offers_in(before) {
      var game = copy before
      for move in [
        Move.accept(first.court),
        :see_litter,
        :keep(seed % 4),
        :commission(:van_tyke),
        :send_portrait,
      ] {
        game.play(move)
      }

      for second in offers_in(game) {
        var later = copy game
        later.play(:accept(second.court))
        expect all_houses.all(house => later.book.pedigree(house).size == 2)
        _ = tried.add((first.court, second.court))
      }
    }
  }

  expect tried.size == 25
}

test "the same two dogs have the same litter, whoever painted them" {
  var compared = 0
  for seed in 0..20 {
    (a, b) = (at_offers(seed, :houndbein), at_offers(seed, :le_bark))
    for reply in offers_in(a) {
      if not offers_in(b).any(other => other.suitor == reply.suitor) { continue }
      var first = copy a, second = copy b
      first.play(:accept(reply.court))
      second.play(:ask_second_opinion(reply.court, Painter.all[(Int(reply.court) + 1) % 5]))
      second.play(:accept(reply.court))
      expect first.book.matches[0].puppies == second.book.matches[0].puppies
      compared += 1
    }
  }

  expect compared > 20
}

test "only the court that meets our dog learns from our portrait" (seed: u32, painter: Painter) {
  before = at_offers(seed, painter)
  court = offers_in(before)[0].court
  var after = copy before
  after.play(:accept(court))

  picture = before.realm.portrait(before.studies[0]).looks
  known = before.rivals[Int(court)].memory.of(painter)
  expect after.rivals[Int(court)].memory.of(painter)
    == known.after_meeting(picture, before.heir.looks, before.realm.fashion(1660).looks)
  for rival in after.rivals {
    expect Painter.all.sum(other => rival.memory.of(other).sitters) == 2
  }
}

test "moves out of turn are refused" {
  var game = at_offers(1, :le_bark)
  for move in [
    Move.commission(:van_tyke), :send_portrait, :see_litter, :keep(0), :keep_as(0, "Button"),
  ] {
    expect game.play(move) fails NotAllowed {}
  }

  game.play(:accept(offers_in(game)[0].court))
  game.play(:see_litter)
  expect game.play(:keep(-1)) fails NotAllowed {}
  expect game.play(:keep(4)) fails NotAllowed {}
}

test "knowing the painters breeds a better dog than believing them" {
  totals = Keeper.all.map(keeper => {
    games = List.filled_by(60, seed => keeper.play_reign(seed))
    games.sum(game => game.points_for(game.heir.looks))
  })

  expect totals[Int(Keeper.shrewd)] / 60 >= totals[Int(Keeper.trusting)] / 60 + 5
}

fn honors_in(game: Game) -> Int {
  :jubilee(contest) = game.stage else panic("the reign is over")
  contest.honors(game.realm.standard)
}

test "knowing the painters wins more honors than believing them" {
  totals =
    Keeper.all.map(keeper => List.filled_by(60, seed => honors_in(keeper.play_reign(seed))).sum())
  expect totals[Int(Keeper.shrewd)] / 60 >= totals[Int(Keeper.trusting)] / 60 + 10
}

fn esteems_in(game: Game) -> List<Int> {
  :offers(_, replies) = game.stage else return []
  replies.map(reply => reply.esteem)
}

fn row(looks: Looks) -> List<Int> { Feature.all.map(feature => Int(looks.at(feature))) }

// A court's two counts for the painter of the heir's portrait, and the dog that it expects.
fn reasoning(game: Game, court: Court) -> (Int, Int, List<Int>) {
  portrait = game.realm.portrait(game.studies[0])
  known = game.rivals[Int(court)].memory.of(portrait.painter)
  guess = known.see_through(portrait.looks, game.realm.fashion(game.year).looks)
  (known.misses, known.pulled_misses, row(guess))
}

// Perrázquez follows the fashion in reign 7. So does Cagnoleschi in reign 3, who also slims by 4.
test "a court that knows a follower of fashion allows for the pull" {
  (seventh, third) = (at_offers(7, :perrazquez), at_offers(3, :cagnoleschi))
  expect reasoning(seventh, :perragon) == (6, 0, [6, 9, 6, 8, 13, 8])
  expect esteems_in(seventh) == [56, 69, 46, 84, 56]
  expect reasoning(third, :cucciola) == (4, 1, [10, 4, 6, 11, 5, 4])
  expect esteems_in(third)[Int(Court.cucciola)] == 24
}

test "the pull that a court undoes is toward the present year's fashion" {
  game = Game(7)
  known = game.rivals[Int(Court.perragon)].memory.of(:perrazquez)
  picture = Looks { ears: 5, muzzle: 8, jaw: 4, eyes: 9, brow: 11, figure: 11 }
  expect row(game.realm.fashion(1662).looks) == [5, 7, 2, 10, 10, 14]
  expect row(known.see_through(picture, game.realm.fashion(1662).looks)) == [5, 9, 6, 8, 12, 8]
}

test "a court that knows any other painter takes off the average excess" {
  game = at_offers(7, :van_tyke)
  expect reasoning(game, :barkendam) == (3, 5, [5, 10, 6, 7, 13, 8])
  expect esteems_in(game) == [54, 47, 75, 76, 54]
}

test "knowing a painter who only follows the fashion never makes a court's guess worse" (
  seed: u32,
  keeper: Keeper,
  real: Looks,
) {
  var game = Game(seed)
  follower = Habits { follows_fashion: true }
  painter = Painter.all.first_where(it => game.realm.habits(it) == follower)
    else panic("every reign has one")
  while keeper.next_move(game) is some(move) {
    fashion = game.realm.fashion(game.year).looks
    picture = follower.paint(real, fashion)
    for rival in game.rivals {
      guess = rival.memory.of(painter).see_through(picture, fashion)
      expect Feature.all.all(f => gap(guess, real, f) <= gap(picture, real, f))
    }

    game.play(move)
  }
}
