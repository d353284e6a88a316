// Keepers who play by themselves, for the tests of whole reigns.
import ./game { Candidate, Game, Move }
import ./houses { Painter }
import ./looks { Feature, Looks, distance, gap }
import ./realm { Sitting }
import ./rivals { Reply, replies_to }

// The trusting keeper believes every portrait, and hires painters in turn. The shrewd one knows
// every painter's habits.
pub type Keeper = trusting | shrewd

pub fn offers_in(game: Game) -> List<Reply> {
  :offers(_, replies) = game.stage else return []
  replies.filter(reply => reply.suitor is not none)
}

pub fn Keeper.next_move(self, game: Game) -> Move? {
  match game.stage {
    :commission => some(:commission(@choose_painter(game)))
    :unveiling(_) | :entry_unveiling(_, _) => some(:send_portrait)
    :offers(_, _) => {
      best = try game.candidates().min_by(suitor => faults(game, @expects(game, suitor)))
      some(:accept(best.court))
    }
    :arrival(_, _) => some(:see_litter)
    :litter(_, entry) => {
      best = try entry.puppies.max_by(puppy => game.points_for(puppy.looks))
      some(:keep(try entry.puppies.find(best)))
    }
    :entering => {
      line = game.entrants()
      best = try line.max_by(it => it.show_points(game.realm.standard))
      some(:enter(try line.find(best), Painter.all[game.year % 5]))
    }
    :wagers(contest) => {
      ours = contest.ours.show_points(game.realm.standard)
      tempting = game.candidates().first_where(champion => {
        theirs = champion.deductions.show_points(@expects(game, champion), game.realm.standard)
        not contest.wagers[Int(champion.court)].is_taken and theirs < ours
      })

      some(if tempting is some(it) { :take_wager(it.court) } else { :go_to_judging })
    }
    :jubilee(_) => none
  }
}

pub fn Keeper.play_reign(self, seed: Int) -> Game {
  var game = Game(seed)
  while @next_move(game) is some(move) { game.play(move) }
  game
}

// A suitor's faults count double where the heir has them too, since no puppy can then escape them.
fn faults(game: Game, looks: Looks) -> Int {
  standard = game.realm.standard
  shared = Feature.all.sum(f => min(gap(looks, standard, f), gap(game.heir.looks, standard, f)))
  distance(looks, standard) + shared
}

fn Keeper.choose_painter(self, game: Game) -> Painter {
  if self == :trusting { return Painter.all[game.year % 5] }
  best = Painter.all.max_by(painter => {
    sitting = Sitting { sitter: game.heir, painter, year: game.year }
    replies_to(sitting, game.rivals, game.realm).count(reply => reply.verdict() == :smitten)
  })

  best else panic("there are painters")
}

fn Keeper.expects(self, game: Game, candidate: Candidate) -> Looks {
  sitting = candidate.sittings()[0]
  picture = game.realm.portrait(sitting).looks
  if self == :trusting { return picture }
  game.realm.habits(sitting.painter).correct(picture, game.realm.fashion(game.year).looks)
}
