// How far a reign has got, and that it can always go on. It's only for proofs.
part of game

// How many of a reign's 38 steps have been taken. A second opinion isn't one, and nor is a wager.
spec fn Game.steps_taken(self) -> Int {
  5 * (@year - first_year) + match @stage {
    :commission | :entering => 0
    :unveiling(_) | :entry_unveiling(_, _) => 1
    :offers(_, _) | :wagers(_) => 2
    :arrival(_, _) | :jubilee(_) => 3
    :litter(_, _) => 4
  }
}

// Every move that was allowed has left its mark, as a step, a journey that was paid for, or a
// change of mind.
pub spec fn Game.moves_made(self) -> Int {
  @steps_taken() + second_opinions_in_reign - @second_opinions_left + @changes_of_mind
}

pub proof fn each_step_counts_once(before: Game, move: Move) {
  claim if before.after(move) is some(game) {
    game.steps_taken() == before.steps_taken() + Int(move.is_step())
  }
}

// Until the jubilee, there's always a move that takes the reign a step on.
pub proof fn never_stuck(game: Game) {
  claim game.stage is :jubilee(_) or any move: Move { game.allows(move) and move.is_step() }

  match game.stage {
    :commission => { prove game.allows(:commission(:le_bark)) }
    :unveiling(_) | :entry_unveiling(_, _) => { prove game.allows(:send_portrait) }
    :offers(_, replies) => {
      offer = replies.first_where(reply => reply.suitor is not none) else never
      prove game.allows(:accept(offer.court))
    }
    :arrival(_, _) => { prove game.allows(:see_litter) }
    :litter(_, _) => { prove game.allows(:keep(0)) }
    :entering => { prove game.allows(:enter(0, :le_bark)) }
    :wagers(_) => { prove game.allows(:go_to_judging) }
    :jubilee(_) => {}
  }
}
