// The contest's moves, from entering a dog to going in to the judging.
part of game

// The dogs that the keeper may enter for the Jubilee.
pub fn Game.entrants(self) -> List<Exhibit> { exhibits_of(@line(), @book) }

// The dog that the keeper has entered, once its portrait is commissioned.
pub fn Game.entrant(self) -> Exhibit? {
  match @stage {
    :entry_unveiling(ours, _) => ours
    :wagers(contest) | :jubilee(contest) => contest.ours
    else => none
  }
}

fn Game.enter(edit self, place: Int, painter: Painter) {
  if @stage is not :entering { fail NotAllowed {} }
  ours = @entrants().get(place) else fail NotAllowed {}
  @studies.push(ours.sitting_for(painter))
  @stage = :entry_unveiling(ours, painter)
}

fn Game.send_entrys_portrait(edit self) {
  :entry_unveiling(ours, painter) = @stage else fail NotAllowed {}
  @stage = :wagers(Contest(ours, painter, @rivals, @book, @realm))
  @second_painters = Map()
}

fn Game.answer_wager(edit self, court: Court, is_taken: Bool) {
  spec move = if is_taken { Move.take_wager(court) } else { Move.drop_wager(court) }
  claim if succeeds and old @stage is :wagers(shown) {
    @stage is :wagers(answered) and follows_from(answered, shown, move)
  }

  :wagers(contest) = @stage else fail NotAllowed {}
  if contest.wagers[Int(court)].is_taken == is_taken { fail NotAllowed {} }

  var changed = contest
  changed.wagers[Int(court)].is_taken = is_taken
  @stage = :wagers(changed)
  @count_change_of_mind()
}

fn Game.count_change_of_mind(edit self) { @changes_of_mind += 1 }

fn Game.go_to_judging(edit self) {
  :wagers(contest) = @stage else fail NotAllowed {}
  @stage = :jubilee(contest)
}

// Commissioning fixes the entry, and the portrait that's sent is the one that was commissioned.
pub proof fn the_entry_is_as_commissioned(before: Game, move: Move) {
  claim if before.after(move) is some(game) and move is :enter(place, painter) {
    game.stage == :entry_unveiling(before.entrants()[place], painter)
  }

  claim if before.after(move) is some(game) and before.stage is :entry_unveiling(ours, painter) {
    game.stage is :wagers(contest)
      and (contest.ours, contest.painter) == (ours, painter)
      and every wager in contest.wagers { not wager.is_taken }
  }
}

// What's settled is what was on show, and after the judging nothing changes at all.
pub proof fn wagers_are_settled_as_shown(before: Game, move: Move) {
  claim if before.after(move) is some(game) and before.stage is :wagers(shown) {
    game.stage is :wagers(contest) | :jubilee(contest) and follows_from(contest, shown, move)
  }

  claim if before.stage is :jubilee(_) { before.after(move) is none }
}

// The entry, the champions and the stakes are as they were, and so is the keeper's answer to each
// wager but the one that this move takes or drops.
spec fn follows_from(after: Contest, before: Contest, move: Move) -> Bool {
  (after.ours, after.painter, after.wagers.size)
      == (before.ours, before.painter, before.wagers.size)
    and every i, wager in after.wagers {
      earlier = before.wagers[i]
      (wager.court, wager.terms) == (earlier.court, earlier.terms)
        and wager.is_taken
          == (move == :take_wager(wager.court)
            or (earlier.is_taken and move != :drop_wager(wager.court)))
    }
}
