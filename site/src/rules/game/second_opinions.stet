// Sending another painter for a likeness of a suitor or a champion.
part of game

fn Game.ask_second_opinion(edit self, court: Court, painter: Painter) {
  if painter == court.painter or @second_opinions_left == 0 { fail NotAllowed {} }
  match @stage {
    :offers(ours, replies) => {
      reply = replies[Int(court)]
      if reply.suitor is none or reply.second_painter is not none { fail NotAllowed {} }
      var changed = replies
      changed[Int(court)].second_painter = painter
      @stage = :offers(ours, changed)
    }
    :wagers(contest) => {
      if contest.wagers[Int(court)].second_painter is not none { fail NotAllowed {} }
      var changed = contest
      changed.wagers[Int(court)].second_painter = painter
      @stage = :wagers(changed)
    }
    else => fail NotAllowed {}
  }

  @second_opinions_left -= 1
}
