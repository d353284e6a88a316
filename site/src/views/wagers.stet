// The courts' wagers on the Jubilee. A champion is shown only by portrait, unless it has been met.
import ../reign
import ../rules/contest { Contest, Wager }
import ../rules/game { Candidate }
import ../rules/houses { Court }
import ../words
import ./candidates { Candidates, Letter }
import ./dogs { InTheFlesh }
import ./scene { Onward }

pub view Wagers(contest: Contest) {
  live points = contest.ours.show_points(reign.game.realm.standard)
  live taken = contest.wagers.count(wager => wager.is_taken)

  fn is_taken(court: Court) -> Bool { contest.wagers[Int(court)].is_taken }

  <Candidates
    title="The courts propose their wagers"
    lead="Take any, or none. You win the stake if {reign.name_of(contest.ours.dog)}'s {@points} show points beat the champion in the flesh, and lose twice the stake if they fall short."
    is_chosen={court => is_taken(court)}
    label={champion => "Wager against {reign.name_of(champion.dog)}"}
    footnote={champion => explanation(champion)}
    on.choose={reign.play(if is_taken(value) { :drop_wager(value) } else { :take_wager(value) })}
  >
    view on_card(champion) {
      <IfMet champion={champion}/>
      <Proposal contest={contest} wager={contest.wagers[Int(champion.court)]}/>
    }
    view in_dossier(champion) {
      <p class="deductions">{explanation(champion)}</p>
      <IfMet champion={champion}/>
    }
    <Onward
      label="Go in to the judging with {if @taken == 0 { "no wagers" } else { @taken.with_noun("wager", "wagers") }}"
      prompt="You can change your mind until you go in. A tie costs nothing."
      on.go={if @taken == 0 { reign.offer_to_skip_wagers() } else { reign.play(:go_to_judging) }}
    />
  </Candidates>
}

view Proposal(contest: Contest, wager: Wager) {
  (court, terms) = (wager.court, wager.terms)
  painter = contest.painter.surname

  <Letter>
    if reign.game.courts_that_know(contest.painter).has(court) {
      "{court.ruler} knows {painter}, "
    } else {
      "{court.ruler} takes {painter} on trust, "
    }
    "and expects " <b>"{terms.expected}"</b> " of {reign.name_of(contest.ours.dog)}."
  </Letter>
  <p class="stake" class.taken={wager.is_taken}>
    <span>"Stakes " <b class="large-figure">"{terms.stake}"</b></span> " "
    <small>"Win {terms.stake}, or lose {2 * terms.stake}"</small> " "
    <strong>
      if wager.is_taken { "Taken" } else { "Take it" }
    </strong>
  </p>
}

// What a champion's figures are.
fn explanation(champion: Candidate) -> Text {
  "Show points, {words.deductions(champion.deductions)}"
}

view IfMet(champion: Candidate) {
  if reign.game.has_met(champion.dog) {
    points = champion.deductions.show_points(champion.dog.looks, reign.game.realm.standard)
    <div class="met">
      <InTheFlesh dog={champion.dog}/>
      <p><b class="large-figure">"{points}"</b> " in the flesh"</p>
    </div>
  }
}
