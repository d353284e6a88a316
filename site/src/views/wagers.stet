// The courts' wagers on the Jubilee. A champion is shown only by portrait, unless it has been met.
import ../reign
import ../rules/contest { Contest, Wager }
import ../rules/houses { Court }
import ../rules/show { Exhibit }
import ../words
import ./candidate { Candidate }
import ./dogs { InTheFlesh }
import ./dossier { Dossier }
import ./scene { Choices, Onward, Scene }
import ./studio { Spectacles }

pub view Wagers(contest: Contest) {
  var inspected: Court? = none
  var is_corrected = true
  live points = contest.ours.show_points(reign.game.realm.standard)
  live taken = contest.wagers.count(wager => wager.is_taken)

  <Scene
    title="The courts propose their wagers"
    lead="Take any, or none. You win the stake if {reign.name_of(contest.ours.dog)}'s {@points} show points beat the champion in the flesh, and lose twice the stake if they fall short."
  >
    <div class="spectacles"><Spectacles is_on={edit @is_corrected}/></div>
    <Choices>
      for wager in contest.wagers {
        <Proposal
          contest={contest}
          wager={wager}
          is_corrected={@is_corrected}
          on.inspect={@inspected = wager.court}
        />
      }
    </Choices>
    <Onward
      label="Go in to the judging with {if @taken == 0 { "no wagers" } else { @taken.with_noun("wager", "wagers") }}"
      prompt="You can change your mind until you go in. A tie costs nothing."
      on.go={if @taken == 0 { reign.offer_to_skip_wagers() } else { reign.play(:go_to_judging) }}
    />
  </Scene>
  for wager in contest.wagers if wager.court == @inspected {
    <Dossier
      court={wager.court}
      sittings={wager.sittings()}
      deductions={wager.terms.champion.deductions}
      is_corrected={edit @is_corrected}
      on.close={@inspected = none}
    >
      <p class="deductions">{explanation(wager.terms.champion)}</p>
      <IfMet champion={wager.terms.champion}/>
    </Dossier>
  }
}

view Proposal(contest: Contest, wager: Wager, is_corrected: Bool, on.inspect) {
  (court, terms) = (wager.court, wager.terms)
  painter = contest.painter.surname

  <Candidate
    court={court}
    sittings={wager.sittings()}
    deductions={terms.champion.deductions}
    footnote={explanation(terms.champion)}
    label="Wager against {reign.name_of(terms.champion.dog)}"
    is_corrected={is_corrected}
    is_chosen={wager.is_taken}
    on.choose={reign.play(if wager.is_taken { :drop_wager(court) } else { :take_wager(court) })}
    on.inspect={on.inspect()}
  >
    <IfMet champion={terms.champion}/>
    <p class="letter">
      if reign.game.courts_that_know(contest.painter).has(court) {
        "{court.ruler} knows {painter}, "
      } else {
        "{court.ruler} takes {painter} on trust, "
      }
      "and expects " <b>"{terms.expected}"</b> " of {reign.name_of(contest.ours.dog)}."
    </p>
    <p class="stake" class.taken={wager.is_taken}>
      <span>"Stakes " <b>"{terms.stake}"</b></span> " "
      <small>"Win {terms.stake}, or lose {2 * terms.stake}"</small> " "
      <strong>
        if wager.is_taken { "Taken" } else { "Take it" }
      </strong>
    </p>
  </Candidate>
}

// What a champion's figures are.
fn explanation(champion: Exhibit) -> Text { "Show points, {words.deductions(champion.deductions)}" }

view IfMet(champion: Exhibit) {
  if reign.game.has_met(champion.dog) {
    <div class="met">
      <InTheFlesh dog={champion.dog}/>
      <p><b>"{champion.show_points(reign.game.realm.standard)}"</b> " in the flesh"</p>
    </div>
  }
}
