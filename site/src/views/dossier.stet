// A closer look at a suitor or a champion: each portrait, the family tree, and the chance of a
// second opinion.
import widgets/dialog
import ../reign
import ../rules/game { Candidate }
import ../rules/houses { Court, Painter }
import ./ancestry { Ancestry }
import ./appraisal { Appraisal }
import ./dogs { PortraitOf }
import ./lies { Lies }
import ./spectacles { Spectacles }

pub view Dossier(candidate: Candidate, edit is_corrected: Bool, on.close, children: view()) {
  // A picture that comes while this is open takes the focus from the button that sent for it.
  var pictures_at_first = candidate.sittings().size
  live name = reign.name_of(candidate.dog)
  live birth = reign.game.book.birth_of(candidate.dog)

  <dialog.Dialog class="dossier" aria-label="About {@name}" on.close={on.close()}>
    <header>
      <h2>"{@name} of {candidate.court.title}"</h2>
      <Spectacles is_on={edit @is_corrected}/>
      <button class="small" autofocus on.click={on.close()}>"Close"</button>
    </header>
    children()
    <div class="opinions">
      for i, sitting in candidate.sittings() key sitting.painter.name {
        <div class="opinion">
          <PortraitOf sitting={sitting} is_corrected={@is_corrected}/>
          <h3 tabindex="-1" autofocus={i >= @pictures_at_first}>"By {sitting.painter.surname}"</h3>
          <Appraisal
            sitting={sitting}
            deductions={candidate.deductions}
            is_corrected={@is_corrected}
          />
        </div>
      }
      if candidate.second_painter is none { <SecondOpinion court={candidate.court}/> }
      if @birth is some(birth) {
        <div class="family"><h3>"Family"</h3><Ancestry entry={birth} generations={2}/></div>
      }
    </div>
    if @birth is none {
      <p class="aside">"{@name} is from the provinces, and has no parents on record."</p>
    }
  </dialog.Dialog>
}

view SecondOpinion(court: Court) {
  live left = reign.game.second_opinions_left

  <div class="errand">
    <h3>"A second opinion"</h3>
    if @left == 0 {
      <p class="aside">"The treasury will pay for no more journeys."</p>
    } else {
      <p class="aside">
        "Send a painter whose lies you know. The treasury will pay for {@left.with_noun("more journey", "more journeys")} in this reign."
      </p>
      for painter in Painter.all if painter != court.painter {
        <div>
          <button on.click={reign.play(:ask_second_opinion(court, painter))}>
            "Send {painter.surname}"
          </button>
          <Lies habits={reign.notes_on(painter)} otherwise="No habits marked"/>
        </div>
      }
    }
  </div>
}
