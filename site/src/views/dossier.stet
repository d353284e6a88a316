// A closer look at a suitor: each portrait, the family tree, and the chance of a second opinion.
import widgets/dialog
import ../art/pictures { Painting }
import ../reign
import ../rules/breeding { Dog }
import ../rules/houses { Court, Painter }
import ../rules/rivals { Reply }
import ../words
import ./ancestry { Ancestry }
import ./appraisal { Appraisal }
import ./lies { Lies }
import ./studio { Spectacles }

pub view Dossier(reply: Reply, suitor: Dog, edit is_corrected: Bool, on.close) {
  // A picture that comes while this is open takes the focus from the button that sent for it.
  var pictures_at_first = reply.sittings(reign.game.year).size
  live birth = reign.game.book.birth_of(suitor.name)
  live shared = reign.game.shared_with_heir(suitor)

  <dialog.Dialog class="dossier" aria-label="About {suitor.name}" on.close={on.close()}>
    <header>
      <h2>"{suitor.name} of {reply.court.title}"</h2>
      <Spectacles is_on={edit @is_corrected}/>
      <button class="small" autofocus on.click={on.close()}>"Close"</button>
    </header>
    if not @shared.is_empty() {
      <p class="kinship">
        "{suitor.name} is kin to {reign.game.heir.name} through {words.series(@shared)}. "
        "Their puppies would be close-bred, and lose 6 show points at the Jubilee."
      </p>
    }
    <div class="opinions">
      for i, sitting in reply.sittings(reign.game.year) key sitting.painter.name {
        <div class="opinion">
          <Painting
            portrait={reign.picture(sitting, @is_corrected)}
            name={suitor.name}
            coat={suitor.coat}
          />
          <h3 tabindex="-1" autofocus={i >= @pictures_at_first}>"By {sitting.painter.surname}"</h3>
          <Appraisal sitting={sitting} is_corrected={@is_corrected}/>
        </div>
      }
      if reply.second_painter is none { <SecondOpinion court={reply.court}/> }
      if @birth is some(birth) {
        <div class="family"><h3>"Family"</h3><Ancestry entry={birth} generations={2}/></div>
      }
    </div>
    if @birth is none {
      <p class="aside">"{suitor.name} is from the provinces, and has no parents on record."</p>
    }
  </dialog.Dialog>
}

view SecondOpinion(court: Court) {
  live left = reign.game.second_opinions_left

  <div class="errand">
    <h3>"A second opinion"</h3>
    if @left == 0 {
      <p class="aside">"The treasury will pay for no more journeys."</p>
    } else {
      <p class="aside">
        "Send a painter whose lies you know. The treasury will pay for {@left.with_noun("more journey", "more journeys")} in this reign."
      </p>
      for painter in Painter.all if painter != court.painter {
        <div>
          <button on.click={reign.play(:ask_second_opinion(court, painter))}>
            "Send {painter.surname}"
          </button>
          <Lies habits={reign.notes_on(painter)} otherwise="No habits marked"/>
        </div>
      }
    }
  </div>
}
