// The courts' replies to the heir's portrait, and the choice among their suitors.
import ../reign
import ../rules/breeding { Dog }
import ../rules/houses { Court, Painter }
import ../rules/realm { Sitting }
import ../rules/rivals { Reply }
import ../rules/show { close_breeding_cost }
import ../words
import ./candidates { Candidates, Letter }
import ./scene { Onward }

pub view Offers(ours: Sitting, replies: List<Reply>) {
  var chosen: Court? = none
  live heir = reign.name_of(ours.sitter)
  live suitor = replies.first_where(reply => reply.court == @chosen)?.suitor

  <Candidates
    title="{replies.count(reply => reply.suitor is not none)} suitors for {@heir}"
    lead="Look for one who is strong where {@heir} is weak, if the painter can be believed."
    is_chosen={court => @chosen == court}
    label={_ => none}
    footnote={_ => none}
    on.choose={@chosen = value}
  >
    view on_card(candidate) {
      if not reign.game.shared_with_heir(candidate.dog).is_empty() {
        <p class="kin">"Kin to {@heir}"</p>
      }
      <Offer reply={replies[Int(candidate.court)]} our_painter={ours.painter}/>
    }
    view in_dossier(candidate) { <Kinship suitor={candidate.dog}/> }
    view refusals() {
      for reply in replies if reply.suitor is none {
        <Refusal court={reply.court} our_painter={ours.painter}/>
      }
    }
    <Onward
      label={
        if @suitor is some(suitor) { "Send for {reign.name_of(suitor)}" } else { "Choose a suitor" }
      }
      prompt="Once a suitor has set out, the match can't be called off."
      is_ready={@suitor is not none}
      on.go={if @chosen is some(court) { reign.play(:accept(court)) }}
    />
  </Candidates>
}

view Offer(reply: Reply, our_painter: Painter) {
  <Letter>
    "{reply.court.ruler} {opinion(reply.court, our_painter)}, and "
    match reply.verdict() {
      :smitten => {
        <b class="smitten">"is smitten."</b> " This is the best it can offer."
      }
      :civil => { <b>"is civil."</b> " This one can be spared." }
      :cold => { <b>"is unmoved,"</b> " but needs the alliance." }
    }
  </Letter>
}

view Kinship(suitor: Dog) {
  live shared = reign.game.shared_with_heir(suitor).map(dog => reign.name_of(dog))

  if not @shared.is_empty() {
    <p class="kinship">
      "{reign.name_of(suitor)} is kin to {reign.name_of(reign.game.heir)} through {words.series(@shared)}. "
      "Their puppies would be close-bred, and lose {close_breeding_cost} show points at the Jubilee."
    </p>
  }
}

view Refusal(court: Court, our_painter: Painter) {
  <li class="refusal parchment light">
    <p>
      <strong>"{court.title} declines. "</strong>
      "{court.ruler} is unmoved, and {opinion(court, our_painter)}."
    </p>
    <span class="seal" aria-hidden="true">{court.title[..1]}</span>
  </li>
}

// What a court thinks of the painter that the keeper hired.
fn opinion(court: Court, painter: Painter) -> Text {
  experience = reign.game.rivals[Int(court)].memory.of(painter)
  if experience.mistrust() > 0 {
    "knows {painter.surname}'s tricks"
  } else {
    "takes {painter.surname} on trust"
  }
}
