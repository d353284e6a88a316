// The courts' replies to the heir's portrait, and the choice among their suitors.
import ../reign
import ../rules/breeding { Dog }
import ../rules/houses { Court, Painter }
import ../rules/realm { Sitting }
import ../rules/rivals { Reply }
import ../rules/show { close_breeding_cost }
import ../words
import ./candidate { Candidate }
import ./dossier { Dossier }
import ./scene { Choices, Onward, Scene }
import ./studio { Spectacles }

pub view Offers(ours: Sitting, replies: List<Reply>) {
  var chosen: Court? = none
  var inspected: Court? = none
  var is_corrected = true
  live heir = reign.name_of(ours.sitter)
  live offers = replies.filter(reply => reply.suitor is not none)
  live suitor = replies.first_where(reply => reply.court == @chosen)?.suitor

  <Scene
    title="{@offers.size} suitors for {@heir}"
    lead="Look for one who is strong where {@heir} is weak, if the painter can be believed."
  >
    <div class="spectacles"><Spectacles is_on={edit @is_corrected}/></div>
    <Choices>
      for reply in @offers {
        <Offer
          reply={reply}
          our_painter={ours.painter}
          is_corrected={@is_corrected}
          is_chosen={@chosen == reply.court}
          on.choose={@chosen = reply.court}
          on.inspect={@inspected = reply.court}
        />
      }
      for reply in replies if reply.suitor is none {
        <Refusal court={reply.court} our_painter={ours.painter}/>
      }
    </Choices>
    <Onward
      label={
        if @suitor is some(suitor) { "Send for {reign.name_of(suitor)}" } else { "Choose a suitor" }
      }
      prompt="Once a suitor has set out, the match can't be called off."
      is_ready={@suitor is not none}
      on.go={if @chosen is some(court) { reign.play(:accept(court)) }}
    />
  </Scene>
  for reply in @offers if reply.court == @inspected {
    dog = reply.suitor else continue
    <Dossier
      court={reply.court}
      sittings={reply.sittings(reign.game.year)}
      is_corrected={edit @is_corrected}
      on.close={@inspected = none}
    >
      <Kinship suitor={dog}/>
    </Dossier>
  }
}

view Offer(
  reply: Reply,
  our_painter: Painter,
  is_corrected: Bool,
  is_chosen: Bool,
  on.choose,
  on.inspect,
) {
  suitor = reply.suitor else return

  <Candidate
    court={reply.court}
    sittings={reply.sittings(reign.game.year)}
    is_corrected={is_corrected}
    is_chosen={is_chosen}
    on.choose={on.choose()}
    on.inspect={on.inspect()}
  >
    if not reign.game.shared_with_heir(suitor).is_empty() {
      <p class="kin">"Kin to {reign.name_of(reign.game.heir)}"</p>
    }
    <p class="letter">
      "{reply.court.ruler} {opinion(reply.court, our_painter)}, and "
      match reply.verdict() {
        :smitten => {
          <b class="smitten">"is smitten."</b> " This is the best it can offer."
        }
        :civil => { <b>"is civil."</b> " This one can be spared." }
        :cold => { <b>"is unmoved,"</b> " but needs the alliance." }
      }
    </p>
  </Candidate>
}

view Kinship(suitor: Dog) {
  live shared = reign.game.shared_with_heir(suitor).map(dog => reign.name_of(dog))

  if not @shared.is_empty() {
    <p class="kinship">
      "{reign.name_of(suitor)} is kin to {reign.name_of(reign.game.heir)} through {words.series(@shared)}. "
      "Their puppies would be close-bred, and lose {close_breeding_cost} show points at the Jubilee."
    </p>
  }
}

view Refusal(court: Court, our_painter: Painter) {
  <li class="refusal parchment light">
    <p>
      <strong>"{court.title} declines. "</strong>
      "{court.ruler} is unmoved, and {opinion(court, our_painter)}."
    </p>
    <span class="seal" aria-hidden="true">{court.title[..1]}</span>
  </li>
}

// What a court thinks of the painter that the keeper hired.
fn opinion(court: Court, painter: Painter) -> Text {
  experience = reign.game.rivals[Int(court)].memory.of(painter)
  if experience.mistrust() > 0 {
    "knows {painter.surname}'s tricks"
  } else {
    "takes {painter.surname} on trust"
  }
}
