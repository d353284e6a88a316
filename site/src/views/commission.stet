// The year's first step: choosing who will paint the heir, or the Jubilee's entry.
import ../art/pictures { EmptyCanvas, Painting }
import ../reign
import ../rules/breeding { Dog }
import ../rules/contest { bold_stake, wary_stake }
import ../rules/habits { honest }
import ../rules/houses { Court, Painter }
import ../rules/judging { Portrait }
import ../rules/show { Exhibit }
import ../words
import ./lies { Lies }
import ./scene { Choice, Choices, Onward, Scene }

pub view Commission() {
  <Painters
    sitter={reign.game.heir}
    lead="The courts will see only the portrait. The more they admire it, the better the suitors they offer."
    prompt="A sitting also shows you how that painter lies."
    on.commission={reign.play(:commission(value))}
  >
    <Tastes/>
  </Painters>
}

// The same choice for the Jubilee's entry, who has this place in the line.
pub view CommissionEntry(ours: Exhibit, place: Int, on.back) {
  <Painters
    sitter={ours.dog}
    lead="The courts will see only the portrait, and will wager on the dog that they expect."
    prompt="Commissioning the portrait fixes your entry."
    on.commission={reign.play(:enter(place, value))}
  >
    <div class="tastes parchment light">
      <p>
        <strong>"From our ambassadors. "</strong>
        "A court stakes {bold_stake} if it expects its champion to beat {reign.name_of(ours.dog)}, and otherwise "
        "{wary_stake}. Where a painter is known, the court allows for the lies. Taste plays no part."
      </p>
    </div>
    <button class="link back" on.click={on.back()}>"Enter another dog"</button>
  </Painters>
}

view Painters(sitter: Dog, lead: Str, prompt: Str, on.commission: Painter, children: view()) {
  var chosen: Painter? = none

  <Scene title="Who shall paint {reign.name_of(sitter)}?" lead={lead}>
    <Choices>
      for painter in Painter.all {
        <Choice
          title={painter.full_name}
          is_chosen={@chosen == painter}
          on.choose={@chosen = painter}
        >
          view picture() { <Forecast sitter={sitter} painter={painter}/> }
          <Lies habits={reign.notes_on(painter)} otherwise="No habits marked"/>
          <p class="known">
            "Known at {words.series(reign.game.courts_that_know(painter).map(court => "{court.title}"))}"
          </p>
        </Choice>
      }
    </Choices>
    children()
    <Onward
      label={
        if @chosen is some(painter) { "Commission {painter.surname}" } else { "Choose a painter" }
      }
      prompt={prompt}
      is_ready={@chosen is not none}
      on.go={if @chosen is some(painter) { on.commission(painter) }}
    />
  </Scene>
}

// The picture that the keeper's notes lead one to expect. It gives nothing away.
view Forecast(sitter: Dog, painter: Painter) {
  live notes = reign.notes_on(painter)
  live looks = @notes.paint(sitter.looks, reign.game.realm.fashion(reign.game.year).looks)

  if @notes == honest {
    <EmptyCanvas painter={painter}/>
  } else {
    <Painting
      portrait={Portrait { painter, looks: @looks }}
      name="Your forecast of {reign.name_of(sitter)}"
      coat={sitter.coat}
    >
      <text class="forecast" x="120" y="290" text-anchor="middle">"as your marks foretell"</text>
    </Painting>
  }
}

view Tastes() {
  <div class="tastes parchment light">
    <p>
      <strong>"From our ambassadors. "</strong>
      "Every court follows the fashion, save for one passion of its own. Where a painter is known, "
      "the court allows for the lies, and resents them."
    </p>
    <dl>
      for court in Court.all {
        <div>
          <dt>{court.title}</dt>
          <dd>"loves {words.liking(reign.game.realm.passion(court))}"</dd>
        </div>
      }
    </dl>
  </div>
}
