// The year's first step: choosing who will paint the heir.
import ../art/pictures { EmptyCanvas, Painting }
import ../reign
import ../rules/habits { honest }
import ../rules/houses { Court, Painter }
import ../rules/judging { Portrait }
import ../words
import ./lies { Lies }
import ./scene { Choice, Choices, Onward, Scene }

pub view Commission() {
  var chosen: Painter? = none
  live heir = reign.game.heir.name

  <Scene
    title="Who shall paint {@heir}?"
    lead="The courts will see only the portrait. The more they admire it, the better the suitors they offer."
  >
    <Choices>
      for painter in Painter.all {
        <Choice
          title={painter.full_name}
          is_chosen={@chosen == painter}
          on.choose={@chosen = painter}
        >
          view picture() { <Forecast painter={painter}/> }
          <Lies habits={reign.notes_on(painter)} otherwise="No habits marked"/>
          <p class="known">
            "Known at {words.series(reign.game.courts_that_know(painter).map(court => "{court.title}"))}"
          </p>
        </Choice>
      }
    </Choices>
    <Tastes/>
    <Onward
      label={
        if @chosen is some(painter) { "Commission {painter.surname}" } else { "Choose a painter" }
      }
      prompt="A sitting also shows you how that painter lies."
      is_ready={@chosen is not none}
      on.go={if @chosen is some(painter) { reign.play(:commission(painter)) }}
    />
  </Scene>
}

// The picture that the keeper's notes lead one to expect. It gives nothing away.
view Forecast(painter: Painter) {
  live notes = reign.notes_on(painter)
  live heir = reign.game.heir
  live looks = @notes.paint(@heir.looks, reign.game.realm.fashion(reign.game.year).looks)

  if @notes == honest {
    <EmptyCanvas painter={painter}/>
  } else {
    <Painting
      portrait={Portrait { painter, looks: @looks }}
      name="Your forecast of {@heir.name}"
      coat={@heir.coat}
    >
      <text class="forecast" x="120" y="290" text-anchor="middle">"as your marks foretell"</text>
    </Painting>
  }
}

view Tastes() {
  <div class="tastes parchment light">
    <p>
      <strong>"From our ambassadors. "</strong>
      "Every court follows the fashion, save for one passion of its own. Where a painter is known, "
      "the court allows for the lies, and resents them."
    </p>
    <dl>
      for court in Court.all {
        <div>
          <dt>{court.title}</dt>
          <dd>"loves {words.liking(reign.game.realm.passion(court))}"</dd>
        </div>
      }
    </dl>
  </div>
}
