// The end of the reign: the entry is judged in the flesh, and the painters are unmasked.
import ../art/pictures { InTheFlesh, Painting }
import ../reign
import ../rules/contest { Contest, title_for }
import ../rules/houses { Painter }
import ../rules/realm { Sitting, jubilee_year }
import ../words
import ./gauges { Gauges }
import ./ledger { Ledger }
import ./lies { Lies }
import ./scene { Scene }
import ./sidebar { Standard }

table reception(show_points: Int) -> Str {
  94..    => "The Queen weeps, and for once no painter can improve on the dog."
  85..=93 => "The Queen carries the dog herself, the whole length of the nave."
  73..=84 => "The Queen is content, so long as the dog is seen from its good side."
  55..=72 => "The dog rides in the second carriage, with the blinds half down."
  else    => "The Queen attends her Jubilee with a portrait on a cushion."
}

pub view Jubilee(contest: Contest) {
  live dog = contest.ours.dog
  live standard = reign.game.realm.standard
  live honors = contest.honors(@standard)

  <Scene
    title="The Jubilee of {jubilee_year}"
    lead="{@dog.name} is presented to the Queen, and no portrait can help now."
  >
    <div class="judgment">
      <figure class="presented">
        <InTheFlesh dog={@dog}/>
        <figcaption>{@dog.name}</figcaption>
      </figure>
      <div class="verdict">
        <p class="total"><b>"{@honors}"</b> " honors"</p>
        <p class="reception">{reception(contest.ours.show_points(@standard))}</p>
        <h2><small>"You are made "</small> {title_for(@honors).words}</h2>
        <Gauges looks={@dog.looks}/>
      </div>
      <figure>
        <Standard/>
        <figcaption>"The Queen's standard"</figcaption>
      </figure>
    </div>
    <Line/>
    <Unmasking/>
    <h2 class="part">"Your matches"</h2>
    <Ledger/>
    <footer class="farewell">
      <p>"This was reign {reign.number}. Give a friend the number, and see who does better."</p>
      <button
        class="primary"
        on.click={reign.offer_to_end("Begin a new reign?", "Yes, begin again")}
      >
        "Begin a new reign"
      </button>
    </footer>
  </Scene>
}

view Line() {
  <h2 class="part">"The royal line"</h2>
  <ol class="line">
    for dog in reign.game.line() {
      <li>
        <InTheFlesh dog={dog}/>
        <p>"{dog.name} " <b>"{reign.game.points_for(dog.looks)}"</b></p>
      </li>
    }
  </ol>
}

// Each painter is shown up by a last portrait of the heir.
view Unmasking() {
  live heir = reign.game.heir

  <h2 class="part">"The painters unmasked"</h2>
  <ul class="unmasked">
    for painter in Painter.all {
      truth = reign.game.realm.habits(painter)
      portrait =
        reign.game.realm.portrait(Sitting { sitter: @heir, painter, year: jubilee_year - 1 })
      <li>
        <Painting portrait={portrait} name={@heir.name} coat={@heir.coat}/>
        <h3>{painter.surname}</h3>
        <Lies habits={truth} otherwise="Tells no lies"/>
        <p class="caught">{words.lies_caught(reign.notes_on(painter), truth)}</p>
      </li>
    }
  </ul>
}
