// The end of the reign: the heir is judged in the flesh, and the painters are unmasked.
import ../art/pictures { InTheFlesh, Painting }
import ../reign
import ../rules/houses { Painter }
import ../rules/realm { Sitting, jubilee_year }
import ../words
import ./gauges { Gauges }
import ./ledger { Ledger }
import ./lies { Lies }
import ./scene { Scene }
import ./sidebar { Standard }

table reward(points: Int) -> (Str, Str) {
  94..    => ("Lord High Keeper", "The Queen weeps, and for once no painter can improve on the dog.")
  85..=93 => ("Knight of the Leash", "The Queen carries the dog herself, the whole length of the nave.")
  73..=84 => ("Keeper in Ordinary", "The Queen is content, so long as the dog is seen from its good side.")
  55..=72 => ("Under-Keeper of the Bowls", "The dog rides in the second carriage, with the blinds half down.")
  else    => ("Keeper of the Royal Geese", "The Queen attends her Jubilee with a portrait on a cushion.")
}

pub view Jubilee() {
  live heir = reign.game.heir
  live points = reign.game.points_for(@heir.looks)

  <Scene
    title="The Jubilee of {jubilee_year}"
    lead="{@heir.name} is presented to the Queen, and no portrait can help now."
  >
    <div class="judgment">
      <figure class="presented">
        <InTheFlesh dog={@heir}/>
        <figcaption>{@heir.name}</figcaption>
      </figure>
      <div class="verdict">
        <p class="total"><b>"{@points}"</b> " points"</p>
        <p>{reward(@points).1}</p>
        <h2><small>"You are made "</small> {reward(@points).0}</h2>
        <Gauges looks={@heir.looks}/>
      </div>
      <figure>
        <Standard/>
        <figcaption>"The Queen's standard"</figcaption>
      </figure>
    </div>
    <Line/>
    <Unmasking/>
    <h2 class="part">"Your matches"</h2>
    <Ledger/>
    <footer class="farewell">
      <p>"This was reign {reign.number}. Give a friend the number, and see who does better."</p>
      <button
        class="primary"
        on.click={reign.offer_to_end("Begin a new reign?", "Yes, begin again")}
      >
        "Begin a new reign"
      </button>
    </footer>
  </Scene>
}

view Line() {
  <h2 class="part">"The royal line"</h2>
  <ol class="line">
    for dog in reign.game.line() {
      <li>
        <InTheFlesh dog={dog}/>
        <p>"{dog.name} " <b>"{reign.game.points_for(dog.looks)}"</b></p>
      </li>
    }
  </ol>
}

// Each painter is shown up by a last portrait of the heir.
view Unmasking() {
  live heir = reign.game.heir

  <h2 class="part">"The painters unmasked"</h2>
  <ul class="unmasked">
    for painter in Painter.all {
      truth = reign.game.realm.habits(painter)
      portrait =
        reign.game.realm.portrait(Sitting { sitter: @heir, painter, year: jubilee_year - 1 })
      <li>
        <Painting portrait={portrait} name={@heir.name} coat={@heir.coat}/>
        <h3>{painter.surname}</h3>
        <Lies habits={truth} otherwise="Tells no lies"/>
        <p class="caught">{words.lies_caught(reign.notes_on(painter), truth)}</p>
      </li>
    }
  </ul>
}
