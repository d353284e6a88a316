// The end of the reign: the entry is judged in the flesh, and the painters are unmasked.
import ../reign
import ../rules/contest { Contest, title_for }
import ../rules/houses { Painter }
import ../rules/realm { Sitting, jubilee_year }
import ../words
import ./dogs { InTheFlesh, PortraitOf }
import ./gauges { Gauges }
import ./honors { Reception, Reckoning }
import ./ledger { Ledger }
import ./lies { Lies }
import ./ranking { Ranking }
import ./scene { Scene }
import ./sidebar { Standard }

pub view Jubilee(contest: Contest) {
  live dog = contest.ours.dog
  live name = reign.name_of(@dog)
  live honors = contest.honors(reign.game.realm.standard)

  <Scene
    title="The Jubilee of {jubilee_year}"
    lead="{@name} is presented to the Queen, and no portrait can help now."
  >
    <div class="judgment">
      <figure class="presented">
        <InTheFlesh dog={@dog}/>
        <figcaption>{@name}</figcaption>
      </figure>
      <div class="verdict">
        <p class="total"><b>"{@honors}"</b> " honors"</p>
        <Reception contest={contest}/>
        <h2><small>"You are made "</small> {title_for(@honors).words}</h2>
        <Gauges looks={@dog.looks}/>
      </div>
      <figure>
        <Standard/>
        <figcaption>"The Queen's standard"</figcaption>
      </figure>
    </div>
    <h2 class="part">"Your honors"</h2>
    <Reckoning contest={contest}/>
    <h2 class="part">"The judging"</h2>
    <Ranking contest={contest}/>
    <Line/>
    <Unmasking/>
    <h2 class="part">"Your matches"</h2>
    <Ledger/>
    <footer class="farewell">
      <p>"This was reign {reign.number}. Give a friend the number, and see who does better."</p>
      <button
        class="primary"
        on.click={reign.offer_to_end("Begin a new reign?", "Yes, begin again")}
      >
        "Begin a new reign"
      </button>
    </footer>
  </Scene>
}

view Line() {
  <h2 class="part">"The royal line" <small>", with points before deductions"</small></h2>
  <ol class="line">
    for dog in reign.game.line() {
      <li>
        <InTheFlesh dog={dog}/>
        <p>"{reign.name_of(dog)} " <b>"{reign.game.points_for(dog.looks)}"</b></p>
      </li>
    }
  </ol>
}

// Each painter is shown up by a last portrait of the heir.
view Unmasking() {
  live heir = reign.game.heir

  <h2 class="part">"The painters unmasked"</h2>
  <ul class="unmasked">
    for painter in Painter.all {
      truth = reign.game.realm.habits(painter)
      <li>
        <PortraitOf sitting={Sitting { sitter: @heir, painter, year: jubilee_year - 1 }}/>
        <h3>{painter.surname}</h3>
        <Lies habits={truth} otherwise="Tells no lies"/>
        <p class="caught">{words.lies_caught(reign.notes_on(painter), truth)}</p>
      </li>
    }
  </ul>
}
