// What the keeper always has in view: the heir, the standard to breed toward, and the fashion.
import ../art/pictures { Ideal }
import ../reign
import ../rules/show { Exhibit }
import ../words
import ./dogs { InTheFlesh }
import ./gauges { Gauges }
import ./show_points { ShowPoints }

// The Jubilee's `entrant` takes the heir's place.
pub view Sidebar(entrant: Exhibit?) {
  live dog = entrant?.dog else reign.game.heir
  live fashion = reign.game.realm.fashion(reign.game.year)

  <aside aria-label="The royal kennel">
    <div class="heir">
      <InTheFlesh dog={@dog}/>
      <p>
        <strong>{reign.name_of(@dog)}</strong> <small>
          if entrant is none {
            "Your heir: {reign.game.points_for(@dog.looks)} points"
          } else {
            "Your entry"
          }
        </small>
      </p>
      if entrant is some(ours) {
        <ShowPoints exhibit={ours}/>
      } else {
        <Gauges looks={@dog.looks}/>
      }
    </div>
    <div class="standard">
      <Standard/>
      <p>
        <strong>"The Queen's standard"</strong> <small>
          "100 points, less 3 for each step away"
        </small>
      </p>
    </div>
    <div class="fashion">
      <Ideal looks={@fashion.looks} title="The fashion" coat={:lemon} color="#b9687e"/>
      <p>
        <strong>"This year's fashion"</strong>
        <small>"All the rage: {words.series(@fashion.crazes.map(words.liking))}"</small>
      </p>
    </div>
  </aside>
}

// The Queen doesn't mind about color, so her standard wears the heir's coat.
pub view Standard() {
  <Ideal
    looks={reign.game.realm.standard}
    title="The Queen's standard"
    coat={reign.game.heir.coat}
    color="#4a68a8"
  />
}
