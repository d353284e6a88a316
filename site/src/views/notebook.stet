// The keeper's notebook, where any painter's portraits can be studied again.
import widgets/tabs
import ../art/pictures { EmptyCanvas }
import ../reign
import ../rules/houses { Painter }
import ./scene { Scene }
import ./studio { Studio }

pub view Notebook() {
  var painter = reign.game.studies.last()?.painter else Painter.houndbein
  live sittings = reign.game.studies_of(@painter).reversed()

  <Scene
    title="Your notebook"
    lead="Here are the portraits of your heirs, and of the suitors who came. True marks explain all of a painter's work at once."
    takes_focus={false}
  >
    <tabs.Tabs
      id="painters"
      aria-label="Painters"
      items={Painter.all}
      selected={@painter}
      on.select={@painter = value}
    >
      view label(item) { "{item.surname} ({reign.game.studies_of(item).size})" }
    </tabs.Tabs>
    <tabs.Panel id="painters">
      if @sittings.is_empty() {
        <div class="unstudied">
          <EmptyCanvas painter={@painter}/>
          <p>
            "You have met none of {@painter.surname}'s sitters. Commission a portrait, or send for a suitor."
          </p>
        </div>
      } else {
        <Studio key={@painter.name} sittings={@sittings}/>
      }
    </tabs.Panel>
  </Scene>
}
