// The suitor has come, and can at last be set beside the portrait.
import ../reign
import ../rules/breeding { Dog }
import ./scene { Onward, Scene }
import ./studio { Studio }

pub view Arrival(suitor: Dog) {
  live sittings = reign.game.studies_bearing_on(suitor)
  live promised = reign.game.points_for(reign.picture(@sittings[0], false).looks)
  live delivered = reign.game.points_for(suitor.looks)

  <Scene
    title="{reign.name_of(suitor)} arrives"
    lead="The portrait promised {@promised} points, and the dog earns {@delivered}. {gossip(@promised - @delivered)}"
  >
    <Studio sittings={@sittings}><span class="curtain" aria-hidden="true"></span></Studio>
    <Onward
      label="On to the puppies"
      prompt="They will take after the dog, and not the picture."
      on.go={reign.play(:see_litter)}
    />
  </Scene>
}

table gossip(shortfall: Int) -> Str {
  ..0     => "The painter was unkind."
  0..=6   => "The court is pleasantly surprised."
  7..=15  => "There is some coughing among the ladies."
  16..=30 => "The Queen asks whether this is the luggage."
  else    => "The ambassador has left by a window."
}
