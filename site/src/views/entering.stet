// The contest's first step: choosing which dog of the line to enter, and then its painter.
import ../reign
import ./commission { CommissionEntry }
import ./dogs { InTheFlesh }
import ./scene { Choice, Choices, Onward, Scene }
import ./show_points { ShowPoints }

// `nominee` is the place in the line of the dog for whom a painter is being chosen. Nothing is
// saved until the commission.
pub view Entering(edit nominee: Int?) {
  var chosen: Int? = none
  live line = reign.game.entrants()

  fn nominate(place: Int?) {
    @nominee = place
    Window.scroll_to("top")
  }

  if @nominee is some(place) {
    <CommissionEntry ours={@line[place]} place={place} on.back={nominate(none)}/>
  } else {
    <Scene
      title="Which dog shall you enter?"
      lead="Any dog of your line may meet the five courts' champions. It loses 3 show points for each heir after it, and 6 if its parents were kin."
    >
      <div class="entrants">
        <Choices>
          for place, it in @line key place {
            <Choice
              title={reign.name_of(it.dog)}
              is_chosen={@chosen == place}
              on.choose={@chosen = place}
            >
              view picture() { <InTheFlesh dog={it.dog}/> }
              <ShowPoints exhibit={it}/>
            </Choice>
          }
        </Choices>
      </div>
      <Onward
        label={
          if @chosen is some(place) {
            "Enter {reign.name_of(@line[place].dog)}"
          } else {
            "Choose a dog"
          }
        }
        prompt="You can change your mind until you commission its portrait."
        is_ready={@chosen is not none}
        on.go={nominate(@chosen)}
      />
    </Scene>
  }
}
