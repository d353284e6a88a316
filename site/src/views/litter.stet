// The year's last step: choosing the next heir from the litter.
import ../art/pictures { InTheFlesh }
import ../reign
import ../rules/houses { Court }
import ../rules/realm { jubilee_year }
import ../rules/stud_book { Match }
import ./gauges { Gauges }
import ./scene { Choice, Choices, Onward, Scene }

pub view Litter(court: Court, entry: Match) {
  var chosen: Int? = none
  live prospect = if entry.year + 1 == jubilee_year {
    "one may be its champion"
  } else {
    "you may meet their descendants"
  }

  <Scene
    title="The litter of {entry.year}"
    lead="{reign.name_of(entry.sire.dog)} and {reign.name_of(entry.dam.dog)} have four puppies, seen here full grown. One will be your heir."
  >
    <Choices>
      for i, puppy in entry.puppies {
        <Choice title={puppy.name} is_chosen={@chosen == i} on.choose={@chosen = i}>
          view picture() { <InTheFlesh dog={puppy} name={puppy.name}/> }
          <p class="score">
            if puppy.sex == :male { "A son, with " } else { "A daughter, with " }
            <b>"{reign.game.points_for(puppy.looks)}"</b>
            " points"
          </p>
          <Gauges looks={puppy.looks}/>
        </Choice>
      }
    </Choices>
    <Onward
      label={if @chosen is some(i) { "Keep {entry.puppies[i].name}" } else { "Choose a puppy" }}
      prompt="The other three go to {court.title}, and {@prospect}."
      is_ready={@chosen is not none}
      on.go={if @chosen is some(i) { reign.play(:keep(i)) }}
    />
  </Scene>
}
