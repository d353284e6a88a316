// The year's last step: choosing the next heir from the litter, and naming it.
import ../reign
import ../rules/given_names { length_of, longest_name, name_from }
import ../rules/houses { Court }
import ../rules/realm { jubilee_year }
import ../rules/stud_book { Match }
import ./dogs { InTheFlesh }
import ./gauges { Gauges }
import ./scene { Choice, Choices, Onward, Scene }

pub view Litter(court: Court, entry: Match) {
  var chosen: Int? = none
  var typed = ""
  live given = if @chosen is some(i) { name_from(@typed, entry.puppies[i]) } else { none }

  // The button shows this name, and the puppy is kept under it.
  live name = @chosen.map(i => @given else reign.name_of(entry.puppies[i]))
  live is_too_long = @given is some(name) and length_of(name) > longest_name
  live prospect = if entry.year + 1 == jubilee_year {
    "one may be its champion"
  } else {
    "you may meet their descendants"
  }

  fn choose(puppy: Int) {
    if @chosen != puppy { @typed = reign.name_of(entry.puppies[puppy]) }
    @chosen = puppy
  }

  fn keep() {
    puppy = @chosen else return
    if @is_too_long { return }
    reign.play(if @given is some(name) { :keep_as(puppy, name) } else { :keep(puppy) })
  }

  <Scene
    title="The litter of {entry.year}"
    lead="{reign.name_of(entry.sire.dog)} and {reign.name_of(entry.dam.dog)} have four puppies, seen here full grown. One will be your heir."
  >
    <Choices>
      for i, puppy in entry.puppies {
        <Choice title={reign.name_of(puppy)} is_chosen={@chosen == i} on.choose={choose(i)}>
          view picture() { <InTheFlesh dog={puppy}/> }
          <p class="score">
            if puppy.sex == :male { "A son, with " } else { "A daughter, with " }
            <b class="large-figure">"{reign.game.points_for(puppy.looks)}"</b>
            " points"
          </p>
          <Gauges looks={puppy.looks}/>
        </Choice>
      }
    </Choices>
    <Onward
      label={if @name is some(name) { "Keep {name}" } else { "Choose a puppy" }}
      prompt="The other three go to {court.title}, and {@prospect}."
      is_ready={@chosen is not none and not @is_too_long}
      on.go={keep()}
    >
      if @name is some(name) {
        <div class="naming">
          <span id="name-trouble" role="status">
            if @is_too_long {
              "A name may have {longest_name} characters at most, and this one has {length_of(name)}."
            }
          </span>
          <label>
            "Name"
            <input
              value={edit @typed}
              autocomplete="off"
              spellcheck="false"
              aria-invalid={@is_too_long}
              aria-describedby="name-trouble"
              on.keydown.enter={keep()}
            />
          </label>
        </div>
      }
    </Onward>
  </Scene>
}
