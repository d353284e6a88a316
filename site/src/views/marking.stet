// The page of the keeper's notebook on which a painter's lies are marked.
import ../reign
import ../rules/habits { Habits }
import ../rules/looks { Feature }
import ../rules/realm { Sitting }
import ../rules/study
import ../words
import ./eraser { Eraser }
import ./kennel_boy { Advice, AskKennelBoy }
import ./slider { Slider }

pub view Marking(sitting: Sitting, on.mark) {
  var wants_hints = false
  live notes = reign.notes_on(sitting.painter)

  fn write(changed: Habits) {
    reign.write_notes(sitting.painter, changed)
    on.mark()
  }

  <div class="marking parchment light">
    <h2>"Corrections for {sitting.painter.surname}"</h2>
    <p class="help">"Slide until the picture fits the real dog's outline."</p>
    for feature in Feature.all {
      <Slider
        feature={feature}
        shift={@notes.shifts.at(feature)}
        is_hidden={@notes.hides(feature)}
        on.shift={write(@notes.with_shift(feature, value))}
      />
    }
    <label class="tick">
      <input
        type="checkbox"
        checked={@notes.follows_fashion}
        on.change={write(Habits { ..@notes, follows_fashion: checked })}
      />
      "Pulls everything toward the fashion"
    </label>
    <label class="tick">
      <input
        type="checkbox"
        checked={@notes.hides_underbite}
        on.change={write(Habits { ..@notes, hides_underbite: checked })}
      />
      "Never paints an underbite"
    </label>
    if @notes.follows_fashion {
      <p class="help">"The pull is rounded, so even true marks may leave the fit a step off."</p>
    }
    <Progress sitting={sitting} notes={@notes}>
      if @wants_hints { <Advice sitting={sitting}/> }
    </Progress>
    <div class="row">
      <AskKennelBoy is_asked={edit @wants_hints}/>
      <Eraser painter={sitting.painter} on.mark={on.mark()}/>
    </div>
  </div>
}

// How much of the portrait the marks explain. `children` are read out along with that.
view Progress(sitting: Sitting, notes: Habits, children: view()) {
  live left = study.unexplained(notes, sitting, reign.game.realm).size
  live doubts = study.in_doubt(sitting, reign.game.realm).map(feature => "the {feature.name}")
  live is_only_portrait = reign.game.studies_of(sitting.painter).size == 1

  <div class="progress" class.done={@left == 0} role="status">
    <strong>
      if @left == 0 {
        "Your marks explain this portrait."
      } else {
        "{@left.with_noun("feature is", "features are")} still unexplained."
      }
    </strong>
    if @left == 0 and not @doubts.is_empty() {
      <span class="doubt">
        "But no painter could go further with {words.series(@doubts)}, so check against another sitter."
      </span>
    }
    if @left == 0 and @is_only_portrait {
      <span class="caution">"One portrait can mislead, so ask the kennel boy."</span>
    }
    children()
  </div>
}
