// The page of the keeper's notebook on which a painter's lies are marked.
import ../reign
import ../rules/habits { Habits, honest }
import ../rules/houses { Painter }
import ../rules/looks { Feature }
import ../rules/realm { Sitting }
import ../rules/study { Hint }
import ../words
import ./slider { Slider }

// The kennel's page of marks is only hidden while the keeper is in another room, so it has to be
// told that it was left.
var departures = 0

pub fn leave() { @departures += 1 }

pub view Marking(sitting: Sitting, on.mark) {
  live notes = reign.notes_on(sitting.painter)

  fn write(changed: Habits) {
    reign.write_notes(sitting.painter, changed)
    on.mark()
  }

  <div class="marking parchment light">
    <h2>"Corrections for {sitting.painter.surname}"</h2>
    <p class="help">"Slide until the picture fits the real dog's outline."</p>
    for feature in Feature.all {
      <Slider
        feature={feature}
        shift={@notes.shifts.at(feature)}
        is_hidden={@notes.hides(feature)}
        on.shift={write(@notes.with_shift(feature, value))}
      />
    }
    <label class="tick">
      <input
        type="checkbox"
        checked={@notes.follows_fashion}
        on.change={write(Habits { ..@notes, follows_fashion: checked })}
      />
      "Pulls everything toward the fashion"
    </label>
    <label class="tick">
      <input
        type="checkbox"
        checked={@notes.hides_underbite}
        on.change={write(Habits { ..@notes, hides_underbite: checked })}
      />
      "Never paints an underbite"
    </label>
    if @notes.follows_fashion {
      <p class="help">"The pull is rounded, so even true marks may leave the fit a step off."</p>
    }
    <Progress sitting={sitting} notes={@notes}>
      <Eraser key={@departures} painter={sitting.painter} on.mark={on.mark()}/>
    </Progress>
  </div>
}

view Progress(sitting: Sitting, notes: Habits, children: view()) {
  var wants_hints = false
  live left = study.unexplained(notes, sitting, reign.game.realm).size
  live doubts = study.in_doubt(sitting, reign.game.realm).map(feature => "the {feature.name}")
  live is_only_portrait = reign.game.studies_of(sitting.painter).size == 1

  <div class="progress" class.done={@left == 0} role="status">
    <strong>
      if @left == 0 {
        "Your marks explain this portrait."
      } else {
        "{@left.with_noun("feature is", "features are")} still unexplained."
      }
    </strong>
    if @left == 0 and not @doubts.is_empty() {
      <span class="doubt">
        "But no painter could go further with {words.series(@doubts)}, so check against another sitter."
      </span>
    }
    if @left == 0 and @is_only_portrait {
      <span class="caution">"One portrait can mislead, so ask the kennel boy."</span>
    }
    if @wants_hints {
      <q>{advice(study.hint(notes, sitting, reign.game.realm))}</q>
    }
  </div>
  <div class="row">
    <button class="small" aria-pressed={@wants_hints} on.click={@wants_hints = not @wants_hints}>
      "Ask the kennel boy"
    </button>
    children()
  </div>
}

// "Rub out" and "Put back" take turns in one place, and hand the focus to each other.
view Eraser(painter: Painter, on.mark) {
  var rubbed_out: Habits? = none
  var was_put_back = false
  live notes = reign.notes_on(painter)

  // The offer ends once there are marks again, whether put back, new, or made in another tab.
  task withdraw_offer {
    run while @notes != honest

    @rubbed_out = none
  }

  fn rub_out() {
    marks = copy @notes
    if not reign.write_notes(painter, honest) { return }
    @rubbed_out = marks
    @was_put_back = false
    on.mark()
  }

  fn put_back(marks: Habits) {
    if not reign.write_notes(painter, marks) { return }
    @was_put_back = true
    on.mark()
  }

  if @rubbed_out is some(marks) {
    <button class="small ghost end" autofocus on.click={put_back(marks)}>"Put back"</button>
  } else {
    <button
      class="small ghost end"
      autofocus={@was_put_back}
      disabled={@notes == honest}
      on.click={rub_out()}
    >
      "Rub out"
    </button>
  }
}

fn advice(hint: Hint) -> Text {
  match hint {
    :fashion(true) =>
      "There's a fashion plate pinned to that easel. Rub out, and tick the first box."
    :fashion(false) => "That painter doesn't give a fig for fashion."
    :underbite(true) => "That one has never painted an underbite, and never will."
    :underbite(false) => "That one will paint an underbite readily enough."
    :feature(feature, has_too_much) => {
      way = words.comparative(feature, not has_too_much)
      "I'd make the {words.label(feature).lower_ascii()} {way}, if I were you."
    }
    :boxes_are_right => "Both boxes are right, as they are."
  }
}
