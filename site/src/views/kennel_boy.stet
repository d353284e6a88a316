// The kennel boy, who gives hints for as long as he's asked.
import ../reign
import ../rules/realm { Sitting }
import ../rules/study { Hint }
import ../words

pub view AskKennelBoy(edit is_asked: Bool) {
  <button class="small" aria-pressed={@is_asked} on.click={@is_asked = not @is_asked}>
    "Ask the kennel boy"
  </button>
}

pub view Advice(sitting: Sitting) {
  <q>{advice(study.hint(reign.notes_on(sitting.painter), sitting, reign.game.realm))}</q>
}

fn advice(hint: Hint) -> Text {
  match hint {
    :fashion(true) =>
      "There's a fashion plate pinned to that easel. Rub out, and tick the first box."
    :fashion(false) => "That painter doesn't give a fig for fashion."
    :underbite(true) => "That one has never painted an underbite, and never will."
    :underbite(false) => "That one will paint an underbite readily enough."
    :feature(feature, has_too_much) => {
      way = words.comparative(feature, not has_too_much)
      "I'd make the {words.label(feature).lower_ascii()} {way}, if I were you."
    }
    :boxes_are_right => "Both boxes are right, as they are."
  }
}
