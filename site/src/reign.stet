// The reign that's being played, which is kept in the browser.
import json { Json }
import storage
import widgets/dialog
import ./rules/breeding { Dog }
import ./rules/chronicle { Chronicle, ReignNumber, current_edition, last_reign, replay }
import ./rules/game { Game, Move }
import ./rules/habits { Habits }
import ./rules/houses { Painter }
import ./rules/judging { Portrait }
import ./rules/realm { Sitting }

data Saved is Json { reign: Chronicle? = none }

// Another edition may have moves or marks that this one can't read, but it still has these.
data Heading is Json { number: ReignNumber, edition: Int }
data SavedHeading is Json { reign: Heading }

fn read_save(text: Str) -> Saved? {
  if json.try_decode<Saved>(text) is some(whole) { return whole }
  heading = (try json.try_decode<SavedHeading>(text)).reign
  if heading.edition == current_edition { return none }
  Saved { reign: Chronicle { number: heading.number, edition: heading.edition } }
}

live saved = storage.slot("portrait-of-a-suitor", Saved {}, from_text: read_save)
live chronicle = @saved.value.reign else Chronicle(1)

// The game follows these three alone, so that marking a picture doesn't replay it.
live edition = @chronicle.edition
pub live number = @chronicle.number
live moves = @chronicle.moves
pub live replayed = replay(@edition, @number, @moves)

pub live has_begun = @saved.value.reign is not none and @replayed is :played(_)
pub live is_unreadable = @saved.is_unreadable

// A save that doesn't fit the rules, which is kept until a reign begins.
pub live unplayable = if @replayed is :played(_) { none } else { @saved.value.reign }

// It's shown only while `has_begun`.
pub live game = if @replayed is :played(played) { played } else { Game(@number) }

// What the page calls a dog.
pub fn name_of(dog: Dog) -> Text { @game.names.name_of(dog) }

pub fn notes_on(painter: Painter) -> Habits { @chronicle.notes_on(painter) }

// A portrait as it was painted, or as the keeper's notes correct it.
pub fn picture(sitting: Sitting, is_corrected: Bool) -> Portrait {
  portrait = @game.realm.portrait(sitting)
  if not is_corrected { return portrait }
  fashion = @game.realm.fashion(sitting.year).looks
  Portrait { ..portrait, looks: notes_on(sitting.painter).correct(portrait.looks, fashion) }
}

// `seen` is what the keeper had in view when deciding. If another tab has saved since, which a
// frozen tab doesn't hear of, the decision is dropped, and this tab only catches up. Returns
// false if so.
fn save(seen: Chronicle?, next: Chronicle?) -> ignorable Bool {
  @saved.change(it => {
    if it.reign != seen { return false }
    it.reign = next
    true
  })
}

pub fn begin(chosen: ReignNumber?) {
  reign_number = chosen else (1 + Random.below(last_reign))
  save(@unplayable, Chronicle(reign_number))
}

pub action offer_to_end(question: Text, accept: Text) {
  skip if running

  seen = copy @chronicle
  detail = "Reign {@number} will be forgotten, with its dogs and your notes."
  if await dialog.confirm(question, detail, accept: accept, is_destructive: true) {
    save(seen, none)
  }
}

pub fn play(move: Move) { play_on(copy @chronicle, move) }

fn play_on(take seen: Chronicle, move: Move) {
  var next = copy seen
  next.add(move)
  save(seen, next)
  if move.is_step() { Window.scroll_to("top") }
}

// A question that's marked destructive starts with the focus on its no, so a second Enter declines.
pub action offer_to_skip_wagers() {
  skip if running

  seen = copy @chronicle
  detail = "You have taken none of the wagers, and can't come back for them."
  if await dialog.confirm(
    "Go in with no wagers?",
    detail,
    accept: "Yes, go in",
    is_destructive: true,
  ) {
    play_on(seen, :go_to_judging)
  }
}

// Returns false if another tab has saved first.
pub fn write_notes(painter: Painter, notes: Habits) -> ignorable Bool {
  var next = copy @chronicle
  next.notes[painter] = notes
  save(@chronicle, next)
}
