// The reign that's being played, which is kept in the browser.
import json { Json }
import storage
import widgets/dialog
import ./rules/chronicle { Chronicle, ReignNumber, last_reign, replay }
import ./rules/game { Move }
import ./rules/habits { Habits }
import ./rules/houses { Painter }
import ./rules/judging { Portrait }
import ./rules/realm { Sitting }

data Saved is Json { reign: Chronicle? = none }

live saved = storage.slot("portrait-of-a-suitor", Saved {})
live chronicle = @saved.value.reign else Chronicle { number: 1 }

pub live has_begun = @saved.value.reign is not none
pub live is_unreadable = @saved.is_unreadable

// The game follows these two alone, so that marking a picture doesn't replay it.
pub live number = @chronicle.number
live moves = @chronicle.moves
pub live game = replay(@number, @moves)

pub fn notes_on(painter: Painter) -> Habits { @chronicle.notes_on(painter) }

// A portrait as it was painted, or as the keeper's notes correct it.
pub fn picture(sitting: Sitting, is_corrected: Bool) -> Portrait {
  portrait = @game.realm.portrait(sitting)
  if not is_corrected { return portrait }
  fashion = @game.realm.fashion(sitting.year).looks
  Portrait { ..portrait, looks: notes_on(sitting.painter).correct(portrait.looks, fashion) }
}

pub fn begin(chosen: ReignNumber?) {
  reign_number = chosen else (1 + Random.below(last_reign))
  @saved.set(Saved { reign: Chronicle { number: reign_number } })
}

pub action offer_to_end(question: Text, accept: Text) {
  skip if running

  ending = @number
  detail = "Reign {ending} will be forgotten, with its dogs and your notes."
  is_sure = await dialog.confirm(question, detail, accept: accept, is_destructive: true)

  // Another tab may have begun a new reign while the question was up.
  if is_sure and @number == ending { @saved.set(Saved {}) }
}

pub fn play(move: Move) {
  @saved.change(it => if edit it.reign is some(reign) { reign.add(move) })
  if move is not :ask_second_opinion(_, _) { Window.scroll_to("top") }
}

pub fn write_notes(painter: Painter, notes: Habits) {
  @saved.change(it => if edit it.reign is some(reign) { reign.notes[painter] = notes })
}
