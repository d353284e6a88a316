import ./keepers { Keeper }

fn heed(notes: Habits, advice: Hint) -> Habits {
  match advice {
    :fashion(is_followed) => Habits { ..notes, follows_fashion: is_followed }
    :underbite(is_hidden) => Habits { ..notes, hides_underbite: is_hidden }
    :feature(feature, has_too_much) => {
      notes.with_shift(feature, notes.shifts.at(feature) + if has_too_much { 1 } else { -1 })
    }
    :boxes_are_right => notes
  }
}

test "from any notes, heeding the hints explains any portrait, with both boxes right" (
  seed: u16,
  first_notes: Habits,
) {
  game = Keeper.trusting.play_reign(seed)
  for sitting in game.studies {
    var notes = first_notes, steps = 0
    loop {
      advice = hint(notes, sitting, game.realm)
      if advice == :boxes_are_right { break }
      notes = heed(notes, advice)
      steps += 1
      expect steps <= 2 + 6 * 12
    }

    predicted = notes.paint(sitting.sitter.looks, game.realm.fashion(sitting.year).looks)
    expect predicted == game.realm.portrait(sitting).looks
    truth = game.realm.habits(sitting.painter)
    expect notes == Habits { ..truth, shifts: notes.shifts }
  }
}
