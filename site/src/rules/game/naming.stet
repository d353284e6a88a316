// Keeping a puppy under a name of the keeper's. given_names.stet has the rule for names.
part of game

fn Game.keep_as(edit self, puppy: Int, name: Text) {
  if not fits_in_a_move(name) { fail NotAllowed {} }
  @keep(puppy)
  @names.give(@heir, name)
}

// A puppy goes by what can be seen of the name that's given, and no move changes what any other dog
// goes by.
pub proof fn only_a_kept_puppy_is_named(before: Game, move: Move) {
  claim if before.after(move) is some(game) {
    every dog: Dog {
      game.names.name_of(dog)
        == if move is :keep_as(_, name) and dog.birth_name == game.heir.birth_name {
          name_from(name, dog) else dog.birth_name
        } else {
          before.names.name_of(dog)
        }
    }
  }
}

// Keeping a puppy under a name changes nothing but names, whichever other dog may have that one.
pub proof fn a_name_is_only_a_name(before: Game, puppy: Int, name: Text) {
  claim if before.after(:keep_as(puppy, name)) is some(named) {
    before.after(:keep(puppy)) is some(plain)
      and identical(named, Game { ..plain, names: named.names })
  }
}
