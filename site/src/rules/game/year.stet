// A year's moves, from commissioning the heir's portrait to keeping a puppy.
part of game

fn Game.commission(edit self, painter: Painter) {
  if @stage is not :commission { fail NotAllowed {} }
  sitting = Sitting { sitter: @heir, painter, year: @year }
  @studies.push(sitting)
  @stage = :unveiling(sitting)
}

fn Game.send_heirs_portrait(edit self) {
  :unveiling(sitting) = @stage else fail NotAllowed {}
  @stage = :offers(sitting, replies_to(sitting, @rivals, @realm))
  @second_painters = Map()
}

fn Game.accept(edit self, court: Court) {
  claim if succeeds { @has_made_matches(old self, court) }
  claim @rivals_heirs_follow_from(old self)

  :offers(ours, _) = copy @stage else fail NotAllowed {}
  suitor = @candidate(court) else fail NotAllowed {}

  our_side = Party { house: :ours, dog: ours.sitter, painter: ours.painter }
  their_side = Party { house: :rival(court), dog: suitor.dog, painter: court.painter }
  entry = Match(@year, our_side, their_side, edit @nursery)
  others = marry_the_rest(edit @rivals, court, @year, @realm, edit @nursery)
  @book.record(entry)
  @book.record(others[0])
  @book.record(others[1])

  // Each side now learns what the other's portrait was worth.
  @studies.append(suitor.sittings())
  @rivals[Int(court)].meet(ours, @realm)
  prove identical(@book.matches[old @book.matches.size..], [entry, others[0], others[1]])
  prove identical(@book.matches[old @book.matches.size..][1..], others)
  proof tally_is_kept(old @rivals, @rivals, old @book.matches, entry, others[0], others[1], @realm)
  @stage = :arrival(court, entry)
}

fn Game.see_litter(edit self) {
  :arrival(court, entry) = @stage else fail NotAllowed {}
  @stage = :litter(court, entry)
}

// The keeper has the pick of the litter, and the other court gets the rest.
fn Game.keep(edit self, puppy: Int) {
  // The proofs below don't look inside the loop, so they rest on these.
  claim if succeeds and old @stage is :litter(court, entry) {
    @heir == entry.puppies[puppy]
      and @rivals[Int(court)].heirs == entry.puppies[..puppy] + entry.puppies[puppy + 1..]
  }

  claim every i, rival in @rivals { identical(rival.memory, (old @rivals)[i].memory) }
  claim @rivals_heirs_follow_from(old self)

  :litter(court, entry) = copy @stage else fail NotAllowed {}
  if not (0 <= puppy < entry.puppies.size) { fail NotAllowed {} }

  var rest = entry.puppies
  @heir = rest.remove(puppy)
  @rivals[Int(court)].heirs = rest
  @year += 1
  for edit rival in @rivals { rival.send_for_cousins(@year, @realm, edit @nursery) }
  @stage = if @year == jubilee_year { :entering } else { :commission }
}

// Matches are made, and courts learn, only when a suitor is accepted.
pub proof fn only_accepting_makes_matches(before: Game, move: Move) {
  claim if before.after(move) is some(game) {
    if move is :accept(court) {
      game.has_made_matches(before, court)
    } else {
      game.book.matches == before.book.matches
        and every i, rival in game.rivals { identical(rival.memory, before.rivals[i].memory) }
    }
  }
}

// Since `before`, the keeper has accepted this court's suitor. The book has gained our match, with
// the very sittings whose portraits were exchanged, and then the two among the other courts. Each
// court has learned from the dog that it met.
spec fn Game.has_made_matches(self, before: Game, court: Court) -> Bool {
  :offers(sent, replies) = before.stage else return false
  suitor = replies[Int(court)].suitor else return false
  count = before.book.matches.size
  if @book.matches.size != count + 3 { return false }
  made = @book.matches[count..]
  (ours, theirs) = made[0].sides(:ours)

  (ours.house, theirs.house) == (:ours, :rival(court))
    and made[0].sitting_of(ours) == sent
    and made[0].sitting_of(theirs)
      == Sitting { sitter: suitor, painter: court.painter, year: before.year }
    and @stage == :arrival(court, made[0])
    and are_chosen_by_portrait(made[1..], before.rivals, court, before.year, @realm)
    and every entry in made {
      every i, rival in @rivals {
        if entry.involves(:rival(rival.court)) {
          rival.has_learned_from(entry, before.rivals[i], @realm)
        }
      }
    }
}

// A litter comes from its two parents and the reign's luck. Nothing that's done with portraits uses
// up any luck, so it can't change the litter.
pub proof fn portraits_change_no_litter(before: Game, move: Move) {
  claim if before.after(move) is some(game) and game.stage is :arrival(_, entry) {
    entry.puppies == before.nursery.next_litter(entry.sire.dog, entry.dam.dog)
  }

  claim if before.after(move) is some(game)
      and move is :commission(_) | :send_portrait | :ask_second_opinion(_, _) {
    identical(game.nursery, before.nursery)
      and game.heir == before.heir
      and identical(game.rivals, before.rivals)
  }
}

pub proof fn heirs_are_real_puppies(before: Game, move: Move) {
  // Ours changes only to the puppy that's kept.
  claim if before.after(move) is some(game) {
    game.heir
      == if move is :keep(puppy) | :keep_as(puppy, _) and before.stage is :litter(_, entry) {
        entry.puppies[puppy]
      } else {
        before.heir
      }
  }

  claim if before.after(move) is some(game) { game.rivals_heirs_follow_from(before) }
}

// A rival's heirs change only to real puppies of its own, as the stud book has them.
spec fn Game.rivals_heirs_follow_from(self, before: Game) -> Bool {
  every i, rival in @rivals {
    rival.heirs == before.rivals[i].heirs or any entry in @book.matches {
      entry.involves(:rival(rival.court)) and every heir in rival.heirs { entry.puppies.has(heir) }
    }
  }
}
