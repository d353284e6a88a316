// A reign, and the moves that the keeper can make in it.
import random
import ./birth_names
import ./breeding { Dog, Nursery, can_marry }
import ./contest { Contest }
import ./given_names { GivenNames, fits_in_a_move, name_from }
import ./houses { Court, Painter }
import ./judging
import ./kinship
import ./looks { points }
import ./matchmaking { are_chosen_by_portrait, marry_the_rest }
import ./realm { Realm, Sitting, first_year, jubilee_year }
import ./rivals { Reply, Rival, are_all_courts, are_replies_to, replies_to }
import ./show { Exhibit, exhibits_of }
import ./stud_book { Match, Party, StudBook }
import ./tally { memories_tally, tally_is_kept }

pub const second_opinions_in_reign = 3

// Each year goes through the first five in order, and the Jubilee's through the rest.
pub type Stage =
  | commission
  | unveiling(Sitting)
  | offers(ours: Sitting, replies: List<Reply>)
  | arrival(court: Court, entry: Match)
  | litter(court: Court, entry: Match)
  | entering
  | entry_unveiling(ours: Exhibit, painter: Painter)
  | wagers(Contest)
  | jubilee(Contest)

pub type Move =
  | commission(Painter)
  | send_portrait
  | ask_second_opinion(court: Court, painter: Painter)
  | accept(Court)
  | see_litter
  | keep(puppy: Int)
  // Keeping and naming are one move, so that neither can be saved without the other.
  | keep_as(puppy: Int, name: Text)
  // Commissions a portrait of the dog at this place in the line, where the founder's is 0.
  | enter(place: Int, painter: Painter)
  | take_wager(Court)
  | drop_wager(Court)
  | go_to_judging

// Whether the move takes the reign on to its next stage.
pub fn Move.is_step(self) -> Bool {
  self is not :ask_second_opinion(_, _) | :take_wager(_) | :drop_wager(_)
}

pub data NotAllowed {}

pub type Game {
  pub readonly realm: Realm,
  pub readonly heir: Dog,
  pub readonly rivals: List<Rival>,
  pub readonly book: StudBook,
  pub readonly names: GivenNames = GivenNames(),
  pub readonly year: Int = first_year,
  pub readonly stage: Stage = :commission,
  // The portraits whose sitters the keeper has seen in the flesh, oldest first.
  pub readonly studies: List<Sitting> = [],
  pub readonly second_opinions_left: Int = second_opinions_in_reign,
  // How many times a wager has been taken or dropped, so that every move leaves its mark.
  changes_of_mind: Int = 0,
  nursery: Nursery,
}
  claim 0 <= @second_opinions_left <= second_opinions_in_reign
  claim first_year <= @year <= jubilee_year
  claim (@stage is :entering | :entry_unveiling(_, _) | :wagers(_) | :jubilee(_))
    == (@year == jubilee_year)
  // The portrait that goes to the courts is this year's, and of the heir.
  claim if @stage is :unveiling(sitting) { sitting.sitter == @heir and sitting.year == @year }
  claim if @stage is :offers(ours, _) { ours.sitter == @heir and ours.year == @year }
  claim are_all_courts(@rivals)
  claim if @stage is :offers(ours, replies) { are_replies_to(replies, ours, @rivals, @realm) }
  // Every court has replied, and at least two with a suitor whom the heir can marry.
  claim if @stage is :offers(_, replies) {
    replies.size == 5
      and replies.count(reply => reply.suitor is not none) >= 2
      and every i, reply in replies {
        Int(reply.court) == i and if reply.suitor is some(suitor) { can_marry(@heir, suitor) }
      }
  }
  // The book has three matches for each year, and the litter on show is ours of this year.
  claim @book.matches.size
    == 3 * (@year - first_year + Int(@stage is :arrival(_, _) | :litter(_, _)))
  claim if @stage is :arrival(court, entry) | :litter(court, entry) {
    (ours, theirs) = entry.sides(:ours)
    entry == @book.matches[3 * (@year - first_year)]
      and (ours.house, ours.dog, theirs.house) == (:ours, @heir, :rival(court))
  }
  // The keeper can set a portrait beside its sitter only if that dog has been in our kennel.
  claim every sitting in @studies {
    sitting.sitter == @heir or any entry in @book.matches {
      entry.involves(:ours)
        and (entry.sire.dog == sitting.sitter or entry.dam.dog == sitting.sitter)
    }
  }
  // A suitor who has arrived can be set beside the portrait that was sent ahead.
  claim if @stage is :arrival(_, entry) { @studies.has(entry.sitting_of(entry.sides(:ours).1)) }
  // The wagers on show, and those that were settled, are just what the courts proposed.
  claim if @stage is :wagers(contest) | :jubilee(contest) {
    contest.is_proposed_by(@rivals, @book, @realm)
  }
  // A court has met no sitter but its own first dog, and the guests in its pedigree.
  claim memories_tally(@rivals, @book.matches)

pub fn Game.new(seed: Int) -> Game {
  claim result.moves_made() == 0
  claim every dog: Dog { result.names.name_of(dog) == dog.birth_name }

  var rng = random.new(seed)
  realm = Realm(edit rng)
  var nursery = Nursery(rng)
  heir = nursery.foundling(:female, :blenheim, realm.our_stock, 1)
  rivals = Court.all.map(court => Rival(court, realm, edit nursery))
  Game { realm, heir, rivals, book: StudBook(), nursery }
}

// Just these moves are open to the keeper.
spec fn Game.allows(self, move: Move) -> Bool {
  match (@stage, move) {
    (:commission, :commission(_))
      | (:unveiling(_) | :entry_unveiling(_, _), :send_portrait)
      | (:arrival(_, _), :see_litter)
      | (:wagers(_), :go_to_judging) => true
    (:offers(_, replies), :ask_second_opinion(court, painter)) => {
      reply = replies[Int(court)]
      reply.suitor is not none
        and reply.second_painter is none
        and painter != court.painter
        and @second_opinions_left > 0
    }
    (:offers(_, replies), :accept(court)) => replies[Int(court)].suitor is not none
    (:litter(_, _), :keep(puppy)) => 0 <= puppy < 4
    (:litter(_, _), :keep_as(puppy, name)) => 0 <= puppy < 4 and fits_in_a_move(name)
    (:entering, :enter(place, _)) => 0 <= place < @line().size
    (:wagers(contest), :ask_second_opinion(court, painter)) => {
      contest.wagers[Int(court)].second_painter is none
        and painter != court.painter
        and @second_opinions_left > 0
    }
    (:wagers(contest), :take_wager(court)) => not contest.wagers[Int(court)].is_taken
    (:wagers(contest), :drop_wager(court)) => contest.wagers[Int(court)].is_taken
    else => false
  }
}

// How many of a reign's 38 steps have been taken. A second opinion isn't one, and nor is a wager.
spec fn Game.steps_taken(self) -> Int {
  5 * (@year - first_year) + match @stage {
    :commission | :entering => 0
    :unveiling(_) | :entry_unveiling(_, _) => 1
    :offers(_, _) | :wagers(_) => 2
    :arrival(_, _) | :jubilee(_) => 3
    :litter(_, _) => 4
  }
}

// Every move that was allowed has left its mark, as a step, a journey that was paid for, or a
// change of mind.
pub spec fn Game.moves_made(self) -> Int {
  @steps_taken() + second_opinions_in_reign - @second_opinions_left + @changes_of_mind
}

// Until the jubilee, there's always a move that takes the reign a step on.
pub proof fn never_stuck(game: Game) {
  claim game.stage is :jubilee(_) or any move: Move { game.allows(move) and move.is_step() }

  match game.stage {
    :commission => { prove game.allows(:commission(:le_bark)) }
    :unveiling(_) | :entry_unveiling(_, _) => { prove game.allows(:send_portrait) }
    :offers(_, replies) => {
      offer = replies.first_where(reply => reply.suitor is not none) else never
      prove game.allows(:accept(offer.court))
    }
    :arrival(_, _) => { prove game.allows(:see_litter) }
    :litter(_, _) => { prove game.allows(:keep(0)) }
    :entering => { prove game.allows(:enter(0, :le_bark)) }
    :wagers(_) => { prove game.allows(:go_to_judging) }
    :jubilee(_) => {}
  }
}

// Keeping a puppy under a name changes nothing but names, whichever other dog may have that one.
pub proof fn a_name_is_only_a_name(game: Game, puppy: Int, name: Text) {
  claim if game.after(:keep_as(puppy, name)) is some(named) {
    game.after(:keep(puppy)) is some(plain)
      and identical(named, Game { ..plain, names: named.names })
  }
}

// It's for claims, which can't call `play` itself.
fn Game.after(self, move: Move) -> Game? {
  var next = copy self
  next.play(move) catch _ { return none }
  next
}

pub fn Game.play(edit self, move: Move) {
  // Of these, the last four could only overflow a count. That four courts can always pair off
  // rests on no two dogs sharing a birth name, which is only tested.
  claim never panics except [
    matchmaking.best_pairing,
    breeding.Nursery.next_name,
    birth_names.nth_name,
    judging.Experience.after_meeting,
    Game.count_change_of_mind,
  ]
  claim terminates
  claim succeeds == (old self).allows(move)
  claim if fails { identical(self, old self) }
  claim if succeeds {
    @steps_taken() == (old self).steps_taken() + Int(move.is_step())
  }

  claim if succeeds { @moves_made() == (old self).moves_made() + 1 }

  // No painter changes habits, and nothing in the stud book is ever rewritten.
  claim @realm == old @realm
  claim @book.matches.starts_with(old @book.matches)

  // Nothing that's done with portraits uses up any luck, so it can't change the litter.
  claim if move is :commission(_) | :send_portrait | :ask_second_opinion(_, _) {
    identical(@nursery, old @nursery) and @heir == old @heir and identical(@rivals, old @rivals)
  }

  claim if succeeds and @stage is :arrival(_, entry) {
    entry.puppies == (old @nursery).next_litter(entry.sire.dog, entry.dam.dog)
  }

  // The heir changes only to the puppy that's kept.
  claim @heir
    == if succeeds
        and move is :keep(puppy) | :keep_as(puppy, _)
        and old @stage is :litter(_, entry) {
          entry.puppies[puppy]
        } else {
          old @heir
        }

  // A puppy goes by what can be seen of the name that's given, and no move changes what any other
  // dog goes by.
  claim every dog: Dog {
    @names.name_of(dog)
      == if succeeds and move is :keep_as(_, name) and dog.birth_name == @heir.birth_name {
        name_from(name, dog) else dog.birth_name
      } else {
        (old @names).name_of(dog)
      }
  }

  // A rival's heirs change only to real puppies of its own, as the stud book has them.
  claim every i, rival in @rivals {
    rival.heirs == (old @rivals)[i].heirs or any entry in @book.matches {
      entry.involves(:rival(rival.court)) and every heir in rival.heirs { entry.puppies.has(heir) }
    }
  }

  // Matches are made, and courts learn, only when a suitor is accepted.
  claim if succeeds and move is :accept(court) {
    @has_made_matches(old self, court)
  } else {
    @book.matches == old @book.matches
      and every i, rival in @rivals { identical(rival.memory, (old @rivals)[i].memory) }
  }

  // Commissioning fixes the entry, and the portrait that's sent is the one that was commissioned.
  claim if succeeds and move is :enter(place, painter) {
    @stage == :entry_unveiling((old self).entrants()[place], painter)
  }

  claim if succeeds and old @stage is :entry_unveiling(ours, painter) {
    @stage is :wagers(contest)
      and (contest.ours, contest.painter) == (ours, painter)
      and every wager in contest.wagers { not wager.is_taken }
  }

  // What's settled is what was on show, and after the judging nothing changes at all.
  claim if succeeds and old @stage is :wagers(before) {
    @stage is :wagers(after) | :jubilee(after) and follows_from(after, before, move)
  }

  claim if old @stage is :jubilee(_) { fails }

  match move {
    :commission(painter) => @commission(painter)
    :send_portrait => @send_portrait()
    :ask_second_opinion(court, painter) => @ask_second_opinion(court, painter)
    :accept(court) => @accept(court)
    :see_litter => @see_litter()
    :keep(puppy) => @keep(puppy)
    :keep_as(puppy, name) => @keep_as(puppy, name)
    :enter(place, painter) => @enter(place, painter)
    :take_wager(court) => @answer_wager(court, true)
    :drop_wager(court) => @answer_wager(court, false)
    :go_to_judging => @go_to_judging()
  }
}

// Since `before`, the keeper has accepted this court's suitor. The book has gained our match, with
// the very sittings whose portraits were exchanged, and then the two among the other courts. Each
// court has learned from the dog that it met.
spec fn Game.has_made_matches(self, before: Game, court: Court) -> Bool {
  :offers(sent, replies) = before.stage else return false
  suitor = replies[Int(court)].suitor else return false
  count = before.book.matches.size
  if @book.matches.size != count + 3 { return false }
  made = @book.matches[count..]
  (ours, theirs) = made[0].sides(:ours)

  (ours.house, theirs.house) == (:ours, :rival(court))
    and made[0].sitting_of(ours) == sent
    and made[0].sitting_of(theirs)
      == Sitting { sitter: suitor, painter: court.painter, year: before.year }
    and @stage == :arrival(court, made[0])
    and are_chosen_by_portrait(made[1..], before.rivals, court, before.year, @realm)
    and every entry in made {
      every i, rival in @rivals {
        if entry.involves(:rival(rival.court)) {
          rival.has_learned_from(entry, before.rivals[i], @realm)
        }
      }
    }
}

// The entry, the champions and the stakes are as they were, and so is the keeper's answer to each
// wager but the one that this move takes or drops.
spec fn follows_from(after: Contest, before: Contest, move: Move) -> Bool {
  (after.ours, after.painter, after.wagers.size)
      == (before.ours, before.painter, before.wagers.size)
    and every i, wager in after.wagers {
      earlier = before.wagers[i]
      (wager.court, wager.terms) == (earlier.court, earlier.terms)
        and wager.is_taken
          == (move == :take_wager(wager.court)
            or (earlier.is_taken and move != :drop_wager(wager.court)))
    }
}

fn Game.commission(edit self, painter: Painter) {
  if @stage is not :commission { fail NotAllowed {} }
  sitting = Sitting { sitter: @heir, painter, year: @year }
  @studies.push(sitting)
  @stage = :unveiling(sitting)
}

fn Game.send_portrait(edit self) {
  @stage = match @stage {
    :unveiling(sitting) => :offers(sitting, replies_to(sitting, @rivals, @realm))
    :entry_unveiling(ours, painter) => :wagers(Contest(ours, painter, @rivals, @book, @realm))
    else => fail NotAllowed {}
  }
}

fn Game.ask_second_opinion(edit self, court: Court, painter: Painter) {
  if painter == court.painter or @second_opinions_left == 0 { fail NotAllowed {} }
  match @stage {
    :offers(ours, replies) => {
      reply = replies[Int(court)]
      if reply.suitor is none or reply.second_painter is not none { fail NotAllowed {} }
      var changed = replies
      changed[Int(court)].second_painter = painter
      @stage = :offers(ours, changed)
    }
    :wagers(contest) => {
      if contest.wagers[Int(court)].second_painter is not none { fail NotAllowed {} }
      var changed = contest
      changed.wagers[Int(court)].second_painter = painter
      @stage = :wagers(changed)
    }
    else => fail NotAllowed {}
  }

  @second_opinions_left -= 1
}

fn Game.accept(edit self, court: Court) {
  claim if succeeds { @has_made_matches(old self, court) }

  :offers(ours, replies) = copy @stage else fail NotAllowed {}
  reply = replies[Int(court)]
  suitor = reply.suitor else fail NotAllowed {}

  our_side = Party { house: :ours, dog: ours.sitter, painter: ours.painter }
  their_side = Party { house: :rival(court), dog: suitor, painter: court.painter }
  entry = Match(@year, our_side, their_side, edit @nursery)
  others = marry_the_rest(edit @rivals, court, @year, @realm, edit @nursery)
  @book.record(entry)
  @book.record(others[0])
  @book.record(others[1])

  // Each side now learns what the other's portrait was worth.
  @studies.append(reply.sittings(@year))
  @rivals[Int(court)].meet(ours, @realm)
  prove identical(@book.matches[old @book.matches.size..], [entry, others[0], others[1]])
  prove identical(@book.matches[old @book.matches.size..][1..], others)
  prove @rivals[Int(court)].has_learned_from(entry, old @rivals[Int(court)], @realm)
  proof tally_is_kept(old @rivals, @rivals, old @book.matches, entry, others[0], others[1], @realm)
  prove not others[0].involves(:rival(court)) and not others[1].involves(:rival(court))
  @stage = :arrival(court, entry)
}

fn Game.see_litter(edit self) {
  :arrival(court, entry) = @stage else fail NotAllowed {}
  @stage = :litter(court, entry)
}

// The keeper has the pick of the litter, and the other court gets the rest.
fn Game.keep(edit self, puppy: Int) {
  claim if succeeds and old @stage is :litter(court, entry) {
    @rivals[Int(court)].heirs == entry.puppies[..puppy] + entry.puppies[puppy + 1..]
  }

  :litter(court, entry) = copy @stage else fail NotAllowed {}
  if not (0 <= puppy < entry.puppies.size) { fail NotAllowed {} }

  var rest = entry.puppies
  @heir = rest.remove(puppy)
  @rivals[Int(court)].heirs = rest
  @year += 1
  for edit rival in @rivals { rival.send_for_cousins(@year, @realm, edit @nursery) }
  @stage = if @year == jubilee_year { :entering } else { :commission }
}

fn Game.keep_as(edit self, puppy: Int, name: Text) {
  if not fits_in_a_move(name) { fail NotAllowed {} }
  @keep(puppy)
  @names.give(@heir, name)
}

fn Game.enter(edit self, place: Int, painter: Painter) {
  if @stage is not :entering { fail NotAllowed {} }
  ours = @entrants().get(place) else fail NotAllowed {}
  @studies.push(ours.sitting_for(painter))
  @stage = :entry_unveiling(ours, painter)
}

fn Game.answer_wager(edit self, court: Court, is_taken: Bool) {
  :wagers(contest) = @stage else fail NotAllowed {}
  if contest.wagers[Int(court)].is_taken == is_taken { fail NotAllowed {} }

  var changed = contest
  changed.wagers[Int(court)].is_taken = is_taken
  @stage = :wagers(changed)
  @count_change_of_mind()
}

fn Game.count_change_of_mind(edit self) { @changes_of_mind += 1 }

fn Game.go_to_judging(edit self) {
  :wagers(contest) = @stage else fail NotAllowed {}
  @stage = :jubilee(contest)
}

// The dogs that the keeper may enter for the Jubilee.
pub fn Game.entrants(self) -> List<Exhibit> { exhibits_of(@line(), @book) }

// The dog that the keeper has entered, once its portrait is commissioned.
pub fn Game.entrant(self) -> Exhibit? {
  match @stage {
    :entry_unveiling(ours, _) => ours
    :wagers(contest) | :jubilee(contest) => contest.ours
    else => none
  }
}

pub fn Game.points_for(self, looks: looks.Looks) -> Int { points(looks, @realm.standard) }

pub fn Game.studies_of(self, painter: Painter) -> List<Sitting> {
  @studies.filter(sitting => sitting.painter == painter)
}

// A dog's own portraits, and then the others by the same painters, newest first.
pub fn Game.studies_bearing_on(self, dog: Dog) -> List<Sitting> {
  own = @studies.filter(sitting => sitting.sitter == dog)
  others = @studies.filter(sitting => {
    sitting.sitter != dog and own.any(other => other.painter == sitting.painter)
  })

  own + others.reversed()
}

// The heirs so far, from the founder to the present one.
pub fn Game.line(self) -> List<Dog> {
  var dogs = @book.pedigree(:ours).map(entry => entry.sides(:ours).0.dog)
  if dogs.last() != @heir { dogs.push(@heir) }
  dogs
}

// Whether the keeper has seen this dog in the flesh. All others are known only from portraits.
pub fn Game.has_met(self, dog: Dog) -> Bool {
  dog == @heir or @book.pedigree(:ours).any(entry => {
    entry.sire.dog == dog or entry.dam.dog == dog or entry.puppies.has(dog)
  })
}

// The dogs through whom this one is kin to the heir, if any.
pub fn Game.shared_with_heir(self, dog: Dog) -> List<Dog> { kinship.shared_by(@heir, dog, @book) }

// The courts that have met a sitter of this painter's.
pub fn Game.courts_that_know(self, painter: Painter) -> List<Court> {
  @rivals.filter(rival => rival.memory.of(painter).sitters > 0).map(rival => rival.court)
}
