// A reign's state, and the moves that the keeper can make in it. Each part has one subject's moves,
// and then what's proved of that subject, whichever move is played.
import random
import ./birth_names
import ./breeding { Dog, Nursery, can_marry }
import ./contest { Contest }
import ./given_names { GivenNames, fits_in_a_move, name_from }
import ./houses { Court, Painter }
import ./judging
import ./kinship
import ./looks { points }
import ./matchmaking { are_chosen_by_portrait, marry_the_rest }
import ./realm { Realm, Sitting, Year, first_year, jubilee_year }
import ./rivals { Reply, Rival, are_all_courts, are_replies_to, replies_to }
import ./show { Deductions, Exhibit, exhibits_of }
import ./stud_book { Match, Party, StudBook }
import ./tally { memories_tally, tally_is_kept }

part game/year, game/naming, game/candidates, game/jubilee, game/progress, game/queries

pub const second_opinions_in_reign = 3

// Each year goes through the first five in order, and the Jubilee's through the rest.
pub type Stage =
  | commission
  | unveiling(Sitting)
  | offers(ours: Sitting, replies: List<Reply>)
  | arrival(court: Court, entry: Match)
  | litter(court: Court, entry: Match)
  | entering
  | entry_unveiling(ours: Exhibit, painter: Painter)
  | wagers(Contest)
  | jubilee(Contest)

pub type Move =
  | commission(Painter)
  | send_portrait
  | ask_second_opinion(court: Court, painter: Painter)
  | accept(Court)
  | see_litter
  | keep(puppy: Int)
  // Keeping and naming are one move, so that neither can be saved without the other.
  | keep_as(puppy: Int, name: Text)
  // Commissions a portrait of the dog at this place in the line, where the founder's is 0.
  | enter(place: Int, painter: Painter)
  | take_wager(Court)
  | drop_wager(Court)
  | go_to_judging

// Whether the move takes the reign on to its next stage.
pub fn Move.is_step(self) -> Bool {
  self is not :ask_second_opinion(_, _) | :take_wager(_) | :drop_wager(_)
}

pub data NotAllowed {}

pub type Game {
  pub readonly realm: Realm,
  pub readonly heir: Dog,
  pub readonly rivals: List<Rival>,
  pub readonly book: StudBook,
  pub readonly names: GivenNames = GivenNames(),
  pub readonly year: Int = first_year,
  pub readonly stage: Stage = :commission,
  // The portraits whose sitters the keeper has seen in the flesh, oldest first.
  pub readonly studies: List<Sitting> = [],
  pub readonly second_opinions_left: Int = second_opinions_in_reign,
  // Who has been sent to each court for a second opinion of its latest candidate.
  second_painters: Map<Court, Painter> = Map(),
  // How many times a wager has been taken or dropped, so that every move leaves its mark.
  changes_of_mind: Int = 0,
  nursery: Nursery,
}
  claim 0 <= @second_opinions_left <= second_opinions_in_reign
  claim first_year <= @year <= jubilee_year
  claim (@stage is :entering | :entry_unveiling(_, _) | :wagers(_) | :jubilee(_))
    == (@year == jubilee_year)
  // The portrait that goes to the courts is this year's, and of the heir.
  claim if @stage is :unveiling(sitting) { sitting.sitter == @heir and sitting.year == @year }
  claim if @stage is :offers(ours, _) { ours.sitter == @heir and ours.year == @year }
  claim are_all_courts(@rivals)
  claim if @stage is :offers(ours, replies) { are_replies_to(replies, ours, @rivals, @realm) }
  // Every court has replied, and at least two with a suitor whom the heir can marry.
  claim if @stage is :offers(_, replies) {
    replies.size == 5
      and replies.count(reply => reply.suitor is not none) >= 2
      and every i, reply in replies {
        Int(reply.court) == i and if reply.suitor is some(suitor) { can_marry(@heir, suitor) }
      }
  }
  // The book has three matches for each year, and the litter on show is ours of this year.
  claim @book.matches.size
    == 3 * (@year - first_year + Int(@stage is :arrival(_, _) | :litter(_, _)))
  claim if @stage is :arrival(court, entry) | :litter(court, entry) {
    (ours, theirs) = entry.sides(:ours)
    entry == @book.matches[3 * (@year - first_year)]
      and (ours.house, ours.dog, theirs.house) == (:ours, @heir, :rival(court))
  }
  // The keeper can set a portrait beside its sitter only if that dog has been in our kennel.
  claim every sitting in @studies {
    sitting.sitter == @heir or any entry in @book.matches {
      entry.involves(:ours)
        and (entry.sire.dog == sitting.sitter or entry.dam.dog == sitting.sitter)
    }
  }
  // A suitor who has arrived can be set beside the portrait that was sent ahead.
  claim if @stage is :arrival(_, entry) { @studies.has(entry.sitting_of(entry.sides(:ours).1)) }
  // The wagers on show, and those that were settled, are just what the courts proposed.
  claim if @stage is :wagers(contest) | :jubilee(contest) {
    contest.is_proposed_by(@rivals, @book, @realm)
  }
  // A court has met no sitter but its own first dog, and the guests in its pedigree.
  claim memories_tally(@rivals, @book.matches)

pub fn Game.new(seed: Int) -> Game {
  claim result.moves_made() == 0
  claim every dog: Dog { result.names.name_of(dog) == dog.birth_name }

  var rng = random.new(seed)
  realm = Realm(edit rng)
  var nursery = Nursery(rng)
  heir = nursery.foundling(:female, :blenheim, realm.our_stock, 1)
  rivals = Court.all.map(court => Rival(court, realm, edit nursery))
  Game { realm, heir, rivals, book: StudBook(), nursery }
}

// Just these moves are open to the keeper.
spec fn Game.allows(self, move: Move) -> Bool {
  match (@stage, move) {
    (:commission, :commission(_))
      | (:unveiling(_) | :entry_unveiling(_, _), :send_portrait)
      | (:arrival(_, _), :see_litter)
      | (:wagers(_), :go_to_judging) => true
    (:offers(_, replies), :ask_second_opinion(court, painter)) => {
      replies[Int(court)].suitor is not none
        and not @second_painters.has(court)
        and painter != court.painter
        and @second_opinions_left > 0
    }
    (:offers(_, replies), :accept(court)) => replies[Int(court)].suitor is not none
    (:litter(_, _), :keep(puppy)) => 0 <= puppy < 4
    (:litter(_, _), :keep_as(puppy, name)) => 0 <= puppy < 4 and fits_in_a_move(name)
    (:entering, :enter(place, _)) => 0 <= place < @line().size
    (:wagers(_), :ask_second_opinion(court, painter)) => {
      not @second_painters.has(court) and painter != court.painter and @second_opinions_left > 0
    }
    (:wagers(contest), :take_wager(court)) => not contest.wagers[Int(court)].is_taken
    (:wagers(contest), :drop_wager(court)) => contest.wagers[Int(court)].is_taken
    else => false
  }
}

pub fn Game.play(edit self, move: Move) {
  // Of these, the last four could only overflow a count. That four courts can always pair off
  // rests on no two dogs sharing a birth name, which is only tested.
  claim never panics except [
    matchmaking.best_pairing,
    breeding.Nursery.next_name,
    birth_names.nth_name,
    judging.Experience.after_meeting,
    Game.count_change_of_mind,
  ]
  claim terminates
  claim succeeds == (old self).allows(move)
  claim if fails { identical(self, old self) }
  claim if succeeds { @moves_made() == (old self).moves_made() + 1 }

  // No painter changes habits, and nothing in the stud book is ever rewritten.
  claim @realm == old @realm
  claim @book.matches.starts_with(old @book.matches)

  match move {
    :commission(painter) => @commission(painter)
    :send_portrait if @year == jubilee_year => @send_entrys_portrait()
    :send_portrait => @send_heirs_portrait()
    :ask_second_opinion(court, painter) => @ask_second_opinion(court, painter)
    :accept(court) => @accept(court)
    :see_litter => @see_litter()
    :keep(puppy) => @keep(puppy)
    :keep_as(puppy, name) => @keep_as(puppy, name)
    :enter(place, painter) => @enter(place, painter)
    :take_wager(court) => @answer_wager(court, true)
    :drop_wager(court) => @answer_wager(court, false)
    :go_to_judging => @go_to_judging()
  }
}

// The game that `play` leaves. It's for the parts' claims, which can't call `play` themselves.
fn Game.after(self, move: Move) -> Game? {
  claim (result is not none) == @allows(move)

  var next = copy self
  next.play(move) catch _ { return none }
  next
}
