// The contest at the Jubilee: the wagers that the courts propose, and how they're settled.
import ./houses { Court, House, Painter }
import ./judging { Portrait }
import ./looks { Looks }
import ./realm { Realm, jubilee_year }
import ./rivals { Rival }
import ./show { Deductions, Exhibit, champion_of, is_champion_of }
import ./stud_book { StudBook }

pub const bold_stake = 6
pub const wary_stake = 2

pub type Stake = Int where it == bold_stake or it == wary_stake

// What a court proposes. `expected` is the show points that it expects of the keeper's entry.
pub data Terms { champion: Exhibit, expected: Int, stake: Stake }

pub data Wager { key court: Court, terms: Terms, is_taken: Bool = false }

// The keeper's entry, who painted it, and a wager from each court, in the order of `Court.all`.
pub data Contest { ours: Exhibit, painter: Painter, wagers: List<Wager> }

// A court is given the entry's portrait and its deductions, and never the dog.
fn terms_from(
  rival: Rival,
  portrait: Portrait,
  deductions: Deductions,
  book: StudBook,
  realm: Realm,
) -> Terms {
  champion = champion_of(rival.heirs + rival.cousins, book, realm.standard)
  fashion = realm.fashion(jubilee_year).looks
  guess = rival.memory.of(portrait.painter).see_through(portrait.looks, fashion)
  expected = deductions.show_points(guess, realm.standard)
  stake = if champion.show_points(realm.standard) > expected { bold_stake } else { wary_stake }
  Terms { champion, expected, stake }
}

// These are the wagers that the rivals propose on seeing the entry's portrait.
pub spec fn Contest.is_proposed_by(self, rivals: [Rival], book: StudBook, realm: Realm) -> Bool {
  picture = realm.portrait(@ours.sitting_for(@painter)).looks
  @wagers.size == rivals.size and every i, wager in @wagers {
    (rival, terms) = (rivals[i], wager.terms)
    guess = rival.memory.of(@painter).see_through(picture, realm.fashion(1666).looks)
    wager.court == rival.court
      and is_champion_of(terms.champion, rival.heirs + rival.cousins, book, realm.standard)
      and terms.expected == @ours.deductions.show_points(guess, realm.standard)
      and terms.stake
        == if terms.champion.show_points(realm.standard) > terms.expected { 6 } else { 2 }
  }
}

pub fn Contest.new(
  ours: Exhibit,
  painter: Painter,
  rivals: [Rival],
  book: StudBook,
  realm: Realm,
) -> Contest {
  claim result.ours == ours and result.painter == painter
  claim result.is_proposed_by(rivals, book, realm)
  claim every wager in result.wagers { not wager.is_taken }

  portrait = realm.portrait(ours.sitting_for(painter))
  wagers = rivals.map(rival => {
    Wager { court: rival.court, terms: terms_from(rival, portrait, ours.deductions, book, realm) }
  })

  Contest { ours, painter, wagers }
}

// No court can tell apart two entries that have the same portrait and deductions.
pub proof fn courts_see_only_the_portrait(
  a: Exhibit,
  b: Exhibit,
  painter: Painter,
  rivals: [Rival],
  book: StudBook,
  realm: Realm,
) {
  claim if a.deductions == b.deductions
      and realm.portrait(a.sitting_for(painter)) == realm.portrait(b.sitting_for(painter)) {
    Contest(a, painter, rivals, book, realm).wagers
      == Contest(b, painter, rivals, book, realm).wagers
  }
}

// What the keeper wins on a wager, which is less than 0 for a loss.
pub fn Contest.winnings(self, wager: Wager, standard: Looks) -> Int {
  spec lead = @ours.show_points(standard) - wager.terms.champion.show_points(standard)
  claim if not wager.is_taken or lead == 0 { result == 0 }
  claim if wager.is_taken and lead > 0 { result == wager.terms.stake }
  claim if wager.is_taken and lead < 0 { result == -2 * wager.terms.stake }

  (ours, theirs) = (@ours.show_points(standard), wager.terms.champion.show_points(standard))
  if not wager.is_taken or ours == theirs { return 0 }
  if ours > theirs { wager.terms.stake } else { -2 * wager.terms.stake }
}

pub fn Contest.net_winnings(self, standard: Looks) -> Int {
  @wagers.sum(wager => @winnings(wager, standard))
}

pub fn Contest.honors(self, standard: Looks) -> Int {
  spec points = @ours.show_points(standard)
  claim result == max(0, points + @wagers.sum(wager => @winnings(wager, standard)))

  // The keeper loses nothing but by taking a wager against a better dog.
  claim result >= points or any wager in @wagers {
    wager.is_taken and wager.terms.champion.show_points(standard) > points
  }

  max(0, @ours.show_points(standard) + @net_winnings(standard))
}

pub table Title | words: Str {
  geese         | "Keeper of the Royal Geese"
  bowls         | "Under-Keeper of the Bowls"
  ordinary      | "Keeper in Ordinary"
  leash         | "Knight of the Leash"
  lord_high     | "Lord High Keeper"
}

pub table title_for(honors: Int) -> Title {
  106..    => :lord_high
  94..=105 => :leash
  79..=93  => :ordinary
  55..=78  => :bowls
  else     => :geese
}

// A dog's place is one more than the number of dogs that beat it, so equals share a place.
pub fn Contest.place_of(self, exhibit: Exhibit, standard: Looks) -> Int {
  points = exhibit.show_points(standard)
  1
    + Int(@ours.show_points(standard) > points)
    + @wagers.count(wager => wager.terms.champion.show_points(standard) > points)
}

// One dog in the ring, with the painter of the portrait that its house sent ahead.
pub data Placing { place: Int, house: House, exhibit: Exhibit, painter: Painter }

// Best first. Among equals ours comes first, and then the courts' in their order.
pub fn Contest.ranking(self, standard: Looks) -> List<Placing> {
  ours = Placing {
    place: @place_of(@ours, standard),
    house: :ours,
    exhibit: @ours,
    painter: @painter,
  }

  theirs = @wagers.map(wager => {
    (exhibit, court) = (wager.terms.champion, wager.court)
    Placing {
      place: @place_of(exhibit, standard),
      house: :rival(court),
      exhibit,
      painter: court.painter,
    }
  })

  ([ours] + theirs).sorted_by(placing => placing.place)
}
