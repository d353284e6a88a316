// The record of every match. There's only one, and a house's pedigree is the part that it was
// party to, so two families have nothing to disagree about.
import ./breeding { Dog, Nursery, are_littermates, can_marry, litter_size, takes_after }
import ./houses { House, Painter }
import ./realm { Sitting, Year }

// One side of a match: a house, its dog, and who painted the portrait that it sent ahead.
pub data Party { house: House, dog: Dog, painter: Painter }

pub type Match {
  pub readonly year: Year,
  pub readonly sire: Party,
  pub readonly dam: Party,
  pub readonly puppies: List<Dog>,
}
  claim @sire.house != @dam.house
  claim @sire.dog.sex == :male and @dam.dog.sex == :female
  claim not are_littermates(@sire.dog, @dam.dog)
  claim @puppies.size == litter_size
  claim every puppy in @puppies { takes_after(puppy, @sire.dog, @dam.dog) }

pub fn Match.new(year: Year, a: Party, b: Party, edit nursery: Nursery) -> Match {
  proved require a.house != b.house and can_marry(a.dog, b.dog)
  claim result.year == year
  claim (result.sire, result.dam) == (a, b) or (result.sire, result.dam) == (b, a)

  // The puppies come from the two dogs and luck. The painters and the houses play no part.
  claim result.puppies == (old nursery).next_litter(result.sire.dog, result.dam.dog)

  (sire, dam) = if a.dog.sex == :male { (a, b) } else { (b, a) }
  Match { year, sire, dam, puppies: nursery.litter(sire.dog, dam.dog) }
}

pub fn Match.involves(self, house: House) -> Bool { @sire.house == house or @dam.house == house }

// The sitting for the portrait that one side sent ahead.
pub fn Match.sitting_of(self, party: Party) -> Sitting {
  claim result.sitter == party.dog and result.painter == party.painter and result.year == @year

  Sitting { sitter: party.dog, painter: party.painter, year: @year }
}

// The side that belongs to a house, and then the other.
pub fn Match.sides(self, house: House) -> (Party, Party) {
  claim result == (@sire, @dam) or result == (@dam, @sire)
  claim if @involves(house) { result.0.house == house and result.1.house != house }

  if @sire.house == house { (@sire, @dam) } else { (@dam, @sire) }
}

pub type StudBook { pub readonly matches: List<Match> }

pub fn StudBook.new() -> StudBook { StudBook { matches: [] } }

pub fn StudBook.record(edit self, take entry: Match) {
  claim @matches == old @matches + [entry]

  @matches.push(entry)
}

// A house's matches, oldest first.
pub fn StudBook.pedigree(self, house: House) -> List<Match> {
  claim every entry in result { entry.sire.house == house or entry.dam.house == house }

  @matches.filter(entry => entry.involves(house))
}

pub fn StudBook.birth_of(self, dog: Dog) -> Match? {
  @matches.first_where(entry => entry.puppies.any(puppy => puppy.birth_name == dog.birth_name))
}

// Every match is in both families' pedigrees, the same in every detail.
pub proof fn both_families_have_it(book: StudBook, entry: Match) {
  claim if book.matches.has(entry) {
    book.pedigree(entry.sire.house).has(entry) and book.pedigree(entry.dam.house).has(entry)
  }
}

// No family's pedigree boasts of a match with a house whose own pedigree lacks it.
pub proof fn no_family_boasts(book: StudBook, house: House, entry: Match) {
  claim if book.pedigree(house).has(entry) { book.pedigree(entry.sides(house).1.house).has(entry) }
}

// Two houses list the matches between them the same number of times, and in the same order.
pub proof fn families_agree(book: StudBook, a: House, b: House) {
  claim book.pedigree(a).filter(entry => entry.involves(b))
    == book.pedigree(b).filter(entry => entry.involves(a))

  either_house_first(book.matches, a, b)
}

proof fn either_house_first(matches: [Match], a: House, b: House) {
  claim matches.filter(entry => entry.involves(a)).filter(entry => entry.involves(b))
    == matches.filter(entry => entry.involves(b)).filter(entry => entry.involves(a))

  if matches.size > 0 { either_house_first(matches[..matches.size - 1], a, b) }
}
