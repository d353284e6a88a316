// Show points, by which dogs are judged at the Jubilee, and the dogs that each house can show.
import ./breeding { Dog }
import ./houses { Painter }
import ./kinship { is_close_bred }
import ./looks { Looks, points }
import ./realm { Sitting, jubilee_year }
import ./stud_book { StudBook }

pub const close_breeding_cost = 6
pub const cost_per_heir = 3

// What counts against a dog besides its looks. Only a dog of the keeper's line has heirs after it.
pub data Deductions { heirs_after: Size = 0, is_close_bred: Bool = false }

pub fn Deductions.for_age(self) -> Int { cost_per_heir * @heirs_after }

pub fn Deductions.for_breeding(self) -> Int { close_breeding_cost * Int(@is_close_bred) }

// The looks may be the real dog's, a picture's or a guess.
pub fn Deductions.show_points(self, looks: Looks, standard: Looks) -> Int {
  claim result == max(0, points(looks, standard) - 3 * @heirs_after - 6 * Int(@is_close_bred))
  claim 0 <= result <= points(looks, standard)

  max(0, points(looks, standard) - @for_age() - @for_breeding())
}

// A dog that may be shown at the Jubilee.
pub data Exhibit { dog: Dog, deductions: Deductions }

pub fn Exhibit.show_points(self, standard: Looks) -> Int {
  @deductions.show_points(@dog.looks, standard)
}

pub fn Exhibit.sitting_for(self, painter: Painter) -> Sitting {
  Sitting { sitter: @dog, painter, year: jubilee_year }
}

fn exhibit(dog: Dog, heirs_after: Size, book: StudBook) -> Exhibit {
  deductions = Deductions { heirs_after, is_close_bred: is_close_bred(dog, book) }
  Exhibit { dog, deductions }
}

// `line` runs from the founder to the present heir.
pub fn exhibits_of(line: [Dog], book: StudBook) -> List<Exhibit> {
  claim result.size == line.size
  claim every i, it in result {
    it.dog == line[i]
      and it.deductions.heirs_after == line[i + 1..].size
      and it.deductions.is_close_bred == is_close_bred(it.dog, book)
  }

  List.filled_by(line.size, i => exhibit(line[i], line.size - 1 - i, book))
}

// It's the first dog in the kennel that no other there beats, and loses nothing for age.
pub spec fn is_champion_of(best: Exhibit, kennel: [Dog], book: StudBook, standard: Looks) -> Bool {
  any at, dog in kennel {
    best == exhibit(dog, 0, book) and every i, other in kennel {
      exhibit(other, 0, book).show_points(standard) + Int(i < at) <= best.show_points(standard)
    }
  }
}

pub fn champion_of(kennel: [Dog], book: StudBook, standard: Looks) -> Exhibit {
  require not kennel.is_empty()
  claim is_champion_of(result, kennel, book, standard)

  best = kennel.max_by(dog => exhibit(dog, 0, book).show_points(standard)) else never
  exhibit(best, 0, book)
}
