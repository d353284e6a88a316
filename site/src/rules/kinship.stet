// Which dogs are kin. It goes by the stud book, and never by looks or by what a dog is called.
import ./breeding { Dog }
import ./stud_book { Match, StudBook }

spec fn is_parent(parent: Dog, child: Dog, book: StudBook) -> Bool {
  book.birth_of(child) is some(birth) and (birth.sire.dog == parent or birth.dam.dog == parent)
}

// The member is the dog itself, or one of its recorded parents or grandparents.
pub spec fn is_in_family(member: Dog, dog: Dog, book: StudBook) -> Bool {
  member == dog
    or is_parent(member, dog, book)
    or (book.birth_of(dog) is some(birth)
      and (is_parent(member, birth.sire.dog, book) or is_parent(member, birth.dam.dog, book)))
}

fn parents_of(dog: Dog, book: StudBook) -> List<Dog> {
  birth = book.birth_of(dog) else return []
  [birth.sire.dog, birth.dam.dog]
}

fn family_of(dog: Dog, book: StudBook) -> List<Dog> {
  claim every relative: Dog { result.has(relative) == is_in_family(relative, dog, book) }

  var family: List<Dog> = [dog]
  birth = book.birth_of(dog) else return family
  for parent in [birth.sire.dog, birth.dam.dog] {
    family.push(parent)
    family.append(parents_of(parent, book))
  }

  family
}

// The dogs through whom two are kin, each listed once. There are none if the two aren't kin.
pub fn shared_by(a: Dog, b: Dog, book: StudBook) -> List<Dog> {
  claim every relative: Dog {
    result.has(relative) == (is_in_family(relative, a, book) and is_in_family(relative, b, book))
  }

  others = family_of(b, book)
  var shared = List<Dog>()
  for relative in family_of(a, book) {
    if others.has(relative) and not shared.has(relative) { shared.push(relative) }
  }

  shared
}

pub fn shared_in(entry: Match, book: StudBook) -> List<Dog> {
  shared_by(entry.sire.dog, entry.dam.dog, book)
}

pub fn is_close_bred(dog: Dog, book: StudBook) -> Bool {
  claim result
    == (book.birth_of(dog) is some(birth) and any relative: Dog {
      is_in_family(relative, birth.sire.dog, book) and is_in_family(relative, birth.dam.dog, book)
    })

  book.birth_of(dog) is some(birth) and not shared_in(birth, book).is_empty()
}
