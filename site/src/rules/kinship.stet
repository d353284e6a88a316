// Which dogs are kin. It goes by the names in the stud book, and never by looks.
import ./stud_book { Match, StudBook }

spec fn is_parent(parent: Str, child: Str, book: StudBook) -> Bool {
  book.birth_of(child) is some(birth)
    and (birth.sire.dog.name == parent or birth.dam.dog.name == parent)
}

// The member is the dog itself, or one of its recorded parents or grandparents.
pub spec fn is_in_family(member: Str, dog: Str, book: StudBook) -> Bool {
  member == dog
    or is_parent(member, dog, book)
    or (book.birth_of(dog) is some(birth)
      and (is_parent(member, birth.sire.dog.name, book)
        or is_parent(member, birth.dam.dog.name, book)))
}

fn parents_of(dog: Str, book: StudBook) -> List<Text> {
  birth = book.birth_of(dog) else return []
  [birth.sire.dog.name, birth.dam.dog.name]
}

fn family_of(dog: Text, book: StudBook) -> List<Text> {
  claim every name: Text { result.has(name) == is_in_family(name, dog, book) }

  var family: List<Text> = [dog]
  birth = book.birth_of(dog) else return family
  for parent in [birth.sire.dog.name, birth.dam.dog.name] {
    family.push(parent)
    family.append(parents_of(parent, book))
  }

  family
}

// The dogs through whom two are kin, each named once. There are none if the two aren't kin.
pub fn shared_by(a: Text, b: Text, book: StudBook) -> List<Text> {
  claim every name: Text {
    result.has(name) == (is_in_family(name, a, book) and is_in_family(name, b, book))
  }

  others = family_of(b, book)
  var shared = List<Text>()
  for name in family_of(a, book) {
    if others.has(name) and not shared.has(name) { shared.push(name) }
  }

  shared
}

pub fn shared_in(entry: Match, book: StudBook) -> List<Text> {
  shared_by(entry.sire.dog.name, entry.dam.dog.name, book)
}

pub fn is_close_bred(dog: Str, book: StudBook) -> Bool {
  claim result
    == (book.birth_of(dog) is some(birth) and any name: Text {
      is_in_family(name, birth.sire.dog.name, book) and is_in_family(name, birth.dam.dog.name, book)
    })

  book.birth_of(dog) is some(birth) and not shared_in(birth, book).is_empty()
}
