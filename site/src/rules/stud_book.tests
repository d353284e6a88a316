import random
import ./looks { by_feature }
import ./birth_names { Sex }

fn party(edit nursery: Nursery, house: House, sex: Sex) -> Party {
  Party { house, dog: nursery.foundling(sex, :ruby, by_feature(_ => 8), 3), painter: :le_bark }
}

test "a match is in its two families' pedigrees, and in no other" {
  var nursery = Nursery(random.new(1)), book = StudBook()
  bride = party(edit nursery, :ours, :female)
  groom = party(edit nursery, :rival(:perragon), :male)
  entry = Match(1660, bride, groom, edit nursery)
  book.record(entry)

  expect entry.sire == groom and entry.sides(:ours) == (bride, groom)
  expect book.pedigree(:ours) == [entry] and book.pedigree(:rival(:perragon)) == [entry]
  expect book.pedigree(:rival(:cucciola)).is_empty()
  expect book.birth_of(entry.puppies[2]) == entry
  expect book.birth_of(bride.dog) is none
}
