import random
import ./breeding { Dog, Nursery }
import ./looks { by_feature }
import ./birth_names { Sex }
import ./stud_book { Party }

data Kennel { nursery: Nursery = Nursery(random.new(1)), book: StudBook = StudBook() }

fn Kennel.stranger(edit self, sex: Sex) -> Dog {
  @nursery.foundling(sex, :ruby, by_feature(_ => 8), 3)
}

// Sons are at the even places of a litter, and daughters at the odd.
fn Kennel.breed(edit self, a: Dog, b: Dog) -> List<Dog> {
  ours = Party { house: :ours, dog: a, painter: :le_bark }
  theirs = Party { house: :rival(:perragon), dog: b, painter: :le_bark }
  entry = Match(1660, ours, theirs, edit @nursery)
  @book.record(entry)
  entry.puppies
}

fn Kennel.outcross(edit self, dog: Dog) -> List<Dog> {
  @breed(dog, @stranger(if dog.sex == :male { :female } else { :male }))
}

fn Kennel.shared(self, a: Dog, b: Dog) -> List<Dog> { shared_by(a, b, @book) }

test "kinship reaches back to grandparents on either side, and no further" {
  var kennel = Kennel {}
  (sire, dam) = (kennel.stranger(:male), kennel.stranger(:female))
  litter = kennel.breed(sire, dam)
  (cousin, other_cousin) = (kennel.outcross(litter[0])[0], kennel.outcross(litter[1])[1])
  further = kennel.outcross(other_cousin)[1]

  expect kennel.shared(sire, dam).is_empty()
  expect kennel.shared(cousin, other_cousin) == [sire, dam]
  expect kennel.shared(cousin, litter[3]) == [sire, dam]
  expect kennel.shared(cousin, dam) == [dam] and kennel.shared(dam, cousin) == [dam]
  expect kennel.shared(cousin, further).is_empty() and kennel.shared(further, dam).is_empty()
}

test "the puppies of kin are close-bred, and their own puppies needn't be" {
  var kennel = Kennel {}
  founder = kennel.stranger(:male)
  litter = kennel.outcross(founder)
  (groom, bride) = (kennel.outcross(litter[0])[0], kennel.outcross(litter[1])[1])
  inbred = kennel.breed(groom, bride)
  next = kennel.outcross(inbred[0])[0]

  expect inbred.all(puppy => is_close_bred(puppy, kennel.book))
  expect [founder, groom, next].all(dog => not is_close_bred(dog, kennel.book))
}

test "a forebear who is in a family twice is listed once" {
  var kennel = Kennel {}
  sire = kennel.stranger(:male)
  (son, daughter) = (kennel.outcross(sire)[0], kennel.outcross(sire)[1])
  expect kennel.shared(kennel.breed(son, daughter)[0], sire) == [sire]
}
