// What the page asks of a reign.
part of game

pub fn Game.points_for(self, looks: looks.Looks) -> Int { points(looks, @realm.standard) }

pub fn Game.studies_of(self, painter: Painter) -> List<Sitting> {
  @studies.filter(sitting => sitting.painter == painter)
}

// A dog's own portraits, and then the others by the same painters, newest first.
pub fn Game.studies_bearing_on(self, dog: Dog) -> List<Sitting> {
  own = @studies.filter(sitting => sitting.sitter == dog)
  others = @studies.filter(sitting => {
    sitting.sitter != dog and own.any(other => other.painter == sitting.painter)
  })

  own + others.reversed()
}

// The heirs so far, from the founder to the present one.
pub fn Game.line(self) -> List<Dog> {
  var dogs = @book.pedigree(:ours).map(entry => entry.sides(:ours).0.dog)
  if dogs.last() != @heir { dogs.push(@heir) }
  dogs
}

// Whether the keeper has seen this dog in the flesh. All others are known only from portraits.
pub fn Game.has_met(self, dog: Dog) -> Bool {
  dog == @heir or @book.pedigree(:ours).any(entry => {
    entry.sire.dog == dog or entry.dam.dog == dog or entry.puppies.has(dog)
  })
}

// The dogs through whom this one is kin to the heir, if any.
pub fn Game.shared_with_heir(self, dog: Dog) -> List<Dog> { kinship.shared_by(@heir, dog, @book) }

// The courts that have met a sitter of this painter's.
pub fn Game.courts_that_know(self, painter: Painter) -> List<Court> {
  @rivals.filter(rival => rival.memory.of(painter).sitters > 0).map(rival => rival.court)
}
