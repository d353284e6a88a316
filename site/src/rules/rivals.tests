import random
import ./looks { Measure, by_feature }
import ./matchmaking { marry_the_rest }

data World { realm: Realm, nursery: Nursery, rivals: List<Rival> }

fn world_of(seed: Int) -> World {
  var rng = random.new(seed)
  realm = Realm(edit rng)
  var nursery = Nursery(rng)
  rivals = Court.all.map(court => Rival(court, realm, edit nursery))
  World { realm, nursery, rivals }
}

fn sitting_of(looks: looks.Looks, painter: Painter) -> Sitting {
  Sitting {
    sitter: Dog { birth_name: "Ours", sex: :female, coat: :ruby, looks },
    painter,
    year: 1660,
  }
}

test "the two keenest courts make an offer for even the ugliest dog" (seed: u32, painter: Painter) {
  world = world_of(seed)
  replies = replies_to(sitting_of(by_feature(_ => 16), painter), world.rivals, world.realm)
  by_keenness = replies.sorted_by(reply => -reply.esteem)
  for i, reply in by_keenness {
    is_keen = reply.esteem >= by_keenness[1].esteem
    expect (reply.suitor is not none) == (is_keen or reply.verdict() != :cold)
    if i < 2 { expect reply.suitor?.sex == Sex.male }
  }
}

test "a smitten court sends its best dog, and a civil one its worst" (seed: u32, painter: Painter) {
  world = world_of(seed)
  standard = world.realm.standard
  for i, reply in replies_to(sitting_of(standard, painter), world.rivals, world.realm) {
    suitor = reply.suitor else continue
    males = (world.rivals[i].heirs + world.rivals[i].cousins).filter(dog => dog.sex == :male)
    distances = males.map(dog => distance(dog.looks, standard))
    expected = if reply.verdict() == :smitten { distances.min() } else { distances.max() }
    expect distance(suitor.looks, standard) == expected
  }
}

test "the other four courts pair off, and learn each other's painters" (seed: u32, taken: Court) {
  var world = world_of(seed)
  matches = marry_the_rest(edit world.rivals, taken, 1660, world.realm, edit world.nursery)
  expect matches.size == 2
  for rival in world.rivals {
    house = houses.House.rival(rival.court)
    own = matches.filter(entry => entry.involves(house))
    expect own.size == if rival.court == taken { 0 } else { 1 }
    for entry in own {
      expect rival.memory.of(entry.sides(house).1.painter).sitters == 1
      expect rival.heirs.size == 2 and rival.heirs.all(heir => entry.puppies.has(heir))
    }
  }
}

// The first year's couples, if the heirs whose jaws are painted level really had these.
fn couples_with_hidden_jaws(seed: Int, jaws: [Measure; 2]) -> List<(Text, Text)> {
  var world = world_of(seed)
  for edit rival in world.rivals {
    if not world.realm.habits(rival.court.painter).hides_underbite { continue }
    for i in 0..2 { rival.heirs[i].looks.jaw = jaws[i] }
  }

  taken = Court.all[seed % 5]
  matches = marry_the_rest(edit world.rivals, taken, 1660, world.realm, edit world.nursery)
  matches.map(entry => (entry.sire.dog.birth_name, entry.dam.dog.birth_name))
}

// The claims don't say how a tie is broken. Ties are rare, so this takes many reigns.
test "an underbite that no portrait shows can't sway the rivals, even in a tie" {
  for seed in 0..500 {
    expect couples_with_hidden_jaws(seed, [2, 16]) == couples_with_hidden_jaws(seed, [16, 2])
  }
}
