// How the courts that the keeper passes over marry among themselves.
import ./breeding { Dog, Nursery, can_marry }
import ./houses { Court }
import ./realm { Realm, Sitting, Year }
import ./rivals { Rival, are_all_courts }
import ./stud_book { Match, Party }

// Two rivals' dogs, and how much the courts think of each other's portraits, added together.
data Couple { courts: (Court, Court), sittings: (Sitting, Sitting), esteem: Int }

// What one court thinks of another's dog. The dog comes into it only by way of the portrait that
// its own court's painter makes.
spec fn opinion_of(judge: Rival, dog: Dog, owner: Court, year: Year, realm: Realm) -> Int {
  portrait = realm.portrait(Sitting { sitter: dog, painter: owner.painter, year })
  judge.memory.esteem(portrait, realm.taste(judge.court, year))
}

// How much two courts would like a match between their dogs.
spec fn appeal(a: Rival, of_a: Dog, b: Rival, of_b: Dog, year: Year, realm: Realm) -> Int {
  opinion_of(a, of_b, b.court, year, realm) + opinion_of(b, of_a, a.court, year, realm)
}

// The couple are heirs of these two courts who can marry, each painted by its own court's painter.
spec fn Couple.is_from(self, a: Rival, b: Rival, year: Year, realm: Realm) -> Bool {
  (one, other) = (@sittings.0.sitter, @sittings.1.sitter)
  @courts == (a.court, b.court)
    and a.heirs.has(one)
    and b.heirs.has(other)
    and can_marry(one, other)
    and @sittings.0 == Sitting { sitter: one, painter: a.court.painter, year }
    and @sittings.1 == Sitting { sitter: other, painter: b.court.painter, year }
    and @esteem == appeal(a, one, b, other, year, realm)
}

// There's none if the two courts shared last year's litter.
fn best_couple(a: Rival, b: Rival, year: Year, realm: Realm) -> Couple? {
  claim if result is some(best) { best.is_from(a, b, year, realm) }
  claim every one in a.heirs {
    every other in b.heirs {
      if can_marry(one, other) {
        result is some(best) and appeal(a, one, b, other, year, realm) <= best.esteem
      }
    }
  }

  var couples = List<Couple>()
  for i, one in a.heirs {
    invariant every couple in couples { couple.is_from(a, b, year, realm) }

    for j, other in b.heirs {
      invariant every couple in couples { couple.is_from(a, b, year, realm) }
      invariant every x in a.heirs[..i] {
        every y in b.heirs { is_considered(x, y, couples) }
      }

      invariant every y in b.heirs[..j] { is_considered(one, y, couples) }

      if not can_marry(one, other) { continue }
      from_a = Sitting { sitter: one, painter: a.court.painter, year }
      from_b = Sitting { sitter: other, painter: b.court.painter, year }
      esteem = a.esteem(from_b, realm) + b.esteem(from_a, realm)
      couples.push(Couple { courts: (a.court, b.court), sittings: (from_a, from_b), esteem })
    }
  }

  couples.max_by(couple => couple.esteem)
}

spec fn is_considered(one: Dog, other: Dog, couples: [Couple]) -> Bool {
  if can_marry(one, other) {
    any couple in couples {
      couple.sittings.0.sitter == one and couple.sittings.1.sitter == other
    }
  } else {
    true
  }
}

// No match of a's with b's, and of c's with d's, would please the four more than `total`.
spec fn cannot_beat(
  total: Int,
  a: Rival,
  b: Rival,
  c: Rival,
  d: Rival,
  year: Year,
  realm: Realm,
) -> Bool {
  opaque
  every of_a in a.heirs {
    every of_b in b.heirs {
      every of_c in c.heirs {
        every of_d in d.heirs {
          if can_marry(of_a, of_b) and can_marry(of_c, of_d) {
            appeal(a, of_a, b, of_b, year, realm) + appeal(c, of_c, d, of_d, year, realm) <= total
          }
        }
      }
    }
  }
}

fn pair_off(a: Rival, b: Rival, c: Rival, d: Rival, year: Year, realm: Realm) -> [Couple; 2]? {
  claim if result is some([first, second]) {
    first.is_from(a, b, year, realm)
      and second.is_from(c, d, year, realm)
      and cannot_beat(first.esteem + second.esteem, a, b, c, d, year, realm)
  } else {
    every total: Int { cannot_beat(total, a, b, c, d, year, realm) }
  }

  [try best_couple(a, b, year, realm), try best_couple(c, d, year, realm)]
}

// Four courts can pair off in three ways, and they take the one that pleases them most.
fn best_pairing(four: [Rival], year: Year, realm: Realm) -> [Couple; 2] {
  proved require four.size == 4
  spec total = result[0].esteem + result[1].esteem
  claim any (b, c, d) in [(1, 2, 3), (2, 1, 3), (3, 1, 2)] {
    result[0].is_from(four[0], four[b], year, realm)
      and result[1].is_from(four[c], four[d], year, realm)
  }

  claim cannot_beat(total, four[0], four[1], four[2], four[3], year, realm)
  claim cannot_beat(total, four[0], four[2], four[1], four[3], year, realm)
  claim cannot_beat(total, four[0], four[3], four[1], four[2], year, realm)

  var pairings = List<[Couple; 2]>()
  if pair_off(four[0], four[1], four[2], four[3], year, realm) is some(it) { pairings.push(it) }
  if pair_off(four[0], four[2], four[1], four[3], year, realm) is some(it) { pairings.push(it) }
  if pair_off(four[0], four[3], four[1], four[2], year, realm) is some(it) { pairings.push(it) }

  pairings.max_by(pairing => pairing[0].esteem + pairing[1].esteem)
    else panic("last year's matches can rule out only one pairing")
}

spec fn has_share_of(rival: Rival, entry: Match) -> Bool {
  rival.heirs.size == 2 and every heir in rival.heirs { entry.puppies.has(heir) }
}

// The party is a rival court, with one of its own heirs, who sat for its own painter.
spec fn is_rivals_own(party: Party, rivals: [Rival]) -> Bool {
  require are_all_courts(rivals)

  party.house is :rival(court)
    and rivals[Int(court)].heirs.has(party.dog)
    and party.painter == court.painter
}

spec fn appeal_of(entry: Match, rivals: [Rival], realm: Realm) -> Int {
  require are_all_courts(rivals)

  (:rival(a), :rival(b)) = (entry.sire.house, entry.dam.house) else return 0
  appeal(rivals[Int(a)], entry.sire.dog, rivals[Int(b)], entry.dam.dog, entry.year, realm)
}

// These are a year's matches among all the courts but one, chosen by their portraits: there are no
// other two matches whose portraits would have pleased the four courts more.
pub spec fn are_chosen_by_portrait(
  matches: [Match],
  rivals: [Rival],
  taken: Court,
  year: Year,
  realm: Realm,
) -> Bool {
  opaque

  require are_all_courts(rivals)

  [first, second] = matches else return false
  total = appeal_of(first, rivals, realm) + appeal_of(second, rivals, realm)
  four = rivals[..Int(taken)] + rivals[Int(taken) + 1..]
  (every entry in matches {
    entry.year == year and is_rivals_own(entry.sire, rivals) and is_rivals_own(entry.dam, rivals)
  })
    and (every court: Court {
      Int(first.involves(:rival(court))) + Int(second.involves(:rival(court)))
        == Int(court != taken)
    })
    and cannot_beat(total, four[0], four[1], four[2], four[3], year, realm)
    and cannot_beat(total, four[0], four[2], four[1], four[3], year, realm)
    and cannot_beat(total, four[0], four[3], four[1], four[2], year, realm)
}

// The four courts that the keeper passed over marry one another, and share the litters.
pub fn marry_the_rest(
  edit rivals: List<Rival>,
  taken: Court,
  year: Year,
  realm: Realm,
  edit nursery: Nursery,
) -> List<Match> {
  proved require are_all_courts(rivals)
  claim are_all_courts(rivals)
  claim are_chosen_by_portrait(result, old rivals, taken, year, realm)
  claim identical(rivals[Int(taken)], old rivals[Int(taken)])
  claim every entry in result {
    every i, rival in rivals {
      if entry.involves(:rival(rival.court)) {
        rival.has_learned_from(entry, (old rivals)[i], realm) and has_share_of(rival, entry)
      }
    }
  }

  spec before = rivals
  four = rivals[..Int(taken)] + rivals[Int(taken) + 1..]
  [one, other] = best_pairing(four, year, realm)

  // The two couples are from the four courts, each of which is in just one.
  prove one.is_from(before[Int(one.courts.0)], before[Int(one.courts.1)], year, realm)
  prove other.is_from(before[Int(other.courts.0)], before[Int(other.courts.1)], year, realm)
  prove every court: Court {
    Int(one.has(court)) + Int(other.has(court)) == Int(court != taken)
  }

  first = wed(edit rivals, one, year, realm, edit nursery)
  second = wed(edit rivals, other, year, realm, edit nursery)

  // The two entries record those couples, so they're as hard to beat.
  prove appeal_of(first, before, realm) == one.esteem
  prove appeal_of(second, before, realm) == other.esteem
  prove is_rivals_own(first.sire, before) and is_rivals_own(first.dam, before)
  prove is_rivals_own(second.sire, before) and is_rivals_own(second.dam, before)
  spec total = appeal_of(first, before, realm) + appeal_of(second, before, realm)
  spec rest = before[..Int(taken)] + before[Int(taken) + 1..]
  prove identical(rest[0], four[0])
    and identical(rest[1], four[1])
    and identical(rest[2], four[2])
    and identical(rest[3], four[3])
  prove cannot_beat(total, rest[0], rest[1], rest[2], rest[3], year, realm)
  [first, second]
}

spec fn Couple.has(self, court: Court) -> Bool { @courts.0 == court or @courts.1 == court }

fn wed(
  edit rivals: List<Rival>,
  couple: Couple,
  year: Year,
  realm: Realm,
  edit nursery: Nursery,
) -> Match {
  proved require are_all_courts(rivals)
  proved require couple.courts.0 != couple.courts.1
  proved require can_marry(couple.sittings.0.sitter, couple.sittings.1.sitter)
  proved require couple.sittings.0.year == year and couple.sittings.1.year == year
  spec parties =
    (party(couple.courts.0, couple.sittings.0), party(couple.courts.1, couple.sittings.1))
  claim are_all_courts(rivals)
  claim result.year == year
    and ((result.sire, result.dam) == parties or (result.dam, result.sire) == parties)
  claim every i, rival in rivals {
    if result.involves(:rival(rival.court)) {
      rival.has_learned_from(result, (old rivals)[i], realm) and has_share_of(rival, result)
    } else {
      identical(rival, (old rivals)[i])
    }
  }

  ((a, b), (from_a, from_b)) = (couple.courts, couple.sittings)
  entry = Match(year, party(a, from_a), party(b, from_b), edit nursery)
  rivals[Int(a)].meet(from_b, realm)
  rivals[Int(b)].meet(from_a, realm)
  rivals[Int(a)].heirs = entry.puppies[..2]
  rivals[Int(b)].heirs = entry.puppies[2..]
  entry
}

fn party(court: Court, sitting: Sitting) -> Party {
  Party { house: :rival(court), dog: sitting.sitter, painter: sitting.painter }
}
