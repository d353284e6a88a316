// The rival courts: how they answer the keeper, and how they marry among themselves.
import ./breeding { Dog, Nursery, can_marry }
import ./houses { Court, Painter }
import ./judging { Memory, Verdict, verdict_for }
import ./looks { distance }
import ./names { Sex }
import ./realm { Realm, Sitting, Year, first_year }
import ./stud_book { Match, Party }

// However poor the portrait, this many courts need the alliance, so the line never dies out.
pub const least_offers = 2

const cousin_spread = 1

// `heirs` are the court's share of its last litter, and `cousins` come up from the provinces.
pub type Rival {
  pub readonly court: Court,
  pub readonly memory: Memory,
  pub heirs: List<Dog>,
  pub readonly cousins: List<Dog>,
}
  claim has_stranger_of_each_sex(@cousins)

// Whatever dog comes courting, one of these can marry it.
spec fn has_stranger_of_each_sex(dogs: [Dog]) -> Bool {
  every sex: Sex {
    any dog in dogs { dog.sex == sex and dog.parents is none }
  }
}

// A court begins by knowing its own painter, having seen both its dog and the picture.
pub fn Rival.new(court: Court, realm: Realm, edit nursery: Nursery) -> Rival {
  claim result.court == court
  claim any heir in result.heirs {
    portrait = realm.portrait(Sitting { sitter: heir, painter: court.painter, year: first_year })
    result.memory.adds_meeting(Memory(), portrait, heir.looks)
  }

  heirs = Sex.all.map(sex => nursery.foundling(sex, court.coat, realm.stock(court), cousin_spread))
  cousins = cousins_of(court, first_year, realm, edit nursery)
  var rival = Rival { court, memory: Memory(), heirs, cousins }
  rival.meet(Sitting { sitter: heirs[0], painter: court.painter, year: first_year }, realm)
  rival
}

pub fn Rival.send_for_cousins(edit self, year: Int, realm: Realm, edit nursery: Nursery) {
  require year >= first_year
  claim identical(self, Rival { ..old self, cousins: @cousins })

  @cousins = cousins_of(@court, year, realm, edit nursery)
}

// As word of the Queen's standard spreads, more cousins are free of the family's faults. Their
// painter corrects those faults all the same, so a fine dog can have a poor portrait.
fn cousins_of(court: Court, year: Int, realm: Realm, edit nursery: Nursery) -> List<Dog> {
  require year >= first_year
  claim has_stranger_of_each_sex(result)

  chance = 0.09 * F64(year - first_year)
  Sex.all.map(sex => {
    stock = nursery.improved(realm.stock(court), realm.standard, chance)
    nursery.foundling(sex, court.coat, stock, cousin_spread)
  })
}

// Since `before`, the court has met the dog on the other side of this match, and no other. It has
// set that dog beside the portrait that the match records.
pub spec fn Rival.has_learned_from(self, entry: Match, before: Rival, realm: Realm) -> Bool {
  guest = entry.sides(:rival(@court)).1
  @memory.adds_meeting(before.memory, realm.portrait(entry.sitting_of(guest)), guest.dog.looks)
}

pub fn Rival.meet(edit self, sitting: Sitting, realm: Realm) {
  claim @memory.adds_meeting(old @memory, realm.portrait(sitting), sitting.sitter.looks)
  claim identical(self, Rival { ..old self, memory: @memory })

  @memory.meet(realm.portrait(sitting), sitting.sitter.looks)
}

pub fn Rival.esteem(self, sitting: Sitting, realm: Realm) -> Int {
  @memory.esteem(realm.portrait(sitting), realm.taste(@court, sitting.year))
}

// Of its own dogs that could marry ours, a smitten court offers the one that is nearest the Queen's
// standard. A civil or a cold one offers the farthest, which it would most like to be rid of.
pub spec fn Rival.would_offer(
  self,
  suitor: Dog,
  ours: Dog,
  verdict: Verdict,
  realm: Realm,
) -> Bool {
  kennel = @heirs + @cousins
  faults = distance(suitor.looks, realm.standard)
  kennel.has(suitor) and can_marry(ours, suitor) and every other in kennel {
    if can_marry(ours, other) {
      match verdict {
        :smitten => faults <= distance(other.looks, realm.standard)
        :civil | :cold => faults >= distance(other.looks, realm.standard)
      }
    }
  }
}

fn Rival.suitor_for(self, dog: Dog, verdict: Verdict, realm: Realm) -> Dog? {
  claim result is some(suitor) and @would_offer(suitor, dog, verdict, realm)

  eligible = (@heirs + @cousins).filter(suitor => can_marry(dog, suitor))
  sign = if verdict == :smitten { 1 } else { -1 }
  eligible.min_by(suitor => sign * distance(suitor.looks, realm.standard))
}

// `second_painter` is whoever the keeper has sent to take another likeness of the suitor.
pub data Reply { key court: Court, esteem: Int, suitor: Dog?, second_painter: Painter? = none }

pub fn Reply.verdict(self) -> Verdict { verdict_for(@esteem) }

// The portraits that there are of the suitor, with the court's own first.
pub fn Reply.sittings(self, year: Year) -> List<Sitting> {
  sitter = @suitor else return []
  var painters: List<Painter> = [@court.painter]
  if @second_painter is some(painter) { painters.push(painter) }
  painters.map(painter => Sitting { sitter, painter, year })
}

// These are the rivals' replies to a portrait. A court declines just if it's cold, and two others
// are keener.
pub spec fn are_replies_to(
  replies: [Reply],
  sitting: Sitting,
  rivals: [Rival],
  realm: Realm,
) -> Bool {
  replies.size == rivals.size and every i, reply in replies {
    rival = rivals[i]
    keener = replies.count(other => other.esteem > reply.esteem)
    reply.court == rival.court
      and reply.esteem
        == rival.memory.esteem(realm.portrait(sitting), realm.taste(rival.court, sitting.year))
      and match reply.suitor {
        some(suitor) => (reply.verdict() != :cold or keener < 2)
          and rival.would_offer(suitor, sitting.sitter, reply.verdict(), realm)
        none => reply.verdict() == :cold and keener >= 2
      }
  }
}

pub fn replies_to(sitting: Sitting, rivals: [Rival], realm: Realm) -> List<Reply> {
  claim are_replies_to(result, sitting, rivals, realm)
  claim result.size == rivals.size
  claim every i, reply in result { reply.court == rivals[i].court }

  // The real dog comes into a court's esteem only by way of the portrait.
  claim every i, reply in result {
    taste = realm.taste(reply.court, sitting.year)
    reply.esteem == rivals[i].memory.esteem(realm.portrait(sitting), taste)
  }

  // However poor the portrait, there's a choice of suitors.
  claim if rivals.size >= 2 { result.count(reply => reply.suitor is not none) >= 2 }

  // Nobody is offered a littermate, or a dog of the same sex.
  claim every reply in result {
    if reply.suitor is some(suitor) { can_marry(sitting.sitter, suitor) }
  }

  esteems = rivals.map(rival => rival.esteem(sitting, realm))
  replies = rivals.map(rival => {
    esteem = rival.esteem(sitting, realm)
    verdict = verdict_for(esteem)
    makes_offer = verdict != :cold or esteems.count(other => other > esteem) < least_offers
    suitor = if makes_offer { rival.suitor_for(sitting.sitter, verdict, realm) } else { none }
    Reply { court: rival.court, esteem, suitor }
  })

  prove replies.size == esteems.size and every i, reply in replies { reply.esteem == esteems[i] }
  prove every reply in replies {
    replies.count(other => other.esteem > reply.esteem)
      == esteems.count(other => other > reply.esteem)
  }

  proof two_make_offers(replies)
  replies
}

// Either no court declines, or the keenest that does has two above it, and those don't decline.
proof fn two_make_offers(replies: [Reply]) {
  require every reply in replies {
    reply.suitor is not none or replies.count(other => other.esteem > reply.esteem) >= 2
  }

  claim replies.count(reply => reply.suitor is not none) >= min(2, replies.size)

  if replies.filter(reply => reply.suitor is none).max_by(reply => reply.esteem) is some(keenest) {
    prove every reply in replies { reply.esteem <= keenest.esteem or reply.suitor is not none }
    prove replies.count(other => other.esteem > keenest.esteem)
      <= replies.count(reply => reply.suitor is not none)
  }
}

// Two rivals' dogs, and how much the courts think of each other's portraits, added together.
data Couple { courts: (Court, Court), sittings: (Sitting, Sitting), esteem: Int }

// What one court thinks of another's dog. The dog comes into it only by way of the portrait that
// its own court's painter makes.
spec fn Rival.opinion_of(self, dog: Dog, owner: Court, year: Year, realm: Realm) -> Int {
  portrait = realm.portrait(Sitting { sitter: dog, painter: owner.painter, year })
  @memory.esteem(portrait, realm.taste(@court, year))
}

// How much two courts would like a match between their dogs.
spec fn appeal(a: Rival, of_a: Dog, b: Rival, of_b: Dog, year: Year, realm: Realm) -> Int {
  a.opinion_of(of_b, b.court, year, realm) + b.opinion_of(of_a, a.court, year, realm)
}

// The couple are heirs of these two courts who can marry, each painted by its own court's painter.
spec fn Couple.is_from(self, a: Rival, b: Rival, year: Year, realm: Realm) -> Bool {
  (one, other) = (@sittings.0.sitter, @sittings.1.sitter)
  @courts == (a.court, b.court)
    and a.heirs.has(one)
    and b.heirs.has(other)
    and can_marry(one, other)
    and @sittings.0 == Sitting { sitter: one, painter: a.court.painter, year }
    and @sittings.1 == Sitting { sitter: other, painter: b.court.painter, year }
    and @esteem == appeal(a, one, b, other, year, realm)
}

// There's none if the two courts shared last year's litter.
fn best_couple(a: Rival, b: Rival, year: Year, realm: Realm) -> Couple? {
  claim if result is some(best) { best.is_from(a, b, year, realm) }
  claim every one in a.heirs {
    every other in b.heirs {
      if can_marry(one, other) {
        result is some(best) and appeal(a, one, b, other, year, realm) <= best.esteem
      }
    }
  }

  var couples = List<Couple>()
  for i, one in a.heirs {
    invariant every couple in couples { couple.is_from(a, b, year, realm) }
    invariant every x in a.heirs[..i] {
      every y in b.heirs { is_considered(x, y, couples) }
    }

    for j, other in b.heirs {
      invariant every couple in couples { couple.is_from(a, b, year, realm) }
      invariant every x in a.heirs[..i] {
        every y in b.heirs { is_considered(x, y, couples) }
      }

      invariant every y in b.heirs[..j] { is_considered(one, y, couples) }

      if not can_marry(one, other) { continue }
      from_a = Sitting { sitter: one, painter: a.court.painter, year }
      from_b = Sitting { sitter: other, painter: b.court.painter, year }
      esteem = a.esteem(from_b, realm) + b.esteem(from_a, realm)
      couples.push(Couple { courts: (a.court, b.court), sittings: (from_a, from_b), esteem })
    }
  }

  couples.max_by(couple => couple.esteem)
}

spec fn is_considered(one: Dog, other: Dog, couples: [Couple]) -> Bool {
  if can_marry(one, other) {
    any couple in couples {
      couple.sittings.0.sitter == one and couple.sittings.1.sitter == other
    }
  } else {
    true
  }
}

// No match of a's with b's, and of c's with d's, would please the four more than `total`.
spec fn cannot_beat(
  total: Int,
  a: Rival,
  b: Rival,
  c: Rival,
  d: Rival,
  year: Year,
  realm: Realm,
) -> Bool {
  opaque
  every of_a in a.heirs {
    every of_b in b.heirs {
      every of_c in c.heirs {
        every of_d in d.heirs {
          if can_marry(of_a, of_b) and can_marry(of_c, of_d) {
            appeal(a, of_a, b, of_b, year, realm) + appeal(c, of_c, d, of_d, year, realm) <= total
          }
        }
      }
    }
  }
}

fn pair_off(a: Rival, b: Rival, c: Rival, d: Rival, year: Year, realm: Realm) -> [Couple; 2]? {
  claim if result is some([first, second]) {
    first.is_from(a, b, year, realm)
      and second.is_from(c, d, year, realm)
      and cannot_beat(first.esteem + second.esteem, a, b, c, d, year, realm)
  } else {
    every total: Int { cannot_beat(total, a, b, c, d, year, realm) }
  }

  [try best_couple(a, b, year, realm), try best_couple(c, d, year, realm)]
}

// Four courts can pair off in three ways, and they take the one that pleases them most.
fn best_pairing(four: [Rival], year: Year, realm: Realm) -> [Couple; 2] {
  proved require four.size == 4
  spec total = result[0].esteem + result[1].esteem
  claim any (b, c, d) in [(1, 2, 3), (2, 1, 3), (3, 1, 2)] {
    result[0].is_from(four[0], four[b], year, realm)
      and result[1].is_from(four[c], four[d], year, realm)
  }

  claim cannot_beat(total, four[0], four[1], four[2], four[3], year, realm)
  claim cannot_beat(total, four[0], four[2], four[1], four[3], year, realm)
  claim cannot_beat(total, four[0], four[3], four[1], four[2], year, realm)

  var pairings = List<[Couple; 2]>()
  if pair_off(four[0], four[1], four[2], four[3], year, realm) is some(it) { pairings.push(it) }
  if pair_off(four[0], four[2], four[1], four[3], year, realm) is some(it) { pairings.push(it) }
  if pair_off(four[0], four[3], four[1], four[2], year, realm) is some(it) { pairings.push(it) }

  pairings.max_by(pairing => pairing[0].esteem + pairing[1].esteem)
    else panic("last year's matches can rule out only one pairing")
}

spec fn Rival.has_share_of(self, entry: Match) -> Bool {
  @heirs.size == 2 and every heir in @heirs { entry.puppies.has(heir) }
}

// There's a rival for each court, in the order of `Court.all`.
pub spec fn are_all_courts(rivals: [Rival]) -> Bool {
  rivals.size == 5 and every i, rival in rivals { Int(rival.court) == i }
}

// The party is a rival court, with one of its own heirs, who sat for its own painter.
spec fn is_rivals_own(party: Party, rivals: [Rival]) -> Bool {
  require are_all_courts(rivals)

  party.house is :rival(court)
    and rivals[Int(court)].heirs.has(party.dog)
    and party.painter == court.painter
}

spec fn appeal_of(entry: Match, rivals: [Rival], realm: Realm) -> Int {
  require are_all_courts(rivals)

  (:rival(a), :rival(b)) = (entry.sire.house, entry.dam.house) else return 0
  appeal(rivals[Int(a)], entry.sire.dog, rivals[Int(b)], entry.dam.dog, entry.year, realm)
}

// These are a year's matches among all the courts but one, chosen by their portraits: there are no
// other two matches whose portraits would have pleased the four courts more.
pub spec fn are_chosen_by_portrait(
  matches: [Match],
  rivals: [Rival],
  taken: Court,
  year: Year,
  realm: Realm,
) -> Bool {
  opaque

  require are_all_courts(rivals)

  [first, second] = matches else return false
  total = appeal_of(first, rivals, realm) + appeal_of(second, rivals, realm)
  four = rivals[..Int(taken)] + rivals[Int(taken) + 1..]
  (every entry in matches {
    entry.year == year and is_rivals_own(entry.sire, rivals) and is_rivals_own(entry.dam, rivals)
  })
    and (every court: Court {
      Int(first.involves(:rival(court))) + Int(second.involves(:rival(court)))
        == Int(court != taken)
    })
    and cannot_beat(total, four[0], four[1], four[2], four[3], year, realm)
    and cannot_beat(total, four[0], four[2], four[1], four[3], year, realm)
    and cannot_beat(total, four[0], four[3], four[1], four[2], year, realm)
}

// The four courts that the keeper passed over marry one another, and share the litters.
pub fn marry_the_rest(
  edit rivals: List<Rival>,
  taken: Court,
  year: Year,
  realm: Realm,
  edit nursery: Nursery,
) -> List<Match> {
  proved require are_all_courts(rivals)
  claim are_all_courts(rivals)
  claim are_chosen_by_portrait(result, old rivals, taken, year, realm)
  claim identical(rivals[Int(taken)], old rivals[Int(taken)])
  claim every entry in result {
    every i, rival in rivals {
      if entry.involves(:rival(rival.court)) {
        rival.has_learned_from(entry, (old rivals)[i], realm) and rival.has_share_of(entry)
      }
    }
  }

  spec before = rivals
  four = rivals[..Int(taken)] + rivals[Int(taken) + 1..]
  [one, other] = best_pairing(four, year, realm)
  prove every i, rival in four {
    identical(rival, before[if i < Int(taken) { i } else { i + 1 }])
  }

  prove one.is_from(before[Int(one.courts.0)], before[Int(one.courts.1)], year, realm)
  prove other.is_from(before[Int(other.courts.0)], before[Int(other.courts.1)], year, realm)
  prove every court: Court {
    Int(one.has(court)) + Int(other.has(court)) == Int(court != taken)
  }

  first = wed(edit rivals, one, year, realm, edit nursery)
  second = wed(edit rivals, other, year, realm, edit nursery)
  prove appeal_of(first, before, realm) == one.esteem
  prove appeal_of(second, before, realm) == other.esteem
  prove is_rivals_own(first.sire, before) and is_rivals_own(first.dam, before)
  prove is_rivals_own(second.sire, before) and is_rivals_own(second.dam, before)
  spec total = appeal_of(first, before, realm) + appeal_of(second, before, realm)
  spec rest = before[..Int(taken)] + before[Int(taken) + 1..]
  prove identical(rest[0], four[0])
    and identical(rest[1], four[1])
    and identical(rest[2], four[2])
    and identical(rest[3], four[3])
  prove cannot_beat(total, rest[0], rest[1], rest[2], rest[3], year, realm)
  prove cannot_beat(total, rest[0], rest[2], rest[1], rest[3], year, realm)
  prove cannot_beat(total, rest[0], rest[3], rest[1], rest[2], year, realm)
  [first, second]
}

spec fn Couple.has(self, court: Court) -> Bool { @courts.0 == court or @courts.1 == court }

fn wed(
  edit rivals: List<Rival>,
  couple: Couple,
  year: Year,
  realm: Realm,
  edit nursery: Nursery,
) -> Match {
  proved require are_all_courts(rivals)
  proved require couple.courts.0 != couple.courts.1
  proved require can_marry(couple.sittings.0.sitter, couple.sittings.1.sitter)
  proved require couple.sittings.0.year == year and couple.sittings.1.year == year
  spec parties =
    (party(couple.courts.0, couple.sittings.0), party(couple.courts.1, couple.sittings.1))
  claim are_all_courts(rivals)
  claim result.year == year
    and ((result.sire, result.dam) == parties or (result.dam, result.sire) == parties)
  claim every i, rival in rivals {
    if result.involves(:rival(rival.court)) {
      rival.has_learned_from(result, (old rivals)[i], realm) and rival.has_share_of(result)
    } else {
      identical(rival, (old rivals)[i])
    }
  }

  ((a, b), (from_a, from_b)) = (couple.courts, couple.sittings)
  entry = Match(year, party(a, from_a), party(b, from_b), edit nursery)
  rivals[Int(a)].meet(from_b, realm)
  rivals[Int(b)].meet(from_a, realm)
  rivals[Int(a)].heirs = entry.puppies[..2]
  rivals[Int(b)].heirs = entry.puppies[2..]
  entry
}

fn party(court: Court, sitting: Sitting) -> Party {
  Party { house: :rival(court), dog: sitting.sitter, painter: sitting.painter }
}
