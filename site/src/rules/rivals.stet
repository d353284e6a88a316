// The rival courts: what they know of each painter, and how they answer the keeper.
import ./breeding { Dog, Nursery, can_marry }
import ./houses { Court, Painter }
import ./judging { Memory, Verdict, verdict_for }
import ./looks { distance }
import ./birth_names { Sex }
import ./realm { Realm, Sitting, first_year }
import ./stud_book { Match }

// However poor the portrait, this many courts need the alliance, so the line never dies out.
pub const least_offers = 2

const cousin_spread = 1

// `heirs` are the court's share of its last litter, and `cousins` come up from the provinces.
pub type Rival {
  pub readonly court: Court,
  pub readonly memory: Memory,
  pub heirs: List<Dog>,
  pub readonly cousins: List<Dog>,
}
  claim has_stranger_of_each_sex(@cousins)

// Whatever dog comes courting, one of these can marry it.
spec fn has_stranger_of_each_sex(dogs: [Dog]) -> Bool {
  every sex: Sex {
    any dog in dogs { dog.sex == sex and dog.parents is none }
  }
}

// There's a rival for each court, in the order of `Court.all`.
pub spec fn are_all_courts(rivals: [Rival]) -> Bool {
  rivals.size == 5 and every i, rival in rivals { Int(rival.court) == i }
}

// A court begins by knowing its own painter, having seen both its dog and the picture.
pub fn Rival.new(court: Court, realm: Realm, edit nursery: Nursery) -> Rival {
  claim result.court == court
  claim any heir in result.heirs {
    portrait = realm.portrait(Sitting { sitter: heir, painter: court.painter, year: first_year })
    result.memory.adds_meeting(Memory(), portrait, heir.looks, realm.fashion(first_year).looks)
  }

  heirs = Sex.all.map(sex => nursery.foundling(sex, court.coat, realm.stock(court), cousin_spread))
  cousins = cousins_of(court, first_year, realm, edit nursery)
  var rival = Rival { court, memory: Memory(), heirs, cousins }
  rival.meet(Sitting { sitter: heirs[0], painter: court.painter, year: first_year }, realm)
  rival
}

pub fn Rival.send_for_cousins(edit self, year: Int, realm: Realm, edit nursery: Nursery) {
  require year >= first_year
  claim identical(self, Rival { ..old self, cousins: @cousins })

  @cousins = cousins_of(@court, year, realm, edit nursery)
}

// As word of the Queen's standard spreads, more cousins are free of the family's faults. Their
// painter corrects those faults all the same, so a fine dog can have a poor portrait.
fn cousins_of(court: Court, year: Int, realm: Realm, edit nursery: Nursery) -> List<Dog> {
  require year >= first_year
  claim has_stranger_of_each_sex(result)

  chance = 0.09 * F64(year - first_year)
  Sex.all.map(sex => {
    stock = nursery.improved(realm.stock(court), realm.standard, chance)
    nursery.foundling(sex, court.coat, stock, cousin_spread)
  })
}

// Since `before`, the court has met the dog on the other side of this match, and no other. It has
// set that dog beside the portrait that the match records, and the fashion of the match's year.
pub spec fn Rival.has_learned_from(self, entry: Match, before: Rival, realm: Realm) -> Bool {
  guest = entry.sides(:rival(@court)).1
  portrait = realm.portrait(entry.sitting_of(guest))
  @memory.adds_meeting(before.memory, portrait, guest.dog.looks, realm.fashion(entry.year).looks)
}

pub fn Rival.meet(edit self, sitting: Sitting, realm: Realm) {
  spec fashion = realm.fashion(sitting.year).looks
  claim @memory.adds_meeting(old @memory, realm.portrait(sitting), sitting.sitter.looks, fashion)
  claim identical(self, Rival { ..old self, memory: @memory })

  @memory.meet(realm.portrait(sitting), sitting.sitter.looks, realm.fashion(sitting.year).looks)
}

pub fn Rival.esteem(self, sitting: Sitting, realm: Realm) -> Int {
  @memory.esteem(realm.portrait(sitting), realm.taste(@court, sitting.year))
}

// Of its own dogs that could marry ours, a smitten court offers the one that is nearest the Queen's
// standard. A civil or a cold one offers the farthest, which it would most like to be rid of.
pub spec fn Rival.would_offer(
  self,
  suitor: Dog,
  ours: Dog,
  verdict: Verdict,
  realm: Realm,
) -> Bool {
  kennel = @heirs + @cousins
  faults = distance(suitor.looks, realm.standard)
  kennel.has(suitor) and can_marry(ours, suitor) and every other in kennel {
    if can_marry(ours, other) {
      match verdict {
        :smitten => faults <= distance(other.looks, realm.standard)
        :civil | :cold => faults >= distance(other.looks, realm.standard)
      }
    }
  }
}

fn Rival.suitor_for(self, dog: Dog, verdict: Verdict, realm: Realm) -> Dog? {
  claim result is some(suitor) and @would_offer(suitor, dog, verdict, realm)

  eligible = (@heirs + @cousins).filter(suitor => can_marry(dog, suitor))
  sign = if verdict == :smitten { 1 } else { -1 }
  eligible.min_by(suitor => sign * distance(suitor.looks, realm.standard))
}

pub data Reply { key court: Court, esteem: Int, suitor: Dog? }

pub fn Reply.verdict(self) -> Verdict { verdict_for(@esteem) }

// These are the rivals' replies to a portrait. The real dog comes into a court's esteem only by way
// of that portrait. A court declines just if it's cold, and two others are keener.
pub spec fn are_replies_to(
  replies: [Reply],
  sitting: Sitting,
  rivals: [Rival],
  realm: Realm,
) -> Bool {
  replies.size == rivals.size and every i, reply in replies {
    rival = rivals[i]
    keener = replies.count(other => other.esteem > reply.esteem)
    reply.court == rival.court
      and reply.esteem
        == rival.memory.esteem(realm.portrait(sitting), realm.taste(rival.court, sitting.year))
      and match reply.suitor {
        some(suitor) => (reply.verdict() != :cold or keener < 2)
          and rival.would_offer(suitor, sitting.sitter, reply.verdict(), realm)
        none => reply.verdict() == :cold and keener >= 2
      }
  }
}

pub fn replies_to(sitting: Sitting, rivals: [Rival], realm: Realm) -> List<Reply> {
  claim are_replies_to(result, sitting, rivals, realm)

  // However poor the portrait, there's a choice of suitors. That follows from the claim above only
  // by `two_make_offers`, so it's stated for callers.
  claim if rivals.size >= 2 { result.count(reply => reply.suitor is not none) >= 2 }

  esteems = rivals.map(rival => rival.esteem(sitting, realm))
  replies = rivals.map(rival => {
    esteem = rival.esteem(sitting, realm)
    verdict = verdict_for(esteem)
    makes_offer = verdict != :cold or esteems.count(other => other > esteem) < least_offers
    suitor = if makes_offer { rival.suitor_for(sitting.sitter, verdict, realm) } else { none }
    Reply { court: rival.court, esteem, suitor }
  })

  prove every reply in replies {
    replies.count(other => other.esteem > reply.esteem)
      == esteems.count(other => other > reply.esteem)
  }

  proof two_make_offers(replies)
  replies
}

proof fn two_make_offers(replies: [Reply]) {
  require every reply in replies {
    reply.suitor is not none or replies.count(other => other.esteem > reply.esteem) >= 2
  }

  claim replies.count(reply => reply.suitor is not none) >= min(2, replies.size)

  // Either no court declines, or the keenest that does has two above it, and those don't decline.
  if replies.filter(reply => reply.suitor is none).max_by(reply => reply.esteem) is some(keenest) {
    prove every reply in replies { reply.esteem <= keenest.esteem or reply.suitor is not none }
  }
}
