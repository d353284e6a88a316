// What it means for the courts' memories to tally with the stud book. It's only for proofs.
import ./houses { Court, Painter }
import ./realm { Realm }
import ./rivals { Rival, are_all_courts }
import ./stud_book { Match }

// Of each painter's sitters, a court has met those that its matches brought, and its own first dog.
pub spec fn memories_tally(rivals: [Rival], matches: [Match]) -> Bool {
  every rival in rivals {
    every painter: Painter {
      rival.memory.of(painter).sitters
        == Int(painter == rival.court.painter) + guests_in(matches, rival.court, painter)
    }
  }
}

spec fn guests_in(matches: [Match], court: Court, painter: Painter) -> Int {
  matches.count(entry => brings(entry, court, painter))
}

spec fn brings(entry: Match, court: Court, painter: Painter) -> Bool {
  entry.involves(:rival(court)) and entry.sides(:rival(court)).1.painter == painter
}

// They still tally after a year in which each court makes one match, and learns from it.
pub proof fn tally_is_kept(
  before: [Rival],
  after: [Rival],
  earlier: [Match],
  a: Match,
  b: Match,
  c: Match,
  realm: Realm,
) {
  require are_all_courts(before) and are_all_courts(after) and memories_tally(before, earlier)
  require every court: Court {
    Int(a.involves(:rival(court))) + Int(b.involves(:rival(court))) + Int(c.involves(:rival(court)))
      == 1
  }

  require every i, rival in after {
    every entry in [a, b, c] {
      if entry.involves(:rival(rival.court)) { rival.has_learned_from(entry, before[i], realm) }
    }
  }

  claim memories_tally(after, earlier + [a] + [b] + [c])

  prove every i, rival in after {
    every painter: Painter {
      rival.memory.of(painter).sitters
        == Int(painter == rival.court.painter)
          + guests_in(earlier + [a] + [b] + [c], rival.court, painter)
    }
  } by {
    guests_add_up(earlier, a, b, c, rival.court, painter)
    prove rival.memory.of(painter).sitters
      == before[i].memory.of(painter).sitters
        + Int(brings(a, rival.court, painter))
        + Int(brings(b, rival.court, painter))
        + Int(brings(c, rival.court, painter))
  }
}

proof fn guests_add_up(
  earlier: [Match],
  a: Match,
  b: Match,
  c: Match,
  court: Court,
  painter: Painter,
) {
  claim guests_in(earlier + [a] + [b] + [c], court, painter)
    == guests_in(earlier, court, painter)
      + Int(brings(a, court, painter))
      + Int(brings(b, court, painter))
      + Int(brings(c, court, painter))
}
