// A slow, plain model of the courts, which follows whole reigns beside the game. It calls none of
// the code that paints, judges or remembers, and holds no figures from any one reign. From the game
// it takes only what is left to luck: the realm, the cousins and the puppies.
import ./birth_names
import ./breeding { Dog }
import ./game { Game }
import ./houses { Court, House, Painter }
import ./keepers { offers_in }
import ./kinship
import ./looks { Feature }
import ./realm { Realm }
import ./stud_book { Match, Party }

// Six measures, in the order of `Feature.all`.
type Row = List<Int>

data Meeting { painter: Painter, picture: Row, real: Row, fashion: Row }
data ModelCourt { court: Court, heirs: List<Dog>, meetings: List<Meeting> }

data Model {
  realm: Realm,
  year: Int,
  heir: Dog,
  courts: List<ModelCourt>,
  past_heirs: List<Dog> = [],
  parents: Map<Text, List<Text>> = Map(),
  named: List<(Dog, Text)> = [],
}

fn row(it: looks.Looks) -> Row { [it.ears, it.muzzle, it.jaw, it.eyes, it.brow, it.figure] }

fn steps_between(a: Row, b: Row) -> Int { List.filled_by(6, i => (a[i] - b[i]).abs()).sum() }

fn may_wed(a: Dog, b: Dog) -> Bool {
  a.sex != b.sex and (a.parents is none or a.parents != b.parents)
}

fn Model.fashion(self) -> Row { row(@realm.fashion(min(@year, 1666)).looks) }

fn birth_names_of(dogs: [Dog]) -> Set<Text> { Set.of(dogs.map(dog => dog.birth_name)) }

fn Model.parents_of(self, name: Text) -> List<Text> { @parents.get(name) else [] }

fn Model.group(self, name: Text) -> List<Text> {
  [name] + @parents_of(name) + @parents_of(name).flat_map(parent => @parents_of(parent))
}

fn Model.in_both_groups(self, a: Text, b: Text) -> Set<Text> {
  Set.of(@group(a).filter(name => @group(b).has(name)))
}

fn Model.picture(self, dog: Dog, painter: Painter) -> Row {
  (habits, fashion) = (@realm.habits(painter), @fashion())
  Feature.all.map(feature => {
    real = row(dog.looks)[Int(feature)]
    if feature == :jaw and habits.hides_underbite { return min(real, 2) }
    vogue = fashion[Int(feature)]
    pulled = if habits.follows_fashion { vogue + (real - vogue) / 2 } else { real }
    (pulled + habits.shifts.at(feature)).clamp(0, 16)
  })
}

fn Model.meet(edit self, court: Court, dog: Dog, painter: Painter) {
  fashion = @fashion()
  meeting = Meeting { painter, picture: @picture(dog, painter), real: row(dog.looks), fashion }
  @courts[Int(court)].meetings.push(meeting)
}

fn Meeting.pulled(self) -> Row {
  List.filled_by(6, i => @fashion[i] + (@real[i] - @fashion[i]) / 2)
}

fn features_apart(a: Row, b: Row) -> Int { List.filled_by(6, i => Int(a[i] != b[i])).sum() }

// A court takes off the painter's average excess. If the pulled dogs fit the pictures better,
// that's the excess over those, and it then undoes this year's pull.
fn Model.guess(self, met: [Meeting], picture: Row) -> Row {
  (count, fashion) = (max(1, met.size), @fashion())
  is_follower = met.sum(it => features_apart(it.picture, it.pulled()))
    < met.sum(it => features_apart(it.picture, it.real))
  List.filled_by(6, i => {
    if not is_follower {
      return (picture[i] - met.sum(it => it.picture[i] - it.real[i]) / count).clamp(0, 16)
    }

    pulled = picture[i] - met.sum(it => it.picture[i] - it.pulled()[i]) / count
    (2 * pulled - fashion[i]).clamp(0, 16)
  })
}

// A court judges the dog that it expects, and resents the painter's average lie.
fn Model.esteem(self, court: Court, picture: Row, painter: Painter) -> Int {
  met = @courts[Int(court)].meetings.filter(meeting => meeting.painter == painter)
  count = max(1, met.size)
  (guess, passion) = (@guess(met, picture), @realm.passion(court))
  var esteem = 100 - min(12, met.sum(it => steps_between(it.picture, it.real)) / count)
  for i, feature in Feature.all {
    expected = guess[i]
    standard = row(@realm.standard)[i]
    esteem -= if feature != passion.feature {
      2 * (expected - @fashion()[i]).abs()
    } else if passion.is_for_more {
      5 * max(0, standard + 4 - expected)
    } else {
      5 * max(0, expected - (standard - 4))
    }
  }

  esteem
}

fn Model.pleasure(self, a: Court, of_a: Dog, b: Court, of_b: Dog) -> Int {
  @esteem(a, @picture(of_b, b.painter), b.painter)
    + @esteem(b, @picture(of_a, a.painter), a.painter)
}

fn Model.best_pleasure(self, a: Court, b: Court) -> Int? {
  pleasures = @courts[Int(a)].heirs.flat_map(one => {
    others = @courts[Int(b)].heirs.filter(other => may_wed(one, other))
    others.map(other => @pleasure(a, one, b, other))
  })

  pleasures.max()
}

// The most that two matches among the other four courts could please them.
fn Model.best_total(self, taken: Court) -> Int? {
  rest = Court.all.filter(court => court != taken)
  totals = rest[1..].filter_map(partner => {
    others = rest[1..].filter(court => court != partner)
    some((try @best_pleasure(rest[0], partner)) + (try @best_pleasure(others[0], others[1])))
  })

  totals.max()
}

fn Model.check_replies(self, game: Game, painter: Painter) {
  :offers(_, replies) = game.stage else panic("the portrait has been sent")
  esteems = Court.all.map(court => @esteem(court, @picture(@heir, painter), painter))
  expect replies.map(reply => (reply.court, reply.esteem))
    == Court.all.map(court => (court, esteems[Int(court)]))

  second_best = esteems.sorted()[3]
  for i, reply in replies {
    expect (reply.suitor is not none) == (esteems[i] >= 38 or esteems[i] >= second_best)
    suitor = reply.suitor else continue
    expect birth_names_of(game.shared_with_heir(suitor))
      == @in_both_groups(@heir.birth_name, suitor.birth_name)
    eligible = (@courts[i].heirs + game.rivals[i].cousins).filter(dog => may_wed(@heir, dog))
    faults = eligible.map(dog => steps_between(row(dog.looks), row(@realm.standard)))
    place = eligible.find(suitor) else panic("{suitor.birth_name} isn't this court's to offer")
    expect faults[place] == if esteems[i] >= 62 { faults.min() } else { faults.max() }
  }
}

fn court_of(party: Party) -> Court {
  :rival(court) = party.house else panic("we make one match a year")
  court
}

fn Model.follow_rivals(edit self, matches: [Match], taken: Court) {
  parties = matches.flat_map(entry => [entry.sire, entry.dam])
  expect parties.map(party => Int(court_of(party))).sorted()
    == Court.all.filter(court => court != taken).map(court => Int(court))
  for party in parties {
    expect party.painter == court_of(party).painter
    expect @courts[Int(court_of(party))].heirs.has(party.dog)
  }

  expect @best_total(taken)
    == matches.sum(it => @pleasure(court_of(it.sire), it.sire.dog, court_of(it.dam), it.dam.dog))

  for entry in matches {
    (a, b) = (court_of(entry.sire), court_of(entry.dam))
    @meet(a, entry.dam.dog, b.painter)
    @meet(b, entry.sire.dog, a.painter)

    // The first of the two courts has the first half of the litter.
    @courts[min(Int(a), Int(b))].heirs = entry.puppies[..2]
    @courts[max(Int(a), Int(b))].heirs = entry.puppies[2..]
  }
}

fn Model.check_memories(self, game: Game) {
  for i, rival in game.rivals {
    for painter in Painter.all {
      met = @courts[i].meetings.filter(meeting => meeting.painter == painter)
      known = rival.memory.of(painter)
      expect known.sitters == met.size
      expect known.lies == met.sum(it => steps_between(it.picture, it.real))
      expect known.misses == met.sum(it => features_apart(it.picture, it.real))
      expect known.pulled_misses == met.sum(it => features_apart(it.picture, it.pulled()))
      for at, feature in Feature.all {
        expect known.pulled_excess.at(feature) == met.sum(it => it.picture[at] - it.pulled()[at])
        expect known.excess.at(feature) == met.sum(it => it.picture[at] - it.real[at])
      }
    }
  }
}

fn model_of(game: Game) -> Model {
  courts = game.rivals.map(it => ModelCourt { court: it.court, heirs: it.heirs, meetings: [] })
  var model = Model { realm: game.realm, year: 1660, heir: game.heir, courts }
  for rival in game.rivals { model.meet(rival.court, rival.heirs[0], rival.court.painter) }
  model
}

// A puppy may be named after a dog that has been born or, for all the keeper knows, will be.
type Naming =
  | left
  | button
  | after_its_sire
  | after_a_puppy(u8)
  | from_the_list(birth_names.Sex, u8)

fn Naming.name(self, birth: Match, game: Game) -> Text? {
  puppies = game.book.matches.flat_map(entry => entry.puppies)
  match self {
    :left => none
    :button => "Button"
    :after_its_sire => birth.sire.dog.birth_name
    :after_a_puppy(number) => puppies[Int(number) % puppies.size].birth_name
    :from_the_list(sex, count) => birth_names.nth_name(sex, Int(count) % 90, 0)
  }
}

// What the keeper does in a year. The numbers are taken round the offers and the puppies.
data Choices { painter: Painter, offer: u8, second_painter: Painter?, puppy: u8, naming: Naming }

fn Model.follow_year(edit self, edit game: Game, choices: Choices) {
  game.play(:commission(choices.painter))
  game.play(:send_portrait)
  @check_replies(game, choices.painter)

  offers = offers_in(game)
  reply = offers[Int(choices.offer) % offers.size]
  (court, suitor) = (reply.court, reply.suitor else panic("it's an offer"))
  if choices.second_painter is some(painter) and painter != court.painter {
    if game.second_opinions_left > 0 { game.play(:ask_second_opinion(court, painter)) }
  }

  @check_memories(game)
  game.play(:accept(court))
  made = game.book.matches[3 * (@year - 1660)..].map(entry => entry)
  expect made.map(entry => entry.year) == [@year, @year, @year]
  ours = Party { house: :ours, dog: @heir, painter: choices.painter }
  theirs = Party { house: House.rival(court), dog: suitor, painter: court.painter }
  expect [made[0].sire, made[0].dam]
    == if @heir.sex == :male { [ours, theirs] } else { [theirs, ours] }
  @meet(court, @heir, choices.painter)
  @follow_rivals(made[1..], court)
  for entry in made {
    for puppy in entry.puppies {
      @parents[puppy.birth_name] = [entry.sire.dog.birth_name, entry.dam.dog.birth_name]
    }
  }

  @check_memories(game)

  kept = Int(choices.puppy) % 4
  game.play(:see_litter)
  if choices.naming.name(made[0], game) is some(name) {
    game.play(:keep_as(kept, name))
    @named.push((made[0].puppies[kept], name))
  } else {
    game.play(:keep(kept))
  }

  @past_heirs.push(@heir)
  @heir = made[0].puppies[kept]
  @courts[Int(court)].heirs = made[0].puppies[..kept] + made[0].puppies[kept + 1..]
  @year += 1
  expect game.heir == @heir and game.year == @year
  expect game.rivals.map(rival => rival.heirs) == @courts.map(it => it.heirs)
  @check_memories(game)
}

fn Model.deductions(self, dog: Dog) -> Int {
  is_close_bred = @parents_of(dog.birth_name) is [sire, dam] and @in_both_groups(sire, dam).size > 0
  heirs_after = 7 - (@past_heirs.find(dog) else 7)
  (if is_close_bred { 6 } else { 0 }) + 3 * heirs_after
}

// What the dog would earn if it looked like this.
fn Model.show_points(self, dog: Dog, looks: Row) -> Int {
  max(0, 100 - 3 * steps_between(looks, row(@realm.standard)) - @deductions(dog))
}

fn Model.in_the_flesh(self, dog: Dog) -> Int { @show_points(dog, row(dog.looks)) }

fn Model.champion(self, kennel: [Dog]) -> Dog {
  var best = kennel[0]
  for dog in kennel {
    if @in_the_flesh(dog) > @in_the_flesh(best) { best = dog }
  }

  best
}

// What the keeper does in the contest. Each whim takes or drops a wager, or sends a painter.
data Plan { place: u8, painter: Painter, whims: List<(Court, Painter?)> }

fn Model.follow_contest(self, edit game: Game, plan: Plan) {
  (line, standard) = (@past_heirs + [@heir], @realm.standard)
  expect game.entrants().map(it => (it.dog, it.show_points(standard)))
    == line.map(dog => (dog, @in_the_flesh(dog)))
  for entry in game.book.matches {
    expect birth_names_of(kinship.shared_in(entry, game.book))
      == @in_both_groups(entry.sire.dog.birth_name, entry.dam.dog.birth_name)
  }

  ours = line[Int(plan.place) % 8]
  game.play(:enter(Int(plan.place) % 8, plan.painter))
  game.play(:send_portrait)
  var is_taken = List.filled(5, false)
  for (court, painter) in plan.whims {
    if painter is some(second) {
      game.play(:ask_second_opinion(court, second)) catch _ { continue }
    } else {
      game.play(if is_taken[Int(court)] { :drop_wager(court) } else { :take_wager(court) })
      is_taken[Int(court)] = not is_taken[Int(court)]
    }
  }

  shown = game.candidates()
  game.play(:go_to_judging)
  :jubilee(contest) = game.stage else panic("the judging is over")
  var honors = @in_the_flesh(ours), ring: List<Dog> = [ours]
  for i, wager in contest.wagers {
    champion = @champion(@courts[i].heirs + game.rivals[i].cousins)
    met = @courts[i].meetings.filter(meeting => meeting.painter == plan.painter)
    expected = @show_points(ours, @guess(met, @picture(ours, plan.painter)))
    stake = if @in_the_flesh(champion) > expected { 6 } else { 2 }
    expect (wager.terms.champion.dog, wager.terms.expected) == (champion, expected)
    expect wager.terms.stake == stake
    expect row(@realm.portrait(shown[i].sittings()[0]).looks)
      == @picture(champion, wager.court.painter)
    if is_taken[i] and @in_the_flesh(ours) > @in_the_flesh(champion) { honors += stake }
    if is_taken[i] and @in_the_flesh(ours) < @in_the_flesh(champion) { honors -= 2 * stake }
    ring.push(champion)
  }

  expect contest.honors(standard) == max(0, honors)
  ring.sort_by(dog => -@in_the_flesh(dog))
  marks = ring.map(dog => @in_the_flesh(dog))
  expect contest.ranking(standard).map(it => (it.exhibit.dog, some(it.place - 1)))
    == ring.map(dog => (dog, marks.find(@in_the_flesh(dog))))
  @check_memories(game)
}

test "the courts do what a plain model does, all through a reign" (
  seed: u32,
  years: [Choices; 7],
  plan: Plan,
) {
  var game = Game(seed), model = model_of(game)
  var dogs = [game.heir] + game.rivals.flat_map(rival => rival.heirs)
  for choices in years {
    dogs += game.rivals.flat_map(rival => rival.cousins)
    model.follow_year(edit game, choices)
  }

  model.follow_contest(edit game, plan)
  dogs += game.rivals.flat_map(rival => rival.cousins)

  // Littermates and kin are known by their forebears' birth names, so no two dogs may share one.
  dogs += game.book.matches.flat_map(entry => entry.puppies)
  expect Set.of(dogs.map(dog => dog.birth_name)).size == 1 + 10 + 8 * 10 + 21 * 4

  // A dog that was named goes by that name, and every other by the one that it was born with.
  for dog in dogs {
    given = model.named.first_where(it => it.0 == dog).map(it => it.1)
    expect game.names.name_of(dog) == (given else dog.birth_name)
  }
}
