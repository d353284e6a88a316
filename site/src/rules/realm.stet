// All that is settled when a reign begins: the Queen's standard, each year's fashion, each court's
// stock and passion, and each painter's habits.
import random { Rng }
import ./breeding { Dog }
import ./habits { Habits, Shift }
import ./houses { Court, Painter }
import ./judging { Liking, Portrait, Taste }
import ./looks { Feature, Looks, by_feature, level_jaw, on_scale }

pub const first_year = 1660
pub const years_in_reign = 7
pub const jubilee_year = first_year + years_in_reign

const flaw_size = 4
const craze_size = 5
const family_underbite = 9

// Nobody wants more or less of a jaw than a level one, so tastes differ only in these.
const matters_of_taste: List<Feature> = [:ears, :muzzle, :eyes, :brow, :figure]

// A year in which portraits are painted: one with matches to make, or the Jubilee's.
pub type Year = Int where first_year <= it <= jubilee_year

pub data Fashion { crazes: List<Liking>, looks: Looks }

// A dog sat for a painter. The portrait isn't kept, since `Realm.portrait` gives it.
pub data Sitting { sitter: Dog, painter: Painter, year: Year }

pub type Realm {
  pub readonly standard: Looks,
  pub readonly our_stock: Looks,
  fashions: List<Fashion>,
  // These three are in the order of `Court.all`, and of `Painter.all`.
  stocks: List<Looks>,
  passions: List<Liking>,
  painters: List<Habits>,
}
  claim @fashions.size == years_in_reign
  claim @stocks.size == 5 and @passions.size == 5 and @painters.size == 5

// The last year's fashion lasts through the Jubilee.
pub fn Realm.fashion(self, year: Year) -> Fashion {
  @fashions[min(year, jubilee_year - 1) - first_year]
}

pub proof fn the_last_fashion_lasts(realm: Realm) {
  claim realm.fashion(1667) == realm.fashion(1666)
}

pub fn Realm.stock(self, court: Court) -> Looks { @stocks[Int(court)] }

pub fn Realm.passion(self, court: Court) -> Liking { @passions[Int(court)] }

pub fn Realm.habits(self, painter: Painter) -> Habits { @painters[Int(painter)] }

pub fn Realm.taste(self, court: Court, year: Year) -> Taste {
  claim never panics
  claim result.fashion == @fashion(year).looks and result.passion == @passion(court)

  passion = @passion(court)
  prized = on_scale(@standard.at(passion.feature) + flaw_size * passion.direction())
  Taste { fashion: @fashion(year).looks, passion, prized }
}

// Every portrait in the game comes from here.
pub fn Realm.portrait(self, sitting: Sitting) -> Portrait {
  claim never panics
  claim result.painter == sitting.painter
  claim result.looks
    == @habits(sitting.painter).paint(sitting.sitter.looks, @fashion(sitting.year).looks)

  fashion = @fashion(sitting.year).looks
  looks = @habits(sitting.painter).paint(sitting.sitter.looks, fashion)
  Portrait { painter: sitting.painter, looks }
}

pub fn Realm.new(edit rng: Rng) -> Realm {
  standard = Looks {
    ears: on_scale(rng.between(8, 11)),
    muzzle: on_scale(rng.between(6, 9)),
    jaw: level_jaw,
    eyes: on_scale(rng.between(7, 10)),
    brow: on_scale(rng.between(6, 10)),
    figure: on_scale(rng.between(6, 9)),
  }

  painters = invent_painters(edit rng)
  stocks = painters.map(habits => stock_to_flatter(edit rng, standard, habits))
  passions = Court.all.map(court => invent_passion(edit rng, painters, court))
  fashions = List.filled_by(years_in_reign, _ => invent_fashion(edit rng, standard))
  our_stock = Looks { ..pushed(standard, invent_likings(edit rng, 4), flaw_size), jaw: 7 }
  Realm { standard, our_stock, fashions, stocks, passions, painters }
}

fn invent_likings(edit rng: Rng, count: Size) -> List<Liking> {
  features = rng.sample(matters_of_taste, count)
  features.map(feature => Liking { feature, is_for_more: rng.below(2) == 0 })
}

fn pushed(looks: Looks, likings: [Liking], steps: Int) -> Looks {
  by_feature(feature => {
    push = likings.sum(it => if it.feature == feature { it.direction() } else { 0 })
    on_scale(looks.at(feature) + steps * push)
  })
}

fn invent_fashion(edit rng: Rng, standard: Looks) -> Fashion {
  crazes = invent_likings(edit rng, 2)
  Fashion { looks: pushed(standard, crazes, craze_size), crazes }
}

// Every reign has each kind of liar, but who is which has to be found out afresh.
fn invent_painters(edit rng: Rng) -> List<Habits> {
  is_fifth_fashionable = rng.below(2) == 0
  fifth = Habits {
    follows_fashion: is_fifth_fashionable,
    hides_underbite: not is_fifth_fashionable,
  }

  var painters: List<Habits> = [
    with_shifts(edit rng, Habits { hides_underbite: true }, 2),
    Habits { follows_fashion: true },
    with_shifts(edit rng, Habits {}, 1),
    with_shifts(edit rng, Habits {}, 3),
    with_shifts(edit rng, fifth, 1),
  ]

  rng.shuffle(edit painters)
  painters
}

fn with_shifts(edit rng: Rng, plain: Habits, count: Size) -> Habits {
  var habits = plain
  for liking in invent_likings(edit rng, count) {
    habits = habits.with_shift(liking.feature, rng.between(3, 5) * liking.direction())
  }

  habits
}

// A court keeps the painter who covers its family's faults. One fault is added that may show.
fn stock_to_flatter(edit rng: Rng, standard: Looks, habits: Habits) -> Looks {
  covered = by_feature(feature => {
    if habits.hides(feature) {
      on_scale(family_underbite)
    } else {
      on_scale(standard.at(feature) - habits.shifts.at(feature))
    }
  })

  pushed(covered, invent_likings(edit rng, if habits.follows_fashion { 3 } else { 1 }), flaw_size)
}

// A court's passion is for something that a foreign painter exaggerates, so there's always a
// painter who could win it over.
fn invent_passion(edit rng: Rng, painters: [Habits], court: Court) -> Liking {
  var exaggerations = List<Liking>()
  for i, habits in painters {
    for feature in matters_of_taste {
      shift = habits.shifts.at(feature)
      if shift != 0 and i != Int(court.painter) {
        exaggerations.push(Liking { feature, is_for_more: shift > 0 })
      }
    }
  }

  rng.choice(exaggerations) else panic("four of the painters have shifts")
}
