// Real dogs, and what they hand down. Nothing in this file knows that portraits exist.
import random
import ./birth_names { Sex, nth_name }
import ./looks { Feature, Looks, Measure, by_feature, on_scale }

pub const litter_size = 4

// How far a puppy's feature can stray outside the range between its parents'.
pub const max_stray = 1

pub type Coat = blenheim | ruby | tricolor | black_and_tan | liver | lemon
pub data Parents { sire: Text, dam: Text }

// No other dog of the reign has its `birth_name`, so the rules know it by that. The page calls it
// by `reign.name_of`. A dog from the provinces has no parents on record.
pub data Dog { key birth_name: Text, sex: Sex, coat: Coat, looks: Looks, parents: Parents? = none }

pub fn are_littermates(a: Dog, b: Dog) -> Bool { a.parents is not none and a.parents == b.parents }

pub fn can_marry(a: Dog, b: Dog) -> Bool {
  claim result == (a.sex != b.sex and (a.parents is none or a.parents != b.parents))

  a.sex != b.sex and not are_littermates(a, b)
}

// The one step is written out, so that the claims don't follow a change to `max_stray`.
pub fn takes_after(puppy: Dog, sire: Dog, dam: Dog) -> Bool {
  puppy.parents == Parents { sire: sire.birth_name, dam: dam.birth_name }
    and (puppy.coat == sire.coat or puppy.coat == dam.coat)
    and Feature.all.all(feature => {
      (his, hers) = (sire.looks.at(feature), dam.looks.at(feature))
      min(his, hers) - 1 <= puppy.looks.at(feature) <= max(his, hers) + 1
    })
}

// The source of every dog in a reign, and of the luck that goes into each.
pub type Nursery { rng: random.Rng, first_name: Int, males: Int = 0, females: Int = 0 }

pub fn Nursery.new(take rng: random.Rng) -> Nursery {
  var luck = rng
  first_name = luck.below(1000)
  Nursery { rng: luck, first_name }
}

// A dog from the provinces, within `spread` steps of the local stock in each feature.
pub fn Nursery.foundling(edit self, sex: Sex, coat: Coat, stock: Looks, spread: Int) -> Dog {
  claim result.sex == sex and result.parents is none

  looks = by_feature(feature => on_scale(stock.at(feature) + @rng.between(-spread, spread)))
  Dog { birth_name: @next_name(sex), sex, coat, looks }
}

// A stock in which each feature has had this chance of being bred true to the standard.
pub fn Nursery.improved(edit self, stock: Looks, standard: Looks, chance: F64) -> Looks {
  by_feature(feature => if @rng.chance(chance) { standard.at(feature) } else { stock.at(feature) })
}

// Every litter has sons and daughters in turn, so that either line can go on.
pub fn Nursery.litter(edit self, sire: Dog, dam: Dog) -> List<Dog> {
  claim result.size == litter_size
  claim every puppy in result { takes_after(puppy, sire, dam) }

  var puppies = List<Dog>()
  for i in 0..litter_size {
    puppies.push(@puppy(if i % 2 == 0 { :male } else { :female }, sire, dam))
  }

  puppies
}

// The litter that these two would have next. It's for claims, which can't call `litter` itself.
pub fn Nursery.next_litter(self, sire: Dog, dam: Dog) -> List<Dog> {
  var nursery = copy self
  nursery.litter(sire, dam)
}

fn Nursery.puppy(edit self, sex: Sex, sire: Dog, dam: Dog) -> Dog {
  claim takes_after(result, sire, dam)

  looks = by_feature(feature => @inherit(sire.looks.at(feature), dam.looks.at(feature)))
  coat = if @rng.below(2) == 0 { sire.coat } else { dam.coat }
  parents = Parents { sire: sire.birth_name, dam: dam.birth_name }
  Dog { birth_name: @next_name(sex), sex, coat, looks, parents }
}

// A feature usually comes whole from one parent. Were it always a blend, all dogs would soon look
// the same.
fn Nursery.inherit(edit self, his: Measure, hers: Measure) -> Measure {
  claim min(his, hers) - max_stray <= result <= max(his, hers) + max_stray

  handed_down = match @rng.below(5) {
    0 | 1 => his
    2 | 3 => hers
    else => (his + hers) / 2
  }

  stray = if @rng.below(2) == 0 { @rng.between(-max_stray, max_stray) } else { 0 }
  on_scale(handed_down + stray)
}

fn Nursery.next_name(edit self, sex: Sex) -> Text {
  edit count = if sex == :male { @males } else { @females }
  count += 1
  nth_name(sex, count - 1, @first_name)
}

test "across many litters, each parent hands down a feature about as often as the other" {
  var nursery = Nursery(random.new(1))
  sire = nursery.foundling(:male, :ruby, by_feature(_ => 2), 0)
  dam = nursery.foundling(:female, :liver, by_feature(_ => 14), 0)
  puppies = List.filled_by(250, _ => nursery.litter(sire, dam)).flat_map(litter => litter)
  for feature in Feature.all {
    expect 340 < puppies.count(puppy => puppy.looks.at(feature) <= 3) < 460
    expect 340 < puppies.count(puppy => puppy.looks.at(feature) >= 13) < 460
  }

  expect 440 < puppies.count(puppy => puppy.coat == :ruby) < 560
  expect puppies.count(puppy => puppy.sex == :male) == 500
}

test "littermates can't marry, but strangers from the provinces can" {
  var nursery = Nursery(random.new(1))
  sire = nursery.foundling(:male, :ruby, by_feature(_ => 8), 2)
  dam = nursery.foundling(:female, :liver, by_feature(_ => 8), 2)
  litter = nursery.litter(sire, dam)
  expect can_marry(sire, dam) and not can_marry(sire, sire)
  expect not can_marry(litter[0], litter[1])
}
