// What a spaniel looks like: six features, each measured on the same scale.

pub const top_measure = 16

// A jaw of this measure closes neatly, and anything more is an underbite.
pub const level_jaw = 2

pub type Measure = Int where 0 <= it <= top_measure
pub type Feature = ears | muzzle | jaw | eyes | brow | figure

// One value for each feature.
pub data Features<T: Copy> { ears: T, muzzle: T, jaw: T, eyes: T, brow: T, figure: T }

pub type Looks = Features<Measure>

pub fn by_feature<T: Copy>(value: fn(Feature) -> T) -> Features<T> {
  Features {
    ears: value(:ears),
    muzzle: value(:muzzle),
    jaw: value(:jaw),
    eyes: value(:eyes),
    brow: value(:brow),
    figure: value(:figure),
  }
}

pub fn Features.at(self, feature: Feature) -> T {
  match feature {
    :ears => @ears
    :muzzle => @muzzle
    :jaw => @jaw
    :eyes => @eyes
    :brow => @brow
    :figure => @figure
  }
}

// The nearest measure to a number that may have run off either end of the scale.
pub fn on_scale(number: Int) -> Measure { number.clamp(0, top_measure) }

pub fn gap(a: Looks, b: Looks, feature: Feature) -> Int { (a.at(feature) - b.at(feature)).abs() }

pub fn distance(a: Looks, b: Looks) -> Int { Feature.all.sum(feature => gap(a, b, feature)) }

// How many features aren't the same in both.
pub fn differences(a: Looks, b: Looks) -> Int {
  claim result == Feature.all.sum(feature => Int(a.at(feature) != b.at(feature)))

  Feature.all.count(feature => a.at(feature) != b.at(feature))
}

// A measure that's pulled halfway to the fashion, and rounded toward it.
pub fn pull(real: Measure, fashion: Measure) -> Measure { fashion + (real - fashion) / 2 }

// The measure before that pull, to within a step.
pub fn undo_pull(pulled: Int, fashion: Measure) -> Measure {
  on_scale(fashion + (pulled - fashion) * 2)
}

// Points out of 100. Each step away from the standard, in any feature, costs three.
pub fn points(looks: Looks, standard: Looks) -> Int {
  claim 0 <= result <= 100
  claim (result == 100) == (looks == standard)

  max(0, 100 - 3 * distance(looks, standard))
}

test "points are lost on either side of the standard" {
  standard = Looks { ears: 10, muzzle: 5, jaw: 2, eyes: 9, brow: 8, figure: 7 }
  expect points(Looks { ..standard, ears: 12, muzzle: 2 }, standard) == 85
  expect points(by_feature(_ => on_scale(99)), standard) == 0
}
