// Checking the keeper's notes against a portrait whose sitter has been seen.
import ./habits { Habits }
import ./looks { Feature, gap, top_measure }
import ./realm { Realm, Sitting }

// The features in which the portrait isn't what the notes predict, worst first. It's worked out
// forward, from the dog, since a correction can't undo rounding or a hidden jaw.
pub fn unexplained(notes: Habits, sitting: Sitting, realm: Realm) -> List<Feature> {
  claim if notes == realm.habits(sitting.painter) { result.is_empty() }
  claim result.is_empty()
    == (notes.paint(sitting.sitter.looks, realm.fashion(sitting.year).looks)
      == realm.portrait(sitting).looks)

  picture = realm.portrait(sitting).looks
  predicted = notes.paint(sitting.sitter.looks, realm.fashion(sitting.year).looks)
  wrong = Feature.all.filter(feature => picture.at(feature) != predicted.at(feature))
  wrong.sorted_by(feature => -gap(picture, predicted, feature))
}

// The features that are painted at an end of the scale, where marks of several sizes may fit.
pub fn in_doubt(sitting: Sitting, realm: Realm) -> List<Feature> {
  picture = realm.portrait(sitting).looks
  Feature.all.filter(feature => picture.at(feature) == 0 or picture.at(feature) == top_measure)
}

// Once both boxes are ticked rightly, marks that explain a portrait are the painter's true ones,
// in each feature that isn't hidden or in doubt.
pub proof fn fitting_marks_are_true(notes: Habits, sitting: Sitting, realm: Realm, f: Feature) {
  spec truth = realm.habits(sitting.painter)
  claim if unexplained(notes, sitting, realm).is_empty()
      and notes.follows_fashion == truth.follows_fashion
      and notes.hides_underbite == truth.hides_underbite {
    notes.shifts.at(f) == truth.shifts.at(f) or truth.hides(f) or in_doubt(sitting, realm).has(f)
  }
}

pub type Hint =
  | fashion(is_followed: Bool)
  | underbite(is_hidden: Bool)
  | feature(Feature, has_too_much: Bool)
  | boxes_are_right

// The kennel boy gossips with the apprentices, so he's never wrong. Sliders alone can often fit a
// portrait, so he goes on checking the boxes once it's explained.
pub fn hint(notes: Habits, sitting: Sitting, realm: Realm) -> Hint {
  truth = realm.habits(sitting.painter)
  if notes.follows_fashion != truth.follows_fashion { return :fashion(truth.follows_fashion) }
  worst = unexplained(notes, sitting, realm).first() else {
    if notes.hides_underbite != truth.hides_underbite { return :underbite(truth.hides_underbite) }
    return :boxes_are_right
  }

  if notes.hides(worst) != truth.hides(worst) { return :underbite(truth.hides_underbite) }
  :feature(worst, notes.shifts.at(worst) < truth.shifts.at(worst))
}

// Whatever the kennel boy says is true. Of marks that fit, he speaks only of the boxes, and of the
// fashion's first.
pub proof fn hints_are_true(notes: Habits, sitting: Sitting, realm: Realm) {
  spec truth = realm.habits(sitting.painter)
  spec fits = unexplained(notes, sitting, realm).is_empty()
  claim (hint(notes, sitting, realm) is :fashion(_))
    == (notes.follows_fashion != truth.follows_fashion)
  claim match hint(notes, sitting, realm) {
    :fashion(is_followed) => is_followed == truth.follows_fashion
    :underbite(is_hidden) =>
      is_hidden == truth.hides_underbite and is_hidden != notes.hides_underbite
    :feature(f, has_too_much) => {
      (marked, real) = (notes.shifts.at(f), truth.shifts.at(f))
      not fits and not truth.hides(f) and if has_too_much { marked < real } else { marked > real }
    }
    :boxes_are_right => fits
      and notes.follows_fashion == truth.follows_fashion
      and notes.hides_underbite == truth.hides_underbite
  }
}
