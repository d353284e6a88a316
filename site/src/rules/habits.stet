// How a painter lies, and how the lie is undone. The keeper's notes on a painter are a guess at
// that painter's habits, so they have the same type.
import ./looks {
  Feature, Features, Looks, Measure, by_feature, level_jaw, on_scale, points, pull, top_measure,
  undo_pull,
}

pub const max_shift = 6

pub type Shift = Int where -max_shift <= it <= max_shift

pub data Habits {
  // What is added to each feature of every sitter.
  shifts: Features<Shift> = by_feature(_ => 0),
  hides_underbite: Bool = false,
  // Whether every feature is first pulled halfway toward the year's fashion.
  follows_fashion: Bool = false,
}

pub const honest = Habits {}

pub fn Habits.hides(self, feature: Feature) -> Bool { @hides_underbite and feature == :jaw }

pub fn Habits.with_shift(self, feature: Feature, shift: Shift) -> Habits {
  shifts = by_feature(other => if other == feature { shift } else { @shifts.at(other) })
  Habits { ..self, shifts }
}

// The picture that a painter with these habits makes of a sitter.
pub fn Habits.paint(self, sitter: Looks, fashion: Looks) -> Looks {
  claim if self == honest { result == sitter }
  claim if @hides_underbite { result.jaw <= level_jaw }

  // Halfway is rounded toward the fashion, and a shift stops at the end of the scale.
  claim every feature: Feature {
    (real, vogue, shift) = (sitter.at(feature), fashion.at(feature), @shifts.at(feature))
    result.at(feature)
      == if @hides_underbite and feature == :jaw {
        min(real, 2)
      } else if @follows_fashion {
        (vogue + (real - vogue) / 2 + shift).clamp(0, 16)
      } else {
        (real + shift).clamp(0, 16)
      }
  }

  by_feature(feature => @paint_feature(feature, sitter.at(feature), fashion.at(feature)))
}

fn Habits.paint_feature(self, feature: Feature, real: Measure, fashion: Measure) -> Measure {
  if @hides(feature) { return min(real, level_jaw) }
  pulled: Int = if @follows_fashion { pull(real, fashion) } else { real }
  on_scale(pulled + @shifts.at(feature))
}

// The sitter who would be behind a picture, if its painter had these habits. A hidden underbite
// leaves no trace, so that jaw stays as it was painted.
pub fn Habits.correct(self, picture: Looks, fashion: Looks) -> Looks {
  claim if self == honest { result == picture }

  by_feature(feature => @correct_feature(feature, picture.at(feature), fashion.at(feature)))
}

fn Habits.correct_feature(self, feature: Feature, painted: Measure, fashion: Measure) -> Measure {
  if @hides(feature) { return painted }
  pulled = painted - @shifts.at(feature)
  if @follows_fashion { undo_pull(pulled, fashion) } else { on_scale(pulled) }
}

// Whether the picture has lost this feature's measure, so that no correction can bring it back.
pub fn Habits.obscures(self, picture: Looks, feature: Feature) -> Bool {
  (painted, shift) = (picture.at(feature), @shifts.at(feature))
  if @hides(feature) { return painted >= level_jaw }
  (shift > 0 and painted == top_measure) or (shift < 0 and painted == 0)
}

// How far a corrected picture can be relied on.
pub type Certainty = exact | at_best | rough

pub fn Habits.certainty(self, picture: Looks) -> Certainty {
  if @follows_fashion { return :rough }
  if Feature.all.any(feature => @obscures(picture, feature)) { :at_best } else { :exact }
}

// A painter has no favorites. Sitters who are alike in a feature are painted alike in it, whatever
// else differs between them, and the one who has less of it is never given more.
pub proof fn treats_sitters_alike(habits: Habits, a: Looks, b: Looks, fashion: Looks, f: Feature) {
  spec painted_a = habits.paint(a, fashion).at(f)
  spec painted_b = habits.paint(b, fashion).at(f)
  claim if a.at(f) == b.at(f) { painted_a == painted_b }
  claim if a.at(f) <= b.at(f) { painted_a <= painted_b }
}

// True notes give back each feature that the page doesn't call unknown. The pull of fashion is
// rounded, which can cost one step.
pub proof fn true_notes_find_the_dog(habits: Habits, sitter: Looks, fashion: Looks, f: Feature) {
  spec picture = habits.paint(sitter, fashion)
  spec error = (habits.correct(picture, fashion).at(f) - sitter.at(f)).abs()
  claim if not habits.obscures(picture, f) {
    error <= if habits.follows_fashion { 1 } else { 0 }
  }
}

// Nothing is called unknown without cause: some other sitter would have had the same picture.
pub proof fn only_the_lost_is_unknown(habits: Habits, sitter: Looks, fashion: Looks, f: Feature) {
  spec picture = habits.paint(sitter, fashion)
  claim if habits.obscures(picture, f) and not habits.follows_fashion {
    any other: Measure {
      other != sitter.at(f) and habits.paint_feature(f, other, fashion.at(f)) == picture.at(f)
    }
  }
}

// With true notes, a correction that's given as exact is the real dog, and no dog is worth more
// than the points that are given as its best case.
pub proof fn true_notes_keep_their_word(
  habits: Habits,
  sitter: Looks,
  fashion: Looks,
  standard: Looks,
) {
  spec picture = habits.paint(sitter, fashion)
  spec corrected = habits.correct(picture, fashion)
  claim if habits.certainty(picture) == :exact { corrected == sitter }
  claim if habits.certainty(picture) == :at_best and habits.leaves_room_for(standard) {
    points(sitter, standard) <= points(corrected, standard)
  }
}

// A perfect dog's jaw is level, and no shift would carry such a dog past the end of the scale.
pub fn Habits.leaves_room_for(self, standard: Looks) -> Bool {
  standard.jaw == level_jaw
    and Feature.all.all(feature => 0 <= standard.at(feature) + @shifts.at(feature) <= top_measure)
}
