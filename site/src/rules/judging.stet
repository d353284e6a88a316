// How a rival court judges an offer. It's given a portrait, and never the dog.
import ./houses { Painter }
import ./looks {
  Feature, Features, Looks, Measure, by_feature, differences, distance, gap, on_scale, pull,
  undo_pull,
}

pub const smitten_esteem = 62
pub const civil_esteem = 38
const max_mistrust = 12

pub data Portrait { painter: Painter, looks: Looks }

// A liking for more of a feature, or for less of it.
pub data Liking { feature: Feature, is_for_more: Bool }

pub fn Liking.direction(self) -> Int {
  if @is_for_more { 1 } else { -1 }
}

// A court wants the year's fashion, except in the one feature that is its passion. There it wants
// the `prized` measure, or better.
pub data Taste { fashion: Looks, passion: Liking, prized: Measure }

fn Taste.faults(self, looks: Looks) -> Int {
  claim result >= 0

  // A court finds no fault with just the dogs that it wants.
  claim (result == 0) == every feature: Feature {
    if feature != @passion.feature {
      looks.at(feature) == @fashion.at(feature)
    } else if @passion.is_for_more {
      looks.at(feature) >= @prized
    } else {
      looks.at(feature) <= @prized
    }
  }

  Feature.all.sum(feature => {
    if feature == @passion.feature {
      5 * max(0, (@prized - looks.at(feature)) * @passion.direction())
    } else {
      2 * (looks.at(feature) - @fashion.at(feature)).abs()
    }
  })
}

// What a court has learned by meeting one painter's sitters. `excess` adds up how much more of each
// feature the pictures showed, `lies` how far off they were in all, and `misses` in how many
// features.
pub type Experience {
  pub readonly sitters: Size = 0,
  pub readonly excess: Features<Int> = by_feature(_ => 0),
  pub readonly lies: Size = 0,
  pub readonly misses: Size = 0,
  // These two set each picture beside its sitter as the fashion of its own year would pull it.
  pub readonly pulled_excess: Features<Int> = by_feature(_ => 0),
  pub readonly pulled_misses: Size = 0,
}
  // A court holds nothing against a painter but what it has seen. No picture is over 96 steps off.
  claim @lies <= 96 * @sitters
  claim every feature: Feature { -@lies <= @excess.at(feature) <= @lies }
  claim (@misses == 0) == (@lies == 0) and @pulled_misses <= 6 * @sitters
  claim every feature: Feature { @pulled_excess.at(feature).abs() <= 16 * @pulled_misses }

pub fn Experience.suspects_fashion(self) -> Bool { @pulled_misses < @misses }

// The dog that the court expects, once it has taken off the painter's usual excess, and undone the
// pull of this year's fashion if it suspects one.
pub fn Experience.see_through(self, picture: Looks, fashion: Looks) -> Looks {
  claim if @sitters == 0 { result == picture }
  claim every feature: Feature {
    (painted, vogue) = (picture.at(feature), fashion.at(feature))
    if @sitters > 0 {
      result.at(feature)
        == if @pulled_misses < @misses {
          (vogue + 2 * (painted - @pulled_excess.at(feature) / @sitters - vogue)).clamp(0, 16)
        } else {
          (painted - @excess.at(feature) / @sitters).clamp(0, 16)
        }
    }
  }

  if @sitters == 0 { return picture }
  by_feature(feature => {
    if @suspects_fashion() {
      undo_pull(picture.at(feature) - @pulled_excess.at(feature) / @sitters, fashion.at(feature))
    } else {
      on_scale(picture.at(feature) - @excess.at(feature) / @sitters)
    }
  })
}

// A court resents the painter's average lie, rounded down, and by 12 at most.
pub fn Experience.mistrust(self) -> Int {
  claim result == if @sitters == 0 { 0 } else { min(12, @lies / @sitters) }

  if @sitters == 0 { 0 } else { min(max_mistrust, @lies / @sitters) }
}

// This experience is `before`, with one more meeting, which counts as much as those before it.
spec fn Experience.adds_meeting(
  self,
  before: Experience,
  picture: Looks,
  real: Looks,
  fashion: Looks,
) -> Bool {
  @sitters == before.sitters + 1
    and @lies == before.lies + distance(picture, real)
    and @misses == before.misses + differences(picture, real)
    and @pulled_misses == before.pulled_misses + differences(picture, pulled_by(fashion, real))
    and every f: Feature {
      @excess.at(f) == before.excess.at(f) + picture.at(f) - real.at(f)
        and @pulled_excess.at(f)
          == before.pulled_excess.at(f) + picture.at(f) - pulled_by(fashion, real).at(f)
    }
}

fn pulled_by(fashion: Looks, real: Looks) -> Looks {
  claim every f: Feature {
    result.at(f) == fashion.at(f) + (real.at(f) - fashion.at(f)) / 2
  }

  by_feature(feature => pull(real.at(feature), fashion.at(feature)))
}

// `fashion` is that of the year in which the picture was painted.
pub fn Experience.after_meeting(self, picture: Looks, real: Looks, fashion: Looks) -> Experience {
  claim result.adds_meeting(self, picture, real, fashion)

  pulled = pulled_by(fashion, real)
  Experience {
    sitters: @sitters + 1,
    excess: by_feature(feature => @excess.at(feature) + picture.at(feature) - real.at(feature)),
    lies: @lies + distance(picture, real),
    misses: @misses + differences(picture, real),
    pulled_excess: by_feature(
      feature => @pulled_excess.at(feature) + picture.at(feature) - pulled.at(feature)
    ),
    pulled_misses: @pulled_misses + differences(picture, pulled),
  }
}

// A court's experience of every painter.
pub type Memory { experiences: Map<Painter, Experience> }

pub fn Memory.new() -> Memory {
  claim every painter: Painter { result.of(painter) == Experience {} }

  Memory { experiences: Map() }
}

pub fn Memory.of(self, painter: Painter) -> Experience {
  @experiences.get(painter) else Experience {}
}

// This memory is `before`, with just one more meeting, which counts against its own painter alone.
pub spec fn Memory.adds_meeting(
  self,
  before: Memory,
  portrait: Portrait,
  real: Looks,
  fashion: Looks,
) -> Bool {
  @of(portrait.painter).adds_meeting(before.of(portrait.painter), portrait.looks, real, fashion)
    and (every other: Painter { other == portrait.painter or @of(other) == before.of(other) })
}

// The court sets a portrait beside the dog that has arrived, and beside that year's fashion.
pub fn Memory.meet(edit self, portrait: Portrait, real: Looks, fashion: Looks) {
  claim @adds_meeting(old self, portrait, real, fashion)
  claim @of(portrait.painter)
    == (old self).of(portrait.painter).after_meeting(portrait.looks, real, fashion)

  @experiences[portrait.painter] =
    @of(portrait.painter).after_meeting(portrait.looks, real, fashion)
}

pub fn Memory.esteem(self, portrait: Portrait, taste: Taste) -> Int {
  spec known = @of(portrait.painter)
  claim result
    == 100 - taste.faults(known.see_through(portrait.looks, taste.fashion)) - known.mistrust()

  experience = @of(portrait.painter)
  100 - taste.faults(experience.see_through(portrait.looks, taste.fashion)) - experience.mistrust()
}

pub type Verdict = smitten | civil | cold

pub fn verdict_for(esteem: Int) -> Verdict {
  claim (result == :smitten) == (esteem >= 62) and (result == :cold) == (esteem < 38)

  if esteem >= smitten_esteem { :smitten } else if esteem >= civil_esteem { :civil } else { :cold }
}

// No painter is blamed for another's lies.
pub proof fn only_this_painter_counts(a: Memory, b: Memory, portrait: Portrait, taste: Taste) {
  claim if a.of(portrait.painter) == b.of(portrait.painter) {
    a.esteem(portrait, taste) == b.esteem(portrait, taste)
  }
}

// A court that has met one of a painter's sitters isn't fooled by that picture again, beyond the
// step that the pull of fashion rounds off. It mistrusts the painter just if the picture lied.
pub proof fn once_bitten(picture: Looks, real: Looks, fashion: Looks, f: Feature) {
  spec experience = Experience {}.after_meeting(picture, real, fashion)
  claim gap(experience.see_through(picture, fashion), real, f) <= Int(experience.suspects_fashion())
  claim (experience.mistrust() > 0) == (picture != real)
}

// After a second meeting, a court that suspects no pull takes off the average of the two excesses.
// Any court resents the average of the two lies, and it doesn't matter which sitter came first.
// Each meeting is a picture, its sitter and its year's fashion.
pub proof fn twice_bitten(
  a: (Looks, Looks, Looks),
  b: (Looks, Looks, Looks),
  next: Looks,
  fashion: Looks,
  f: Feature,
) {
  spec experience = Experience {}.after_meeting(a.0, a.1, a.2).after_meeting(b.0, b.1, b.2)
  spec excess = (a.0.at(f) - a.1.at(f)) + (b.0.at(f) - b.1.at(f))
  spec lies = distance(a.0, a.1) + distance(b.0, b.1)
  claim if not experience.suspects_fashion() {
    experience.see_through(next, fashion).at(f) == (next.at(f) - excess / 2).clamp(0, 16)
  }

  claim experience.mistrust() == min(12, lies / 2)
  claim experience == Experience {}.after_meeting(b.0, b.1, b.2).after_meeting(a.0, a.1, a.2)
}

// A true picture never makes a court think worse of its painter, however many came before it.
pub proof fn honesty_never_hurts(experience: Experience, real: Looks, fashion: Looks) {
  claim if experience.after_meeting(real, real, fashion) returns later {
    later.mistrust() <= experience.mistrust()
  }
}

// A court that has found a painter's every picture off by the same steps, and suspects no pull,
// isn't fooled by another such picture. Meeting that sitter too leaves the average as it was.
pub proof fn a_habit_is_seen_through(
  experience: Experience,
  picture: Looks,
  real: Looks,
  fashion: Looks,
  f: Feature,
) {
  spec steps = picture.at(f) - real.at(f)

  require experience.sitters > 0 and experience.excess.at(f) == experience.sitters * steps

  claim experience.suspects_fashion()
    or experience.see_through(picture, fashion).at(f) == real.at(f)
  claim if experience.after_meeting(picture, real, fashion) returns later {
    later.excess.at(f) == later.sitters * steps
  }
}

// The same goes for a follower of fashion, to within a step, however the fashion has changed.
pub proof fn a_followers_habit_is_seen_through(
  experience: Experience,
  picture: Looks,
  real: Looks,
  fashion: Looks,
  f: Feature,
) {
  spec steps = picture.at(f) - pulled_by(fashion, real).at(f)

  require experience.suspects_fashion()
    and experience.pulled_excess.at(f) == experience.sitters * steps

  claim gap(experience.see_through(picture, fashion), real, f) <= 1
  claim if experience.after_meeting(picture, real, fashion) returns later {
    later.pulled_excess.at(f) == later.sitters * steps
  }
}

// Knowing a painter who does nothing but follow the fashion never leaves a court's guess further
// off than the picture. No picture of such a painter's misses the pulled dog, so this holds after
// any number of meetings.
pub proof fn knowing_a_follower_never_hurts(
  experience: Experience,
  real: Looks,
  fashion: Looks,
  f: Feature,
) {
  spec picture = pulled_by(fashion, real)

  require experience.pulled_misses == 0

  claim gap(experience.see_through(picture, fashion), real, f) <= gap(picture, real, f)
  claim if experience.after_meeting(picture, real, fashion) returns later {
    later.pulled_misses == 0
  }
}
