// How a rival court judges an offer. It's given a portrait, and never the dog.
import ./houses { Painter }
import ./looks { Feature, Features, Looks, Measure, by_feature, distance, on_scale }

pub const smitten_esteem = 62
pub const civil_esteem = 38
const max_mistrust = 12

pub data Portrait { painter: Painter, looks: Looks }

// A liking for more of a feature, or for less of it.
pub data Liking { feature: Feature, is_for_more: Bool }

pub fn Liking.direction(self) -> Int {
  if @is_for_more { 1 } else { -1 }
}

// A court wants the year's fashion, except in the one feature that is its passion. There it wants
// the `prized` measure, or better.
pub data Taste { fashion: Looks, passion: Liking, prized: Measure }

fn Taste.faults(self, looks: Looks) -> Int {
  claim result >= 0

  // A court finds no fault with just the dogs that it wants.
  claim (result == 0) == every feature: Feature {
    if feature != @passion.feature {
      looks.at(feature) == @fashion.at(feature)
    } else if @passion.is_for_more {
      looks.at(feature) >= @prized
    } else {
      looks.at(feature) <= @prized
    }
  }

  Feature.all.sum(feature => {
    if feature == @passion.feature {
      5 * max(0, (@prized - looks.at(feature)) * @passion.direction())
    } else {
      2 * (looks.at(feature) - @fashion.at(feature)).abs()
    }
  })
}

// What a court has learned by meeting one painter's sitters. `excess` adds up how much more of each
// feature the pictures showed, and `lies` how far off they were in all.
pub type Experience {
  pub readonly sitters: Size = 0,
  pub readonly excess: Features<Int> = by_feature(_ => 0),
  pub readonly lies: Size = 0,
}
  // A court holds nothing against a painter but what it has seen. No picture is over 96 steps off.
  claim @lies <= 96 * @sitters
  claim every feature: Feature { -@lies <= @excess.at(feature) <= @lies }

// The dog that the court expects, once it has taken off the painter's usual excess.
pub fn Experience.see_through(self, picture: Looks) -> Looks {
  claim if @sitters == 0 { result == picture }
  claim every feature: Feature {
    if @sitters > 0 {
      result.at(feature) == (picture.at(feature) - @excess.at(feature) / @sitters).clamp(0, 16)
    }
  }

  if @sitters == 0 { return picture }
  by_feature(feature => on_scale(picture.at(feature) - @excess.at(feature) / @sitters))
}

// A court resents the painter's average lie, rounded down, and by 12 at most.
pub fn Experience.mistrust(self) -> Int {
  claim result == if @sitters == 0 { 0 } else { min(12, @lies / @sitters) }

  if @sitters == 0 { 0 } else { min(max_mistrust, @lies / @sitters) }
}

pub fn Experience.after_meeting(self, picture: Looks, real: Looks) -> Experience {
  // Every meeting counts, and counts as much as those before it.
  claim result.sitters == @sitters + 1 and result.lies == @lies + distance(picture, real)
  claim every feature: Feature {
    result.excess.at(feature) == @excess.at(feature) + picture.at(feature) - real.at(feature)
  }

  Experience {
    sitters: @sitters + 1,
    excess: by_feature(feature => @excess.at(feature) + picture.at(feature) - real.at(feature)),
    lies: @lies + distance(picture, real),
  }
}

// A court's experience of every painter.
pub type Memory { experiences: Map<Painter, Experience> }

pub fn Memory.new() -> Memory {
  claim every painter: Painter { result.of(painter) == Experience {} }

  Memory { experiences: Map() }
}

pub fn Memory.of(self, painter: Painter) -> Experience {
  @experiences.get(painter) else Experience {}
}

// This memory is `before`, with just one more meeting, which counts against its own painter alone.
pub spec fn Memory.adds_meeting(self, before: Memory, portrait: Portrait, real: Looks) -> Bool {
  (now, earlier) = (@of(portrait.painter), before.of(portrait.painter))
  now.sitters == earlier.sitters + 1
    and now.lies == earlier.lies + distance(portrait.looks, real)
    and (every f: Feature {
      now.excess.at(f) == earlier.excess.at(f) + portrait.looks.at(f) - real.at(f)
    })
    and (every other: Painter { other == portrait.painter or @of(other) == before.of(other) })
}

// The court sets a portrait beside the dog that has arrived.
pub fn Memory.meet(edit self, portrait: Portrait, real: Looks) {
  claim @adds_meeting(old self, portrait, real)
  claim @of(portrait.painter) == (old self).of(portrait.painter).after_meeting(portrait.looks, real)
  claim every other: Painter {
    other == portrait.painter or @of(other) == (old self).of(other)
  }

  @experiences[portrait.painter] = @of(portrait.painter).after_meeting(portrait.looks, real)
}

pub fn Memory.esteem(self, portrait: Portrait, taste: Taste) -> Int {
  spec known = @of(portrait.painter)
  claim result == 100 - taste.faults(known.see_through(portrait.looks)) - known.mistrust()

  experience = @of(portrait.painter)
  100 - taste.faults(experience.see_through(portrait.looks)) - experience.mistrust()
}

pub type Verdict = smitten | civil | cold

pub fn verdict_for(esteem: Int) -> Verdict {
  claim (result == :smitten) == (esteem >= 62) and (result == :cold) == (esteem < 38)

  if esteem >= smitten_esteem { :smitten } else if esteem >= civil_esteem { :civil } else { :cold }
}

// No painter is blamed for another's lies.
pub proof fn only_this_painter_counts(a: Memory, b: Memory, portrait: Portrait, taste: Taste) {
  claim if a.of(portrait.painter) == b.of(portrait.painter) {
    a.esteem(portrait, taste) == b.esteem(portrait, taste)
  }
}

// A court that has met one of a painter's sitters isn't fooled by that picture again, and it
// mistrusts the painter just if the picture lied.
pub proof fn once_bitten(picture: Looks, real: Looks) {
  spec experience = Experience {}.after_meeting(picture, real)
  claim experience.see_through(picture) == real
  claim (experience.mistrust() > 0) == (picture != real)
}

// After a second meeting, a court takes off the average of the two excesses, and resents the
// average of the two lies. It doesn't matter which sitter came first.
pub proof fn twice_bitten(first: (Looks, Looks), second: (Looks, Looks), next: Looks, f: Feature) {
  spec experience = Experience {}.after_meeting(first.0, first.1).after_meeting(second.0, second.1)
  spec excess = (first.0.at(f) - first.1.at(f)) + (second.0.at(f) - second.1.at(f))
  spec lies = distance(first.0, first.1) + distance(second.0, second.1)
  claim experience.see_through(next).at(f) == (next.at(f) - excess / 2).clamp(0, 16)
  claim experience.mistrust() == min(12, lies / 2)
  claim experience
    == Experience {}.after_meeting(second.0, second.1).after_meeting(first.0, first.1)
}

// A true picture never makes a court think worse of its painter, however many came before it.
pub proof fn honesty_never_hurts(experience: Experience, real: Looks) {
  claim if experience.after_meeting(real, real) returns later {
    later.mistrust() <= experience.mistrust()
  }
}

// A court that has found a painter's every picture off by the same steps isn't fooled by another
// such picture, and has no reason to change its mind when it meets that sitter too.
pub proof fn a_habit_is_seen_through(
  experience: Experience,
  picture: Looks,
  real: Looks,
  f: Feature,
) {
  spec steps = picture.at(f) - real.at(f)

  require experience.sitters > 0 and experience.excess.at(f) == experience.sitters * steps

  claim experience.see_through(picture).at(f) == real.at(f)
  claim if experience.after_meeting(picture, real) returns later {
    later.excess.at(f) == later.sitters * steps
  }
}
