// How a rival court judges an offer. It's given a portrait, and never the dog.
import ./houses { Painter }
import ./looks { Feature, Features, Looks, Measure, by_feature, distance, on_scale }

pub const smitten_esteem = 62
pub const civil_esteem = 38
const max_mistrust = 12

pub data Portrait { painter: Painter, looks: Looks }

// A liking for more of a feature, or for less of it.
pub data Liking { feature: Feature, is_for_more: Bool }

pub fn Liking.direction(self) -> Int {
  if @is_for_more { 1 } else { -1 }
}

// A court wants the year's fashion, except in the one feature that is its passion. There it wants
// the `prized` measure, or better.
pub data Taste { fashion: Looks, passion: Liking, prized: Measure }

fn Taste.faults(self, looks: Looks) -> Int {
  claim result >= 0

  Feature.all.sum(feature => {
    if feature == @passion.feature {
      5 * max(0, (@prized - looks.at(feature)) * @passion.direction())
    } else {
      2 * (looks.at(feature) - @fashion.at(feature)).abs()
    }
  })
}

// What a court has learned by meeting one painter's sitters. `excess` adds up how much more of each
// feature the pictures showed, and `lies` how far off they were in all.
pub data Experience {
  sitters: Size = 0,
  excess: Features<Int> = by_feature(_ => 0),
  lies: Size = 0,
}

// The dog that the court expects, once it has taken off the painter's usual excess.
pub fn Experience.see_through(self, picture: Looks) -> Looks {
  claim if @sitters == 0 { result == picture }

  if @sitters == 0 { return picture }
  by_feature(feature => on_scale(picture.at(feature) - @excess.at(feature) / @sitters))
}

pub fn Experience.mistrust(self) -> Int {
  if @sitters == 0 { 0 } else { min(max_mistrust, @lies / @sitters) }
}

pub fn Experience.after_meeting(self, picture: Looks, real: Looks) -> Experience {
  Experience {
    sitters: @sitters + 1,
    excess: by_feature(feature => @excess.at(feature) + picture.at(feature) - real.at(feature)),
    lies: @lies + distance(picture, real),
  }
}

// A court's experience of every painter.
pub type Memory { experiences: Map<Painter, Experience> }

pub fn Memory.new() -> Memory { Memory { experiences: Map() } }

pub fn Memory.of(self, painter: Painter) -> Experience {
  @experiences.get(painter) else Experience {}
}

// The court sets a portrait beside the dog that has arrived.
pub fn Memory.meet(edit self, portrait: Portrait, real: Looks) {
  claim @of(portrait.painter) == (old self).of(portrait.painter).after_meeting(portrait.looks, real)
  claim every other: Painter {
    other == portrait.painter or @of(other) == (old self).of(other)
  }

  @experiences[portrait.painter] = @of(portrait.painter).after_meeting(portrait.looks, real)
}

pub fn Memory.esteem(self, portrait: Portrait, taste: Taste) -> Int {
  experience = @of(portrait.painter)
  100 - taste.faults(experience.see_through(portrait.looks)) - experience.mistrust()
}

pub type Verdict = smitten | civil | cold

pub fn verdict_for(esteem: Int) -> Verdict {
  if esteem >= smitten_esteem { :smitten } else if esteem >= civil_esteem { :civil } else { :cold }
}

// No painter is blamed for another's lies.
pub proof fn only_this_painter_counts(a: Memory, b: Memory, portrait: Portrait, taste: Taste) {
  claim if a.of(portrait.painter) == b.of(portrait.painter) {
    a.esteem(portrait, taste) == b.esteem(portrait, taste)
  }
}

// A court that has met one of a painter's sitters isn't fooled by that picture again, and it
// mistrusts the painter just if the picture lied.
pub proof fn once_bitten(picture: Looks, real: Looks) {
  spec experience = Experience {}.after_meeting(picture, real)
  claim experience.see_through(picture) == real
  claim (experience.mistrust() > 0) == (picture != real)
}
