// How the page puts looks into words.
import ./rules/habits { Habits }
import ./rules/judging { Liking }
import ./rules/looks { Feature, Looks, level_jaw }

// Each pair has the words for less of a feature, and then for more.
data Wording { label: Str, kinds: (Str, Str), middling: Str, faults: (Str, Str) }

fn wording(feature: Feature) -> Wording {
  match feature {
    :ears => Wording {
      label: "Ears",
      kinds: ("short ears", "long ears"),
      middling: "middling ears",
      faults: ("short", "long"),
    }
    :muzzle => Wording {
      label: "Muzzle",
      kinds: ("a snub nose", "a long muzzle"),
      middling: "a middling muzzle",
      faults: ("short", "long"),
    }
    :jaw => Wording {
      label: "Jaw",
      kinds: ("a level bite", "a mighty underbite"),
      middling: "a slight underbite",
      faults: ("weak", "jutting"),
    }
    :eyes => Wording {
      label: "Eyes",
      kinds: ("small eyes", "large eyes"),
      middling: "middling eyes",
      faults: ("small", "large"),
    }
    :brow => Wording {
      label: "Brow",
      kinds: ("a flat brow", "a domed brow"),
      middling: "a middling brow",
      faults: ("flat", "domed"),
    }
    :figure => Wording {
      label: "Figure",
      kinds: ("a slender figure", "a stout figure"),
      middling: "a middling figure",
      faults: ("thin", "stout"),
    }
  }
}

fn either(pair: (Str, Str), is_more: Bool) -> Text {
  if is_more { pair.1 } else { pair.0 }
}

pub fn label(feature: Feature) -> Text { wording(feature).label }

pub fn liking(liking: Liking) -> Text { either(wording(liking.feature).kinds, liking.is_for_more) }

// How a feature departs from the Queen's standard, as in "3 short".
pub fn fault(feature: Feature, excess: Int) -> Text {
  if excess == 0 {
    "just so"
  } else {
    "{excess.abs()} {either(wording(feature).faults, excess > 0)}"
  }
}

// What a picture shows, for someone who can't see it.
pub fn describe(looks: Looks) -> Text {
  phrases = Feature.all.map(feature => {
    (most_low, most_middling) = if feature == :jaw { (level_jaw, 6) } else { (5, 10) }
    measure = looks.at(feature)
    if most_low < measure <= most_middling { return "{wording(feature).middling}" }
    either(wording(feature).kinds, measure > most_low)
  })

  phrases.join(", ")
}

table alteration(feature: Feature, is_more: Bool) -> Str {
  :ears   | true  => "Lengthens the ears"
  :ears   | false => "Shortens the ears"
  :muzzle | true  => "Lengthens the muzzle"
  :muzzle | false => "Shortens the muzzle"
  :jaw    | true  => "Pushes out the jaw"
  :jaw    | false => "Tucks in the jaw"
  :eyes   | true  => "Enlarges the eyes"
  :eyes   | false => "Shrinks the eyes"
  :brow   | true  => "Raises the brow"
  :brow   | false => "Flattens the brow"
  :figure | true  => "Plumps the figure"
  :figure | false => "Slims the figure"
}

// A painter's habits, with a phrase for each.
pub fn lies(habits: Habits) -> List<Text> {
  var phrases = List<Text>()
  if habits.follows_fashion { phrases.push("Follows the fashion") }
  if habits.hides_underbite { phrases.push("Hides an underbite") }
  for feature in Feature.all {
    shift = habits.shifts.at(feature)
    if shift != 0 and not habits.hides(feature) {
      phrases.push("{alteration(feature, shift > 0)} by {shift.abs()}")
    }
  }

  phrases
}

// Joins phrases as in "a, b and c".
pub fn series(phrases: [Text]) -> Text {
  last = phrases.last() else return ""
  if phrases.size == 1 { last } else { "{phrases[..phrases.size - 1].join(", ")} and {last}" }
}

expect describe(Looks { ears: 11, muzzle: 5, jaw: 3, eyes: 6, brow: 0, figure: 10 })
  == "long ears, a snub nose, a slight underbite, middling eyes, a flat brow, a middling figure"

expect series(["a"]) == "a" and series(["a", "b", "c"]) == "a, b and c"
