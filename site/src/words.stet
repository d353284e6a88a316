// How the page puts looks into words.
import ./rules/habits { Habits }
import ./rules/judging { Liking }
import ./rules/looks { Feature, Looks, level_jaw }
import ./rules/show { Deductions }

// The words for less of a feature, or for more.
data Wording { kind: Str, fault: Str, comparative: Str, alteration: Str }

fn entry(kind: Literal, fault: Literal, comparative: Literal, alteration: Literal) -> Wording {
  Wording { kind, fault, comparative, alteration }
}

table wording(feature: Feature, is_more: Bool) -> Wording {
  :ears   | false => entry("short ears", "short", "shorter", "Shortens the ears")
  :ears   | true  => entry("long ears", "long", "longer", "Lengthens the ears")
  :muzzle | false => entry("a snub nose", "short", "shorter", "Shortens the muzzle")
  :muzzle | true  => entry("a long muzzle", "long", "longer", "Lengthens the muzzle")
  :jaw    | false => entry("a level bite", "weak", "weaker", "Tucks in the jaw")
  :jaw    | true  => entry("a mighty underbite", "jutting", "bolder", "Pushes out the jaw")
  :eyes   | false => entry("small eyes", "small", "smaller", "Shrinks the eyes")
  :eyes   | true  => entry("large eyes", "large", "larger", "Enlarges the eyes")
  :brow   | false => entry("a flat brow", "flat", "flatter", "Flattens the brow")
  :brow   | true  => entry("a domed brow", "domed", "higher", "Raises the brow")
  :figure | false => entry("a slender figure", "thin", "thinner", "Slims the figure")
  :figure | true  => entry("a stout figure", "stout", "stouter", "Plumps the figure")
}

table middling(feature: Feature) -> Str {
  :ears   => "middling ears"
  :muzzle => "a middling muzzle"
  :jaw    => "a slight underbite"
  :eyes   => "middling eyes"
  :brow   => "a middling brow"
  :figure => "a middling figure"
}

pub fn label(feature: Feature) -> Text { feature.name[..1].upper_ascii() + feature.name[1..] }

pub fn liking(liking: Liking) -> Text { wording(liking.feature, liking.is_for_more).kind }

pub fn comparative(feature: Feature, is_more: Bool) -> Text {
  wording(feature, is_more).comparative
}

// How a feature departs from the Queen's standard, as in "3 short".
pub fn fault(feature: Feature, excess: Int) -> Text {
  if excess == 0 { "just so" } else { "{excess.abs()} {wording(feature, excess > 0).fault}" }
}

// What the keeper does to a picture, as in "3 shorter".
pub fn correction(feature: Feature, steps: Int) -> Text {
  if steps == 0 { "as it is" } else { "{steps.abs()} {comparative(feature, steps > 0)}" }
}

// What a picture shows, for someone who can't see it.
pub fn describe(looks: Looks) -> Text {
  phrases = Feature.all.map(feature => {
    (most_low, most_middling) = if feature == :jaw { (level_jaw, 6) } else { (5, 10) }
    measure = looks.at(feature)
    if most_low < measure <= most_middling { return "{middling(feature)}" }
    "{wording(feature, measure > most_low).kind}"
  })

  phrases.join(", ")
}

// A painter's habits, with a phrase for each.
pub fn lies(habits: Habits) -> List<Text> {
  var phrases = List<Text>()
  if habits.follows_fashion { phrases.push("Follows the fashion") }
  if habits.hides_underbite { phrases.push("Hides an underbite") }
  for feature in Feature.all {
    shift = habits.shifts.at(feature)
    if shift != 0 and not habits.hides(feature) {
      phrases.push("{wording(feature, shift > 0).alteration} by {shift.abs()}")
    }
  }

  phrases
}

// How the keeper's notes compare with a painter's true habits.
pub fn lies_caught(notes: Habits, truth: Habits) -> Text {
  (marked, told) = (lies(notes), lies(truth))
  caught = marked.count(lie => told.has(lie))
  astray = marked.size - caught
  tally = "You caught {caught} of {told.size}"
  if astray == 0 {
    "{tally}."
  } else {
    "{tally}, and made {astray.with_noun("wrong mark", "wrong marks")}."
  }
}

// What comes off a dog's points, as in "less 3 for age".
pub fn deductions(it: Deductions) -> Text {
  var phrases = List<Text>()
  if it.for_age() > 0 { phrases.push("{it.for_age()} for age") }
  if it.for_breeding() > 0 { phrases.push("{it.for_breeding()} for close breeding") }
  if phrases.is_empty() { "no deductions" } else { "less {series(phrases)}" }
}

// Joins phrases as in "a, b and c".
pub fn series(phrases: [Text]) -> Text {
  last = phrases.last() else return ""
  if phrases.size == 1 { last } else { "{phrases[..phrases.size - 1].join(", ")} and {last}" }
}

expect describe(Looks { ears: 11, muzzle: 5, jaw: 3, eyes: 6, brow: 0, figure: 10 })
  == "long ears, a snub nose, a slight underbite, middling eyes, a flat brow, a middling figure"

expect series(["a"]) == "a" and series(["a", "b", "c"]) == "a, b and c"
