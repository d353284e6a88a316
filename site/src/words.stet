// How the page puts looks into words.
import ./rules/looks { Feature, Looks, level_jaw }

table wording(feature: Feature) -> (Str, Str, Str) {
  :ears => ("short ears", "middling ears", "long ears")
  :muzzle => ("a snub nose", "a middling muzzle", "a long muzzle")
  :jaw => ("a level bite", "a slight underbite", "a mighty underbite")
  :eyes => ("small eyes", "middling eyes", "large eyes")
  :brow => ("a flat brow", "a middling brow", "a domed brow")
  :figure => ("a slender figure", "a middling figure", "a stout figure")
}

// What a picture shows, for someone who can't see it.
pub fn describe(looks: Looks) -> Text {
  phrases = Feature.all.map(feature => {
    (low, middle, high) = wording(feature)
    (most_low, most_middle) = if feature == :jaw { (level_jaw, 6) } else { (5, 10) }
    measure = looks.at(feature)
    "{if measure <= most_low { low } else if measure <= most_middle { middle } else { high }}"
  })

  phrases.join(", ")
}

expect describe(Looks { ears: 11, muzzle: 5, jaw: 3, eyes: 6, brow: 0, figure: 10 })
  == "long ears, a snub nose, a slight underbite, middling eyes, a flat brow, a middling figure"
