import test_tabs { css }
import ../playing { close_bred_reign, draws, looks_of, reign_7_after, resume, resume_after }
import ../rules/chronicle { Chronicle }
import ../rules/habits { Habits }

with test_tabs

test "suitors are shown as their painters made them, and not as they are" {
  tab = reign_7_after([:commission(:van_tyke), :send_portrait])
  expect tab.texts(css("h1")) == ["5 suitors for Meringue"]
  expect tab.texts(css(".choice h2")) == ["Gaspard", "Dumpling", "Percival", "Figaro", "Custard"]
  expect tab.texts(css(".appraisal .shown b")) == ["79", "76", "73", "85", "76"]
  expect draws(tab, ".frame-houndbein", looks_of([6, 7, 2, 9, 11, 10]))
  expect draws(tab, ".frame-van_tyke", looks_of([9, 7, 3, 9, 9, 5]))
  expect draws(tab, ".frame-perrazquez", looks_of([9, 7, 2, 9, 12, 4]))
  expect draws(tab, ".frame-le_bark", looks_of([10, 5, 2, 11, 9, 10]))
  expect draws(tab, ".frame-cagnoleschi", looks_of([6, 8, 2, 11, 9, 10]))
  expect tab.is_disabled("Choose a suitor")
}

test "another painter brings other offers, and each court says why" {
  tab = reign_7_after([:commission(:houndbein), :send_portrait])
  expect tab.texts(css(".choice h2")) == ["Casimir", "Percival", "Figaro"]
  expect tab.texts(css(".letter"))[0]
    == "The Stadtholder takes Houndbein on trust, and is smitten. This is the best it can offer."
  expect tab.texts(css(".refusal p")) == [
    "Schnauzburg declines. The Elector is unmoved, and knows Houndbein's tricks.",
    "Cucciola declines. The Doge is unmoved, and takes Houndbein on trust.",
  ]
}

test "when every court is cold, the two keenest still need the alliance" {
  tab = reign_7_after([:commission(:houndbein), :send_portrait])
  for label in [
    "Figaro", "Send for Figaro", "On to the puppies", "Rollo", "Keep Rollo", "Hans Houndbein",
    "Commission Houndbein", "Send it to the courts",
  ] {
    tab.click(label)
  }

  expect tab.texts(css("h1, .choice h2")) == ["2 suitors for Rollo", "Sabine", "Maud"]
  expect tab.texts(css(".letter")) == [
    "The Dauphine knows Houndbein's tricks, and is unmoved, but needs the alliance.",
    "The Doge takes Houndbein on trust, and is unmoved, but needs the alliance.",
  ]
  expect tab.texts(css(".refusal strong"))
    == ["Schnauzburg declines.", "Barkendam declines.", "Perragon declines."]
}

test "marks made on our own dog correct that painter's suitor, and no other" {
  tab = reign_7_after([:commission(:van_tyke)])
  for (feature, steps) in [("Ears", "-5"), ("Eyes", "-4"), ("Brow", "-3")] {
    tab.type(feature, steps)
  }

  tab.click("Send it to the courts")
  expect tab.texts(css(".appraisal .shown b")) == ["79", "40", "73", "85", "76"]
  expect draws(tab, ".frame-van_tyke", looks_of([4, 7, 3, 5, 6, 5]))
  expect tab.texts(css(".choice .fault"))[6..12]
    == ["6 short", "just so", "1 jutting", "5 small", "4 flat", "4 thin"]

  tab.click("As painted")
  expect tab.texts(css(".appraisal .shown b"))[1] == "76"
  expect tab.texts(css(".choice .fault"))[6] == "1 short"
  expect draws(tab, ".frame-van_tyke", looks_of([9, 7, 3, 9, 9, 5]))
}

test "a jaw that may be hidden is shown as unknown" {
  tab = reign_7_after([:commission(:le_bark)])
  tab.click("Never paints an underbite")
  tab.click("Send it to the courts")
  expect tab.texts(css(".appraisal .shown small"))[3] == "at best"
  expect tab.texts(css(".choice .fault"))[3 * 6 + 2] == "unknown"
}

// Percival earns 64 points. Halving a feature's distance from the fashion loses the odd step.
test "points that are corrected for fashion aren't passed off as exact" {
  var chronicle = Chronicle(7, moves: [:commission(:van_tyke), :send_portrait])
  chronicle.notes[:perrazquez] = Habits { follows_fashion: true }
  tab = resume(chronicle)
  expect tab.texts(css(".choice:has(.frame-perrazquez) .shown")) == ["70 roughly"]
}

// In reign 1, Barkendam's males earn 34 points each, and Ursula 40. Our heir is female.
test "a smitten court doesn't call a dog its best when it has a better one that can't marry ours" {
  tab = resume(Chronicle(1, moves: [:commission(:houndbein), :send_portrait]))
  expect tab.texts(css(".choice h2"))[0] == "Jasper"
  expect tab.texts(css(".letter"))[0].ends_with("is smitten. This is the best it can offer.")
}

test "Perragon allows for its own painter's pull toward the fashion, and so makes an offer" {
  tab = reign_7_after([:commission(:perrazquez), :send_portrait])
  expect tab.texts(css(".letter"))[2]
    == "The Infanta knows Perrázquez's tricks, and is civil. This one can be spared."
  expect tab.count(css(".refusal")) == 0
}

test "a suitor's card warns of kin, and a closer look names the dogs that they share" {
  tab = resume_after(close_bred_reign(2), [:commission(:van_tyke), :send_portrait])
  expect tab.texts(css(".choice:has(.kin) h2")) == ["Horace", "Osric"]
  expect tab.texts(css(".kin")) == ["Kin to Olympia", "Kin to Olympia"]
  for (name, shared) in [("Horace", "Orlando and Damson"), ("Osric", "Nutmeg and Hortense")] {
    tab.click("Look closer at {name}")
    expect tab.texts(css(".kinship")) == [
      "{name} is kin to Olympia through {shared}. Their puppies would be close-bred, and lose 6 show points at the Jubilee.",
    ]
    tab.click("Close")
  }
}

test "forebears who are too far back don't make a suitor kin" {
  tab = resume_after(close_bred_reign(4), [:commission(:van_tyke), :send_portrait])
  expect tab.texts(css("h1"))[0].ends_with("for Beatrix II")
  expect not tab.texts(css(".choice:has(.kin) h2")).has("Dumpling II")
  tab.click("Look closer at Dumpling II")
  expect tab.is_visible("Dumpling II of Perragon") and tab.count(css(".kinship")) == 0
}
