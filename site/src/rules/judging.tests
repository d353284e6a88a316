const fashion = Looks { ears: 8, muzzle: 8, jaw: 2, eyes: 8, brow: 8, figure: 8 }

const loves_ears = Taste {
  fashion,
  passion: Liking { feature: :ears, is_for_more: true },
  prized: 12,
}

fn by_le_bark(looks: Looks) -> Portrait { Portrait { painter: :le_bark, looks } }

test "a court counts its passion above fashion, and can't have too much of it" {
  memory = Memory()
  expect memory.esteem(by_le_bark(fashion), loves_ears) == 80
  expect memory.esteem(by_le_bark(Looks { ..fashion, ears: 16 }), loves_ears) == 100
  expect memory.esteem(by_le_bark(Looks { ..fashion, ears: 12, jaw: 7, eyes: 6 }), loves_ears) == 86

  loves_snubs = Taste {
    fashion,
    passion: Liking { feature: :muzzle, is_for_more: false },
    prized: 5,
  }

  expect memory.esteem(by_le_bark(fashion), loves_snubs) == 85
  expect memory.esteem(by_le_bark(Looks { ..fashion, muzzle: 1 }), loves_snubs) == 100
}

test "a court that has been fooled marks down that painter's next picture, and nobody else's" {
  var memory = Memory()
  flattering = Looks { ..fashion, ears: 12 }
  memory.meet(by_le_bark(flattering), fashion, fashion)

  // It expects ears of 8, which costs 20, and takes off 4 for the lie.
  expect memory.esteem(by_le_bark(flattering), loves_ears) == 76
  expect memory.esteem(Portrait { painter: :van_tyke, looks: flattering }, loves_ears) == 100

  // An honest picture halves both.
  memory.meet(by_le_bark(fashion), fashion, fashion)
  expect memory.esteem(by_le_bark(flattering), loves_ears) == 88
}

test "a court decides afresh whether a painter follows the fashion, and a tie means no" {
  (real, halfway) = (Looks { ..fashion, ears: 16 }, Looks { ..fashion, ears: 12 })
  next = Looks { ..fashion, ears: 10, brow: 1 }

  // The brow, doubled, would be off the scale.
  once = Experience {}.after_meeting(halfway, real, fashion)
  expect once.see_through(next, fashion) == Looks { ..fashion, ears: 12, brow: 0 }

  // A true picture makes it one miss each, and the average excess is -2.
  twice = once.after_meeting(real, real, fashion)
  expect twice.see_through(next, fashion) == Looks { ..next, ears: 12 }

  // The average excess over the pulled dogs is now 4 / 3, which counts as 1.
  thrice = twice.after_meeting(halfway, real, fashion)
  expect thrice.see_through(next, fashion) == Looks { ..fashion, ears: 10, brow: 0 }
}

expect [62, 61, 38, 37].map(verdict_for) == [Verdict.smitten, :civil, :civil, :cold]
