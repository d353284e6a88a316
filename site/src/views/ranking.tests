import test_tabs { css }
import ../playing {
  at_wagers, bijous_wagers, close_bred_reign, draws, judged, looks_of, resume, resume_after,
  trifles_wagers,
}

with test_tabs

test "the six dogs are ranked in the flesh, and equals share a place" {
  tab = resume(judged(bijous_wagers(), []))
  expect tab.texts(css(".ranking h3")) == [
    "First Bijou II of Whitepaw",
    "Second equal Ottoline II of Barkendam",
    "Second equal Casimir III of Bellechien",
    "Second equal Wilhelmina III of Cucciola",
    "Fifth Gaspard III of Schnauzburg",
    "Sixth Dumpling III of Perragon",
  ]
  expect tab.texts(css(".ranking .show-points b")) == ["88", "85", "85", "85", "79", "76"]
  expect tab.texts(css(".promised b")) == ["52", "49", "79", "91", "88", "76"]
  expect draws(tab, ".presented", looks_of([10, 7, 3, 11, 10, 8]))
  expect draws(tab, ".ours .frame-van_tyke", looks_of([15, 7, 3, 15, 13, 8]))
}

test "each champion is set beside its own court's portrait, whatever else was painted" {
  tab = resume_after(trifles_wagers(), [
    :ask_second_opinion(:bellechien, :houndbein),
    :go_to_judging,
  ])
  expect tab.texts(css(".ranking h3"))[1..4] == [
    "First equal Meringue III of Bellechien",
    "Third equal Trifle II of Whitepaw",
    "Third equal Biscuit III of Schnauzburg",
  ]
  expect tab.texts(css(".ranking .show-points b")) == ["94", "94", "91", "91", "82", "76"]
  expect tab.texts(css(".promised"))[1] == "67 as painted by Le Bark"
  expect draws(tab, ".ranking li:nth-child(2) .flesh", looks_of([10, 6, 2, 8, 10, 7]))
}

test "a close-bred champion is judged with its deduction" {
  tab = resume(judged(at_wagers(close_bred_reign(7), 4, :van_tyke), []))
  expect tab.texts(css(".ranking li:has(.frame-cagnoleschi) .show-points"))
    == ["79 show points 85 points, less 6 for close breeding"]
}
