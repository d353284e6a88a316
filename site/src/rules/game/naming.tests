test "a puppy is kept under the name that's given, or not at all, and is named only once" {
  var game = at_offers(4242, :van_tyke)
  for move in [Move.accept(:barkendam), :see_litter] { game.play(move) }
  for name in ["", " Button", "Wolfgang Wagglebottom"] {
    expect game.play(:keep_as(1, name)) fails NotAllowed {}
  }

  expect game.play(:keep_as(4, "Button")) fails NotAllowed {}
  expect game.year == 1660 and game.names == GivenNames()

  game.play(:keep_as(1, "Button"))
  expect game.play(:keep_as(1, "Bobbin")) fails NotAllowed {}
  expect game.line().map(dog => game.names.name_of(dog)) == ["Damson", "Button"]
}
