import ../keepers { Keeper }

test "commissioning fixes the entry, and the judging fixes the wagers" (move: Move) {
  var game = Game(1)
  while game.stage is not :entering and Keeper.trusting.next_move(game) is some(next) {
    game.play(next)
  }

  for place in [-1, 8] {
    expect game.play(:enter(place, :le_bark)) fails NotAllowed {}
  }

  game.play(:enter(7, :le_bark))
  expect game.play(:enter(6, :le_bark)) fails NotAllowed {}
  for next in [Move.send_portrait, :take_wager(:perragon)] { game.play(next) }
  expect game.play(:take_wager(:perragon)) fails NotAllowed {}
  game.play(:go_to_judging)
  expect game.play(move) fails NotAllowed {}
}
