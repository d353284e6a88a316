import ../keepers { Keeper, offers_in }

test "a suitor's portraits can be studied only once the suitor has come" {
  var game = at_offers(1, :le_bark)
  reply = offers_in(game)[0]
  suitor = reply.suitor else panic("it's an offer")
  second = Painter.all[(Int(reply.court) + 1) % 5]
  game.play(:ask_second_opinion(reply.court, second))
  expect game.studies.size == 1 and not game.has_met(suitor)

  game.play(:accept(reply.court))
  expect game.studies.map(sitting => sitting.painter) == [:le_bark, reply.court.painter, second]
  expect game.has_met(suitor) and game.second_opinions_left == 2
}

test "a second opinion is another painter's, one to a suitor, and three to a reign" {
  var game = Game(1), asked = 0
  while Keeper.shrewd.next_move(game) is some(move) {
    for reply in offers_in(game) {
      ask = Move.ask_second_opinion(reply.court, Painter.all[(Int(reply.court) + 1) % 5])
      expect game.play(:ask_second_opinion(reply.court, reply.court.painter)) fails NotAllowed {}
      if asked < 3 { game.play(ask) }
      asked += 1
      expect game.play(ask) fails NotAllowed {}
    }

    game.play(Keeper.shrewd.next_move(game) else move)
  }

  expect asked > 3 and game.second_opinions_left == 0
}
