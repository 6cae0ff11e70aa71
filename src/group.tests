import ./samples { at, book_with, player, player_with_pings }

test "a group has one to ten players" {
  book = book_with("")
  validate(book, List.filled(each(1, 10), player()))
  expect validate(book, []) fails :no_players
  expect validate(book, List.filled(11, player())) fails :too_many_players
}

test "a player's roles and pings have to match the rulebook" {
  book = book_with("")
  expect validate(book, [player(), player(roles: 0)]) fails :no_role(1)
  expect validate(book, [player(roles: each(8, 9, 1 << 63))]) fails :unknown_role(0)
  expect validate(book, [player_with_pings([20])]) fails :wrong_ping_count(0)
  expect validate(book, [player_with_pings([20, 20, 20])]) fails :wrong_ping_count(0)
}

test "a group's wait is its shortest or its longest" {
  players = [player(queued: 5s), player(queued: 9s), player(queued: -2s), player(queued: 0s)]
  expect waiting_since(players, :shortest) == at(9s)
  expect waiting_since(players, :longest) == at(-2s)
}
