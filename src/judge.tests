import ./rulebook { Role }
import ./group { Team }
import ./samples { at, book_with, player, player_with_pings }

fn lineup_of(seats: [(Team, Role)], region: Size = 0) -> Lineup {
  var lineup = Lineup { seats: [Seat { team: 0, role: 0 }; max_players], region }
  for index, (team, role) in seats { lineup.seats[index] = Seat { team, role } }
  lineup
}

// A tank and a healer, whose mean skill is 1050.5, face a tank whose skill is 1000.
fn two_against_one(rules: Str) -> Moment? {
  players = [player(1000), player(1101), player(1000)]
  start_time(book_with(rules), players, lineup_of([(0, 0), (0, 1), (1, 0)]))
}

test two_against_one {
  ""                                         => at(0s)
  "team_size >= 2, 1 after 5s"               => at(5s)
  "team_size <= 1"                           => none
  "team_size_gap <= 0, 1 after 6s"           => at(6s)
  "role tank = 1"                            => at(0s)
  "role healer >= 1"                         => none
  "skill_spread <= 100, 101 after 7s"        => at(7s)
  "team_skill_gap <= 50, 51 after 8s"        => at(8s)
  "ping <= 19, 20 after 9s"                  => at(9s)
  "ping <= 0, any after 9s\nhard ping <= 19" => none
  "ping <= 0, any after 9s\nteam_size >= 2, 1 after 5s" => at(9s)
}

test "a ping rule is about the lineup's region" {
  book = book_with("ping <= 50", teams: 1)
  players = [player_with_pings([none, 50])]
  expect start_time(book, players, lineup_of([(0, 0)], region: 0)) is none
  expect start_time(book, players, lineup_of([(0, 0)], region: 1)) == at(0s)
}

test "a step that's past the end of time never comes" {
  expect two_against_one("ping <= 0, any after 18000y") == at(18_000 * 365 * 24h)
  expect two_against_one("ping <= 0, any after 19000y") is none
}
