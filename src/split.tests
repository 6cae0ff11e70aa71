import ./samples { book_with, damage, healer, player, tank, with_skills }

// Returns each player's team as a digit.
fn teams_for(rules: Str, players: [Player], teams: Int = 2, least_wait: Duration = 0s) -> Text? {
  split = try best_split(TeamRules(book_with(rules, teams)), players, least_wait)
  split.teams[..players.size].map(team => "{team}").join("")
}

test "the teams' mean skills are as close as they can be" {
  expect teams_for("", with_skills([10, 20, 30, 40])) == "0110"
  expect teams_for("", with_skills([10, 20, 30, 40, 50, 60]), teams: 3) == "012210"
  expect teams_for("", with_skills([10, 30, 20, 20, 20])) == "00110"
}

test "even sizes matter more than close skills" {
  expect teams_for("", with_skills([20, 0, 10, 50])) == "0101"
}

test "friends stay together, even if that's less balanced" {
  players = [player(10, party: 0), player(30), player(20, party: 0), player(40)]
  expect teams_for("", players) == "0101"
}

test "there's no split if a team would be empty" {
  expect teams_for("", [player(party: 7), player(party: 7)]) is none
  expect teams_for("", [player()]) is none
}

test "there can be one team, or one for each player" {
  players = List.filled(10, player())
  expect teams_for("", players, teams: 1) == "0000000000"
  expect teams_for("", players, teams: 10) == "0123456789"
}

test "the healers are shared out, even when nobody can tank" {
  rules = "role tank >= 1, 0 after 2m\nrole healer >= 1, 0 after 1m"
  players = [player(10, healer), player(40, healer), player(20, damage), player(30, damage)]
  expect teams_for(rules, players) == "0110"
}

test "the split that qualifies first wins, unless the group has to wait anyway" {
  rules = "role tank >= 1, 0 after 10s\nteam_skill_gap <= 0, 10 after 20s"
  players = [player(10, tank), player(40, tank), player(20, damage), player(30, damage)]
  expect teams_for(rules, players) == "0011"
  expect teams_for(rules, players, least_wait: 20s) == "0110"
}

test "the most extreme skills don't overflow" {
  (low, high) = (i32.min_value(), i32.max_value())
  expect teams_for("", with_skills([low, high, high - 1, low + 1, 0, -1, 1, -2, 5, -6]), teams: 5)
    == "0011223344"
}

test "equal players have equal means, on a team of any size" {
  friend_count = each(5..=9)
  players = List.filled_by(10, at => player(party: if at < friend_count { 1 } else { none }))
  expect teams_for("team_skill_gap <= 0, any after 1s", players)
    == "0".repeat(friend_count) + "1".repeat(10 - friend_count)
}

test "party numbers that differ in any one bit are different parties" {
  expect teams_for("", [player(party: 0), player(party: u64(1) << each(0..64))]) == "01"
}
