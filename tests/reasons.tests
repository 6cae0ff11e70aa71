// Groups that are impossible, and the reason that each should get.

import fair_match { Measure, Player }
import /src/samples { doubles, player, player_with_pings, rules_text, tank, three_and, verdict }

// Tries the limits in every order.
fn expect_reason(roles: Str, limits: [Text], players: [Player], reason: Measure) {
  var text = "teams 2\nregions eu us\nroles {roles}"
  var left = copy limits
  while not left.is_empty() { text.add("\n" + left.remove(each(0..left.size))) }
  expect verdict(text, players, 1h) == :impossible(reason)
}

// A player accepts roles by their positions in the `roles` line.
const first: u64 = 1
const second: u64 = 2
const third: u64 = 4

test "an impossible group is told what's in its way" {
  expect verdict(doubles, [player(); 3]) == :impossible(:team_size)
  expect verdict(doubles, [player(party: 1); 4]) == :impossible(:team_size)
  expect verdict(doubles, [player(roles: tank); 4]) == :impossible(:role(0))
  expect verdict(doubles, three_and(player(1601))) == :impossible(:skill_spread)
  expect verdict(doubles, three_and(player(1201))) == :impossible(:team_skill_gap)
  expect verdict(doubles, three_and(player_with_pings([none, none]))) == :impossible(:ping)
}

test "the reason follows the order of the measures, and not that of the lines" {
  players = [player(0, tank), player(0, tank), player(9, tank)]
  lines = ["team_size >= 2", "team_size_gap <= 0", "role healer >= 1", "team_skill_gap <= 1"]
  reasons = [Measure.team_size, :team_size_gap, :role(1), :team_skill_gap]
  skipped = each(0..4)
  text = rules_text(each(copy lines[skipped..], lines[skipped..].reversed()).join("\n"))
  expect verdict(text, players) == :impossible(reasons[skipped])
  expect verdict(text + "\nskill_spread <= 8", players) == :impossible(:skill_spread)
  expect verdict(text + "\nskill_spread <= 8\nping <= 19", players) == :impossible(:ping)
}

test "a group with no healer isn't sent to look for closer skills" {
  players = [player(1000, second), player(1200, second), player(1200, second), player(600, second)]
  limits: List<Text> = ["hard team_skill_gap <= 50", "hard role healer >= 1"]
  expect_reason("healer damage", limits, players, :role(0))
}

test "team size comes before the gap in skill" {
  players = [player(0, first), player(100, first), player(1000, first)]
  expect_reason("damage", ["hard team_skill_gap <= 10", "hard team_size = 2"], players, :team_size)
}

test "a party that's too large comes before the roles that it takes with it" {
  healer = player(roles: first, party: 1)
  players = [healer, healer, player(roles: second, party: 1), player(roles: second)]
  limits: List<Text> = ["hard role healer >= 1", "hard team_size = 2"]
  expect_reason("healer damage", limits, players, :team_size)
}

test "rules that can each be met alone fail at the last of them" {
  players = [player(800, first), player(1200, first), player(1000, second), player(1000, second)]
  limits: List<Text> = ["hard team_size = 2", "hard role healer >= 1", "hard team_skill_gap <= 50"]
  expect_reason("healer damage", limits, players, :team_skill_gap)
}

test "of two roles that need the same players, the reason is the later in the `roles` line" {
  (flexible, damage) = (player(roles: first | second), player(roles: third))
  limits: List<Text> = ["hard role healer >= 1", "hard role tank >= 1"]
  roles = each("tank healer damage", "healer tank damage")
  expect_reason(roles, limits, [flexible, flexible, damage, damage], :role(1))
}

test "a ping's or a skill spread's step that falls past the end of the clock never comes" {
  players = [player(0), player(0), player(9)]
  text = rules_text("team_size_gap <= 0\nskill_spread <= 8, any after 20000y")
  expect verdict(text, players) == :impossible(:skill_spread)
  expect verdict(text + "\nping <= 19, any after 20000y", players) == :impossible(:ping)
}

test "a step can be nearly as late as the whole clock is long" {
  players = [player(roles: first | second); 2]
  expect_reason("tank healer", ["ping <= 5, any after 36000y"], players, :ping)
}

test "a team's or a role's step that falls past the end of the clock never comes" {
  players = [player(0, first), player(100, first), player(1000, first)]
  (limit, reason) = each(
    ("team_size_gap <= 0", Measure.team_size_gap),
    ("team_size >= 2", Measure.team_size),
    ("role damage <= 1", Measure.role(0)),
  )
  skill = "hard team_skill_gap <= 10"
  expect_reason("damage", [skill, "{limit}, any after 20000y"], players, reason)
  expect_reason("damage", [skill, "{limit}, any after 18000y"], players, :team_skill_gap)
}

test "a step at the clock's last moment counts, and one just after it doesn't" {
  last = (1 << 59) * 1us
  limits: List<Text> = ["hard team_skill_gap <= 10", "role damage <= 1, any after 1s"]
  (queued, reason) = each((last - 1s, Measure.team_skill_gap), (last - 1s + 1us, Measure.role(0)))
  players = [player(0, first), player(100, first), player(1000, first, queued: queued)]
  expect_reason("damage", limits, players, reason)
}

test "the party gap comes after the roles, and before the gap in skill" {
  (roles, reason) = each((first, Measure.role(1)), (first | second, Measure.party_gap))
  (friend, stranger) = (player(2000, roles, party: 1), player(1000, roles))
  limits: List<Text> = [
    "hard team_size = 2",
    "hard party_gap <= 0",
    "hard role healer >= 1",
    "hard team_skill_gap <= 10",
  ]
  expect_reason("damage healer", limits, [friend, friend, stranger, stranger], reason)
}

test "the party gap comes after the last of 64 roles" {
  names = List.filled_by(64, role => "r{role}").join(" ")
  last = u64(1) << 63
  (roles, reason) = each((first, Measure.role(63)), (last, Measure.party_gap))
  friend = player(roles: last, party: 1)
  limits: List<Text> = ["hard party_gap <= 0", "hard role r63 >= 1"]
  expect_reason(names, limits, [friend, friend, player(roles: roles)], reason)
}

test "a party gap's step that falls past the end of the clock never comes" {
  players = [player(0, first, party: 1), player(100, first, party: 1), player(1000, first)]
  (years, reason) = each((20000, Measure.party_gap), (18000, Measure.team_skill_gap))
  limits: List<Text> = ["hard team_skill_gap <= 10", "party_gap <= 0, any after {years}y"]
  expect_reason("damage", limits, players, reason)
}
