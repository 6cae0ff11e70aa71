// Friends against strangers: the limit on the party gap, and the bonus for a party.

import fair_match { Player }
import /src/samples { at, player, rules_text, verdict, with_skills }

fn party(number: u64, size: Size, skill: i32 = 1000) -> List<Player> {
  List.filled(size, player(skill, party: number))
}

// Returns each player's team as a digit, or none if the group isn't ready.
fn teams_for(lines: Str, players: [Player], time: Duration = 0s) -> Text? {
  :ready(lineup) = verdict(rules_text(lines), players, time) else return none
  lineup.seats[..players.size].map(seat => "{seat.team}").join("")
}

const five_a_side = "hard team_size = 5\nparty_gap <= 1, 2 after 1m, any after 3m"

test "five friends wait until the rules allow the gap between them and the other team" {
  players = party(1, 5) + with_skills([1000; 5])
  expect verdict(rules_text(five_a_side), players, each(0s, 3m - 1us)) == :wait_until(at(3m))
  expect teams_for(five_a_side, players, 3m) == "0000011111"
  expect verdict(rules_text(five_a_side), party(1, 5) + party(2, 3) + party(3, 2))
    == :wait_until(at(1m))
}

test "five friends never face five strangers under a hard limit" {
  players = party(1, 5) + with_skills([1000; 5])
  expect verdict(rules_text("{five_a_side}\nhard party_gap <= 3"), players, each(0s, 1000h))
    == :impossible(:party_gap)
}

fn two_pairs_and_four() -> List<Player> {
  party(1, 2, 1100) + party(2, 2, 900) + with_skills([1010, 1010, 990, 990])
}

test "two pairs play on one team unless the limit forbids it" {
  (limit, teams) =
    each(("", "00001111"), ("party_gap <= 1", "00001111"), ("party_gap <= 0", "00111100"))
  expect teams_for("hard team_size = 4\n{limit}", two_pairs_and_four()) == teams
}

test "the gap is between the two teams whose largest parties differ most" {
  players = party(1, 3) + party(2, 2) + with_skills([1000; 4])
  expect verdict(rules_text("hard team_size = 3\nparty_gap <= 1, 2 after 20s", teams: 3), players)
    == :wait_until(at(20s))
}

test "one team has no party gap" {
  expect verdict(rules_text("hard party_gap <= 0", teams: 1), party(1, 9) + with_skills([1000]))
    is :ready(_)
}

test "a player whose friends aren't in the group is a party of one" {
  expect teams_for("hard party_gap <= 0", party(1, 1) + with_skills([1000])) == "01"
}

// The group has to wait 30s for its ping, whatever its teams.
const late_fours = "hard team_size = 4\nping <= 10, 20 after 30s"

test "a party gap that's closer to the starting limit beats closer skills" {
  (skill_limit, teams) = each(("", "00111100"), ("hard team_skill_gap <= 50", "00001111"))
  lines = "{late_fours}\nparty_gap <= 0, 1 after 10s\n{skill_limit}"
  expect verdict(rules_text(lines), two_pairs_and_four()) == :wait_until(at(30s))
  expect teams_for(lines, two_pairs_and_four(), 30s) == teams
}

test "the strictest starting limit is the one to be close to, wherever its line is" {
  (strict, loose) = ("party_gap <= 0, 1 after 10s", each("party_gap <= any", "hard party_gap <= 1"))
  limits = each("{strict}\n{loose}", "{loose}\n{strict}")
  expect teams_for("{late_fours}\n{limits}", two_pairs_and_four(), 30s) == "00111100"
}

const handicaps = """
  hard team_size = 4
  party_bonus 5 = 100
  party_bonus 3 = 40
  party_bonus 2 = 20
  team_skill_gap <= 39, 40 after 30s, 100 after 1m
  hard skill_spread <= 0
  """

test "a party's bonus counts in its team's mean, and not in the spread of skills" {
  skill: i32 = each(1000, i32.max_value(), i32.min_value())
  friends = party(1, 4, skill)
  expect verdict(rules_text(handicaps), friends + with_skills([skill; 4])) == :wait_until(at(30s))
  expect teams_for(handicaps, friends + party(2, 2, skill) + party(3, 2, skill)) == "00001111"
}

test "a pair with a bonus gets a weaker teammate" {
  players = party(1, 2) + with_skills([900, 1100, 1000, 1000])
  expect teams_for("hard team_size = 3", players) is "001101" | "001110"
  expect teams_for("hard team_size = 3\nparty_bonus 2 = 100", players) == "000111"
}

test "a bonus can be why a group is impossible" {
  players = party(1, 2) + with_skills([1000; 2])
  lines = "hard team_size = 2\nhard team_skill_gap <= 19"
  expect verdict(rules_text("{lines}\nparty_bonus {each("2 = 19", "3 = 20")}"), players)
    is :ready(_)
  expect verdict(rules_text("{lines}\nparty_bonus 2 = 20"), players) == :impossible(:team_skill_gap)
}

test "the largest bonus on the highest skill is exact" {
  players = party(1, 9, i32.max_value()) + with_skills([i32.min_value()])
  gap = (1 << 32) - 1 + 1_000_000
  lines = "party_bonus 2 = 1000000\nparty_bonus 10 = 0\nteam_skill_gap <= {gap - 1}, {gap} after 1s"
  expect verdict(rules_text(lines), players) == :wait_until(at(1s))
}

test "the examples in README.md get the times that it gives" {
  players = party(1, 3) + party(2, 2) + with_skills([1000; 5])
  expect verdict(rules_text(five_a_side + each("", "\nhard party_gap <= 3")), players) is :ready(_)

  lines = "hard team_size = 4\nparty_bonus 2 = 20\nparty_bonus 4 = 60\nteam_skill_gap <= 50, 100 after 30s"
  expect verdict(rules_text(lines), party(1, 4) + with_skills([1000; 4])) == :wait_until(at(30s))
  expect teams_for(lines, party(1, 4) + party(2, 2) + party(3, 2)) == "00001111"
}
