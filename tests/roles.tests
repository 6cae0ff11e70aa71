// Which roles a team gets, where the rules leave a choice.

import fair_match { Player }
import /src/samples { at, damage, healer, player, tank }

fn accepting(roles: u64, count: Size, party: u64? = none) -> List<Player> {
  List.filled(count, player(roles: roles, party: party))
}

// Expects a group to be told to wait, and returns how many of each team's players are then in each
// role, as in "1 3, 2 2".
fn headcounts_after(wait: Duration, lines: Str, players: [Player]) -> Text {
  rules = fair_match.compile("regions eu us\n{lines}")
  start = at(wait)
  expect rules.evaluate(players, at(0s)) == :wait_until(start)
  :ready(lineup) = rules.evaluate(players, start) else panic("the group is ready")
  expect rules.evaluate(players, start + 1h) == :ready(lineup)

  var counts = List.filled(rules.team_count(), List.filled(rules.roles().size, 0))
  for seat in lineup.seats[..players.size] { counts[seat.team][seat.role] += 1 }
  counts.map(team => team.map(count => "{count}").join(" ")).join(", ")
}

test "a team doesn't go without its tank just because that minimum loosened first" {
  rules = """
    teams 2
    roles tank healer damage
    role tank >= 1, 0 after 30s
    role damage >= 3, 0 after 1m
    """
  first = accepting(tank | damage, 2, party: 1) + accepting(healer, 3, party: 1)
  second = accepting(tank | damage, 2, party: 2) + accepting(healer, 3, party: 2)
  expect headcounts_after(1m, rules, first + second) == "1 3 1, 1 3 1"
}

const maximums = """
  teams 1
  roles tank healer
  role tank <= 1, any after 30s
  role healer <= 1, any after 1m
  """

fn two_healers_and(flexible: Size) -> List<Player> {
  accepting(healer, 2) + accepting(tank | healer, flexible)
}

test "spare players don't crowd into a role just because its maximum loosened first" {
  expect headcounts_after(1m, maximums, two_healers_and(8)) == "5 5"
}

test "an odd player goes to the role that's listed first" {
  expect headcounts_after(1m, maximums, two_healers_and(5)) == "4 3"

  // Here the healer's bit is 1, and its count comes first.
  healer_first = maximums.replace("roles tank healer", "roles healer tank")
  expect headcounts_after(1m, healer_first, accepting(1, 2) + accepting(3, 5)) == "4 3"
}

test "a team's own shortest wait comes before even roles, even if the group waits longer" {
  players = accepting(tank | healer, 6)
  expect headcounts_after(30s, maximums, players) == "5 1"
  expect headcounts_after(2m, "{maximums}\nping <= 5, any after 2m", players) == "5 1"
}

test "each team's roles suit its own wait, whichever team comes first" {
  rules = maximums.replace("teams 1", "teams 2")
  sooner = accepting(tank | healer, 5, party: 1)
  later = accepting(tank | healer, 3, party: 2) + accepting(healer, 2, party: 2)
  expect headcounts_after(1m, rules, sooner + later) == "4 1, 3 2"
  expect headcounts_after(1m, rules, later + sooner) == "3 2, 4 1"
}

test "a hard limit comes before even roles" {
  expect headcounts_after(1m, "{maximums}\nhard role healer <= 3", two_healers_and(8)) == "7 3"
}

test "missing the starting rules by less comes before even roles" {
  rules = maximums.replace("tank <= 1", "tank <= 7")
  expect headcounts_after(1m, rules, two_healers_and(8)) == "7 3"
}
