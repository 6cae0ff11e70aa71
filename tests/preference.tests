// The preferred region, and the margin and the limits that it has to stay within.

import fair_match { Player }
import /src/samples { at, healer, player, tank, verdict }

// The delays to frankfurt, london and virginia.
type Pings = [u32?; 3]

const heading = "teams 2\nroles damage\nregions frankfurt london virginia\n"

// The worst pings are 45 in frankfurt, and 30 in london.
const near_london: [Pings; 2] = [[40, 25, 90], [45, 30, 100]]

fn duel(pings: [Pings], skill_gap: i32 = 0, second_queued: Duration = 0s) -> List<Player> {
  [
    Player { ..player(roles: 1), pings: pings[0] },
    Player { ..player(1000 + skill_gap, roles: 1, queued: second_queued), pings: pings[1] },
  ]
}

// Returns the region's name, or none if the group isn't ready.
fn region_for(lines: Str, players: [Player], time: Duration = 0s) -> Text? {
  rules = fair_match.compile(heading + lines)
  :ready(lineup) = rules.evaluate(players, at(time)) else return none
  rules.regions()[lineup.region]
}

test "the preferred region wins if it's no more than the margin worse" {
  players = duel(near_london)
  expect region_for("", players) == "london"
  expect region_for("prefer_region frankfurt = {each(15, 20)}", players) == "frankfurt"
  expect region_for("prefer_region frankfurt = 14", players, each(0s, 1000h)) == "london"
}

test "only the worst pings are compared, so one player's may rise by more than the margin" {
  pings: [Pings; 2] = [[60, 5, 90], [55, 50, 100]]
  expect region_for("prefer_region frankfurt = 10", duel(pings)) == "frankfurt"
}

test "with a margin of 0 the preferred region wins a tie, whatever the totals and the order" {
  tied: [Pings; 2] = [[10, 40, 40], [40, 40, 40]]
  expect region_for("", duel(tied)) == "frankfurt"
  expect region_for("prefer_region virginia = 0", duel(tied)) == "virginia"

  behind: [Pings; 2] = [[10, 40, 40], [40, 40, 41]]
  expect region_for(each("", "prefer_region virginia = 0"), duel(behind)) == "frankfurt"
}

test "everyone has to be able to reach the preferred region" {
  line = "prefer_region frankfurt = 1000"
  cut_off: [Pings; 2] = [[none, 30, 30], [10, 30, 20]]
  expect region_for(line, duel(cut_off)) == "virginia"

  apart: [Pings; 2] = [[none, 30, none], [10, none, 20]]
  expect verdict(heading + line, duel(apart)) == :impossible(:ping)
}

test "a preference changes neither the time nor the reason" {
  players = duel(near_london, skill_gap: 200)
  lines = "prefer_region frankfurt = 20\nteam_skill_gap <= 100, 300 after 30s"
  expect verdict(heading + lines, players) == :wait_until(at(30s))
  expect region_for(lines, players, each(30s, 1h)) == "frankfurt"
  expect verdict("{heading}{lines}\nhard team_skill_gap <= 100", players)
    == :impossible(:team_skill_gap)
}

test "the margin is exact on the largest pings" {
  pings: [Pings; 2] = [[4294967295, 4294967290, none]; 2]
  expect region_for("prefer_region frankfurt = {each(5, 1000)}", duel(pings)) == "frankfurt"
  expect region_for("prefer_region frankfurt = 4", duel(pings)) == "london"
}

test "a preference never breaks a ping limit that doesn't loosen" {
  (limit, region) = each((44, "london"), (45, "frankfurt"))
  lines = "prefer_region frankfurt = 20\n{each("hard ", "")}ping <= {limit}"
  expect region_for(lines, duel(near_london), each(0s, 1000h)) == region
}

const loosening = "prefer_region frankfurt = 20\nping <= 40, 60 after 30s"

test "a group doesn't wait for the limit to allow the preferred region, or move when it does" {
  expect region_for(loosening, duel(near_london), each(0s, 30s - 1us, 30s, 1h)) == "london"

  lines = "{loosening}\nping <= 20, any after 10s"
  expect verdict(heading + lines, duel(near_london)) == :wait_until(at(10s))
  expect region_for(lines, duel(near_london), each(10s, 1h)) == "london"
}

test "a group that has to wait anyway gets the preferred region if the limit allows it by then" {
  (wait, region) = each((29s, "london"), (30s, "frankfurt"))
  (counted, since) = each(("shortest", 10s), ("longest", 0s))
  players = duel(near_london, skill_gap: 200, second_queued: 10s)
  lines = "{loosening}\nwait {counted}\nteam_skill_gap <= 100, 300 after {wait}"
  expect verdict(heading + lines, players) == :wait_until(at(since + wait))
  expect region_for(lines, players, each(since + wait, 1h)) == region
}

test "a party's bonus can delay a match until the limit allows the preferred region" {
  (bonus, wait, region) = each(("party_bonus 2 = 60", 40s, 1), ("", 20s, 0))
  rules = """
    teams 2
    roles tank healer
    regions eu us
    hard team_size = 2
    hard role tank = 1
    party_gap <= 0, 1 after 20s
    {bonus}
    team_skill_gap <= 50, 100 after 40s
    ping <= 40, 60 after 30s
    prefer_region us = 20
    """
  pings: [u32?; 2] = [30, 50]
  var players = [
    player(roles: tank, party: 1),
    player(roles: tank | healer, party: 1),
    player(roles: tank | healer),
    player(roles: healer),
  ]
  for edit member in players { member.pings = pings }

  expect verdict(rules, players) == :wait_until(at(wait))
  :ready(lineup) = verdict(rules, players, 40s) else panic("the group is ready")
  expect lineup.seats[..4].map(seat => (seat.team, seat.role)) == [(0, 0), (0, 1), (1, 0), (1, 1)]
  expect lineup.region == region
}
