import ./src/samples {
  at, damage, doubles, healer, player, player_with_pings, rules_text, tank, three_and, verdict,
}

test "a good group gets teams, roles and a region at once" {
  players = [player(900, healer), player(1000, healer), player(1100, tank), player(1200, damage)]
  :ready(lineup) = verdict(doubles, players) else panic("the group is ready")
  expect lineup.seats[..4].map(seat => (seat.team, seat.role)) == [(0, 1), (1, 1), (1, 0), (0, 2)]
  expect lineup.region == 0
}

test "a group is ready from exactly the time that it's told" {
  players = three_and(player_with_pings([90, 80]))
  expect verdict(doubles, players, each(0s, 20s - 1us)) == :wait_until(at(20s))
  expect verdict(doubles, players, each(20s, 1000h)) is :ready(Lineup { region: 1, .. })
}

test "a hard limit holds after its soft one has gone" {
  expect verdict(doubles, three_and(player_with_pings([150, none]))) == :wait_until(at(2m))
  expect verdict(doubles, three_and(player_with_pings([151, none])), 1000h) == :impossible(:ping)
}

test "`any` allows the largest values that there are" {
  rules = compile(rules_text("ping <= any\nskill_spread <= any\nteam_skill_gap <= any"))
  far = player_with_pings([u32.max_value(), none])
  players = [Player { ..far, skill: i32.min_value() }, player(i32.max_value())]
  expect rules.evaluate(players, at(0s)) is :ready(_)
}

test "friends who don't fit on a team are never split up" {
  friend = player(party: 1)
  expect verdict(doubles, [friend, friend, friend, player()], 1000h) == :impossible(:team_size)
}

test "the newest player's wait counts, unless the rules say otherwise" {
  players = three_and(player(1200, queued: 15s))
  expect verdict(doubles, players, 15s) == :wait_until(at(55s))
  expect verdict("{doubles}\nwait longest", players, 15s) == :wait_until(at(40s))
}

test "a group keeps the lineup that qualified first, so only a size rule stops one against three" {
  (size_rule, teams) =
    each(("", [0, 1, 1, 1]), ("hard team_size_gap <= {each(0, 1)}", [0, 1, 0, 1]))
  rules = compile(rules_text("team_skill_gap <= 50, 500 after 10s\n{size_rule}"))
  players = [player(1000), player(1200), player(1200), player(600)]
  :ready(lineup) = rules.evaluate(players, at(1h)) else panic("the group is ready")
  expect lineup.seats[..4].map(seat => Int(seat.team)) == teams
}

test "a clock that's behind the queue's only delays the match" {
  expect verdict(doubles, three_and(player(queued: 1s))) == :wait_until(at(1s))
}

test "a malformed group is the caller's mistake, and gets no verdict" {
  expect verdict(doubles, [player(); 11]) fails :too_many_players
}

test "rules that nobody could ever meet are refused" {
  lines =
    each("team_size >= 6", "team_size <= 0", "team_size <= 2\nrole tank >= 2\nrole healer = 1")
  expect compile(rules_text(lines)) fails BadRules {
    line: none,
    reason: "no group of up to 10 could meet these rules",
  }
}

test "rules that can only be met after a wait are accepted" {
  rules = compile(rules_text("team_size >= 6, 5 after 10s"))
  expect rules.evaluate([player(); 10], at(0s)) == :wait_until(at(10s))
}

test "rules are accepted if only a group that queued before the clock's zero can meet them" {
  rules = compile(rules_text("team_size >= 6, 5 after 20000y"))
  year = 365 * 24h
  expect rules.evaluate([player(queued: -15000 * year); 10], at(0s)) == :wait_until(at(5000 * year))
}

test "a group is told of any step that comes before the clock ends" (queued: Moment, due: Moment) {
  wait = due - queued
  if wait <= 0s or wait == endless { return }

  line = each("team_size >= 6, 5", "team_size <= 0, 5", "role tank >= 6, 5", "ping <= 0, 20")
  rules = compile(rules_text("{line} after {wait.micros()}us"))
  players = [player(queued: queued - Moment.epoch()); 10]
  expect rules.evaluate(players, queued) == :wait_until(due)
}

// A Player that owns its pings, so that a test can generate it.
data Entrant { party: u8?, skill: i32, queued_at: Moment, roles: u64, pings: [u32?; 2] }

test "any numbers at all get a verdict or a refusal" (entrants: List<Entrant>, now: Moment) {
  roles = List.filled_by(max_roles, role => "r{role}").join(" ")
  rules = compile("""
    teams {each(1, 2, 3)}
    roles {roles}
    regions eu us
    role r63 >= 1, 0 after 10000y
    team_skill_gap <= 0, any after 1us
    """)

  var players = List<Player>()
  for entrant in entrants {
    Entrant { party, skill, queued_at, roles: accepted, pings } = entrant
    players.push(Player {
      party: party.map(id => u64(id)),
      skill,
      queued_at,
      roles: accepted,
      pings,
    })
  }

  if players.is_empty() or players.size > 10 or players.any(each => each.roles == 0) {
    expect rules.evaluate(players, now) fails :no_players | :too_many_players | :no_role(_)
  } else if rules.evaluate(players, now) is :wait_until(start) {
    expect start > now and rules.evaluate(players, start) is :ready(_)
  }
}
