// Compares the library with a slow model that tries every lineup at every time. The model has its
// own form of the rules, and shares no logic with the library.

import fair_match { Lineup, Player }
import random { Rng }

// A limit has a value for each second of waiting, and stays at the last one after that.
const last_second = 4

data Limit { measure: Text, is_minimum: Bool, values: List<Int> }

data World {
  team_count: Int,
  role_count: Int,
  region_count: Int,
  counts_longest_wait: Bool,
  limits: List<Limit>,
}

fn World.text(self) -> Text {
  var text = "teams {@team_count}\nroles " + role_names[..@role_count].join(" ")
  text.add("\nregions " + List.filled_by(@region_count, region => "r{region}").join(" "))
  if @counts_longest_wait { text.add("\nwait longest") }

  for limit in @limits {
    operator = if limit.is_minimum { ">=" } else { "<=" }
    keyword = if role_names.has(limit.measure) { "role " } else { "" }
    text.add("\n{keyword}{limit.measure} {operator} {limit.values[0]}")
    for second in 1..=last_second {
      value = limit.values[second]
      if value != limit.values[second - 1] { text.add(", {value} after {second}s") }
    }
  }

  text
}

const role_names: List<Text> = ["tank", "healer", "damage", "scout"]

fn World.allows(self, measure: Str, value: F64, second: Int) -> Bool {
  @limits.all(limit => {
    excess = value - F64(limit.values[second])

    // Means that really differ do so by at least 1/25, so this margin only absorbs rounding.
    limit.measure != measure or if limit.is_minimum { excess > -0.001 } else { excess < 0.001 }
  })
}

// Returns how far a team's roles are from the starting limits, or none if they aren't allowed yet.
fn World.compromises(self, roles: [Int], second: Int) -> Int? {
  var total = 0
  for role, name in role_names {
    count = roles.count(each => each == role)
    if not @allows(name, F64(count), second) { return none }

    var miss = 0
    for limit in @limits {
      excess = count - limit.values[0]
      if limit.measure == name {
        miss = max(miss, if limit.is_minimum { -excess } else { excess })
      }
    }

    total += miss
  }

  total
}

// Tries each accepted role for each of the team's players who isn't in `chosen` yet.
fn World.fewest_compromises(self, team: [Player], chosen: List<Int>, second: Int) -> Int? {
  next = team.get(chosen.size) else return @compromises(chosen, second)
  var options = List<Int>()
  for role in 0..@role_count {
    if next.roles & (u64(1) << role) == 0 { continue }
    if @fewest_compromises(team, chosen + [role], second) is some(count) { options.push(count) }
  }

  options.min()
}

fn spread(values: [F64]) -> F64 {
  sorted = values.sorted_by(value => value)
  sorted[sorted.size - 1] - sorted[0]
}

// The gap in team sizes, the role compromises, and the gap in mean skill in millionths.
type Score = (Int, Int, Int)

// Scores a split with its best roles, or returns none if the rules don't allow it yet.
fn World.score(self, players: [Player], split: [Int], second: Int) -> Score? {
  var teams = List.filled(@team_count, List<Player>())
  for at, player in players {
    teams[split[at]].push(player)
    for other in 0..at {
      are_friends = player.party is not none and player.party == players[other].party
      if are_friends and split[at] != split[other] { return none }
    }
  }

  sizes = teams.map(team => F64(team.size))
  if not sizes.all(size => size > 0.0 and @allows("team_size", size, second)) { return none }
  if not @allows("team_size_gap", spread(sizes), second) { return none }

  gap = spread(teams.map(team => F64(team.sum(player => Int(player.skill))) / F64(team.size)))
  if not @allows("team_skill_gap", gap, second) { return none }
  if not @allows("skill_spread", spread(players.map(player => F64(player.skill))), second) {
    return none
  }

  var compromises = 0
  for team in teams { compromises += try @fewest_compromises(team, [], second) }
  (whole(spread(sizes)), compromises, whole(gap * 1e6))
}

fn whole(value: F64) -> Int { value.round().to_int() else panic("scores are small") }

// Returns the region's worst and total pings, or none if it can't be used yet.
fn World.pings(self, players: [Player], region: Int, second: Int) -> (Int, Int)? {
  var pings = List<Int>()
  for player in players { pings.push(try player.pings[region]) }
  if not pings.all(ping => @allows("ping", F64(ping), second)) { return none }
  (try pings.max(), pings.sum())
}

// Lists the splits, with the teams numbered in the order that they first appear.
fn all_splits(player_count: Int, team_count: Int) -> List<List<Int>> {
  if player_count == 0 { return [[]] }

  all_splits(player_count - 1, team_count).flat_map(split => {
    List.filled_by(min(Set.of(split).size + 1, team_count), team => split + [team])
  })
}

data Answer { second: Int, score: Score, pings: (Int, Int) }

fn World.first_match(self, players: [Player]) -> Answer? {
  splits = all_splits(players.size, @team_count)
  regions = List.filled_by(@region_count, region => region)
  for second in 0..=last_second {
    pings = regions.filter_map(region => @pings(players, region, second)).min() else continue
    score = splits.filter_map(split => @score(players, split, second)).min() else continue
    return Answer { second, score, pings }
  }

  none
}

fn World.expect_as_good(self, players: [Player], lineup: Lineup, best: Answer) {
  seats = lineup.seats[..players.size]
  expect @pings(players, lineup.region, best.second) == best.pings
  expect @score(players, seats.map(seat => Int(seat.team)), best.second) == best.score
  for at, seat in seats { expect players[at].roles & (u64(1) << seat.role) != 0 }

  var compromises = 0
  for team in 0..@team_count {
    roles = seats.filter(seat => seat.team == team).map(seat => Int(seat.role))
    compromises += @compromises(roles, best.second) else panic("the roles break a rule")
  }

  expect compromises == best.score.1
}

fn random_limit(edit rng: Rng, measure: Str, start: Int, stride: Int) -> Limit {
  var values = List.filled(last_second + 1, start)
  is_hard = rng.chance(0.15)
  for second in 1..=last_second {
    values[second] = max(0, values[second - 1] + if is_hard { 0 } else { rng.below(2) * stride })
  }

  Limit { measure, is_minimum: stride < 0, values }
}

fn random_world(edit rng: Rng, player_count: Int, team_count: Int) -> World {
  role_count = rng.between(1, role_names.size)
  size = player_count.ceil_div(team_count)
  var limits: List<Limit> = [
    random_limit(edit rng, "team_size", size - rng.below(2), -1),
    random_limit(edit rng, "team_size", size + rng.below(2), 1),
    random_limit(edit rng, "team_size_gap", rng.below(2), 1),
    random_limit(edit rng, "skill_spread", rng.between(12, 24), 4),
    random_limit(edit rng, "team_skill_gap", rng.below(3), 2),
    random_limit(edit rng, "team_skill_gap", rng.below(8), 1),
    random_limit(edit rng, "ping", rng.between(4, 9), 2),
  ]

  for name in role_names[..role_count] {
    minimum = rng.below(size / role_count + 2)
    limits.push(random_limit(edit rng, name, minimum, -1))
    limits.push(random_limit(edit rng, name, minimum + rng.below(2), 1))
  }

  World {
    team_count,
    role_count,
    region_count: rng.between(1, 3),
    counts_longest_wait: rng.chance(0.5),
    limits: rng.sample(limits, rng.below(limits.size + 1)),
  }
}

fn random_player(edit rng: Rng, role_count: Int, pings: [u32?]) -> Player {
  Player {
    party: if rng.chance(0.3) { u64(rng.below(3)) } else { none },
    skill: i32(rng.between(-10, 10)),
    queued_at: Moment.epoch() + rng.between(-3000, 3000) * 1ms,
    roles: u64(rng.between(1, (1 << role_count) - 1)),
    pings,
  }
}

fn random_ping(edit rng: Rng) -> u32? {
  if rng.chance(0.02) { none } else { u32(rng.below(8)) }
}

type Outcome = at_once | later | impossible

fn compare(seed: Int, player_count: Int, team_count: Int) -> Outcome {
  var rng = random.stream(seed, player_count * 100 + team_count)
  world = random_world(edit rng, player_count, team_count)
  pings = List.filled_by(
    player_count,
    _ => List.filled_by(world.region_count, _ => random_ping(edit rng)),
  )
  var players = List<Player>()
  for row in pings { players.push(random_player(edit rng, world.role_count, row)) }

  answer = world.first_match(players)
  rules = fair_match.compile(world.text()) catch e {
    expect e.reason == "no group of up to 10 could meet these rules" and answer is none
    return :impossible
  }

  queued = players.map(player => player.queued_at).sorted()
  since = if world.counts_longest_wait { queued[0] } else { queued[player_count - 1] }
  best = answer else {
    for now in [since, since + 1h] { expect rules.evaluate(players, now) is :impossible(_) }
    return :impossible
  }

  start = since + best.second * 1s
  for now in [since - 1h, start - 1us] { expect rules.evaluate(players, now) == :wait_until(start) }
  for now in [start, start + 1h] {
    :ready(lineup) = rules.evaluate(players, now) else panic("seed {seed} should be ready")
    world.expect_as_good(players, lineup, best)
  }

  if best.second == 0 { :at_once } else { :later }
}

test "small groups get the model's answers, and each kind of answer is common" {
  set_time_limit(120s)
  var outcomes = List<Outcome>()
  for player_count in 1..=6 {
    for team_count in 1..=min(player_count + 1, 4) {
      for seed in 0..300 { outcomes.push(compare(seed, player_count, team_count)) }
    }
  }

  for kind in Outcome.all {
    expect outcomes.count(outcome => outcome == kind) > outcomes.size / 10
  }
}

test "large groups get the model's answers" {
  set_time_limit(120s)
  for player_count in 7..=10 {
    for seed in 0..60 { _ = compare(seed, player_count, 2) }
    for team_count in 1..=player_count {
      for seed in 0..4 { _ = compare(seed, player_count, team_count) }
    }
  }
}
