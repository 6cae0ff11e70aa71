// Compares the library with a slow model that tries every lineup at every time. The model has its
// own form of the rules, and shares no logic with the library.

import fair_match { Lineup, Measure, Player, Role }
import random { Rng }

// A limit has a value for each step of waiting, and stays at the last one after that.
const last_step = 4

type Operator = at_least | at_most | exactly

// A value of none is written `any`.
data Limit { measure: Measure, operator: Operator, is_hard: Bool, values: List<Int?> }

// Returns how far an amount is outside the limit, in units of which `scale` make one.
fn Limit.miss(self, amount: Int, step: Int, scale: Int = 1) -> Int {
  excess = amount - (@values[step] else return 0) * scale
  match @operator {
    :at_least => max(0, -excess)
    :at_most => max(0, excess)
    :exactly => excess.abs()
  }
}

fn Limit.text(self, step_length: Duration) -> Text {
  subject = match @measure {
    :role(role) => "role r{role}"
    :team_size => "team_size"
    :team_size_gap => "team_size_gap"
    :skill_spread => "skill_spread"
    :team_skill_gap => "team_skill_gap"
    :ping => "ping"
    :party_gap => "party_gap"
  }

  operator = match @operator {
    :at_least => ">="
    :at_most => "<="
    :exactly => "="
  }

  values = @values.map(value => if value is some(number) { "{number}" } else { "any" })
  var text = (if @is_hard { "hard " } else { "" }) + "{subject} {operator} {values[0]}"
  for step in 1..=last_step {
    if values[step] != values[step - 1] {
      text.add(", {values[step]} after {(step * step_length).micros()}us")
    }
  }

  text
}

data Bonus { size: Int, amount: Int }

data Preference { region: Int, margin: Int }

data World {
  team_count: Int,
  role_count: Int,
  // The few roles that players accept and limits name. The rest only take up positions.
  popular_roles: List<Role>,
  region_count: Int,
  preference: Preference?,
  counts_longest_wait: Bool,
  step_length: Duration,
  limits: List<Limit>,
  bonuses: List<Bonus>,
}

fn World.text(self) -> Text {
  var text = "teams {@team_count}"
  text.add("\nroles " + List.filled_by(@role_count, role => "r{role}").join(" "))
  text.add("\nregions " + List.filled_by(@region_count, region => "r{region}").join(" "))
  if @counts_longest_wait { text.add("\nwait longest") }
  for limit in @limits { text.add("\n" + limit.text(@step_length)) }
  for bonus in @bonuses { text.add("\nparty_bonus {bonus.size} = {bonus.amount}") }
  if @preference is some(Preference { region, margin }) {
    text.add("\nprefer_region r{region} = {margin}")
  }

  text
}

fn World.allows(self, measure: Measure, amount: Int, step: Int, scale: Int = 1) -> Bool {
  @limits.all(limit => limit.measure != measure or limit.miss(amount, step, scale) == 0)
}

// Returns how far an amount is outside the strictest starting limit on a measure.
fn World.starting_miss(self, measure: Measure, amount: Int) -> Int {
  var miss = 0
  for limit in @limits {
    if limit.measure == measure { miss = max(miss, limit.miss(amount, 0)) }
  }

  miss
}

// Returns how far a team's roles are from the starting limits, or none if they aren't allowed yet.
fn World.compromises(self, roles: [Int], step: Int) -> Int? {
  var total = 0
  for role in @popular_roles {
    count = roles.count(each => each == role)
    if not @allows(:role(role), count, step) { return none }
    total += @starting_miss(:role(role), count)
  }

  total
}

// Tries each accepted role for each of the team's players who isn't in `chosen` yet.
fn World.fewest_compromises(self, team: [Player], chosen: List<Int>, step: Int) -> Int? {
  next = team.get(chosen.size) else return @compromises(chosen, step)
  var options = List<Int>()
  for role in @popular_roles {
    if next.roles & (u64(1) << role) == 0 { continue }
    if @fewest_compromises(team, chosen + [role], step) is some(count) { options.push(count) }
  }

  options.min()
}

fn spread(values: [Int]) -> Int {
  sorted = values.sorted()
  sorted[sorted.size - 1] - sorted[0]
}

// A mean of up to ten numbers is a whole number of these parts.
const parts = 2 * 3 * 4 * 5 * 6 * 7 * 8 * 9 * 10

// The gap in team sizes, the role compromises, how far the party gap is from the starting limits,
// and the gap in mean skill in parts.
type Score = (Int, Int, Int, Int)

// Returns the teams, or none if one is empty or friends are apart.
fn World.teams(self, players: [Player], split: [Int]) -> List<List<Player>>? {
  var teams = List.filled(@team_count, List<Player>())
  for at, player in players {
    teams[split[at]].push(player)
    for other in 0..at {
      are_friends = player.party is not none and player.party == players[other].party
      if are_friends and split[at] != split[other] { return none }
    }
  }

  if teams.any(team => team.is_empty()) { none } else { teams }
}

fn size_gap(teams: [List<Player>]) -> Int { spread(teams.map(team => Int(team.size))) }

// Friends are on one team, so all of a player's party are among their teammates.
fn party_size(team: [Player], player: Player) -> Int {
  if player.party is none { 1 } else { team.count(other => other.party == player.party) }
}

fn party_gap(teams: [List<Player>]) -> Int {
  spread(teams.filter_map(team => team.map(player => party_size(team, player)).max()))
}

fn World.counted_skill(self, team: [Player], player: Player) -> Int {
  reached = @bonuses.filter(bonus => bonus.size <= party_size(team, player))
  player.skill + (reached.max_by(bonus => bonus.size)?.amount else 0)
}

fn World.skill_gap(self, teams: [List<Player>]) -> Int {
  spread(teams.map(team => team.sum(player => @counted_skill(team, player)) * parts / team.size))
}

fn World.allows_skills(self, players: [Player], step: Int) -> Bool {
  @allows(:skill_spread, spread(players.map(player => Int(player.skill))), step)
}

// Scores a split with its best roles, or returns none if the rules don't allow it yet.
fn World.score(self, players: [Player], split: [Int], step: Int) -> Score? {
  teams = try @teams(players, split)
  if not teams.all(team => @allows(:team_size, team.size, step)) { return none }
  if not @allows(:team_size_gap, size_gap(teams), step) { return none }
  if not @allows(:party_gap, party_gap(teams), step) { return none }
  if not @allows(:team_skill_gap, @skill_gap(teams), step, parts) { return none }
  if not @allows_skills(players, step) { return none }

  var compromises = 0
  for team in teams { compromises += try @fewest_compromises(team, [], step) }
  (size_gap(teams), compromises, @starting_miss(:party_gap, party_gap(teams)), @skill_gap(teams))
}

// A region's worst ping, its total ping and its position. The lowest is the best.
type Site = (Int, Int, Int)

// Returns none if the region can't be used yet.
fn World.site(self, players: [Player], region: Int, step: Int) -> Site? {
  var pings = List<Int>()
  for player in players { pings.push(try player.pings[region]) }
  if not pings.all(ping => @allows(:ping, ping, step)) { return none }
  (try pings.max(), pings.sum(), region)
}

fn World.best_site(self, players: [Player], step: Int) -> Site? {
  List.filled_by(@region_count, at => at).filter_map(at => @site(players, at, step)).min()
}

fn World.chosen_site(self, players: [Player], best: Site, step: Int) -> Site {
  preference = @preference else return best
  preferred = @site(players, preference.region, step) else return best
  if preferred.0 <= best.0 + preference.margin { preferred } else { best }
}

// Lists the splits, with the teams numbered in the order that they first appear.
fn all_splits(player_count: Int, team_count: Int) -> List<List<Int>> {
  if player_count == 0 { return [[]] }

  all_splits(player_count - 1, team_count).flat_map(split => {
    List.filled_by(min(Set.of(split).size + 1, team_count), team => split + [team])
  })
}

fn World.since(self, players: [Player]) -> Moment {
  queued = players.map(player => player.queued_at).sorted()
  if @counts_longest_wait { queued[0] } else { queued[queued.size - 1] }
}

const last_microsecond = 1 << 59

// Returns the last step that comes before the clock ends.
fn World.final_step(self, players: [Player]) -> Int {
  min(last_step, (last_microsecond - @since(players).micros()) / @step_length.micros())
}

data Answer { step: Int, score: Score, site: Site }

fn World.first_match(self, players: [Player]) -> Answer? {
  splits = all_splits(players.size, @team_count)
  for step in 0..=@final_step(players) {
    site = @best_site(players, step) else continue
    score = splits.filter_map(split => @score(players, split, step)).min() else continue
    return Answer { step, score, site }
  }

  none
}

// The first step that allows a team's roles, their compromises, their headcounts from the fullest
// down, and their negated headcounts in the order that they're listed. The lowest is the best.
type RoleRank = (Int, Int, List<Int>, List<Int>)

// Returns none if the roles are never allowed.
fn World.role_rank(self, roles: [Int]) -> RoleRank? {
  counts = @popular_roles.sorted().map(role => Int(roles.count(each => each == role)))
  for step in 0..=last_step {
    compromises = @compromises(roles, step) else continue
    return (step, compromises, counts.sorted().reversed(), counts.map(count => -count))
  }

  none
}

fn World.expect_as_good(self, players: [Player], lineup: Lineup, best: Answer) {
  seats = lineup.seats[..players.size]
  expect @site(players, lineup.region, best.step) == @chosen_site(players, best.site, best.step)
  expect @score(players, seats.map(seat => Int(seat.team)), best.step) == best.score
  for at, seat in seats {
    expect players[at].roles & (u64(1) << seat.role) != 0

    // Teams are numbered in the order of their first players.
    expect seat.team == 0 or seats[..at].any(earlier => earlier.team == seat.team - 1)
  }

  var compromises = 0
  teams = @teams(players, seats.map(seat => Int(seat.team))) else panic("the split has a score")
  for team, members in teams {
    roles = seats.filter(seat => seat.team == team).map(seat => Int(seat.role))
    expect @role_rank(roles) == @castings(members).filter_map(other => @role_rank(other)).min()
    compromises += @compromises(roles, best.step) else panic("the roles break a rule")
  }

  expect compromises == best.score.1
}

// Whether some number of players on each team, in some roles, is ever allowed. Nothing else can
// rule out every group, since players may be alike and have no delay.
fn World.can_be_met(self) -> Bool {
  // The roles that no limit names can take any number of players.
  has_free_role = @popular_roles.size < @role_count
  var totals: List<Int> = if has_free_role { List.filled_by(11, count => count) } else { [0] }
  for role in @popular_roles {
    counts =
      List.filled_by(11, count => count).filter(count => @allows(:role(role), count, last_step))
    totals = Set.of(totals.flat_map(total => counts.map(count => total + count))).keys()
  }

  totals.any(size => 1 <= size * @team_count <= 10 and @allows(:team_size, size, last_step))
}

// Lists the ways to give each of a team's players a role that they accept.
fn World.castings(self, team: [Player]) -> List<List<Int>> {
  last = team.last() else return [[]]
  options = @popular_roles.filter(role => last.roles & (u64(1) << role) != 0)

  // Only the numbers in each role matter, so sorting merges most of them.
  Set.of(@castings(team[..team.size - 1])
      .flat_map(roles => { options.map(role => (roles + [Int(role)]).sorted()) }))
    .keys()
}

// Whether each team has some roles with which the limits on these measures are all met.
fn World.can_meet(self, teams: [List<Player>], measures: [Measure], step: Int) -> Bool {
  teams.all(team => @castings(team).any(roles => measures.all(measure => match measure {
    :team_size => @allows(measure, team.size, step)
    :team_size_gap => @allows(measure, size_gap(teams), step)
    :role(role) => @allows(measure, roles.count(each => each == role), step)
    :party_gap => @allows(measure, party_gap(teams), step)
    :team_skill_gap => @allows(measure, @skill_gap(teams), step, parts)
    :skill_spread | :ping => panic("these don't depend on the teams")
  })))
}

// Returns the first measure at which no lineup is left.
fn World.reason(self, players: [Player]) -> Measure? {
  step = @final_step(players)
  if @best_site(players, step) is none { return :ping }
  if not @allows_skills(players, step) { return :skill_spread }

  var order: List<Measure> = [:team_size, :team_size_gap]
  for role in @popular_roles.sorted() { order.push(:role(role)) }
  order += [:party_gap, :team_skill_gap]

  var left = all_splits(players.size, @team_count).filter_map(split => @teams(players, split))
  for at, measure in order {
    left.retain(teams => @can_meet(teams, order[..at + 1], step))
    if left.is_empty() { return measure }
  }

  none
}

// The sizes of a case's numbers. Small ones make ties common, and large ones reach the ends of
// their types.
data Scale { skill: Int, middle_skill: Int, ping: Int, parties: List<u64>, party_chance: F64 }

// Any two of these that are cut to fewer bits may look alike.
const party_numbers: List<u64> = [
  0,
  1,
  2,
  1 << 8,
  1 << 16,
  1 << 32,
  (1 << 32) + 1,
  1 << 63,
  (1 << 63) - 1,
  u64.max_value(),
]

fn pick<T: Copy>(edit rng: Rng, options: [T]) -> T { options[rng.below(options.size)] }

fn random_scale(edit rng: Rng) -> Scale {
  skill = pick(edit rng, [1, 1, 100, (1 << 31) / 11])
  farthest = (1 << 31) - 11 * skill
  Scale {
    skill,
    middle_skill: pick(edit rng, [0, farthest, -farthest]),
    ping: pick(edit rng, [1, 1, 25, 1 << 29]),
    parties: rng.sample(party_numbers, rng.between(1, 5)),
    party_chance: pick(edit rng, [0.3, 0.3, 0.7]),
  }
}

// A stride that's negative makes a minimum, and one of zero an exact number.
fn random_limit(edit rng: Rng, measure: Measure, start: Int, stride: Int) -> Limit {
  is_hard = rng.chance(0.15)
  var values: List<Int?> = [if rng.chance(0.03) { none } else { start }]
  for step in 0..last_step {
    loosened = values[step].map(value => max(0, value + rng.below(2) * stride))
    values.push(if is_hard { values[0] } else if rng.chance(0.1) { none } else { loosened })
  }

  operator: Operator = if stride < 0 { :at_least } else if stride > 0 { :at_most } else { :exactly }
  Limit { measure, operator, is_hard, values }
}

// Half of the worlds have none. The lines come in any order, and a larger party may get less.
fn random_bonuses(edit rng: Rng, scale: Scale) -> List<Bonus> {
  sizes: List<Int> = pick(edit rng, [[2, 3, 4], List.filled_by(9, at => at + 2)])
  var bonuses = List<Bonus>()
  for size in rng.sample(sizes, if rng.chance(0.5) { 0 } else { rng.between(1, sizes.size) }) {
    amount = if rng.chance(0.1) { 1_000_000 } else { rng.below(min(8 * scale.skill, 1_000_000)) }
    bonuses.push(Bonus { size, amount })
  }

  bonuses
}

// Half of the worlds have none. A margin is often just enough for some region, or just too little.
fn random_preference(edit rng: Rng, scale: Scale, region_count: Int) -> Preference? {
  if rng.chance(0.5) { return none }
  margin = (rng.below(8) * scale.ping - rng.below(2)).clamp(0, 1000)
  Preference { region: rng.below(region_count), margin }
}

fn random_world(edit rng: Rng, scale: Scale, player_count: Int, team_count: Int) -> World {
  role_count = pick(edit rng, [1, 2, 3, 4, 33, 64])
  positions: List<Role> = [0, 1, 2, 3, 8, 16, 31, 32, 33, 63]
  popular_roles = rng.sample(positions.filter(role => role < role_count), rng.between(1, 4))

  size = player_count.ceil_div(team_count)
  var limits: List<Limit> = [
    random_limit(edit rng, :team_size, size - rng.below(2), -1),
    random_limit(edit rng, :team_size, size + rng.below(2), if rng.chance(0.2) { 0 } else { 1 }),
    random_limit(edit rng, :team_size_gap, rng.below(2), rng.between(1, 2)),
    random_limit(edit rng, :skill_spread, rng.between(12, 24) * scale.skill, 4 * scale.skill),
    random_limit(edit rng, :team_skill_gap, rng.below(3) * scale.skill, 2 * scale.skill),
    random_limit(edit rng, :team_skill_gap, rng.below(8 * scale.skill), scale.skill),
    random_limit(edit rng, :party_gap, rng.below(2), 1),
    random_limit(edit rng, :party_gap, rng.below(4), rng.below(3) + 1),
    random_limit(edit rng, :ping, rng.between(4, 9) * scale.ping, 2 * scale.ping),
  ]

  for role in popular_roles {
    minimum = rng.below(size / popular_roles.size + 2)
    if rng.chance(0.2) {
      limits.push(random_limit(edit rng, :role(role), minimum, 0))
    } else {
      limits.push(random_limit(edit rng, :role(role), minimum, -1))
      limits.push(random_limit(edit rng, :role(role), minimum + rng.below(2), 1))
    }
  }

  region_count = rng.between(1, 3)
  World {
    team_count,
    role_count,
    popular_roles,
    region_count,
    preference: random_preference(edit rng, scale, region_count),
    counts_longest_wait: rng.chance(0.5),
    // The longest puts the third step just before or just after the end of the clock.
    step_length: pick(edit rng, [1us, 1s, 1s, 1000 * 365 * 24h, last_microsecond * 1us / 3]),
    limits: rng.sample(limits, rng.below(limits.size + 1)),
    bonuses: random_bonuses(edit rng, scale),
  }
}

fn random_player(edit rng: Rng, scale: Scale, popular_roles: [Role], pings: [u32?]) -> Player {
  var roles: u64 = 0
  choices = rng.between(1, (1 << popular_roles.size) - 1)
  for at, role in popular_roles { roles |= u64((choices >> at) & 1) << role }

  Player {
    party: if rng.chance(scale.party_chance) { pick(edit rng, scale.parties) } else { none },
    skill: i32(scale.middle_skill + rng.between(-10, 10) * scale.skill + rng.below(scale.skill)),
    queued_at: Moment.epoch() + rng.between(-3000, 3000) * 1ms,
    roles,
    pings,
  }
}

fn random_ping(edit rng: Rng, scale: Scale) -> u32? {
  if rng.chance(0.02) { none } else { u32(rng.below(8) * scale.ping) }
}

type Outcome = at_once | later | impossible(Measure) | bad_rules

// `friend_count` of the players are put in one party, on top of the parties that are drawn.
fn compare(seed: Int, player_count: Int, team_count: Int, friend_count: Size = 0) -> Outcome {
  var rng = random.stream(seed, player_count * 100 + team_count)
  scale = random_scale(edit rng)
  world = random_world(edit rng, scale, player_count, team_count)
  pings = List.filled_by(
    player_count,
    _ => List.filled_by(world.region_count, _ => random_ping(edit rng, scale)),
  )
  var players = List<Player>()
  for row in pings {
    players.push(random_player(edit rng, scale, world.popular_roles, row))
  }

  for edit friend in players[..friend_count] { friend.party = 99 }
  rng.shuffle(edit players)
  compare_in(world, players, seed)
}

fn compare_in(world: World, players: [Player], seed: Int) -> Outcome {
  answer = world.first_match(players)
  rules = fair_match.compile(world.text()) catch e {
    expect e.reason == "no group of up to 10 could meet these rules" and answer is none
    expect not world.can_be_met()
    return :bad_rules
  }

  expect world.can_be_met()
  since = world.since(players)
  best = answer else {
    :impossible(reason) =
      rules.evaluate(players, since) else panic("seed {seed} should be impossible")
    expect world.reason(players) == reason
    expect rules.evaluate(players, since + last_step * world.step_length + 1h)
      == :impossible(reason)
    return :impossible(reason)
  }

  start = since + best.step * world.step_length
  for now in [since - 1h, start - 1us] { expect rules.evaluate(players, now) == :wait_until(start) }

  indifferent = fair_match.compile(World { ..world, preference: none }.text())
  for now in [start, start + 1h] {
    :ready(lineup) = rules.evaluate(players, now) else panic("seed {seed} should be ready")
    world.expect_as_good(players, lineup, best)
    expect indifferent.evaluate(players, now) == :ready(Lineup { ..lineup, region: best.site.2 })
  }

  if best.step == 0 { :at_once } else { :later }
}

test "small groups get the model's answers, and each kind of answer is common" {
  set_time_limit(120s)
  var outcomes = List<Outcome>()
  for player_count in 1..=6 {
    for team_count in 1..=min(player_count + 1, 4) {
      for seed in 0..300 { outcomes.push(compare(seed, player_count, team_count)) }
    }
  }

  expect outcomes.count(outcome => outcome is :at_once) > outcomes.size / 10
  expect outcomes.count(outcome => outcome is :later) > outcomes.size / 10
  expect outcomes.count(outcome => outcome is :impossible(_)) > outcomes.size / 10
  for reason in [
    Measure.team_size,
    :team_size_gap,
    :skill_spread,
    :party_gap,
    :team_skill_gap,
    :ping,
  ] {
    expect outcomes.count(outcome => outcome == :impossible(reason)) >= 20
  }

  expect outcomes.count(outcome => outcome is :bad_rules) >= 20
  for role in [0, 32, 63] { expect outcomes.has(:impossible(:role(role))) }
}

test "large groups get the model's answers" {
  set_time_limit(120s)
  for player_count in 7..=10 {
    for seed in 0..60 { _ = compare(seed, player_count, 2) }
    for team_count in 1..=player_count {
      for seed in 0..4 { _ = compare(seed, player_count, team_count) }
    }
  }
}

test "a large party, which makes the teams uneven, gets the model's answers" {
  set_time_limit(120s)
  for friend_count in 4..=9 {
    for team_count in 2..=3 {
      for seed in 0..40 { _ = compare(seed, 10, team_count, friend_count) }
    }
  }
}

// Each role has a tight minimum or maximum, which is lifted at a step of its own. So most teams
// need several rules to loosen, and then have a choice of roles.
fn random_role_limits(edit rng: Rng, roles: [Role]) -> List<Limit> {
  var limits = List<Limit>()
  for role in roles {
    limit = random_limit(edit rng, :role(role), rng.below(4), pick(edit rng, [-1, 1]))
    lifted_at = rng.between(1, last_step)
    values = List.filled_by(last_step + 1, step => if step < lifted_at {
      limit.values[step]
    } else {
      none
    })

    limits.push(Limit { ..limit, is_hard: false, values })
  }

  limits
}

test "a team that needs role rules to loosen gets the model's roles" {
  set_time_limit(120s)
  var outcomes = List<Outcome>()
  for seed in 0..2000 {
    var rng = random.new(seed)
    team_count = rng.between(1, 2)
    player_count = rng.between(2, if team_count == 1 { 10 } else { 7 })
    scale = random_scale(edit rng)
    var world = random_world(edit rng, scale, player_count, team_count)
    world.limits = random_role_limits(edit rng, world.popular_roles)

    pings: List<u32?> = List.filled(world.region_count, 0)
    var players = List<Player>()
    for _ in 0..player_count {
      players.push(random_player(edit rng, scale, world.popular_roles, pings))
    }

    outcomes.push(compare_in(world, players, seed))
  }

  expect outcomes.count(outcome => outcome is :later) > outcomes.size / 3
}
