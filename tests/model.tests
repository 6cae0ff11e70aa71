// A slow model that tries every lineup at every time. It has its own form of the rules, and shares
// no logic with the library.

import fair_match { Measure, Player, Role }

// A limit has a value for each step of waiting, and stays at the last one after that.
pub const last_step = 4

pub type Operator = at_least | at_most | exactly

// A value of none is written `any`.
pub data Limit { measure: Measure, operator: Operator, is_hard: Bool, values: List<Int?> }

// Returns how far an amount is outside the limit, in units of which `scale` make one.
fn Limit.miss(self, amount: Int, step: Int, scale: Int = 1) -> Int {
  excess = amount - (@values[step] else return 0) * scale
  match @operator {
    :at_least => max(0, -excess)
    :at_most => max(0, excess)
    :exactly => excess.abs()
  }
}

fn Limit.text(self, step_length: Duration) -> Text {
  subject = match @measure {
    :role(role) => "role r{role}"
    :team_size => "team_size"
    :team_size_gap => "team_size_gap"
    :skill_spread => "skill_spread"
    :team_skill_gap => "team_skill_gap"
    :ping => "ping"
    :party_gap => "party_gap"
  }

  operator = match @operator {
    :at_least => ">="
    :at_most => "<="
    :exactly => "="
  }

  values = @values.map(value => if value is some(number) { "{number}" } else { "any" })
  var text = (if @is_hard { "hard " } else { "" }) + "{subject} {operator} {values[0]}"
  for step in 1..=last_step {
    if values[step] != values[step - 1] {
      text.add(", {values[step]} after {(step * step_length).micros()}us")
    }
  }

  text
}

pub data Bonus { size: Int, amount: Int }

pub data Preference { region: Int, margin: Int }

pub data World {
  team_count: Int,
  role_count: Int,
  // The few roles that players accept and limits name. The rest only take up positions.
  popular_roles: List<Role>,
  region_count: Int,
  preference: Preference?,
  counts_longest_wait: Bool,
  step_length: Duration,
  limits: List<Limit>,
  bonuses: List<Bonus>,
}

pub fn World.text(self) -> Text {
  var text = "teams {@team_count}"
  text.add("\nroles " + List.filled_by(@role_count, role => "r{role}").join(" "))
  text.add("\nregions " + List.filled_by(@region_count, region => "r{region}").join(" "))
  if @counts_longest_wait { text.add("\nwait longest") }
  for limit in @limits { text.add("\n" + limit.text(@step_length)) }
  for bonus in @bonuses { text.add("\nparty_bonus {bonus.size} = {bonus.amount}") }
  if @preference is some(Preference { region, margin }) {
    text.add("\nprefer_region r{region} = {margin}")
  }

  text
}

fn World.allows(self, measure: Measure, amount: Int, step: Int, scale: Int = 1) -> Bool {
  @limits.all(limit => limit.measure != measure or limit.miss(amount, step, scale) == 0)
}

// Returns how far an amount is outside the strictest starting limit on a measure.
fn World.starting_miss(self, measure: Measure, amount: Int) -> Int {
  var miss = 0
  for limit in @limits {
    if limit.measure == measure { miss = max(miss, limit.miss(amount, 0)) }
  }

  miss
}

// Returns how far a team's roles are from the starting limits, or none if they aren't allowed yet.
pub fn World.compromises(self, roles: [Int], step: Int) -> Int? {
  var total = 0
  for role in @popular_roles {
    count = roles.count(each => each == role)
    if not @allows(:role(role), count, step) { return none }
    total += @starting_miss(:role(role), count)
  }

  total
}

// Tries each accepted role for each of the team's players who isn't in `chosen` yet.
fn World.fewest_compromises(self, team: [Player], chosen: List<Int>, step: Int) -> Int? {
  next = team.get(chosen.size) else return @compromises(chosen, step)
  var options = List<Int>()
  for role in @popular_roles {
    if next.roles & (u64(1) << role) == 0 { continue }
    if @fewest_compromises(team, chosen + [role], step) is some(count) { options.push(count) }
  }

  options.min()
}

// Lists the ways to give each of a team's players a role that they accept.
fn World.castings(self, team: [Player]) -> List<List<Int>> {
  last = team.last() else return [[]]
  options = @popular_roles.filter(role => last.roles & (u64(1) << role) != 0)

  // Only the numbers in each role matter, so sorting merges most of them.
  Set.of(@castings(team[..team.size - 1])
      .flat_map(roles => { options.map(role => (roles + [Int(role)]).sorted()) }))
    .keys()
}

// The first step that allows a team's roles, their compromises, their headcounts from the fullest
// down, and their negated headcounts in the order that they're listed. The lowest is the best.
pub type RoleRank = (Int, Int, List<Int>, List<Int>)

// Returns none if the roles are never allowed.
pub fn World.role_rank(self, roles: [Int]) -> RoleRank? {
  counts = @popular_roles.sorted().map(role => Int(roles.count(each => each == role)))
  for step in 0..=last_step {
    compromises = @compromises(roles, step) else continue
    return (step, compromises, counts.sorted().reversed(), counts.map(count => -count))
  }

  none
}

pub fn World.best_role_rank(self, team: [Player]) -> RoleRank? {
  @castings(team).filter_map(roles => @role_rank(roles)).min()
}

// Lists the splits, with the teams numbered in the order that they first appear.
fn all_splits(player_count: Int, team_count: Int) -> List<List<Int>> {
  if player_count == 0 { return [[]] }

  all_splits(player_count - 1, team_count).flat_map(split => {
    List.filled_by(min(Set.of(split).size + 1, team_count), team => split + [team])
  })
}

// Returns the teams, or none if one is empty or friends are apart.
pub fn World.teams(self, players: [Player], split: [Int]) -> List<List<Player>>? {
  var teams = List.filled(@team_count, List<Player>())
  for at, player in players {
    teams[split[at]].push(player)
    for other in 0..at {
      are_friends = player.party is not none and player.party == players[other].party
      if are_friends and split[at] != split[other] { return none }
    }
  }

  if teams.any(team => team.is_empty()) { none } else { teams }
}

fn spread(values: [Int]) -> Int {
  sorted = values.sorted()
  sorted[sorted.size - 1] - sorted[0]
}

fn size_gap(teams: [List<Player>]) -> Int { spread(teams.map(team => Int(team.size))) }

// Friends are on one team, so all of a player's party are among their teammates.
fn party_size(team: [Player], player: Player) -> Int {
  if player.party is none { 1 } else { team.count(other => other.party == player.party) }
}

fn party_gap(teams: [List<Player>]) -> Int {
  spread(teams.filter_map(team => team.map(player => party_size(team, player)).max()))
}

fn World.counted_skill(self, team: [Player], player: Player) -> Int {
  reached = @bonuses.filter(bonus => bonus.size <= party_size(team, player))
  player.skill + (reached.max_by(bonus => bonus.size)?.amount else 0)
}

// A mean of up to ten numbers is a whole number of these parts.
const parts = 2 * 3 * 4 * 5 * 6 * 7 * 8 * 9 * 10

fn World.skill_gap(self, teams: [List<Player>]) -> Int {
  spread(teams.map(team => team.sum(player => @counted_skill(team, player)) * parts / team.size))
}

fn World.allows_skills(self, players: [Player], step: Int) -> Bool {
  @allows(:skill_spread, spread(players.map(player => Int(player.skill))), step)
}

// The gap in team sizes, the role compromises, how far the party gap is from the starting limits,
// and the gap in mean skill in parts.
pub type Score = (Int, Int, Int, Int)

// Scores a split with its best roles, or returns none if the rules don't allow it yet.
pub fn World.score(self, players: [Player], split: [Int], step: Int) -> Score? {
  teams = try @teams(players, split)
  if not teams.all(team => @allows(:team_size, team.size, step)) { return none }
  if not @allows(:team_size_gap, size_gap(teams), step) { return none }
  if not @allows(:party_gap, party_gap(teams), step) { return none }
  if not @allows(:team_skill_gap, @skill_gap(teams), step, parts) { return none }
  if not @allows_skills(players, step) { return none }

  var compromises = 0
  for team in teams { compromises += try @fewest_compromises(team, [], step) }
  (size_gap(teams), compromises, @starting_miss(:party_gap, party_gap(teams)), @skill_gap(teams))
}

// A region's worst ping, its total ping and its position. The lowest is the nearest.
pub type Site = (Int, Int, Int)

// Returns none if the region can't be used yet.
pub fn World.site(self, players: [Player], region: Int, step: Int) -> Site? {
  var pings = List<Int>()
  for player in players { pings.push(try player.pings[region]) }
  if not pings.all(ping => @allows(:ping, ping, step)) { return none }
  (try pings.max(), pings.sum(), region)
}

fn World.nearest_site(self, players: [Player], step: Int) -> Site? {
  List.filled_by(@region_count, at => at).filter_map(at => @site(players, at, step)).min()
}

pub fn World.chosen_site(self, players: [Player], nearest: Site, step: Int) -> Site {
  preference = @preference else return nearest
  preferred = @site(players, preference.region, step) else return nearest
  if preferred.0 <= nearest.0 + preference.margin { preferred } else { nearest }
}

pub fn World.since(self, players: [Player]) -> Moment {
  queued = players.map(player => player.queued_at).sorted()
  if @counts_longest_wait { queued[0] } else { queued[queued.size - 1] }
}

pub const last_microsecond = 1 << 59

// Returns the last step that comes before the clock ends.
fn World.final_step(self, players: [Player]) -> Int {
  min(last_step, (last_microsecond - @since(players).micros()) / @step_length.micros())
}

pub data Answer { step: Int, score: Score, site: Site }

pub fn World.first_match(self, players: [Player]) -> Answer? {
  splits = all_splits(players.size, @team_count)
  for step in 0..=@final_step(players) {
    site = @nearest_site(players, step) else continue
    score = splits.filter_map(split => @score(players, split, step)).min() else continue
    return Answer { step, score, site }
  }

  none
}

// Whether each team has some roles with which the limits on these measures are all met.
fn World.can_meet(self, teams: [List<Player>], measures: [Measure], step: Int) -> Bool {
  teams.all(team => @castings(team).any(roles => measures.all(measure => match measure {
    :team_size => @allows(measure, team.size, step)
    :team_size_gap => @allows(measure, size_gap(teams), step)
    :role(role) => @allows(measure, roles.count(each => each == role), step)
    :party_gap => @allows(measure, party_gap(teams), step)
    :team_skill_gap => @allows(measure, @skill_gap(teams), step, parts)
    :skill_spread | :ping => panic("these don't depend on the teams")
  })))
}

// Returns the first measure at which no lineup is left.
pub fn World.reason(self, players: [Player]) -> Measure? {
  step = @final_step(players)
  if @nearest_site(players, step) is none { return :ping }
  if not @allows_skills(players, step) { return :skill_spread }

  var order: List<Measure> = [:team_size, :team_size_gap]
  for role in @popular_roles.sorted() { order.push(:role(role)) }
  order += [:party_gap, :team_skill_gap]

  var left = all_splits(players.size, @team_count).filter_map(split => @teams(players, split))
  for at, measure in order {
    left.retain(teams => @can_meet(teams, order[..at + 1], step))
    if left.is_empty() { return measure }
  }

  none
}

// Whether some number of players on each team, in some roles, is ever allowed. Nothing else can
// rule out every group, since players may be alike and have no delay.
pub fn World.can_be_met(self) -> Bool {
  // The roles that no limit names can take any number of players.
  has_free_role = @popular_roles.size < @role_count
  var totals: List<Int> = if has_free_role { List.filled_by(11, count => count) } else { [0] }
  for role in @popular_roles {
    counts =
      List.filled_by(11, count => count).filter(count => @allows(:role(role), count, last_step))
    totals = Set.of(totals.flat_map(total => counts.map(count => total + count))).keys()
  }

  totals.any(size => 1 <= size * @team_count <= 10 and @allows(:team_size, size, last_step))
}
