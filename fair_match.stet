// Compiles matchmaking rules that loosen with waiting time. Given a group of players, it splits
// them into teams, or says when they would become acceptable.

pub module

part laws
part src/reasons
part src/proofs/parties
part src/proofs/plans
part src/proofs/preference
part src/proofs/stages

import ./src/balance
import ./src/casting { SlotOrders }
import ./src/group
import ./src/judge
import ./src/parser
import ./src/region
import ./src/rulebook { Rule, Rulebook, max_players, max_roles }
import ./src/schedule { endless }
import ./src/split
import ./src/team_rules { TeamRules }
import ./src/written

pub type Role = rulebook.Role
pub type Team = group.Team
pub type Player = group.Player
pub type Seat = group.Seat
pub type Lineup = group.Lineup
pub type Measure = rulebook.Measure
pub type BadGroup = group.BadGroup
pub type BadRules = parser.BadRules

pub type Verdict =
  // The group can play now.
  | ready(Lineup)
  // The group will be ready at this time, and no sooner.
  | wait_until(Moment)
  // No wait is long enough. This is the first measure at which no lineup is left, of ping, skill
  // spread, team size, team size gap, each role in turn, party gap, and team skill gap.
  | impossible(Measure)

// Compiled rules. They never change, so any number of threads can use them at once.
pub type Rules {
  book: Rulebook,
  team_rules: TeamRules,
  slot_orders: SlotOrders,
  stages: List<Stage>,
}
  claim @team_rules.count == @book.team_count and @team_rules.is_compiled_from(@book)
  claim @book.is_well_formed() and @team_rules.seeks_balance
  claim casting.are_orders_of(@team_rules.slots, @slot_orders)
  claim are_stages_of(@book, @stages)

// Compiles rules from text, whose format is in README.md.
export fn compile(text: Str) -> Rules fails BadRules {
  claim never panics except ["deep recursion"]

  // Each `hard` line becomes limits that have no schedule, with the number that it gives.
  claim if succeeds {
    every line in text.trim_prefix("\u{feff}").lines() {
      written.keeps_hard_line(result.book.rules, result.book.roles, line)
    }
  }

  // Each `party_bonus` line is kept, with the size and the bonus that it gives.
  claim if succeeds {
    every line in text.trim_prefix("\u{feff}").lines() {
      written.keeps_bonus_line(result.book.bonuses, line)
    }
  }

  // A `prefer_region` line is kept, with the region and the margin that it gives.
  claim if succeeds {
    every line in text.trim_prefix("\u{feff}").lines() {
      written.keeps_preference_line(result.book.preference, result.book.regions, line)
    }
  }

  // No limit is lost among the names of the roles or the regions.
  claim if succeeds {
    every line in text.trim_prefix("\u{feff}").lines() { not written.hides_limit(line) }
  }

  book = parser.parse(text)
  team_rules = TeamRules(book)
  slot_orders = casting.compile_orders(team_rules.slots)
  stages = list_stages(book, team_rules)
  rules = Rules { book, team_rules, slot_orders, stages }
  if not rules.can_be_met() {
    fail BadRules { line: none, reason: "no group of up to {max_players} could meet these rules" }
  }

  rules
}

// Does the same for bytes that may not be UTF-8, such as a file's.
export fn compile_bytes(bytes: [u8]) -> Rules fails BadRules {
  claim never panics except ["deep recursion"]
  claim if succeeds {
    bytes.utf8() is some(text) and identical(result, compile(text))
  }

  if bytes.utf8() is some(text) { return compile(text) }
  line = bytes.find_invalid_utf8().map(at => bytes[..at].count(byte => byte == '\n') + 1)
  fail BadRules { line, reason: "the rules must be UTF-8" }
}

// If any group qualifies, so do equal teams of identical players who accept every role, and who
// queued as early as the clock allows.
fn Rules.can_be_met(self) -> Bool {
  pings: List<u32?> = List.filled(@book.regions.size, 0)
  roles = u64.max_value() >> (max_roles - @book.roles.size)
  queued_at = Moment.epoch() - endless  // This is clamped to the first Moment.
  ideal = Player { party: none, skill: 0, queued_at, roles, pings }
  for count in 1..=max_players {
    if count % @book.team_count == 0 and @plan(List.filled(count, ideal)) is :from(_, _) {
      return true
    }
  }

  false
}

export fn Rules.team_count(self) -> Int { @book.team_count }

// A role's number is its position here.
export fn Rules.roles(self) -> [Text] { @book.roles }

// A region's number is its position here.
export fn Rules.regions(self) -> [Text] { @book.regions }

// Judges a group of one to ten players. `now` may be from any clock, as long as each `queued_at` is
// from the same one.
export fn Rules.evaluate(self, players: [Player], now: Moment) -> Verdict fails BadGroup {
  claim terminates
  claim never allocates
  claim never panics except ["deep recursion"]
  claim succeeds == group.is_valid(@book, players)
  claim if succeeds and result is :ready(lineup) {
    is_playable(@book, players, lineup) and judge.meets_rules(@book, players, lineup, now)
  }

  // The match is in the best region by ping, unless the preferred one will do from the start.
  claim if succeeds and result is :ready(lineup) {
    judge.start_time(@book, players, lineup) is some(start) and any best in 0..@book.regions.size {
      region.is_best(players, @book.regions.size, best)
        and region.is_chosen(@book, players, best, start, lineup.region)
    }
  }

  // If any lineup at all meets the rules, the group is ready.
  claim every lineup: Lineup {
    if succeeds and qualifies(@book, players, lineup, now) { result is :ready(_) }
  }

  // No lineup that qualifies as soon is better balanced.
  claim if succeeds and result is :ready(lineup) { is_fairest(@book, players, lineup) }

  // No other roles suit a team better: by its own wait, then the starting rules, and then evenness.
  claim if succeeds and result is :ready(lineup) { has_best_roles(@book, players, lineup) }

  claim if succeeds and result is :impossible(measure) { is_reason(@book, players, measure) }

  // If ping alone rules the group out, that's the reason, and skill spread comes next.
  claim if succeeds and group_obstacle(@book, players) is some(measure) {
    result == :impossible(measure)
  }

  group.validate(@book, players)
  match @plan(players) {
    :from(start, planned) => {
      if now < start { return :wait_until(start) }
      server = region.apply_preference(@book, players, planned.region, start)
      lineup = Lineup { ..planned, region: server }
      proof moving_keeps_the_start(@book, players, planned, start, lineup)
      proof moving_keeps_the_balance(@book, players, planned, lineup)
      proof moving_keeps_the_roles(@book, players, planned, lineup)
      :ready(lineup)
    }
    :blocked_by(measure) => :impossible(measure)
    :no_lineup_within(time_left) => :impossible(@team_obstacle(players, time_left))
  }
}

// What a lineup owes its players, whatever the rules say.
spec fn is_playable(book: Rulebook, players: [Player], lineup: Lineup) -> Bool {
  has_no_empty_team = players.size <= max_players and every team in 0..book.team_count {
    any at in 0..players.size { lineup.seats[at].team == team }
  }

  has_no_empty_team and every at in 0..players.size {
    player = players[at]
    seat = lineup.seats[at]

    is_with_friends = every other in 0..players.size {
      if player.party is not none and player.party == players[other].party {
        seat.team == lineup.seats[other].team
      }
    }

    accepts_role = (player.roles >> seat.role) & 1 == 1
    reaches_region = lineup.region < player.pings.size and player.pings[lineup.region] is not none
    seat.team < book.team_count and is_with_friends and accepts_role and reaches_region
  }
}

spec fn qualifies(book: Rulebook, players: [Player], lineup: Lineup, now: Moment) -> Bool {
  players.size >= 1
    and is_playable(book, players, lineup)
    and judge.meets_rules(book, players, lineup, now)
}

spec fn is_fairest(book: Rulebook, players: [Player], lineup: Lineup) -> Bool {
  every other: Lineup {
    is_as_soon = every now: Moment {
      if qualifies(book, players, lineup, now) { qualifies(book, players, other, now) }
    }

    if is_as_soon { balance.is_as_balanced(book, players, lineup, other) }
  }
}

spec fn has_best_roles(book: Rulebook, players: [Player], lineup: Lineup) -> Bool {
  opaque
  every other: Lineup {
    every team in 0..book.team_count {
      if is_playable(book, players, other) and other.teams() == lineup.teams() {
        balance.is_as_well_cast(book, players, lineup, other, team)
      }
    }
  }
}

spec fn waited(book: Rulebook, players: [Player], now: Moment) -> Duration {
  require players.size >= 1

  min(now - group.waiting_since(players, book.group_wait), judge.longest_wait)
}

// What rules a group out for all the time that it has, whatever its teams and roles.
spec fn group_obstacle(book: Rulebook, players: [Player]) -> Measure? {
  require 1 <= players.size <= max_players

  wait = waited(book, players, judge.end_of_time)
  has_region = any at in 0..book.regions.size {
    region.is_reachable(players, at)
      and book.allows(:ping, :at_most, region.worst_ping(players, at), wait)
  }

  if not has_region { return :ping }
  if not book.allows(:skill_spread, :at_most, group.skill_spread(players), wait) {
    return :skill_spread
  }

  none
}

// Whether a lineup can ever meet all the rules on the measures that come before `end`.
spec fn is_left(book: Rulebook, players: [Player], lineup: Lineup, end: Int) -> Bool {
  require 1 <= players.size <= max_players

  is_playable(book, players, lineup) and every rule in book.rules {
    if rule.measure.place() < end { judge.ever_meets(book, rule, players, lineup) }
  }
}

// Whether this is the first measure at which no lineup is left. Teams only count from `team_size`
// on, so that's where a group with too few parties fails.
spec fn is_reason(book: Rulebook, players: [Player], measure: Measure) -> Bool {
  require 1 <= players.size <= max_players

  if group_obstacle(book, players) is some(obstacle) { return measure == obstacle }
  if measure is :ping | :skill_spread { return false }

  (measure is :team_size or any lineup: Lineup { is_left(book, players, lineup, measure.place()) })
    and every lineup: Lineup { not is_left(book, players, lineup, measure.place() + 1) }
}

type Plan =
  | from(Moment, Lineup)
  | blocked_by(Measure)
  // The rules on teams allow nothing in the time that's left. It takes more searches to say why.
  | no_lineup_within(Duration)

// This isn't told the time, which is why waiting can't cost a group its match. Nor does it look at
// the preferred region, which is why that can't change a group's teams, roles, time or reason.
fn Rules.plan(self, players: [Player]) -> Plan {
  require 1 <= players.size <= max_players, players.all(player => player.roles != 0)
  proved require group.is_valid(@book, players)
  claim if result is :from(start, lineup) {
    is_playable(@book, players, lineup) and every now: Moment {
      judge.meets_rules(@book, players, lineup, now) == (now >= start)
    }
  }

  claim if result is :from(_, lineup) { region.is_best(players, @book.regions.size, lineup.region) }

  claim every other: Lineup {
    every now: Moment {
      if qualifies(@book, players, other, now) { result is :from(start, _) and now >= start }
    }
  }

  claim if result is :from(_, lineup) { is_fairest(@book, players, lineup) }
  claim if result is :from(_, lineup) { has_best_roles(@book, players, lineup) }
  claim if result is :blocked_by(measure) { is_reason(@book, players, measure) }
  claim if group_obstacle(@book, players) is some(measure) { result == :blocked_by(measure) }
  claim if result is :no_lineup_within(time_left) {
    time_left == waited(@book, players, judge.end_of_time)
      and any lineup: Lineup { is_playable(@book, players, lineup) }
  }

  proof qualifying_takes_time(self, players)

  // These don't depend on the teams, so they can rule a group out without a search.
  since = group.waiting_since(players, @book.group_wait)
  time_left = min(judge.end_of_time - since, judge.longest_wait)
  server = region.best_region(players, @book.regions.size) else return :blocked_by(:ping)
  ping_wait = @book.wait_for_bound(:ping, :at_most, server.worst_ping)
  proof no_region_is_sooner(@book, players, server.region)
  if ping_wait > time_left { return :blocked_by(:ping) }
  spread_wait = @book.wait_for_bound(:skill_spread, :at_most, group.skill_spread(players))
  if spread_wait > time_left { return :blocked_by(:skill_spread) }

  // The search needs a slot for every role that a player accepts.
  proof casting.slots_seat_any_group(@book, @team_rules.slots, players)
  least_wait = max(ping_wait, spread_wait)
  best = split.best_split(@team_rules, players, least_wait) else {
    proof nothing_is_playable(self, players, least_wait)
    return :blocked_by(:team_size)
  }

  roles = casting.cast_teams(
    @team_rules.slots, @slot_orders, players, best.teams, @team_rules.count, best.role_waits,
  )
  lineup = Lineup(best.teams, roles, server.region)

  prove is_playable(@book, players, lineup)

  // What's proved of the search and of the roles now holds of this lineup.
  proof roles_are_best(self, players, best, roles)
  prove every other: Lineup {
    every now: Moment {
      if qualifies(@book, players, other, now) { judge.meets_rules(@book, players, lineup, now) }
    }
  } by {
    no_lineup_is_sooner(self, players, lineup, other, now)
  }

  start = judge.start_time(@book, players, lineup) else return :no_lineup_within(time_left)
  proof planned_is_fairest(self, players, lineup, start)
  proof planned_has_best_roles(self, players, lineup, start)
  :from(start, lineup)
}

// Returns the failure's message, which a caller in C or C++ has no other way to get.
export fn describe(problem: BadGroup) -> Text { "{problem}" }
