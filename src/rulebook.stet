// A game's matchmaking rules, as their author wrote them.

import ./bonus { Bonuses }
import ./schedule { Bound, Schedule, endless }

export const max_players = 10

// A player's accepted roles are the bits of a u64.
export const max_roles = 64

pub type Headcount = Int where 0 <= it <= max_players
pub type TeamCount = Int where 1 <= it <= max_players

// A position in the rulebook's list of roles.
pub type Role = Int where 0 <= it < max_roles

// What a rule limits. C callers see the cases' positions, so a new one goes last.
pub type Measure =
  | team_size       // The players on each team.
  | team_size_gap   // The difference between any two teams' sizes.
  | role(Role)      // The players on each team who play this role.
  | skill_spread    // The difference between any two players' skills.
  | team_skill_gap  // The difference between any two teams' mean skills.
  | ping            // Each player's delay to the server's region, in milliseconds.
  | party_gap       // The difference between the sizes of any two teams' largest parties.

// The order in which measures are taken, to find why a group is impossible.
pub spec fn Measure.place(self) -> Int {
  match self {
    :ping => 0
    :skill_spread => 1
    :team_size => 2
    :team_size_gap => 3
    :role(role) => 4 + role
    :party_gap => 4 + max_roles
    :team_skill_gap => 5 + max_roles
  }
}

// A hard limit is a rule whose schedule has only its first step.
pub data Rule { measure: Measure, schedule: Schedule }

// Whether a rule's role is one of the game's, no limit starts below zero, and only a headcount has
// a minimum.
pub spec fn Rule.is_well_formed(self, role_count: Size) -> Bool {
  @schedule.steps[0].limit >= 0 and match @measure {
    :role(role) => role < role_count
    :team_size => true
    else => @schedule.bound is :at_most
  }
}

// Which player's wait counts as the group's.
pub type GroupWait = shortest | longest

pub const max_margin = 1000

// The most milliseconds that playing in the preferred region may add to a match's worst ping.
pub type Margin = Int where 0 <= it <= max_margin

// The region is a position in the rulebook's list of regions.
pub data Preference { region: Size, margin: Margin }

pub data Rulebook {
  team_count: TeamCount,
  roles: List<Text>,
  regions: List<Text>,
  preference: Preference?,
  group_wait: GroupWait,
  // All of these have to hold, including several on one measure.
  rules: List<Rule>,
  bonuses: Bonuses,
} where 1 <= roles.size <= max_roles

pub spec fn Rulebook.is_well_formed(self) -> Bool {
  every rule in @rules { rule.is_well_formed(@roles.size) }
}

// The rulebook without its rules on the measures that come after `last`.
pub spec fn Rulebook.up_to(self, last: Measure) -> Rulebook {
  opaque

  claim result.team_count == @team_count and result.roles == @roles and result.regions == @regions
  claim result.bonuses == @bonuses
  claim every rule in result.rules { @rules.has(rule) and rule.measure.place() <= last.place() }
  claim every rule in @rules {
    if rule.measure.place() <= last.place() { result.rules.has(rule) }
  }

  Rulebook { ..self, rules: @rules.filter(rule => rule.measure.place() <= last.place()) }
}

// Whether all the minimums, or all the maximums, on a measure allow a value after `wait`.
pub spec fn Rulebook.allows(
  self,
  measure: Measure,
  bound: Bound,
  value: Int,
  wait: Duration,
) -> Bool {
  every rule in @rules {
    if rule.measure == measure and rule.schedule.bound == bound {
      rule.schedule.allows(value, wait)
    }
  }
}

// Returns the wait after which all the minimums, or all the maximums, on a measure allow a value.
pub fn Rulebook.wait_for_bound(self, measure: Measure, bound: Bound, value: Int) -> Duration {
  claim result >= 0s
  claim every waited: Duration {
    if 0s <= waited < endless { @allows(measure, bound, value, waited) == (result <= waited) }
  }

  var wait = 0s
  for rule in @rules {
    if rule.measure == measure and rule.schedule.bound == bound {
      wait = max(wait, rule.schedule.wait_for(value))
    }
  }

  wait
}

// Returns the largest party gap that needs no wait, which is any gap at all if there's no limit.
pub fn Rulebook.starting_party_gap(self) -> Headcount {
  proved require @is_well_formed()
  claim every rule in @rules {
    if rule.measure is :party_gap { result <= rule.schedule.steps[0].limit }
  }

  claim result == max_players or any rule in @rules {
    rule.measure is :party_gap and result == rule.schedule.steps[0].limit
  }

  var gap: Headcount = max_players
  for rule in @rules {
    if rule.measure is :party_gap { gap = min(gap, rule.schedule.steps[0].limit) }
  }

  gap
}

// A value that's further inside a bound never has to wait longer.
pub proof fn milder_waits_less(
  book: Rulebook,
  measure: Measure,
  bound: Bound,
  milder: Int,
  value: Int,
) {
  require if bound is :at_least { milder >= value } else { milder <= value }
  claim book.wait_for_bound(measure, bound, milder) <= book.wait_for_bound(measure, bound, value)
}

pub proof fn later_measures_need_no_wait(
  book: Rulebook,
  last: Measure,
  measure: Measure,
  bound: Bound,
  value: Int,
) {
  claim book.up_to(last).wait_for_bound(measure, bound, value)
    == if measure.place() <= last.place() { book.wait_for_bound(measure, bound, value) } else { 0s }
}
