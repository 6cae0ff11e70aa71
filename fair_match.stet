// Compiles matchmaking rules that loosen with waiting time. Given a group of players, it splits
// them into teams, or says when they would become acceptable.

pub module

part laws
part src/plan
part src/reasons
part src/terms
part src/proofs/parties
part src/proofs/plans
part src/proofs/preference
part src/proofs/stages

import ./src/balance
import ./src/casting
import ./src/group
import ./src/judge
import ./src/parser
import ./src/region
import ./src/rulebook { Rule, Rulebook, max_players, max_roles }
import ./src/schedule { endless }
import ./src/split
import ./src/team_rules { TeamRules }
import ./src/written

pub type Role = rulebook.Role
pub type Team = group.Team
pub type Player = group.Player
pub type Seat = group.Seat
pub type Lineup = group.Lineup
pub type Measure = rulebook.Measure
pub type BadGroup = group.BadGroup
pub type BadRules = parser.BadRules

pub type Verdict =
  // The group can play now.
  | ready(Lineup)
  // The group will be ready at this time, and no sooner.
  | wait_until(Moment)
  // No wait is long enough. This is the first measure at which no lineup is left, of ping, skill
  // spread, team size, team size gap, each role in turn, party gap, and team skill gap.
  | impossible(Measure)

// Compiled rules. They never change, so any number of threads can use them at once.
pub type Rules { book: Rulebook, team_rules: TeamRules, stages: List<Stage> }
  claim @team_rules.count == @book.team_count and @team_rules.is_compiled_from(@book)
  claim @book.is_well_formed() and @team_rules.seeks_balance
  claim are_stages_of(@book, @stages)

// Compiles rules from text, whose format is in README.md.
export fn compile(text: Str) -> Rules fails BadRules {
  claim never panics except ["deep recursion"]

  // Each `hard`, `party_bonus` and `prefer_region` line is kept just as it's written, and no limit
  // is lost among the names of the roles or the regions.
  claim if succeeds {
    every line in written.lines_of(text) { written.keeps_line(result.book, line) }
  }

  book = parser.parse(text)
  team_rules = TeamRules(book)
  stages = list_stages(book, team_rules)
  rules = Rules { book, team_rules, stages }
  if not rules.can_be_met() {
    fail BadRules { line: none, reason: "no group of up to {max_players} could meet these rules" }
  }

  rules
}

// Does the same for bytes that may not be UTF-8, such as a file's.
export fn compile_bytes(bytes: [u8]) -> Rules fails BadRules {
  claim never panics except ["deep recursion"]
  claim if succeeds {
    bytes.utf8() is some(text) and identical(result, compile(text))
  }

  if bytes.utf8() is some(text) { return compile(text) }
  line = bytes.find_invalid_utf8().map(at => bytes[..at].count(byte => byte == '\n') + 1)
  fail BadRules { line, reason: "the rules must be UTF-8" }
}

export fn Rules.team_count(self) -> Int { @book.team_count }

// A role's number is its position here.
export fn Rules.roles(self) -> [Text] { @book.roles }

// A region's number is its position here.
export fn Rules.regions(self) -> [Text] { @book.regions }

// Judges a group of one to ten players. `now` may be from any clock, as long as each `queued_at` is
// from the same one.
export fn Rules.evaluate(self, players: [Player], now: Moment) -> Verdict fails BadGroup {
  claim terminates
  claim never allocates
  claim never panics except ["deep recursion"]
  claim succeeds == group.is_valid(@book, players)
  claim if succeeds and result is :ready(lineup) {
    is_playable(@book, players, lineup) and judge.meets_rules(@book, players, lineup, now)
  }

  // The match is in the nearest region by ping, unless the preferred one will do from the start.
  claim if succeeds and result is :ready(lineup) {
    judge.start_time(@book, players, lineup) is some(start)
      and any nearest in 0..@book.regions.size {
        region.is_nearest(players, @book.regions.size, nearest)
          and region.is_chosen(@book, players, nearest, start, lineup.region)
      }
  }

  // If any lineup at all meets the rules, the group is ready.
  claim every lineup: Lineup {
    if succeeds and qualifies(@book, players, lineup, now) { result is :ready(_) }
  }

  // No lineup that qualifies as soon is better balanced.
  claim if succeeds and result is :ready(lineup) { is_fairest(@book, players, lineup) }

  // No other roles suit a team better: by its own wait, then the starting rules, and then evenness.
  claim if succeeds and result is :ready(lineup) { has_best_roles(@book, players, lineup) }

  claim if succeeds and result is :impossible(measure) { is_reason(@book, players, measure) }

  // If ping alone rules the group out, that's the reason, and skill spread comes next.
  claim if succeeds and group_obstacle(@book, players) is some(measure) {
    result == :impossible(measure)
  }

  group.validate(@book, players)
  match @plan(players) {
    :from(start, planned) => {
      if now < start { return :wait_until(start) }
      server = region.apply_preference(@book, players, planned.region, start)
      lineup = Lineup { ..planned, region: server }
      proof moving_keeps_the_start(@book, players, planned, start, lineup)
      proof moving_keeps_the_balance(@book, players, planned, lineup)
      proof moving_keeps_the_roles(@book, players, planned, lineup)
      :ready(lineup)
    }
    :blocked_by(measure) => :impossible(measure)
    :no_lineup_within(time_left) => :impossible(@team_obstacle(players, time_left))
  }
}

// Returns the failure's message, which a caller in C or C++ has no other way to get.
export fn describe(problem: BadGroup) -> Text { "{problem}" }
