// Rules and players for the other tests to start from.

import fair_match { Verdict }
import ./group { Player }
import ./parser
import ./rulebook { Rulebook }

pub const tank: u64 = 1
pub const healer: u64 = 2
pub const damage: u64 = 4
pub const any_role: u64 = 7

const nearby: [u32?; 2] = [20, 30]

pub fn at(time: Duration) -> Moment { Moment.epoch() + time }

pub fn rules_text(lines: Str, teams: Int = 2) -> Text {
  "teams {teams}\nroles tank healer damage\nregions eu us\n{lines}"
}

pub const doubles = rules_text("""
  hard team_size = 2
  role healer >= 1, 0 after 1m
  hard role tank <= 1
  skill_spread <= 300, 600 after 30s
  team_skill_gap <= 50, 100 after 40s
  ping <= 50, 80 after 20s, any after 2m
  hard ping <= 150
  """)

pub fn book_with(lines: Str, teams: Int = 2) -> Rulebook { parser.parse(rules_text(lines, teams)) }

// A player who's near both regions.
pub fn player(
  skill: i32 = 1000,
  roles: u64 = any_role,
  party: u64? = none,
  queued: Duration = 0s,
) -> Player {
  Player { party, skill, queued_at: at(queued), roles, pings: nearby }
}

pub fn player_with_pings(pings: [u32?]) -> Player { Player { ..player(), pings } }

// Players who queued alone.
pub fn with_skills(skills: [i32]) -> List<Player> { skills.map(skill => player(skill)) }

pub fn three_and(fourth: Player) -> List<Player> { [player(), player(), player(), fourth] }

pub fn verdict(rules: Str, players: [Player], time: Duration = 0s) -> Verdict {
  fair_match.compile(rules).evaluate(players, at(time))
}
