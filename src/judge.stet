// Says what it means for a lineup to meet the rules, and works out when one first does. Every time
// that a caller is told comes from here, and not from the search for a lineup.

import ./bonus { Bonuses }
import ./group { Lineup, Player, Seat, counted_skill, max_skill, party_size, waiting_since }
import ./rulebook { Headcount, Rule, Rulebook, max_players }
import ./schedule { endless, is_enough }

// Whether the lineup meets one rule, as it stands after `wait`.
pub spec fn meets_rule(
  book: Rulebook,
  rule: Rule,
  players: [Player],
  lineup: Lineup,
  wait: Duration,
) -> Bool {
  require players.size <= max_players

  teams = book.team_count
  seats = lineup.seats[..players.size]
  match rule.measure {
    :team_size => every team in 0..teams {
      rule.schedule.allows(seats.count(seat => seat.team == team), wait)
    }
    :role(role) => every team in 0..teams {
      rule.schedule.allows(seats.count(seat => seat.team == team and seat.role == role), wait)
    }
    :team_size_gap => every a in 0..teams {
      every b in 0..teams {
        gap = seats.count(seat => seat.team == a) - seats.count(seat => seat.team == b)
        rule.schedule.allows(gap, wait)
      }
    }
    :party_gap => every a in 0..teams {
      every b in 0..teams {
        gap = largest_party(players, lineup, a) - largest_party(players, lineup, b)
        rule.schedule.allows(gap, wait)
      }
    }
    :team_skill_gap => every a in 0..teams {
      every b in 0..teams {
        rule.schedule.allows(
          strength(book.bonuses, players, lineup, a)
            .lead_over(strength(book.bonuses, players, lineup, b)),
          wait,
        )
      }
    }
    :skill_spread => every a in 0..players.size {
      every b in 0..players.size {
        rule.schedule.allows(players[a].skill - players[b].skill, wait)
      }
    }
    :ping => every at in 0..players.size {
      players[at].ping(lineup.region) is some(ping) and rule.schedule.allows(ping, wait)
    }
  }
}

pub spec fn meets_rules(book: Rulebook, players: [Player], lineup: Lineup, now: Moment) -> Bool {
  require 1 <= players.size <= max_players

  wait = now - waiting_since(players, book.group_wait)
  wait >= 0s and every rule in book.rules { meets_rule(book, rule, players, lineup, wait) }
}

// The longest wait that isn't `endless`. Every step of every schedule has come by then.
pub const longest_wait = endless - 1us

// Sums are clamped, so this is the last Moment.
pub const end_of_time = Moment.epoch() + endless

// Whether a time will come at which the lineup meets a rule.
pub spec fn ever_meets(book: Rulebook, rule: Rule, players: [Player], lineup: Lineup) -> Bool {
  require 1 <= players.size <= max_players

  wait = end_of_time - waiting_since(players, book.group_wait)
  meets_rule(book, rule, players, lineup, wait)
}

// Returns the time from which a lineup meets the rules, or none if it never does.
pub fn start_time(book: Rulebook, players: [Player], lineup: Lineup) -> Moment? {
  require 1 <= players.size <= max_players
  claim every now: Moment {
    meets_rules(book, players, lineup, now) == (result is some(start) and now >= start)
  }

  since = waiting_since(players, book.group_wait)
  var start = since
  for rule in book.rules {
    wait = wait_for_rule(book, rule, players, lineup)
    met_at = since + wait

    // The sum is clamped if it's past the last Moment, and such a time never comes.
    if wait == endless or met_at - since != wait { return none }
    start = max(start, met_at)
  }

  start
}

fn wait_for_rule(book: Rulebook, rule: Rule, players: [Player], lineup: Lineup) -> Duration {
  require 1 <= players.size <= max_players
  claim result >= 0s
  claim every wait: Duration {
    if wait >= 0s {
      meets_rule(book, rule, players, lineup, wait) == is_enough(wait, result)
    }
  }

  teams = book.team_count
  seats = lineup.seats[..players.size]
  match rule.measure {
    :team_size => longest(teams, team => rule.schedule.wait_for(team_size(seats, team)))
    :role(role) => longest(teams, team => {
      rule.schedule.wait_for(seats.count(seat => seat.team == team and seat.role == role))
    })
    :team_size_gap => longest_of_pairs(teams, (a, b) => {
      rule.schedule.wait_for(team_size(seats, a) - team_size(seats, b))
    })
    :party_gap => longest_of_pairs(teams, (a, b) => {
      rule.schedule.wait_for(largest_party(players, lineup, a) - largest_party(players, lineup, b))
    })
    :team_skill_gap => wait_for_leads(rule, team_strengths(book, players, lineup)[..teams])
    :skill_spread => longest_of_pairs(players.size, (a, b) => {
      rule.schedule.wait_for(Int(players[a].skill) - players[b].skill)
    })
    :ping => longest(players.size, at => {
      if players[at].ping(lineup.region) is some(ping) {
        rule.schedule.wait_for(ping)
      } else {
        endless
      }
    })
  }
}

fn wait_for_leads(rule: Rule, teams: [Strength]) -> Duration {
  longest_of_pairs(teams.size, (a, b) => rule.schedule.wait_for(teams[a].lead_over(teams[b])))
}

inline fn longest(count: Size, wait_for: pure fn(Size) -> Duration) -> Duration {
  claim result >= 0s
  claim every waited: Duration {
    is_enough(waited, result)
      == (waited >= 0s and every at in 0..count { is_enough(waited, wait_for(at)) })
  }

  var wait = 0s
  for at in 0..count {
    invariant wait >= 0s and every done in 0..at { wait_for(done) <= wait }
    invariant wait == 0s or any done in 0..at { wait_for(done) == wait }

    wait = max(wait, wait_for(at))
  }

  wait
}

inline fn longest_of_pairs(count: Size, wait_for: pure fn(Size, Size) -> Duration) -> Duration {
  claim result >= 0s
  claim every waited: Duration {
    is_enough(waited, result)
      == (waited >= 0s and every a in 0..count {
        every b in 0..count { is_enough(waited, wait_for(a, b)) }
      })
  }

  var wait = 0s
  for first in 0..count {
    invariant wait >= 0s
    invariant every waited: Duration {
      is_enough(waited, wait)
        == (waited >= 0s and every a in 0..first {
          every b in 0..count { is_enough(waited, wait_for(a, b)) }
        })
    }

    wait = max(wait, longest(count, second => wait_for(first, second)))
  }

  wait
}

fn team_size(seats: [Seat], team: Int) -> Size { seats.count(seat => seat.team == team) }

// Returns the size of a team's largest party, or 0 if the team is empty.
pub fn largest_party(players: [Player], lineup: Lineup, team: Int) -> Headcount {
  require players.size <= max_players
  claim every at in 0..players.size {
    if lineup.seats[at].team == team { party_size(players, at) <= result }
  }

  claim result == 0 or any at in 0..players.size {
    lineup.seats[at].team == team and party_size(players, at) == result
  }

  claim never panics

  var largest: Headcount = 0
  for at in 0..players.size {
    if lineup.seats[at].team == team { largest = max(largest, party_size(players, at)) }
  }

  largest
}

// The sum of up to ten skills, with their bonuses.
pub type TotalSkill = Int where -max_players * max_skill <= it <= max_players * max_skill

pub data Strength { size: Headcount, total_skill: TotalSkill }

pub fn strength(bonuses: Bonuses, players: [Player], lineup: Lineup, team: Int) -> Strength {
  require players.size <= max_players
  spec positions = range_list(0, players.size)
  claim result.size == positions.count(at => lineup.seats[at].team == team)
  claim result.total_skill == positions.sum(at => if lineup.seats[at].team == team {
    counted_skill(bonuses, players, at)
  } else {
    0
  })

  var size = 0, total_skill = 0
  for at in 0..players.size {
    if lineup.seats[at].team == team {
      size += 1
      total_skill += counted_skill(bonuses, players, at)
    }
  }

  Strength { size, total_skill }
}

fn team_strengths(book: Rulebook, players: [Player], lineup: Lineup) -> [Strength; max_players] {
  require players.size <= max_players
  claim every team in 0..book.team_count {
    result[team] == strength(book.bonuses, players, lineup, team)
  }

  var strengths = [Strength { size: 0, total_skill: 0 }; max_players]
  for team in 0..book.team_count {
    strengths[team] = strength(book.bonuses, players, lineup, team)
  }

  strengths
}

// Returns how far one team's mean skill is above another's. It's rounded up, so comparing it with
// a whole limit is exact. An empty team has no mean, and so no lead either way.
pub fn Strength.lead_over(self, other: Strength) -> Int {
  claim if @size > 0 and other.size > 0 {
    every limit: Int {
      (result <= limit)
        == (@total_skill * other.size - other.total_skill * @size <= limit * (@size * other.size))
    }
  }

  if @size == 0 or other.size == 0 { return 0 }
  (@total_skill * other.size - other.total_skill * @size).ceil_div(@size * other.size)
}
