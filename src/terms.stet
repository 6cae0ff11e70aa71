// Defines the terms that the claims on `evaluate` and the laws are written in.

part of fair_match

// What a lineup owes its players, whatever the rules say.
spec fn is_playable(book: Rulebook, players: [Player], lineup: Lineup) -> Bool {
  has_no_empty_team = players.size <= max_players and every team in 0..book.team_count {
    any at in 0..players.size { lineup.seats[at].team == team }
  }

  has_no_empty_team and every at in 0..players.size {
    player = players[at]
    seat = lineup.seats[at]

    is_with_friends = every other in 0..players.size {
      if player.party is not none and player.party == players[other].party {
        seat.team == lineup.seats[other].team
      }
    }

    accepts_role = (player.roles >> seat.role) & 1 == 1
    reaches_region = lineup.region < player.pings.size and player.pings[lineup.region] is not none
    seat.team < book.team_count and is_with_friends and accepts_role and reaches_region
  }
}

spec fn qualifies(book: Rulebook, players: [Player], lineup: Lineup, now: Moment) -> Bool {
  players.size >= 1
    and is_playable(book, players, lineup)
    and judge.meets_rules(book, players, lineup, now)
}

spec fn is_fairest(book: Rulebook, players: [Player], lineup: Lineup) -> Bool {
  every other: Lineup {
    is_as_soon = every now: Moment {
      if qualifies(book, players, lineup, now) { qualifies(book, players, other, now) }
    }

    if is_as_soon { balance.is_as_balanced(book, players, lineup, other) }
  }
}

spec fn has_best_roles(book: Rulebook, players: [Player], lineup: Lineup) -> Bool {
  opaque
  every other: Lineup {
    every team in 0..book.team_count {
      if is_playable(book, players, other) and other.teams() == lineup.teams() {
        balance.is_as_well_cast(book, players, lineup, other, team)
      }
    }
  }
}

// Whether each player finds a party on every team that's smaller than their own by no more than an
// allowed gap.
spec fn faces_close_parties(
  book: Rulebook,
  players: [Player],
  lineup: Lineup,
  allows: fn(Int) -> Bool,
) -> Bool {
  players.size <= max_players and every me in 0..players.size {
    every team in 0..book.team_count {
      any other in 0..players.size {
        gap = group.party_size(players, me) - group.party_size(players, other)
        lineup.seats[other].team == team and allows(gap)
      }
    }
  }
}

spec fn waited(book: Rulebook, players: [Player], now: Moment) -> Duration {
  require players.size >= 1

  min(now - group.waiting_since(players, book.group_wait), judge.longest_wait)
}

// What rules a group out for all the time that it has, whatever its teams and roles.
spec fn group_obstacle(book: Rulebook, players: [Player]) -> Measure? {
  require 1 <= players.size <= max_players

  wait = waited(book, players, judge.end_of_time)
  has_region = any at in 0..book.regions.size {
    region.is_reachable(players, at)
      and book.allows(:ping, :at_most, region.worst_ping(players, at), wait)
  }

  if not has_region { return :ping }
  if not book.allows(:skill_spread, :at_most, group.skill_spread(players), wait) {
    return :skill_spread
  }

  none
}

// Whether a lineup can ever meet all the rules on the measures that come before `end`.
spec fn is_left(book: Rulebook, players: [Player], lineup: Lineup, end: Int) -> Bool {
  require 1 <= players.size <= max_players

  is_playable(book, players, lineup) and every rule in book.rules {
    if rule.measure.place() < end { judge.ever_meets(book, rule, players, lineup) }
  }
}

// Whether this is the first measure at which no lineup is left. Teams only count from `team_size`
// on, so that's where a group with too few parties fails.
spec fn is_reason(book: Rulebook, players: [Player], measure: Measure) -> Bool {
  require 1 <= players.size <= max_players

  if group_obstacle(book, players) is some(obstacle) { return measure == obstacle }
  if measure is :ping | :skill_spread { return false }

  (measure is :team_size or any lineup: Lineup { is_left(book, players, lineup, measure.place()) })
    and every lineup: Lineup { not is_left(book, players, lineup, measure.place() + 1) }
}
