// Plans a group's match: the lineup that qualifies first, and the time at which it does.

part of fair_match

type Plan =
  | from(Moment, Lineup)
  | blocked_by(Measure)
  // The rules on teams allow nothing in the time that's left. It takes more searches to say why.
  | no_lineup_within(Duration)

// This isn't told the time, which is why waiting can't cost a group its match. Nor does it look at
// the preferred region, which is why that can't change a group's teams, roles, time or reason.
fn Rules.plan(self, players: [Player]) -> Plan {
  require 1 <= players.size <= max_players, players.all(player => player.roles != 0)
  proved require group.is_valid(@book, players)
  claim if result is :from(start, lineup) {
    is_playable(@book, players, lineup) and every now: Moment {
      judge.meets_rules(@book, players, lineup, now) == (now >= start)
    }
  }

  claim if result is :from(_, lineup) {
    region.is_nearest(players, @book.regions.size, lineup.region)
  }

  claim every other: Lineup {
    every now: Moment {
      if qualifies(@book, players, other, now) { result is :from(start, _) and now >= start }
    }
  }

  claim if result is :from(_, lineup) { is_fairest(@book, players, lineup) }
  claim if result is :from(_, lineup) { has_best_roles(@book, players, lineup) }
  claim if result is :blocked_by(measure) { is_reason(@book, players, measure) }
  claim if group_obstacle(@book, players) is some(measure) { result == :blocked_by(measure) }
  claim if result is :no_lineup_within(time_left) {
    time_left == waited(@book, players, judge.end_of_time)
      and any lineup: Lineup { is_playable(@book, players, lineup) }
  }

  proof qualifying_takes_time(self, players)

  // These don't depend on the teams, so they can rule a group out without a search.
  since = group.waiting_since(players, @book.group_wait)
  time_left = min(judge.end_of_time - since, judge.longest_wait)
  server = region.nearest_region(players, @book.regions.size) else return :blocked_by(:ping)
  ping_wait = @book.wait_for_bound(:ping, :at_most, server.worst_ping)
  proof no_region_is_sooner(@book, players, server.region)
  if ping_wait > time_left { return :blocked_by(:ping) }
  spread_wait = @book.wait_for_bound(:skill_spread, :at_most, group.skill_spread(players))
  if spread_wait > time_left { return :blocked_by(:skill_spread) }

  // The search needs a slot for every role that a player accepts.
  proof casting.slots_seat_any_group(@book, @team_rules.roles.slots, players)
  least_wait = max(ping_wait, spread_wait)
  lineup = split.best_lineup(@team_rules, players, least_wait, server.region) else {
    proof nothing_is_playable(self, players, least_wait)
    return :blocked_by(:team_size)
  }

  prove is_playable(@book, players, lineup)

  // What's proved of the search and of the roles now holds of this lineup.
  prove every other: Lineup {
    every now: Moment {
      if qualifies(@book, players, other, now) { judge.meets_rules(@book, players, lineup, now) }
    }
  } by {
    no_lineup_is_sooner(self, players, lineup, other, now)
  }

  start = judge.start_time(@book, players, lineup) else return :no_lineup_within(time_left)
  proof planned_is_fairest(self, players, lineup, start)
  proof planned_has_best_roles(self, players, lineup, start)
  :from(start, lineup)
}

// If any group qualifies, so do equal teams of identical players who accept every role, and who
// queued as early as the clock allows.
fn Rules.can_be_met(self) -> Bool {
  pings: List<u32?> = List.filled(@book.regions.size, 0)
  roles = u64.max_value() >> (max_roles - @book.roles.size)
  queued_at = Moment.epoch() - endless  // This is clamped to the first Moment.
  ideal = Player { party: none, skill: 0, queued_at, roles, pings }
  for count in 1..=max_players {
    if count % @book.team_count == 0 and @plan(List.filled(count, ideal)) is :from(_, _) {
      return true
    }
  }

  false
}
