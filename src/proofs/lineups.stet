// Shows that the search ranks a split by the same wait that the judge would give its lineup.

part of split

// Whether a lineup meets the rules that depend on its teams and roles.
pub spec fn meets_team_rules(
  book: Rulebook,
  players: [Player],
  lineup: Lineup,
  wait: Duration,
) -> Bool {
  opaque
  players.size <= max_players and every rule in book.rules {
    rule.measure is :ping | :skill_spread or judge.meets_rule(book, rule, players, lineup, wait)
  }
}

pub spec fn is_seated(rules: TeamRules, players: [Player], lineup: Lineup) -> Bool {
  group.is_split(lineup.teams(), rules.count, players)
    and casting.are_accepted(players, lineup.roles())
}

spec fn team_in(players: [Player], lineup: Lineup, team: Int) -> PlayerSet {
  roster_of(players, lineup.teams(), team)
}

spec fn size_in(players: [Player], lineup: Lineup, team: Int) -> Int {
  team_in(players, lineup, team).size()
}

spec fn mean_in(rules: TeamRules, players: [Player], lineup: Lineup, team: Int) -> Int {
  scaled_mean_of(rules.bonuses, players, team_in(players, lineup, team))
}

spec fn party_in(players: [Player], lineup: Lineup, team: Int) -> Headcount {
  largest_party_of(players, team_in(players, lineup, team))
}

spec fn cast_in(players: [Player], lineup: Lineup, team: Int) -> [Role?] {
  require players.size <= max_players

  casting.cast_of(players, team_in(players, lineup, team), lineup.roles())
}

proof fn counts_agree(
  rules: TeamRules,
  players: [Player],
  lineup: Lineup,
  team: Team,
  end: Headcount,
) {
  require end <= players.size <= max_players
  decreases end

  spec members = team_in(players, lineup, team)
  claim lineup.seats[..end].count(seat => seat.team == team) == size_before(members, end)
  claim range_list(0, end).count(at => lineup.seats[at].team == team) == size_before(members, end)
  claim range_list(0, end).sum(at => if lineup.seats[at].team == team {
    group.counted_skill(rules.bonuses, players, at)
  } else {
    0
  }) == skill_before(rules.bonuses, players, members, end)

  if end > 0 { counts_agree(rules, players, lineup, team, end - 1) }
}

proof fn team_is_measured(rules: TeamRules, players: [Player], lineup: Lineup, team: Team) {
  require is_seated(rules, players, lineup), team < rules.count

  spec size = size_in(players, lineup, team)
  spec strength = judge.strength(rules.bonuses, players, lineup, team)
  claim size > 0
    and strength.size == size
    and lineup.seats[..players.size].count(seat => seat.team == team) == size
  claim mean_in(rules, players, lineup, team) * size == strength.total_skill * mean_scale
  claim mean_in(rules, players, lineup, team).abs() <= max_scaled_mean

  members = team_in(players, lineup, team)
  counts_agree(rules, players, lineup, team, players.size)
  nobody_after(rules.bonuses, players, members, players.size, max_players)
  size_counts_members(members)
  skills_are_bounded(rules.bonuses, players, members, max_players)
  prove any at in 0..players.size { members.has(at) }
  prove size > 0
  prove strength.total_skill == total_skill_of(rules.bonuses, players, members)
  scaling_is_exact(
    size,
    total_skill_of(rules.bonuses, players, members),
    mean_in(rules, players, lineup, team),
  )
}

proof fn party_is_measured(players: [Player], lineup: Lineup, team: Team) {
  require players.size <= max_players
  claim judge.largest_party(players, lineup, team) == party_in(players, lineup, team)
}

proof fn lead_is_scaled(
  a: judge.Strength,
  b: judge.Strength,
  a_mean: ScaledMean,
  b_mean: ScaledMean,
) {
  require a.size > 0, b.size > 0
  require a_mean * a.size == a.total_skill * mean_scale,
    b_mean * b.size == b.total_skill * mean_scale
  claim a.lead_over(b) == (a_mean - b_mean).ceil_div(mean_scale)
}

// Whether the rules allow a team's size and roles, and how far it's ahead of another.
spec fn allows_pair(
  rules: TeamRules,
  book: Rulebook,
  players: [Player],
  lineup: Lineup,
  a: Team,
  b: Team,
  wait: Duration,
) -> Bool {
  size = size_in(players, lineup, a)
  lead = mean_in(rules, players, lineup, a) - mean_in(rules, players, lineup, b)
  book.allows(:team_size, :at_least, size, wait)
    and book.allows(:team_size, :at_most, size, wait)
    and book.allows(:team_size_gap, :at_most, size - size_in(players, lineup, b), wait)
    and book.allows(
      :party_gap,
      :at_most,
      party_in(players, lineup, a) - party_in(players, lineup, b),
      wait,
    )
    and book.allows(:team_skill_gap, :at_most, lead.ceil_div(mean_scale), wait)
}

proof fn lineup_is_measured(rules: TeamRules, players: [Player], lineup: Lineup) {
  require is_seated(rules, players, lineup)

  spec seats = lineup.seats[..players.size]
  claim every team in 0..rules.count {
    size_in(players, lineup, team) > 0
      and mean_in(rules, players, lineup, team).abs() <= max_scaled_mean
      and seats.count(seat => seat.team == team) == size_in(players, lineup, team)
  } by {
    team_is_measured(rules, players, lineup, team)
  }

  claim every team in 0..rules.count {
    judge.largest_party(players, lineup, team) == party_in(players, lineup, team)
  } by {
    party_is_measured(players, lineup, team)
  }

  claim every team in 0..rules.count {
    every role: Role {
      seats.count(seat => seat.team == team and seat.role == role)
        == casting.holders(cast_in(players, lineup, team), role)
    }
  }

  claim every a in 0..rules.count {
    every b in 0..rules.count {
      judge.strength(rules.bonuses, players, lineup, a)
          .lead_over(judge.strength(rules.bonuses, players, lineup, b))
        == (mean_in(rules, players, lineup, a) - mean_in(rules, players, lineup, b)).ceil_div(
          mean_scale
        )
    }
  } by {
    team_is_measured(rules, players, lineup, a)
    team_is_measured(rules, players, lineup, b)
    lead_is_scaled(
      judge.strength(rules.bonuses, players, lineup, a),
      judge.strength(rules.bonuses, players, lineup, b),
      mean_in(rules, players, lineup, a),
      mean_in(rules, players, lineup, b),
    )
  }
}

spec fn allows_teams(
  rules: TeamRules,
  book: Rulebook,
  players: [Player],
  lineup: Lineup,
  wait: Duration,
) -> Bool {
  every a in 0..rules.count {
    role_wait_of(rules.roles.slots, players, team_in(players, lineup, a), lineup.roles()) <= wait
      and every b in 0..rules.count { allows_pair(rules, book, players, lineup, a, b, wait) }
  }
}

proof fn judge_allows(
  rules: TeamRules,
  book: Rulebook,
  players: [Player],
  lineup: Lineup,
  wait: Duration,
) {
  require rules.is_compiled_from(book),
    is_seated(rules, players, lineup),
    0s <= wait < schedule.endless
  require allows_teams(rules, book, players, lineup, wait)
  claim meets_team_rules(book, players, lineup, wait)

  lineup_is_measured(rules, players, lineup)
  prove every rule in book.rules {
    rule.measure is :ping | :skill_spread or judge.meets_rule(book, rule, players, lineup, wait)
  } by {
    prove rule.is_well_formed(book.roles.size)
    if rule.measure is :role(role) {
      prove every team in 0..rules.count {
        rule.schedule.allows(casting.holders(cast_in(players, lineup, team), role), wait)
      } by {
        casting.slots_follow_rules(book, rules.roles.slots, cast_in(players, lineup, team), wait)
      }
    } else if rule.measure is :team_size {
      prove every team in 0..rules.count {
        rule.schedule.allows(size_in(players, lineup, team), wait)
      } by {
        prove allows_pair(rules, book, players, lineup, team, team, wait)
      }
    }
  }
}

proof fn judge_demands(
  rules: TeamRules,
  book: Rulebook,
  players: [Player],
  lineup: Lineup,
  wait: Duration,
) {
  require rules.is_compiled_from(book),
    is_seated(rules, players, lineup),
    0s <= wait < schedule.endless
  require meets_team_rules(book, players, lineup, wait)
  claim allows_teams(rules, book, players, lineup, wait)

  lineup_is_measured(rules, players, lineup)
  prove every a in 0..rules.count {
    role_wait_of(rules.roles.slots, players, team_in(players, lineup, a), lineup.roles()) <= wait
  } by {
    casting.slots_follow_rules(book, rules.roles.slots, cast_in(players, lineup, a), wait)
  }

  prove every a in 0..rules.count {
    every b in 0..rules.count { allows_pair(rules, book, players, lineup, a, b, wait) }
  }
}

pub proof fn roles_are_allowed(
  rules: TeamRules,
  book: Rulebook,
  players: [Player],
  lineup: Lineup,
  wait: Duration,
  team: Team,
) {
  require rules.is_compiled_from(book), is_seated(rules, players, lineup), team < rules.count
  require 0s <= wait < schedule.endless, meets_team_rules(book, players, lineup, wait)

  spec members = group.roster(players.size, lineup.teams(), team)
  claim casting.role_wait(rules.roles.slots, casting.cast_of(players, members, lineup.roles()))
    <= wait

  judge_demands(rules, book, players, lineup, wait)
}

proof fn rank_follows_rules(rules: TeamRules, book: Rulebook, tally: Tally, wait: Duration) {
  require rules.is_compiled_from(book),
    tally.smallest <= tally.largest,
    0s <= wait < schedule.endless

  spec gap = (tally.strongest - tally.weakest).ceil_div(mean_scale)
  claim (rank_of(rules, tally).wait <= wait)
    == (tally.wait <= wait
      and book.allows(:team_size, :at_least, tally.smallest, wait)
      and book.allows(:team_size, :at_most, tally.largest, wait)
      and book.allows(:team_size_gap, :at_most, tally.largest - tally.smallest, wait)
      and book.allows(:party_gap, :at_most, tally.party_gap(), wait)
      and book.allows(:team_skill_gap, :at_most, gap, wait))
}

// A lineup is allowed once the wait of any tally that admits it has passed.
proof fn tally_is_enough(
  rules: TeamRules,
  book: Rulebook,
  players: [Player],
  lineup: Lineup,
  tally: Tally,
  wait: Duration,
) {
  require rules.is_compiled_from(book),
    is_seated(rules, players, lineup),
    0s <= wait < schedule.endless
  require tally.admits(rules, players, lineup.teams(), lineup.roles()),
    rank_of(rules, tally).wait <= wait
  claim meets_team_rules(book, players, lineup, wait)

  rank_follows_rules(rules, book, tally, wait)
  prove every a in 0..rules.count {
    every b in 0..rules.count { allows_pair(rules, book, players, lineup, a, b, wait) }
  } by {
    prove (mean_in(rules, players, lineup, a) - mean_in(rules, players, lineup, b)).ceil_div(
      mean_scale
    ) <= (tally.strongest - tally.weakest).ceil_div(mean_scale)
    prove rules.party_gap is none
      or party_in(players, lineup, a) - party_in(players, lineup, b) <= tally.party_gap()
  }

  judge_allows(rules, book, players, lineup, wait)
}

// The tally of a lineup's first teams, with nothing to spare.
spec fn extremes(rules: TeamRules, players: [Player], lineup: Lineup, count: TeamCount) -> Tally {
  decreases count
  require every team in 0..count {
    mean_in(rules, players, lineup, team).abs() <= max_scaled_mean
  }

  claim every team in 0..count {
    result.smallest <= size_in(players, lineup, team) <= result.largest
      and result.low_party <= party_in(players, lineup, team) <= result.high_party
      and result.weakest <= mean_in(rules, players, lineup, team) <= result.strongest
  }

  claim any team in 0..count { result.smallest == size_in(players, lineup, team) }
  claim any team in 0..count { result.largest == size_in(players, lineup, team) }
  claim any team in 0..count { result.low_party == party_in(players, lineup, team) }
  claim any team in 0..count { result.high_party == party_in(players, lineup, team) }
  claim any team in 0..count { result.weakest == mean_in(rules, players, lineup, team) }
  claim any team in 0..count { result.strongest == mean_in(rules, players, lineup, team) }

  size = size_in(players, lineup, count - 1)
  party = party_in(players, lineup, count - 1)
  mean = mean_in(rules, players, lineup, count - 1)
  others = if count == 1 { Tally { wait: 0s } } else { extremes(rules, players, lineup, count - 1) }
  Tally {
    wait: 0s,
    smallest: min(size, others.smallest),
    largest: max(size, others.largest),
    low_party: min(party, others.low_party),
    high_party: max(party, others.high_party),
    weakest: min(mean, others.weakest),
    strongest: max(mean, others.strongest),
  }
}

spec fn as_rival(rules: TeamRules, players: [Player], lineup: Lineup, wait: Duration) -> Rival {
  require is_seated(rules, players, lineup)

  lineup_is_measured(rules, players, lineup)
  role_compromises = total_compromises(rules, players, lineup.teams(), lineup.roles())
  sum_bounds(
    range_list(0, rules.count),
    team => compromises_of(
      rules.roles.slots,
      players,
      roster_of(players, lineup.teams(), team),
      lineup.roles(),
    ),
    0,
    rules.roles.slots.size,
  )
  tally = Tally { ..extremes(rules, players, lineup, rules.count), wait, role_compromises }
  Rival { teams: lineup.teams(), roles: lineup.roles(), tally }
}

// A lineup that's allowed after some wait is a rival with that wait.
proof fn lineup_is_a_rival(
  rules: TeamRules,
  book: Rulebook,
  players: [Player],
  lineup: Lineup,
  least_wait: Duration,
  wait: Duration,
) {
  require rules.is_compiled_from(book),
    is_seated(rules, players, lineup),
    0s <= least_wait <= wait < schedule.endless
  require meets_team_rules(book, players, lineup, wait)

  spec rival = as_rival(rules, players, lineup, wait)
  claim rival.is_valid(rules, players, least_wait) and rank_of(rules, rival.tally).wait == wait

  lineup_is_measured(rules, players, lineup)
  judge_demands(rules, book, players, lineup, wait)
  rank_follows_rules(rules, book, rival.tally, wait)
}

// The search only comes back with nothing if there's no way to make the teams.
pub proof fn no_lineup_was_missed(
  rules: TeamRules,
  players: [Player],
  least_wait: Duration,
  lineup: Lineup,
) {
  require has_no_rival(rules, players, least_wait)
  claim not is_seated(rules, players, lineup)

  if is_seated(rules, players, lineup) {
    lineup_is_measured(rules, players, lineup)
    prove as_rival(rules, players, lineup, schedule.endless).is_valid(rules, players, least_wait)
  }
}

// Whether a lineup has the teams that the search chose, and their fittest roles.
pub spec fn is_chosen(
  rules: TeamRules,
  players: [Player],
  least_wait: Duration,
  lineup: Lineup,
) -> Bool {
  is_seated(rules, players, lineup)
    and are_fittest_roles(rules, players, lineup.teams(), lineup.roles())
    and any best: Choice {
      best.teams == lineup.teams() and is_best_split(rules, players, least_wait, best)
    }
}

pub spec fn is_best_cast(
  rules: TeamRules,
  book: Rulebook,
  players: [Player],
  lineup: Lineup,
) -> Bool {
  casting.are_best_roles(
    lineup.roles(),
    book,
    rules.roles.slots,
    players,
    lineup.teams(),
    rules.count,
  )
}

pub proof fn chosen_is_soonest(
  rules: TeamRules,
  book: Rulebook,
  players: [Player],
  least_wait: Duration,
  chosen: Lineup,
  other: Lineup,
  wait: Duration,
) {
  require rules.is_compiled_from(book),
    is_chosen(rules, players, least_wait, chosen),
    is_seated(rules, players, other)
  require 0s <= least_wait <= wait < schedule.endless, meets_team_rules(book, players, other, wait)
  claim meets_team_rules(book, players, chosen, wait)

  lineup_is_a_rival(rules, book, players, other, least_wait, wait)
  prove every tally: Tally {
    if tally.is_best(rules, players, least_wait, chosen.teams()) {
      meets_team_rules(book, players, chosen, wait)
    }
  } by {
    tally_is_enough(rules, book, players, chosen, tally, wait)
  }
}

pub spec fn allows_a_lineup(
  rules: TeamRules,
  book: Rulebook,
  players: [Player],
  wait: Duration,
) -> Bool {
  opaque
  any lineup: Lineup {
    is_seated(rules, players, lineup) and meets_team_rules(book, players, lineup, wait)
  }
}

proof fn best_wait_is_exact(
  rules: TeamRules,
  book: Rulebook,
  players: [Player],
  best: Choice,
  wait: Duration,
) {
  require rules.is_compiled_from(book), casting.can_seat(rules.roles.slots, players)
  require 0s <= wait < schedule.endless, players.all(player => player.roles != 0)
  require group.is_split(best.teams, rules.count, players),
    is_best_split(rules, players, wait, best)
  claim (best.wait <= wait) == allows_a_lineup(rules, book, players, wait)

  if best.wait <= wait {
    // The best teams with their fittest roles are such a lineup.
    roles = casting.some_fittest_roles(rules.roles.slots, players, best.teams, rules.count)
    lineup = Lineup(best.teams, roles, 0)
    prove every tally: Tally {
      if tally.is_best(rules, players, wait, best.teams) and rank_of(rules, tally).wait <= wait {
        meets_team_rules(book, players, lineup, wait)
      }
    } by {
      tally_is_enough(rules, book, players, lineup, tally, wait)
    }
  } else {
    prove every lineup: Lineup {
      if is_seated(rules, players, lineup) { not meets_team_rules(book, players, lineup, wait) }
    } by {
      if meets_team_rules(book, players, lineup, wait) {
        lineup_is_a_rival(rules, book, players, lineup, wait, wait)
      }
    }
  }
}
