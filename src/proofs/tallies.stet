// Shows that the search only keeps real splits, and that none is worse than its tally says.

part of split

spec fn skill_gap_wait(limits: [Schedule], gap: Int, least: Duration) -> Duration {
  require gap.abs() <= 2 * group.max_skill
  claim every limit in limits { limit.wait_for(gap) <= result }
  claim result == least or any limit in limits { limit.wait_for(gap) == result }
  claim result >= least

  last = limits.last() else return least
  max(skill_gap_wait(limits[..limits.size - 1], gap, least), last.wait_for(gap))
}

spec fn Tally.party_gap(self) -> Headcount { max(0, @high_party - @low_party) }

spec fn party_wait(rules: TeamRules, gap: Headcount, least: Duration) -> Duration {
  if rules.party_gap is some(limits) { max(least, limits.waits[gap]) } else { least }
}

spec fn party_excess_of(rules: TeamRules, gap: Headcount) -> Int {
  if rules.party_gap is some(limits) { max(0, gap - limits.starting_gap) } else { 0 }
}

spec fn rank_of(rules: TeamRules, tally: Tally) -> Rank {
  opaque
  size_gap = max(0, tally.largest - tally.smallest)
  scaled_skill_gap = tally.strongest - tally.weakest
  size_wait = max(
    rules.size_gap[size_gap],
    max(rules.smallest_team[tally.smallest], rules.largest_team[tally.largest]),
  )
  skill_wait = skill_gap_wait(
    rules.skill_gap,
    scaled_skill_gap.ceil_div(mean_scale),
    max(tally.wait, size_wait),
  )
  wait = party_wait(rules, tally.party_gap(), skill_wait)
  party_excess = party_excess_of(rules, tally.party_gap())
  if not rules.seeks_balance { return Rank { wait } }
  Rank { wait, size_gap, role_compromises: tally.role_compromises, party_excess, scaled_skill_gap }
}

// Without a limit on the party gap, the search doesn't count parties.
spec fn Tally.covers_party(self, rules: TeamRules, players: [Player], set: PlayerSet) -> Bool {
  rules.party_gap is none or @low_party <= largest_party_of(players, set) <= @high_party
}

// Whether a team's size, largest party and mean skill are within the tally's.
spec fn Tally.covers(self, rules: TeamRules, players: [Player], team: PlayerSet) -> Bool {
  team.size() > 0
    and @smallest <= team.size() <= @largest
    and @covers_party(rules, players, team)
    and @weakest <= scaled_mean_of(rules.bonuses, players, team) <= @strongest
}

// Whether the tally's wait, sizes, parties and skills are within another's.
spec fn Tally.is_within(self, other: Tally) -> Bool {
  @wait <= other.wait
    and other.smallest <= @smallest
    and @largest <= other.largest
    and other.low_party <= @low_party
    and @high_party <= other.high_party
    and other.weakest <= @weakest
    and @strongest <= other.strongest
}

spec fn role_wait_of(slots: [Slot], players: [Player], team: PlayerSet, roles: Roles) -> Duration {
  if players.size > max_players { return 0s }
  casting.role_wait(slots, casting.cast_of(players, team, roles))
}

spec fn compromises_of(slots: [Slot], players: [Player], team: PlayerSet, roles: Roles) -> Int {
  claim result >= 0

  if players.size > max_players { return 0 }
  casting.misses(slots, casting.cast_of(players, team, roles), 0s)
}

// Whether this is the fit that a team has with its fittest roles, whichever those are.
spec fn is_best_fit(fit: Fit, slots: [Slot], players: [Player], team: PlayerSet) -> Bool {
  opaque
  casting.is_unbeaten(fit, slots, players, team) and every roles: Roles {
    if casting.are_accepted(players, roles) and casting.are_fittest(roles, slots, players, team) {
      role_wait_of(slots, players, team, roles) <= fit.wait
        and compromises_of(slots, players, team, roles) <= fit.compromises
    }
  }
}

proof fn best_fit_is_unique(
  fit: Fit,
  slots: [Slot],
  players: [Player],
  team: PlayerSet,
  roles: Roles,
) {
  require casting.are_accepted(players, roles), casting.is_unbeaten(fit, slots, players, team)
  require casting.is_fit_of(fit, slots, casting.cast_of(players, team, roles))
  claim is_best_fit(fit, slots, players, team)
}

spec fn Search.has_right_tables(self, rules: TeamRules, players: [Player]) -> Bool {
  are_squads(rules.bonuses, @squads, players)
    and (rules.party_gap is none or are_party_sizes(@party_sizes, players))
    and casting.can_seat(rules.roles.slots, players)
    and casting.are_accepted(players, @scratch_roles)
    and every parties: Parties {
      if @fits[parties] is some(fit) {
        is_best_fit(fit, rules.roles.slots, players, members_of(players, parties))
      }
    }
}

// Whether no team is empty, and each party is on one team or else is left.
spec fn is_partition(teams: [Parties], left: Parties, all: Parties) -> Bool {
  opaque
  (every first: Position {
    has_party(all, first)
      == (has_party(left, first) or any parties in teams { has_party(parties, first) })
  })
    and every team, parties in teams {
      parties != 0
        and parties & left == 0
        and every earlier in 0..team { teams[earlier] & parties == 0 }
    }
}

// Whether these teams, with their fittest roles, are no worse than the tally says.
spec fn Tally.accounts_for(self, rules: TeamRules, players: [Player], teams: [Parties]) -> Bool {
  opaque
  (every parties in teams { @covers(rules, players, members_of(players, parties)) })
    and every roles: Roles {
      if casting.are_accepted(players, roles) and every parties in teams {
        casting.are_fittest(roles, rules.roles.slots, players, members_of(players, parties))
      } {
        (every parties in teams {
          role_wait_of(rules.roles.slots, players, members_of(players, parties), roles) <= @wait
        })
          and teams.sum(
            parties => compromises_of(
              rules.roles.slots,
              players,
              members_of(players, parties),
              roles,
            )
          ) <= @role_compromises
      }
    }
}

spec fn is_partial_split(
  rules: TeamRules,
  players: [Player],
  teams: [Parties],
  left: Parties,
  tally: Tally,
) -> Bool {
  is_subset(left, all_parties(players))
    and is_partition(teams, left, all_parties(players))
    and tally.accounts_for(rules, players, teams)
    and 0 <= tally.role_compromises <= teams.size * (1 << 56)
}

spec fn Search.has_sound_best(self, rules: TeamRules, players: [Player]) -> Bool {
  if @best_rank is some(rank) {
    any tally: Tally {
      is_partial_split(rules, players, @best[..rules.count], 0, tally)
        and rank == rank_of(rules, tally)
    }
  } else {
    true
  }
}

// Whether `after` has all that `before` has, and a team of these parties with their best fit.
spec fn takes_in(
  before: Tally,
  after: Tally,
  rules: TeamRules,
  players: [Player],
  parties: Parties,
  fit: Fit,
) -> Bool {
  members = members_of(players, parties)
  before.is_within(after)
    and after.covers(rules, players, members)
    and is_best_fit(fit, rules.roles.slots, players, members)
    and fit.wait <= after.wait
    and after.role_compromises == before.role_compromises + fit.compromises
}

proof fn candidate_is_valid(left: Parties, certain: Parties, joining: Parties, all: Parties) {
  require left != 0, is_subset(left, all), certain == left or certain == left & -left
  require is_subset(joining, left ^ certain)

  spec parties = certain | joining
  claim parties != 0
    and is_subset(parties, left)
    and is_subset(parties, all)
    and is_subset(left ^ parties, all)
  claim if certain == left { parties == left }
}

proof fn partition_grows(teams: [Parties], left: Parties, all: Parties, parties: Parties) {
  require is_partition(teams, left, all), parties != 0, is_subset(parties, left)
  claim is_partition(teams + [parties], left ^ parties, all)
}

proof fn one_more_team(
  rules: TeamRules,
  players: [Player],
  teams: [Parties],
  left: Parties,
  before: Tally,
  parties: Parties,
  fit: Fit,
  after: Tally,
) {
  require is_partial_split(rules, players, teams, left, before),
    parties != 0,
    is_subset(parties, left)
  require takes_in(before, after, rules, players, parties, fit)
  claim is_partial_split(rules, players, teams + [parties], left ^ parties, after)

  partition_grows(teams, left, all_parties(players), parties)
  prove after.accounts_for(rules, players, teams + [parties])
}

proof fn team_is_a_squad(teams: [Parties], all: Parties, team: Size) {
  require is_partition(teams, 0, all), team < teams.size
  claim teams[team] != 0 and is_subset(teams[team], all)
}

proof fn team_of_finds_party(split: Split, count: TeamCount, all: Parties, first: Position) {
  require is_partition(split[..count], 0, all), has_party(all, first)
  claim team_of(first, split, count) < count
  claim every team in 0..count {
    has_party(split[team], first) == (team_of(first, split, count) == team)
  }
}

proof fn rosters_are_members(players: [Player], split: Split, count: TeamCount, teams: Teams) {
  require players.size <= max_players, is_partition(split[..count], 0, all_parties(players))
  require every at in 0..players.size { teams[at] == team_of(leader_of(players, at), split, count) }
  claim group.is_split(teams, count, players)
  claim every team in 0..count {
    group.roster(players.size, teams, team) == members_of(players, split[team])
  }

  leaders_are_shared(players)
  prove every at in 0..players.size {
    teams[at] < count and every team in 0..count {
      has_party(split[team], leader_of(players, at)) == (teams[at] == team)
    }
  } by {
    team_of_finds_party(split, count, all_parties(players), leader_of(players, at))
  }

  prove every team in 0..count {
    group.roster(players.size, teams, team) == members_of(players, split[team])
  } by {
    group.same_members(group.roster(players.size, teams, team), members_of(players, split[team]))
  }

  prove every team in 0..count {
    any at in 0..players.size { teams[at] == team }
  } by {
    first = split[team].trailing_zeros()
    prove has_party(all_parties(players), first)
    prove teams[first] == team
  }
}
