// Shows that the search misses nothing. Take any rival split. The search either forms its teams one
// by one, or drops a partial split because the best so far is already as good as the rival.

part of split

// Some teams and roles, and a tally that they're within.
data Rival { teams: Teams, roles: Roles, tally: Tally }

spec fn Tally.allows(
  self,
  rules: TeamRules,
  players: [Player],
  team: PlayerSet,
  roles: Roles,
) -> Bool {
  @covers(rules, players, team) and role_wait_of(rules.roles.slots, players, team, roles) <= @wait
}

spec fn roster_of(players: [Player], teams: Teams, team: Int) -> PlayerSet {
  group.roster(min(players.size, max_players), teams, team)
}

spec fn total_compromises(rules: TeamRules, players: [Player], teams: Teams, roles: Roles) -> Int {
  range_list(0, rules.count)
    .sum(team => compromises_of(rules.roles.slots, players, roster_of(players, teams, team), roles))
}

// Whether a whole lineup is no worse than the tally says.
spec fn Tally.admits(
  self,
  rules: TeamRules,
  players: [Player],
  teams: Teams,
  roles: Roles,
) -> Bool {
  total_compromises(rules, players, teams, roles) <= @role_compromises
    and every team in 0..rules.count {
      @allows(rules, players, roster_of(players, teams, team), roles)
    }
}

spec fn Rival.is_valid(self, rules: TeamRules, players: [Player], least_wait: Duration) -> Bool {
  opaque
  group.is_split(@teams, rules.count, players)
    and casting.are_accepted(players, @roles)
    and @tally.admits(rules, players, @teams, @roles)
    and @tally.wait >= least_wait
}

pub spec fn has_no_rival(rules: TeamRules, players: [Player], least_wait: Duration) -> Bool {
  every rival: Rival { not rival.is_valid(rules, players, least_wait) }
}

spec fn are_fittest_roles(rules: TeamRules, players: [Player], teams: Teams, roles: Roles) -> Bool {
  casting.are_accepted(players, roles) and every team in 0..rules.count {
    casting.are_fittest(roles, rules.roles.slots, players, group.roster(players.size, teams, team))
  }
}

// Whether the teams, with their fittest roles, are within the tally, and no rival's ranks lower.
spec fn Tally.is_best(
  self,
  rules: TeamRules,
  players: [Player],
  least_wait: Duration,
  teams: Teams,
) -> Bool {
  rank_of(rules, self).wait >= least_wait
    and (every roles: Roles {
      if are_fittest_roles(rules, players, teams, roles) { @admits(rules, players, teams, roles) }
    })
    and every rival: Rival {
      if rival.is_valid(rules, players, least_wait) {
        rank_of(rules, self) <= rank_of(rules, rival.tally)
      }
    }
}

spec fn is_best_split(
  rules: TeamRules,
  players: [Player],
  least_wait: Duration,
  best: Choice,
) -> Bool {
  opaque
  any tally: Tally {
    tally.is_best(rules, players, least_wait, best.teams)
      and rank_of(rules, tally).wait == best.wait
  }
}

// The rival's team that has the first of the parties that are left.
spec fn Rival.next_team(self, left: Parties) -> Parties {
  opaque
  team = @teams[min(left.trailing_zeros(), max_players - 1)]
  group.set_of(max_players, at => has_party(left, at) and @teams[at] == team).bits
}

// Whether the rival makes `count` teams of the parties that are left, within its tally and with no
// more than `spare` compromises.
spec fn Rival.can_finish(
  self,
  rules: TeamRules,
  players: [Player],
  left: Parties,
  count: Int,
  spare: Int,
) -> Bool {
  decreases count
  claim if result { spare >= 0 }

  if count <= 0 { return left == 0 and spare >= 0 }
  parties = @next_team(left)
  members = members_of(players, parties)
  left != 0
    and @tally.allows(rules, players, members, @roles)
    and @can_finish(
      rules,
      players,
      left ^ parties,
      count - 1,
      spare - compromises_of(rules.roles.slots, players, members, @roles),
    )
}

spec fn Rival.spare(self, so_far: Tally) -> Int {
  @tally.role_compromises - so_far.role_compromises
}

spec fn Rival.is_on_course(
  self,
  rules: TeamRules,
  players: [Player],
  left: Parties,
  count: Int,
  so_far: Tally,
) -> Bool {
  casting.are_accepted(players, @roles)
    and so_far.is_within(@tally)
    and @can_finish(rules, players, left, count, @spare(so_far))
}

// Whether the rival is on course, with these parties as its next team.
spec fn Rival.goes_through(
  self,
  rules: TeamRules,
  players: [Player],
  parties: Parties,
  rest: Parties,
  later_teams: Int,
  so_far: Tally,
) -> Bool {
  members = members_of(players, parties)
  casting.are_accepted(players, @roles)
    and so_far.is_within(@tally)
    and @tally.allows(rules, players, members, @roles)
    and @can_finish(
      rules,
      players,
      rest,
      later_teams,
      @spare(so_far) - compromises_of(rules.roles.slots, players, members, @roles),
    )
}

spec fn Rival.is_matched(self, rules: TeamRules, best: Rank?) -> Bool {
  best is some(rank) and rank <= rank_of(rules, @tally)
}

spec fn is_no_worse(best: Rank?, before: Rank?, least_wait: Duration) -> Bool {
  best == before
    or (best is some(rank)
      and rank.wait >= least_wait
      and if before is some(earlier) { rank <= earlier } else { true })
}

spec fn is_still_to_try(
  parties: Parties,
  certain: Parties,
  optional: Parties,
  joining: Parties,
) -> Bool {
  opaque
  is_subset(certain, parties)
    and is_subset(parties ^ certain, optional)
    and parties ^ certain <= joining
}

proof fn no_candidate_is_skipped(certain: Parties, optional: Parties, joining: Parties) {
  require is_subset(joining, optional)
  claim every parties: Parties {
    if is_still_to_try(parties, certain, optional, joining) and parties != certain | joining {
      joining != 0 and is_still_to_try(parties, certain, optional, (joining - 1) & optional)
    }
  }
}

proof fn next_team_has_first(rival: Rival, left: Parties) {
  require left != 0

  spec parties = rival.next_team(left)
  claim is_subset(parties, left) and is_subset(left & -left, parties)

  first_and_others(left, left)
  prove has_party(left, left.trailing_zeros()) and has_party(parties, left.trailing_zeros())
}

proof fn next_team_is_a_candidate(
  rules: TeamRules,
  players: [Player],
  left: Parties,
  later_teams: Headcount,
  so_far: Tally,
) {
  spec certain = if later_teams == 0 { left } else { left & -left }
  claim every rival: Rival {
    if rival.is_on_course(rules, players, left, later_teams + 1, so_far) {
      is_still_to_try(rival.next_team(left), certain, left ^ certain, left ^ certain)
    }
  } by {
    next_team_has_first(rival, left)
    prove later_teams > 0 or left ^ rival.next_team(left) == 0
  }
}

proof fn spare_compromises_do_no_harm(
  rules: TeamRules,
  players: [Player],
  rival: Rival,
  left: Parties,
  count: Int,
  spare: Int,
  more: Int,
) {
  require rival.can_finish(rules, players, left, count, spare), more >= spare
  decreases count
  claim rival.can_finish(rules, players, left, count, more)

  if count > 0 {
    parties = rival.next_team(left)
    used = compromises_of(rules.roles.slots, players, members_of(players, parties), rival.roles)
    spare_compromises_do_no_harm(
      rules,
      players,
      rival,
      left ^ parties,
      count - 1,
      spare - used,
      more - used,
    )
  }
}

proof fn totals_are_covered(
  rules: TeamRules,
  players: [Player],
  rival: Rival,
  left: Parties,
  count: Int,
  spare: Int,
) {
  require rival.can_finish(rules, players, left, count, spare),
    is_subset(left, all_parties(players)),
    count >= 0
  decreases count

  spec size = members_of(players, left).size()
  spec total = total_skill_of(rules.bonuses, players, members_of(players, left))
  claim left.count_ones() >= count
  claim count * rival.tally.smallest <= size <= count * rival.tally.largest
  claim rival.tally.weakest * size <= total * mean_scale <= rival.tally.strongest * size

  if count == 0 {
    nobody_is_listed(rules.bonuses, players)
    return
  }

  parties = rival.next_team(left)
  rest = left ^ parties
  members = members_of(players, parties)
  next_team_has_first(rival, left)
  prove parties != 0 and parties & rest == 0 and parties | rest == left
  prove left.count_ones() > rest.count_ones()
  totals_are_covered(
    rules,
    players,
    rival,
    rest,
    count - 1,
    spare - compromises_of(rules.roles.slots, players, members, rival.roles),
  )
  joining_squads(rules.bonuses, players, parties, rest)
  mean_is_exact(rules.bonuses, players, parties)
}

// The largest of the parties that are left is the largest on one of the rival's teams.
proof fn largest_party_is_covered(
  rules: TeamRules,
  players: [Player],
  rival: Rival,
  left: Parties,
  count: Int,
  spare: Int,
) {
  require rival.can_finish(rules, players, left, count, spare), count > 0
  decreases count
  claim rival.tally.covers_party(rules, players, members_of(players, left))

  parties = rival.next_team(left)
  rest = left ^ parties
  next_team_has_first(rival, left)
  prove parties | rest == left
  if count == 1 {
    prove parties == left
    return
  }

  used = compromises_of(rules.roles.slots, players, members_of(players, parties), rival.roles)
  largest_party_is_covered(rules, players, rival, rest, count - 1, spare - used)
  joining_parties(players, parties, rest)
}

spec fn Tally.covers_averages(
  self,
  rules: TeamRules,
  players: [Player],
  parties: Parties,
  count: Headcount,
) -> Bool {
  members = members_of(players, parties)
  count == 0
    or (@smallest <= members.size() / count
      and members.size().ceil_div(count) <= @largest
      and @covers_party(rules, players, members)
      and @weakest <= scaled_mean_of(rules.bonuses, players, members) <= @strongest)
}

// This is why `Tally.add` may count a squad before it's split into teams.
proof fn averages_are_covered(
  rules: TeamRules,
  players: [Player],
  rival: Rival,
  left: Parties,
  count: Headcount,
  spare: Int,
) {
  require rival.can_finish(rules, players, left, count, spare),
    is_subset(left, all_parties(players))
  claim left.count_ones() >= count and rival.tally.covers_averages(rules, players, left, count)

  totals_are_covered(rules, players, rival, left, count, spare)
  if count > 0 {
    mean_is_exact(rules.bonuses, players, left)
    largest_party_is_covered(rules, players, rival, left, count, spare)
  }
}

proof fn rank_never_falls(rules: TeamRules, tally: Tally, wider: Tally) {
  require tally.is_within(wider), tally.role_compromises <= wider.role_compromises
  claim rank_of(rules, tally) <= rank_of(rules, wider)

  gap = (tally.strongest - tally.weakest).ceil_div(mean_scale)
  wider_gap = (wider.strongest - wider.weakest).ceil_div(mean_scale)
  prove every limit in rules.skill_gap { limit.wait_for(gap) <= limit.wait_for(wider_gap) }
}

proof fn rivals_are_no_better(
  rules: TeamRules,
  players: [Player],
  left: Parties,
  count: Int,
  so_far: Tally,
) {
  claim rank_of(rules, so_far).wait >= so_far.wait
  claim every rival: Rival {
    if rival.is_on_course(rules, players, left, count, so_far) {
      rank_of(rules, so_far) <= rank_of(rules, rival.tally)
    }
  } by {
    rank_never_falls(rules, so_far, rival.tally)
  }
}

proof fn rest_is_covered(
  rules: TeamRules,
  players: [Player],
  parties: Parties,
  rest: Parties,
  later_teams: Headcount,
  so_far: Tally,
) {
  require is_subset(rest, all_parties(players))
  claim every rival: Rival {
    if rival.goes_through(rules, players, parties, rest, later_teams, so_far) {
      rest.count_ones() >= later_teams
        and rival.tally.covers_averages(rules, players, rest, later_teams)
    }
  } by {
    used = compromises_of(rules.roles.slots, players, members_of(players, parties), rival.roles)
    averages_are_covered(rules, players, rival, rest, later_teams, rival.spare(so_far) - used)
  }
}

// A tally that counts no more for a team than its rivals do leaves them on course, and ranks no
// worse than they do.
proof fn rivals_stay_on_course(
  rules: TeamRules,
  players: [Player],
  parties: Parties,
  rest: Parties,
  later_teams: Headcount,
  so_far: Tally,
  tally: Tally,
) {
  spec members = members_of(players, parties)

  require every rival: Rival {
    if rival.goes_through(rules, players, parties, rest, later_teams, so_far) {
      tally.is_within(rival.tally)
        and tally.role_compromises
          <= so_far.role_compromises
            + compromises_of(rules.roles.slots, players, members, rival.roles)
    }
  }

  claim every rival: Rival {
    if rival.goes_through(rules, players, parties, rest, later_teams, so_far) {
      rival.is_on_course(rules, players, rest, later_teams, tally)
        and rank_of(rules, tally) <= rank_of(rules, rival.tally)
    }
  } by {
    spare = rival.spare(so_far) - compromises_of(rules.roles.slots, players, members, rival.roles)
    spare_compromises_do_no_harm(
      rules,
      players,
      rival,
      rest,
      later_teams,
      spare,
      rival.spare(tally),
    )
    rank_never_falls(rules, tally, rival.tally)
  }
}

// The parties that are on some of the teams. `chosen` has a bit for each of those teams.
spec fn parties_on(players: [Player], teams: Teams, chosen: PlayerSet) -> Parties {
  group.set_of(
    max_players,
    at => has_party(all_parties(players), at) and chosen.has(teams[at]),
  ).bits
}

proof fn taking_a_team(players: [Player], count: TeamCount, rival: Rival, chosen: PlayerSet) {
  require group.is_split(rival.teams, count, players), chosen.bits != 0, chosen.bits < 1 << count

  spec left = parties_on(players, rival.teams, chosen)
  spec team = rival.teams[min(left.trailing_zeros(), max_players - 1)]
  spec others = PlayerSet { bits: chosen.bits & ~(1 << team) }
  claim left != 0 and chosen.has(team) and team < count
  claim members_of(players, rival.next_team(left)) == roster_of(players, rival.teams, team)
  claim left ^ rival.next_team(left) == parties_on(players, rival.teams, others)

  leaders_are_shared(players)
  some_team = chosen.bits.trailing_zeros()
  prove some_team < count and chosen.has(some_team)

  prove every at in 0..players.size {
    if rival.teams[at] == some_team { left != 0 }
  } by {
    prove has_party(left, leader_of(players, at))
  }

  prove left != 0
  parties = rival.next_team(left)

  group.same_members(members_of(players, parties), roster_of(players, rival.teams, team))

  group.same_members(
    PlayerSet { bits: left ^ parties },
    PlayerSet { bits: parties_on(players, rival.teams, others) },
  )
}

spec fn share_of(
  rules: TeamRules,
  players: [Player],
  rival: Rival,
  chosen: PlayerSet,
  team: Int,
) -> Int {
  if not (0 <= team < max_players and chosen.has(team)) { return 0 }
  compromises_of(rules.roles.slots, players, roster_of(players, rival.teams, team), rival.roles)
}

spec fn compromises_on(
  rules: TeamRules,
  players: [Player],
  rival: Rival,
  chosen: PlayerSet,
) -> Int {
  range_list(0, rules.count).sum(team => share_of(rules, players, rival, chosen, team))
}

proof fn rival_can_finish(rules: TeamRules, players: [Player], rival: Rival, chosen: PlayerSet) {
  require group.is_split(rival.teams, rules.count, players), chosen.bits < 1 << rules.count
  require every team in 0..rules.count {
    rival.tally.allows(rules, players, roster_of(players, rival.teams, team), rival.roles)
  }

  decreases chosen.bits

  spec left = parties_on(players, rival.teams, chosen)
  claim rival.can_finish(
    rules,
    players,
    left,
    chosen.size(),
    compromises_on(rules, players, rival, chosen),
  )

  if chosen.bits == 0 {
    group.same_members(PlayerSet { bits: left }, PlayerSet {})
    return
  }

  taking_a_team(players, rules.count, rival, chosen)
  team = rival.teams[min(left.trailing_zeros(), max_players - 1)]
  others = PlayerSet { bits: chosen.bits & ~(1 << team) }
  prove others.bits < chosen.bits and others.size() == chosen.size() - 1
  prove every at: Position { others.has(at) == (chosen.has(at) and at != team) }
  rival_can_finish(rules, players, rival, others)
  sum_differs_at(
    range_list(0, rules.count),
    team,
    each => share_of(rules, players, rival, chosen, each),
    each => share_of(rules, players, rival, others, each),
  )
}

proof fn rival_is_on_course(
  rules: TeamRules,
  players: [Player],
  rival: Rival,
  least_wait: Duration,
) {
  require rival.is_valid(rules, players, least_wait)
  claim rival.is_on_course(rules, players, all_parties(players), rules.count, Tally {
    wait: least_wait,
  })

  chosen = PlayerSet { bits: (1 << rules.count) - 1 }
  prove chosen.size() == rules.count
    and every team: Position { chosen.has(team) == (team < rules.count) }
  rival_can_finish(rules, players, rival, chosen)
  group.same_members(
    PlayerSet { bits: parties_on(players, rival.teams, chosen) },
    PlayerSet { bits: all_parties(players) },
  )
  prove compromises_on(rules, players, rival, chosen)
    == total_compromises(rules, players, rival.teams, rival.roles)
  spare_compromises_do_no_harm(
    rules,
    players,
    rival,
    all_parties(players),
    rules.count,
    compromises_on(rules, players, rival, chosen),
    rival.tally.role_compromises,
  )
}

proof fn rivals_are_on_course(rules: TeamRules, players: [Player], least_wait: Duration) {
  spec start = Tally { wait: least_wait }
  claim every rival: Rival {
    if rival.is_valid(rules, players, least_wait) {
      rival.is_on_course(rules, players, all_parties(players), rules.count, start)
    }
  } by {
    rival_is_on_course(rules, players, rival, least_wait)
  }
}

proof fn best_is_best(
  rules: TeamRules,
  players: [Player],
  least_wait: Duration,
  search: Search,
  best: Choice,
) {
  require players.size <= max_players, search.has_sound_best(rules, players)
  require search.best_rank is some(rank) and rank.wait == best.wait, best.wait >= least_wait
  require every rival: Rival {
    if rival.is_valid(rules, players, least_wait) { rival.is_matched(rules, search.best_rank) }
  }

  require every team in 0..rules.count {
    roster_of(players, best.teams, team) == members_of(players, search.best[team])
  }

  claim is_best_split(rules, players, least_wait, best)

  prove every tally: Tally {
    if tally.accounts_for(rules, players, search.best[..rules.count])
        and search.best_rank == rank_of(rules, tally) {
      tally.is_best(rules, players, least_wait, best.teams)
    }
  }
}
