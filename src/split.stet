// Finds the best way to split a group into teams. It forms one team at a time from whole parties,
// and abandons a partial split as soon as that can't beat the best one so far.

part proofs/fairness, proofs/lineups, proofs/rivals, proofs/squads, proofs/tallies

import ./balance
import ./bonus { Bonuses }
import ./casting { Fit, RoleWaits, Roles, Slot }
import ./group { Lineup, Player, PlayerSet, Position, SetBits, Team, Teams, are_friends, set_count }
import ./judge
import ./rulebook { Headcount, Role, Rulebook, TeamCount, max_players }
import ./schedule { Schedule }
import ./team_rules { TeamRules }

// Returns the best split with each team's best roles, or none if there's no split.
pub fn best_lineup(
  rules: TeamRules,
  players: [Player],
  least_wait: Duration,
  region: Size,
) -> Lineup? {
  require 1 <= players.size <= max_players, players.all(player => player.roles != 0)
  proved require rules.seeks_balance, casting.can_seat(rules.roles.slots, players)
  claim if result is some(lineup) {
    lineup.region == region
  } else {
    has_no_rival(rules, players, least_wait)
  }

  claim every book: Rulebook {
    if rules.is_compiled_from(book) and result is some(lineup) {
      is_chosen(rules, players, least_wait, lineup) and is_best_cast(rules, book, players, lineup)
    }
  }

  best = try best_split(rules, players, least_wait)
  roles = rules.roles.cast_teams(players, best.teams, rules.count, best.role_waits)
  Lineup(best.teams, roles, region)
}

type Choice {
  teams: Teams,
  // The wait that the teams need with their fittest roles.
  wait: Duration,
  // The search has worked these out, which saves `cast_teams` a pass over the slots for each team.
  role_waits: RoleWaits,
}

// Returns the split with the lowest Rank, or none if there are fewer parties than teams. The group
// has to wait for `least_wait` anyway, so a split gains nothing by qualifying sooner than that.
fn best_split(rules: TeamRules, players: [Player], least_wait: Duration) -> Choice? {
  require 1 <= players.size <= max_players, players.all(player => player.roles != 0)
  proved require casting.can_seat(rules.roles.slots, players)
  claim if result is some(best) { group.is_split(best.teams, rules.count, players) }
  claim if result is some(best) {
    is_best_split(rules, players, least_wait, best)
  } else {
    has_no_rival(rules, players, least_wait)
  }

  claim if result is some(best) {
    casting.are_role_waits(best.role_waits, rules.roles.slots, players, best.teams, rules.count)
  }

  var search = Search { scratch_roles: casting.first_accepted(players) }
  parties = search.list_squads(rules.bonuses, players)
  if rules.party_gap is not none { search.party_sizes = party_sizes(players) }
  search.form_teams(rules, players, 0, parties, Tally { wait: least_wait })
  proof rivals_are_on_course(rules, players, least_wait)
  rank = try search.best_rank

  var teams: Teams = [0; max_players]
  for at in 0..players.size {
    teams[at] = team_of(leader(players, at), search.best, rules.count)
  }

  proof rosters_are_members(players, search.best, rules.count, teams)
  var role_waits: RoleWaits = [0s; max_players]
  for team in 0..rules.count {
    invariant every done in 0..team {
      casting.is_shortest_wait(
        role_waits[done],
        rules.roles.slots,
        players,
        members_of(players, search.best[done]),
      )
    }

    proof team_is_a_squad(search.best[..rules.count], all_parties(players), team)
    role_waits[team] = search.fit_of(rules, players, search.best[team]).wait
  }

  best = Choice { teams, wait: rank.wait, role_waits }
  proof best_is_best(rules, players, least_wait, search, best)
  best
}

// Whether the rules allow any lineup after this wait.
pub fn has_lineup(rules: TeamRules, players: [Player], wait: Duration) -> Bool {
  require 1 <= players.size <= max_players, players.all(player => player.roles != 0)
  proved require casting.can_seat(rules.roles.slots, players)
  proved require 0s <= wait < schedule.endless
  claim every book: Rulebook {
    if rules.is_compiled_from(book) { result == allows_a_lineup(rules, book, players, wait) }
  }

  best = best_split(rules, players, wait) else {
    prove every lineup: Lineup { not is_seated(rules, players, lineup) } by {
      no_lineup_was_missed(rules, players, wait, lineup)
    }

    return false
  }

  prove every book: Rulebook {
    if rules.is_compiled_from(book) {
      (best.wait <= wait) == allows_a_lineup(rules, book, players, wait)
    }
  } by {
    best_wait_is_exact(rules, book, players, best, wait)
  }

  best.wait <= wait
}

// A party's leader is its first player.
fn leader(players: [Player], at: Position) -> Position {
  require at < players.size
  claim result <= at and (result == at or are_friends(players[result], players[at]))
  claim every earlier in 0..result { not are_friends(players[earlier], players[at]) }

  party = players[at].party else return at
  players[..at].find_where(player => player.party == party) else at
}

// A set of parties has the bit of each one's leader.
type Parties = SetBits

// The parties on each team.
type Split = [Parties; max_players]

fn team_of(party: Position, split: Split, count: TeamCount) -> Team {
  last = count - 1
  split[..last].find_where(parties => parties & (1 << party) != 0) else last
}

// Every team size divides this, so a mean skill that's multiplied by it is a whole number.
const mean_scale = 2520

const max_scaled_mean = mean_scale * group.max_skill
type ScaledMean = Int where -max_scaled_mean <= it <= max_scaled_mean

// The players of some parties, who might form a team. Its skills include their bonuses.
type Squad { members: PlayerSet = PlayerSet {}, total_skill: Int = 0, scaled_mean: ScaledMean = 0 }

// How good a split is. Lower is better, and earlier fields matter more.
type Rank {
  wait: Duration,
  size_gap: Int = 0,
  role_compromises: Int = 0,
  // The amount by which the party gap is over the starting limit.
  party_excess: Int = 0,
  scaled_skill_gap: Int = 0,
}

Rank is Ordered

// What's known of every way to finish a partial split. Adding a team never lowers its Rank.
type Tally {
  wait: Duration,
  smallest: Headcount = max_players,
  largest: Headcount = 0,
  // The lowest and the highest of the sizes of each team's largest party.
  low_party: Headcount = max_players,
  high_party: Headcount = 0,
  weakest: ScaledMean = max_scaled_mean,
  strongest: ScaledMean = -max_scaled_mean,
  role_compromises: Int = 0,
}

// Counts a squad that will be split into this many teams. However that's done, some team is at
// least as large as their average and some team at least as small, and the same goes for skill.
fn Tally.add(edit self, squad: Squad, teams: TeamCount) {
  size = squad.members.size()
  @smallest = min(@smallest, size / teams)
  @largest = max(@largest, size.ceil_div(teams))
  @weakest = min(@weakest, squad.scaled_mean)
  @strongest = max(@strongest, squad.scaled_mean)
}

// Counts the largest party of a squad. However the squad is split, one team gets that party.
fn Tally.add_party(edit self, size: Headcount) {
  @low_party = min(@low_party, size)
  @high_party = max(@high_party, size)
}

// This runs for every team that the search tries, and a call would add up to 20% to its time.
inline fn Tally.rank(self, rules: TeamRules) -> Rank {
  require @smallest <= @largest, rules.party_gap is none or @low_party <= @high_party
  claim result == rank_of(rules, self)

  size_gap = @largest - @smallest
  scaled_skill_gap = @strongest - @weakest

  var wait = max(@wait, rules.size_gap[size_gap])
  wait = max(wait, max(rules.smallest_team[@smallest], rules.largest_team[@largest]))
  for limit in rules.skill_gap {
    wait = max(wait, limit.wait_for(scaled_skill_gap.ceil_div(mean_scale)))
  }

  var party_excess = 0
  if rules.party_gap is some(limits) {
    party_gap = @high_party - @low_party
    wait = max(wait, limits.waits[party_gap])
    party_excess = max(0, party_gap - limits.starting_gap)
  }

  if not rules.seeks_balance { return Rank { wait } }
  Rank { wait, size_gap, role_compromises: @role_compromises, party_excess, scaled_skill_gap }
}

// The size of each player's party.
type PartySizes = [Headcount; max_players]

fn party_sizes(players: [Player]) -> PartySizes {
  require players.size <= max_players
  claim are_party_sizes(result, players)

  var sizes: PartySizes = [0; max_players]
  for at in 0..players.size { sizes[at] = group.party_size(players, at) }
  sizes
}

fn largest_party(sizes: PartySizes, members: PlayerSet) -> Headcount {
  claim every at: Position {
    if members.has(at) { sizes[at] <= result }
  }

  claim result == 0 or any at: Position { members.has(at) and sizes[at] == result }

  var largest: Headcount = 0
  for at, size in sizes {
    largest = max(largest, if members.has(at) { size } else { 0 })
  }

  largest
}

type Search {
  // These two are indexed by a set of parties. A fit is only worked out when it's needed.
  squads: [Squad; set_count] = [Squad {}; set_count],
  fits: [Fit?; set_count] = [none; set_count],
  // This is only filled in if the party gap is limited.
  party_sizes: PartySizes = [0; max_players],
  scratch_roles: Roles,
  current: Split = [0; max_players],
  best: Split = [0; max_players],
  best_rank: Rank? = none,
}

// Fills in the squad for each set of the group's parties, and returns the set of them all.
fn Search.list_squads(edit self, bonuses: Bonuses, players: [Player]) -> Parties {
  require players.size <= max_players
  proved require every squad in @squads { squad == Squad {} }
  claim result == all_parties(players) and are_squads(bonuses, @squads, players)
  claim never panics

  var all: Parties = 0
  for at in 0..players.size {
    invariant every other: Position {
      has_party(all, other) == (other < at and leader_of(players, other) == other)
    }

    invariant @squads[0] == Squad {}
    invariant every first: Position {
      is_party_so_far(bonuses, @squads[1 << first], players, first, at)
    }

    proof leaders_are_shared(players)
    proof skills_are_bounded(bonuses, players, members_of(players, 1 << leader(players, at)), at)
    party = 1 << leader(players, at)
    all |= party
    @squads[party].members.add(at)
    @squads[party].total_skill += group.counted_skill(bonuses, players, at)
  }

  proof group.same_members(PlayerSet { bits: all }, PlayerSet { bits: all_parties(players) })
  prove every first: Position {
    has_members(bonuses, @squads[1 << first], players, 1 << first)
  } by {
    party_is_listed(bonuses, @squads[1 << first], players, first)
  }

  proof nobody_is_listed(bonuses, players)

  // This visits the subsets in rising order, so each comes after its parts.
  var parties: Parties = 0
  while parties != all {
    decreases all - parties
    invariant is_subset(parties, all) and has_members(bonuses, @squads[0], players, 0)
    invariant every first: Position {
      has_members(bonuses, @squads[1 << first], players, 1 << first)
    }

    invariant every done: Parties {
      if is_subset(done, all) and 0 < done <= parties {
        is_squad(bonuses, @squads[done], players, done)
      }
    }

    proof next_subset(parties, all)
    parties = (parties - all) & all
    proof first_and_others(parties, all)
    first = @squads[parties & -parties]
    others = @squads[parties & (parties - 1)]
    prove has_members(bonuses, first, players, parties & -parties)
    prove has_members(bonuses, others, players, parties & (parties - 1))
    proof joining_squads(bonuses, players, parties & -parties, parties & (parties - 1))
    proof mean_is_exact(bonuses, players, parties)
    members = PlayerSet { bits: first.members.bits | others.members.bits }
    total_skill = first.total_skill + others.total_skill
    prove members == members_of(players, parties)
      and total_skill == total_skill_of(bonuses, players, members)
    prove total_skill * (mean_scale / members.size()) == scaled_mean_of(bonuses, players, members)
    scaled_mean = total_skill * (mean_scale / members.size())
    @squads[parties] = Squad { members, total_skill, scaled_mean }
  }

  all
}

// Tries each way to form this team and the later ones from the parties that are left.
fn Search.form_teams(
  edit self,
  rules: TeamRules,
  players: [Player],
  team: Team,
  left: Parties,
  so_far: Tally,
) {
  require players.size <= max_players, team < rules.count
  proved require @has_right_tables(rules, players) and @has_sound_best(rules, players)
  proved require left != 0 and is_partial_split(rules, players, @current[..team], left, so_far)
  claim @has_right_tables(rules, players) and @has_sound_best(rules, players)
  claim @current[..team] == (old @current)[..team]
  claim is_no_worse(@best_rank, old @best_rank, so_far.wait)

  // It misses nothing: it ends with a split that's as good as any way to finish this one.
  claim every rival: Rival {
    if rival.is_on_course(rules, players, left, rules.count - team, so_far) {
      rival.is_matched(rules, @best_rank)
    }
  }

  claim never panics except ["deep recursion"]
  decreases rules.count - team

  // Teams are interchangeable, so the first party that's left can go on this one. The last team
  // has to take them all.
  later_teams = rules.count - team - 1
  certain = if later_teams == 0 { left } else { left & -left }
  optional = left ^ certain

  var joining = optional
  proof next_team_is_a_candidate(rules, players, left, later_teams, so_far)
  loop {
    invariant is_subset(joining, optional) and @current[..team] == (old @current)[..team]
    invariant @has_right_tables(rules, players) and @has_sound_best(rules, players)
    invariant is_no_worse(@best_rank, old @best_rank, so_far.wait)
    invariant every rival: Rival {
      if rival.is_on_course(rules, players, left, rules.count - team, so_far) {
        rival.is_matched(rules, @best_rank)
          or is_still_to_try(rival.next_team(left), certain, optional, joining)
      }
    }

    spec best_before = @best_rank
    parties = certain | joining
    rest = left ^ parties
    proof candidate_is_valid(left, certain, joining, all_parties(players))
    if @try_team(rules, players, parties, rest, later_teams, so_far) is some(tally) {
      @current[team] = parties
      proof one_more_team(
        rules,
        players,
        @current[..team],
        left,
        so_far,
        parties,
        @fits[parties] else Fit {},
        tally,
      )
      prove @current[..team + 1] == @current[..team] + [parties]
      if later_teams == 0 {
        proof rivals_are_no_better(rules, players, rest, later_teams, tally)
        @best = @current
        @best_rank = tally.rank(rules)
      } else {
        @form_teams(rules, players, team + 1, rest, tally)
      }
    }

    prove is_no_worse(@best_rank, best_before, so_far.wait)
    prove every rival: Rival {
      if rival.is_on_course(rules, players, left, rules.count - team, so_far)
          and rival.next_team(left) == parties {
        rival.is_matched(rules, @best_rank)
      }
    } by {
      prove rival.goes_through(rules, players, parties, rest, later_teams, so_far)
    }

    proof no_candidate_is_skipped(certain, optional, joining)
    if joining == 0 { return }
    joining = (joining - 1) & optional
  }
}

// Returns the tally with one more team, or none if that team can't lead to a better split.
fn Search.try_team(
  edit self,
  rules: TeamRules,
  players: [Player],
  parties: Parties,
  rest: Parties,
  later_teams: Headcount,
  so_far: Tally,
) -> Tally? {
  require players.size <= max_players
  proved require @has_right_tables(rules, players)
    and 0 <= so_far.role_compromises <= max_players << 56
  proved require parties != 0
    and is_subset(parties, all_parties(players))
    and is_subset(rest, all_parties(players))
  claim @has_right_tables(rules, players)
  claim if result is some(tally) {
    rest.count_ones() >= later_teams
      and @fits[parties] is some(fit)
      and takes_in(so_far, tally, rules, players, parties, fit)
  }

  claim if result is some(tally) { @is_promising(rank_of(rules, tally)) }

  // It only gives up on a rival that's no better than the best split so far.
  claim every rival: Rival {
    if rival.goes_through(rules, players, parties, rest, later_teams, so_far) {
      if result is some(tally) {
        rival.is_on_course(rules, players, rest, later_teams, tally)
      } else {
        rival.is_matched(rules, @best_rank)
      }
    }
  }

  claim never panics except ["deep recursion"]

  proof rest_is_covered(rules, players, parties, rest, later_teams, so_far)
  if rest.count_ones() < later_teams { return none }

  proof mean_is_exact(rules.bonuses, players, parties)
  prove is_squad(rules.bonuses, @squads[parties], players, parties)
  var tally = so_far
  tally.add(@squads[parties], 1)
  if later_teams > 0 { tally.add(@squads[rest], later_teams) }
  if rules.party_gap is not none {
    proof largest_party_is_found(@party_sizes, players, @squads[parties].members)
    proof largest_party_is_found(@party_sizes, players, @squads[rest].members)
    tally.add_party(largest_party(@party_sizes, @squads[parties].members))
    if later_teams > 0 {
      tally.add_party(largest_party(@party_sizes, @squads[rest].members))
    }
  }

  prove later_teams == 0 or is_squad(rules.bonuses, @squads[rest], players, rest)
  proof rivals_stay_on_course(rules, players, parties, rest, later_teams, so_far, tally)
  if not @is_promising(tally.rank(rules)) { return none }

  // Roles come last, since they cost the most to work out.
  fit = @fit_of(rules, players, parties)
  tally.wait = max(tally.wait, fit.wait)
  tally.role_compromises += fit.compromises

  // No rival has better roles for this team.
  prove casting.is_unbeaten(fit, rules.roles.slots, players, @squads[parties].members)
  proof rivals_stay_on_course(rules, players, parties, rest, later_teams, so_far, tally)
  if @is_promising(tally.rank(rules)) { tally } else { none }
}

inline fn Search.fit_of(edit self, rules: TeamRules, players: [Player], parties: Parties) -> Fit {
  require players.size <= max_players
  proved require @has_right_tables(rules, players)
  proved require parties != 0 and is_subset(parties, all_parties(players))
  claim @has_right_tables(rules, players) and @fits[parties] == result
  claim is_best_fit(result, rules.roles.slots, players, members_of(players, parties))

  members = @squads[parties].members
  fit = @fits[parties]
    else casting.cast_team(rules.roles.slots, players, members, edit @scratch_roles)

  // The fit can be kept, since it doesn't depend on which of the fittest roles were found.
  proof if @fits[parties] is none {
    best_fit_is_unique(fit, rules.roles.slots, players, members, @scratch_roles)
  }

  @fits[parties] = fit
  fit
}

fn Search.is_promising(self, rank: Rank) -> Bool {
  best = @best_rank else return true
  rank < best
}
