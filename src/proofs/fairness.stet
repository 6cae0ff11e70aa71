// Shows that the search ranks splits that qualify together by how well balanced they are.

part of split

proof fn spread_is_between(values: [Int], low: Int, high: Int) {
  require values.has(low), values.has(high), every value in values { low <= value <= high }
  claim balance.spread(values) == high - low
}

proof fn rival_has_its_party_gap(
  rules: TeamRules,
  book: Rulebook,
  players: [Player],
  lineup: Lineup,
  wait: Duration,
) {
  require rules.is_compiled_from(book), is_seated(rules, players, lineup)

  spec tally = as_rival(rules, players, lineup, wait).tally
  claim balance.party_excess(book.rules, balance.party_gap(book, players, lineup))
    == party_excess_of(rules, tally.party_gap())

  lineup_is_measured(rules, players, lineup)
  parties =
    range_list(0, book.team_count).map(team => Int(judge.largest_party(players, lineup, team)))
  prove every team in 0..rules.count { parties[team] == party_in(players, lineup, team) }

  // Each end of the tally is some team's largest party.
  prove any team in 0..rules.count { parties[team] == tally.low_party }
  prove any team in 0..rules.count { parties[team] == tally.high_party }
  spread_is_between(parties, tally.low_party, tally.high_party)
}

proof fn rival_has_its_balance(
  rules: TeamRules,
  book: Rulebook,
  players: [Player],
  lineup: Lineup,
  wait: Duration,
) {
  require rules.is_compiled_from(book), is_seated(rules, players, lineup)

  spec tally = as_rival(rules, players, lineup, wait).tally
  claim balance.size_gap(book, players, lineup) == tally.largest - tally.smallest
  claim balance.compromises(book, players, lineup) == tally.role_compromises
  claim balance.skill_gap(book, players, lineup)
    == (tally.strongest - tally.weakest) * (balance.parts / mean_scale)

  lineup_is_measured(rules, players, lineup)
  sizes = range_list(0, book.team_count)
    .map(team => Int(judge.strength(rules.bonuses, players, lineup, team).size))
  means =
    range_list(0, book.team_count).map(team => balance.mean_skill(book, players, lineup, team))
  prove every team in 0..rules.count {
    sizes[team] == size_in(players, lineup, team)
      and means[team] == mean_in(rules, players, lineup, team) * (balance.parts / mean_scale)
  } by {
    team_is_measured(rules, players, lineup, team)
  }

  // Each end of the tally is some team's size or mean.
  prove any team in 0..rules.count { sizes[team] == tally.smallest }
  prove any team in 0..rules.count { sizes[team] == tally.largest }
  prove any team in 0..rules.count { mean_in(rules, players, lineup, team) == tally.weakest }
  prove any team in 0..rules.count { mean_in(rules, players, lineup, team) == tally.strongest }
  spread_is_between(sizes, tally.smallest, tally.largest)
  spread_is_between(
    means,
    tally.weakest * (balance.parts / mean_scale),
    tally.strongest * (balance.parts / mean_scale),
  )
  prove every team in 0..rules.count {
    compromises_of(rules.roles.slots, players, team_in(players, lineup, team), lineup.roles())
      == balance.team_compromises(book, players, lineup, team)
  } by {
    casting.misses_are_compromises(
      book,
      rules.roles.slots,
      players,
      lineup,
      team,
      cast_in(players, lineup, team),
    )
  }
}

// Unless the chosen lineup qualifies sooner than another, it's as well balanced.
pub proof fn chosen_is_fairest(
  rules: TeamRules,
  book: Rulebook,
  players: [Player],
  least_wait: Duration,
  chosen: Lineup,
  other: Lineup,
  wait: Duration,
) {
  require rules.is_compiled_from(book),
    rules.seeks_balance,
    is_chosen(rules, players, least_wait, chosen),
    is_seated(rules, players, other)
  require 0s <= least_wait <= wait < schedule.endless, meets_team_rules(book, players, other, wait)
  require wait == least_wait or not meets_team_rules(book, players, chosen, wait - 1us)
  claim balance.is_as_balanced(book, players, chosen, other)

  lineup_is_a_rival(rules, book, players, other, least_wait, wait)
  lineup_is_measured(rules, players, chosen)
  rival_has_its_balance(rules, book, players, chosen, wait)
  rival_has_its_balance(rules, book, players, other, wait)
  rival_has_its_party_gap(rules, book, players, chosen, wait)
  rival_has_its_party_gap(rules, book, players, other, wait)
  ours = as_rival(rules, players, chosen, wait).tally
  theirs = as_rival(rules, players, other, wait).tally
  prove every tally: Tally {
    if tally.is_best(rules, players, least_wait, chosen.teams()) {
      balance.is_as_balanced(book, players, chosen, other)
    }
  } by {
    prove tally.admits(rules, players, chosen.teams(), chosen.roles())
    if rank_of(rules, tally).wait < wait {
      tally_is_enough(rules, book, players, chosen, tally, wait - 1us)
    }

    prove rank_of(rules, tally).wait == wait

    // The chosen lineup is within the best tally on every measure of balance.
    prove tally.smallest <= ours.smallest and ours.largest <= tally.largest
    prove party_excess_of(rules, ours.party_gap()) <= party_excess_of(rules, tally.party_gap())
    prove tally.weakest <= ours.weakest and ours.strongest <= tally.strongest
    prove ours.role_compromises <= tally.role_compromises and theirs.smallest <= theirs.largest
  }
}
