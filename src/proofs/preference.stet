// Steps toward the claims and the laws on the preferred region.

part of fair_match

// A lineup that's moved to the preferred region starts at the same time.
proof fn moving_keeps_the_start(
  book: Rulebook,
  players: [Player],
  planned: Lineup,
  start: Moment,
  moved: Lineup,
) {
  require book.is_well_formed(), players.size >= 1, is_playable(book, players, planned)
  require every now: Moment {
    judge.meets_rules(book, players, planned, now) == (now >= start)
  }

  require moved.seats == planned.seats,
    region.is_nearest(players, book.regions.size, planned.region)
  require group.is_valid(book, players),
    region.is_chosen(book, players, planned.region, start, moved.region)
  claim is_playable(book, players, moved)
  claim every now: Moment {
    judge.meets_rules(book, players, moved, now) == (now >= start)
  } by {
    rules_are_in_two_parts(book, players, planned, now)
    rules_are_in_two_parts(book, players, moved, now)
    wait = waited(book, players, now)
    prove split.meets_team_rules(book, players, moved, wait)
      == split.meets_team_rules(book, players, planned, wait)
    prove if now >= start { wait >= waited(book, players, start) }
  }

  // The new region is allowed no sooner than the nearest one, and no later than the start.
  rules_are_in_two_parts(book, players, planned, start)
  no_region_is_sooner(book, players, planned.region)
  prove wait_for_region(book, players, planned.region)
    <= wait_for_region(book, players, moved.region)
  prove book.allows(
    :ping,
    :at_most,
    region.worst_ping(players, moved.region),
    waited(book, players, start),
  )
  prove wait_for_region(book, players, moved.region) <= waited(book, players, start)
}

proof fn balance_ignores_the_region(
  book: Rulebook,
  players: [Player],
  lineup: Lineup,
  moved: Lineup,
  other: Lineup,
) {
  require moved.seats == lineup.seats, balance.is_as_balanced(book, players, lineup, other)
  claim balance.is_as_balanced(book, players, moved, other)

  prove balance.size_gap(book, players, moved) == balance.size_gap(book, players, lineup)
  prove balance.party_gap(book, players, moved) == balance.party_gap(book, players, lineup)
  prove balance.skill_gap(book, players, moved) == balance.skill_gap(book, players, lineup)
}

proof fn moving_keeps_the_balance(
  book: Rulebook,
  players: [Player],
  planned: Lineup,
  moved: Lineup,
) {
  require moved.seats == planned.seats, is_fairest(book, players, planned)
  require every now: Moment {
    qualifies(book, players, moved, now) == qualifies(book, players, planned, now)
  }

  claim is_fairest(book, players, moved)

  prove every other: Lineup {
    if balance.is_as_balanced(book, players, planned, other) {
      balance.is_as_balanced(book, players, moved, other)
    }
  } by {
    balance_ignores_the_region(book, players, planned, moved, other)
  }
}

proof fn moving_keeps_the_roles(book: Rulebook, players: [Player], planned: Lineup, moved: Lineup) {
  require moved.seats == planned.seats, has_best_roles(book, players, planned)
  claim has_best_roles(book, players, moved)

  prove every other: Lineup {
    every team in 0..book.team_count {
      if balance.is_as_well_cast(book, players, planned, other, team) {
        balance.is_as_well_cast(book, players, moved, other, team)
      }
    }
  }
}

proof fn plans_ignore_the_preference(rules: Rules, other: Rules, players: [Player]) {
  require other.book == Rulebook { ..rules.book, preference: none }
  require identical(other.team_rules, rules.team_rules), group.is_valid(rules.book, players)
  claim other.plan(players) == rules.plan(players)
}

proof fn reasons_ignore_the_preference(
  book: Rulebook,
  other: Rulebook,
  players: [Player],
  reason: Measure,
) {
  require group.is_valid(book, players), is_reason(book, players, reason)
  require other == Rulebook { ..book, preference: other.preference }
  claim group.is_valid(other, players) and is_reason(other, players, reason)

  prove every lineup: Lineup {
    every end: Int {
      is_left(other, players, lineup, end) == is_left(book, players, lineup, end)
    }
  }
}
