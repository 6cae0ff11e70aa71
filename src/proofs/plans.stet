// Joins what's proved of the region, the search and the roles, to show that no lineup beats a plan.

part of fair_match

spec fn wait_for_region(book: Rulebook, players: [Player], at: Size) -> Duration {
  book.wait_for_bound(:ping, :at_most, region.worst_ping(players, at))
}

// The wait that every lineup in a region needs, whatever its teams.
spec fn least_wait_in(book: Rulebook, players: [Player], at: Size) -> Duration {
  require players.size >= 1

  max(
    wait_for_region(book, players, at),
    book.wait_for_bound(:skill_spread, :at_most, group.skill_spread(players)),
  )
}

proof fn group_rules_are_met(book: Rulebook, players: [Player], lineup: Lineup, wait: Duration) {
  require book.is_well_formed(),
    1 <= players.size <= max_players,
    region.is_reachable(players, lineup.region),
    0s <= wait < endless
  claim (least_wait_in(book, players, lineup.region) <= wait) == every rule in book.rules {
    if rule.measure is :ping | :skill_spread { judge.meets_rule(book, rule, players, lineup, wait) }
  }

  worst = region.worst_ping(players, lineup.region)
  prove every rule in book.rules {
    if rule.measure is :ping {
      rule.schedule.bound is :at_most
        and judge.meets_rule(book, rule, players, lineup, wait) == rule.schedule.allows(worst, wait)
    }
  }
}

// The rules are those on the whole group, and those on its teams.
proof fn rules_are_in_two_parts(book: Rulebook, players: [Player], lineup: Lineup, now: Moment) {
  require book.is_well_formed(),
    1 <= players.size <= max_players,
    region.is_reachable(players, lineup.region)

  spec wait = waited(book, players, now)
  claim judge.meets_rules(book, players, lineup, now)
    == (least_wait_in(book, players, lineup.region) <= wait
      and split.meets_team_rules(book, players, lineup, wait))

  if wait < 0s { return }
  whole_wait = now - group.waiting_since(players, book.group_wait)
  prove every rule in book.rules {
    judge.meets_rule(book, rule, players, lineup, whole_wait)
      == judge.meets_rule(book, rule, players, lineup, wait)
  }

  group_rules_are_met(book, players, lineup, wait)
}

proof fn one_step_needs_no_wait(
  book: Rulebook,
  rule: Rule,
  players: [Player],
  lineup: Lineup,
  wait: Duration,
) {
  require players.size <= max_players, rule.schedule.steps.size == 1
  require wait >= 0s, judge.meets_rule(book, rule, players, lineup, wait)
  claim judge.meets_rule(book, rule, players, lineup, 0s)
}

proof fn pings_start_within_the_limit(
  book: Rulebook,
  rule: Rule,
  players: [Player],
  lineup: Lineup,
) {
  require rule.measure is :ping, rule.schedule.bound is :at_most
  require players.size <= max_players, judge.meets_rule(book, rule, players, lineup, 0s)
  claim every player in players {
    player.ping(lineup.region) is some(ping) and ping <= rule.schedule.steps[0].limit
  }
}

proof fn playable_is_seated(rules: Rules, players: [Player], lineup: Lineup) {
  require group.is_valid(rules.book, players), is_playable(rules.book, players, lineup)
  claim split.is_seated(rules.team_rules, players, lineup)
  claim lineup.region < rules.book.regions.size and region.is_reachable(players, lineup.region)
}

proof fn qualifying_takes_time(rules: Rules, players: [Player]) {
  require group.is_valid(rules.book, players)
  claim every lineup: Lineup {
    every now: Moment {
      if qualifies(rules.book, players, lineup, now) {
        lineup.region < rules.book.regions.size
          and region.is_reachable(players, lineup.region)
          and least_wait_in(rules.book, players, lineup.region)
            <= waited(rules.book, players, judge.end_of_time)
      }
    }
  } by {
    rules_are_in_two_parts(rules.book, players, lineup, now)
  }
}

proof fn no_region_is_sooner(book: Rulebook, players: [Player], nearest: Size) {
  require region.is_nearest(players, book.regions.size, nearest)
  claim every other in 0..book.regions.size {
    if region.is_reachable(players, other) {
      wait_for_region(book, players, nearest) <= wait_for_region(book, players, other)
    }
  }
}

proof fn nothing_is_playable(rules: Rules, players: [Player], least_wait: Duration) {
  require group.is_valid(rules.book, players),
    split.has_no_rival(rules.team_rules, players, least_wait)
  claim every lineup: Lineup { not is_playable(rules.book, players, lineup) } by {
    split.no_lineup_was_missed(rules.team_rules, players, least_wait, lineup)
  }
}

// Whether a lineup is the one that `plan` makes.
spec fn is_planned(rules: Rules, players: [Player], lineup: Lineup) -> Bool {
  group.is_valid(rules.book, players)
    and region.is_nearest(players, rules.book.regions.size, lineup.region)
    and split.is_chosen(
      rules.team_rules,
      players,
      least_wait_in(rules.book, players, lineup.region),
      lineup,
    )
}

proof fn no_lineup_is_sooner(
  rules: Rules,
  players: [Player],
  planned: Lineup,
  other: Lineup,
  now: Moment,
) {
  require is_planned(rules, players, planned), qualifies(rules.book, players, other, now)
  claim judge.meets_rules(rules.book, players, planned, now)

  playable_is_seated(rules, players, other)
  no_region_is_sooner(rules.book, players, planned.region)
  rules_are_in_two_parts(rules.book, players, other, now)
  least_wait = least_wait_in(rules.book, players, planned.region)
  split.chosen_is_soonest(
    rules.team_rules,
    rules.book,
    players,
    least_wait,
    planned,
    other,
    waited(rules.book, players, now),
  )
}

proof fn no_lineup_is_fairer(
  rules: Rules,
  players: [Player],
  planned: Lineup,
  other: Lineup,
  start: Moment,
) {
  require is_planned(rules, players, planned), qualifies(rules.book, players, other, start)
  require every now: Moment {
    judge.meets_rules(rules.book, players, planned, now) == (now >= start)
  }

  claim balance.is_as_balanced(rules.book, players, planned, other)

  playable_is_seated(rules, players, other)
  rules_are_in_two_parts(rules.book, players, planned, start - 1us)
  least_wait = least_wait_in(rules.book, players, planned.region)
  wait = waited(rules.book, players, start)
  split.chosen_is_fairest(rules.team_rules, rules.book, players, least_wait, planned, other, wait)
}

proof fn planned_is_fairest(rules: Rules, players: [Player], planned: Lineup, start: Moment) {
  require is_planned(rules, players, planned), is_playable(rules.book, players, planned)
  require every now: Moment {
    judge.meets_rules(rules.book, players, planned, now) == (now >= start)
  }

  claim is_fairest(rules.book, players, planned)

  prove every other: Lineup {
    if qualifies(rules.book, players, other, start) {
      balance.is_as_balanced(rules.book, players, planned, other)
    }
  } by {
    no_lineup_is_fairer(rules, players, planned, other, start)
  }
}

proof fn planned_has_best_roles(rules: Rules, players: [Player], planned: Lineup, start: Moment) {
  require is_planned(rules, players, planned), qualifies(rules.book, players, planned, start)
  require split.is_best_cast(rules.team_rules, rules.book, players, planned)
  claim has_best_roles(rules.book, players, planned)

  rules_are_in_two_parts(rules.book, players, planned, start)
  prove every other: Lineup {
    every team in 0..rules.book.team_count {
      if is_playable(rules.book, players, other) and other.teams() == planned.teams() {
        balance.is_as_well_cast(rules.book, players, planned, other, team)
      }
    }
  } by {
    split.roles_are_allowed(
      rules.team_rules,
      rules.book,
      players,
      planned,
      waited(rules.book, players, start),
      team,
    )
    casting.evenest_are_well_cast(
      rules.book, rules.team_rules.roles.slots, players, planned, other, team,
    )
  }
}
