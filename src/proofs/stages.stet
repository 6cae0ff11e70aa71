// Shows that the first stage with no lineup is the first measure at which none is left.

part of fair_match

// Whether these are the stages, in order, for the team rules on the measures before `end`.
spec fn are_stages_before(book: Rulebook, stages: [Stage], end: Int) -> Bool {
  first = Measure.team_size.place()
  (every at, stage in stages {
    first <= stage.measure.place() < end
      and stage.rules.is_compiled_from(book.up_to(stage.measure))
      and every earlier in 0..at { stages[earlier].measure.place() < stage.measure.place() }
  })
    and every rule in book.rules {
      if first <= rule.measure.place() < end {
        any stage in stages { stage.measure == rule.measure }
      }
    }
}

spec fn are_stages_of(book: Rulebook, stages: [Stage]) -> Bool {
  opaque
  are_stages_before(book, stages, Measure.team_skill_gap.place())
}

spec fn gets_past(book: Rulebook, players: [Player], measure: Measure) -> Bool {
  opaque

  require 1 <= players.size <= max_players

  any lineup: Lineup { is_left(book, players, lineup, measure.place() + 1) }
}

// The rules up to a measure are those on the whole group, and some of those on its teams.
proof fn left_in_two_parts(book: Rulebook, players: [Player], lineup: Lineup, last: Measure) {
  require book.is_well_formed(), players.size >= 1, is_playable(book, players, lineup)
  require last.place() >= Measure.team_size.place()

  spec wait = waited(book, players, judge.end_of_time)
  claim is_left(book, players, lineup, last.place() + 1)
    == (least_wait_in(book, players, lineup.region) <= wait
      and split.meets_team_rules(book.up_to(last), players, lineup, wait))

  the_longest_wait_is_enough(book, players, lineup)
  group_rules_are_met(book, players, lineup, wait)
}

proof fn the_longest_wait_is_enough(book: Rulebook, players: [Player], lineup: Lineup) {
  require 1 <= players.size <= max_players

  spec wait = waited(book, players, judge.end_of_time)
  claim every rule in book.rules {
    judge.ever_meets(book, rule, players, lineup)
      == judge.meets_rule(book, rule, players, lineup, wait)
  }
}

// A region in which the rules on the whole group are met in time.
spec fn good_region(book: Rulebook, players: [Player]) -> Size {
  opaque

  require 1 <= players.size <= max_players, group_obstacle(book, players) is none
  claim region.is_reachable(players, result)
  claim least_wait_in(book, players, result) <= waited(book, players, judge.end_of_time)

  nearest = region.nearest_region(players, book.regions.size) else return 0
  no_region_is_sooner(book, players, nearest.region)
  nearest.region
}

proof fn teams_can_move(
  book: Rulebook,
  players: [Player],
  lineup: Lineup,
  to: Size,
  wait: Duration,
) {
  require split.meets_team_rules(book, players, lineup, wait)

  spec moved = Lineup { ..lineup, region: to }
  claim split.meets_team_rules(book, players, moved, wait)
}

proof fn stage_is_decisive(rules: Rules, players: [Player], at: Size) {
  require at < rules.stages.size, group.is_valid(rules.book, players)
  require group_obstacle(rules.book, players) is none

  spec stage = rules.stages[at]
  spec book = rules.book.up_to(stage.measure)
  spec wait = waited(rules.book, players, judge.end_of_time)
  claim stage.rules.is_compiled_from(book) and casting.can_seat(stage.rules.roles.slots, players)
  claim split.allows_a_lineup(stage.rules, book, players, wait)
    == gets_past(rules.book, players, stage.measure)

  prove stage.rules.is_compiled_from(book) and stage.measure.place() >= Measure.team_size.place()
  prove stage.rules.count == rules.book.team_count
  casting.slots_seat_any_group(book, stage.rules.roles.slots, players)
  prove every lineup: Lineup {
    if is_left(rules.book, players, lineup, stage.measure.place() + 1) {
      split.allows_a_lineup(stage.rules, book, players, wait)
    }
  } by {
    playable_is_seated(rules, players, lineup)
    left_in_two_parts(rules.book, players, lineup, stage.measure)
  }

  prove every lineup: Lineup {
    if split.is_seated(stage.rules, players, lineup)
        and split.meets_team_rules(book, players, lineup, wait) {
      gets_past(rules.book, players, stage.measure)
    }
  } by {
    // The search knows nothing of regions, so its lineup has to be moved to a good one.
    moved = Lineup { ..lineup, region: good_region(rules.book, players) }
    teams_can_move(book, players, lineup, moved.region, wait)
    left_in_two_parts(rules.book, players, moved, stage.measure)
  }
}

proof fn first_failure_is_the_reason(rules: Rules, players: [Player], at: Size) {
  spec book = rules.book
  spec stages = rules.stages

  require at <= stages.size, group.is_valid(book, players), group_obstacle(book, players) is none
  require any lineup: Lineup { is_playable(book, players, lineup) }
  require every lineup: Lineup { not qualifies(book, players, lineup, judge.end_of_time) }
  require at == 0 or gets_past(book, players, stages[at - 1].measure)
  require at == stages.size or not gets_past(book, players, stages[at].measure)

  spec reason = if at < stages.size { stages[at].measure } else { Measure.team_skill_gap }
  claim is_reason(book, players, reason)

  // There's no rule between the last stage that has a lineup and the reason.
  passed = if at == 0 { Measure.skill_spread } else { stages[at - 1].measure }
  prove every rule in book.rules {
    if rule.measure.place() < reason.place() { rule.measure.place() <= passed.place() }
  }

  prove every lineup: Lineup {
    if is_playable(book, players, lineup) { gets_past(book, players, :skill_spread) }
  } by {
    moved = Lineup { ..lineup, region: good_region(book, players) }
    the_longest_wait_is_enough(book, players, moved)
    group_rules_are_met(book, players, moved, waited(book, players, judge.end_of_time))
    prove is_left(book, players, moved, Measure.skill_spread.place() + 1)
  }

  prove gets_past(book, players, passed)
}

proof fn nothing_is_left(book: Rulebook, players: [Player], lineup: Lineup, reason: Measure) {
  require book.is_well_formed(), group.is_valid(book, players), is_reason(book, players, reason)
  claim not is_left(book, players, lineup, reason.place() + 1)

  the_longest_wait_is_enough(book, players, lineup)
  if is_left(book, players, lineup, reason.place() + 1) {
    wait = waited(book, players, judge.end_of_time)
    prove book.allows(:ping, :at_most, region.worst_ping(players, lineup.region), wait)
  }
}

proof fn reasons_ignore_order(book: Rulebook, other: Rulebook, players: [Player], reason: Measure) {
  require group.is_valid(book, players), is_reason(book, players, reason)
  require is_permutation(other.rules, book.rules), other == Rulebook { ..book, rules: other.rules }
  claim group.is_valid(other, players) and is_reason(other, players, reason)

  // A reason depends only on which rules there are.
  prove every rule in book.rules { other.rules.has(rule) }
  prove every rule in other.rules { book.rules.has(rule) }
  prove group_obstacle(other, players) == group_obstacle(book, players)
  prove every lineup: Lineup {
    every end: Int {
      is_left(other, players, lineup, end) == is_left(book, players, lineup, end)
    }
  }
}

// A group has at most one reason, and is impossible if it has one.
proof fn a_reason_is_always_given(rules: Rules, players: [Player], now: Moment, reason: Measure) {
  require group.is_valid(rules.book, players), is_reason(rules.book, players, reason)
  claim rules.evaluate(players, now) == :impossible(reason)

  if rules.plan(players) is :from(_, lineup) {
    // This can't happen, since that lineup would be left at every measure.
    prove judge.meets_rules(rules.book, players, lineup, judge.end_of_time)

    // But the reason says that none is.
    nothing_is_left(rules.book, players, lineup, reason)
  }
}
