// What holds of a group's verdicts. The laws on waiting come first, and then those on limits,
// reasons, bonuses and the preferred region.

part of fair_match

// A group that's ready stays ready, with the same lineup.
pub proof fn waiting_keeps_a_match(rules: Rules, players: [Player], now: Moment, later: Moment) {
  require later >= now
  claim if rules.evaluate(players, now) returns :ready(lineup) {
    rules.evaluate(players, later) == :ready(lineup)
  }
}

// A group that's told to wait is ready from that time on, and never before it.
pub proof fn the_promised_time_is_kept(
  rules: Rules,
  players: [Player],
  now: Moment,
  other: Moment,
) {
  claim if rules.evaluate(players, now) returns :wait_until(start) {
    start > now and (rules.evaluate(players, other) is :ready(_)) == (other >= start)
  }
}

pub proof fn impossible_is_final(rules: Rules, players: [Player], now: Moment, other: Moment) {
  claim if rules.evaluate(players, now) returns :impossible(measure) {
    rules.evaluate(players, other) == :impossible(measure)
  }
}

// No lineup at all could have played before the time that a group is told.
pub proof fn no_group_waits_too_long(
  rules: Rules,
  players: [Player],
  now: Moment,
  lineup: Lineup,
  earlier: Moment,
) {
  claim if rules.evaluate(players, now) returns :wait_until(start) and earlier < start {
    not qualifies(rules.book, players, lineup, earlier)
  }
}

// A group is only called impossible if no lineup would do, after any wait.
pub proof fn no_good_group_is_turned_away(
  rules: Rules,
  players: [Player],
  now: Moment,
  lineup: Lineup,
  other: Moment,
) {
  claim if rules.evaluate(players, now) returns :impossible(_) {
    not qualifies(rules.book, players, lineup, other)
  }
}

// However late a match is made, it meets each hard limit just as it would have had to with no wait.
pub proof fn hard_limits_never_loosen(rules: Rules, players: [Player], now: Moment) {
  claim if rules.evaluate(players, now) returns :ready(lineup) {
    every rule in rules.book.rules {
      if rule.schedule.steps.size == 1 { judge.meets_rule(rules.book, rule, players, lineup, 0s) }
    }
  }

  if rules.evaluate(players, now) returns :ready(lineup) {
    wait = now - group.waiting_since(players, rules.book.group_wait)
    prove every rule in rules.book.rules {
      if rule.schedule.steps.size == 1 { judge.meets_rule(rules.book, rule, players, lineup, 0s) }
    } by {
      one_step_needs_no_wait(rules.book, rule, players, lineup, wait)
    }
  }
}

// The same from a player's side: if the rules' text says `hard ping <= 150`, then nobody plays with
// a ping of 151.
pub proof fn a_hard_ping_is_never_exceeded(
  text: Str,
  line: Str,
  limit: Int,
  players: [Player],
  now: Moment,
) {
  spec words = written.words_of(line)

  require written.lines_of(text).has(line)
  require words.size == 4 and words[0] == "hard" and words[1] == "ping" and words[2] == "<="
  require parsed_int(words[3]) == limit

  claim if compile(text) returns rules and rules.evaluate(players, now) returns :ready(lineup) {
    every player in players { player.ping(lineup.region) is some(ping) and ping <= limit }
  }

  if compile(text) returns rules {
    prove written.keeps_line(rules.book, line)

    if rules.book.rules.first_where(
      rule => written.is_fixed_limit(rule, :at_most, words[1..], rules.book.roles)
    ) is some(rule) {
      prove rule.measure is :ping and rule.schedule.steps[0].limit == limit

      // The line's rule has only one step, so a match meets it after any wait.
      hard_limits_never_loosen(rules, players, now)
      if rules.evaluate(players, now) returns :ready(lineup) {
        prove judge.meets_rule(rules.book, rule, players, lineup, 0s)
        pings_start_within_the_limit(rules.book, rule, players, lineup)
      }
    }
  }
}

// Whatever the size of my party, every team has one that's as close to it as the rules now demand.
pub proof fn no_team_faces_too_large_a_party(
  rules: Rules,
  players: [Player],
  now: Moment,
  at: Size,
) {
  require at < rules.book.rules.size

  spec rule = rules.book.rules[at]

  require rule.measure is :party_gap

  claim if rules.evaluate(players, now) returns :ready(lineup) {
    wait = now - group.waiting_since(players, rules.book.group_wait)
    faces_close_parties(rules.book, players, lineup, gap => rule.schedule.allows(gap, wait))
  } by {
    if rules.evaluate(players, now) returns :ready(lineup) {
      parties_are_close(
        rules.book,
        rule,
        players,
        lineup,
        now - group.waiting_since(players, rules.book.group_wait),
      )
    }
  }
}

// If the rules' text says `hard party_gap <= 3`, then five friends never face only lone players.
pub proof fn a_hard_party_gap_is_never_exceeded(
  text: Str,
  line: Str,
  limit: Int,
  players: [Player],
  now: Moment,
) {
  spec words = written.words_of(line)

  require written.lines_of(text).has(line)
  require words.size == 4 and words[0] == "hard" and words[1] == "party_gap" and words[2] == "<="
  require parsed_int(words[3]) == limit

  claim if compile(text) returns rules and rules.evaluate(players, now) returns :ready(lineup) {
    faces_close_parties(rules.book, players, lineup, gap => gap <= limit)
  }

  if compile(text) returns rules {
    prove any rule in rules.book.rules {
      written.is_fixed_limit(rule, :at_most, words[1..], rules.book.roles)
    }

    if rules.book.rules.find_where(
      rule => written.is_fixed_limit(rule, :at_most, words[1..], rules.book.roles)
    ) is some(at) {
      rule = rules.book.rules[at]
      prove rule.measure is :party_gap and rule.schedule.steps[0].limit == limit
      no_team_faces_too_large_a_party(rules, players, now, at)
    }
  }
}

// Changing what comes after the reason can't help: at any time, every lineup breaks a rule on that
// measure or an earlier one.
pub proof fn the_reason_is_real(
  rules: Rules,
  players: [Player],
  now: Moment,
  lineup: Lineup,
  other: Moment,
) {
  require players.size >= 1, is_playable(rules.book, players, lineup)

  spec wait = other - group.waiting_since(players, rules.book.group_wait)
  claim if rules.evaluate(players, now) returns :impossible(reason) {
    any rule in rules.book.rules {
      rule.measure.place() <= reason.place()
        and not judge.meets_rule(rules.book, rule, players, lineup, wait)
    }
  }

  if rules.evaluate(players, now) returns :impossible(reason) {
    nothing_is_left(rules.book, players, lineup, reason)
    prove every rule in rules.book.rules {
      if judge.meets_rule(rules.book, rule, players, lineup, wait) {
        judge.ever_meets(rules.book, rule, players, lineup)
      }
    }
  }
}

pub proof fn the_order_of_limits_never_changes_the_reason(
  rules: Rules,
  reordered: Rules,
  players: [Player],
  now: Moment,
) {
  require is_permutation(reordered.book.rules, rules.book.rules)
  require reordered.book == Rulebook { ..rules.book, rules: reordered.book.rules }
  claim if rules.evaluate(players, now) returns :impossible(reason) {
    reordered.evaluate(players, now) == :impossible(reason)
  }

  if rules.evaluate(players, now) returns :impossible(reason) {
    reasons_ignore_order(rules.book, reordered.book, players, reason)
    a_reason_is_always_given(reordered, players, now, reason)
  }
}

// Unless the teams' mean skills are limited, no bonus changes when a group is ready.
pub proof fn a_bonus_only_delays_a_match_through_mean_skills(
  rules: Rules,
  other: Rules,
  players: [Player],
  now: Moment,
) {
  require other.book == Rulebook { ..rules.book, bonuses: other.book.bonuses }
  require every rule in rules.book.rules { rule.measure is not :team_skill_gap }
  claim if rules.evaluate(players, now) returns :ready(_) {
    other.evaluate(players, now) is :ready(_)
  }

  if rules.evaluate(players, now) returns :ready(lineup) {
    bonuses_only_move_means(
      rules.book,
      other.book,
      players,
      lineup,
      now - group.waiting_since(players, rules.book.group_wait),
    )
    prove qualifies(other.book, players, lineup, now)
  }
}

// No bonus makes or mends any reason but `team_skill_gap`.
pub proof fn a_bonus_changes_no_other_reason(
  rules: Rules,
  other: Rules,
  players: [Player],
  now: Moment,
) {
  require other.book == Rulebook { ..rules.book, bonuses: other.book.bonuses }
  claim if rules.evaluate(players, now) returns :impossible(reason)
      and reason is not :team_skill_gap {
    other.evaluate(players, now) == :impossible(reason)
  }

  if rules.evaluate(players, now) returns :impossible(reason) and reason is not :team_skill_gap {
    reasons_ignore_bonuses(rules.book, other.book, players, reason)
    a_reason_is_always_given(other, players, now, reason)
  }
}

// Nobody's ping is more than the margin above the worst that there'd be with no preference, and a
// match only moves to the preferred region.
pub proof fn a_preference_costs_at_most_its_margin(
  rules: Rules,
  indifferent: Rules,
  players: [Player],
  now: Moment,
) {
  require indifferent.book == Rulebook { ..rules.book, preference: none }
  claim if rules.evaluate(players, now) returns :ready(lineup)
      and indifferent.evaluate(players, now) returns :ready(usual)
      and lineup.region != usual.region {
    rules.book.preference is some(preference)
      and lineup.region == preference.region
      and every player in players {
        player.ping(lineup.region) is some(ping)
          and ping <= region.worst_ping(players, usual.region) + preference.margin
      }
  }
}

// A preference never changes a group's teams, roles, time or reason.
pub proof fn a_preference_changes_only_the_region(
  text: Str,
  other_text: Str,
  players: [Player],
  now: Moment,
) {
  claim if compile(text) returns rules
      and compile(other_text) returns indifferent
      and indifferent.book == (Rulebook { ..rules.book, preference: none })
      and indifferent.evaluate(players, now) returns verdict {
    match verdict {
      :ready(usual) =>
        rules.evaluate(players, now) is :ready(lineup) and lineup.seats == usual.seats
      else => rules.evaluate(players, now) == verdict
    }
  }

  if compile(text) returns rules
      and compile(other_text) returns indifferent
      and indifferent.book == (Rulebook { ..rules.book, preference: none })
      and indifferent.evaluate(players, now) returns verdict {
    // Both searches are given the same rules, so they even break ties alike.
    plans_ignore_the_preference(rules, indifferent, players)
    if verdict is :impossible(reason) {
      reasons_ignore_the_preference(indifferent.book, rules.book, players, reason)
    }
  }
}
