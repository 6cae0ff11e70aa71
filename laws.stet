// What holds of a group's verdicts as time passes, and as its rules are reordered.

part of fair_match

// A group that's ready stays ready, with the same lineup.
pub proof fn waiting_keeps_a_match(rules: Rules, players: [Player], now: Moment, later: Moment) {
  require later >= now
  claim if rules.evaluate(players, now) returns :ready(lineup) {
    rules.evaluate(players, later) == :ready(lineup)
  }
}

// A group that's told to wait is ready from that time on, and never before it.
pub proof fn the_promised_time_is_kept(
  rules: Rules,
  players: [Player],
  now: Moment,
  other: Moment,
) {
  claim if rules.evaluate(players, now) returns :wait_until(start) {
    start > now and (rules.evaluate(players, other) is :ready(_)) == (other >= start)
  }
}

pub proof fn impossible_is_final(rules: Rules, players: [Player], now: Moment, other: Moment) {
  claim if rules.evaluate(players, now) returns :impossible(measure) {
    rules.evaluate(players, other) == :impossible(measure)
  }
}

// However late a match is made, it meets each hard limit just as it would have had to with no wait.
pub proof fn hard_limits_never_loosen(rules: Rules, players: [Player], now: Moment) {
  claim if rules.evaluate(players, now) returns :ready(lineup) {
    every rule in rules.book.rules {
      if rule.schedule.steps.size == 1 { judge.meets_rule(rules.book, rule, players, lineup, 0s) }
    }
  }
}

// The same from a player's side: if the rules' text says `hard ping <= 150`, then nobody plays with
// a ping of 151.
pub proof fn a_hard_ping_is_never_exceeded(
  text: Str,
  line: Str,
  limit: Int,
  players: [Player],
  now: Moment,
) {
  spec words = line.cut('#').0.word_list()

  require text.trim_prefix("\u{feff}").lines().has(line)
  require words.size == 4 and words[0] == "hard" and words[1] == "ping" and words[2] == "<="
  require parsed_int(words[3]) == limit

  claim if compile(text) returns rules and rules.evaluate(players, now) returns :ready(lineup) {
    every player in players { player.ping(lineup.region) is some(ping) and ping <= limit }
  }

  if compile(text) returns rules {
    prove written.keeps_hard_line(rules.book.rules, rules.book.roles, line)
    prove any rule in rules.book.rules {
      written.is_fixed_limit(rule, :at_most, words[1..], rules.book.roles)
    }

    if rules.book.rules.first_where(
      rule => written.is_fixed_limit(rule, :at_most, words[1..], rules.book.roles)
    ) is some(rule) {
      prove rule.measure is :ping and rule.schedule.steps[0].limit == limit
      hard_limits_never_loosen(rules, players, now)
    }
  }
}

// No lineup at all could have played before the time that a group is told.
pub proof fn no_group_waits_too_long(
  rules: Rules,
  players: [Player],
  now: Moment,
  lineup: Lineup,
  earlier: Moment,
) {
  claim if rules.evaluate(players, now) returns :wait_until(start) and earlier < start {
    not qualifies(rules.book, players, lineup, earlier)
  }
}

// A group is only called impossible if no lineup would do, after any wait.
pub proof fn no_good_group_is_turned_away(
  rules: Rules,
  players: [Player],
  now: Moment,
  lineup: Lineup,
  other: Moment,
) {
  claim if rules.evaluate(players, now) returns :impossible(_) {
    not qualifies(rules.book, players, lineup, other)
  }
}

// Changing what comes after the reason can't help: at any time, every lineup breaks a rule on that
// measure or an earlier one.
pub proof fn the_reason_is_real(
  rules: Rules,
  players: [Player],
  now: Moment,
  lineup: Lineup,
  other: Moment,
) {
  require players.size >= 1, is_playable(rules.book, players, lineup)

  spec wait = other - group.waiting_since(players, rules.book.group_wait)
  claim if rules.evaluate(players, now) returns :impossible(reason) {
    any rule in rules.book.rules {
      rule.measure.place() <= reason.place()
        and not judge.meets_rule(rules.book, rule, players, lineup, wait)
    }
  }

  if rules.evaluate(players, now) returns :impossible(reason) {
    nothing_is_left(rules.book, players, lineup, reason)
    prove every rule in rules.book.rules {
      if judge.meets_rule(rules.book, rule, players, lineup, wait) {
        judge.ever_meets(rules.book, rule, players, lineup)
      }
    }
  }
}

pub proof fn the_order_of_limits_never_changes_the_reason(
  rules: Rules,
  reordered: Rules,
  players: [Player],
  now: Moment,
) {
  require is_permutation(reordered.book.rules, rules.book.rules)
  require reordered.book == Rulebook { ..rules.book, rules: reordered.book.rules }
  claim if rules.evaluate(players, now) returns :impossible(reason) {
    reordered.evaluate(players, now) == :impossible(reason)
  }

  if rules.evaluate(players, now) returns :impossible(reason) {
    reasons_ignore_order(rules.book, reordered.book, players, reason)
    a_reason_is_always_given(reordered, players, now, reason)
  }
}
