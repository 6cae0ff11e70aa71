// What holds of a group's verdicts as time passes.

part of fair_match

// A group that's ready stays ready, with the same lineup.
pub proof fn waiting_keeps_a_match(rules: Rules, players: [Player], now: Moment, later: Moment) {
  require later >= now
  claim if rules.evaluate(players, now) returns :ready(lineup) {
    rules.evaluate(players, later) == :ready(lineup)
  }
}

// A group that's told to wait is ready from that time on, and never before it.
pub proof fn the_promised_time_is_kept(
  rules: Rules,
  players: [Player],
  now: Moment,
  other: Moment,
) {
  claim if rules.evaluate(players, now) returns :wait_until(start) {
    start > now and (rules.evaluate(players, other) is :ready(_)) == (other >= start)
  }
}

pub proof fn impossible_is_final(rules: Rules, players: [Player], now: Moment, other: Moment) {
  claim if rules.evaluate(players, now) returns :impossible(measure) {
    rules.evaluate(players, other) == :impossible(measure)
  }
}

// However late a match is made, it meets each hard limit just as it would have had to with no wait.
pub proof fn hard_limits_never_loosen(rules: Rules, players: [Player], now: Moment) {
  claim if rules.evaluate(players, now) returns :ready(lineup) {
    every rule in rules.book.rules {
      if rule.schedule.steps.size == 1 {
        judge.meets_rule(rule, rules.book.team_count, players, lineup, 0s)
      }
    }
  }
}
