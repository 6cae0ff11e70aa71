// Steps toward the laws on party gaps and bonuses.

part of fair_match

proof fn parties_are_close(
  book: Rulebook,
  rule: Rule,
  players: [Player],
  lineup: Lineup,
  wait: Duration,
) {
  require is_playable(book, players, lineup),
    rule.measure is :party_gap,
    rule.schedule.bound is :at_most
  require judge.meets_rule(book, rule, players, lineup, wait)
  claim faces_close_parties(book, players, lineup, gap => rule.schedule.allows(gap, wait))

  prove every me in 0..players.size {
    every team in 0..book.team_count {
      theirs = judge.largest_party(players, lineup, team)
      theirs > 0 and rule.schedule.allows(group.party_size(players, me) - theirs, wait)
    }
  } by {
    ours = judge.largest_party(players, lineup, lineup.seats[me].team)
    prove rule.schedule.allows(ours - judge.largest_party(players, lineup, team), wait)
  }
}

proof fn bonuses_only_move_means(
  book: Rulebook,
  other: Rulebook,
  players: [Player],
  lineup: Lineup,
  wait: Duration,
) {
  require players.size <= max_players, other.team_count == book.team_count
  claim every rule in book.rules {
    rule.measure is :team_skill_gap
      or judge.meets_rule(other, rule, players, lineup, wait)
        == judge.meets_rule(book, rule, players, lineup, wait)
  }
}

proof fn reasons_ignore_bonuses(
  book: Rulebook,
  other: Rulebook,
  players: [Player],
  reason: Measure,
) {
  require group.is_valid(book, players), is_reason(book, players, reason)
  require other == Rulebook { ..book, bonuses: other.bonuses }, reason is not :team_skill_gap
  claim group.is_valid(other, players) and is_reason(other, players, reason)

  // Only `team_skill_gap` reads the bonuses, and it comes last.
  prove every lineup: Lineup {
    every end in 0..=Measure.team_skill_gap.place() {
      is_left(other, players, lineup, end) == is_left(book, players, lineup, end)
    }
  }
}
