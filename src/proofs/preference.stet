// Steps toward the laws on the preferred region.

part of fair_match

proof fn plans_ignore_the_preference(rules: Rules, other: Rules, players: [Player]) {
  require other.book == Rulebook { ..rules.book, preference: none }
  require identical(other.team_rules, rules.team_rules), group.is_valid(rules.book, players)
  require identical(other.slot_orders, rules.slot_orders)
  claim other.plan(players) == rules.plan(players)
}

proof fn reasons_ignore_the_preference(
  book: Rulebook,
  other: Rulebook,
  players: [Player],
  reason: Measure,
) {
  require group.is_valid(book, players), is_reason(book, players, reason)
  require other == Rulebook { ..book, preference: other.preference }
  claim group.is_valid(other, players) and is_reason(other, players, reason)

  prove every lineup: Lineup {
    every end: Int {
      is_left(other, players, lineup, end) == is_left(book, players, lineup, end)
    }
  }
}
