// Compiles the rules on teams into the tables that the search for a split reads.

import ./bonus { Bonuses }
import ./casting { RoleRules }
import ./parser { BadRules }
import ./rulebook { Headcount, Measure, Rulebook, TeamCount, max_players }
import ./schedule { Bound, Schedule }

// The wait that each number of players needs.
type Waits = [Duration; max_players + 1]

// The wait that each party gap needs, and the largest gap that needs none.
pub type PartyLimits { pub readonly waits: Waits, pub readonly starting_gap: Headcount }
  claim every more in 0..=max_players {
    every fewer in 0..=more { @waits[fewer] <= @waits[more] }
  }

spec fn are_party_limits_of(book: Rulebook, compiled: PartyLimits?) -> Bool {
  limits = compiled else return every rule in book.rules { rule.measure is not :party_gap }
  book.is_well_formed()
    and limits.starting_gap == book.starting_party_gap()
    and every gap in 0..=max_players {
      limits.waits[gap] == book.wait_for_bound(:party_gap, :at_most, gap)
    }
}

fn party_limits(book: Rulebook) -> PartyLimits? {
  proved require book.is_well_formed()
  claim are_party_limits_of(book, result)

  if not book.rules.any(rule => rule.measure is :party_gap) { return none }
  PartyLimits {
    waits: tabulate(book, :party_gap, :at_most),
    starting_gap: book.starting_party_gap(),
  }
}

// The rules that depend on how a group is split, in the form that the search reads.
pub type TeamRules {
  pub readonly count: TeamCount,
  pub readonly roles: RoleRules,
  // Without this, splits are ranked by their wait alone, which makes the search much shorter.
  pub readonly seeks_balance: Bool,
  pub readonly smallest_team: Waits,
  pub readonly largest_team: Waits,
  pub readonly size_gap: Waits,
  // This is none if there's no such rule, and then the search spends no time on parties' sizes.
  pub readonly party_gap: PartyLimits?,
  pub readonly skill_gap: List<Schedule>,
  pub readonly bonuses: Bonuses,
}
  // The search relies on this: a more extreme split never has a shorter wait.
  claim every more in 0..=max_players {
    every fewer in 0..=more {
      @smallest_team[more] <= @smallest_team[fewer]
        and @largest_team[fewer] <= @largest_team[more]
        and @size_gap[fewer] <= @size_gap[more]
    }
  }
  claim every limit in @skill_gap { limit.bound is :at_most }
  claim if @seeks_balance { @roles.has_orders() }

pub spec fn TeamRules.is_compiled_from(self, book: Rulebook) -> Bool {
  opaque
  @count == book.team_count
    and @bonuses == book.bonuses
    and casting.are_slots_of(book, @roles.slots)
    and book.is_well_formed()
    and are_party_limits_of(book, @party_gap)
    and (every size in 0..=max_players {
      @smallest_team[size] == book.wait_for_bound(:team_size, :at_least, size)
        and @largest_team[size] == book.wait_for_bound(:team_size, :at_most, size)
        and @size_gap[size] == book.wait_for_bound(:team_size_gap, :at_most, size)
    })
    and (every limit in @skill_gap {
      any rule in book.rules { rule.measure is :team_skill_gap and rule.schedule == limit }
    })
    and every rule in book.rules {
      if rule.measure is :team_skill_gap { @skill_gap.has(rule.schedule) }
    }
}

pub fn TeamRules.new(book: Rulebook) -> TeamRules fails BadRules {
  proved require book.is_well_formed()
  claim if succeeds { result.is_compiled_from(book) and result.seeks_balance }

  TeamRules {
    count: book.team_count,
    roles: RoleRules(book),
    seeks_balance: true,
    smallest_team: tabulate(book, :team_size, :at_least),
    largest_team: tabulate(book, :team_size, :at_most),
    size_gap: tabulate(book, :team_size_gap, :at_most),
    party_gap: party_limits(book),
    skill_gap: book.rules
      .filter(rule => rule.measure is :team_skill_gap)
      .map(rule => rule.schedule),
    bonuses: book.bonuses,
  }
}

// Returns these rules without those on the measures that come after `last`, for `has_lineup`.
pub fn TeamRules.up_to(self, last: Measure) -> TeamRules {
  proved require last is :team_size | :team_size_gap | :role(_) | :party_gap
  claim every book: Rulebook {
    if @is_compiled_from(book) { result.is_compiled_from(book.up_to(last)) }
  } by {
    prove every size in 0..=max_players {
      result.smallest_team[size] == book.up_to(last).wait_for_bound(:team_size, :at_least, size)
        and result.largest_team[size] == book.up_to(last).wait_for_bound(:team_size, :at_most, size)
        and result.size_gap[size] == book.up_to(last).wait_for_bound(:team_size_gap, :at_most, size)
    } by {
      rulebook.later_measures_need_no_wait(book, last, :team_size, :at_least, size)
      rulebook.later_measures_need_no_wait(book, last, :team_size, :at_most, size)
      rulebook.later_measures_need_no_wait(book, last, :team_size_gap, :at_most, size)
    }

    prove every gap in 0..=max_players {
      last is not :party_gap
        or book.up_to(last).wait_for_bound(:party_gap, :at_most, gap)
          == book.wait_for_bound(:party_gap, :at_most, gap)
    }
  }

  TeamRules {
    ..self,
    size_gap: if last is :team_size { [0s; max_players + 1] } else { @size_gap },
    roles: @roles.up_to(last),
    party_gap: if last is :party_gap { @party_gap } else { none },
    skill_gap: [],
    seeks_balance: false,
  }
}

fn tabulate(book: Rulebook, measure: Measure, bound: Bound) -> Waits {
  claim every count in 0..=max_players {
    result[count] == book.wait_for_bound(measure, bound, count)
  }

  claim every more in 0..=max_players {
    every fewer in 0..=more {
      if bound is :at_least { result[more] <= result[fewer] } else { result[fewer] <= result[more] }
    }
  }

  var waits = [0s; max_players + 1]
  for count in 0..=max_players { waits[count] = book.wait_for_bound(measure, bound, count) }
  waits
}
