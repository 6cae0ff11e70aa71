// Says what it means for one lineup to be better balanced than another, or to give a team better
// roles. Only claims use this, and it takes nothing from the search.

import ./group { Lineup, Player }
import ./judge { largest_party, strength }
import ./rulebook { Role, Rule, Rulebook, max_players }
import ./schedule { endless }

// A mean of up to ten numbers is a whole number of these parts.
pub const parts = 2 * 3 * 4 * 5 * 6 * 7 * 8 * 9 * 10

// A team's mean skill with its parties' bonuses, in parts.
pub spec fn mean_skill(book: Rulebook, players: [Player], lineup: Lineup, team: Int) -> Int {
  require players.size <= max_players

  spec whole = strength(book.bonuses, players, lineup, team)
  claim if whole.size > 0 { result * whole.size == whole.total_skill * parts } by {
    cases whole.size
  }

  judge.Strength { size, total_skill } = strength(book.bonuses, players, lineup, team)
  if size == 0 { 0 } else { total_skill * (parts / size) }
}

pub spec fn highest(values: [Int]) -> Int {
  claim values.size == 0 or (values.has(result) and every value in values { value <= result })

  last = values.last() else return 0
  if values.size == 1 { last } else { max(highest(values[..values.size - 1]), last) }
}

pub spec fn lowest(values: [Int]) -> Int {
  claim values.size == 0 or (values.has(result) and every value in values { value >= result })

  last = values.last() else return 0
  if values.size == 1 { last } else { min(lowest(values[..values.size - 1]), last) }
}

pub spec fn spread(values: [Int]) -> Int { highest(values) - lowest(values) }

pub spec fn size_gap(book: Rulebook, players: [Player], lineup: Lineup) -> Int {
  require players.size <= max_players

  spread(
    range_list(0, book.team_count)
      .map(team => Int(strength(book.bonuses, players, lineup, team).size))
  )
}

pub spec fn skill_gap(book: Rulebook, players: [Player], lineup: Lineup) -> Int {
  require players.size <= max_players

  spread(range_list(0, book.team_count).map(team => mean_skill(book, players, lineup, team)))
}

pub spec fn party_gap(book: Rulebook, players: [Player], lineup: Lineup) -> Int {
  require players.size <= max_players

  spread(range_list(0, book.team_count).map(team => Int(largest_party(players, lineup, team))))
}

// The most by which a party gap exceeds a starting limit, or 0 if it exceeds none.
pub spec fn party_excess(rules: [Rule], gap: Int) -> Int {
  claim result >= 0 and every rule in rules {
    if rule.measure is :party_gap { gap - rule.schedule.steps[0].limit <= result }
  }

  claim result == 0 or any rule in rules {
    rule.measure is :party_gap and gap - rule.schedule.steps[0].limit == result
  }

  last = rules.last() else return 0
  others = party_excess(rules[..rules.size - 1], gap)
  if last.measure is :party_gap { max(others, gap - last.schedule.steps[0].limit) } else { others }
}

// Whether a team that has `count` players in a role has an nth one who's over the starting maximum,
// or lacks one who's needed for the starting minimum.
pub spec fn is_compromise(book: Rulebook, role: Role, count: Int, nth: Int) -> Bool {
  require 1 <= nth <= max_players + 1

  if nth <= count {
    not book.allows(:role(role), :at_most, nth, 0s)
  } else {
    not book.allows(:role(role), :at_least, nth - 1, 0s)
  }
}

// A minimum above eleven counts as eleven, which makes the same difference to every lineup.
pub spec fn team_compromises(book: Rulebook, players: [Player], lineup: Lineup, team: Int) -> Int {
  require players.size <= max_players

  range_list(0, book.roles.size).sum(role => {
    count = lineup.seats[..players.size].count(seat => seat.team == team and seat.role == role)
    range_list(1, max_players + 2).count(nth => is_compromise(book, role, count, nth))
  })
}

pub spec fn compromises(book: Rulebook, players: [Player], lineup: Lineup) -> Int {
  require players.size <= max_players

  range_list(0, book.team_count).sum(team => team_compromises(book, players, lineup, team))
}

// Even team sizes matter most, then roles that are close to the starting rules, then a party gap
// that's close to them, and then close mean skills.
pub spec fn is_as_balanced(
  book: Rulebook,
  players: [Player],
  lineup: Lineup,
  other: Lineup,
) -> Bool {
  opaque
  players.size <= max_players
    and (
      size_gap(book, players, lineup),
      compromises(book, players, lineup),
      party_excess(book.rules, party_gap(book, players, lineup)),
      skill_gap(book, players, lineup),
    )
      <= (
        size_gap(book, players, other),
        compromises(book, players, other),
        party_excess(book.rules, party_gap(book, players, other)),
        skill_gap(book, players, other),
      )
}

// How many of a team's players are in each role, in the order that the roles are listed.
pub spec fn headcounts(book: Rulebook, players: [Player], lineup: Lineup, team: Int) -> [Int] {
  require players.size <= max_players

  seats = lineup.seats[..players.size]
  range_list(0, book.roles.size)
    .map(role => Int(seats.count(seat => seat.team == team and seat.role == role)))
}

// Whether a team with these headcounts meets all the role rules after `wait`.
pub spec fn allows_roles(book: Rulebook, counts: [Int], wait: Duration) -> Bool {
  0s <= wait < endless and counts.size == book.roles.size and every role, count in counts {
    book.allows(:role(role), :at_least, count, wait)
      and book.allows(:role(role), :at_most, count, wait)
  }
}

// The players who'd be left out if no role could have more than `room`.
pub spec fn overflow(counts: [Int], room: Int) -> Int { counts.sum(count => max(0, count - room)) }

// Roles that never overflow by more, whatever the room, have no more players in the fullest role,
// or in the two fullest together, and so on. A tie goes to the roles that are listed first.
pub spec fn is_as_even(counts: [Int], other: [Int]) -> Bool {
  opaque
  is_tie = every room in 0..=max_players { overflow(counts, room) == overflow(other, room) }
  counts.size == other.size
    and (every room in 0..=max_players { overflow(counts, room) <= overflow(other, room) })
    and (not is_tie or every end in 0..=counts.size { counts[..end].sum() >= other[..end].sum() })
}

// Whether a team's roles need no longer a wait than in the other lineup, and miss the starting
// rules by no more. If neither tells them apart, they have to be as even.
pub spec fn is_as_well_cast(
  book: Rulebook,
  players: [Player],
  lineup: Lineup,
  other: Lineup,
  team: Int,
) -> Bool {
  opaque
  if players.size > max_players { return false }

  ours = headcounts(book, players, lineup, team)
  theirs = headcounts(book, players, other, team)
  our_misses = team_compromises(book, players, lineup, team)
  their_misses = team_compromises(book, players, other, team)
  is_later = any wait: Duration {
    allows_roles(book, theirs, wait) and not allows_roles(book, ours, wait)
  }

  is_sooner = any wait: Duration {
    allows_roles(book, ours, wait) and not allows_roles(book, theirs, wait)
  }

  not is_later
    and our_misses <= their_misses
    and (is_sooner or our_misses < their_misses or is_as_even(ours, theirs))
}
