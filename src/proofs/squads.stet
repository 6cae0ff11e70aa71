// Says what a set of parties amounts to, and shows that the search's table of squads is right.

part of split

spec fn leader_of(players: [Player], at: Position) -> Position {
  if at < players.size { leader(players, at) } else { at }
}

proof fn leaders_are_shared(players: [Player]) {
  require players.size <= max_players
  claim every a in 0..players.size {
    leader_of(players, leader_of(players, a)) == leader_of(players, a)
      and every b in 0..players.size {
        (leader_of(players, a) == leader_of(players, b))
          == (a == b or are_friends(players[a], players[b]))
      }
  }
}

spec fn has_party(parties: Parties, first: Position) -> Bool {
  PlayerSet { bits: parties }.has(first)
}

spec fn is_subset(some_parties: Parties, parties: Parties) -> Bool {
  some_parties & parties == some_parties
}

spec fn all_parties(players: [Player]) -> Parties {
  group.set_of(max_players, at => at < players.size and leader_of(players, at) == at).bits
}

spec fn members_of(players: [Player], parties: Parties) -> PlayerSet {
  opaque

  claim every at: Position {
    result.has(at) == (at < players.size and has_party(parties, leader_of(players, at)))
  }

  group.set_of(max_players, at => at < players.size and has_party(parties, leader_of(players, at)))
}

// The number of a set's players who come before `end`.
spec fn size_before(set: PlayerSet, end: Headcount) -> Int {
  claim 0 <= result <= end

  if end == 0 { 0 } else { size_before(set, end - 1) + Int(set.has(end - 1)) }
}

// The total skill of a set's players who come before `end`.
spec fn skill_before(bonuses: Bonuses, players: [Player], set: PlayerSet, end: Headcount) -> Int {
  if end == 0 { return 0 }
  skill_before(bonuses, players, set, end - 1)
    + if set.has(end - 1) and end <= players.size <= max_players {
      group.counted_skill(bonuses, players, end - 1)
    } else {
      0
    }
}

spec fn total_skill_of(bonuses: Bonuses, players: [Player], set: PlayerSet) -> Int {
  opaque
  skill_before(bonuses, players, set, max_players)
}

spec fn scaled_mean_of(bonuses: Bonuses, players: [Player], set: PlayerSet) -> Int {
  opaque
  if set.size() == 0 {
    0
  } else {
    total_skill_of(bonuses, players, set) * (mean_scale / set.size())
  }
}

// The size of the largest party among a set's players who come before `end`.
spec fn largest_party_before(players: [Player], set: PlayerSet, end: Headcount) -> Headcount {
  require end <= players.size <= max_players
  decreases end
  claim every at in 0..end {
    if set.has(at) { group.party_size(players, at) <= result }
  }

  claim result == 0 or any at in 0..end { set.has(at) and group.party_size(players, at) == result }

  if end == 0 { return 0 }
  others = largest_party_before(players, set, end - 1)
  if set.has(end - 1) { max(others, group.party_size(players, end - 1)) } else { others }
}

spec fn largest_party_of(players: [Player], set: PlayerSet) -> Headcount {
  opaque
  if players.size > max_players { 0 } else { largest_party_before(players, set, players.size) }
}

spec fn are_party_sizes(sizes: PartySizes, players: [Player]) -> Bool {
  opaque
  players.size <= max_players and every at: Position {
    sizes[at] == if at < players.size { group.party_size(players, at) } else { 0 }
  }
}

spec fn has_members(bonuses: Bonuses, squad: Squad, players: [Player], parties: Parties) -> Bool {
  squad.members == members_of(players, parties)
    and squad.total_skill == total_skill_of(bonuses, players, squad.members)
}

spec fn is_squad(bonuses: Bonuses, squad: Squad, players: [Player], parties: Parties) -> Bool {
  has_members(bonuses, squad, players, parties)
    and squad.scaled_mean == scaled_mean_of(bonuses, players, squad.members)
}

spec fn are_squads(bonuses: Bonuses, squads: [Squad; set_count], players: [Player]) -> Bool {
  opaque
  every parties: Parties {
    if parties != 0 and is_subset(parties, all_parties(players)) {
      is_squad(bonuses, squads[parties], players, parties)
    }
  }
}

spec fn is_party_so_far(
  bonuses: Bonuses,
  squad: Squad,
  players: [Player],
  first: Position,
  end: Headcount,
) -> Bool {
  members = members_of(players, 1 << first)
  squad.total_skill == skill_before(bonuses, players, members, end)
    and every at: Position { squad.members.has(at) == (at < end and members.has(at)) }
}

proof fn size_counts_members(set: PlayerSet) { claim set.size() == size_before(set, max_players) }

proof fn skills_are_bounded(bonuses: Bonuses, players: [Player], set: PlayerSet, end: Headcount) {
  decreases end
  claim skill_before(bonuses, players, set, end).abs() <= size_before(set, end) * group.max_skill

  if end > 0 { skills_are_bounded(bonuses, players, set, end - 1) }
}

proof fn nobody_after(
  bonuses: Bonuses,
  players: [Player],
  set: PlayerSet,
  start: Headcount,
  end: Headcount,
) {
  require start <= end, every at in start..end { not set.has(at) }
  decreases end
  claim skill_before(bonuses, players, set, end) == skill_before(bonuses, players, set, start)
  claim size_before(set, end) == size_before(set, start)

  if start < end { nobody_after(bonuses, players, set, start, end - 1) }
}

proof fn party_is_listed(bonuses: Bonuses, squad: Squad, players: [Player], first: Position) {
  require players.size <= max_players, is_party_so_far(bonuses, squad, players, first, players.size)
  claim has_members(bonuses, squad, players, 1 << first)

  group.same_members(squad.members, members_of(players, 1 << first))
  nobody_after(bonuses, players, squad.members, players.size, max_players)
}

proof fn nobody_is_listed(bonuses: Bonuses, players: [Player]) {
  claim has_members(bonuses, Squad {}, players, 0)
}

proof fn next_subset(parties: Parties, all: Parties) {
  require is_subset(parties, all), parties != all

  spec next = (parties - all) & all
  claim parties < next <= all and is_subset(next, all)
  claim every other: Parties { not (is_subset(other, all) and parties < other < next) }
}

proof fn first_and_others(parties: Parties, all: Parties) {
  require parties != 0, is_subset(parties, all)

  spec first = parties & -parties
  spec others = parties & (parties - 1)
  claim parties.trailing_zeros() < max_players and first == 1 << parties.trailing_zeros()
  claim first & others == 0 and first | others == parties
  claim others < parties and is_subset(others, all)
}

proof fn sums_add_up(
  bonuses: Bonuses,
  players: [Player],
  a: PlayerSet,
  b: PlayerSet,
  both: PlayerSet,
  end: Headcount,
) {
  require every at: Position { Int(both.has(at)) == Int(a.has(at)) + Int(b.has(at)) }
  decreases end
  claim skill_before(bonuses, players, both, end)
    == skill_before(bonuses, players, a, end) + skill_before(bonuses, players, b, end)
  claim size_before(both, end) == size_before(a, end) + size_before(b, end)

  if end > 0 { sums_add_up(bonuses, players, a, b, both, end - 1) }
}

proof fn joining_squads(bonuses: Bonuses, players: [Player], first: Parties, others: Parties) {
  require first & others == 0

  spec a = members_of(players, first)
  spec b = members_of(players, others)
  spec both = members_of(players, first | others)
  claim both.bits == a.bits | b.bits and both.size() == a.size() + b.size()
  claim total_skill_of(bonuses, players, both)
    == total_skill_of(bonuses, players, a) + total_skill_of(bonuses, players, b)

  sums_add_up(bonuses, players, a, b, both, max_players)
  group.same_members(both, PlayerSet { bits: a.bits | b.bits })
}

proof fn scaling_is_exact(size: Headcount, total: Int, mean: Int) {
  require size > 0, total.abs() <= size * group.max_skill, mean == total * (mean_scale / size)
  claim mean * size == total * mean_scale and mean.abs() <= max_scaled_mean by {
    // Each size divides the scale.
    cases size
  }
}

// Nothing is lost to rounding, whatever the team's size.
proof fn mean_is_exact(bonuses: Bonuses, players: [Player], parties: Parties) {
  require parties != 0, is_subset(parties, all_parties(players))

  spec members = members_of(players, parties)
  spec mean = scaled_mean_of(bonuses, players, members)
  claim members.size() > 0
    and mean * members.size() == total_skill_of(bonuses, players, members) * mean_scale
  claim mean.abs() <= max_scaled_mean
    and total_skill_of(bonuses, players, members).abs() <= max_players * group.max_skill

  prove has_party(parties, parties.trailing_zeros())
    and has_party(all_parties(players), parties.trailing_zeros())
  size_counts_members(members)
  skills_are_bounded(bonuses, players, members, max_players)
  prove mean * members.size() == total_skill_of(bonuses, players, members) * mean_scale
    and mean.abs() <= max_scaled_mean
}

proof fn joining_parties(players: [Player], first: Parties, others: Parties) {
  claim largest_party_of(players, members_of(players, first | others)) == max(
    largest_party_of(players, members_of(players, first)),
    largest_party_of(players, members_of(players, others)),
  )

  prove every at: Position {
    members_of(players, first | others).has(at)
      == (members_of(players, first).has(at) or members_of(players, others).has(at))
  }
}

proof fn largest_party_is_found(sizes: PartySizes, players: [Player], set: PlayerSet) {
  require are_party_sizes(sizes, players)
  claim largest_party(sizes, set) == largest_party_of(players, set)
}
