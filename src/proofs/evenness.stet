// Shows that filling the slots in the order for a team's wait spreads its roles most evenly. Three
// kinds of slot leave a choice: those that were required, those that were always free, and those
// that have opened. Each kind is dealt out in rounds, a role at a time. A rival that makes no more
// compromises fills as many of each kind, so it can't have fewer players late in the deal.

part of casting

spec fn headcounts(book: Rulebook, cast: [Role?]) -> [Int] {
  opaque

  claim result.size == book.roles.size
  claim every role in 0..book.roles.size { result[role] == holders(cast, role) }

  range_list(0, book.roles.size).map(role => holders(cast, role))
}

spec fn is_no_worse(slots: [Slot], cast: [Role?], other: [Role?]) -> Bool {
  role_wait(slots, cast) <= role_wait(slots, other)
    and misses(slots, cast, 0s) <= misses(slots, other, 0s)
}

// Whether any roles that are more even need a longer wait, or make more compromises.
pub spec fn are_evenest(
  roles: Roles,
  book: Rulebook,
  slots: [Slot],
  players: [Player],
  team: PlayerSet,
) -> Bool {
  opaque
  every rival: Roles {
    if are_accepted(players, rival) {
      (ours, theirs) = (cast_of(players, team, roles), cast_of(players, team, rival))
      not is_no_worse(slots, theirs, ours)
        or balance.is_as_even(headcounts(book, ours), headcounts(book, theirs))
    }
  }
}

// Whether a slot is still to be dealt after some whole rounds, and one more for the first roles.
spec fn Slot.is_late(self, rounds: Int, first_roles: Int) -> Bool {
  @nth > rounds + Int(@role < first_roles)
}

// Slots of kind 0 are still required after `wait`, and those of kind 4 are still closed.
spec fn Slot.kind(self, wait: Duration) -> Int {
  2
    - Int(@required_until > wait)
    - Int(@required_until > 0s)
    + Int(@open_from > 0s)
    + Int(@open_from > wait)
}

// Whether a slot comes before the late ones of some kind.
spec fn Slot.is_ahead(self, wait: Duration, kind: Int, rounds: Int, first_roles: Int) -> Bool {
  @kind(wait) < kind or (@kind(wait) == kind and not @is_late(rounds, first_roles))
}

spec fn fills_ahead(
  slots: [Slot],
  cast: [Role?],
  wait: Duration,
  kind: Int,
  rounds: Int,
  first_roles: Int,
) -> Int {
  slots.count(slot => slot.is_ahead(wait, kind, rounds, first_roles) and slot.is_filled_by(cast))
}

spec fn fills_late(slots: [Slot], cast: [Role?], rounds: Int, first_roles: Int) -> Int {
  slots.count(slot => slot.is_late(rounds, first_roles) and slot.is_filled_by(cast))
}

proof fn fills_more_ahead(
  book: Rulebook,
  slots: [Slot],
  ours: [Role?],
  theirs: [Role?],
  wait: Duration,
  kind: Int,
  rounds: Int,
  first_roles: Int,
) {
  require are_sorted(slots), wait >= 0s, 1 <= kind <= 3
  require every slot in slots { slot.is_delayed(book, wait) }
  require every end in 0..=slots.size { fills(slots[..end], theirs) <= fills(slots[..end], ours) }
  claim fills_ahead(slots, theirs, wait, kind, rounds, first_roles)
    <= fills_ahead(slots, ours, wait, kind, rounds, first_roles)

  // Those slots are a prefix.
  end = slots.find_where(slot => not slot.is_ahead(wait, kind, rounds, first_roles)) else slots.size
  prove every at in 0..slots.size {
    slots[at].is_ahead(wait, kind, rounds, first_roles) == (at < end)
  }

  count_prefix(slots, ours, end, slot => slot.is_ahead(wait, kind, rounds, first_roles))
  count_prefix(slots, theirs, end, slot => slot.is_ahead(wait, kind, rounds, first_roles))
}

proof fn count_prefix(slots: [Slot], cast: [Role?], end: Int, test: fn(Slot) -> Bool) {
  require 0 <= end <= slots.size, every at, slot in slots { test(slot) == (at < end) }
  decreases slots.size
  claim slots.count(slot => test(slot) and slot.is_filled_by(cast)) == fills(slots[..end], cast)

  if slots.size > 0 {
    count_prefix(slots[..slots.size - 1], cast, min(end, slots.size - 1), test)
  }
}

// A slot of the three middle kinds adds the same to this, whether or not it's filled. So a cast
// that's ahead in each of them, with no fewer compromises, has no more players who are late.
spec fn ledger(slots: [Slot], cast: [Role?], wait: Duration, rounds: Int, first_roles: Int) -> Int {
  fills_ahead(slots, cast, wait, 1, rounds, first_roles)
    + fills_ahead(slots, cast, wait, 2, rounds, first_roles)
    + fills_ahead(slots, cast, wait, 3, rounds, first_roles)
    + misses(slots, cast, 0s)
    + fills_late(slots, cast, rounds, first_roles)
    - 2 * fills(slots, cast)
}

proof fn ledgers_agree(
  slots: [Slot],
  ours: [Role?],
  theirs: [Role?],
  wait: Duration,
  rounds: Int,
  first_roles: Int,
) {
  require wait >= 0s,
    every slot in slots {
      min(slot.required_until, slot.open_from) == 0s
        and slot.wait_for(ours) <= wait
        and slot.wait_for(theirs) <= wait
    }

  decreases slots.size
  claim ledger(slots, ours, wait, rounds, first_roles)
    == ledger(slots, theirs, wait, rounds, first_roles)

  if slots.size > 0 {
    ledgers_agree(slots[..slots.size - 1], ours, theirs, wait, rounds, first_roles)
  }
}

proof fn count_late_in_role(
  slots: [Slot],
  cast: [Role?],
  rounds: Int,
  first_roles: Int,
  role: Role,
) {
  require are_numbered(slots), rounds >= 0
  decreases slots.size
  claim late_before(slots, cast, rounds, first_roles, role + 1)
    == late_before(slots, cast, rounds, first_roles, role)
      + max(0, min(holders(cast, role), slot_count(slots, role)) - rounds - Int(role < first_roles))

  if slots.size > 0 {
    count_late_in_role(slots[..slots.size - 1], cast, rounds, first_roles, role)
  }
}

spec fn late_before(slots: [Slot], cast: [Role?], rounds: Int, first_roles: Int, end: Int) -> Int {
  slots.count(
    slot => slot.role < end and slot.is_late(rounds, first_roles) and slot.is_filled_by(cast)
  )
}

// The same players as `fills_late` counts, from the headcounts.
spec fn late_players(counts: [Int], rounds: Int, first_roles: Int) -> Int {
  require first_roles >= 0

  first = counts[..min(first_roles, counts.size)]
  balance.overflow(counts, rounds)
    - balance.overflow(first, rounds)
    + balance.overflow(first, rounds + 1)
}

proof fn count_late(slots: [Slot], cast: [Role?], counts: [Int], rounds: Int, first_roles: Int) {
  require are_numbered(slots), rounds >= 0, first_roles >= 0, counts.size <= rulebook.max_roles
  require every role, count in counts {
    count == holders(cast, role) and count <= slot_count(slots, role)
  }

  decreases counts.size
  claim late_before(slots, cast, rounds, first_roles, counts.size)
    == late_players(counts, rounds, first_roles)

  if counts.size == 0 { return }
  role = counts.size - 1
  count_late(slots, cast, counts[..role], rounds, first_roles)
  count_late_in_role(slots, cast, rounds, first_roles, role)
}

proof fn late_slots_are_late_players(
  book: Rulebook,
  slots: [Slot],
  players: [Player],
  team: PlayerSet,
  roles: Roles,
  rounds: Int,
  first_roles: Int,
) {
  require can_seat(slots, players), are_accepted(players, roles), rounds >= 0, first_roles >= 0
  require every slot in slots { slot.role < book.roles.size }

  spec cast = cast_of(players, team, roles)
  claim fills_late(slots, cast, rounds, first_roles)
    == late_players(headcounts(book, cast), rounds, first_roles)

  prove every role: Role { holders(cast, role) <= slot_count(slots, role) }
  count_late(slots, cast, headcounts(book, cast), rounds, first_roles)
  prove fills_late(slots, cast, rounds, first_roles)
    == late_before(slots, cast, rounds, first_roles, book.roles.size)
}

// If the whole rounds tie, then the first roles have as many players in each of the rounds to come.
proof fn ties_go_to_the_first(ours: [Int], theirs: [Int], rounds: Int, first_roles: Int) {
  require 0 <= rounds <= max_players, 0 <= first_roles <= ours.size, ours.size == theirs.size
  require every count in theirs { count <= max_players }
  require every room in 0..=max_players {
    balance.overflow(ours, room) == balance.overflow(theirs, room)
      and late_players(ours, room, first_roles) <= late_players(theirs, room, first_roles)
  }

  decreases max_players - rounds
  claim balance.overflow(ours[..first_roles], rounds)
    >= balance.overflow(theirs[..first_roles], rounds)

  if rounds < max_players { ties_go_to_the_first(ours, theirs, rounds + 1, first_roles) }
}

proof fn fewer_late_is_more_even(ours: [Int], theirs: [Int]) {
  require ours.size == theirs.size, every count in ours { count >= 0 }
  require every count in theirs { 0 <= count <= max_players }
  require every rounds in 0..=max_players {
    every first_roles in 0..=ours.size {
      late_players(ours, rounds, first_roles) <= late_players(theirs, rounds, first_roles)
    }
  }

  claim balance.is_as_even(ours, theirs)

  prove every room in 0..=max_players {
    balance.overflow(ours, room) <= balance.overflow(theirs, room)
  } by {
    prove late_players(ours, room, 0) <= late_players(theirs, room, 0)
  }

  if every room in 0..=max_players {
    balance.overflow(ours, room) == balance.overflow(theirs, room)
  } {
    prove every end in 0..=ours.size { ours[..end].sum() >= theirs[..end].sum() } by {
      ties_go_to_the_first(ours, theirs, 0, end)
    }
  }
}

proof fn no_rival_is_more_even(
  book: Rulebook,
  slots: [Slot],
  wait: Duration,
  players: [Player],
  team: PlayerSet,
  roles: Roles,
  rival: Roles,
) {
  require can_seat(slots, players), are_accepted(players, roles), are_accepted(players, rival)
  require are_sorted(slots), every slot in slots { slot.is_delayed(book, wait) }

  spec ours = cast_of(players, team, roles)
  spec theirs = cast_of(players, team, rival)

  require fills_first(slots, players, team, ours),
    misses(slots, theirs, 0s) <= misses(slots, ours, 0s)
  require role_wait(slots, ours) <= wait, role_wait(slots, theirs) <= wait

  claim balance.is_as_even(headcounts(book, ours), headcounts(book, theirs))

  fills_one_each(slots, players, team, roles)
  fills_one_each(slots, players, team, rival)
  prove every end in 0..=slots.size { fills(slots[..end], theirs) <= fills(slots[..end], ours) }

  prove every rounds in 0..=max_players {
    every first_roles in 0..=book.roles.size {
      late_players(headcounts(book, ours), rounds, first_roles)
        <= late_players(headcounts(book, theirs), rounds, first_roles)
    }
  } by {
    fills_more_ahead(book, slots, ours, theirs, wait, 1, rounds, first_roles)
    fills_more_ahead(book, slots, ours, theirs, wait, 2, rounds, first_roles)
    fills_more_ahead(book, slots, ours, theirs, wait, 3, rounds, first_roles)
    ledgers_agree(slots, ours, theirs, wait, rounds, first_roles)
    late_slots_are_late_players(book, slots, players, team, roles, rounds, first_roles)
    late_slots_are_late_players(book, slots, players, team, rival, rounds, first_roles)
  }

  fewer_late_is_more_even(headcounts(book, ours), headcounts(book, theirs))
}

// The slots say the same about a lineup's team as `balance` does.
proof fn team_is_counted(
  book: Rulebook,
  slots: [Slot],
  players: [Player],
  lineup: group.Lineup,
  team: Int,
) {
  require book.is_well_formed(), are_slots_of(book, slots), players.size <= max_players

  spec cast = cast_of(players, roster(players.size, lineup.teams(), team), lineup.roles())
  spec counts = headcounts(book, cast)
  claim balance.headcounts(book, players, lineup, team) == counts
  claim balance.team_compromises(book, players, lineup, team) == misses(slots, cast, 0s)
  claim every wait: Duration {
    balance.allows_roles(book, counts, wait) == (role_wait(slots, cast) <= wait < schedule.endless)
  } by {
    if 0s <= wait < schedule.endless { slots_follow_rules(book, slots, cast, wait) }
  }

  prove every role: Role {
    lineup.seats[..players.size].count(seat => seat.team == team and seat.role == role)
      == holders(cast, role)
  }

  misses_are_compromises(book, slots, players, lineup, team, cast)
}

pub proof fn evenest_are_well_cast(
  book: Rulebook,
  slots: [Slot],
  players: [Player],
  lineup: group.Lineup,
  other: group.Lineup,
  team: Int,
) {
  require book.is_well_formed(), are_slots_of(book, slots)
  require are_accepted(players, other.roles()), other.teams() == lineup.teams()

  spec members = roster(players.size, lineup.teams(), team)
  spec ours = cast_of(players, members, lineup.roles())

  require are_fittest(lineup.roles(), slots, players, members),
    are_evenest(lineup.roles(), book, slots, players, members)
  require role_wait(slots, ours) < schedule.endless

  claim balance.is_as_well_cast(book, players, lineup, other, team)

  team_is_counted(book, slots, players, lineup, team)
  team_is_counted(book, slots, players, other, team)
  prove is_no_worse(slots, ours, cast_of(players, members, other.roles()))
  prove balance.allows_roles(book, headcounts(book, ours), role_wait(slots, ours))
}
