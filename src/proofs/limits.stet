// Shows that the slots say the same about a team as the role rules do.

part of casting

pub proof fn slots_follow_rules(book: Rulebook, slots: [Slot], cast: [Role?], wait: Duration) {
  require book.is_well_formed(),
    are_slots_of(book, slots),
    cast.size <= max_players,
    0s <= wait < schedule.endless
  claim (role_wait(slots, cast) <= wait) == every role in 0..book.roles.size {
    book.allows(:role(role), :at_least, holders(cast, role), wait)
      and book.allows(:role(role), :at_most, holders(cast, role), wait)
  }

  if role_wait(slots, cast) <= wait {
    prove every role in 0..book.roles.size {
      book.allows(:role(role), :at_least, holders(cast, role), wait)
        and book.allows(:role(role), :at_most, holders(cast, role), wait)
    } by {
      role_is_allowed(book, slots, cast, role, wait)
    }
  } else if slots.first_where(slot => slot.wait_for(cast) > wait) is some(slot) {
    count = holders(cast, slot.role)

    // The slot is either filled and over a maximum, or empty and needed for a minimum.
    if slot.is_filled_by(cast) {
      rulebook.milder_waits_less(book, :role(slot.role), :at_most, slot.nth, count)
    } else {
      rulebook.milder_waits_less(book, :role(slot.role), :at_least, slot.nth - 1, count)
    }
  }
}

proof fn role_is_allowed(book: Rulebook, slots: [Slot], cast: [Role?], role: Role, wait: Duration) {
  require book.is_well_formed(),
    are_slots_of(book, slots),
    cast.size <= max_players,
    role < book.roles.size
  require role_wait(slots, cast) <= wait < schedule.endless

  spec count = holders(cast, role)
  claim book.allows(:role(role), :at_least, count, wait)
    and book.allows(:role(role), :at_most, count, wait)

  // The role's last filled slot is open, and its first empty one isn't required.
  count_numbered(slots, role, count)
  count_numbered(slots, role, count + 1)
  prove book.wait_for_bound(:role(role), :at_least, count) <= wait
  if count > 0 {
    prove book.wait_for_bound(:role(role), :at_most, count) <= wait
  }
}

spec fn role_compromises(book: Rulebook, cast: [Role?], role: Role, slot_total: Int) -> Int {
  require slot_total <= max_players + 1

  range_list(1, slot_total + 1)
    .count(nth => balance.is_compromise(book, role, holders(cast, role), nth))
}

proof fn role_misses(book: Rulebook, slots: [Slot], cast: [Role?], role: Role) {
  require are_numbered(slots), every slot in slots { slot.is_from(book) }
  decreases slots.size
  claim slot_count(slots, role) <= max_players + 1
    and slots.count(slot => slot.role == role and slot.wait_for(cast) > 0s)
      == role_compromises(book, cast, role, slot_count(slots, role))

  last = slots.last() else return
  role_misses(book, slots[..slots.size - 1], cast, role)
  if last.role == role {
    prove last.nth == slot_count(slots, role)
    prove (last.wait_for(cast) > 0s)
      == balance.is_compromise(book, role, holders(cast, role), last.nth)
  }
}

proof fn misses_by_role(book: Rulebook, slots: [Slot], cast: [Role?], end: Size) {
  require are_slots_of(book, slots), end <= book.roles.size
  decreases end
  claim slots.count(slot => slot.role < end and slot.wait_for(cast) > 0s)
    == range_list(0, end).sum(role => role_compromises(book, cast, role, max_players + 1))

  if end == 0 { return }
  misses_by_role(book, slots, cast, end - 1)
  role_misses(book, slots, cast, end - 1)
  misses_of_one_more_role(slots, cast, end - 1)
}

proof fn misses_of_one_more_role(slots: [Slot], cast: [Role?], role: Role) {
  decreases slots.size
  claim slots.count(slot => slot.role < role + 1 and slot.wait_for(cast) > 0s)
    == slots.count(slot => slot.role < role and slot.wait_for(cast) > 0s)
      + slots.count(slot => slot.role == role and slot.wait_for(cast) > 0s)

  if slots.size > 0 { misses_of_one_more_role(slots[..slots.size - 1], cast, role) }
}

pub proof fn misses_are_compromises(
  book: Rulebook,
  slots: [Slot],
  players: [Player],
  lineup: group.Lineup,
  team: Int,
  cast: [Role?],
) {
  require are_slots_of(book, slots), players.size <= max_players
  require every role: Role {
    lineup.seats[..players.size].count(seat => seat.team == team and seat.role == role)
      == holders(cast, role)
  }

  claim misses(slots, cast, 0s) == balance.team_compromises(book, players, lineup, team)

  misses_by_role(book, slots, cast, book.roles.size)
  prove misses(slots, cast, 0s)
    == slots.count(slot => slot.role < book.roles.size and slot.wait_for(cast) > 0s)
}
