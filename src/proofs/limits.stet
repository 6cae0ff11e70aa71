// Shows that the slots say the same about a team as the role rules do.

part of casting

pub proof fn slots_follow_rules(book: Rulebook, slots: [Slot], cast: [Role?], wait: Duration) {
  require book.is_well_formed(),
    are_slots_of(book, slots),
    cast.size <= max_players,
    0s <= wait < schedule.endless
  claim (role_wait(slots, cast) <= wait) == every role in 0..book.roles.size {
    book.allows(:role(role), :at_least, holders(cast, role), wait)
      and book.allows(:role(role), :at_most, holders(cast, role), wait)
  }

  if role_wait(slots, cast) <= wait {
    prove every role in 0..book.roles.size {
      book.allows(:role(role), :at_least, holders(cast, role), wait)
        and book.allows(:role(role), :at_most, holders(cast, role), wait)
    } by {
      role_is_allowed(book, slots, cast, role, wait)
    }
  } else if slots.first_where(slot => slot.wait_for(cast) > wait) is some(slot) {
    count = holders(cast, slot.role)
    prove slot.is_from(book)
    if slot.is_filled_by(cast) {
      rulebook.milder_waits_less(book, :role(slot.role), :at_most, slot.nth, count)
      prove not book.allows(:role(slot.role), :at_most, count, wait)
    } else {
      rulebook.milder_waits_less(book, :role(slot.role), :at_least, slot.nth - 1, count)
      prove not book.allows(:role(slot.role), :at_least, count, wait)
    }
  }
}

proof fn role_is_allowed(book: Rulebook, slots: [Slot], cast: [Role?], role: Role, wait: Duration) {
  require book.is_well_formed(),
    are_slots_of(book, slots),
    cast.size <= max_players,
    role < book.roles.size
  require role_wait(slots, cast) <= wait < schedule.endless

  spec count = holders(cast, role)
  claim book.allows(:role(role), :at_least, count, wait)
    and book.allows(:role(role), :at_most, count, wait)

  // The role's last filled slot is open, and its first empty one isn't required.
  count_numbered(slots, role, count)
  count_numbered(slots, role, count + 1)
  prove book.wait_for_bound(:role(role), :at_least, count) <= wait
  if count > 0 {
    prove book.wait_for_bound(:role(role), :at_most, count) <= wait
  }
}
