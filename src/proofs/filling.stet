// Shows that filling the slots in order gives a team its fittest roles. No other roles fill more of
// any prefix of the slots, because the roles that ran out of players have all the players who
// accept them.

part of casting

spec fn has_role(roles: u64, role: Role) -> Bool { (roles >> role) & 1 == 1 }

spec fn fills(slots: [Slot], cast: [Role?]) -> Int { slots.count(slot => slot.is_filled_by(cast)) }

spec data Progress { cast: List<Role?>, fillable: u64, fit: Fit }

// Whether each role that isn't fillable is only accepted by players who are stuck.
spec fn are_ruled_out(
  players: [Player],
  team: PlayerSet,
  stuck: PlayerSet,
  roles: Roles,
  idle: PlayerSet,
  fillable: u64,
) -> Bool {
  require players.size <= max_players

  are_stuck(players, team, stuck, roles, idle) and every role: Role {
    has_role(fillable, role) or is_confined(players, team, stuck, role)
  }
}

// Adds the players who accept a role that `recruit` has just failed to fill or refill.
spec fn also_stuck(
  players: [Player],
  team: PlayerSet,
  stuck: PlayerSet,
  movable: PlayerSet,
  roles: Roles,
  role: Role,
) -> PlayerSet {
  require players.size <= max_players

  group.set_of(
    max_players,
    at => at < players.size
      and (stuck.has(at)
        or (team.has(at)
          and (players[at].accepts(role) or any tried in 0..min(players.size, max_players) {
            team.has(tried) and not movable.has(tried) and players[at].accepts(roles[tried])
          }))),
  )
}

// Whether the cast fills only these slots, and all of those whose role is fillable.
spec fn keeps_up(slots: [Slot], cast: [Role?], fillable: u64) -> Bool {
  every role: Role {
    holders(cast, role) <= slot_count(slots, role)
      and (not has_role(fillable, role) or holders(cast, role) == slot_count(slots, role))
  }
}

spec fn fills_most(slots: [Slot], players: [Player], team: PlayerSet, cast: [Role?]) -> Bool {
  opaque
  every rival: Roles {
    if are_accepted(players, rival) {
      fills(slots, cast_of(players, team, rival)) <= fills(slots, cast)
    }
  }
}

spec fn fills_first(slots: [Slot], players: [Player], team: PlayerSet, cast: [Role?]) -> Bool {
  opaque
  every end in 0..=slots.size { fills_most(slots[..end], players, team, cast) }
}

spec fn is_best_so_far(
  slots: [Slot],
  players: [Player],
  team: PlayerSet,
  cast: [Role?],
  fillable: u64,
  fit: Fit,
) -> Bool {
  opaque
  keeps_up(slots, cast, fillable)
    and is_fit_of(fit, slots, cast)
    and every end in 0..=slots.size { fills_most(slots[..end], players, team, cast) }
}

proof fn nobody_is_cast(
  slots: [Slot],
  players: [Player],
  team: PlayerSet,
  roles: Roles,
  fillable: u64,
) {
  require players.size <= max_players
  claim is_best_so_far(
    slots[..0],
    players,
    team,
    cast_so_far(players, team, roles, team),
    fillable,
    Fit {},
  )
}

proof fn count_numbered(slots: [Slot], role: Role, nth: Int) {
  require are_numbered(slots)
  decreases slots.size
  claim slots.count(slot => slot.role == role and slot.nth == nth)
    == Int(1 <= nth <= slot_count(slots, role))

  if slots.size > 0 { count_numbered(slots[..slots.size - 1], role, nth) }
}

proof fn numbers_are_in_range(slots: [Slot], end: Size) {
  require are_numbered(slots), end <= slots.size
  claim are_numbered(slots[..end])
  claim every at, slot in slots {
    slot.nth >= 1 and (at < end) == (slot.nth <= slot_count(slots[..end], slot.role))
  }
}

proof fn one_more_holder(
  slots: [Slot],
  before: [Role?],
  after: [Role?],
  role: Role,
  test: fn(Role) -> Bool,
) {
  require adds_one(before, after, role), test(role)
  decreases slots.size

  spec nth = holders(after, role)
  claim slots.count(slot => test(slot.role) and slot.is_filled_by(after))
    == slots.count(slot => test(slot.role) and slot.is_filled_by(before))
      + slots.count(slot => slot.role == role and slot.nth == nth)

  if slots.size > 0 {
    one_more_holder(slots[..slots.size - 1], before, after, role, test)
  }
}

// Each player fills one slot at most, and exactly one if their role has room.
proof fn one_slot_each(slots: [Slot], cast: [Role?], test: fn(Role) -> Bool) {
  require are_numbered(slots)
  decreases cast.size

  spec filled = slots.count(slot => test(slot.role) and slot.is_filled_by(cast))
  spec playing = cast.count(part => part is some(role) and test(role))
  claim filled <= playing
  claim if every role: Role { holders(cast, role) <= slot_count(slots, role) } { filled == playing }

  if cast.size == 0 { return }
  others = cast[..cast.size - 1]
  one_slot_each(slots, others, test)

  if cast[cast.size - 1] is some(role) and test(role) {
    nth = holders(cast, role)
    count_numbered(slots, role, nth)
    one_more_holder(slots, others, cast, role, test)
  }
}

proof fn same_fills(slots: [Slot], a: [Role?], b: [Role?]) {
  require every slot in slots { slot.is_filled_by(a) == slot.is_filled_by(b) }
  claim fills(slots, a) == fills(slots, b)
  claim role_wait(slots, a) == role_wait(slots, b) and misses(slots, a, 0s) == misses(slots, b, 0s)
}

proof fn one_more_slot(
  slots: [Slot],
  at: Size,
  before: Progress,
  after: Progress,
  is_filled: Bool,
) {
  require are_numbered(slots), at < slots.size

  spec slot = slots[at]
  spec wait = if is_filled { slot.open_from } else { slot.required_until }

  require keeps_up(slots[..at], before.cast, before.fillable),
    is_fit_of(before.fit, slots[..at], before.cast)
  require if is_filled {
    has_role(before.fillable, slot.role) and adds_one(before.cast, after.cast, slot.role)
  } else {
    after.cast == before.cast
  }

  require after.fillable
    == if is_filled { before.fillable } else { before.fillable & ~(u64(1) << slot.role) }
  require after.fit.wait == max(before.fit.wait, wait),
    after.fit.compromises == before.fit.compromises + Int(wait > 0s)

  claim keeps_up(slots[..at + 1], after.cast, after.fillable)
    and is_fit_of(after.fit, slots[..at + 1], after.cast)
  claim every earlier in slots[..at] {
    earlier.is_filled_by(before.cast) == earlier.is_filled_by(after.cast)
  }

  numbers_are_in_range(slots, at)
  same_fills(slots[..at], before.cast, after.cast)
}

proof fn no_rival_fills_more(
  slots: [Slot],
  players: [Player],
  team: PlayerSet,
  stuck: PlayerSet,
  roles: Roles,
  idle: PlayerSet,
  fillable: u64,
  rival: Roles,
) {
  require are_accepted(players, rival), are_numbered(slots)

  spec ours = cast_so_far(players, team, roles, idle)
  spec theirs = cast_of(players, team, rival)

  require are_ruled_out(players, team, stuck, roles, idle, fillable),
    keeps_up(slots, ours, fillable)

  claim fills(slots, theirs) <= fills(slots, ours)

  // In the confined roles, the rival can't use more than the stuck players.
  one_slot_each(slots, ours, role => is_confined(players, team, stuck, role))
  one_slot_each(slots, theirs, role => is_confined(players, team, stuck, role))
  count_pairwise(
    theirs,
    ours,
    part => part is some(role) and is_confined(players, team, stuck, role),
  )

  // In the others, every slot is filled.
  numbers_are_in_range(slots, slots.size)
  prove every slot in slots {
    is_confined(players, team, stuck, slot.role) or slot.is_filled_by(ours)
  }

  prove fills(slots, theirs)
    <= slots.count(slot => not is_confined(players, team, stuck, slot.role)) + slots.count(
      slot => is_confined(players, team, stuck, slot.role) and slot.is_filled_by(theirs)
    )
  prove fills(slots, ours)
    == slots.count(slot => not is_confined(players, team, stuck, slot.role)) + slots.count(
      slot => is_confined(players, team, stuck, slot.role) and slot.is_filled_by(ours)
    )
}

proof fn count_pairwise(a: [Role?], b: [Role?], test: fn(Role?) -> Bool) {
  require a.size == b.size,
    every at in 0..a.size {
      if test(a[at]) { test(b[at]) }
    }

  decreases a.size
  claim a.count(test) <= b.count(test)

  if a.size > 0 { count_pairwise(a[..a.size - 1], b[..a.size - 1], test) }
}

proof fn stays_best(
  slots: [Slot],
  at: Size,
  players: [Player],
  team: PlayerSet,
  stuck: PlayerSet,
  roles: Roles,
  idle: PlayerSet,
  before: Progress,
  after: Progress,
) {
  require players.size <= max_players, are_numbered(slots), at < slots.size
  require after.cast == cast_so_far(players, team, roles, idle)
  require is_best_so_far(slots[..at], players, team, before.cast, before.fillable, before.fit)
  require are_ruled_out(players, team, stuck, roles, idle, after.fillable)
  require keeps_up(slots[..at + 1], after.cast, after.fillable),
    is_fit_of(after.fit, slots[..at + 1], after.cast)
  require every earlier in slots[..at] {
    earlier.is_filled_by(before.cast) == earlier.is_filled_by(after.cast)
  }

  claim is_best_so_far(slots[..at + 1], players, team, after.cast, after.fillable, after.fit)

  prove every end in 0..=at { fills_most(slots[..end], players, team, after.cast) } by {
    prove fills_most(slots[..at][..end], players, team, before.cast)
  }

  prove every rival: Roles {
    if are_accepted(players, rival) {
      fills(slots[..at + 1], cast_of(players, team, rival)) <= fills(slots[..at + 1], after.cast)
    }
  } by {
    no_rival_fills_more(slots[..at + 1], players, team, stuck, roles, idle, after.fillable, rival)
  }
}

// Accepted roles fill one slot for each of the team's players.
proof fn fills_one_each(slots: [Slot], players: [Player], team: PlayerSet, rival: Roles) {
  require are_accepted(players, rival), can_seat(slots, players)

  spec cast = cast_of(players, team, rival)
  claim fills(slots, cast) == cast.count(part => part is not none)

  prove every role: Role { holders(cast, role) <= slot_count(slots, role) }

  one_slot_each(slots, cast, _ => true)
}

// Since the required slots and the open ones are prefixes, filling more of each prefix misses
// fewer.
proof fn fewer_misses(slots: [Slot], ours: [Role?], theirs: [Role?], wait: Duration) {
  require are_in_order(slots), wait >= 0s, fills(slots, ours) <= fills(slots, theirs)
  require every end in 0..=slots.size { fills(slots[..end], theirs) <= fills(slots[..end], ours) }
  claim misses(slots, ours, wait) <= misses(slots, theirs, wait)

  required = slots.find_where(slot => slot.required_until <= wait) else slots.size
  open = slots.find_where(slot => slot.open_from > wait) else slots.size

  count_misses(slots, ours, wait, required, open)
  count_misses(slots, theirs, wait, required, open)
}

proof fn count_misses(slots: [Slot], cast: [Role?], wait: Duration, required: Size, open: Size) {
  require required <= open <= slots.size
  require every at, slot in slots {
    (slot.required_until > wait) == (at < required) and (slot.open_from <= wait) == (at < open)
  }

  claim misses(slots, cast, wait)
    == required - fills(slots[..required], cast) + fills(slots, cast) - fills(slots[..open], cast)

  prove misses(slots[..required], cast, wait) == required - fills(slots[..required], cast)
  prove misses(slots[open..], cast, wait) == fills(slots[open..], cast)
}

proof fn beats_rival(
  slots: [Slot],
  done: Size,
  players: [Player],
  team: PlayerSet,
  roles: Roles,
  rival: Roles,
) {
  require are_accepted(players, rival), can_seat(slots, players), done <= slots.size

  spec ours = cast_of(players, team, roles)
  spec theirs = cast_of(players, team, rival)

  require every role: Role { holders(ours, role) <= slot_count(slots[..done], role) }
  require every end in 0..=done { fills_most(slots[..end], players, team, ours) }

  claim role_wait(slots, ours) <= role_wait(slots, theirs)
    and misses(slots, ours, 0s) <= misses(slots, theirs, 0s)
  claim every end in 0..=slots.size { fills(slots[..end], theirs) <= fills(slots[..end], ours) }

  one_slot_each(slots, ours, _ => true)
  one_slot_each(slots[..done], ours, _ => true)
  fills_one_each(slots, players, team, rival)

  // Both casts have the same players.
  count_pairwise(theirs, ours, part => part is not none)
  prove every end in 0..=slots.size {
    fills(slots[..end], theirs) <= fills(slots[..end], ours)
  } by {
    // Past the slots that were looked at, all our players are counted already.
    if end > done { prove fills(slots[..end], theirs) <= fills(slots, theirs) }
  }

  fewer_misses(slots, ours, theirs, 0s)
  fewer_misses(slots, ours, theirs, role_wait(slots, theirs))
  prove misses(slots, theirs, role_wait(slots, theirs)) == 0
}

proof fn all_are_cast(
  slots: [Slot],
  done: Size,
  players: [Player],
  team: PlayerSet,
  stuck: PlayerSet,
  roles: Roles,
  idle: PlayerSet,
  fillable: u64,
  fit: Fit,
) {
  require players.size <= max_players, can_seat(slots, players), done <= slots.size
  require done == slots.size or (idle.is_empty() and slots[done].required_until == 0s)
  require are_ruled_out(players, team, stuck, roles, idle, fillable)
  require is_best_so_far(
    slots[..done],
    players,
    team,
    cast_so_far(players, team, roles, idle),
    fillable,
    fit,
  )

  spec cast = cast_of(players, team, roles)
  claim is_fit_of(fit, slots, cast) and is_unbeaten(fit, slots, players, team)
  claim fills_first(slots, players, team, cast)

  prove every at in 0..players.size { not (team.has(at) and idle.has(at)) } by {
    if done == slots.size {
      role = players[at].roles.trailing_zeros()
      prove players[at].accepts(role)
      prove holders(cast_so_far(players, team, roles, idle), role) <= max_players
      prove not has_role(fillable, role)
    }
  }

  prove cast_so_far(players, team, roles, idle) == cast

  // The slots after the last one that was looked at are empty, and aren't required.
  numbers_are_in_range(slots, done)
  prove every at in done..slots.size { slots[at].wait_for(cast) == 0s }
  prove misses(slots[done..], cast, 0s) == 0
  prove role_wait(slots, cast) == role_wait(slots[..done], cast)
  prove is_fit_of(fit, slots, cast)
  prove every end in 0..=done { fills_most(slots[..end], players, team, cast) } by {
    prove fills_most(slots[..done][..end], players, team, cast)
  }

  prove every rival: Roles {
    if are_accepted(players, rival) {
      fit.wait <= role_wait(slots, cast_of(players, team, rival))
        and fit.compromises <= misses(slots, cast_of(players, team, rival), 0s)
        and every end in 0..=slots.size {
          fills(slots[..end], cast_of(players, team, rival)) <= fills(slots[..end], cast)
        }
    }
  } by {
    beats_rival(slots, done, players, team, roles, rival)
  }
}
