// Shows that the order for a team's own wait gives it the same wait and compromises as any other.

part of casting

spec fn is_order_for(order: [Slot], slots: [Slot], wait: Duration) -> Bool {
  opaque
  is_permutation(order, slots.map(slot => slot.delayed_to(wait))) and are_sorted(order)
}

spec fn are_orders_of(slots: [Slot], orders: SlotOrders) -> Bool {
  opaque
  (every slot in slots { slot.step() <= 0s or orders.has(slot.step()) }) and every wait: Duration {
    if orders.get(wait) is some(order) { is_order_for(order, slots, wait) }
  }
}

// Whether this is the wait that a team needs with its fittest roles, whichever those are.
pub spec fn is_shortest_wait(
  wait: Duration,
  slots: [Slot],
  players: [Player],
  team: PlayerSet,
) -> Bool {
  opaque
  every roles: Roles {
    if are_accepted(players, roles) and are_fittest(roles, slots, players, team) {
      role_wait(slots, cast_of(players, team, roles)) == wait
    }
  }
}

pub spec fn are_role_waits(
  waits: RoleWaits,
  slots: [Slot],
  players: [Player],
  teams: Teams,
  count: TeamCount,
) -> Bool {
  opaque
  players.size <= max_players and every team in 0..count {
    is_shortest_wait(waits[team], slots, players, roster(players.size, teams, team))
  }
}

// Shows that the first `count` teams can all have their fittest roles at once.
pub spec fn some_fittest_roles(
  slots: [Slot],
  players: [Player],
  teams: Teams,
  count: Size,
) -> Roles {
  opaque

  require players.size <= max_players, can_seat(slots, players)
  decreases count
  claim are_accepted(players, result)
  claim every team in 0..count {
    are_fittest(result, slots, players, roster(players.size, teams, team))
  }

  if count == 0 { return first_accepted(players) }
  before = some_fittest_roles(slots, players, teams, count - 1)
  var roles = before
  _ = cast_team(slots, players, roster(players.size, teams, count - 1), edit roles)
  earlier_teams_keep_their_roles(players, teams, count - 1, before, roles)
  roles
}

proof fn earlier_teams_keep_their_roles(
  players: [Player],
  teams: Teams,
  team: Size,
  before: Roles,
  after: Roles,
) {
  require players.size <= max_players
  require every at: Position {
    roster(players.size, teams, team).has(at) or after[at] == before[at]
  }

  claim every done in 0..team {
    members = roster(players.size, teams, done)
    cast_of(players, members, after) == cast_of(players, members, before)
  }
}

proof fn one_more_team(
  book: Rulebook,
  slots: [Slot],
  players: [Player],
  teams: Teams,
  team: Size,
  before: Roles,
  after: Roles,
) {
  require players.size <= max_players, are_best_roles(before, book, slots, players, teams, team)

  spec members = roster(players.size, teams, team)

  require every at: Position { members.has(at) or after[at] == before[at] }
  require are_fittest(after, slots, players, members),
    are_evenest(after, book, slots, players, members)

  claim are_best_roles(after, book, slots, players, teams, team + 1)

  earlier_teams_keep_their_roles(players, teams, team, before, after)
}

proof fn each_wait_has_an_order(
  rules: RoleRules,
  players: [Player],
  team: PlayerSet,
  wait: Duration,
  known: Roles,
) {
  spec slots = rules.slots

  require rules.has_orders(), can_seat(slots, players), is_shortest_wait(wait, slots, players, team)
  require are_accepted(players, known), are_fittest(known, slots, players, team)

  claim (wait == 0s or rules.orders.has(wait)) and is_order_for(rules.order_for(wait), slots, wait)

  prove role_wait(slots, cast_of(players, team, known)) == wait
  if wait == 0s { prove slots.map(slot => slot.delayed_to(wait)) == slots }
}

proof fn count_delayed(slots: [Slot], wait: Duration, role: Role, below: Int) {
  require are_numbered(slots), below >= 1
  decreases slots.size
  claim count_below(slots.map(slot => slot.delayed_to(wait)), role, below)
    == min(below - 1, slot_count(slots, role))

  if slots.size > 0 { count_delayed(slots[..slots.size - 1], wait, role, below) }
}

// Whether a slot is one of the rulebook's roles', and has no step before `wait`.
spec fn Slot.is_delayed(self, book: Rulebook, wait: Duration) -> Bool {
  @role < book.roles.size
    and 1 <= @nth <= max_players + 1
    and min(@required_until, @open_from) == 0s
    and (@step() == 0s or @step() >= wait)
}

proof fn delaying_keeps_seats(
  book: Rulebook,
  slots: [Slot],
  order: [Slot],
  wait: Duration,
  players: [Player],
) {
  require are_slots_of(book, slots), is_order_for(order, slots, wait), can_seat(slots, players)
  claim can_seat(order, players) and every slot in order { slot.is_delayed(book, wait) }

  delayed = slots.map(slot => slot.delayed_to(wait))
  rules_grade_slots(book, slots)
  prove every slot in order { slot.is_delayed(book, wait) }
  prove every at in 0..order.size {
    order[at].nth == slot_count(order[..at], order[at].role) + 1
  } by {
    count_delayed(slots, wait, order[at].role, order[at].nth)
    is_numbered(delayed, order, at)
  }

  prove are_in_order(order)
}

proof fn delaying_keeps_misses(slots: [Slot], order: [Slot], wait: Duration, cast: [Role?]) {
  require is_order_for(order, slots, wait), wait >= 0s
  claim misses(order, cast, 0s) == misses(slots, cast, 0s)
  claim (role_wait(order, cast) <= wait) == (role_wait(slots, cast) <= wait)

  delayed = slots.map(slot => slot.delayed_to(wait))
  prove misses(delayed, cast, 0s) == misses(slots, cast, 0s)
  prove misses(delayed, cast, wait) == misses(slots, cast, wait)
  prove (misses(order, cast, wait) == 0) == (role_wait(order, cast) <= wait)
  prove (misses(slots, cast, wait) == 0) == (role_wait(slots, cast) <= wait)
}

// `known` is any of the team's fittest roles, which shows that the wait can be met.
proof fn its_own_order_is_best(
  book: Rulebook,
  slots: [Slot],
  order: [Slot],
  players: [Player],
  team: PlayerSet,
  wait: Duration,
  known: Roles,
  roles: Roles,
) {
  require are_slots_of(book, slots), is_order_for(order, slots, wait), can_seat(slots, players)
  require are_accepted(players, known), are_fittest(known, slots, players, team)
  require are_accepted(players, roles), is_shortest_wait(wait, slots, players, team)

  spec ours = cast_of(players, team, roles)

  // This is what `cast_team` claims of the order, and `delaying_keeps_seats` meets its condition.
  require if can_seat(order, players) {
    are_fittest(roles, order, players, team) and fills_first(order, players, team, ours)
  }

  claim are_fittest(roles, slots, players, team) and are_evenest(roles, book, slots, players, team)

  best = cast_of(players, team, known)
  prove role_wait(slots, best) == wait
  delaying_keeps_seats(book, slots, order, wait, players)
  delaying_keeps_misses(slots, order, wait, best)
  delaying_keeps_misses(slots, order, wait, ours)
  prove role_wait(order, ours) <= role_wait(order, best)
    and misses(order, ours, 0s) <= misses(order, best, 0s)
  prove role_wait(slots, ours) == wait and misses(slots, ours, 0s) == misses(slots, best, 0s)
  prove every rival: Roles {
    if are_accepted(players, rival) and is_no_worse(slots, cast_of(players, team, rival), ours) {
      balance.is_as_even(headcounts(book, ours), headcounts(book, cast_of(players, team, rival)))
    }
  } by {
    delaying_keeps_misses(slots, order, wait, cast_of(players, team, rival))
    no_rival_is_more_even(book, order, wait, players, team, roles, rival)
  }
}
