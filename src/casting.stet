// Gives roles to a team's players, loosening the role rules as little as that team allows.
//
// The rules compile to a list of slots, such as "the second healer". The slots that have to be
// filled come first, starting with those that stay required for longest, and then come the others
// in the order that they open. So after any wait, the required slots are a prefix of the list, and
// so are the open ones. Filling the slots in order, and moving players to make room, fills as many
// of every prefix as can be filled. One pass therefore finds a team's shortest wait and its fewest
// compromises. Its most even roles take a pass in the order for that wait.

part proofs/evenness, proofs/filling, proofs/limits, proofs/orders, proofs/recruiting, proofs/slots

import ./balance
import ./group { Player, PlayerSet, Position, Teams, roster }
import ./parser { BadRules }
import ./rulebook { Measure, Role, Rulebook, TeamCount, max_players }
import ./schedule

// The role rules, compiled.
pub type RoleRules { pub readonly slots: List<Slot>, orders: SlotOrders }

// For each wait above zero that a team's roles can need, the slots in the order that suits it.
type SlotOrders = Map<Duration, List<Slot>>

// A team's Fit takes only the slots, and its best roles take the orders too.
pub spec fn RoleRules.has_orders(self) -> Bool {
  are_sorted(@slots) and are_orders_of(@slots, @orders)
}

pub fn RoleRules.new(book: Rulebook) -> RoleRules fails BadRules {
  claim if succeeds { are_slots_of(book, result.slots) and result.has_orders() }

  slots = compile_slots(book)
  orders = compile_orders(slots)
  RoleRules { slots, orders }
}

// Returns these rules without those on the measures that come after `last`. They're only used to
// find a team's Fit, so they're spared the orders, which can take megabytes.
pub fn RoleRules.up_to(self, last: Measure) -> RoleRules {
  proved require last is :team_size | :team_size_gap | :role(_) | :party_gap
  claim every book: Rulebook {
    if are_slots_of(book, @slots) { are_slots_of(book.up_to(last), result.slots) }
  } by {
    lifting_makes_slots(book, last, @slots, result.slots)
  }

  var lifted = @slots.map(slot => slot.up_to(last))
  sort(edit lifted)
  RoleRules { slots: lifted, orders: SlotOrders() }
}

fn RoleRules.order_for(self, wait: Duration) -> [Slot] {
  proved require wait == 0s or @orders.has(wait)

  if wait == 0s { @slots } else { @orders[wait] }
}

// The place of a team's nth player in some role.
pub type Slot { role: Role, nth: Int, required_until: Duration, open_from: Duration }

// Returns the wait at which a slot stops being required, or opens.
fn Slot.step(self) -> Duration { max(@required_until, @open_from) }

spec fn Slot.is_from(self, book: Rulebook) -> Bool {
  @role < book.roles.size
    and 1 <= @nth <= max_players + 1
    and @required_until == book.wait_for_bound(:role(@role), :at_least, @nth - 1)
    and @open_from == book.wait_for_bound(:role(@role), :at_most, @nth)
}

spec fn slot_count(slots: [Slot], role: Int) -> Int { slots.count(slot => slot.role == role) }

// Whether each role's slots are numbered from 1, in the order that they come.
spec fn are_numbered(slots: [Slot]) -> Bool {
  every at, slot in slots { slot.nth == slot_count(slots[..at], slot.role) + 1 }
}

// Whether the required slots and the open ones are both prefixes, after any wait.
spec fn are_in_order(slots: [Slot]) -> Bool {
  every at, slot in slots {
    min(slot.required_until, slot.open_from) == 0s and every earlier in 0..at {
      slots[earlier].required_until >= slot.required_until
        and slots[earlier].open_from <= slot.open_from
    }
  }
}

pub spec fn are_slots_of(book: Rulebook, slots: [Slot]) -> Bool {
  opaque
  are_numbered(slots)
    and are_in_order(slots)
    and are_sorted(slots)
    and (every slot in slots { slot.is_from(book) })
    and every role in 0..book.roles.size { slot_count(slots, role) == max_players + 1 }
}

fn compile_slots(book: Rulebook) -> List<Slot> fails BadRules {
  claim if succeeds { are_slots_of(book, result) }

  var slots = List<Slot>()
  for role, name in book.roles {
    invariant are_listed(book, slots) and slots.size == role * (max_players + 1)

    // The extra slot is never filled. It stands for a minimum that no team can reach.
    for nth in 1..=max_players + 1 {
      required_until = book.wait_for_bound(:role(role), :at_least, nth - 1)
      open_from = book.wait_for_bound(:role(role), :at_most, nth)
      if required_until > 0s and open_from > 0s {
        fail BadRules { line: none, reason: "the minimum for `{name}` starts above its maximum" }
      }

      slots.push(Slot { role, nth, required_until, open_from })
    }
  }

  spec listed = slots
  proof listed_are_complete(book, listed)
  sort(edit slots)
  proof sorting_makes_slots(book, listed, slots)
  slots
}

fn Slot.up_to(self, last: Measure) -> Slot {
  if last is :party_gap or (last is :role(role) and @role <= role) { return self }
  Slot { ..self, required_until: 0s, open_from: 0s }
}

// These are sorted in advance, so that judging a group needs no sort and no memory.
fn compile_orders(slots: [Slot]) -> SlotOrders {
  claim are_orders_of(slots, result)

  var orders = SlotOrders()
  for at, slot in slots {
    invariant every done in slots[..at] { done.step() <= 0s or orders.has(done.step()) }

    wait = slot.step()
    if wait > 0s and not orders.has(wait) { orders[wait] = delayed_to(slots, wait) }
  }

  orders
}

// Returns the slots that there would be if each step before `wait` came at `wait`. A team that
// needs that long gains nothing from an earlier step, so it shouldn't favor that step's role.
fn delayed_to(slots: [Slot], wait: Duration) -> List<Slot> {
  claim is_order_for(result, slots, wait)

  var delayed = slots.map(slot => slot.delayed_to(wait))
  sort(edit delayed)
  delayed
}

fn Slot.delayed_to(self, wait: Duration) -> Slot {
  Slot {
    ..self,
    required_until: if @required_until > 0s { max(@required_until, wait) } else { 0s },
    open_from: if @open_from > 0s { max(@open_from, wait) } else { 0s },
  }
}

// Where the rules don't care, every role gets one player before any gets two.
fn sort(edit slots: [Slot]) {
  slots.sort_by(slot => (-slot.required_until, slot.open_from, slot.nth, slot.role))
}

// A role for each player in a group.
pub type Roles = [Role; max_players]

pub spec fn are_accepted(players: [Player], roles: Roles) -> Bool {
  players.size <= max_players
    and every at in 0..players.size { (players[at].roles >> roles[at]) & 1 == 1 }
}

// Returns the first role that each player accepts, for `cast_team` to improve on.
pub fn first_accepted(players: [Player]) -> Roles {
  require players.size <= max_players, players.all(player => player.roles != 0)
  claim are_accepted(players, result)

  var roles: Roles = [0; max_players]
  for at, player in players { roles[at] = player.roles.trailing_zeros() }
  roles
}

// The shortest wait after which each team can meet the role rules.
pub type RoleWaits = [Duration; max_players]

// Returns everyone's role, once the teams are settled.
pub fn RoleRules.cast_teams(
  self,
  players: [Player],
  teams: Teams,
  count: TeamCount,
  waits: RoleWaits,
) -> Roles {
  require players.size <= max_players, players.all(player => player.roles != 0)
  proved require @has_orders(), can_seat(@slots, players)
  proved require are_role_waits(waits, @slots, players, teams, count)
  claim are_accepted(players, result)
  claim every book: Rulebook {
    if are_slots_of(book, @slots) { are_best_roles(result, book, @slots, players, teams, count) }
  }

  var rosters = [PlayerSet {}; max_players]
  for at in 0..players.size {
    invariant every team in 0..max_players {
      every other: Position {
        rosters[team].has(other) == (other < at and teams[other] == team)
      }
    }

    rosters[teams[at]].add(at)
  }

  spec known = some_fittest_roles(@slots, players, teams, count)
  var roles = first_accepted(players)
  for team, members in rosters[..count] {
    invariant are_accepted(players, roles)
    invariant every book: Rulebook {
      if are_slots_of(book, @slots) { are_best_roles(roles, book, @slots, players, teams, team) }
    }

    proof group.same_members(members, roster(players.size, teams, team))
    proof each_wait_has_an_order(self, players, members, waits[team], known)
    spec before = roles
    _ = cast_team(@order_for(waits[team]), players, members, edit roles)
    prove every book: Rulebook {
      if are_slots_of(book, @slots) {
        are_best_roles(roles, book, @slots, players, teams, team + 1)
      }
    } by {
      its_own_order_is_best(
        book,
        @slots,
        @order_for(waits[team]),
        players,
        members,
        waits[team],
        known,
        roles,
      )
      one_more_team(book, @slots, players, teams, team, before, roles)
    }
  }

  roles
}

// Returns the role of each of a team's players who isn't idle, and none for everyone else.
spec fn cast_so_far(players: [Player], team: PlayerSet, roles: Roles, idle: PlayerSet) -> [Role?] {
  opaque

  require players.size <= max_players
  claim result.size == players.size
  claim every at in 0..players.size {
    result[at] == if team.has(at) and not idle.has(at) { roles[at] } else { none }
  }

  range_list(0, players.size)
    .map(at => if team.has(at) and not idle.has(at) { some(roles[at]) } else { none })
}

pub spec fn holders(cast: [Role?], role: Role) -> Int { cast.count(part => part == role) }

// Returns the role of each of a team's players, and none for everyone else.
pub spec fn cast_of(players: [Player], team: PlayerSet, roles: Roles) -> [Role?] {
  require players.size <= max_players

  cast_so_far(players, team, roles, PlayerSet {})
}

spec fn Slot.is_filled_by(self, cast: [Role?]) -> Bool { holders(cast, @role) >= @nth }

spec fn Slot.wait_for(self, cast: [Role?]) -> Duration {
  if @is_filled_by(cast) { @open_from } else { @required_until }
}

// The slots that are required and empty, or closed and filled, after `wait`.
pub spec fn misses(slots: [Slot], cast: [Role?], wait: Duration) -> Int {
  slots.count(slot => slot.wait_for(cast) > wait)
}

// The wait after which a cast misses nothing.
pub spec fn role_wait(slots: [Slot], cast: [Role?]) -> Duration {
  claim result >= 0s
  claim every slot in slots { slot.wait_for(cast) <= result }
  claim result == 0s or any slot in slots { slot.wait_for(cast) == result }

  last = slots.last() else return 0s
  max(role_wait(slots[..slots.size - 1], cast), last.wait_for(cast))
}

pub spec fn is_fit_of(fit: Fit, slots: [Slot], cast: [Role?]) -> Bool {
  fit.wait == role_wait(slots, cast) and fit.compromises == misses(slots, cast, 0s)
}

// Whether no roles that the team's players accept are allowed sooner, or make fewer compromises.
pub spec fn is_unbeaten(fit: Fit, slots: [Slot], players: [Player], team: PlayerSet) -> Bool {
  opaque
  every rival: Roles {
    if are_accepted(players, rival) {
      cast = cast_of(players, team, rival)
      fit.wait <= role_wait(slots, cast) and fit.compromises <= misses(slots, cast, 0s)
    }
  }
}

// Whether roles have the best Fit that the team can get. Its best roles are the most even of these.
pub spec fn are_fittest(roles: Roles, slots: [Slot], players: [Player], team: PlayerSet) -> Bool {
  players.size <= max_players and any fit: Fit {
    is_fit_of(fit, slots, cast_of(players, team, roles)) and is_unbeaten(fit, slots, players, team)
  }
}

// Whether each of the first `count` teams has its best roles.
pub spec fn are_best_roles(
  roles: Roles,
  book: Rulebook,
  slots: [Slot],
  players: [Player],
  teams: Teams,
  count: Int,
) -> Bool {
  opaque
  players.size <= max_players and every team in 0..count {
    members = roster(players.size, teams, team)
    are_fittest(roles, slots, players, members)
      and are_evenest(roles, book, slots, players, members)
  }
}

// Whether the slots are in order, and have room for everyone in any role that they accept.
pub spec fn can_seat(slots: [Slot], players: [Player]) -> Bool {
  opaque
  are_numbered(slots) and are_in_order(slots) and every player in players {
    player.roles != 0 and every role: Role {
      if player.accepts(role) { slot_count(slots, role) > max_players }
    }
  }
}

// How well a team's roles suit the role rules.
pub data Fit {
  // The wait after which the rules allow them.
  wait: Duration = 0s,
  // The players by which they miss the starting minimums and maximums.
  compromises: Size = 0,
}

pub proof fn slots_seat_any_group(book: Rulebook, slots: [Slot], players: [Player]) {
  require are_slots_of(book, slots), group.is_valid(book, players)
  claim can_seat(slots, players)
}

// Sets the roles of one team's players.
pub fn cast_team(slots: [Slot], players: [Player], team: PlayerSet, edit roles: Roles) -> Fit {
  require players.size <= max_players
  claim if are_accepted(players, old roles) { are_accepted(players, roles) }
  claim every at: Position { team.has(at) or roles[at] == (old roles)[at] }
  claim if can_seat(slots, players) {
    is_fit_of(result, slots, cast_of(players, team, roles))
      and is_unbeaten(result, slots, players, team)
      and fills_first(slots, players, team, cast_of(players, team, roles))
  }

  // Once a slot can't be filled, no later slot of its role can.
  var fillable: u64 = 0
  for at, player in players {
    invariant every role: Role {
      every done in 0..at {
        if team.has(done) and players[done].accepts(role) { has_role(fillable, role) }
      }
    }

    if team.has(at) { fillable |= player.roles }
  }

  var idle = team, fit = Fit {}
  spec var stuck = PlayerSet {}
  spec var done = 0
  proof nobody_is_cast(slots, players, team, roles, fillable)
  for at, slot in slots {
    invariant done == at and only_shrinks(team, idle)
    invariant if can_seat(slots, players) {
      is_best_so_far(
        slots[..done],
        players,
        team,
        cast_so_far(players, team, roles, idle),
        fillable,
        fit,
      )
    }

    if idle.is_empty() and slot.required_until == 0s { break }

    spec before = Progress { cast: cast_so_far(players, team, roles, idle), fillable, fit }
    role_bit = u64(1) << slot.role
    var movable = team
    is_filled =
      fillable & role_bit != 0 and recruit(slot.role, players, edit idle, edit movable, edit roles)
    if not is_filled { fillable &= ~role_bit }
    spec stuck = if is_filled {
      stuck
    } else {
      also_stuck(players, team, stuck, movable, roles, slot.role)
    }

    prove are_ruled_out(players, team, stuck, roles, idle, fillable)

    wait = if is_filled { slot.open_from } else { slot.required_until }
    if wait > 0s {
      fit = Fit { wait: max(fit.wait, wait), compromises: fit.compromises + 1 }
    }

    spec done += 1
    proof if can_seat(slots, players) {
      after = Progress { cast: cast_so_far(players, team, roles, idle), fillable, fit }
      one_more_slot(slots, at, before, after, is_filled)
      stays_best(slots, at, players, team, stuck, roles, idle, before, after)
    }
  }

  proof if can_seat(slots, players) {
    all_are_cast(slots, done, players, team, stuck, roles, idle, fillable, fit)
  }

  fit
}

// Finds one more player for a role: an idle one, or else one whose own role can be refilled.
fn recruit(
  role: Role,
  players: [Player],
  edit idle: PlayerSet,
  edit movable: PlayerSet,
  edit roles: Roles,
) -> Bool {
  require players.size <= max_players
  claim if are_accepted(players, old roles) { are_accepted(players, roles) }
  claim movable.bits <= old movable.bits
  claim only_shrinks(old idle, idle) and only_shrinks(old movable, movable)
  claim every at: Position {
    (old idle).has(at) or (old movable).has(at) or roles[at] == (old roles)[at]
  }

  // If it succeeds, the role has one more player, and every other has as many as before.
  claim every team: PlayerSet {
    if result and only_shrinks(team, old idle) and only_shrinks(team, old movable) {
      adds_one(
        cast_so_far(players, team, old roles, old idle),
        cast_so_far(players, team, roles, idle),
        role,
      )
    }
  }

  // If it fails, it has tried everyone who could take this role, or take over from one of them.
  claim if not result {
    idle == old idle
      and roles == old roles
      and is_exhausted(players, idle, movable, roles, role)
      and every at in 0..players.size {
        if (old movable).has(at) and not movable.has(at) {
          not idle.has(at) and is_exhausted(players, idle, movable, roles, roles[at])
        }
      }
  }

  // It never moves a player who is stuck.
  claim every team: PlayerSet {
    every stuck: PlayerSet {
      if only_shrinks(team, old idle)
          and only_shrinks(team, old movable)
          and are_stuck(players, team, stuck, old roles, old idle) {
        not (result and is_confined(players, team, stuck, role)) and every at in 0..players.size {
          if stuck.has(at) { roles[at] == (old roles)[at] }
        }
      }
    }
  }

  claim terminates
  decreases movable.bits

  for at, player in players {
    // Nothing changes until a player is found.
    invariant idle == old idle and roles == old roles

    if idle.has(at) and player.accepts(role) {
      idle.remove(at)
      roles[at] = role
      proof recasting_counts(players, old roles, old idle, roles, idle, at)
      return true
    }
  }

  for at, player in players {
    invariant movable.bits <= old movable.bits and only_shrinks(old movable, movable)
    invariant idle == old idle and roles == old roles

    // Everyone so far who could take the role has been tried, or has it already.
    invariant every tried in 0..at {
      if players[tried].accepts(role) { not movable.has(tried) or roles[tried] == role }
    }

    invariant every tried in 0..players.size {
      if (old movable).has(tried) and not movable.has(tried) {
        not idle.has(tried) and is_exhausted(players, idle, movable, roles, roles[tried])
      }
    }

    if not movable.has(at) or not player.accepts(role) or roles[at] == role { continue }
    spec untried = movable
    movable.remove(at)
    vacated = roles[at]
    if recruit(vacated, players, edit idle, edit movable, edit roles) {
      spec refilled = roles
      roles[at] = role
      proof recasting_counts(players, refilled, idle, roles, idle, at)
      return true
    }

    // Roles that had nobody left to try still have nobody, and nor has the one that was vacated.
    prove every tried in 0..players.size {
      if (old movable).has(tried) and not movable.has(tried) {
        not idle.has(tried) and is_exhausted(players, idle, movable, roles, roles[tried])
      }
    } by {
      if not untried.has(tried) {
        // This player was tried in an earlier pass.
        stays_exhausted(players, idle, untried, movable, roles, roles[tried])
      }
    }
  }

  false
}
