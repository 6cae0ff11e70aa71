// The terms of `recruit`'s claims.

part of casting

spec fn only_shrinks(before: PlayerSet, after: PlayerSet) -> Bool {
  every at: Position { before.has(at) or not after.has(at) }
}

spec fn adds_one(before: [Role?], after: [Role?], role: Role) -> Bool {
  every other: Role {
    holders(after, other) == holders(before, other) + Int(other == role)
  }
}

proof fn recasting(before: [Role?], after: [Role?], at: Size) {
  require at < before.size, after.size == before.size
  require every other in 0..before.size { other == at or after[other] == before[other] }
  claim every role: Role {
    holders(after, role) == holders(before, role) + Int(after[at] == role) - Int(before[at] == role)
  }
}

// Giving one player a role adds them to its count, and takes them from any that they had.
proof fn recasting_counts(
  players: [Player],
  roles_before: Roles,
  idle_before: PlayerSet,
  roles: Roles,
  idle: PlayerSet,
  at: Position,
) {
  require at < players.size <= max_players, not idle.has(at)
  require every other: Position {
    other == at
      or (roles[other] == roles_before[other] and idle.has(other) == idle_before.has(other))
  }

  claim every team: PlayerSet {
    every role: Role {
      if team.has(at) {
        holders(cast_so_far(players, team, roles, idle), role)
          == holders(cast_so_far(players, team, roles_before, idle_before), role)
            + Int(roles[at] == role)
            - Int(not idle_before.has(at) and roles_before[at] == role)
      }
    }
  } by {
    recasting(
      cast_so_far(players, team, roles_before, idle_before),
      cast_so_far(players, team, roles, idle),
      at,
    )
  }
}

// Whether nobody is left to try for a role.
spec fn is_exhausted(
  players: [Player],
  idle: PlayerSet,
  movable: PlayerSet,
  roles: Roles,
  role: Role,
) -> Bool {
  require players.size <= max_players

  every at, player in players {
    if player.accepts(role) {
      not idle.has(at) and (not movable.has(at) or roles[at] == role)
    }
  }
}

proof fn stays_exhausted(
  players: [Player],
  idle: PlayerSet,
  before: PlayerSet,
  movable: PlayerSet,
  roles: Roles,
  role: Role,
) {
  require players.size <= max_players,
    only_shrinks(before, movable),
    is_exhausted(players, idle, before, roles, role)
  claim is_exhausted(players, idle, movable, roles, role)
}

// Whether everyone on the team who accepts a role is among the stuck players.
spec fn is_confined(players: [Player], team: PlayerSet, stuck: PlayerSet, role: Role) -> Bool {
  every at in 0..min(players.size, max_players) {
    if team.has(at) and players[at].accepts(role) { stuck.has(at) }
  }
}

// Players are stuck if they all have roles that nobody else on the team accepts. However they swap,
// those roles can't gain a player between them.
spec fn are_stuck(
  players: [Player],
  team: PlayerSet,
  stuck: PlayerSet,
  roles: Roles,
  idle: PlayerSet,
) -> Bool {
  require players.size <= max_players

  every at in 0..players.size {
    if stuck.has(at) {
      team.has(at) and not idle.has(at) and is_confined(players, team, stuck, roles[at])
    }
  }
}
