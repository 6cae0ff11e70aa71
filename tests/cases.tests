// Draws random rules and groups, to compare the library with the model.

import fair_match { Measure, Player, Role }
import random { Rng }
import ./model { Bonus, Limit, Operator, Preference, World, last_microsecond, last_step }

// The sizes of a case's numbers. Small ones make ties common, and large ones reach the ends of
// their types.
data Scale { skill: Int, middle_skill: Int, ping: Int, parties: List<u64>, party_chance: F64 }

// Any two of these that are cut to fewer bits may look alike.
const party_numbers: List<u64> = [
  0,
  1,
  2,
  1 << 8,
  1 << 16,
  1 << 32,
  (1 << 32) + 1,
  1 << 63,
  (1 << 63) - 1,
  u64.max_value(),
]

fn pick<T: Copy>(edit rng: Rng, options: [T]) -> T { options[rng.below(options.size)] }

fn random_scale(edit rng: Rng) -> Scale {
  skill = pick(edit rng, [1, 1, 100, (1 << 31) / 11])
  farthest = (1 << 31) - 11 * skill
  Scale {
    skill,
    middle_skill: pick(edit rng, [0, farthest, -farthest]),
    ping: pick(edit rng, [1, 1, 25, 1 << 29]),
    parties: rng.sample(party_numbers, rng.between(1, 5)),
    party_chance: pick(edit rng, [0.3, 0.3, 0.7]),
  }
}

// A stride that's negative makes a minimum, and one of zero an exact number.
fn random_limit(edit rng: Rng, measure: Measure, start: Int, stride: Int) -> Limit {
  is_hard = rng.chance(0.15)
  var values: List<Int?> = [if rng.chance(0.03) { none } else { start }]
  for step in 0..last_step {
    loosened = values[step].map(value => max(0, value + rng.below(2) * stride))
    values.push(if is_hard { values[0] } else if rng.chance(0.1) { none } else { loosened })
  }

  operator: Operator = if stride < 0 { :at_least } else if stride > 0 { :at_most } else { :exactly }
  Limit { measure, operator, is_hard, values }
}

// Each role has a tight minimum or maximum, which is lifted at a step of its own. So most teams
// need several rules to loosen, and then have a choice of roles.
fn random_role_limits(edit rng: Rng, roles: [Role]) -> List<Limit> {
  var limits = List<Limit>()
  for role in roles {
    limit = random_limit(edit rng, :role(role), rng.below(4), pick(edit rng, [-1, 1]))
    lifted_at = rng.between(1, last_step)
    values = List.filled_by(last_step + 1, step => if step < lifted_at {
      limit.values[step]
    } else {
      none
    })

    limits.push(Limit { ..limit, is_hard: false, values })
  }

  limits
}

// Half of the worlds have none. The lines come in any order, and a larger party may get less.
fn random_bonuses(edit rng: Rng, scale: Scale) -> List<Bonus> {
  sizes: List<Int> = pick(edit rng, [[2, 3, 4], List.filled_by(9, at => at + 2)])
  var bonuses = List<Bonus>()
  for size in rng.sample(sizes, if rng.chance(0.5) { 0 } else { rng.between(1, sizes.size) }) {
    amount = if rng.chance(0.1) { 1_000_000 } else { rng.below(min(8 * scale.skill, 1_000_000)) }
    bonuses.push(Bonus { size, amount })
  }

  bonuses
}

// Half of the worlds have none. A margin is often just enough for some region, or just too little.
fn random_preference(edit rng: Rng, scale: Scale, region_count: Int) -> Preference? {
  if rng.chance(0.5) { return none }
  margin = (rng.below(8) * scale.ping - rng.below(2)).clamp(0, 1000)
  Preference { region: rng.below(region_count), margin }
}

fn random_world(edit rng: Rng, scale: Scale, player_count: Int, team_count: Int) -> World {
  role_count = pick(edit rng, [1, 2, 3, 4, 33, 64])
  positions: List<Role> = [0, 1, 2, 3, 8, 16, 31, 32, 33, 63]
  popular_roles = rng.sample(positions.filter(role => role < role_count), rng.between(1, 4))

  size = player_count.ceil_div(team_count)
  var limits: List<Limit> = [
    random_limit(edit rng, :team_size, size - rng.below(2), -1),
    random_limit(edit rng, :team_size, size + rng.below(2), if rng.chance(0.2) { 0 } else { 1 }),
    random_limit(edit rng, :team_size_gap, rng.below(2), rng.between(1, 2)),
    random_limit(edit rng, :skill_spread, rng.between(12, 24) * scale.skill, 4 * scale.skill),
    random_limit(edit rng, :team_skill_gap, rng.below(3) * scale.skill, 2 * scale.skill),
    random_limit(edit rng, :team_skill_gap, rng.below(8 * scale.skill), scale.skill),
    random_limit(edit rng, :party_gap, rng.below(2), 1),
    random_limit(edit rng, :party_gap, rng.below(4), rng.below(3) + 1),
    random_limit(edit rng, :ping, rng.between(4, 9) * scale.ping, 2 * scale.ping),
  ]

  for role in popular_roles {
    minimum = rng.below(size / popular_roles.size + 2)
    if rng.chance(0.2) {
      limits.push(random_limit(edit rng, :role(role), minimum, 0))
    } else {
      limits.push(random_limit(edit rng, :role(role), minimum, -1))
      limits.push(random_limit(edit rng, :role(role), minimum + rng.below(2), 1))
    }
  }

  region_count = rng.between(1, 3)
  World {
    team_count,
    role_count,
    popular_roles,
    region_count,
    preference: random_preference(edit rng, scale, region_count),
    counts_longest_wait: rng.chance(0.5),
    // The longest puts the third step just before or just after the end of the clock.
    step_length: pick(edit rng, [1us, 1s, 1s, 1000 * 365 * 24h, last_microsecond * 1us / 3]),
    limits: rng.sample(limits, rng.below(limits.size + 1)),
    bonuses: random_bonuses(edit rng, scale),
  }
}

fn random_ping(edit rng: Rng, scale: Scale) -> u32? {
  if rng.chance(0.02) { none } else { u32(rng.below(8) * scale.ping) }
}

// A Player that owns its pings.
data Entrant { party: u64?, skill: i32, queued_at: Moment, roles: u64, pings: List<u32?> }

fn random_entrant(edit rng: Rng, scale: Scale, popular_roles: [Role], pings: [u32?]) -> Entrant {
  var roles: u64 = 0
  choices = rng.between(1, (1 << popular_roles.size) - 1)
  for at, role in popular_roles { roles |= u64((choices >> at) & 1) << role }

  Entrant {
    party: if rng.chance(scale.party_chance) { pick(edit rng, scale.parties) } else { none },
    skill: i32(scale.middle_skill + rng.between(-10, 10) * scale.skill + rng.below(scale.skill)),
    queued_at: Moment.epoch() + rng.between(-3000, 3000) * 1ms,
    roles,
    pings,
  }
}

pub type Case { pub readonly seed: Int, pub readonly world: World, entrants: List<Entrant> }

pub fn Case.players(self) -> List<Player> {
  var players = List<Player>()
  for entrant in @entrants {
    Entrant { party, skill, queued_at, roles, pings } = entrant
    players.push(Player { party, skill, queued_at, roles, pings })
  }

  players
}

// `friend_count` of the players are put in one party, on top of the parties that are drawn.
pub fn random_case(seed: Int, player_count: Int, team_count: Int, friend_count: Size = 0) -> Case {
  var rng = random.stream(seed, player_count * 100 + team_count)
  scale = random_scale(edit rng)
  world = random_world(edit rng, scale, player_count, team_count)
  pings = List.filled_by(
    player_count,
    _ => List.filled_by(world.region_count, _ => random_ping(edit rng, scale)),
  )
  var entrants = pings.map(row => random_entrant(edit rng, scale, world.popular_roles, row))
  for edit friend in entrants[..friend_count] { friend.party = 99 }
  rng.shuffle(edit entrants)
  Case { seed, world, entrants }
}

// Draws a case whose only limits are on roles.
pub fn random_role_case(seed: Int) -> Case {
  var rng = random.new(seed)
  team_count = rng.between(1, 2)
  player_count = rng.between(2, if team_count == 1 { 10 } else { 7 })
  scale = random_scale(edit rng)
  var world = random_world(edit rng, scale, player_count, team_count)
  world.limits = random_role_limits(edit rng, world.popular_roles)

  pings: List<u32?> = List.filled(world.region_count, 0)
  entrants =
    List.filled_by(player_count, _ => random_entrant(edit rng, scale, world.popular_roles, pings))
  Case { seed, world, entrants }
}
