// The players that a lobby proposes, and the lineup that it gets back.

import ./bonus { Bonuses, max_bonus }
import ./rulebook { GroupWait, Headcount, Role, Rulebook, TeamCount, max_players }

pub data Player {
  // Friends who queued together have the same party. It's none for someone who queued alone.
  party: u64?,
  skill: i32,
  queued_at: Moment,
  // Bit n is set if the player accepts role n.
  roles: u64,
  // The delay to each region in milliseconds, or none if the player can't play there.
  pings: [u32?],
}

// A player's position in their group.
pub type Position = Int where 0 <= it < max_players

// There's a bit for each position.
pub const set_count = 1 << max_players
pub type SetBits = Int where 0 <= it < set_count

pub data PlayerSet { bits: SetBits = 0 }

pub fn PlayerSet.size(self) -> Headcount { @bits.count_ones() }
pub fn PlayerSet.is_empty(self) -> Bool { @bits == 0 }
pub fn PlayerSet.has(self, at: Position) -> Bool { @bits & (1 << at) != 0 }
pub fn PlayerSet.add(edit self, at: Position) { @bits |= 1 << at }

// The set of the first `count` positions that pass a test.
pub spec fn set_of(count: Headcount, test: fn(Position) -> Bool) -> PlayerSet {
  decreases count
  claim every at: Position { result.has(at) == (at < count and test(at)) }

  if count == 0 { return PlayerSet {} }
  set = set_of(count - 1, test)
  if test(count - 1) { PlayerSet { bits: set.bits | (1 << (count - 1)) } } else { set }
}

pub fn PlayerSet.remove(edit self, at: Position) {
  claim if (old self).has(at) { @bits < old @bits }

  @bits &= ~(1 << at)
}

pub type Team = Int where 0 <= it < max_players

// A team for each player in a group.
pub type Teams = [Team; max_players]

pub spec fn roster(size: Headcount, teams: Teams, team: Int) -> PlayerSet {
  set_of(size, at => teams[at] == team)
}

pub proof fn same_members(a: PlayerSet, b: PlayerSet) {
  require every at in 0..10 { a.has(at) == b.has(at) }
  claim a == b
}

pub spec fn are_friends(a: Player, b: Player) -> Bool { a.party is not none and a.party == b.party }

// Returns how many of the group are in a player's party, including that player.
pub fn party_size(players: [Player], at: Position) -> Headcount {
  require at < players.size <= max_players
  claim result >= 1
  claim result == range_list(0, players.size)
    .count(other => other == at or are_friends(players[at], players[other]))

  party = players[at].party else return 1
  players.count(player => player.party == party)
}

// No skill is further from zero than this, even with a bonus.
pub const max_skill = (1 << 31) + max_bonus

// Returns what a player counts for in their team's mean skill.
pub fn counted_skill(bonuses: Bonuses, players: [Player], at: Position) -> Int {
  require at < players.size <= max_players
  claim result == players[at].skill + bonuses.for_party(party_size(players, at))
  claim result.abs() <= max_skill

  // Finding a party's size takes time, which rules with no bonus shouldn't pay for.
  if bonuses.is_empty { return players[at].skill }
  Int(players[at].skill) + bonuses.for_party(party_size(players, at))
}

// Whether everyone is on a team with their friends, and no team is empty.
pub spec fn is_split(teams: Teams, count: TeamCount, players: [Player]) -> Bool {
  players.size <= max_players
    and (every team in 0..count {
      any at in 0..players.size { teams[at] == team }
    })
    and every a in 0..players.size {
      teams[a] < count and every b in 0..players.size {
        if are_friends(players[a], players[b]) { teams[a] == teams[b] }
      }
    }
}

pub data Seat { team: Team, role: Role }

// The first seats belong to the group's players, in their order. The rest mean nothing.
pub data Lineup { seats: [Seat; max_players], region: Size }

pub fn Lineup.new(teams: Teams, roles: [Role; max_players], region: Size) -> Lineup {
  claim result.teams() == teams and result.roles() == roles and result.region == region

  var seats = [Seat { team: 0, role: 0 }; max_players]
  for at in 0..max_players { seats[at] = Seat { team: teams[at], role: roles[at] } }
  Lineup { seats, region }
}

pub spec fn Lineup.teams(self) -> Teams {
  opaque

  claim every at: Position { result[at] == @seats[at].team }

  var teams: Teams = [0; max_players]
  for at in 0..max_players { teams[at] = @seats[at].team }
  teams
}

pub spec fn Lineup.roles(self) -> [Role; max_players] {
  opaque

  claim every at: Position { result[at] == @seats[at].role }

  var roles: [Role; max_players] = [0; max_players]
  for at in 0..max_players { roles[at] = @seats[at].role }
  roles
}

// A mistake by the caller. A case's number is the position of the player at fault.
pub type BadGroup =
  | no_players
  | too_many_players
  | no_role(Size)
  | unknown_role(Size)
  | wrong_ping_count(Size)

pub BadGroup is Shown {
  fn text(self) -> Text {
    match self {
      :no_players => "the group has no players"
      :too_many_players => "the group has more than {max_players} players"
      :no_role(player) => "player {player} accepts no role"
      :unknown_role(player) => "player {player} accepts a role that the rules don't have"
      :wrong_ping_count(player) => "player {player} doesn't have one ping for each region"
    }
  }
}

pub fn Player.accepts(self, role: Role) -> Bool { (@roles >> role) & 1 == 1 }

pub fn Player.ping(self, region: Size) -> u32? {
  claim if region < @pings.size { result == @pings[region] } else { result is none }

  try @pings.get(region)
}

pub fn validate(book: Rulebook, players: [Player]) fails BadGroup {
  claim succeeds == is_valid(book, players)

  if players.is_empty() { fail :no_players }
  if players.size > max_players { fail :too_many_players }

  for at, player in players {
    if player.roles == 0 { fail :no_role(at) }
    if player.roles.bit_width() > book.roles.size { fail :unknown_role(at) }
    if player.pings.size != book.regions.size { fail :wrong_ping_count(at) }
  }
}

pub spec fn is_valid(book: Rulebook, players: [Player]) -> Bool {
  1 <= players.size <= 10 and every player in players {
    player.roles != 0
      and player.roles.bit_width() <= book.roles.size
      and player.pings.size == book.regions.size
  }
}

// Returns the time from which the group's wait is counted.
pub fn waiting_since(players: [Player], group_wait: GroupWait) -> Moment {
  require players.size >= 1
  claim any player in players { player.queued_at == result }
  claim every player in players {
    if group_wait is :shortest { player.queued_at <= result } else { player.queued_at >= result }
  }

  var since = players[0].queued_at
  for player in players {
    since = match group_wait {
      :shortest => max(since, player.queued_at)
      :longest => min(since, player.queued_at)
    }
  }

  since
}

// Returns the difference between the highest skill and the lowest.
pub fn skill_spread(players: [Player]) -> Int {
  require players.size >= 1
  claim every a in players {
    every b in players { a.skill - b.skill <= result }
  }

  claim any a in players {
    any b in players { a.skill - b.skill == result }
  }

  var lowest = players[0].skill, highest = players[0].skill
  for at, player in players {
    invariant (any low in players { low.skill == lowest })
      and any high in players { high.skill == highest }
    invariant every done in players[..at] { lowest <= done.skill <= highest }

    lowest = min(lowest, player.skill)
    highest = max(highest, player.skill)
  }

  Int(highest) - lowest
}
