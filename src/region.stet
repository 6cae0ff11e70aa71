// Chooses where a group's server should be.

import ./group { Player, waiting_since }
import ./judge { longest_wait }
import ./rulebook { Rulebook, max_players }

// A group's pings to a region that all of its players can reach.
pub data Delays { region: Size, worst_ping: u32, total_ping: Int }

pub spec fn is_reachable(players: [Player], region: Size) -> Bool {
  every player in players { player.ping(region) is not none }
}

pub spec fn worst_ping(players: [Player], region: Size) -> Int {
  claim every player in players { (player.ping(region) else 0) <= result }
  claim 0 <= result <= u32.max_value()
  claim players.is_empty() or any player in players { (player.ping(region) else 0) == result }

  last = players.last() else return 0
  max(worst_ping(players[..players.size - 1], region), last.ping(region) else 0)
}

spec fn total_ping(players: [Player], region: Size) -> Int {
  players.sum(player => player.ping(region) else 0)
}

// Of the regions that everyone can reach, the nearest is the one whose worst ping is lowest. Ties
// go to the lowest total, and then to the first.
pub spec fn is_nearest(players: [Player], region_count: Size, region: Size) -> Bool {
  region < region_count and is_reachable(players, region) and every other in 0..region_count {
    if is_reachable(players, other) {
      (worst_ping(players, region), total_ping(players, region), region)
        <= (worst_ping(players, other), total_ping(players, other), other)
    }
  }
}

pub fn nearest_region(players: [Player], region_count: Size) -> Delays? {
  require players.size <= max_players
  claim if result is some(delays) {
    is_nearest(players, region_count, delays.region)
      and delays.worst_ping == worst_ping(players, delays.region)
  } else {
    every region in 0..region_count { not is_reachable(players, region) }
  }

  var nearest: Delays? = none
  for region in 0..region_count {
    invariant if nearest is some(leader) {
      is_nearest(players, region, leader.region)
        and leader.worst_ping == worst_ping(players, leader.region)
        and leader.total_ping == total_ping(players, leader.region)
    } else {
      every earlier in 0..region { not is_reachable(players, earlier) }
    }

    delays = delays_to(players, region) else continue
    if nearest is some(rival) and not delays.beats(rival) { continue }
    nearest = delays
  }

  nearest
}

// Whether a group that first qualifies at `start` belongs in `region`, given its nearest one.
pub spec fn is_chosen(
  book: Rulebook,
  players: [Player],
  nearest: Size,
  start: Moment,
  region: Size,
) -> Bool {
  require players.size >= 1

  preference = book.preference else return region == nearest
  worst = worst_ping(players, preference.region)
  is_usable = is_reachable(players, preference.region)
    and worst <= worst_ping(players, nearest) + preference.margin
    and book.allows(:ping, :at_most, worst, start - waiting_since(players, book.group_wait))

  region == if is_usable { preference.region } else { nearest }
}

// Returns the region for a group that first qualifies at `start`, in its `nearest` region.
pub fn apply_preference(book: Rulebook, players: [Player], nearest: Size, start: Moment) -> Size {
  require 1 <= players.size <= max_players
  proved require is_reachable(players, nearest), start >= waiting_since(players, book.group_wait)
  claim is_chosen(book, players, nearest, start, result)

  preference = book.preference else return nearest
  preferred = delays_to(players, preference.region) else return nearest
  usual = delays_to(players, nearest) else panic("everyone can reach the nearest region")
  if Int(preferred.worst_ping) - usual.worst_ping > preference.margin { return nearest }

  // A preference never breaks a ping limit, and nobody waits for one to loosen for its sake.
  wait = min(start - waiting_since(players, book.group_wait), longest_wait)
  if book.wait_for_bound(:ping, :at_most, preferred.worst_ping) > wait { return nearest }
  preferred.region
}

fn Delays.beats(self, other: Delays) -> Bool {
  (@worst_ping, @total_ping) < (other.worst_ping, other.total_ping)
}

fn delays_to(players: [Player], region: Size) -> Delays? {
  require players.size <= max_players
  claim (result is not none) == is_reachable(players, region)
  claim if result is some(delays) {
    delays.region == region
      and delays.worst_ping == worst_ping(players, region)
      and delays.total_ping == total_ping(players, region)
  }

  var worst: u32 = 0, total = 0
  for player in players {
    ping = try player.ping(region)
    worst = max(worst, ping)
    total += ping
  }

  Delays { region, worst_ping: worst, total_ping: total }
}
