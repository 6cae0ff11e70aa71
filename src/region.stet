// Chooses where a group's server should be.

import ./group { Player, waiting_since }
import ./judge { longest_wait }
import ./rulebook { Rulebook, max_players }

pub data Choice { region: Size, worst_ping: u32, total_ping: Int }

pub spec fn is_reachable(players: [Player], region: Size) -> Bool {
  every player in players { player.ping(region) is not none }
}

pub spec fn worst_ping(players: [Player], region: Size) -> Int {
  claim every player in players { (player.ping(region) else 0) <= result }
  claim 0 <= result <= u32.max_value()
  claim players.is_empty() or any player in players { (player.ping(region) else 0) == result }

  last = players.last() else return 0
  max(worst_ping(players[..players.size - 1], region), last.ping(region) else 0)
}

spec fn total_ping(players: [Player], region: Size) -> Int {
  players.sum(player => player.ping(region) else 0)
}

// Of the regions that everyone can reach, the best is the one whose worst ping is lowest. Ties go
// to the lowest total, and then to the first.
pub spec fn is_best(players: [Player], region_count: Size, region: Size) -> Bool {
  region < region_count and is_reachable(players, region) and every other in 0..region_count {
    if is_reachable(players, other) {
      (worst_ping(players, region), total_ping(players, region), region)
        <= (worst_ping(players, other), total_ping(players, other), other)
    }
  }
}

pub fn best_region(players: [Player], region_count: Size) -> Choice? {
  require players.size <= max_players
  claim if result is some(choice) {
    is_best(players, region_count, choice.region)
      and choice.worst_ping == worst_ping(players, choice.region)
  } else {
    every region in 0..region_count { not is_reachable(players, region) }
  }

  var best: Choice? = none
  for region in 0..region_count {
    invariant if best is some(leader) {
      is_best(players, region, leader.region)
        and leader.worst_ping == worst_ping(players, leader.region)
        and leader.total_ping == total_ping(players, leader.region)
    } else {
      every earlier in 0..region { not is_reachable(players, earlier) }
    }

    choice = measure(players, region) else continue
    if best is some(rival) and not choice.beats(rival) { continue }
    best = choice
  }

  best
}

// Whether a group that first qualifies at `start` belongs in `region`, given its best one by ping.
pub spec fn is_chosen(
  book: Rulebook,
  players: [Player],
  best: Size,
  start: Moment,
  region: Size,
) -> Bool {
  require players.size >= 1

  preference = book.preference else return region == best
  worst = worst_ping(players, preference.region)
  is_usable = is_reachable(players, preference.region)
    and worst <= worst_ping(players, best) + preference.margin
    and book.allows(:ping, :at_most, worst, start - waiting_since(players, book.group_wait))

  region == if is_usable { preference.region } else { best }
}

// Returns the region for a group that first qualifies at `start`, in its `best` region by ping.
pub fn apply_preference(book: Rulebook, players: [Player], best: Size, start: Moment) -> Size {
  require 1 <= players.size <= max_players
  proved require is_reachable(players, best), start >= waiting_since(players, book.group_wait)
  claim is_chosen(book, players, best, start, result)

  preference = book.preference else return best
  preferred = measure(players, preference.region) else return best
  nearest = measure(players, best) else panic("everyone can reach the best region")
  if Int(preferred.worst_ping) - nearest.worst_ping > preference.margin { return best }

  // A preference never breaks a ping limit, and nobody waits for one to loosen for its sake.
  wait = min(start - waiting_since(players, book.group_wait), longest_wait)
  if book.wait_for_bound(:ping, :at_most, preferred.worst_ping) > wait { return best }
  preferred.region
}

fn Choice.beats(self, other: Choice) -> Bool {
  (@worst_ping, @total_ping) < (other.worst_ping, other.total_ping)
}

fn measure(players: [Player], region: Size) -> Choice? {
  require players.size <= max_players
  claim (result is not none) == is_reachable(players, region)
  claim if result is some(choice) {
    choice.region == region
      and choice.worst_ping == worst_ping(players, region)
      and choice.total_ping == total_ping(players, region)
  }

  var worst: u32 = 0, total = 0
  for player in players {
    ping = try player.ping(region)
    worst = max(worst, ping)
    total += ping
  }

  Choice { region, worst_ping: worst, total_ping: total }
}
