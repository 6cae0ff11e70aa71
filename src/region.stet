// Chooses where a group's server should be.

import ./group { Player }
import ./rulebook { max_players }

pub data Choice { region: Size, worst_ping: u32, total_ping: Int }

pub spec fn is_reachable(players: [Player], region: Size) -> Bool {
  every player in players { player.ping(region) is not none }
}

pub spec fn worst_ping(players: [Player], region: Size) -> Int {
  claim every player in players { (player.ping(region) else 0) <= result }
  claim 0 <= result <= u32.max_value()
  claim players.is_empty() or any player in players { (player.ping(region) else 0) == result }

  last = players.last() else return 0
  max(worst_ping(players[..players.size - 1], region), last.ping(region) else 0)
}

spec fn total_ping(players: [Player], region: Size) -> Int {
  players.sum(player => player.ping(region) else 0)
}

// Of the regions that everyone can reach, the best is the one whose worst ping is lowest. Ties go
// to the lowest total, and then to the first.
pub spec fn is_best(players: [Player], region_count: Size, region: Size) -> Bool {
  region < region_count and is_reachable(players, region) and every other in 0..region_count {
    if is_reachable(players, other) {
      (worst_ping(players, region), total_ping(players, region), region)
        <= (worst_ping(players, other), total_ping(players, other), other)
    }
  }
}

pub fn best_region(players: [Player], region_count: Size) -> Choice? {
  require players.size <= max_players
  claim if result is some(choice) {
    is_best(players, region_count, choice.region)
      and choice.worst_ping == worst_ping(players, choice.region)
  } else {
    every region in 0..region_count { not is_reachable(players, region) }
  }

  var best: Choice? = none
  for region in 0..region_count {
    invariant if best is some(leader) {
      is_best(players, region, leader.region)
        and leader.worst_ping == worst_ping(players, leader.region)
        and leader.total_ping == total_ping(players, leader.region)
    } else {
      every earlier in 0..region { not is_reachable(players, earlier) }
    }

    choice = measure(players, region) else continue
    if best is some(rival) and not choice.beats(rival) { continue }
    best = choice
  }

  best
}

fn Choice.beats(self, other: Choice) -> Bool {
  (@worst_ping, @total_ping) < (other.worst_ping, other.total_ping)
}

fn measure(players: [Player], region: Size) -> Choice? {
  require players.size <= max_players
  claim (result is not none) == is_reachable(players, region)
  claim if result is some(choice) {
    choice.region == region
      and choice.worst_ping == worst_ping(players, region)
      and choice.total_ping == total_ping(players, region)
  }

  var worst: u32 = 0, total = 0
  for player in players {
    ping = try player.ping(region)
    worst = max(worst, ping)
    total += ping
  }

  Choice { region, worst_ping: worst, total_ping: total }
}
