// Chooses where a group's server should be.

import ./group { Player }
import ./rulebook { max_players }

pub data Choice { region: Size, worst_ping: u32, total_ping: Int }

// Of the regions that everyone can reach, returns the one whose worst ping is lowest. Ties go to
// the lowest total, and then to the first.
pub fn best_region(players: [Player], region_count: Size) -> Choice? {
  require players.size <= max_players
  claim if result is some(choice) {
    every player in players { player.ping(choice.region) is not none }
  }

  var best: Choice? = none
  for region in 0..region_count {
    choice = measure(players, region) else continue
    if best is some(rival) and not choice.beats(rival) { continue }
    best = choice
  }

  best
}

fn Choice.beats(self, other: Choice) -> Bool {
  (@worst_ping, @total_ping) < (other.worst_ping, other.total_ping)
}

fn measure(players: [Player], region: Size) -> Choice? {
  require players.size <= max_players

  var worst_ping: u32 = 0, total_ping = 0
  for player in players {
    ping = try player.ping(region)
    worst_ping = max(worst_ping, ping)
    total_ping += ping
  }

  Choice { region, worst_ping, total_ping }
}
