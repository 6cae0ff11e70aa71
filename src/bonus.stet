// The handicap for friends who queued together.

import ./rulebook { Headcount, max_players }

pub const max_bonus = 1_000_000

// How much higher each player in a party counts in their team's mean skill.
pub type Bonus = Int where 0 <= it <= max_bonus

// The size that a `party_bonus` line gives.
pub type PartySize = Int where 2 <= it <= max_players

pub type Bonuses {
  // The bonus that each size's line gives, if it has a line.
  pub readonly lines: [Bonus?; max_players + 1],
  pub readonly is_empty: Bool,
}
  claim if @is_empty {
    every line in @lines { line is none }
  }

pub fn Bonuses.new() -> Bonuses { Bonuses { lines: [none; max_players + 1], is_empty: true } }

pub fn Bonuses.put(edit self, size: PartySize, bonus: Bonus) {
  @lines[size] = bonus
  @is_empty = false
}

// Returns the bonus from the line with the largest size that a party reaches.
pub fn Bonuses.for_party(self, size: Headcount) -> Bonus {
  claim every line in 2..=size {
    if @lines[line] is some(bonus) and every larger in line + 1..=size { @lines[larger] is none } {
      result == bonus
    }
  }

  claim if every line in 2..=size { @lines[line] is none } { result == 0 }

  for line in reverse 2..size + 1 {
    if @lines[line] is some(bonus) { return bonus }
  }

  0
}
