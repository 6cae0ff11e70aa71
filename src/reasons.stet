// Finds why a group has no lineup, by searching again with only the rules up to some measure.

part of fair_match

// The rules on one measure and on those before it.
type Stage { measure: Measure, rules: TeamRules }

// A measure with no rule needs no stage, since it rules nothing out. Nor does `team_skill_gap`,
// which is the reason if nothing else is.
fn list_stages(book: Rulebook, team_rules: TeamRules) -> List<Stage> {
  var stages = List<Stage>()
  for at in 0..book.roles.size + 2 {
    measure: Measure = match at {
      0 => :team_size
      1 => :team_size_gap
      else => :role(at - 2)
    }

    if book.rules.any(rule => rule.measure == measure) {
      stages.push(Stage { measure, rules: team_rules.up_to(measure) })
    }
  }

  stages
}

// Each stage only adds rules, so a binary search finds the first that has no lineup.
fn Rules.team_obstacle(self, players: [Player], time_left: Duration) -> Measure {
  require 1 <= players.size <= max_players, players.all(player => player.roles != 0)

  var low = 0, high = @stages.size
  while low < high {
    middle = (low + high) / 2
    if split.has_lineup(@stages[middle].rules, players, time_left) {
      low = middle + 1
    } else {
      high = middle
    }
  }

  if low < @stages.size { @stages[low].measure } else { :team_skill_gap }
}
