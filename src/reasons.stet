// Finds why a group has no lineup, by searching again with only the rules up to some measure.

part of fair_match

// The rules on one measure and on those before it.
type Stage { measure: Measure, rules: TeamRules }

// A measure with no rule needs no stage, since it rules nothing out. Nor does `team_skill_gap`,
// which is the reason if nothing else is.
fn list_stages(book: Rulebook, team_rules: TeamRules) -> List<Stage> {
  proved require team_rules.is_compiled_from(book), book.is_well_formed()
  claim are_stages_of(book, result)

  var stages = List<Stage>(), measure = Measure.team_size
  while measure is not :team_skill_gap {
    decreases Measure.team_skill_gap.place() - measure.place()
    invariant measure is not :ping | :skill_spread
    invariant are_stages_before(book, stages, measure.place())

    if book.rules.any(rule => rule.measure == measure) {
      stages.push(Stage { measure, rules: team_rules.up_to(measure) })
    }

    measure = measure_after(measure, book)
  }

  stages
}

fn measure_after(measure: Measure, book: Rulebook) -> Measure {
  proved require measure is not :team_skill_gap

  match measure {
    :ping => :skill_spread
    :skill_spread => :team_size
    :team_size => :team_size_gap
    :team_size_gap => :role(0)
    :role(role) => if role + 1 < book.roles.size { :role(role + 1) } else { :party_gap }
    :party_gap => :team_skill_gap
    :team_skill_gap => panic("this is the last measure")
  }
}

// Each stage only adds rules, so a binary search finds the first that has no lineup.
fn Rules.team_obstacle(self, players: [Player], time_left: Duration) -> Measure {
  require 1 <= players.size <= max_players, players.all(player => player.roles != 0)
  proved require group.is_valid(@book, players), group_obstacle(@book, players) is none
  proved require time_left == waited(@book, players, judge.end_of_time)
  proved require every lineup: Lineup { not qualifies(@book, players, lineup, judge.end_of_time) }
  proved require any lineup: Lineup { is_playable(@book, players, lineup) }
  claim is_reason(@book, players, result)

  var low = 0, high = @stages.size
  while low < high {
    decreases high - low
    invariant 0 <= low <= high <= @stages.size

    // The stages before `low` have a lineup, and those from `high` on have none.
    invariant low == 0 or gets_past(@book, players, @stages[low - 1].measure)
    invariant high == @stages.size or not gets_past(@book, players, @stages[high].measure)

    middle = (low + high) / 2
    proof stage_is_decisive(self, players, middle)
    if split.has_lineup(@stages[middle].rules, players, time_left) {
      low = middle + 1
    } else {
      high = middle
    }
  }

  proof first_failure_is_the_reason(self, players, low)
  if low < @stages.size { @stages[low].measure } else { :team_skill_gap }
}
