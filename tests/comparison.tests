// Compares the library with the slow model, on random cases.

import fair_match { Lineup, Measure, Player }
import ./cases { Case, random_case, random_role_case }
import ./model { Answer, World, last_step }

type Outcome = at_once | later | impossible(Measure) | bad_rules

fn compare(case: Case) -> Outcome {
  world = case.world
  players = case.players()
  answer = world.first_match(players)
  rules = fair_match.compile(world.text()) catch e {
    expect e.reason == "no group of up to 10 could meet these rules" and answer is none
    expect not world.can_be_met()
    return :bad_rules
  }

  expect world.can_be_met()
  since = world.since(players)
  best = answer else {
    :impossible(reason) =
      rules.evaluate(players, since) else panic("seed {case.seed} should be impossible")
    expect world.reason(players) == reason
    expect rules.evaluate(players, since + last_step * world.step_length + 1h)
      == :impossible(reason)
    return :impossible(reason)
  }

  start = since + best.step * world.step_length
  for now in [since - 1h, start - 1us] { expect rules.evaluate(players, now) == :wait_until(start) }

  indifferent = fair_match.compile(World { ..world, preference: none }.text())
  for now in [start, start + 1h] {
    :ready(lineup) = rules.evaluate(players, now) else panic("seed {case.seed} should be ready")
    expect_as_good(world, players, lineup, best)
    expect indifferent.evaluate(players, now) == :ready(Lineup { ..lineup, region: best.site.2 })
  }

  if best.step == 0 { :at_once } else { :later }
}

fn expect_as_good(world: World, players: [Player], lineup: Lineup, best: Answer) {
  seats = lineup.seats[..players.size]
  expect world.site(players, lineup.region, best.step)
    == world.chosen_site(players, best.site, best.step)
  expect world.score(players, seats.map(seat => Int(seat.team)), best.step) == best.score
  for at, seat in seats {
    expect players[at].roles & (u64(1) << seat.role) != 0

    // Teams are numbered in the order of their first players.
    expect seat.team == 0 or seats[..at].any(earlier => earlier.team == seat.team - 1)
  }

  var compromises = 0
  teams =
    world.teams(players, seats.map(seat => Int(seat.team))) else panic("the split has a score")
  for team, members in teams {
    roles = seats.filter(seat => seat.team == team).map(seat => Int(seat.role))
    expect world.role_rank(roles) == world.best_role_rank(members)
    compromises += world.compromises(roles, best.step) else panic("the roles break a rule")
  }

  expect compromises == best.score.1
}

test "small groups get the model's answers, and each kind of answer is common" {
  set_time_limit(120s)
  var outcomes = List<Outcome>()
  for player_count in 1..=6 {
    for team_count in 1..=min(player_count + 1, 4) {
      for seed in 0..300 {
        outcomes.push(compare(random_case(seed, player_count, team_count)))
      }
    }
  }

  expect outcomes.count(outcome => outcome is :at_once) > outcomes.size / 10
  expect outcomes.count(outcome => outcome is :later) > outcomes.size / 10
  expect outcomes.count(outcome => outcome is :impossible(_)) > outcomes.size / 10
  for reason in [
    Measure.team_size,
    :team_size_gap,
    :skill_spread,
    :party_gap,
    :team_skill_gap,
    :ping,
  ] {
    expect outcomes.count(outcome => outcome == :impossible(reason)) >= 20
  }

  expect outcomes.count(outcome => outcome is :bad_rules) >= 20
  for role in [0, 32, 63] { expect outcomes.has(:impossible(:role(role))) }
}

test "large groups get the model's answers" {
  set_time_limit(120s)
  for player_count in 7..=10 {
    for seed in 0..60 { _ = compare(random_case(seed, player_count, 2)) }
    for team_count in 1..=player_count {
      for seed in 0..4 { _ = compare(random_case(seed, player_count, team_count)) }
    }
  }
}

test "a large party, which makes the teams uneven, gets the model's answers" {
  set_time_limit(120s)
  for friend_count in 4..=9 {
    for team_count in 2..=3 {
      for seed in 0..40 { _ = compare(random_case(seed, 10, team_count, friend_count)) }
    }
  }
}

test "a team that needs role rules to loosen gets the model's roles" {
  set_time_limit(120s)
  outcomes = List.filled_by(2000, seed => compare(random_role_case(seed)))
  expect outcomes.count(outcome => outcome is :later) > outcomes.size / 3
}
