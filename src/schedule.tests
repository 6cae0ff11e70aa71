fn ping_schedule() -> Schedule {
  var schedule = Schedule(:at_most, 50)
  schedule.loosen(Step { after: 20s, limit: 80 })
  schedule.loosen(Step { after: 1m, limit: 120 })
  schedule
}

test "a value waits for the first step that allows it" {
  schedule = ping_schedule()
  waits = [0, 50, 51, 80, 81, 120, 121].map(ping => schedule.wait_for(ping))
  expect waits == [0s, 0s, 20s, 20s, 1m, 1m, endless]
}

test "a minimum loosens downward" {
  var schedule = Schedule(:at_least, 5)
  schedule.loosen(Step { after: 30s, limit: 4 })
  expect [6, 5, 4, 3].map(size => schedule.wait_for(size)) == [0s, 0s, 30s, endless]
  expect schedule.loosen(Step { after: 1m, limit: 5 }) fails :stricter
}

test "a step can't tighten the limit, or come out of order" {
  var schedule = ping_schedule()
  expect schedule.loosen(Step { after: 2m, limit: 119 }) fails :stricter
  expect schedule.loosen(Step { after: each(-1s, 0s, 30s, 1m), limit: 200 }) fails :not_later
  expect schedule == ping_schedule()
}
