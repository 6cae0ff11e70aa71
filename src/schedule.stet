// A limit on a number, which loosens in steps as a group waits.

// The wait for something that is never allowed. It's the longest Duration, so `max` combines it
// with other waits.
pub const endless = (1 << 60) * 1us

pub type Bound = at_least | at_most

// The limit is `limit` once the group has waited for `after`.
pub data Step { after: Duration, limit: Int } where after < endless

pub fn Bound.allows(self, value: Int, limit: Int) -> Bool {
  match self {
    :at_least => value >= limit
    :at_most => value <= limit
  }
}

// A schedule starts at once, and each step is later than those before it, and no stricter.
pub type Schedule { pub readonly bound: Bound, pub readonly steps: List<Step> }
  where steps.size >= 1
  claim @steps[0].after == 0s
  claim every later in 0..@steps.size {
    every earlier in 0..later {
      @steps[earlier].after < @steps[later].after
        and @bound.allows(@steps[earlier].limit, @steps[later].limit)
    }
  }

pub type BadStep = not_later | stricter

pub fn Schedule.new(bound: Bound, limit: Int) -> Schedule {
  Schedule { bound, steps: [Step { after: 0s, limit }] }
}

pub fn Schedule.loosen(edit self, step: Step) fails BadStep {
  last = @steps[@steps.size - 1]
  if step.after <= last.after { fail :not_later }
  if not @bound.allows(last.limit, step.limit) { fail :stricter }
  @steps.push(step)
}

// Whether the step that's in force after `wait` allows the value.
pub spec fn Schedule.allows(self, value: Int, wait: Duration) -> Bool {
  @steps.find_last_where(step => step.after <= wait) is some(current) and match @bound {
    :at_least => value >= @steps[current].limit
    :at_most => value <= @steps[current].limit
  }
}

// Whether `wait` is long enough for something that takes `needed`.
pub spec fn is_enough(wait: Duration, needed: Duration) -> Bool {
  needed != endless and wait >= needed
}

// Returns the shortest wait after which the value is allowed.
pub fn Schedule.wait_for(self, value: Int) -> Duration {
  claim result >= 0s
  claim every wait: Duration { @allows(value, wait) == is_enough(wait, result) }

  first = @steps.partition_point(step => not @bound.allows(value, step.limit))
  if first < @steps.size { @steps[first].after } else { endless }
}
