// What an amendment changed, found by running both versions of the plan side by side over the
// stretches that it replayed.
part proofs/report

import ./replay {
  Snapshot, activities_at, agree, full_replay, is_stretch, next_tick, tick_is_in_order,
}
import ./rover { Activity, ActivityTime, Obstacle, Rover, State, Time, is_in_order, largest }
import ./timeline { Plan, Stretch, are_in_order, cover_changes, is_quiet, reads_gave }

// The first and the last tick at which the state changed. `last` is none if the change is for good.
pub data Period { first: Time, last: Time? }

// `obstacle` is none if the activity is possible.
pub data Outcome { activity: Activity, obstacle: Obstacle? }

pub data Report {
  period: Period? = none,

  // The activities that became impossible or possible again, in order. A new one counts only if
  // it's impossible.
  flipped: List<Outcome> = [],
}

// One version of the plan, partway through a stretch.
type Run { now: Snapshot, remaining: [Activity] }

// The definition of a right report, in terms of a full replay of each plan.
pub spec fn Report.is_exact(
  self,
  rover: Rover,
  published: [Activity],
  amended: [Activity],
) -> Bool {
  @flipped == flips_until(rover, published, amended, largest)
    and is_changed_period(@period, rover, published, amended)
}

// The states differ at both ends of the period, and nowhere outside it.
spec fn is_changed_period(
  period: Period?,
  rover: Rover,
  published: [Activity],
  amended: [Activity],
) -> Bool {
  (every time: Time {
    if differs(rover, published, amended, time) {
      period is some(changed) and changed.first <= time <= (changed.last else largest)
    }
  })
    and if period is some(changed) {
      changed.last != largest
        and differs(rover, published, amended, changed.first)
        and differs(rover, published, amended, changed.last else largest)
    }
}

spec fn differs(rover: Rover, published: [Activity], amended: [Activity], time: Int) -> Bool {
  full_replay(rover, published, time) != full_replay(rover, amended, time)
}

spec fn flips_until(
  rover: Rover,
  published: [Activity],
  amended: [Activity],
  time: Int,
) -> [Outcome] {
  if time <= 0 { return [] }
  before = outcomes_at(rover, published, time)
  flips_until(rover, published, amended, time - 1)
    + outcomes_at(rover, amended, time).filter(outcome => is_flipped(before, outcome))
}

spec fn is_flipped(before: [Outcome], now: Outcome) -> Bool {
  (now.obstacle is not none)
    != before.any(had => had.activity == now.activity and had.obstacle is not none)
}

// What a full replay does with each activity after `start`, up to and including `end`.
pub spec fn outcomes_between(rover: Rover, plan: [Activity], start: Int, end: Int) -> [Outcome] {
  decreases end - start

  if end <= start { return [] }
  outcomes_between(rover, plan, start, end - 1) + outcomes_at(rover, plan, end)
}

// What a full replay does with each of a tick's activities.
spec fn outcomes_at(rover: Rover, plan: [Activity], time: Int) -> [Outcome] {
  tick_outcomes(rover, full_replay(rover, plan, time - 1), activities_at(plan, time))
}

spec fn tick_outcomes(rover: Rover, state: State, activities: [Activity]) -> [Outcome] {
  claim result.size == activities.size
    and every i, outcome in result { outcome.activity == activities[i] }

  last = activities.last() else return []
  earlier = activities[..activities.size - 1]
  tick_outcomes(rover, state, earlier)
    + [Outcome { activity: last, obstacle: rover.obstacle(next_tick(rover, state, earlier), last) }]
}

pub fn compare(rover: Rover, stretches: [Stretch]) -> Report {
  proved require are_in_order(stretches)
  claim if succeeds {
    every published: List<Activity>, amended: List<Activity> {
      if is_in_order(published)
          and cover_changes(stretches, rover, published, amended, largest)
          and (every stretch in stretches { stretch.matches(rover, published, amended) })
          and reads_gave(:published, published)
          and reads_gave(:amended, amended) {
        result.is_exact(rover, published, amended)
      }
    }
  }

  var report = Report {}
  for done, stretch in stretches {
    invariant every published: List<Activity>, amended: List<Activity> {
      if were_replayed(stretches, rover, published, amended)
          and reads_gave(:published, published)
          and reads_gave(:amended, amended) {
        report.is_right_after(stretches, done, rover, published, amended)
      }
    }

    proof gap_adds_nothing(report, stretches, done, rover)
    report.add_stretch(rover, stretch)
  }

  proof gap_adds_nothing(report, stretches, stretches.size, rover)
  proof right_at_the_end_is_exact(report, rover)
  report
}

spec fn is_stretch_of(
  plan: [Activity],
  rover: Rover,
  start: Snapshot,
  stretch: [Activity],
  end: Time,
) -> Bool {
  start.time <= end
    and start.matches(rover, plan)
    and is_stretch(stretch, start.time, end)
    and agree(stretch, plan, start.time, end)
}

// Returns what happens to each activity in a stretch that begins at `start`.
pub fn outcomes(rover: Rover, start: Snapshot, stretch: [Activity]) -> List<Outcome> {
  proved require is_stretch(stretch, start.time, largest)
  claim every plan: List<Activity>, end: Time {
    if is_stretch_of(plan, rover, start, stretch, end) {
      result == outcomes_between(rover, plan, start.time, end)
    }
  }

  var run = Run { now: start, remaining: stretch }, found = List<Outcome>()
  while run.next_time() is some(time) {
    invariant start.time <= run.now.time and is_stretch(run.remaining, run.now.time, largest)
    invariant every plan: List<Activity>, end: Time {
      if is_stretch_of(plan, rover, start, stretch, end) {
        run.now.time <= end
          and is_stretch(run.remaining, run.now.time, end)
          and run.follows(rover, plan, end)
          and found == outcomes_between(rover, plan, start.time, run.now.time)
      }
    }

    proof empty_ticks_have_no_outcomes(rover, start.time, run.now.time, time - 1)
    found.append(run.run_tick(rover, time))
  }

  prove every plan: List<Activity>, end: Time {
    if is_stretch_of(plan, rover, start, stretch, end) {
      found == outcomes_between(rover, plan, start.time, end)
    }
  } by {
    empty_ticks_have_no_outcomes(rover, start.time, run.now.time, end)
  }

  found
}

fn Run.next_time(self) -> Time? { @remaining.first()?.time }

fn Run.run_tick(edit self, rover: Rover, time: Time) -> List<Outcome> {
  proved require @now.time < time and is_stretch(@remaining, time - 1, largest)
  claim @now.time == time and is_in_order(@remaining)
  claim every activity in @remaining { time < activity.time and (old @remaining).has(activity) }
  claim is_by_name(result)
  claim every plan: List<Activity>, end: Time {
    if (old self).follows(rover, plan, end) and time <= end {
      @follows(rover, plan, end)
        and result == outcomes_at(rover, plan, time)
        and every idle in old @now.time + 1..time { activities_at(plan, idle).is_empty() }
    }
  }

  spec start = self
  @now.idle_until(rover, time)
  spec charged = @now.state
  var found = List<Outcome>()
  while @remaining.first() is some(activity) and activity.time == time {
    invariant every i, outcome in found {
      outcome.activity == start.remaining[i] and outcome.activity.time == time
    }

    invariant every state: State {
      if rover.after_idling(state, 1) == charged {
        @now.state == next_tick(rover, state, start.remaining[..found.size])
          and found == tick_outcomes(rover, state, start.remaining[..found.size])
      }
    }

    found.push(Outcome { activity, obstacle: rover.obstacle(@now.state, activity) })
    @now.state = rover.after_attempt(@now.state, activity)
    @remaining = @remaining[1..]
  }

  prove every plan: List<Activity>, end: Time {
    if start.follows(rover, plan, end) and time <= end {
      @follows(rover, plan, end)
        and found == outcomes_at(rover, plan, time)
        and every idle in start.now.time + 1..time { activities_at(plan, idle).is_empty() }
    }
  } by {
    next_tick_is_exact(start, rover, plan, end, time, found.size)
  }

  found
}

fn Report.add_stretch(edit self, rover: Rover, stretch: Stretch) {
  proved require stretch.start <= stretch.end
  claim if succeeds {
    every old_plan: List<Activity>, new_plan: List<Activity> {
      if (old self).is_ready_for(stretch, rover, old_plan, new_plan)
          and reads_gave(:published, old_plan)
          and reads_gave(:amended, new_plan) {
        @is_right_at(rover, old_plan, new_plan, stretch.end)
      }
    }
  }

  published_plan = Plan.between(:published, stretch.start, stretch.end)
  amended_plan = Plan.between(:amended, stretch.start, stretch.end)
  var published = Run {
    now: Snapshot { time: stretch.start, state: stretch.published },
    remaining: published_plan,
  }

  var amended = Run {
    now: Snapshot { time: stretch.start, state: stretch.amended },
    remaining: amended_plan,
  }

  while earliest(published.next_time(), amended.next_time()) is some(time) {
    invariant published.now.time == amended.now.time <= stretch.end
    invariant is_stretch(published.remaining, published.now.time, stretch.end)
    invariant is_stretch(amended.remaining, amended.now.time, stretch.end)
    invariant every old_plan: List<Activity>, new_plan: List<Activity> {
      if (old self).is_ready_for(stretch, rover, old_plan, new_plan)
          and reads_gave(:published, old_plan)
          and reads_gave(:amended, new_plan) {
        published.follows(rover, old_plan, stretch.end)
          and amended.follows(rover, new_plan, stretch.end)
          and @is_right_at(rover, old_plan, new_plan, published.now.time)
      }
    }

    @add_tick(rover, time, edit published, edit amended)
  }

  prove every old_plan: List<Activity>, new_plan: List<Activity> {
    if is_in_order(old_plan)
        and published.follows(rover, old_plan, stretch.end)
        and amended.follows(rover, new_plan, stretch.end)
        and @is_right_at(rover, old_plan, new_plan, published.now.time) {
      @is_right_at(rover, old_plan, new_plan, stretch.end)
    }
  } by {
    quiet_ticks_add_nothing(self, rover, old_plan, new_plan, published.now.time, stretch.end)
  }
}

// Runs both versions to `time`, which is the next tick at which either has an activity.
fn Report.add_tick(edit self, rover: Rover, time: Time, edit published: Run, edit amended: Run) {
  proved require published.now.time == amended.now.time < time
  proved require is_stretch(published.remaining, time - 1, largest)
  proved require is_stretch(amended.remaining, time - 1, largest)
  claim every old_plan: List<Activity>, new_plan: List<Activity>, end: Time {
    if time <= end
        and is_in_order(old_plan)
        and (old published).follows(rover, old_plan, end)
        and (old amended).follows(rover, new_plan, end)
        and (old self).is_right_at(rover, old_plan, new_plan, old published.now.time) {
      published.follows(rover, old_plan, end)
        and amended.follows(rover, new_plan, end)
        and @is_right_at(rover, old_plan, new_plan, time)
    }
  } by {
    quiet_ticks_add_nothing(old self, rover, old_plan, new_plan, old published.now.time, time - 1)
  }

  @note_outcomes(published.run_tick(rover, time), amended.run_tick(rover, time))
  @note_states(rover, time, published.now.state, amended.now.state)
}

fn Report.note_outcomes(edit self, before: [Outcome], take after: List<Outcome>) {
  proved require is_by_name(before)
  claim @flipped == old @flipped + (old after).filter(outcome => is_flipped(before, outcome))

  for outcome in take after {
    if (outcome.obstacle is not none) != was_impossible(before, outcome.activity) {
      @flipped.push(outcome)
    }
  }
}

fn earliest(one: Time?, other: Time?) -> Time? {
  if one is some(a) and other is some(b) { min(a, b) } else { one else other }
}

// `before` has the outcomes of one tick, so it's sorted by name.
fn was_impossible(before: [Outcome], activity: Activity) -> Bool {
  proved require is_by_name(before)
  claim result == before.any(had => had.activity == activity and had.obstacle is not none)

  at = before.partition_point(outcome => outcome.activity.name < activity.name)
  before.get(at) is some(outcome) and outcome.activity == activity and outcome.obstacle is not none
}

// Takes in the two states at `time`. The period's end is then what it would be if no more
// activities came, and the next tick that has any corrects it.
fn Report.note_states(edit self, rover: Rover, time: Time, published: State, amended: State) {
  proved require time > 0
  claim every old_plan: List<Activity>, new_plan: List<Activity> {
    if is_period_at(old @period, rover, old_plan, new_plan, time - 1)
        and published == full_replay(rover, old_plan, time)
        and amended == full_replay(rover, new_plan, time) {
      is_period_at(@period, rover, old_plan, new_plan, time)
    }
  } by {
    past_is_settled(rover, old_plan, new_plan, time)
  }

  if published != amended {
    ticks = idle_ticks_until_equal(rover, published, amended)
    last = if ticks is some(count) and time + count <= largest {
      Time.of(time + count - 1)
    } else {
      none
    }

    @period = Period { first: @period?.first else time, last }
  } else if edit @period is some(period) and (period.last else time) >= time {
    period.last = time - 1
  }
}

// Returns none if idling never makes the two states equal.
fn idle_ticks_until_equal(rover: Rover, one: State, other: State) -> Int? {
  require one != other
  claim if rover.can_hold(one) and rover.can_hold(other) {
    every ticks: Time {
      (rover.after_idling(one, ticks) == rover.after_idling(other, ticks))
        == (result is some(count) and ticks >= count)
    }
  }

  if one.stored != other.stored or one.arm != other.arm or rover.recharge == 0 { return none }

  // The charges keep their distance until the higher is full, and meet when the lower is.
  (rover.battery - min(one.charge, other.charge)).ceil_div(rover.recharge)
}
