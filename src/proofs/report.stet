part of report

// Whether the states would differ at `time`, if neither plan had any activities after `now`.
spec fn would_differ(
  rover: Rover,
  published: [Activity],
  amended: [Activity],
  now: Time,
  time: Time,
) -> Bool {
  opaque
  if time <= now { return differs(rover, published, amended, time) }
  rover.after_idling(full_replay(rover, published, now), time - now)
    != rover.after_idling(full_replay(rover, amended, now), time - now)
}

spec fn is_period_at(
  period: Period?,
  rover: Rover,
  published: [Activity],
  amended: [Activity],
  now: Time,
) -> Bool {
  (every time: Time {
    if would_differ(rover, published, amended, now, time) {
      period is some(changed) and changed.first <= time <= (changed.last else largest)
    }
  })
    and if period is some(changed) {
      changed.first <= now
        and changed.last != largest
        and would_differ(rover, published, amended, now, changed.first)
        and would_differ(rover, published, amended, now, changed.last else largest)
    }
}

// Whether this is what the report would be, if neither plan had any activities after `now`.
spec fn Report.is_right_at(
  self,
  rover: Rover,
  published: [Activity],
  amended: [Activity],
  now: Time,
) -> Bool {
  opaque
  @flipped == flips_until(rover, published, amended, now)
    and is_period_at(@period, rover, published, amended, now)
}

// Idling for a tick and then for some more is the same as idling for them all.
proof fn idling_adds_up(rover: Rover, state: State, ticks: Time) {
  require ticks >= 1
  claim rover.after_idling(rover.after_idling(state, 1), ticks - 1)
    == rover.after_idling(state, ticks)
}

proof fn quiet_tick_keeps_period(
  rover: Rover,
  published: [Activity],
  amended: [Activity],
  now: ActivityTime,
  time: Time,
) {
  require is_quiet(rover, published, amended, now)
  claim would_differ(rover, published, amended, now, time)
    == would_differ(rover, published, amended, now - 1, time)

  if time >= now {
    idling_adds_up(rover, full_replay(rover, published, now - 1), time - now + 1)
    idling_adds_up(rover, full_replay(rover, amended, now - 1), time - now + 1)
  }
}

proof fn quiet_tick_flips_nothing(
  rover: Rover,
  published: [Activity],
  amended: [Activity],
  now: ActivityTime,
) {
  require is_in_order(published), is_quiet(rover, published, amended, now)
  claim flips_until(rover, published, amended, now)
    == flips_until(rover, published, amended, now - 1)

  tick_is_in_order(published, now)
  before = outcomes_at(rover, published, now)
  filter_none(before, outcome => is_flipped(before, outcome))
}

proof fn quiet_ticks_add_nothing(
  report: Report,
  rover: Rover,
  published: [Activity],
  amended: [Activity],
  from: Time,
  to: Time,
) {
  require from <= to, is_in_order(published), report.is_right_at(rover, published, amended, from)
  require every time in from + 1..=to { is_quiet(rover, published, amended, time) }
  claim report.is_right_at(rover, published, amended, to)
  decreases to

  if from < to {
    quiet_ticks_add_nothing(report, rover, published, amended, from, to - 1)
    quiet_tick_flips_nothing(rover, published, amended, to)
    prove every time: Time {
      would_differ(rover, published, amended, to, time)
        == would_differ(rover, published, amended, to - 1, time)
    } by {
      quiet_tick_keeps_period(rover, published, amended, to, time)
    }
  }
}

// Whether the run is partway through a full replay of `plan`, and has the rest of it up to `end`.
spec fn Run.follows(self, rover: Rover, plan: [Activity], end: Time) -> Bool {
  @now.matches(rover, plan) and agree(@remaining, plan, @now.time, end)
}

// A run's next activities are those of the plan's next tick that has any.
proof fn next_tick_is_exact(
  run: Run,
  rover: Rover,
  plan: [Activity],
  end: Time,
  time: Time,
  count: Int,
) {
  require run.follows(rover, plan, end),
    run.now.time < time <= end,
    0 <= count <= run.remaining.size
  require every activity in run.remaining[..count] { activity.time == time }
  require every activity in run.remaining[count..] { activity.time > time }
  claim every idle in run.now.time + 1..time { activities_at(plan, idle).is_empty() }
  claim activities_at(plan, time) == run.remaining[..count]
  claim agree(run.remaining[count..], plan, time, end)
  claim rover.after_idling(run.now.state, time - run.now.time)
    == rover.after_idling(full_replay(rover, plan, time - 1), 1)

  (tick, rest) = (run.remaining[..count], run.remaining[count..])
  prove every at in run.now.time + 1..=end {
    activities_at(plan, at) == activities_at(tick, at) + activities_at(rest, at)
  }

  empty_ticks_only_recharge(rover, plan, run.now.time, time)
}

proof fn empty_ticks_only_recharge(rover: Rover, plan: [Activity], from: Time, to: Time) {
  require from < to, every idle in from + 1..to { activities_at(plan, idle).is_empty() }
  claim rover.after_idling(full_replay(rover, plan, from), to - from)
    == rover.after_idling(full_replay(rover, plan, to - 1), 1)
  decreases to

  if from < to - 1 { empty_ticks_only_recharge(rover, plan, from, to - 1) }
}

// What `compare` relies on, from `Timeline.amend`.
spec fn were_replayed(
  stretches: [Stretch],
  rover: Rover,
  published: [Activity],
  amended: [Activity],
) -> Bool {
  is_in_order(published)
    and cover_changes(stretches, rover, published, amended, largest)
    and every stretch in stretches { stretch.matches(rover, published, amended) }
}

spec fn Report.is_right_after(
  self,
  stretches: [Stretch],
  count: Int,
  rover: Rover,
  published: [Activity],
  amended: [Activity],
) -> Bool {
  last = stretches.get(count - 1) else return self == Report {}
  @is_right_at(rover, published, amended, last.end)
}

// Nothing is missed before the first stretch, between two of them or after the last.
proof fn gap_adds_nothing(report: Report, stretches: [Stretch], count: Int, rover: Rover) {
  require 0 <= count <= stretches.size, are_in_order(stretches)

  spec from = stretches.get(count - 1)?.end else 0
  spec to = stretches.get(count)?.start else largest
  claim every published: List<Activity>, amended: List<Activity> {
    if were_replayed(stretches, rover, published, amended)
        and report.is_right_after(stretches, count, rover, published, amended) {
      report.is_right_at(rover, published, amended, to)
    }
  } by {
    quiet_ticks_add_nothing(report, rover, published, amended, from, to)
  }
}

proof fn right_at_the_end_is_exact(report: Report, rover: Rover) {
  claim every published: List<Activity>, amended: List<Activity> {
    if report.is_right_at(rover, published, amended, largest) {
      report.is_exact(rover, published, amended)
    }
  }
}

spec fn Report.is_ready_for(
  self,
  stretch: Stretch,
  rover: Rover,
  published: [Activity],
  amended: [Activity],
) -> Bool {
  is_in_order(published)
    and stretch.matches(rover, published, amended)
    and @is_right_at(rover, published, amended, stretch.start)
}

spec fn is_by_name(tick: [Outcome]) -> Bool {
  every j in 0..tick.size {
    every i in 0..j { tick[i].activity.name < tick[j].activity.name }
  }
}

// A tick's activities change nothing before it, and idling never makes equal states differ.
proof fn past_is_settled(
  rover: Rover,
  published: [Activity],
  amended: [Activity],
  now: ActivityTime,
) {
  claim every time: Time {
    if time < now {
      would_differ(rover, published, amended, now, time)
        == would_differ(rover, published, amended, now - 1, time)
    }
  }

  claim every time: Time {
    if time >= now and would_differ(rover, published, amended, now - 1, time) {
      would_differ(rover, published, amended, now, now - 1)
    }
  }
}

proof fn empty_ticks_have_no_outcomes(rover: Rover, start: Time, from: Time, to: Time) {
  claim every plan: List<Activity> {
    if from <= to and every time in from + 1..=to { activities_at(plan, time).is_empty() } {
      outcomes_between(rover, plan, start, to) == outcomes_between(rover, plan, start, from)
    }
  }

  decreases to

  if from < to { empty_ticks_have_no_outcomes(rover, start, from, to - 1) }
}
