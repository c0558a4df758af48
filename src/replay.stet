// What a full replay of a plan is, and how to replay just one stretch of it from a snapshot.
import ./rover { Activity, Rover, State, Time, is_in_order }

// The state at `time`, after that tick's activities.
pub data Snapshot { time: Time, state: State }

// The definition of a plan's state, which everything else is proved against. In each tick the
// battery recharges, and then that tick's activities are attempted in order.
pub spec fn full_replay(rover: Rover, plan: [Activity], time: Int) -> State {
  claim rover.can_hold(result)

  if time <= 0 { return rover.starting_state() }
  next_tick(rover, full_replay(rover, plan, time - 1), activities_at(plan, time))
}

pub spec fn next_tick(rover: Rover, state: State, activities: [Activity]) -> State {
  claim if rover.can_hold(state) { rover.can_hold(result) }

  last = activities.last() else return rover.after_idling(state, 1)
  rover.after_attempt(next_tick(rover, state, activities[..activities.size - 1]), last)
}

pub spec fn activities_at(plan: [Activity], time: Int) -> [Activity] {
  plan.filter(activity => activity.time == time)
}

pub spec fn Snapshot.matches(self, rover: Rover, plan: [Activity]) -> Bool {
  @state == full_replay(rover, plan, @time)
}

// Whether two plans have the same activities at each tick after `start`, up to and including `end`.
pub spec fn agree(one: [Activity], other: [Activity], start: Int, end: Int) -> Bool {
  opaque
  every time in start + 1..=end { activities_at(one, time) == activities_at(other, time) }
}

// Whether the activities are in order, and all after `start`, up to and including `end`.
pub spec fn is_stretch(activities: [Activity], start: Int, end: Int) -> Bool {
  is_in_order(activities) and every activity in activities { start < activity.time <= end }
}

// The same ticks as `full_replay`, but from a snapshot.
pub spec fn resumed(rover: Rover, start: Snapshot, plan: [Activity], time: Int) -> State {
  claim if rover.can_hold(start.state) { rover.can_hold(result) }
  decreases time - start.time

  if time <= start.time { return start.state }
  next_tick(rover, resumed(rover, start, plan, time - 1), activities_at(plan, time))
}

// Replaying a stretch from a snapshot that's right gives what a full replay gives.
pub proof fn resuming_is_exact(
  rover: Rover,
  start: Snapshot,
  stretch: [Activity],
  plan: [Activity],
  end: Int,
) {
  require start.time <= end, start.matches(rover, plan), agree(stretch, plan, start.time, end)
  claim resumed(rover, start, stretch, end) == full_replay(rover, plan, end)
  decreases end - start.time

  if start.time < end { resuming_is_exact(rover, start, stretch, plan, end - 1) }
}

// A tick's activities are in order, so none comes twice.
pub proof fn tick_is_in_order(plan: [Activity], time: Int) {
  require is_in_order(plan)
  claim is_in_order(activities_at(plan, time))

  if not plan.is_empty() { tick_is_in_order(plan[..plan.size - 1], time) }
}

// Ticks that have no activities can be taken all at once.
pub proof fn idling_is_exact(
  rover: Rover,
  start: Snapshot,
  plan: [Activity],
  from: Time,
  to: Time,
) {
  require start.time <= from < to, every activity in plan { activity.time <= from }
  claim resumed(rover, start, plan, to)
    == rover.after_idling(resumed(rover, start, plan, from), to - from)
  decreases to

  if from < to - 1 { idling_is_exact(rover, start, plan, from, to - 1) }
}

// Adding an activity changes nothing before its time, and comes last in its own tick.
pub proof fn one_more(rover: Rover, start: Snapshot, plan: [Activity], next: Activity, time: Int) {
  claim if time < next.time {
    resumed(rover, start, plan + [next], time) == resumed(rover, start, plan, time)
  }

  claim if start.time < time == next.time {
    resumed(rover, start, plan + [next], time)
      == rover.after_attempt(resumed(rover, start, plan, time), next)
  }

  decreases time - start.time

  if start.time < time { one_more(rover, start, plan, next, time - 1) }
}

pub fn Snapshot.idle_until(edit self, rover: Rover, time: Time) {
  require @time <= time

  if @time < time {
    self = Snapshot { time, state: rover.after_idling(@state, time - @time) }
  }
}

// Returns the state at `end`. `stretch` has the activities after `start`, up to and including
// `end`, in order.
pub fn replay(rover: Rover, start: Snapshot, stretch: [Activity], end: Time) -> Snapshot {
  require start.time <= end, every activity in stretch { start.time < activity.time <= end }
  claim result.time == end and result.state == resumed(rover, start, stretch, end)

  var now = start
  for done, activity in stretch {
    invariant now.state == resumed(rover, start, stretch[..done], now.time)

    proof if now.time < activity.time {
      idling_is_exact(rover, start, stretch[..done], now.time, activity.time)
    }

    proof one_more(rover, start, stretch[..done], activity, activity.time)

    now.idle_until(rover, activity.time)
    now.state = rover.after_attempt(now.state, activity)
  }

  proof if now.time < end { idling_is_exact(rover, start, stretch, now.time, end) }
  now.idle_until(rover, end)
  now
}
