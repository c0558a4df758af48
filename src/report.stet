// What an amendment changed, found by running both versions of the plan side by side over the
// stretches that it replayed.
import ./replay { Snapshot }
import ./rover { Activity, Obstacle, Rover, State, Time, largest }
import ./timeline { Plan, Stretch }

// The first and the last tick at which the state changed. `last` is none if the change is for good.
pub data Period { first: Time, last: Time? }

// `obstacle` is none if the activity is possible.
pub data Outcome { activity: Activity, obstacle: Obstacle? }

pub data Report {
  period: Period? = none,

  // The activities that became impossible or possible again, in order. A new one counts only if
  // it's impossible.
  flipped: List<Outcome> = [],
}

// One version of the plan, partway through a stretch.
type Run { now: Snapshot, remaining: [Activity] }

pub fn compare(rover: Rover, stretches: [Stretch]) -> Report {
  var report = Report {}
  for stretch in stretches { report.add_stretch(rover, stretch) }
  report
}

// Returns what happens to each activity in a stretch that begins at `start`.
pub fn outcomes(rover: Rover, start: Snapshot, stretch: [Activity]) -> List<Outcome> {
  var run = Run { now: start, remaining: stretch }, found = List<Outcome>()
  while run.next_time() is some(time) { found.append(run.run_tick(rover, time)) }
  found
}

fn Run.next_time(self) -> Time? { @remaining.first()?.time }

fn Run.run_tick(edit self, rover: Rover, time: Time) -> List<Outcome> {
  @now.idle_until(rover, time)
  var found = List<Outcome>()
  while @remaining.first() is some(activity) and activity.time == time {
    found.push(Outcome { activity, obstacle: rover.obstacle(@now.state, activity) })
    @now.state = rover.after_attempt(@now.state, activity)
    @remaining = @remaining[1..]
  }

  found
}

fn Report.add_stretch(edit self, rover: Rover, stretch: Stretch) {
  published_plan = Plan.between(:published, stretch.start, stretch.end)
  amended_plan = Plan.between(:amended, stretch.start, stretch.end)
  var published = Run {
    now: Snapshot { time: stretch.start, state: stretch.published },
    remaining: published_plan,
  }

  var amended = Run {
    now: Snapshot { time: stretch.start, state: stretch.amended },
    remaining: amended_plan,
  }

  while earliest(published.next_time(), amended.next_time()) is some(time) {
    before = published.run_tick(rover, time)
    for outcome in take amended.run_tick(rover, time) {
      if (outcome.obstacle is not none) != was_impossible(before, outcome.activity) {
        @flipped.push(outcome)
      }
    }

    @note_states(rover, time, published.now.state, amended.now.state)
  }
}

fn earliest(one: Time?, other: Time?) -> Time? {
  if one is some(a) and other is some(b) { min(a, b) } else { one else other }
}

// `before` has the outcomes of one tick, so it's sorted by name.
fn was_impossible(before: [Outcome], activity: Activity) -> Bool {
  at = before.partition_point(outcome => outcome.activity.name < activity.name)
  before.get(at) is some(outcome) and outcome.activity == activity and outcome.obstacle is not none
}

// Takes in the two states at `time`. The period's end is then what it would be if no more
// activities came, and the next tick that has any corrects it.
fn Report.note_states(edit self, rover: Rover, time: Time, published: State, amended: State) {
  if published != amended {
    ticks = idle_ticks_until_equal(rover, published, amended)
    last = if ticks is some(count) and time + count <= largest {
      Time.of(time + count - 1)
    } else {
      none
    }

    @period = Period { first: @period?.first else time, last }
  } else if edit @period is some(period) and (period.last else time) >= time {
    period.last = time - 1
  }
}

// Returns none if idling never makes the two states equal.
fn idle_ticks_until_equal(rover: Rover, one: State, other: State) -> Int? {
  require one != other
  claim if rover.can_hold(one) and rover.can_hold(other) {
    every ticks: Time {
      (rover.after_idling(one, ticks) == rover.after_idling(other, ticks))
        == (result is some(count) and ticks >= count)
    }
  }

  if one.stored != other.stored or one.arm != other.arm or rover.recharge == 0 { return none }

  // The charges keep their distance until the higher is full, and meet when the lower is.
  (rover.battery - min(one.charge, other.charge)).ceil_div(rover.recharge)
}
