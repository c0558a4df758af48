// The search for the earliest start at which a sequence fits into a plan. README.md has the rules.
import ./edits { Edit }
import ./replay { Snapshot }
import ./rover { Activity, ActivityTime, Name, Obstacle, Rover, Time, Units }
import ./search { Search }
import ./shortcut { Step }

// What stops a start, with a case for each rule.
pub type Misfit =
  | already_planned(time: ActivityTime, name: Name)
  | impossible(time: ActivityTime, name: Name, obstacle: Obstacle)
  | below_reserve(time: ActivityTime)

// `misfit` is what stops the start `from`.
pub data NoFit { from: ActivityTime, to: ActivityTime, misfit: Misfit }

// A replay of the present plan. `snapshots` has the one that it began from, and then one from just
// after each activity.
type Present { rover: Rover, snapshots: List<Snapshot> }

fn Present.new(rover: Rover, origin: Snapshot, plan: [Activity]) -> Present {
  var snapshots: List<Snapshot> = [origin], now = origin
  for activity in plan {
    now.idle_until(rover, activity.time)
    now.state = rover.after_attempt(now.state, activity)
    snapshots.push(now)
  }

  Present { rover, snapshots }
}

// `activity` is the one at this position in the plan.
fn Present.is_possible(self, position: Size, activity: Activity) -> Bool {
  var now = @snapshots[position]
  now.idle_until(@rover, activity.time)
  @rover.obstacle(now.state, activity) is none
}

fn Present.charge_at(self, time: Time) -> Units {
  var now = @snapshots[@snapshots.partition_point(snapshot => snapshot.time <= time) - 1]
  now.idle_until(@rover, time)
  now.state.charge
}

fn Present.step(self, take activity: Activity, is_required: Bool, reserve: Units) -> Step {
  floor = min(reserve, @charge_at(activity.time))
  Step { activity, is_required, floor }
}

// Returns a step for each of the plan's activities that isn't withdrawn.
fn Present.kept_steps(self, plan: [Activity], search: Search) -> List<Step> {
  withdrawn = Set.of(search.withdrawals)
  var kept = List<Step>()
  for position, activity in plan {
    if not withdrawn.has(Edit.withdraw(activity.time, activity.name)) {
      kept.push(@step(activity, @is_possible(position, activity), search.reserve))
    }
  }

  kept
}

// `plan` has all of the present plan's activities after `origin`, which comes before every edit.
pub fn earliest_start(
  rover: Rover,
  origin: Snapshot,
  plan: [Activity],
  search: Search,
) -> ActivityTime {
  present = Present.new(rover, origin, plan)
  kept = present.kept_steps(plan, search)
  for start in search.from..=search.to {
    if misfit_at(start, present, kept, search) is none { return start }
  }

  misfit = misfit_at(search.from, present, kept, search) else panic("no start fits")
  fail NoFit { from: search.from, to: search.to, misfit }
}

// Returns the first offender against the lowest-numbered rule that this start breaks.
fn misfit_at(start: ActivityTime, present: Present, kept: [Step], search: Search) -> Misfit? {
  added = search.insertions.map(insertion => {
    present.step(search.slid(insertion, start), true, search.reserve)
  })

  var steps = kept + added
  steps.sort_by(step => (step.activity.time, step.activity.name[..]))
  for i in 1..steps.size {
    (earlier, activity) = (steps[i - 1].activity, steps[i].activity)
    if earlier.time == activity.time and earlier.name == activity.name {
      return :already_planned(activity.time, activity.name)
    }
  }

  var now = present.snapshots[0], first_dip: Misfit? = none
  for step in steps {
    activity = step.activity
    now.idle_until(present.rover, activity.time)
    if step.is_required and present.rover.obstacle(now.state, activity) is some(obstacle) {
      return :impossible(activity.time, activity.name, obstacle)
    }

    now.state = present.rover.after_attempt(now.state, activity)
    if first_dip is none and now.state.charge < step.floor {
      first_dip = :below_reserve(activity.time)
    }
  }

  first_dip
}
