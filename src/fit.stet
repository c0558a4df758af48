// The search for the earliest start at which a sequence fits into a plan. README.md has the rules.
part proofs/fit, proofs/rules, proofs/past

import ./course { Course }
import ./edits { Edit, is_plan_of, plan_after_move }
import ./replay {
  Snapshot, activities_at, agree, full_replay, is_stretch, next_tick, one_more, resumed,
}
import ./rover {
  Activity, ActivityTime, Name, Obstacle, Rover, State, Time, Units, is_in_order, largest,
}
import ./search { Search, are_distinct }
import ./shortcut { Step, walk, walks_join }

// What stops a start, with a case for each rule.
pub type Misfit =
  | already_planned(time: ActivityTime, name: Name)
  | impossible(time: ActivityTime, name: Name, obstacle: Obstacle)
  | below_reserve(time: ActivityTime)

// `misfit` is what stops the start `from`.
pub data NoFit { from: ActivityTime, to: ActivityTime, misfit: Misfit }

// The definition of a start that fits, in terms of a full replay of each plan.
pub spec fn fits(rover: Rover, plan: [Activity], search: Search, start: Int) -> Bool {
  opaque
  (kept, added) = (plan.filter(activity => search.keeps(activity)), search.inserted_at(start))
  are_apart(kept, added)
    and keeps_rules(rover, plan, inserted_into(kept, added), added, search.reserve)
}

pub spec fn is_earliest(rover: Rover, plan: [Activity], search: Search, start: Int) -> Bool {
  search.from <= start <= search.to
    and fits(rover, plan, search, start)
    and every earlier in search.from..start { not fits(rover, plan, search, earlier) }
}

pub spec fn never_fits(rover: Rover, plan: [Activity], search: Search) -> Bool {
  every start in search.from..=search.to { not fits(rover, plan, search, start) }
}

// Rules 2 and 3.
pub spec fn keeps_rules(
  rover: Rover,
  plan: [Activity],
  amended: [Activity],
  added: [Activity],
  reserve: Int,
) -> Bool {
  opaque
  (every activity in amended {
    if added.has(activity) or is_possible(rover, plan, activity) {
      is_possible(rover, amended, activity)
    }
  })
    and every time: Time {
      charge = full_replay(rover, amended, time).charge
      not (charge < reserve and charge < full_replay(rover, plan, time).charge)
    }
}

spec fn is_possible(rover: Rover, plan: [Activity], activity: Activity) -> Bool {
  earlier = plan.filter(other => runs_before(other, activity))
  rover.obstacle(full_replay(rover, earlier, activity.time), activity) is none
}

// Rule 1.
spec fn are_apart(kept: [Activity], added: [Activity]) -> Bool {
  every one in kept, other in added { one.time != other.time or one.name != other.name }
}

spec fn inserted_into(plan: [Activity], added: [Activity]) -> [Activity] {
  last = added.last() else return plan
  others = inserted_into(plan, added[..added.size - 1])
  others.filter(other => runs_before(other, last))
    + [last]
    + others.filter(other => runs_before(last, other))
}

// A replay of the present plan. `snapshots` has the one that it began from, and then one from just
// after each activity.
type Present { rover: Rover, plan: [Activity], snapshots: List<Snapshot> }
  claim @snapshots.size == @plan.size + 1 and can_run(@rover, @snapshots[0], @plan)
  claim every i, snapshot in @snapshots { snapshot == played(@rover, @snapshots[0], @plan[..i]) }

fn Present.new(rover: Rover, origin: Snapshot, plan: [Activity]) -> Present {
  proved require can_run(rover, origin, plan)
  claim result.rover == rover and result.plan == plan and result.snapshots[0] == origin

  var snapshots: List<Snapshot> = [origin], now = origin
  for done, activity in plan {
    invariant snapshots.size == done + 1 and now == snapshots[done]

    proof next_activity(rover, origin, plan, done)
    now.idle_until(rover, activity.time)
    now.state = rover.after_attempt(now.state, activity)
    snapshots.push(now)
  }

  Present { rover, plan, snapshots }
}

fn Present.is_possible(self, position: Size) -> Bool {
  require position < @plan.size
  claim result == is_possible_after(@rover, @snapshots[0], @plan, @plan[position]) by {
    next_activity(@rover, @snapshots[0], @plan, position)
  }

  activity = @plan[position]
  var now = @snapshots[position]
  now.idle_until(@rover, activity.time)
  @rover.obstacle(now.state, activity) is none
}

fn Present.charge_at(self, time: Time) -> Units {
  claim result == resumed(@rover, @snapshots[0], @plan, time).charge

  done = @plan.partition_point(activity => activity.time <= time)
  var now = @snapshots[done]
  now.idle_until(@rover, time)
  proof state_between(@rover, @snapshots[0], @plan, done, time)
  now.state.charge
}

fn Present.step(self, take activity: Activity, is_required: Bool, reserve: Units) -> Step {
  claim result == @step_for(old activity, is_required, reserve)

  floor = min(reserve, @charge_at(activity.time))
  Step { activity, is_required, floor }
}

// Returns a step for each of the plan's activities that isn't withdrawn.
fn Present.kept_steps(self, search: Search) -> List<Step> {
  claim result == @steps_kept_of(@plan, search)

  withdrawn = Set.of(search.withdrawals)
  var kept = List<Step>()
  for position, activity in @plan {
    invariant kept == @steps_kept_of(@plan[..position], search)

    if not withdrawn.has(Edit.withdraw(activity.time, activity.name)) {
      kept.push(@step(activity, @is_possible(position), search.reserve))
    }
  }

  kept
}

// `plan` has all of the present plan's activities after `origin`, which comes before every edit.
pub fn earliest_start(
  rover: Rover,
  origin: Snapshot,
  plan: [Activity],
  search: Search,
) -> ActivityTime {
  require origin.state.charge <= rover.battery and origin.state.stored <= rover.memory
  proved require is_stretch(plan, origin.time, largest) and search.is_after(origin.time)
  claim every whole: List<Activity> {
    if is_in_order(whole)
        and origin.matches(rover, whole)
        and agree(plan, whole, origin.time, largest) {
      if succeeds {
        is_earliest(rover, whole, search, result)
      } else {
        never_fits(rover, whole, search)
      }
    }
  } by {
    past_is_irrelevant(rover, origin, plan, whole, search)
  }

  present = Present.new(rover, origin, plan)
  var kept = Course.new(rover, present.kept_steps(search))
  sequence = search.insertions.sorted_by(insertion => (insertion.time, insertion.name[..]))
  proof steps_are_in_order(present, sequence, search)
  for start in search.from..=search.to {
    invariant every earlier in search.from..start {
      not fits_after(rover, origin, plan, search, earlier)
    }

    proof passing_is_fitting(present, sequence, search, start)
    if fits_at(start, present, edit kept, sequence, search) { return start }
  }

  misfit = misfit_at(search.from, present, kept.steps, search) else panic("no start fits")
  fail NoFit { from: search.from, to: search.to, misfit }
}

// `sequence` has the search's insertions, in the order that they run.
fn fits_at(
  start: ActivityTime,
  present: Present,
  edit kept: Course,
  sequence: [Activity],
  search: Search,
) -> Bool {
  proved require kept.rover == present.rover and are_in_order(kept.steps)
  proved require are_in_order(present.steps_added_of(sequence, search, start))
  claim kept.rover == old kept.rover and kept.steps == old kept.steps

  claim result == pass(
    present.rover,
    present.snapshots[0],
    old kept.steps,
    present.steps_added_of(sequence, search, start),
  )

  spec steps = kept.steps
  spec all_added = present.steps_added_of(sequence, search, start)
  var now = present.snapshots[0], done = 0
  for placed, insertion in sequence {
    invariant kept.rover == present.rover and kept.steps == steps
    invariant 0 <= done <= steps.size and present.rover.can_hold(now.state)
    invariant every i in 0..done, j in placed..sequence.size {
      runs_before(steps[i].activity, all_added[j].activity)
    }

    invariant pass(present.rover, present.snapshots[0], steps, all_added)
      == pass(present.rover, now, steps[done..], all_added[placed..])

    added = present.step(search.slid(insertion, start), true, search.reserve)
    at = kept.steps.partition_point(step => runs_before(step.activity, added.activity))
    prove added == all_added[placed]
    proof next_insertion(present.rover, now, steps, all_added, done, placed, at)
    if kept.steps.get(at) is some(next) and not runs_before(added.activity, next.activity) {
      return false
    }

    now = kept.run(now, done, at) else return false
    now = added.after(kept.rover, now) else return false
    done = at
  }

  kept.run(now, done, kept.steps.size) is not none
}

fn runs_before(one: Activity, other: Activity) -> Bool {
  one.time < other.time or (one.time == other.time and one.name < other.name)
}

// Returns the first offender against the lowest-numbered rule that this start breaks. It takes
// every step, so it's too slow to search with.
fn misfit_at(start: ActivityTime, present: Present, kept: [Step], search: Search) -> Misfit? {
  added = search.insertions.map(insertion => {
    present.step(search.slid(insertion, start), true, search.reserve)
  })

  var steps = kept + added
  steps.sort_by(step => (step.activity.time, step.activity.name[..]))
  for i in 1..steps.size {
    activity = steps[i].activity
    if not runs_before(steps[i - 1].activity, activity) {
      return :already_planned(activity.time, activity.name)
    }
  }

  var now = present.snapshots[0], first_dip: Misfit? = none
  for step in steps {
    activity = step.activity
    now.idle_until(present.rover, activity.time)
    if step.is_required and present.rover.obstacle(now.state, activity) is some(obstacle) {
      return :impossible(activity.time, activity.name, obstacle)
    }

    now.state = present.rover.after_attempt(now.state, activity)
    if first_dip is none and now.state.charge < step.floor {
      first_dip = :below_reserve(activity.time)
    }
  }

  first_dip
}
