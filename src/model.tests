// Helpers for the tests of other modules.
import ./edits { Edit }
import ./fit { Misfit }
import ./report { Outcome, Period, Report }
import ./rover { Activity, Arm, Obstacle, Rover, State, Time }
import ./timeline { Plan, Version }
import ./undo { NoUndo }

// Both versions of a plan, in memory.
pub data ListedPlan { published: List<Activity>, amended: List<Activity> }
  where is_ordered(published) and is_ordered(amended)

fn is_ordered(plan: [Activity]) -> Bool {
  every i in 1..plan.size {
    (plan[i - 1].time, plan[i - 1].name[..]) < (plan[i].time, plan[i].name[..])
  }
}

pub ListedPlan is Plan {
  fn between(self, version: Version, start: Time, end: Time) -> List<Activity> {
    plan = if version is :published { @published } else { @amended }
    plan.filter(activity => start < activity.time <= end)
  }
}

// The rest of this file is a slow model of the rules. It uses the program's types, and none of its
// functions. Its numbers are small, so that activities often collide and run out of room.

type Tiny = Int where 0 <= it <= 3
type Small = Int where 0 <= it <= 12
type ShortInterval = Int where 1 <= it <= 12
type EarlyTime = Int where 1 <= it <= 40
pub type Label = a | b | c

pub data Setup {
  battery: Small,
  memory: Small,
  recharge: Tiny,
  shortfall: Small,
  interval: ShortInterval,
}

// Withdraws the activity at this position in the plan, or inserts one, in place of any that has
// its time and name.
pub type Step = withdraw(position: u8) | insert(Sample)

pub data Sample {
  time: EarlyTime,
  label: Label,
  energy: Small,
  record: Tiny?,
  send: Small?,
  needs_arm: Arm?,
  moves_arm: Arm?,
}

// The steps of one amendment. The command refuses one that has no edits, so it has an insertion.
pub data Drawn { steps: FewSteps, last: Sample }

pub type FewSteps = List<Step> where it.size <= 4
pub type FewDrawn = List<Drawn> where it.size <= 6

// By this tick, every activity is over and any battery that recharges is full.
pub const horizon = 60

// The state at each tick up to the horizon, and the outcome of each activity.
pub data Trace { states: List<State>, outcomes: List<Outcome> }

pub fn Setup.rover(self) -> Rover {
  Rover {
    battery: @battery,
    memory: @memory,
    recharge: @recharge,
    starting_charge: max(@battery - @shortfall, 0),
  }
}

// Takes the steps in `plan`, and returns the edits that do the same.
pub fn take_steps(edit plan: List<Activity>, steps: [Step]) -> List<Edit> {
  var edits = List<Edit>()
  for step in steps {
    match step {
      :withdraw(position) => if not plan.is_empty() {
        gone = plan.remove(Int(position) % plan.size)
        edits.push(:withdraw(gone.time, gone.name))
      }
      :insert(sample) => {
        activity = sample.activity()
        if plan.find_where(had => had.time == activity.time and had.name == activity.name)
            is some(at) {
          plan.remove(at)
          edits.push(:withdraw(activity.time, activity.name))
        }

        plan.push(activity)
        edits.push(:insert(activity))
      }
    }
  }

  plan.sort_by(activity => (activity.time, activity.name[..]))
  edits
}

// Makes the amendments to an empty plan, and returns the edits of each.
pub fn history_of(amendments: [Drawn]) -> List<List<Edit>> {
  var plan = List<Activity>()
  amendments.map(drawn => take_steps(edit plan, drawn.steps + [:insert(drawn.last)]))
}

pub fn Sample.activity(self) -> Activity {
  Activity {
    time: @time,
    name: @label.name,
    energy: @energy,
    record: @record else 0,
    send: @send else 0,
    needs_arm: @needs_arm,
    moves_arm: @moves_arm,
  }
}

pub fn trace_of(rover: Rover, plan: [Activity]) -> Trace {
  var state = State { charge: rover.starting_charge, stored: 0, arm: :stowed }
  var found = Trace { states: [state], outcomes: [] }
  for time in 1..=horizon {
    state.charge = min(state.charge + rover.recharge, rover.battery)
    for activity in plan.filter(activity => activity.time == time) {
      var obstacle: Obstacle? = none
      if activity.record > rover.memory - state.stored { obstacle = :memory }
      if state.charge - activity.energy < 0 { obstacle = :charge }
      if (activity.needs_arm else state.arm) != state.arm { obstacle = :arm }
      found.outcomes.push(Outcome { activity, obstacle })
      if obstacle is not none { continue }

      state.charge -= activity.energy
      state.stored += activity.record
      state.stored -= min(activity.send, state.stored)
      if activity.moves_arm is some(arm) { state.arm = arm }
    }

    found.states.push(state)
  }

  found
}

pub fn expected_report(before: Trace, after: Trace) -> Report {
  var report = Report {}
  for time in 0..=horizon {
    if before.states[time] == after.states[time] { continue }
    report.period = Period {
      first: report.period?.first else time,
      last: if time < horizon { time } else { none },
    }
  }

  impossible = before.outcomes.filter(had => had.obstacle is not none).map(had => had.activity)
  report.flipped =
    after.outcomes.filter(now => impossible.has(now.activity) == (now.obstacle is none))
  report
}

// Returns the start and end of each stretch that the last amendment in `history` has to replay.
pub fn expected_replays(
  interval: ShortInterval,
  history: [List<Edit>],
  before: Trace,
  after: Trace,
) -> List<(Time, Time)> {
  var stretches = List<(Time, Time)>(), start: Time = 0
  for end in 1..=horizon {
    has_snapshot = end % interval == 0 and history.any(edits => touch(edits, end - interval, end))
    if not has_snapshot { continue }
    if before.states[start] != after.states[start] or touch(history[history.size - 1], start, end) {
      stretches.push((start, end))
    }

    start = end
  }

  stretches
}

fn touch(edits: [Edit], start: Int, end: Int) -> Bool {
  edits.any(change => match change {
    :insert(activity) => start < activity.time <= end
    :withdraw(time, _) => start < time <= end
  })
}

// A request to `fit`, whose activities are all over before the horizon. Each withdrawal is a
// position in the plan.
pub data Request {
  first: Sample,
  others: FewSamples,
  withdrawals: FewPositions,
  from: EarlyTime,
  more_starts: Small,
  reserve: Small,
}

type FewSamples = List<Sample> where it.size <= 2
type FewPositions = List<u8> where it.size <= 2

// What a start does to a plan. `misfit` is none if it fits.
pub data Tried { start: Int, edits: List<Edit>, plan: List<Activity>, misfit: Misfit? }

// Tries each start in the request's range, by a replay of every tick.
pub fn Request.try_all(self, rover: Rover, plan: [Activity]) -> List<Tried> {
  var kept = copy plan, found = List<Tried>()
  withdrawals = take_steps(edit kept, @withdrawals.map(position => Step.withdraw(position)))
  for start in @from..=@from + @more_starts {
    var added: List<Activity> = [Activity { ..@first.activity(), time: start }]
    for sample in @others {
      activity = Activity { ..sample.activity(), time: start + sample.time % 8 }
      if not added.any(other => is_same(other, activity)) { added.insert(0, activity) }
    }

    amended = (kept + added).sorted_by(activity => (activity.time, activity.name[..]))
    found.push(Tried {
      start,
      edits: withdrawals + added.map(activity => Edit.insert(activity)),
      plan: amended,
      misfit: expected_misfit(trace_of(rover, plan), trace_of(rover, amended), added, @reserve),
    })
  }

  found
}

fn is_same(one: Activity, other: Activity) -> Bool {
  one.time == other.time and one.name == other.name
}

fn expected_misfit(before: Trace, after: Trace, added: [Activity], reserve: Int) -> Misfit? {
  for now in after.outcomes {
    if after.outcomes.count(other => is_same(other.activity, now.activity)) > 1 {
      return :already_planned(now.activity.time, now.activity.name)
    }
  }

  for now in after.outcomes {
    was_possible = before.outcomes.has(Outcome { activity: now.activity, obstacle: none })
    if now.obstacle is some(obstacle) and (added.has(now.activity) or was_possible) {
      return :impossible(now.activity.time, now.activity.name, obstacle)
    }
  }

  for time in 1..=horizon {
    charge = after.states[time].charge
    if charge < reserve and charge < before.states[time].charge { return :below_reserve(time) }
  }

  none
}

// Returns the edits that undo an amendment, and the plan that they leave. `plans` has the plan
// after each count of amendments, starting with none.
pub fn expected_undo(plans: [List<Activity>], number: Int) -> (List<Edit>, List<Activity>) {
  if number >= plans.size { fail NoUndo { number, reason: :no_such_amendment } }
  var edits = List<Edit>(), plan = List<Activity>()
  for time in 1..=horizon {
    for label in Label.all {
      versions = plans.map(had => had.filter(one => one.time == time and one.name == label.name))
      (found, left, now) = (versions[number - 1], versions[number], versions[plans.size - 1])
      if found != left and now != found and now != left {
        fail NoUndo { number, reason: :has_changed(time, label.name) }
      }

      wanted = if found == left { now } else { found }
      plan.extend(wanted)
      if wanted == now { continue }
      for gone in now { edits.push(:withdraw(gone.time, gone.name)) }
      for back in wanted { edits.push(:insert(back)) }
    }
  }

  if edits.is_empty() { fail NoUndo { number, reason: :nothing_to_undo } }
  (edits, plan)
}

// An amendment or an undo. There are so few activities that amendments keep editing the same ones,
// and often give them effects that they had before.
pub type Action = amend(FewRepeats) | undo(position: u8) | undo_latest

type FewRepeats = List<Repeat> where it.size <= 4
pub type Repeat = withdraw(position: u8) | insert(slot: Tiny, effort: Tiny)

pub fn Repeat.step(self) -> Step {
  match self {
    :withdraw(position) => :withdraw(position)
    :insert(slot, effort) => :insert(Sample {
      time: if slot < 2 { 3 } else { 7 },
      label: Label.all[slot % 2],
      energy: 2 * effort,
      record: 1,
      send: none,
      needs_arm: none,
      moves_arm: none,
    })
  }
}
