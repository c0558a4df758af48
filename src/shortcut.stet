// A shortcut across some steps of a plan. It comes from one run of them, and holds for every
// starting state from which the same activities would be skipped and the same rules kept.
import ./replay { Snapshot }
import ./rover { Activity, Arm, Rover, State, Time, Units }

// An activity, and what the rules ask of it: whether it has to be possible, and the least charge
// that its tick may end with. An idle tick can't be the first to end too low, so it needs no step.
pub data Step { activity: Activity, is_required: Bool, floor: Units }

// What becomes of an amount that starts from `low` to `high`. It ends as `at_low`, and one more for
// each unit above `low`, until it levels off at `at_high`.
type Ramp { low: Units, high: Units, at_low: Units, at_high: Units }

// A send frees memory up to its capacity, as idling charges the battery, so both are ramps.
pub type Shortcut { start: Time, end: Time, arm: Arm, final_arm: Arm, charge: Ramp, free: Ramp }

fn Ramp.adding(change: Int, low: Units, high: Units, capacity: Units) -> Ramp {
  Ramp { low, high, at_low: min(low + change, capacity), at_high: min(high + change, capacity) }
}

fn Ramp.within(low: Units, high: Units) -> Ramp { Ramp.adding(0, low, high, high) }

fn Ramp.covers(self, amount: Int) -> Bool { @low <= amount <= @high }

fn Ramp.apply(self, amount: Units) -> Units { min(@at_low + amount - @low, @at_high) }

// Returns the ramp for this one and then `next`, which has to cover some of this one's results.
fn Ramp.then(self, next: Ramp) -> Ramp {
  low = @low + max(next.low - @at_low, 0)
  high = if @at_high <= next.high { @high } else { @low + next.high - @at_low }
  Ramp { low, high, at_low: next.apply(@apply(low)), at_high: next.apply(@apply(high)) }
}

// Returns none if the step breaks a rule.
pub fn Step.after(self, rover: Rover, start: Snapshot) -> Snapshot? {
  var now = start
  now.idle_until(rover, @activity.time)
  if @is_required and rover.obstacle(now.state, @activity) is not none { return none }
  now.state = rover.after_attempt(now.state, @activity)
  if now.state.charge < @floor { none } else { now }
}

// Returns a shortcut across this step that covers `start`, or none if the step breaks a rule.
pub fn Step.shortcut(self, rover: Rover, start: Snapshot) -> Shortcut? {
  end = try @after(rover, start)
  (activity, battery, memory) = (@activity, rover.battery, rover.memory)
  ticks = end.time - start.time
  gain = rover.after_idling(State { ..start.state, charge: 0 }, ticks).charge

  // An activity that's skipped stays so for as long as it has the same obstacle.
  (charge, free) = match rover.obstacle(rover.after_idling(start.state, ticks), activity) {
    none => (
      Ramp.adding(-activity.energy, @floor + activity.energy, battery, battery),
      Ramp.adding(activity.send - activity.record, activity.record, memory, memory),
    )
    some(:arm) => (Ramp.within(@floor, battery), Ramp.within(0, memory))
    some(:charge) =>
      (Ramp.within(@floor, min(activity.energy - 1, battery)), Ramp.within(0, memory))
    some(:memory) =>
      (Ramp.within(@floor, battery), Ramp.within(0, min(activity.record - 1, memory)))
  }

  Shortcut {
    start: start.time,
    end: end.time,
    arm: start.state.arm,
    final_arm: end.state.arm,
    charge: Ramp.adding(gain, 0, battery, battery).then(charge),
    free,
  }
}

pub fn Shortcut.covers(self, rover: Rover, now: Snapshot) -> Bool {
  @charge.covers(now.state.charge)
    and @free.covers(rover.memory - now.state.stored)
    and now.state.arm == @arm
    and now.time == @start
}

pub fn Shortcut.apply(self, rover: Rover, now: Snapshot) -> Snapshot {
  charge = @charge.apply(now.state.charge)
  stored = rover.memory - @free.apply(rover.memory - now.state.stored)
  Snapshot { time: @end, state: State { charge, stored, arm: @final_arm } }
}

// Joins this shortcut to `next`, which has to cover some of this one's results.
pub fn Shortcut.then(self, next: Shortcut) -> Shortcut {
  Shortcut {
    ..self,
    end: next.end,
    final_arm: next.final_arm,
    charge: @charge.then(next.charge),
    free: @free.then(next.free),
  }
}
