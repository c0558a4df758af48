// A shortcut across some steps of a plan. It comes from one run of them, and holds for every
// starting state from which the same activities would be skipped and the same rules kept.
import ./replay { Snapshot }
import ./rover { Activity, Arm, Rover, State, Time, Units }

// An activity, and what the rules ask of it: whether it has to be possible, and the least charge
// that its tick may end with. An idle tick can't be the first to end too low, so it needs no step.
pub data Step { activity: Activity, is_required: Bool, floor: Units }

// What becomes of an amount that starts from `low` to `high`. It ends as `at_low`, and one more for
// each unit above `low`, until it levels off at `at_high`.
type Ramp { low: Units, high: Units, at_low: Units, at_high: Units }
  claim @low <= @high and @at_low <= @at_high <= @at_low + @high - @low

// A send frees memory up to its capacity, as idling charges the battery, so both are ramps.
pub type Shortcut { start: Time, end: Time, arm: Arm, final_arm: Arm, charge: Ramp, free: Ramp }

// Where a step leads, or none if it breaks a rule.
pub spec fn Step.outcome(self, rover: Rover, now: Snapshot) -> Snapshot? {
  if @activity.time < now.time { return none }
  ready = rover.after_idling(now.state, @activity.time - now.time)
  state = rover.after_attempt(ready, @activity)
  if (@is_required and rover.obstacle(ready, @activity) is not none) or state.charge < @floor {
    return none
  }

  Snapshot { time: @activity.time, state }
}

// Where taking every step leads, or none if one breaks a rule.
pub spec fn walk(rover: Rover, start: Snapshot, steps: [Step]) -> Snapshot? {
  claim if rover.can_hold(start.state) and result is some(end) { rover.can_hold(end.state) }

  last = steps.last() else return start
  last.outcome(rover, try walk(rover, start, steps[..steps.size - 1]))
}

pub spec fn Shortcut.leads(self, rover: Rover, now: Snapshot, end: Snapshot) -> Bool {
  end.time == @end
    and end.state.arm == @final_arm
    and end.state.charge == @charge.value(now.state.charge)
    and rover.memory - end.state.stored == @free.value(rover.memory - now.state.stored)
}

// Whether the steps keep the rules from every state that the shortcut covers, and end where it
// says.
pub spec fn Shortcut.crosses(self, rover: Rover, steps: [Step]) -> Bool {
  opaque
  every now: Snapshot {
    if rover.can_hold(now.state) and @covers(rover, now) {
      walk(rover, now, steps) is some(end) and @leads(rover, now, end)
    }
  }
}

spec fn Ramp.value(self, amount: Int) -> Int { min(@at_low + amount - @low, @at_high) }

pub proof fn walks_join(rover: Rover, start: Snapshot, early: [Step], late: [Step]) {
  claim walk(rover, start, early + late)
    == if walk(rover, start, early) is some(middle) { walk(rover, middle, late) } else { none }

  if not late.is_empty() { walks_join(rover, start, early, late[..late.size - 1]) }
}

fn Ramp.adding(change: Int, low: Units, high: Units, capacity: Units) -> Ramp {
  require low <= high

  Ramp { low, high, at_low: min(low + change, capacity), at_high: min(high + change, capacity) }
}

fn Ramp.within(low: Units, high: Units) -> Ramp { Ramp.adding(0, low, high, high) }

fn Ramp.covers(self, amount: Int) -> Bool { @low <= amount <= @high }

fn Ramp.apply(self, amount: Units) -> Units { min(@at_low + amount - @low, @at_high) }

// Returns the ramp for this one and then `next`, which has to cover some of this one's results.
fn Ramp.then(self, next: Ramp) -> Ramp {
  require @at_low <= next.high and next.low <= @at_high
  claim every amount: Int {
    result.covers(amount) == (@covers(amount) and next.covers(@value(amount)))
      and if result.covers(amount) { result.value(amount) == next.value(@value(amount)) }
  }

  low = @low + max(next.low - @at_low, 0)
  high = if @at_high <= next.high { @high } else { @low + next.high - @at_low }
  Ramp { low, high, at_low: next.apply(@apply(low)), at_high: next.apply(@apply(high)) }
}

// Returns none if the step breaks a rule.
pub fn Step.after(self, rover: Rover, start: Snapshot) -> Snapshot? {
  claim if rover.can_hold(start.state) { result == @outcome(rover, start) }

  var now = start
  now.idle_until(rover, @activity.time)
  if @is_required and rover.obstacle(now.state, @activity) is not none { return none }
  now.state = rover.after_attempt(now.state, @activity)
  if now.state.charge < @floor { none } else { now }
}

// Returns a shortcut across this step that covers `start`, or none if the step breaks a rule.
pub fn Step.shortcut(self, rover: Rover, start: Snapshot) -> Shortcut? {
  proved require rover.can_hold(start.state)
  claim if result is some(found) {
    found.covers(rover, start) and found.crosses(rover, [self])
  } else {
    @outcome(rover, start) is none
  }

  end = try @after(rover, start)
  (activity, battery, memory) = (@activity, rover.battery, rover.memory)
  ticks = end.time - start.time
  gain = rover.after_idling(State { ..start.state, charge: 0 }, ticks).charge

  // An activity that's skipped stays so for as long as it has the same obstacle.
  (charge, free) = match rover.obstacle(rover.after_idling(start.state, ticks), activity) {
    none => (
      Ramp.adding(-activity.energy, @floor + activity.energy, battery, battery),
      Ramp.adding(activity.send - activity.record, activity.record, memory, memory),
    )
    some(:arm) => (Ramp.within(@floor, battery), Ramp.within(0, memory))
    some(:charge) =>
      (Ramp.within(@floor, min(activity.energy - 1, battery)), Ramp.within(0, memory))
    some(:memory) =>
      (Ramp.within(@floor, battery), Ramp.within(0, min(activity.record - 1, memory)))
  }

  Shortcut {
    start: start.time,
    end: end.time,
    arm: start.state.arm,
    final_arm: end.state.arm,
    charge: Ramp.adding(gain, 0, battery, battery).then(charge),
    free,
  }
}

pub fn Shortcut.covers(self, rover: Rover, now: Snapshot) -> Bool {
  @charge.covers(now.state.charge)
    and @free.covers(rover.memory - now.state.stored)
    and now.state.arm == @arm
    and now.time == @start
}

pub fn Shortcut.apply(self, rover: Rover, now: Snapshot) -> Snapshot {
  claim every steps: List<Step> {
    if rover.can_hold(now.state) and @covers(rover, now) and @crosses(rover, steps) {
      walk(rover, now, steps) == result
    }
  }

  claim @leads(rover, now, result)

  charge = @charge.apply(now.state.charge)
  stored = rover.memory - @free.apply(rover.memory - now.state.stored)
  Snapshot { time: @end, state: State { charge, stored, arm: @final_arm } }
}

// Joins this shortcut to `next`, which has to cover some of this one's results.
pub fn Shortcut.then(self, next: Shortcut) -> Shortcut {
  require @end == next.start and @final_arm == next.arm
  claim every rover: Rover, now: Snapshot, middle: Snapshot {
    if @covers(rover, now) and @leads(rover, now, middle) and next.covers(rover, middle) {
      result.covers(rover, now)
    }
  }

  claim every rover: Rover, early: List<Step>, late: List<Step> {
    if @crosses(rover, early) and next.crosses(rover, late) { result.crosses(rover, early + late) }
  } by {
    prove every now: Snapshot {
      if rover.can_hold(now.state) and result.covers(rover, now) {
        walk(rover, now, early + late) is some(end) and result.leads(rover, now, end)
      }
    } by {
      walks_join(rover, now, early, late)
    }
  }

  Shortcut {
    ..self,
    end: next.end,
    final_arm: next.final_arm,
    charge: @charge.then(next.charge),
    free: @free.then(next.free),
  }
}
