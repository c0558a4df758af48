// The rover, and what an activity or an idle tick does to its state. Everything is in whole units.

// Amounts and times stop here so that the sum of two always fits in an Int.
pub const largest = 1_000_000_000_000_000_000

pub type Units = Int where 0 <= it <= largest, "must be from 0 to 10^18"

// A tick of the timeline. The rover is in its starting state at tick 0.
pub type Time = Int where 0 <= it <= largest, "must be from 0 to 10^18"

pub type ActivityTime = Int where 1 <= it <= largest, "must be from 1 to 10^18"

// A name is one word, so that it can be written in a line of edits.
pub type Name = Text where is_name(it), "must be letters, digits, '-', '_' or '.'"

pub type Arm = stowed | raised | placed

pub data State { charge: Units, stored: Units, arm: Arm }

pub data Activity {
  time: ActivityTime,
  name: Name,
  energy: Units = 0,
  record: Units = 0,
  send: Units = 0,  // The most that it sends. There may be less in memory.
  needs_arm: Arm? = none,
  moves_arm: Arm? = none,
}

// Why an activity is impossible.
pub type Obstacle = arm | charge | memory

// `recharge` is the charge that the battery gains in each tick.
pub data Rover { battery: Units, memory: Units, recharge: Units, starting_charge: Units }
  where starting_charge <= battery

fn is_name(text: Str) -> Bool {
  text.size > 0 and text.bytes.all(b => b.is_letter() or b.is_digit() or b is '-' | '_' | '.')
}

// Activities run by time, and then by name. No two have both the same.
pub spec fn is_in_order(plan: [Activity]) -> Bool {
  every j in 0..plan.size {
    every i in 0..j {
      plan[i].time < plan[j].time or (plan[i].time == plan[j].time and plan[i].name < plan[j].name)
    }
  }
}

pub spec fn Rover.can_hold(self, state: State) -> Bool {
  0 <= state.charge <= @battery and 0 <= state.stored <= @memory
}

pub fn Rover.starting_state(self) -> State {
  claim result.charge == @starting_charge and result.stored == 0 and result.arm == :stowed
  claim @can_hold(result)

  State { charge: @starting_charge, stored: 0, arm: :stowed }
}

// Returns the state after some ticks in which the rover only recharges.
pub fn Rover.after_idling(self, state: State, ticks: Time) -> State {
  claim result.charge == min(state.charge + @recharge * ticks, @battery)
  claim result.stored == state.stored and result.arm == state.arm

  charge = i128(state.charge) + i128(@recharge) * i128(ticks)
  State { ..state, charge: Int(min(charge, i128(@battery))) }
}

// Returns none if the activity is possible in this state.
pub fn Rover.obstacle(self, state: State, activity: Activity) -> Obstacle? {
  claim (result is none)
    == ((activity.needs_arm else state.arm) == state.arm
      and state.charge - activity.energy >= 0
      and activity.record <= @memory - state.stored)

  // The arm is named first, then the charge, and then the memory.
  claim (result is :arm) == ((activity.needs_arm else state.arm) != state.arm)
  claim (result is :charge) == (result is not :arm and state.charge < activity.energy)

  if activity.needs_arm is some(arm) and arm != state.arm { return :arm }
  if activity.energy > state.charge { return :charge }
  if state.stored + activity.record > @memory { return :memory }
  none
}

// Returns the state after the activity, which records before it sends.
pub fn Rover.after_attempt(self, state: State, activity: Activity) -> State {
  // An impossible activity changes nothing, and a possible one has all of its effects.
  claim if @obstacle(state, activity) is none {
    recorded = state.stored + activity.record
    result.charge == state.charge - activity.energy
      and result.stored == recorded - min(activity.send, recorded)
      and result.arm == (activity.moves_arm else state.arm)
  } else {
    result == state
  }

  claim if @can_hold(state) { @can_hold(result) }

  // Data leaves the memory only by being sent, and enters it only by being recorded.
  claim state.stored - activity.send <= result.stored <= state.stored + activity.record

  if @obstacle(state, activity) is not none { return state }
  State {
    charge: state.charge - activity.energy,
    stored: max(state.stored + activity.record - activity.send, 0),
    arm: activity.moves_arm else state.arm,
  }
}
