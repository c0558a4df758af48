const small = Rover { battery: 100, memory: 50, recharge: 3, starting_charge: 100 }
const halfway = State { charge: 50, stored: 25, arm: :raised }
const task = Activity { time: 1, name: "task" }

test "the battery recharges until it's full" {
  expect small.after_idling(halfway, 0) == halfway
  expect small.after_idling(halfway, 16).charge == 98
  expect small.after_idling(halfway, 17).charge == 100

  huge = Rover { battery: largest, memory: 0, recharge: largest, starting_charge: 0 }
  expect huge.after_idling(huge.starting_state(), largest).charge == largest
}

test "an activity may use the last of the charge and the memory, and no more" {
  expect small.after_attempt(halfway, Activity { ..task, energy: 50, record: 25 })
    == State { charge: 0, stored: 50, arm: :raised }
  expect small.obstacle(halfway, Activity { ..task, energy: 51 }) == :charge
  expect small.obstacle(halfway, Activity { ..task, record: 26 }) == :memory
}

test "an activity records first, and then sends no more than there is" {
  expect small.after_attempt(halfway, Activity { ..task, record: 5, send: 10 }).stored == 20
  expect small.after_attempt(halfway, Activity { ..task, send: 26 }).stored == 0
  expect small.obstacle(halfway, Activity { ..task, record: 26, send: 50 }) == :memory
}

test "the arm moves only if it starts where the activity needs it" {
  place = Activity { ..task, needs_arm: :raised, moves_arm: :placed }
  placed = small.after_attempt(halfway, place)
  expect placed.arm == :placed
  expect small.obstacle(placed, place) == :arm
}
