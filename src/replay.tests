const small = Rover { battery: 100, memory: 50, recharge: 2, starting_charge: 100 }
const start = Snapshot { time: 10, state: State { charge: 20, stored: 0, arm: :stowed } }

test "a stretch with no activities only recharges" {
  expect replay(small, start, [], 10) == start
  expect replay(small, start, [], 15).state.charge == 30
}

test "a tick recharges once, and then attempts its activities in order" {
  stretch = [
    Activity { time: 11, name: "a", energy: 22, moves_arm: :raised },
    Activity { time: 11, name: "b", energy: 1, record: 40 },  // There's no charge left for this.
    Activity { time: 11, name: "c", needs_arm: :raised, record: 7 },
    Activity { time: 14, name: "d", energy: 5 },
  ]
  expect replay(small, start, stretch, 14).state == State { charge: 1, stored: 7, arm: :raised }
}
