import ./model { Sample, Setup }
import ./rover { largest }

type Small = Int where 0 <= it <= 12
data Drawn { sample: Sample, is_required: Bool, floor: Small? }
type FewDrawn = List<Drawn> where 1 <= it.size <= 4

fn after_all(rover: Rover, start: Snapshot, steps: [Step]) -> Snapshot? {
  var now = start
  for step in steps { now = try step.after(rover, now) }
  now
}

fn shortcut_across(rover: Rover, start: Snapshot, steps: [Step]) -> Shortcut? {
  var whole = try steps[0].shortcut(rover, start)
  for step in steps[1..] {
    whole = whole.then(try step.shortcut(rover, whole.apply(rover, start)))
  }

  whole
}

test "a shortcut covers the state that it came from, and is right for all that it covers" (
  setup: Setup,
  drawn: FewDrawn,
) {
  rover = setup.rover()
  steps = drawn.sorted_by(one => one.sample.time).map(one => Step {
    activity: one.sample.activity(),
    is_required: one.is_required,
    floor: one.floor else 0,
  })

  var starts = List<Snapshot>()
  for charge in 0..=rover.battery {
    for stored in 0..=rover.memory {
      for arm in Arm.all {
        starts.push(Snapshot { time: 0, state: State { charge, stored, arm } })
      }
    }
  }

  for start in starts {
    shortcut = shortcut_across(rover, start, steps)
    expect (shortcut is none) == (after_all(rover, start, steps) is none)
    found = shortcut else continue
    expect found.covers(rover, start)
    for other in starts.filter(other => found.covers(rover, other)) {
      expect after_all(rover, other, steps) == found.apply(rover, other)
    }
  }
}

test "a shortcut covers every state that keeps the rules, even at the largest amounts" {
  rover = Rover { battery: largest, memory: largest, recharge: largest, starting_charge: 0 }
  steps = [1, 2, largest].map(time => Step {
    activity: Activity { time, name: "image", energy: largest, record: largest - 5, send: largest },
    is_required: true,
    floor: 0,
  })

  start = Snapshot { time: 0, state: rover.starting_state() }
  shortcut = shortcut_across(rover, start, steps) else panic("the steps keep the rules")
  other = Snapshot { time: 0, state: State { charge: largest, stored: 5, arm: :stowed } }
  expect shortcut.covers(rover, other)
  expect shortcut.apply(rover, other) == Snapshot { time: largest, state: rover.starting_state() }
  expect not shortcut.covers(rover, Snapshot { ..other, state: State { ..other.state, stored: 6 } })
}
