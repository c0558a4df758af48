import ./model { ListedPlan }

const small = Rover { battery: 100, memory: 50, recharge: 1, starting_charge: 100 }

// There's one drive in each interval of ten ticks, and the battery gains 5 more than it uses.
const drives: List<Activity> =
  List.filled_by(20, i => { Activity { time: 10 * i + 1, name: "drive", energy: 5 } })

fn timeline_of(plan: [Activity]) -> Timeline {
  var timeline = Timeline.new(small, 10)
  with Plan = ListedPlan { published: [], amended: plan } {
    _ = timeline.amend(plan.map(activity => activity.time).sorted())
  }

  timeline
}

// Adds activities to the drives, and returns the start and end of each stretch that's replayed.
fn replayed_for(added: [Activity]) -> List<(Time, Time)> {
  amended = (drives + added).sorted_by(activity => activity.time)
  var timeline = timeline_of(drives)
  with Plan = ListedPlan { published: drives, amended } {
    stretches = timeline.amend(added.map(activity => activity.time))
    expect timeline == timeline_of(amended)
    stretches.map(stretch => (stretch.start, stretch.end))
  }
}

test "a replay stops at the first snapshot after the battery has filled again" {
  // The drill leaves 84 of 99, so the snapshots get 89, 94, 99 and 100, where all had 100.
  expect replayed_for([Activity { time: 35, name: "drill", energy: 15 }])
    == [(30, 40), (40, 50), (50, 60), (60, 70)]
}

test "an edit on a snapshot's own tick replays that snapshot" {
  expect replayed_for([Activity { time: 40, name: "drill", energy: 1 }]) == [(30, 40), (40, 50)]
}

test "the snapshots between two edits are reused" {
  early = Activity { time: 2, name: "drill", energy: 1 }
  expect replayed_for([early, Activity { ..early, time: 152 }]) == [(0, 10), (150, 160)]
}

test "a change that lasts is replayed to the last snapshot" {
  expect replayed_for([Activity { time: 175, name: "image", record: 1 }])
    == [(170, 180), (180, 190), (190, 200)]
}

test "an interval with no edits has no snapshot, however far the next edit is" {
  late = Activity { time: largest, name: "drill", energy: 1 }
  expect replayed_for([late]) == [(200, largest)]
  expect interval_end(7, largest) == largest
}

test "a state is replayed from the latest snapshot" {
  timeline = timeline_of(drives)
  with Plan = ListedPlan { published: drives, amended: drives } {
    expect [0, 1, 40, 43, 500].map(time => timeline.state_at(time).charge)
      == [100, 95, 100, 97, 100]
  }
}
