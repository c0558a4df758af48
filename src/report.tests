import ./model { ListedPlan, Setup, Step, expected_report, horizon, take_steps, trace_of }
import ./timeline { Timeline }

const small = Rover { battery: 100, memory: 50, recharge: 1, starting_charge: 100 }

// Makes the plan `published`, and returns the report for then changing it to `amended`.
fn report_for(rover: Rover, published: [Activity], amended: [Activity]) -> Report {
  var timeline = Timeline.new(rover, 10)
  with Plan = ListedPlan { published: [], amended: published } {
    _ = timeline.amend(published.map(activity => activity.time))
  }

  edited = (published + amended).filter(one => published.has(one) != amended.has(one))
  with Plan = ListedPlan { published, amended } {
    compare(rover, timeline.amend(edited.map(activity => activity.time).sorted()))
  }
}

const drill = Activity { time: 5, name: "drill", energy: 30 }

test "a change in the charge lasts until the battery is full, even between snapshots" {
  expect report_for(small, [], [drill]).period == Period { first: 5, last: 34 }
}

test "a change in the stored data lasts until it's sent" {
  image = Activity { time: 5, name: "image", record: 8 }
  downlink = Activity { time: 77, name: "downlink", send: 50 }
  expect report_for(small, [], [image]).period == Period { first: 5, last: none }
  expect report_for(small, [downlink], [image, downlink]).period == Period { first: 5, last: 76 }
}

test "a change that reaches the last tick of the timeline is for good" {
  expect report_for(small, [], [Activity { ..drill, time: largest - 30 }]).period?.last
    == largest - 1
  expect report_for(small, [], [Activity { ..drill, time: largest - 29 }]).period
    == Period { first: largest - 29, last: none }
}

test "an insertion makes a later activity impossible, and its withdrawal undoes that" {
  drive = Activity { time: 22, name: "drive", energy: 90 }
  expect report_for(small, [drive], [drill, drive]).flipped
    == [Outcome { activity: drive, obstacle: :charge }]
  expect report_for(small, [drill, drive], [drive]).flipped
    == [Outcome { activity: drive, obstacle: none }]
}

test "a new activity that's impossible is reported, and changes no state" {
  greedy = Activity { ..drill, energy: 101 }
  expect report_for(small, [], [greedy])
    == Report { flipped: [Outcome { activity: greedy, obstacle: :charge }] }
}

test "after each amendment, the states and the report are the model's" (
  setup: Setup,
  amendments: List<List<Step>>,
) {
  rover = setup.rover()
  var timeline = Timeline.new(rover, setup.interval), plan = List<Activity>()
  for steps in amendments {
    published = copy plan
    edits = take_steps(edit plan, steps)
    after = trace_of(rover, plan)
    with Plan = ListedPlan { published, amended: plan } {
      stretches = timeline.amend(edits.map(change => change.time()).sorted())
      expect compare(rover, stretches) == expected_report(trace_of(rover, published), after)
    }

    with Plan = ListedPlan { published: plan, amended: plan } {
      for time in 0..=horizon { expect timeline.state_at(time) == after.states[time] }
    }
  }
}
