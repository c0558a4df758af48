import random
import ./model { Request, Setup, take_steps }
import ./rover { Arm, largest }
import ./syntax { parse_edits }

const small = Rover { battery: 100, memory: 50, recharge: 1, starting_charge: 100 }

fn start_in(rover: Rover, plan: [Activity], search: Search) -> ActivityTime {
  earliest_start(rover, Snapshot { time: 0, state: rover.starting_state() }, plan, search)
}

// The plan and the sequence are edits, with semicolons between them.
fn fit(plan: Str, sequence: Str, to: ActivityTime? = none, reserve: Units = 0) -> ActivityTime {
  search = Search.new(parse_edits(sequence.replace(";", "\n")), none, to, reserve)
  start_in(small, edits.activities_after(parse_edits(plan.replace(";", "\n"))), search)
}

test "the answer is the model's" (setup: Setup, steps: List<model.Step>, request: Request) {
  var plan = List<Activity>()
  _ = take_steps(edit plan, steps)
  tried = request.try_all(setup.rover(), plan)
  (first, last) = (tried[0], tried[tried.size - 1])
  search = Search.new(last.edits, first.start, last.start, request.reserve)
  start = start_in(setup.rover(), plan, search) catch no_fit {
    expect tried.all(one => one.misfit is not none) and first.misfit == no_fit.misfit
    return
  }

  expect tried.first_where(one => one.misfit is none)?.start == start
}

test "the lowest-numbered rule is named, even if another is broken earlier" {
  plan = "insert 20 drive energy=90; insert 30 nap"
  expect fit(plan, "insert 10 drill energy=60; insert 30 nap", reserve: 50) fails NoFit {
    misfit: :already_planned(30, "nap"),
    ..,
  }

  expect fit(plan, "insert 10 drill energy=60", reserve: 50) fails NoFit {
    misfit: :impossible(20, "drive", :charge),
    ..,
  }
}

test "an activity that's impossible may stay so, and its effects count if it doesn't" {
  plan = "insert 20 drill energy=95 needs-arm=placed; insert 30 drive energy=90"
  expect fit(plan, "insert 5 unstow moves-arm=raised") == 5
  expect fit(plan, "insert 5 unstow moves-arm=placed", to: 50) == 20
}

test "an impossible activity that's withdrawn and inserted again has to be possible" {
  expect fit("insert 5 image record=51", "insert 5 image record=51; withdraw 5 image") fails NoFit {
    misfit: :impossible(5, "image", :memory),
    ..,
  }
}

test "a dip that's already there stops nothing, unless it gets deeper" {
  plan = "insert 20 drive energy=90"
  expect fit(plan, "insert 15 ping energy=5", reserve: each(50, 95)) == 15
  expect fit(plan, "insert 16 ping energy=5", reserve: 50) fails NoFit {
    misfit: :below_reserve(20),
    ..,
  }

  expect fit(plan, "insert 16 ping energy=5", to: 99, reserve: 50) == 65
  expect fit(plan, "insert 16 nap", reserve: largest) == 16
}

test "a withdrawal may need the sequence to take its place, however much later" {
  plan = "insert 5 image record=50; insert 10 downlink send=50; insert {largest} image record=1"
  expect fit(plan, "withdraw 10 downlink; insert 1 downlink send=1", to: 9) == 6
  expect fit(plan, "withdraw 10 downlink; insert 1 nap", to: 9) fails NoFit {
    misfit: :impossible(largest, "image", :memory),
    ..,
  }
}

fn drawn_activity(edit rng: random.Rng, time: ActivityTime, take name: Name) -> Activity {
  arms: List<Arm?> = [none, none, none, none, none, :stowed, :raised, :placed]
  Activity {
    time,
    name,
    energy: rng.below(9),
    record: rng.below(4),
    send: rng.below(4),
    needs_arm: arms[rng.below(arms.size)],
    moves_arm: if rng.below(40) == 0 { arms[rng.below(arms.size)] } else { none },
  }
}

// The model's plans are too short for shortcuts, so these are compared with `misfit_at`.
test "on a long plan, each start fits just if taking every step finds no misfit" (seed: u64) {
  var rng = random.new(seed), plan = List<Activity>(), edits = List<Edit>()
  battery = 10 + rng.below(300)
  rover = Rover { battery, memory: rng.below(60), recharge: rng.below(4), starting_charge: battery }
  for time in 1..=800 {
    for name in ["b", "d"] {
      if rng.below(5) == 0 { plan.push(drawn_activity(edit rng, time, name)) }
    }
  }

  for gone in plan.filter(_ => rng.below(300) == 0) { edits.push(:withdraw(gone.time, gone.name)) }
  var time = 1
  spacing = each(2, 300)
  for name in ["a", "c", "d"].first_items(1 + rng.below(3)) {
    edits.push(:insert(drawn_activity(edit rng, time, name)))
    time += rng.below(spacing)
  }

  from = 1 + rng.below(400)
  search = Search.new(edits, from, from + 60, rng.below(battery / 2))
  present = Present.new(rover, Snapshot { time: 0, state: rover.starting_state() }, plan)
  var kept = Course.new(rover, present.kept_steps(search))
  for start in search.from..=search.to {
    expect fits_at(start, present, edit kept, search.insertions, search)
      == (misfit_at(start, present, kept.steps, search) is none)
  }
}
