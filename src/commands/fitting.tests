// The command `fit`.
import tasks
import server/scenarios { check_all_or_nothing, check_concurrent, write_file }
import /src/main {
  drives, files_in, lines_of, move, printed, reads, refusal, refused, sample, saved_log,
  saved_snapshots, with_plan,
}

const crowded = """
  # amendment 1
  insert 150 drive energy=90 needs-arm=stowed
  insert 160 photo energy=30 record=5
  insert 260 downlink energy=10 send=50
  insert 350 drive energy=90 needs-arm=stowed

  """

test "the crowded plan's photo is impossible" with scenarios {
  with_plan("", () => {
    expect printed("plan amend -", input: crowded) == [
      "saved amendment 1",
      "replayed: 3 of 3 snapshots",
      "changed: ticks 150 to 439",
      "now impossible: 160 photo (not enough charge)",
    ]
  })
}

test "fit gives the earliest start and what it would change, and saves nothing" with scenarios {
  with_plan(crowded, () => {
    before = files_in("plan")
    expect printed("plan fit - --to 400", input: sample)
      == ["fits at 175", "changed: ticks 175 to 299"]
    expect printed("plan fit - --to 400 --reserve 20", input: sample)
      == ["fits at 195", "changed: ticks 195 to 299"]
    expect printed("plan fit move --from 161 --to 300")
      == ["fits at 180", "changed: ticks 150 to 289", "possible again: 160 photo"]
    expect printed("plan fit - --reserve 101", input: "insert 5 nap\n")
      == ["fits at 5", "changed: nothing"]
    expect files_in("plan") == before
  })
}

test "if no start fits, fit says what stops the first" with scenarios {
  with_plan(crowded, () => {
    expect refused("plan fit sample {each("", "--save")}")
      == refusal(1, "the sequence doesn't fit at 120: 150 drive (not enough charge)")
    expect refused("plan fit sample --from 175 --to 194 --reserve 20") == refusal(
      1,
      "the sequence doesn't fit from 175 to 194. At 175: below the reserve at tick 185",
    )
    expect refused("plan fit move --from 350")
      == refusal(1, "the sequence doesn't fit at 350: drive is already planned at 350")
  })
}

test "fit refuses what amend would, and a range that it can't search" with scenarios {
  with_plan(crowded, () => {
    save = each("", "--save")
    twice = "withdraw 150 drive\n{move}"
    for input in ["", "insert 5 a", "insert 0 a\n", "withdraw 151 drive\ninsert 5 a\n", twice] {
      expect refused("plan fit - {save}", input: input) == refused("plan amend -", input: input)
    }

    expect refused("plan fit -", input: "insert 5 a\nwithdraw 5 a\n")
      == refusal(1, "a isn't planned at 5")
    expect refused("plan fit -", input: "withdraw 150 drive\n")
      == refusal(2, "there are no insertions")
    for options in [
      "--from 1 --to 1000001",
      "--to 119",
      "--from 0",
      "--from 999999999999999981",
      "--reserve -1",
    ] {
      result = refused("plan fit sample {options} {save}")
      expect result.exit_code == 2 and result.stdout == ""
    }
  })
}

test "fit --save moves an activity in one ordinary amendment" with scenarios {
  with_plan(crowded, () => {
    first = saved_snapshots()
    expect printed("plan fit - --from 161 --to 300 --save", input: move) == [
      "fits at 180",
      "saved amendment 2",
      "replayed: 2 of 3 snapshots",
      "changed: ticks 150 to 289",
      "possible again: 160 photo",
    ]
    expect printed("plan history")
      == lines_of(crowded)
        + ["# amendment 2", "withdraw 150 drive", "insert 180 drive energy=90 needs-arm=stowed"]

    files = files_in("plan")
    write_file("plan/snapshots", first)
    _ = printed("plan recover")
    expect files_in("plan") == files
  })
}

test "a fit that's refused leaves unpublished bytes in the log" with scenarios {
  with_plan(crowded, () => {
    write_file("plan/amendments", concat([saved_log(), "torn"]))
    expect refused("plan fit sample --save").exit_code == 1
  })
}

test "after a kill, a power cut or a disk error, a fitted move is all there or all missing"
    with scenarios {
  with_plan(crowded, () => {
    check_all_or_nothing("plan fit move --from 161 --to 300 --save", reads: reads)
  })
}

test "no edit comes between a search and its save, and a search sees one version of the plan"
    with scenarios {
  set_time_limit(120s)
  with_plan(crowded, () => {
    saving = "plan fit sample --to 500 --save"
    other = each("plan insert 170 climb energy=25", "plan fit sample --to 500")
    (first, second) = each((saving, other), (other, saving))
    check_concurrent(first, second, reads: reads)
  })
}

test "several planners fit at once, and nothing becomes impossible" with scenarios {
  with_plan(drives, () => {
    found = tasks.map_index(4, i => {
      printed("plan fit - --from 500 --to 999 --save", input: "insert 1 climb{i} energy=100\n")[0]
    })

    expect found.sorted() == ["fits at 540", "fits at 640", "fits at 740", "fits at 840"]
    expect not printed("plan list").any(line => line.contains("impossible"))
  })
}
