// The command `undo`.
import tasks
import server/scenarios { check_all_or_nothing, check_concurrent, write_file }
import /src/main {
  copy_plan, drives, files_in, lines_of, printed, printed_after_keeping, reads, refusal, refused,
  saved_log, saved_snapshots, with_no_plan, with_plan,
}

const three_amendments = """
  # amendment 1
  insert 130 drill energy=40 record=25
  insert 260 downlink energy=10 send=50
  # amendment 2
  withdraw 130 drill
  insert 230 drill energy=40 record=25
  withdraw 260 downlink
  insert 260 downlink energy=15 send=20
  insert 260 beep energy=1
  # amendment 3
  insert 150 drive energy=90 needs-arm=stowed
  withdraw 230 drill

  """

test "an undo is saved as the next amendment, with just the edits that are needed" with scenarios {
  with_plan(three_amendments, () => {
    expect refused("plan undo 1") == refusal(1, "260 downlink has changed since amendment 1")
    expect printed("plan undo 2") == [
      "saved amendment 4",
      "replayed: 2 of 2 snapshots",
      "changed: ticks 130 to 275",
      "now impossible: 150 drive (not enough charge)",
      "already back: 230 drill",
    ]
    expect refused("plan undo 5") == refusal(1, "there is no amendment 5")
    expect printed("plan history")
      == lines_of(three_amendments) + [
        "# amendment 4",
        "insert 130 drill energy=40 record=25",
        "withdraw 260 beep",
        "withdraw 260 downlink",
        "insert 260 downlink energy=10 send=50",
      ]
  })
}

test "a drill outlasts being left out, and the undo of its first move says what it skipped"
    with scenarios {
  with_no_plan(() => {
    expect printed("plan init --battery 100 --memory 50") == []
    write_file("plan/amendments", "insert 110 drill energy=40\n")
    expect printed("plan verify")
      == ["ok: amendments=0 activities=0 snapshots=0", "left out: bytes=27"]
    expect refused("plan withdraw 110 drill") == refusal(1, "drill isn't planned at 110")

    replayed = "replayed: 1 of 1 snapshot"
    expect printed_after_keeping(0, "plan insert 160 drive energy=80")
      == ["saved amendment 1", replayed, "changed: ticks 160 to 239"]
    expect printed("plan amend plan/left-out-1")
      == ["saved amendment 2", replayed, "changed: ticks 110 to 149"]
    expect printed("plan amend -", input: "withdraw 110 drill\ninsert 130 drill energy=40\n")
      == ["saved amendment 3", replayed, "changed: ticks 110 to 249"]
    expect printed("plan amend -", input: "withdraw 130 drill\ninsert 150 drill energy=40\n") == [
      "saved amendment 4",
      replayed,
      "changed: ticks 130 to 249",
      "now impossible: 160 drive (not enough charge)",
    ]
    expect printed("plan undo 3")
      == ["saved amendment 5", replayed, "changed: ticks 110 to 149", "already back: 130 drill"]
    expect printed("plan history").last_items(2) == ["# amendment 5", "insert 110 drill energy=40"]
  })
}

// What's planned with one time and name, as an amendment found it and as it left it.
type Planned = absent | light | heavy
data Fate { found: Planned, left: Planned, is_put_back: Bool }

fn change_lines(activity: Str, from: Planned, to: Planned) -> Text {
  if from == to { return "" }
  withdrawal = if from is :absent { "" } else { "withdraw {activity}\n" }
  withdrawal + if to is :absent { "" } else { "insert {activity} energy={Int(to)}\n" }
}

test "whatever an amendment changed, its undo either edits it or names it at the end of the report" (
  fates: [Fate; 4],
) with scenarios {
  activities = ["9 drill", "10 aim", "10 drill", "500 aim"]

  // Each amendment has a marker, so none is empty, and the undo always has an edit to make.
  var inputs = [1, 2, 3].map(number => "insert {number} marker\n"), needed = "withdraw 2 marker\n"
  var skipped = List<Text>()
  for at, fate in fates {
    inputs[0].insert(0, change_lines(activities[at], :absent, fate.found))
    inputs[1].insert(0, change_lines(activities[at], fate.found, fate.left))
    putting_back = change_lines(activities[at], fate.left, fate.found)
    if fate.is_put_back { inputs[2].add(putting_back) } else { needed.add(putting_back) }
    if fate.is_put_back and fate.left != fate.found {
      skipped.push("already back: {activities[at]}")
    }
  }

  with_no_plan(() => {
    _ = printed("plan init --battery 3")
    for input in inputs { _ = printed("plan amend -", input: input) }
    copy_plan("plan", "twin")
    expect printed("plan undo 2") == printed("twin amend -", input: needed) + skipped
    expect files_in("plan") == files_in("twin")
  })
}

test "an undo can be undone but not repeated, and recover finds both" with scenarios {
  with_plan(three_amendments, () => {
    (third, list) = (saved_snapshots(), printed("plan list"))
    _ = printed("plan undo 2")
    expect refused("plan undo 2") == refusal(1, "there is nothing to undo in amendment 2")
    expect printed("plan undo 4")[0] == "saved amendment 5" and printed("plan list") == list

    files = files_in("plan")
    write_file("plan/snapshots", third)
    _ = printed("plan recover")
    expect files_in("plan") == files
  })
}

test "undo's number has to be from 1 to 10^18" with scenarios {
  with_plan(three_amendments, () => {
    expect refused("plan undo 1000000000000000000")
      == refusal(1, "there is no amendment 1000000000000000000")
    for number in [
      "", "0", "-1", "1.5", "x", "2 3", "1000000000000000001", "99999999999999999999",
    ] {
      result = refused("plan undo {number}")
      expect result.exit_code == 2 and result.stdout == ""
    }
  })
}

test "an unpublished amendment isn't undone or taken for a later change, and a refusal leaves it"
    with scenarios {
  with_plan(three_amendments, () => {
    (third, third_size) = (saved_snapshots(), saved_log().size)
    _ = printed("plan withdraw 260 downlink")
    write_file("plan/snapshots", third)
    expect refused("plan undo 4") == refusal(1, "there is no amendment 4")
    expect refused("plan undo 1") == refusal(1, "260 downlink has changed since amendment 1")
    expect printed_after_keeping(third_size, "plan undo 2")[0] == "saved amendment 4"
  })
}

test "after a kill, a power cut or a disk error, an undo is all there or all missing"
    with scenarios {
  with_plan(three_amendments, () => check_all_or_nothing("plan undo 2", reads: reads))
}

test "no edit comes between an undo's checks and its save" with scenarios {
  set_time_limit(120s)
  with_plan(three_amendments, () => {
    write_file("retune", "withdraw 260 downlink\ninsert 260 downlink energy=5\n")
    (first, second) = each(
      ("plan undo 2", "plan amend retune"),
      ("plan amend retune", "plan undo 2"),
      ("plan undo 2", "plan undo 2"),
    )
    check_concurrent(first, second, reads: reads)
  })
}

test "several planners edit and undo at once, and each takes back just their own edit"
    with scenarios {
  with_plan(drives, () => {
    list = printed("plan list")
    _ = tasks.map_index(4, i => {
      saved = printed("plan insert 150 image{i} record=1")[0]
      printed("plan undo {saved.trim_prefix("saved amendment ")}")
    })

    expect printed("plan list") == list
    expect printed("plan verify") == ["ok: amendments=9 activities=4 snapshots=4"]
  })
}
