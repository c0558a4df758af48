// Commands that run at once. Writers take turns, and readers never wait.
import sim
import tasks
import server/scenarios { check_concurrent }
import /src/main {
  Editor, drives, leave_out_an_amendment, print_totals, printed, reads, run_with_pause, saved_log,
  saved_snapshots, with_no_plan, with_plan,
}

test "two commands at once act as if one ran after the other" with scenarios {
  set_time_limit(120s)
  commands = [
    Editor.rejoining_insert.arguments,
    Editor.withdraw.arguments,
    "plan list --from 140",
    print_totals,
  ]
  (first, second) = (each(commands), each(commands))
  with_plan(drives, () => check_concurrent(first, second, reads: reads))
}

test "of two plans created at once in one folder, one is refused" with scenarios {
  with_no_plan(() => {
    check_concurrent("plan init --battery 1", "plan init --battery 2", reads: ["plan state 0"])
  })
}

test "several planners edit at once, and no edit is lost" with scenarios {
  with_plan(drives, () => {
    _ = tasks.map_index(6, i => printed("plan insert {100 + 20 * i} image record=1"))
    expect printed("plan verify") == ["ok: amendments=7 activities=10 snapshots=5"]
    expect printed("plan state 200") == ["charge=60 stored=6 arm=stowed"]
  })
}

test "a reader that several writers overtake isn't refused" with scenarios {
  with_plan(drives, () => simulate(only: [], () => {
    sim.set_max_delay(4s)
    _ = tasks.map_index(6, i => {
      printed(if i < 3 { "plan verify" } else { "plan insert {i} image record=1" })
    })
  }))
}

test "verify doesn't count as left out what's published while it runs" with scenarios {
  with_plan(drives, () => {
    if each(false, true) { leave_out_an_amendment() }
    check_concurrent("plan verify", Editor.rejoining_insert.arguments, reads: reads)
  })
}

test "verify doesn't wait for an edit, and counts its bytes until they're published"
    with scenarios {
  with_plan(drives, () => {
    (head, published_size) = (saved_snapshots(), saved_log().size)
    _ = run_with_pause(Editor.rejoining_insert.arguments, () => {
      var expected: List<Text> = ["ok: amendments=1 activities=4 snapshots=4"]
      if saved_snapshots() != head {
        expected = ["ok: amendments=2 activities=5 snapshots=4"]
      } else if saved_log().size > published_size {
        expected.push("left out: bytes={saved_log().size - published_size}")
      }

      expect printed("plan verify") == expected
    })
  })
}
