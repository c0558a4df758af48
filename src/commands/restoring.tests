// Files that are put back from a backup, between commands or during one.
import io
import server/scenarios { main_host, run_command, write_file }
import /src/main {
  copy_plan, drives, files_in, leave_out_an_amendment, printed, printed_after_keeping, refusal,
  refused, run_with_pause, saved_log, saved_snapshots, with_plan,
}

test "snapshots from a history that was abandoned are refused, and erase nothing" with scenarios {
  with_plan(drives, () => {
    (first, first_size) = (saved_snapshots(), saved_log().size)
    _ = printed("plan insert 510 drill record=25")
    abandoned = saved_snapshots()

    // The planner goes back to the first amendment, and plans something else.
    write_file("plan/snapshots", first)
    _ = printed_after_keeping(first_size, "plan insert 510 drill record=30")
    _ = printed("plan insert 520 image record=1")
    latest = saved_snapshots()

    write_file("plan/snapshots", abandoned)
    expect run_command(each("plan state 600", "plan insert 700 nap")).exit_code == 3

    write_file("plan/snapshots", latest)
    expect printed("plan verify") == ["ok: amendments=3 activities=6 snapshots=5"]
  })
}

test "snapshots that are two amendments old are refused, and erase nothing" with scenarios {
  with_plan(drives, () => {
    first = saved_snapshots()
    _ = printed("plan insert 510 drill record=25")
    _ = printed("plan insert 520 image record=1")
    write_file("plan/snapshots", first)

    message = "the log has amendments that the snapshots don't describe, so run recover"
    for command in [
      "verify", "history", "list", "state 5", "insert 5 nap", "withdraw 150 drive", "amend nap",
      "fit nap", "fit nap --save", "undo 1", "undo 3",
    ] {
      expect refused("plan {command}") == refusal(3, message)
    }
  })
}

// A backup's log may be shorter than the plan's, or of another history that's as long or longer.
table Backup | inserted: List<Text> {
  shorter    | []
  as_long    | ["7 b"]
  longer     | ["7 b", "8 b"]
}

fn make_backup(backup: Backup) {
  copy_plan("plan", "backup")
  for activity in backup.inserted { _ = printed("backup insert {activity}") }
  _ = printed("plan insert 7 a")
}

// Copies the backup's files over the plan's, as `cp` does, or puts new files in their place.
fn restore_backup(is_in_place: Bool) {
  main_host().run_function(
    () => for name in ["amendments", "snapshots"] {
      saved = io.read("backup/{name}")
      if is_in_place {
        file = io.open_to_write("plan/{name}")
        file.resize(0)
        file.add(saved)
      } else {
        io.save("plan/{name}", saved)
      }
    }
  )
}

// Restores a backup before each file operation of a command. If that changes the restored files, it
// has to leave a plan that lists `activity`, or else say to restore again.
fn check_restore_during(command: Str, activity: Str) {
  is_in_place = each(true, false)
  result = run_with_pause("plan {command}", () => restore_backup(is_in_place)) else return
  if result.exit_code != 0 { expect result.exit_code == 3 and result.stdout == "" }
  (plan, backup) = (files_in("plan"), files_in("backup"))
  if plan.log == backup.log and plan.snapshots == backup.snapshots { return }
  if result.exit_code == 0 {
    expect printed("plan verify").size == 1 and printed("plan list").has(activity)
  } else {
    expect result.stderr.ends_with("restore again\n")
  }
}

test "whenever a backup is restored, an edit leaves it whole, is really saved or says to restore again"
    with scenarios {
  with_plan(drives, () => {
    make_backup(each(Backup.all))
    if each(false, true) { leave_out_an_amendment() }
    check_restore_during("insert 5 nap", "5 nap")
  })
}

test "whenever a backup is restored, recover leaves it whole, really recovers or says to restore again"
    with scenarios {
  with_plan(drives, () => {
    head = saved_snapshots()
    make_backup(each(Backup.all))
    write_file("plan/snapshots", head)
    check_restore_during("recover", "7 a")
  })
}
