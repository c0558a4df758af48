// A plan's folder and files when they're missing, linked or switched for others.
import file_details
import io
import server/scenarios { main_host, read_file_bytes, remove_file, run_command, write_file }
import /src/main {
  copy_plan, drives, files_in, leave_out_an_amendment, printed, refusal, refused, run_with_pause,
  saved_snapshots, settings, with_plan,
}

test "a path that isn't a folder has no plan, though recover names the log that it needs"
    with scenarios {
  with_plan(drives, () => {
    write_file("file", "")
    (path, reason) = each(("nowhere", "no such file or folder"), ("file", "it isn't a folder"))
    for command in ["list", "verify", "insert 5 nap", "undo 1"] {
      expect run_command("{path} {command}")
        == refusal(3, "{path} has no plan, or has lost its snapshots")
    }

    expect run_command("{path} recover") == refusal(3, "\"{path}/amendments\": {reason}")
  })
}

test "a log that's missing is reported, and isn't replaced by an empty one" with scenarios {
  with_plan(drives, () => {
    write_file("lost/snapshots", saved_snapshots())
    expect run_command("lost init") == refusal(1, "lost already has a plan")
    expect run_command("lost insert 1 a")
      == refusal(3, "\"lost/amendments\": no such file or folder")
    expect read_file_bytes("lost/amendments") is none
  })
}

test "snapshots that are a symbolic link to the log are refused, even by recover" with scenarios {
  with_plan(drives, () => {
    remove_file("plan/snapshots")
    main_host().run_function(() => file_details.make_symlink("amendments", "plan/snapshots"))
    for command in ["list", "insert 5 nap", "recover {settings}"] {
      expect refused("plan {command}")
        == refusal(3, "\"plan/snapshots\": it's a symbolic link, which isn't followed")
    }
  })
}

type Switch = relink | rename

// Has "current" lead to the plan in "b" in place of the one in "a".
fn Switch.make(self) {
  main_host().run_function(() => match self {
    :relink => {
      file_details.make_symlink("b", "next")
      io.rename("next", "current")
    }
    :rename => {
      io.rename("a", "old")
      io.rename("b", "a")
    }
  })
}

test "whenever a folder is switched, a command acts on just one plan, as it would have alone"
    with scenarios {
  switch = each(Switch.all)
  command = each("insert 5 nap", "undo 1", "fit nap --save", "recover", "verify", "list")
  with_plan(drives, () => {
    leave_out_an_amendment()
    _ = printed("other init --battery 77")
    _ = printed("other insert 7 keep")
    for (from, to) in [("plan", "a"), ("other", "b")] { copy_plan(from, to) }
    main_host().run_function(() => file_details.make_symlink("a", "current"))
    untouched = [files_in("a"), files_in("b")]

    result = run_with_pause("current {command}", () => switch.make()) else return
    (first, second) = match switch {
      :relink => (files_in("a"), files_in("b"))
      :rename => (files_in("old"), files_in("a"))
    }

    // The originals show what the command does alone.
    outcomes = ["plan", "other"].map(folder => {
      (run_command("{folder} {command}").stdout, files_in(folder))
    })

    expect result.exit_code == 0
    expect ((result.stdout, first) == outcomes[0] and second == untouched[1])
      or ((result.stdout, second) == outcomes[1] and first == untouched[0])
  })
}
