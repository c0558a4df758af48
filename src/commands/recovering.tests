// The command `recover`.
import server/scenarios {
  check_all_or_nothing, check_concurrent, read_file_bytes, remove_file, run_command, write_file,
}
import /src/main {
  Editor, cut_short, drives, files_in, print_totals, printed, printed_after_keeping, reads, refusal,
  refused, restore_old_snapshots, saved_log, saved_snapshots, settings, with_no_plan, with_plan,
}
import /src/model { FewDrawn, history_of }
import /src/output

test "a plan that has lost its snapshots is recovered from its log" with scenarios {
  with_plan(drives, () => {
    _ = printed("plan insert 130 drill energy=40 record=25")
    history = printed("plan history")
    remove_file("plan/snapshots")
    expect printed("plan recover {settings}")
      == ["recovered: amendments=2 activities=5 snapshots=4"]
    expect printed("plan history") == history
    expect printed("plan state 150") == ["charge=80 stored=25 arm=stowed"]
  })
}

test "recover needs every option without snapshots, and takes none with them" with scenarios {
  with_plan(drives, () => {
    for options in [settings, "--interval 100"] {
      expect refused("plan recover {options}")
        == refusal(2, "the snapshots have the plan's settings, so recover takes no options")
    }

    if each(false, true) { remove_file("plan/snapshots") } else { write_file("plan/snapshots", "") }
    needs = "the snapshots are missing or damaged, so recover needs"
    expect refused("plan recover")
      == refusal(2, "{needs} --battery, --memory, --recharge, --charge, --interval")
    expect refused("plan recover --charge 2000 --memory 50 --interval 100")
      == refusal(2, "{needs} --battery, --recharge")
    expect refused("plan recover {settings.replace("--battery 100", "--battery 99")}").exit_code
      == 2
  })
}

test "recover refuses a log that's missing, or that isn't the snapshots' own" with scenarios {
  with_plan(drives, () => {
    missing = refusal(3, "\"lost/amendments\": no such file or folder")
    expect run_command("lost recover {settings}") == missing
    write_file("lost/snapshots", saved_snapshots())
    expect run_command("lost recover") == missing and read_file_bytes("lost/amendments") is none

    _ = printed("other init")
    _ = printed("other insert 5 nap")
    write_file("plan/snapshots", read_file_bytes("other/snapshots") else panic("it has snapshots"))
    expect refused("plan recover") == refusal(
      3,
      "the log is damaged in the record at byte 0, or the snapshots belong to another log",
    )
  })
}

test "recover says how many bytes it left out, and the next edit removes them" with scenarios {
  with_plan(drives, () => {
    write_file("plan/amendments", concat([saved_log(), "torn"]))
    expect printed("plan recover")
      == ["recovered: amendments=1 activities=4 snapshots=4", "left out: bytes=4"]
    _ = printed_after_keeping(saved_log().size - 4, "plan insert 150 nap")
    expect printed("plan recover") == ["recovered: amendments=2 activities=5 snapshots=4"]
  })
}

test "six amendments are recovered, though the first one's fingerprint is damaged" with scenarios {
  with_plan(drives, () => {
    first_size = saved_log().size
    for time in 2..=6 { _ = printed("plan insert {time} nap") }
    var log = saved_log()
    log[first_size - 1] ^= 1
    write_file("plan/amendments", log)
    remove_file("plan/snapshots")
    expect printed("plan recover {settings}")
      == ["recovered: amendments=6 activities=9 snapshots=5"]
  })
}

// Every answer and every later report comes from the two files, so they'd all be the same too.
test "from any older snapshots, or damaged ones or none, recover gives back the same two files" (
  setup: model.Setup,
  amendments: FewDrawn,
) with scenarios {
  options = "--battery {setup.battery} --memory {setup.memory} --recharge {setup.recharge} "
    + "--charge {setup.rover().starting_charge} --interval {setup.interval}"
  with_no_plan(() => {
    _ = printed("plan init {options}")
    var backups: List<List<u8>> = [saved_snapshots()]
    for edits in history_of(amendments) {
      _ = printed("plan amend -", input: output.history([edits]))
      backups.push(saved_snapshots())
    }

    files = files_in("plan")
    totals = printed("plan verify")[0].replace("ok", "recovered")
    for backup in backups {
      write_file("plan/snapshots", backup)
      expect printed("plan recover") == [totals] and files_in("plan") == files
    }

    write_file("plan/snapshots", saved_snapshots()[1..])
    expect printed("plan recover {options}") == [totals] and files_in("plan") == files
    remove_file("plan/snapshots")
    expect printed("plan recover {options}") == [totals] and files_in("plan") == files
  })
}

test "a plan outlasts input that's cut short, damaged snapshots and two wrong tries at recovery"
    with scenarios {
  with_no_plan(() => {
    _ = printed("plan init --battery 100 --memory 50")
    edits = """
      insert 130 drill energy=40 record=25
      insert 150 drive energy=90 needs-arm=stowed
      insert 260 downlink energy=10 send=50

      """
    expect printed("plan amend -", input: edits) == [
      "saved amendment 1",
      "replayed: 2 of 2 snapshots",
      "changed: ticks 130 to 269",
      "now impossible: 150 drive (not enough charge)",
    ]
    expect refused("plan amend -", input: "insert 4 b energy=1\ninsert 5 a energy=4") == cut_short()
    totals = "recovered: amendments=1 activities=3 snapshots=2"
    expect printed("plan recover") == [totals]

    write_file("plan/snapshots", "junk\n")
    command = "plan recover --battery 100 --memory 50 --recharge 1 --charge 100"
    expect refused(command)
      == refusal(2, "the snapshots are missing or damaged, so recover needs --interval")
    expect refused("{command} --interval 10")
      == refusal(3, "the log's records don't fit an interval of 10")
    expect printed("{command} --interval 100") == [totals]
    expect printed("plan withdraw 130 drill") == [
      "saved amendment 2",
      "replayed: 2 of 2 snapshots",
      "changed: ticks 130 to 259",
      "possible again: 150 drive",
    ]
  })
}

test "after a kill, a power cut or a disk error, a plan is as it was or fully recovered"
    with scenarios {
  with_plan(drives, () => {
    restore_old_snapshots()
    has_snapshots = each(true, false)
    if not has_snapshots { remove_file("plan/snapshots") }
    check_all_or_nothing("plan recover {if has_snapshots { "" } else { settings }}", reads: reads)
  })
}

test "recover takes its turn among other commands" with scenarios {
  set_time_limit(120s)
  with_plan(drives, () => {
    if each(false, true) { restore_old_snapshots() }
    other = each(Editor.rejoining_insert.arguments, print_totals, "plan recover")
    (first, second) = each(("plan recover", other), (other, "plan recover"))
    check_concurrent(first, second, reads: reads)
  })
}
