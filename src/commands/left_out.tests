// Bytes that follow the published amendments, which an edit keeps before it removes them.
import server/scenarios {
  check_all_or_nothing, main_host, power_loss, read_file_bytes, run_command, write_file,
}
import /src/main {
  Editor, drives, files_in, kept_notice, leave_out_an_amendment, printed, printed_after_keeping,
  reads, refused, restore_old_snapshots, saved_log, saved_snapshots, with_plan,
}

test "amendments that follow old snapshots are reported by verify, and kept by the next edit"
    with scenarios {
  with_plan(drives, () => {
    (first, published) = (saved_snapshots(), saved_log())

    // Either there's just one more, or the third of six is damaged.
    var sizes = List<Int>()
    for time in 2..=each(2, 6) {
      _ = printed("plan insert {time} nap")
      sizes.push(saved_log().size)
    }

    var log = saved_log()
    if sizes.size > 1 { log[sizes[0] + 10] ^= 1 }
    write_file("plan/amendments", log)
    write_file("plan/snapshots", first)

    expect printed("plan verify") == [
      "ok: amendments=1 activities=4 snapshots=4",
      "left out: bytes={log.size - published.size}",
    ]
    _ = printed_after_keeping(published.size, "plan insert 9 nap")
    expect printed("plan verify") == ["ok: amendments=2 activities=5 snapshots=5"]
  })
}

test "every kind of edit keeps just the bytes that it removes, under the lowest free number" (
  editor: Editor,
  left_out: List<u8>,
  is_taken: [Bool; 3],
) with scenarios {
  with_plan(drives, () => {
    for at, taken in is_taken {
      if taken { write_file("plan/left-out-{at + 1}", "earlier") }
    }

    published = saved_log()
    write_file("plan/amendments", published + left_out)

    var kept = files_in("plan").left_out, notice = ""
    expect refused("plan withdraw 151 drive").exit_code == 1 and files_in("plan").left_out == kept
    if not left_out.is_empty() {
      free = is_taken.find(false) else 3
      kept[free] = left_out
      notice = kept_notice("left-out-{free + 1}", published.size)
    }

    result = run_command(editor.arguments, input: editor.input)
    expect result.exit_code == 0 and result.stderr == notice and files_in("plan").left_out == kept
    expect saved_log().starts_with(published) and printed("plan verify").size == 1
  })
}

test "whatever fails, the bytes that an edit found are in the log or in a file of their own"
    with scenarios {
  with_plan(drives, () => {
    start = saved_log().size
    leave_out_an_amendment()
    log = saved_log()
    result = simulate(() => run_command("plan insert 5 nap"))
    power_loss()

    expect files_in("plan").left_out.all(kept => kept is none or kept == log[start..])
    if saved_log() != log {
      expect read_file_bytes("plan/left-out-1") == log[start..]
      expect result.stderr.starts_with(kept_notice("left-out-1", start))
    }
  })
}

test "an edit that can't keep the left-out bytes leaves the log alone" with scenarios {
  with_plan(drives, () => {
    leave_out_an_amendment()
    main_host().edit_disk(disk => { disk.free_bytes = 10 })
    result = refused("plan insert 5 nap")
    expect result.exit_code == 3 and result.stderr.contains("plan/left-out-1")
    expect files_in("plan").left_out.all(kept => kept is none)
  })
}

test "making a damaged amendment again doesn't bring back those that were left out after it"
    with scenarios {
  with_plan(drives, () => {
    published_size = saved_log().size
    restore_old_snapshots()
    var log = saved_log()
    log[published_size] ^= 1
    write_file("plan/amendments", log)
    _ = printed("plan recover")
    check_all_or_nothing("plan insert 510 drill record=25", reads: reads)
  })
}
