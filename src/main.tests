// These tests run the real main on a simulated machine.
import file_details
import sim
import tasks
import server/scenarios {
  CommandResult, check_all_or_nothing, check_concurrent, main_host, power_loss, read_file_bytes,
  remove_file, run_command, start_command, write_file,
}
import ./model { FewDrawn, history_of }

// The machine and its plan.

// Two drives with a downlink between them, and then a third.
const drives = """
  # amendment 1
  insert 150 drive energy=90 needs-arm=stowed
  insert 260 downlink energy=10 send=50
  insert 350 drive energy=90 needs-arm=stowed
  insert 450 drive energy=90 needs-arm=stowed

  """

const sample = """
  insert 120 unstow energy=5 moves-arm=placed
  insert 130 drill energy=40 record=25 needs-arm=placed
  insert 140 stow energy=5 moves-arm=stowed

  """

const move = "withdraw 150 drive\ninsert 1 drive energy=90 needs-arm=stowed\n"

// The settings of `with_plan`, as `recover` takes them.
const settings = "--battery 100 --memory 50 --recharge 1 --charge 100 --interval 100"

fn with_no_plan(scene: fn()) { scenarios.run(main, autostart: false, scene) }

// Runs a test's commands on a plan in the folder "plan". `history` is its amendments, as the
// command of that name prints them. The machine also has the files of edits "nap", "sample" and
// "move".
fn with_plan(history: Str, scene: fn()) {
  files = [("nap", "insert 5 nap\n".bytes), ("sample", sample.bytes), ("move", move.bytes)]
  scenarios.run(main_with_totals, autostart: false, files: files, () => {
    expect run_command("plan init --battery 100 --memory 50") == CommandResult {}
    for amendment in history.split('#').list()[1..] {
      _ = printed("plan amend -", input: "#{amendment}")
    }

    scene()
  })
}

// This isn't a real command, and works only in `with_plan`. It prints the first line of
// `plan verify`. The second counts left-out bytes, which shows how far an edit has got, and so is
// neither the old state nor the new one.
const print_totals = "--test-only-totals"

fn main_with_totals() -> u8 {
  if Env.args().map(argument => argument.text()).join(" ") != print_totals { return main() }
  summary = store.verify("plan") catch e { return stop(:bad_store, "{e}") }
  Console.print(output.verified(summary).lines()[0])
  0
}

// The plan's files.

// What a plan's folder holds. `left_out` has the first four files that edits may add.
data PlanFiles { log: List<u8>?, snapshots: List<u8>?, left_out: List<List<u8>?> }

fn files_in(folder: Str) -> PlanFiles {
  PlanFiles {
    log: read_file_bytes("{folder}/amendments"),
    snapshots: read_file_bytes("{folder}/snapshots"),
    left_out: [1, 2, 3, 4].map(number => read_file_bytes("{folder}/left-out-{number}")),
  }
}

fn saved_snapshots() -> List<u8> {
  read_file_bytes("plan/snapshots") else panic("the plan has snapshots")
}

fn saved_log() -> List<u8> {
  read_file_bytes("plan/amendments") else panic("the plan has a log")
}

fn copy_plan(from: Str, to: Str) {
  for name in ["amendments", "snapshots"] {
    write_file("{to}/{name}", read_file_bytes("{from}/{name}") else panic("a plan has both files"))
  }
}

// Leaves a saved amendment in the log, and puts back the snapshots from before it.
fn leave_out_an_amendment() {
  head = saved_snapshots()
  _ = printed(Editor.amend_input.arguments, input: Editor.amend_input.input)
  write_file("plan/snapshots", head)
}

// Saves two more amendments, and then puts back the snapshots from before them.
fn restore_old_snapshots() {
  first = saved_snapshots()
  _ = printed("plan insert 510 drill record=25")
  _ = printed("plan withdraw 350 drive")
  write_file("plan/snapshots", first)
}

// Commands, and what they print.

// Every kind of edit, each of which succeeds on `drives`.
table Editor       | arguments: Str | input: Str = "" {
  idle_insert      | "plan insert 5 nap"
  rejoining_insert | "plan insert 130 drill energy=40 record=25"
  lasting_insert   | "plan insert 20 unstow moves-arm=raised"
  withdraw         | "plan withdraw 150 drive"
  amend_file       | "plan amend nap"
  amend_input      | "plan amend -" | "withdraw 150 drive\ninsert 490 drive energy=90\ninsert 900 nap\n"
  fit              | "plan fit nap --save"
  undo             | "plan undo 1"
}

// Between them, these show the log, the snapshots and whether the two agree.
const reads: List<Text> = ["plan history", print_totals, "plan state 200", "plan state 500"]

fn lines_of(text: Str) -> List<Text> { text.lines().map(line => "{line}") }

// Runs a command that has to succeed, and returns its lines.
fn printed(arguments: Str, input: Str = "") -> List<Text> {
  result = run_command(arguments, input: input)
  expect result.exit_code == 0 and result.stderr == ""
  lines_of(result.stdout)
}

// Like `printed`, for the first edit that finds left-out bytes, which begin at `start`.
fn printed_after_keeping(start: Int, arguments: Str) -> List<Text> {
  log = saved_log()
  result = run_command(arguments)
  expect result.exit_code == 0 and result.stderr == kept_notice("left-out-1", start)
  expect read_file_bytes("plan/left-out-1") == log[start..]
  lines_of(result.stdout)
}

// What an edit says on standard error, once it has kept the bytes that it's about to remove.
fn kept_notice(name: Str, start: Int) -> Text {
  "replan: kept the log's left-out bytes, from byte {start} on, in plan/{name}\n"
}

// Runs a command that has to leave the plan's files as they were.
fn refused(arguments: Str, input: [u8] = []) -> CommandResult {
  before = files_in("plan")
  result = run_command(arguments, input: input)
  expect files_in("plan") == before
  result
}

fn refusal(exit_code: Int, message: Str) -> CommandResult {
  CommandResult { exit_code, stderr: "replan: {message}\n" }
}

fn cut_short() -> CommandResult {
  refusal(2, "the edits don't end with a line break, so they may have been cut short")
}

// Runs a command, and calls `meanwhile` just before one of its file operations. The test is run for
// each of those. Returns none, in place of the command's result, once there are no more.
fn run_with_pause(arguments: Str, meanwhile: concurrent fn()) -> CommandResult? {
  operation = each(1..=max_operations)
  (result, paused) =
    sim.pause_at_file_operation(operation, 1m, () => run_command(arguments), _ => meanwhile())
  if paused is none { return none }
  expect operation < max_operations
  result
}

const max_operations = 100

test "an insertion in the past is reported, and so is its withdrawal" with scenarios {
  with_plan(drives, () => {
    expect printed("plan state 150") == ["charge=10 stored=0 arm=stowed"]
    expect printed("plan insert 130 drill energy=40 record=25") == [
      "saved amendment 2",
      "replayed: 2 of 4 snapshots",
      "changed: ticks 130 to 259",
      "now impossible: 150 drive (not enough charge)",
    ]
    expect printed("plan state 150") == ["charge=80 stored=25 arm=stowed"]

    expect printed("plan withdraw 130 drill") == [
      "saved amendment 3",
      "replayed: 2 of 4 snapshots",
      "changed: ticks 130 to 259",
      "possible again: 150 drive",
    ]
    expect printed("plan state 150") == ["charge=10 stored=0 arm=stowed"]
  })
}

test "a change may last for no ticks, for one or for good" with scenarios {
  with_plan(drives, () => {
    expect printed("plan insert 5 image record=51")[2..]
      == ["changed: nothing", "now impossible: 5 image (not enough free memory)"]
    expect printed("plan insert 5 ping energy=1")[2..] == ["changed: tick 5"]
    expect printed("plan insert 400 unstow moves-arm=raised")[2..] == [
      "changed: from tick 400 on",
      "now impossible: 450 drive (the arm is in the wrong position)",
    ]
  })
}

test "one amendment moves an activity" with scenarios {
  with_plan(drives, () => {
    expect printed("plan amend -", input: "withdraw 150 drive\ninsert 20 drive energy=90\n")
      == ["saved amendment 2", "replayed: 3 of 5 snapshots", "changed: ticks 20 to 239"]
  })
}

test "list marks what's impossible, and history keeps what was withdrawn" with scenarios {
  with_plan(drives, () => {
    _ = printed("plan insert 130 drill energy=40")
    _ = printed("plan withdraw 450 drive")
    expect printed("plan list --from 150 --to 260") == [
      "150 drive energy=90 needs-arm=stowed (impossible: not enough charge)",
      "260 downlink energy=10 send=50",
    ]

    history = printed("plan history")
    expect history[5..]
      == ["# amendment 2", "insert 130 drill energy=40", "# amendment 3", "withdraw 450 drive"]
    expect printed("plan verify") == ["ok: amendments=3 activities=4 snapshots=4"]

    _ = printed("copy init --battery 100 --memory 50 --interval 7")
    _ = printed("copy amend -", input: history.join("\n") + "\n")
    expect printed("copy list") == printed("plan list")
  })
}

test "a rover can start with a battery that isn't full" with scenarios {
  with_plan(drives, () => {
    _ = printed("other init --charge 7 --recharge 3")
    expect printed("other state 0") == ["charge=7 stored=0 arm=stowed"]
    expect printed("other state 10") == ["charge=37 stored=0 arm=stowed"]
  })
}

test "activities at one tick run by name, and the first obstacle is the one that's named"
    with scenarios {
  sol = [
    "# Sol 1",
    "",
    "insert 10 unstow energy=5 moves-arm=placed",
    "insert 10 drill energy=20 record=20 needs-arm=placed",
    "insert 25 drill energy=20 record=20 needs-arm=placed",
    "insert 30 photo energy=5 record=15 send=30",
    "insert 32 drive energy=60",
    "insert 70 downlink energy=10 record=5 send=50",
  ]
  with_no_plan(() => {
    expect printed("plan init --battery 60 --memory 30 --recharge 2 --charge 10 --interval 20")
      == []
    write_file("sol", sol.join("\r\n") + "\r\n")
    expect printed("plan amend sol") == [
      "saved amendment 1",
      "replayed: 3 of 3 snapshots",
      "changed: from tick 10 on",
      "now impossible: 10 drill (the arm is in the wrong position)",
      "now impossible: 30 photo (not enough free memory)",
      "now impossible: 32 drive (not enough charge)",
    ]
    expect printed("plan state 30") == ["charge=45 stored=20 arm=placed"]
    expect printed("plan list --from 10 --to 32") == [
      "10 drill energy=20 record=20 needs-arm=placed (impossible: the arm is in the wrong position)",
      "10 unstow energy=5 moves-arm=placed",
      "25 drill energy=20 record=20 needs-arm=placed",
      "30 photo energy=5 record=15 send=30 (impossible: not enough free memory)",
      "32 drive energy=60 (impossible: not enough charge)",
    ]
    expect printed("plan insert 45 climb energy=61 record=31 needs-arm=stowed") == [
      "saved amendment 2",
      "replayed: 1 of 4 snapshots",
      "changed: nothing",
      "now impossible: 45 climb (the arm is in the wrong position)",
    ]
    expect printed("plan insert 100 ping energy=2")
      == ["saved amendment 3", "replayed: 1 of 5 snapshots", "changed: tick 100"]
    expect refused("plan init") == refusal(1, "plan already has a plan")
    expect printed("plan state 1000000000000000000") == ["charge=60 stored=0 arm=placed"]
  })
}

test "a path that isn't a folder has no plan, though recover names the log that it needs"
    with scenarios {
  with_plan(drives, () => {
    write_file("file", "")
    (path, reason) = each(("nowhere", "no such file or folder"), ("file", "it isn't a folder"))
    for command in ["list", "verify", "insert 5 nap", "undo 1"] {
      expect run_command("{path} {command}")
        == refusal(3, "{path} has no plan, or has lost its snapshots")
    }

    expect run_command("{path} recover") == refusal(3, "\"{path}/amendments\": {reason}")
  })
}

test "snapshots that are a symbolic link to the log are refused, even by recover" with scenarios {
  with_plan(drives, () => {
    remove_file("plan/snapshots")
    main_host().run_function(() => file_details.make_symlink("amendments", "plan/snapshots"))
    for command in ["list", "insert 5 nap", "recover {settings}"] {
      expect refused("plan {command}")
        == refusal(3, "\"plan/snapshots\": it's a symbolic link, which isn't followed")
    }
  })
}

test "each kind of failure has its exit code, and saves nothing" with scenarios {
  with_plan(drives, () => {
    expect run_command("plan init") == refusal(1, "plan already has a plan")
    expect run_command("plan insert 150 drive") == refusal(1, "drive is already planned at 150")
    expect run_command("plan withdraw 151 drive") == refusal(1, "drive isn't planned at 151")
    expect run_command("plan amend -") == refusal(2, "there are no edits")
    expect run_command("plan amend -", input: [0xff, '\n']) == refusal(2, "the edits aren't UTF-8")
    expect run_command("plan amend x") == refusal(2, "\"x\": no such file or folder")
    expect run_command("plan amend -", input: "insert 1 a\ninsert 2 b send=x\n")
      == refusal(2, "line 2: send must be a whole number from 0 to 10^18")
    expect run_command("x insert 1 a") == refusal(3, "x has no plan, or has lost its snapshots")
    for arguments in [
      "plan insert 0 a",
      "plan state -1",
      "plan list --from 2 --to 1",
      "x init --interval 0",
      "x init --charge 1001",
    ] {
      expect run_command(arguments).exit_code == 2
    }

    expect printed("plan insert 1 a")[0] == "saved amendment 2"
  })
}

test "input that stops partway through a number isn't saved" with scenarios {
  with_plan(drives, () => {
    expect refused("plan amend -", input: "insert 4 b energy=1\ninsert 5 a energy=4") == cut_short()
  })
}

test "wherever a pipe or a file is cut, only whole lines are saved" (
  drawn: model.Drawn,
  has_cr: Bool,
  is_file: Bool,
  position: u16,
) with scenarios {
  edits = history_of([drawn])[0]
  lines = edits.map(change => syntax.edit_text(change))
  ending = if has_cr { "\r\n" } else { "\n" }
  whole = "{lines.join(ending)}{ending}# 5 °C{ending}"
  input = whole.bytes[..whole.size - Int(position) % whole.size]
  with_plan(drives, () => {
    write_file("edits", input)
    command = if is_file { "plan amend edits" } else { "plan amend -" }
    if input.last() == '\n' {
      expect run_command(command, input: input).exit_code == 0
      kept = edits.first_items(input.count(byte => byte == '\n')).sorted_by(change => change.time())
      expect printed("plan history")[6..] == kept.map(change => syntax.edit_text(change))
    } else {
      expect refused(command, input: input) == cut_short()
    }
  })
}

test "an amendment stands even if its report is lost" with scenarios {
  with_plan(drives, () => {
    process = start_command("plan insert 5 ping energy=1")
    process.close_output()
    expect process.wait_for_exit(1m) == 4
    expect printed("plan state 5") == ["charge=99 stored=0 arm=stowed"]
  })
}

test "snapshots from a history that was abandoned are refused, and erase nothing" with scenarios {
  with_plan(drives, () => {
    (first, first_size) = (saved_snapshots(), saved_log().size)
    _ = printed("plan insert 510 drill record=25")
    abandoned = saved_snapshots()

    // The planner goes back to the first amendment, and plans something else.
    write_file("plan/snapshots", first)
    _ = printed_after_keeping(first_size, "plan insert 510 drill record=30")
    _ = printed("plan insert 520 image record=1")
    latest = saved_snapshots()

    write_file("plan/snapshots", abandoned)
    expect run_command(each("plan state 600", "plan insert 700 nap")).exit_code == 3

    write_file("plan/snapshots", latest)
    expect printed("plan verify") == ["ok: amendments=3 activities=6 snapshots=5"]
  })
}

test "snapshots that are two amendments old are refused, and erase nothing" with scenarios {
  with_plan(drives, () => {
    first = saved_snapshots()
    _ = printed("plan insert 510 drill record=25")
    _ = printed("plan insert 520 image record=1")
    write_file("plan/snapshots", first)

    message = "the log has amendments that the snapshots don't describe, so run recover"
    for command in [
      "verify", "history", "list", "state 5", "insert 5 nap", "withdraw 150 drive", "amend nap",
      "fit nap", "fit nap --save", "undo 1", "undo 3",
    ] {
      expect refused("plan {command}") == refusal(3, message)
    }
  })
}

test "a log that's missing is reported, and isn't replaced by an empty one" with scenarios {
  with_plan(drives, () => {
    write_file("lost/snapshots", saved_snapshots())
    expect run_command("lost init") == refusal(1, "lost already has a plan")
    expect run_command("lost insert 1 a")
      == refusal(3, "\"lost/amendments\": no such file or folder")
    expect read_file_bytes("lost/amendments") is none
  })
}

test "a plan that has lost its snapshots is recovered from its log" with scenarios {
  with_plan(drives, () => {
    _ = printed("plan insert 130 drill energy=40 record=25")
    history = printed("plan history")
    remove_file("plan/snapshots")
    expect printed("plan recover {settings}")
      == ["recovered: amendments=2 activities=5 snapshots=4"]
    expect printed("plan history") == history
    expect printed("plan state 150") == ["charge=80 stored=25 arm=stowed"]
  })
}

test "recover needs every option without snapshots, and takes none with them" with scenarios {
  with_plan(drives, () => {
    for options in [settings, "--interval 100"] {
      expect refused("plan recover {options}")
        == refusal(2, "the snapshots have the plan's settings, so recover takes no options")
    }

    if each(false, true) { remove_file("plan/snapshots") } else { write_file("plan/snapshots", "") }
    needs = "the snapshots are missing or damaged, so recover needs"
    expect refused("plan recover")
      == refusal(2, "{needs} --battery, --memory, --recharge, --charge, --interval")
    expect refused("plan recover --charge 2000 --memory 50 --interval 100")
      == refusal(2, "{needs} --battery, --recharge")
    expect refused("plan recover {settings.replace("--battery 100", "--battery 99")}").exit_code
      == 2
  })
}

test "recover refuses a log that's missing, or that isn't the snapshots' own" with scenarios {
  with_plan(drives, () => {
    missing = refusal(3, "\"lost/amendments\": no such file or folder")
    expect run_command("lost recover {settings}") == missing
    write_file("lost/snapshots", saved_snapshots())
    expect run_command("lost recover") == missing and read_file_bytes("lost/amendments") is none

    _ = printed("other init")
    _ = printed("other insert 5 nap")
    write_file("plan/snapshots", read_file_bytes("other/snapshots") else panic("it has snapshots"))
    expect refused("plan recover") == refusal(
      3,
      "the log is damaged in the record at byte 0, or the snapshots belong to another log",
    )
  })
}

test "recover says how many bytes it left out, and the next edit removes them" with scenarios {
  with_plan(drives, () => {
    write_file("plan/amendments", concat([saved_log(), "torn"]))
    expect printed("plan recover")
      == ["recovered: amendments=1 activities=4 snapshots=4", "left out: bytes=4"]
    _ = printed_after_keeping(saved_log().size - 4, "plan insert 150 nap")
    expect printed("plan recover") == ["recovered: amendments=2 activities=5 snapshots=4"]
  })
}

test "amendments that follow old snapshots are reported by verify, and kept by the next edit"
    with scenarios {
  with_plan(drives, () => {
    (first, published) = (saved_snapshots(), saved_log())

    // Either there's just one more, or the third of six is damaged.
    var sizes = List<Int>()
    for time in 2..=each(2, 6) {
      _ = printed("plan insert {time} nap")
      sizes.push(saved_log().size)
    }

    var log = saved_log()
    if sizes.size > 1 { log[sizes[0] + 10] ^= 1 }
    write_file("plan/amendments", log)
    write_file("plan/snapshots", first)

    expect printed("plan verify") == [
      "ok: amendments=1 activities=4 snapshots=4",
      "left out: bytes={log.size - published.size}",
    ]
    _ = printed_after_keeping(published.size, "plan insert 9 nap")
    expect printed("plan verify") == ["ok: amendments=2 activities=5 snapshots=5"]
  })
}

test "six amendments are recovered, though the first one's fingerprint is damaged" with scenarios {
  with_plan(drives, () => {
    first_size = saved_log().size
    for time in 2..=6 { _ = printed("plan insert {time} nap") }
    var log = saved_log()
    log[first_size - 1] ^= 1
    write_file("plan/amendments", log)
    remove_file("plan/snapshots")
    expect printed("plan recover {settings}")
      == ["recovered: amendments=6 activities=9 snapshots=5"]
  })
}

// Every answer and every later report comes from the two files, so they'd all be the same too.
test "from any older snapshots, or damaged ones or none, recover gives back the same two files" (
  setup: model.Setup,
  amendments: FewDrawn,
) with scenarios {
  options = "--battery {setup.battery} --memory {setup.memory} --recharge {setup.recharge} "
    + "--charge {setup.rover().starting_charge} --interval {setup.interval}"
  with_no_plan(() => {
    _ = printed("plan init {options}")
    var backups: List<List<u8>> = [saved_snapshots()]
    for edits in history_of(amendments) {
      _ = printed("plan amend -", input: output.history([edits]))
      backups.push(saved_snapshots())
    }

    files = files_in("plan")
    totals = printed("plan verify")[0].replace("ok", "recovered")
    for backup in backups {
      write_file("plan/snapshots", backup)
      expect printed("plan recover") == [totals] and files_in("plan") == files
    }

    write_file("plan/snapshots", saved_snapshots()[1..])
    expect printed("plan recover {options}") == [totals] and files_in("plan") == files
    remove_file("plan/snapshots")
    expect printed("plan recover {options}") == [totals] and files_in("plan") == files
  })
}

test "after a kill, a power cut or a disk error, an amendment and its snapshots are all there or all missing"
    with scenarios {
  editor = each(Editor.all)
  with_plan(drives, () => check_all_or_nothing(editor.arguments, input: editor.input, reads: reads))
}

test "after a kill, a power cut or a disk error, an amendment that cuts off a longer one is all there or all missing"
    with scenarios {
  with_plan(drives, () => {
    leave_out_an_amendment()
    check_all_or_nothing(Editor.withdraw.arguments, reads: reads)
  })
}

test "every kind of edit keeps just the bytes that it removes, under the lowest free number" (
  editor: Editor,
  left_out: List<u8>,
  is_taken: [Bool; 3],
) with scenarios {
  with_plan(drives, () => {
    for at, taken in is_taken {
      if taken { write_file("plan/left-out-{at + 1}", "earlier") }
    }

    published = saved_log()
    write_file("plan/amendments", published + left_out)

    var kept = files_in("plan").left_out, notice = ""
    expect refused("plan withdraw 151 drive").exit_code == 1 and files_in("plan").left_out == kept
    if not left_out.is_empty() {
      free = is_taken.find(false) else 3
      kept[free] = left_out
      notice = kept_notice("left-out-{free + 1}", published.size)
    }

    result = run_command(editor.arguments, input: editor.input)
    expect result.exit_code == 0 and result.stderr == notice and files_in("plan").left_out == kept
    expect saved_log().starts_with(published) and printed("plan verify").size == 1
  })
}

test "whatever fails, the bytes that an edit found are in the log or in a file of their own"
    with scenarios {
  with_plan(drives, () => {
    start = saved_log().size
    leave_out_an_amendment()
    log = saved_log()
    result = simulate(() => run_command("plan insert 5 nap"))
    power_loss()

    expect files_in("plan").left_out.all(kept => kept is none or kept == log[start..])
    if saved_log() != log {
      expect read_file_bytes("plan/left-out-1") == log[start..]
      expect result.stderr.starts_with(kept_notice("left-out-1", start))
    }
  })
}

test "an edit that can't keep the left-out bytes leaves the log alone" with scenarios {
  with_plan(drives, () => {
    leave_out_an_amendment()
    main_host().edit_disk(disk => { disk.free_bytes = 10 })
    result = refused("plan insert 5 nap")
    expect result.exit_code == 3 and result.stderr.contains("plan/left-out-1")
    expect files_in("plan").left_out.all(kept => kept is none)
  })
}

test "whatever fails in init, it leaves an empty plan or can be run again" with scenarios {
  with_no_plan(() => check_all_or_nothing("plan init", reads: ["plan verify"]))
}

test "two commands at once act as if one ran after the other" with scenarios {
  set_time_limit(120s)
  commands = [
    Editor.rejoining_insert.arguments,
    Editor.withdraw.arguments,
    "plan list --from 140",
    print_totals,
  ]
  (first, second) = (each(commands), each(commands))
  with_plan(drives, () => check_concurrent(first, second, reads: reads))
}

test "verify doesn't count as left out what's published while it runs" with scenarios {
  with_plan(drives, () => {
    if each(false, true) { leave_out_an_amendment() }
    check_concurrent("plan verify", Editor.rejoining_insert.arguments, reads: reads)
  })
}

test "verify doesn't wait for an edit, and counts its bytes until they're published"
    with scenarios {
  with_plan(drives, () => {
    (head, published_size) = (saved_snapshots(), saved_log().size)
    _ = run_with_pause(Editor.rejoining_insert.arguments, () => {
      var expected: List<Text> = ["ok: amendments=1 activities=4 snapshots=4"]
      if saved_snapshots() != head {
        expected = ["ok: amendments=2 activities=5 snapshots=4"]
      } else if saved_log().size > published_size {
        expected.push("left out: bytes={saved_log().size - published_size}")
      }

      expect printed("plan verify") == expected
    })
  })
}

type Switch = relink | rename

// Has "current" lead to the plan in "b" in place of the one in "a".
fn Switch.make(self) {
  main_host().run_function(() => match self {
    :relink => {
      file_details.make_symlink("b", "next")
      io.rename("next", "current")
    }
    :rename => {
      io.rename("a", "old")
      io.rename("b", "a")
    }
  })
}

test "whenever a folder is switched, a command acts on just one plan, as it would have alone"
    with scenarios {
  switch = each(Switch.all)
  command = each("insert 5 nap", "undo 1", "fit nap --save", "recover", "verify", "list")
  with_plan(drives, () => {
    leave_out_an_amendment()
    _ = printed("other init --battery 77")
    _ = printed("other insert 7 keep")
    for (from, to) in [("plan", "a"), ("other", "b")] { copy_plan(from, to) }
    main_host().run_function(() => file_details.make_symlink("a", "current"))
    untouched = [files_in("a"), files_in("b")]

    result = run_with_pause("current {command}", () => switch.make()) else return
    (first, second) = match switch {
      :relink => (files_in("a"), files_in("b"))
      :rename => (files_in("old"), files_in("a"))
    }

    // The originals show what the command does alone.
    outcomes = ["plan", "other"].map(folder => {
      (run_command("{folder} {command}").stdout, files_in(folder))
    })

    expect result.exit_code == 0
    expect ((result.stdout, first) == outcomes[0] and second == untouched[1])
      or ((result.stdout, second) == outcomes[1] and first == untouched[0])
  })
}

// A backup's log may be shorter than the plan's, or of another history that's as long or longer.
table Backup | inserted: List<Text> {
  shorter    | []
  as_long    | ["7 b"]
  longer     | ["7 b", "8 b"]
}

// Copies the backup's files over the plan's, as `cp` does, or puts new files in their place.
fn restore_backup(is_in_place: Bool) {
  main_host().run_function(
    () => for name in ["amendments", "snapshots"] {
      saved = io.read("backup/{name}")
      if is_in_place {
        file = io.open_to_write("plan/{name}")
        file.resize(0)
        file.add(saved)
      } else {
        io.save("plan/{name}", saved)
      }
    }
  )
}

// Restores a backup before each file operation of a command. If that changes the restored files, it
// has to leave a plan that lists `activity`, or else say to restore again.
fn check_restore_during(command: Str, activity: Str) {
  is_in_place = each(true, false)
  result = run_with_pause("plan {command}", () => restore_backup(is_in_place)) else return
  if result.exit_code != 0 { expect result.exit_code == 3 and result.stdout == "" }
  (plan, backup) = (files_in("plan"), files_in("backup"))
  if plan.log == backup.log and plan.snapshots == backup.snapshots { return }
  if result.exit_code == 0 {
    expect printed("plan verify").size == 1 and printed("plan list").has(activity)
  } else {
    expect result.stderr.ends_with("restore again\n")
  }
}

fn make_backup(backup: Backup) {
  copy_plan("plan", "backup")
  for activity in backup.inserted { _ = printed("backup insert {activity}") }
  _ = printed("plan insert 7 a")
}

test "whenever a backup is restored, an edit leaves it whole, is really saved or says to restore again"
    with scenarios {
  with_plan(drives, () => {
    make_backup(each(Backup.all))
    if each(false, true) { leave_out_an_amendment() }
    check_restore_during("insert 5 nap", "5 nap")
  })
}

test "whenever a backup is restored, recover leaves it whole, really recovers or says to restore again"
    with scenarios {
  with_plan(drives, () => {
    head = saved_snapshots()
    make_backup(each(Backup.all))
    write_file("plan/snapshots", head)
    check_restore_during("recover", "7 a")
  })
}

test "of two plans created at once in one folder, one is refused" with scenarios {
  with_no_plan(() => {
    check_concurrent("plan init --battery 1", "plan init --battery 2", reads: ["plan state 0"])
  })
}

test "several planners edit at once, and no edit is lost" with scenarios {
  with_plan(drives, () => {
    _ = tasks.map_index(6, i => printed("plan insert {100 + 20 * i} image record=1"))
    expect printed("plan verify") == ["ok: amendments=7 activities=10 snapshots=5"]
    expect printed("plan state 200") == ["charge=60 stored=6 arm=stowed"]
  })
}

test "a reader that several writers overtake isn't refused" with scenarios {
  with_plan(drives, () => simulate(only: [], () => {
    sim.set_max_delay(4s)
    _ = tasks.map_index(6, i => {
      printed(if i < 3 { "plan verify" } else { "plan insert {i} image record=1" })
    })
  }))
}

test "no series of kills, power cuts and disk errors leaves the snapshots too old" with scenarios {
  with_plan(drives, () => {
    simulate(() => for time in 1..=3 { _ = run_command("plan insert {time} nap") })
    power_loss()
    _ = printed("plan verify")
  })
}

test "after a kill, a power cut or a disk error, a plan is as it was or fully recovered"
    with scenarios {
  with_plan(drives, () => {
    restore_old_snapshots()
    has_snapshots = each(true, false)
    if not has_snapshots { remove_file("plan/snapshots") }
    check_all_or_nothing("plan recover {if has_snapshots { "" } else { settings }}", reads: reads)
  })
}

test "recover takes its turn among other commands" with scenarios {
  set_time_limit(120s)
  with_plan(drives, () => {
    if each(false, true) { restore_old_snapshots() }
    other = each(Editor.rejoining_insert.arguments, print_totals, "plan recover")
    (first, second) = each(("plan recover", other), (other, "plan recover"))
    check_concurrent(first, second, reads: reads)
  })
}

test "making a damaged amendment again doesn't bring back those that were left out after it"
    with scenarios {
  with_plan(drives, () => {
    published_size = saved_log().size
    restore_old_snapshots()
    var log = saved_log()
    log[published_size] ^= 1
    write_file("plan/amendments", log)
    _ = printed("plan recover")
    check_all_or_nothing("plan insert 510 drill record=25", reads: reads)
  })
}

test "a plan outlasts input that's cut short, damaged snapshots and two wrong tries at recovery"
    with scenarios {
  with_no_plan(() => {
    _ = printed("plan init --battery 100 --memory 50")
    edits = """
      insert 130 drill energy=40 record=25
      insert 150 drive energy=90 needs-arm=stowed
      insert 260 downlink energy=10 send=50

      """
    expect printed("plan amend -", input: edits) == [
      "saved amendment 1",
      "replayed: 2 of 2 snapshots",
      "changed: ticks 130 to 269",
      "now impossible: 150 drive (not enough charge)",
    ]
    expect refused("plan amend -", input: "insert 4 b energy=1\ninsert 5 a energy=4") == cut_short()
    totals = "recovered: amendments=1 activities=3 snapshots=2"
    expect printed("plan recover") == [totals]

    write_file("plan/snapshots", "junk\n")
    command = "plan recover --battery 100 --memory 50 --recharge 1 --charge 100"
    expect refused(command)
      == refusal(2, "the snapshots are missing or damaged, so recover needs --interval")
    expect refused("{command} --interval 10")
      == refusal(3, "the log's records don't fit an interval of 10")
    expect printed("{command} --interval 100") == [totals]
    expect printed("plan withdraw 130 drill") == [
      "saved amendment 2",
      "replayed: 2 of 2 snapshots",
      "changed: ticks 130 to 259",
      "possible again: 150 drive",
    ]
  })
}

const crowded = """
  # amendment 1
  insert 150 drive energy=90 needs-arm=stowed
  insert 160 photo energy=30 record=5
  insert 260 downlink energy=10 send=50
  insert 350 drive energy=90 needs-arm=stowed

  """

test "the crowded plan's photo is impossible" with scenarios {
  with_plan("", () => {
    expect printed("plan amend -", input: crowded) == [
      "saved amendment 1",
      "replayed: 3 of 3 snapshots",
      "changed: ticks 150 to 439",
      "now impossible: 160 photo (not enough charge)",
    ]
  })
}

test "fit gives the earliest start and what it would change, and saves nothing" with scenarios {
  with_plan(crowded, () => {
    before = files_in("plan")
    expect printed("plan fit - --to 400", input: sample)
      == ["fits at 175", "changed: ticks 175 to 299"]
    expect printed("plan fit - --to 400 --reserve 20", input: sample)
      == ["fits at 195", "changed: ticks 195 to 299"]
    expect printed("plan fit move --from 161 --to 300")
      == ["fits at 180", "changed: ticks 150 to 289", "possible again: 160 photo"]
    expect printed("plan fit - --reserve 101", input: "insert 5 nap\n")
      == ["fits at 5", "changed: nothing"]
    expect files_in("plan") == before
  })
}

test "if no start fits, fit says what stops the first" with scenarios {
  with_plan(crowded, () => {
    expect refused("plan fit sample {each("", "--save")}")
      == refusal(1, "the sequence doesn't fit at 120: 150 drive (not enough charge)")
    expect refused("plan fit sample --from 175 --to 194 --reserve 20") == refusal(
      1,
      "the sequence doesn't fit from 175 to 194. At 175: below the reserve at tick 185",
    )
    expect refused("plan fit move --from 350")
      == refusal(1, "the sequence doesn't fit at 350: drive is already planned at 350")
  })
}

test "fit refuses what amend would, and a range that it can't search" with scenarios {
  with_plan(crowded, () => {
    save = each("", "--save")
    twice = "withdraw 150 drive\n{move}"
    for input in ["", "insert 5 a", "insert 0 a\n", "withdraw 151 drive\ninsert 5 a\n", twice] {
      expect refused("plan fit - {save}", input: input) == refused("plan amend -", input: input)
    }

    expect refused("plan fit -", input: "insert 5 a\nwithdraw 5 a\n")
      == refusal(1, "a isn't planned at 5")
    expect refused("plan fit -", input: "withdraw 150 drive\n")
      == refusal(2, "there are no insertions")
    for options in [
      "--from 1 --to 1000001",
      "--to 119",
      "--from 0",
      "--from 999999999999999981",
      "--reserve -1",
    ] {
      result = refused("plan fit sample {options} {save}")
      expect result.exit_code == 2 and result.stdout == ""
    }
  })
}

test "fit --save moves an activity in one ordinary amendment" with scenarios {
  with_plan(crowded, () => {
    first = saved_snapshots()
    expect printed("plan fit - --from 161 --to 300 --save", input: move) == [
      "fits at 180",
      "saved amendment 2",
      "replayed: 2 of 3 snapshots",
      "changed: ticks 150 to 289",
      "possible again: 160 photo",
    ]
    expect printed("plan history")
      == lines_of(crowded)
        + ["# amendment 2", "withdraw 150 drive", "insert 180 drive energy=90 needs-arm=stowed"]

    files = files_in("plan")
    write_file("plan/snapshots", first)
    _ = printed("plan recover")
    expect files_in("plan") == files
  })
}

test "a fit that's refused leaves unpublished bytes in the log" with scenarios {
  with_plan(crowded, () => {
    write_file("plan/amendments", concat([saved_log(), "torn"]))
    expect refused("plan fit sample --save").exit_code == 1
  })
}

test "after a kill, a power cut or a disk error, a fitted move is all there or all missing"
    with scenarios {
  with_plan(crowded, () => {
    check_all_or_nothing("plan fit move --from 161 --to 300 --save", reads: reads)
  })
}

test "no edit comes between a search and its save, and a search sees one version of the plan"
    with scenarios {
  set_time_limit(120s)
  with_plan(crowded, () => {
    saving = "plan fit sample --to 500 --save"
    other = each("plan insert 170 climb energy=25", "plan fit sample --to 500")
    (first, second) = each((saving, other), (other, saving))
    check_concurrent(first, second, reads: reads)
  })
}

test "several planners fit at once, and nothing becomes impossible" with scenarios {
  with_plan(drives, () => {
    found = tasks.map_index(4, i => {
      printed("plan fit - --from 500 --to 999 --save", input: "insert 1 climb{i} energy=100\n")[0]
    })

    expect found.sorted() == ["fits at 540", "fits at 640", "fits at 740", "fits at 840"]
    expect not printed("plan list").any(line => line.contains("impossible"))
  })
}

const three_amendments = """
  # amendment 1
  insert 130 drill energy=40 record=25
  insert 260 downlink energy=10 send=50
  # amendment 2
  withdraw 130 drill
  insert 230 drill energy=40 record=25
  withdraw 260 downlink
  insert 260 downlink energy=15 send=20
  insert 260 beep energy=1
  # amendment 3
  insert 150 drive energy=90 needs-arm=stowed
  withdraw 230 drill

  """

test "an undo is saved as the next amendment, with just the edits that are needed" with scenarios {
  with_plan(three_amendments, () => {
    expect refused("plan undo 1") == refusal(1, "260 downlink has changed since amendment 1")
    expect printed("plan undo 2") == [
      "saved amendment 4",
      "replayed: 2 of 2 snapshots",
      "changed: ticks 130 to 275",
      "now impossible: 150 drive (not enough charge)",
      "already back: 230 drill",
    ]
    expect refused("plan undo 5") == refusal(1, "there is no amendment 5")
    expect printed("plan history")
      == lines_of(three_amendments) + [
        "# amendment 4",
        "insert 130 drill energy=40 record=25",
        "withdraw 260 beep",
        "withdraw 260 downlink",
        "insert 260 downlink energy=10 send=50",
      ]
  })
}

test "a drill outlasts being left out, and the undo of its first move says what it skipped"
    with scenarios {
  with_no_plan(() => {
    expect printed("plan init --battery 100 --memory 50") == []
    write_file("plan/amendments", "insert 110 drill energy=40\n")
    expect printed("plan verify")
      == ["ok: amendments=0 activities=0 snapshots=0", "left out: bytes=27"]
    expect refused("plan withdraw 110 drill") == refusal(1, "drill isn't planned at 110")

    replayed = "replayed: 1 of 1 snapshot"
    expect printed_after_keeping(0, "plan insert 160 drive energy=80")
      == ["saved amendment 1", replayed, "changed: ticks 160 to 239"]
    expect printed("plan amend plan/left-out-1")
      == ["saved amendment 2", replayed, "changed: ticks 110 to 149"]
    expect printed("plan amend -", input: "withdraw 110 drill\ninsert 130 drill energy=40\n")
      == ["saved amendment 3", replayed, "changed: ticks 110 to 249"]
    expect printed("plan amend -", input: "withdraw 130 drill\ninsert 150 drill energy=40\n") == [
      "saved amendment 4",
      replayed,
      "changed: ticks 130 to 249",
      "now impossible: 160 drive (not enough charge)",
    ]
    expect printed("plan undo 3")
      == ["saved amendment 5", replayed, "changed: ticks 110 to 149", "already back: 130 drill"]
    expect printed("plan history").last_items(2) == ["# amendment 5", "insert 110 drill energy=40"]
  })
}

// What's planned with one time and name, as an amendment found it and as it left it.
type Planned = absent | light | heavy
data Fate { found: Planned, left: Planned, is_put_back: Bool }

fn change_lines(activity: Str, from: Planned, to: Planned) -> Text {
  if from == to { return "" }
  withdrawal = if from is :absent { "" } else { "withdraw {activity}\n" }
  withdrawal + if to is :absent { "" } else { "insert {activity} energy={Int(to)}\n" }
}

test "whatever an amendment changed, its undo either edits it or names it at the end of the report" (
  fates: [Fate; 4],
) with scenarios {
  activities = ["9 drill", "10 aim", "10 drill", "500 aim"]

  // Each amendment has a marker, so none is empty, and the undo always has an edit to make.
  var inputs = [1, 2, 3].map(number => "insert {number} marker\n"), needed = "withdraw 2 marker\n"
  var skipped = List<Text>()
  for at, fate in fates {
    inputs[0].insert(0, change_lines(activities[at], :absent, fate.found))
    inputs[1].insert(0, change_lines(activities[at], fate.found, fate.left))
    putting_back = change_lines(activities[at], fate.left, fate.found)
    if fate.is_put_back { inputs[2].add(putting_back) } else { needed.add(putting_back) }
    if fate.is_put_back and fate.left != fate.found {
      skipped.push("already back: {activities[at]}")
    }
  }

  with_no_plan(() => {
    _ = printed("plan init --battery 3")
    for input in inputs { _ = printed("plan amend -", input: input) }
    copy_plan("plan", "twin")
    expect printed("plan undo 2") == printed("twin amend -", input: needed) + skipped
    expect files_in("plan") == files_in("twin")
  })
}

test "an undo can be undone but not repeated, and recover finds both" with scenarios {
  with_plan(three_amendments, () => {
    (third, list) = (saved_snapshots(), printed("plan list"))
    _ = printed("plan undo 2")
    expect refused("plan undo 2") == refusal(1, "there is nothing to undo in amendment 2")
    expect printed("plan undo 4")[0] == "saved amendment 5" and printed("plan list") == list

    files = files_in("plan")
    write_file("plan/snapshots", third)
    _ = printed("plan recover")
    expect files_in("plan") == files
  })
}

test "undo's number has to be from 1 to 10^18" with scenarios {
  with_plan(three_amendments, () => {
    expect refused("plan undo 1000000000000000000")
      == refusal(1, "there is no amendment 1000000000000000000")
    for number in [
      "", "0", "-1", "1.5", "x", "2 3", "1000000000000000001", "99999999999999999999",
    ] {
      result = refused("plan undo {number}")
      expect result.exit_code == 2 and result.stdout == ""
    }
  })
}

test "an unpublished amendment isn't undone or taken for a later change, and a refusal leaves it"
    with scenarios {
  with_plan(three_amendments, () => {
    (third, third_size) = (saved_snapshots(), saved_log().size)
    _ = printed("plan withdraw 260 downlink")
    write_file("plan/snapshots", third)
    expect refused("plan undo 4") == refusal(1, "there is no amendment 4")
    expect refused("plan undo 1") == refusal(1, "260 downlink has changed since amendment 1")
    expect printed_after_keeping(third_size, "plan undo 2")[0] == "saved amendment 4"
  })
}

test "after a kill, a power cut or a disk error, an undo is all there or all missing"
    with scenarios {
  with_plan(three_amendments, () => check_all_or_nothing("plan undo 2", reads: reads))
}

test "no edit comes between an undo's checks and its save" with scenarios {
  set_time_limit(120s)
  with_plan(three_amendments, () => {
    write_file("retune", "withdraw 260 downlink\ninsert 260 downlink energy=5\n")
    (first, second) = each(
      ("plan undo 2", "plan amend retune"),
      ("plan amend retune", "plan undo 2"),
      ("plan undo 2", "plan undo 2"),
    )
    check_concurrent(first, second, reads: reads)
  })
}

test "several planners edit and undo at once, and each takes back just their own edit"
    with scenarios {
  with_plan(drives, () => {
    list = printed("plan list")
    _ = tasks.map_index(4, i => {
      saved = printed("plan insert 150 image{i} record=1")[0]
      printed("plan undo {saved.trim_prefix("saved amendment ")}")
    })

    expect printed("plan list") == list
    expect printed("plan verify") == ["ok: amendments=9 activities=4 snapshots=4"]
  })
}
