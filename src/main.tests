// Helpers that run the real main on a simulated machine. The tests that use them are in commands/,
// with a file for each subject.
import sim
import server/scenarios { CommandResult, read_file_bytes, run_command, write_file }

// The machine and its plan.

// Two drives with a downlink between them, and then a third.
pub const drives = """
  # amendment 1
  insert 150 drive energy=90 needs-arm=stowed
  insert 260 downlink energy=10 send=50
  insert 350 drive energy=90 needs-arm=stowed
  insert 450 drive energy=90 needs-arm=stowed

  """

pub const sample = """
  insert 120 unstow energy=5 moves-arm=placed
  insert 130 drill energy=40 record=25 needs-arm=placed
  insert 140 stow energy=5 moves-arm=stowed

  """

pub const move = "withdraw 150 drive\ninsert 1 drive energy=90 needs-arm=stowed\n"

// The settings of `with_plan`, as `recover` takes them.
pub const settings = "--battery 100 --memory 50 --recharge 1 --charge 100 --interval 100"

pub fn with_no_plan(scene: fn()) { scenarios.run(main, autostart: false, scene) }

// Runs a test's commands on a plan in the folder "plan". `history` is its amendments, as the
// command of that name prints them. The machine also has the files of edits "nap", "sample" and
// "move".
pub fn with_plan(history: Str, scene: fn()) {
  files = [("nap", "insert 5 nap\n".bytes), ("sample", sample.bytes), ("move", move.bytes)]
  scenarios.run(main_with_totals, autostart: false, files: files, () => {
    expect run_command("plan init --battery 100 --memory 50") == CommandResult {}
    for amendment in history.split('#').list()[1..] {
      _ = printed("plan amend -", input: "#{amendment}")
    }

    scene()
  })
}

// This isn't a real command, and works only in `with_plan`. It prints the first line of
// `plan verify`. The second counts left-out bytes, which shows how far an edit has got, and so is
// neither the old state nor the new one.
pub const print_totals = "--test-only-totals"

fn main_with_totals() -> u8 {
  if Env.args().map(argument => argument.text()).join(" ") != print_totals { return main() }
  summary = store.verify("plan") catch e { return stop(:bad_store, "{e}") }
  Console.print(output.verified(summary).lines()[0])
  0
}

// The plan's files.

// What a plan's folder holds. `left_out` has the first four files that edits may add.
pub data PlanFiles { log: List<u8>?, snapshots: List<u8>?, left_out: List<List<u8>?> }

pub fn files_in(folder: Str) -> PlanFiles {
  PlanFiles {
    log: read_file_bytes("{folder}/amendments"),
    snapshots: read_file_bytes("{folder}/snapshots"),
    left_out: [1, 2, 3, 4].map(number => read_file_bytes("{folder}/left-out-{number}")),
  }
}

pub fn saved_snapshots() -> List<u8> {
  read_file_bytes("plan/snapshots") else panic("the plan has snapshots")
}

pub fn saved_log() -> List<u8> {
  read_file_bytes("plan/amendments") else panic("the plan has a log")
}

pub fn copy_plan(from: Str, to: Str) {
  for name in ["amendments", "snapshots"] {
    write_file("{to}/{name}", read_file_bytes("{from}/{name}") else panic("a plan has both files"))
  }
}

// Leaves a saved amendment in the log, and puts back the snapshots from before it.
pub fn leave_out_an_amendment() {
  head = saved_snapshots()
  _ = printed(Editor.amend_input.arguments, input: Editor.amend_input.input)
  write_file("plan/snapshots", head)
}

// Saves two more amendments, and then puts back the snapshots from before them.
pub fn restore_old_snapshots() {
  first = saved_snapshots()
  _ = printed("plan insert 510 drill record=25")
  _ = printed("plan withdraw 350 drive")
  write_file("plan/snapshots", first)
}

// Commands, and what they print.

// Every kind of edit, each of which succeeds on `drives`.
pub table Editor   | arguments: Str | input: Str = "" {
  idle_insert      | "plan insert 5 nap"
  rejoining_insert | "plan insert 130 drill energy=40 record=25"
  lasting_insert   | "plan insert 20 unstow moves-arm=raised"
  withdraw         | "plan withdraw 150 drive"
  amend_file       | "plan amend nap"
  amend_input      | "plan amend -" | "withdraw 150 drive\ninsert 490 drive energy=90\ninsert 900 nap\n"
  fit              | "plan fit nap --save"
  undo             | "plan undo 1"
}

// Between them, these show the log, the snapshots and whether the two agree.
pub const reads: List<Text> = ["plan history", print_totals, "plan state 200", "plan state 500"]

pub fn lines_of(text: Str) -> List<Text> { text.lines().map(line => "{line}") }

// Runs a command that has to succeed, and returns its lines.
pub fn printed(arguments: Str, input: Str = "") -> List<Text> {
  result = run_command(arguments, input: input)
  expect result.exit_code == 0 and result.stderr == ""
  lines_of(result.stdout)
}

// Like `printed`, for the first edit that finds left-out bytes, which begin at `start`.
pub fn printed_after_keeping(start: Int, arguments: Str) -> List<Text> {
  log = saved_log()
  result = run_command(arguments)
  expect result.exit_code == 0 and result.stderr == kept_notice("left-out-1", start)
  expect read_file_bytes("plan/left-out-1") == log[start..]
  lines_of(result.stdout)
}

// What an edit says on standard error, once it has kept the bytes that it's about to remove.
pub fn kept_notice(name: Str, start: Int) -> Text {
  "replan: kept the log's left-out bytes, from byte {start} on, in plan/{name}\n"
}

// Runs a command that has to leave the plan's files as they were.
pub fn refused(arguments: Str, input: [u8] = []) -> CommandResult {
  before = files_in("plan")
  result = run_command(arguments, input: input)
  expect files_in("plan") == before
  result
}

pub fn refusal(exit_code: Int, message: Str) -> CommandResult {
  CommandResult { exit_code, stderr: "replan: {message}\n" }
}

pub fn cut_short() -> CommandResult {
  refusal(2, "the edits don't end with a line break, so they may have been cut short")
}

// Runs a command, and calls `meanwhile` just before one of its file operations. The test is run for
// each of those. Returns none, in place of the command's result, once there are no more.
pub fn run_with_pause(arguments: Str, meanwhile: concurrent fn()) -> CommandResult? {
  operation = each(1..=max_operations)
  (result, paused) =
    sim.pause_at_file_operation(operation, 1m, () => run_command(arguments), _ => meanwhile())
  if paused is none { return none }
  expect operation < max_operations
  result
}

const max_operations = 100
