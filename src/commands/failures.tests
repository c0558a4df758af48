// Bad input and other failures, and the exit code and message of each.
import server/scenarios { run_command, start_command, write_file }
import /src/main { cut_short, drives, printed, refusal, refused, with_plan }
import /src/model { history_of }
import /src/syntax

test "each kind of failure has its exit code, and saves nothing" with scenarios {
  with_plan(drives, () => {
    expect run_command("plan init") == refusal(1, "plan already has a plan")
    expect run_command("plan insert 150 drive") == refusal(1, "drive is already planned at 150")
    expect run_command("plan withdraw 151 drive") == refusal(1, "drive isn't planned at 151")
    expect run_command("plan amend -") == refusal(2, "there are no edits")
    expect run_command("plan amend -", input: [0xff, '\n']) == refusal(2, "the edits aren't UTF-8")
    expect run_command("plan amend x") == refusal(2, "\"x\": no such file or folder")
    expect run_command("plan amend -", input: "insert 1 a\ninsert 2 b send=x\n")
      == refusal(2, "line 2: send must be a whole number from 0 to 10^18")
    expect run_command("x insert 1 a") == refusal(3, "x has no plan, or has lost its snapshots")
    for arguments in [
      "plan insert 0 a",
      "plan state -1",
      "plan list --from 2 --to 1",
      "x init --interval 0",
      "x init --charge 1001",
    ] {
      expect run_command(arguments).exit_code == 2
    }

    expect printed("plan insert 1 a")[0] == "saved amendment 2"
  })
}

test "input that stops partway through a number isn't saved" with scenarios {
  with_plan(drives, () => {
    expect refused("plan amend -", input: "insert 4 b energy=1\ninsert 5 a energy=4") == cut_short()
  })
}

test "wherever a pipe or a file is cut, only whole lines are saved" (
  drawn: model.Drawn,
  has_cr: Bool,
  is_file: Bool,
  position: u16,
) with scenarios {
  edits = history_of([drawn])[0]
  lines = edits.map(change => syntax.edit_text(change))
  ending = if has_cr { "\r\n" } else { "\n" }
  whole = "{lines.join(ending)}{ending}# 5 °C{ending}"
  input = whole.bytes[..whole.size - Int(position) % whole.size]
  with_plan(drives, () => {
    write_file("edits", input)
    command = if is_file { "plan amend edits" } else { "plan amend -" }
    if input.last() == '\n' {
      expect run_command(command, input: input).exit_code == 0
      kept = edits.first_items(input.count(byte => byte == '\n')).sorted_by(change => change.time())
      expect printed("plan history")[6..] == kept.map(change => syntax.edit_text(change))
    } else {
      expect refused(command, input: input) == cut_short()
    }
  })
}

test "an amendment stands even if its report is lost" with scenarios {
  with_plan(drives, () => {
    process = start_command("plan insert 5 ping energy=1")
    process.close_output()
    expect process.wait_for_exit(1m) == 4
    expect printed("plan state 5") == ["charge=99 stored=0 arm=stowed"]
  })
}
