// Kills, power cuts and disk errors. The other files try those on their own commands too.
import server/scenarios { check_all_or_nothing, power_loss, run_command }
import /src/main { Editor, drives, leave_out_an_amendment, printed, reads, with_no_plan, with_plan }

test "after a kill, a power cut or a disk error, an amendment and its snapshots are all there or all missing"
    with scenarios {
  editor = each(Editor.all)
  with_plan(drives, () => check_all_or_nothing(editor.arguments, input: editor.input, reads: reads))
}

test "after a kill, a power cut or a disk error, an amendment that cuts off a longer one is all there or all missing"
    with scenarios {
  with_plan(drives, () => {
    leave_out_an_amendment()
    check_all_or_nothing(Editor.withdraw.arguments, reads: reads)
  })
}

test "whatever fails in init, it leaves an empty plan or can be run again" with scenarios {
  with_no_plan(() => check_all_or_nothing("plan init", reads: ["plan verify"]))
}

test "no series of kills, power cuts and disk errors leaves the snapshots too old" with scenarios {
  with_plan(drives, () => {
    simulate(() => for time in 1..=3 { _ = run_command("plan insert {time} nap") })
    power_loss()
    _ = printed("plan verify")
  })
}
