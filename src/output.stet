// The wording of the commands' answers, refusals and notices. Other modules say what happened with
// a value, which is put into words here. Two failures are only a sentence, since nothing depends on
// their details: a Mistake in the input, and an Unreadable file. The check that finds one words it.
import io
import system
import ./edits { Conflict, Edit }
import ./fit { NoFit }
import ./report { Outcome, Period, Report }
import ./rover { ActivityTime, Obstacle, State }
import ./store { FolderProblem, Receipt, SettingsProblem, Summary, Unconfirmed }
import ./syntax { activity_text, edit_text }
import ./undo { AlreadyBack, NoUndo }

// The answers, which go to standard output.

pub fn state(state: State) -> Text {
  "charge={state.charge} stored={state.stored} arm={state.arm.name}\n"
}

pub fn receipt(receipt: Receipt) -> Text {
  snapshots = receipt.snapshot_count.with_noun("snapshot", "snapshots")
  var text = "saved amendment {receipt.number}\n"
  text.add("replayed: {receipt.replayed.size.with_commas()} of {snapshots}\n")
  text + changes(receipt.report)
}

pub fn changes(report: Report) -> Text {
  var text = "changed: {period_text(report.period)}\n"
  for outcome in report.flipped { text.add(flip_line(outcome)) }
  text
}

pub fn already_back(activities: AlreadyBack) -> Text {
  var text = ""
  for (time, name) in activities { text.add("already back: {time} {name}\n") }
  text
}

pub fn fits_at(start: ActivityTime) -> Text { "fits at {start}\n" }

fn period_text(changed: Period?) -> Text {
  period = changed else return "nothing"
  last = period.last else return "from tick {period.first} on"
  if period.first == last { "tick {last}" } else { "ticks {period.first} to {last}" }
}

fn flip_line(outcome: Outcome) -> Text {
  activity = "{outcome.activity.time} {outcome.activity.name}"
  obstacle = outcome.obstacle else return "possible again: {activity}\n"
  "now impossible: {activity} ({obstacle_text(obstacle)})\n"
}

table obstacle_text(obstacle: Obstacle) -> Str {
  :arm    => "the arm is in the wrong position"
  :charge => "not enough charge"
  :memory => "not enough free memory"
}

pub fn activities(outcomes: [Outcome]) -> Text {
  var text = ""
  for outcome in outcomes {
    text.add(activity_text(outcome.activity))
    if outcome.obstacle is some(obstacle) { text.add(" (impossible: {obstacle_text(obstacle)})") }
    text.push('\n')
  }

  text
}

// `amend` can read this, to make the same activities in another plan.
pub fn history(amendments: [List<Edit>]) -> Text {
  var text = ""
  for earlier, edits in amendments {
    text.add("# amendment {earlier + 1}\n")
    for change in edits { text.add("{edit_text(change)}\n") }
  }

  text
}

pub fn verified(summary: Summary) -> Text { "ok: {summary_text(summary)}" }

pub fn recovered(summary: Summary) -> Text { "recovered: {summary_text(summary)}" }

fn summary_text(summary: Summary) -> Text {
  totals = summary.totals
  var text =
    "amendments={totals.amendments} activities={totals.activities} snapshots={totals.snapshots}\n"
  if summary.left_out > 0 { text.add("left out: bytes={summary.left_out}\n") }
  text
}

// The refusals, failures and notices, which go to standard error.

pub fn conflict(failure: Conflict) -> Text {
  match failure {
    :already_planned(time, name) => "{name} is already planned at {time}"
    :not_planned(time, name) => "{name} isn't planned at {time}"
  }
}

pub fn no_fit(failure: NoFit) -> Text {
  reason = match failure.misfit {
    :already_planned(time, name) => conflict(:already_planned(time, name))
    :impossible(time, name, obstacle) => "{time} {name} ({obstacle_text(obstacle)})"
    :below_reserve(time) => "below the reserve at tick {time}"
  }

  if failure.from == failure.to {
    return "the sequence doesn't fit at {failure.from}: {reason}"
  }

  "the sequence doesn't fit from {failure.from} to {failure.to}. At {failure.from}: {reason}"
}

pub fn no_undo(failure: NoUndo) -> Text {
  match failure.reason {
    :no_such_amendment => "there is no amendment {failure.number}"
    :nothing_to_undo => "there is nothing to undo in amendment {failure.number}"
    :has_changed(time, name) => "{time} {name} has changed since amendment {failure.number}"
  }
}

pub fn folder_problem(problem: FolderProblem, folder: Str) -> Text {
  match problem {
    :has_plan => "{folder} already has a plan"
    :has_no_plan => "{folder} has no plan, or has lost its snapshots"
    :has_old_snapshots => "the log has amendments that the snapshots don't describe, so run recover"
  }
}

pub fn settings_problem(problem: SettingsProblem, missing_options: [Text]) -> Text {
  missing = missing_options.join(", ")
  match problem {
    :needed => "the snapshots are missing or damaged, so recover needs {missing}"
    :unwanted => "the snapshots have the plan's settings, so recover takes no options"
  }
}

pub fn unconfirmed(failure: Unconfirmed) -> Text {
  "the change may or may not be saved: {failure.cause}"
}

pub const restore_again = "the plan's files were overwritten, so stop all edits and restore again"

pub fn lost_output(cause: io.Error) -> Text {
  "the command succeeded, but its output was lost: {cause}"
}

pub fn kept_left_out(start: Size, path: Str) -> LogLine {
  "replan: kept the log's left-out bytes, from byte {start} on, in {system.unquoted_line(path)}"
}

pub fn error_line(message: Str) -> LogLine { "replan: {system.unquoted_line(message)}" }
