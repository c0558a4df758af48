// What the commands print.
import ./edits { Conflict, Edit }
import ./fit { NoFit }
import ./report { Outcome, Period, Report }
import ./rover { ActivityTime, State }
import ./store { Receipt, Summary }
import ./syntax { activity_text, edit_text }
import ./undo { AlreadyBack }

pub fn state(state: State) -> Text {
  "charge={state.charge} stored={state.stored} arm={state.arm.name}\n"
}

pub fn receipt(receipt: Receipt) -> Text {
  snapshots = receipt.snapshot_count.with_noun("snapshot", "snapshots")
  var text = "saved amendment {receipt.number}\n"
  text.add("replayed: {receipt.replayed.size.with_commas()} of {snapshots}\n")
  text + changes(receipt.report)
}

pub fn changes(report: Report) -> Text {
  var text = "changed: {period_text(report.period)}\n"
  for outcome in report.flipped { text.add(flip_line(outcome)) }
  text
}

pub fn already_back(activities: AlreadyBack) -> Text {
  var text = ""
  for (time, name) in activities { text.add("already back: {time} {name}\n") }
  text
}

pub fn fits_at(start: ActivityTime) -> Text { "fits at {start}\n" }

pub fn no_fit(failure: NoFit) -> Text {
  reason = match failure.misfit {
    :already_planned(time, name) => Conflict.already_planned(time, name).message()
    :impossible(time, name, obstacle) => "{time} {name} ({obstacle.message})"
    :below_reserve(time) => "below the reserve at tick {time}"
  }

  if failure.from == failure.to {
    return "the sequence doesn't fit at {failure.from}: {reason}"
  }

  "the sequence doesn't fit from {failure.from} to {failure.to}. At {failure.from}: {reason}"
}

fn period_text(changed: Period?) -> Text {
  period = changed else return "nothing"
  last = period.last else return "from tick {period.first} on"
  if period.first == last { "tick {last}" } else { "ticks {period.first} to {last}" }
}

fn flip_line(outcome: Outcome) -> Text {
  activity = "{outcome.activity.time} {outcome.activity.name}"
  obstacle = outcome.obstacle else return "possible again: {activity}\n"
  "now impossible: {activity} ({obstacle.message})\n"
}

pub fn activities(outcomes: [Outcome]) -> Text {
  var text = ""
  for outcome in outcomes {
    text.add(activity_text(outcome.activity))
    if outcome.obstacle is some(obstacle) { text.add(" (impossible: {obstacle.message})") }
    text.push('\n')
  }

  text
}

// `amend` can read this, to make the same activities in another plan.
pub fn history(amendments: [List<Edit>]) -> Text {
  var text = ""
  for earlier, edits in amendments {
    text.add("# amendment {earlier + 1}\n")
    for change in edits { text.add("{edit_text(change)}\n") }
  }

  text
}

pub fn verified(summary: Summary) -> Text { "ok: {summary_text(summary)}" }

pub fn recovered(summary: Summary) -> Text { "recovered: {summary_text(summary)}" }

fn summary_text(summary: Summary) -> Text {
  totals = summary.totals
  var text =
    "amendments={totals.amendments} activities={totals.activities} snapshots={totals.snapshots}\n"
  if summary.left_out > 0 { text.add("left out: bytes={summary.left_out}\n") }
  text
}
