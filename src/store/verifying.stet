// Checking a saved plan against a full replay of its log.
part of store

pub data Totals { amendments: Size, activities: Size, snapshots: Size }

// `left_out` is how many bytes the log has after the amendments that are published.
pub data Summary { totals: Totals, left_out: Size }

// Checks the plan, and counts the bytes that follow it in the log.
pub fn verify(path: Path) -> Summary {
  folder = folder_to_read(path)
  loop {
    store = open_in(folder)
    left_out = store.log.size() - store.head.index.size

    // Writers may have overtaken this reader and published those bytes.
    if left_out == 0 or (left_out > 0 and load_head(folder) == store.head) {
      return Summary { totals: store.head.check_by_replay(store.log), left_out }
    }
  }
}

// Replays the whole log from tick 0, and fails unless every snapshot matches and the last one
// reaches the end of the plan.
fn Head.check_by_replay(self, log: io.File) -> Totals {
  var edits = List<Edit>()
  for amendment in take @index.history(log) { edits.append(amendment) }
  plan = logged_activities(edits)

  var now = @timeline.origin(), remaining = plan[..]
  for snapshot in @timeline.snapshots {
    count = remaining.partition_point(activity => activity.time <= snapshot.time)
    now = replay.replay(@timeline.rover, now, remaining[..count], snapshot.time)
    remaining = remaining[count..]
    if now != snapshot {
      fail Unreadable { reason: "the snapshot at tick {snapshot.time} doesn't match a full replay" }
    }
  }

  if remaining.first() is some(activity) {
    fail Unreadable { reason: "the snapshots end before the activity at tick {activity.time}" }
  }

  Totals { amendments: @index.count, activities: plan.size, snapshots: @timeline.snapshots.size }
}
