part of timeline

// A snapshot is still right if the one before it is, and nothing between them was edited.
proof fn reuse_is_exact(rover: Rover, edited: [ActivityTime], previous: Snapshot, next: Snapshot) {
  require previous.time <= next.time, not edited.any(time => previous.time < time <= next.time)
  claim every published: List<Activity>, amended: List<Activity> {
    if differ_only_at(edited, published, amended)
        and previous.matches(rover, published)
        and previous.matches(rover, amended)
        and next.matches(rover, published) {
      next.matches(rover, amended)
    }
  } by {
    resuming_is_exact(rover, previous, published, published, next.time)
    resuming_is_exact(rover, previous, published, amended, next.time)
  }
}

// Nothing new happens from a snapshot that both plans share, until the next edit.
proof fn reuse_is_quiet(rover: Rover, edited: [ActivityTime], previous: Snapshot, end: Time) {
  require not edited.any(time => previous.time < time <= end)
  claim every published: List<Activity>, amended: List<Activity> {
    if differ_only_at(edited, published, amended)
        and previous.matches(rover, published)
        and previous.matches(rover, amended) {
      every time in previous.time + 1..=end { is_quiet(rover, published, amended, time) }
    }
  } by {
    prove every time in previous.time + 1..=end { is_quiet(rover, published, amended, time) } by {
      resuming_is_exact(rover, previous, published, published, time - 1)
      resuming_is_exact(rover, previous, published, amended, time - 1)
    }
  }
}

// After the last edit and the last published activity, neither plan has any activities.
proof fn nothing_after(
  edited: [ActivityTime],
  published: [Activity],
  amended: [Activity],
  end: Time,
) {
  require differ_only_at(edited, published, amended)
  require every activity in published { activity.time <= end }, every time in edited { time <= end }
  claim every activity in amended { activity.time <= end }

  claim every time in end + 1..=largest {
    activities_at(published, time).is_empty() and activities_at(amended, time).is_empty()
  }
}
