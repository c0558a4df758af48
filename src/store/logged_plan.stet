// The activities that the log holds, read a stretch at a time for the timeline and the report.
part of store

// Reads a plan from the log. `draft` has the edits that aren't published yet, in order of time.
type LoggedPlan { index: read Index, log: read io.File, draft: [Edit] = [] }
  claim is_by_time(@draft)

// Whether these are the two versions of the plan, if the log's bytes are `contents`.
spec fn LoggedPlan.has(
  self,
  contents: [u8],
  history: [Edit],
  published: [Activity],
  amended: [Activity],
) -> Bool {
  opaque
  @index.describes(contents, history)
    and is_plan_of(published, history)
    and is_plan_of(amended, history + @draft)
}

LoggedPlan is Plan {
  fn between(self, version: Version, start: Time, end: Time) -> List<Activity> {
    claim if succeeds {
      every contents: List<u8>, history: List<Edit>, published: List<Activity>, amended: List<Activity> {
        if @has(contents, history, published, amended) and io.holds(@log.name, contents) {
          if version is :published {
            agree(result, published, start, end)
          } else {
            agree(result, amended, start, end)
          }
        }
      }
    }

    var edits = @index.edits_between(@log, start, end)
    if version is :amended {
      first = @draft.partition_point(change => change.time() <= start)
      after = @draft.partition_point(change => change.time() <= end)
      edits.extend(@draft[first..after])
      proof period_is_a_slice(@draft, first, after, start, end)
    }

    spec found = edits
    spec added = if version is :amended { @draft } else { [] }
    activities = logged_activities(edits)
    prove every contents: List<u8>, history: List<Edit>, plan: List<Activity> {
      if @index.describes(contents, history)
          and io.holds(@log.name, contents)
          and is_plan_of(plan, history + added) {
        agree(activities, plan, start, end)
      }
    } by {
      prove every time in start + 1..=end {
        activities_at(activities, time) == activities_at(plan, time)
      } by {
        same_edits_same_tick(activities, found, plan, history + added, time)
      }
    }

    activities
  }
}

fn LoggedPlan.amend_timeline(
  self,
  edit timeline: Timeline,
  edited: [ActivityTime],
) -> List<Stretch> {
  proved require edited.is_sorted()
  claim if succeeds {
    every contents: List<u8>, history: List<Edit>, published: List<Activity>, amended: List<Activity> {
      if @has(contents, history, published, amended)
          and io.holds(@log.name, contents)
          and (old timeline).matches(published)
          and (old timeline).reaches_end_of(published)
          and differ_only_at(edited, published, amended) {
        timeline.matches(amended)
          and timeline.reaches_end_of(amended)
          and cover_changes(result, timeline.rover, published, amended, largest)
          and every stretch in result { stretch.matches(timeline.rover, published, amended) }
      }
    }
  }

  claim if succeeds {
    are_in_order(result) and timeline.rover == old timeline.rover
  }

  claim if succeeds { timeline.calls_for(result, edited) }

  with Plan = self { timeline.amend(edited) }
}

fn LoggedPlan.compare(self, rover: Rover, stretches: [Stretch]) -> Report {
  proved require are_in_order(stretches)
  claim if succeeds {
    every contents: List<u8>, history: List<Edit>, published: List<Activity>, amended: List<Activity> {
      if @has(contents, history, published, amended)
          and io.holds(@log.name, contents)
          and cover_changes(stretches, rover, published, amended, largest)
          and every stretch in stretches { stretch.matches(rover, published, amended) } {
        result.is_exact(rover, published, amended)
      }
    }
  }

  with Plan = self { report.compare(rover, stretches) }
}

fn logged_activities(take edits: List<Edit>) -> List<Activity> {
  activities_after(edits) catch conflict { fail contradiction(conflict) }
}

// An edit is checked before it's logged, so a conflict in the log isn't the planner's mistake.
fn contradiction(conflict: Conflict) -> Unreadable {
  Unreadable { reason: "the log contradicts itself: {output.conflict(conflict)}" }
}
