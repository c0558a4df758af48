part of store

// The edits of a period are next to each other in a draft.
proof fn period_is_a_slice(draft: [Edit], first: Int, after: Int, start: Time, end: Time) {
  require 0 <= first <= after <= draft.size
  require every change in draft[..first] { change.time() <= start }
  require every change in draft[after..] { change.time() > end }
  claim every time in start + 1..=end {
    edits_at(draft[first..after], time) == edits_at(draft, time)
  } by {
    prove draft == draft[..first] + draft[first..after] + draft[after..]
    prove edits_at(draft[..first], time).is_empty() and edits_at(draft[after..], time).is_empty()
  }
}

proof fn plans_differ_only_where_edited(given: [Edit], sorted: [Edit], edited: [ActivityTime]) {
  require every time: ActivityTime { edits_at(sorted, time) == edits_at(given, time) }
  require every change in sorted { edited.has(change.time()) }
  claim every history: List<Edit>, published: List<Activity>, amended: List<Activity> {
    if is_plan_of(published, history) and is_plan_of(amended, history + given) {
      is_plan_of(amended, history + sorted) and differ_only_at(edited, published, amended)
    }
  } by {
    same_ticks_same_plan(amended, history + given, history + sorted)
    prove every time: ActivityTime {
      if not edited.has(time) {
        activities_at(published, time) == activities_at(amended, time)
      }
    } by {
      prove edits_at(sorted, time).is_empty()
      same_edits_same_tick(published, history, amended, history + sorted, time)
    }
  }
}
