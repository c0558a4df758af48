part of store

// The edits of a period are next to each other in a draft.
proof fn period_is_a_slice(draft: [Edit], first: Int, after: Int, start: Time, end: Time) {
  require 0 <= first <= after <= draft.size
  require every change in draft[..first] { change.time() <= start }
  require every change in draft[after..] { change.time() > end }
  claim every time in start + 1..=end {
    edits_at(draft[first..after], time) == edits_at(draft, time)
  } by {
    prove draft == draft[..first] + draft[first..after] + draft[after..]
  }
}

proof fn plans_differ_only_where_edited(given: [Edit], sorted: [Edit], edited: [ActivityTime]) {
  require every time: ActivityTime { edits_at(sorted, time) == edits_at(given, time) }
  require every change in sorted { edited.has(change.time()) }
  claim every history: List<Edit>, published: List<Activity>, amended: List<Activity> {
    if is_plan_of(published, history) and is_plan_of(amended, history + given) {
      is_plan_of(amended, history + sorted) and differ_only_at(edited, published, amended)
    }
  } by {
    same_ticks_same_plan(amended, history + given, history + sorted)
    prove every time: ActivityTime {
      if not edited.has(time) {
        activities_at(published, time) == activities_at(amended, time)
      }
    } by {
      same_edits_same_tick(published, history, amended, history + sorted, time)
    }
  }
}

// Whether `group` has all the edits from its first time to its last, and no others.
spec fn is_period_of(group: [Edit], edits: [Edit]) -> Bool {
  if group.is_empty() { return false }
  (first, last) = (group[0].time(), group[group.size - 1].time())
  every time: ActivityTime {
    edits_at(group, time) == if first <= time <= last { edits_at(edits, time) } else { [] }
  }
}

proof fn slice_is_a_period(edits: [Edit], earlier: [Edit], group: [Edit], later: [Edit]) {
  require edits == earlier + group + later, is_by_time(edits), not group.is_empty()

  spec first = group[0].time()
  spec last = group[group.size - 1].time()

  require every change in earlier { change.time() != first }
  require every change in later { change.time() != last }

  claim is_period_of(group, edits)

  prove every i, change in later {
    change == edits[earlier.size + group.size + i] and change.time() > last
  }
}

// Grouping by interval never parts two edits that have the same time.
proof fn group_is_a_period(edits: [Edit], interval: Interval, at: Int) {
  spec groups = edits.chunks_by(change => interval_end(interval, change.time()))

  require is_by_time(edits), 0 <= at < groups.size

  claim is_period_of(groups[at], edits)

  one_group_for_each_interval(edits, interval)
  prove groups == groups[..at] + [groups[at]] + groups[at + 1..]
  earlier = groups[..at].flat_map(group => group)
  later = groups[at + 1..].flat_map(group => group)
  slice_is_a_period(edits, earlier, groups[at], later)
}

// Checking a group against the earlier edits of its own period settles just its own ticks.
proof fn period_settles_its_ticks(history: [Edit], edits: [Edit], earlier: [Edit], group: [Edit]) {
  require all_apply(history), not group.is_empty(), is_period_of(group, edits)

  spec first = group[0].time()
  spec last = group[group.size - 1].time()

  require every change in earlier { first <= change.time() <= last }
  require every time in first..=last { edits_at(earlier, time) == edits_at(history, time) }

  claim if all_apply(earlier + group) {
    are_checked(group, history + edits)
  } else {
    not all_apply(history + edits)
  }

  apply_tick_by_tick(earlier + group)
  apply_tick_by_tick(history + edits)
  prove every time: ActivityTime {
    edits_at(earlier + group, time)
      == if first <= time <= last { edits_at(history + edits, time) } else { [] }
  }
}

spec fn are_checked(checked: [Edit], edits: [Edit]) -> Bool {
  every change in checked { apply_at(edits_at(edits, change.time()), change.time()) }
}

proof fn checked_edits_apply(history: [Edit], edits: [Edit]) {
  require all_apply(history), are_checked(edits, history + edits)
  claim all_apply(history + edits)

  apply_tick_by_tick(history)
  prove every time: ActivityTime { apply_at(edits_at(history + edits, time), time) }
}

proof fn sorting_keeps_conflicts(given: [Edit], sorted: [Edit]) {
  require every time: ActivityTime { edits_at(sorted, time) == edits_at(given, time) }
  claim every history: List<Edit> { all_apply(history + sorted) == all_apply(history + given) } by {
    apply_tick_by_tick(history + sorted)
    apply_tick_by_tick(history + given)
  }
}
