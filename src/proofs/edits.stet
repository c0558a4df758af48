part of edits

// Sorting by time and name leaves each activity's own edits as they were.
proof fn sorting_keeps_edits_of(sorted: [Edit], edits: [Edit]) {
  require sorted.sorted((a, b) => (a.time(), a.name()) < (b.time(), b.name()))
  require keeps_ties(sorted, edits, (a, b) => (a.time(), a.name()) < (b.time(), b.name()))
  claim every time: ActivityTime, name: Name {
    edits_of(sorted, time, name) == edits_of(edits, time, name)
  } by {
    ties_stay_in_order(
      sorted,
      edits,
      (a, b) => (a.time(), a.name()) < (b.time(), b.name()),
      change => change.is_of(time, name),
    )
  }
}

// What one more edit does to each activity's own edits.
proof fn one_more_edit(edits: [Edit], at: Int) {
  require 0 <= at < edits.size

  spec next = edits[at]
  claim every time: ActivityTime, name: Name {
    earlier = edits_of(edits[..at], time, name)
    if next.time() == time and next.name() == name {
      edits_of(edits[..at + 1], time, name) == earlier + [next]
        and edits_of(edits, time, name).get(earlier.size) == next
    } else {
      edits_of(edits[..at + 1], time, name) == earlier
    }
  }
}

// Only the plan's last activity can be the one that the next edit names. It is, just if that has
// been edited an odd number of times.
proof fn planned_after_odd_count(plan: [Activity], done: [Edit], next: Edit) {
  require is_plan_of(plan, done), all_apply(done)
  require every activity in plan {
    not ((next.time(), next.name()) < (activity.time, activity.name[..]))
  }

  spec earlier = edits_of(done, next.time(), next.name())
  claim (plan.last() is some(last) and last.time == next.time() and last.name == next.name())
    == (earlier.size % 2 == 1)

  prove take_turns(earlier)
  if plan.last() is some(last) { prove leaves(done, last) }
  if earlier.last() is some(:insert(activity)) {
    prove activity.time == next.time() and activity.name == next.name()
    prove plan.has(activity)
  }
}

proof fn edits_of_one_tick(edits: [Edit], time: Int, name: Str) {
  claim edits_of(edits, time, name) == edits_of(edits_at(edits, time), time, name)
}

// A tick's activities depend only on that tick's edits.
pub proof fn same_edits_same_tick(
  one: [Activity],
  one_edits: [Edit],
  other: [Activity],
  other_edits: [Edit],
  time: Int,
) {
  require is_plan_of(one, one_edits), is_plan_of(other, other_edits)
  require edits_at(one_edits, time) == edits_at(other_edits, time)
  claim activities_at(one, time) == activities_at(other, time)

  prove every activity: Activity {
    if activity.time == time { one.has(activity) == other.has(activity) }
  } by {
    edits_of_one_tick(one_edits, time, activity.name)
    edits_of_one_tick(other_edits, time, activity.name)
  }

  // Both ticks are in order of name, and there's only one such order.
  tick_is_in_order(one, time)
  tick_is_in_order(other, time)  // The argument is the same for both plans.
  same_members_sorted(
    activities_at(one, time),
    activities_at(other, time),
    (a, b) => a.name < b.name,
  )
}

// The order of edits doesn't matter unless they have the same time.
pub proof fn same_ticks_same_plan(plan: [Activity], one: [Edit], other: [Edit]) {
  require is_plan_of(plan, one)
  require every time: ActivityTime { edits_at(one, time) == edits_at(other, time) }
  claim is_plan_of(plan, other)

  prove every activity: Activity { leaves(one, activity) == leaves(other, activity) } by {
    edits_of_one_tick(one, activity.time, activity.name)
  }
}

pub spec fn apply_at(edits: [Edit], time: Int) -> Bool {
  opaque
  every name: Name { take_turns(edits_of(edits, time, name)) }
}

// Whether edits apply can be settled a tick at a time.
pub proof fn apply_tick_by_tick(edits: [Edit]) {
  claim all_apply(edits) == every time: ActivityTime { apply_at(edits_at(edits, time), time) }
  claim every time: ActivityTime { apply_at([], time) }

  prove every time: ActivityTime, name: Name {
    edits_of(edits, time, name) == edits_of(edits_at(edits, time), time, name)
  } by {
    edits_of_one_tick(edits, time, name)
  }
}

// Whether a plan is left with an activity after some withdrawals, and then some insertions.
proof fn leaves_after_move(
  history: [Edit],
  withdrawals: [Edit],
  added: [Activity],
  activity: Activity,
) {
  require every change in withdrawals { change is :withdraw(_, _) }
  require added.all_distinct(other => (other.time, other.name))
  claim leaves(history + withdrawals + added.map(other => Edit.insert(other)), activity)
    == if added.any(other => other.time == activity.time and other.name == activity.name) {
      added.has(activity)
    } else {
      leaves(history, activity) and not withdrawals.has(:withdraw(activity.time, activity.name))
    }
}

pub proof fn plan_after_move(
  history: [Edit],
  plan: [Activity],
  withdrawals: [Edit],
  added: [Activity],
  amended: [Activity],
) {
  require every change in withdrawals { change is :withdraw(_, _) }
  require added.all_distinct(other => (other.time, other.name))
  require is_plan_of(plan, history),
    is_plan_of(amended, history + withdrawals + added.map(other => Edit.insert(other)))
  claim is_in_order(plan) and is_in_order(amended)
  claim every activity: Activity {
    amended.has(activity)
      == if added.any(other => other.time == activity.time and other.name == activity.name) {
        added.has(activity)
      } else {
        plan.has(activity) and not withdrawals.has(:withdraw(activity.time, activity.name))
      }
  } by {
    leaves_after_move(history, withdrawals, added, activity)
  }
}

// Edits apply if each activity's take turns, and start with a withdrawal just if it's planned.
pub proof fn replacing_applies(history: [Edit], edits: [Edit]) {
  require all_apply(history)
  require every time: ActivityTime, name: Name {
    is_planned = planned_by(history, time, name) is not none
    every i, change in edits_of(edits, time, name) {
      (change is :insert(_)) == ((i % 2 == 1) == is_planned)
    }
  }

  claim all_apply(history + edits)

  prove every time: ActivityTime, name: Name { take_turns(edits_of(history + edits, time, name)) }
}
