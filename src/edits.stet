// Insertions and withdrawals, and the plan that a series of them leaves.
part proofs/edits

import ./proofs/sorting { ties_stay_in_order }
import ./replay { activities_at, tick_is_in_order }
import ./rover { Activity, ActivityTime, Name, is_in_order }

// An activity is identified by its time and its name.
pub type Edit = insert(Activity) | withdraw(time: ActivityTime, name: Name)

pub type Conflict =
  | already_planned(time: ActivityTime, name: Name)
  | not_planned(time: ActivityTime, name: Name)

// The edits before one amendment, its own, and those after it. In each list, those that have the
// same time are oldest first.
pub data Split { earlier: List<Edit> = [], own: List<Edit> = [], later: List<Edit> = [] }

pub fn Edit.time(self) -> ActivityTime {
  match self {
    :insert(activity) => activity.time
    :withdraw(time, _) => time
  }
}

pub fn Edit.name(self) -> Str {
  match self {
    :insert(activity) => activity.name
    :withdraw(_, name) => name
  }
}

pub fn Edit.inserted(self) -> Activity? {
  if self is :insert(activity) { activity } else { none }
}

pub spec fn is_by_time(edits: [Edit]) -> Bool { edits.sorted((a, b) => a.time() < b.time()) }

pub spec fn is_by_activity(edits: [Edit]) -> Bool {
  edits.sorted((a, b) => (a.time(), a.name()) < (b.time(), b.name()))
}

pub spec fn edits_at(edits: [Edit], time: Int) -> [Edit] {
  edits.filter(change => change.time() == time)
}

// The definition of the plan that some edits leave. It has an activity just if the last edit of
// that time and name inserted it.
pub spec fn is_plan_of(plan: [Activity], edits: [Edit]) -> Bool {
  opaque
  is_in_order(plan) and every activity: Activity { plan.has(activity) == leaves(edits, activity) }
}

spec fn leaves(edits: [Edit], activity: Activity) -> Bool {
  edits_of(edits, activity.time, activity.name).last() is some(:insert(last)) and last == activity
}

// What some edits leave planned with one time and name.
pub spec fn planned_by(edits: [Edit], time: Int, name: Str) -> Activity? {
  edits_of(edits, time, name).last()?.inserted()
}

// Whether the edits of each time and name go insert, withdraw, insert and so on.
pub spec fn all_apply(edits: [Edit]) -> Bool {
  opaque
  every time: ActivityTime, name: Name { take_turns(edits_of(edits, time, name)) }
}

spec fn take_turns(edits: [Edit]) -> Bool {
  every i, change in edits { (change is :insert(_)) == (i % 2 == 0) }
}

pub spec fn edits_of(edits: [Edit], time: Int, name: Str) -> [Edit] {
  edits.filter(change => change.is_of(time, name))
}

spec fn Edit.is_of(self, time: Int, name: Str) -> Bool {
  match self {
    :insert(activity) => activity.time == time and activity.name == name
    :withdraw(its_time, its_name) => its_time == time and its_name == name
  }
}

// Edits that have the same time stay in the order they were given.
pub fn sort_by_time(edit edits: List<Edit>) {
  claim is_by_time(edits)
  claim every time: ActivityTime { edits_at(edits, time) == edits_at(old edits, time) } by {
    ties_stay_in_order(
      edits,
      old edits,
      (a, b) => a.time() < b.time(),
      change => change.time() == time,
    )
  }

  edits.sort_by(change => change.time())
}

// The sort is stable, so it brings each activity's edits together and keeps them oldest first.
pub fn sort_by_activity(edit edits: List<Edit>) {
  claim is_by_activity(edits)
  claim every time: ActivityTime, name: Name {
    edits_of(edits, time, name) == edits_of(old edits, time, name)
  }

  edits.sort_by(change => (change.time(), change.name()))
  proof sorting_keeps_edits_of(edits, old edits)
}

// Returns the last edit that has this time and name.
pub fn last_edit(edits: [Edit], time: ActivityTime, name: Str) -> read Edit? {
  proved require is_by_activity(edits)
  claim result == edits_of(edits, time, name).last()

  after = edits.partition_point(change => (change.time(), change.name()) <= (time, name))
  last = try edits.get(after - 1)
  if last.time() == time and last.name() == name { last } else { none }
}

// Returns the activities that are left when `edits` are made to an empty plan, oldest first. They
// are in the order that they run: by time, and then by name.
pub fn activities_after(take edits: List<Edit>) -> List<Activity> {
  claim succeeds == all_apply(old edits)
  claim if succeeds { is_plan_of(result, old edits) }
  claim if succeeds {
    every activity in result { (old edits).has(:insert(activity)) }
  }

  sort_by_activity(edit edits)
  spec sorted = edits

  var plan = List<Activity>()
  for done, change in take edits {
    invariant is_plan_of(plan, sorted[..done])
    invariant all_apply(sorted[..done])
    invariant every activity in plan, later in done..sorted.size {
      not ((sorted[later].time(), sorted[later].name()) < (activity.time, activity.name[..]))
    }

    proof one_more_edit(sorted, done)

    is_planned =
      plan.last() is some(last) and last.time == change.time() and last.name == change.name()
    proof planned_after_odd_count(plan, sorted[..done], change)
    prove if (change is :insert(_)) == is_planned {
      not take_turns(edits_of(sorted, change.time(), change.name()))
    }

    match take change {
      :insert(activity) => {
        if is_planned { fail Conflict.already_planned(activity.time, activity.name) }
        plan.push(activity)
      }
      :withdraw(time, name) => {
        if not is_planned { fail Conflict.not_planned(time, name) }
        plan.pop()
      }
    }
  }

  plan
}
