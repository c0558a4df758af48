part of fit

spec fn can_run(rover: Rover, origin: Snapshot, plan: [Activity]) -> Bool {
  rover.can_hold(origin.state) and is_stretch(plan, origin.time, largest)
}

// The state just after a plan's last activity.
spec fn played(rover: Rover, origin: Snapshot, plan: [Activity]) -> Snapshot {
  time = plan.last()?.time else origin.time
  Snapshot { time, state: resumed(rover, origin, plan, time) }
}

// The same as `is_possible`, but from a snapshot.
spec fn is_possible_after(
  rover: Rover,
  origin: Snapshot,
  plan: [Activity],
  activity: Activity,
) -> Bool {
  earlier = plan.filter(other => runs_before(other, activity))
  rover.obstacle(resumed(rover, origin, earlier, activity.time), activity) is none
}

spec fn Present.step_for(self, activity: Activity, is_required: Bool, reserve: Units) -> Step {
  floor = min(reserve, resumed(@rover, @snapshots[0], @plan, activity.time).charge)
  Step { activity, is_required, floor }
}

spec fn Present.kept_step(self, activity: Activity, reserve: Units) -> Step {
  @step_for(activity, is_possible_after(@rover, @snapshots[0], @plan, activity), reserve)
}

spec fn Present.steps_kept_of(self, activities: [Activity], search: Search) -> [Step] {
  activities
    .filter(activity => search.keeps(activity))
    .map(activity => @kept_step(activity, search.reserve))
}

proof fn later_is_ignored(rover: Rover, origin: Snapshot, plan: [Activity], count: Int, time: Int) {
  require 0 <= count <= plan.size, every activity in plan[count..] { time < activity.time }
  claim resumed(rover, origin, plan, time) == resumed(rover, origin, plan[..count], time)
  decreases plan.size

  if count < plan.size {
    earlier = plan[..plan.size - 1]
    later_is_ignored(rover, origin, earlier, count, time)
    one_more(rover, origin, earlier, plan[plan.size - 1], time)
  }
}

proof fn idles_after_the_end(rover: Rover, origin: Snapshot, plan: [Activity], time: Time) {
  spec end = played(rover, origin, plan)

  require can_run(rover, origin, plan), end.time <= time

  claim resumed(rover, origin, plan, time) == rover.after_idling(end.state, time - end.time)
}

proof fn state_between(rover: Rover, origin: Snapshot, plan: [Activity], count: Int, time: Time) {
  require can_run(rover, origin, plan), 0 <= count <= plan.size
  require every activity in plan[count..] { time < activity.time }

  spec before = played(rover, origin, plan[..count])

  require before.time <= time

  claim resumed(rover, origin, plan, time) == rover.after_idling(before.state, time - before.time)

  later_is_ignored(rover, origin, plan, count, time)
}

// What a replay does with the activity at one position.
proof fn next_activity(rover: Rover, origin: Snapshot, plan: [Activity], at: Int) {
  require can_run(rover, origin, plan), 0 <= at < plan.size

  spec next = plan[at]
  spec before = played(rover, origin, plan[..at])
  spec ready = resumed(rover, origin, plan[..at], next.time)
  claim before.time <= next.time
    and ready == rover.after_idling(before.state, next.time - before.time)
  claim played(rover, origin, plan[..at + 1])
    == Snapshot { time: next.time, state: rover.after_attempt(ready, next) }
  claim is_possible_after(rover, origin, plan, next) == (rover.obstacle(ready, next) is none)

  idles_after_the_end(rover, origin, plan[..at], next.time)
  one_more(rover, origin, plan[..at], next, next.time)
  prove plan.filter(other => runs_before(other, next)) == plan[..at] by {
    filter_all(plan[..at], other => runs_before(other, next))
    filter_none(plan[at..], other => runs_before(other, next))
  }
}

spec fn Present.steps_added_of(self, sequence: [Activity], search: Search, start: Int) -> [Step] {
  sequence.map(insertion => @step_for(search.moved(insertion, start), true, search.reserve))
}

spec fn are_in_order(steps: [Step]) -> Bool {
  every j in 0..steps.size {
    every i in 0..j { runs_before(steps[i].activity, steps[j].activity) }
  }
}

spec fn never_clash(kept: [Step], added: [Step]) -> Bool {
  every one in kept, other in added {
    one.activity.time != other.activity.time or one.activity.name != other.activity.name
  }
}

// The position of the first step that doesn't run before `next`.
spec fn place_of(steps: [Step], next: Step) -> Int {
  claim 0 <= result <= steps.size

  steps.find_where(step => not runs_before(step.activity, next.activity)) else steps.size
}

spec fn merged(kept: [Step], added: [Step]) -> [Step] {
  decreases added.size

  next = added.first() else return kept
  at = place_of(kept, next)
  kept[..at] + [next] + merged(kept[at..], added[1..])
}

// What the search asks of a start, in terms of steps.
spec fn pass(rover: Rover, now: Snapshot, kept: [Step], added: [Step]) -> Bool {
  opaque
  never_clash(kept, added) and walk(rover, now, merged(kept, added)) is not none
}

// The search takes the kept steps up to the next insertion, and then that insertion.
proof fn next_insertion(
  rover: Rover,
  now: Snapshot,
  kept: [Step],
  added: [Step],
  done: Int,
  placed: Int,
  at: Int,
) {
  require are_in_order(kept),
    are_in_order(added),
    0 <= done <= at <= kept.size,
    0 <= placed < added.size

  spec next = added[placed]

  require every i in 0..kept.size { runs_before(kept[i].activity, next.activity) == (i < at) }

  claim pass(rover, now, kept[done..], added[placed..])
    == ((at == kept.size or runs_before(next.activity, kept[at].activity))
      and walk(rover, now, kept[done..at]) is some(ready)
      and next.outcome(rover, ready) is some(after)
      and pass(rover, after, kept[at..], added[placed + 1..]))

  rest = merged(kept[at..], added[placed + 1..])
  prove never_clash(kept[done..], added[placed..])
    == ((at == kept.size or runs_before(next.activity, kept[at].activity))
      and never_clash(kept[at..], added[placed + 1..]))
  walks_join(rover, now, kept[done..at] + [next], rest)
}

proof fn filtering_keeps_order(plan: [Activity], keep: fn(Activity) -> Bool) {
  require is_in_order(plan)
  claim is_in_order(plan.filter(keep))

  if not plan.is_empty() { filtering_keeps_order(plan[..plan.size - 1], keep) }
}

proof fn steps_are_in_order(present: Present, sequence: [Activity], search: Search) {
  require is_in_order(sequence), every insertion in sequence { search.insertions.has(insertion) }
  claim are_in_order(present.steps_kept_of(present.plan, search))
  claim every start in search.from..=search.to {
    are_in_order(present.steps_added_of(sequence, search, start))
  }
}
