// Steps keep the rules just if a replay does.
part of fit

// Rules 2 and 3, from a snapshot.
spec fn keeps_rules_after(
  rover: Rover,
  origin: Snapshot,
  plan: [Activity],
  amended: [Activity],
  added: [Activity],
  reserve: Int,
) -> Bool {
  opaque
  (every activity in amended {
    if added.has(activity) or is_possible_after(rover, origin, plan, activity) {
      is_possible_after(rover, origin, amended, activity)
    }
  })
    and every time in origin.time + 1..=largest {
      is_high_enough(rover, origin, plan, amended, reserve, time)
    }
}

spec fn is_high_enough(
  rover: Rover,
  origin: Snapshot,
  plan: [Activity],
  amended: [Activity],
  reserve: Int,
  time: Int,
) -> Bool {
  resumed(rover, origin, amended, time).charge
    >= min(reserve, resumed(rover, origin, plan, time).charge)
}

spec fn activities_of(steps: [Step]) -> [Activity] { steps.map(step => step.activity) }

spec fn charge_after(rover: Rover, origin: Snapshot, plan: [Activity], at: Int) -> Int {
  if 0 <= at < plan.size { played(rover, origin, plan[..at + 1]).state.charge } else { 0 }
}

spec fn is_kept(rover: Rover, origin: Snapshot, steps: [Step], at: Int) -> Bool {
  step = steps.get(at) else return true
  (not step.is_required or is_possible_after(rover, origin, activities_of(steps), step.activity))
    and charge_after(rover, origin, activities_of(steps), at) >= step.floor
}

proof fn walk_is_a_replay(rover: Rover, origin: Snapshot, steps: [Step], count: Int) {
  require can_run(rover, origin, activities_of(steps)), 0 <= count <= steps.size
  claim if walk(rover, origin, steps[..count]) is some(end) {
    end == played(rover, origin, activities_of(steps)[..count])
      and every i in 0..count { is_kept(rover, origin, steps, i) }
  } else {
    any i in 0..count { not is_kept(rover, origin, steps, i) }
  }

  decreases count

  if count > 0 {
    walk_is_a_replay(rover, origin, steps, count - 1)
    next_activity(rover, origin, activities_of(steps), count - 1)
  }
}

proof fn activities_only_spend(rover: Rover, state: State, activities: [Activity]) {
  claim next_tick(rover, state, activities).charge <= rover.after_idling(state, 1).charge

  if not activities.is_empty() {
    activities_only_spend(rover, state, activities[..activities.size - 1])
  }
}

// A tick ends with no more charge than it had partway through.
proof fn ticks_end_lowest(rover: Rover, origin: Snapshot, plan: [Activity], count: Int, time: Int) {
  require 0 <= count <= plan.size,
    origin.time < time,
    every activity in plan[count..] { time <= activity.time }
  claim resumed(rover, origin, plan, time).charge
    <= resumed(rover, origin, plan[..count], time).charge
  decreases plan.size

  if count < plan.size {
    earlier = plan[..plan.size - 1]
    ticks_end_lowest(rover, origin, earlier, count, time)
    one_more(rover, origin, earlier, plan[plan.size - 1], time)
  }
}

spec fn are_above_floors(
  rover: Rover,
  origin: Snapshot,
  plan: [Activity],
  amended: [Activity],
  reserve: Int,
) -> Bool {
  every i, activity in amended {
    charge_after(rover, origin, amended, i)
      >= min(reserve, resumed(rover, origin, plan, activity.time).charge)
  }
}

// An idle tick is never the first to end too low.
proof fn floors_are_enough(
  rover: Rover,
  origin: Snapshot,
  plan: [Activity],
  amended: [Activity],
  reserve: Int,
  time: Time,
) {
  require can_run(rover, origin, amended), are_above_floors(rover, origin, plan, amended, reserve)
  claim is_high_enough(rover, origin, plan, amended, reserve, time)
  decreases time

  if origin.time < time {
    if amended.find_last_where(activity => activity.time == time) is some(at) {
      later_is_ignored(rover, origin, amended, at + 1, time)
    } else {
      floors_are_enough(rover, origin, plan, amended, reserve, time - 1)
      activities_only_spend(
        rover,
        resumed(rover, origin, plan, time - 1),
        activities_at(plan, time),
      )
    }
  }
}

proof fn floors_are_the_reserve_rule(
  rover: Rover,
  origin: Snapshot,
  plan: [Activity],
  amended: [Activity],
  reserve: Int,
) {
  require can_run(rover, origin, amended)
  claim are_above_floors(rover, origin, plan, amended, reserve)
    == every time in origin.time + 1..=largest {
      is_high_enough(rover, origin, plan, amended, reserve, time)
    }

  if are_above_floors(rover, origin, plan, amended, reserve) {
    prove every time in origin.time + 1..=largest {
      is_high_enough(rover, origin, plan, amended, reserve, time)
    } by {
      floors_are_enough(rover, origin, plan, amended, reserve, time)
    }
  } else {
    prove every i, activity in amended {
      if is_high_enough(rover, origin, plan, amended, reserve, activity.time) {
        charge_after(rover, origin, amended, i)
          >= min(reserve, resumed(rover, origin, plan, activity.time).charge)
      }
    } by {
      ticks_end_lowest(rover, origin, amended, i + 1, activity.time)
    }
  }
}

proof fn walk_keeps_rules(
  rover: Rover,
  origin: Snapshot,
  plan: [Activity],
  steps: [Step],
  added: [Activity],
  reserve: Int,
) {
  spec amended = activities_of(steps)

  require can_run(rover, origin, amended)
  require every step in steps {
    step.floor == min(reserve, resumed(rover, origin, plan, step.activity.time).charge)
      and step.is_required
        == (added.has(step.activity) or is_possible_after(rover, origin, plan, step.activity))
  }

  claim (walk(rover, origin, steps) is not none)
    == keeps_rules_after(rover, origin, plan, amended, added, reserve)

  walk_is_a_replay(rover, origin, steps, steps.size)
  floors_are_the_reserve_rule(rover, origin, plan, amended, reserve)
  prove every i, activity in amended {
    is_kept(rover, origin, steps, i)
      == ((if added.has(activity) or is_possible_after(rover, origin, plan, activity) {
        is_possible_after(rover, origin, amended, activity)
      })
        and charge_after(rover, origin, amended, i)
          >= min(reserve, resumed(rover, origin, plan, activity.time).charge))
  }
}

// The same as `fits`, but from a snapshot.
spec fn fits_after(
  rover: Rover,
  origin: Snapshot,
  plan: [Activity],
  search: Search,
  start: Int,
) -> Bool {
  opaque
  (kept, added) = (plan.filter(activity => search.keeps(activity)), search.inserted_at(start))
  are_apart(kept, added)
    and keeps_rules_after(rover, origin, plan, inserted_into(kept, added), added, search.reserve)
}

spec fn is_union(all: [Activity], kept: [Activity], added: [Activity]) -> Bool {
  is_in_order(all) and every activity: Activity {
    all.has(activity) == (kept.has(activity) or added.has(activity))
  }
}

proof fn inserting_gives_the_union(kept: [Activity], added: [Activity]) {
  require is_in_order(kept), are_distinct(added), are_apart(kept, added)
  claim is_union(inserted_into(kept, added), kept, added)

  if added.last() is some(last) {
    inserting_gives_the_union(kept, added[..added.size - 1])
    others = inserted_into(kept, added[..added.size - 1])
    filtering_keeps_order(others, other => runs_before(other, last))
    filtering_keeps_order(others, other => runs_before(last, other))
    prove every other in others { runs_before(other, last) or runs_before(last, other) }
    joining_keeps_order(
      others.filter(other => runs_before(other, last)),
      last,
      others.filter(other => runs_before(last, other)),
    )
  }
}

proof fn joining_keeps_order(early: [Activity], middle: Activity, late: [Activity]) {
  require is_in_order(early), every activity in early { runs_before(activity, middle) }
  require is_in_order(late), every activity in late { runs_before(middle, activity) }
  claim is_in_order(early + [middle] + late)
}

proof fn merging_gives_the_union(kept: [Step], added: [Step]) {
  require are_in_order(kept), are_in_order(added), never_clash(kept, added)

  spec all = merged(kept, added)
  claim are_in_order(all)
  claim every step: Step { all.has(step) == (kept.has(step) or added.has(step)) }

  decreases added.size

  if added.first() is some(next) {
    at = place_of(kept, next)
    merging_gives_the_union(kept[at..], added[1..])
    rest = merged(kept[at..], added[1..])
    prove every step in rest { runs_before(next.activity, step.activity) }
  }
}

proof fn order_is_unique(one: [Activity], other: [Activity]) {
  require is_in_order(one), is_in_order(other)
  require every activity: Activity { one.has(activity) == other.has(activity) }
  claim one == other

  same_members_sorted(one, other, (a, b) => runs_before(a, b))
}

proof fn sliding_keeps_distinct(search: Search, start: Int) {
  require search.from <= start <= search.to
  claim are_distinct(search.inserted_at(start))
  claim every activity in search.inserted_at(start) { start <= activity.time }
}

proof fn merging_is_inserting(
  kept_steps: [Step],
  added_steps: [Step],
  kept: [Activity],
  added: [Activity],
) {
  require are_in_order(kept_steps),
    are_in_order(added_steps),
    are_distinct(added),
    kept == activities_of(kept_steps)
  require every step in added_steps { added.has(step.activity) }
  require every activity in added {
    any step in added_steps { step.activity == activity }
  }

  claim never_clash(kept_steps, added_steps) == are_apart(kept, added)
  claim if are_apart(kept, added) {
    activities_of(merged(kept_steps, added_steps)) == inserted_into(kept, added)
  }

  if are_apart(kept, added) {
    merging_gives_the_union(kept_steps, added_steps)
    inserting_gives_the_union(kept, added)
    all = merged(kept_steps, added_steps)
    prove every step in all { kept.has(step.activity) or added.has(step.activity) }
    prove every step in kept_steps { activities_of(all).has(step.activity) }
    prove every step in added_steps { activities_of(all).has(step.activity) }
    order_is_unique(activities_of(all), inserted_into(kept, added))
  }
}

proof fn merged_steps_can_run(rover: Rover, origin: Snapshot, kept: [Step], added: [Step]) {
  require rover.can_hold(origin.state),
    are_in_order(kept),
    are_in_order(added),
    never_clash(kept, added)
  require every step in kept { origin.time < step.activity.time }
  require every step in added { origin.time < step.activity.time }
  claim can_run(rover, origin, activities_of(merged(kept, added)))

  merging_gives_the_union(kept, added)
}

proof fn passing_is_fitting(present: Present, sequence: [Activity], search: Search, start: Int) {
  spec rover = present.rover
  spec origin = present.snapshots[0]
  spec kept_steps = present.steps_kept_of(present.plan, search)
  spec added_steps = present.steps_added_of(sequence, search, start)

  require search.from <= start <= search.to, search.is_after(origin.time)
  require are_in_order(kept_steps), are_in_order(added_steps)
  require every activity: Activity { sequence.has(activity) == search.insertions.has(activity) }

  claim pass(rover, origin, kept_steps, added_steps)
    == fits_after(rover, origin, present.plan, search, start)

  (kept, added) =
    (present.plan.filter(activity => search.keeps(activity)), search.inserted_at(start))
  sliding_keeps_distinct(search, start)
  prove every insertion in search.insertions {
    any step in added_steps { step.activity == search.moved(insertion, start) }
  }

  merging_is_inserting(kept_steps, added_steps, kept, added)
  if are_apart(kept, added) {
    merging_gives_the_union(kept_steps, added_steps)
    prove every step in kept_steps {
      not added.has(step.activity) and origin.time < step.activity.time
    }

    prove every step in added_steps {
      added.has(step.activity) and origin.time < step.activity.time
    }

    merged_steps_can_run(rover, origin, kept_steps, added_steps)  // This is quicker on its own.
    walk_keeps_rules(
      rover,
      origin,
      present.plan,
      merged(kept_steps, added_steps),
      added,
      search.reserve,
    )
  }
}

// The amended plan that `fits` judges is the one that the saved edits leave.
pub proof fn fitting_edits_keep_rules(
  rover: Rover,
  history: [Edit],
  plan: [Activity],
  amended: [Activity],
  search: Search,
  start: Int,
) {
  require is_plan_of(plan, history), is_plan_of(amended, history + search.edits_at(start))
  require search.from <= start <= search.to, fits(rover, plan, search, start)
  claim keeps_rules(rover, plan, amended, search.inserted_at(start), search.reserve)

  (kept, added) = (plan.filter(activity => search.keeps(activity)), search.inserted_at(start))
  plan_after_move(history, plan, search.withdrawals, added, amended)
  inserting_gives_the_union(kept, added)
  order_is_unique(amended, inserted_into(kept, added))
}
