// What comes before the first edit is the same in both plans, so a search can start from a
// snapshot.
part of fit

spec fn is_tail(tail: [Activity], whole: [Activity], time: Int) -> Bool {
  is_in_order(tail) and is_in_order(whole) and every activity: Activity {
    tail.has(activity) == (whole.has(activity) and time < activity.time)
  }
}

spec fn share_past(one: [Activity], other: [Activity], time: Int) -> Bool {
  is_in_order(one) and is_in_order(other) and every activity: Activity {
    if activity.time <= time { one.has(activity) == other.has(activity) }
  }
}

proof fn same_members_same_tick(one: [Activity], other: [Activity], time: Int) {
  require is_in_order(one), is_in_order(other)
  require every activity: Activity {
    if activity.time == time { one.has(activity) == other.has(activity) }
  }

  claim activities_at(one, time) == activities_at(other, time)

  order_is_unique(activities_at(one, time), activities_at(other, time))
}

proof fn same_past_same_state(rover: Rover, one: [Activity], other: [Activity], time: Int) {
  require share_past(one, other, time)
  claim full_replay(rover, one, time) == full_replay(rover, other, time)
  decreases time

  if time > 0 {
    same_past_same_state(rover, one, other, time - 1)
    same_members_same_tick(one, other, time)
  }
}

proof fn same_past_same_outcome(
  rover: Rover,
  one: [Activity],
  other: [Activity],
  activity: Activity,
) {
  require share_past(one, other, activity.time)
  claim is_possible(rover, one, activity) == is_possible(rover, other, activity)

  same_past_same_state(
    rover,
    one.filter(earlier => runs_before(earlier, activity)),
    other.filter(earlier => runs_before(earlier, activity)),
    activity.time,
  )
}

proof fn tail_has_same_state(
  rover: Rover,
  origin: Snapshot,
  tail: [Activity],
  whole: [Activity],
  end: Int,
) {
  require is_tail(tail, whole, origin.time), origin.matches(rover, whole), origin.time <= end
  claim resumed(rover, origin, tail, end) == full_replay(rover, whole, end)

  prove every time in origin.time + 1..=end {
    activities_at(tail, time) == activities_at(whole, time)
  } by {
    same_members_same_tick(tail, whole, time)
  }
}

proof fn tail_has_same_outcome(
  rover: Rover,
  origin: Snapshot,
  tail: [Activity],
  whole: [Activity],
  activity: Activity,
) {
  require is_tail(tail, whole, origin.time),
    origin.matches(rover, whole),
    origin.time < activity.time
  claim is_possible_after(rover, origin, tail, activity) == is_possible(rover, whole, activity)

  earlier = whole.filter(other => runs_before(other, activity))
  same_past_same_state(rover, earlier, whole, origin.time)
  tail_has_same_state(
    rover,
    origin,
    tail.filter(other => runs_before(other, activity)),
    earlier,
    activity.time,
  )
}

proof fn tails_keep_same_rules(
  rover: Rover,
  origin: Snapshot,
  tail: [Activity],
  whole: [Activity],
  amended_tail: [Activity],
  amended: [Activity],
  added: [Activity],
  reserve: Int,
) {
  require is_tail(tail, whole, origin.time), is_tail(amended_tail, amended, origin.time)
  require origin.matches(rover, whole), share_past(whole, amended, origin.time)
  require every activity in added { origin.time < activity.time }
  claim keeps_rules_after(rover, origin, tail, amended_tail, added, reserve)
    == keeps_rules(rover, whole, amended, added, reserve)

  same_past_same_state(rover, whole, amended, origin.time)
  prove every activity in amended {
    if activity.time <= origin.time {
      is_possible(rover, whole, activity) == is_possible(rover, amended, activity)
    }
  } by {
    same_past_same_outcome(rover, whole, amended, activity)
  }

  prove every activity in amended_tail {
    is_possible_after(rover, origin, tail, activity) == is_possible(rover, whole, activity)
      and is_possible_after(rover, origin, amended_tail, activity)
        == is_possible(rover, amended, activity)
  } by {
    tail_has_same_outcome(rover, origin, tail, whole, activity)
    tail_has_same_outcome(rover, origin, amended_tail, amended, activity)  // Likewise.
  }

  prove every time in 0..=origin.time {
    full_replay(rover, whole, time) == full_replay(rover, amended, time)
  } by {
    same_past_same_state(rover, whole, amended, time)
  }

  prove every time in origin.time + 1..=largest {
    is_high_enough(rover, origin, tail, amended_tail, reserve, time)
      == (full_replay(rover, amended, time).charge
        >= min(reserve, full_replay(rover, whole, time).charge))
  } by {
    tail_has_same_state(rover, origin, tail, whole, time)
    tail_has_same_state(rover, origin, amended_tail, amended, time)  // Likewise.
  }
}

proof fn tail_fits_the_same(
  rover: Rover,
  origin: Snapshot,
  tail: [Activity],
  whole: [Activity],
  search: Search,
  start: Int,
) {
  require is_tail(tail, whole, origin.time), origin.matches(rover, whole)
  require search.is_after(origin.time), search.from <= start <= search.to
  claim fits_after(rover, origin, tail, search, start) == fits(rover, whole, search, start)

  added = search.inserted_at(start)
  kept_tail = tail.filter(activity => search.keeps(activity))
  kept = whole.filter(activity => search.keeps(activity))
  sliding_keeps_distinct(search, start)
  filtering_keeps_order(tail, activity => search.keeps(activity))
  filtering_keeps_order(whole, activity => search.keeps(activity))
  prove is_tail(kept_tail, kept, origin.time) and share_past(whole, kept, origin.time)
  prove are_apart(kept_tail, added) == are_apart(kept, added)
  if are_apart(kept, added) {
    inserting_gives_the_union(kept, added)
    tails_keep_same_rules(
      rover,
      origin,
      tail,
      whole,
      inserted_into(kept_tail, added),
      inserted_into(kept, added),
      added,
      search.reserve,
    )
  }
}

proof fn past_is_irrelevant(
  rover: Rover,
  origin: Snapshot,
  tail: [Activity],
  whole: [Activity],
  search: Search,
) {
  require is_stretch(tail, origin.time, largest), agree(tail, whole, origin.time, largest)
  require is_in_order(whole), origin.matches(rover, whole), search.is_after(origin.time)
  claim every start in search.from..=search.to {
    fits_after(rover, origin, tail, search, start) == fits(rover, whole, search, start)
  } by {
    tail_fits_the_same(rover, origin, tail, whole, search, start)
  }

  prove every activity: Activity {
    if origin.time < activity.time { tail.has(activity) == whole.has(activity) }
  } by {
    prove activities_at(tail, activity.time).has(activity)
      == activities_at(whole, activity.time).has(activity)
  }
}
