// The snapshots of a plan, and how they're brought up to date after an amendment. The activities
// stay wherever they're stored, and only the stretches that have to be replayed are read.
part proofs/timeline

import bytes { Bytes }
import ./replay {
  Snapshot, activities_at, agree, full_replay, is_stretch, replay, resuming_is_exact,
}
import ./rover { Activity, ActivityTime, Rover, State, Time, largest }

pub type Interval = Int where 1 <= it <= largest, "must be from 1 to 10^18"

// The plan as it was last published, or as it is with the amendment that's being made.
pub type Version = published | amended

pub data Unreadable { reason: Text }

pub port Plan {
  // Returns the activities after `start`, up to and including `end`, in order.
  between(version: Version, start: Time, end: Time) readonly -> List<Activity> fails Unreadable
    claim if succeeds { is_stretch(result, start, end) }
}

// There's a snapshot at the end of each interval that has ever been edited.
pub type Timeline {
  pub readonly rover: Rover,
  pub readonly interval: Interval,
  pub readonly snapshots: List<Snapshot> = [],
}
  claim every i in 1..@snapshots.size { @snapshots[i - 1].time <= @snapshots[i].time }

pub Timeline is Bytes

// Some ticks that an amendment had to replay, and the state that each version had at their start.
pub data Stretch { start: Time, end: Time, published: State, amended: State }

// Whether each read of this version gave the activities of `plan`. LoggedPlan is proved to do that.
pub spec fn reads_gave(version: Version, plan: [Activity]) -> Bool {
  every Plan.between(asked, start, end) returned activities {
    if asked == version { agree(activities, plan, start, end) }
  }
}

pub spec fn differ_only_at(edited: [ActivityTime], one: [Activity], other: [Activity]) -> Bool {
  opaque
  every time: ActivityTime {
    edited.has(time) or activities_at(one, time) == activities_at(other, time)
  }
}

pub spec fn Stretch.matches(
  self,
  rover: Rover,
  published: [Activity],
  amended: [Activity],
) -> Bool {
  @published == full_replay(rover, published, @start)
    and @amended == full_replay(rover, amended, @start)
}

spec fn Stretch.is_affected(self, edited: [ActivityTime]) -> Bool {
  @published != @amended or edited.any(time => @start < time <= @end)
}

// Whether nothing new happens at a tick. Either both plans only recharge, or they attempt the same
// activities from the same state.
pub spec fn is_quiet(rover: Rover, published: [Activity], amended: [Activity], time: Int) -> Bool {
  activities_at(published, time) == activities_at(amended, time)
    and (activities_at(amended, time).is_empty()
      or full_replay(rover, published, time - 1) == full_replay(rover, amended, time - 1))
}

spec fn includes(stretches: [Stretch], time: Int) -> Bool {
  any stretch in stretches { stretch.start < time <= stretch.end }
}

// Whether every tick up to `end` that's outside the stretches is quiet.
pub spec fn cover_changes(
  stretches: [Stretch],
  rover: Rover,
  published: [Activity],
  amended: [Activity],
  end: Int,
) -> Bool {
  opaque
  every time in 1..=end {
    includes(stretches, time) or is_quiet(rover, published, amended, time)
  }
}

pub spec fn are_in_order(stretches: [Stretch]) -> Bool {
  every j, stretch in stretches {
    stretch.start <= stretch.end and every i in 0..j { stretches[i].end <= stretch.start }
  }
}

pub spec fn Timeline.matches(self, plan: [Activity]) -> Bool {
  opaque
  every snapshot in @snapshots { snapshot.matches(@rover, plan) }
}

// A replay stops at the last snapshot, so it would miss an activity after that.
pub spec fn Timeline.reaches_end_of(self, plan: [Activity]) -> Bool {
  every activity in plan { activity.time <= @end() }
}

// Whether the stretches include every edit, each had to be replayed, and none runs past a snapshot.
pub spec fn Timeline.calls_for(self, stretches: [Stretch], edited: [ActivityTime]) -> Bool {
  opaque
  (every time in edited { includes(stretches, time) })
    and (every stretch in stretches { stretch.is_affected(edited) })
    and every stretch in stretches, snapshot in @snapshots {
      not (stretch.start < snapshot.time < stretch.end)
    }
}

spec fn Timeline.end(self) -> Time { @snapshots.last()?.time else 0 }

spec fn Timeline.is_sealed_at(self, time: Time) -> Bool {
  any snapshot in @snapshots { snapshot.time == time }
}

pub fn Timeline.new(rover: Rover, interval: Interval) -> Timeline {
  claim result.matches([]) and result.reaches_end_of([])

  Timeline { rover, interval }
}

// Returns the last tick of the interval that `time` is in.
pub fn interval_end(interval: Interval, time: ActivityTime) -> ActivityTime {
  claim time <= result < time + interval
  claim result % interval == 0 or result == largest

  min(time.round_up(interval), largest)
}

pub fn Timeline.origin(self) -> Snapshot { Snapshot { time: 0, state: @rover.starting_state() } }

// Returns the published plan's state, by replaying from the latest snapshot that isn't after it.
pub fn Timeline.state_at(self, time: Time) -> State {
  claim if succeeds {
    every plan: List<Activity> {
      if @matches(plan) and reads_gave(:published, plan) {
        result == full_replay(@rover, plan, time)
      }
    }
  }

  earlier = @snapshots.partition_point(snapshot => snapshot.time <= time)
  start = if earlier > 0 { @snapshots[earlier - 1] } else { @origin() }
  replay_from(@rover, start, :published, time).state
}

fn replay_from(rover: Rover, start: Snapshot, version: Version, end: Time) -> Snapshot {
  claim if succeeds { result.time == end }
  claim if succeeds {
    every plan: List<Activity> {
      if start.matches(rover, plan) and reads_gave(version, plan) { result.matches(rover, plan) }
    }
  }

  stretch = Plan.between(version, start.time, end)
  snapshot = replay(rover, start, stretch, end)
  prove every plan: List<Activity> {
    if start.matches(rover, plan) and agree(stretch, plan, start.time, end) {
      snapshot.matches(rover, plan)
    }
  } by {
    resuming_is_exact(rover, start, stretch, plan, end)
  }

  snapshot
}

// Brings the snapshots up to date with an amendment whose edits are at the times in `edited`.
// Returns the stretches that it replayed, in order. After a failure, the timeline is of no use.
pub fn Timeline.amend(edit self, edited: [ActivityTime]) -> List<Stretch> {
  proved require edited.is_sorted()

  // Every snapshot, whether it was replayed or reused, equals a full replay of the amended plan.
  claim if succeeds {
    every published: List<Activity>, amended: List<Activity> {
      if (old self).matches(published)
          and differ_only_at(edited, published, amended)
          and reads_gave(:published, published)
          and reads_gave(:amended, amended) {
        @matches(amended)
          and every stretch in result { stretch.matches(@rover, published, amended) }
      }
    }
  }

  claim @rover == old @rover

  // A stretch is replayed only if it has an edit, or the two plans have different states at its
  // start.
  claim if succeeds {
    every stretch in result { stretch.is_affected(edited) }
  }

  // Each edited interval has a snapshot to stop at, and no stretch runs past a snapshot.
  claim if succeeds {
    every time in edited { @is_sealed_at(interval_end(@interval, time)) }
  }

  claim if succeeds {
    every snapshot in old @snapshots { @is_sealed_at(snapshot.time) }
  }

  claim if succeeds {
    every stretch in result, snapshot in @snapshots {
      not (stretch.start < snapshot.time < stretch.end)
    }
  }

  // The stretches include every edit, and every tick at which an activity may turn out differently.
  claim if succeeds {
    are_in_order(result) and every time in edited { includes(result, time) }
  }

  claim if succeeds {
    every published: List<Activity>, amended: List<Activity> {
      if (old self).matches(published)
          and (old self).reaches_end_of(published)
          and differ_only_at(edited, published, amended)
          and reads_gave(:published, published)
          and reads_gave(:amended, amended) {
        @reaches_end_of(amended) and cover_changes(result, @rover, published, amended, largest)
      }
    }
  }

  @open_intervals(edited)
  replayed = @reseal(edited)
  prove every published: List<Activity>, amended: List<Activity> {
    if (old self).reaches_end_of(published)
        and differ_only_at(edited, published, amended)
        and cover_changes(replayed, @rover, published, amended, @end()) {
      @reaches_end_of(amended) and cover_changes(replayed, @rover, published, amended, largest)
    }
  } by {
    nothing_after(edited, published, amended, @end())
  }

  replayed
}

// Gives each edited interval a snapshot of the published plan, for the amended one to rejoin.
fn Timeline.open_intervals(edit self, edited: [ActivityTime]) {
  claim if succeeds {
    every plan: List<Activity> {
      if (old self).matches(plan) and reads_gave(:published, plan) { @matches(plan) }
    }
  }

  claim if succeeds {
    (old self).end() <= @end() and every time in edited { time <= @end() }
  }

  claim if succeeds {
    every time in edited { @is_sealed_at(interval_end(@interval, time)) }
  }

  claim if succeeds {
    every snapshot in old @snapshots { @is_sealed_at(snapshot.time) }
  }

  var ends = edited.map(time => interval_end(@interval, time)), opened = List<Snapshot>()
  ends.dedup()
  prove every time in edited { ends.has(interval_end(@interval, time)) }
  for done, end in ends {
    invariant every earlier in ends[..done] {
      (any snapshot in @snapshots { snapshot.time == earlier })
        or any snapshot in opened { snapshot.time == earlier }
    }

    invariant every plan: List<Activity> {
      if @matches(plan) and reads_gave(:published, plan) {
        every snapshot in opened { snapshot.matches(@rover, plan) }
      }
    }

    if not @has_snapshot_at(end) { opened.push(Snapshot { time: end, state: @state_at(end) }) }
  }

  @snapshots.append(opened)
  spec unsorted = @snapshots
  prove every end in ends {
    any snapshot in unsorted { snapshot.time == end }
  }

  @snapshots.sort_by(snapshot => snapshot.time)
  prove every snapshot in unsorted { snapshot.time <= @end() and @is_sealed_at(snapshot.time) }
  prove every end in ends { @is_sealed_at(end) }
}

fn Timeline.has_snapshot_at(self, time: Time) -> Bool {
  @snapshots.get(@snapshots.partition_point(snapshot => snapshot.time < time))?.time == time
}

fn Timeline.reseal(edit self, edited: [ActivityTime]) -> List<Stretch> {
  proved require edited.is_sorted()
  claim if succeeds {
    every published: List<Activity>, amended: List<Activity> {
      if (old self).matches(published)
          and differ_only_at(edited, published, amended)
          and reads_gave(:amended, amended) {
        @matches(amended)
          and cover_changes(result, @rover, published, amended, @end())
          and every stretch in result { stretch.matches(@rover, published, amended) }
      }
    }
  }

  claim if succeeds { @end() == (old self).end() and are_in_order(result) }
  claim if succeeds {
    every time in edited { time > @end() or includes(result, time) }
  }

  claim if succeeds {
    every stretch in result, snapshot in @snapshots {
      not (stretch.start < snapshot.time < stretch.end)
    }
  }

  claim @snapshots.size == old @snapshots.size
    and every i, snapshot in old @snapshots { @snapshots[i].time == snapshot.time }

  // It reads nothing but the stretches that it returns, and each of those had to be replayed.
  claim if succeeds { Plan.between.calls.size == result.size }
  claim if succeeds {
    every Plan.between(_, start, end) returned _ {
      any stretch in result { stretch.start == start and stretch.end == end }
    }
  }

  claim if succeeds {
    every stretch in result { stretch.is_affected(edited) }
  }

  // These are the previous snapshot, as it was saved and as it is now.
  var saved = @origin(), current = @origin(), replayed = List<Stretch>()
  for i in 0..@snapshots.size {
    // The snapshots that are still to come are as they were saved.
    invariant every later in i..@snapshots.size { @snapshots[later] == (old @snapshots)[later] }
    invariant current.time == saved.time == if i > 0 { @snapshots[i - 1].time } else { 0 }
    invariant every published: List<Activity> {
      if (old self).matches(published) { saved.matches(@rover, published) }
    }

    invariant every published: List<Activity>, amended: List<Activity> {
      if (old self).matches(published)
          and differ_only_at(edited, published, amended)
          and reads_gave(:amended, amended) {
        current.matches(@rover, amended)
          and every done in 0..i { @snapshots[done].matches(@rover, amended) }
          and every stretch in replayed { stretch.matches(@rover, published, amended) }
      }
    }

    invariant every published: List<Activity>, amended: List<Activity> {
      if (old self).matches(published)
          and differ_only_at(edited, published, amended)
          and reads_gave(:amended, amended) {
        cover_changes(replayed, @rover, published, amended, saved.time)
      }
    }

    invariant every k, snapshot in @snapshots { snapshot.time == (old @snapshots)[k].time }
    invariant are_in_order(replayed) and every stretch in replayed { stretch.end <= saved.time }
    invariant every time in edited { time > saved.time or includes(replayed, time) }
    invariant every stretch in replayed, snapshot in old @snapshots {
      not (stretch.start < snapshot.time < stretch.end)
    }

    invariant every Plan.between(_, start, end) returned _ {
      any stretch in replayed { stretch.start == start and stretch.end == end }
    }

    next = @snapshots[i]
    if current != saved or has_edit(edited, saved.time, next.time) {
      replayed.push(Stretch {
        start: saved.time,
        end: next.time,
        published: saved.state,
        amended: current.state,
      })

      @snapshots[i] = replay_from(@rover, current, :amended, next.time)
    } else {
      proof reuse_is_exact(@rover, edited, saved, next)
      proof reuse_is_quiet(@rover, edited, saved, next.time)
    }

    (saved, current) = (next, @snapshots[i])
  }

  replayed
}

fn has_edit(edited: [ActivityTime], start: Time, end: Time) -> Bool {
  proved require edited.is_sorted()
  claim result == edited.any(time => start < time <= end)

  edited.get(edited.partition_point(time => time <= start)) is some(first) and first <= end
}
