// The edits that take back an amendment.
part proofs/undo

import ./edits {
  Edit, Split, all_apply, edits_of, is_by_activity, is_plan_of, last_edit, replacing_applies,
  planned_by, sort_by_activity,
}
import ./rover { Activity, ActivityTime, Name, largest }

pub type AmendmentNumber = Int where 1 <= it <= largest, "must be from 1 to 10^18"

pub data Undo { edits: List<Edit>, already_back: AlreadyBack = [] }

// The times and names that an amendment changed, and that its undo needn't edit.
pub type AlreadyBack = List<(ActivityTime, Name)>

pub data NoUndo { number: AmendmentNumber, reason: Reason }

pub type Reason = no_such_amendment | nothing_to_undo | has_changed(time: ActivityTime, name: Name)

// One time and name: as an amendment found it, as it left it, and as it is now.
spec data Versions { found: Activity?, left: Activity?, now: Activity? }

spec fn versions_of(split: Split, time: Int, name: Str) -> Versions {
  Versions {
    found: planned_by(split.earlier, time, name),
    left: planned_by(split.earlier + split.own, time, name),
    now: planned_by(split.earlier + split.own + split.later, time, name),
  }
}

spec fn needs_undoing(split: Split, time: Int, name: Str) -> Bool {
  versions = versions_of(split, time, name)
  versions.left != versions.found and versions.now != versions.found
}

spec fn is_already_back(split: Split, time: Int, name: Str) -> Bool {
  versions = versions_of(split, time, name)
  versions.left != versions.found and versions.now == versions.found
}

spec fn blocks_undo(split: Split, time: Int, name: Str) -> Bool {
  versions = versions_of(split, time, name)
  needs_undoing(split, time, name) and versions.now != versions.left
}

spec fn needed_edits(split: Split, time: ActivityTime, name: Name) -> [Edit] {
  opaque
  if not needs_undoing(split, time, name) { return [] }
  versions = versions_of(split, time, name)
  found = versions.found else return [:withdraw(time, name)]
  if versions.now is none { [:insert(found)] } else { [:withdraw(time, name), :insert(found)] }
}

// The definition of an undo. It has just the edits that are needed, and no later change is in the
// way.
pub spec fn is_undo_of(edits: [Edit], split: Split) -> Bool {
  opaque
  is_by_activity(edits) and every time: ActivityTime, name: Name {
    not blocks_undo(split, time, name)
      and edits_of(edits, time, name) == needed_edits(split, time, name)
  }
}

// Whether these are just the ones that are already back, by time and then by name.
pub spec fn is_already_back_of(listed: [(ActivityTime, Name)], split: Split) -> Bool {
  opaque
  listed.strictly_sorted((a, b) => (a.0, a.1[..]) < (b.0, b.1[..]))
    and every time: ActivityTime, name: Name {
      listed.has((time, name)) == is_already_back(split, time, name)
    }
}

pub spec fn Reason.holds_of(self, split: Split) -> Bool {
  match self {
    :no_such_amendment => false
    :nothing_to_undo => every time: ActivityTime, name: Name {
      not needs_undoing(split, time, name)
    }
    :has_changed(first_time, first_name) => blocks_undo(split, first_time, first_name)
      and every time: ActivityTime, name: Name {
        if (time, name[..]) < (first_time, first_name[..]) { not blocks_undo(split, time, name) }
      }
  }
}

// Whether this has all that `whole` has of the activities that the amendment edited.
pub spec fn is_excerpt(split: Split, whole: Split) -> Bool {
  every time: ActivityTime, name: Name {
    edits_of(split.own, time, name) == edits_of(whole.own, time, name)
      and if not edits_of(whole.own, time, name).is_empty() {
        edits_of(split.earlier, time, name) == edits_of(whole.earlier, time, name)
          and edits_of(split.later, time, name) == edits_of(whole.later, time, name)
      }
  }
}

// The plans are those from just before an amendment, just after it, now, and after its undo.
pub proof fn undoing_does_no_harm(
  edits: [Edit],
  split: Split,
  found: [Activity],
  left: [Activity],
  now: [Activity],
  undone: [Activity],
  activity: Activity,
) {
  spec history = split.earlier + split.own + split.later

  require is_undo_of(edits, split)
  require is_plan_of(found, split.earlier), is_plan_of(left, split.earlier + split.own)
  require is_plan_of(now, history), is_plan_of(undone, history + edits)

  // What the amendment changed is put back, and nothing else is touched.
  claim undone.has(activity)
    == if found.has(activity) != left.has(activity) {
      found.has(activity)
    } else {
      now.has(activity)
    }

  // What was added since is still there, and what was removed since doesn't come back.
  claim if now.has(activity) != left.has(activity) { undone.has(activity) == now.has(activity) }

  version_after_undo(edits, split, activity.time, activity.name)
}

// `list` and the states depend only on the plan, so they come back with it.
pub proof fn undoing_the_latest_restores(edits: [Edit], split: Split, found: [Activity]) {
  require is_undo_of(edits, split), split.later.is_empty(), is_plan_of(found, split.earlier)
  claim is_plan_of(found, split.earlier + split.own + edits)

  prove every time: ActivityTime, name: Name {
    planned_by(split.earlier + split.own + edits, time, name)
      == planned_by(split.earlier, time, name)
  }
}

// The latest amendment's undo is refused only if that amendment left the plan as it was.
pub proof fn refusing_the_latest_loses_nothing(reason: Reason, split: Split, found: [Activity]) {
  require reason.holds_of(split), split.later.is_empty(), is_plan_of(found, split.earlier)
  claim reason is :nothing_to_undo and is_plan_of(found, split.earlier + split.own)
}

// An undo's edits apply, so they're never refused as a conflict.
pub proof fn undoing_applies(edits: [Edit], split: Split) {
  spec history = split.earlier + split.own + split.later

  require is_undo_of(edits, split), all_apply(history)

  claim all_apply(history + edits)

  replacing_applies(history, edits)
}

// Works out the undo of the amendment that `split` is around, by time and then by name.
pub fn work_out(number: AmendmentNumber, take split: Split) -> Undo {
  claim if succeeds {
    is_undo_of(result.edits, old split) and not result.edits.is_empty()
  }

  claim if succeeds { is_already_back_of(result.already_back, old split) }
  claim if fails NoUndo(refusal) {
    refusal.number == number and refusal.reason.holds_of(old split)
  }

  sort_by_activity(edit split.earlier)
  sort_by_activity(edit split.own)
  sort_by_activity(edit split.later)
  prove every time: ActivityTime, name: Name {
    versions_of(split, time, name) == versions_of(old split, time, name)
  }

  var edits = List<Edit>(), already_back: AlreadyBack = []
  for done, change in split.own {
    invariant is_by_activity(edits)
    invariant every made in edits, later in done..split.own.size {
      (made.time(), made.name()) < (split.own[later].time(), split.own[later].name())
    }

    invariant is_undone_except(edits, split, split.own[done..])
    invariant is_listed_except(already_back, split, split.own[done..])

    time = change.time()
    name = change.name()
    if split.own.get(done + 1) is some(next) and next.time() == time and next.name() == name {
      proof repeat_is_no_activity(edits, split, done)
      proof repeat_lists_nothing(already_back, split, done)
      continue
    }

    prove edits_of(split.own[done + 1..], time, name).is_empty()
    proof none_blocks_earlier(edits, split, done)
    needed = put_back(number, split, change)
    prove not blocks_undo(split, time, name)
    prove needed == needed_edits(split, time, name)
    proof one_more_activity(edits, needed, split, done)
    spec listed = already_back
    if needed.is_empty() and last_edit(split.earlier, time, name)?.inserted() != change.inserted() {
      already_back.push((time, name))
    }

    proof one_more_listed(listed, already_back, split, done)
    edits.append(needed)
  }

  // An amendment with no edits would have no records, so `recover` couldn't find it.
  if edits.is_empty() { fail NoUndo { number, reason: :nothing_to_undo } }
  Undo { edits, already_back }
}

// Returns the edits that one activity needs. `change` is the amendment's last edit of it.
fn put_back(number: AmendmentNumber, split: Split, change: Edit) -> List<Edit> {
  proved require is_by_activity(split.earlier), is_by_activity(split.later)
  proved require edits_of(split.own, change.time(), change.name()).last() == change
  claim fails == blocks_undo(split, change.time(), change.name())
  claim if fails NoUndo(refusal) {
    refusal == NoUndo { number, reason: :has_changed(change.time(), change.name()) }
  }

  claim if succeeds { result == needed_edits(split, change.time(), change.name()) }
  claim if succeeds {
    every made in result {
      made.time() == change.time() and made.name() == change.name()
    }
  }

  time = change.time()
  name = change.name()
  found = last_edit(split.earlier, time, name)?.inserted()
  left = change.inserted()
  now = (last_edit(split.later, time, name) else change).inserted()
  prove versions_of(split, time, name) == Versions { found, left, now }
  if left == found or now == found { return [] }
  if now != left { fail NoUndo { number, reason: :has_changed(time, name) } }

  var edits = List<Edit>()
  if now is not none { edits.push(:withdraw(time, name)) }
  if take found is some(activity) { edits.push(:insert(activity)) }
  edits
}
