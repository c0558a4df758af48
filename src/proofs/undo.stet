part of undo

// Whether `edits` undoes every activity but those that `remaining` edits.
spec fn is_undone_except(edits: [Edit], split: Split, remaining: [Edit]) -> Bool {
  opaque
  every time: ActivityTime, name: Name {
    if edits_of(remaining, time, name).is_empty() {
      not blocks_undo(split, time, name)
        and edits_of(edits, time, name) == needed_edits(split, time, name)
    } else {
      edits_of(edits, time, name).is_empty()
    }
  }
}

proof fn repeat_is_no_activity(edits: [Edit], split: Split, at: Int) {
  require 0 <= at < split.own.size - 1, is_undone_except(edits, split, split.own[at..])
  require split.own[at].time() == split.own[at + 1].time(),
    split.own[at].name() == split.own[at + 1].name()
  claim is_undone_except(edits, split, split.own[at + 1..])
}

proof fn one_more_activity(edits: [Edit], needed: [Edit], split: Split, at: Int) {
  require 0 <= at < split.own.size, is_undone_except(edits, split, split.own[at..])

  spec change = split.own[at]

  require edits_of(split.own[at + 1..], change.time(), change.name()).is_empty()
  require not blocks_undo(split, change.time(), change.name())
  require needed == needed_edits(split, change.time(), change.name())
  require every made in needed {
    made.time() == change.time() and made.name() == change.name()
  }

  claim is_undone_except(edits + needed, split, split.own[at + 1..])

  prove every time: ActivityTime, name: Name {
    if time == change.time() and name == change.name() {
      edits_of(needed, time, name) == needed
        and not edits_of(split.own[at..], time, name).is_empty()
    } else {
      edits_of(needed, time, name) == []
        and edits_of(split.own[at..], time, name) == edits_of(split.own[at + 1..], time, name)
    }
  }
}

// Whether `listed` has, in order, every activity that's already back but those that `remaining`
// edits.
spec fn is_listed_except(listed: [(ActivityTime, Name)], split: Split, remaining: [Edit]) -> Bool {
  opaque
  listed.strictly_sorted((a, b) => (a.0, a.1[..]) < (b.0, b.1[..]))
    and (every one in listed, change in remaining {
      (one.0, one.1[..]) < (change.time(), change.name())
    })
    and every time: ActivityTime, name: Name {
      listed.has((time, name))
        == (edits_of(remaining, time, name).is_empty() and is_already_back(split, time, name))
    }
}

proof fn repeat_lists_nothing(listed: [(ActivityTime, Name)], split: Split, at: Int) {
  require 0 <= at < split.own.size - 1, is_listed_except(listed, split, split.own[at..])
  require split.own[at].time() == split.own[at + 1].time(),
    split.own[at].name() == split.own[at + 1].name()
  claim is_listed_except(listed, split, split.own[at + 1..])
}

proof fn one_more_listed(
  before: [(ActivityTime, Name)],
  after: [(ActivityTime, Name)],
  split: Split,
  at: Int,
) {
  require 0 <= at < split.own.size, is_listed_except(before, split, split.own[at..])

  spec change = split.own[at]

  require is_by_activity(split.own),
    edits_of(split.own[at + 1..], change.time(), change.name()).is_empty()
  require if is_already_back(split, change.time(), change.name()) {
    after.size == before.size + 1
      and after[..before.size] == before
      and after[before.size].0 == change.time()
      and after[before.size].1 == change.name()
  } else {
    after == before
  }

  claim is_listed_except(after, split, split.own[at + 1..])

  prove every later in split.own[at + 1..] {
    (change.time(), change.name()) < (later.time(), later.name())
  }

  prove every time: ActivityTime, name: Name {
    if time == change.time() and name == change.name() {
      not edits_of(split.own[at..], time, name).is_empty()
    } else {
      edits_of(split.own[at..], time, name) == edits_of(split.own[at + 1..], time, name)
    }
  }
}

proof fn none_blocks_earlier(edits: [Edit], split: Split, at: Int) {
  require 0 <= at < split.own.size, is_undone_except(edits, split, split.own[at..])
  require is_by_activity(split.own)
  claim every time: ActivityTime, name: Name {
    if (time, name[..]) < (split.own[at].time(), split.own[at].name()) {
      not blocks_undo(split, time, name)
    }
  } by {
    prove edits_of(split.own[at..], time, name).is_empty()
  }
}

proof fn version_after_undo(edits: [Edit], split: Split, time: ActivityTime, name: Name) {
  require is_undo_of(edits, split)

  spec versions = versions_of(split, time, name)
  claim not blocks_undo(split, time, name)
  claim planned_by(split.earlier + split.own + split.later + edits, time, name)
    == if versions.found == versions.left { versions.now } else { versions.found }

  prove edits_of(edits, time, name) == needed_edits(split, time, name)
}

// The activities that an amendment didn't edit make no difference to its undo.
pub proof fn excerpt_is_enough(split: Split, whole: Split) {
  require is_excerpt(split, whole)
  claim every edits: List<Edit> {
    if is_undo_of(edits, split) { is_undo_of(edits, whole) }
  }

  claim every listed: AlreadyBack {
    if is_already_back_of(listed, split) { is_already_back_of(listed, whole) }
  }

  claim every reason: Reason {
    if reason.holds_of(split) { reason.holds_of(whole) }
  }

  prove every time: ActivityTime, name: Name {
    needs_undoing(split, time, name) == needs_undoing(whole, time, name)
      and is_already_back(split, time, name) == is_already_back(whole, time, name)
      and blocks_undo(split, time, name) == blocks_undo(whole, time, name)
      and needed_edits(split, time, name) == needed_edits(whole, time, name)
  } by {
    if edits_of(whole.own, time, name).is_empty() {
      prove not needs_undoing(split, time, name) and not needs_undoing(whole, time, name)
    }
  }
}
