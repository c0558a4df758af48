part of undo

// Whether `edits` undoes every activity but those that `remaining` edits.
spec fn is_undone_except(edits: [Edit], split: Split, remaining: [Edit]) -> Bool {
  opaque
  every time: ActivityTime, name: Name {
    if edits_of(remaining, time, name).is_empty() {
      not blocks_undo(split, time, name)
        and edits_of(edits, time, name) == needed_edits(split, time, name)
    } else {
      edits_of(edits, time, name).is_empty()
    }
  }
}

proof fn repeat_is_no_activity(edits: [Edit], split: Split, at: Int) {
  require 0 <= at < split.own.size - 1, is_undone_except(edits, split, split.own[at..])
  require split.own[at].time() == split.own[at + 1].time(),
    split.own[at].name() == split.own[at + 1].name()
  claim is_undone_except(edits, split, split.own[at + 1..])
}

proof fn one_more_activity(edits: [Edit], needed: [Edit], split: Split, at: Int) {
  require 0 <= at < split.own.size, is_undone_except(edits, split, split.own[at..])

  spec change = split.own[at]

  require edits_of(split.own[at + 1..], change.time(), change.name()).is_empty()
  require not blocks_undo(split, change.time(), change.name())
  require needed == needed_edits(split, change.time(), change.name())
  require every made in needed {
    made.time() == change.time() and made.name() == change.name()
  }

  claim is_undone_except(edits + needed, split, split.own[at + 1..])

  prove every time: ActivityTime, name: Name {
    if time == change.time() and name == change.name() {
      edits_of(needed, time, name) == needed
        and not edits_of(split.own[at..], time, name).is_empty()
    } else {
      edits_of(needed, time, name) == []
        and edits_of(split.own[at..], time, name) == edits_of(split.own[at + 1..], time, name)
    }
  }
}

proof fn none_blocks_earlier(edits: [Edit], split: Split, at: Int) {
  require 0 <= at < split.own.size, is_undone_except(edits, split, split.own[at..])
  require is_by_activity(split.own)
  claim every time: ActivityTime, name: Name {
    if (time, name[..]) < (split.own[at].time(), split.own[at].name()) {
      not blocks_undo(split, time, name)
    }
  } by {
    prove edits_of(split.own[at..], time, name).is_empty()
  }
}
