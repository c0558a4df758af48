part of store

// The edits of a period are next to each other in a draft.
proof fn period_is_a_slice(draft: [Edit], first: Int, after: Int, start: Time, end: Time) {
  require 0 <= first <= after <= draft.size
  require every change in draft[..first] { change.time() <= start }
  require every change in draft[after..] { change.time() > end }
  claim every time in start + 1..=end {
    edits_at(draft[first..after], time) == edits_at(draft, time)
  } by {
    prove draft == draft[..first] + draft[first..after] + draft[after..]
    prove edits_at(draft[..first], time).is_empty() and edits_at(draft[after..], time).is_empty()
  }
}
