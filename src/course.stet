// Steps that a search runs again and again, from slightly different states. The shortcuts that one
// run finds let the next cross any part of them in a few jumps.
import ./replay { Snapshot }
import ./rover { Rover }
import ./shortcut { Shortcut, Step, walk }

// Fewer steps than this are quicker to take than to look up.
const shortest_span = 32

// A span keeps one shortcut, and another for each so many steps. That bounds the memory, and keeps
// a look through them far quicker than the steps themselves.
const steps_per_shortcut = 256

// `known` has the shortcuts across each span of steps, by its first position and the one after it.
pub type Course {
  pub readonly rover: Rover,
  pub readonly steps: List<Step>,
  known: Map<(Size, Size), List<Shortcut>>,
}
  claim every span, shortcuts in @known {
    span.0 <= span.1 <= @steps.size
      and every shortcut in shortcuts { shortcut.crosses(@rover, @steps[span.0..span.1]) }
  }

pub fn Course.new(rover: Rover, take steps: List<Step>) -> Course {
  Course { rover, steps, known: Map() }
}

// Takes the steps from `first` to just before `after`. Returns none if one breaks a rule.
pub fn Course.run(edit self, start: Snapshot, first: Size, after: Size) -> Snapshot? {
  require first <= after <= @steps.size
  require start.state.charge <= @rover.battery and start.state.stored <= @rover.memory
  claim @rover == old @rover and @steps == old @steps
  claim result == walk(@rover, start, @steps[first..after])

  var now = start, at = first
  while at < after {
    // Whether it stepped or jumped, the run is where taking every step would have brought it.
    invariant first <= at <= after and walk(@rover, start, @steps[first..at]) == now

    // A shortcut starts at one tick, and after the first step every run is at the same tick.
    size = if at == first { 1 } else { span_size(at, after) }
    spec next = if size < shortest_span { at + 1 } else { at + size }
    proof walk_splits(@rover, start, @steps, first, at, next)
    proof walk_splits(@rover, start, @steps, first, next, after)
    if size < shortest_span {
      now = try @steps[at].after(@rover, now)
      at += 1
    } else {
      now = (try @shortcut(now, at, at + size)).apply(@rover, now)
      at += size
    }
  }

  now
}

// A span's size is a power of two that divides its first position, so that runs share their spans.
fn span_size(first: Size, limit: Size) -> Size {
  claim if first < limit { 1 <= result <= limit - first }

  var size = 1
  while (first & size) == 0 and first + 2 * size <= limit { size *= 2 }
  size
}

// Returns a shortcut across a span that covers `start`, or none if a step breaks a rule.
fn Course.shortcut(edit self, start: Snapshot, first: Size, after: Size) -> Shortcut? {
  proved require first < after <= @steps.size and @rover.can_hold(start.state)
  claim @rover == old @rover and @steps == old @steps
  claim if result is some(found) {
    found.covers(@rover, start) and found.crosses(@rover, @steps[first..after])
  } else {
    walk(@rover, start, @steps[first..after]) is none
  }

  size = after - first
  if size == 1 { return @steps[first].shortcut(@rover, start) }
  if size >= shortest_span and @recall(start, first, after) is some(known) { return known }

  middle = first + size / 2
  proof walk_splits(@rover, start, @steps, first, middle, after)
  early = try @shortcut(start, first, middle)
  whole = early.then(try @shortcut(early.apply(@rover, start), middle, after))
  if size >= shortest_span { @remember(whole, first, after) }
  whole
}

fn Course.recall(self, start: Snapshot, first: Size, after: Size) -> Shortcut? {
  (try @known.get((first, after))).last_where(shortcut => shortcut.covers(@rover, start))
}

fn Course.remember(edit self, shortcut: Shortcut, first: Size, after: Size) {
  proved require first <= after <= @steps.size and shortcut.crosses(@rover, @steps[first..after])

  edit kept = @known.get_or_insert((first, after), [])
  if kept.size > (after - first) / steps_per_shortcut { kept.clear() }
  kept.push(shortcut)
}

proof fn walk_splits(
  rover: Rover,
  start: Snapshot,
  steps: [Step],
  first: Int,
  middle: Int,
  after: Int,
) {
  require 0 <= first <= middle <= after <= steps.size
  claim steps[first..after] == steps[first..middle] + steps[middle..after]
  claim walk(rover, start, steps[first..after])
    == if walk(rover, start, steps[first..middle]) is some(now) {
      walk(rover, now, steps[middle..after])
    } else {
      none
    }
}
