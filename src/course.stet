// Steps that a search runs again and again, from slightly different states. The shortcuts that one
// run finds let the next cross any part of them in a few jumps.
import ./replay { Snapshot }
import ./rover { Rover }
import ./shortcut { Shortcut, Step }

// Fewer steps than this are quicker to take than to look up.
const shortest_span = 32

// A span keeps one shortcut, and another for each so many steps. That bounds the memory, and keeps
// a look through them far quicker than the steps themselves.
const steps_per_shortcut = 256

// `known` has the shortcuts across each span of steps, by its first position and the one after it.
pub type Course {
  pub readonly rover: Rover,
  pub readonly steps: List<Step>,
  known: Map<(Size, Size), List<Shortcut>>,
}

pub fn Course.new(rover: Rover, take steps: List<Step>) -> Course {
  Course { rover, steps, known: Map() }
}

// Takes the steps from `first` to just before `after`. Returns none if one breaks a rule.
pub fn Course.run(edit self, start: Snapshot, first: Size, after: Size) -> Snapshot? {
  var now = start, at = first
  while at < after {
    // A shortcut starts at one tick, and after the first step every run is at the same tick.
    size = if at == first { 1 } else { span_size(at, after) }
    if size < shortest_span {
      now = try @steps[at].after(@rover, now)
      at += 1
    } else {
      now = (try @shortcut(now, at, at + size)).apply(@rover, now)
      at += size
    }
  }

  now
}

// A span's size is a power of two that divides its first position, so that runs share their spans.
fn span_size(first: Size, limit: Size) -> Size {
  var size = 1
  while (first & size) == 0 and first + 2 * size <= limit { size *= 2 }
  size
}

// Returns a shortcut across a span that covers `start`, or none if a step breaks a rule.
fn Course.shortcut(edit self, start: Snapshot, first: Size, after: Size) -> Shortcut? {
  size = after - first
  if size == 1 { return @steps[first].shortcut(@rover, start) }
  if size >= shortest_span and @recall(start, first, after) is some(known) { return known }

  middle = first + size / 2
  early = try @shortcut(start, first, middle)
  whole = early.then(try @shortcut(early.apply(@rover, start), middle, after))
  if size >= shortest_span { @remember(whole, first, after) }
  whole
}

fn Course.recall(self, start: Snapshot, first: Size, after: Size) -> Shortcut? {
  (try @known.get((first, after))).last_where(shortcut => shortcut.covers(@rover, start))
}

fn Course.remember(edit self, shortcut: Shortcut, first: Size, after: Size) {
  edit kept = @known.get_or_insert((first, after), [])
  if kept.size > (after - first) / steps_per_shortcut { kept.clear() }
  kept.push(shortcut)
}
