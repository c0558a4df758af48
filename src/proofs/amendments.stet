part of amendments

// Bytes that are added to the log don't disturb a chain.
proof fn chain_survives(log: [u8], longer: [u8], latest: Link?, edits: [Edit]) {
  require log.is_prefix_of(longer), chain_holds(log, latest, edits)
  claim chain_holds(longer, latest, edits)
  decreases edits.size

  if latest is some(link) {
    prove every record: Record {
      earlier = edits.size - record.edits.size
      if holds_record(log, link, record)
          and 0 <= earlier < edits.size
          and chain_holds(log, record.previous, edits[..earlier]) {
        holds_record(longer, link, record)
          and chain_holds(longer, record.previous, edits[..earlier])
      }
    } by {
      chain_survives(log, longer, record.previous, edits[..edits.size - record.edits.size])
    }
  }
}

// Bytes that no link points to, such as a fingerprint, add no edits.
proof fn unlinked_bytes_add_nothing(
  before: Index,
  after: Index,
  log: [u8],
  longer: [u8],
  history: [Edit],
) {
  require before.describes(log, history), log.size == before.size, log.is_prefix_of(longer)
  require after == Index { ..before, size: longer.size }
  claim after.describes(longer, history)

  prove every chain in before.chains {
    chain_holds(longer, chain.latest, in_interval(history, before.interval, chain.end))
  } by {
    chain_survives(log, longer, chain.latest, in_interval(history, before.interval, chain.end))
  }
}

// Appending a record adds its edits to the history, if `chain` is the only one that's new or
// changed.
proof fn one_more_record(
  before: [Chain],
  after: [Chain],
  interval: Interval,
  log: [u8],
  longer: [u8],
  history: [Edit],
  chain: Chain,
  record: Record,
) {
  require chains_hold(before, interval, log, history), log.is_prefix_of(longer)
  require holds_record(longer, chain.latest, record), not record.edits.is_empty()
  require every change in record.edits { interval_end(interval, change.time()) == chain.end }
  require if record.previous is some(latest) {
    before.has(Chain { end: chain.end, latest })
  } else {
    not has_chain(before, chain.end)
  }

  require after.has(chain), every other in before { has_chain(after, other.end) }
  require every other in after {
    other == chain or (other.end != chain.end and before.has(other))
  }

  claim chains_hold(after, interval, longer, history + record.edits)

  earlier = in_interval(history, interval, chain.end)
  prove chain_holds(log, record.previous, earlier)
  chain_survives(log, longer, record.previous, earlier)
  prove in_interval(history + record.edits, interval, chain.end) == earlier + record.edits
  prove (earlier + record.edits)[..earlier.size] == earlier
  prove chain_holds(longer, chain.latest, earlier + record.edits)
  prove every other in before {
    if other.end != chain.end {
      chain_holds(longer, other.latest, in_interval(history + record.edits, interval, other.end))
    }
  } by {
    prove in_interval(history + record.edits, interval, other.end)
      == in_interval(history, interval, other.end)
    chain_survives(log, longer, other.latest, in_interval(history, interval, other.end))
  }
}

proof fn intervals_are_in_order(interval: Interval, earlier: ActivityTime, later: ActivityTime) {
  require earlier <= later
  claim interval_end(interval, earlier) <= interval_end(interval, later)
}

spec fn end_of(interval: Interval, group: [Edit]) -> Int {
  if group.first() is some(change) { interval_end(interval, change.time()) } else { 0 }
}

// Edits that are in order of time fall into one group for each interval.
pub proof fn one_group_for_each_interval(edits: [Edit], interval: Interval) {
  require is_by_time(edits)

  spec groups = edits.chunks_by(change => interval_end(interval, change.time()))
  claim groups.flat_map(group => group) == edits
  claim every group in groups { end_of(interval, group) >= end_of(interval, edits) }
  claim every group in groups, change in group {
    interval_end(interval, change.time()) == end_of(interval, group)
  }

  claim every j in 0..groups.size {
    every i in 0..j { end_of(interval, groups[i]) < end_of(interval, groups[j]) }
  }

  decreases edits.size

  if groups.first() is some(first) {
    rest = edits[first.size..]
    one_group_for_each_interval(rest, interval)
    prove groups == [first] + rest.chunks_by(change => interval_end(interval, change.time()))
    if rest.first() is some(next) {
      intervals_are_in_order(interval, edits[0].time(), next.time())
      prove end_of(interval, first) < end_of(interval, rest)
    }
  }
}

// A tick's edits are all in one interval.
proof fn tick_is_in_one_interval(
  history: [Edit],
  interval: Interval,
  end: Int,
  time: ActivityTime,
) {
  claim edits_at(in_interval(history, interval, end), time)
    == if interval_end(interval, time) == end { edits_at(history, time) } else { [] }

  if not history.is_empty() {
    tick_is_in_one_interval(history[..history.size - 1], interval, end, time)
  }
}

proof fn order_is_ignored(
  before: [Chain],
  after: [Chain],
  interval: Interval,
  log: [u8],
  history: [Edit],
) {
  require chains_hold(before, interval, log, history), is_permutation(after, before)
  claim chains_hold(after, interval, log, history)
}

// Whether `edits` has the edits of each tick that one of the chains is for, and of no other.
spec fn has_read(edits: [Edit], chains: [Chain], interval: Interval, history: [Edit]) -> Bool {
  every time: ActivityTime {
    is_read = has_chain(chains, interval_end(interval, time))
    edits_at(edits, time) == if is_read { edits_at(history, time) } else { [] }
  }
}

proof fn one_more_chain(
  edits: [Edit],
  chains: [Chain],
  next: Chain,
  interval: Interval,
  history: [Edit],
) {
  require has_read(edits, chains, interval, history), not has_chain(chains, next.end)

  spec more = edits + in_interval(history, interval, next.end)
  claim has_read(more, chains + [next], interval, history)

  prove every time: ActivityTime {
    edits_at(more, time)
      == edits_at(edits, time)
        + if interval_end(interval, time) == next.end { edits_at(history, time) } else { [] }
  } by {
    tick_is_in_one_interval(history, interval, next.end, time)
  }
}

// The chains that were skipped have no edits after `start`, up to and including `end`.
proof fn skipped_chains_have_nothing(
  index: Index,
  log: [u8],
  history: [Edit],
  edits: [Edit],
  chains: [Chain],
  start: Time,
  end: Time,
) {
  require index.describes(log, history), has_read(edits, chains, index.interval, history)
  require every chain in index.chains {
    chains.has(chain) or chain.end <= start or chain.end - index.interval >= end
  }

  claim every time in start + 1..=end {
    edits_at(edits.filter(change => start < change.time() <= end), time) == edits_at(history, time)
  } by {
    tick_is_kept(edits, start, end, time)
    if not has_chain(chains, interval_end(index.interval, time)) {
      prove not has_chain(index.chains, interval_end(index.interval, time))
    }
  }
}

proof fn tick_is_kept(edits: [Edit], start: Time, end: Time, time: Int) {
  require start < time <= end
  claim edits_at(edits.filter(change => start < change.time() <= end), time)
    == edits_at(edits, time)
}
