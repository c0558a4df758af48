// The tail of a log is what comes after the part that an index describes. It may hold what a killed
// edit left, or amendments that were saved after the index was.
//
// A record has no checksum of its own, so an amendment is whole only if a fingerprint vouches for
// it. If its own is damaged, or is missing as in the program's first version, a later one will do.
part of amendments

// An amendment in the tail, which may be partial or damaged.
data Found { records: List<(Link, Record)> = [], fingerprint: Fingerprint? = none }

fn Found.into_edits(take self) -> List<Edit> {
  claim is_by_time(result)

  var edits = List<Edit>()
  for (_, record) in take @records { edits.append(take record.edits) }
  sort_by_time(edit edits)
  edits
}

// Whether the tail has two whole amendments. An edit starts by removing the tail, so a killed one
// leaves one at most.
pub fn Index.is_outdated(self, log: io.File) -> Bool {
  claim never uses files except [files.read]

  found = @read_tail(log)
  found.size >= 2 and @count_whole(log, found, enough: 2) >= 2
}

// A claim about every history covers just these.
pub spec fn fits_in_a_list(edits: [Edit]) -> Bool { edits.size <= 1 << 48 }

// Whether this describes all the edits that `earlier` does, and then those in `added`.
pub spec fn Index.extends(self, earlier: Index, log: [u8], added: [Edit]) -> Bool {
  opaque
  every history: List<Edit> {
    if earlier.describes(log, history) and fits_in_a_list(history + added) {
      @describes(log, history + added)
    }
  }
}

// Extends the index over the tail's whole amendments, and returns their edits, oldest first.
pub fn Index.catch_up(edit self, log: io.File) -> List<Edit> {
  claim never uses files except [files.read]
  claim if succeeds {
    every contents: List<u8> {
      if io.holds(log.name, contents) { @extends(old self, contents, result) }
    }
  }

  var found = @read_tail(log), added = List<Edit>()
  whole = @count_whole(log, found, enough: found.size)
  found.truncate(whole)
  for amendment in take found { added.append(@add_found(log, amendment)) }
  added
}

// Adds the log's next amendment, and returns its edits. If the interval fits that amendment, making
// it again gives the same records. Its fingerprint is passed over, since that may be damaged.
fn Index.add_found(edit self, log: io.File, take amendment: Found) -> List<Edit> {
  claim if succeeds {
    every contents: List<u8> {
      if io.holds(log.name, contents) { @extends(old self, contents, result) }
    }
  }

  start = @size
  has_fingerprint = amendment.fingerprint is not none
  edits = amendment.into_edits()
  records = @add_records(edits)
  spec recorded = self
  if has_fingerprint { _ = @add_fingerprint() }
  if not (log.read_exact(start, @size - start) is some(saved) and saved.starts_with(records)) {
    fail Unreadable { reason: "the log's records don't fit an interval of {@interval}" }
  }

  prove every contents: List<u8>, history: List<Edit> {
    if io.holds(log.name, contents) and (old self).describes(contents, history) {
      @size <= contents.size and @describes(contents[..@size], history + edits)
    }
  } by {
    unlinked_bytes_add_nothing(
      recorded,
      self,
      contents[..recorded.size],
      contents[..@size],
      history + edits,
    )
  }

  edits
}

// Splits the tail into amendments, for as long as its records can be read and are numbered in
// order.
fn Index.read_tail(self, log: io.File) -> List<Found> {
  // A reader has no lock, so the log may be cut at any moment.
  var tail = List.filled(max(log.size() - @size, 0), u8(0))
  size = log.read_at(@size, edit tail)
  tail.truncate(size)

  var found = List<Found>(), at = 0
  while at < tail.size {
    start = at
    is_open = found.last() is some(last) and last.fingerprint is none
    number = @count + found.size

    // A damaged fingerprint may read as a record, but not as one that has edits and is in order.
    if bytes.try_decode_at<Record>(tail, edit at) is some(record)
        and not record.edits.is_empty()
        and (record.amendment == number + 1 or (is_open and record.amendment == number)) {
      if record.amendment > number { found.push(Found {}) }
      found[found.size - 1].records.push((link_to(tail[start..at], @size + start), record))
    } else {
      if not is_open { break }
      fingerprint = (tail.le64(start) else break).le_bytes()
      found[found.size - 1].fingerprint = fingerprint
      at = start + fingerprint.size
    }
  }

  found
}

// A chain that's known by its latest record and any one of its ticks, which is all that it takes to
// keep the chains in order.
data ChainTip { tick: ActivityTime, latest: Link }

// Returns how many of the amendments are whole, before the first that isn't. It may stop early once
// it has counted `enough`.
//
// This mustn't use the index's interval, which is the wrong one if the index is of another plan
// that began with the same log, as every empty plan does. So it can't tell where a chain ends.
fn Index.count_whole(self, log: io.File, found: [Found], enough: Size) -> Size {
  var tips = @chains.map(chain => ChainTip { tick: edited_tick(log, chain), latest: chain.latest })
  var whole = 0
  for earlier, amendment in found {
    if whole >= enough or not link_records(edit tips, amendment.records) { break }
    fingerprint = amendment.fingerprint else continue
    if fingerprint == fingerprint_of(tips, tip => tip.latest) { whole = earlier + 1 }
  }

  whole
}

// Returns a tick that's in the chain. Damage to an earlier amendment mustn't hide the later ones,
// so a damaged chain is taken to be where the index says.
fn edited_tick(log: io.File, chain: Chain) -> ActivityTime {
  record = read_record(log, chain.latest) catch _ { return chain.end }
  record.edits[0].time()
}

// Adds an amendment's records to their chains. Returns false if one follows a record that isn't
// the latest of its chain.
fn link_records(edit tips: List<ChainTip>, records: [(Link, Record)]) -> Bool {
  var opened = List<ChainTip>()
  for (latest, record) in records {
    time = record.edits[0].time()
    previous = record.previous else {
      opened.push(ChainTip { tick: time, latest })
      continue
    }

    // Its chain is the nearest on one side of that time or the other.
    after = tips.partition_point(tip => tip.tick < time)
    at = if tips.get(after)?.latest == previous { after } else { after - 1 }
    if tips.get(at)?.latest != previous { return false }
    tips[at].latest = latest
  }

  tips.append(opened)
  tips.sort_by(tip => tip.tick)
  true
}
