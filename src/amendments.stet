// The log of amendments. An amendment has one record for each interval that it edits, and each
// record links to that interval's previous one. So an edit is written once, and an interval is read
// without reading any other. After an amendment's records comes a fingerprint of the whole log so
// far.
//
// The published part of the log only grows. Any bytes after it are its tail, which an edit cuts off
// before it appends its own.
part tail, proofs/amendments

import bytes { Bytes }
import crc
import io
import xxh
import ./edits { Edit, Split, edits_at, is_by_time, sort_by_time }
import ./rover { ActivityTime, Time }
import ./timeline { Interval, Unreadable, interval_end }

// The checksum is kept in the link, so that even a whole record is refused if it's the wrong one.
data Link { offset: Size, size: Size, checksum: u32 }

data Record { amendment: Size, previous: Link?, edits: List<Edit> }
Record is Bytes { is_saved = true }

pub const fingerprint_size = 8

pub type Fingerprint = [u8; fingerprint_size]

// The records of the interval whose last tick is `end`.
data Chain { end: ActivityTime, latest: Link }

// Describes the first `size` bytes of a log, which hold `count` amendments. Any bytes after those
// were never published. The chains are in order of time.
pub type Index {
  pub readonly count: Size,
  pub readonly size: Size,
  interval: Interval,
  chains: List<Chain>,
}

pub Index is Bytes

// Whether the published part of `log` holds the edits in `history`, which are oldest first, and no
// others.
pub spec fn Index.describes(self, log: [u8], history: [Edit]) -> Bool {
  opaque
  @size <= log.size
    and @chains.strictly_sorted((a, b) => a.end < b.end)
    and chains_hold(@chains, @interval, log[..@size], history)
}

spec fn chains_hold(chains: [Chain], interval: Interval, log: [u8], history: [Edit]) -> Bool {
  (every change in history { has_chain(chains, interval_end(interval, change.time())) })
    and every chain in chains {
      chain_holds(log, chain.latest, in_interval(history, interval, chain.end))
    }
}

spec fn has_chain(chains: [Chain], end: Int) -> Bool {
  any chain in chains { chain.end == end }
}

spec fn in_interval(edits: [Edit], interval: Interval, end: Int) -> [Edit] {
  edits.filter(change => interval_end(interval, change.time()) == end)
}

// Whether following the links back from `latest` finds just these edits.
spec fn chain_holds(log: [u8], latest: Link?, edits: [Edit]) -> Bool {
  decreases edits.size

  link = latest else return edits.is_empty()
  any record: Record {
    earlier = edits.size - record.edits.size
    holds_record(log, link, record)
      and 0 <= earlier < edits.size
      and edits[earlier..] == record.edits
      and chain_holds(log, record.previous, edits[..earlier])
  }
}

spec fn holds_record(log: [u8], link: Link, record: Record) -> Bool {
  if link.offset + link.size > log.size { return false }
  saved = log[link.offset..link.offset + link.size]
  bytes.spells(saved, record) and crc.crc32c_of(0, saved) == link.checksum
}

pub fn Index.new(interval: Interval) -> Index {
  claim result.count == 0 and result.describes([], [])

  Index { count: 0, size: 0, interval, chains: [] }
}

// Begins an amendment, and returns its records. Its fingerprint has to follow them in the log.
pub fn Index.add_records(edit self, edits: [Edit]) -> List<u8> {
  proved require is_by_time(edits)
  claim @count == old @count + 1 and @size == old @size + result.size
  claim every log: List<u8>, history: List<Edit> {
    if (old self).describes(log, history) {
      old @size <= log.size and @describes(log[..old @size] + result, history + edits)
    }
  }

  @count += 1
  var appended = List<u8>(), opened = List<Chain>()
  groups = edits.chunks_by(change => interval_end(@interval, change.time()))
  proof one_group_for_each_interval(edits, @interval)
  for done, group in groups {
    invariant @chains.size == old @chains.size
      and every i, chain in @chains { chain.end == (old @chains)[i].end }
    invariant every chain in opened, later in done..groups.size {
      chain.end < end_of(@interval, groups[later])
    }

    invariant opened.strictly_sorted((a, b) => a.end < b.end)
    invariant if (old @chains).strictly_sorted((a, b) => a.end < b.end) {
      every chain in opened { not has_chain(old @chains, chain.end) }
    }

    invariant every log: List<u8>, history: List<Edit> {
      if (old self).describes(log, history) {
        @size <= log.size
          and chains_hold(
            @chains + opened,
            @interval,
            log[..@size] + appended,
            history + groups[..done].flat_map(edited => edited),
          )
      }
    }

    spec before = @chains + opened
    spec written = appended
    end = interval_end(@interval, group[0].time())
    at = @chains.partition_point(chain => chain.end < end)
    previous = if @chains.get(at)?.end == end { some(@chains[at].latest) } else { none }
    record = Record { amendment: @count, previous, edits: copy group }
    latest = append_record(edit appended, @size, record)
    if previous is none { opened.push(Chain { end, latest }) } else { @chains[at].latest = latest }
    prove every log: List<u8>, history: List<Edit> {
      if (old self).describes(log, history) {
        @size <= log.size
          and chains_hold(
            @chains + opened,
            @interval,
            log[..@size] + appended,
            history + groups[..done].flat_map(edited => edited) + group,
          )
      }
    } by {
      one_more_record(
        before,
        @chains + opened,
        @interval,
        log[..@size] + written,
        log[..@size] + appended,
        history + groups[..done].flat_map(edited => edited),
        Chain { end, latest },
        record,
      )
    }
  }

  @chains.append(opened)
  spec unsorted = @chains
  @chains.sort_by(chain => chain.end)
  prove if (old @chains).strictly_sorted((a, b) => a.end < b.end) {
    @chains.strictly_sorted((a, b) => a.end < b.end)
  } by {
    prove unsorted.all_distinct(chain => chain.end)
    permutation_distinct(@chains, unsorted, chain => chain.end)
  }

  prove every log: List<u8>, history: List<Edit> {
    if (old self).describes(log, history) {
      @size <= log.size
        and chains_hold(@chains, @interval, log[..@size] + appended, history + edits)
    }
  } by {
    order_is_ignored(unsorted, @chains, @interval, log[..@size] + appended, history + edits)
  }

  @size += appended.size
  appended
}

// Returns a link to the record, for when `appended` follows the first `size` bytes of the log.
fn append_record(edit appended: List<u8>, size: Size, record: Record) -> Link {
  claim (old appended).is_prefix_of(appended)
  claim every log: List<u8> {
    if size <= log.size { holds_record(log[..size] + appended, result, record) }
  }

  saved = bytes.encode(record)
  link = link_to(saved, size + appended.size)
  appended.append(saved)
  link
}

fn link_to(saved: [u8], offset: Size) -> Link {
  Link { offset, size: saved.size, checksum: crc.crc32c(0, saved) }
}

// This depends on every record, since each holds the checksum of the one before it in its chain.
fn fingerprint_of<T>(chains: [T], latest_of: fn(T) -> Link) -> Fingerprint {
  var links = List<u8>()
  for chain in chains {
    latest = latest_of(chain)
    links.put_le64(u64(latest.offset))
    links.put_le32(latest.checksum)
  }

  xxh.xxh64(links).le_bytes()
}

fn Index.fingerprint(self) -> Fingerprint { fingerprint_of(@chains, chain => chain.latest) }

// Ends an amendment, and returns the bytes to append after its records.
fn Index.add_fingerprint(edit self) -> List<u8> {
  claim self == Index { ..old self, size: old @size + result.size }

  fingerprint = @fingerprint()
  @size += fingerprint.size
  copy fingerprint[..]
}

// Returns all that an amendment appends to the log: its records, and then its fingerprint.
pub fn Index.add_amendment(edit self, edits: [Edit]) -> List<u8> {
  proved require is_by_time(edits)
  claim @count == old @count + 1 and @size == old @size + result.size
  claim every log: List<u8>, history: List<Edit> {
    if (old self).describes(log, history) {
      old @size <= log.size and @describes(log[..old @size] + result, history + edits)
    }
  }

  var appended = @add_records(edits)
  spec records = appended
  spec recorded = self
  appended.append(@add_fingerprint())
  prove every log: List<u8>, history: List<Edit> {
    if (old self).describes(log, history) {
      old @size <= log.size and @describes(log[..old @size] + appended, history + edits)
    }
  } by {
    kept = log[..old @size]
    unlinked_bytes_add_nothing(recorded, self, kept + records, kept + appended, history + edits)
  }

  appended
}

// Fails unless this is an index of `log`, and not of another plan or of a history that was
// abandoned. That takes one small read if the index's last amendment left its fingerprint. The
// program's first version left none, so otherwise every record is checked.
pub fn Index.require_own_log(self, log: io.File) {
  claim never uses files except [files.read]

  size = log.size()
  if size < @size {
    fail Unreadable { reason: "the log has only {size} of its {@size} bytes" }
  }

  if @has_fingerprint_in(log) { return }
  for chain in @chains {
    _ = read_chain(log, chain) catch e {
      fail Unreadable { reason: "{e.reason}, or the snapshots belong to another log" }
    }
  }
}

fn Index.has_fingerprint_in(self, log: io.File) -> Bool {
  expected = @fingerprint()
  at = @size - expected.size
  at >= 0 and log.read_exact(at, expected.size) is some(found) and found[..] == expected[..]
}

// Returns the last of the bytes that this describes. They tell its log from any other, since
// they're the fingerprint if there is one.
pub fn Index.ending_in(self, log: io.File) -> List<u8> {
  size = min(@size, fingerprint_size)
  log.read_exact(@size - size, size) else fail log.error(:changed)
}

// Returns the edits whose times are after `start`, up to and including `end`. Those that have the
// same time are oldest first.
pub fn Index.edits_between(self, log: io.File, start: Time, end: Time) -> List<Edit> {
  claim never uses files except [files.read]
  claim if succeeds {
    every change in result { start < change.time() <= end }
  }

  claim if succeeds {
    every contents: List<u8>, history: List<Edit> {
      if @describes(contents, history) and io.holds(log.name, contents) {
        every time in start + 1..=end { edits_at(result, time) == edits_at(history, time) }
      }
    }
  }

  var edits = List<Edit>()
  later = @chains[@chains.partition_point(chain => chain.end <= start)..]
  chains = later[..later.partition_point(chain => chain.end - @interval < end)]
  for done, chain in chains {
    invariant every contents: List<u8>, history: List<Edit> {
      if @describes(contents, history) and io.holds(log.name, contents) {
        has_read(edits, chains[..done], @interval, history)
      }
    }

    spec earlier = edits
    append_edits(edit edits, read_chain(log, chain))
    prove every contents: List<u8>, history: List<Edit> {
      if @describes(contents, history) and io.holds(log.name, contents) {
        has_read(edits, chains[..done] + [chain], @interval, history)
      }
    } by {
      held = in_interval(history, @interval, chain.end)
      chain_survives(contents[..@size], contents, chain.latest, held)
      prove edits == earlier + held
      one_more_chain(earlier, chains[..done], chain, @interval, history)
    }
  }

  spec found = edits
  edits.retain(change => start < change.time() <= end)
  prove every contents: List<u8>, history: List<Edit> {
    if @describes(contents, history) and has_read(found, chains, @interval, history) {
      every time in start + 1..=end { edits_at(edits, time) == edits_at(history, time) }
    }
  } by {
    skipped_chains_have_nothing(self, contents, history, found, chains, start, end)
  }

  edits
}

fn append_edits(edit edits: List<Edit>, take records: List<Record>) {
  claim edits == old edits + (old records).flat_map(record => record.edits)

  for record in take records { edits.append(take record.edits) }
}

// Returns each amendment's edits, oldest first. This reads the whole log.
pub fn Index.history(self, log: io.File) -> List<List<Edit>> {
  var amendments = List.filled(@count, List<Edit>())
  for chain in @chains {
    for record in take read_chain(log, chain) {
      amendments[record.amendment - 1].append(take record.edits)
    }
  }

  amendments
}

// Returns all the edits of the intervals that an amendment edited, split around that amendment.
pub fn Index.split_at(self, log: io.File, number: Int) -> Split {
  var split = Split {}
  for chain in @chains.sorted_by(chain => -chain.latest.offset) {
    records = read_chain(log, chain)

    // The log is in order of amendment, so the chains that are left are older still.
    if records.all(record => record.amendment < number) { break }
    if not records.any(record => record.amendment == number) { continue }
    for record in take records {
      if record.amendment < number {
        split.earlier.append(take record.edits)
      } else if record.amendment == number {
        split.own.append(take record.edits)
      } else {
        split.later.append(take record.edits)
      }
    }
  }

  split
}

// Returns a chain's records, oldest first.
fn read_chain(log: io.File, chain: Chain) -> List<Record> {
  claim if succeeds {
    every contents: List<u8>, edits: List<Edit> {
      if chain_holds(contents, chain.latest, edits) and io.holds(log.name, contents) {
        result.flat_map(record => record.edits) == edits
      }
    }
  }

  var records = List<Record>(), next = some(chain.latest)
  while next is some(link) {
    invariant every contents: List<u8>, edits: List<Edit> {
      if chain_holds(contents, chain.latest, edits) and io.holds(log.name, contents) {
        found = records.reversed().flat_map(newer => newer.edits)
        left = edits.size - found.size
        left >= 0 and edits[left..] == found and chain_holds(contents, next, edits[..left])
      }
    }

    record = read_record(log, link)
    next = record.previous
    records.push(record)
  }

  records.reverse()
  records
}

fn read_record(log: io.File, link: Link) -> Record {
  claim every contents: List<u8>, record: Record {
    if holds_record(contents, link, record) and io.holds(log.name, contents) {
      if succeeds { result == record } else { io.File.read_exact failed _ }
    }
  }

  saved = log.read_exact(link.offset, link.size) catch e { fail Unreadable { reason: "{e}" } }
  if saved is some(whole)
      and crc.crc32c(0, whole) == link.checksum
      and bytes.try_decode<Record>(whole) is some(record) {
    return record
  }

  fail Unreadable { reason: "the log is damaged in the record at byte {link.offset}" }
}
