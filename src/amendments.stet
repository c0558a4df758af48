// The log of amendments, which only grows. An amendment has one record for each interval that it
// edits, and each record links to that interval's previous one. So an edit is written once, and an
// interval is read without reading any other.
import bytes { Bytes }
import crc
import io
import ./edits { Edit }
import ./rover { ActivityTime, Time }
import ./timeline { Interval, Unreadable, interval_end }

// The checksum is kept in the link, so that even a whole record is refused if it's the wrong one.
data Link { offset: Size, size: Size, checksum: u32 }

data Record { amendment: Size, previous: Link?, edits: List<Edit> }
Record is Bytes { is_saved = true }

// The records of the interval whose last tick is `end`.
data Chain { end: ActivityTime, latest: Link }

// Describes the first `size` bytes of a log, which hold `count` amendments. Any bytes after those
// were never published. The chains are in order of time.
pub type Index {
  pub readonly count: Size,
  pub readonly size: Size,
  interval: Interval,
  chains: List<Chain>,
}

pub Index is Bytes

pub fn Index.new(interval: Interval) -> Index { Index { count: 0, size: 0, interval, chains: [] } }

// Returns the bytes to append to the log for an amendment, whose edits are in order of time.
pub fn Index.add_amendment(edit self, edits: [Edit]) -> List<u8> {
  @count += 1
  var appended = List<u8>(), opened = List<Chain>()
  for group in edits.chunks_by(change => interval_end(@interval, change.time())) {
    end = interval_end(@interval, group[0].time())
    at = @chains.partition_point(chain => chain.end < end)
    previous = if @chains.get(at)?.end == end { some(@chains[at].latest) } else { none }
    record = bytes.encode(Record { amendment: @count, previous, edits: copy group })
    latest = Link {
      offset: @size + appended.size,
      size: record.size,
      checksum: crc.crc32c(0, record),
    }

    if previous is none { opened.push(Chain { end, latest }) } else { @chains[at].latest = latest }
    appended.append(record)
  }

  @chains.append(opened)
  @chains.sort_by(chain => chain.end)
  @size += appended.size
  appended
}

// Returns the edits whose times are after `start`, up to and including `end`. Those that have the
// same time are oldest first.
pub fn Index.edits_between(self, log: io.File, start: Time, end: Time) -> List<Edit> {
  claim if succeeds {
    every change in result { start < change.time() <= end }
  }

  var edits = List<Edit>()
  for chain in @chains[@chains.partition_point(chain => chain.end <= start)..] {
    if chain.end - @interval >= end { break }
    for record in take read_chain(log, chain) { edits.append(take record.edits) }
  }

  edits.retain(change => start < change.time() <= end)
  edits
}

// Returns each amendment's edits, oldest first. This reads the whole log.
pub fn Index.history(self, log: io.File) -> List<List<Edit>> {
  var amendments = List.filled(@count, List<Edit>())
  for chain in @chains {
    for record in take read_chain(log, chain) {
      amendments[record.amendment - 1].append(take record.edits)
    }
  }

  amendments
}

// Returns a chain's records, oldest first.
fn read_chain(log: io.File, chain: Chain) -> List<Record> {
  var records = List<Record>(), next = some(chain.latest)
  while next is some(link) {
    record = read_record(log, link)
    next = record.previous
    records.push(record)
  }

  records.reverse()
  records
}

fn read_record(log: io.File, link: Link) -> Record {
  saved = log.read_exact(link.offset, link.size) catch e { fail Unreadable { reason: "{e}" } }
  if saved is some(whole)
      and crc.crc32c(0, whole) == link.checksum
      and bytes.try_decode<Record>(whole) is some(record) {
    return record
  }

  fail Unreadable { reason: "the log is damaged in the record at byte {link.offset}" }
}
