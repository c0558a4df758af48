import system { FakeDisk }
import ./model { FewDrawn, Setup, history_of }
import ./rover { Activity }

with Fs, Disk, FileInfo, FileControl = FakeDisk.new()

const first: List<Edit> = [
  :insert(Activity { time: 10, name: "drill", energy: 4 }),
  :insert(Activity { time: 31, name: "drive" }),
]

const second: List<Edit> = [:withdraw(10, "drill"), :insert(Activity { time: 11, name: "nap" })]

// Writes both amendments to the file "log".
fn write_log() -> Index {
  var index = Index.new(10)
  Fs.files["log"] = index.add_records(first) + index.add_records(second)
  index
}

test "the log gives back each amendment, and the edits in any period" {
  index = write_log()
  log = io.open("log")
  expect index.count == 2 and index.size == log.size()
  expect index.history(log) == [first, second]
  expect index.edits_between(log, 0, 10) == [first[0], second[0]]
  expect index.edits_between(log, 10, 31) == [second[1], first[1]]
  expect index.edits_between(log, 11, 30) == []
}

test "damage to any byte is found, and other intervals can still be read" {
  index = write_log()
  var damaged = io.read("log")
  at = each(0..damaged.size)
  damaged[at] ^= 1
  Fs.files["log"] = damaged
  log = io.open("log")
  expect index.history(log) fails Unreadable { .. }

  var readable = 0
  for start in [0, 10, 30] {
    _ = index.edits_between(log, start, start + 10) catch _ { continue }
    readable += 1
  }

  expect readable == 2
}

test "a split has the edits before, in and after an amendment, in just the intervals that it edited" (
  setup: Setup,
  amendments: FewDrawn,
) {
  var index = Index.new(setup.interval), saved = List<u8>()
  history = history_of(amendments)
  for made in history { saved.append(index.add_amendment(by_time(made))) }
  Fs.files["log"] = saved
  for at, own in history {
    split = index.split_at(io.open("log"), at + 1)
    ends = own.map(change => interval_end(setup.interval, change.time()))
    expect by_time(split.own) == by_time(own)
    for (found, others) in [(split.earlier, history[..at]), (split.later, history[at + 1..])] {
      nearby = others.flat_map(made => {
        made.filter(change => ends.has(interval_end(setup.interval, change.time())))
      })

      expect by_time(found) == by_time(nearby)
    }
  }
}

fn by_time(edits: [Edit]) -> List<Edit> { edits.sorted_by(change => change.time()) }
