// The head, what it means for one to be right, and the format of its file.
part of store

data Head { timeline: Timeline, index: Index }
Head is Bytes { is_saved = true }

fn Head.new(rover: Rover, interval: Interval) -> Head {
  Head { timeline: Timeline.new(rover, interval), index: Index.new(interval) }
}

// What `create` establishes and every amendment keeps: the log holds the edits in `history`, those
// leave `plan`, and the snapshots equal a full replay of it.
spec fn Head.is_right(self, log: [u8], history: [Edit], plan: [Activity]) -> Bool {
  @index.describes(log, history)
    and all_apply(history)
    and is_plan_of(plan, history)
    and @timeline.matches(plan)
    and @timeline.reaches_end_of(plan)
}

// Whatever a killed run leaves after the published part of the log, the published head stays right.
claim every head: Head, log: List<u8>, left: List<u8>, history: List<Edit>, plan: List<Activity> {
  if head.is_right(log, history, plan) {
    head.index.size <= log.size and head.is_right(log[..head.index.size] + left, history, plan)
  }
}

// The head is sealed by a checksum, which comes first.
spec fn is_sealed(saved: [u8], head: Head) -> Bool {
  saved.size >= 4
    and little_endian(saved[..4]) == crc.crc32c_of(0, saved[4..])
    and bytes.spells(saved[4..], head)
}

fn save_head(folder: io.Folder, head: Head) {
  // The file is replaced in one step, which survives a power cut.
  claim before io.Folder.save(_, _, saved, _, durable) { durable and is_sealed(saved, head) }
  claim if succeeds { io.Folder.save returned _ }
  claim never uses files except [io.Folder.save]

  body = bytes.encode(head)
  folder.save(head_name, concat([crc.crc32c(0, body).le_bytes(), body])) catch cause {
    fail Unconfirmed { cause }
  }
}

fn load_head(folder: io.Folder) -> Head {
  // It gives back the head that was saved, and nothing whose checksum is wrong.
  claim every io.Folder.read(_, _, _) returned saved {
    every head: Head {
      if is_sealed(saved, head) { succeeds and result == head }
    }
  }

  claim if succeeds {
    any io.Folder.read(_, _, _) returned saved {
      saved.size >= 4 and little_endian(saved[..4]) == crc.crc32c_of(0, saved[4..])
    }
  }

  saved = folder.read(head_name)
  if saved.size < 4 or saved.le32(0) != crc.crc32c(0, saved[4..]) {
    fail Unreadable { reason: "the snapshots are damaged" }
  }

  bytes.try_decode<Head>(saved[4..])
    else fail Unreadable { reason: "the snapshots are in a format that this version can't read" }
}
