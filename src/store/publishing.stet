// Saving an amendment, and publishing it together with its snapshots. Every kind of edit opens a
// Writer, works out its edits from that Writer's head, and has the Writer publish them.
part of store

// A plan that's open for one amendment. Other writers wait until it's dropped, so `head` stays the
// published one.
type Writer { folder: io.Folder, log: io.Appender, head: Head }

// Whether `open_writer` gave this writer, with this head, for the plan at `path`.
spec fn Writer.was_opened_at(self, path: Path) -> Bool {
  any open_writer(opened) returned writer {
    opened.display() == path.display()
      and writer.folder.name == @folder.name
      and writer.log.file.name == @log.file.name
      and writer.head == @head
  }
}

// Makes all of the edits, in order, or none of them.
pub fn amend(path: Path, take edits: List<Edit>) -> Receipt {
  claim open_writer.calls.size <= 1 and Writer.publish.calls.size <= 1
  claim before refuse_conflicts(_, _, _) { io.Folder.sync returned _ }
  claim before Writer.publish(writer, given) { writer.was_opened_at(path) and given == edits }
  claim if succeeds { last Writer.publish returned receipt and result == receipt }
  claim never uses files except [open_writer, Writer.publish]

  open_writer(path).publish(edits)
}

fn open_writer(path: Path) -> Writer {
  // It loads the published head, once it's this writer's turn.
  claim before load_head(_) { io.Folder.open_appender returned _ }
  claim load_head.calls.size <= 1
  claim if succeeds {
    (any io.Folder.open_to_edit(opened) returned folder {
      opened.display() == path.display() and result.folder.name == folder.name
    })
      and (any io.Folder.open_appender returned log { result.log.file.name == log.file.name })
      and (last load_head returned loaded and result.head == loaded)
  }

  // Nothing may be cut or added on the word of a head that hasn't been checked against this log, or
  // that's missing saved amendments.
  claim if succeeds { result.head.was_checked_against(result.log.file) }

  claim if succeeds { io.Folder.sync returned _ and result.log.added.is_empty() }
  claim never uses files except [
    files.read,
    io.Folder.open_to_edit,
    io.Folder.open_appender,
    io.Folder.sync,
  ]

  folder = folder_to_edit(path)
  require_plan(folder)
  log = take_turn(folder)
  head = load_head(folder)
  head.index.require_own_log(log.file)
  if head.index.is_outdated(log.file) { fail FolderProblem.has_old_snapshots }

  // A run that was killed may not have synced its head. A retry is about to be told that its
  // activity is already planned, and a power cut mustn't leave the head two amendments behind.
  folder.sync()
  Writer { folder, log, head }
}

// Saves the edits as one amendment.
fn Writer.publish(take self, take edits: List<Edit>) -> Receipt {
  proved require @log.added.is_empty()

  // It amends this writer's head with the given edits, before it writes anything.
  claim Head.amend.calls.size <= 1 and append_at.calls.size <= 1
  claim before Head.amend(head, file, given) {
    head == @head and file.name == @log.file.name and given == edits and not append_at called
  }

  // The amendment's bytes go just after the published part of the log.
  claim before append_at(folder, log, size, data) {
    folder.name == @folder.name
      and log.file.name == @log.file.name
      and size == @head.index.size
      and (last Head.amend returned prepared and data == prepared.appended)
  }

  // The head that's saved is the amended one, and the log that was synced has just its bytes.
  claim before save_head(to, head) {
    to.name == @folder.name
      and any Head.amend(amended, _, _) returned prepared {
        head == amended and any append_at(_, log, _, _) returned _ {
          log.added == prepared.appended and log.synced_size == head.index.size
        }
      }
  }

  // A restore takes no turn. So it succeeds only if, once the head is replaced, the log has the
  // amendment's bytes where the head says.
  claim if succeeds {
    save_head returned _
      and last Head.amend returned prepared
      and result == prepared.receipt
      and after save_head(to, head) returned _ {
        any require_in_log(within, expected, end) returned _ {
          within.name == to.name and expected == prepared.appended and end == head.index.size
        }
      }
  }

  claim never uses files except [files.read, append_at, save_head]

  published_size = @head.index.size
  published_ending = @head.index.ending_in(@log.file)
  prepared = @head.amend(@log.file, edit edits)
  _ = take edits  // There may be millions, and reading the amendment back needs the room.
  append_at(@folder, edit @log, published_size, prepared.appended)
  save_head(@folder, @head)

  // A restore just before the cut or the add leaves the amendment in place, but after another log.
  require_in_log(@folder, published_ending, end: published_size)
  require_in_log(@folder, prepared.appended, end: @head.index.size)
  prepared.receipt
}

// Writes `data` after the log's first `size` bytes, in place of any that were there, and syncs it.
fn append_at(folder: io.Folder, edit log: io.Appender, size: Size, data: [u8]) {
  proved require log.added.is_empty()

  // The log is cut nowhere else, and whatever is cut has first been kept.
  claim before io.Appender.cut_to(cut, end) {
    end == size and not io.Appender.add called and any keep_left_out(_, copied, start) returned _ {
      copied.file.name == cut.file.name and copied.size == cut.size and start == size
    }
  }

  claim io.Appender.add.calls.size <= 1
  claim before io.Appender.add(extended, added) { extended.size == size and added == data }
  claim if succeeds {
    io.Appender.add returned _
      and io.Appender.sync returned _
      and log.added == data
      and log.synced_size == size + data.size
  }

  claim never uses files except [
    files.read,
    io.Folder.save_new,
    io.Appender.cut_to,
    io.Appender.add,
    io.Appender.sync,
  ]

  // A killed run or `recover` may have left unpublished bytes. Without this sync, a power cut could
  // bring back amendments that followed a damaged one, and they might then seem to follow this one.
  if log.size != size {
    keep_left_out(folder, log, size)
    log.cut_to(size)
    log.sync()
  }

  log.add(data)
  log.sync()
}

// Fails with an error that `shows_a_restore` if these bytes are no longer in the log. It opens the
// log again, since that may be another file by now.
fn require_in_log(folder: io.Folder, expected: [u8], end: Size) {
  claim never uses files except [files.read]
  claim if succeeds {
    any io.Folder.open(within, name) returned log {
      within.name == folder.name and name == log_name and every contents: List<u8> {
        if io.holds(log.name, contents) and not expected.is_empty() {
          end <= contents.size and contents[..end].ends_with(expected)
        }
      }
    }
  }

  found = folder.open(log_name).read_exact(end - expected.size, expected.size) catch cause {
    if cause.reason is not :missing { fail Unconfirmed { cause } }
    none
  }

  if found != expected { fail folder.error(log_name, :changed) }
}
