// Saving an amendment, and publishing it together with its snapshots.
part of store

// What a writer is to save: these edits, a sequence at the earliest start that fits, or an undo.
type Draft = exact(List<Edit>) | fitted(Search) | undo(AmendmentNumber)

// What a search or an undo found, besides its edits.
data Findings { start: ActivityTime? = none, already_back: AlreadyBack = [] }

// Makes all of the edits, in order, or none of them.
pub fn amend(path: Path, take edits: List<Edit>) -> Receipt {
  claim before publish(to, draft) { to.display() == path.display() and draft == :exact(edits) }
  claim publish.calls.size <= 1
  claim if succeeds { last publish returned saved and result == saved.1 }
  claim never uses files except [publish]

  publish(path, :exact(edits)).1
}

// Saves one amendment.
fn publish(path: Path, take draft: Draft) -> (Findings, Receipt) {
  // The head is replaced only when its snapshots are up to date and its amendment is on the disk.
  claim before save_head(_, _) { Timeline.amend returned _ and io.Appender.sync returned _ }
  claim before save_head(_, _) { io.Appender.add returned _ }
  claim io.Appender.add.calls.size <= 1
  claim if succeeds { save_head returned _ }
  claim before refuse_conflicts(_, _, _) { io.Folder.sync returned _ }

  // It amends the published head with the given edits, once it's this writer's turn.
  claim before load_head(_) { io.Folder.open_appender returned _ }
  claim load_head.calls.size <= 1 and Head.amend.calls.size <= 1
  claim before Head.amend(head, file, given) {
    (last load_head returned loaded and head == loaded)
      and (if draft is :exact(edits) { given == edits })
      and (any io.Folder.open_appender returned log { log.file.name == file.name })
      and not (io.Appender.cut_to called or io.Appender.add called)
  }

  // A sequence goes where a search of that same head put it, so no other edit comes between.
  claim before Head.amend(head, file, given) {
    if draft is :fitted(search) {
      any Head.earliest_start(searched, log, asked) returned start {
        searched == head
          and log.name == file.name
          and asked == search
          and given == search.edits_at(start)
      }
    }
  }

  claim if succeeds and draft is :fitted(_) {
    last Head.earliest_start returned start and result.0.start == start
  }

  // An undo is worked out from that same head too.
  claim before Head.amend(head, file, given) {
    if draft is :undo(number) {
      any Head.work_out_undo(checked, log, asked) returned found {
        checked == head and log.name == file.name and asked == number and given == found.edits
      }
    }
  }

  claim if succeeds and draft is :undo(_) {
    last Head.work_out_undo returned found and result.0.already_back == found.already_back
  }

  // Nothing is cut or added on the word of a head that hasn't been checked against this log.
  claim before Head.amend(head, file, _) {
    any Index.require_own_log(index, checked) returned _ {
      index == head.index and checked.name == file.name
    }
  }

  // Nor on the word of one that's missing saved amendments.
  claim before Head.amend(head, file, _) {
    any Index.is_outdated(index, checked) returned is_outdated {
      not is_outdated and index == head.index and checked.name == file.name
    }
  }

  claim before io.Folder.save_new(_, _, _, _, _) { Head.amend returned _ }
  claim before io.Appender.cut_to(_, _) { Head.amend returned _ }

  // The log is never cut below its published size, and the amendment's bytes go just after that.
  claim before io.Appender.cut_to(_, size) {
    (last load_head returned loaded and size == loaded.index.size) and not io.Appender.add called
  }

  // Whatever is cut has first been kept.
  claim before io.Appender.cut_to(log, size) {
    any keep_left_out(_, copied, start) returned _ {
      copied.file.name == log.file.name and copied.size == log.size and start == size
    }
  }

  claim before io.Appender.add(log, data) {
    (last load_head returned loaded and log.size == loaded.index.size)
      and (last Head.amend returned prepared and data == prepared.appended)
  }

  // The head that's saved is the amended one, and the log that was synced has just its bytes.
  claim before save_head(to, head) {
    (any io.Folder.open_to_edit(opened) returned folder {
      opened.display() == path.display() and to.name == folder.name
    })
      and any Head.amend(amended, _, _) returned prepared {
        head == amended and any io.Appender.sync(log) returned _ {
          log.added == prepared.appended and log.synced_size == head.index.size
        }
      }
  }

  // A restore takes no turn. So it succeeds only if, once the head is replaced, the log has the
  // amendment's bytes where the head says.
  claim if succeeds {
    last Head.amend returned prepared and after save_head(to, head) returned _ {
      any require_in_log(within, expected, end) returned _ {
        within.name == to.name and expected == prepared.appended and end == head.index.size
      }
    }
  }

  claim if succeeds {
    last Head.amend returned prepared and result.1 == prepared.receipt
  }

  claim never uses files except [
    files.read,
    io.Folder.open_to_edit,
    io.Folder.open_appender,
    io.Folder.sync,
    io.Folder.save_new,
    io.Appender.cut_to,
    io.Appender.add,
    io.Appender.sync,
    save_head,
  ]

  folder = io.Folder.open_to_edit(path) catch io.Error { reason: :missing | :not_folder, .. } {
    fail FolderProblem.has_no_plan
  }

  require_plan(folder)
  var log = take_turn(folder)
  var head = load_head(folder)
  head.index.require_own_log(log.file)
  if head.index.is_outdated(log.file) { fail FolderProblem.has_old_snapshots }

  // A run that was killed may not have synced its head. A retry is about to be told that its
  // activity is already planned, and a power cut mustn't leave the head two amendments behind.
  folder.sync()

  var findings = Findings {}
  var edits = match take draft {
    :exact(given) => given
    :fitted(search) => {
      found = head.earliest_start(log.file, search)
      findings.start = found
      search.edits_for(found)
    }
    :undo(number) => {
      found = head.work_out_undo(log.file, number)
      findings.already_back = take found.already_back
      take found.edits
    }
  }

  published_size = head.index.size
  published_ending = head.index.ending_in(log.file)
  prepared = head.amend(log.file, edit edits)

  // A killed run or `recover` may have left unpublished bytes. Without this sync, a power cut could
  // bring back amendments that followed a damaged one, and they might then seem to follow this one.
  if log.size != published_size {
    keep_left_out(folder, log, published_size)
    log.cut_to(published_size)
    log.sync()
  }

  log.add(prepared.appended)
  log.sync()
  save_head(folder, head)

  // A restore just before the cut or the add leaves the amendment in place, but after another log.
  require_in_log(folder, published_ending, end: published_size)
  require_in_log(folder, prepared.appended, end: head.index.size)
  (findings, prepared.receipt)
}

// Fails with `changed` if a restore has taken these bytes out of the log. It opens the log again,
// since that may be another file by now.
fn require_in_log(folder: io.Folder, expected: [u8], end: Size) {
  claim never uses files except [files.read]
  claim if succeeds {
    any io.Folder.open(within, name) returned log {
      within.name == folder.name and name == log_name and every contents: List<u8> {
        if io.holds(log.name, contents) and not expected.is_empty() {
          end <= contents.size and contents[..end].ends_with(expected)
        }
      }
    }
  }

  found = folder.open(log_name).read_exact(end - expected.size, expected.size) catch cause {
    if cause.reason is not :missing { fail Unconfirmed { cause } }
    none
  }

  if found != expected { fail folder.error(log_name, :changed) }
}
