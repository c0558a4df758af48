// Finding an amendment in a saved plan, and saving its undo.
part of store

// Takes back an amendment, by saving another.
pub fn save_undo(path: Path, number: AmendmentNumber) -> (Receipt, AlreadyBack) {
  claim before publish(to, draft) { to.display() == path.display() and draft == :undo(number) }
  claim publish.calls.size <= 1
  claim if succeeds {
    last publish returned saved and result == (saved.1, saved.0.already_back)
  }

  claim never uses files except [publish]

  (findings, receipt) = publish(path, :undo(number))
  (receipt, findings.already_back)
}

fn Head.work_out_undo(self, log: io.File, number: AmendmentNumber) -> Undo {
  claim never uses files except [files.read]
  claim before Index.split_at(index, file, asked) {
    index == @index and file.name == log.name and asked == number <= @index.count
  }

  // That `split_at` gives an excerpt of the history is only tested.
  claim if succeeds {
    not result.edits.is_empty() and last Index.split_at returned split and every whole: Split {
      if is_excerpt(split, whole) {
        is_undo_of(result.edits, whole) and is_already_back_of(result.already_back, whole)
      }
    }
  }

  claim if fails NoUndo(refusal) {
    if number > @index.count {
      refusal.reason is :no_such_amendment
    } else {
      last Index.split_at returned split and every whole: Split {
        if is_excerpt(split, whole) { refusal.reason.holds_of(whole) }
      }
    }
  }

  if number > @index.count { fail NoUndo { number, reason: :no_such_amendment } }
  split = @index.split_at(log, number)
  prove every whole: Split {
    if is_excerpt(split, whole) {
      (every edits: List<Edit> {
        if is_undo_of(edits, split) { is_undo_of(edits, whole) }
      })
        and (every listed: AlreadyBack {
          if is_already_back_of(listed, split) { is_already_back_of(listed, whole) }
        })
        and every reason: undo.Reason {
          if reason.holds_of(split) { reason.holds_of(whole) }
        }
    }
  } by {
    excerpt_is_enough(split, whole)
  }

  undo.work_out(number, split)
}
