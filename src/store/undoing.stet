// Finding an amendment in a saved plan, and saving its undo.
part of store

pub data SavedUndo { receipt: Receipt, already_back: AlreadyBack }

// Takes back an amendment, by saving another.
pub fn save_undo(path: Path, number: AmendmentNumber) -> SavedUndo {
  claim open_writer.calls.size <= 1 and Writer.publish.calls.size <= 1
  claim before refuse_conflicts(_, _, _) { io.Folder.sync returned _ }

  // The undo is worked out from the writer's own head, so no other edit comes between.
  claim before Writer.publish(writer, given) {
    writer.was_opened_at(path)
      and any Head.work_out_undo(checked, log, asked) returned found {
        checked == writer.head
          and log.name == writer.log.file.name
          and asked == number
          and given == found.edits
      }
  }

  claim if succeeds {
    last Head.work_out_undo returned found and result.already_back == found.already_back
  }

  claim if succeeds {
    last Writer.publish returned receipt and result.receipt == receipt
  }

  claim never uses files except [files.read, open_writer, Writer.publish]

  writer = open_writer(path)
  Undo { edits, already_back } = writer.head.work_out_undo(writer.log.file, number)
  SavedUndo { receipt: writer.publish(edits), already_back }
}

fn Head.work_out_undo(self, log: io.File, number: AmendmentNumber) -> Undo {
  claim never uses files except [files.read]
  claim before Index.split_at(index, file, asked) {
    index == @index and file.name == log.name and asked == number <= @index.count
  }

  // That `split_at` gives an excerpt of the history is only tested.
  claim if succeeds {
    not result.edits.is_empty() and last Index.split_at returned split and every whole: Split {
      if is_excerpt(split, whole) {
        is_undo_of(result.edits, whole) and is_already_back_of(result.already_back, whole)
      }
    }
  }

  claim if fails NoUndo(refusal) {
    if number > @index.count {
      refusal.reason is :no_such_amendment
    } else {
      last Index.split_at returned split and every whole: Split {
        if is_excerpt(split, whole) { refusal.reason.holds_of(whole) }
      }
    }
  }

  if number > @index.count { fail NoUndo { number, reason: :no_such_amendment } }
  split = @index.split_at(log, number)
  prove every whole: Split {
    if is_excerpt(split, whole) {
      (every edits: List<Edit> {
        if is_undo_of(edits, split) { is_undo_of(edits, whole) }
      })
        and (every listed: AlreadyBack {
          if is_already_back_of(listed, split) { is_already_back_of(listed, whole) }
        })
        and every reason: undo.Reason {
          if reason.holds_of(split) { reason.holds_of(whole) }
        }
    }
  } by {
    excerpt_is_enough(split, whole)
  }

  undo.work_out(number, split)
}
