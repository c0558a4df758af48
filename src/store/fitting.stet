// Searching a saved plan for where a sequence fits, and saving it there.
part of store

pub data SavedFit { receipt: Receipt, start: ActivityTime }

// Returns the earliest start that fits, and what saving the sequence there would change.
pub fn Store.fit(self, search: Search) -> (ActivityTime, Report) {
  claim never uses files except [files.read]
  claim every contents: List<u8>, history: List<Edit>, plan: List<Activity> {
    if @head.is_right(contents, history, plan) and io.holds(@log.name, contents) {
      if succeeds {
        is_earliest(@head.timeline.rover, plan, search, result.0)
          and every amended: List<Activity> {
            if is_plan_of(amended, history + search.edits_at(result.0)) {
              result.1.is_exact(@head.timeline.rover, plan, amended)
            }
          }
      } else if fails NoFit(_) {
        never_fits(@head.timeline.rover, plan, search)
      }
    }
  }

  start = @head.earliest_start(@log, search)
  var head = copy @head, edits = search.edits_for(start)
  (start, head.amend(@log, edit edits).receipt.report)
}

// Saves the sequence at the earliest start that fits.
pub fn save_fit(path: Path, search: Search) -> SavedFit {
  claim open_writer.calls.size <= 1 and Writer.publish.calls.size <= 1
  claim before refuse_conflicts(_, _, _) { io.Folder.sync returned _ }

  // The sequence goes where a search of the writer's own head put it, so no other edit comes
  // between.
  claim before Writer.publish(writer, given) {
    writer.was_opened_at(path)
      and any Head.earliest_start(searched, log, asked) returned start {
        searched == writer.head
          and log.name == writer.log.file.name
          and asked == search
          and given == search.edits_at(start)
      }
  }

  claim if succeeds {
    last Head.earliest_start returned start and result.start == start
  }

  claim if succeeds {
    last Writer.publish returned receipt and result.receipt == receipt
  }

  claim never uses files except [files.read, open_writer, Writer.publish]

  writer = open_writer(path)
  start = writer.head.earliest_start(writer.log.file, search)
  SavedFit { receipt: writer.publish(search.edits_for(start)), start }
}

// Fails with a Conflict if a withdrawal doesn't apply.
fn Head.earliest_start(self, log: io.File, search: Search) -> ActivityTime {
  claim never uses files except [files.read]
  claim every contents: List<u8>, history: List<Edit>, plan: List<Activity> {
    if @is_right(contents, history, plan) and io.holds(log.name, contents) {
      (if succeeds { is_earliest(@timeline.rover, plan, search, result) })
        and (if fails NoFit(_) { never_fits(@timeline.rover, plan, search) })
        and if all_apply(history + search.withdrawals) { never fails Conflict } else { fails }
    }
  }

  // The plan that the edits really leave has lost no possible activity, and gained no impossible
  // one.
  claim if succeeds {
    every contents: List<u8>, history: List<Edit>, plan: List<Activity>, amended: List<Activity> {
      if @is_right(contents, history, plan)
          and io.holds(log.name, contents)
          and is_plan_of(amended, history + search.edits_at(result)) {
        keeps_rules(@timeline.rover, plan, amended, search.inserted_at(result), search.reserve)
      }
    }
  } by {
    fitting_edits_keep_rules(@timeline.rover, history, plan, amended, search, result)
  }

  var withdrawals = copy search.withdrawals
  sort_by_time(edit withdrawals)
  proof sorting_keeps_conflicts(search.withdrawals, withdrawals)
  refuse_conflicts(self, log, withdrawals)

  time = search.first_tick() - 1
  (state, plan) = with Plan = LoggedPlan { index: @index, log } {
    (@timeline.state_at(time), Plan.between(:published, time, largest))
  }

  fit.earliest_start(@timeline.rover, Snapshot { time, state }, plan, search)
}
