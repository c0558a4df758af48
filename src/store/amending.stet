// Working out an amendment. Nothing here writes to a file.
part of store

pub data Receipt { number: Size, report: Report, replayed: List<Stretch>, snapshot_count: Size }

// An amendment that has been worked out, and the bytes that it adds to the log.
data Prepared { appended: List<u8>, receipt: Receipt }

// Works out an amendment without writing anything, and leaves the edits in the order they're
// logged.
fn Head.amend(edit self, log: io.File, edit edits: List<Edit>) -> Prepared {
  claim never uses files except [files.read]

  // A head that's right stays right once the bytes are appended, and the report is exact.
  claim if succeeds {
    every contents: List<u8>, history: List<Edit>, published: List<Activity>, amended: List<Activity> {
      if (old self).is_right(contents, history, published)
          and io.holds(log.name, contents)
          and is_plan_of(amended, history + old edits) {
        old @index.size <= contents.size
          and @is_right(contents[..old @index.size] + result.appended, history + edits, amended)
          and result.receipt.report.is_exact(@timeline.rover, published, amended)
          and every stretch in result.receipt.replayed {
            stretch.matches(@timeline.rover, published, amended)
          }
      }
    }
  }

  // It replays what these edits call for, and no more.
  claim if succeeds {
    @timeline.calls_for(result.receipt.replayed, edits.map(change => change.time()))
  }

  claim if succeeds {
    @timeline.rover == old @timeline.rover
      and @timeline.interval == old @timeline.interval
      and @index.size == old @index.size + result.appended.size
      and result.receipt.number == @index.count == old @index.count + 1
  }

  // An edit that doesn't apply is refused, and no other is taken for a conflict.
  claim every contents: List<u8>, history: List<Edit>, published: List<Activity> {
    if (old self).is_right(contents, history, published) and io.holds(log.name, contents) {
      if all_apply(history + old edits) { never fails Conflict } else { fails }
    }
  }

  replayed = @replay_edits(log, edit edits)
  plan = LoggedPlan { index: @index, log, draft: edits }
  changes = plan.compare(@timeline.rover, replayed)
  appended = @index.add_amendment(edits)
  receipt = Receipt {
    number: @index.count,
    report: changes,
    replayed,
    snapshot_count: @timeline.snapshots.size,
  }

  Prepared { appended, receipt }
}

// Sorts the edits by time, checks that they apply and brings the snapshots up to date with them.
// Returns the stretches that it replayed. The caller has to add the edits to the index.
fn Head.replay_edits(edit self, log: io.File, edit edits: List<Edit>) -> List<Stretch> {
  sort_by_time(edit edits)
  proof sorting_keeps_conflicts(old edits, edits)
  refuse_conflicts(self, log, edits)
  edited = edits.map(change => change.time())
  proof plans_differ_only_where_edited(old edits, edits, edited)
  plan = LoggedPlan { index: @index, log, draft: edits }
  plan.amend_timeline(edit @timeline, edited)
}

// Fails with a Conflict unless every edit applies. They are in order of time.
fn refuse_conflicts(head: Head, log: io.File, edits: [Edit]) {
  proved require is_by_time(edits)
  claim every contents: List<u8>, history: List<Edit> {
    if head.index.describes(contents, history)
        and io.holds(log.name, contents)
        and all_apply(history) {
      if all_apply(history + edits) { never fails Conflict } else { fails }
    }
  }

  groups = edits.chunks_by(change => interval_end(head.timeline.interval, change.time()))
  proof one_group_for_each_interval(edits, head.timeline.interval)
  for done, group in groups {
    invariant every contents: List<u8>, history: List<Edit> {
      if head.index.describes(contents, history)
          and io.holds(log.name, contents)
          and all_apply(history) {
        are_checked(groups[..done].flat_map(checked => checked), history + edits)
      }
    }

    earlier = head.index.edits_between(log, group[0].time() - 1, group[group.size - 1].time())
    prove every contents: List<u8>, history: List<Edit> {
      if head.index.describes(contents, history)
          and io.holds(log.name, contents)
          and all_apply(history) {
        if all_apply(earlier + group) {
          are_checked(group, history + edits)
        } else {
          not all_apply(history + edits)
        }
      }
    } by {
      group_is_a_period(edits, head.timeline.interval, done)
      period_settles_its_ticks(history, edits, earlier, group)
    }

    _ = activities_after(earlier + group)
  }

  prove every history: List<Edit> {
    if all_apply(history) and are_checked(edits, history + edits) { all_apply(history + edits) }
  } by {
    checked_edits_apply(history, edits)
  }
}
