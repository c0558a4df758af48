// A plan in a folder of two files. `amendments` is the log. `snapshots` holds the head: the
// snapshots, and an index of the part of the log that they were computed from.
//
// An amendment is appended to the log and synced, and then the head is replaced in one step. That
// step publishes the amendment and its snapshots together, since no answer comes from past what the
// head describes. For the same reason, readers need no lock.
//
// A command opens the folder once, and stays with it even if its path comes to lead elsewhere.
part store/head, store/opening, store/logged_plan, store/amending, store/publishing, store/left_out
part store/fitting, store/undoing, store/verifying, store/recovering, proofs/store

import bytes { Bytes }
import crc
import io
import ./amendments { Index, fits_in_a_list, one_group_for_each_interval }
import ./edits {
  Conflict, Edit, Split, activities_after, all_apply, apply_at, apply_tick_by_tick, edits_at,
  is_by_time, is_plan_of, same_edits_same_tick, same_ticks_same_plan, sort_by_time,
}
import ./fit { NoFit, fitting_edits_keep_rules, is_earliest, keeps_rules, never_fits }
import ./output
import ./replay { Snapshot, activities_at, agree, full_replay }
import ./report { Outcome, Report, outcomes_between }
import ./rover { Activity, ActivityTime, Rover, State, Time, largest }
import ./search { Search }
import ./timeline {
  Interval, Plan, Stretch, Timeline, Unreadable, Version, are_in_order, cover_changes,
  differ_only_at, interval_end,
}
import ./undo {
  AlreadyBack, AmendmentNumber, NoUndo, Undo, excerpt_is_enough, is_already_back_of, is_excerpt,
  is_undo_of,
}

const head_name = "snapshots"
const log_name = "amendments"

// The plan as it was when it was opened, whatever is published later.
pub type Store { head: Head, log: io.File }

// The disk failed as the head was being replaced, which may have been after the new one took its
// place.
pub data Unconfirmed { cause: io.Error }

// Whether a command failed because the plan's files were overwritten while it ran. Writers take
// turns, so that's the work of a restore, which takes none. std's file calls report it as
// `:changed`, and the store's own checks use the same reason, so that callers have one case to
// test.
pub fn shows_a_restore(cause: io.Error) -> Bool { cause.reason is :changed }

pub fn Store.state_at(self, time: Time) -> State {
  claim never uses files except [files.read]
  claim if succeeds {
    every contents: List<u8>, history: List<Edit>, plan: List<Activity> {
      if @head.is_right(contents, history, plan) and io.holds(@log.name, contents) {
        result == full_replay(@head.timeline.rover, plan, time)
      }
    }
  }

  with Plan = LoggedPlan { index: @head.index, log: @log } { @head.timeline.state_at(time) }
}

// Returns the activities from `first` to `last`, and whether each is possible.
pub fn Store.outcomes(self, first: ActivityTime, last: Time) -> List<Outcome> {
  claim never uses files except [files.read]
  claim if succeeds and first <= last {
    every contents: List<u8>, history: List<Edit>, plan: List<Activity> {
      if @head.is_right(contents, history, plan) and io.holds(@log.name, contents) {
        result == outcomes_between(@head.timeline.rover, plan, first - 1, last)
      }
    }
  }

  start = Snapshot { time: first - 1, state: @state_at(first - 1) }
  stretch = with Plan = LoggedPlan { index: @head.index, log: @log } {
    Plan.between(:published, start.time, last)
  }

  report.outcomes(@head.timeline.rover, start, stretch)
}

// Returns each amendment's edits, oldest first.
pub fn Store.history(self) -> List<List<Edit>> { @head.index.history(@log) }
