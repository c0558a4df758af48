// A plan in a folder of two files. `amendments` is the log. `snapshots` holds the head: the
// snapshots, and an index of the part of the log that they were computed from.
//
// An amendment is appended to the log and synced, and then the head is replaced in one step. That
// step publishes the amendment and its snapshots together, since no answer comes from past what the
// head describes. For the same reason, readers need no lock.
//
// A command opens the folder once, and stays with it even if its path comes to lead elsewhere.
part proofs/store

import bytes { Bytes }
import crc
import io
import system
import ./amendments { Index, fits_in_a_list, one_group_for_each_interval }
import ./edits {
  Conflict, Edit, Split, activities_after, all_apply, apply_at, apply_tick_by_tick, edits_at,
  is_by_time, is_plan_of, same_edits_same_tick, same_ticks_same_plan, sort_by_time,
}
import ./fit { NoFit, fitting_edits_keep_rules, is_earliest, keeps_rules, never_fits }
import ./replay { Snapshot, activities_at, agree, full_replay }
import ./report { Outcome, Report, outcomes_between }
import ./rover { Activity, ActivityTime, Rover, State, Time, largest }
import ./search { Search }
import ./timeline {
  Interval, Plan, Stretch, Timeline, Unreadable, Version, are_in_order, cover_changes,
  differ_only_at, interval_end,
}
import ./undo {
  AlreadyBack, AmendmentNumber, NoUndo, Undo, excerpt_is_enough, is_already_back_of, is_excerpt,
  is_undo_of,
}

data Head { timeline: Timeline, index: Index }
Head is Bytes { is_saved = true }

// The plan as it was when it was opened, whatever is published later.
pub type Store { head: Head, log: io.File }

pub data Receipt { number: Size, report: Report, replayed: List<Stretch>, snapshot_count: Size }

// What a writer is to save: these edits, a sequence at the earliest start that fits, or an undo.
type Draft = exact(List<Edit>) | fitted(Search) | undo(AmendmentNumber)

// What a search or an undo found, besides its edits.
data Findings { start: ActivityTime? = none, already_back: AlreadyBack = [] }

// An amendment that has been worked out, and the bytes that it adds to the log.
data Prepared { appended: List<u8>, receipt: Receipt }

pub data Totals { amendments: Size, activities: Size, snapshots: Size }

// `left_out` is how many bytes the log has after the amendments that are published.
pub data Summary { totals: Totals, left_out: Size }

// The settings that `recover` was given. It needs them just if the head can't be read.
pub type Settings = absent | incomplete | complete(Rover, Interval)
pub type SettingsProblem = needed | unwanted

pub type FolderProblem = has_no_plan | has_plan | has_old_snapshots

// The disk failed as the head was being replaced, which may have been after the new one took its
// place.
pub data Unconfirmed { cause: io.Error }

// Reads a plan from the log. `draft` has the edits that aren't published yet, in order of time.
type LoggedPlan { index: read Index, log: read io.File, draft: [Edit] = [] }
  claim is_by_time(@draft)

// What `create` establishes and every amendment keeps: the log holds the edits in `history`, those
// leave `plan`, and the snapshots equal a full replay of it.
spec fn Head.is_right(self, log: [u8], history: [Edit], plan: [Activity]) -> Bool {
  @index.describes(log, history)
    and all_apply(history)
    and is_plan_of(plan, history)
    and @timeline.matches(plan)
    and @timeline.reaches_end_of(plan)
}

// Whatever a killed run leaves after the published part of the log, the published head stays right.
claim every head: Head, log: List<u8>, left: List<u8>, history: List<Edit>, plan: List<Activity> {
  if head.is_right(log, history, plan) {
    head.index.size <= log.size and head.is_right(log[..head.index.size] + left, history, plan)
  }
}

// Whether these are the two versions of the plan, if the log's bytes are `contents`.
spec fn LoggedPlan.has(
  self,
  contents: [u8],
  history: [Edit],
  published: [Activity],
  amended: [Activity],
) -> Bool {
  opaque
  @index.describes(contents, history)
    and is_plan_of(published, history)
    and is_plan_of(amended, history + @draft)
}

LoggedPlan is Plan {
  fn between(self, version: Version, start: Time, end: Time) -> List<Activity> {
    claim if succeeds {
      every contents: List<u8>, history: List<Edit>, published: List<Activity>, amended: List<Activity> {
        if @has(contents, history, published, amended) and io.holds(@log.name, contents) {
          if version is :published {
            agree(result, published, start, end)
          } else {
            agree(result, amended, start, end)
          }
        }
      }
    }

    var edits = @index.edits_between(@log, start, end)
    if version is :amended {
      first = @draft.partition_point(change => change.time() <= start)
      after = @draft.partition_point(change => change.time() <= end)
      edits.extend(@draft[first..after])
      proof period_is_a_slice(@draft, first, after, start, end)
    }

    spec found = edits
    spec added = if version is :amended { @draft } else { [] }
    activities = logged_activities(edits)
    prove every contents: List<u8>, history: List<Edit>, plan: List<Activity> {
      if @index.describes(contents, history)
          and io.holds(@log.name, contents)
          and is_plan_of(plan, history + added) {
        agree(activities, plan, start, end)
      }
    } by {
      prove every time in start + 1..=end {
        activities_at(activities, time) == activities_at(plan, time)
      } by {
        same_edits_same_tick(activities, found, plan, history + added, time)
      }
    }

    activities
  }
}

fn LoggedPlan.amend_timeline(
  self,
  edit timeline: Timeline,
  edited: [ActivityTime],
) -> List<Stretch> {
  proved require edited.is_sorted()
  claim if succeeds {
    every contents: List<u8>, history: List<Edit>, published: List<Activity>, amended: List<Activity> {
      if @has(contents, history, published, amended)
          and io.holds(@log.name, contents)
          and (old timeline).matches(published)
          and (old timeline).reaches_end_of(published)
          and differ_only_at(edited, published, amended) {
        timeline.matches(amended)
          and timeline.reaches_end_of(amended)
          and cover_changes(result, timeline.rover, published, amended, largest)
          and every stretch in result { stretch.matches(timeline.rover, published, amended) }
      }
    }
  }

  claim if succeeds {
    are_in_order(result) and timeline.rover == old timeline.rover
  }

  claim if succeeds { timeline.calls_for(result, edited) }

  with Plan = self { timeline.amend(edited) }
}

fn LoggedPlan.compare(self, rover: Rover, stretches: [Stretch]) -> Report {
  proved require are_in_order(stretches)
  claim if succeeds {
    every contents: List<u8>, history: List<Edit>, published: List<Activity>, amended: List<Activity> {
      if @has(contents, history, published, amended)
          and io.holds(@log.name, contents)
          and cover_changes(stretches, rover, published, amended, largest)
          and every stretch in stretches { stretch.matches(rover, published, amended) } {
        result.is_exact(rover, published, amended)
      }
    }
  }

  with Plan = self { report.compare(rover, stretches) }
}

fn logged_activities(take edits: List<Edit>) -> List<Activity> {
  activities_after(edits) catch conflict { fail contradiction(conflict) }
}

// An edit is checked before it's logged, so a conflict in the log isn't the planner's mistake.
fn contradiction(conflict: Conflict) -> Unreadable {
  Unreadable { reason: "the log contradicts itself: {conflict.message()}" }
}

fn Head.new(rover: Rover, interval: Interval) -> Head {
  Head { timeline: Timeline.new(rover, interval), index: Index.new(interval) }
}

const head_name = "snapshots"
const log_name = "amendments"

pub fn create(path: Path, rover: Rover, interval: Interval) {
  // It starts an empty plan, and never over another one.
  claim before save_head(to, head) {
    (any io.Folder.open_or_create(opened) returned folder {
      opened.display() == path.display() and to.name == folder.name
    })
      and head.is_right([], [], [])
      and head.timeline.rover == rover
      and head.timeline.interval == interval
      and (any io.Folder.open_appender returned log { log.size == 0 })
      and last io.Folder.exists returned false
      and io.Appender.sync returned _
  }

  claim if succeeds { save_head returned _ }
  claim never uses files except [
    files.read,
    io.Folder.open_or_create,
    io.Folder.open_appender,
    io.Appender.sync,
    save_head,
  ]

  folder = io.Folder.open_or_create(path)

  // Taking a turn creates the log, so look for a plan before that as well as after.
  if folder.exists(head_name) { fail FolderProblem.has_plan }
  var log = folder.open_appender(log_name)

  // A log that has lost its head mustn't be taken for an empty plan, which would erase it.
  if log.size > 0 or folder.exists(head_name) { fail FolderProblem.has_plan }
  log.sync()
  save_head(folder, Head.new(rover, interval))
}

pub fn open(path: Path) -> Store {
  claim if succeeds {
    any open_in returned opened {
      result.head == opened.head and result.log.name == opened.log.name
    }
  }

  open_in(folder_to_read(path))
}

fn open_in(folder: io.Folder) -> Store {
  claim if succeeds { last load_head returned loaded and result.head == loaded }
  claim if succeeds {
    any Index.require_own_log(index, file) returned _ {
      index == result.head.index and file.name == result.log.name
    }
  }

  claim if succeeds {
    any Index.is_outdated(index, file) returned is_outdated {
      not is_outdated and index == result.head.index and file.name == result.log.name
    }
  }

  require_plan(folder)
  loop {
    head = load_head(folder)
    log = folder.open(log_name)
    head.index.require_own_log(log)
    if not head.index.is_outdated(log) { return Store { head, log } }

    // Writers may have overtaken this reader, but then they've replaced the head too.
    if load_head(folder) == head { fail FolderProblem.has_old_snapshots }
  }
}

// Makes all of the edits, in order, or none of them.
pub fn amend(path: Path, take edits: List<Edit>) -> Receipt {
  claim before publish(to, draft) { to.display() == path.display() and draft == :exact(edits) }
  claim publish.calls.size <= 1
  claim if succeeds { last publish returned saved and result == saved.1 }
  claim never uses files except [publish]

  publish(path, :exact(edits)).1
}

// Saves the sequence at the earliest start that fits, and returns that start.
pub fn save_fit(path: Path, take search: Search) -> (ActivityTime, Receipt) {
  claim before publish(to, draft) { to.display() == path.display() and draft == :fitted(search) }

  claim publish.calls.size <= 1
  claim if succeeds {
    last publish returned saved and saved.0.start == result.0 and saved.1 == result.1
  }

  claim never uses files except [publish]

  (findings, receipt) = publish(path, :fitted(search))
  (findings.start else panic("a sequence that's saved has a start"), receipt)
}

// Takes back an amendment, by saving another.
pub fn save_undo(path: Path, number: AmendmentNumber) -> (Receipt, AlreadyBack) {
  claim before publish(to, draft) { to.display() == path.display() and draft == :undo(number) }
  claim publish.calls.size <= 1
  claim if succeeds {
    last publish returned saved and result == (saved.1, saved.0.already_back)
  }

  claim never uses files except [publish]

  (findings, receipt) = publish(path, :undo(number))
  (receipt, findings.already_back)
}

// Saves one amendment.
fn publish(path: Path, take draft: Draft) -> (Findings, Receipt) {
  // The head is replaced only when its snapshots are up to date and its amendment is on the disk.
  claim before save_head(_, _) { Timeline.amend returned _ and io.Appender.sync returned _ }
  claim before save_head(_, _) { io.Appender.add returned _ }
  claim io.Appender.add.calls.size <= 1
  claim if succeeds { save_head returned _ }
  claim before refuse_conflicts(_, _, _) { io.Folder.sync returned _ }

  // It amends the published head with the given edits, once it's this writer's turn.
  claim before load_head(_) { io.Folder.open_appender returned _ }
  claim load_head.calls.size <= 1 and Head.amend.calls.size <= 1
  claim before Head.amend(head, file, given) {
    (last load_head returned loaded and head == loaded)
      and (if draft is :exact(edits) { given == edits })
      and (any io.Folder.open_appender returned log { log.file.name == file.name })
      and not (io.Appender.cut_to called or io.Appender.add called)
  }

  // A sequence goes where a search of that same head put it, so no other edit comes between.
  claim before Head.amend(head, file, given) {
    if draft is :fitted(search) {
      any Head.earliest_start(searched, log, asked) returned start {
        searched == head
          and log.name == file.name
          and asked == search
          and given == search.edits_at(start)
      }
    }
  }

  claim if succeeds and draft is :fitted(_) {
    last Head.earliest_start returned start and result.0.start == start
  }

  // An undo is worked out from that same head too.
  claim before Head.amend(head, file, given) {
    if draft is :undo(number) {
      any Head.work_out_undo(checked, log, asked) returned found {
        checked == head and log.name == file.name and asked == number and given == found.edits
      }
    }
  }

  claim if succeeds and draft is :undo(_) {
    last Head.work_out_undo returned found and result.0.already_back == found.already_back
  }

  // Nothing is cut or added on the word of a head that hasn't been checked against this log.
  claim before Head.amend(head, file, _) {
    any Index.require_own_log(index, checked) returned _ {
      index == head.index and checked.name == file.name
    }
  }

  // Nor on the word of one that's missing saved amendments.
  claim before Head.amend(head, file, _) {
    any Index.is_outdated(index, checked) returned is_outdated {
      not is_outdated and index == head.index and checked.name == file.name
    }
  }

  claim before io.Folder.save_new(_, _, _, _, _) { Head.amend returned _ }
  claim before io.Appender.cut_to(_, _) { Head.amend returned _ }

  // The log is never cut below its published size, and the amendment's bytes go just after that.
  claim before io.Appender.cut_to(_, size) {
    (last load_head returned loaded and size == loaded.index.size) and not io.Appender.add called
  }

  // Whatever is cut has first been kept.
  claim before io.Appender.cut_to(log, size) {
    any keep_left_out(_, copied, start) returned _ {
      copied.file.name == log.file.name and copied.size == log.size and start == size
    }
  }

  claim before io.Appender.add(log, data) {
    (last load_head returned loaded and log.size == loaded.index.size)
      and (last Head.amend returned prepared and data == prepared.appended)
  }

  // The head that's saved is the amended one, and the log that was synced has just its bytes.
  claim before save_head(to, head) {
    (any io.Folder.open_to_edit(opened) returned folder {
      opened.display() == path.display() and to.name == folder.name
    })
      and any Head.amend(amended, _, _) returned prepared {
        head == amended and any io.Appender.sync(log) returned _ {
          log.added == prepared.appended and log.synced_size == head.index.size
        }
      }
  }

  // A restore takes no turn. So it succeeds only if, once the head is replaced, the log has the
  // amendment's bytes where the head says.
  claim if succeeds {
    last Head.amend returned prepared and after save_head(to, head) returned _ {
      any require_in_log(within, expected, end) returned _ {
        within.name == to.name and expected == prepared.appended and end == head.index.size
      }
    }
  }

  claim if succeeds {
    last Head.amend returned prepared and result.1 == prepared.receipt
  }

  claim never uses files except [
    files.read,
    io.Folder.open_to_edit,
    io.Folder.open_appender,
    io.Folder.sync,
    io.Folder.save_new,
    io.Appender.cut_to,
    io.Appender.add,
    io.Appender.sync,
    save_head,
  ]

  folder = io.Folder.open_to_edit(path) catch io.Error { reason: :missing | :not_folder, .. } {
    fail FolderProblem.has_no_plan
  }

  require_plan(folder)
  var log = take_turn(folder)
  var head = load_head(folder)
  head.index.require_own_log(log.file)
  if head.index.is_outdated(log.file) { fail FolderProblem.has_old_snapshots }

  // A run that was killed may not have synced its head. A retry is about to be told that its
  // activity is already planned, and a power cut mustn't leave the head two amendments behind.
  folder.sync()

  var findings = Findings {}
  var edits = match take draft {
    :exact(given) => given
    :fitted(search) => {
      found = head.earliest_start(log.file, search)
      findings.start = found
      search.edits_for(found)
    }
    :undo(number) => {
      found = head.work_out_undo(log.file, number)
      findings.already_back = take found.already_back
      take found.edits
    }
  }

  published_size = head.index.size
  published_ending = head.index.ending_in(log.file)
  prepared = head.amend(log.file, edit edits)

  // A killed run or `recover` may have left unpublished bytes. Without this sync, a power cut could
  // bring back amendments that followed a damaged one, and they might then seem to follow this one.
  if log.size != published_size {
    keep_left_out(folder, log, published_size)
    log.cut_to(published_size)
    log.sync()
  }

  log.add(prepared.appended)
  log.sync()
  save_head(folder, head)

  // A restore just before the cut or the add leaves the amendment in place, but after another log.
  require_in_log(folder, published_ending, end: published_size)
  require_in_log(folder, prepared.appended, end: head.index.size)
  (findings, prepared.receipt)
}

// Fails with `changed` if a restore has taken these bytes out of the log. It opens the log again,
// since that may be another file by now.
fn require_in_log(folder: io.Folder, expected: [u8], end: Size) {
  claim never uses files except [files.read]
  claim if succeeds {
    any io.Folder.open(within, name) returned log {
      within.name == folder.name and name == log_name and every contents: List<u8> {
        if io.holds(log.name, contents) and not expected.is_empty() {
          end <= contents.size and contents[..end].ends_with(expected)
        }
      }
    }
  }

  found = folder.open(log_name).read_exact(end - expected.size, expected.size) catch cause {
    if cause.reason is not :missing { fail Unconfirmed { cause } }
    none
  }

  if found != expected { fail folder.error(log_name, :changed) }
}

// Copies the log's bytes from `start` on to a new file, since they may be saved amendments. It says
// so at once, because only that message has `start`, and the edit may yet fail or be killed.
fn keep_left_out(folder: io.Folder, log: io.Appender, start: Size) {
  // The new file has just those bytes, and survives a power cut.
  claim if succeeds {
    any read_between(file, from, to) returned found {
      file.name == log.file.name
        and from == start
        and to == log.size
        and any io.Folder.save_new(within, _, kept, _, durable) returned _ {
          within.name == folder.name and kept == found and durable
        }
    }
  }

  left_out = read_between(log.file, start, log.size)
  var number = 1
  while folder.exists("left-out-{number}") { number += 1 }
  name = "left-out-{number}"
  folder.save_new(name, left_out)

  path = system.unquoted_line(folder.name_of(name))
  Log.line("replan: kept the log's left-out bytes, from byte {start} on, in {path}")
}

fn read_between(log: io.File, start: Size, end: Size) -> List<u8> {
  claim never uses files except [files.read]
  claim every contents: List<u8> {
    if succeeds and io.holds(log.name, contents) and start < end {
      end <= contents.size and result == contents[start..end]
    }
  }

  log.read_exact(start, end - start) else fail log.error(:changed)
}

// Works out an amendment without writing anything, and leaves the edits in the order they're
// logged.
fn Head.amend(edit self, log: io.File, edit edits: List<Edit>) -> Prepared {
  claim never uses files except [files.read]

  // A head that's right stays right once the bytes are appended, and the report is exact.
  claim if succeeds {
    every contents: List<u8>, history: List<Edit>, published: List<Activity>, amended: List<Activity> {
      if (old self).is_right(contents, history, published)
          and io.holds(log.name, contents)
          and is_plan_of(amended, history + old edits) {
        old @index.size <= contents.size
          and @is_right(contents[..old @index.size] + result.appended, history + edits, amended)
          and result.receipt.report.is_exact(@timeline.rover, published, amended)
          and every stretch in result.receipt.replayed {
            stretch.matches(@timeline.rover, published, amended)
          }
      }
    }
  }

  // It replays what these edits call for, and no more.
  claim if succeeds {
    @timeline.calls_for(result.receipt.replayed, edits.map(change => change.time()))
  }

  claim if succeeds {
    @timeline.rover == old @timeline.rover
      and @timeline.interval == old @timeline.interval
      and @index.size == old @index.size + result.appended.size
      and result.receipt.number == @index.count == old @index.count + 1
  }

  // An edit that doesn't apply is refused, and no other is taken for a conflict.
  claim every contents: List<u8>, history: List<Edit>, published: List<Activity> {
    if (old self).is_right(contents, history, published) and io.holds(log.name, contents) {
      if all_apply(history + old edits) { never fails Conflict } else { fails }
    }
  }

  sort_by_time(edit edits)
  proof sorting_keeps_conflicts(old edits, edits)
  refuse_conflicts(self, log, edits)
  edited = edits.map(change => change.time())
  proof plans_differ_only_where_edited(old edits, edits, edited)
  plan = LoggedPlan { index: @index, log, draft: edits }
  replayed = plan.amend_timeline(edit @timeline, edited)
  changes = plan.compare(@timeline.rover, replayed)
  appended = @index.add_whole_amendment(edits)
  receipt = Receipt {
    number: @index.count,
    report: changes,
    replayed,
    snapshot_count: @timeline.snapshots.size,
  }

  Prepared { appended, receipt }
}

// Fails with a Conflict unless every edit applies. They are in order of time.
fn refuse_conflicts(head: Head, log: io.File, edits: [Edit]) {
  proved require is_by_time(edits)
  claim every contents: List<u8>, history: List<Edit> {
    if head.index.describes(contents, history)
        and io.holds(log.name, contents)
        and all_apply(history) {
      if all_apply(history + edits) { never fails Conflict } else { fails }
    }
  }

  groups = edits.chunks_by(change => interval_end(head.timeline.interval, change.time()))
  proof one_group_for_each_interval(edits, head.timeline.interval)
  for done, group in groups {
    invariant every contents: List<u8>, history: List<Edit> {
      if head.index.describes(contents, history)
          and io.holds(log.name, contents)
          and all_apply(history) {
        are_checked(groups[..done].flat_map(checked => checked), history + edits)
      }
    }

    earlier = head.index.edits_between(log, group[0].time() - 1, group[group.size - 1].time())
    prove every contents: List<u8>, history: List<Edit> {
      if head.index.describes(contents, history)
          and io.holds(log.name, contents)
          and all_apply(history) {
        if all_apply(earlier + group) {
          are_checked(group, history + edits)
        } else {
          not all_apply(history + edits)
        }
      }
    } by {
      group_is_a_period(edits, head.timeline.interval, done)
      period_settles_its_ticks(history, edits, earlier, group)
    }

    _ = activities_after(earlier + group)
  }

  prove every history: List<Edit> {
    if all_apply(history) and are_checked(edits, history + edits) { all_apply(history + edits) }
  } by {
    checked_edits_apply(history, edits)
  }
}

// Publishes every whole amendment in the log, up to the first that's partial or damaged.
pub fn recover(path: Path, settings: Settings) -> Summary {
  // It starts from the published head or an empty one, once it's this writer's turn.
  claim before readable_head(_) { io.Folder.open_appender returned _ }
  claim before starting_head(published, given) {
    given == settings and last readable_head returned loaded and published == loaded
  }

  claim before Head.catch_up(head, file) {
    (last starting_head returned start and head == start)
      and any Index.require_own_log(index, checked) returned _ {
        index == head.index and checked.name == file.name
      }
  }

  // It publishes in one step, when the head has caught up and been verified, and the log is synced.
  claim save_head.calls.size <= 1
  claim before save_head(to, head) {
    (any io.Folder.open_to_edit(opened) returned folder {
      opened.display() == path.display() and to.name == folder.name
    })
      and (any Head.catch_up(recovered, _) returned _ { head == recovered })
      and (any Head.verify(verified, _) returned _ { head == verified })
      and io.Appender.sync returned _
  }

  // It then checks that a restore hasn't replaced the log.
  claim if succeeds {
    after save_head(_, _) returned _ { require_in_log returned _ }
  }

  // It never changes the log.
  claim before io.Folder.open_appender(_, _, _, _, _, append_only) { append_only }
  claim never uses files except [
    files.read,
    io.Folder.open_to_edit,
    io.Folder.open_appender,
    io.Folder.sync,
    io.Appender.sync,
    save_head,
  ]

  folder = io.Folder.open_to_edit(path) catch e { fail io.error("{path}/{log_name}", e.reason) }
  var log = take_turn(folder, append_only: true)
  folder.sync()  // A run that was killed may not have synced its head.
  published = readable_head(folder)
  var head = starting_head(published, settings)
  head.index.require_own_log(log.file)
  _ = head.catch_up(log.file)
  left_out = Size.of(log.size - head.index.size) else fail log.file.error(:changed)
  ending = head.index.ending_in(log.file)
  totals = head.verify(log.file)
  if published != head {
    log.sync()  // An edit that was killed may not have synced its amendment.
    save_head(folder, head)
    require_in_log(folder, ending, end: head.index.size)
  }

  Summary { totals, left_out }
}

// Other writers wait until the result is dropped.
fn take_turn(folder: io.Folder, append_only: Bool = false) -> io.Appender {
  _ = folder.open(log_name)  // This fails if the log is missing, where a turn would create it.
  folder.open_appender(log_name, append_only: append_only)
}

// Returns none if the head is missing or damaged, but fails if the disk does.
fn readable_head(folder: io.Folder) -> Head? {
  load_head(folder) catch failure {
    match failure {
      Unreadable(_) | io.Error { reason: :missing, .. } => return none
      io.Error(cause) => fail cause
    }
  }
}

fn starting_head(published: Head?, settings: Settings) -> Head {
  claim if published is some(head) {
    if settings is :absent { succeeds and result == head } else { fails }
  } else if settings is :complete(rover, interval) {
    succeeds
      and result.is_right([], [], [])
      and result.timeline.rover == rover
      and result.timeline.interval == interval
  } else {
    fails
  }

  if published is some(head) {
    if settings is not :absent { fail SettingsProblem.unwanted }
    return head
  }

  :complete(rover, interval) = settings else fail SettingsProblem.needed
  Head.new(rover, interval)
}

// Takes in the whole amendments that follow this head's, and returns their edits. The snapshots
// don't depend on which amendment made an edit, so one replay does for them all.
fn Head.catch_up(edit self, log: io.File) -> List<Edit> {
  claim never uses files except [files.read]

  // A head that's right keeps every edit that it had, and is right with the ones that it adds.
  claim if succeeds {
    every contents: List<u8>, history: List<Edit>, published: List<Activity>, recovered: List<Activity> {
      if (old self).is_right(contents, history, published)
          and io.holds(log.name, contents)
          and fits_in_a_list(history + result)
          and is_plan_of(recovered, history + result) {
        @is_right(contents, history + result, recovered)
      }
    }
  }

  claim if succeeds {
    @timeline.rover == old @timeline.rover and @timeline.interval == old @timeline.interval
  }

  var index = @index
  added = index.catch_up(log)
  var edits = copy added
  sort_by_time(edit edits)
  proof sorting_keeps_conflicts(added, edits)
  refuse_conflicts(self, log, edits) catch Conflict(conflict) { fail contradiction(conflict) }
  edited = edits.map(change => change.time())
  proof plans_differ_only_where_edited(added, edits, edited)
  plan = LoggedPlan { index: @index, log, draft: edits }
  _ = plan.amend_timeline(edit @timeline, edited)
  @index = index
  added
}

pub fn Store.state_at(self, time: Time) -> State {
  claim never uses files except [files.read]
  claim if succeeds {
    every contents: List<u8>, history: List<Edit>, plan: List<Activity> {
      if @head.is_right(contents, history, plan) and io.holds(@log.name, contents) {
        result == full_replay(@head.timeline.rover, plan, time)
      }
    }
  }

  with Plan = LoggedPlan { index: @head.index, log: @log } { @head.timeline.state_at(time) }
}

// Returns the activities from `first` to `last`, and whether each is possible.
pub fn Store.outcomes(self, first: ActivityTime, last: Time) -> List<Outcome> {
  claim never uses files except [files.read]
  claim if succeeds and first <= last {
    every contents: List<u8>, history: List<Edit>, plan: List<Activity> {
      if @head.is_right(contents, history, plan) and io.holds(@log.name, contents) {
        result == outcomes_between(@head.timeline.rover, plan, first - 1, last)
      }
    }
  }

  start = Snapshot { time: first - 1, state: @state_at(first - 1) }
  stretch = with Plan = LoggedPlan { index: @head.index, log: @log } {
    Plan.between(:published, start.time, last)
  }

  report.outcomes(@head.timeline.rover, start, stretch)
}

// Returns the earliest start that fits, and what saving the sequence there would change.
pub fn Store.fit(self, search: Search) -> (ActivityTime, Report) {
  claim never uses files except [files.read]
  claim every contents: List<u8>, history: List<Edit>, plan: List<Activity> {
    if @head.is_right(contents, history, plan) and io.holds(@log.name, contents) {
      if succeeds {
        is_earliest(@head.timeline.rover, plan, search, result.0)
          and every amended: List<Activity> {
            if is_plan_of(amended, history + search.edits_at(result.0)) {
              result.1.is_exact(@head.timeline.rover, plan, amended)
            }
          }
      } else if fails NoFit(_) {
        never_fits(@head.timeline.rover, plan, search)
      }
    }
  }

  start = @head.earliest_start(@log, search)
  var head = copy @head, edits = search.edits_for(start)
  (start, head.amend(@log, edit edits).receipt.report)
}

// Fails with a Conflict if a withdrawal doesn't apply.
fn Head.earliest_start(self, log: io.File, search: Search) -> ActivityTime {
  claim never uses files except [files.read]
  claim every contents: List<u8>, history: List<Edit>, plan: List<Activity> {
    if @is_right(contents, history, plan) and io.holds(log.name, contents) {
      (if succeeds { is_earliest(@timeline.rover, plan, search, result) })
        and (if fails NoFit(_) { never_fits(@timeline.rover, plan, search) })
        and if all_apply(history + search.withdrawals) { never fails Conflict } else { fails }
    }
  }

  // The plan that the edits really leave has lost no possible activity, and gained no impossible
  // one.
  claim if succeeds {
    every contents: List<u8>, history: List<Edit>, plan: List<Activity>, amended: List<Activity> {
      if @is_right(contents, history, plan)
          and io.holds(log.name, contents)
          and is_plan_of(amended, history + search.edits_at(result)) {
        keeps_rules(@timeline.rover, plan, amended, search.inserted_at(result), search.reserve)
      }
    }
  } by {
    fitting_edits_keep_rules(@timeline.rover, history, plan, amended, search, result)
  }

  var withdrawals = copy search.withdrawals
  sort_by_time(edit withdrawals)
  proof sorting_keeps_conflicts(search.withdrawals, withdrawals)
  refuse_conflicts(self, log, withdrawals)

  time = search.first_tick() - 1
  (state, plan) = with Plan = LoggedPlan { index: @index, log } {
    (@timeline.state_at(time), Plan.between(:published, time, largest))
  }

  fit.earliest_start(@timeline.rover, Snapshot { time, state }, plan, search)
}

fn Head.work_out_undo(self, log: io.File, number: AmendmentNumber) -> Undo {
  claim never uses files except [files.read]
  claim before Index.split_at(index, file, asked) {
    index == @index and file.name == log.name and asked == number <= @index.count
  }

  // That `split_at` gives an excerpt of the history is only tested.
  claim if succeeds {
    not result.edits.is_empty() and last Index.split_at returned split and every whole: Split {
      if is_excerpt(split, whole) {
        is_undo_of(result.edits, whole) and is_already_back_of(result.already_back, whole)
      }
    }
  }

  claim if fails NoUndo(refusal) {
    if number > @index.count {
      refusal.reason is :no_such_amendment
    } else {
      last Index.split_at returned split and every whole: Split {
        if is_excerpt(split, whole) { refusal.reason.holds_of(whole) }
      }
    }
  }

  if number > @index.count { fail NoUndo { number, reason: :no_such_amendment } }
  split = @index.split_at(log, number)
  prove every whole: Split {
    if is_excerpt(split, whole) {
      (every edits: List<Edit> {
        if is_undo_of(edits, split) { is_undo_of(edits, whole) }
      })
        and (every listed: AlreadyBack {
          if is_already_back_of(listed, split) { is_already_back_of(listed, whole) }
        })
        and every reason: undo.Reason {
          if reason.holds_of(split) { reason.holds_of(whole) }
        }
    }
  } by {
    excerpt_is_enough(split, whole)
  }

  undo.work_out(number, split)
}

// Returns each amendment's edits, oldest first.
pub fn Store.history(self) -> List<List<Edit>> { @head.index.history(@log) }

pub fn Store.verify(self) -> Totals { @head.verify(@log) }

// Checks the plan, and counts the bytes that follow it in the log.
pub fn verify(path: Path) -> Summary {
  folder = folder_to_read(path)
  loop {
    store = open_in(folder)
    left_out = store.log.size() - store.head.index.size

    // Writers may have overtaken this reader and published those bytes.
    if left_out == 0 or (left_out > 0 and load_head(folder) == store.head) {
      return Summary { totals: store.verify(), left_out }
    }
  }
}

// Replays the whole log from tick 0, and fails unless every snapshot matches and the last one
// reaches the end of the plan.
fn Head.verify(self, log: io.File) -> Totals {
  var edits = List<Edit>()
  for amendment in take @index.history(log) { edits.append(amendment) }
  plan = logged_activities(edits)

  var now = @timeline.origin(), remaining = plan[..]
  for snapshot in @timeline.snapshots {
    count = remaining.partition_point(activity => activity.time <= snapshot.time)
    now = replay.replay(@timeline.rover, now, remaining[..count], snapshot.time)
    remaining = remaining[count..]
    if now != snapshot {
      fail Unreadable { reason: "the snapshot at tick {snapshot.time} doesn't match a full replay" }
    }
  }

  if remaining.first() is some(activity) {
    fail Unreadable { reason: "the snapshots end before the activity at tick {activity.time}" }
  }

  Totals { amendments: @index.count, activities: plan.size, snapshots: @timeline.snapshots.size }
}

fn folder_to_read(path: Path) -> io.Folder {
  io.Folder.open_to_read(path) catch io.Error { reason: :missing | :not_folder, .. } {
    fail FolderProblem.has_no_plan
  }
}

fn require_plan(folder: io.Folder) {
  if not folder.exists(head_name) { fail FolderProblem.has_no_plan }
}

// The head is sealed by a checksum, which comes first.
spec fn is_sealed(saved: [u8], head: Head) -> Bool {
  saved.size >= 4
    and little_endian(saved[..4]) == crc.crc32c_of(0, saved[4..])
    and bytes.spells(saved[4..], head)
}

fn save_head(folder: io.Folder, head: Head) {
  // The file is replaced in one step, which survives a power cut.
  claim before io.Folder.save(_, _, saved, _, durable) { durable and is_sealed(saved, head) }
  claim if succeeds { io.Folder.save returned _ }
  claim never uses files except [io.Folder.save]

  body = bytes.encode(head)
  folder.save(head_name, concat([crc.crc32c(0, body).le_bytes(), body])) catch cause {
    fail Unconfirmed { cause }
  }
}

fn load_head(folder: io.Folder) -> Head {
  // It gives back the head that was saved, and nothing whose checksum is wrong.
  claim every io.Folder.read(_, _, _) returned saved {
    every head: Head {
      if is_sealed(saved, head) { succeeds and result == head }
    }
  }

  claim if succeeds {
    any io.Folder.read(_, _, _) returned saved {
      saved.size >= 4 and little_endian(saved[..4]) == crc.crc32c_of(0, saved[4..])
    }
  }

  saved = folder.read(head_name)
  if saved.size < 4 or saved.le32(0) != crc.crc32c(0, saved[4..]) {
    fail Unreadable { reason: "the snapshots are damaged" }
  }

  bytes.try_decode<Head>(saved[4..])
    else fail Unreadable { reason: "the snapshots are in a format that this version can't read" }
}
