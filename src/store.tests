import system { FakeDisk }
import ./amendments { Fingerprint, fingerprint_size }
import ./edits { Conflict }
import ./fit { NoFit }
import ./model {
  Action, FewDrawn, Request, Sample, Setup, Step, expected_replays, expected_report, expected_undo,
  history_of, horizon, take_steps, trace_of,
}

with Fs, Disk, FileInfo, FileControl = FakeDisk.new()

const small = Rover { battery: 100, memory: 50, recharge: 1, starting_charge: 100 }
const drill = Activity { time: 5, name: "drill", energy: 30 }
const drive = Activity { time: 45, name: "drive", energy: 10 }
const nap = Activity { time: 45, name: "nap" }

// The second of these has two records.
const three_amendments: List<List<Edit>> = [
  [:insert(drill)],
  [:withdraw(5, "drill"), :insert(drive)],
  [:insert(nap)],
]

// The settings of `create_with_drill`.
const own_settings = Settings.complete(small, 10)

// The program's first version wrote these files. Don't make them again.
const first_version = embed "golden/"

fn plan_folder() -> io.Folder { io.Folder.open_to_edit("plan") }

fn create_with_drill() {
  create("plan", small, 10)
  _ = amend("plan", [:insert(drill)])
}

// A folder's two files.
data Backup { head: List<u8>, log: List<u8> }

fn back_up(folder: Path) -> Backup {
  Backup { head: io.read("{folder}/snapshots"), log: io.read("{folder}/amendments") }
}

// Makes a plan, and returns a backup for each count of its amendments, starting with none.
fn backups_of(
  folder: Path,
  rover: Rover,
  interval: Interval,
  history: [List<Edit>],
) -> List<Backup> {
  create(folder, rover, interval)
  var backups: List<Backup> = [back_up(folder)]
  for edits in history {
    _ = amend(folder, edits)
    backups.push(back_up(folder))
  }

  backups
}

fn restore(head: [u8], log: [u8]) {
  Fs.files["plan/snapshots"] = head
  Fs.files["plan/amendments"] = log
}

fn restore_first_version() {
  for (name, saved) in first_version { Fs.files["plan/{name}"] = saved }
}

test "after each amendment, the saved plan is the model's" (
  setup: Setup,
  amendments: List<List<Step>>,
) {
  rover = setup.rover()
  create("plan", rover, setup.interval)
  var plan = List<Activity>(), history = List<List<Edit>>()
  for earlier, steps in amendments {
    before = trace_of(rover, plan)
    made = take_steps(edit plan, steps)
    history.push(made.sorted_by(change => change.time()))
    receipt = amend("plan", made)
    after = trace_of(rover, plan)
    expect receipt.number == earlier + 1 and receipt.report == expected_report(before, after)

    expect receipt.replayed.map(stretch => (stretch.start, stretch.end))
      == expected_replays(setup.interval, history, before, after)

    store = open("plan")
    expect store.history() == history
    for time in 0..=horizon { expect store.state_at(time) == after.states[time] }
    expect store.outcomes(1, horizon) == after.outcomes
    expect store.outcomes(7, 23)
      == after.outcomes.filter(outcome => 7 <= outcome.activity.time <= 23)
    expect verify("plan").totals.activities == plan.size
  }
}

test "an edit reads no record outside the stretches that it replays" {
  create("plan", small, 10)
  _ = amend("plan", [10, 21].map(time => Edit.insert(Activity { time, name: "nap" })))

  // Every record is erased, which leaves the fingerprint.
  log = io.read("plan/amendments")
  Fs.files["plan/amendments"] =
    List.filled(log.size - fingerprint_size, u8(0)) + log.last_items(fingerprint_size)
  expect amend("plan", [:insert(Activity { time: 11, name: "ping", energy: 9 })]).replayed.size == 1

  // This one doesn't rejoin at tick 20, so it needs a damaged record, and nothing is written.
  before = copy Fs.files
  expect amend("plan", [:insert(Activity { time: 12, name: "ping", energy: 1 })]) fails Unreadable {
    ..,
  }

  expect Fs.files == before
}

test "the first and the last tick can be edited, whatever the interval" {
  rover = Rover { battery: largest, memory: largest, recharge: 1, starting_charge: largest }
  create("plan", rover, each(1, 7, largest - 1, largest))
  last = Activity { time: largest, name: "last", energy: largest, record: largest }
  _ = amend("plan", [:insert(last)])

  // The battery is one tick short of full when the timeline ends.
  changes = amend("plan", [:insert(Activity { time: 1, name: "first", energy: largest })]).report
  expect changes.period == report.Period { first: 1, last: none }
  expect changes.flipped == [Outcome { activity: last, obstacle: :charge }]

  store = open("plan")
  expect store.state_at(largest) == State { charge: largest - 1, stored: 0, arm: :stowed }
  expect store.outcomes(largest, largest) == changes.flipped
  expect verify("plan").totals.activities == 2
}

test "a plan that the first version saved can be read and amended" {
  restore_first_version()
  store = open("plan")
  expect verify("plan").totals == Totals { amendments: 3, activities: 1, snapshots: 2 }
  expect store.state_at(5) == State { charge: 70, stored: 5, arm: :placed }
  expect store.history()[1..] == [[:insert(drive)], [:withdraw(45, "drive")]]
  expect amend("plan", [:insert(drive)]).number == 4
}

test "the first version's snapshots are refused beside another log" {
  create_with_drill()
  for time in 1..=5 { _ = amend("plan", [:insert(Activity { ..nap, time })]) }
  log = io.read("plan/amendments")
  restore_first_version()
  Fs.files["plan/amendments"] = log
  expect open("plan") fails Unreadable {
    reason: "the log is damaged in the record at byte 0, or the snapshots belong to another log",
  }
}

test "a plan whose fingerprint is damaged is checked by its records, and still works" {
  create_with_drill()
  var log = io.read("plan/amendments")
  log[log.size - 1] ^= 1
  Fs.files["plan/amendments"] = log
  expect open("plan").state_at(5).charge == 70
  _ = amend("plan", [:insert(drive)])
  expect verify("plan").totals.activities == 2
}

test "an amendment with one bad edit changes nothing" {
  create_with_drill()
  before = copy Fs.files
  expect amend("plan", [:insert(drive), :insert(drill)]) fails Conflict.already_planned(5, "drill")
  expect amend("plan", [:insert(drive), :withdraw(6, "drill")]) fails Conflict.not_planned(
    6,
    "drill",
  )
  expect Fs.files == before
}

test "a reader keeps the plan that it opened" {
  create_with_drill()
  store = open("plan")
  _ = amend("plan", [:withdraw(5, "drill")])
  expect store.state_at(5).charge == 70 and open("plan").state_at(5).charge == 100
}

test "an amendment that's in the log without its snapshots was never published" {
  create_with_drill()
  head = io.read("plan/snapshots")
  _ = amend("plan", [:withdraw(5, "drill")])
  Fs.files["plan/snapshots"] = head
  expect open("plan").state_at(5).charge == 70

  expect amend("plan", [:insert(drive)]).number == 2
  store = open("plan")
  expect store.state_at(5).charge == 70 and store.state_at(45).charge == 90
}

type FewSamples = List<Sample> where it.size <= 4

// Returns an amendment for each sample, and the plan after each count of them, starting with none.
fn one_by_one(samples: [Sample]) -> (List<List<Edit>>, List<List<Activity>>) {
  var plan = List<Activity>(), history = List<List<Edit>>(), plans: List<List<Activity>> = [[]]
  for sample in samples {
    history.push(take_steps(edit plan, [:insert(sample)]))
    plans.push(plan)
  }

  (history, plans)
}

// The histories differ in one amendment. If that's only by a name, their records have the same
// sizes, and the later ones may be the same in every byte.
test "snapshots are used just if the log starts with the one that they were saved with" (
  setup: Setup,
  earlier: FewSamples,
  ours: Sample,
  theirs: Sample?,
  later: FewSamples,
) {
  renamed = Sample { ..ours, label: if ours.label is :a { :b } else { :a } }
  (our_history, our_plans) = one_by_one(earlier + [ours] + later)
  (their_history, their_plans) = one_by_one(earlier + [theirs else renamed] + later)
  own = backups_of("ours", setup.rover(), setup.interval, our_history)
  foreign = backups_of("theirs", setup.rover(), setup.interval, their_history)
  log = io.read("ours/amendments")
  plans = our_plans + their_plans
  for at, backup in own + foreign {
    restore(backup.head, log)
    if log.starts_with(backup.log) and not own.last_items(2).has(backup) {
      expect open("plan") fails FolderProblem.has_old_snapshots
    } else if log.starts_with(backup.log) {
      expect open("plan").state_at(horizon) == trace_of(setup.rover(), plans[at]).states[horizon]
      _ = amend("plan", [:insert(nap)])
      expect verify("plan").totals.activities == plans[at].size + 1
    } else {
      expect open("plan") fails Unreadable { .. }
      expect amend("plan", [:insert(nap)]) fails Unreadable { .. }
      expect back_up("plan") == Backup { head: backup.head, log }
    }
  }
}

// A plan with other settings starts with the same log, and may keep it for an amendment or more.
test "whichever older snapshots are restored, an edit removes one whole amendment at most" (
  setup: Setup,
  other: Setup,
  amendments: FewDrawn,
) {
  history = history_of(amendments)
  own = backups_of("ours", setup.rover(), setup.interval, history)
  log = io.read("ours/amendments")
  for backups in [own, backups_of("theirs", other.rover(), other.interval, history)] {
    for count, backup in backups.filter(backup => log.starts_with(backup.log)) {
      restore(backup.head, log)
      if amendments.size - count <= 1 {
        expect open("plan").history().size == count
        expect amend("plan", [:insert(nap)]).number == count + 1
      } else {
        before = copy Fs.files
        expect open("plan") fails FolderProblem.has_old_snapshots
        expect amend("plan", [:insert(nap)]) fails FolderProblem.has_old_snapshots
        expect Fs.files == before
      }
    }
  }
}

test "old snapshots are refused even if they have another interval, and the same first record" {
  intervals = each((10, 1000), (1000, 10), (7, 10))
  for (folder, interval) in [("plan", intervals.0), ("twin", intervals.1)] {
    create("./{folder}", small, interval)
    _ = amend("./{folder}", [:insert(drill)])
  }

  for time in [45, 8, 2] { _ = amend("plan", [:insert(Activity { ..nap, time })]) }
  Fs.files["plan/snapshots"] = io.read("twin/snapshots")
  expect amend("plan", [:insert(drive)]) fails FolderProblem.has_old_snapshots
}

test "old snapshots are refused even if what they describe is damaged" {
  create_with_drill()
  backup = back_up("plan")
  for activity in [drive, Activity { ..nap, time: 6 }] { _ = amend("plan", [:insert(activity)]) }
  var log = io.read("plan/amendments")
  log[each(0..backup.log.size)] ^= 1
  restore(backup.head, log)
  expect amend("plan", [:insert(nap)]) fails FolderProblem.has_old_snapshots
}

test "one whole amendment and any part of another are unpublished" {
  create_with_drill()
  backup = back_up("plan")
  for activity in [drive, nap] { _ = amend("plan", [:insert(activity)]) }
  log = io.read("plan/amendments")
  for size in backup.log.size..log.size {
    restore(backup.head, log[..size])
    expect open("plan").history() == [[:insert(drill)]]
    expect amend("plan", [:insert(nap)]).number == 2
  }
}

test "the first version's amendments don't hide those that follow them" {
  create("empty", small, 10)
  restore_first_version()
  for activity in [drive, nap] { _ = amend("plan", [:insert(activity)]) }
  Fs.files["plan/snapshots"] = io.read("empty/snapshots")
  expect amend("plan", [:insert(drive)]) fails FolderProblem.has_old_snapshots
}

test "damage to any byte of the snapshots is found" {
  create_with_drill()
  var head = io.read("plan/snapshots")
  at = each(0..head.size)
  if each(false, true) { head.truncate(at) } else { head[at] ^= 1 }
  Fs.files["plan/snapshots"] = head
  expect open("plan") fails Unreadable { reason: "the snapshots are damaged" }
}

test "snapshots in another format are refused, even under a right checksum" {
  create_with_drill()
  Fs.files["plan/snapshots"] = concat([crc.crc32c(0, "other").le_bytes(), "other"])
  expect open("plan") fails Unreadable {
    reason: "the snapshots are in a format that this version can't read",
  }
}

test "a log that contradicts itself gives no state" {
  create_with_drill()
  var head = load_head(plan_folder())
  Fs.files["plan/amendments"] =
    io.read("plan/amendments") + head.index.add_records([:insert(drill)])
  save_head(plan_folder(), head)
  expect open("plan").state_at(5) fails Unreadable {
    reason: "the log contradicts itself: drill is already planned at 5",
  }
}

test "a log that has been cut short is refused" {
  create_with_drill()
  Fs.files["plan/amendments"] = []
  expect open("plan") fails Unreadable { .. }
  expect amend("plan", [:insert(drive)]) fails Unreadable { .. }
}

test "a plan is never created over another, even one that has lost its snapshots" {
  create_with_drill()
  expect create("plan", small, 10) fails FolderProblem.has_plan
  io.remove("plan/snapshots")
  expect create("plan", small, 10) fails FolderProblem.has_plan
}

type Condition = whole | missing | empty | garbled

fn put_in_condition(name: Str, condition: Condition) {
  match condition {
    :whole => {}
    :missing => io.remove("plan/{name}")
    :empty => Fs.files["plan/{name}"] = []
    :garbled => Fs.files["plan/{name}"] = io.read("plan/{name}").map(byte => ~byte)
  }
}

test "whatever condition the two files are in, a command that's refused leaves them as they were" {
  create_with_drill()
  for name in ["amendments", "snapshots"] { put_in_condition(name, each(Condition.all)) }
  before = copy Fs.files
  if each(false, true) {
    create("plan", small, 10) catch _ { expect Fs.files == before }
  } else {
    _ = amend("plan", [:insert(each(drill, drive))]) catch _ { expect Fs.files == before }
  }
}

test "verify finds a snapshot that's sealed but stale" {
  create_with_drill()
  stale = load_head(plan_folder()).timeline
  _ = amend("plan", [:withdraw(5, "drill")])
  save_head(plan_folder(), Head { ..load_head(plan_folder()), timeline: stale })
  expect verify("plan") fails Unreadable {
    reason: "the snapshot at tick 10 doesn't match a full replay",
  }
}

test "verify finds a stale snapshot after some that are right" {
  create_with_drill()
  late = each(drive, Activity { ..nap, record: 1 }, Activity { ..nap, moves_arm: :raised })
  _ = amend("plan", [:insert(late)])
  stale = load_head(plan_folder()).timeline
  _ = amend("plan", [:withdraw(late.time, late.name)])
  save_head(plan_folder(), Head { ..load_head(plan_folder()), timeline: stale })
  expect verify("plan") fails Unreadable {
    reason: "the snapshot at tick 50 doesn't match a full replay",
  }
}

test "verify finds snapshots that end before the plan does" {
  create_with_drill()
  stale = load_head(plan_folder()).timeline
  _ = amend("plan", [:insert(drive)])
  save_head(plan_folder(), Head { ..load_head(plan_folder()), timeline: stale })
  expect verify("plan") fails Unreadable {
    reason: "the snapshots end before the activity at tick 45",
  }
}

test "wherever the log is cut or damaged, recover publishes just the amendments that are whole" {
  backups = backups_of("plan", small, 10, three_amendments)
  ends = backups.map(backup => backup.log.size)
  change = each(none, some(u8(1)), some(u8(0x20)), some(u8(0xff)))
  for at in 0..ends[3] {
    var log = copy backups[3].log
    if change is some(bits) { log[at] ^= bits } else { log.truncate(at) }
    restore([], log)

    is_covered = change is not none and ends[1..3].any(end => end - fingerprint_size <= at < end)
    whole = ends[1..].count(end => is_covered or end <= at)
    recovery = recover("plan", own_settings)
    expect recovery.totals.amendments == whole and recovery.left_out == log.size - ends[whole]
    expect back_up("plan") == Backup { head: backups[whole].head, log }
    expect amend("plan", [:insert(Activity { ..nap, time: 1 })]).number == whole + 1
  }
}

// An amendment's fingerprint is overwritten, or a bit of its records is flipped.
type Damage = fingerprint(Fingerprint) | record(position: u16)
type FewDamages = List<(u8, Damage)> where it.size <= 3

test "the whole amendments end at the last good fingerprint that comes before any damaged record" (
  setup: Setup,
  amendments: FewDrawn,
  damages: FewDamages,
) {
  if amendments.is_empty() { return }
  backups = backups_of("plan", setup.rover(), setup.interval, history_of(amendments))
  ends = backups.map(backup => backup.log.size)
  saved = backups[amendments.size].log
  var log = copy saved
  for (position, damage) in damages {
    earlier = Int(position) % amendments.size
    (start, records_end) = (ends[earlier], ends[earlier + 1] - fingerprint_size)
    match damage {
      :fingerprint(garbage) => for at, byte in garbage { log[records_end + at] = byte }
      :record(offset) => log[start + Int(offset) % (records_end - start)] ^= 1
    }
  }

  var whole = 0
  for number in 1..ends.size {
    (start, end) = (ends[number - 1], ends[number])
    if log[start..end - fingerprint_size] != saved[start..end - fingerprint_size] { break }
    if log[start..end] == saved[start..end] { whole = number }
  }

  for count, backup in backups[..=whole] {
    restore(backup.head, log)
    if whole - count >= 2 {
      expect amend("plan", [:insert(nap)]) fails FolderProblem.has_old_snapshots
    } else {
      expect verify("plan").totals.amendments == count
    }

    expect recover("plan", :absent).left_out == log.size - ends[whole]
    expect io.read("plan/snapshots") == backups[whole].head and io.read("plan/amendments") == log
  }
}

test "a damaged fingerprint isn't taken for a record, even if it reads as one" {
  backups = backups_of("plan", small, 10, three_amendments)
  var log = copy backups[3].log

  // A record's own first bytes, and a whole record that has just a number and no edits.
  garbage = each(
    backups[3].log[..fingerprint_size],
    [0x82, 0x33, 0x3d, 0x0e, 0xd6, 0x60, u8(each(1..=3)), 0][..],
  )
  for at, byte in garbage { log[backups[1].log.size - fingerprint_size + at] = byte }
  restore([], log)
  expect recover("plan", own_settings).totals.amendments == 3
}

test "recover refuses damage to any record that the snapshots describe" {
  backups = backups_of("plan", small, 10, three_amendments)
  head = backups[each(1..=3)].head
  for at in 0..backups[1].log.size - fingerprint_size {
    var log = copy backups[3].log
    log[at] ^= 1
    restore(head, log)
    before = copy Fs.files
    expect recover("plan", :absent) fails Unreadable {
      reason: "the log is damaged in the record at byte 0",
    }

    expect Fs.files == before
  }
}

test "a copy of the log's own last bytes is never taken for another amendment" {
  latest = backups_of("plan", small, 10, three_amendments)[3]
  for size in 1..=latest.log.size {
    restore(latest.head, latest.log + latest.log.last_items(size))
    expect recover("plan", :absent).left_out == size and io.read("plan/snapshots") == latest.head
  }
}

test "other settings are accepted just if they would have written the same log" (
  setup: Setup,
  other: Setup,
  amendments: FewDrawn,
  has_empty_snapshots: Bool,
) {
  history = history_of(amendments)
  log = backups_of("ours", setup.rover(), setup.interval, history)[amendments.size].log
  theirs = backups_of("theirs", other.rover(), other.interval, history)
  restore(if has_empty_snapshots { theirs[0].head } else { [] }, log)
  given: Settings = if has_empty_snapshots {
    :absent
  } else {
    :complete(other.rover(), other.interval)
  }

  before = copy Fs.files
  if theirs[amendments.size].log == log {
    expect recover("plan", given).left_out == 0
    expect io.read("plan/snapshots") == theirs[amendments.size].head
  } else {
    _ = recover("plan", given) catch Unreadable(problem) {
      expect problem.reason == "the log's records don't fit an interval of {other.interval}"
      expect Fs.files == before
      return
    }

    panic("recover accepted an interval that doesn't fit")
  }
}

test "the first version's amendments are recovered if snapshots or a later fingerprint cover them" {
  restore_first_version()
  first = back_up("plan")
  expect recover("plan", :absent) == Summary { totals: verify("plan").totals, left_out: 0 }

  _ = amend("plan", [:insert(drive)])
  amended = back_up("plan")
  restore(first.head, amended.log)
  expect recover("plan", :absent).totals.amendments == 4 and back_up("plan") == amended
  restore([], amended.log)
  expect recover("plan", own_settings).totals.amendments == 4 and back_up("plan") == amended

  restore([], first.log)
  expect recover("plan", own_settings).left_out == first.log.size
}

test "recover refuses a whole amendment that contradicts an earlier one" {
  create_with_drill()
  var index = load_head(plan_folder()).index
  Fs.files["plan/amendments"] = io.read("plan/amendments") + index.add_amendment([:insert(drill)])
  expect recover("plan", :absent) fails Unreadable {
    reason: "the log contradicts itself: drill is already planned at 5",
  }
}

test "snapshots that the disk won't read aren't taken for missing ones" {
  create_with_drill()
  Fs.denied = ["plan/snapshots"]
  expect recover("plan", each(:absent, own_settings)) fails io.Error { reason: :denied, .. }
}

test "recover writes nothing to a plan that's up to date" {
  create_with_drill()
  Fs.free_bytes = 0
  expect recover("plan", :absent).totals.amendments == 1
}

test "an amendment that a killed edit never synced survives a power cut once it's recovered" {
  create_with_drill()
  var index = load_head(plan_folder()).index
  io.open_to_write("plan/amendments").add(index.add_amendment([:insert(drive)]))
  _ = recover("plan", :absent)
  Disk.restart(each(0..10))
  expect verify("plan").totals.amendments == 2
}

test "a search of a saved plan gives the model's start and report, and changes no file" (
  setup: Setup,
  steps: List<Step>,
  request: Request,
) {
  rover = setup.rover()
  create("plan", rover, setup.interval)
  var plan = List<Activity>()
  _ = amend("plan", take_steps(edit plan, steps))
  before = copy Fs.files

  tried = request.try_all(rover, plan)
  search = Search.new(tried[0].edits, none, tried[tried.size - 1].start, request.reserve)
  if tried.first_where(one => one.misfit is none) is some(earliest) {
    expect open("plan").fit(search)
      == (earliest.start, expected_report(trace_of(rover, plan), trace_of(rover, earliest.plan)))
  } else {
    expect open("plan").fit(search) fails NoFit { .. }
  }

  expect Fs.files == before
}

test "saving a sequence leaves the files as amend would with the model's edits, or as they were" (
  setup: Setup,
  steps: List<Step>,
  request: Request,
) {
  var plan = List<Activity>()
  edits = take_steps(edit plan, steps)
  for folder in ["plan", "twin"] {
    create("./{folder}", setup.rover(), setup.interval)
    _ = amend("./{folder}", edits)
  }

  tried = request.try_all(setup.rover(), plan)
  search = Search.new(tried[0].edits, none, tried[tried.size - 1].start, request.reserve)
  if tried.first_where(one => one.misfit is none) is some(earliest) {
    SavedFit { receipt, start } = save_fit("plan", search)
    expect start == earliest.start and receipt == amend("twin", earliest.edits)
    expect receipt.report.flipped.all(outcome => outcome.obstacle is none)
  } else {
    expect save_fit("plan", search) fails NoFit { .. }
  }

  expect back_up("plan") == back_up("twin")
}

test "a search doesn't wait for a writer" {
  create_with_drill()
  _turn = take_turn(plan_folder())
  search = Search.new([:insert(Activity { ..drive, energy: 80 })], 5, 100, 0)
  expect open("plan").fit(search).0 == 15
}

test "a search reads no record before its first start and its withdrawals" {
  create_with_drill()
  _ = amend("plan", [:insert(drive)])
  var log = io.read("plan/amendments")
  log[0] ^= 1
  Fs.files["plan/amendments"] = log
  expect open("plan").fit(Search.new([:insert(nap)], 11, none, 0)).0 == 11
  expect open("plan").fit(Search.new([:insert(nap)], 10, none, 0)) fails Unreadable { .. }
}

test "an undo leaves the files as amend would with the model's edits, or is refused as the model is" (
  setup: Setup,
  actions: List<Action>,
) {
  for folder in ["plan", "twin"] { create("./{folder}", setup.rover(), setup.interval) }
  var plan = List<Activity>(), plans: List<List<Activity>> = [[]]
  for action in actions {
    if action is :amend(repeats) {
      made = take_steps(edit plan, repeats.map(repeat => repeat.step()))
      expect amend("plan", made) == amend("twin", made)
    } else {
      latest = max(plans.size - 1, 1)
      number = if action is :undo(position) { Int(position) % plans.size + 1 } else { latest }
      (made, undone) = expected_undo(plans, number) catch refusal {
        expect undo_refusal(number) == refusal and back_up("plan") == back_up("twin")
        continue
      }

      expect save_undo("plan", number).receipt == amend("twin", made)
      if number == latest { expect undone == plans[latest - 1] }
      plan = undone
    }

    expect back_up("plan") == back_up("twin")
    expect open("plan").outcomes(1, horizon) == trace_of(setup.rover(), plan).outcomes
    plans.push(plan)
  }
}

fn undo_refusal(number: AmendmentNumber) -> NoUndo? {
  _ = save_undo("plan", number) catch NoUndo(refusal) { return refusal }
  none
}

test "an amendment that the first version saved can be undone" {
  restore_first_version()
  expect save_undo("plan", 3).receipt.number == 4 and open("plan").history()[3] == [:insert(drive)]
}

test "an undo doesn't read the whole log, and damage that it reads stops it" {
  create_with_drill()
  for time in [25, 45] { _ = amend("plan", [:insert(Activity { ..nap, time })]) }
  var log = io.read("plan/amendments")
  log[0] ^= 1
  Fs.files["plan/amendments"] = log

  before = copy Fs.files
  expect save_undo("plan", 1) fails Unreadable { .. }
  expect Fs.files == before and save_undo("plan", 3).receipt.number == 4
}
