// The command that drives the store. README.md describes it.
import cli
import io
import ./edits { Conflict, Edit }
import ./fit { NoFit }
import ./output
import ./rover { ActivityTime, Name, Rover, Time, Units, largest }
import ./search { Search }
import ./store { FolderProblem, Settings, SettingsProblem, Unconfirmed }
import ./syntax { Mistake }
import ./timeline { Interval, Unreadable }
import ./undo { AmendmentNumber, NoUndo }

// No command changes a file in any other way, so the claims on these five cover all that's saved.
claim never uses files except [
  files.read,
  store.create,
  store.amend,
  store.save_fit,
  store.save_undo,
  store.recover,
]

// An amendment with no edits would have no records, so `recover` couldn't find it.
claim before store.amend(_, edits) { not edits.is_empty() }

// Keeps a rover's plan in a folder, and edits it at any point in its timeline.
data Options { folder: cli.File, command: Command }

type Command =
  | init(Setup)  // create an empty plan
  // add an activity, with any of energy=N, record=N, send=N, needs-arm=POSITION and
  // moves-arm=POSITION, where the arm is stowed, raised or placed
  | insert(time: ActivityTime, name: Name, effects: List<Text>)
  | withdraw(time: ActivityTime, name: Name)  // remove an activity
  | amend(file: cli.FileOrDash)  // make all of a file's insertions and withdrawals, or none
  // find the earliest start at which a file's insertions fit, once its withdrawals are made
  | fit(file: cli.FileOrDash, Fitting)
  // put back what an amendment changed, given its number in history
  | undo(n: AmendmentNumber)
  | state(time: Time)  // print the rover's state, after that tick's activities
  | list(Range)        // print the activities, and mark those that are impossible
  | history            // print every amendment
  | verify             // check every snapshot against a full replay
  // publish every whole amendment in the log; if the snapshots are missing or damaged, give all
  // five of init's options
  | recover(LostSetup)

data Setup {
  battery: Units = 1000,     // the most charge that the battery holds
  memory: Units = 1000,      // the most data that the rover stores
  recharge: Units = 1,       // the charge that's gained in each tick
  charge: Units?,            // the charge at tick 0, if the battery doesn't start full
  interval: Interval = 100,  // the ticks between snapshots
} where (charge else 0) <= battery, "--charge is above --battery"

// These have no defaults, since a wrong guess would change the plan's states.
data LostSetup {
  battery: Units?,      // the most charge that the battery holds
  memory: Units?,       // the most data that the rover stores
  recharge: Units?,     // the charge that's gained in each tick
  charge: Units?,       // the charge at tick 0
  interval: Interval?,  // the ticks between snapshots
} where (charge else 0) <= (battery else largest), "--charge is above --battery"

data Range {
  from: ActivityTime = 1,  // the first tick
  to: ActivityTime?,       // the last tick
} where from <= (to else from), "--from is after --to"

data Fitting {
  from: ActivityTime?,  // the first start to try, if it isn't the file's own
  to: ActivityTime?,    // the last start to try, if there's more than one
  reserve: Units = 0,   // the charge that no new or deeper dip may go below
  save: Bool,           // save the edits at the start that's found
}

Options is cli.Cli { folder as "FOLDER", command as "COMMAND" }
Setup is cli.Cli
LostSetup is cli.Cli
Range is cli.Cli
Fitting is cli.Cli

table Exit    | code: u8 {
  refused     | 1
  bad_input   | 2
  bad_store   | 3
  lost_output | 4
}

table exit_for(problem: FolderProblem) -> Exit {
  :has_plan                          => :refused
  :has_no_plan or :has_old_snapshots => :bad_store
}

fn create(folder: Path, setup: Setup) {
  rover = Rover {
    battery: setup.battery,
    memory: setup.memory,
    recharge: setup.recharge,
    starting_charge: setup.charge else setup.battery,
  }

  store.create(folder, rover, setup.interval)
}

fn LostSetup.settings(self) -> Settings {
  match (@battery, @memory, @recharge, @charge, @interval) {
    (none, none, none, none, none) => :absent
    (some(battery), some(memory), some(recharge), some(starting_charge), some(interval)) =>
      :complete(Rover { battery, memory, recharge, starting_charge }, interval)
    else => :incomplete
  }
}

fn LostSetup.missing_options(self) -> List<Text> {
  var missing = List<Text>()
  if @battery is none { missing.push("--battery") }
  if @memory is none { missing.push("--memory") }
  if @recharge is none { missing.push("--recharge") }
  if @charge is none { missing.push("--charge") }
  if @interval is none { missing.push("--interval") }
  missing
}

fn recover(folder: Path, setup: LostSetup) -> Text {
  summary = store.recover(folder, setup.settings()) catch SettingsProblem(problem) {
    fail Mistake { message: output.settings_problem(problem, setup.missing_options()) }
  }

  output.recovered(summary)
}

fn read_edits(file: cli.FileOrDash) -> List<Edit> {
  contents = io.reader_or_stdin(file.path()).read_all() catch e { fail Mistake { message: "{e}" } }
  syntax.parse_file(contents)
}

fn amend(folder: Path, take edits: List<Edit>) -> Text {
  output.receipt(store.amend(folder, edits))
}

fn fit_sequence(folder: Path, edits: [Edit], options: Fitting) -> Text {
  claim before store.save_fit(_, _) { options.save }
  claim never uses files except [files.read, store.save_fit]

  search = Search.new(edits, options.from, options.to, options.reserve)
  if options.save {
    saved = store.save_fit(folder, search)
    return output.fits_at(saved.start) + output.receipt(saved.receipt)
  }

  (start, report) = store.open(folder).fit(search)
  output.fits_at(start) + output.changes(report)
}

spec fn has_opened_folder() -> Bool {
  io.Folder.open_to_read called or io.Folder.open_to_edit called or io.Folder.open_or_create called
}

// Returns what to print.
fn run(folder: Path, command: Command) -> Text {
  // A path may lead to another plan at any moment. So a command opens one folder, and reaches all
  // of the plan's files through that.
  claim never uses files except [
    read_edits,
    io.Folder.open_to_read,
    io.Folder.open_to_edit,
    io.Folder.open_or_create,
    io.Folder.exists,
    io.Folder.open,
    io.Folder.open_appender,
    io.Folder.read,
    io.Folder.save,
    io.Folder.save_new,
    io.Folder.sync,
    io.File.size,
    io.File.read_at,
    io.File.read_exact,
    io.Appender.add,
    io.Appender.cut_to,
    io.Appender.sync,
  ]

  claim before io.Folder.open_to_read(_) { not has_opened_folder() }
  claim before io.Folder.open_to_edit(_) { not has_opened_folder() }
  claim before io.Folder.open_or_create(_) { not has_opened_folder() }

  match command {
    :init(setup) => {
      create(folder, setup)
      ""
    }
    :insert(time, name, effects) =>
      amend(folder, [:insert(syntax.parse_activity(time, name, effects.map(effect => effect[..])))])
    :withdraw(time, name) => amend(folder, [:withdraw(time, name)])
    :amend(file) => amend(folder, read_edits(file))
    :fit(file, options) => fit_sequence(folder, read_edits(file), options)
    :undo(number) => {
      saved = store.save_undo(folder, number)
      output.receipt(saved.receipt) + output.already_back(saved.already_back)
    }
    :state(time) => output.state(store.open(folder).state_at(time))
    :list(range) =>
      output.activities(store.open(folder).outcomes(range.from, range.to else largest))
    :history => output.history(store.open(folder).history())
    :verify => output.verified(store.verify(folder))
    :recover(setup) => recover(folder, setup)
  }
}

fn stop(exit: Exit, message: Str) -> u8 { io.report(exit.code, output.error_line(message)) }

fn main() -> u8 {
  options = cli.read<Options>("replan") catch e { return cli.report(e) }
  text = run(options.folder.path(), options.command) catch failure {
    return match failure {
      Conflict(conflict) => stop(:refused, output.conflict(conflict))
      NoFit(no_fit) => stop(:refused, output.no_fit(no_fit))
      NoUndo(no_undo) => stop(:refused, output.no_undo(no_undo))
      FolderProblem(problem) =>
        stop(exit_for(problem), output.folder_problem(problem, options.folder.text()))
      Mistake(mistake) => stop(:bad_input, mistake.message)
      Unreadable(problem) => stop(:bad_store, problem.reason)
      Unconfirmed(problem) => stop(:bad_store, output.unconfirmed(problem))
      io.Error(cause) if store.shows_a_restore(cause) => stop(:bad_store, output.restore_again)
      io.Error(cause) => stop(:bad_store, "{cause}")
    }
  }

  io.write_stdout(text) catch e { return stop(:lost_output, output.lost_output(e)) }

  0
}
