// Creating a plan, and opening its folder and its files.
part of store

pub type FolderProblem = has_no_plan | has_plan | has_old_snapshots

pub fn create(path: Path, rover: Rover, interval: Interval) {
  // It starts an empty plan, and never over another one.
  claim before save_head(to, head) {
    (any io.Folder.open_or_create(opened) returned folder {
      opened.display() == path.display() and to.name == folder.name
    })
      and head.is_right([], [], [])
      and head.timeline.rover == rover
      and head.timeline.interval == interval
      and (any io.Folder.open_appender returned log { log.size == 0 })
      and last io.Folder.exists returned false
      and io.Appender.sync returned _
  }

  claim if succeeds { save_head returned _ }
  claim never uses files except [
    files.read,
    io.Folder.open_or_create,
    io.Folder.open_appender,
    io.Appender.sync,
    save_head,
  ]

  folder = io.Folder.open_or_create(path)

  // Taking a turn creates the log, so look for a plan before that as well as after.
  if folder.exists(head_name) { fail FolderProblem.has_plan }
  var log = folder.open_appender(log_name)

  // A log that has lost its head mustn't be taken for an empty plan, which would erase it.
  if log.size > 0 or folder.exists(head_name) { fail FolderProblem.has_plan }
  log.sync()
  save_head(folder, Head.new(rover, interval))
}

pub fn open(path: Path) -> Store {
  claim if succeeds {
    any open_in returned opened {
      result.head == opened.head and result.log.name == opened.log.name
    }
  }

  open_in(folder_to_read(path))
}

// Whether this head was found to belong to the log, and not to be missing saved amendments.
spec fn Head.was_checked_against(self, log: io.File) -> Bool {
  (any Index.require_own_log(index, file) returned _ { index == @index and file.name == log.name })
    and any Index.is_outdated(index, file) returned is_outdated {
      not is_outdated and index == @index and file.name == log.name
    }
}

fn open_in(folder: io.Folder) -> Store {
  claim if succeeds { last load_head returned loaded and result.head == loaded }
  claim if succeeds { result.head.was_checked_against(result.log) }

  require_plan(folder)
  loop {
    head = load_head(folder)
    log = folder.open(log_name)
    head.index.require_own_log(log)
    if not head.index.is_outdated(log) { return Store { head, log } }

    // Writers may have overtaken this reader, but then they've replaced the head too.
    if load_head(folder) == head { fail FolderProblem.has_old_snapshots }
  }
}

fn folder_to_read(path: Path) -> io.Folder {
  io.Folder.open_to_read(path) catch cause { fail_without_folder(cause) }
}

fn folder_to_edit(path: Path) -> io.Folder {
  io.Folder.open_to_edit(path) catch cause { fail_without_folder(cause) }
}

// A path that leads to no folder has no plan. Any other failure is passed on as it is.
fn fail_without_folder(cause: io.Error) -> never {
  if cause.reason is :missing | :not_folder { fail FolderProblem.has_no_plan }
  fail cause
}

// `recover` is what a planner runs on being told that a folder has no plan or has lost its
// snapshots, so saying that again wouldn't help. It needs only the log, and so it names the log
// that it couldn't reach, just as it does when the folder is there and the log isn't.
fn folder_to_recover(path: Path) -> io.Folder {
  io.Folder.open_to_edit(path) catch cause { fail io.error("{path}/{log_name}", cause.reason) }
}

fn require_plan(folder: io.Folder) {
  if not folder.exists(head_name) { fail FolderProblem.has_no_plan }
}

// Other writers wait until the result is dropped.
fn take_turn(folder: io.Folder, append_only: Bool = false) -> io.Appender {
  _ = folder.open(log_name)  // This fails if the log is missing, where a turn would create it.
  folder.open_appender(log_name, append_only: append_only)
}
