// Bringing an old head up to date with the log, or making a lost one again.
part of store

// The settings that `recover` was given. It needs them just if the head can't be read.
pub type Settings = absent | incomplete | complete(Rover, Interval)
pub type SettingsProblem = needed | unwanted

// Publishes every whole amendment in the log, up to the first that's partial or damaged.
pub fn recover(path: Path, settings: Settings) -> Summary {
  // It starts from the published head or an empty one, once it's this writer's turn.
  claim before readable_head(_) { io.Folder.open_appender returned _ }
  claim before starting_head(published, given) {
    given == settings and last readable_head returned loaded and published == loaded
  }

  claim before Head.catch_up(head, file) {
    (last starting_head returned start and head == start)
      and any Index.require_own_log(index, checked) returned _ {
        index == head.index and checked.name == file.name
      }
  }

  // It publishes in one step, when the head has caught up and been verified, and the log is synced.
  claim save_head.calls.size <= 1
  claim before save_head(to, head) {
    (any io.Folder.open_to_edit(opened) returned folder {
      opened.display() == path.display() and to.name == folder.name
    })
      and (any Head.catch_up(recovered, _) returned _ { head == recovered })
      and (any Head.check_by_replay(verified, _) returned _ { head == verified })
      and io.Appender.sync returned _
  }

  // It then checks that a restore hasn't replaced the log.
  claim if succeeds {
    after save_head(_, _) returned _ { require_in_log returned _ }
  }

  // It never changes the log.
  claim before io.Folder.open_appender(_, _, _, _, _, append_only) { append_only }
  claim never uses files except [
    files.read,
    io.Folder.open_to_edit,
    io.Folder.open_appender,
    io.Folder.sync,
    io.Appender.sync,
    save_head,
  ]

  folder = folder_to_recover(path)
  var log = take_turn(folder, append_only: true)
  folder.sync()  // A run that was killed may not have synced its head.
  published = readable_head(folder)
  var head = starting_head(published, settings)
  head.index.require_own_log(log.file)
  _ = head.catch_up(log.file)
  left_out = Size.of(log.size - head.index.size) else fail log.file.error(:changed)
  ending = head.index.ending_in(log.file)
  totals = head.check_by_replay(log.file)
  if published != head {
    log.sync()  // An edit that was killed may not have synced its amendment.
    save_head(folder, head)
    require_in_log(folder, ending, end: head.index.size)
  }

  Summary { totals, left_out }
}

// Returns none if the head is missing or damaged, but fails if the disk does.
fn readable_head(folder: io.Folder) -> Head? {
  load_head(folder) catch failure {
    match failure {
      Unreadable(_) | io.Error { reason: :missing, .. } => return none
      io.Error(cause) => fail cause
    }
  }
}

fn starting_head(published: Head?, settings: Settings) -> Head {
  claim if published is some(head) {
    if settings is :absent { succeeds and result == head } else { fails }
  } else if settings is :complete(rover, interval) {
    succeeds
      and result.is_right([], [], [])
      and result.timeline.rover == rover
      and result.timeline.interval == interval
  } else {
    fails
  }

  if published is some(head) {
    if settings is not :absent { fail SettingsProblem.unwanted }
    return head
  }

  :complete(rover, interval) = settings else fail SettingsProblem.needed
  Head.new(rover, interval)
}

// Takes in the whole amendments that follow this head's, and returns their edits. The snapshots
// don't depend on which amendment made an edit, so one replay does for them all.
fn Head.catch_up(edit self, log: io.File) -> List<Edit> {
  claim never uses files except [files.read]

  // A head that's right keeps every edit that it had, and is right with the ones that it adds.
  claim if succeeds {
    every contents: List<u8>, history: List<Edit>, published: List<Activity>, recovered: List<Activity> {
      if (old self).is_right(contents, history, published)
          and io.holds(log.name, contents)
          and fits_in_a_list(history + result)
          and is_plan_of(recovered, history + result) {
        @is_right(contents, history + result, recovered)
      }
    }
  }

  claim if succeeds {
    @timeline.rover == old @timeline.rover and @timeline.interval == old @timeline.interval
  }

  var index = @index
  added = index.catch_up(log)
  var edits = copy added
  _ = @replay_edits(log, edit edits) catch Conflict(conflict) { fail contradiction(conflict) }
  @index = index
  added
}
