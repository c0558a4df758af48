// Keeping the bytes that follow the published amendments, before an edit cuts them off the log.
part of store

// Copies the log's bytes from `start` on to a new file, since they may be saved amendments. It says
// so at once, because only that message has `start`, and the edit may yet fail or be killed.
fn keep_left_out(folder: io.Folder, log: io.Appender, start: Size) {
  // The new file has just those bytes, and survives a power cut.
  claim if succeeds {
    any read_between(file, from, to) returned found {
      file.name == log.file.name
        and from == start
        and to == log.size
        and any io.Folder.save_new(within, _, kept, _, durable) returned _ {
          within.name == folder.name and kept == found and durable
        }
    }
  }

  left_out = read_between(log.file, start, log.size)
  var number = 1
  while folder.exists("left-out-{number}") { number += 1 }
  name = "left-out-{number}"
  folder.save_new(name, left_out)
  Log.line(output.kept_left_out(start, folder.name_of(name)))
}

fn read_between(log: io.File, start: Size, end: Size) -> List<u8> {
  claim never uses files except [files.read]
  claim every contents: List<u8> {
    if succeeds and io.holds(log.name, contents) and start < end {
      end <= contents.size and result == contents[start..end]
    }
  }

  log.read_exact(start, end - start) else fail log.error(:changed)
}
