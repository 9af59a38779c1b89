// The file that keeps the history, with a line of JSON for each entry.
import error
import io
import json
import ./history { Entry, History }

// Only one program at a time can have a folder's Journal.
pub type Journal { file: io.Appender }

fn path(folder: Path) -> Path { "{folder}/ledger.jsonl" }

// Returns the history, and where its last entry ends. A crash can only tear the last line, since
// each is synced before the next is written. Skipping any other could forget a charge.
fn replay(contents: [u8]) -> (History, Size) {
  var past = History.new(), end: Size = 0, line_number = 1
  while contents[end..].cut('\n') is (line, some(rest)) {
    entry: Entry? = json.decode_saved<Entry>(line) catch _ { none }
    if entry is none and rest.is_empty() { break }
    if not (entry is some(next) and past.apply(next)) {
      fail error.other("line {line_number} of ledger.jsonl is damaged")
    }

    end += line.size + 1
    line_number += 1
  }

  (past, end)
}

// Reads the history without disturbing a keeper that's running.
pub fn read(folder: Path) -> History {
  contents = io.read(path(folder)) catch io.Error { reason: :missing, .. } { [] }
  replay(contents).0
}

pub fn open(folder: Path) -> (Journal, History) {
  var file = io.open_appender(path(folder), wait: 0s) catch io.Error { reason: :busy, .. } {
    fail error.other("another keeper is using this folder")
  }

  (past, end) = replay(file.file.read_all())
  file.cut_to(end)

  // This run acts on the last entry, which a run that was killed may not have synced.
  io.sync(path(folder))
  (Journal { file }, past)
}

// The entry will outlast a power cut once this has returned.
pub fn Journal.save(edit self, entry: Entry) {
  claim if succeeds { io.Appender.sync returned _ }

  @file.add("{json.encode(entry)}\n")
  @file.sync()
}
