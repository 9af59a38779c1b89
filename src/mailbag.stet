// The replies at the newsroom.
//
//   replies.jsonl  a line for each time that one was queued or confirmed
//   replies/ID     a copy of each
import error
import io
import json { Json }
import ./item { Id, Name }
import ./outbox
import ./reply { Replies, Reply }

pub data Mailbag { folder: Path }

pub data Queued { id: Id, name: Name, size: Size, is_urgent: Bool, at: Moment }

type Entry = queued(Queued) | received(id: Id, at: Moment)
Entry is Json { is_saved = true }

// Refuses a folder where a reply would never be fetched.
pub fn Mailbag.open(folder: Path) -> Mailbag {
  if io.stat(folder)?.kind != :folder { fail io.error(folder, :missing) }
  if io.exists("{folder}/keeper.json") {
    fail error.other(
      "this folder has keeper.json, so it's a correspondent's and not the newsroom's"
    )
  }

  Mailbag { folder }
}

fn Mailbag.log(self) -> Path { "{@folder}/replies.jsonl" }
fn Mailbag.copy_of(self, id: Id) -> Path { "{@folder}/replies/{id}" }

fn Mailbag.record(self, entry: Entry) { io.append_lines(@log(), "{json.encode(entry)}\n") }

pub fn Mailbag.add(self, queued: Queued, file: io.File) {
  io.make_folders("{@folder}/replies")
  io.save_with(@copy_of(queued.id), add => outbox.copy_unchanged(file, queued.name, queued.id, add))
  @record(:queued(queued))
}

// A line that can't be read, such as one that a crash tore, is skipped.
pub fn Mailbag.replies(self) -> Replies {
  contents = io.read(@log()) catch io.Error { reason: :missing, .. } { [] }
  var replies = Replies.new(), revision: Size = 0
  for line in contents.split('\n') {
    entry = json.decode_saved<Entry>(line) catch _ { continue }
    match entry {
      :queued(Queued { id, name, size, is_urgent, at }) => {
        // They follow the clock so that they still rise if the folder is replaced or restored.
        revision = max(at.ms(), revision + 1)
        place = replies.by_id.get(id)?.place else revision
        replies.put(Reply { id, name, size, is_urgent, place, revision })
      }
      :received(id, at) => replies.note_received(id, at)
    }
  }

  replies
}
