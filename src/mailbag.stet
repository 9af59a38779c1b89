// The replies at the newsroom.
//
//   replies.jsonl  a line for each time that one was queued or confirmed
//   replies/ID     a copy of each
import error
import io
import json { Json }
import ./item { Id, Name }
import ./outbox
import ./reply { FileSize, Replies, Reply }
import ./reply_wire { Answer, Heard, Query }
import ./wire

pub data Mailbag { folder: Path }

pub data Queued { id: Id, name: Name, size: FileSize, is_urgent: Bool, at: Moment }

type Entry = queued(Queued) | received(id: Id, at: Moment)
Entry is Json { is_saved = true }

// Refuses a folder where a reply would never be fetched.
pub fn Mailbag.open(folder: Path) -> Mailbag {
  if io.stat(folder)?.kind != :folder { fail io.error(folder, :missing) }
  if io.exists("{folder}/keeper.json") {
    fail error.other(
      "this folder has keeper.json, so it's a correspondent's and not the newsroom's"
    )
  }

  Mailbag { folder }
}

fn Mailbag.log(self) -> Path { "{@folder}/replies.jsonl" }
fn Mailbag.copy_of(self, id: Id) -> Path { "{@folder}/replies/{id}" }

fn Mailbag.record(self, entry: Entry) { io.append_lines(@log(), "{json.encode(entry)}\n") }

// If an earlier sync failed, a power cut could lose what's added next, so the log is written
// afresh.
pub fn Mailbag.rewrite_log(self) {
  if not io.exists(@log()) { return }
  turn = io.open_appender(@log())
  io.save_with(@log(), add => turn.file.read_with(add))
}

pub fn Mailbag.add(self, queued: Queued, file: io.File) {
  io.make_folders("{@folder}/replies")
  io.save_with(@copy_of(queued.id), add => outbox.copy_unchanged(file, queued.name, queued.id, add))
  @record(:queued(queued))
}

// A line that can't be read, such as one that a crash tore, is skipped.
pub fn Mailbag.replies(self) -> Replies {
  contents = io.read(@log()) catch io.Error { reason: :missing, .. } { [] }
  var replies = Replies.new(), revision: Size = 0
  for line in contents.split('\n') {
    entry = json.decode_saved<Entry>(line) catch _ { continue }
    match entry {
      :queued(Queued { id, name, size, is_urgent, at }) => {
        // They follow the clock so that they still rise if the folder is replaced or restored.
        revision = max(at.ms(), revision + 1)
        place = replies.by_id.get(id)?.place else revision
        replies.put(Reply { id, name, size, is_urgent, place, revision })
      }
      :received(id, at) => replies.note_received(id, at)
    }
  }

  replies
}

// Returns what the desk says to the query. Trouble with the replies mustn't end her call.
pub fn Mailbag.answer(self, query: Query) -> List<u8> {
  // It's never more than the keeper has counted against the allowance.
  claim result.size <= wire.max_response_bytes + query.part_size()

  // Only the keeper's word, about that very reply, makes it received.
  claim before Mailbag.record(_, entry) { entry is :received(id, _) and query == :confirm(id) }

  @carry_out(query) catch e {
    Log.line("keeper: {e}")
    Answer.sorry.line().into_bytes()
  }
}

fn Mailbag.carry_out(self, query: Query) -> List<u8> {
  match query {
    :ask(heard) => Answer.news(@list_since(heard).size).line().into_bytes()
    :list(heard, size) => {
      list = @list_since(heard).into_bytes()
      last_ending = list.first_items(size).find_last('\n') else return as_part([])
      as_part(list[..=last_ending])
    }
    :get(id, offset, size) => {
      file = io.open(@copy_of(id))
      as_part(file.read_exact(offset, size) else fail file.error(:changed))
    }
    :confirm(id) => {
      @record(:received(id, Clock.now()))
      Answer.noted.line().into_bytes()
    }
  }
}

fn as_part(bytes: [u8]) -> List<u8> {
  concat([Answer.part(bytes.size).line(), bytes, reply_wire.part_end])
}

// Lists the replies that are waiting, and have been queued since the keeper last heard.
fn Mailbag.list_since(self, heard: Heard) -> Text {
  replies = @replies()

  // The keeper won't ask about these again, and a run that was killed may not have synced the last.
  if not replies.by_id.is_empty() { io.sync(@log()) }
  replies.by_id.values()
    .filter(reply => not replies.received.has(reply.id) and not heard.has(reply))
    .sorted_by(reply => (not reply.is_urgent, reply.revision))
    .map(reply => reply_wire.listing(reply))
    .join("")
}
