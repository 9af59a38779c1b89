// The commands that she and her editors type, while the keeper runs or while it doesn't.
import cli
import error
import io
import json
import printf
import system
import ./check_ins
import ./config { Config }
import ./history { History }
import ./inbox { Inbox }
import ./item { Id, Item, Kind, Name }
import ./journal
import ./mailbag { Mailbag, Queued }
import ./outbox { Outbox }
import ./report

// This comes before the outbox is opened, so a mistyped folder doesn't get one that nobody watches.
pub fn load_config(folder: Path) -> Config {
  config.parse(io.read("{folder}/keeper.json")) catch json.Error(e) {
    fail error.other("keeper.json: {e}")
  }
}

// After a crash, the outbox may still have an item that was delivered.
fn waiting_items(box: Outbox, past: History) -> List<Item> {
  items = box.items(e => Log.line("keeper: skipped an item that can't be read: {e}"))
  items.filter(item => not past.deliveries.has(item.id))
}

fn say(line: Str) { io.write_stdout("{printf.replace_control_chars(line)}\n") }

fn name_of(file: cli.File) -> Name {
  Name.of(file.text().split('/').last() else "")
    else fail error.other("rename {file}, since the desk can't use its name")
}

pub fn queue_files(folder: Path, files: [cli.File], kind: Kind, deadline: Moment?) {
  settings = load_config(folder)
  box = Outbox.open(folder)
  past = journal.read(folder)
  for named in files {
    file = io.open(named.path())
    name = name_of(named)
    queued = outbox.describe(file, name, kind, Clock.now(), deadline)
    if past.deliveries.has(queued.id) {
      say("{name} has already been delivered")
      continue
    }

    box.add_file(queued, file)
    say("queued {name}")
    io.write_stdout(report.forecast(queued, past, settings))
  }
}

pub fn queue_check_in(folder: Path, message: Str, deadline: Moment?) {
  // It's saved with a deadline within the current interval, which no later delivery can put off.
  claim before Outbox.add_check_in(_, _, _, saved, past) {
    if past.last_contact is some(contact) {
      saved is some(due)
        and any load_config returned loaded { due - contact <= loaded.check_in_every }
    }
  }

  settings = load_config(folder)
  (past, now) = (journal.read(folder), Clock.now())
  due = check_ins.sooner(deadline, past.check_in_due(settings.check_in_every, now))
  queued = Outbox.open(folder).add_check_in(message, now, due, past)
  say("queued {queued.name}")
  for line in report.shortages(queued, past, settings) { say(line) }
}

pub fn cancel(folder: Path, name: Str) {
  _ = load_config(folder)
  box = Outbox.open(folder)
  matches = waiting_items(box, journal.read(folder)).filter(waiting => waiting.name == name)
  if matches.is_empty() { fail error.other("nothing in the outbox is named {name}") }
  for waiting in matches {
    box.remove(waiting.id)
    say("canceled {waiting.name}")
  }
}

pub fn show_outbox(folder: Path) {
  settings = load_config(folder)
  past = journal.read(folder)
  check_in_due = past.check_in_due(settings.check_in_every, Clock.now())
  items = waiting_items(Outbox.open(folder), past)
  io.write_stdout(report.outbox(items, past, settings, check_in_due))
}

pub fn show_inbox(folder: Path) {
  _ = load_config(folder)
  replies = journal.read(folder).replies
  var fetched = Map<Id, Size>()
  for id, reply in replies.by_id {
    if replies.received.has(id) {
      fetched[id] = reply.size
    } else {
      fetched[id] = Inbox { folder }.bytes_saved(reply.offer()) catch e {
        Log.line("keeper: what was fetched of a reply can't be read: {e}")
        0
      }
    }
  }

  io.write_stdout(report.replies(replies, fetched))
}

pub fn show_links(folder: Path) {
  io.write_stdout(report.links(load_config(folder), journal.read(folder).ledger))
}

pub fn show_ledger(folder: Path) {
  io.write_stdout(report.ledger(journal.read(folder), load_config(folder)))
}

pub fn queue_replies(folder: Path, files: [cli.File], is_urgent: Bool) {
  bag = Mailbag.open(folder)
  bag.rewrite_log()
  replies = bag.replies()
  for named in files {
    file = io.open(named.path())
    name = name_of(named)
    fingerprint = outbox.fingerprint_of(file, name)
    id = fingerprint.id()
    if replies.received.has(id) {
      say("{name} has already been received")
      continue
    }

    bag.add(Queued { id, name, size: fingerprint.size, is_urgent, at: Clock.now() }, file)
    say("queued {name}")
  }
}

pub fn show_replies(folder: Path) {
  io.write_stdout(report.replies(Mailbag.open(folder).replies()))
}
