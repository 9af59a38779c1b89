// The items that are waiting to be sent. Each is one file, named by its id, with a line of JSON and
// then the contents. So an item is added, changed or removed in one step, with no lock.
import io
import json { Json }
import ./check_ins
import ./history { History }
import ./item { Fingerprint, Id, Item, Kind, Name }
import ./words

pub type Outbox { pub readonly folder: Path }

data Header { item: Item }
Header is Json { is_saved = true }

// Far longer than the header of any item.
const max_header_bytes = 4096

pub fn Outbox.open(top: Path) -> Outbox {
  folder: Path = "{top}/outbox"
  io.make_folders(folder)
  Outbox { folder }
}

fn Outbox.path(self, id: Id) -> Path { "{@folder}/{id}" }

fn header_line(item: Item) -> Text { "{json.encode(Header { item })}\n" }

pub fn fingerprint_of(file: io.File, name: Name) -> Fingerprint {
  var fingerprint = Fingerprint.new(name)
  file.read_with(piece => fingerprint.add(piece))
  fingerprint
}

// Passes on a file's contents, and fails if they no longer have this id.
pub fn copy_unchanged(file: io.File, name: Name, id: Id, add: fn([u8]) fails io.Error) {
  var fingerprint = Fingerprint.new(name)
  file.read_with(piece => {
    fingerprint.add(piece)
    add(piece)
  })

  if fingerprint.id() != id { fail file.error(:changed) }
}

// Reads a file to find what it would be as an item.
pub fn describe(file: io.File, name: Name, kind: Kind, now: Moment, deadline: Moment?) -> Item {
  fingerprint = fingerprint_of(file, name)
  Item { id: fingerprint.id(), name, kind, size: fingerprint.size, queued_at: now, deadline }
}

// Copies in a file that `describe` has read. It replaces an item that has the same id.
pub fn Outbox.add_file(self, item: Item, file: io.File) {
  io.save_with(@path(item.id), add => {
    add(header_line(item))
    copy_unchanged(file, item.name, item.id, add)
  })
}

pub fn Outbox.add_check_in(
  self,
  message: Str,
  now: Moment,
  deadline: Moment?,
  past: History,
) -> Item {
  claim if succeeds { not past.deliveries.has(result.id) }

  stem = "check-in-{words.moment(now).replace(":", "")}"
  text = check_ins.contents(message, now)

  // A clock can show the same time twice, and the desk wouldn't pass on a check-in that it has had.
  var name: Name = "{stem}.txt", id = item.id_of(name, text), version = 1
  while past.deliveries.has(id) {
    version += 1
    name = "{stem}-{version}.txt"
    id = item.id_of(name, text)
  }

  check_in = Item { id, name, kind: :check_in, size: text.size, queued_at: now, deadline }
  io.save(@path(id), header_line(check_in) + text)
  check_in
}

// Other names, such as that of a save in progress, aren't items.
pub fn Outbox.ids(self) -> List<Id> { io.list_names(@folder).filter_map(name => Id.of(name)) }

// Returns none if there's no such item, and fails if its file is damaged.
pub fn Outbox.get(self, id: Id) -> Item? {
  file = io.open(@path(id)) catch io.Error { reason: :missing, .. } { return none }
  start = file.read_exact(0, min(file.size(), max_header_bytes)) else fail file.error(:changed)
  (line, _) = start.cut('\n')
  header = json.decode_saved<Header>(line) catch _ { fail file.error(:invalid) }
  is_whole = header.item.id == id and header.item.size == file.size() - line.size - 1
  if not is_whole { fail file.error(:invalid) }
  header.item
}

// Returns the items, oldest first. One that can't be read is passed to `on_damage`.
pub fn Outbox.items(self, on_damage: fn(io.Error)) -> List<Item> {
  found = @ids().filter_map(id => @get(id) catch e {
    on_damage(e)
    none
  })

  found.sorted_by(each => (each.queued_at, each.name[..]))
}

// Returns an automatic check-in that's waiting. One that's damaged can't be sent, so it's left out.
pub fn Outbox.automatic_check_in(self, past: History) -> Item? {
  claim if succeeds and result is some(found) {
    found.kind is :check_in and not past.deliveries.has(found.id)
  }

  for found in @items(_ => {}) {
    if found.kind is not :check_in or past.deliveries.has(found.id) { continue }
    if found.size > check_ins.max_automatic_bytes { continue }
    text = @read(found, 0, found.size) catch _ { continue }
    if check_ins.is_automatic(text) and item.id_of(found.name, text) == found.id { return found }
  }

  none
}

// Reads a part of an item's contents.
pub fn Outbox.read(self, item: Item, offset: Size, size: Size) -> List<u8> {
  claim if succeeds { result.size == size }

  file = io.open(@path(item.id))
  header_size = file.size() - item.size
  if header_size <= 0 { fail file.error(:invalid) }
  file.read_exact(header_size + offset, size) else fail file.error(:changed)
}

pub fn Outbox.remove(self, id: Id) { io.remove(@path(id)) }
