// What the keeper and the desk say to each other about replies. These queries share a call with
// wire's requests, and the desk answers them all in order.
import ./item { Id, Name }
import ./reply { FileSize, Reply }
import ./wire { ChunkSize, parse_size }

// The latest revisions that the keeper has heard of. There are two, so that urgent replies can be
// listed first, and a list that's cut short can go on in another call.
pub data Heard { urgent: Size = 0, routine: Size = 0 }

pub fn Heard.has(self, reply: Reply) -> Bool {
  reply.revision <= if reply.is_urgent { @urgent } else { @routine }
}

pub fn Heard.add(edit self, reply: Reply) {
  edit latest = if reply.is_urgent { @urgent } else { @routine }
  latest = max(latest, reply.revision)
}

pub type Query =
  | ask(Heard)                                  // is anything else waiting?
  | list(heard: Heard, size: ChunkSize)         // send the lines of that list that fit in this size
  | get(id: Id, offset: Size, size: ChunkSize)  // send this part of a reply
  | confirm(Id)                                 // this reply is safe in her inbox

pub type Answer =
  | news(Size)  // the list has this many bytes
  | part(Size)  // this many bytes follow the line, and then `part_end`
  | noted
  | sorry  // the desk couldn't do that

// If noise has added bytes to a part, or some were lost, this won't be where it's expected.
pub const part_end = "END\n"

// These bounds include the line's ending.
pub const max_query_bytes = 64
pub const max_listing_bytes = 400

pub fn Query.line(self) -> Text {
  claim result.size <= max_query_bytes

  match self {
    :ask(heard) => "ASK {heard.urgent} {heard.routine}\n"
    :list(heard, size) => "LIST {heard.urgent} {heard.routine} {size}\n"
    :get(id, offset, size) => "GET {id} {offset} {size}\n"
    :confirm(id) => "GOT {id}\n"
  }
}

// Returns the size of the part that it asks for, if any.
pub fn Query.part_size(self) -> Size {
  match self {
    :list(_, size) | :get(_, _, size) => size
    :ask(_) | :confirm(_) => 0
  }
}

// Returns the most of a link's allowance that the query and its answer can use.
pub fn Query.traffic(self) -> Size { @line().size + wire.max_response_bytes + @part_size() }

pub fn Answer.line(self) -> Text {
  claim result.size + part_end.size <= wire.max_response_bytes

  match self {
    :news(size) => "NEWS {size}\n"
    :part(size) => "PART {size}\n"
    :noted => "NOTED\n"
    :sorry => "SORRY\n"
  }
}

pub fn listing(reply: Reply) -> Text {
  priority = if reply.is_urgent { "U" } else { "R" }
  "{reply.id} {priority} {reply.place} {reply.revision} {reply.size}/{reply.name}\n"
}

// Reads a line that has no ending.
pub fn parse_listing(line: [u8]) -> Reply? {
  (fields, some(name)) = (try line.utf8()).cut('/') else return none
  [id, priority, place, revision, size] = fields.split(' ').list() else return none
  if priority is not "U" | "R" { return none }
  Reply {
    id: try Id.of(id),
    name: try Name.of(name),
    size: try FileSize.of(try parse_size(size)),
    is_urgent: priority == "U",
    place: try parse_size(place),
    revision: try parse_size(revision),
  }
}

fn parse_heard(urgent: Str, routine: Str) -> Heard? {
  Heard { urgent: try parse_size(urgent), routine: try parse_size(routine) }
}

// Reads a line that has no ending.
pub fn parse_query(line: [u8]) -> Query? {
  match (try line.utf8()).split(' ').list() {
    ["ASK", urgent, routine] => :ask(try parse_heard(urgent, routine))
    ["LIST", urgent, routine, size] =>
      :list(try parse_heard(urgent, routine), try ChunkSize.of(try parse_size(size)))
    ["GET", id, offset, size] =>
      :get(try Id.of(id), try parse_size(offset), try ChunkSize.of(try parse_size(size)))
    ["GOT", id] => :confirm(try Id.of(id))
    else => none
  }
}

// Reads a line that has no ending.
pub fn parse_answer(line: [u8]) -> Answer? {
  match (try line.utf8()).cut(' ') {
    ("NEWS", some(size)) => :news(try parse_size(size))
    ("PART", some(size)) => :part(try parse_size(size))
    ("NOTED", none) => :noted
    ("SORRY", none) => :sorry
    else => none
  }
}

test "each query and answer reads back" (
  heard: Heard,
  size: Size,
  chunk: ChunkSize,
  answer: Answer,
) {
  id = item.id_of("a", "")
  for query in [Query.ask(heard), :list(heard, chunk), :get(id, size, chunk), :confirm(id)] {
    expect parse_query(query.line().trim_suffix("\n")) == query
  }

  expect parse_answer(answer.line().trim_suffix("\n")) == answer
}

test "a listing reads back, and is within its bound" (
  size: FileSize,
  place: Size,
  is_urgent: Bool,
) {
  name: Name = each(" a b ", "é".repeat(127) + "x")
  listed = Reply { id: item.id_of(name, ""), name, size, is_urgent, place, revision: 1 << 56 }
  line = listing(listed)
  expect parse_listing(line.trim_suffix("\n")) == listed and line.size <= max_listing_bytes
}

test "a name or an id that could leave its folder is refused" {
  expect parse_listing("{"a".repeat(32)} U 1 1 1/{each("../keeper.json", "..", "")}") is none
  expect parse_query(each("GET ../inbox/story 0 1", "GOT ..", "ASK", "ASK -1 0")) is none
}
