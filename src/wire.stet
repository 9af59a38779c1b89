// What the keeper and the desk say to each other. Each request is a line, and gets a line in
// response, in order. It's terse, since a satellite phone carries only a few hundred bytes a
// second.
import ./item { Id, Name }

pub data Offer { id: Id, size: Size, name: Name }

pub const max_chunk_bytes = 262_144
pub type ChunkSize = Int where 1 <= it <= max_chunk_bytes

pub type Request =
  | offer(Offer)                          // begin or resume this item
  | chunk(offset: Size, size: ChunkSize)  // this many of its bytes follow the line

pub type Response =
  | have(Size)  // the desk has saved this much, and needs the rest
  | done(Id)    // the desk has saved all of it, and it matches its id
  | bad         // it didn't match, and the desk has thrown it away

// These bounds include the line's ending.
pub const max_offer_bytes = 320
pub const max_chunk_line_bytes = 32
pub const max_response_bytes = 40

pub fn Request.line(self) -> Text {
  claim result.size <= if self is :offer(_) { max_offer_bytes } else { max_chunk_line_bytes }

  match self {
    :offer(offer) => "OFFER {offer.id} {offer.size} {offer.name}\n"
    :chunk(offset, size) => "DATA {offset} {size}\n"
  }
}

pub fn Response.line(self) -> Text {
  claim result.size <= max_response_bytes

  match self {
    :have(size) => "HAVE {size}\n"
    :done(id) => "DONE {id}\n"
    :bad => "BAD\n"
  }
}

pub fn parse_size(digits: Str) -> Size? { Size.of(try digits.parse_digits(10)) }

// Reads a line that has no ending.
pub fn parse_request(line: [u8]) -> Request? {
  (verb, some(operands)) = (try line.utf8()).cut(' ') else return none
  (first, some(rest)) = operands.cut(' ') else return none
  match verb {
    "OFFER" => {
      (size, some(name)) = rest.cut(' ') else return none
      :offer(Offer { id: try Id.of(first), size: try parse_size(size), name: try Name.of(name) })
    }
    "DATA" => :chunk(try parse_size(first), try ChunkSize.of(try parse_size(rest)))
    else => none
  }
}

// Reads a line that has no ending.
pub fn parse_response(line: [u8]) -> Response? {
  match (try line.utf8()).cut(' ') {
    ("HAVE", some(size)) => :have(try parse_size(size))
    ("DONE", some(id)) => :done(try Id.of(id))
    ("BAD", none) => :bad
    else => none
  }
}

test "each request reads back, and is within its bound" (size: Size, chunk: ChunkSize) {
  name: Name = each(" a b ", "é".repeat(127) + "x")
  offer = Request.offer(Offer { id: item.id_of(name, ""), size, name })
  for (request, bound) in [(offer, max_offer_bytes), (:chunk(size, chunk), max_chunk_line_bytes)] {
    line = request.line()
    expect parse_request(line.trim_suffix("\n")) == request and line.size <= bound
  }
}

test "each response reads back, and is within its bound" (size: Size) {
  for response in [Response.have(size), :done(item.id_of("a", "")), :bad] {
    line = response.line()
    expect parse_response(line.trim_suffix("\n")) == response and line.size <= max_response_bytes
  }
}

test "other lines are refused" {
  expect parse_request(each("", "DATA 0 0", "DATA -1 5", "DATA 0 262145", "OFFER ab 1 x")) is none
  expect parse_request("OFFER {"a".repeat(32)} 1 ../x") is none
  expect parse_response(each("", "HAVE", "HAVE -1", "DONE x", "NO CARRIER")) is none
}
