// The things that she sends.
import codec
import json { Json }
import sha256

// The cases are in the order that routine items are sent.
pub table Kind | text: Str {
  check_in     | "check-in"
  draft        | "draft"
  photo        | "photo"
}

// A hash of an item's name and contents. So it's also the checksum that the desk tests, and a file
// that's queued twice is one item.
pub type Id = Text where is_id(it)

// The name of the file that the desk saves.
pub type Name = Text where is_name(it)

pub data Item is Json {
  id: Id,
  name: Name,
  kind: Kind,
  size: Size,
  queued_at: Moment,
  deadline: Moment? = none,
}

const id_bytes = 16

fn is_id(text: Str) -> Bool {
  text.size == id_bytes * 2 and text.bytes.all(c => c is '0'..='9' | 'a'..='f')
}

fn is_name(text: Str) -> Bool {
  1 <= text.size <= 255
    and text != "."
    and text != ".."
    and text.bytes.all(c => c >= ' ' and c != '/')
}

// Works out an item's id and size from its contents, a piece at a time.
pub type Fingerprint { hash: sha256.Sha256, pub readonly size: Size }

pub fn Fingerprint.new(name: Name) -> Fingerprint {
  var hash = sha256.Sha256.new()
  hash.add("{name}\n")
  Fingerprint { hash, size: 0 }
}

pub fn Fingerprint.add(edit self, piece: [u8]) {
  @hash.add(piece)
  @size += piece.size
}

pub fn Fingerprint.id(self) -> Id { codec.hex(@hash.digest()[..id_bytes]) }

pub fn id_of(name: Name, contents: [u8]) -> Id {
  var fingerprint = Fingerprint.new(name)
  fingerprint.add(contents)
  fingerprint.id()
}

test "an id depends on both the name and the contents" {
  expect id_of("a", "bc") != id_of("ab", "c") and id_of("a", "bc") != id_of("a", "bd")
}

test "a name can't leave its folder or break a line" {
  expect Name.of(each("", ".", "..", "../a", "a/b", "a\nb")) is none
  expect Name.of("Goma, día 2.jpg") is not none
}
