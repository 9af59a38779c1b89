import ./call { Event, LiveCall }
import ./item { Item }
import ./samples { satellite }

const plenty = 1 << 40
const id = item.id_of("edit", "")

fn reply_of(size: Size) -> Reply {
  Reply { id, name: "edit", size, is_urgent: false, place: 1, revision: 1 }
}

// Asks for every chunk that can be asked for now, and returns their offsets and sizes.
fn Fetcher.chunks(edit self, size: Size, fetched: Size, time: Duration = forever) -> Text {
  var asked = List<Text>()
  while @next_chunk(reply_of(size), fetched, plenty, time) is some(query) {
    @note_sent(query, Clock.monotonic())
    asked.push(query.line().trim_prefix("GET {id} ").trim())
  }

  asked.join(", ")
}

fn Fetcher.errands(edit self, now: MonotonicTime, is_time_to_list: Bool = false) -> Text {
  var lines = ""
  while @next_errand(Heard {}, [id], is_time_to_list, plenty, now) is some(query) {
    @note_sent(query, now)
    lines.add(query.line())
  }

  lines
}

fn Fetcher.receive(edit self, page: Str, now: MonotonicTime) -> Tidings {
  expect @hear(:part(page.size), now) == :nothing
  @hear_part("{page}END\n", now)
}

test "a reply resumes from what's saved, with no more in flight than there's time for" {
  fresh = Fetcher.new(1000, Clock.monotonic())
  (time, expected) =
    each((forever, "3500 1000, 4500 1000, 5500 500"), (1.5s, "3500 1000, 4500 413"), (200ms, ""))

  var fetcher = copy fresh
  expect fetcher.chunks(6000, 3500, time) == expected
}

test "it confirms once a call, asks every 20 seconds, and takes a page for each ask" {
  now = Clock.monotonic()
  var fetcher = Fetcher.new(1000, now)
  expect fetcher.errands(now) == "GOT {id}\nASK 0 0\n" and not fetcher.is_busy()
  expect fetcher.hear(:sorry, now) == :nothing
    and fetcher.hear(each(Answer.news(0), :sorry), now) == :ask_answered
  expect fetcher.errands(now + 19s, true) == "" and fetcher.errands(now + 20s) == "ASK 0 0\n"
  _ = fetcher.hear(:news(5000), now)
  expect fetcher.errands(now + 21s) == "LIST 0 0 1000\n" and fetcher.is_busy()
  expect fetcher.receive(reply_wire.listing(reply_of(9)), now) == :listed([reply_of(9)])
  expect fetcher.errands(now + 22s) == "" and fetcher.errands(now + 22s, true) == "LIST 0 0 1000\n"
}

type Bytes = Int where 1 <= it <= 100_000
type Seconds = Int where 0 <= it <= 30

test "at any speed, a reply is finished with just the data that was estimated" (
  size: Bytes,
  speed: Bytes,
  pause: Seconds,
) {
  var now = Clock.monotonic(), room = traffic_for(size, speed), fetched: Size = 0
  var fetcher = Fetcher.new(speed, now)
  while fetched < size {
    while fetcher.next_chunk(reply_of(size), fetched, room, forever) is some(query) {
      fetcher.note_sent(query, now)
      room -= query.traffic()
    }

    expect room + fetcher.traffic_in_flight() >= traffic_for(size - fetched, speed)
    chunk = fetcher.in_flight[0].query.part_size()
    now += 1s * pause
    _ = fetcher.receive("x".repeat(chunk), now)
    fetched += chunk
  }
}

const contents = "DONE {id}\nPART 1\nEND\n".repeat(4)

// Returns an answered call that has asked for all of `contents`.
fn fetching_call(now: MonotonicTime) -> LiveCall {
  story = Item { id, name: "story", kind: :draft, size: 0, queued_at: Moment.epoch() }
  var live = LiveCall.new(satellite, 0, :work, :item(story), 1, now)
  _ = live.hear("CONNECT\n", now)
  _ = live.fetcher.chunks(contents.size, 0)
  live
}

test "a reply's bytes are never taken for lines, however they're split" {
  (now, answer) = (Clock.monotonic(), "PART {contents.size}\n{contents}END\n")
  var live = fetching_call(now)
  cut = each(0..answer.size)
  events = live.hear(answer[..cut], now) + live.hear(answer[cut..], now)
  expect events.filter(event => event != :tidings(:nothing))
    == [Event.tidings(:fetched(Piece { id, offset: 0, bytes: contents.bytes }))]
  expect live.fetcher.waiting_since() is none
}

test "noise spoils a chunk, and a modem's last words aren't kept from one that's cut off" {
  now = Clock.monotonic()
  var live = fetching_call(now)
  _ = live.hear("PART {contents.size}\n{contents[..100]}\r\nNO CARRIER\r\n", now)
  expect live.fetcher.last_piece() == Piece { id, offset: 0, bytes: contents.bytes[..50] }
  expect live.hear("{contents[100..]}END\n", now)[0] == :tidings(:spoiled(id, 0))
}

test "an answer that makes no sense is garbled" {
  now = Clock.monotonic()
  var fetcher = Fetcher.new(1000, now)
  expect fetcher.hear(:noted, now) == :garbled
  _ = fetcher.chunks(10, 0)
  expect fetcher.hear(each(Answer.part(9), :part(11), :noted, :news(0)), now) == :garbled
}
