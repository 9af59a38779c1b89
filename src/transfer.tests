import ./item { Name }

const plenty = 1 << 40

fn photo(name: Name, size: Size) -> Item {
  Item { id: item.id_of(name, ""), name, kind: :photo, size, queued_at: Moment.epoch() }
}

// Returns every request that can be sent now.
fn Transfer.requests(edit self, wanted: Item, now: MonotonicTime, room: Int = plenty) -> Text {
  var lines = ""
  while @next_request(wanted, room, now) is some(request) { lines.add(request.line()) }
  lines
}

// Returns a transfer whose offer the desk has answered.
fn resumed(wanted: Item, bytes: Size, now: MonotonicTime) -> Transfer {
  var transfer = Transfer.new(1000, now)
  expect transfer.requests(wanted, now) == "OFFER {wanted.id} {wanted.size} {wanted.name}\n"
  expect transfer.hear(:have(bytes), now) == :progress(wanted, bytes)
  transfer
}

test "a transfer resumes where the desk says, and ends when it confirms" {
  (a, now) = (photo("a", 5000), Clock.monotonic())
  var transfer = resumed(a, 3500, now)
  expect transfer.requests(a, now) == "DATA 3500 1000\nDATA 4500 500\n"
  expect transfer.hear(:have(4500), now) == :progress(a, 4500)
  expect transfer.waiting_since() is not none
  expect transfer.hear(:done(a.id), now) == :delivered(a, false)
  expect transfer.waiting_since() is none
}

test "a confirmation only dates an arrival if the desk lacked the item just before" {
  (a, b, now) = (photo("a", 10), photo("b", 10), Clock.monotonic())
  var transfer = resumed(a, 0, now)
  (delay, may_be_earlier) = each((10s, false), (11s, true))
  _ = transfer.requests(a, now + each(0s, delay))
  expect transfer.hear(:done(a.id), now + delay) == :delivered(a, may_be_earlier)
  _ = transfer.requests(b, now + delay)
  expect transfer.hear(:done(b.id), now + delay) == :delivered(b, true)
}

test "another item waits only for the chunks in flight" {
  (a, b, now) = (photo("a", 50_000), photo("b", 1), Clock.monotonic())
  var transfer = resumed(a, 0, now)
  expect transfer.requests(a, now).count("DATA") == 4
  for chunks in 1..=4 {
    expect transfer.requests(b, now) == ""
    _ = transfer.hear(:have(chunks * 1000), now)
  }

  expect transfer.requests(b, now).starts_with("OFFER {b.id}")
}

test "what another call has carried is skipped, and delivered only once" {
  (a, now) = (photo("a", 50_000), Clock.monotonic())
  var transfer = resumed(a, 0, now)
  _ = transfer.requests(a, now)
  _ = transfer.hear(:have(49_900), now)
  expect transfer.requests(a, now) == "DATA 49900 100\n"
  expect transfer.hear(:done(a.id), now) == :delivered(a, false)
  expect transfer.hear(:done(a.id), now) == :nothing
}

test "an item that the desk has thrown away is offered afresh" {
  (a, now) = (photo("a", 2000), Clock.monotonic())
  var transfer = resumed(a, 0, now)
  _ = transfer.requests(a, now)
  expect transfer.hear(each(Response.bad, :have(0)), now) == :rejected(a)
  expect transfer.hear(:have(0), now) == :nothing
  expect transfer.requests(a, now).starts_with("OFFER")
}

test "a response that makes no sense is garbled" {
  (a, now) = (photo("a", 2000), Clock.monotonic())
  var transfer = resumed(a, 0, now)
  expect transfer.hear(:done(a.id), now) == :garbled
  _ = transfer.requests(a, now)
  expect transfer.hear(each(Response.done(photo("b", 1).id), :have(2000)), now) == :garbled
}

test "a chunk is cut to fit the allowance" {
  (a, now) = (photo("a", 2000), Clock.monotonic())
  var transfer = resumed(a, 0, now)
  expect transfer.next_request(a, 72, now) is none
  expect transfer.next_request(a, 100, now) == :chunk(0, 28)
}

test "chunks grow on a quick link and shrink on a slow one, whose speed is measured" {
  (a, now) = (photo("a", 50_000), Clock.monotonic())
  var transfer = resumed(a, 0, now)
  _ = transfer.requests(a, now)
  _ = transfer.hear(:have(1000), now + 100ms)
  expect transfer.chunk_size == 2000 and transfer.take_speed_sample() is none
  _ = transfer.hear(:have(2000), now + 20s)
  expect transfer.chunk_size == 256 and transfer.take_speed_sample() == 100
}

test "work is unanswered from its offer until the response to its last request" {
  (a, now) = (photo("a", 2000), Clock.monotonic())
  check_in = Item { ..photo("b", 1), kind: :check_in }
  var transfer = Transfer.new(1000, now)
  _ = transfer.requests(a, now)
  expect transfer.unanswered_work() == a.id
  _ = transfer.hear(:have(0), now)
  expect transfer.unanswered_work() is none

  // Another call finishes it, and there's still a chunk in flight on this one.
  _ = transfer.requests(a, now)
  _ = transfer.hear(:done(a.id), now)
  expect transfer.requests(check_in, now) == "" and transfer.unanswered_work() == a.id
  _ = transfer.hear(:done(a.id), now)
  expect transfer.requests(check_in, now) != "" and transfer.unanswered_work() is none
}

test "a check-in that's queued again as a photograph is then unanswered work" {
  (a, now) = (photo("a", 50_000), Clock.monotonic())
  var transfer = resumed(Item { ..a, kind: :check_in }, 0, now)
  expect transfer.requests(a, now) != "" and transfer.unanswered_work() == a.id
}

type Wanted = story | picture | note
type Move = want(Wanted) | answer | other_call_sends(Wanted) | desk_loses(Wanted)

fn Wanted.item(self) -> Item {
  match self {
    :story => Item { ..photo("story", 2500), kind: :draft }
    :picture => photo("picture", 9000)
    :note => Item { ..photo("note", 1200), kind: :check_in }
  }
}

// The far end of a call: the requests on their way, and how much the desk has of each item.
type FarEnd { on_the_way: Deque<(Wanted, Request)> = Deque(), saved: List<Size> = [0, 0, 0] }

fn FarEnd.answer(edit self) -> Response? {
  (wanted, request) = try @on_the_way.pop_front()
  edit saved = @saved[Int(wanted)]
  if request is :chunk(offset, size) and offset <= saved { saved = max(saved, offset + size) }
  if saved == wanted.item().size { :done(wanted.item().id) } else { :have(saved) }
}

test "a transfer agrees with a plain list of requests, and always gets to the end" (
  moves: List<Move>,
) {
  now = Clock.monotonic()
  var transfer = Transfer.new(1000, now), far = FarEnd {}
  for move in moves {
    match move {
      :want(wanted) => if transfer.next_request(wanted.item(), plenty, now) is some(request) {
        far.on_the_way.push_back((wanted, request))
      }
      :answer => if far.answer() is some(response) {
        news = transfer.hear(response, now)
        expect news is not :garbled
        if news is :delivered(delivered, _) { expect response == :done(delivered.id) }
      }
      :other_call_sends(wanted) => {
        far.saved[Int(wanted)] = min(far.saved[Int(wanted)] + 1500, wanted.item().size)
      }
      :desk_loses(wanted) => far.saved[Int(wanted)] = 0
    }

    work = far.on_the_way.filter_map(((wanted, _)) => if wanted is :note { none } else { wanted })
    expect transfer.unanswered_work() == work.first().map(wanted => wanted.item().id)
    expect (transfer.waiting_since() is none) == far.on_the_way.is_empty()
  }

  // The call drops, and a new one sends exactly the bytes that the desk lacks.
  wanted = each(Wanted.all)
  lacking = wanted.item().size - far.saved[Int(wanted)]
  var next_call = Transfer.new(1000, now), sent = 0, news = News.nothing
  far.on_the_way = Deque()
  while news is not :delivered(_, _) {
    while next_call.next_request(wanted.item(), plenty, now) is some(request) {
      if request is :chunk(_, size) { sent += size }
      far.on_the_way.push_back((wanted, request))
    }

    news = next_call.hear(far.answer() else panic("an unfinished item has a request"), now)
  }

  expect sent == lacking
}
