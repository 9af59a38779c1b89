// The keeper's side of the talk about replies on one call: what to ask next, and what each answer
// means. It uses no ports.
import ./config { Speed }
import ./item { Id }
import ./reply { Reply }
import ./reply_wire { Answer, Heard, Query, part_end }
import ./transfer { max_in_flight, min_chunk_bytes }
import ./wire { ChunkSize }

const time_between_asks = 20s
const max_page_bytes = 4096

// The most that a query and its answer add to the part that they carry.
const overhead = reply_wire.max_query_bytes + wire.max_response_bytes

// The most that it takes to ask, and to hear of one reply.
pub const ask_traffic = 2 * overhead + reply_wire.max_listing_bytes

// As a call drops, its modem may add up to this much of its own, such as NO CARRIER.
const max_last_words = 64

pub data Piece { id: Id, offset: Size, bytes: List<u8> }

pub type Tidings =
  | ask_answered
  | listed(List<Reply>)
  | fetched(Piece)
  | spoiled(id: Id, offset: Size)  // noise got into this part, so nothing after it can be trusted
  | unreadable(Id)
  | confirmed(Id)
  | nothing
  | garbled  // no working desk would answer so

data InFlight { query: Query, sent_at: MonotonicTime, is_full_chunk: Bool }

// The part that's arriving for the oldest query. Its size includes `part_end`.
data Part { size: Int, bytes: List<u8> = [] }

pub type Fetcher {
  in_flight: List<InFlight> = [],
  part: Part? = none,
  chunk_size: ChunkSize,
  speed: Int,  // at which the latest chunk came
  quiet_since: MonotonicTime,
  asked_at: MonotonicTime = MonotonicTime.distant_past(),
  unlisted: Size = 0,              // what's left of the desk's list
  has_new_list: Bool = false,      // none of it has been asked for yet
  confirmations: Set<Id> = Set(),  // those sent on this call
  // The desk lists urgent replies first, so more may follow a page that ended with one.
  pub readonly may_list_urgent: Bool = false,
}

pub fn Fetcher.new(speed: Speed, now: MonotonicTime) -> Fetcher {
  Fetcher { chunk_size: transfer.first_chunk_size(speed), speed, quiet_since: now }
}

// Returns how much of a link's allowance it takes to fetch this many bytes, a second's worth at a
// time. Smaller chunks are only asked for if there's more.
pub fn traffic_for(bytes: Size, speed: Speed) -> Int {
  bytes + bytes.ceil_div(speed.clamp(min_chunk_bytes, wire.max_chunk_bytes)) * overhead
}

// Returns the traffic of the chunks that the desk has yet to send.
pub fn Fetcher.traffic_in_flight(self) -> Int {
  @in_flight.map(sent => if sent.query is :get(_, _, _) { sent.query.traffic() } else { 0 }).sum()
}

// Returns when the wait for the next answer began, or none if no answer is owed.
pub fn Fetcher.waiting_since(self) -> MonotonicTime? {
  if @in_flight.is_empty() { none } else { @quiet_since }
}

// Says whether some of a reply, or a page of the list, is on its way. Nothing can overtake it.
pub fn Fetcher.is_busy(self) -> Bool { @in_flight.any(sent => sent.query.part_size() > 0) }

// Returns when the oldest of those was asked for.
pub fn Fetcher.busy_since(self) -> MonotonicTime? {
  @in_flight.first_where(sent => sent.query.part_size() > 0)?.sent_at
}

// Says whether the call has yet to ask, or is waiting for an ask's answer or a page of the list.
pub fn Fetcher.is_asking(self) -> Bool {
  @asked_at == MonotonicTime.distant_past() or @has_new_list or @awaits_news()
}

fn Fetcher.awaits_news(self) -> Bool { @in_flight.any(sent => sent.query is :ask(_) | :list(_, _)) }

pub fn Fetcher.unanswered_reply(self) -> Id? {
  for sent in @in_flight {
    if sent.query is :get(id, _, _) { return id }
  }

  none
}

// Returns the confirmation, ask or page that's due. Each ask brings one page of the list, and the
// rest only if there `is_time_to_list`.
pub fn Fetcher.next_errand(
  self,
  heard: Heard,
  unconfirmed: [Id],
  is_time_to_list: Bool,
  room: Int,
  now: MonotonicTime,
) -> Query? {
  claim if result is some(query) { query.traffic() <= room }
  claim if result is some(:confirm(id)) { unconfirmed.has(id) }

  if @in_flight.size >= max_in_flight * 2 { return none }
  query: Query = if unconfirmed.first_where(id => not @confirmations.has(id)) is some(id) {
    :confirm(id)
  } else if @awaits_news() {
    return none
  } else if now - @asked_at >= time_between_asks and not @has_new_list {
    :ask(heard)
  } else if @has_new_list or is_time_to_list {
    // A long list leaves some data for the replies in it.
    page = min(@chunk_size, room / 2).clamp(reply_wire.max_listing_bytes, max_page_bytes)
    :list(heard, try ChunkSize.of(min(page, @unlisted)))
  } else {
    return none
  }

  if query.traffic() <= room { query } else { none }
}

// Returns the query for the next chunk of a reply that has `fetched` bytes saved, or none if it has
// to wait. What's in flight should all arrive within `time`.
pub fn Fetcher.next_chunk(self, reply: Reply, fetched: Size, room: Int, time: Duration) -> Query? {
  claim if result is some(query) { query is :get(_, _, _) and query.traffic() <= room }

  // Nothing is fetched again, or unless there's room for all the rest.
  claim if result is some(:get(id, offset, size)) {
    id == reply.id and fetched <= offset and size <= reply.size - offset < room
  }

  var next: Int = fetched, chunks = 0
  for sent in @in_flight {
    match sent.query {
      :get(id, offset, size) => {
        if id != reply.id or offset > next { return none }
        next = max(next, offset + size)
        chunks += 1
      }
      // These may bring news of a reply that should go first.
      :ask(_) => if @unanswered_reply() is none { return none }
      :list(_, _) => return none
      :confirm(_) => {}
    }
  }

  rest = reply.size - next
  if chunks >= max_in_flight or rest <= 0 or room < rest + overhead { return none }
  least = max(rest.ceil_div((room - rest) / overhead), min(rest, min_chunk_bytes))
  in_time = @speed * min(time, 1h).ms() / 1000 - @traffic_in_flight()
  if in_time < least and (chunks > 0 or time < 1s) { return none }
  :get(reply.id, next, try ChunkSize.of(min(@chunk_size, in_time).clamp(least, rest)))
}

pub fn Fetcher.note_sent(edit self, query: Query, now: MonotonicTime) {
  match query {
    :ask(_) => @asked_at = now
    :list(_, _) => @has_new_list = false
    :confirm(id) => _ = @confirmations.add(id)
    :get(_, _, _) => {}
  }

  if @in_flight.is_empty() { @quiet_since = now }
  is_full_chunk = query.part_size() == @chunk_size
  @in_flight.push(InFlight { query, sent_at: now, is_full_chunk })
}

pub fn Fetcher.hear(edit self, answer: Answer, now: MonotonicTime) -> Tidings {
  if @in_flight.is_empty() { return :garbled }
  if answer is :part(size) {
    is_expected = match @in_flight[0].query {
      :get(_, _, asked) => size == asked
      :list(_, asked) => size <= asked
      :ask(_) | :confirm(_) => false
    }

    if not is_expected { return :garbled }
    @part = Part { size: size + part_end.size }
    return :nothing
  }

  @quiet_since = now
  match (@in_flight.remove(0).query, answer) {
    (:ask(_), :news(size)) => {
      (@unlisted, @has_new_list) = (size, size > 0)
      :ask_answered
    }
    (:ask(_), :sorry) => :ask_answered
    (:confirm(id), :noted) => :confirmed(id)
    (:get(id, _, _), :sorry) => :unreadable(id)
    (:list(_, _), :sorry) => @read_page([])
    (:confirm(_), :sorry) => :nothing
    else => :garbled
  }
}

// Returns how many of the call's next bytes belong to a part, and so aren't lines.
pub fn Fetcher.part_left(self) -> Int {
  part = @part else return 0
  part.size - part.bytes.size
}

pub fn Fetcher.hear_part(edit self, bytes: [u8], now: MonotonicTime) -> Tidings {
  var part = @part.take() else panic("a part is arriving")
  part.bytes.extend(bytes)
  if part.bytes.size < part.size {
    @part = part
    return :nothing
  }

  answered = @in_flight.remove(0)
  took = now - replace(edit @quiet_since, now)
  contents = part.bytes.strip_suffix(part_end)
  :get(id, offset, size) = answered.query else return @read_page(contents else return :garbled)
  if size >= min_chunk_bytes { @speed = size * 1000 / max(took.ms(), 1) }
  if answered.is_full_chunk {
    @chunk_size = transfer.next_chunk_size(size, now - answered.sent_at)
  }

  :fetched(Piece { id, offset, bytes: contents else return :spoiled(id, offset) })
}

// Stops at a line that can't be read, which the next ask will bring again.
fn Fetcher.read_page(edit self, page: [u8]) -> Tidings {
  var replies = List<Reply>()
  for line in page.split('\n') { replies.push(reply_wire.parse_listing(line) else break) }
  @unlisted = if replies.is_empty() { 0 } else { max(@unlisted - page.size, 0) }
  @may_list_urgent = replies.last()?.is_urgent else false
  :listed(replies)
}

// Returns what's worth keeping of a chunk that the end of the call has cut off.
pub fn Fetcher.last_piece(self) -> Piece? {
  part = try @part
  :get(id, offset, _) = @in_flight[0].query else return none
  if part.bytes.size <= max_last_words { return none }
  Piece { id, offset, bytes: part.bytes[..part.bytes.size - max_last_words] }
}
