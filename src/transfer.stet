// The keeper's side of the talk on one call: what to ask next, and what each response means. It
// uses no ports.
import ./config { Speed }
import ./item { Id, Item }
import ./wire { ChunkSize, Offer, Response, Request }

// A few chunks are kept in flight, to hide a satellite's round trip. They're sized to take about
// `target_delay` in all, which is about the longest that a check-in waits behind a photograph.
pub const max_in_flight = 4
pub const target_delay = 4s
pub const min_chunk_bytes = 256

// A link may be far slower than its settings say, so a call begins with small chunks.
const max_first_chunk_bytes = 4096

// The link's speed is measured over stretches of at least this long.
const sample_time = 15s

// A confirmation only shows when an item arrived if the desk still lacked it this recently.
const prompt_time = 10s

pub const offer_traffic = wire.max_offer_bytes + wire.max_response_bytes
pub const chunk_overhead = wire.max_chunk_line_bytes + wire.max_response_bytes

// With this much allowance left, a link can offer any item and send some of it.
pub const min_room = 512

pub type News =
  | progress(item: Item, bytes: Size)
  | delivered(item: Item, may_be_earlier: Bool)  // the desk may have had it for some time
  | rejected(Item)                               // the desk has thrown away what it had
  | nothing
  | garbled  // no working desk would respond so

// Where the next chunk starts. Only the desk knows that at first, so nothing follows an offer until
// it's answered.
type Position = offered | at(Size) | finished

data InFlight { request: Request, sent_at: MonotonicTime, is_full_chunk: Bool }

pub type Transfer {
  item: Item? = none,
  position: Position = :finished,
  in_flight: Deque<InFlight> = Deque(),
  chunk_size: ChunkSize,
  quiet_since: MonotonicTime,
  lacked_at: MonotonicTime = MonotonicTime.distant_past(),  // the desk's latest HAVE
  sampled_bytes: Size = 0,
  sampled_time: Duration = 0s,
  // The item that each unanswered request was made for, oldest first.
  awaited: ProofOnly<List<Item>> = proof_only([]),
}
  claim @awaited.size == @in_flight.size
  claim every asked in @awaited {
    @item is some(item) and item.id == asked.id and item.kind == asked.kind
  }

  // Nothing follows an offer until it's answered.
  claim if @position is :offered {
    @in_flight.is_empty() or (@in_flight.size == 1 and @in_flight[0].request is :offer(_))
  }

pub fn Transfer.new(speed: Speed, now: MonotonicTime) -> Transfer {
  Transfer { chunk_size: first_chunk_size(speed), quiet_since: now }
}

pub fn first_chunk_size(speed: Speed) -> ChunkSize {
  speed.clamp(min_chunk_bytes, max_first_chunk_bytes)
}

// Returns the size to use after a full chunk has been answered with this delay.
pub fn next_chunk_size(size: ChunkSize, delay: Duration) -> ChunkSize {
  fitting = size * target_delay.ms() / max(delay, target_delay / 2).ms()
  fitting.clamp(min_chunk_bytes, wire.max_chunk_bytes)
}

// Returns the most of a link's allowance that a request and its response can use.
pub fn traffic(request: Request) -> Size {
  match request {
    :offer(_) => offer_traffic
    :chunk(_, size) => size + chunk_overhead
  }
}

// Returns about how much of a link's allowance the chunks for this many bytes will use.
pub fn likely_traffic(bytes: Size, speed: Speed) -> Int {
  // Chunks settle at about a second's worth.
  bytes + bytes / speed.clamp(min_chunk_bytes, wire.max_chunk_bytes) * chunk_overhead
}

// Returns the traffic of the requests that the desk has yet to answer.
pub fn Transfer.traffic_in_flight(self) -> Int {
  @in_flight.map(sent => traffic(sent.request)).sum()
}

// Returns when the wait for the next response began, or none if no response is owed.
pub fn Transfer.waiting_since(self) -> MonotonicTime? {
  if @in_flight.is_empty() { none } else { @quiet_since }
}

// Returns the draft or photograph that the desk has yet to answer for. Nothing can overtake it.
pub fn Transfer.unanswered_work(self) -> Id? {
  claim (result is none) == every asked in @awaited { asked.kind is :check_in }
  claim if result is some(id) {
    every asked in @awaited { asked.id == id }
  }

  item = try @item
  if @in_flight.is_empty() or item.kind is :check_in { none } else { item.id }
}

// Returns when the oldest unanswered request was made, if it was for some other item.
pub fn Transfer.in_way_since(self, wanted: Id) -> MonotonicTime? {
  if @item?.id == wanted { none } else { @in_flight.first()?.sent_at }
}

// Returns the item whose offer the desk has answered, so that only its chunks are left to send.
pub fn Transfer.accepted(self) -> Id? {
  if @position is :at(_) { @item?.id } else { none }
}

// Returns where the item's next chunk starts, or none if it has to be offered first.
spec fn Transfer.next_byte_of(self, wanted: Item) -> Int? {
  item = @item else return none
  :at(offset) = @position else return none
  if item.id == wanted.id and item.kind == wanted.kind { offset } else { none }
}

// Returns the next request that advances `wanted`, or none if it has to wait. Another item's
// requests are all answered first, so that each response is about the current item.
pub fn Transfer.next_request(edit self, wanted: Item, room: Int, now: MonotonicTime) -> Request? {
  claim if result is some(request) { traffic(request) <= room }
  claim @awaited == if result is none { old @awaited } else { old @awaited + [wanted] }

  // Chunks follow on from each other, with no gap or overlap, and never pass the item's end.
  claim if result is some(:chunk(offset, size)) {
    (old self).next_byte_of(wanted) == offset
      and @next_byte_of(wanted) == offset + size
      and offset + size <= wanted.size
  }

  claim if result is some(:offer(offer)) {
    offer == Offer { id: wanted.id, size: wanted.size, name: wanted.name }
      and (old self).next_byte_of(wanted) is none
      and @item == wanted
      and @position is :offered
  }

  claim if result is none { identical(self, old self) }

  // With room to spare and no response owed, it only stops at the item's end.
  claim if (old @awaited).is_empty() and room >= min_room and result is none {
    @next_byte_of(wanted) is some(offset) and offset >= wanted.size
  }

  var request = Request.offer(Offer { id: wanted.id, size: wanted.size, name: wanted.name })

  // The same file may be queued again as another kind, which changes who pays for it.
  if @item?.id == wanted.id and @item?.kind == wanted.kind and @position is :at(offset) {
    size = try ChunkSize.of(min(min(@chunk_size, wanted.size - offset), room - chunk_overhead))
    if @in_flight.size >= max_in_flight { return none }
    request = :chunk(offset, size)
    @position = :at(offset + size)
  } else {
    if not @in_flight.is_empty() or room < min_room { return none }
    @item = wanted
    @position = :offered
  }

  if @in_flight.is_empty() { @quiet_since = now }
  is_full_chunk = request is :chunk(_, size) and size == @chunk_size
  @in_flight.push_back(InFlight { request, sent_at: now, is_full_chunk })
  @awaited = proof_only(@awaited + [wanted])
  request
}

// Takes back the chunk that was just asked for, since its bytes can't be had.
pub fn Transfer.withdraw_chunk(edit self) {
  claim @awaited == (old @awaited)[..max(old @awaited.size - 1, 0)]

  _ = @in_flight.pop_back()
  @awaited = proof_only(@awaited[..max(@awaited.size - 1, 0)])
  @position = :finished
}

pub fn Transfer.hear(edit self, response: Response, now: MonotonicTime) -> News {
  // Only the desk's word, about that very item, makes a delivery.
  claim if result is :delivered(item, _) { response == :done(item.id) }

  claim @awaited == (old @awaited)[min(old @awaited.size, 1)..]

  // An item isn't taken to be thrown away while the desk is keeping what it's sent.
  claim if result is :rejected(_)
      and response is :have(bytes)
      and old @in_flight.first() is some(first)
      and first.request is :chunk(offset, _) {
    bytes <= offset
  }

  // An item resumes at the very byte that the desk asks for.
  claim if old @item is some(item) and response is :have(bytes) and bytes < item.size {
    if old @position is :offered and old @awaited.size > 0 { @next_byte_of(item) == bytes }
  }

  // From there it never goes back, and only skips what the desk says that it has.
  claim if old @position is :at(before) and @position is :at(after) {
    after
      == if response is :have(bytes) and result is not :garbled {
        max(before, bytes)
      } else {
        before
      }
  }

  // While the desk keeps up, it isn't offered again.
  claim if old @position is :at(_)
      and old @in_flight.first() is some(first)
      and first.request is :chunk(offset, size) {
    if response is :have(bytes) and bytes >= offset + size { @position is :at(_) }
  }

  answered = @in_flight.pop_front() else return :garbled
  @awaited = proof_only(@awaited[1..])
  item = @item else panic("a request in flight has an item")
  if answered.is_full_chunk and answered.request is :chunk(_, size) {
    @measure(size, answered.sent_at, now)
  }

  @quiet_since = now
  if @position is :finished { return :nothing }
  sent_end = if answered.request is :chunk(offset, size) { offset + size } else { 0 }
  match response {
    :done(id) if id != item.id => :garbled
    :have(bytes) if bytes >= item.size => :garbled
    :done(_) => {
      @position = :finished
      :delivered(item, answered.request is :offer(_) or now - @lacked_at > prompt_time)
    }
    :have(bytes) if bytes >= sent_end => {
      // The desk is ahead of us if another call has been carrying the same item.
      @position = :at(if @position is :at(next) { max(next, bytes) } else { bytes })
      @lacked_at = now
      :progress(item, bytes)
    }
    // The call is dropping, and the desk has kept the part of the chunk that reached it.
    :have(bytes) if answered.request is :chunk(offset, _) and bytes > offset => {
      @position = :finished
      :progress(item, bytes)
    }
    :have(_) | :bad => {
      @position = :finished
      :rejected(item)
    }
  }
}

// Only full chunks are measured, since the time for a small request is mostly the round trip.
fn Transfer.measure(edit self, size: ChunkSize, sent_at: MonotonicTime, now: MonotonicTime) {
  @sampled_bytes += size
  @sampled_time += now - @quiet_since
  @chunk_size = next_chunk_size(size, now - sent_at)
}

// Returns the speed since the last sample, once there has been enough traffic to tell.
pub fn Transfer.take_speed_sample(edit self) -> Int? {
  if @sampled_time < sample_time { return none }
  speed = (@sampled_bytes * 1000).ceil_div(@sampled_time.ms())
  (@sampled_bytes, @sampled_time) = (0, 0s)
  speed
}
