// A call in progress, from the dial until the dialer has exited. It uses no ports.
import ./config { Link }
import ./fetcher { Fetcher, Tidings }
import ./item { Id, Item }
import ./ledger { Outcome, Purpose }
import ./reply { Reply }
import ./reply_wire
import ./tariff { Tariff }
import ./transfer { News, Transfer }
import ./wire

// What makes a call, or its next unit, worth buying. An ask only buys a call's first units.
pub type Payer = item(Item) | reply(Reply) | ask

pub fn Payer.purpose(self) -> Purpose {
  match self {
    :item(item) => ledger.purpose_of(item.kind)
    :reply(_) | :ask => :reply
  }
}

pub fn Payer.reason(self) -> Text {
  match self {
    :item(item) => "for {item.name}"
    :reply(reply) => "for {reply.name}"
    :ask => "to ask for replies"
  }
}

// What's in flight should take about four seconds. If it takes this long, the call is stuck.
const longest_hold_up = 10s

// Why the keeper is ending a call, and what the ledger then says of it.
pub table Ending | outcome: Outcome {
  unwanted       | :hung_up  // nothing would pay for it, or the keeper is stopping
  stuck          | :hung_up  // it's holding back what can't wait
  stalled        | :stalled  // the dial or the desk has outlasted `patience`
  garbled        | :dropped
}

type Units = Int where it >= 1

pub type LiveCall {
  pub readonly number: Size,  // in the ledger
  pub readonly dialed_at: MonotonicTime,
  pub readonly answered_at: MonotonicTime? = none,
  pub ending: Ending? = none,  // none unless the keeper is hanging up
  pub purpose: Purpose,        // what its latest units were bought for
  pub paid_for: Payer,         // and for which item or reply, as it was then
  pub latest_units: Units,     // how many in a row have been bought for that purpose
  pub carrying: Id? = none,
  pub fetching: Id? = none,
  pub readonly bytes_used: Size = 0,
  // It has moved an item or a reply on, or brought the answer that it was dialed for.
  pub has_been_useful: Bool = false,
  pub new_bytes: Int = 0,  // of items and replies, which it has found the other end to have gained
  pub transfer: Transfer,
  pub fetcher: Fetcher,
  heard_at: MonotonicTime = MonotonicTime.distant_past(),  // when the desk last finished an answer
  unfinished_line: List<u8> = [],
}
  claim @answered_at is not none or @bytes_used == 0

  // Its time is counted from the first CONNECT.
  claim every method { old @answered_at is none or @answered_at == old @answered_at }

pub type Event = answered | news(News) | tidings(Tidings)

pub fn LiveCall.new(
  link: Link,
  number: Size,
  purpose: Purpose,
  paid_for: Payer,
  units: Units,
  now: MonotonicTime,
) -> LiveCall {
  LiveCall {
    number,
    dialed_at: now,
    purpose,
    paid_for,
    latest_units: units,
    transfer: Transfer.new(link.speed, now),
    fetcher: Fetcher.new(link.speed, now),
  }
}

// Takes what the dialer has printed. Before its CONNECT line that's a modem's chatter, and after it
// the desk's responses.
pub fn LiveCall.hear(edit self, bytes: [u8], now: MonotonicTime) -> List<Event> {
  claim @answered_at == old @answered_at or @answered_at == now
  claim @number == old @number and @bytes_used == old @bytes_used
  claim are_confirmed(result)

  var events = List<Event>(), at: Size = 0
  while at < bytes.size {
    if @fetcher.part_left() > 0 {
      end = min(at + @fetcher.part_left(), bytes.size)
      events.push(:tidings(@fetcher.hear_part(bytes[at..end], now)))
      if @fetcher.part_left() == 0 { @heard_at = now }
      at = end
      continue
    }

    byte = bytes[at]
    at += 1
    if byte == '\n' {
      line = replace(edit @unfinished_line, [])
      if @hear_line(line.trim(), now) is some(event) { events.push(event) }
    } else if @unfinished_line.size <= wire.max_response_bytes {
      // A longer line can't be a response, and only its start matters.
      @unfinished_line.push(byte)
    }
  }

  events
}

// The desk has said DONE for each item that these events deliver.
spec fn are_confirmed(events: [Event]) -> Bool {
  every event in events {
    if event is :news(:delivered(item, _)) { wire.parse_response returned some(:done(item.id)) }
  }
}

fn LiveCall.hear_line(edit self, line: [u8], now: MonotonicTime) -> Event? {
  if @answered_at is none {
    if line != "CONNECT" and not line.starts_with("CONNECT ") { return none }
    @answered_at = now
    return :answered
  }

  @heard_at = now
  if reply_wire.parse_answer(line) is some(answer) { return :tidings(@fetcher.hear(answer, now)) }
  response = wire.parse_response(line) else return :news(:garbled)
  :news(@transfer.hear(response, now))
}

pub fn LiveCall.note_purchase(edit self, payer: Payer, units: Units) {
  @latest_units = if payer.purpose() == @purpose { @latest_units + units } else { units }
  @purpose = payer.purpose()
  @paid_for = payer
}

pub fn LiveCall.count_traffic(edit self, bytes: Size) {
  proved require @answered_at is not none

  @bytes_used += bytes
}

pub fn LiveCall.traffic_in_flight(self) -> Int {
  @transfer.traffic_in_flight() + @fetcher.traffic_in_flight()
}

// Says whether this item is waiting behind a request or a query that's long unanswered.
pub fn LiveCall.is_stuck_for(self, next: Id, now: MonotonicTime) -> Bool {
  since = min(@transfer.in_way_since(next) else now, @fetcher.busy_since() else now)
  now - since >= longest_hold_up
}

// Says whether the dial, or the desk, has taken too long to answer.
pub fn LiveCall.is_stalled(self, link: Link, patience: Duration, now: MonotonicTime) -> Bool {
  if @answered_at is none { return now - @dialed_at > link.dial_delay + patience }

  // A request and a query can each be waiting behind the other.
  since = min(@transfer.waiting_since() else now, @fetcher.waiting_since() else now)
  now - max(since, @heard_at) > patience
}

// Returns the ledger's last word on the call, which ended at `now`.
pub fn LiveCall.bill(self, booked: ledger.Call, tariff: Tariff, now: MonotonicTime) -> ledger.Call {
  claim result.unit_price == booked.unit_price and result.link == booked.link
  claim result.bytes == @bytes_used
  claim if @answered_at is none { result.units() == 0 }

  // How it ended makes no difference.
  claim if @answered_at is some(at) { result.units() == tariff.units_for(now - at) }

  // A call that ended within the units that were bought costs no purpose any more.
  claim if result.units() <= booked.units() { ledger.has_no_more_units(result, booked) }

  // Settling a call whose latest units were for work or a reply takes nothing more from check-ins.
  claim if @purpose is not :check_in { result.check_in_units <= booked.check_in_units }

  answered_at = @answered_at
    else return ledger.Call { ..booked.settled(0, @purpose), bytes: 0, outcome: :unanswered }

  length = now - answered_at
  ledger.Call {
    ..booked.settled(tariff.units_for(length), @purpose),
    bytes: @bytes_used,
    length,
    outcome: @ending?.outcome else :dropped,
  }
}
