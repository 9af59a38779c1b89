import ./call { Ending }
import ./item
import ./samples { satellite }

const story = item.Item {
  id: item.id_of("a", ""),
  name: "a",
  kind: :draft,
  size: 0,
  queued_at: Moment.epoch(),
}

const booked = ledger.Call {
  link: "satellite",
  dialed_at: Moment.epoch(),
  unit_price: 1,
  work_units: 4,
  bytes: 9000,
}

// Dials, and has the dialer print these pieces.
fn Line.dial(edit self, printed: [Str], now: MonotonicTime) {
  var live = LiveCall.new(@link, 0, :work, :item(story), 4, now)
  for piece in printed { _ = live.hear(piece, now) }
  (@has_signal, @call) = (true, live)
}

// Returns how long it is until the line can be dialed again.
fn Line.rest(self, now: MonotonicTime) -> Duration {
  expect @stage(@resting_until) is :idle
  max(@resting_until - now, 0s)
}

test "a call is answered by a CONNECT line, however that's split" {
  now = Clock.monotonic()
  var line = Line.new(satellite)
  line.dial(["ATD123\r\nCONNECTING\r\n", "x".repeat(99), "\nCONNECT"], now)
  expect line.stage(now + 10s) == :dialing(20s)
  line.dial(["OK\r\nCONN", "ECT 2400\r\n"], now)
  expect line.stage(now + 10s) == :online(10s)
}

test "a dropped call pays for the units that it began, and at least the minimum" {
  now = Clock.monotonic()
  var line = Line.new(satellite)
  (length, units) = each((1s, 2), (120s, 2), (121s, 3), (241s, 5))
  line.dial(["CONNECT\n"], now)
  expect line.end_call(booked, now + length)
    == ledger.Call { ..booked, work_units: units, bytes: 0, length, outcome: :dropped }
}

test "a dial that isn't answered is free, and is soon tried again" {
  now = Clock.monotonic()
  var line = Line.new(satellite)
  for rest in [5s, 10s, 20s, 40s, 80s, 80s] {
    line.dial([], now)
    expect line.end_call(booked, now).cost() == 0 and line.rest(now) == rest
    expect line.stage(now) is :unusable
  }
}

test "calls that waste money are spaced far apart, until one delivers something" {
  now = Clock.monotonic()
  var line = Line.new(satellite)
  for rest in [15s, 1m, 4m, 16m, 1h, 1h] {
    line.dial(["CONNECT\n"], now)
    _ = line.end_call(booked, now)
    expect line.rest(now) == rest
  }

  line.dial(["CONNECT\n"], now)
  line.note_progress(1, now)
  _ = line.end_call(booked, now)
  expect line.rest(now) == 5s
}

test "a dial that takes too long has stalled, but a call with no response owed hasn't" {
  now = Clock.monotonic()
  var live = LiveCall.new(satellite, 0, :work, :item(story), 4, now)
  expect not live.is_stalled(satellite, 45s, now + 75s)
    and live.is_stalled(satellite, 45s, now + 76s)
  _ = live.hear("CONNECT\n", now)
  expect not live.is_stalled(satellite, 45s, now + 1h)
}

test "once a call is answered, anything but a response is garbled" {
  now = Clock.monotonic()
  var live = LiveCall.new(satellite, 0, :work, :item(story), 4, now)
  expect live.hear("CONNECT\nNO CARRIER\n", now) == [:answered, :news(:garbled)]
}

test "a link isn't answering from its second unanswered dial in a row, until it next answers" {
  now = Clock.monotonic()
  var line = Line.new(satellite)
  endings: [Ending?] = [none, :unwanted, :stalled]
  for ending in endings {
    expect not line.is_not_answering()
    line.dial([], now)
    if edit line.call is some(live) { live.ending = ending }
    _ = line.end_call(booked, now)
  }

  expect line.is_not_answering()
  line.dial(["CONNECT\n"], now)
  expect not line.is_not_answering()
  _ = line.end_call(booked, now)
  expect not line.is_not_answering()
}

test "a free call to ask that runs out of time only rests the link from replies" {
  now = Clock.monotonic()
  var line = Line.new(satellite)
  for rest in [5s, 10s, 20s] {
    line.dial(["CONNECT\n"], now)
    if edit line.call is some(live) { (live.paid_for, live.ending) = (:ask, :unwanted) }
    _ = line.end_call(ledger.Call { ..booked, unit_price: 0 }, now)
    expect line.replies_resting_until == now + rest
    expect line.stage(now) is :idle and line.recent_failures(now) == 0
  }
}

// Makes a call that has an offer unanswered when it ends.
fn Line.carry(edit self, bytes: Int, from: MonotonicTime, length: Duration, ending: Ending?) {
  @dial(["CONNECT\n"], from)
  @note_progress(bytes, from)
  if edit @call is some(live) {
    _ = live.transfer.next_request(story, 1000, from)
    live.ending = ending
  }

  _ = @end_call(booked, from + length)
}

test "two drops are judged by for ten minutes, and then it takes two more" {
  now = Clock.monotonic()
  var line = Line.new(satellite)
  for start in [now, now + 11m] {
    line.carry(each(0, 1500), start, 2s, none)
    expect line.record(start + 2s) is :unknown
    line.carry(3000, start + 56s, 4s, each(none, Ending.stalled))
    expect line.record(start + 11m - 1ms) == :dropping(3s, 2250)
    expect line.record(start + 11m) is :unknown and line.speed(start + 11m) == 1000
  }
}

test "a call that drops while it's idle is taken to have had the link's speed" {
  now = Clock.monotonic()
  var line = Line.new(satellite)
  for _ in 0..2 {
    line.dial(["CONNECT\n"], now)
    _ = line.end_call(booked, now + 5s)
  }

  expect line.record(now + 5s) == :dropping(5s, 5000)
}

test "only a call that outlasts both drops shows that the link has recovered" {
  now = Clock.monotonic()
  var line = Line.new(satellite)
  for length in [4s, 2s] { line.carry(1000, now, length, none) }
  line.carry(1000, now, 4s, :unwanted)
  line.dial(["CONNECT\n"], now)
  expect line.record(now + 4s) is :dropping(_, _) and line.record(now + 5s) is :unknown
  line.carry(1000, now, 5s, :unwanted)
  expect line.record(now + 5s) is :unknown
}
