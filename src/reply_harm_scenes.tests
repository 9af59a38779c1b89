// These tests look for any harm that replies can do to her check-ins, deadlines, money or data.
import time
import server/scenarios { read_file, wait }
import ./field {
  Bill, Carriers, Conditions, Field, Weather, cents_billed, cents_in_ledger, cents_on_her_items,
  check_in_now, enqueue, has_received, in_the_field, pass_minutes, printed_by, queue_reply,
  start_keeper, stop,
}
import ./setup { Carrier, Settings }
import ./tariff { Money }

with scenarios, Field = Carriers.new()

type Seconds = Int where 0 <= it <= 90
type Kilobytes = Int where 1 <= it <= 100
type Units = Int where 0 <= it <= 12

fn priority(is_urgent: Bool) -> Text {
  if is_urgent { " --urgent" } else { "" }
}

test "whenever it's queued, a story that has the time to go alone isn't late for a reply" (
  pause: Seconds,
  spare: Seconds,
  kilobytes: Kilobytes,
  units: Units,
  has_margin: Bool,
) {
  set_time_limit(120s)
  carrier = each(Carrier.handset, Carrier.mobile)
  var config = Settings { ..carrier.settings(for_work: 45), reply_budget: carrier.price_of(units) }
  if not has_margin {
    config = Settings { ..config, deadline_margin: 0s, hang_up_time: 200ms }
  }

  in_the_field(config, () => {
    Field.set(carrier, Conditions {})
    queue_reply("map --urgent", carrier.speed * 100)
    check_in_now("All well")
    keeper = start_keeper()
    wait(1s * pause)

    // Ten seconds cover the dial or the chunks in flight, and the round trips.
    size = kilobytes * 1000
    enqueue("draft story --within {size / carrier.speed + 10 + spare}s", size)
    pass_minutes(4)
    stop(keeper)
    expect printed_by("ledger").contains("000  met")
    if units >= 9 { expect has_received("map", carrier.speed * 100) }
  })
}

test "a reply of any size leaves the money and the data that a later deadline needs" (
  kilobytes: Kilobytes,
  spare_kilobytes: Kilobytes,
  spare_units: Units,
  is_urgent: Bool,
) {
  set_time_limit(120s)

  // The story takes 2.00, and 137,000 bytes with the check-in.
  config = Settings {
    ..Carrier.handset.settings(),
    budget: Carrier.handset.price_of(34 + spare_units),
    reply_budget: 50,
    links: [Carrier.handset.link(allowance: 135_000 + spare_kilobytes * 3000, check_in_bytes: 0)],
  }

  in_the_field(config, () => {
    Field.set(:handset, Conditions {})
    queue_reply("map{priority(is_urgent)}", kilobytes * 3000)
    enqueue("draft story --within 10m", 130_000)
    check_in_now("All well")
    keeper = start_keeper()
    pass_minutes(6)
    stop(keeper)
    expect printed_by("ledger").contains("130,000  met")
  })
}

type Speed = Int where 100 <= it <= 5000
type Spells = List<(Seconds, Speed)> where 1 <= it.size <= 3

// The keeper counts a call until it sees the dialer exit, which here is 14 ms after the line is
// down.
const exit_time = 20ms

// This is more than `cents_billed` only if a call ended just before a unit would have begun.
fn cents_until_dialers_exited() -> Int {
  Field.bills().sum(bill => Bill { ..bill, to: bill.to + exit_time }.units() * bill.carrier.cents)
}

fn slowdown_settings(carrier: Carrier, units: Units) -> Settings {
  Settings { ..carrier.settings(for_work: 30), reply_budget: carrier.price_of(units) }
}

fn check_slowdowns(carrier: Carrier, spells: Spells, is_urgent: Bool, units: Units) {
  Field.set(carrier, Conditions {})
  queue_reply("map{priority(is_urgent)}", min(carrier.speed * 100, 900_000))
  check_in_now("first")
  keeper = start_keeper()
  for at, (pause, speed) in spells {
    wait(carrier.dial_delay + 1s * pause)
    Field.set(carrier, Conditions { speed })
    check_in_now("number {at}")
  }

  pass_minutes(3)
  stop(keeper)
  (check_ins, on_replies) = (spells.size + 1, cents_in_ledger("Budget") - left_or_spent_by_her())
  expect cents_in_ledger("Spent on check-ins") <= check_ins * carrier.minimum * carrier.cents
  expect on_replies <= units * carrier.cents
  expect cents_billed() <= cents_on_her_items() + on_replies <= cents_until_dialers_exited()
  expect printed_by("ledger").count(" check-in-") == check_ins
}

test "however the link slows behind a reply, no check-in costs more than a call of its own" (
  spells: Spells,
  is_urgent: Bool,
  units: Units,
) {
  set_time_limit(120s)
  carrier = each(Carrier.broadband, Carrier.handset, Carrier.mobile)
  in_the_field(slowdown_settings(carrier, units), () => {
    check_slowdowns(carrier, spells, is_urgent, units)
  })
}

test "a unit that begins as the dialer is exiting is charged to the reply that booked it" {
  in_the_field(slowdown_settings(:mobile, 1), () => {
    check_slowdowns(:mobile, [(1, 120), (21, 100), (20, 100)], is_urgent: false, units: 1)
    expect cents_billed() == 4 and cents_on_her_items() == 4
    expect cents_in_ledger("Spent on replies") == 1
  })
}

fn left_or_spent_by_her() -> Int {
  cents_on_her_items()
    + cents_in_ledger("Reserved for check-ins")
    + cents_in_ledger("Left for anything")
}

test "a check-in that can only afford one more unit isn't lost behind a reply that's filling time" {
  in_the_field(Settings { ..Carrier.handset.settings(), budget: 2, check_in_reserve: 2 }, () => {
    Field.set(:handset, Conditions {})
    queue_reply("edit", 300_000)
    check_in_now("first")
    keeper = start_keeper()
    wait(54s + 500ms * each(0..10))
    check_in_now("second")
    pass_minutes(1)
    stop(keeper)
    expect printed_by("ledger").count(" check-in-") == 2
  })
}

type Step =
  | weather(is_mobile: Bool, Weather)
  | reply(kilobytes: Kilobytes, is_urgent: Bool)
  | photo(kilobytes: Kilobytes, within: Seconds?)
  | check_in
  | pause(Seconds)
  | restart

type Steps = List<Step> where it.size <= 12

fn shows_as_received(listing: Str, name: Str) -> Bool {
  listing.lines().any(line => line.starts_with("{name} ") and not line.ends_with("not yet"))
}

data Run { started_at: MonotonicTime, log: Text }

fn day_settings(units: Units) -> Settings {
  limited = setup.usual.with_link(Carrier.satellite.link(allowance: 100_000))
  Settings { ..limited, reply_budget: Carrier.satellite.price_of(units) + 0.03 }
}

// Takes the steps, checks the money, the data and the inbox, and returns each run of the keeper.
fn check_day(day: [Step], units: Units) -> List<Run> {
  Field.set(:satellite, Conditions {})
  var keeper = start_keeper(), replies = List<(Text, Size)>()
  var runs = List<Run>(), started_at = Clock.monotonic()
  for at, step in day {
    match step {
      :weather(is_mobile, weather) =>
        Field.set(if is_mobile { :mobile } else { :satellite }, weather.conditions())
      :reply(kilobytes, is_urgent) => {
        queue_reply("r{at}{priority(is_urgent)}", kilobytes * 1000)
        replies.push(("r{at}", kilobytes * 1000))
      }
      :photo(kilobytes, within) => enqueue(
        "photo p{at}{within.map(seconds => " --within {seconds}s") else ""}",
        kilobytes * 1000,
      )
      :check_in => check_in_now("number {at}")
      :pause(seconds) => wait(1s * seconds)
      :restart => {
        stop(keeper)
        runs.push(Run { started_at, log: keeper.stdout() })
        (started_at, keeper) = (Clock.monotonic(), start_keeper())
        wait(1s)  // It only handles SIGTERM once it has started.
      }
    }
  }

  pass_minutes(4)
  stop(keeper)
  on_replies = cents_in_ledger("Spent on replies")
  expect cents_on_her_items() + on_replies == cents_billed() and on_replies <= units * 100 + 3
  expect cents_in_ledger("Spent on drafts and photos") + on_replies <= 1400
  carried = field.bills_of(:satellite).sum(bill => bill.bytes + bill.bytes_back)
  expect carried <= 90_000 + 300 * day.count(step => step is :check_in)
  (hers, theirs) = (printed_by("inbox"), field.at_newsroom())
  for (name, size) in replies {
    expect shows_as_received(hers, name) == has_received(name, size)
    expect shows_as_received(hers, name) or not shows_as_received(theirs, name)
    expect read_file("field/inbox/2-{name}") is none
  }

  runs + [Run { started_at, log: keeper.stdout() }]
}

test "on any day, replies keep to their budget and to work's data, and each lands once" (
  steps: Steps,
  units: Units,
) {
  set_time_limit(120s)
  in_the_field(day_settings(units), () => {
    _ = check_day([Step.reply(70, true), :check_in, :pause(30)] + steps, units)
  })
}

test "on any day, only mobile is dialed to ask, and never too soon or during a call" (
  steps: Steps,
  units: Units,
  seconds: Seconds,
) {
  set_time_limit(120s)
  interval = 1s + 1s * seconds
  in_the_field(Settings { ..day_settings(units), ask_every: interval }, () => {
    (began, began_at) = (Clock.monotonic(), Clock.now())
    Field.set(:mobile, Conditions {})
    var dials = 0
    for run in check_day([Step.pause(1)] + steps, units) {
      for line in run.log.lines().filter(each => each.ends_with("dialing to ask for replies")) {
        expect line.contains(" mobile: ")
        dials += 1

        // The log's times are rounded down to the second.
        logged_at = time.parse(line.cut(' ').0) else panic("each line begins with its time")
        dialed_by = began + (logged_at - began_at) + 1s
        for bill in Field.bills().filter(each => run.started_at <= each.from < dialed_by) {
          expect bill.to < dialed_by
          if bill.answered_ask_at is some(answered) { expect answered + interval < dialed_by }
        }
      }
    }

    expect dials > 0
  })
}

test "however often it asks, it leaves the money that a later check-in needs" (
  seconds: Seconds,
  spare_cents: Units,
) {
  set_time_limit(120s)

  // Only the satellite has the data for it. It costs 3.00 there, and the reserve is 1.00.
  config = Settings {
    ..setup.usual.with_link(Carrier.mobile.link(allowance: 50_000)),
    budget: 3 + Money.units(spare_cents),
    check_in_reserve: 1,
    reply_budget: 9,
    ask_every: 1s + 1s * seconds,
  }

  in_the_field(config, () => {
    Field.set(:mobile, Conditions {})
    _ = printed_by("check-in {"x".repeat(70_000)} --within 10m")
    keeper = start_keeper()
    pass_minutes(5)
    Field.set(:satellite, Conditions {})
    pass_minutes(5)
    stop(keeper)
    expect printed_by("ledger").contains("  met\n")
    expect cents_in_ledger("Spent on replies") >= min(spare_cents, 3)
  })
}
