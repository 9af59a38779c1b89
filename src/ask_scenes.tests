// These tests run the real keeper with `ask_every` set.
import server/scenarios { wait, write_file }
import ./field {
  Carriers, Conditions, Field, cents_billed, cents_in_ledger, check_in_now, enqueue, has_arrived,
  has_received, in_the_field, pass_minutes, printed_by, queue_reply, start_keeper, stop,
  units_billed,
}
import ./setup { Carrier, Settings, demo_asking }
import ./tariff { Money }

with scenarios, Field = Carriers.new()

test "with nothing to send, mobile is dialed three times in 40 minutes, and brings any reply" {
  has_reply = each(false, true)
  in_the_field(demo_asking(15m), () => {
    Field.set(:cellular, Conditions {})
    Field.set(:handset, Conditions {})
    keeper = start_keeper()
    wait(2s)
    expect Field.bills().size == 1
    outbox = printed_by("outbox")
    pass_minutes(5)
    if has_reply { queue_reply("query", 300) }
    pass_minutes(12)
    expect Field.bills().size == 2 and has_received("query", 300) == has_reply
    expect not field.at_newsroom().contains("not yet")

    pass_minutes(23)
    stop(keeper)
    expect keeper.stdout().count(" cellular: dialing to ask for replies\n") == 3
    expect units_billed(:cellular) == [1, 1, 1] and cents_billed() == 15
    expect cents_in_ledger("Spent on replies") == 15 and printed_by("outbox") == outbox
  })
}

test "the satellite is never dialed to ask, and asks that were missed aren't made up" {
  in_the_field(demo_asking(15m), () => {
    Field.set(:handset, Conditions {})
    keeper = start_keeper()
    pass_minutes(60)
    expect not keeper.stdout().contains("dialing")
    Field.set(:cellular, Conditions {})
    pass_minutes(10)
    stop(keeper)
    expect units_billed(:cellular) == [1] and cents_billed() == 5
  })
}

test "a draft's call asks too, and the next dial to ask comes 15 minutes after its last" {
  in_the_field(demo_asking(15m), () => {
    Field.set(:cellular, Conditions {})
    Field.set(:handset, Conditions {})
    keeper = start_keeper()
    pass_minutes(10)
    enqueue("draft story", 4000)
    pass_minutes(30)
    stop(keeper)
    expect has_arrived("story", 4000) and units_billed(:cellular) == [1, 1, 1]
    expect cents_in_ledger("Spent on drafts and photos") == 5
    expect cents_in_ledger("Spent on replies") == 10

    // Its last ask is 40 seconds in, and the dial takes one more.
    expect 15m + 41s <= Field.bills()[2].from - Field.bills()[1].from <= 15m + 44s
  })
}

// Mobile has the data to ask, but not to send a check-in.
const short_of_data = demo_asking(15m).with_link(Carrier.cellular.link(allowance: 800))

test "it waits for a call on another link, and then only dials if that one didn't ask" {
  answers = each(true, false)
  in_the_field(short_of_data, () => {
    Field.set(:handset, Conditions { answers, hangs_up_in: 2s })
    check_in_now("All well")
    keeper = start_keeper()
    wait(1s)
    Field.set(:cellular, Conditions {})
    wait(49s)
    expect keeper.stdout().count("dialing") == 1
    pass_minutes(1)
    stop(keeper)
    expect units_billed(:cellular).is_empty() == answers
  })
}

test "a dial to ask is given up if another call's ask is answered first" {
  in_the_field(short_of_data, () => {
    Field.set(:cellular, Conditions { answers: false })
    Field.set(:handset, Conditions {})
    keeper = start_keeper()
    wait(1s)
    check_in_now("All well")
    wait(6s)
    expect keeper.stdout().contains("cellular: the dial ended without a charge")
    stop(keeper)
    expect printed_by("ledger").contains(" check-in-") and cents_billed() == 150
  })
}

test "a call to ask carries what's queued meanwhile, which pays for any more units" {
  (is_hers, on_replies) = each((true, 5), (false, 10))
  in_the_field(demo_asking(15m), () => {
    Field.set(:cellular, Conditions { speed: 2000 })
    keeper = start_keeper()
    wait(500ms)
    if is_hers { enqueue("photo a", 150_000) } else { queue_reply("a", 150_000) }
    check_in_now("All well")
    pass_minutes(3)
    stop(keeper)
    expect if is_hers { has_arrived("a", 150_000) } else { has_received("a", 150_000) }
    expect printed_by("ledger").contains(" check-in-") and keeper.stdout().count("dialing") == 1
    expect units_billed(:cellular) == [2] and cents_in_ledger("Spent on replies") == on_replies
    expect cents_in_ledger("Spent on check-ins") == 0
  })
}

test "each run asks at its start, for as long as reply_budget lasts" {
  (budget, calls): (Money, Int) = each((0, 0), (0.14, 2), (0.15, 3))
  in_the_field(demo_asking(15m, budget), () => {
    Field.set(:cellular, Conditions {})
    for _ in 0..4 {
      keeper = start_keeper()
      wait(5s)
      stop(keeper)
    }

    expect Field.bills().size == calls
  })
}

fn asking_on(carrier: Carrier, ask_every: Duration) -> Settings {
  Settings { ..carrier.settings(for_work: 45), reply_budget: 6, ask_every }
}

// Returns the whole seconds from the end of each call until the next was dialed.
fn rests() -> List<Int> {
  bills = Field.bills()
  List.filled_by(
    bills.size - 1,
    at => (bills[at + 1].from - bills[at + 1].carrier.dial_delay - bills[at].to).seconds(),
  )
}

test "calls that bring no answer are spaced ever further apart, and don't hold up a check-in" {
  set_time_limit(120s)

  // The second's only unit is over before the keeper's patience is.
  carrier = each(Carrier.cellular, Carrier.mobile)
  trouble = each(Conditions { speed: 0 }, Conditions { speed: 0, drops_after: 2s })
  in_the_field(asking_on(carrier, 15m), () => {
    Field.set(carrier, trouble)
    keeper = start_keeper()
    pass_minutes(12)
    expect rests() == [15, 60, 240]

    Field.set(carrier, Conditions {})
    check_in_now("All well")
    wait(5s)
    stop(keeper)
    expect printed_by("ledger").contains(" check-in-")
  })
}

test "a call that drops after hearing that nothing waits hasn't wasted its money" {
  in_the_field(demo_asking(30s), () => {
    Field.set(:cellular, Conditions { drops_after: 10s })
    keeper = start_keeper()
    wait(150s)
    stop(keeper)
    expect rests().size == 4 and rests().all(rest => rest is 20 | 21)
  })
}

test "a desk that can't read its list has still answered" {
  in_the_field(demo_asking(15m), () => {
    Field.set(:cellular, Conditions {})
    write_file("news/replies.jsonl/in-the-way", "")
    keeper = start_keeper()
    pass_minutes(10)
    stop(keeper)
    expect units_billed(:cellular) == [1]
  })
}

test "if the cheapest link brings no answer, the next cheap one is dialed" {
  trouble = each(Conditions { answers: false }, Conditions { speed: 0 })
  config = Settings { ..demo_asking(15m), cheap_price_per_mb: 100 }
  in_the_field(config, () => {
    Field.set(:cellular, trouble)
    Field.set(:handset, Conditions {})
    queue_reply("query", 300)
    keeper = start_keeper()
    pass_minutes(5)
    stop(keeper)
    expect keeper.stdout().count("cellular: dialing") == 1 and units_billed(:handset) == [3]
    expect has_received("query", 300)
  })
}

test "on a link that bills by the second, the call lasts until it has heard, and no longer" {
  has_reply = each(false, true)
  in_the_field(asking_on(:metered, 15m), () => {
    Field.set(:metered, Conditions { speed: 1000 })
    if has_reply { queue_reply("query", 300) }
    keeper = start_keeper()
    pass_minutes(2)
    expect has_received("query", 300) == has_reply

    // No unit is kept just to confirm, so the next call does that.
    pass_minutes(14)
    stop(keeper)
    expect not field.at_newsroom().contains("not yet")
    expect units_billed(:metered) == [1, 1] and cents_in_ledger("Spent on replies") == 2
  })
}

test "an ask buys no unit to wait for its answer" {
  in_the_field(asking_on(:mobile, 15m), () => {
    Field.set(:mobile, Conditions { speed: 0 })
    keeper = start_keeper()
    wait(30s)
    stop(keeper)
    expect units_billed(:mobile) == [1]
  })
}

test "the keeper says once, after the last call that it can afford, that it can't ask" {
  in_the_field(demo_asking(15m, 0.10), () => {
    Field.set(:cellular, Conditions {})
    Field.set(:handset, Conditions {})
    keeper = start_keeper()
    pass_minutes(60)
    stop(keeper)
    expect units_billed(:cellular) == [1, 1] and keeper.stdout().count("too little") == 1
    expect keeper.stdout().ends_with(" cellular has too little money left to ask for replies\n")
  })
}

type Cents = Int where 0 <= it <= 12
type Seconds = Int where 1 <= it <= 30

test "a cheap link is dialed to ask exactly when links and the log say that it may be" (
  for_replies: Cents,
  for_anything: Cents,
  hang_up: Seconds,
) {
  carrier = each(Carrier.cellular, Carrier.mobile, Carrier.metered)
  config = Settings {
    ..carrier.settings(),
    budget: 15 + Money.units(for_anything),
    reply_budget: Money.units(for_replies),
    hang_up_time: 1s * hang_up,
    ask_every: 15m,
  }

  in_the_field(config, () => {
    Field.set(carrier, Conditions {})
    listed = printed_by("links")
    keeper = start_keeper()
    wait(500ms)
    is_dialed = keeper.stdout().contains("dialing to ask")
    expect listed.contains("replies: {carrier.name}") == is_dialed
    expect listed.contains("too little") != is_dialed
    expect keeper.stdout().contains("too little") != is_dialed
    stop(keeper)
  })
}
