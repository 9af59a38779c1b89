// These tests run the real keeper while check-ins share their calls with other work.
import server/scenarios { becomes_true, main_host, run_command, wait }
import ./field {
  Carriers, Conditions, Field, cents_billed, cents_on_her_items, cents_in_ledger, check_in_now,
  enqueue, has_arrived, in_the_field, pass_minutes, printed_by, start_keeper, stop, units_billed,
}
import ./setup { Carrier, Settings }
import ./tariff { Money }

with scenarios, Field = Carriers.new()

fn check_ins_delivered() -> Int { printed_by("ledger").count(" check-in-") }

// What the desk has of the items that it hasn't finished.
fn partial_bytes() -> Int {
  main_host()
    .edit_disk(disk => disk.files.filter_map((path, contents) => {
      if path.starts_with("news/partial/") { contents.size } else { none }
    }))
    .sum()
}

// Slows the link, and a second later queues a check-in that's due at once.
fn slow_down_and_check_in(carrier: Carrier, speed: Int) {
  Field.set(carrier, Conditions { speed, hangs_up_in: 500ms })
  wait(1s)
  check_in_now("second")
}

test "a check-in that's waiting behind a photograph goes first on a new call" {
  // The handset has the demo's satellite tariff.
  (carrier, slows_after, speed, units, cents) =
    each((Carrier.broadband, 10s, 1200, 1, 400), (Carrier.handset, 50s, 200, 3, 300))
  in_the_field(carrier.settings(), () => {
    Field.set(carrier, Conditions { hangs_up_in: 500ms })
    enqueue("photo a.jpg", 3_000_000)
    check_in_now("first")
    keeper = start_keeper()
    wait(carrier.dial_delay + slows_after)
    slow_down_and_check_in(carrier, speed)
    due = Clock.monotonic() + 20s
    _ = becomes_true(20s, () => Field.bills()[0].was_put_down)
    between_calls = partial_bytes()
    wait(due - Clock.monotonic())
    delivered_in_time = check_ins_delivered()
    pass_minutes(3)
    stop(keeper)
    expect units_billed(carrier) == [units, units] and delivered_in_time == 2
    expect cents_in_ledger("Spent on check-ins") == cents
    expect cents_in_ledger("Spent on drafts and photos") == 0
    expect printed_by("ledger").count("hung up") == 2

    // The photograph filled the second call too, from where it had stopped.
    expect between_calls > carrier.speed * 9 and partial_bytes() - between_calls > speed * 10
  })
}

test "a deadline's photograph pays for the units that a check-in spends waiting behind it" {
  in_the_field(Carrier.broadband.settings(for_work: 40), () => {
    Field.set(:broadband, Conditions {})
    enqueue("photo a.jpg --within 0s", 450_000)
    keeper = start_keeper()
    wait(12s)
    slow_down_and_check_in(:broadband, 1200)
    pass_minutes(3)
    stop(keeper)
    expect check_ins_delivered() == 1 and has_arrived("a.jpg", 450_000)
    expect Field.bills().size == 1 and cents_in_ledger("Spent on check-ins") == 0
    expect cents_on_her_items() == cents_billed()
  })
}

test "a check-in that's slow by itself still buys the units that it needs" {
  in_the_field(Carrier.broadband.settings(), () => {
    Field.set(:broadband, Conditions { speed: 100 })
    enqueue("photo a.jpg", 3_000_000)
    check_in_now("x".repeat(2500))
    keeper = start_keeper()
    pass_minutes(2)
    stop(keeper)
    expect check_ins_delivered() == 1 and units_billed(:broadband) == [2]
    expect cents_in_ledger("Spent on check-ins") == 400
  })
}

type Seconds = Int where 0 <= it <= 60

// Even the slowest carries all the check-ins within one unit.
type Speed = Int where 100 <= it <= 5000

// After a pause, the link changes its speed and she checks in.
data Spell { pause: Seconds, speed: Speed, cancels_work: Bool }

type Spells = List<Spell> where 1 <= it.size <= 4

test "whatever else is sent, no check-in costs more than a call of its own" (
  spells: Spells,
  is_draft: Bool,
  is_urgent: Bool,
  has_money_for_work: Bool,
) {
  set_time_limit(120s)
  carrier = each(Carrier.broadband, Carrier.handset, Carrier.mobile)
  for_work = if has_money_for_work { 20 } else { 0 }
  in_the_field(carrier.settings(for_work), () => {
    Field.set(carrier, Conditions {})
    due = if is_urgent { " --within 0s" } else { "" }
    enqueue("{if is_draft { "draft" } else { "photo" }} work{due}", carrier.speed * 100)
    check_in_now("first")
    keeper = start_keeper()
    for at, spell in spells {
      wait(carrier.dial_delay + 1s * spell.pause)
      Field.set(carrier, Conditions { speed: spell.speed })
      if spell.cancels_work { _ = run_command("field cancel work") }
      check_in_now("number {at}")
    }

    pass_minutes(5)
    stop(keeper)
    check_ins = spells.size + 1
    expect cents_in_ledger("Spent on check-ins") <= check_ins * carrier.minimum * carrier.cents
    expect cents_in_ledger("Spent on drafts and photos") <= for_work * 100
    expect check_ins_delivered() == check_ins and cents_on_her_items() == cents_billed()
  })
}

test "a waiting photograph doesn't keep the seconds that a check-in booked" {
  in_the_field(Carrier.roaming.settings(), () => {
    Field.set(:roaming, Conditions {})
    enqueue("photo a.jpg --within 48h", 6000)
    check_in_now("All well")
    keeper = start_keeper()
    pass_minutes(1)
    stop(keeper)
    expect check_ins_delivered() == 1 and cents_billed() == 3 and cents_on_her_items() == 3
  })
}

// She checks in again just in time to book the call's next unit, which it then doesn't need.
fn check_in_twice(carrier: Carrier, photo: Str, size: Size) {
  Field.set(carrier, Conditions { round_trip: 1s })
  check_in_now("first")
  keeper = start_keeper()
  wait(carrier.dial_delay + 55s)
  check_in_now("second")
  enqueue(photo, size)
  wait(3s)
  expect check_ins_delivered() == 2
  pass_minutes(3)
  stop(keeper)
}

test "a photograph doesn't keep the unit that a check-in booked, on any kind of link" {
  (carrier, photo, size, cents) = each(
    (Carrier.handset, "photo a.jpg --within 48h", 30_000, 150),
    (Carrier.cellular, "photo a.jpg", 3_000_000, 5),
  )

  in_the_field(carrier.settings(), () => {
    check_in_twice(carrier, photo, size)
    expect cents_billed() == cents and cents_on_her_items() == cents
  })
}

test "a photograph that needs a check-in's unit pays for it, and keeps the call" {
  // With no reserve, the money for it is what the check-in gives back.
  check_in_reserve: Money = each(1.50, 0)
  in_the_field(Settings { ..Carrier.handset.settings(), budget: 2, check_in_reserve }, () => {
    check_in_twice(:handset, "photo a.jpg --within 1m", 6000)
    expect has_arrived("a.jpg", 6000) and units_billed(:handset) == [4]
    expect cents_in_ledger("Spent on check-ins") == 150 and cents_on_her_items() == 200
  })
}

type MessageBytes = Int where 1 <= it <= 20_000
type PhotoBytes = Int where 1 <= it <= 100_000

test "on a link that bills by the second, check-ins pay for no second that begins after them" (
  message: MessageBytes,
  photo: PhotoBytes,
  has_money_for_work: Bool,
) {
  set_time_limit(120s)
  (carrier, due) =
    (each(Carrier.roaming, Carrier.metered), each("", " --within 0s", " --within 48h"))
  in_the_field(carrier.settings(if has_money_for_work { 1 } else { 0 }), () => {
    Field.set(carrier, Conditions {})
    enqueue("photo a.jpg{due}", photo)
    check_in_now("x".repeat(message))
    keeper = start_keeper()
    pass_minutes(1)
    stop(keeper)

    // The keeper takes a moment to hear, and can't give up a unit in its last 100 ms.
    needed = Field.saves()[0] - Field.bills()[0].from + 200ms
    expect cents_in_ledger("Spent on check-ins") <= needed.ms().ceil_div(1000) * carrier.cents
  })
}
