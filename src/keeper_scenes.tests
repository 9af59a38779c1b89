// These tests run the real keeper and the real desk in a simulated field.
import server/scenarios { run_command, wait }
import ./field {
  Carriers, Conditions, Field, bills_of, cents_billed, cents_on_her_items, enqueue, has_arrived,
  in_the_field, pass_minutes, printed_by, start_keeper, stop, units_billed,
}
import ./setup { Carrier, LinkSettings, Settings }
import ./tariff { Money }

with scenarios, Field = Carriers.new()

test "a routine item is held until a cheap link has a signal" {
  in_the_field(() => {
    Field.set(:satellite, Conditions {})
    keeper = start_keeper()
    enqueue("photo a.jpg", 30_000)
    pass_minutes(3)
    expect Field.bills().is_empty()

    Field.set(:mobile, Conditions {})
    pass_minutes(1)
    expect has_arrived("a.jpg", 30_000) and printed_by("outbox").starts_with("Nothing is waiting.")
    expect units_billed(:mobile) == [1]
      and units_billed(:satellite) == []
      and cents_on_her_items() == 1
    stop(keeper)
    expect keeper.stdout().contains("mobile: delivered a.jpg")
  })
}

test "the satellite is dialed in time for a deadline, and closed before its next unit" {
  in_the_field(() => {
    Field.set(:satellite, Conditions {})
    keeper = start_keeper()
    enqueue("draft story --within 6m", 70_000)
    pass_minutes(2)
    expect Field.bills().is_empty()

    pass_minutes(4)
    expect has_arrived("story", 70_000) and printed_by("ledger").contains("70,000  met")
    expect units_billed(:satellite) == [3] and cents_on_her_items() == 300
    stop(keeper)
  })
}

test "bought minutes are filled with a photograph, which a cheap link later finishes" {
  in_the_field(() => {
    Field.set(:satellite, Conditions {})
    enqueue("photo a.jpg", 100_000)
    enqueue("draft story --within 1m", 2000)
    keeper = start_keeper()
    pass_minutes(3)
    expect has_arrived("story", 2000) and units_billed(:satellite) == [2]
    expect bills_of(:satellite)[0].bytes > 50_000

    Field.set(:mobile, Conditions {})
    pass_minutes(1)
    expect has_arrived("a.jpg", 100_000) and Field.bills().sum(bill => bill.bytes) < 105_000
    stop(keeper)
  })
}

test "a transfer resumes after each dropped call, and each is charged" {
  in_the_field(() => {
    Field.set(:satellite, Conditions { drops_after: 25s })
    enqueue("draft story --within 0s", 60_000)
    keeper = start_keeper()
    pass_minutes(4)
    expect has_arrived("story", 60_000) and Field.bills().sum(bill => bill.bytes) < 65_000
    expect units_billed(:satellite) == [2, 2, 2] and cents_on_her_items() == 600
    expect printed_by("ledger").count("dropped") == 3
    stop(keeper)
  })
}

test "Ctrl-C hangs up and settles the call" {
  in_the_field(() => {
    Field.set(:satellite, Conditions {})
    enqueue("draft story --within 0s", 200_000)
    keeper = start_keeper()
    wait(90s)
    stop(keeper)
    pass_minutes(2)
    expect units_billed(:satellite) == [3] and cents_on_her_items() == 300
    expect printed_by("ledger").contains("hung up")
  })
}

test "a second keeper is refused" {
  in_the_field(() => {
    keeper = start_keeper()
    wait(1s)
    second = run_command("field run --dialer dial")
    expect second.exit_code == 1
      and second.stderr == "keeper: another keeper is using this folder\n"
    stop(keeper)
  })
}

test "a deadline that passes with no signal is reported once" {
  in_the_field(() => {
    keeper = start_keeper()
    enqueue("draft story --within 90s", 2000)
    pass_minutes(1)
    expect not keeper.stdout().contains("overdue")
    pass_minutes(2)
    expect keeper.stdout().count("story is overdue") == 1
    stop(keeper)
  })
}

test "the satellite isn't dialed while a cheap link has yet to report its signal" {
  in_the_field(() => {
    Field.set(:satellite, Conditions {})
    Field.set(:mobile, Conditions { probe_takes: 8s })
    enqueue("draft story --within 1m", 2000)
    keeper = start_keeper()
    pass_minutes(1)
    stop(keeper)
    expect has_arrived("story", 2000) and not keeper.stdout().contains("satellite: dialing")
  })
}

test "bought minutes aren't filled with what another call is already sending" {
  in_the_field(() => {
    Field.set(:satellite, Conditions {})
    enqueue("draft story --within 0s", 2000)
    keeper = start_keeper()
    wait(25s)
    expect has_arrived("story", 2000)

    // The satellite takes the first photograph, so the mobile link is dialed for the second.
    enqueue("photo a.jpg", 45_000)
    enqueue("photo b.jpg", 100_000)
    Field.set(:mobile, Conditions {})
    pass_minutes(2)
    stop(keeper)
    expect has_arrived("a.jpg", 45_000) and has_arrived("b.jpg", 100_000)
    expect units_billed(:satellite) == [2] and bills_of(:satellite)[0].bytes > 47_000
    expect Field.bills().sum(bill => bill.bytes) < 149_000
  })
}

test "on a cheap link, a nearer deadline goes ahead of the one that the call was dialed for" {
  in_the_field(() => {
    Field.set(:mobile, Conditions {})
    enqueue("photo a.jpg --within 10h", 500_000)
    keeper = start_keeper()
    wait(10s)
    enqueue("draft story --within 10m", 5000)
    wait(20s)
    stop(keeper)
    expect has_arrived("story", 5000)
  })
}

// Work has this much money, and hanging up takes this long.
fn tight_settings(for_work: Int, hang_up_time: Duration) -> Settings {
  budget = setup.usual.check_in_reserve + Money.units(for_work * 100)
  Settings { ..setup.usual, budget, hang_up_time }
}

test "a deadline isn't dialed for if the money would make it hang up before its end" {
  in_the_field(tight_settings(2, 20s), () => {
    Field.set(:satellite, Conditions {})
    enqueue("draft story --within 0s", 50_000)
    keeper = start_keeper()
    pass_minutes(2)
    stop(keeper)
    expect Field.bills().is_empty()
    expect printed_by("draft story --within 0s").contains("takes 3.00 and only 2.00 is left")
  })
}

test "a deadline that the money only just covers isn't given up for the bytes in flight" {
  in_the_field(tight_settings(3, 5s), () => {
    Field.set(:satellite, Conditions {})
    enqueue("draft story --within 0s", 82_000)
    keeper = start_keeper()
    pass_minutes(3)
    stop(keeper)
    expect has_arrived("story", 82_000) and units_billed(:satellite) == [3]
  })
}

type Units = Int where 2 <= it <= 4
type Seconds = Int where 1 <= it <= 40

test "however tight the money, a deadline is delivered, or else she was warned and pays nothing" (
  units: Units,
  spare: Seconds,
  hang_up: Seconds,
) {
  set_time_limit(120s)

  // The requests' lines and the desk's writes take a few percent of the carrier's speed.
  speed = 950
  size = (units * 30 - spare) * speed
  satellite = LinkSettings { ..Carrier.satellite.link(), bytes_per_second: speed }
  in_the_field(tight_settings(units, 1s * hang_up).with_link(satellite), () => {
    Field.set(:satellite, Conditions {})
    enqueue("draft story", size)
    was_warned = printed_by("draft story --within 0s").contains("it won't be dialed")
    keeper = start_keeper()
    pass_minutes(3)
    stop(keeper)
    expect has_arrived("story", size) != was_warned
    expect Field.bills().size == if was_warned { 0 } else { 1 }
    if spare >= hang_up + 3 { expect not was_warned }
  })
}

test "a routine item isn't left to a cheaper link whose minimum it can't afford" {
  // By the byte the satellite is now the cheapest, but its minimum is 2.00.
  satellite = LinkSettings { ..Carrier.satellite.link(), bytes_per_second: 10_000_000 }
  in_the_field(tight_settings(1, 4s).with_link(satellite), () => {
    Field.set(:satellite, Conditions {})
    Field.set(:mobile, Conditions {})
    enqueue("photo a.jpg", 2000)
    keeper = start_keeper()
    pass_minutes(1)
    stop(keeper)
    expect has_arrived("a.jpg", 2000) and cents_on_her_items() == 1
  })
}

test "a call isn't closed on a deadline that a new call would be too late for" {
  in_the_field(Settings { ..setup.usual, deadline_margin: 5s }, () => {
    Field.set(:satellite, Conditions { hangs_up_in: 2s })
    field.check_in_now("All well")
    enqueue("draft story --within 96s", 58_000)
    keeper = start_keeper()
    pass_minutes(3)
    stop(keeper)
    expect printed_by("ledger").contains("58,000  met") and units_billed(:satellite) == [3]
  })
}
