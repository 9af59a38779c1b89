// These tests run the real keeper with deadlines that are already lost, or that she puts off.
import server/scenarios { wait }
import ./field {
  Carriers, Conditions, Field, cents_on_her_items, enqueue, has_arrived, in_the_field, pass_minutes,
  printed_by, start_keeper, stop, units_billed,
}
import ./setup { Carrier, Settings, handset_with, settings_for }

with scenarios, Field = Carriers.new()

const settings = Carrier.handset.settings(for_work: 45)

// The kinds of the items that were delivered, in order.
fn deliveries() -> Text {
  printed_by("ledger").words().filter(word => word is "check-in" | "draft" | "photo").join(" ")
}

test "a photograph that will be late anyway lets a story pass, and one call sends both" {
  in_the_field(settings, () => {
    Field.set(:handset, Conditions {})
    enqueue("photo a.jpg --within 20s", 240_000)
    keeper = start_keeper()
    wait(each(0s, 2s, 30s))
    enqueue("draft story --within 60s", 4000)
    pass_minutes(3)
    stop(keeper)
    expect printed_by("ledger").contains("4,000  met") and has_arrived("a.jpg", 240_000)
    expect units_billed(:handset) == [7] and cents_on_her_items() == 350
  })
}

test "a check-in goes first, and the order stays if the later deadline is lost too, or safe" {
  (within, order) = each((1s, "photo draft"), (60s, "draft photo"), (150s, "photo draft"))
  in_the_field(settings, () => {
    Field.set(:handset, Conditions {})
    enqueue("photo a.jpg --within 0s", 240_000)
    enqueue("draft story --within {within}", 4000)
    field.check_in_now("All well")
    keeper = start_keeper()
    pass_minutes(3)
    stop(keeper)
    expect deliveries() == "check-in {order}"
  })
}

test "a photograph that will be late anyway doesn't take the money or the data that a story needs" {
  config = each(
    Carrier.handset.settings(for_work: 4),
    handset_with(300_000, for_work: 45),
    Carrier.mobile.settings(for_work: 45).with_link(Carrier.mobile.link(allowance: 100_000)),
  )

  in_the_field(config, () => {
    Field.set(:handset, Conditions {})
    Field.set(:mobile, Conditions {})
    enqueue("photo a.jpg --within 20s", 240_000)
    enqueue("draft story --within 10m", each(40_000, 80_000))
    keeper = start_keeper()
    pass_minutes(10)
    stop(keeper)
    expect printed_by("ledger").contains("0,000  met")
  })
}

type Seconds = Int where 0 <= it <= 90
type Kilobytes = Int where 1 <= it <= 60

test "whenever it's queued, a story that has the time to go alone isn't late for a lost photograph" (
  pause: Seconds,
  spare: Seconds,
  kilobytes: Kilobytes,
  has_margin: Bool,
) {
  set_time_limit(120s)
  carrier = each(Carrier.handset, Carrier.mobile)
  deadline_margin: Duration? = if has_margin { none } else { 0s }
  in_the_field(Settings { ..carrier.settings(for_work: 45), deadline_margin }, () => {
    Field.set(carrier, Conditions {})
    enqueue("photo a.jpg --within 0s", carrier.speed * 100)
    keeper = start_keeper()
    wait(1s * pause)

    // Ten seconds cover the dial or the chunks in flight, and the round trips.
    size = kilobytes * 1000
    enqueue("draft story --within {size / carrier.speed + 10 + spare}s", size)
    pass_minutes(3)
    stop(keeper)
    expect printed_by("ledger").contains("000  met") and has_arrived("a.jpg", carrier.speed * 100)
  })
}

test "a photograph whose deadline is put off fills its paid time, and buys no more" {
  in_the_field(settings, () => {
    Field.set(:handset, Conditions {})
    enqueue("photo a.jpg --within 5m", 300_000)
    keeper = start_keeper()
    wait(Carrier.handset.dial_delay + 10s)
    enqueue("photo a.jpg --within 48h", 300_000)
    pass_minutes(3)
    stop(keeper)
    expect units_billed(:handset) == [3] and cents_on_her_items() == 150
    expect Field.bills()[0].bytes > 105_000
  })
}

type Minutes = Int where 6 <= it <= 30

test "whenever a deadline is put off, it's still met, and a distant one costs no unit more" (
  pause: Seconds,
  minutes: Minutes,
) {
  set_time_limit(120s)
  in_the_field(settings, () => {
    Field.set(:handset, Conditions {})
    enqueue("photo a.jpg --within 5m", 300_000)
    keeper = start_keeper()
    wait(1s * pause + 500ms)
    enqueue("photo a.jpg --within {minutes}m", 300_000)
    owed = Field.bills().map(bill => field.Bill { ..bill, to: Clock.monotonic() }.units())
    pass_minutes(3)
    if minutes >= 13 {
      expect units_billed(:handset) == owed
    } else {
      pass_minutes(minutes - 5)
      expect printed_by("ledger").contains("300,000  met")
    }

    // The new deadline can't wait either, so neither the dial nor the call is given up.
    if minutes == 6 { expect keeper.stdout().count("dialing") == 1 }
    stop(keeper)
  })
}

test "a deadline that's put off keeps its call, if the money wouldn't stretch to a second" {
  in_the_field(Carrier.handset.settings(for_work: 2), () => {
    Field.set(:handset, Conditions {})
    enqueue("photo a.jpg --within 5m", 130_000)
    keeper = start_keeper()
    wait(10s)
    enqueue("photo a.jpg --within 48h", 130_000)
    pass_minutes(2)
    stop(keeper)
    expect units_billed(:handset) == [4] and has_arrived("a.jpg", 130_000)
  })
}

test "a story isn't left behind a lost photograph when the money would only just cover both" {
  in_the_field(Carrier.handset.settings(for_work: 3), () => {
    Field.set(:handset, Conditions {})
    enqueue("photo a.jpg --within 0s", 127_000)
    enqueue("draft story --within 135s", 100_000)
    keeper = start_keeper()
    pass_minutes(3)
    stop(keeper)
    expect printed_by("ledger").contains("100,000  met")
  })
}

type Amount = Int where 1 <= it <= 7
type PhotoKilobytes = Int where 100 <= it <= 200

test "whatever the money, a story that it covers isn't late for a lost photograph" (
  for_work: Amount,
  kilobytes: PhotoKilobytes,
) {
  set_time_limit(120s)
  in_the_field(settings_for([:handset, :satellite], for_work), () => {
    Field.set(:handset, Conditions {})
    Field.set(:satellite, Conditions {})
    enqueue("photo a.jpg --within 0s", kilobytes * 1000)
    enqueue("draft story --within 135s", 100_000)
    keeper = start_keeper()
    pass_minutes(3)
    stop(keeper)
    expect printed_by("ledger").contains("100,000  met") == (for_work >= 2)
    if for_work >= 7 { expect has_arrived("a.jpg", kilobytes * 1000) }
  })
}

test "a lost photograph on one link doesn't spend what a story needs on another" {
  // The story is too long for the handset's allowance, and costs 7.00 by satellite.
  for_work = each(7..=10)
  both = settings_for([:handset, :satellite], for_work)
  in_the_field(both.with_link(Carrier.handset.link(allowance: 130_000)), () => {
    Field.set(:handset, Conditions {})
    Field.set(:satellite, Conditions {})
    enqueue("photo a.jpg --within 0s", 100_000)
    enqueue("draft story --within 5m", 190_000)
    keeper = start_keeper()
    pass_minutes(5)
    stop(keeper)
    expect printed_by("ledger").contains("190,000  met")
    expect has_arrived("a.jpg", 100_000) == (for_work >= 9)
  })
}

test "whenever it's due, a story behind a lost photograph on a cheap link doesn't dial the satellite" (
  spare: Seconds,
  kilobytes: Kilobytes,
) {
  set_time_limit(120s)
  in_the_field(() => {
    Field.set(:mobile, Conditions {})
    Field.set(:satellite, Conditions {})
    enqueue("photo a.jpg --within 0s", 700_000)
    keeper = start_keeper()
    wait(10s)
    enqueue("draft story --within {25 + spare * 3}s", kilobytes * 1000)
    pass_minutes(3)
    stop(keeper)
    expect printed_by("ledger").contains("000  met") and has_arrived("a.jpg", 700_000)
    expect not keeper.stdout().contains("satellite: dialing")
  })
}
