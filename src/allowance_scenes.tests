// These tests run the real keeper on a link with a small data allowance, over many calls and runs.
import server/scenarios { power_loss, wait }
import ./field {
  Carriers, Conditions, Field, check_in_now, enqueue, in_the_field, pass_minutes, printed_by,
  start_keeper, stop,
}
import ./setup { Carrier, Settings, handset_with }

with scenarios, Field = Carriers.new()

const allowance = 60_000
const kept_for_check_ins = 3000

const settings = setup.usual.with_link(Carrier.mobile.link(allowance, kept_for_check_ins))

fn bytes_carried() -> Int { Field.bills().sum(bill => bill.bytes) }

fn bytes_left() -> Int {
  left = printed_by("links").words().list().last() else panic("the mobile link is the last row")
  left.replace(",", "").to_int() else panic("it's a number")
}

type Seconds = Int where 1 <= it <= 8
type Trouble = drop | restart | kill | power_cut
type Troubles = List<(Seconds, Trouble)> where it.size <= 4

test "however calls and runs end, work stops at the data that's kept for check-ins" (
  troubles: Troubles,
) {
  set_time_limit(120s)
  in_the_field(settings, () => {
    enqueue("draft story", 20_000)
    enqueue("photo a.jpg", 100_000)
    for (seconds, trouble) in troubles {
      Field.set(:mobile, Conditions {
        drops_after: if trouble is :drop { 1s * seconds } else { 1h },
      })

      troubled = start_keeper()
      wait(Carrier.mobile.dial_delay + 1s * seconds + 500ms)
      match trouble {
        :drop | :restart => stop(troubled)
        :kill => troubled.signal(:kill)
        :power_cut => power_loss()
      }

      wait(5s)
      expect kept_for_check_ins <= bytes_left() <= allowance - bytes_carried()
    }

    // Work takes nearly all that it may, and then stops dialing.
    Field.set(:mobile, Conditions {})
    keeper = start_keeper()
    pass_minutes(1)
    calls = Field.bills().size
    pass_minutes(1)
    expect Field.bills().size == calls and bytes_left() < kept_for_check_ins + 512
    expect kept_for_check_ins <= bytes_left() <= allowance - bytes_carried()

    // Check-ins then have the rest, and no more.
    for number in 0..10 { check_in_now("number {number}") }
    pass_minutes(2)
    stop(keeper)
    expect 5 <= printed_by("ledger").count(" check-in-") < 10
    expect 0 <= bytes_left() <= allowance - bytes_carried()
  })
}

fn limited_satellite(limit: Int = 100_000) -> Settings {
  setup.usual.with_link(Carrier.satellite.link(allowance: limit, check_in_bytes: 0))
}

test "a deadline that only just fits the allowance is sent to its end" {
  in_the_field(limited_satellite(), () => {
    Field.set(:satellite, Conditions {})
    enqueue("draft story --within 0s", 91_000)
    keeper = start_keeper()
    pass_minutes(3)
    stop(keeper)
    expect field.has_arrived("story", 91_000) and field.units_billed(:satellite) == [4]
  })
}

test "a deadline isn't dialed for if its requests and responses wouldn't fit the allowance" {
  in_the_field(limited_satellite(), () => {
    Field.set(:satellite, Conditions {})
    enqueue("draft story --within 0s", 98_000)
    keeper = start_keeper()
    pass_minutes(3)
    stop(keeper)
    expect Field.bills().is_empty()
    expect printed_by("draft story --within 0s").contains("its allowance is too small")
  })
}

type StoryBytes = Int where 1 <= it <= 120_000
type Percent = Int where 0 <= it <= 10
type SpareBytes = Int where 0 <= it <= 1500

test "on a steady link, a deadline is delivered, or else she was warned and pays nothing" (
  size: StoryBytes,
  spare_percent: Percent,
  spare_bytes: SpareBytes,
) {
  set_time_limit(120s)
  limit = size + size * spare_percent / 100 + spare_bytes
  in_the_field(limited_satellite(limit), () => {
    Field.set(:satellite, Conditions {})
    enqueue("draft story", size)
    was_warned = printed_by("draft story --within 0s").contains("it won't be dialed")
    keeper = start_keeper()
    pass_minutes(3)
    stop(keeper)
    expect field.has_arrived("story", size) != was_warned
    expect Field.bills().size == if was_warned { 0 } else { 1 }
    if spare_percent >= 9 and spare_bytes >= 1000 { expect not was_warned }
  })
}

test "a deadline that can't fit the allowance buys no units on a check-in's call" {
  in_the_field(limited_satellite(), () => {
    Field.set(:satellite, Conditions {})
    enqueue("draft story --within 1m", 94_000)
    check_in_now("All well")
    keeper = start_keeper()
    pass_minutes(3)
    stop(keeper)
    expect field.units_billed(:satellite) == [2]
  })
}

test "a photograph that fills a check-in's call leaves data for the next, with none set aside" {
  in_the_field(handset_with(100_000), () => {
    Field.set(:handset, Conditions {})
    enqueue("photo a.jpg", 300_000)
    keeper = start_keeper()
    for message in ["first", "second"] {
      check_in_now(message)
      pass_minutes(2)
    }

    stop(keeper)
    expect printed_by("ledger").count(" check-in-") == 2
  })
}
