// These tests run the real keeper on an expensive link that keeps dropping, or is slow.
import server/scenarios
import ./field {
  Carriers, Conditions, Field, cents_billed, check_in_now, enqueue, has_arrived, in_the_field,
  pass_minutes, printed_by, start_keeper, stop, units_billed,
}
import ./setup { Carrier }

with scenarios, Field = Carriers.new()

// It has the terms of the demo's satellite.
const settings = Carrier.handset.settings(for_work: 45)
const dropping = Conditions { speed: 1900, drops_after: 3s }

test "a photograph that the money couldn't finish on dropped calls waits for the link to recover" {
  set_time_limit(120s)
  in_the_field(settings, () => {
    Field.set(:handset, dropping)
    enqueue("photo a.jpg --within 1h", 1_000_000)
    enqueue("draft story --within 2m", 6000)
    keeper = start_keeper()
    pass_minutes(each(5, 20))
    expect has_arrived("story", 6000) and cents_billed() == 300

    Field.set(:handset, Conditions {})
    pass_minutes(55)
    stop(keeper)
    expect printed_by("ledger").contains("1,000,000  met") and cents_billed() <= 1650
  })
}

test "a photograph that the money couldn't finish on a slow link only fills a check-in's call" {
  in_the_field(Carrier.handset.settings(for_work: 9), () => {
    Field.set(:handset, Conditions { speed: 200 })
    enqueue("photo a.jpg --within 25m", 200_000)
    check_in_now("All well")
    keeper = start_keeper()
    pass_minutes(10)
    stop(keeper)
    expect units_billed(:handset) == [3] and Field.bills()[0].bytes > 10_000
  })
}

test "a photograph is still delivered on calls that drop, if the money covers them" {
  in_the_field(settings, () => {
    Field.set(:handset, Conditions { drops_after: 8s })
    enqueue("photo a.jpg --within 1m", 100_000)
    keeper = start_keeper()
    pass_minutes(3)
    stop(keeper)
    expect has_arrived("a.jpg", 100_000) and printed_by("ledger").contains("missed by")
  })
}

type Speed = Int where 200 <= it <= 2000
type Seconds = Int where 2 <= it <= 55

test "however poor the link, work that the money covers arrives, and other work costs two calls" (
  speed: Speed,
  lasts: Seconds?,
  is_draft: Bool,
) {
  set_time_limit(120s)

  // The money buys eight minutes, or eight calls that drop. This takes half of it, or twice.
  // A simulated drop loses the chunk that's arriving, and a second goes on the offer.
  (is_covered, seconds) = (each(true, false), lasts else 60)
  size = if is_covered { max(speed * (seconds - 1) - 4000, 0) * 4 } else { speed * seconds * 16 }
  in_the_field(Carrier.handset.settings(for_work: 12), () => {
    Field.set(:handset, Conditions {
      speed,
      drops_after: lasts.map(time => 1s * time) else forever,
    })

    enqueue("{if is_draft { "draft" } else { "photo" }} work --within 0s", size)
    keeper = start_keeper()
    pass_minutes(9)
    stop(keeper)
    expect has_arrived("work", size) == is_covered
    if not is_covered { expect cents_billed() <= 300 }
  })
}
