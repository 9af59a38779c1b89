// These tests run the real keeper on a link that has failed, and now works again.
import server/scenarios { wait }
import ./field {
  Carriers, Conditions, Field, check_in_now, enqueue, has_arrived, in_the_field, pass_minutes,
  printed_by, start_keeper, stop, units_billed,
}
import ./setup { Settings }

with scenarios, Field = Carriers.new()

test "a satellite that once dropped a call is still dialed when the mobile link crawls" {
  in_the_field(() => {
    Field.set(:satellite, Conditions { drops_after: 20s })
    check_in_now("All well")
    keeper = start_keeper()
    pass_minutes(each(1, 30))
    Field.set(:satellite, Conditions {})
    Field.set(:mobile, Conditions { speed: 150 })
    enqueue("draft story --within 5m", 200_000)
    pass_minutes(5)
    stop(keeper)
    expect printed_by("ledger").contains("200,000  met")
  })
}

test "a mobile link that comes back takes a deadline off the satellite" {
  in_the_field(Settings { ..setup.usual, deadline_margin: 5m }, () => {
    Field.set(:satellite, Conditions {})
    Field.set(:mobile, Conditions { drops_after: 3s })
    enqueue("draft story --within 10m", 300_000)
    keeper = start_keeper()
    wait(3s)
    Field.set(:mobile, Conditions { has_signal: false })
    wait(30s)
    Field.set(:mobile, Conditions {})
    pass_minutes(6)
    stop(keeper)
    expect has_arrived("story", 300_000) and units_billed(:satellite) == [2]
  })
}

type Trouble = drops | never_answers | garbles
type Seconds = Int where 1 <= it <= 100

fn Trouble.conditions(self) -> Conditions {
  match self {
    :drops => Conditions { drops_after: 3s }
    :never_answers => Conditions { answers: false }
    :garbles => Conditions { garbles_after: 3s }
  }
}

test "whatever went wrong with the satellite earlier, it's dialed for a deadline that needs it" (
  trouble: Trouble,
  seconds: Seconds,
) {
  set_time_limit(120s)
  in_the_field(() => {
    Field.set(:satellite, trouble.conditions())
    enqueue("draft first --within 0s", 20_000)
    keeper = start_keeper()
    wait(1s * seconds)
    Field.set(:mobile, Conditions {})
    pass_minutes(12)

    Field.set(:satellite, Conditions {})
    Field.set(:mobile, Conditions { speed: 150 })
    enqueue("draft story --within 3m", 110_000)
    pass_minutes(3)
    stop(keeper)
    expect printed_by("ledger").contains("110,000  met")
  })
}

test "whatever went wrong with the mobile link, the satellite stops soon after it's back" (
  trouble: Trouble,
  seconds: Seconds,
) {
  set_time_limit(120s)
  in_the_field(Settings { ..setup.usual, deadline_margin: 5m }, () => {
    Field.set(:satellite, Conditions {})
    Field.set(:mobile, trouble.conditions())
    enqueue("draft story --within 11m", 400_000)
    keeper = start_keeper()
    wait(1s * seconds)
    Field.set(:mobile, Conditions { has_signal: false })
    pass_minutes(1)
    Field.set(:mobile, Conditions {})
    back_at = Clock.monotonic()
    pass_minutes(7)
    stop(keeper)
    expect has_arrived("story", 400_000)
    expect field.bills_of(:satellite).all(bill => bill.to < back_at + 2m)
  })
}
