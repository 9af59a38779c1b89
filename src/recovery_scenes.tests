// These tests run the real keeper on a link that has failed, and now works again.
import server/scenarios { wait }
import ./field {
  Carriers, Conditions, Field, check_in_now, enqueue, has_arrived, in_the_field, pass_minutes,
  printed_by, start_keeper, stop, units_billed,
}

with scenarios, Field = Carriers.new()

test "a satellite that once dropped a call is still dialed when the mobile link crawls" {
  in_the_field(() => {
    Field.set(:satellite, Conditions { drops_after: 20s })
    check_in_now("All well")
    keeper = start_keeper()
    pass_minutes(each(1, 30))
    Field.set(:satellite, Conditions {})
    Field.set(:mobile, Conditions { speed: 150 })
    enqueue("draft story --within 5m", 200_000)
    pass_minutes(5)
    stop(keeper)
    expect printed_by("ledger").contains("200,000  met")
  })
}

test "a mobile link that comes back takes a deadline off the satellite" {
  in_the_field(field.settings.replace(`"1m"`, `"5m"`), () => {
    Field.set(:satellite, Conditions {})
    Field.set(:mobile, Conditions { drops_after: 3s })
    enqueue("draft story --within 10m", 300_000)
    keeper = start_keeper()
    wait(3s)
    Field.set(:mobile, Conditions { has_signal: false })
    wait(30s)
    Field.set(:mobile, Conditions {})
    pass_minutes(6)
    stop(keeper)
    expect has_arrived("story", 300_000) and units_billed(:satellite) == [2]
  })
}
