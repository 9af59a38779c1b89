// These tests run the real keeper with two expensive links that could each take a deadline.
import server/scenarios { run_command, wait }
import ./field {
  Carrier, Carriers, Field, cents_billed, enqueue, give_signal, has_arrived, in_the_field,
  pass_minutes, printed_by, settings_for, start_keeper, stop,
}

with scenarios, Field = Carriers.new()

test "one roaming call delivers a draft and a check-in that was waiting" {
  (roaming, cents) = each((Carrier.roaming, 123), (Carrier.payphone, 100))
  links = each([Carrier.handset, roaming], [roaming, Carrier.handset])
  in_the_field(settings_for(links, 45), () => {
    give_signal(links)
    keeper = start_keeper()
    expect run_command("field check-in fine").exit_code == 0
    wait(2s)
    enqueue("draft story --within 1m", 80_000)
    pass_minutes(2)
    stop(keeper)
    expect keeper.stdout().count("dialing") == 1 and cents_billed() == cents
    expect has_arrived("story", 80_000) and printed_by("ledger").count(" met\n") == 2
  })
}
