// These tests run the real keeper while something that's due waits behind a photograph.
import server/scenarios { run_command, wait }
import ./field {
  Carrier, Carriers, Conditions, Field, cents_billed, cents_spent, enqueue, give_signal,
  in_the_field, pass_minutes, printed_by, settings_for, start_keeper, stop,
}

with scenarios, Field = Carriers.new()

// These have the demo's terms.
const links = [Carrier.cellular, :handset]

fn queue_due(is_check_in: Bool) {
  if not is_check_in { return enqueue("draft story --within 2m", 4000) }
  expect run_command("field check-in help --within 1m").exit_code == 0
}

test "a check-in or a draft is in time when mobile slows under a photograph" {
  is_check_in = each(true, false)
  in_the_field(settings_for(links, 45), () => {
    give_signal(links)
    enqueue("photo a.jpg", 5_000_000)
    keeper = start_keeper()
    wait(21s)
    Field.set(:cellular, Conditions { speed: 1100 })
    wait(1s)
    queue_due(is_check_in)
    pass_minutes(3)
    stop(keeper)
    expect printed_by("ledger").count(" met\n") == 1 and cents_spent() == cents_billed()
  })
}

test "if mobile doesn't slow, it goes on the open call, and nothing else is dialed" {
  (is_check_in, pause) = (each(true, false), each(2s, 3s, 5s, 8s, 22s))
  in_the_field(settings_for(links, 45), () => {
    give_signal(links)
    enqueue("photo a.jpg", 2_000_000)
    keeper = start_keeper()
    wait(pause)
    queue_due(is_check_in)
    wait(20s)
    stop(keeper)
    expect printed_by("ledger").count(" met\n") == 1 and keeper.stdout().count("dialing") == 1
  })
}
