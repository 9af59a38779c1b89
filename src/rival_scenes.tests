// These tests run the real keeper with two expensive links that could each take a deadline.
import server/scenarios { run_command, wait }
import ./field {
  Carriers, Field, cents_billed, enqueue, give_signal, has_arrived, in_the_field, pass_minutes,
  printed_by, start_keeper, stop,
}
import ./setup { Carrier, Settings, settings_for }

with scenarios, Field = Carriers.new()

test "one roaming call delivers a draft and a check-in that was waiting" {
  (roaming, cents) = each((Carrier.roaming, 126), (Carrier.payphone, 100))
  links = each([Carrier.handset, roaming], [roaming, Carrier.handset])
  in_the_field(settings_for(links, 45), () => {
    give_signal(links)
    keeper = start_keeper()
    expect run_command("field check-in fine").exit_code == 0
    wait(2s)
    enqueue("draft story --within 1m", 80_000)
    pass_minutes(2)
    stop(keeper)
    expect keeper.stdout().count("dialing") == 1 and cents_billed() == cents
    expect has_arrived("story", 80_000) and printed_by("ledger").count(" met\n") == 2
  })
}

type Bytes = Int where 1 <= it <= 90_000
type Seconds = Int where 0 <= it <= 20

data Draft { size: Bytes, spare_seconds: Seconds }
type Drafts = List<Draft> where 1 <= it.size <= 2

test "on two steady links, everything arrives, in one call at most for each link and item" (
  check_in_seconds: Seconds?,
  drafts: Drafts,
) {
  set_time_limit(120s)
  other = each(Carrier.roaming, Carrier.payphone)
  links = each([Carrier.handset, other], [other, Carrier.handset])
  in_the_field(settings_for(links, 45), () => {
    give_signal(links)
    due = check_in_seconds.map(seconds => " --within {seconds}s") else ""
    expect run_command("field check-in fine{due}").exit_code == 0

    // Each has about the time that it needs, so a few seconds decide between the links.
    for at, draft in drafts {
      enqueue("draft f{at} --within {draft.size * 3 / 4000 + draft.spare_seconds}s", draft.size)
    }

    keeper = start_keeper()
    pass_minutes(2)
    stop(keeper)
    expect Field.bills().size <= links.size * (drafts.size + 1)
    expect printed_by("outbox").starts_with("Nothing is waiting")
  })
}

test "a waiting check-in doesn't stop a deadline that the money only covers alone" {
  links: List<Carrier> = each([:handset], [:handset, :roaming])
  in_the_field(Settings { ..settings_for(links, 45), budget: 16.50 }, () => {
    give_signal(links)
    expect run_command("field check-in fine").exit_code == 0
    enqueue("photo a.jpg --within 2m", 104_000)
    keeper = start_keeper()
    pass_minutes(2)
    stop(keeper)
    expect printed_by("ledger").contains("104,000  met") and cents_billed() == 150
  })
}
