// These tests run the real keeper while something that's due waits behind a photograph.
import server/scenarios { run_command, wait }
import ./field {
  Carriers, Conditions, Field, cents_billed, cents_on_her_items, enqueue, give_signal, in_the_field,
  pass_minutes, printed_by, start_keeper, stop,
}
import ./setup { Carrier, Settings, settings_for }

with scenarios, Field = Carriers.new()

// These have the demo's terms.
const links = [Carrier.cellular, :handset]

fn queue_due(is_check_in: Bool) {
  if not is_check_in { return enqueue("draft story --within 2m", 4000) }
  expect run_command("field check-in help --within 1m").exit_code == 0
}

test "a check-in or a draft is in time when mobile slows under a photograph" {
  is_check_in = each(true, false)
  in_the_field(settings_for(links, 45), () => {
    give_signal(links)
    enqueue("photo a.jpg", 5_000_000)
    keeper = start_keeper()
    wait(21s)
    Field.set(:cellular, Conditions { speed: 1100 })
    wait(1s)
    queue_due(is_check_in)
    pass_minutes(3)
    stop(keeper)
    expect printed_by("ledger").count(" met\n") == 1 and cents_on_her_items() == cents_billed()
  })
}

test "if mobile doesn't slow, it goes on the open call, and nothing else is dialed" {
  (is_check_in, pause) = (each(true, false), each(2s, 3s, 5s, 8s, 22s))
  in_the_field(settings_for(links, 45), () => {
    give_signal(links)
    enqueue("photo a.jpg", 2_000_000)
    keeper = start_keeper()
    wait(pause)
    queue_due(is_check_in)
    wait(20s)
    stop(keeper)
    expect printed_by("ledger").count(" met\n") == 1 and keeper.stdout().count("dialing") == 1
  })
}

type Speed = Int where 0 <= it <= 4000
type Seconds = Int where 1 <= it <= 20
type Ahead = routine_photo | urgent_photo | reply

test "whatever is ahead, and however the link slows, what's due is in time if a new call would be" (
  speed: Speed,
  pause: Seconds,
  ahead: Ahead,
  is_check_in: Bool,
  has_small_margin: Bool,
) {
  set_time_limit(120s)

  // A link that's alone has to be quick enough for the draft.
  (carriers, slowed): (List<Carrier>, Int) =
    each((links, speed), ([:broadband, :handset], speed), ([:cellular], speed + 500))
  deadline_margin: Duration? = if has_small_margin { 10s } else { none }
  in_the_field(Settings { ..settings_for(carriers, 90), reply_budget: 40, deadline_margin }, () => {
    give_signal(carriers)
    match ahead {
      :routine_photo => enqueue("photo a.jpg", 1_500_000)
      :urgent_photo => enqueue("photo a.jpg --within 5m", 1_500_000)
      :reply => {
        field.queue_reply("map --urgent", 1_500_000)
        enqueue("draft first --within 0s", 1)
      }
    }

    keeper = start_keeper()
    wait(carriers[0].dial_delay + 1s * pause)
    Field.set(carriers[0], Conditions { speed: slowed })
    queue_due(is_check_in)
    pass_minutes(2)
    stop(keeper)
    name = if is_check_in { " check-in-" } else { " story " }
    expect printed_by("ledger").lines().any(line => line.contains(name) and line.ends_with(" met"))
  })
}

test "a check-in with hours to spare waits for a stuck call to clear" {
  in_the_field(settings_for(links, 45), () => {
    give_signal(links)
    enqueue("photo a.jpg", 5_000_000)
    keeper = start_keeper()
    wait(21s)
    Field.set(:cellular, Conditions { speed: 1100 })
    expect run_command("field check-in fine").exit_code == 0
    pass_minutes(4)
    stop(keeper)
    expect printed_by("ledger").count(" met\n") == 1 and keeper.stdout().count("dialing") == 1
  })
}
