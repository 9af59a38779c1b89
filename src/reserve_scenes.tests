// These tests run the real keeper while a check-in waits behind other work on a link that slows.
import server/scenarios { main_host, wait }
import ./field {
  Carrier, Carriers, Conditions, Field, cents_in_ledger, check_in_now, enqueue, in_the_field,
  pass_minutes, printed_by, start_keeper, stop, units_billed,
}

with scenarios, Field = Carriers.new()

fn check_ins_delivered() -> Int { printed_by("ledger").count(" check-in-") }

// What the desk has of the items that it hasn't finished.
fn partial_bytes() -> Int {
  main_host()
    .edit_disk(disk => disk.files.filter_map((path, contents) => {
      if path.starts_with("news/partial/") { contents.size } else { none }
    }))
    .sum()
}

// Slows the link, and a second later queues a check-in that's due at once.
fn slow_down_and_check_in(carrier: Carrier, speed: Int) {
  Field.set(carrier, Conditions { speed, hangs_up_in: 500ms })
  wait(1s)
  check_in_now("second")
}

test "a check-in that's stuck behind a photograph goes first on a new call" {
  // The handset has the demo's satellite tariff.
  (carrier, slows_after, speed, units, cents) =
    each((Carrier.broadband, 10s, 1200, 1, 400), (Carrier.handset, 50s, 200, 3, 300))
  in_the_field(carrier.settings(), () => {
    Field.set(carrier, Conditions { hangs_up_in: 500ms })
    enqueue("photo a.jpg", 3_000_000)
    check_in_now("first")
    keeper = start_keeper()
    wait(carrier.dial_delay + slows_after)
    slow_down_and_check_in(carrier, speed)
    wait(20s)
    delivered_in_time = check_ins_delivered()
    pass_minutes(3)
    stop(keeper)
    expect units_billed(carrier) == [units, units] and delivered_in_time == 2
    expect cents_in_ledger("Spent on check-ins") == cents
    expect cents_in_ledger("Spent on drafts and photos") == 0
    expect printed_by("ledger").count("hung up") == 2

    // The photograph filled the second call too, from where it had stopped.
    bytes = Field.bills().map(bill => bill.bytes)
    expect bytes[1] > speed * 10 and partial_bytes() > bytes[0] + bytes[1] / 2
  })
}
