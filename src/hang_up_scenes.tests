// These tests run the real keeper, and watch how its calls end from the dialer's side.
import server/scenarios { wait }
import ./field {
  Carriers, Conditions, Field, broadband_settings, cents_spent, check_in_now, enqueue, in_the_field,
  printed_by, start_keeper, stop, units_billed,
}

with scenarios, Field = Carriers.new()

test "a dialer that's busy with a photograph gets to put the line down" {
  in_the_field(broadband_settings, () => {
    Field.set(:broadband, Conditions { hangs_up_in: 500ms })
    enqueue("photo a.jpg", 3_000_000)
    check_in_now("All well")
    keeper = start_keeper()

    // She stops the keeper in mid-photograph, or after it has hung up by itself.
    wait(each(14s, 30s))
    stop(keeper)
    expect Field.bills().map(bill => bill.was_put_down) == [true]
    expect units_billed(:broadband) == [1] and cents_spent() == 200
    expect printed_by("ledger").contains("hung up")
  })
}
