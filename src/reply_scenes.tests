// These tests run the real keeper and the real desk, while the editors queue replies.
import server/scenarios { wait }
import ./field {
  Carrier, Carriers, Conditions, Field, check_in_now, enqueue, in_the_field, pass_minutes,
  printed_by, queue_reply, start_keeper, stop, units_billed,
}

with scenarios, Field = Carriers.new()

test "the keeper never dials to ask, and asks every 20 seconds on a call that it has" {
  in_the_field(Carrier.handset.settings(), () => {
    Field.set(:handset, Conditions {})
    queue_reply("edit", 1300)
    keeper = start_keeper()
    pass_minutes(2)
    expect printed_by("inbox") == "There are no replies.\n" and Field.bills().is_empty()

    check_in_now("All well")
    wait(10s)
    queue_reply("warning --urgent", 37)
    wait(12s)
    expect printed_by("inbox").contains("edit") and not printed_by("inbox").contains("warning")
    wait(3s)
    expect printed_by("inbox") == """
      REPLY    BYTES  FETCHED  PRIORITY  RECEIVED
      edit     1,300        0  routine   not yet
      warning     37        0  urgent    not yet

      """
    pass_minutes(2)
    stop(keeper)
    expect units_billed(:handset) == [3]
  })
}

test "it asks in the middle of a photograph, unless that can still be in time and can't wait" {
  (due, asks) =
    each(("", true), (" --within 10h", true), (" --within 0s", true), (" --within 3m", false))
  in_the_field(() => {
    Field.set(:mobile, Conditions {})
    enqueue("photo a.jpg{due}", 700_000)
    keeper = start_keeper()
    wait(10s)
    queue_reply("edit", 1300)
    wait(20s)
    stop(keeper)
    expect printed_by("inbox").contains("edit") == asks
  })
}
