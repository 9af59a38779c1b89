// These tests run the real keeper and the real desk, while the editors queue replies.
import server/scenarios { read_file, wait, write_file }
import ./field {
  Carriers, Conditions, Field, check_in_now, at_newsroom, bytes_fetched, enqueue, has_arrived,
  has_received, in_the_field, pass_minutes, printed_by, queue_reply, start_keeper, stop,
  units_billed,
}
import ./setup { Carrier, Settings, handset_with }

with scenarios, Field = Carriers.new()

test "without ask_every it never dials to ask, and asks every 20 seconds on a call that it has" {
  in_the_field(Carrier.handset.settings(), () => {
    Field.set(:handset, Conditions {})
    queue_reply("edit", 1300)
    keeper = start_keeper()
    pass_minutes(2)
    expect printed_by("inbox") == "There are no replies.\n" and Field.bills().is_empty()

    check_in_now("All well")
    wait(10s)
    queue_reply("warning --urgent", 37)
    wait(12s)
    expect printed_by("inbox").contains("edit") and not printed_by("inbox").contains("warning")
    wait(3s)
    expect printed_by("inbox") == """
      REPLY    BYTES  FETCHED  PRIORITY  RECEIVED
      edit     1,300    1,300  routine   2027-03-01T09:02:04Z
      warning     37       37  urgent    2027-03-01T09:02:24Z

      """
    pass_minutes(2)
    stop(keeper)
    expect units_billed(:handset) == [3]
      and has_received("edit", 1300)
      and has_received("warning", 37)
    expect keeper.stdout().contains("handset: received warning")
      and not at_newsroom().contains("not yet")

    // They aren't deliveries, and don't count as contact.
    expect not printed_by("ledger").contains("warning")
    expect printed_by("outbox").ends_with("due at 2027-03-01T15:02:03Z.\n")
  })
}

test "it asks in the middle of a photograph, unless that can still be in time and can't wait" {
  (due, asks) =
    each(("", true), (" --within 10h", true), (" --within 0s", true), (" --within 3m", false))
  in_the_field(() => {
    Field.set(:mobile, Conditions {})
    enqueue("photo a.jpg{due}", 700_000)
    keeper = start_keeper()
    wait(10s)
    queue_reply("edit", 1300)
    wait(20s)
    stop(keeper)
    expect printed_by("inbox").contains("edit") == asks
  })
}

test "urgent replies come first, then the oldest, then her photograph, and none replaces a file" {
  in_the_field(Carrier.handset.settings(), () => {
    Field.set(:handset, Conditions {})
    write_file("field/inbox/edit", "hers")
    for (arguments, size) in [("edit", 9000), ("query", 40), ("map --urgent", 5000), ("blank", 0)] {
      queue_reply(arguments, size)
    }

    enqueue("photo a.jpg", 100)
    check_in_now("All well")
    keeper = start_keeper()
    pass_minutes(1)
    stop(keeper)
    names = keeper.stdout().words().filter(word => word is "edit" | "query" | "map" | "a.jpg")
    expect names.join(" ") == "map edit query a.jpg" and has_arrived("a.jpg", 100)
    expect read_file("field/inbox/edit") == "hers" and has_received("blank", 0)
    expect read_file("field/inbox/2-edit") == read_file("edit")
  })
}

test "a long reply fills check-ins' calls for free, and resumes on any link" {
  in_the_field(() => {
    queue_reply("edit", 100_000)
    keeper = start_keeper()
    for carrier in [Carrier.satellite, :mobile] {
      expect at_newsroom().contains("not yet") and read_file("field/inbox/edit") is none
      Field.set(carrier, Conditions {})
      check_in_now("All well")
      pass_minutes(2)
    }

    stop(keeper)
    expect has_received("edit", 100_000) and Field.bills()[0].bytes_back > 50_000
    expect bytes_fetched() < 101_500 and field.cents_billed() == 201
  })
}

test "none of a reply is fetched if the data can't finish it, and the next one still comes" {
  in_the_field(handset_with(50_000), () => {
    Field.set(:handset, Conditions {})
    queue_reply("map --urgent", 45_000)
    queue_reply("edit", 41_000)
    check_in_now("All well")
    keeper = start_keeper()
    pass_minutes(2)
    stop(keeper)
    expect printed_by("inbox").contains("45,000        0") and has_received("edit", 41_000)
  })
}

test "a check-in's call receives a short warning first, and fills its time with an older map" {
  in_the_field(Carrier.handset.settings(for_work: 45), () => {
    Field.set(:handset, Conditions {})
    queue_reply("map --urgent", 500_000)
    queue_reply("warning --urgent", 40)
    check_in_now("All well")
    keeper = start_keeper()
    wait(3.9s)
    expect has_received("warning", 40) and printed_by("inbox").contains("500,000        0")
    pass_minutes(2)
    stop(keeper)
    expect bytes_fetched() > 100_000 and field.cents_billed() == 150
  })
}

test "a short warning passes a map in mid-transfer, which resumes and costs no more" {
  in_the_field(Settings { ..Carrier.handset.settings(for_work: 45), reply_budget: 1.50 }, () => {
    Field.set(:handset, Conditions {})
    queue_reply("map --urgent", 200_000)
    check_in_now("All well")
    keeper = start_keeper()
    wait(each(10s, 30s, 60s))
    queue_reply("warning --urgent", 1000)
    wait(30s)
    expect has_received("warning", 1000) and not has_received("map", 200_000)
    pass_minutes(2)
    stop(keeper)
    expect has_received("map", 200_000) and units_billed(:handset) == [6]
    expect bytes_fetched() < 204_000
  })
}

test "a long urgent reply waits for the pages of urgent ones, and not for those of routine ones" {
  in_the_field(Carrier.handset.settings(), () => {
    Field.set(:handset, Conditions {})
    queue_reply("map --urgent", 500_000)
    padding = "x".repeat(200)
    for number in 0..20 { queue_reply("urgent{number}{padding} --urgent", 1001) }
    queue_reply("warning --urgent", 40)
    for number in 0..80 { queue_reply("routine{number}{padding}", 1) }
    check_in_now("All well")
    keeper = start_keeper()
    wait(10s)
    stop(keeper)
    expect has_received("warning", 40) and keeper.stdout().count("received") == 1
    expect not printed_by("inbox").contains("500,000        0")
  })
}
