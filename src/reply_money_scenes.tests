// These tests run the real keeper with a budget for replies.
import server/scenarios { wait }
import ./field {
  Carriers, Conditions, Field, cents_billed, cents_in_ledger, check_in_now, enqueue, has_arrived,
  has_received, in_the_field, pass_minutes, printed_by, queue_reply, start_keeper, stop,
  units_billed,
}
import ./setup { Carrier, LinkSettings, Settings }
import ./tariff { Money }

with scenarios, Field = Carriers.new()

const two_links = Settings { ..setup.usual, reply_budget: 10 }

fn handset(reply_budget: Money, for_work: Int = 45) -> Settings {
  Settings { ..Carrier.handset.settings(for_work), reply_budget }
}

fn cents_on_replies() -> Int { cents_in_ledger("Spent on replies") }

test "only an urgent reply buys units on an expensive call, and only if the money would finish it" {
  (priority, config, cents) = each(
    (" --urgent", handset(1.50), 150),
    (" --urgent", handset(1.49), 0),
    (" --urgent", handset(6, for_work: 1), 0),
    ("", handset(6), 0),
  )

  in_the_field(config, () => {
    Field.set(:handset, Conditions {})
    queue_reply("map{priority}", 200_000)
    check_in_now("All well")
    keeper = start_keeper()
    pass_minutes(4)
    stop(keeper)
    expect has_received("map", 200_000) == (cents > 0) and cents_on_replies() == cents
    expect cents_billed() == 150 + cents and cents_in_ledger("Spent on check-ins") == 150
  })
}

test "a reply that's been heard of dials a cheap link when one turns up, and goes before her work" {
  in_the_field(two_links, () => {
    Field.set(:satellite, Conditions {})
    queue_reply("edit{each("", " --urgent")}", 200_000)
    enqueue("photo a.jpg", 100_000)
    check_in_now("All well")
    keeper = start_keeper()
    wait(30s)
    Field.set(:mobile, Conditions {})
    pass_minutes(3)
    stop(keeper)
    expect has_received("edit", 200_000) and has_arrived("a.jpg", 100_000)
    expect units_billed(:satellite) == [2] and cents_on_replies() == 2
    expect field.bytes_fetched() < 210_000
  })
}

test "an urgent reply dials again after a drop or a restart, and its budget pays for each call" {
  (budget, units): (Money, Int) = each((3, 3), (2.99, 2))
  in_the_field(handset(budget), () => {
    Field.set(:handset, Conditions { drops_after: 20s })
    queue_reply("map --urgent", 100_000)
    check_in_now("All well")
    first = start_keeper()
    wait(20s)
    stop(first)
    second = start_keeper()
    pass_minutes(3)
    stop(second)
    expect units_billed(:handset) == List.filled(units, 3)
      and cents_on_replies() == (units - 1) * 150
    expect has_received("map", 100_000) == (units == 3)
  })
}

test "with no budget, only a short urgent reply passes a photograph that's buying units" {
  in_the_field(() => {
    Field.set(:mobile, Conditions {})
    for (arguments, size) in [("query", 40), ("map --urgent", 1001), ("warning --urgent", 1000)] {
      queue_reply(arguments, size)
    }

    enqueue("photo a.jpg", 210_000)
    keeper = start_keeper()
    wait(38s)
    expect has_received("warning", 1000) and keeper.stdout().count("received") == 1
    pass_minutes(1)
    stop(keeper)
    expect keeper.stdout().count("received") == 3 and units_billed(:mobile) == [3]
  })
}

test "a reply that the editors make routine stops buying units" {
  in_the_field(handset(20), () => {
    Field.set(:handset, Conditions {})
    queue_reply("map --urgent", 600_000)
    check_in_now("All well")
    keeper = start_keeper()
    wait(70s)
    queue_reply("map", 600_000)
    pass_minutes(2)
    stop(keeper)
    expect units_billed(:handset) == [5] and printed_by("inbox").contains("routine   not yet")
  })
}

test "calls that a reply has wasted don't keep a check-in from the link" {
  in_the_field(handset(20), () => {
    Field.set(:handset, Conditions { drops_after: 5s })
    queue_reply("map --urgent", 100_000)
    check_in_now("first")
    keeper = start_keeper()
    wait(5s)
    Field.set(:handset, Conditions { drops_after: 1ms })
    pass_minutes(7)
    expect cents_on_replies() == 600

    Field.set(:handset, Conditions {})
    check_in_now("second")
    wait(10s)
    stop(keeper)
    expect printed_by("ledger").count(" check-in-") == 2
  })
}

test "on a link that bills by the second, an urgent reply is finished with the last of its money" {
  by_second = LinkSettings { ..Carrier.handset.link(), unit: 1s, minimum_units: 27 }
  in_the_field(handset(15).with_link(by_second), () => {
    Field.set(:handset, Conditions {})
    queue_reply("map --urgent", 96_000)
    check_in_now("All well")
    keeper = start_keeper()
    pass_minutes(2)
    stop(keeper)
    expect has_received("map", 96_000) and Field.bills().size == 1
    expect cents_in_ledger("Spent on check-ins") == 1350
  })
}
