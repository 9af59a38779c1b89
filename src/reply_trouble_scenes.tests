// These tests fetch replies while links, files and the machine itself go wrong.
import server/scenarios { main_host, power_loss, read_file, remove_file, wait, write_file }
import ./field {
  Carriers, Conditions, Field, at_newsroom, bytes_fetched, check_in_now, enqueue, has_arrived,
  has_received, in_the_field, pass_minutes, printed_by, queue_reply, start_keeper, stop,
}
import ./item
import ./setup { Carrier, Settings }

with scenarios, Field = Carriers.new()

const settings = Carrier.handset.settings()

// Runs the keeper for a check-in's call, and returns what it logged.
fn one_call(message: Str) -> Text {
  check_in_now(message)
  keeper = start_keeper()
  wait(70s)
  stop(keeper)
  keeper.stdout()
}

fn id_of(name: item.Name) -> Text { item.id_of(name, read_file(name) else "") }

type Break = drop | restart | kill | power_cut

test "after a drop, a restart or a crash, a reply resumes where it stopped" {
  in_the_field(settings, () => {
    trouble = each(Break.all)
    Field.set(:handset, Conditions { drops_after: if trouble is :drop { 20s } else { forever } })
    queue_reply("edit", 80_000)
    check_in_now("first")
    first = start_keeper()
    wait(25s)
    match trouble {
      :drop | :restart => stop(first)
      :kill => first.signal(:kill)
      :power_cut => power_loss()
    }

    wait(5s)
    expect printed_by("inbox").contains("not yet") and not printed_by("inbox").contains(" 0 ")
    expect at_newsroom().contains("not yet") and read_file("field/inbox/edit") is none
    Field.set(:handset, Conditions {})
    expect one_call("second").contains("handset: received edit")
    expect has_received("edit", 80_000) and bytes_fetched() < 83_000
  })
}

type Fault = damaged | cut_short | missing | unsaveable

test "a reply that's damaged twice, or can't be read or saved, is set aside until a restart" {
  in_the_field(settings, () => {
    Field.set(:handset, Conditions {})
    queue_reply("edit --urgent", 9000)
    (original, blocker) = ("news/replies/{id_of("edit")}", "field/partial/{id_of("edit")}")
    fault = each(Fault.all)
    match fault {
      :damaged => write_file(original, "?".repeat(9000))
      :cut_short => write_file(original, "edit")
      :missing => remove_file(original)
      :unsaveable => main_host().edit_disk(disk => disk.denied.push(blocker))
    }

    queue_reply("query", 40)
    enqueue("photo a.jpg", 2000)
    keeper = start_keeper()
    for message in ["first", "second"] {
      check_in_now(message)
      pass_minutes(2)
    }

    stop(keeper)
    expect keeper.stdout().count("set edit aside") == 1 and read_file("field/inbox/edit") is none
    expect keeper.stdout().contains("damaged twice") == (fault is :damaged)
      and bytes_fetched() < 19_000
    expect has_received("query", 40) and has_arrived("a.jpg", 2000)
    expect at_newsroom().count("not yet") == 1 and printed_by("inbox").count("not yet") == 1

    queue_reply("edit", 9000)
    main_host().edit_disk(disk => disk.denied.clear())
    _ = one_call("third")
    expect has_received("edit", 9000) and not at_newsroom().contains("not yet")
  })
}

test "a whole reply that couldn't be put in her inbox lands at the next start, with no call" {
  in_the_field(settings, () => {
    Field.set(:handset, Conditions {})
    write_file("field/inbox", "a file, where the keeper needs a folder")
    queue_reply("edit", 9000)
    expect one_call("first").contains("set edit aside, since it can't be saved")
    expect at_newsroom().contains("not yet") and printed_by("inbox").contains("not yet")

    remove_file("field/inbox")
    keeper = start_keeper()
    pass_minutes(1)
    stop(keeper)
    expect has_received("edit", 9000) and Field.bills().size == 1

    // A later run confirms it, though she has since taken it away.
    remove_file("field/inbox/edit")
    expect not one_call("second").contains("received") and not at_newsroom().contains("not yet")
    expect read_file("field/inbox/edit") is none
  })
}

test "a reply that fills her disk doesn't stop her check-ins" {
  in_the_field(settings, () => {
    Field.set(:handset, Conditions {})
    queue_reply("edit", 100_000)
    main_host().edit_disk(disk => disk.free_bytes = 50_000)
    expect one_call("first").contains("set edit aside, since it can't be saved")
    expect one_call("second").contains("delivered check-in")
  })
}

test "noise on the line spoils only the chunk that it's in" {
  in_the_field(settings, () => {
    Field.set(:handset, Conditions { garbles_after: each(10s, 10.5s, 11s) })
    queue_reply("edit", 80_000)
    _ = one_call("first")
    Field.set(:handset, Conditions {})
    _ = one_call("second")
    expect has_received("edit", 80_000) and bytes_fetched() < 85_000
  })
}

test "replies still come after the newsroom's folder has been replaced" {
  in_the_field(settings, () => {
    Field.set(:handset, Conditions {})
    for name in ["edit", "query"] { queue_reply(name, 40) }
    check_in_now("All well")
    keeper = start_keeper()
    wait(10s)
    remove_file("news/replies.jsonl")
    queue_reply("map", 40)
    wait(20s)
    stop(keeper)
    expect has_received("map", 40)
  })
}

test "whatever fails, a reply only shows as received once it's in her inbox, and lands there once" {
  set_time_limit(120s)
  in_the_field(() => {
    Field.set(:mobile, Conditions {})
    queue_reply("edit", 6000)
    check_in_now("first")
    simulate(() => {
      first = start_keeper()
      wait(6s)
      first.signal(:term)
      _ = first.wait_for_exit(1m)
    })

    has_landed = has_received("edit", 6000)
    expect has_landed or not (printed_by("inbox") + at_newsroom()).contains("Z\n")
    expect has_landed or read_file("field/inbox/edit") is none
    _ = one_call("second")
    expect has_received("edit", 6000) and read_file("field/inbox/2-edit") is none
    expect printed_by("inbox").ends_with("Z\n") and at_newsroom().ends_with("Z\n")
  })
}

test "a reply whose size is damaged at the newsroom stops nothing else" {
  in_the_field(Settings { ..Carrier.handset.settings(for_work: 5), reply_budget: 5 }, () => {
    Field.set(:handset, Conditions {})
    queue_reply("edit --urgent", 9000)
    log = read_file("news/replies.jsonl") else ""
    write_file("news/replies.jsonl", log.replace(":9000,", ":{each(0, 8999, 1 << 48, 1 << 56)},"))
    queue_reply("query", 40)
    _ = one_call("All well")
    expect has_received("query", 40) and read_file("field/inbox/edit") is none
  })
}

test "a reply that noise spoils twice at the same byte stops dialing" {
  in_the_field(Settings { ..Carrier.handset.settings(for_work: 20), reply_budget: 20 }, () => {
    Field.set(:handset, Conditions { garbles_after: 1s })
    queue_reply("edit --urgent", 9000)
    expect one_call("All well").contains("set edit aside, since it arrived damaged twice")
    expect Field.bills().size == 2
  })
}

test "a confirmation that a killed desk hadn't synced isn't lost in a later power cut" {
  in_the_field(() => {
    Field.set(:mobile, Conditions {})
    queue_reply("edit", 6000)
    check_in_now("first")
    simulate(replay: "crash(Disk.sync_yielding, 52), power_loss(end_of_command, 2)", () => {
      first = start_keeper()
      wait(6s)
      first.signal(:term)
      _ = first.wait_for_exit(1m)
    })

    _ = one_call("second")
    expect at_newsroom().ends_with("Z\n")
  })
}
