// These tests run the real keeper while links, dialers, files and the machine itself go wrong.
import server/scenarios {
  main_host, power_loss, read_file, run_command, set_disk_fault, wait, write_file,
}
import ./field {
  Carriers, Conditions, Field, Weather, bills_of, cents_billed, cents_on_her_items, enqueue,
  has_arrived, in_the_field, pass_minutes, printed_by, start_keeper, stop, units_billed,
}
import ./item
import ./setup { Carrier }

with scenarios, Field = Carriers.new()

test "the satellite meets a deadline when the mobile link crawls, hangs, drops or never answers" {
  in_the_field(() => {
    Field.set(:satellite, Conditions {})
    Field.set(
      :mobile,
      each(
        Conditions { speed: 150 },
        Conditions { speed: 1 },
        Conditions { drops_after: 100ms },
        Conditions { answers: false },
      ),
    )
    enqueue("draft story --within 6m", 80_000)
    keeper = start_keeper()
    pass_minutes(6)
    expect has_arrived("story", 80_000) and printed_by("ledger").contains("80,000  met")
    expect bills_of(:satellite).size == 1
    stop(keeper)
    expect cents_on_her_items() == cents_billed()
  })
}

test "two links carry different items at the same time" {
  in_the_field(() => {
    Field.set(:satellite, Conditions {})
    Field.set(:mobile, Conditions { speed: 200 })
    enqueue("draft story --within 4m", 80_000)
    enqueue("photo a.jpg", 8000)
    keeper = start_keeper()
    pass_minutes(4)
    stop(keeper)
    expect has_arrived("story", 80_000) and has_arrived("a.jpg", 8000)
    output = keeper.stdout()
    expect output.cut_text("mobile: delivered a.jpg").1 is some(later)
      and later.contains("satellite: delivered story")
  })
}

test "a satellite dial is given up, for nothing, when the mobile link comes back in time" {
  in_the_field(() => {
    Field.set(:satellite, Conditions {})
    enqueue("draft story --within 0s", 2000)
    enqueue("photo a.jpg", 100_000)
    keeper = start_keeper()
    wait(5s)
    Field.set(:mobile, Conditions {})
    pass_minutes(2)
    stop(keeper)
    expect has_arrived("story", 2000) and units_billed(:satellite) == []
    expect keeper.stdout().contains("satellite: dialing for story")
      and cents_on_her_items() == cents_billed()
  })
}

test "a dialer that won't hang up is killed before the next unit" {
  in_the_field(() => {
    Field.set(:satellite, Conditions { hangs_up_in: forever })
    enqueue("draft story --within 0s", 2000)
    keeper = start_keeper()
    pass_minutes(3)
    expect units_billed(:satellite) == [2] and cents_on_her_items() == 200
    stop(keeper)
  })
}

test "a desk that never answers doesn't drain the budget" {
  in_the_field(() => {
    Field.set(:satellite, Conditions {})
    write_file("news", "a file, where the desk needs a folder")
    enqueue("draft story --within 0s", 2000)
    keeper = start_keeper()
    pass_minutes(10)
    expect units_billed(:satellite) == [2, 2]

    // The link is then judged afresh, and its rests go on growing.
    pass_minutes(20)
    expect units_billed(:satellite) == [2, 2, 2, 2] and cents_on_her_items() == 800
    stop(keeper)
  })
}

test "canceling an item stops the spending on it" {
  in_the_field(() => {
    Field.set(:satellite, Conditions {})
    enqueue("photo a.jpg --within 0s", 300_000)
    keeper = start_keeper()
    wait(40s)
    expect run_command("field cancel a.jpg").exit_code == 0
    pass_minutes(3)
    expect units_billed(:satellite) == [2] and printed_by("ledger").contains("Nothing has been")
    stop(keeper)
  })
}

test "a damaged item is set aside after two tries, and the others go on" {
  in_the_field(() => {
    Field.set(:mobile, Conditions {})
    enqueue("draft story", 9000)
    main_host().edit_disk(
      disk => for path, edit contents in disk.files {
        if path.starts_with("field/outbox/") { contents[contents.size - 1] = '?' }
      }
    )

    enqueue("photo a.jpg", 2000)
    keeper = start_keeper()
    pass_minutes(2)
    stop(keeper)
    expect keeper.stdout().contains("set story aside, since it arrived damaged twice")
    expect read_file("news/inbox/story") is none and printed_by("outbox").contains("story")
    expect has_arrived("a.jpg", 2000) and units_billed(:mobile) == [1]

    // The desk threw it away, so none of it counts as sent.
    expect printed_by("outbox").contains("9,000     0  routine")
  })
}

test "a keeper that can't write its ledger hangs up, and buys nothing more" {
  in_the_field(() => {
    Field.set(:satellite, Conditions { speed: 1 })
    enqueue("draft story --within 0s", 200_000)
    keeper = start_keeper()
    wait(30s)
    set_disk_fault(:full)
    pass_minutes(2)
    expect keeper.exit_code() == 1 and keeper.stderr().contains("ledger.jsonl")
    set_disk_fault(:ok)
    expect units_billed(:satellite) == [2] and cents_on_her_items() == 200
  })
}

test "after a kill or a power cut in a call, the charge stands and the transfer resumes" {
  in_the_field(() => {
    Field.set(:satellite, Conditions {})
    enqueue("draft story --within 0s", 120_000)
    first = start_keeper()
    wait(each(30s, 79s, 100s))
    if each(true, false) { first.signal(:kill) } else { power_loss() }
    pass_minutes(1)
    expect 0 <= cents_on_her_items() - cents_billed() <= 100

    second = start_keeper()
    pass_minutes(4)
    stop(second)
    expect has_arrived("story", 120_000) and printed_by("ledger").contains("cut off")
    expect Field.bills().sum(bill => bill.bytes) < 127_000
  })
}

test "whatever fails, no charge is forgotten and each item arrives once" {
  in_the_field(() => {
    Field.set(:mobile, Conditions {})
    enqueue("draft story", 6000)
    simulate(() => {
      first = start_keeper()
      wait(6s)
      first.signal(:term)
      _ = first.wait_for_exit(1m)
    })

    expect cents_on_her_items() >= cents_billed()
    second = start_keeper()
    pass_minutes(1)
    stop(second)
    expect has_arrived("story", 6000) and read_file("news/inbox/2-story") is none
    expect printed_by("ledger").count("story") == 1
    expect printed_by("outbox").starts_with("Nothing is waiting")
  })
}

type Kilobytes = Int where 0 <= it <= 60
type Seconds = Int where 0 <= it <= 150

type Step =
  | weather(Carrier, Weather)
  | draft(kilobytes: Kilobytes, within: Seconds?)
  | photo(kilobytes: Kilobytes, within: Seconds?)
  | check_in
  | pause(Seconds)

type Steps = List<Step> where it.size <= 12

test "on any day, the ledger matches the carriers' bills and keeps to the budget" (steps: Steps) {
  set_time_limit(120s)
  in_the_field(() => {
    Field.set(:satellite, Conditions {})
    keeper = start_keeper()
    var files = List<(Text, Size)>()
    for at, step in steps {
      match step {
        :weather(carrier, weather) => Field.set(carrier, weather.conditions())
        :draft(kilobytes, within) | :photo(kilobytes, within) => {
          due = within.map(seconds => " --within {seconds}s") else ""
          enqueue(
            "{if step is :draft(_, _) { "draft" } else { "photo" }} f{at}{due}",
            kilobytes * 1000,
          )
          files.push(("f{at}", kilobytes * 1000))
        }
        :check_in => expect run_command("field check-in 'number {at}' --within 0s").exit_code == 0
        :pause(seconds) => wait(1s * seconds)
      }
    }

    pass_minutes(4)
    stop(keeper)
    expect cents_on_her_items() == cents_billed() and cents_billed() <= 2000
    expect field.cents_in_ledger("Spent on drafts and photos") <= 1400
    if not steps.has(:check_in) { expect cents_billed() <= 1400 }
    for (name, size) in files {
      is_confirmed = printed_by("ledger").contains(" {name} ")
      expect is_confirmed != printed_by("outbox").contains("\n{name} ")
      if is_confirmed { expect has_arrived(name, size) }
    }
  })
}

test "an item that's cut short in the outbox is never sent" {
  in_the_field(() => {
    Field.set(:mobile, Conditions {})
    enqueue("draft story", 9000)
    main_host().edit_disk(
      disk => for path, edit contents in disk.files {
        if path.starts_with("field/outbox/") { contents.truncate(5000) }
      }
    )

    keeper = start_keeper()
    pass_minutes(1)
    stop(keeper)
    expect keeper.stdout().contains("skipped an item") and Field.bills().is_empty()
  })
}

test "an item that's cut short while it's being sent is set aside, and the call goes on" {
  in_the_field(() => {
    Field.set(:satellite, Conditions {})
    enqueue("draft story --within 0s", 40_000)
    enqueue("photo a.jpg", 2000)
    keeper = start_keeper()
    wait(25s)
    main_host().edit_disk(
      disk => for path, edit contents in disk.files {
        if path.starts_with("field/outbox/") and contents.size > 40_000 { contents.truncate(5000) }
      }
    )

    pass_minutes(2)
    stop(keeper)
    expect keeper.stdout().contains("set story aside, since it can't be read")
    expect read_file("news/inbox/story") is none and has_arrived("a.jpg", 2000)
    expect units_billed(:satellite) == [2] and printed_by("ledger").contains("hung up")
  })
}

test "a satellite dial is given up when its item is queued again as routine" {
  in_the_field(() => {
    Field.set(:satellite, Conditions {})
    enqueue("photo a.jpg --within 0s", 200_000)
    keeper = start_keeper()
    wait(5s)
    enqueue("photo a.jpg", 200_000)
    pass_minutes(2)
    stop(keeper)
    expect keeper.stdout().contains("satellite: dialing for a.jpg")
    expect units_billed(:satellite) == [] and cents_on_her_items() == 0
  })
}

test "a mobile link that keeps failing doesn't keep the satellite from a deadline" {
  (mobile, within, size) = each(
    (Conditions { speed: 500, drops_after: 10s }, 6m, 150_000),
    (Conditions { answers: false }, 5m, 200_000),
  )

  in_the_field(() => {
    Field.set(:satellite, Conditions {})
    Field.set(:mobile, mobile)
    enqueue("draft story --within {within}", size)
    keeper = start_keeper()
    pass_minutes(6)
    stop(keeper)
    expect printed_by("ledger").contains("000  met") and bills_of(:satellite).size == 1
  })
}

type MobileSpeed = Int where 1 <= it <= 5000
type Slowness = Int where 1 <= it <= 10
type CallSeconds = Int where 0 <= it <= 40

test "however the mobile link behaves, a deadline that the satellite can meet is met" (
  speed: MobileSpeed,
  slowness: Slowness,
  lasts: CallSeconds?,
) {
  set_time_limit(120s)
  in_the_field(() => {
    Field.set(:satellite, Conditions {})
    drops_after = lasts.map(seconds => 1s * seconds + 500ms) else forever
    Field.set(:mobile, Conditions { speed: speed.ceil_div(slowness), drops_after })
    enqueue("draft story --within 6m", 150_000)
    keeper = start_keeper()
    pass_minutes(6)
    stop(keeper)
    expect printed_by("ledger").contains("150,000  met")
  })
}

test "a mobile link that keeps dropping, but is quick enough all told, spares the satellite" {
  in_the_field(() => {
    Field.set(:satellite, Conditions {})
    Field.set(:mobile, Conditions { drops_after: 12s })
    enqueue("draft story --within 4m", 300_000)
    keeper = start_keeper()
    pass_minutes(4)
    stop(keeper)
    expect has_arrived("story", 300_000) and units_billed(:satellite) == []
  })
}

test "after a progress line beyond its size, an item resumes where the desk says" {
  in_the_field(() => {
    Field.set(:mobile, Conditions {})
    enqueue("draft story", 100_000)
    first = start_keeper()
    wait(12s)
    stop(first)
    id = item.id_of("story", read_file("story") else "")
    ledger = read_file("field/ledger.jsonl") else ""
    write_file("field/ledger.jsonl", "{ledger}\{\"progress\":[\"{id}\",100001]}\n")
    second = start_keeper()
    pass_minutes(1)
    stop(second)
    expect has_arrived("story", 100_000) and Field.bills().sum(bill => bill.bytes) < 107_000
  })
}
