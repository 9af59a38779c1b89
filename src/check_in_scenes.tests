// These tests run the real keeper, with a check-in due every ten minutes.
import server/scenarios { main_host, move_clock, read_file, run_command, wait }
import ./field {
  Carriers, Conditions, Field, cents_billed, cents_in_ledger, enqueue, has_arrived, in_the_field,
  pass_minutes, printed_by, start_keeper, stop, units_billed,
}
import ./setup { Carrier, Settings, handset_with, settings_for }

with scenarios, Field = Carriers.new()

const long_message = "x".repeat(6000)
const settings = Settings { ..setup.usual, check_in_every: 10m }

fn check_ins_received() -> List<Text> {
  main_host().edit_disk(disk => disk.files.filter_map((path, contents) => {
    if path.starts_with("news/inbox/check-in") { contents.utf8_lossy() } else { none }
  }))
}

test "with nobody at the keyboard, check-ins go by satellite in time, and say that they're automatic" {
  in_the_field(settings, () => {
    Field.set(:satellite, Conditions {})
    keeper = start_keeper()
    pass_minutes(21)
    received = check_ins_received()
    expect received.size == 2 and received.all(text => text.contains("not that she is well"))
    expect printed_by("ledger").count(" met\n") == 2
    expect units_billed(:satellite) == [2, 2] and cents_in_ledger("Spent on check-ins") == 400
    stop(keeper)
  })
}

test "her own check-in takes the automatic one's place, and a cheap link is preferred" {
  in_the_field(settings, () => {
    Field.set(:satellite, Conditions {})
    keeper = start_keeper()
    expect run_command("field check-in 'All well in Goma'").exit_code == 0
    pass_minutes(8)
    expect printed_by("outbox").ends_with("The next check-in is due at 2027-03-01T09:10:00Z.\n")
    Field.set(:mobile, Conditions {})
    pass_minutes(3)
    received = check_ins_received()
    expect received.size == 1 and received[0].ends_with("All well in Goma\n")
    expect units_billed(:satellite) == [] and units_billed(:mobile) == [1]
    stop(keeper)
  })
}

test "photographs run out of money at the reserve, and check-ins go on" {
  in_the_field(settings, () => {
    // The link is slower than its settings say, so the photograph looks affordable at first.
    Field.set(:satellite, Conditions { speed: 500 })
    enqueue("photo a.jpg --within 0s", 400_000)
    enqueue("photo b.jpg --within 0s", 150_000)
    enqueue("photo c.jpg --within 0s", 30_000)
    keeper = start_keeper()
    pass_minutes(45)
    expect cents_in_ledger("Spent on drafts and photos") <= 1400
    expect cents_in_ledger("Left for anything") < 200
    expect check_ins_received().size >= 3 and not has_arrived("a.jpg", 400_000)
    expect cents_billed() <= 2000
    stop(keeper)
  })
}

test "a photograph can't use the data that's kept for check-ins" {
  limited = settings.with_link(Carrier.mobile.link(allowance: 50_000, check_in_bytes: 2000))
  in_the_field(limited, () => {
    Field.set(:mobile, Conditions {})
    enqueue("photo a.jpg", 100_000)
    keeper = start_keeper()
    pass_minutes(7)
    expect 45_000 < Field.bills().sum(bill => bill.bytes) <= 48_000
    pass_minutes(2)
    expect check_ins_received().size == 1 and Field.bills().sum(bill => bill.bytes) <= 50_000
    stop(keeper)
  })
}

test "setting the clock back a year doesn't silence the check-ins" {
  in_the_field(settings, () => {
    Field.set(:mobile, Conditions {})
    keeper = start_keeper()
    pass_minutes(1)
    move_clock(-24h * 365)
    pass_minutes(10)
    expect check_ins_received().size == 2
    stop(keeper)
  })
}

test "an automatic check-in that she cancels isn't written again at once" {
  in_the_field(settings, () => {
    keeper = start_keeper()
    pass_minutes(8)
    listed = printed_by("outbox")
    name = listed.words().first_where(word => word.ends_with(".txt")) else panic("one is waiting")
    expect run_command("field cancel {name}").exit_code == 0
    pass_minutes(1)
    expect printed_by("outbox").starts_with("Nothing is waiting")
    pass_minutes(2)
    expect printed_by("outbox").count(".txt") == 1
    stop(keeper)
  })
}

test "a due check-in isn't left to a link whose first units it can't afford" {
  // Broadband is quicker, and one unit would do. But with 20 s to hang up, a call starts with two.
  two_links = Settings {
    ..settings_for([:broadband, :handset], 0),
    budget: 3,
    check_in_reserve: 3,
    hang_up_time: 20s,
  }

  in_the_field(two_links, () => {
    Field.set(:broadband, Conditions {})
    Field.set(:handset, Conditions {})
    field.check_in_now("All well")
    keeper = start_keeper()
    pass_minutes(2)
    stop(keeper)
    expect check_ins_received().size == 1
    expect units_billed(:broadband) == [] and units_billed(:handset) == [3]
  })
}

test "a clock that starts at the same time twice still sends a check-in each time, for one call" {
  in_the_field(settings, () => {
    Field.set(:satellite, Conditions {})
    (boot_time, is_hers) = (Clock.now() - 24h, each(false, true))
    first = start_keeper()
    pass_minutes(1)
    stop(first)
    for minutes in [11, 3] {
      move_clock(boot_time - Clock.now())
      if is_hers { field.check_in_now("All well") }
      keeper = start_keeper()
      pass_minutes(minutes)
      stop(keeper)
    }

    expect units_billed(:satellite) == [2, 2, 2] and check_ins_received().size == 3
  })
}

test "a short check-in gets through when the one before it is too long for the money" {
  in_the_field(Settings { ..settings, budget: 3, check_in_reserve: 3 }, () => {
    Field.set(:satellite, Conditions {})
    field.check_in_now("x".repeat(100_000))
    pass_minutes(1)
    field.check_in_now("All well")
    keeper = start_keeper()
    pass_minutes(3)
    stop(keeper)
    received = check_ins_received()
    expect received.size == 1 and received[0].ends_with("All well\n")
    expect units_billed(:satellite) == [2]
  })
}

test "her check-in isn't put off for a whole interval when another arrives just before it" {
  // With so long a hang-up, a call has only a second that's free to fill.
  in_the_field(Settings { ..settings, hang_up_time: 59s }, () => {
    keeper = start_keeper()
    pass_minutes(11)
    expect run_command("field check-in {"x".repeat(2000)}").exit_code == 0
    Field.set(:satellite, Conditions {})
    pass_minutes(2)
    stop(keeper)
    expect check_ins_received().any(text => text.ends_with("xxx\n"))
    expect not printed_by("ledger").contains(" 2,033  met")
  })
}

// The satellite has this allowance, and the mobile link has no limit.
fn with_allowance(bytes: Int) -> Settings {
  settings.with_link(Carrier.satellite.link(allowance: bytes))
}

test "automatic check-ins go while hers is too long for every link that has a signal" {
  config = each(Settings { ..handset_with(5000), check_in_every: 10m }, with_allowance(5000))
  in_the_field(config, () => {
    Field.set(:satellite, Conditions {})
    Field.set(:handset, Conditions {})
    field.check_in_now(long_message)
    keeper = start_keeper()
    pass_minutes(20)
    stop(keeper)
    expect check_ins_received().size == 2 and printed_by("ledger").count(" met\n") == 2
    expect printed_by("outbox").contains("6,033     0")
  })
}

test "a check-in that the data can't finish doesn't fill a short one's call" {
  in_the_field(handset_with(5000), () => {
    Field.set(:handset, Conditions {})
    keeper = start_keeper()
    for message in [long_message, "first", "second"] {
      field.check_in_now(message)
      pass_minutes(2)
    }

    stop(keeper)
    expect check_ins_received().size == 2 and printed_by("outbox").contains("6,033     0")
  })
}

test "a check-in that the money can't finish doesn't spend it all on a cheap link" {
  in_the_field(Settings { ..settings, budget: 0.01, check_in_reserve: 0 }, () => {
    Field.set(:mobile, Conditions {})
    keeper = start_keeper()
    for message in ["x".repeat(100_000), "All well"] {
      field.check_in_now(message)
      pass_minutes(1)
    }

    stop(keeper)
    expect check_ins_received().any(text => text.ends_with("All well\n"))
  })
}

type SpareBytes = Int where 0 <= it <= 1500

test "in paid time, a check-in of any length is either delivered or not begun" (spare: SpareBytes) {
  set_time_limit(120s)
  in_the_field(handset_with(5000), () => {
    Field.set(:handset, Conditions {})
    field.check_in_now("All well")
    wait(1s)
    expect run_command("field check-in {"x".repeat(4500 - spare)}").exit_code == 0
    keeper = start_keeper()
    pass_minutes(2)
    stop(keeper)
    expect check_ins_received().size == 2 or (spare < 1100 and Field.bills()[0].bytes < 200)
  })
}

// Whether the satellite has a signal for the next three minutes, and whether the keeper restarts.
data Spell { has_signal: Bool, restarts: Bool }

type Spells = List<Spell> where it.size <= 4

test "whatever the signal does, one automatic check-in at most waits with hers, and it goes" (
  spells: Spells,
) {
  set_time_limit(120s)
  in_the_field(with_allowance(5000), () => {
    field.check_in_now(long_message)
    var keeper = start_keeper()
    pass_minutes(1)
    move_clock(7m)
    for spell in spells {
      Field.set(:satellite, Conditions { has_signal: spell.has_signal, answers: false })
      if spell.restarts {
        stop(keeper)
        keeper = start_keeper()
      }

      pass_minutes(3)
    }

    waiting = printed_by("outbox").count(".txt  check-in")
    expect waiting == if spells.any(spell => spell.has_signal) { 2 } else { 1 }
    Field.set(:satellite, Conditions {})
    pass_minutes(4)
    expect check_ins_received().size == 1

    // Hers has stayed queued for a link that can take it.
    Field.set(:mobile, Conditions {})
    pass_minutes(1)
    stop(keeper)
    expect check_ins_received().size == 2 and printed_by("outbox").starts_with("Nothing is waiting")
  })
}

test "no automatic check-in is written while a slow probe is about to find a link for hers" {
  in_the_field(with_allowance(5000), () => {
    first = start_keeper()
    pass_minutes(1)
    stop(first)
    field.check_in_now(long_message)
    move_clock(7m)
    Field.set(:satellite, Conditions {})
    Field.set(:mobile, Conditions { probe_takes: 8s })
    keeper = start_keeper()
    pass_minutes(2)
    stop(keeper)
    expect check_ins_received().size == 1 and not keeper.stdout().contains("automatic")
  })
}

test "a second automatic check-in isn't written after a restart, even if only it would fit" {
  // With "1 draft" it takes 1,031 bytes, and with "0 drafts" one more.
  in_the_field(with_allowance(1031), () => {
    Field.set(:satellite, Conditions {})
    is_first_written = each(true, false)
    first = start_keeper()
    pass_minutes(if is_first_written { 8 } else { 7 })
    stop(first)
    enqueue("draft story", 10)
    keeper = start_keeper()
    pass_minutes(3)
    stop(keeper)
    expect keeper.stdout().contains("wrote an automatic") != is_first_written
    expect check_ins_received().is_empty() == is_first_written
  })
}

test "an automatic check-in that's damaged doesn't stop the next" {
  in_the_field(settings, () => {
    keeper = start_keeper()
    pass_minutes(8)
    main_host().edit_disk(
      disk => for path, edit contents in disk.files {
        if path.starts_with("field/outbox/") { contents[contents.size - 1] = '?' }
      }
    )

    Field.set(:mobile, Conditions {})
    pass_minutes(4)
    stop(keeper)
    expect keeper.stdout().contains("arrived damaged twice") and check_ins_received().size == 1
  })
}

test "the keeper says once why a check-in is waiting, signal or not" {
  in_the_field(with_allowance(5000), () => {
    Field.set(:satellite, Conditions { has_signal: each(true, false) })
    field.check_in_now(long_message)
    enqueue("draft story --within 1h", 6000)
    keeper = start_keeper()
    pass_minutes(12)
    stop(keeper)
    expect keeper.stdout().count("too little") == 1
    expect keeper.stdout()
      .contains(" satellite has too little data left for check-in-2027-03-01T090000Z.txt\n")
  })
}

type MessageBytes = Int where 1 <= it <= 120_000
type Percent = Int where 95 <= it <= 115
type Units = Int where 0 <= it <= 5

test "on any link, a check-in is delivered, or else she was told why and pays nothing" (
  size: MessageBytes,
  percent: Percent,
  spare: SpareBytes,
  units: Units,
) {
  set_time_limit(120s)
  carrier = each(Carrier.handset, Carrier.mobile)
  config = Settings {
    budget: carrier.price_of(units),
    check_in_reserve: carrier.price_of(units),
    links: [carrier.link(allowance: size * percent / 100 + spare)],
  }

  in_the_field(config, () => {
    Field.set(carrier, Conditions {})
    was_warned = printed_by("check-in {"x".repeat(size)} --within 0s").contains("too little")
    keeper = start_keeper()
    pass_minutes(2)
    stop(keeper)
    expect check_ins_received().is_empty() == was_warned and Field.bills().is_empty() == was_warned
    expect keeper.stdout().contains("too little") == was_warned
    expect printed_by("outbox").contains("too little") == was_warned
  })
}

test "a link that could take hers, but never answers, doesn't hold up the automatic check-in" {
  in_the_field(with_allowance(5000), () => {
    Field.set(:satellite, Conditions {})
    Field.set(:mobile, Conditions { answers: false })
    field.check_in_now(long_message)
    keeper = start_keeper()
    pass_minutes(10)
    stop(keeper)
    expect check_ins_received().size == 1 and printed_by("ledger").count(" met\n") == 1
    expect printed_by("outbox").contains("6,033     0")
  })
}

test "no automatic check-in is written for a link that isn't answering for hers" {
  in_the_field(settings, () => {
    Field.set(:mobile, Conditions { answers: false })
    field.check_in_now("All well")
    keeper = start_keeper()
    pass_minutes(10)
    stop(keeper)
    expect not keeper.stdout().contains("automatic")
  })
}

test "an automatic check-in that's overdue when it's written is reported once" {
  in_the_field(settings, () => {
    first = start_keeper()
    pass_minutes(1)
    stop(first)
    move_clock(1h)
    keeper = start_keeper()
    pass_minutes(1)
    stop(keeper)
    expect keeper.stdout().count("is overdue") == 1
  })
}
