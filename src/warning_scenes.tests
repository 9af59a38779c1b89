// These tests run the commands that tell her what the money and the data won't stretch to.
import server/scenarios { CommandResult, run_command, write_file }
import ./item { Name }
import ./main
import ./setup { Carrier, LinkSettings, Settings }

with scenarios

const story = "The bridge is open again.\n"

fn link(name: Str, allowance: Int? = none, check_in_bytes: Int? = none) -> LinkSettings {
  LinkSettings { ..Carrier.handset.link(allowance, check_in_bytes), name, dial_delay: 2s }
}

fn settings(links: [LinkSettings]) -> Settings { Settings { ..setup.demo, links } }

// A ledger's line for a check-in's call on sat, which cost 1.50.
fn call_of(bytes: Int, outcome: Str = "hung_up") -> Text {
  `{"call":[0,{"link":"sat","dialed_at":"2026-01-08T10:00:00Z","unit_price":0.5,`
    + `"check_in_units":3,"work_units":0,"length":56000,`
    + "\"bytes\":{bytes},\"outcome\":\"{outcome}\"}]}\n"
}

fn with_folder(config: Settings, entries: Str, scene: fn()) {
  ledger = `{"began":"2026-01-08T10:00:00Z"}` + "\n{entries}"
  written = config.json()
  files: [(Str, [u8])] = [
    ("field/keeper.json", written),
    ("field/ledger.jsonl", ledger),
    ("story.txt", story),
  ]

  scenarios.run(main.main, autostart: false, files: files, scene)
}

fn expect_output(command: Str, stdout: Str) {
  expect run_command("field {command}") == CommandResult { exit_code: 0, stdout }
}

const story_forecast = "queued story.txt\n  by sat it would take about 5s and cost 1.50"

test "a draft can't count on the data that's kept for check-ins by default" {
  too_small = ", but its allowance is too small, so it won't be dialed"
  (limited, used, caveat) = each(
    (link("sat", allowance: 100_000), 89_500, too_small),
    (link("sat", allowance: 100_000, check_in_bytes: 0), 89_500, ""),
    (link("sat", allowance: 5_000_000), 4_890_000, ""),
  )

  with_folder(settings([limited]), call_of(used), () => {
    expect_output("draft story.txt --within 1h", "{story_forecast}{caveat}\n")
  })
}

// Puts an item in the outbox, as a command would have at this time of the ledger's day.
fn queue_at(time: Str, kind: Str, name: Name, text: Str, deadline: Str? = none) {
  id = item.id_of(name, text)
  due = deadline.map(by => ",\"deadline\":\"2026-01-08T{by}Z\"") else ""
  header = "\{\"item\":\{\"id\":\"{id}\",\"name\":\"{name}\",\"kind\":\"{kind}\","
    + "\"size\":{text.size},\"queued_at\":\"2026-01-08T{time}Z\"{due}}}"
  write_file("field/outbox/{id}", "{header}\n{text}")
}

const long: Name = "check-in-2026-01-08T100500Z.txt"
const short: Name = "check-in-2026-01-08T100600Z.txt"

fn queue_two_check_ins() {
  message = "word ".repeat(200)
  queue_at("10:05:00", "check_in", long, "Written at 2026-01-08T10:05:00Z\n{message}\n", "16:00:00")
  queue_at("10:06:00", "check_in", short, "Written at 2026-01-08T10:06:00Z\nSafe.\n", "16:00:00")
}

const sat = link("sat", allowance: 100_000)

test "outbox names a link with too little data for a check-in, but not for a draft" {
  free = LinkSettings { ..link("mobile"), unit_price: 0 }
  with_folder(settings([free, sat]), call_of(98_500), () => {
    queue_two_check_ins()
    queue_at("10:07:00", "draft", "story.txt", story, "12:00:00")
    expect_output(
      "outbox",
      """
        WAITING                          KIND      BYTES  SENT  DUE
        check-in-2026-01-08T100500Z.txt  check-in  1,033     0  2026-01-08T16:00:00Z
        check-in-2026-01-08T100600Z.txt  check-in     38     0  2026-01-08T16:00:00Z
        story.txt                        draft        26     0  2026-01-08T12:00:00Z
        sat has too little data left for check-in-2026-01-08T100500Z.txt
        The next check-in is due at 2026-01-08T16:00:00Z.

        """,
    )
  })
}

const backup = LinkSettings { ..link("backup", allowance: 1500), minimum_units: 1 }

// After one call, the money can't start another on sat.
const nearly_spent = Settings { ..settings([sat, backup]), budget: 2.50, check_in_reserve: 2.50 }

test "outbox names money before data, by check-in and then by link" {
  with_folder(nearly_spent, call_of(98_500), () => {
    queue_two_check_ins()
    expect_output(
      "outbox",
      """
        WAITING                          KIND      BYTES  SENT  DUE
        check-in-2026-01-08T100500Z.txt  check-in  1,033     0  2026-01-08T16:00:00Z
        check-in-2026-01-08T100600Z.txt  check-in     38     0  2026-01-08T16:00:00Z
        sat has too little money left for check-in-2026-01-08T100500Z.txt
        backup has too little data left for check-in-2026-01-08T100500Z.txt
        sat has too little money left for check-in-2026-01-08T100600Z.txt
        The next check-in is due at 2026-01-08T16:00:00Z.

        """,
    )
  })
}

test "check-in warns about the new one alone, and still succeeds" {
  with_folder(nearly_spent, call_of(98_500), () => {
    queue_two_check_ins()
    expect_output(
      "check-in {"x".repeat(1000)}",
      """
        queued check-in-2027-03-01T090000Z.txt
        sat has too little money left for check-in-2027-03-01T090000Z.txt
        backup has too little data left for check-in-2027-03-01T090000Z.txt

        """,
    )
  })
}

test "there's no warning about a link with a call open, or with enough for the rest" {
  with_folder(settings([sat]), call_of(98_500, "open"), () => {
    queue_two_check_ins()
    expect not run_command("field outbox").stdout.contains("too little")
  })

  progress = `{"progress":["3ad6041200b306ac43fd9a20fbf4539c",500]}`
  with_folder(settings([sat]), "{call_of(98_500)}{progress}\n", () => {
    queue_two_check_ins()
    expect not run_command("field outbox").stdout.contains("too little")
  })
}

test "progress beyond an item's size is listed and forecast as nothing sent" {
  progress = `{"progress":["4c2c9149f78960fab43eaa3159a84858",999]}`
  with_folder(settings([link("sat")]), "{progress}\n", () => {
    queue_at("10:07:00", "draft", "story.txt", story)
    expect_output(
      "outbox",
      """
        WAITING    KIND   BYTES  SENT  DUE
        story.txt  draft     26     0  routine
        The next check-in is due at 2026-01-08T16:00:00Z.

        """,
    )

    expect_output("draft story.txt --within 1h", "{story_forecast}\n")
  })
}

test "a forecast has a line for each expensive link, with its own caveat" {
  links = [
    setup.demo.links[0],
    LinkSettings { ..Carrier.payphone.link(), name: "slow", dial_delay: 30s, bytes_per_second: 50 },
    LinkSettings { ..Carrier.handset.link(), name: "dear", unit_price: 1 },
    LinkSettings { ..Carrier.roaming.link(), name: "timed", unit_price: 0.30 },
  ]

  with_folder(Settings { ..settings(links), budget: 17 }, "", () => {
    write_file("long.txt", story.repeat(100))
    expect_output(
      "draft long.txt --within 1m",
      "queued long.txt\n"
        + "  by slow it would take about 1m25s and cost 1.00, and arrive late\n"
        + "  by dear it would take about 7s and cost 3.00, "
        + "but only 2.00 is left, so it won't be dialed\n"
        + "  by timed it would take about 5s and cost 1.50, "
        + "but dialing takes 2.70 and only 2.00 is left, so it won't be dialed\n",
    )
  })
}

test "cancel names each version of a file that it takes out" {
  with_folder(settings([link("sat")]), "", () => {
    queue_at("10:05:00", "draft", "story.txt", story)
    queue_at("10:06:00", "draft", "story.txt", "The bridge is shut.\n")
    queue_at("10:07:00", "draft", "notes.txt", "Who says so?\n")
    expect_output("cancel story.txt", "canceled story.txt\ncanceled story.txt\n")
    listed = run_command("field outbox").stdout
    expect listed.contains("notes.txt") and not listed.contains("story.txt")
  })
}
