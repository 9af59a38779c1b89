// These tests run the commands on a simulated machine.
import json
import server/scenarios {
  CommandResult, check_all_or_nothing, check_concurrent, run_command, write_file,
}
import ./history { Delivery, Entry }
import ./item { Item }
import ./ledger { Call }
import ./setup { LinkSettings, Settings }

const demo: [u8] = embed "../demo/keeper.json"

fn with_keeper(scene: fn()) {
  files: [(Str, [u8])] = [("field/keeper.json", demo), ("story", "words"), ("card/a.jpg", "pixels")]
  scenarios.run(main, autostart: false, files: files, scene)
}

fn write_settings(settings: Settings) { write_file("field/keeper.json", settings.json()) }

test "links shows what each link is dialed for" with scenarios {
  with_keeper(() => {
    expect run_command("field links").stdout == """
      LINK       FOR        DIALS IN  UNIT  PRICE  MINIMUM   BYTES LEFT
      mobile     anything         1s  1m0s   0.05     0.05  500,000,000
      satellite  deadlines        3s   20s   0.50     1.50    5,000,000

      """
  })
}

const mobile = `{"name": "mobile", "dial_delay": "1s", "unit": "1m", "unit_price": 0.05,`
  + `"bytes_per_second": 40000, "allowance_bytes": 500000000}`

const sat = `{"name": "sat", "dial_delay": "3s", "unit": "20s", "unit_price": 0.5,`
  + `"minimum_units": 3, "bytes_per_second": 2000}`

const wifi = `{"name": "wifi", "dial_delay": "2s", "unit": "90s", "unit_price": 0,`
  + `"bytes_per_second": 100000}`

const edge = `{"name": "edge", "dial_delay": "1s", "unit": "10s", "unit_price": 0.1,`
  + `"bytes_per_second": 100000}`

// It's just too slow to be cheap.
const over = `{"name": "over", "dial_delay": "1s", "unit": "10s", "unit_price": 0.1,`
  + `"bytes_per_second": 99999}`

fn links_asking_every(interval: Str, links: [Str]) -> CommandResult {
  write_file(
    "field/keeper.json",
    """
      \{"budget": 60, "check_in_reserve": 15, "check_in_every": "6h", "cheap_price_per_mb": 0.1,
       "reply_budget": 6, "ask_every": "{interval}", "links": [{links.join(",")}]}
      """,
  )
  run_command("field links")
}

test "with ask_every, links ends by naming the cheap ones" with scenarios {
  with_keeper(() => {
    expect links_asking_every("15m", [mobile, sat, wifi]).stdout == """
      LINK    FOR        DIALS IN   UNIT  PRICE  MINIMUM   BYTES LEFT
      mobile  anything         1s   1m0s   0.05     0.05  500,000,000
      sat     deadlines        3s    20s   0.50     1.50          any
      wifi    anything         2s  1m30s   0.00     0.00          any
      May dial every 15m0s to ask for replies: mobile, wifi

      """
    expect run_command("field outbox").stdout == "Nothing is waiting.\n"

    expect links_asking_every(each("90s", "90.9s"), [sat]).stdout == """
      LINK  FOR        DIALS IN  UNIT  PRICE  MINIMUM  BYTES LEFT
      sat   deadlines        3s   20s   0.50     1.50         any
      May dial every 1m30s to ask for replies: no link

      """

    expect links_asking_every("1s", [over, edge]).stdout == """
      LINK  FOR        DIALS IN  UNIT  PRICE  MINIMUM  BYTES LEFT
      over  deadlines        1s   10s   0.10     0.10         any
      edge  anything         1s   10s   0.10     0.10         any
      May dial every 1s to ask for replies: edge

      """
  })
}

const timed = `{"name": "timed", "dial_delay": "1s", "unit": "1s", "unit_price": 0.01,`
  + `"bytes_per_second": 1000000}`

// Returns what `links` prints below its table, once replies and work have had these mobile units.
fn asking_lines(money: Str, links: [Str], reply_units: Size = 0, work_units: Size = 0) -> Text {
  write_file(
    "field/keeper.json",
    """
      \{{money}, "check_in_reserve": 15, "check_in_every": "6h", "cheap_price_per_mb": 0.1,
       "ask_every": "15m", "links": [{links.join(",")}]}
      """,
  )

  call = Call {
    link: "mobile",
    dialed_at: Moment.epoch(),
    unit_price: 0.05,
    reply_units,
    work_units,
    outcome: :hung_up,
  }

  write_file("field/ledger.jsonl", "{json.encode(Entry.call(0, call))}\n")
  run_command("field links").stdout.lines()[links.size + 1..].join("\n")
}

test "links names apart the cheap links that there's no money to ask on" with scenarios {
  may_dial = "May dial every 15m0s to ask for replies:"
  lacks = "has too little money left to ask for replies"
  with_keeper(() => {
    expect asking_lines(`"budget": 60`, [mobile, sat, wifi]) == "{may_dial} wifi\nmobile {lacks}"
    expect asking_lines(`"budget": 60, "reply_budget": 0.15`, [mobile, sat], reply_units: 2)
      == "{may_dial} mobile"
    expect asking_lines(`"budget": 60, "reply_budget": 0.14`, [mobile, sat], reply_units: 2)
      == "{may_dial} no link\nmobile {lacks}"
    expect asking_lines(`"budget": 15.14, "reply_budget": 6`, [mobile, sat], work_units: 2)
      == "{may_dial} no link\nmobile {lacks}"
    expect asking_lines(`"budget": 60, "reply_budget": 0.03`, [timed, sat, mobile])
      == "{may_dial} no link\ntimed {lacks}\nmobile {lacks}"
    expect asking_lines(`"budget": 60, "reply_budget": 0.05`, [mobile, sat, wifi], reply_units: 2)
      == "{may_dial} wifi\nmobile {lacks}"
  })
}

test "an ask_every under 1s is refused by name" with scenarios {
  with_keeper(() => {
    refusal = links_asking_every(each("999ms", "0s", "-1m", "often"), [mobile, sat])
    expect refusal.exit_code == 1 and refusal.stdout == "" and refusal.stderr.contains("ask_every")
  })
}

test "missing or wrong settings are reported" with scenarios {
  with_keeper(() => {
    expect run_command("elsewhere links") == CommandResult {
      exit_code: 1,
      stderr: "keeper: \"elsewhere/keeper.json\": no such file or folder\n",
    }

    write_settings(Settings { ..setup.demo, check_in_reserve: 99 })
    expect run_command("field links") == CommandResult {
      exit_code: 1,
      stderr: "keeper: keeper.json: check_in_reserve is more than the budget\n",
    }
  })
}

test "items are queued, listed and canceled" with scenarios {
  with_keeper(() => {
    expect run_command("field outbox").stdout == "Nothing is waiting.\n"
    expect run_command("field draft story --by 2027-03-02T18:00:00+02:00").stdout
      == "queued story\n  by satellite it would take about 6s and cost 1.50\n"
    expect run_command("field photo card/a.jpg").stdout == "queued a.jpg\n"
    expect run_command("field check-in 'All well' --within 1h").exit_code == 0
    expect run_command("field outbox").stdout == """
      WAITING                          KIND      BYTES  SENT  DUE
      story                            draft         5     0  2027-03-02T16:00:00Z
      a.jpg                            photo         6     0  routine
      check-in-2027-03-01T090000Z.txt  check-in     41     0  2027-03-01T10:00:00Z

      """

    expect run_command("field cancel story").stdout == "canceled story\n"
    expect run_command("field cancel story")
      == CommandResult { exit_code: 1, stderr: "keeper: nothing in the outbox is named story\n" }
  })
}

test "queuing a file again changes its deadline, and a new version is another item" with scenarios {
  with_keeper(() => {
    _ = run_command("field draft story --within 1h")
    _ = run_command("field draft story")
    write_file("story", "more words")
    _ = run_command("field draft story")
    expect run_command("field outbox").stdout == """
      WAITING  KIND   BYTES  SENT  DUE
      story    draft      5     0  routine
      story    draft     10     0  routine

      """
  })
}

test "a wrong folder, file or deadline queues nothing" with scenarios {
  with_keeper(() => {
    expect run_command("feild draft story").exit_code == 1
    expect run_command("field draft missing").exit_code == 1
    expect run_command("field draft card").exit_code == 1
    expect run_command("field draft story --within=-1h").exit_code == 2
    expect run_command("field draft story --within 1h --by 2027-03-02T18:00:00Z").exit_code == 2
    expect run_command("field outbox").stdout == "Nothing is waiting.\n"
  })
}

test "a damaged item is reported, and doesn't hide the others" with scenarios {
  with_keeper(() => {
    _ = run_command("field draft story")
    write_file("field/outbox/{"0".repeat(32)}", "rubbish")
    listed = run_command("field outbox")
    expect listed.stdout.contains("story") and listed.stderr.contains("can't be read")
  })
}

test "whatever fails, an item is queued whole or not at all" with scenarios {
  with_keeper(() => check_all_or_nothing("field draft story", reads: ["field outbox"]))
}

test "an item can be queued while the outbox is listed or another is canceled" with scenarios {
  with_keeper(() => {
    _ = run_command("field photo card/a.jpg")
    other = each("field outbox", "field cancel a.jpg")
    check_concurrent("field draft story", other, reads: ["field outbox"])
  })
}

// A dropped call that delivered the story late, and a dial that wasn't answered.
fn write_ledger() {
  at = Moment.epoch()
  id = item.id_of("story", "words")
  story = Item { id, name: "story", kind: :draft, size: 5, queued_at: at, deadline: at + 5s }
  call = Call { link: "satellite", dialed_at: at, unit_price: 0.50, outcome: :unanswered }
  entries: [Entry] = [
    :call(0, call),
    :call(1, Call {
      ..call,
      check_in_units: 3,
      work_units: 1,
      bytes: 1200,
      length: 61s,
      outcome: :dropped,
    }),
    :delivered(Delivery { item: story, link: "satellite", at: at + 50s }),
  ]

  write_file("field/ledger.jsonl", entries.map(entry => "{json.encode(entry)}\n").join(""))
}

test "the next check-in is counted from the last one's arrival, or else from its writing"
    with scenarios {
  (written, may_be_earlier, due) =
    each((2h, false, "09"), (2h, true, "08"), (0h, true, "07"), (4h, true, "07"))
  with_keeper(() => {
    start = Moment.epoch()
    note = Item {
      id: item.id_of("a", ""),
      name: "a",
      kind: :check_in,
      size: 0,
      queued_at: start + written,
    }

    entries: [Entry] = [
      :began(start + 1h),
      :delivered(Delivery { item: note, link: "satellite", at: start + 3h, may_be_earlier }),
    ]

    write_file("field/ledger.jsonl", entries.map(entry => "{json.encode(entry)}\n").join(""))
    expect run_command("field outbox").stdout.ends_with("due at 1970-01-01T{due}:00:00Z.\n")
  })
}

test "the ledger shows costs and confirmed deliveries" with scenarios {
  with_keeper(() => {
    expect run_command("field ledger").stdout.starts_with("No calls have been answered.\n")
    write_ledger()
    expect run_command("field ledger").stdout == """
      DIALED                LINK       LENGTH  UNITS  COST  FOR CHECK-INS  BYTES  ENDING
      1970-01-01T00:00:00Z  satellite    1m1s      4  2.00           1.50  1,200  dropped
      Not answered, and not charged: 1

      CONFIRMED             LINK       ITEM   KIND   BYTES  DEADLINE
      1970-01-01T00:00:50Z  satellite  story  draft      5  missed by 45s

      Budget                      60.00
      Spent on check-ins           1.50
      Spent on drafts and photos   0.50
      Reserved for check-ins      13.50
      Left for anything           44.50

      """
    expect run_command("field links").stdout.contains("4,998,800")
  })
}

test "a file that was delivered isn't queued again, or listed if a crash left it" with scenarios {
  with_keeper(() => {
    _ = run_command("field draft story")
    write_ledger()
    expect run_command("field draft story").stdout == "story has already been delivered\n"
    expect run_command("field outbox").stdout == "Nothing is waiting.\n"
  })
}

test "queuing for a deadline warns if the satellite would be late, or won't be dialed"
    with scenarios {
  with_keeper(() => {
    write_file("b.jpg", "x".repeat(200_000))
    expect run_command("field photo b.jpg --within 1m").stdout
      .ends_with("about 1m46s and cost 3.00, and arrive late\n")
    write_settings(Settings { ..setup.demo, budget: 17.99 })
    expect run_command("field photo b.jpg --within 1h").stdout
      .ends_with("cost 3.00, but only 2.99 is left, so it won't be dialed\n")
    satellite = LinkSettings { ..setup.demo.links[1], allowance_bytes: 250_000 }
    write_settings(setup.demo.with_link(satellite))
    expect run_command("field photo b.jpg --within 1h").stdout
      .ends_with("but its allowance is too small, so it won't be dialed\n")
  })
}

test "queuing for a deadline warns if the money would pay the bill, but can't start the call"
    with scenarios {
  with_keeper(() => {
    write_settings(Settings { ..setup.demo, budget: 16.50, hang_up_time: 1m })
    expect run_command("field draft story --within 1h").stdout
      .ends_with("cost 1.50, but dialing takes 2.00 and only 1.50 is left, so it won't be dialed\n")
  })
}

// A ledger's line for a call of seven units, of which three were for a check-in.
fn call_line(other_units: Str) -> Text {
  `{"call":[0,{"link":"sat","dialed_at":"2026-01-08T10:00:00Z","unit_price":0.5,"check_in_units":3,`
    + other_units
    + `,"bytes":253072,"length":136000,"outcome":"hung_up"}]}`
    + "\n"
}

test "the ledger has a line for replies if they have a budget, or have cost something"
    with scenarios {
  with_keeper(() => {
    link = LinkSettings { ..setup.Carrier.handset.link(), name: "sat", dial_delay: 2s }
    settings = Settings { ..setup.demo, reply_budget: 6, links: [link] }
    write_settings(settings)
    began = `{"began":"2026-01-08T10:00:00Z"}`
    write_file("field/ledger.jsonl", "{began}\n{call_line(`"work_units":4`)}")
    expect run_command("field ledger").stdout == """
      DIALED                LINK  LENGTH  UNITS  COST  FOR CHECK-INS    BYTES  ENDING
      2026-01-08T10:00:00Z  sat    2m16s      7  3.50           1.50  253,072  hung up

      Nothing has been delivered.

      Budget                      60.00
      Spent on check-ins           1.50
      Spent on drafts and photos   2.00
      Spent on replies             0.00
      Reserved for check-ins      13.50
      Left for anything           43.00

      """

    write_settings(Settings { ..settings, reply_budget: 0 })
    expect not run_command("field ledger").stdout.contains("replies")
    write_file("field/ledger.jsonl", call_line(`"work_units":1,"reply_units":3`))
    expect run_command("field ledger").stdout.ends_with("""
      Spent on drafts and photos   0.50
      Spent on replies             1.50
      Reserved for check-ins      13.50
      Left for anything           43.00

      """)

    write_settings(Settings { ..settings, reply_budget: -1 })
    refused = run_command("field ledger")
    expect refused.exit_code == 1
      and refused.stdout == ""
      and refused.stderr.contains("reply_budget")
  })
}
