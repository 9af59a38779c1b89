// These tests read ledgers just as earlier releases wrote them.
import server/scenarios { run_command, write_file }
import ./main
import ./setup

with scenarios

const settings =
  `{"budget":15.00,"check_in_reserve":15.00,"check_in_every":"6h","cheap_price_per_mb":0.10,`
    + `"links":[{"name":"sat","dial_delay":"2s","unit":"20s","unit_price":2.00,`
    + `"bytes_per_second":30000,"allowance_bytes":5000000}]}`

fn with_ledger(entries: [Str], scene: fn()) {
  ledger = entries.map(entry => "{entry}\n").join("")
  files: [(Str, [u8])] = [("field/keeper.json", settings), ("field/ledger.jsonl", ledger)]
  scenarios.run(main.main, autostart: false, files: files, scene)
}

fn output_of(command: Str) -> Text {
  result = run_command("field {command}")
  expect result.exit_code == 0
  result.stdout
}

test "a call for each check-in is listed, and counted against the allowance" {
  entries: [Str] = [
    `{"began":"2027-01-08T10:00:00Z"}`,
    `{"call":[0,{"link":"sat","dialed_at":"2027-01-08T10:00:00Z","unit_price":2.00,`
      + `"check_in_units":1,"work_units":0,"bytes":450000,"length":16500,"outcome":"hung_up"}]}`,
    `{"delivered":{"item":{"id":"aaaaaaaaaaaaaaaaaaaaaaaaaaaaaaaa",`
      + `"name":"check-in-2027-01-08T100000Z.txt","kind":"check_in","size":36,`
      + `"queued_at":"2027-01-08T10:00:00Z","deadline":"2027-01-08T10:00:00Z"},"link":"sat",`
      + `"at":"2027-01-08T10:00:03Z"}}`,
    `{"call":[1,{"link":"sat","dialed_at":"2027-01-08T10:00:19Z","unit_price":2.00,`
      + `"check_in_units":1,"work_units":0,"bytes":30000,"length":16500,"outcome":"hung_up"}]}`,
    `{"delivered":{"item":{"id":"bbbbbbbbbbbbbbbbbbbbbbbbbbbbbbbb",`
      + `"name":"check-in-2027-01-08T100013Z.txt","kind":"check_in","size":36,`
      + `"queued_at":"2027-01-08T10:00:13Z","deadline":"2027-01-08T10:00:13Z"},"link":"sat",`
      + `"at":"2027-01-08T10:00:22Z"}}`,
  ]

  with_ledger(entries, () => {
    expect output_of("ledger") == """
      DIALED                LINK  LENGTH  UNITS  COST  FOR CHECK-INS    BYTES  ENDING
      2027-01-08T10:00:00Z  sat      16s      1  2.00           2.00  450,000  hung up
      2027-01-08T10:00:19Z  sat      16s      1  2.00           2.00   30,000  hung up

      CONFIRMED             LINK  ITEM                             KIND      BYTES  DEADLINE
      2027-01-08T10:00:03Z  sat   check-in-2027-01-08T100000Z.txt  check-in     36  missed by 3s
      2027-01-08T10:00:22Z  sat   check-in-2027-01-08T100013Z.txt  check-in     36  missed by 9s

      Budget                      15.00
      Spent on check-ins           4.00
      Spent on drafts and photos   0.00
      Reserved for check-ins      11.00
      Left for anything            0.00

      """
    expect output_of("links") == """
      LINK  FOR        DIALS IN  UNIT  PRICE  MINIMUM  BYTES LEFT
      sat   deadlines        2s   20s   2.00     2.00   4,520,000

      """
  })
}

test "charges stay as they were recorded, whatever the call carried" {
  entries: [Str] = [
    `{"began":"2027-01-08T10:00:00Z"}`,
    `{"call":[0,{"link":"sat","dialed_at":"2027-01-08T10:00:00Z","unit_price":2.00,`
      + `"check_in_units":7,"work_units":0,"bytes":461290,"length":136000,"outcome":"hung_up"}]}`,
    `{"delivered":{"item":{"id":"aaaaaaaaaaaaaaaaaaaaaaaaaaaaaaaa",`
      + `"name":"check-in-2027-01-08T100000Z.txt","kind":"check_in","size":36,`
      + `"queued_at":"2027-01-08T10:00:00Z","deadline":"2027-01-08T10:00:00Z"},"link":"sat",`
      + `"at":"2027-01-08T10:00:03Z"}}`,
    `{"delivered":{"item":{"id":"bbbbbbbbbbbbbbbbbbbbbbbbbbbbbbbb",`
      + `"name":"check-in-2027-01-08T100013Z.txt","kind":"check_in","size":36,`
      + `"queued_at":"2027-01-08T10:00:13Z","deadline":"2027-01-08T10:00:13Z"},"link":"sat",`
      + `"at":"2027-01-08T10:01:59Z"}}`,
  ]

  with_ledger(entries, () => {
    expect output_of("ledger") == """
      DIALED                LINK  LENGTH  UNITS   COST  FOR CHECK-INS    BYTES  ENDING
      2027-01-08T10:00:00Z  sat    2m16s      7  14.00          14.00  461,290  hung up

      CONFIRMED             LINK  ITEM                             KIND      BYTES  DEADLINE
      2027-01-08T10:00:03Z  sat   check-in-2027-01-08T100000Z.txt  check-in     36  missed by 3s
      2027-01-08T10:01:59Z  sat   check-in-2027-01-08T100013Z.txt  check-in     36  missed by 1m46s

      Budget                      15.00
      Spent on check-ins          14.00
      Spent on drafts and photos   0.00
      Reserved for check-ins       1.00
      Left for anything            0.00

      """
  })
}

test "each way that a call ends is listed, and a torn last line isn't" {
  entries: [Str] = [
    `{"began":"2026-01-08T10:00:00Z"}`,
    `{"call":[0,{"link":"mobile","dialed_at":"2026-01-08T10:00:00Z","unit_price":0.05,`
      + `"check_in_units":0,"work_units":0,"bytes":0,"length":0,"outcome":"unanswered"}]}`,
    `{"call":[1,{"link":"mobile","dialed_at":"2026-01-08T10:01:00Z","unit_price":0.05,`
      + `"check_in_units":1,"work_units":0,"bytes":360,"length":45000,"outcome":"stalled"}]}`,
    `{"call":[2,{"link":"sat","dialed_at":"2026-01-08T10:02:00Z","unit_price":0.5,`
      + `"check_in_units":3,"work_units":1,"bytes":1200,"length":61000,"outcome":"dropped"}]}`,
    `{"delivered":{"item":{"id":"4c2c9149f78960fab43eaa3159a84858","name":"story.txt",`
      + `"kind":"draft","size":26,"queued_at":"2026-01-08T10:00:00Z",`
      + `"deadline":"2026-01-08T10:02:00Z"},"link":"sat","at":"2026-01-08T10:02:45Z"}}`,
    `{"call":[3,{"link":"sat","dialed_at":"2026-01-08T10:05:00Z","unit_price":0.5,`
      + `"check_in_units":0,"work_units":3,"bytes":9000,"length":0,"outcome":"cut_off"}]}`,
    `{"call":[4,{"li`,
  ]

  with_ledger([], () => {
    write_file("field/keeper.json", setup.demo.json())
    write_file("field/ledger.jsonl", entries.join("\n"))
    expect output_of("ledger") == """
      DIALED                LINK    LENGTH  UNITS  COST  FOR CHECK-INS  BYTES  ENDING
      2026-01-08T10:01:00Z  mobile     45s      1  0.05           0.05    360  stalled
      2026-01-08T10:02:00Z  sat       1m1s      4  2.00           1.50  1,200  dropped
      2026-01-08T10:05:00Z  sat         0s      3  1.50           0.00  9,000  cut off
      Not answered, and not charged: 1

      CONFIRMED             LINK  ITEM       KIND   BYTES  DEADLINE
      2026-01-08T10:02:45Z  sat   story.txt  draft     26  missed by 45s

      Budget                      60.00
      Spent on check-ins           1.55
      Spent on drafts and photos   2.00
      Reserved for check-ins      13.45
      Left for anything           43.00

      """
  })
}

test "after a lost confirmation, the next check-in is counted from the last one's writing" {
  entries: [Str] = [
    `{"began":"2026-01-08T10:00:00Z"}`,
    `{"delivered":{"item":{"id":"e695034ee319c5caf64587caed6fd598",`
      + `"name":"check-in-2026-01-08T110000Z.txt","kind":"check_in","size":38,`
      + `"queued_at":"2026-01-08T11:00:00Z","deadline":"2026-01-08T16:00:00Z"},"link":"sat",`
      + `"at":"2026-01-08T15:55:00Z","may_be_earlier":true}}`,
  ]

  with_ledger(entries, () => {
    expect output_of("outbox")
      == "Nothing is waiting.\nThe next check-in is due at 2026-01-08T17:00:00Z.\n"
  })
}

test "inbox lists the replies oldest first, with how much of each has been fetched" {
  entries: [Str] = [
    `{"began":"2026-01-08T10:00:00Z"}`,
    `{"heard":[{"id":"f4557ede75feb41f2bc93da797d014e9","name":"warning.txt","size":37,`
      + `"is_urgent":true,"place":3,"revision":3},`
      + `{"id":"caf5bfe4a970b21205a5d539b67671cc","name":"edit.txt","size":1300,`
      + `"is_urgent":false,"place":1,"revision":1},`
      + `{"id":"89582d58f04081427b4747202029881c","name":"query.txt","size":13,`
      + `"is_urgent":false,"place":2,"revision":2}]}`,
    `{"received":["f4557ede75feb41f2bc93da797d014e9","2026-01-08T10:02:04Z"]}`,
  ]

  with_ledger(entries, () => {
    fetched = "The bridge is open again.\n".repeat(2)
    write_file("field/partial/caf5bfe4a970b21205a5d539b67671cc", fetched)
    expect output_of("inbox") == """
      REPLY        BYTES  FETCHED  PRIORITY  RECEIVED
      edit.txt     1,300       52  routine   not yet
      query.txt       13        0  routine   not yet
      warning.txt     37       37  urgent    2026-01-08T10:02:04Z

      """
  })
}
