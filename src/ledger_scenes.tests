// These tests read ledgers just as earlier releases wrote them.
import server/scenarios { run_command }
import ./main

with scenarios

const settings =
  `{"budget":15.00,"check_in_reserve":15.00,"check_in_every":"6h","cheap_price_per_mb":0.10,`
    + `"links":[{"name":"sat","dial_delay":"2s","unit":"20s","unit_price":2.00,`
    + `"bytes_per_second":30000,"allowance_bytes":5000000}]}`

fn with_ledger(entries: [Str], scene: fn()) {
  ledger = entries.map(entry => "{entry}\n").join("")
  files: [(Str, [u8])] = [("field/keeper.json", settings), ("field/ledger.jsonl", ledger)]
  scenarios.run(main.main, autostart: false, files: files, scene)
}

fn output_of(command: Str) -> Text {
  result = run_command("field {command}")
  expect result.exit_code == 0
  result.stdout
}

test "a call for each check-in is listed, and counted against the allowance" {
  entries: [Str] = [
    `{"began":"2027-01-08T10:00:00Z"}`,
    `{"call":[0,{"link":"sat","dialed_at":"2027-01-08T10:00:00Z","unit_price":2.00,`
      + `"check_in_units":1,"work_units":0,"bytes":450000,"length":16500,"outcome":"hung_up"}]}`,
    `{"delivered":{"item":{"id":"aaaaaaaaaaaaaaaaaaaaaaaaaaaaaaaa",`
      + `"name":"check-in-2027-01-08T100000Z.txt","kind":"check_in","size":36,`
      + `"queued_at":"2027-01-08T10:00:00Z","deadline":"2027-01-08T10:00:00Z"},"link":"sat",`
      + `"at":"2027-01-08T10:00:03Z"}}`,
    `{"call":[1,{"link":"sat","dialed_at":"2027-01-08T10:00:19Z","unit_price":2.00,`
      + `"check_in_units":1,"work_units":0,"bytes":30000,"length":16500,"outcome":"hung_up"}]}`,
    `{"delivered":{"item":{"id":"bbbbbbbbbbbbbbbbbbbbbbbbbbbbbbbb",`
      + `"name":"check-in-2027-01-08T100013Z.txt","kind":"check_in","size":36,`
      + `"queued_at":"2027-01-08T10:00:13Z","deadline":"2027-01-08T10:00:13Z"},"link":"sat",`
      + `"at":"2027-01-08T10:00:22Z"}}`,
  ]

  with_ledger(entries, () => {
    expect output_of("ledger") == """
      DIALED                LINK  LENGTH  UNITS  COST  FOR CHECK-INS    BYTES  ENDING
      2027-01-08T10:00:00Z  sat      16s      1  2.00           2.00  450,000  hung up
      2027-01-08T10:00:19Z  sat      16s      1  2.00           2.00   30,000  hung up

      CONFIRMED             LINK  ITEM                             KIND      BYTES  DEADLINE
      2027-01-08T10:00:03Z  sat   check-in-2027-01-08T100000Z.txt  check-in     36  missed by 3s
      2027-01-08T10:00:22Z  sat   check-in-2027-01-08T100013Z.txt  check-in     36  missed by 9s

      Budget                      15.00
      Spent on check-ins           4.00
      Spent on drafts and photos   0.00
      Reserved for check-ins      11.00
      Left for anything            0.00

      """
    expect output_of("links") == """
      LINK  FOR        DIALS IN  UNIT  PRICE  MINIMUM  BYTES LEFT
      sat   deadlines        2s   20s   2.00     2.00   4,520,000

      """
  })
}

test "charges stay as they were recorded, whatever the call carried" {
  entries: [Str] = [
    `{"began":"2027-01-08T10:00:00Z"}`,
    `{"call":[0,{"link":"sat","dialed_at":"2027-01-08T10:00:00Z","unit_price":2.00,`
      + `"check_in_units":7,"work_units":0,"bytes":461290,"length":136000,"outcome":"hung_up"}]}`,
    `{"delivered":{"item":{"id":"aaaaaaaaaaaaaaaaaaaaaaaaaaaaaaaa",`
      + `"name":"check-in-2027-01-08T100000Z.txt","kind":"check_in","size":36,`
      + `"queued_at":"2027-01-08T10:00:00Z","deadline":"2027-01-08T10:00:00Z"},"link":"sat",`
      + `"at":"2027-01-08T10:00:03Z"}}`,
    `{"delivered":{"item":{"id":"bbbbbbbbbbbbbbbbbbbbbbbbbbbbbbbb",`
      + `"name":"check-in-2027-01-08T100013Z.txt","kind":"check_in","size":36,`
      + `"queued_at":"2027-01-08T10:00:13Z","deadline":"2027-01-08T10:00:13Z"},"link":"sat",`
      + `"at":"2027-01-08T10:01:59Z"}}`,
  ]

  with_ledger(entries, () => {
    expect output_of("ledger") == """
      DIALED                LINK  LENGTH  UNITS   COST  FOR CHECK-INS    BYTES  ENDING
      2027-01-08T10:00:00Z  sat    2m16s      7  14.00          14.00  461,290  hung up

      CONFIRMED             LINK  ITEM                             KIND      BYTES  DEADLINE
      2027-01-08T10:00:03Z  sat   check-in-2027-01-08T100000Z.txt  check-in     36  missed by 3s
      2027-01-08T10:01:59Z  sat   check-in-2027-01-08T100013Z.txt  check-in     36  missed by 1m46s

      Budget                      15.00
      Spent on check-ins          14.00
      Spent on drafts and photos   0.00
      Reserved for check-ins       1.00
      Left for anything            0.00

      """
  })
}
