// These tests run the commands that tell her what the money and the data won't stretch to.
import server/scenarios { CommandResult, run_command }
import ./main

with scenarios

// `more` is any other settings, each after a comma.
fn link(name: Str, more: Str = "", price: Str = "0.5", minimum: Int = 3) -> Text {
  """
    \{"name":"{name}","dial_delay":"2s","unit":"20s","unit_price":{price},
    "minimum_units":{minimum},"bytes_per_second":2000{more}}
    """
}

fn settings(links: [Text], budget: Str = "60", reserve: Str = "15") -> Text {
  """
    \{"budget":{budget},"check_in_reserve":{reserve},"check_in_every":"6h",
    "cheap_price_per_mb":0.1,"links":[{links.join(",")}]}
    """
}

// A ledger's line for a check-in's call on sat, which cost 1.50.
fn call_of(bytes: Int, outcome: Str = "hung_up") -> Text {
  `{"call":[0,{"link":"sat","dialed_at":"2026-01-08T10:00:00Z","unit_price":0.5,`
    + `"check_in_units":3,"work_units":0,"length":56000,`
    + "\"bytes\":{bytes},\"outcome\":\"{outcome}\"}]}\n"
}

fn with_folder(config: Str, entries: Str, scene: fn()) {
  ledger = `{"began":"2026-01-08T10:00:00Z"}` + "\n{entries}"
  files: [(Str, [u8])] = [
    ("field/keeper.json", config),
    ("field/ledger.jsonl", ledger),
    ("story.txt", "The bridge is open again.\n"),
  ]

  scenarios.run(main.main, autostart: false, files: files, scene)
}

fn expect_output(command: Str, stdout: Str) {
  expect run_command("field {command}") == CommandResult { exit_code: 0, stdout }
}

const story_forecast = "queued story.txt\n  by sat it would take about 5s and cost 1.50"

test "a draft can't count on the data that's kept for check-ins by default" {
  (allowance, used, caveat) = each(
    ("100000", 89_500, ", but its allowance is too small, so it won't be dialed"),
    (`100000,"check_in_bytes":0`, 89_500, ""),
    ("5000000", 4_890_000, ""),
  )

  with_folder(settings([link("sat", ",\"allowance_bytes\":{allowance}")]), call_of(used), () => {
    expect_output("draft story.txt --within 1h", "{story_forecast}{caveat}\n")
  })
}
