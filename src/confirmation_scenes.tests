// These tests run the real keeper while the confirmations of check-ins get lost.
import server/scenarios { run_command, wait }
import ./field {
  Carrier, Carriers, Conditions, Field, in_the_field, pass_minutes, printed_by, start_keeper, stop,
}

with scenarios, Field = Carriers.new()

const settings = field.settings_for([Carrier.cellular, :handset], 45)
  .replace(`"6h"`, `"2m", "deadline_margin": "5s"`)

// Returns the longest that the editors have gone without a check-in, since their first.
fn longest_wait() -> Duration {
  times = Field.saves() + [Clock.monotonic()]
  List.filled_by(times.size - 1, at => times[at + 1] - times[at]).max() else panic("they had one")
}

test "after a lost confirmation, the editors still have the next check-in within the interval" {
  restarts = each(false, true)
  in_the_field(settings, () => {
    Field.set(:cellular, Conditions { fades_at_done: true })
    Field.set(:handset, Conditions {})
    var keeper = start_keeper()
    wait(2s)
    expect run_command("field check-in fine").exit_code == 0
    wait(10s)
    expect Field.saves().size == 1 and printed_by("outbox").contains("check-in-")
    if restarts {
      stop(keeper)
      keeper = start_keeper()
    }

    pass_minutes(3)
    stop(keeper)
    expect longest_wait() <= 2m
    expect Field.saves().size == 2 and printed_by("ledger").count(" check-in-") == 2
  })
}
