// These tests run the real keeper while the confirmations of check-ins get lost.
import server/scenarios { run_command, wait }
import ./field {
  Carriers, Conditions, Field, in_the_field, pass_minutes, printed_by, start_keeper, stop,
}
import ./setup { Settings, settings_for }

with scenarios, Field = Carriers.new()

const settings = Settings {
  ..settings_for([:cellular, :handset], 45),
  check_in_every: 2m,
  deadline_margin: 5s,
}

// Returns the longest that the editors have gone without a check-in, since their first.
fn longest_wait() -> Duration {
  times = Field.saves() + [Clock.monotonic()]
  List.filled_by(times.size - 1, at => times[at + 1] - times[at]).max() else panic("they had one")
}

test "after a lost confirmation, the editors still have the next check-in within the interval" {
  restarts = each(false, true)
  in_the_field(settings, () => {
    Field.set(:cellular, Conditions { fades_at_done: true })
    Field.set(:handset, Conditions {})
    var keeper = start_keeper()
    wait(2s)
    expect run_command("field check-in fine").exit_code == 0
    wait(10s)
    expect Field.saves().size == 1 and printed_by("outbox").contains("check-in-")
    if restarts {
      stop(keeper)
      keeper = start_keeper()
    }

    pass_minutes(3)
    stop(keeper)
    expect longest_wait() <= 2m
    expect Field.saves().size == 2 and printed_by("ledger").count(" check-in-") == 2
  })
}

type Seconds = Int where 1 <= it <= 100
type Mobile = works | fades | is_gone

// After a pause, the mobile link changes, and she may check in or restart the keeper.
data Spell { pause: Seconds, mobile: Mobile, checks_in: Bool, restarts: Bool }
type Spells = List<Spell> where it.size <= 4

test "whichever confirmations are lost, the editors never wait longer than the interval" (
  spells: Spells,
) {
  set_time_limit(120s)

  // The margin leaves time for a restart, or for a dial to a link that has just gone.
  in_the_field(Settings { ..settings, deadline_margin: 20s }, () => {
    Field.set(:handset, Conditions {})
    var keeper = start_keeper()
    for at, spell in spells {
      wait(1s * spell.pause)
      Field.set(:cellular, Conditions {
        has_signal: spell.mobile is not :is_gone,
        fades_at_done: spell.mobile is :fades,
      })

      if spell.checks_in {
        expect run_command("field check-in 'number {at}'").exit_code == 0
      }

      if spell.restarts {
        stop(keeper)
        keeper = start_keeper()
      }
    }

    pass_minutes(5)
    stop(keeper)
    expect longest_wait() <= 2m
  })
}

test "a check-in whose first call dropped before it arrived counts from its arrival" {
  in_the_field(settings, () => {
    Field.set(:cellular, Conditions { speed: 0, drops_after: 2s })
    expect run_command("field check-in fine").exit_code == 0
    keeper = start_keeper()
    wait(10s)
    Field.set(:cellular, Conditions {})
    wait(20s)
    stop(keeper)
    expect Field.bills().size == 2 and printed_by("outbox").ends_with("T09:02:19Z.\n")
  })
}
