// These tests run the real keeper, and watch how its calls end from the dialer's side.
import server/scenarios { becomes_true, run_command, set_disk_fault, wait }
import ./field {
  Carriers, Conditions, Field, cents_billed, cents_on_her_items, pass_minutes, check_in_now,
  enqueue, in_the_field, printed_by, start_keeper, stop, units_billed,
}
import ./setup { Carrier, Settings }

with scenarios, Field = Carriers.new()

test "a dialer that's busy with a photograph gets to put the line down" {
  in_the_field(Carrier.broadband.settings(), () => {
    Field.set(:broadband, Conditions { hangs_up_in: 500ms })
    enqueue("photo a.jpg", 3_000_000)
    check_in_now("All well")
    keeper = start_keeper()

    // She stops the keeper in mid-photograph, or after it has hung up by itself.
    wait(each(14s, 30s))
    stop(keeper)
    expect Field.bills().map(bill => bill.was_put_down) == [true]
    expect units_billed(:broadband) == [1] and cents_on_her_items() == 200
    expect printed_by("ledger").contains("hung up")
  })
}

test "a keeper that fails lets all its dialers put their lines down, each in time" {
  in_the_field(() => {
    Field.set(:satellite, Conditions { hangs_up_in: 2900ms })
    Field.set(:mobile, Conditions { speed: 200, hangs_up_in: 2900ms })
    enqueue("draft story --within 4m", 80_000)
    enqueue("photo a.jpg", 100_000)
    keeper = start_keeper()
    expect becomes_true(3m, () => Field.bills().count(bill => not bill.was_put_down) == 2)
    set_disk_fault(:full)
    expect keeper.wait_for_exit(1m) == 1
    set_disk_fault(:ok)
    expect Field.bills().all(bill => bill.was_put_down) and cents_billed() <= cents_on_her_items()
  })
}

type Ending = canceled | out_of_money | stalled | garbled | stopped | disk_full | killed
type Speed = Int where 1000 <= it <= 50_000
type Seconds = Int where 1 <= it <= 30

// The dialer is promised three quarters of the default hang_up_time.
type Milliseconds = Int where 0 <= it < 3000

test "however a call is ended, the dialer has time to put the line down within what's paid for" (
  speed: Speed,
  seconds: Seconds,
  hangs_up_in: Milliseconds,
) {
  set_time_limit(120s)
  (ending, stops_reading) = (each(Ending.all), each(false, true))

  // At full speed the photograph takes 8.00.
  for_work = if ending is :out_of_money { 8 } else { 85 }
  in_the_field(Carrier.broadband.settings(for_work), () => {
    conditions = Conditions {
      speed,
      garbles_after: if ending is :garbled { 1s * seconds } else { forever },
      hangs_up_in: 1ms * hangs_up_in,
    }

    Field.set(:broadband, conditions)
    enqueue("photo a.jpg --within 0s", 2_000_000)
    keeper = start_keeper()
    wait(2s + 1s * seconds)

    // No signal means that there's no second call, and leaves this one as it is.
    speed_now = if stops_reading or ending is :stalled { 0 } else { speed }
    Field.set(:broadband, Conditions { has_signal: false, speed: speed_now })
    match ending {
      :canceled => expect run_command("field cancel a.jpg").exit_code == 0
      :stopped => stop(keeper)
      :disk_full => set_disk_fault(:full)
      :killed => keeper.signal(:kill)
      :out_of_money | :stalled | :garbled => {}
    }

    pass_minutes(3)
    set_disk_fault(:ok)
    expect Field.bills().map(bill => bill.was_put_down) == [true]
    expect cents_billed() <= cents_on_her_items() <= for_work * 100
  })
}

test "a hang-up that's shorter than the keeper's longest sleep still starts in time" {
  hasty = Settings { ..setup.usual, hang_up_time: 200ms }
  in_the_field(hasty, () => {
    Field.set(:satellite, Conditions { hangs_up_in: 100ms })

    // The draft's last response, and so each later tick, comes at a different part of the second.
    enqueue("draft story --within 0s", each(2000, 2300, 2600))
    keeper = start_keeper()
    pass_minutes(2)
    stop(keeper)
    expect Field.bills().map(bill => bill.was_put_down) == [true]
    expect units_billed(:satellite) == [2] and cents_on_her_items() == 200
  })
}

test "a call that finishes just after booking its next unit is closed before that unit begins" {
  in_the_field(() => {
    Field.set(:satellite, Conditions { hangs_up_in: 500ms })

    // The third unit is booked after 56 s and begins after 60 s. Each of these takes about 57 s.
    if each(true, false) {
      enqueue("draft story --within 0s", 55_500)
    } else {
      check_in_now("x".repeat(55_500))
      enqueue("photo a.jpg", 100_000)
    }

    keeper = start_keeper()
    pass_minutes(3)
    stop(keeper)
    expect keeper.stdout().contains("09:01:17Z satellite: delivered")
    expect units_billed(:satellite) == [2] and cents_on_her_items() == 200
  })
}
