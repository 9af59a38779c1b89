// Decides whether an answered call stays open. Hanging up takes time, so each unit is either bought
// or refused that long before it would begin. Until it does begin, it can still be given up.
import ./tariff { Tariff }

pub type Verdict =
  | stay(Duration)  // ask again after this long
  | buy(units: Size)
  | hang_up

// A century, which keeps sums of times far from the end of their range.
const max_call_length = 24h * 36_500

// No hang-up is quicker than this, so a unit that's nearer can't be given up.
const quickest_hang_up = 100ms

// Returns how many units a call needs in order to stay open at this point. A call whose units would
// run out just as its hang-up ended has no time to spare, so one more microsecond has to fit.
pub fn units_needed(tariff: Tariff, elapsed: Duration, hang_up_time: Duration) -> Size {
  tariff.units_for(elapsed + hang_up_time + 1us)
}

// Returns how many units a call buys before it's dialed. With a long hang-up or short units, that
// can be more than a small item would be billed.
pub fn first_units(tariff: Tariff, hang_up_time: Duration) -> Size {
  units_needed(tariff, 0s, hang_up_time)
}

// Returns how many units it's too late to give up.
pub fn units_owed(tariff: Tariff, elapsed: Duration) -> Size {
  units_needed(tariff, elapsed, quickest_hang_up)
}

// The carrier would charge all these units, even if the call were hung up after this many
// microseconds.
pub spec fn are_all_owed(tariff: Tariff, units: Int, elapsed: Int) -> Bool {
  units <= tariff.minimum_units
    or (units - 1) * tariff.unit.micros() <= elapsed + quickest_hang_up.micros()
}

pub fn decide(
  tariff: Tariff,
  units_bought: Int,
  elapsed: Duration,
  hang_up_time: Duration,
  is_needed: Bool,
) -> Verdict {
  require units_bought >= tariff.minimum_units, 0s <= elapsed <= max_call_length
  require 0s <= hang_up_time <= max_call_length

  // A call that isn't needed never stays for a unit that the carrier has yet to charge.
  spec is_free_to_stay = are_all_owed(tariff, units_bought, elapsed.micros())
  claim is_needed or is_free_to_stay or result is :hang_up

  // This is how long the call can go on, in microseconds, before it has to start hanging up.
  spec spare = units_bought * tariff.unit.micros() - elapsed.micros() - hang_up_time.micros()

  // It's only left open while there's still time to close it within what's paid for.
  claim (result is :stay(_)) == (spare > 0 and (is_needed or is_free_to_stay))
  claim if result is :stay(time) { time.micros() <= spare }
  claim (result is :buy(_)) == (spare <= 0 and is_needed)

  // It buys just enough to have time to spare again.
  claim if result is :buy(units) {
    0 < spare + units * tariff.unit.micros() <= tariff.unit.micros()
  }

  if not is_needed and units_owed(tariff, elapsed) < units_bought { return :hang_up }
  missing = units_needed(tariff, elapsed, hang_up_time) - units_bought
  if missing <= 0 {
    return :stay(tariff.unit * units_bought - elapsed - hang_up_time)
  }

  if is_needed { :buy(missing) } else { :hang_up }
}

const by_minute = Tariff { unit: 1m, unit_price: 1, minimum_units: 2 }

test "a call stays open for the time that's paid for, less the time to hang up" {
  expect decide(by_minute, 2, 100s, 4s, each(true, false)) == :stay(16s)
  expect decide(by_minute, 2, 116s, 4s, false) == :hang_up
  expect decide(by_minute, 2, 116s, 4s, true) == :buy(1)
}

test "a unit that isn't needed is given up, unless it's about to begin" {
  expect decide(by_minute, 3, each(116s, 119.89s), 4s, false) == :hang_up
  expect decide(by_minute, 3, each(119.9s, 119.996s, 121s), 4s, false) is :stay(_)
}

test "units that are shorter than a hang-up are bought several ahead" {
  by_second = Tariff { ..by_minute, unit: 1s }
  expect units_needed(by_second, 0s, 4s) == 5
  expect decide(by_second, 5, 2.5s, 4s, true) == :buy(2)
}
