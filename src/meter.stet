// Decides whether an answered call stays open. Hanging up takes time, so each unit is either bought
// or refused that long before it would begin.
import ./tariff { Tariff }

pub type Verdict =
  | stay(Duration)  // ask again after this long
  | buy(units: Size)
  | hang_up

// Returns how many units a call needs in order to stay open at this point.
pub fn units_needed(tariff: Tariff, elapsed: Duration, hang_up_time: Duration) -> Size {
  tariff.units_for(elapsed + hang_up_time + 1us)
}

pub fn decide(
  tariff: Tariff,
  units_bought: Int,
  elapsed: Duration,
  hang_up_time: Duration,
  is_needed: Bool,
) -> Verdict {
  missing = units_needed(tariff, elapsed, hang_up_time) - units_bought
  if missing <= 0 {
    return :stay(tariff.unit * units_bought - elapsed - hang_up_time)
  }

  if is_needed { :buy(missing) } else { :hang_up }
}

const by_minute = Tariff { unit: 1m, unit_price: 1, minimum_units: 2 }

test "a call stays open for the time that's paid for, less the time to hang up" {
  expect decide(by_minute, 2, 100s, 4s, each(true, false)) == :stay(16s)
  expect decide(by_minute, 2, 116s, 4s, false) == :hang_up
  expect decide(by_minute, 2, 116s, 4s, true) == :buy(1)
}

test "units that are shorter than a hang-up are bought several ahead" {
  by_second = Tariff { ..by_minute, unit: 1s }
  expect units_needed(by_second, 0s, 4s) == 5
  expect decide(by_second, 5, 2.5s, 4s, true) == :buy(2)
}
