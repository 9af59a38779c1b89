// What a link charges for a call.

pub type Money = Decimal(2)

// An amount in the settings. The bound is far above any real one, in any currency.
pub type Amount = Money where 0 <= it <= 1_000_000_000

pub type UnitLength = Duration where 1s <= it <= 24h
pub type MinimumUnits = Int where 1 <= it <= 86_400

// Time is sold in units. An answered call pays for each unit that it has begun, and for at least
// `minimum_units`.
pub data Tariff { unit: UnitLength, unit_price: Amount, minimum_units: MinimumUnits }

// Returns the units that are charged for an answered call of this length.
pub fn Tariff.units_for(self, length: Duration) -> Size {
  claim result >= @minimum_units

  // The units cover the whole call, and beyond the minimum, one fewer wouldn't.
  claim result * @unit.micros() >= length.micros()
  claim result == @minimum_units or (result - 1) * @unit.micros() < length.micros()

  max(length.micros().ceil_div(@unit.micros()), @minimum_units)
}

pub fn Tariff.minimum_charge(self) -> Money { @unit_price * @minimum_units }

const satellite = Tariff { unit: 20s, unit_price: 0.50, minimum_units: 3 }

test "a short call pays the minimum" {
  expect satellite.units_for(each(0s, 1s, 60s)) == 3
  expect satellite.minimum_charge() == 1.50
}

test "a unit that has begun is charged in full" {
  expect satellite.units_for(60s + 1us) == 4
  expect satellite.units_for(80s) == 4
  expect satellite.units_for(81s) == 5
}
