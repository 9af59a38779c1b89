// Values that the tests of several modules share.
import ./config { Link }
import ./tariff { Tariff }

pub const satellite = Link {
  name: "satellite",
  dial_delay: 30s,
  tariff: Tariff { unit: 1m, unit_price: 1, minimum_units: 2 },
  speed: 1000,
  allowance: none,
  check_in_allowance: 0,
  is_cheap: false,
}
