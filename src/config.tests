const demo: [u8] = embed "../demo/keeper.json"

// Returns what's wrong with the demo's settings after one replacement.
fn complaint(from: Str, to: Str) -> Text {
  _ = parse(demo.replace(from, to)) catch e { return "{e}" }
  "nothing"
}

test "the demo's settings are read, with their defaults" {
  config = parse(demo)
  expect config.budget == Budget { total: 60, reserve: 15 } and config.check_in_every == 6h
  expect config.deadline_margin == 5m and config.hang_up_time == 4s
  expect config.links.map(link => link.is_cheap) == [true, false]
  expect config.links[1].tariff == Tariff { unit: 20s, unit_price: 0.50, minimum_units: 3 }
}

test "a link is cheap up to exactly the price for a megabyte" {
  tariff = Tariff { unit: 100s, unit_price: 0.10, minimum_units: 1 }
  expect is_cheap(tariff, 10_000, 0.10) and not is_cheap(tariff, 9_999, 0.10)
  expect is_cheap(Tariff { ..tariff, unit_price: 0 }, 1, 0)
}

test "mistakes are refused, and named" {
  expect complaint("15.00", "60.01").contains("check_in_reserve is more than the budget")
  expect complaint("60.00", "-1").contains("budget")
  expect complaint("0.50", "0.505").contains("unit_price")
  expect complaint("satellite", "mobile").contains("two links have the same name")
  expect complaint("satellite", "--help").contains("must be letters")
  expect complaint("20s", "0s").contains("unit isn't from 1s to 24h")
  expect complaint("3s", "-3s").contains("can't be negative")
  expect complaint("6h", "soon").contains("check_in_every")
  expect complaint("100000", "5000001").contains("check_in_bytes is more than allowance_bytes")
  expect complaint("minimum_units", "minimum").contains("minimum")
}
