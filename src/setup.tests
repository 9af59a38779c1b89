// The settings that the scenes run with, and the carriers that they're about. None of this comes
// from config.stet, so a setting that's left out gets the program's own default.
import ./config
import ./tariff { Money }

pub table Carrier | dial_delay: Duration | unit: Duration | minimum: Int | cents: Int | speed: Int {
  satellite       | 20s                  | 30s            | 2            | 100        | 1000
  mobile          | 2s                   | 20s            | 1            | 1          | 5000
  broadband       | 2s                   | 20s            | 1            | 200        | 30_000
  handset         | 3s                   | 20s            | 3            | 50         | 2000
  cellular        | 1s                   | 1m             | 1            | 5          | 40_000
  metered         | 1s                   | 1s             | 1            | 1          | 40_000
  roaming         | 1s                   | 1s             | 1            | 3          | 2000
  payphone        | 1s                   | 1m             | 1            | 100        | 2000
}

pub fn Carrier.price_of(self, units: Int) -> Money { Money.units(units * @cents) }

// What keeper.json says of one link.
pub data LinkSettings {
  name: Text,
  dial_delay: Duration,
  unit: Duration,
  unit_price: Money,
  minimum_units: Int,
  bytes_per_second: Int,
  allowance_bytes: Int?,
  check_in_bytes: Int?,
}

// Returns a link that has this carrier's terms.
pub fn Carrier.link(self, allowance: Int? = none, check_in_bytes: Int? = none) -> LinkSettings {
  LinkSettings {
    name: @name,
    dial_delay: @dial_delay,
    unit: @unit,
    unit_price: @price_of(1),
    minimum_units: @minimum,
    bytes_per_second: @speed,
    allowance_bytes: allowance,
    check_in_bytes,
  }
}

// What keeper.json says.
pub data Settings {
  budget: Money,
  check_in_reserve: Money,
  reply_budget: Money? = none,
  check_in_every: Duration = 6h,
  cheap_price_per_mb: Money = 0.50,
  deadline_margin: Duration? = none,
  hang_up_time: Duration? = none,
  ask_every: Duration? = none,
  links: List<LinkSettings>,
}

// Replaces the link that has this one's name.
pub fn Settings.with_link(self, link: LinkSettings) -> Settings {
  at = @links.find_where(other => other.name == link.name) else panic("the settings have that link")
  var changed = copy self
  changed.links[at] = link
  changed
}

fn quoted(length: Duration?) -> Text? { length.map(given => "\"{given}\"") }
fn figure<T: Shown>(value: T?) -> Text? { value.map(given => "{given}") }

// Leaves out the members that have no value.
fn object(members: [(Str, Text?)]) -> Text {
  given = members.filter_map(((name, value)) => value.map(text => "\"{name}\": {text}"))
  "\{{given.join(", ")}}"
}

fn LinkSettings.json(self) -> Text {
  object([
    ("name", "\"{@name}\""),
    ("dial_delay", quoted(@dial_delay)),
    ("unit", quoted(@unit)),
    ("unit_price", "{@unit_price}"),
    ("minimum_units", "{@minimum_units}"),
    ("bytes_per_second", "{@bytes_per_second}"),
    ("allowance_bytes", figure(@allowance_bytes)),
    ("check_in_bytes", figure(@check_in_bytes)),
  ])
}

pub fn Settings.json(self) -> Text {
  object([
    ("budget", "{@budget}"),
    ("check_in_reserve", "{@check_in_reserve}"),
    ("reply_budget", figure(@reply_budget)),
    ("check_in_every", quoted(@check_in_every)),
    ("cheap_price_per_mb", "{@cheap_price_per_mb}"),
    ("deadline_margin", quoted(@deadline_margin)),
    ("hang_up_time", quoted(@hang_up_time)),
    ("ask_every", quoted(@ask_every)),
    ("links", "[{@links.map(link => link.json()).join(", ")}]"),
  ])
}

// A scene has these unless it gives others.
pub const usual = Settings {
  budget: 20,
  check_in_reserve: 6,
  check_in_every: 24h,
  deadline_margin: 1m,
  links: [Carrier.satellite.link(), Carrier.mobile.link()],
}

// Settings for these links, with the default timings. Unless `for_work` adds to the budget, it's
// all reserved for check-ins.
pub fn settings_for(carriers: [Carrier], for_work: Int) -> Settings {
  Settings {
    budget: Money.units((15 + for_work) * 100),
    check_in_reserve: 15,
    links: carriers.map(carrier => carrier.link()),
  }
}

pub fn Carrier.settings(self, for_work: Int = 0) -> Settings { settings_for([self], for_work) }

// Settings for the handset alone, with an allowance and no `check_in_bytes`.
pub fn handset_with(allowance: Int, for_work: Int = 0) -> Settings {
  Carrier.handset.settings(for_work).with_link(Carrier.handset.link(allowance))
}

const demo_mobile = Carrier.cellular.link(allowance: 500_000_000)
const demo_satellite = Carrier.handset.link(allowance: 5_000_000, check_in_bytes: 100_000)

pub const demo = Settings {
  budget: 60,
  check_in_reserve: 15,
  cheap_price_per_mb: 0.10,
  links: [
    LinkSettings { ..demo_mobile, name: "mobile" },
    LinkSettings { ..demo_satellite, name: "satellite" },
  ],
}

const demo_file: [u8] = embed "../demo/keeper.json"

expect config.parse(demo.json()) == config.parse(demo_file)

// The demo's settings, with each link named for the carrier that has its terms.
pub fn demo_asking(ask_every: Duration, reply_budget: Money = 6) -> Settings {
  Settings { ..demo, reply_budget, ask_every, links: [demo_mobile, demo_satellite] }
}
