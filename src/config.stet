// The correspondent's settings, which she writes in keeper.json.
import json { Json }
import time
import ./tariff { Amount, MinimumUnits, Money, Tariff, UnitLength }

// A link's name is passed to the dialer, so it mustn't look like an option.
pub type LinkName = Text where is_link_name(it), "must be letters, digits, - and _, from a letter"
pub type Speed = Int where 1 <= it <= 10_000_000_000  // in bytes a second
pub type Delay = Duration where it >= 0s
pub type HangUpTime = Duration where 0s <= it <= 1m

pub data Link {
  name: LinkName,
  dial_delay: Delay,
  tariff: Tariff,
  speed: Speed,
  allowance: Size?,          // the bytes that it may carry in all, if there's a limit
  check_in_allowance: Size,  // the part of those that's kept for check-ins
  is_cheap: Bool,            // whether it's worth dialing for routine items
}

// Compares what a byte costs on each link, at its full speed.
pub fn Link.is_cheaper_than(self, other: Link) -> Bool {
  i128(@tariff.unit_price.units) * other.speed * other.tariff.unit.ms()
    < i128(other.tariff.unit_price.units) * @speed * @tariff.unit.ms()
}

// The reserve is a part of the total. `replies` only limits what they may take of the rest.
pub data Budget { total: Amount, reserve: Amount, replies: Amount = 0 }

pub data Config {
  budget: Budget,
  check_in_every: Duration,
  deadline_margin: Duration,  // how early an item should arrive
  hang_up_time: HangUpTime,   // how long before a unit begins to start hanging up
  probe_every: Duration,
  patience: Duration,    // how long to wait for a response, or for a dial that's overdue
  ask_every: Duration?,  // how long to go without an answered ask before dialing for one
  links: List<Link>,
}

type Span = time.NanoDuration where it.ns >= 0, "can't be negative"

data ConfigFile is Json {
  budget: Amount,
  check_in_reserve: Amount,
  reply_budget: Amount = 0,
  check_in_every: Span,
  cheap_price_per_mb: Amount,
  deadline_margin: Span = time.NanoDuration.of(5m),
  hang_up_time: Span = time.NanoDuration.of(4s),
  probe_every: Span = time.NanoDuration.of(10s),
  patience: Span = time.NanoDuration.of(45s),
  ask_every: Span? = none,
  links: List<LinkEntry>,
}
  where check_in_reserve <= budget, "check_in_reserve is more than the budget",
    check_in_every.duration() >= 1s, "check_in_every is under 1s",
    probe_every.duration() >= 1s, "probe_every is under 1s",
    patience.duration() >= 1s, "patience is under 1s",
    (ask_every?.duration() else forever) >= 1s, "ask_every is under 1s",
    100ms <= hang_up_time.duration() <= 1m, "hang_up_time isn't from 100ms to 1m",
    not links.is_empty(), "there are no links",
    has_distinct_names(links), "two links have the same name"

data LinkEntry is Json {
  name: LinkName,
  dial_delay: Span,
  unit: Span,
  unit_price: Amount,
  minimum_units: MinimumUnits = 1,
  bytes_per_second: Speed,
  allowance_bytes: Size? = none,
  check_in_bytes: Size? = none,
}
  where 1s <= unit.duration() <= 24h, "unit isn't from 1s to 24h",
    (check_in_bytes else 0) <= (allowance_bytes else 0),
    "check_in_bytes is more than allowance_bytes"

fn is_link_name(name: Str) -> Bool {
  first = name.get(0) else return false
  first.is_letter() and name.bytes.all(c => c.is_letter() or c.is_digit() or c is '-' | '_')
}

fn has_distinct_names(links: [LinkEntry]) -> Bool {
  links.all(link => links.count(other => other.name == link.name) == 1)
}

// Says whether a megabyte, sent at the link's full speed, costs at most `price_per_mb`.
fn is_cheap(tariff: Tariff, speed: Speed, price_per_mb: Amount) -> Bool {
  millibytes_per_unit = i128(speed) * tariff.unit.ms()
  i128(tariff.unit_price.units) * 1_000_000_000 <= millibytes_per_unit * price_per_mb.units
}

fn default_check_in_bytes(allowance: Size) -> Size { min(allowance / 10, 100_000) }

fn LinkEntry.link(self, cheap_price_per_mb: Amount) -> Link {
  // Check-ins have a share of every allowance, unless she has said that they shouldn't.
  spec kept = result.check_in_allowance
  claim result.allowance == @allowance_bytes
  claim if @check_in_bytes is some(given) { kept == given }
  claim if @check_in_bytes is none and @allowance_bytes is some(allowance) {
    if allowance >= 1_000_000 { kept == 100_000 } else { 0 <= allowance - kept * 10 < 10 }
  }

  unit: UnitLength = @unit.duration()
  tariff = Tariff { unit, unit_price: @unit_price, minimum_units: @minimum_units }
  Link {
    name: @name,
    dial_delay: @dial_delay.duration(),
    tariff,
    speed: @bytes_per_second,
    allowance: @allowance_bytes,
    check_in_allowance: @check_in_bytes else default_check_in_bytes(@allowance_bytes else 0),
    is_cheap: is_cheap(tariff, @bytes_per_second, cheap_price_per_mb),
  }
}

pub fn parse(text: [u8]) -> Config {
  file = json.decode_strict<ConfigFile>(text)
  Config {
    budget: Budget {
      total: file.budget,
      reserve: file.check_in_reserve,
      replies: file.reply_budget,
    },
    check_in_every: file.check_in_every.duration(),
    deadline_margin: file.deadline_margin.duration(),
    hang_up_time: file.hang_up_time.duration(),
    probe_every: file.probe_every.duration(),
    patience: file.patience.duration(),
    ask_every: file.ask_every?.duration(),
    links: file.links.map(entry => entry.link(file.cheap_price_per_mb)),
  }
}
