// The tables that the commands print.
import printf
import unicode
import ./check_ins
import ./config { Config, Link }
import ./history { History }
import ./item { Id, Item }
import ./ledger { Ledger, purpose_of }
import ./meter
import ./planner { Job }
import ./reply { Replies }
import ./words

pub fn links(settings: Config, spending: Ledger) -> Text {
  var rows: List<List<Text>> = [
    ["LINK", "FOR", "DIALS IN", "UNIT", "PRICE", "MINIMUM", "BYTES LEFT"],
  ]
  for link in settings.links {
    rows.push([
      link.name,
      if link.is_cheap { "anything" } else { "deadlines" },
      words.duration(link.dial_delay),
      words.duration(link.tariff.unit),
      "{link.tariff.unit_price}",
      "{link.tariff.minimum_charge()}",
      link.allowance.map(bytes => (bytes - spending.bytes_used(link.name)).with_commas())
        else "any",
    ])
  }

  unicode.format_table(rows, [:left, :left, :right, :right, :right, :right, :right])
    + asking(settings, spending)
}

fn asking(settings: Config, spending: Ledger) -> Text {
  interval = settings.ask_every else return ""
  var able = List<Text>(), warnings = ""
  for link in settings.links {
    if shortage_for_asking(link, spending, settings) is some(line) {
      warnings.add("{line}\n")
    } else if link.is_cheap {
      able.push(link.name)
    }
  }

  names: Text = if able.is_empty() { "no link" } else { able.join(", ") }
  "May dial every {words.duration(interval)} to ask for replies: {names}\n{warnings}"
}

// Returns a line about a link that would be dialed to ask, if there were the money to start a call.
pub fn shortage_for_asking(link: Link, spending: Ledger, settings: Config) -> Text? {
  if settings.ask_every is none or not link.is_cheap { return none }
  price = link.tariff.unit_price * meter.first_units(link.tariff, settings.hang_up_time)
  if price <= spending.funds(settings.budget, :reply) { return none }
  "{link.name} has too little money left to ask for replies"
}

// No check-in is due until the keeper has first run.
pub fn outbox(items: [Item], past: History, settings: Config, check_in_due: Moment?) -> Text {
  footer = check_in_due.map(due => "The next check-in is due at {words.moment(due)}.\n") else ""
  if items.is_empty() { return "Nothing is waiting.\n{footer}" }
  var rows: List<List<Text>> = [["WAITING", "KIND", "BYTES", "SENT", "DUE"]]
  for item in items {
    due = check_ins.deadline(item, check_in_due).map(deadline => words.moment(deadline))
      else "routine"
    sent = past.bytes_confirmed(item)
    rows.push([item.name, item.kind.text, item.size.with_commas(), sent.with_commas(), due])
  }

  warnings = items.flat_map(item => shortages(item, past, settings)).map(line => "{line}\n")
  unicode.format_table(rows, [:left, :left, :right, :right]) + warnings.join("") + footer
}

// For a check-in, returns a line about each link that has no call open, and couldn't send the rest
// of it on a new one.
pub fn shortages(item: Item, past: History, settings: Config) -> List<Text> {
  if item.kind is not :check_in { return [] }
  job = Job { kind: :check_in, bytes_left: item.size - past.bytes_confirmed(item), due_in: none }
  funds = past.ledger.funds(settings.budget, :check_in)
  var lines = List<Text>()
  for link in settings.links {
    estimate = planner.estimate(link, past.ledger.bytes_used(link.name), job, settings.hang_up_time)
    has_money = estimate.to_book <= funds
    if has_money and estimate.has_data { continue }
    if past.ledger.has_open_call(link.name) { continue }
    lacking = if has_money { "data" } else { "money" }
    lines.push("{link.name} has too little {lacking} left for {item.name}")
  }

  lines
}

// Says what a deadline may cost on each expensive link, while she can still think again.
pub fn forecast(item: Item, past: History, settings: Config) -> Text {
  deadline = item.deadline else return ""
  due_in = deadline - item.queued_at
  job = Job { kind: item.kind, bytes_left: item.size - past.bytes_confirmed(item), due_in }
  funds = past.ledger.funds(settings.budget, purpose_of(item.kind))
  var lines = ""
  for link in settings.links {
    if link.is_cheap { continue }
    estimate = planner.estimate(link, past.ledger.bytes_used(link.name), job, settings.hang_up_time)
    caveat: Text = if estimate.cost > funds {
      ", but only {funds} is left, so it won't be dialed"
    } else if estimate.to_book > funds {
      ", but dialing takes {estimate.to_book} and only {funds} is left, so it won't be dialed"
    } else if not estimate.has_data {
      ", but its allowance is too small, so it won't be dialed"
    } else if estimate.time > due_in {
      ", and arrive late"
    } else {
      ""
    }

    time = words.duration(estimate.time)
    lines.add("  by {link.name} it would take about {time} and cost {estimate.cost}{caveat}\n")
  }

  lines
}

// At her end, `fetched` has each reply's bytes so far.
pub fn replies(all: Replies, fetched: Map<Id, Size>? = none) -> Text {
  if all.by_id.is_empty() { return "There are no replies.\n" }
  var rows: List<List<Text>> = [["REPLY", "BYTES", "PRIORITY", "RECEIVED"]]
  for reply in all.oldest_first() {
    var row: List<Text> = [
      printf.replace_control_chars(reply.name),
      reply.size.with_commas(),
      if reply.is_urgent { "urgent" } else { "routine" },
      all.received.get(reply.id).map(at => words.moment(at)) else "not yet",
    ]

    if fetched is some(bytes) { row.insert(2, bytes[reply.id].with_commas()) }
    rows.push(row)
  }

  if fetched is none { return unicode.format_table(rows, [:left, :right]) }
  rows[0].insert(2, "FETCHED")
  unicode.format_table(rows, [:left, :right, :right])
}

pub fn ledger(past: History, settings: Config) -> Text {
  [calls(past.ledger), deliveries(past), totals(past.ledger, settings)].join("\n")
}

// Dials that weren't answered cost nothing, and a patchy link has many, so they're only counted.
fn calls(spending: Ledger) -> Text {
  var rows: List<List<Text>> = [
    ["DIALED", "LINK", "LENGTH", "UNITS", "COST", "FOR CHECK-INS", "BYTES", "ENDING"],
  ]
  for call in spending.calls {
    if call.outcome is :unanswered { continue }
    rows.push([
      words.moment(call.dialed_at),
      call.link,
      words.duration(call.length),
      "{call.units()}",
      "{call.cost()}",
      "{call.check_in_cost()}",
      call.bytes.with_commas(),
      call.outcome.text,
    ])
  }

  unanswered = spending.calls.count(call => call.outcome is :unanswered)
  footer = if unanswered == 0 { "" } else { "Not answered, and not charged: {unanswered}\n" }
  if rows.size == 1 { return "No calls have been answered.\n{footer}" }
  unicode.format_table(rows, [:left, :left, :right, :right, :right, :right, :right]) + footer
}

fn deliveries(past: History) -> Text {
  if past.deliveries.is_empty() { return "Nothing has been delivered.\n" }
  var rows: List<List<Text>> = [["CONFIRMED", "LINK", "ITEM", "KIND", "BYTES", "DEADLINE"]]
  for _, delivery in past.deliveries {
    item = delivery.item
    verdict: Text = match item.deadline {
      none => "none"
      some(deadline) if delivery.at <= deadline => "met"
      some(deadline) => "missed by {words.duration((delivery.at - deadline).round_up(1s))}"
    }

    size = item.size.with_commas()
    rows.push([words.moment(delivery.at), delivery.link, item.name, item.kind.text, size, verdict])
  }

  unicode.format_table(rows, [:left, :left, :left, :left, :right])
}

fn totals(spending: Ledger, settings: Config) -> Text {
  var rows: List<List<Text>> = [
    ["Budget", "{settings.budget.total}"],
    ["Spent on check-ins", "{spending.spent_on_check_ins}"],
    ["Spent on drafts and photos", "{spending.spent_on_work}"],
  ]

  if settings.budget.replies > 0 or spending.spent_on_replies > 0 {
    rows.push(["Spent on replies", "{spending.spent_on_replies}"])
  }

  rows.push(["Reserved for check-ins", "{spending.reserve_left(settings.budget)}"])
  rows.push(["Left for anything", "{spending.funds(settings.budget, :work)}"])
  unicode.format_table(rows, [:left, :right])
}
