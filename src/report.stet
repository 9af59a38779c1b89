// The tables that the commands print.
import unicode
import ./config { Link }
import ./item { Item }
import ./words

pub fn links(all: [Link]) -> Text {
  var rows: List<List<Text>> = [["LINK", "FOR", "DIALS IN", "UNIT", "PRICE", "MINIMUM"]]
  for link in all {
    rows.push([
      link.name,
      if link.is_cheap { "anything" } else { "deadlines" },
      words.duration(link.dial_delay),
      words.duration(link.tariff.unit),
      "{link.tariff.unit_price}",
      "{link.tariff.minimum_charge()}",
    ])
  }

  unicode.format_table(rows, [:left, :left, :right, :right, :right, :right])
}

pub fn outbox(items: [Item]) -> Text {
  if items.is_empty() { return "Nothing is waiting.\n" }
  var rows: List<List<Text>> = [["WAITING", "KIND", "BYTES", "DUE"]]
  for item in items {
    due = item.deadline.map(deadline => words.moment(deadline)) else "routine"
    rows.push([item.name, item.kind.text, item.size.with_commas(), due])
  }

  unicode.format_table(rows, [:left, :left, :right])
}
