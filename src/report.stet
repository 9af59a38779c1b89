// The tables that the commands print.
import time
import unicode
import ./config { Link }

pub fn links(all: [Link]) -> Text {
  var rows: List<List<Text>> = [["LINK", "FOR", "DIALS IN", "UNIT", "PRICE", "MINIMUM"]]
  for link in all {
    rows.push([
      link.name,
      if link.is_cheap { "anything" } else { "deadlines" },
      time.format_duration(link.dial_delay),
      time.format_duration(link.tariff.unit),
      "{link.tariff.unit_price}",
      "{link.tariff.minimum_charge()}",
    ])
  }

  unicode.format_table(rows, [:left, :left, :right, :right, :right, :right])
}
