// Writes the record of fills as CSV, for --fills.
import csv
import time
import ./record { Part }

pub fn text(parts: [Part]) -> Text {
  var writer = csv.Writer.for_programs(',', line_ending: :lf)
  writer.write_row(["time", "order", "ticker", "shares", "lender", "expires"])
  for part in parts {
    (filled, expires) = (to_the_second(part.time), to_the_second(part.expires))
    writer.write_row([
      filled,
      part.order,
      part.ticker,
      "{part.shares}",
      part.lender else "",
      expires,
    ])
  }

  writer.take_text()
}

fn to_the_second(moment: Moment) -> Text { time.Timestamp.of(moment).format_fixed(0) }

expect to_the_second(Moment.from_ms(1999)) == "1970-01-01T00:00:01Z"
expect to_the_second(Moment.from_ms(-1)) == "1969-12-31T23:59:59Z"
