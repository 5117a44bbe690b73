// Reads and writes the holds file, which is CSV with a row for each pending order.
import csv
import error
import ./book { HeldShares, Hold, parse_symbol }

data Row { order: Text, ticker: Text, shares: HeldShares }
Row is csv.Csv { is_saved = true }

pub fn parse(contents: [u8]) -> List<Hold> {
  // What's left of a row may still read, as 9 does for 900. This is checked first, since a cut can
  // also split a character.
  if contents.last() != '\n' {
    fail error.other("its last line is unfinished, so it may have been cut short")
  }

  text = contents.utf8() else fail error.other("it isn't UTF-8 text")
  var reader = csv.named_reader(text, ','), holds = List<Hold>(), orders = Set<Text>()

  // Any other column would be lost at the next save.
  if reader.names != ["order", "ticker", "shares"] {
    fail error.other("its first line must be order,ticker,shares")
  }

  while reader.next() {
    row = reader.decode<Row>()
    order = parse_symbol(row.order) else fail error.other("line {reader.line}: order is blank")
    ticker = parse_symbol(row.ticker) else fail error.other("line {reader.line}: ticker is blank")
    if orders.has(order) {
      fail error.other("line {reader.line}: order {order} is there twice")
    }

    orders.add(order)
    holds.push(Hold { order, ticker, shares: row.shares })
  }

  holds
}

pub fn encode(holds: [Hold]) -> List<u8> {
  var writer = csv.Writer.for_programs(',', line_ending: :lf)
  writer.write_header<Row>()
  for hold in holds { writer.write_row([hold.order, hold.ticker, "{hold.shares}"]) }
  writer.take_text().into_bytes()
}
