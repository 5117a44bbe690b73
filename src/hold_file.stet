// Reads and writes the holds file, which is CSV with a row for each part of a fill, and then one
// for each pending order. They share a file so that one save can move shares from a hold to the
// record.
import csv
import error
import time
import ./book { HeldShares, Hold, parse_symbol }
import ./record { Part }

pub data Contents { holds: List<Hold> = [], parts: List<Part> = [] }

// A hold leaves the fill's columns empty, and a file with no fills doesn't have them.
const hold_columns: List<Text> = ["order", "ticker", "shares"]
const all_columns: List<Text> = hold_columns + ["time", "lender", "expires"]

data Row { order: Text, ticker: Text, shares: HeldShares }
Row is csv.Csv { is_saved = true }

pub fn parse(contents: [u8]) -> Contents {
  claim if succeeds { contents.last() == '\n' }

  // What's left of a row may still read, as 9 does for 900. This is checked first, since a cut can
  // also split a character.
  if contents.last() != '\n' {
    fail error.other("its last line is unfinished, so it may have been cut short")
  }

  text = contents.utf8() else fail error.other("it isn't UTF-8 text")
  var reader = csv.named_reader(text, ','), found = Contents {}, orders = Set<Text>()

  // Any other column would be lost at the next save.
  if reader.names != hold_columns and reader.names != all_columns {
    fail error.other(
      "its first line must be order,ticker,shares or order,ticker,shares,time,lender,expires"
    )
  }

  while reader.next() {
    row = reader.decode<Row>()
    order = parse_symbol(row.order) else fail error.other("line {reader.line}: order is blank")
    ticker = parse_symbol(row.ticker) else fail error.other("line {reader.line}: ticker is blank")
    if reader.row is [_, _, _, filled, lender, expires]
        and not (filled.is_empty() and lender.is_empty() and expires.is_empty()) {
      found.parts.push(Part {
        time: time.parse(filled) else fail error.other("line {reader.line}: time is invalid"),
        order,
        ticker,
        shares: row.shares,
        lender: parse_symbol(lender),
        expires: time.parse(expires)
          else fail error.other("line {reader.line}: expires is invalid"),
      })

      continue
    }

    if orders.has(order) {
      fail error.other("line {reader.line}: order {order} is there twice")
    }

    orders.add(order)
    found.holds.push(Hold { order, ticker, shares: row.shares })
  }

  found
}

// Times keep their fractions of a second, since an approval is known by its instant of expiry.
pub fn encode(holds: [Hold], parts: [Part]) -> List<u8> {
  columns = if parts.is_empty() { hold_columns } else { all_columns }
  var writer = csv.Writer.for_programs(',', line_ending: :lf)
  writer.write_row(columns)
  for part in parts {
    (filled, expires) = (time.format(part.time), time.format(part.expires))
    writer.write_row([
      part.order,
      part.ticker,
      "{part.shares}",
      filled,
      part.lender else "",
      expires,
    ])
  }

  for hold in holds {
    cells: [Text; 6] = [hold.order, hold.ticker, "{hold.shares}", "", "", ""]
    writer.write_row(cells[..columns.size])
  }

  writer.take_text().into_bytes()
}
