// Reads the desk's approval file, which is CSV with a row for each approval.
import csv
import error
import time
import unicode
import ./book { Approval, Listing, Security, Shares, Symbol, parse_symbol }

const columns = ["ticker", "issuer", "lender", "shares", "expires"]

// One bad row refuses the whole file, so that nobody trades on part of it without knowing.
pub fn parse(contents: [u8]) -> List<Listing> {
  text = contents.utf8() else fail error.other("it isn't UTF-8 text")

  // `csv.named_reader` would refuse any repeated name, even of a column that isn't used.
  var reader = csv.reader(text, ','), listings = List<Listing>()
  names = if reader.next() { reader.row.map(it => unicode.trim(it).lower_ascii()) } else { [] }
  for column in columns {
    count = names.count(it => it == column)
    if count == 0 { fail error.other("it has no column named {column}") }
    if count > 1 {
      fail error.other("it has more than one column named {column}")
    }
  }

  while reader.next() {
    listings.push(parse_row(Row { names, cells: reader.row, line: reader.line }))
  }

  listings
}

// A row's cells, the names of their columns, and the line where it starts.
data Row { names: [Text], cells: [Text], line: Size }

fn Row.get(self, column: Str) -> Str? { try @cells.get(try @names.find_where(it => it == column)) }

fn parse_row(row: Row) -> Listing {
  // Two stray quotes make one cell of all the rows between them. That's never a number or a time,
  // but would pass for a name.
  for column in ["ticker", "issuer", "lender"] {
    if row.get(column) is some(text) and (text.has('\n') or text.has('\r')) {
      fail error.other("line {row.line}: {column} has a line break")
    }
  }

  if row.cells.size != row.names.size {
    fail csv.ParseError { line: row.line, kind: :wrong_cell_count }
  }

  shares = parse_shares(cell(row, "shares"))
    else fail error.other("line {row.line}: shares must be a whole number, 0 or more")
  expires = time.parse(cell(row, "expires"))
    else fail error.other("line {row.line}: expires must look like 2027-01-07T16:00:00-05:00")
  Listing {
    security: Security { ticker: cell(row, "ticker"), issuer: cell(row, "issuer") },
    approval: Approval { lender: cell(row, "lender"), shares, expires },
  }
}

fn parse_shares(text: Str) -> Shares? { Shares.of(try text.to_int()) }

// Every cell is trimmed and can't be blank, like a ticker.
fn cell(row: Row, column: Str) -> Symbol {
  text = row.get(column) else panic("the header and the row's size were checked")
  parse_symbol(text) else fail error.other("line {row.line}: {column} is blank")
}
