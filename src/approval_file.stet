// Reads the desk's approval file, which is CSV with a row for each approval.
import csv
import error
import time
import unicode
import ./book { Approval, Listing, Security, Shares, Symbol }

const columns = ["ticker", "issuer", "lender", "shares", "expires"]

// One bad row refuses the whole file, so that nobody trades on part of it without knowing.
pub fn parse(contents: [u8]) -> List<Listing> {
  text = contents.utf8() else fail error.other("it isn't UTF-8 text")

  // `csv.named_reader` would refuse any repeated name, even of a column that isn't used.
  var reader = csv.reader(text, ','), listings = List<Listing>()
  names = if reader.next() { reader.row.map(it => unicode.trim(it).lower_ascii()) } else { [] }
  for column in columns {
    count = names.count(it => it == column)
    if count == 0 { fail error.other("it has no column named {column}") }
    if count > 1 {
      fail error.other("it has more than one column named {column}")
    }
  }

  while reader.next() {
    listings.push(parse_row(Row { names, cells: reader.row, line: reader.line }))
  }

  listings
}

// A row's cells, the names of their columns, and the line where it starts.
data Row { names: [Text], cells: [Text], line: Size }

fn parse_row(row: Row) -> Listing {
  row.check_shape()
  shares = parse_approved_shares(row.text("shares"))
    else fail error.other("line {row.line}: shares must be a whole number, 0 or more")
  expires = time.parse(row.text("expires"))
    else fail error.other("line {row.line}: expires must look like 2027-01-07T16:00:00-05:00")
  Listing {
    security: Security { ticker: row.symbol("ticker"), issuer: row.text("issuer") },
    approval: Approval { lender: row.symbol("lender"), shares, expires },
  }
}

// An approval may be for 0 shares. Its count may have a sign, but no commas.
fn parse_approved_shares(text: Str) -> Shares? { Shares.of(try text.to_int()) }

// Fails unless this is one row, with a cell for each column. Line breaks are looked for first, so
// that the message names their column even if the row is short too.
fn Row.check_shape(self) {
  // Two stray quotes make one cell of all the rows between them. That's never a number or a time,
  // but would pass for a name.
  for column in ["ticker", "issuer", "lender"] {
    if @raw_cell(column) is some(text) and (text.has('\n') or text.has('\r')) {
      fail error.other("line {@line}: {column} has a line break")
    }
  }

  if @cells.size != @names.size { fail csv.ParseError { line: @line, kind: :wrong_cell_count } }
}

// Returns the cell as it was written, or none if the row is too short to have it.
fn Row.raw_cell(self, column: Str) -> Str? {
  try @cells.get(try @names.find_where(it => it == column))
}

// Returns the cell trimmed, and fails if it's blank.
fn Row.text(self, column: Str) -> Str {
  text = unicode.trim(@raw_cell(column) else panic("the header and the row's shape were checked"))
  if text.is_empty() { fail error.other("line {@line}: {column} is blank") }
  text
}

fn Row.symbol(self, column: Str) -> Symbol {
  Symbol.of(@text(column)) else panic("a cell's text is trimmed and isn't blank")
}
