// Reads the desk's approval file, which is CSV with a row for each approval.
import csv
import error
import time
import unicode
import ./book { Approval, Listing, Security, Shares, Symbol, parse_symbol }

const columns = ["ticker", "issuer", "lender", "shares", "expires"]

// One bad row refuses the whole file, so that nobody trades on part of it without knowing.
pub fn parse(contents: [u8]) -> List<Listing> {
  text = contents.utf8() else fail error.other("it isn't UTF-8 text")
  var reader = csv.named_reader(text, ','), listings = List<Listing>()
  reader.rename_columns(name => unicode.trim(name).lower_ascii())
  for column in columns {
    if not reader.names.has(column) { fail error.other("it has no column named {column}") }
  }

  while reader.next() { listings.push(parse_row(reader)) }

  listings
}

fn parse_row(reader: csv.Reader) -> Listing {
  // Two stray quotes make one cell of all the rows between them. That's never a number or a time,
  // but would pass for a name.
  for column in ["ticker", "issuer", "lender"] {
    if reader.get(column) is some(text) and (text.has('\n') or text.has('\r')) {
      fail error.other("line {reader.line}: {column} has a line break")
    }
  }

  shares = parse_shares(cell(reader, "shares"))
    else fail error.other("line {reader.line}: shares must be a whole number, 0 or more")
  expires = time.parse(cell(reader, "expires"))
    else fail error.other("line {reader.line}: expires must look like 2027-01-07T16:00:00-05:00")
  Listing {
    security: Security { ticker: cell(reader, "ticker"), issuer: cell(reader, "issuer") },
    approval: Approval { lender: cell(reader, "lender"), shares, expires },
  }
}

fn parse_shares(text: Str) -> Shares? { Shares.of(try text.to_int()) }

// Every cell is trimmed and can't be blank, like a ticker.
fn cell(reader: csv.Reader, column: Str) -> Symbol {
  text = reader.get(column) else panic("the header was checked")
  parse_symbol(text) else fail error.other("line {reader.line}: {column} is blank")
}
