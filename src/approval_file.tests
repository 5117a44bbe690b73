import ./helpers/files { problem }
import ./helpers/samples { at, header }

test "columns are found by name, as a spreadsheet writes them" {
  text = "\u{feff}Expires, Shares,Rate,Lender,Issuer,Ticker\r\n"
    + "2027-01-07T11:00:00-05:00, 0 ,0.3,Elm,\"Apple, Inc.\", AAPL\r\n\r\n"
  expect parse(text) == [
    Listing {
      security: Security { ticker: "AAPL", issuer: "Apple, Inc." },
      approval: Approval { lender: "Elm", shares: 0, expires: at("16:00:00") },
    },
  ]
}

test "a heading is trimmed like any other cell" {
  expect parse(header.replace(",", "\u{a0},")).is_empty()
}

test "a header alone has no approvals, but an empty file is refused" {
  expect parse(header).is_empty()
  expect problem(parse, "") == "it has no column named ticker"
  expect problem(parse, "ticker,issuer,lender,shares\n") == "it has no column named expires"
}

test "a bad count is refused by its line" {
  shares = each("-1", "1.5", "many", "9223372036854775808")
  expect problem(
    parse,
    "{header}A,Acme,Elm,1,2027-01-07T16:00:00Z\nA,Acme,Elm,{shares},2027-01-07T16:00:00Z",
  ) == "line 3: shares must be a whole number, 0 or more"
}

test "a count may have a plus sign or leading zeros, but no commas" {
  for (written, shares) in [("+5", 5), ("007", 7)] {
    expect parse("{header}A,Acme,Elm,{written},2027-01-07T16:00:00Z")[0].approval.shares == shares
  }

  expect problem(parse, "{header}A,Acme,Elm,\"1,000\",2027-01-07T16:00:00Z")
    == "line 2: shares must be a whole number, 0 or more"
}

test "an expiry needs a time and an offset" {
  expires = each("2027-01-07", "2027-01-07T16:00:00", "2027-02-30T16:00:00Z")
  expect problem(parse, "{header}A,Acme,Elm,1,{expires}")
    .starts_with("line 2: expires must look like")
}

test "blank cells, short rows and other encodings are refused" {
  expect problem(parse, "{header} ,Acme,Elm,1,2027-01-07T16:00:00Z") == "line 2: ticker is blank"
  expect problem(parse, "{header}A,Acme,Elm").contains("line 2")
  expect problem(parse, [0xff, 0xfe]) == "it isn't UTF-8 text"
}

test "a blank cell in any column is refused" {
  blank = each(0..5)
  var cells: List<Text> = ["A", "Acme", "Elm", "1", "2027-01-07T16:00:00Z"]
  cells[blank] = " "
  expect problem(parse, header + cells.join(",")) == "line 2: {columns[blank]} is blank"
}

test "an unquoted comma in a count, or a second shares column, isn't read as another number" {
  expect problem(
    parse,
    "ticker,issuer,lender,expires,shares\nA,Acme,Elm,2027-01-07T16:00:00Z,1,900",
  ).contains("line 2")
  expect problem(parse, "ticker,issuer,lender,shares,expires,Shares\n")
    == "it has more than one column named shares"
}

test "unused columns may share a name, and have line breaks" {
  row = "TSLA,\"Tesla, Inc.\",North,1000,2099-01-01T00:00:00Z,5,\"first line\nsecond line\"\n"
  listings = parse("{header.trim()},{each("note", "Note")},note\n{row}")
  expect listings.map(it => "{it.approval.shares} {it.security.ticker}") == ["1000 TSLA"]
  expect problem(parse, "{header.trim()},Shares,note\n{row}")
    == "it has more than one column named shares"
}

table Heading | text: Str      | repeats: Str? {
  note        | "note"         | none
  loud_note   | " Note"        | none
  blank       | ""             | none
  space       | " "            | none
  near_miss   | "shares 2"     | none
  ticker      | "ticker"       | "ticker"
  issuer      | "ISSUER"       | "issuer"
  lender      | " lender "     | "lender"
  shares      | "Shares\u{a0}" | "shares"
  expires     | "\"expires\""  | "expires"
}

test "more columns change nothing, wherever they are, unless one repeats a column that's used" (
  added: [(Heading, u8); 3],
) {
  var names = columns.map(it => "{it}")
  var cells: List<Text> = ["A", "Acme", "Elm", "1", "2027-01-07T16:00:00Z"]
  plain = parse(header + cells.join(","))
  extras = added.first_items(each(1..=3))
  for (heading, place) in extras {
    position = Int(place) % (names.size + 1)
    names.insert(position, heading.text)
    cells.insert(position, "\"9\n9\"")
  }

  text = "{names.join(",")}\n{cells.join(",")}\n"
  repeated = extras.filter_map(((heading, _)) => heading.repeats)
  if repeated.is_empty() {
    expect parse(text) == plain
  } else {
    expect repeated.any(it => problem(parse, text) == "it has more than one column named {it}")
  }
}

test "wherever two stray quotes fall, no row is lost or joined to another" {
  turn = each(0..5)  // Each column takes each place.
  var grid = List<Text>()
  for line in samples.stray_quotes.replace("\"", "").lines() {
    cells = line.split(',').list()
    for i in 0..5 { grid.push(cells[(i + turn) % 5]) }
  }

  ending = each("\n", "\r\n")
  whole = parse(grid.chunks(5).map(it => it.join(",")).join(ending))
  opening = each(0..grid.size)
  closing = each(opening..grid.size)
  grid[opening].insert(0, "\"")
  grid[closing].add("\"")
  listings = parse(grid.chunks(5).map(it => it.join(",")).join(ending)) catch _ {
    expect opening != closing
    return
  }

  expect listings == whole
}

test "a line break in a ticker, an issuer or a lender is refused by its column and first line" {
  (column, line_break) = (each(0..3), each("\n", "\r\n", "\r"))
  var cells: List<Text> = ["A", "Acme", "Elm", "1", "2027-01-07T16:00:00Z"]
  good = cells.join(",")
  cells[column] = "\"{each("A{line_break}B", "{line_break}A", "A{line_break}")}\""
  expect problem(parse, "{header.trim()},note\n{good},\"two\nlines\"\n{cells.join(",")},\n")
    == "line 4: {columns[column]} has a line break"
}

test "a line break is named though its quotes also leave the row short" {
  joined = samples.stray_quotes.replace("Baz\",North", "Baz,North\"")
  expect problem(parse, joined) == "line 2: issuer has a line break"
}

test "no row makes the reader panic" (row: Text) { _ = problem(parse, header + row) }
