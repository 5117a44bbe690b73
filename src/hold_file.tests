import ./book

fn problem(contents: [u8]) -> Text {
  _ = parse(contents) catch e { return "{e}" }
  "none"
}

test "the file is plain CSV" {
  expect encode([]) == "order,ticker,shares\n"
  expect encode([Hold { order: "A,1", ticker: "F", shares: 1200 }])
    == "order,ticker,shares\n\"A,1\",F,1200\n"
}

test "any holds read back as they were written" (
  by_order: Map<book.Symbol, (book.Symbol, HeldShares)>,
) {
  holds = by_order.map((order, (ticker, shares)) => Hold { order, ticker, shares })
  expect parse(encode(holds)) == holds
}

test "wherever a file is cut, it's refused unless what's left is whole rows" (
  by_order: Map<book.Symbol, (book.Symbol, HeldShares)>,
) {
  // This order has a line break in its quotes, and a character of several bytes.
  var orders = copy by_order
  orders["Ö\n1"] = ("F", 900)
  holds = orders.map((order, (ticker, shares)) => Hold { order, ticker, shares }).last_items(4)
  whole = encode(holds)
  row_ends = List.filled_by(holds.size + 1, count => encode(holds[..count]).size)
  for size in 0..=whole.size {
    found: List<Hold>? = parse(whole[..size]) catch _ { none }
    expect found == row_ends.find(size).map(count => copy holds[..count])
  }
}

test "a cut says so, even at the very start, within a character or between CR and LF" {
  whole = "order,ticker,shares\r\nÖ,F,900\r\n".bytes
  size = each(0..whole.size)
  if size != "order,ticker,shares\r\n".size {
    expect problem(whole[..size]) == "its last line is unfinished, so it may have been cut short"
  }
}

test "a damaged file is refused, and isn't taken for one with fewer holds" {
  expect problem(each("\n", "order,ticker,shares,note\n"))
    == "its first line must be order,ticker,shares"
  expect problem("order,ticker,shares\nA,F,1\nA,GM,2\n") == "line 3: order A is there twice"
  expect problem("order,ticker,shares\nA,F{each("", ",0", ",x")}\n").contains("line 2")
}

test "orders and tickers are trimmed, and can't be blank" {
  space = each(" ", "\t", "\u{a0}")
  first_line = "order,ticker,shares\n"
  expect parse("{first_line}{space}A 1{space},{space}BRK B{space},5\n")
    == [Hold { order: "A 1", ticker: "BRK B", shares: 5 }]
  expect problem("{first_line}A,F,1\nA{space},GM,2\n") == "line 3: order A is there twice"
  expect problem("{first_line}{space},F,1\n") == "line 2: order is blank"
  expect problem("{first_line}A,{space},1\n") == "line 2: ticker is blank"
}

test "no row makes the reader panic" (row: Text) { _ = problem("order,ticker,shares\n{row},1\n") }
