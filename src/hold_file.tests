import ./book

fn problem(text: Str) -> Text {
  _ = parse(text) catch e { return "{e}" }
  "none"
}

test "the file is plain CSV" {
  expect encode([]) == "order,ticker,shares\n"
  expect encode([Hold { order: "A,1", ticker: "F", shares: 1200 }])
    == "order,ticker,shares\n\"A,1\",F,1200\n"
}

test "any holds read back as they were written" (
  by_order: Map<book.Symbol, (book.Symbol, HeldShares)>,
) {
  holds = by_order.map((order, (ticker, shares)) => Hold { order, ticker, shares })
  expect parse(encode(holds)) == holds
}

test "wherever a file is cut, it's refused unless what's left is whole rows" (
  by_order: Map<book.Symbol, (book.Symbol, HeldShares)>,
) {
  // The first has a line break in its quotes, and a character of several bytes.
  holds = [Hold { order: "Ö\n1", ticker: "F", shares: 900 }]
    + by_order.map((order, (ticker, shares)) => Hold { order, ticker, shares }).first_items(3)
  whole = encode(holds)
  row_ends = List.filled_by(holds.size + 1, count => encode(holds[..count]).size)
  for size in 0..=whole.size {
    found: List<Hold>? = parse(whole[..size]) catch _ { none }
    expect found == row_ends.find(size).map(count => copy holds[..count])
  }
}

test "a damaged file is refused, and isn't taken for one with fewer holds" {
  expect problem(each("", "order,ticker,shares,note\n"))
    == "its first line must be order,ticker,shares"
  expect problem("order,ticker,shares\nA,F,1\nA,GM,2\n") == "line 3: order A is there twice"
  expect problem("order,ticker,shares\nA,F{each("", ",0", ",x")}\n").contains("line 2")
}

test "orders and tickers are trimmed, and can't be blank" {
  space = each(" ", "\t", "\u{a0}")
  first_line = "order,ticker,shares\n"
  expect parse("{first_line}{space}A 1{space},{space}BRK B{space},5\n")
    == [Hold { order: "A 1", ticker: "BRK B", shares: 5 }]
  expect problem("{first_line}A,F,1\nA{space},GM,2\n") == "line 3: order A is there twice"
  expect problem("{first_line}{space},F,1\n") == "line 2: order is blank"
  expect problem("{first_line}A,{space},1\n") == "line 2: ticker is blank"
}

test "no row makes the reader panic" (row: Text) { _ = problem("order,ticker,shares\n{row},1\n") }
