fn problem(text: Str) -> Text {
  _ = parse(text) catch e { return "{e}" }
  "none"
}

test "the file is plain CSV" {
  expect encode([]) == "order,ticker,shares\n"
  expect encode([Hold { order: "A,1", ticker: "F", shares: 1200 }])
    == "order,ticker,shares\n\"A,1\",F,1200\n"
}

test "any holds read back as they were written" (by_order: Map<Text, (Text, HeldShares)>) {
  holds = by_order.map((order, (ticker, shares)) => Hold { order, ticker, shares })
  expect parse(encode(holds)) == holds
}

test "a damaged file is refused, and isn't taken for one with fewer holds" {
  expect problem(each("", "order,ticker,shares,note\n"))
    == "its first line must be order,ticker,shares"
  expect problem("order,ticker,shares\nA,F,1\nA,GM,2\n") == "line 3: order A is there twice"
  expect problem("order,ticker,shares\nA,F{each("", ",0", ",x")}\n").contains("line 2")
}
