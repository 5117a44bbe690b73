import ./book
import ./helpers/files { problem }
import ./helpers/samples { at }

test "the file is plain CSV" {
  expect encode([], []) == "order,ticker,shares\n"
  expect encode([Hold { order: "A,1", ticker: "F", shares: 1200 }], [])
    == "order,ticker,shares\n\"A,1\",F,1200\n"
}

const heading = "order,ticker,shares,time,lender,expires\n"

test "fills add three columns, which a hold leaves empty" {
  part = Part {
    time: at("10:00:00"),
    order: "A",
    ticker: "F",
    shares: 5,
    lender: "Elm, Inc.",
    expires: at("16:00:00.000001"),
  }

  expect encode([Hold { order: "A", ticker: "F", shares: 7 }], [part])
    == heading
      + "A,F,5,2027-01-07T10:00:00.000Z,\"Elm, Inc.\",2027-01-07T16:00:00.000001Z\nA,F,7,,,\n"
}

// Any instant in the years 0 to 9999, which are those that an approval file can name.
type Micros = Int where -62_167_219_200_000_000 <= it < 253_402_300_800_000_000
data DrawnPart { hold: Hold, lender: book.Symbol?, time: Micros, expires: Micros }

fn moment(micros: Micros) -> Moment {
  Moment.checked_from_micros(micros) else panic("it's in range")
}

fn DrawnPart.part(self) -> Part {
  Part {
    time: moment(@time),
    order: @hold.order,
    ticker: @hold.ticker,
    shares: @hold.shares,
    lender: @lender,
    expires: moment(@expires),
  }
}

test "any holds and fills read back as they were written" (
  by_order: Map<book.Symbol, (book.Symbol, HeldShares)>,
  drawn: List<DrawnPart>,
) {
  holds = by_order.map((order, (ticker, shares)) => Hold { order, ticker, shares })
  parts = drawn.map(it => it.part())
  expect parse(encode(holds, parts)) == Contents { holds, parts }
}

test "wherever a file is cut, it's refused unless what's left is whole rows" (
  by_order: Map<book.Symbol, (book.Symbol, HeldShares)>,
) {
  // This order has a line break in its quotes, and a character of several bytes.
  var orders = copy by_order
  orders["Ö\n1"] = ("F", 900)
  holds = orders.map((order, (ticker, shares)) => Hold { order, ticker, shares }).last_items(4)
  whole = encode(holds, [])
  row_ends = List.filled_by(holds.size + 1, count => encode(holds[..count], []).size)
  for size in 0..=whole.size {
    found: List<Hold>? = parse(whole[..size]).holds catch _ { none }
    expect found == row_ends.find(size).map(count => copy holds[..count])
  }
}

test "a file with fills is refused too, if it's cut within a line" {
  rows = [
    "Ö,F,900,2027-01-07T10:00:00.000Z,\"Elm\nTrust\",2027-01-07T16:00:00.000Z\n",
    "Ö,F,100,2027-01-07T10:00:00.000Z,,2027-01-08T10:00:00.000Z\n",
    "Ö,F,50,,,\n",
  ]
  whole = (heading + rows.join("")).into_bytes()
  row_ends = List.filled_by(rows.size + 1, count => heading.size + rows[..count].sum(it => it.size))
  for size in 0..=whole.size {
    expect (problem(parse, whole[..size]) == "none") == row_ends.has(size)
  }
}

test "a damaged fill is refused, and isn't taken for a hold" {
  noon = "2027-01-07T12:00:00Z"
  expect problem(parse, "{heading}A,F,1,{each(",Elm,", ",,{noon}", "x,Elm,{noon}")}\n")
    == "line 2: time is invalid"
  expect problem(parse, "{heading}A,F,1,{noon},Elm,{each("", "x")}\n")
    == "line 2: expires is invalid"
  expect problem(parse, "{heading}A,F,{each("0,{noon},Elm,{noon}", "1")}\n").contains("line 2")
}

test "a cut says so, even at the very start, within a character or between CR and LF" {
  whole = "order,ticker,shares\r\nÖ,F,900\r\n".bytes
  size = each(0..whole.size)
  if size != "order,ticker,shares\r\n".size {
    expect problem(parse, whole[..size])
      == "its last line is unfinished, so it may have been cut short"
  }
}

test "a damaged file is refused, and isn't taken for one with fewer holds" {
  expect problem(parse, each("\n", "order,ticker,shares,note\n"))
    == "its first line must be order,ticker,shares or order,ticker,shares,time,lender,expires"
  expect problem(parse, "order,ticker,shares\nA,F,1\nA,GM,2\n") == "line 3: order A is there twice"
  expect problem(parse, "order,ticker,shares\nA,F{each("", ",0", ",x")}\n").contains("line 2")
}

test "orders and tickers are trimmed, and can't be blank" {
  space = each(" ", "\t", "\u{a0}")
  first_line = "order,ticker,shares\n"
  expect parse("{first_line}{space}A 1{space},{space}BRK B{space},5\n").holds
    == [Hold { order: "A 1", ticker: "BRK B", shares: 5 }]
  expect problem(parse, "{first_line}A,F,1\nA{space},GM,2\n") == "line 3: order A is there twice"
  expect problem(parse, "{first_line}{space},F,1\n") == "line 2: order is blank"
  expect problem(parse, "{first_line}A,{space},1\n") == "line 2: ticker is blank"
}

test "a ticker or a lender that was saved with a line break still reads" {
  noon = "2027-01-07T12:00:00Z"
  found = parse("{heading}A,\"F\nG\",1,{noon},\"Elm\nTrust\",{noon}\nA,\"F\nG\",2,,,\n")
  expect found.holds[0].ticker == "F\nG" and found.parts[0].lender == "Elm\nTrust"
}

test "no row makes the reader panic" (row: Text) {
  _ = problem(parse, "order,ticker,shares\n{row},1\n")
  _ = problem(parse, "{heading}A,F,1,{row},Elm,{row}\n")
}
