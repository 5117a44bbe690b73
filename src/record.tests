import ./helpers/samples { at }

fn part(ticker: Symbol, shares: HeldShares, expires: Moment) -> Part {
  Part { time: at("10:00:00"), order: "A", ticker, shares, lender: "North", expires }
}

test "a part stops counting as sold at the instant that it expires" {
  record = Record.new([
    part("TSLA", 400, at("16:00:00")),
    part("AAPL", 7, at("16:00:00")),
    part("TSLA", 200, at("12:00:00")),
  ])
  expect record.sold("TSLA", at("12:00:00") - 1us) == 600
  expect record.sold("TSLA", at("12:00:00")) == 400
  expect record.sold("TSLA", at("16:00:00")) == 0
  expect record.sold("AAPL", at("12:00:00")) == 7 and record.sold("F", at("12:00:00")) == 0
}

test "the largest parts add up exactly" {
  largest = part("X", Int.max_value(), at("16:00:00"))
  expect "{Record.new([largest, largest]).sold("X", at("10:00:00"))}" == "18446744073709551614"
}

// There are few tickers and times, so that random parts often meet.
type Few = Int where 0 <= it <= 3
data Drawn { ticker: Few, shares: HeldShares, hour: Few }

test "what's sold is the unexpired parts, whatever their order" (drawn: List<Drawn>) {
  record = Record.new(drawn.map(it => part("T{it.ticker}", it.shares, at("1{it.hour}:00:00"))))
  for ticker in 0..=3 {
    for hour in 0..=3 {
      expect record.sold("T{ticker}", at("1{hour}:00:00"))
        == drawn.filter(it => it.ticker == ticker and it.hour > hour).sum(it => i128(it.shares))
    }
  }
}
