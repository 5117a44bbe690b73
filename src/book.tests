import ./approval_file
import ./helpers/samples { at, book_of, header, id_of }

test "an approval stops counting at the instant that it expires" {
  book = book_of(samples.approvals)
  apple = id_of(book, "AAPL")
  expect book.approved(apple, at("12:00:00") - 1us) == 7000
  expect book.approved(apple, at("12:00:00")) == 5000
  expect book.approved(apple, at("16:00:00")) == 0
}

test "approvals are listed by expiry, under the issuer's first spelling" {
  book = book_of(samples.approvals)
  apple = id_of(book, "AAPL")
  expect book.approvals_of(apple).map(it => it.lender) == ["Harbor Trust", "Northbank"]
  expect book.securities.at(apple).issuer == "Apple Inc."
}

test "a reload replaces the approvals and the names, and keeps the ids" {
  var book = book_of(samples.approvals)
  (apple, tesla) = (id_of(book, "AAPL"), id_of(book, "TSLA"))
  book.replace_approvals(approval_file.parse("{header}AAPL,Apple,Elm,10,2027-01-08T00:00:00Z"))
  expect book.approved(apple, at("10:00:00")) == 10 and book.approved(tesla, at("10:00:00")) == 0
  expect book.securities.at(apple).issuer == "Apple"
}

test "the largest approvals, with the latest expiry, add up exactly" {
  row = "X,X Corp.,Elm,9223372036854775807,9999-12-31T23:59:59Z\n"
  book = book_of(header + row + row)
  expect "{book.approved(id_of(book, "X"), at("10:00:00"))}" == "18446744073709551614"
}

fn apple_hold(order: Str, shares: HeldShares) -> Hold { Hold { order, ticker: "AAPL", shares } }

test "a hold may take every usable share, but not one more" {
  var book = book_of(samples.approvals)
  now = at("10:00:00")
  book.place(apple_hold("A", 6000), now)
  expect book.place(apple_hold("B", 1001), now) fails :too_few_usable(1000)
  book.place(apple_hold("B", 1000), now)
  expect book.usable(id_of(book, "AAPL"), now) == 0 and book.usable(id_of(book, "TSLA"), now) == 300
}

test "an order has one hold, which is released once" {
  var book = book_of(samples.approvals)
  now = at("10:00:00")
  book.place(apple_hold("A", 100), now)
  expect book.place(Hold { order: "A", ticker: "TSLA", shares: 1 }, now) fails :already_held(_)
  expect book.release("A") == apple_hold("A", 100)
  expect book.release("A") fails :not_held
  expect book.usable(id_of(book, "AAPL"), now) == 7000
}

test "a release doesn't bring back shares whose approval has expired" {
  var book = book_of(samples.approvals)
  apple = id_of(book, "AAPL")
  book.place(apple_hold("A", 3000), at("10:00:00"))
  book.place(apple_hold("B", 4000), at("10:00:00"))

  noon = at("12:00:00")
  expect book.usable(apple, noon) == 0 and book.uncovered(apple, noon) == 2000
  _ = book.release("A")
  expect book.usable(apple, noon) == 1000 and book.uncovered(apple, noon) == 0
}

fn apple_sale(shares: HeldShares, expires: Moment) -> Part {
  Part { time: at("09:00:00"), order: "S", ticker: "AAPL", shares, lender: "Elm", expires }
}

test "sold shares can't be held, and a release doesn't free them" {
  var book = book_of(samples.approvals)
  (apple, now) = (id_of(book, "AAPL"), at("10:00:00"))
  book.replace_record([apple_sale(6000, at("11:00:00"))])
  expect book.place(apple_hold("A", 1001), now) fails :too_few_usable(1000)
  book.place(apple_hold("A", 1000), now)
  _ = book.release("A")
  expect book.usable(apple, now) == 1000 and book.usable(apple, at("11:00:00")) == 7000
}

test "sold shares leave holds uncovered, but never more than is held" {
  var book = book_of(samples.approvals)
  (apple, now) = (id_of(book, "AAPL"), at("10:00:00"))
  book.place(apple_hold("A", 500), now)
  for (sold, uncovered) in [(6500, 0), (6501, 1), (7000, 500), (9000, 500)] {
    book.replace_record([apple_sale(sold, at("11:00:00"))])
    expect book.usable(apple, now) == 0 and book.uncovered(apple, now) == uncovered
  }
}

test "a fill takes no more than is held, and the last of it frees the order's ID" {
  var book = book_of(samples.approvals)
  (apple, now) = (id_of(book, "AAPL"), at("10:00:00"))
  book.place(apple_hold("A", 600), now)
  expect book.fill("A", 601, now) fails :too_few_held(600)
  book.fill("A", 250, now)
  expect book.all_holds() == [apple_hold("A", 350)]
  book.fill("A", 350, now)
  expect book.all_holds().is_empty()
  expect book.fill("A", 1, now) fails :not_held
  book.place(apple_hold("A", 1), now)
  expect book.sold(apple, now) == 600 and book.usable(apple, now) == 6399
}

// There are few tickers, orders and times, so that random steps often meet.
type Few = Int where 0 <= it <= 2
type Count = Int where 1 <= it <= 6
data Row { ticker: Few, shares: Count, hour: Few }

type Step =
  | reload(List<Row>)
  | place(order: Few, ticker: Few, shares: Count)
  | release(order: Few)
  | fill(order: Few, shares: Count)
  | set_clock(hour: Few)

// The spec's rules, over plain lists.
data Model {
  rows: List<Row> = [],
  holds: List<Hold> = [],
  sold: List<SoldShare> = [],
  hour: Int = 0,
}

data SoldShare { ticker: Text, until: Int }

fn Model.usable(self, ticker: Few) -> Int {
  var shares = 0
  for row in @rows {
    if row.ticker == ticker and not row.hour <= @hour { shares += row.shares }
  }

  for hold in @holds {
    if hold.ticker == "T{ticker}" { shares -= hold.shares }
  }

  shares -= @sold.count(it => it.ticker == "T{ticker}" and @hour < it.until)
  if shares < 0 { 0 } else { shares }
}

// Sells a share from the earliest hour that has one left. An uncovered one outlasts every hour.
fn Model.sell_one(edit self, ticker: Str) {
  hours =
    @rows.filter(row => "T{row.ticker}" == ticker and row.hour > @hour).map(row => Int(row.hour))
  until = hours
    .filter(hour => {
      @rows.filter(it => "T{it.ticker}" == ticker and it.hour == hour).sum(it => it.shares)
        > @sold.count(it => it.ticker == ticker and it.until == hour)
    })
    .min()
  @sold.push(SoldShare { ticker, until: until else 24 })
}

fn is_accepted<E>(action: fn() fails E) -> Bool {
  action() catch _ { return false }
  true
}

test "a Book agrees with plain lists" (first: List<Row>, steps: List<Step>) {
  var book = Book.new(), model = Model {}
  all_steps: List<Step> = [:reload(first)]
  for step in all_steps + steps {
    match step {
      :reload(rows) => {
        lines =
          rows.map(row => "T{row.ticker},Acme,Elm,{row.shares},2027-01-07T0{row.hour}:00:00Z\n")
        book.replace_approvals(approval_file.parse(header + lines.join("")))
        model.rows = rows
      }
      :place(order, ticker, shares) => {
        hold = Hold { order: "O{order}", ticker: "T{ticker}", shares }
        is_allowed =
          shares <= model.usable(ticker) and model.holds.all(it => it.order != hold.order)
        expect is_accepted(() => book.place(hold, at("0{model.hour}:00:00"))) == is_allowed
        if is_allowed { model.holds.push(hold) }
      }
      :release(order) => {
        is_held = model.holds.any(it => it.order == "O{order}")
        expect is_accepted(() => { _ = book.release("O{order}") }) == is_held
        model.holds.retain(it => it.order != "O{order}")
      }
      :fill(order, shares) => {
        found = model.holds.find_where(it => it.order == "O{order}" and shares <= it.shares)
        expect is_accepted(() => book.fill("O{order}", shares, at("0{model.hour}:00:00")))
          == (found is not none)
        if found is some(index) {
          hold = model.holds.remove(index)
          for _ in 0..shares { model.sell_one(hold.ticker) }
          if shares < hold.shares {
            model.holds.push(Hold { ..hold, shares: hold.shares - shares })
          }
        }
      }
      :set_clock(hour) => model.hour = hour
    }

    for ticker in 0..=2 {
      security = book.securities.find("T{ticker}") else continue
      expect book.usable(security, at("0{model.hour}:00:00")) == model.usable(ticker)
      expect book.holds_of(security)
        == model.holds.filter(it => it.ticker == "T{ticker}").sorted_by(it => it.order[..])
    }
  }
}
