// Sample data for the other tests.
import idmap { Id }
import time
import ../approval_file
import ../book { Book, HeldShares, Hold, Security }

pub const header = "ticker,issuer,lender,shares,expires\n"

// The usual approvals. At 10:00, MSFT's has expired, and one of AAPL's has two hours left.
pub const approvals = """
  ticker,issuer,lender,shares,expires
  TSLA,Tesla Inc.,Northbank,300,2027-01-07T16:00:00Z
  AAPL,Apple Inc.,Northbank,5000,2027-01-07T16:00:00Z
  AAPL,APPLE INC,Harbor Trust,2000,2027-01-07T12:00:00Z
  MSFT,Microsoft Corp.,Harbor Trust,800,2027-01-07T09:00:00Z

  """

// 1,000 TSLA that outlast any test, for those that don't set the clock.
pub const tesla_until_2099 = "{header}TSLA,Tesla Inc.,Elm,1000,2099-01-01T00:00:00Z\n"

// 1,000 TSLA that expire on the day of the samples, as a row for `files.approve` and as a file.
pub const north = "North,1000,2027-01-07T16:00:00Z"
pub const tesla_until_1600 = "{header}TSLA,Tesla Inc.,{north}\n"

// The same, and 500 AAPL, which are listed first.
pub const tesla_and_apple = "{tesla_until_1600}AAPL,Apple Inc.,North,500,2027-01-07T16:00:00Z\n"

// 1,000 each of three lasting securities, whose tickers can be mistaken for the key f.
pub const tesla_ford_and_cf = """
  ticker,issuer,lender,shares,expires
  TSLA,Tesla Inc.,North,1000,2099-01-01T00:00:00Z
  F,Ford,North,1000,2099-01-01T00:00:00Z
  CF,CF Industries,North,1000,2099-01-01T00:00:00Z

  """

// As CSV this is one row, whose issuer runs from Foo to Baz.
pub const stray_quotes = """
  ticker,issuer,lender,shares,expires
  X,"Foo,North,10,2099-01-01T00:00:00Z
  Y,Bar,North,20,2099-01-01T00:00:00Z
  Z,Baz",North,3000,2099-01-01T00:00:00Z

  """

pub const no_holds = "order,ticker,shares\n"

pub const two_holds = "{no_holds}A,TSLA,100\nB,TSLA,200\n"

// Returns a time on the day of the samples, such as "10:00:00".
pub fn at(time_of_day: Str) -> Moment {
  time.parse("2027-01-07T{time_of_day}Z") else panic("that isn't a time")
}

pub fn book_of(text: Str) -> Book {
  var book = Book.new()
  book.replace_approvals(approval_file.parse(text))
  book
}

pub fn id_of(book: Book, ticker: Str) -> Id<Security> {
  book.securities.find(ticker) else panic("there's no {ticker}")
}

pub fn tesla(order: Str, shares: HeldShares) -> Hold { Hold { order, ticker: "TSLA", shares } }
