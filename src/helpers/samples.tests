// Sample data for the other tests.
import idmap { Id }
import io
import system { FakeDisk }
import tasks
import time
import ../approval_file
import ../book { Book, Security }

pub const header = "ticker,issuer,lender,shares,expires\n"

pub const approvals = """
  ticker,issuer,lender,shares,expires
  TSLA,Tesla Inc.,Northbank,300,2027-01-07T16:00:00Z
  AAPL,Apple Inc.,Northbank,5000,2027-01-07T16:00:00Z
  AAPL,APPLE INC,Harbor Trust,2000,2027-01-07T12:00:00Z
  MSFT,Microsoft Corp.,Harbor Trust,800,2027-01-07T09:00:00Z

  """

pub const thousand_tesla = "{header}TSLA,Tesla Inc.,Elm,1000,2099-01-01T00:00:00Z\n"

pub const north_thousand = "{header}TSLA,Tesla Inc.,North,1000,2027-01-07T16:00:00Z\n"

pub const three_thousands = """
  ticker,issuer,lender,shares,expires
  TSLA,Tesla Inc.,North,1000,2099-01-01T00:00:00Z
  F,Ford,North,1000,2099-01-01T00:00:00Z
  CF,CF Industries,North,1000,2099-01-01T00:00:00Z

  """

// As CSV this is one row, whose issuer runs from Foo to Baz.
pub const stray_quotes = """
  ticker,issuer,lender,shares,expires
  X,"Foo,North,10,2099-01-01T00:00:00Z
  Y,Bar,North,20,2099-01-01T00:00:00Z
  Z,Baz",North,3000,2099-01-01T00:00:00Z

  """

pub const no_holds = "order,ticker,shares\n"

pub const two_holds = "{no_holds}A,TSLA,100\nB,TSLA,200\n"

// Returns a time on the day of the samples, such as "10:00:00".
pub fn at(time_of_day: Str) -> Moment {
  time.parse("2027-01-07T{time_of_day}Z") else panic("that isn't a time")
}

pub fn book_of(text: Str) -> Book {
  var book = Book.new()
  book.replace_approvals(approval_file.parse(text))
  book
}

pub fn id_of(book: Book, ticker: Str) -> Id<Security> {
  book.securities.find(ticker) else panic("there's no {ticker}")
}

pub fn disk() -> FakeDisk {
  var disk = FakeDisk.new()
  disk.write_file("approvals.csv", approvals)
  disk.write_file("holds.csv", no_holds)
  disk
}

// Keeps the holds file busy, as another picker does while it saves to a slow disk.
pub fn take_a_turn(time: Duration) {
  io.update("holds.csv", contents => {
    _ = tasks.sleep(time)
    copy (contents else panic("the sample disk has a holds file"))
  })
}
