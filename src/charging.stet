// Decides which lenders stand behind a fill.
import ./book { Approval, HeldShares, Symbol, Total }
import ./record { Part }

// How long shares that no approval had room for count as sold.
pub const uncovered_time = 24h

pub data Fill { time: Moment, order: Symbol, ticker: Symbol, shares: HeldShares }

// An approval's expiry and lender. Rows that agree in both are one, and these sort in the order
// that they're charged.
type Borrow = (Moment, Symbol)

// Splits the fill into parts. `approvals` are its security's, and `earlier` is the whole record.
pub fn charge(fill: Fill, approvals: [Approval], earlier: [Part]) -> List<Part> {
  var parts = List<Part>(), left: Int = fill.shares
  rooms = rooms_for(fill, approvals, earlier)
  for (expires, lender) in rooms.keys().sorted() {
    room = rooms.get((expires, lender)) else panic("it's one of the keys")
    shares = Int(min(room, i128(left)))
    if shares > 0 {
      parts.push(fill.part(shares, lender, expires))
      left -= shares
    }
  }

  if left > 0 {
    parts.push(fill.part(left, none, fill.time + uncovered_time))
  }

  parts
}

// Returns each unexpired approval's shares, less all that's been charged to it, or 0.
fn rooms_for(fill: Fill, approvals: [Approval], earlier: [Part]) -> Map<Borrow, Total> {
  var rooms = Map<Borrow, Total>()
  for approval in approvals {
    if approval.is_live(fill.time) {
      rooms.get_or_insert((approval.expires, approval.lender), 0) += approval.shares
    }
  }

  for part in earlier {
    if part.ticker != fill.ticker { continue }
    lender = part.lender else continue
    edit room = rooms.get((part.expires, lender)) else continue
    room = max(room - part.shares, 0)
  }

  rooms
}

fn Fill.part(self, shares: HeldShares, lender: Symbol?, expires: Moment) -> Part {
  Part { time: @time, order: @order, ticker: @ticker, shares, lender, expires }
}
