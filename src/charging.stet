// Decides which lenders stand behind a fill.
part charging_proofs

import ./book { Approval, HeldShares, Symbol, Total }
import ./record { Part, sold_in }

// How long shares that no approval had room for count as sold.
const uncovered_time = 24h

pub data Fill { time: Moment, order: Symbol, ticker: Symbol, shares: HeldShares }

// An approval's expiry and lender. Rows that agree in both are one, and these sort in the order
// that they're charged.
type Borrow = (Moment, Symbol)

// Splits the fill into parts. `approvals` are its security's, and `earlier` is the whole record.
pub fn charge(fill: Fill, approvals: [Approval], earlier: [Part]) -> List<Part> {
  claim is_split_of(result, fill)
  claim stays_in_room(result, fill, approvals, earlier)
  claim is_in_turn(result, fill, approvals, earlier)

  // No lender is named for a borrow that has ended, or for more in all than it lends.
  claim every borrow: Borrow {
    if charged_in(result, fill.ticker, borrow) > 0 {
      fill.time < borrow.0
        and charged_in(earlier + result, fill.ticker, borrow) <= lent_in(approvals, borrow)
    }
  }

  var parts = List<Part>(), left: Int = fill.shares
  rooms = rooms_for(fill, approvals, earlier)
  borrows = rooms.keys().sorted()
  prove every j in 0..borrows.size {
    every i in 0..j { borrows[i] < borrows[j] }
  }

  for at, borrow in borrows {
    invariant left >= 0 and parts.sum(it => it.shares) + left == fill.shares
    invariant every it in parts {
      is_part_of(it, fill)
        and it.lender is some(lender)
        and is_passed((it.expires, lender), borrows, at)
    }

    invariant stays_in_room(parts, fill, approvals, earlier)
    invariant is_in_turn(parts, fill, approvals, earlier)
    invariant every other: Borrow {
      if left > 0 and is_passed(other, borrows, at) {
        charged_in(parts, fill.ticker, other) == room_of(other, fill, approvals, earlier)
      }
    }

    prove charged_in(parts, fill.ticker, borrow) == 0
    prove every other: Borrow {
      if is_passed(other, borrows, at + 1) and borrow < other { not rooms.has(other) }
    }

    room = rooms.get(borrow) else panic("it's one of the keys")
    shares = Int(min(room, i128(left)))
    if shares > 0 {
      part = fill.part(shares, borrow.1, borrow.0)
      proof one_more_part(parts, part, fill, approvals, earlier)
      parts.push(part)
      left -= shares
    }
  }

  if left > 0 {
    rest = fill.part(left, none, fill.time + uncovered_time)
    proof one_more_part(parts, rest, fill, approvals, earlier)
    parts.push(rest)
  }

  parts
}

// Returns each unexpired approval's shares, less all that's been charged to it, or 0.
fn rooms_for(fill: Fill, approvals: [Approval], earlier: [Part]) -> Map<Borrow, Total> {
  claim every key: Borrow {
    (result.get(key) else 0) == room_of(key, fill, approvals, earlier)
  }

  var rooms = Map<Borrow, Total>()
  for approval in approvals {
    if approval.is_live(fill.time) {
      rooms.get_or_insert((approval.expires, approval.lender), 0) += approval.shares
    }
  }

  for part in earlier {
    if part.ticker != fill.ticker { continue }
    lender = part.lender else continue
    edit room = rooms.get((part.expires, lender)) else continue
    room = max(room - part.shares, 0)
  }

  rooms
}

fn Fill.part(self, shares: HeldShares, lender: Symbol?, expires: Moment) -> Part {
  Part { time: @time, order: @order, ticker: @ticker, shares, lender, expires }
}
