// The terms that charging.stet's claims use, and the lemmas that prove them.
part of charging

spec fn lent_in(approvals: [Approval], borrow: Borrow) -> Int {
  claim result >= 0

  approvals.sum(it => if (it.expires, it.lender) == borrow { it.shares } else { 0 })
}

spec fn charged_in(parts: [Part], ticker: Text, borrow: Borrow) -> Int {
  claim result >= 0

  parts.sum(it => {
    if it.ticker == ticker and it.expires == borrow.0 and it.lender == borrow.1 {
      it.shares
    } else {
      0
    }
  })
}

// An approval that has expired has no room.
spec fn room_of(borrow: Borrow, fill: Fill, approvals: [Approval], earlier: [Part]) -> Int {
  if borrow.0 <= fill.time { return 0 }
  max(lent_in(approvals, borrow) - charged_in(earlier, fill.ticker, borrow), 0)
}

// True if the part is the fill's, and is sold from then on: for 24 hours, if it has no lender.
spec fn is_part_of(part: Part, fill: Fill) -> Bool {
  (part.time, part.order, part.ticker) == (fill.time, fill.order, fill.ticker)
    and if part.lender is none { part.expires == fill.time + 24h } else { fill.time < part.expires }
}

spec fn is_split_of(parts: [Part], fill: Fill) -> Bool {
  parts.sum(it => it.shares) == fill.shares and every it in parts { is_part_of(it, fill) }
}

spec fn stays_in_room(parts: [Part], fill: Fill, approvals: [Approval], earlier: [Part]) -> Bool {
  every borrow: Borrow {
    charged_in(parts, fill.ticker, borrow) <= room_of(borrow, fill, approvals, earlier)
  }
}

// A part with no lender comes after every approval.
spec fn comes_before(borrow: Borrow, part: Part) -> Bool {
  lender = part.lender else return true
  borrow < (part.expires, lender)
}

// True if the parts are in order, one for each approval, and none skips an approval that has room.
spec fn is_in_turn(parts: [Part], fill: Fill, approvals: [Approval], earlier: [Part]) -> Bool {
  (every j in 0..parts.size {
    every i in 0..j {
      parts[i].lender is some(lender) and comes_before((parts[i].expires, lender), parts[j])
    }
  })
    and every part in parts {
      every borrow: Borrow {
        if comes_before(borrow, part) {
          charged_in(parts, fill.ticker, borrow) == room_of(borrow, fill, approvals, earlier)
        }
      }
    }
}

// True if `after` is the record `before`, followed by the fill's parts.
pub spec fn is_recorded(after: [Part], before: [Part], fill: Fill, approvals: [Approval]) -> Bool {
  after.size > before.size
    and after[..before.size] == before
    and is_split_of(after[before.size..], fill)
    and stays_in_room(after[before.size..], fill, approvals, before)
    and is_in_turn(after[before.size..], fill, approvals, before)
}

// The order of the approval file's rows makes no difference.
pub proof fn rows_in_any_order(
  parts: [Part],
  fill: Fill,
  a: [Approval],
  b: [Approval],
  earlier: [Part],
) {
  require is_permutation(a, b), is_split_of(parts, fill)
  require stays_in_room(parts, fill, a, earlier), is_in_turn(parts, fill, a, earlier)
  claim is_recorded(earlier + parts, earlier, fill, b)
}

pub proof fn is_all_sold(parts: [Part], fill: Fill) {
  require is_split_of(parts, fill)
  claim if fill.time < fill.time + 24h {
    every ticker: Text {
      sold_in(parts, ticker, fill.time) == if ticker == fill.ticker { fill.shares } else { 0 }
    }
  }
}

// True if a loop that has come to `at` is past this borrow.
spec fn is_passed(borrow: Borrow, borrows: [Borrow], at: Int) -> Bool {
  if borrows.get(at) is some(next) { borrow < next } else { true }
}

// A part may be added once every approval before it is full, if its own has the room.
proof fn one_more_part(
  parts: [Part],
  next: Part,
  fill: Fill,
  approvals: [Approval],
  earlier: [Part],
) {
  require stays_in_room(parts, fill, approvals, earlier),
    is_in_turn(parts, fill, approvals, earlier)
  require next.ticker == fill.ticker
  require every it in parts {
    it.lender is some(lender) and comes_before((it.expires, lender), next)
  }

  require every borrow: Borrow {
    if comes_before(borrow, next) {
      charged_in(parts, fill.ticker, borrow) == room_of(borrow, fill, approvals, earlier)
    }
  }

  require if next.lender is some(lender) {
    charged_in(parts, fill.ticker, (next.expires, lender)) + next.shares
      <= room_of((next.expires, lender), fill, approvals, earlier)
  }

  claim stays_in_room(parts + [next], fill, approvals, earlier)
  claim is_in_turn(parts + [next], fill, approvals, earlier)
  claim every borrow: Borrow {
    charged_in(parts + [next], fill.ticker, borrow)
      == charged_in(parts, fill.ticker, borrow)
        + if next.expires == borrow.0 and next.lender == borrow.1 { next.shares } else { 0 }
  }
}
