// The terms that book.stet's claims use, and the lemmas that prove them.
part of book

pub spec fn approvals_in(listings: [Listing], ticker: Text) -> [Approval] {
  listings.filter(it => it.security.ticker == ticker).map(it => it.approval)
}

// Every link has an approval, but a spec function needs a value for any id.
spec fn Book.approval_at(self, id: Id<Approval>) -> Approval {
  @approvals.get(id) else Approval { lender: "?", shares: 0, expires: Moment.epoch() }
}

spec fn Book.linked_approvals(self, ticker: Text) -> [Approval] {
  security = @securities.find(ticker) else return []
  @approval_links.members_of(security).map(id => @approval_at(id))
}

pub spec fn approved_in(listings: [Listing], ticker: Text, now: Moment) -> Int {
  listings.sum(it => {
    if it.security.ticker == ticker and not it.approval.expires <= now {
      it.approval.shares
    } else {
      0
    }
  })
}

pub spec fn held_in(holds: [Hold], ticker: Text) -> Int {
  holds.sum(it => if it.ticker == ticker { it.shares } else { 0 })
}

// True if the order has had no fill since its hold was chosen, and no other change has been seen.
pub spec fn is_up_to_date(chosen: Chosen, parts: [Part]) -> Bool {
  parts.count(it => it.order == chosen.hold.order) == chosen.part_count and not chosen.is_outdated
}

// True if `after` is `before` with these shares taken from this hold, which goes if that's all it
// has.
pub spec fn is_shrunk(after: [Hold], before: [Hold], hold: Hold, shares: Int) -> Bool {
  if 0 < shares < hold.shares {
    before.find(hold) is some(at)
      and after == before.with_item_at(at, Hold { ..hold, shares: hold.shares - shares })
  } else {
    shares == hold.shares and is_permutation(after + [hold], before)
  }
}

// True if each of the earlier book's tickers still has the same id.
spec fn Book.keeps_ids_of(self, earlier: Book) -> Bool {
  every ticker: Text {
    if earlier.securities.find(ticker) is some(id) { @securities.find(ticker) == id }
  }
}

spec fn Book.hold_for(self, order: Text) -> Hold? { @holds.get(try @holds.find(order)) }

spec fn Book.unexpired_total(self, security: Id<Security>, now: Moment) -> Int {
  claim result >= 0

  @approval_links.members_of(security).sum(id => {
    if @approvals.get(id) is some(it) and not it.expires <= now { it.shares } else { 0 }
  })
}

spec fn Book.shares_of(self, id: Id<Hold>) -> Int { @holds.get(id)?.shares else 0 }

spec fn Book.held_total(self, security: Id<Security>) -> Int {
  claim result >= 0

  @hold_links.members_of(security).sum(id => @shares_of(id))
}

spec fn Book.sold_total(self, security: Id<Security>, now: Moment) -> Int {
  claim result >= 0

  if @securities.get(security) is some(it) { sold_in(@record.parts, it.ticker, now) } else { 0 }
}

// True if this book is `other` with one more hold.
spec fn Book.is_with_hold(self, other: Book, hold: Hold) -> Bool {
  identical(self, Book { ..other, holds: @holds, hold_links: @hold_links })
    and other.hold_for(hold.order) is none
    and @hold_for(hold.order) == hold
    and every order: Text {
      order == hold.order or @hold_for(order) == other.hold_for(order)
    }
    and every security: Id<Security> {
      @held_total(security)
        == other.held_total(security)
          + if @securities.find(hold.ticker) == security { hold.shares } else { 0 }
    }
}

spec fn has_no_repeats(ids: [Id<Hold>]) -> Bool {
  every j in 0..ids.size {
    every i in 0..j { ids[i] != ids[j] }
  }
}

// Groups says which members a group has, but not in what order.
proof fn order_is_ignored(a: [Id<Hold>], b: [Id<Hold>], f: fn(Id<Hold>) -> Int) {
  require has_no_repeats(a), has_no_repeats(b)
  require every id in a { b.has(id) }, every id in b { a.has(id) }
  claim a.sum(f) == b.sum(f)

  if a.last() is some(last) and b.find(last) is some(at) {
    order_is_ignored(a[..a.size - 1], b.without(at), f)
  }
}

// Linking one more hold adds its shares to its own security's total, and to no other.
proof fn one_more_hold(more: Book, fewer: Book, added: Id<Hold>, security: Id<Security>) {
  require fewer.hold_links.owner_of(added) is none
  require every id: Id<Hold> {
    id == added
      or (more.hold_links.owner_of(id) == fewer.hold_links.owner_of(id)
        and more.shares_of(id) == fewer.shares_of(id))
  }

  claim more.held_total(security)
    == fewer.held_total(security)
      + if more.hold_links.owner_of(added) == security { more.shares_of(added) } else { 0 }

  before = fewer.hold_links.members_of(security)
  after = more.hold_links.members_of(security)
  if more.hold_links.owner_of(added) == security {
    order_is_ignored(after, before + [added], id => more.shares_of(id))
  } else {
    order_is_ignored(after, before, id => more.shares_of(id))
  }
}

// Following a security's links finds just the holds that name its ticker.
proof fn links_agree_with_holds(book: Book, security: Id<Security>, ticker: Text) {
  require book.securities.find(ticker) == security
  claim book.held_total(security) == held_in(book.all_holds(), ticker)

  ids = book.holds.by_id.ids()
  own = ids.filter(id => book.hold_links.owner_of(id) == security)
  prove has_no_repeats(own)
  order_is_ignored(book.hold_links.members_of(security), own, id => book.shares_of(id))
  prove ids.map(id => if book.hold_links.owner_of(id) == security { book.shares_of(id) } else { 0 })
    == book.all_holds().map(it => if it.ticker == ticker { it.shares } else { 0 })
}

spec fn live_shares(approval: Approval, now: Moment) -> Int {
  if approval.expires <= now { 0 } else { approval.shares }
}

// Following a security's links finds just the shares in the rows that name its ticker.
proof fn links_agree_with_rows(book: Book, security: Id<Security>, ticker: Text, now: Moment) {
  require book.securities.find(ticker) == security
  claim book.unexpired_total(security, now) == approved_in(book.listings, ticker, now)

  prove book.unexpired_total(security, now)
    == book.linked_approvals(ticker).sum(it => live_shares(it, now))
  prove approved_in(book.listings, ticker, now)
    == approvals_in(book.listings, ticker).sum(it => live_shares(it, now))
}

// Each hold in the list can be found by its order.
proof fn holds_are_filed(book: Book) {
  claim every hold in book.all_holds() { book.hold_for(hold.order) == hold }

  prove every at in 0..book.all_holds().size {
    id = book.holds.by_id.id_at(at)
    book.holds.get(id) == book.all_holds()[at] and book.holds.find(book.holds.name_of(id)) == id
  }
}
