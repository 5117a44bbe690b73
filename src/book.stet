// The desk's securities, their lenders' approvals and the holds of pending orders. There are no
// ports here, so the caller says what time it is.
import idmap { Groups, Id, IdMap, NamedIdMap }

pub type Shares = Int where it >= 0
pub type HeldShares = Int where it >= 1

// A sum of shares. It's wider than they are, so no file can make it overflow.
pub type Total = i128

pub data Security { ticker: Text, issuer: Text }
pub data Approval { lender: Text, shares: Shares, expires: Moment }

// An approval and the security that it's for, as the approval file gives them.
pub data Listing { security: Security, approval: Approval }

pub data Hold { order: Text, ticker: Text, shares: HeldShares }

pub type Refusal = already_held(Hold) | too_few_usable(Total) | not_held

pub fn Approval.is_live(self, now: Moment) -> Bool { now < @expires }

pub type Book {
  pub readonly securities: NamedIdMap<Text, Security> = NamedIdMap.new(),
  approvals: IdMap<Approval> = IdMap.new(),
  approval_links: Groups<Security, Approval> = Groups.new(),
  holds: NamedIdMap<Text, Hold> = NamedIdMap.new(),  // named by their orders
  hold_links: Groups<Security, Hold> = Groups.new(),
}
  claim @approval_links.joins(@securities.by_id, @approvals)
  claim @hold_links.joins(@securities.by_id, @holds.by_id)

pub fn Book.new() -> Book { Book {} }

// Returns the security's approvals, expired or not, with the earliest expiry first.
pub fn Book.approvals_of(self, security: Id<Security>) -> List<Approval> {
  @approval_links.members_of(security).map(id => @approvals.at(id)).sorted_by(it => it.expires)
}

// Returns the security's holds, sorted by order.
pub fn Book.holds_of(self, security: Id<Security>) -> List<Hold> {
  @hold_links.members_of(security).map(id => @holds.at(id)).sorted_by(it => it.order[..])
}

// Returns the total of the security's unexpired approvals.
pub fn Book.approved(self, security: Id<Security>, now: Moment) -> Total {
  claim result >= 0
  claim result == @approval_links.members_of(security).sum(id => {
    if @approvals.at(id).expires <= now { 0 } else { @approvals.at(id).shares }
  })

  @approval_links.members_of(security).sum(id => {
    approval = @approvals.at(id)
    i128(if approval.is_live(now) { approval.shares } else { 0 })
  })
}

// Returns the total of the security's holds.
pub fn Book.held(self, security: Id<Security>) -> Total {
  @hold_links.members_of(security).sum(id => i128(@holds.at(id).shares))
}

// Holds can add up to more than is approved, since an approval may expire or be cut after they're
// granted. Nothing is usable then.
pub fn Book.usable(self, security: Id<Security>, now: Moment) -> Total {
  max(@approved(security, now) - @held(security), 0)
}

// Returns how many of the held shares have no unexpired approval behind them.
pub fn Book.uncovered(self, security: Id<Security>, now: Moment) -> Total {
  max(@held(security) - @approved(security, now), 0)
}

pub fn Book.place(edit self, hold: Hold, now: Moment) {
  if @holds.find(hold.order) is some(id) { fail Refusal.already_held(@holds.at(id)) }
  security = @securities.find(hold.ticker) else fail Refusal.too_few_usable(0)
  usable = @usable(security, now)
  if hold.shares > usable { fail Refusal.too_few_usable(usable) }

  id = @holds.add(hold.order, hold) else panic("the order has no hold yet")
  @hold_links.put(security, id)
}

// Removes the order's hold, and returns it.
pub fn Book.release(edit self, order: Str) -> Hold {
  id = @holds.find(order) else fail Refusal.not_held
  _ = @hold_links.remove_member(id)
  @holds.remove(id) else panic("the hold was just found")
}

// Puts these approvals in place of all the earlier ones. A security is never removed, so that an id
// on the screen stays valid.
pub fn Book.replace_approvals(edit self, listings: [Listing]) {
  @approvals.clear()
  @approval_links = Groups.new()
  for listing in listings {
    security = @securities.find_or_add_by(listing.security.ticker, _ => listing.security)

    // Lenders spell an issuer's name in different ways, so the first one is used.
    if @approval_links.members_of(security).is_empty() {
      @securities.at(security).issuer = listing.security.issuer
    }

    @approval_links.put(security, @approvals.add(listing.approval))
  }
}
