// The desk's securities and their lenders' approvals. There are no ports here, so the caller says
// what time it is.
import idmap { Groups, Id, IdMap, NamedIdMap }

pub type Shares = Int where it >= 0

// A sum of Shares. It's wider than they are, so no file can make it overflow.
pub type Total = i128

pub data Security { ticker: Text, issuer: Text }
pub data Approval { lender: Text, shares: Shares, expires: Moment }

// An approval and the security that it's for, as the approval file gives them.
pub data Listing { security: Security, approval: Approval }

pub fn Approval.is_live(self, now: Moment) -> Bool { now < @expires }

pub type Book {
  pub readonly securities: NamedIdMap<Text, Security> = NamedIdMap.new(),
  approvals: IdMap<Approval> = IdMap.new(),
  approval_links: Groups<Security, Approval> = Groups.new(),
}
  claim @approval_links.joins(@securities.by_id, @approvals)

pub fn Book.new() -> Book { Book {} }

// Returns the security's approvals, expired or not, with the earliest expiry first.
pub fn Book.approvals_of(self, security: Id<Security>) -> List<Approval> {
  @approval_links.members_of(security).map(id => @approvals.at(id)).sorted_by(it => it.expires)
}

// Returns the total of the security's unexpired approvals.
pub fn Book.approved(self, security: Id<Security>, now: Moment) -> Total {
  claim result >= 0
  claim result == @approval_links.members_of(security).sum(id => {
    if @approvals.at(id).expires <= now { 0 } else { @approvals.at(id).shares }
  })

  @approval_links.members_of(security).sum(id => {
    approval = @approvals.at(id)
    i128(if approval.is_live(now) { approval.shares } else { 0 })
  })
}

// Puts these approvals in place of all the earlier ones. A security is never removed, so that an id
// on the screen stays valid.
pub fn Book.replace_approvals(edit self, listings: [Listing]) {
  @approvals.clear()
  @approval_links = Groups.new()
  for listing in listings {
    security = @securities.find_or_add_by(listing.security.ticker, _ => listing.security)

    // Lenders spell an issuer's name in different ways, so the first one is used.
    if @approval_links.members_of(security).is_empty() {
      @securities.at(security).issuer = listing.security.issuer
    }

    @approval_links.put(security, @approvals.add(listing.approval))
  }
}
