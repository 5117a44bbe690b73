// The desk's securities, their lenders' approvals, the holds of pending orders and the record of
// fills. There are no ports here, so the caller says what time it is.
part book_proofs

import idmap { Groups, Id, IdMap, NamedIdMap }
import unicode
import ./charging { Fill }
import ./record { Part, Record, sold_in }

// A ticker, a lender or an order's ID. These are compared exactly, so a stray space would make
// another one.
pub type Symbol = Text where not it.is_empty() and unicode.trim(it) == it

// Trims the text, and returns none if it's blank.
pub fn parse_symbol(text: Str) -> Symbol? { Symbol.of(unicode.trim(text)) }

pub type Shares = Int where it >= 0
pub type HeldShares = Int where it >= 1

// A sum of shares. It's wider than they are, so no file can make it overflow.
pub type Total = i128

pub data Security { ticker: Symbol, issuer: Text }
pub data Approval { lender: Symbol, shares: Shares, expires: Moment }

// An approval and the security that it's for, as the approval file gives them.
pub data Listing { security: Security, approval: Approval }

pub data Hold { order: Symbol, ticker: Symbol, shares: HeldShares }

// A hold as it was when a trader chose it. Since its ID may be used again, an equal hold isn't
// always the same one. So this counts its order's parts too, and remembers any change that has been
// seen.
pub data Chosen { hold: Hold, part_count: Size, is_outdated: Bool = false }

pub type Refusal =
  | already_held(Hold)
  | too_few_usable(Total)
  | too_few_held(HeldShares)
  | not_held
  | changed(Hold)

pub fn Approval.is_live(self, now: Moment) -> Bool { now < @expires }

pub type Book {
  pub readonly securities: NamedIdMap<Text, Security> = NamedIdMap.new(),
  approvals: IdMap<Approval> = IdMap.new(),
  approval_links: Groups<Security, Approval> = Groups.new(),
  holds: NamedIdMap<Text, Hold> = NamedIdMap.new(),  // named by their orders
  hold_links: Groups<Security, Hold> = Groups.new(),
  // It can be large, so copies of a book share it. It goes by ticker, and so lists no security.
  pub readonly record: Frozen<Record> = Frozen.of(Record.new([])),
  // The rows that were last loaded.
  pub readonly listings: ProofOnly<List<Listing>> = proof_only([]),
}
  claim @approval_links.joins(@securities.by_id, @approvals)
  claim @hold_links.joins(@securities.by_id, @holds.by_id)

  // Each hold is filed under its own order, and counts against the security that it names.
  claim every order: Text {
    if @holds.find(order) is some(id) { @holds.at(id).order == order }
  }
  claim every id: Id<Hold> {
    if @holds.get(id) is some(hold) {
      @hold_links.owner_of(id) is some(owner) and @securities.find(hold.ticker) == owner
    }
  }

  // Each security is filed under its own ticker.
  claim every ticker: Text {
    if @securities.find(ticker) is some(id) { @securities.at(id).ticker == ticker }
  }
  claim every id: Id<Security> {
    if @securities.get(id) is some(it) { @securities.find(it.ticker) == id }
  }

  // Each security has all of its own rows, and no others.
  claim every ticker: Text { @linked_approvals(ticker) == approvals_in(@listings, ticker) }

pub fn Book.new() -> Book { Book {} }

// True if the security has an approval, expired or not, or a hold.
pub fn Book.is_listed(self, security: Id<Security>) -> Bool {
  claim if @securities.get(security) is some(it) {
    result
      == (@listings.any(row => row.security.ticker == it.ticker)
        or @all_holds().any(hold => hold.ticker == it.ticker))
  }

  proof holds_are_filed(self)
  not (@approval_links.members_of(security).is_empty()
    and @hold_links.members_of(security).is_empty())
}

// Returns the security's approvals, expired or not, with the earliest expiry first.
pub fn Book.approvals_of(self, security: Id<Security>) -> List<Approval> {
  claim if @securities.get(security) is some(it) {
    is_permutation(result, approvals_in(@listings, it.ticker))
  }

  approvals = @approval_links.members_of(security).map(id => @approvals.at(id))
  prove if @securities.get(security) is some(it) { approvals == @linked_approvals(it.ticker) }
  approvals.sorted_by(it => it.expires)
}

// Returns the security's holds, sorted by order.
pub fn Book.holds_of(self, security: Id<Security>) -> List<Hold> {
  claim if @securities.get(security) is some(it) {
    every hold: Hold {
      result.has(hold) == (@all_holds().has(hold) and hold.ticker == it.ticker)
    }
  }

  claim every j in 0..result.size {
    every i in 0..j { result[i].order < result[j].order }
  }

  proof holds_are_filed(self)
  ids = @hold_links.members_of(security)
  prove has_no_repeats(ids)
  prove every id in ids { @holds.find(@holds.name_of(id)) == id }
  prove every id in ids { @holds.at(id).order == @holds.name_of(id) }
  holds = ids.map(id => @holds.at(id))
  prove every j in 0..holds.size {
    every i in 0..j { holds[i].order != holds[j].order }
  }

  holds.sorted_by(it => it.order[..])
}

pub fn Book.all_holds(self) -> [Hold] { @holds.by_id.values }

// Returns the total of the security's unexpired approvals.
pub fn Book.approved(self, security: Id<Security>, now: Moment) -> Total {
  claim result == @unexpired_total(security, now)
  claim if @securities.get(security) is some(it) {
    result == approved_in(@listings, it.ticker, now)
  } by {
    if @securities.get(security) is some(it) {
      links_agree_with_rows(self, security, it.ticker, now)
    }
  }

  @approval_links.members_of(security).sum(id => {
    approval = @approvals.at(id)
    i128(if approval.is_live(now) { approval.shares } else { 0 })
  })
}

// Returns the total of the security's holds.
pub fn Book.held(self, security: Id<Security>) -> Total {
  claim result == @held_total(security)
  claim if @securities.get(security) is some(it) { result == held_in(@all_holds(), it.ticker) } by {
    if @securities.get(security) is some(it) { links_agree_with_holds(self, security, it.ticker) }
  }

  @hold_links.members_of(security).sum(id => i128(@holds.at(id).shares))
}

// Returns the total of the security's unexpired parts.
pub fn Book.sold(self, security: Id<Security>, now: Moment) -> Total {
  claim result == @sold_total(security, now)

  @record.sold(@securities.at(security).ticker, now)
}

// More can be held and sold than is approved, since an approval may expire or be cut after a hold
// is granted. Nothing is usable then.
pub fn Book.usable(self, security: Id<Security>, now: Moment) -> Total {
  claim 0 <= result <= @unexpired_total(security, now)
  claim result
    == max(@unexpired_total(security, now) - @held_total(security) - @sold_total(security, now), 0)

  max(@approved(security, now) - @held(security) - @sold(security, now), 0)
}

// Returns how many of the held shares have no unexpired approval behind them.
pub fn Book.uncovered(self, security: Id<Security>, now: Moment) -> Total {
  spec short = @held_total(security) + @sold_total(security, now) - @unexpired_total(security, now)
  claim result == min(max(short, 0), @held_total(security))

  unsold = max(@approved(security, now) - @sold(security, now), 0)
  max(@held(security) - unsold, 0)
}

pub fn Book.place(edit self, hold: Hold, now: Moment) {
  spec found = (old @securities).find(hold.ticker)

  // It's granted exactly when the order has no hold yet, and the shares are usable.
  claim succeeds
    == (old @hold_for(hold.order) is none
      and found is some(it)
      and hold.shares <= (old self).usable(it, now))
  claim succeeds
    == (old @all_holds().all(it => it.order != hold.order)
      and held_in(old @all_holds(), hold.ticker)
          + sold_in(old @record.parts, hold.ticker, now)
          + hold.shares
        <= approved_in(old @listings, hold.ticker, now))
  claim if fails { identical(self, old self) }

  // A grant never leaves more shares held and sold than are approved.
  claim if succeeds {
    found is some(it) and @held_total(it) + @sold_total(it, now) <= @unexpired_total(it, now)
  }

  claim if succeeds {
    held_in(@all_holds(), hold.ticker) + sold_in(@record.parts, hold.ticker, now)
      <= approved_in(@listings, hold.ticker, now)
  }

  claim if succeeds {
    @is_with_hold(old self, hold) and @all_holds() == old @all_holds() + [hold]
  }

  proof holds_are_filed(self)
  if @holds.find(hold.order) is some(id) { fail Refusal.already_held(@holds.at(id)) }
  security = @securities.find(hold.ticker) else fail Refusal.too_few_usable(0)
  usable = @usable(security, now)
  if hold.shares > usable { fail Refusal.too_few_usable(usable) }

  id = @holds.add(hold.order, hold) else panic("the order has no hold yet")
  @hold_links.put(security, id)
  prove every other: Id<Security> {
    @held_total(other)
      == (old self).held_total(other) + if other == security { hold.shares } else { 0 }
  } by {
    one_more_hold(self, old self, id, other)
  }

  // With this step, the claim on the ticker's totals needs no long search.
  prove held_in(@all_holds(), hold.ticker) == held_in(old @all_holds(), hold.ticker) + hold.shares
}

pub fn Book.find_hold(self, order: Str) -> Hold? { @holds.at(try @holds.find(order)) }

fn Book.part_count(self, order: Str) -> Size { @record.parts.count(it => it.order == order) }

pub fn Book.choose(self, hold: Hold) -> Chosen {
  Chosen { hold, part_count: @part_count(hold.order) }
}

// Marks the chosen hold as outdated, if it isn't in this book.
pub fn Chosen.watch(edit self, book: Book) {
  if book.find_hold(@hold.order) != @hold { @is_outdated = true }
}

// True if the order has had a fill since its hold was chosen, or `watch` has seen that change or
// go.
fn Book.has_fill_or_change_since(self, chosen: Chosen) -> Bool {
  chosen.is_outdated or @part_count(chosen.hold.order) != chosen.part_count
}

// True if the chosen hold has gone, and nothing else is known to have happened to it.
pub fn Book.is_released(self, chosen: Chosen) -> Bool {
  @find_hold(chosen.hold.order) is none and not @has_fill_or_change_since(chosen)
}

// Fails if the hold has gone or changed since it was chosen.
pub fn Book.check_unchanged(self, chosen: Chosen) {
  claim succeeds
    == (@hold_for(chosen.hold.order) == chosen.hold and is_up_to_date(chosen, @record.parts))

  hold = @find_hold(chosen.hold.order) else fail Refusal.not_held
  if hold != chosen.hold or @has_fill_or_change_since(chosen) { fail Refusal.changed(hold) }
}

// Removes the order's hold, and returns it.
pub fn Book.release(edit self, order: Str) -> Hold {
  claim fails == (old @hold_for(order) is none)
  claim if fails { identical(self, old self) }
  claim if succeeds {
    result.order == order and (old self).is_with_hold(self, result)
  }

  claim if succeeds { is_permutation(@all_holds() + [result], old @all_holds()) }

  // Unless its security was short of approvals, exactly its shares become usable again.
  claim if succeeds and @securities.find(result.ticker) is some(it) {
    every now: Moment {
      if (old self).uncovered(it, now) == 0 {
        @usable(it, now) == (old self).usable(it, now) + result.shares
      }
    }
  }

  id = @holds.find(order) else fail Refusal.not_held
  _ = @hold_links.remove_member(id)
  hold = @holds.remove(id) else panic("the hold was just found")
  prove every other: Id<Security> {
    (old self).held_total(other)
      == @held_total(other) + if @securities.find(hold.ticker) == other { hold.shares } else { 0 }
  } by {
    one_more_hold(old self, self, id, other)
  }

  hold
}

// Moves shares from the order's hold to the record.
pub fn Book.fill(edit self, order: Str, shares: HeldShares, now: Moment) {
  spec found = (old self).hold_for(order)

  // It's recorded whether or not there's room, so long as the shares are held.
  claim succeeds == (found is some(it) and shares <= it.shares)
  claim if fails { identical(self, old self) }
  claim @listings == old @listings and identical(@securities, old @securities)
  claim if succeeds {
    found is some(it) and is_shrunk(@all_holds(), old @all_holds(), it, shares)
  }

  claim if succeeds {
    found is some(it)
      and charging.is_recorded(
        @record.parts,
        old @record.parts,
        Fill { time: now, order: it.order, ticker: it.ticker, shares },
        approvals_in(@listings, it.ticker),
      )
  }

  // It never changes what's usable. Only the very last Moment has no time after it.
  claim if now < now + 24h {
    every ticker: Text {
      held_in(@all_holds(), ticker) + sold_in(@record.parts, ticker, now)
        == held_in(old @all_holds(), ticker) + sold_in(old @record.parts, ticker, now)
    }
  }

  claim if now < now + 24h {
    every it: Id<Security> {
      if @securities.has(it) { @usable(it, now) == (old self).usable(it, now) }
    }
  }

  id = @holds.find(order) else fail Refusal.not_held
  hold = @holds.at(id)
  if shares > hold.shares { fail Refusal.too_few_held(hold.shares) }

  security = @hold_links.owner_of(id) else panic("each hold has a security")
  fill = Fill { time: now, order: hold.order, ticker: hold.ticker, shares }
  parts = charging.charge(fill, @approvals_of(security), @record.parts)
  proof charging.rows_in_any_order(
    parts,
    fill,
    @approvals_of(security),
    approvals_in(@listings, fill.ticker),
    @record.parts,
  )
  proof charging.is_all_sold(parts, fill)
  if shares == hold.shares {
    _ = @release(order)
  } else {
    spec at = @holds.by_id.position_of(id)
    proof holds_are_filed(self)
    prove every i in 0..at { @holds.find(@all_holds()[i].order) == @holds.by_id.id_at(i) }
    prove @all_holds().find(hold) == at
    @holds.at(id).shares -= shares
  }

  @record = Frozen.of(Record.new(copy @record.parts + parts))
}

// Puts these approvals in place of all the earlier ones. A security is never removed, so that an id
// on the screen stays valid.
pub fn Book.replace_approvals(edit self, listings: [Listing]) {
  claim @listings == listings
  claim identical(@holds, old @holds) and identical(@hold_links, old @hold_links)
  claim identical(@record, old @record)
  claim @keeps_ids_of(old self)

  @approvals.clear()
  @approval_links = Groups.new()
  @listings = proof_only(listings)
  for at, listing in listings {
    invariant every ticker: Text {
      @linked_approvals(ticker) == approvals_in(listings[..at], ticker)
    }

    spec before = self
    security = @securities.find_or_add_by(listing.security.ticker, _ => listing.security)

    // Lenders spell an issuer's name in different ways, so the first one is used.
    if @approval_links.members_of(security).is_empty() {
      @securities.at(security).issuer = listing.security.issuer
    }

    id = @approvals.add(listing.approval)
    @approval_links.put(security, id)
    prove @approval_links.members_of(security) == before.approval_links.members_of(security) + [id]
    prove every other: Id<Security> {
      other == security
        or @approval_links.members_of(other) == before.approval_links.members_of(other)
    }

    prove every other: Id<Security> {
      before.approval_links.members_of(other).map(it => @approval_at(it))
        == before.approval_links.members_of(other).map(it => before.approval_at(it))
    }

    prove every ticker: Text {
      @linked_approvals(ticker)
        == if ticker == listing.security.ticker {
          before.linked_approvals(ticker) + [listing.approval]
        } else {
          before.linked_approvals(ticker)
        }
    }
  }
}

// Puts these holds, each for a different order, in place of all the earlier ones. They've been
// granted already, so they stand whatever is approved now.
pub fn Book.replace_holds(edit self, holds: [Hold]) {
  claim @all_holds() == holds
  claim @listings == old @listings and identical(@record, old @record)
  claim @keeps_ids_of(old self)

  @holds = NamedIdMap.new()
  @hold_links = Groups.new()
  for at, hold in holds {
    invariant @holds.by_id.values == holds[..at]

    security =
      @securities.find_or_add_by(hold.ticker, _ => Security { ticker: hold.ticker, issuer: "" })
    id = @holds.add(hold.order, hold) else panic("each order has one hold")
    @hold_links.put(security, id)
  }
}

// Puts these parts in place of all the earlier ones.
pub fn Book.replace_record(edit self, take parts: List<Part>) {
  claim @record.parts == parts
  claim identical(self, Book { ..old self, record: @record })

  @record = Frozen.of(Record.new(parts))
}
