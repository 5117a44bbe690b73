// The securities and holds that are listed, and which of each is selected.
import idmap { Id }
import ./book { Book, Hold, Security }

// The lists are kept because the screen is drawn far more often than they change. So call `follow`
// whenever the book has changed.
pub type Selection {
  pub readonly securities: List<Id<Security>>,
  pub readonly security_row: Size = 0,
  pub approval_row: Size = 0,
  // The selected security's holds, sorted by order.
  pub readonly holds: List<Hold> = [],
  pub readonly hold_row: Size = 0,
  // The order whose hold is selected, or last was. Its row changes as other holds come and go.
  order: Text = "",
}

// Lists these securities, and selects the first.
pub fn Selection.new(take securities: List<Id<Security>>, book: Book) -> Selection {
  var selection = Selection { securities }
  selection.list_holds(book)
  selection
}

pub fn Selection.security(self) -> Id<Security>? { @securities.get(@security_row) }

pub fn Selection.hold(self) -> Hold? { @holds.get(@hold_row) }

// Selects a security, with its first approval and its first hold.
pub fn Selection.select_security(edit self, row: Size, book: Book) {
  (@security_row, @approval_row, @order) = (row, 0, "")
  @list_holds(book)
}

pub fn Selection.select_hold(edit self, row: Size) {
  (@hold_row, @order) = (row, @holds[row].order)
}

// Lists these securities in place of the earlier ones. The selected one stays so if it's still
// there, and otherwise the first is selected.
pub fn Selection.follow(edit self, take securities: List<Id<Security>>, book: Book) {
  before = @security()
  @securities = securities
  row = @securities.find_where(id => id == before) else return @select_security(0, book)
  @security_row = row
  @list_holds(book)
}

// If the selected order has gone, this selects the one after it, or else the last.
fn Selection.list_holds(edit self, book: Book) {
  @holds = if @security() is some(security) { book.holds_of(security) } else { [] }
  if @holds.is_empty() { return }

  @select_hold(@holds.find_where(it => it.order >= @order) else (@holds.size - 1))
}
