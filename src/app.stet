// The state of the interface, and what the trader can do to it.
import idmap { Id }
import ./book { Book, Security }

pub data App { book: Book, rows: List<Id<Security>>, selected: Size = 0 }

pub fn App.new(take book: Book) -> App {
  rows = book.securities.by_id.ids()
  App { book, rows }
}
