// The state of the interface, and what the trader can do to it.
import idmap { Id }
import zone { Zone }
import ./book { Book, Security }
import ./search { Search }

pub data App {
  book: Book,
  zone: Zone,
  typed: Text = "",
  // The ranking of `typed`, which is kept because the screen is drawn far more often than it
  // changes.
  matches: List<Id<Security>> = [],
  selected: Size = 0,
  selected_approval: Size = 0,
  selected_hold: Size = 0,
}

pub fn App.new(take book: Book, take zone: Zone) -> App {
  var app = App { book, zone }
  app.search()
  app
}

pub fn App.selected_security(self) -> Id<Security>? { @matches.get(@selected) }

// Ranks what has been typed, and selects the best match.
pub fn App.search(edit self) {
  @matches = Search.new(@typed).rank(@book)
  (@selected, @selected_approval, @selected_hold) = (0, 0, 0)
}

pub fn App.select(edit self, row: Size) {
  if row != @selected {
    (@selected, @selected_approval, @selected_hold) = (row, 0, 0)
  }
}
