// Keeps a Book in step with the desk's two files. The holds file is the record, which other pickers
// may share, so every change starts from what it holds at that moment.
import error
import io
import ./approval_file
import ./book { Book, Hold, Refusal }
import ./hold_file

// How long the screen may freeze while another picker saves its holds.
const max_wait = 3s

// Says which file couldn't be used, and why.
pub data FileProblem { message: Text }

pub type Desk { pub readonly book: Book = Book.new(), approvals_path: Path, holds_path: Path }

// Loads both files, and creates the holds file if it's missing.
pub fn Desk.open(take approvals_path: Path, take holds_path: Path) -> Desk {
  var desk = Desk { approvals_path, holds_path }
  desk.load_approvals()
  io.update(desk.holds_path, wait: max_wait, contents => {
    if contents is some(saved) { copy saved } else { hold_file.encode([]) }
  }) catch e {
    fail FileProblem { message: "Can't open the holds: {e}" }
  }

  desk.load_holds()
  desk
}

fn Desk.load_approvals(edit self) {
  listings = approval_file.parse(io.read(@approvals_path)) catch e {
    fail FileProblem { message: "Can't load the approvals: {e}" }
  }

  @book.replace_approvals(listings)
}

fn Desk.load_holds(edit self) {
  holds = hold_file.parse(io.read(@holds_path)) catch e {
    fail FileProblem { message: "Can't load the holds: {e}" }
  }

  @book.replace_holds(holds)
}

pub fn Desk.place(edit self, hold: Hold) {
  @change_holds((edit book, now) => book.place(hold, now))
}

// Releases the hold that the trader was shown, and not one that another picker has put in its
// place.
pub fn Desk.release(edit self, hold: Hold) {
  @change_holds((edit book, _) => {
    if book.release(hold.order) != hold { fail Refusal.not_held }
  })
}

// Other pickers wait from the read to the save, so two can't be granted the same shares. The time
// is read after that wait, and the book changes only once the save has succeeded.
fn Desk.change_holds(edit self, change: fn(edit Book, Moment) fails Refusal) {
  var draft = @book
  io.update(@holds_path, wait: max_wait, contents => {
    // Starting afresh here would free the shares of every pending order.
    saved = contents else fail error.other("the file has gone")
    draft.replace_holds(hold_file.parse(saved))
    change(edit draft, Clock.now())
    hold_file.encode(draft.all_holds())
  }) catch e {
    if e is Refusal(refusal) { fail refusal }
    fail FileProblem { message: "Can't save the holds: {e}" }
  }

  @book = draft
}
