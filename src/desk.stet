// Keeps a Book in step with the desk's two files. The holds file is the record, which other pickers
// may share, so every change starts from what it holds at that moment.
import error
import io
import ./approval_file
import ./book {
  Book, Chosen, HeldShares, Hold, Refusal, Shares, approvals_in, approved_in, held_in, is_shrunk,
  is_up_to_date,
}
import ./charging { Fill, is_recorded }
import ./hold_file
import ./record { sold_in }

// How long the screen may freeze while another picker saves its holds.
const max_wait = 3s

// Says which file couldn't be used, and why. A save can fail after it has replaced the file, and
// `may_be_saved` is false only if that's known not to have happened.
pub data FileProblem { message: Text, may_be_saved: Bool = false }

// A file that others change. `seen` is what it held when it was last read, which copies share.
type Source { path: Path, seen: Frozen<List<u8>>? = none, problem: Text? = none }

// Passes the file to `load` if it has changed, and returns true if that succeeded. This compares
// the contents, since a file's size and time can stay the same through an edit.
fn Source.follow<E: Shown>(edit self, load: fn([u8]) fails E) -> Bool {
  contents = io.read(@path) catch e {
    (@seen, @problem) = (none, "{e}")
    return false
  }

  if @seen is some(seen) and seen.value == contents { return false }

  @problem = none
  load(contents) catch e { @problem = "{e}" }
  @seen = Frozen.of(contents)
  @problem is none
}

pub type Desk {
  pub readonly book: Book = Book.new(),
  // Goes up whenever the book changes.
  pub readonly revision: Int = 0,
  pub readonly approvals_loaded: Moment = Moment.epoch(),
  approvals: Source,
  holds: Source,
}
  // An approval file that hasn't changed needn't be loaded again, since the book has its rows.
  claim if @approvals.seen is some(seen) and @approvals.problem is none {
    approval_file.parse(seen.value) == @book.listings
  }
  claim every method {
    @approvals.path == old @approvals.path and @holds.path == old @holds.path
  }
  // `place`, `fill` and `release` each save at most once, and to the holds file. Each succeeds only
  // once it has saved, and otherwise leaves the book as it was.
  claim every pub method except [refresh] { io.update.calls.size <= 1 }
  claim every pub method except [refresh] {
    before io.update(path, _, _, _) { path == old @holds.path }
  }
  claim every pub method except [refresh] {
    if succeeds { io.update returned _ } else { identical(@book, old @book) }
  }
  // `place` and `fill` read the holds first, once the wait is over, then the approvals, and the
  // time last of all.
  claim every pub method except [refresh, release] {
    before io.read(path, _) { path == old @approvals.path and hold_file.parse called }
  }
  claim every pub method except [refresh, release] {
    before Clock.now { io.read called }
  }

// True if the approvals have been read since the holds were, and the time since the approvals.
spec fn is_read_afresh() -> Bool {
  after hold_file.parse returned _ { io.read called }
    and after io.read returned _ { Clock.now called }
}

// Loads both files. With `new_holds`, it creates the holds file, and fails if that's there already.
pub fn Desk.open(
  take approvals_path: Path,
  take holds_path: Path,
  new_holds: Bool = false,
) -> Desk {
  // It creates a file only if it was asked to and the approvals are good, and with nothing in it.
  claim before io.save_new(path, contents, _) {
    new_holds
      and path == holds_path
      and approval_file.parse returned _
      and any hold_file.encode(holds, parts) returned encoded {
        holds.is_empty() and parts.is_empty() and encoded == contents
      }
  }

  claim if succeeds and new_holds { io.save_new returned _ }
  claim never uses files except [files.read, io.save_new, io.update]
  claim io.update.calls.size <= 1
  claim before io.update(path, _, _, _) { path == holds_path }
  claim if succeeds {
    result.approvals.path == approvals_path and result.holds.path == holds_path
  }

  var desk = Desk { approvals: Source { path: approvals_path }, holds: Source { path: holds_path } }
  desk.require_approvals()
  if new_holds { create_holds(desk.holds.path) }
  check_holds(desk.holds.path)
  desk.follow_holds()
  if desk.problem() is some(message) { fail FileProblem { message } }
  desk
}

fn create_holds(path: Path) {
  io.save_new(path, hold_file.encode([], []), wait: max_wait) catch e {
    advice = if e.reason is :exists { ". To use it, start without --new-holds." } else { "" }
    fail FileProblem { message: "Can't create the holds: {e}{advice}" }
  }
}

// Fails unless the holds file is there, and this picker can take a turn at it.
fn check_holds(path: Path) {
  {
    // A turn at a mistyped path would make a lock file there, or fail for some other reason.
    if not io.exists(path) { fail io.error(path, :missing) }
    io.update(path, wait: max_wait, contents => {
      // It only ever hands back a file that's there, as it is.
      claim if succeeds { contents is some(saved) and result == saved }

      copy (contents else fail io.error(path, :missing))
    })
  } catch e {
    advice = if e.reason is :missing {
      ". Check the name, restore the file, or start a new one with --new-holds."
    } else {
      ""
    }

    fail FileProblem { message: "Can't open the holds: {e}{advice}" }
  }
}

// Loads whichever files have changed. If one can't be used, the book keeps what it last held.
pub fn Desk.refresh(edit self) {
  @follow_approvals()
  @follow_holds()
}

// Says why the book may be out of date, if it may.
pub fn Desk.problem(self) -> Text? {
  @approvals_problem() else "Can't load the holds: {try @holds.problem}"
}

fn Desk.approvals_problem(self) -> Text? { "Can't load the approvals: {try @approvals.problem}" }

// Brings the approvals up to date, and fails if their file can't be used, as it may have withdrawn
// one.
fn Desk.require_approvals(edit self) {
  @follow_approvals()
  if @approvals_problem() is some(message) { fail FileProblem { message } }
}

fn Desk.follow_approvals(edit self) {
  edit book = @book
  if @approvals.follow(contents => book.replace_approvals(approval_file.parse(contents))) {
    @revision += 1
    @approvals_loaded = Clock.now()
  }
}

fn Desk.follow_holds(edit self) {
  // The reader gets the holds file as it is, so nothing can hide a cut from it.
  claim before hold_file.parse(parsed) {
    last io.read(path, _) returned contents and path == old @holds.path and parsed == contents
  }

  edit book = @book
  if @holds.follow(contents => load_holds(edit book, contents)) { @revision += 1 }
}

fn load_holds(edit book: Book, contents: [u8]) {
  hold_file.Contents { holds, parts } = take hold_file.parse(contents)
  book.replace_holds(holds)
  book.replace_record(parts)
}

// Places a hold. The approvals and the time are read after the wait for other pickers, since an
// approval may be cut or expire during it. The claims that it shares with `fill` and `release` are
// below `Desk`.
pub fn Desk.place(edit self, hold: Hold) {
  claim never uses files except [files.read, io.update]
  claim before Book.place(_, _, _) { is_read_afresh() }

  // It saves what it read and this hold, and only if the file's unexpired rows cover all that's
  // then held and sold.
  claim before hold_file.encode(holds, parts) {
    last hold_file.parse returned saved and holds == saved.holds + [hold] and parts == saved.parts
  }

  claim before hold_file.encode(holds, parts) {
    last io.read returned contents
      and last Clock.now returned now
      and held_in(holds, hold.ticker) + sold_in(parts, hold.ticker, now)
        <= approved_in(approval_file.parse(contents), hold.ticker, now)
  }

  @change_holds((edit draft) => {
    draft.require_approvals()
    draft.book.place(hold, Clock.now())
  })
}

// Records a fill of the hold that the trader was shown, and returns how many shares weren't
// covered. Like a new hold, it's judged by the approvals and the time after the wait for other
// pickers.
pub fn Desk.fill(edit self, chosen: Chosen, shares: HeldShares) -> Shares {
  spec hold = chosen.hold

  claim never uses files except [files.read, io.update]
  claim before Book.fill(_, _, _, _) { is_read_afresh() }

  // One save takes the shares from the hold, which is still as it was chosen, and records them.
  claim before hold_file.encode(holds, _) {
    last hold_file.parse returned saved
      and is_up_to_date(chosen, saved.parts)
      and is_shrunk(holds, saved.holds, hold, shares)
  }

  claim before hold_file.encode(_, parts) {
    last hold_file.parse returned saved
      and last io.read returned contents
      and last Clock.now returned now
      and is_recorded(
        parts,
        saved.parts,
        Fill { time: now, order: hold.order, ticker: hold.ticker, shares },
        approvals_in(approval_file.parse(contents), hold.ticker),
      )
  }

  @change_holds((edit draft) => {
    draft.book.check_unchanged(chosen)
    draft.require_approvals()
    draft.book.fill(chosen.hold.order, shares, Clock.now())
  })

  last = @book.record.parts.last() else panic("a fill has a part")
  if last.lender is none { last.shares } else { 0 }
}

// Releases the hold that the trader was shown, and not one that another picker has put in its
// place.
pub fn Desk.release(edit self, chosen: Chosen) {
  claim never uses files except [files.read, io.update]

  // It saves what it read, less exactly this hold.
  claim before hold_file.encode(holds, parts) {
    last hold_file.parse returned saved
      and is_permutation(holds + [chosen.hold], saved.holds)
      and parts == saved.parts
      and is_up_to_date(chosen, saved.parts)
  }

  @change_holds((edit draft) => {
    draft.book.check_unchanged(chosen)
    _ = draft.book.release(chosen.hold.order)
  })
}

// Other pickers wait from the read to the save, so two can't be granted the same shares. `change`
// gets a copy of this desk with the saved holds, which takes its place once the save has succeeded.
fn Desk.change_holds(edit self, change: readonly fn(edit Desk) fails Refusal | FileProblem) {
  var draft = self
  var replacing: io.Stat? = none  // the file that's being saved over, once it has come to that
  io.update(@holds.path, wait: max_wait, contents => {
    // These are the bytes that the claims of `place`, `fill` and `release` speak of.
    claim if succeeds {
      last hold_file.parse(parsed) returned _
        and contents == parsed
        and last hold_file.encode returned bytes
        and result == bytes
    }

    // A file that's cut in the middle of a line is never saved over.
    claim if succeeds { contents is some(found) and found.last() == '\n' }

    // This is run again if anything else changes the file meanwhile. The earlier try saved nothing,
    // so if this one fails, that change mustn't be taken for its save.
    replacing = none

    // Starting afresh here would free the shares of every pending order.
    load_holds(edit draft.book, contents else fail error.other(file_has_gone))
    change(edit draft)
    encoded = draft.encode_holds()
    replacing = io.stat(@holds.path) else fail error.other(file_has_gone)
    encoded
  }) catch e {
    if e is Refusal(refusal) { fail refusal }
    if e is FileProblem(problem) { fail problem }
    may_be_saved = may_be_replaced(@holds.path, replacing)
    fail FileProblem { message: "Can't save the holds: {e}", may_be_saved }
  }

  self = draft
  @revision += 1
}

const file_has_gone = "the file has gone"

// Returns the holds file that this draft would save, and notes it as seen and good. Otherwise a
// reload would miss another picker putting the file back as it was before.
fn Desk.encode_holds(edit self) -> List<u8> {
  encoded = hold_file.encode(@book.all_holds(), @book.record.parts)
  (@holds.seen, @holds.problem) = (Frozen.of(encoded), none)
  encoded
}

// Says whether a save that failed may still have replaced the file. `before` is how the file was as
// the save began, or none if it never did.
//
// A save renames a new file over the old one, which changes its inode and its time. So a file that
// looks the same wasn't replaced, within the limit that README.md gives. One that differs, or can't
// be looked at, is left in doubt, since another picker may have saved by now.
fn may_be_replaced(path: Path, before: io.Stat?) -> Bool {
  before is not none and (io.stat(path) catch _ { none }) != before
}
