// The state of the interface, and what the trader can do to it.
import idmap { Id }
import unicode
import zone { Zone }
import ./book { Book, Chosen, HeldShares, Hold, Refusal, Security, parse_symbol }
import ./desk { Desk, FileProblem }
import ./search { Search }
import ./wording

// A hold that's being typed. Its security is fixed, whatever happens to the list behind it.
pub data HoldForm {
  security: Id<Security>,
  order: Text = "",
  shares: Text = "",
  problem: Text = "",
}

// A fill that's being typed, for the hold as it was when the form opened.
pub data FillForm { chosen: Chosen, shares: Text = "", problem: Text = "" }

// The release question has only the hold that the trader is being asked about.
pub type Dialog = hold(HoldForm) | fill(FillForm) | release(Chosen)

// Notes whether the hold that this is about has changed or gone.
fn Dialog.watch(edit self, book: Book) {
  match edit self {
    :hold(_) => {}
    :fill(form) => form.chosen.watch(book)
    :release(chosen) => chosen.watch(book)
  }
}

const not_shares = "Shares must be a whole number, 1 or more."
const notice_time = 6s

// What the last action came to, and when it was over.
data Notice { text: Text, posted: MonotonicTime }

pub data App {
  desk: Desk,
  zone: Zone,
  typed: Text = "",
  // The ranking of `typed`, which is kept because the screen is drawn far more often than it
  // changes.
  matches: List<Id<Security>> = [],
  ranked_revision: Int = 0,
  selected: Size = 0,
  selected_approval: Size = 0,
  // The order whose hold is selected. Its row changes as other holds come and go.
  selected_order: Text = "",
  // Set when a reload takes the selected hold off the screen, until the view has dealt with that.
  has_lost_hold: Bool = false,
  dialog: Dialog? = none,
  // The hold that this picker last released, until it's put back.
  undoable: Hold? = none,
  notice: Notice? = none,
}

pub fn App.new(take desk: Desk, take zone: Zone) -> App {
  var app = App { desk, zone }
  app.search()
  app
}

pub fn App.selected_security(self) -> Id<Security>? { @matches.get(@selected) }

fn App.notify(edit self, take text: Text) { @notice = Notice { text, posted: Clock.monotonic() } }

// Says that a change may be in the file, though its save failed. `verb` is such as "filled".
fn App.notify_unsure(edit self, verb: Str, hold: Hold, problem: FileProblem) {
  @notify("May have {verb} {wording.hold(hold)}, so check the holds. {problem.message}")
}

// Returns the last notice, until it has had its time.
pub fn App.current_notice(self) -> Text? {
  notice = try @notice
  if Clock.monotonic() - notice.posted < notice_time { notice.text } else { none }
}

fn App.rank(edit self) {
  @matches = Search.new(@typed).rank(@desk.book)
  @ranked_revision = @desk.revision
}

// Ranks what has been typed, and selects the best match.
pub fn App.search(edit self) {
  @rank()
  @select_afresh(0)
}

// Catches up with the files. The selection follows its security, if that's still listed.
pub fn App.refresh(edit self) {
  @desk.refresh()
  if @ranked_revision == @desk.revision { return }

  if edit @dialog is some(dialog) { dialog.watch(@desk.book) }

  before = @selected_security()
  @rank()
  if @matches.find_where(id => id == before) is some(row) {
    @selected = row
    ticker = @desk.book.securities.at(@matches[row]).ticker
    if @desk.book.find_hold(@selected_order)?.ticker != ticker { @has_lost_hold = true }
  } else {
    @select_afresh(0)
    @has_lost_hold = true
  }
}

pub fn App.reload(edit self) {
  @refresh()
  if @desk.problem() is none {
    @notify("Approvals and holds are up to date.")
  } else {
    @notice = none
  }
}

pub fn App.select(edit self, row: Size) {
  if row != @selected { @select_afresh(row) }
}

// Selects a security, with its first approval and its first hold.
fn App.select_afresh(edit self, row: Size) {
  (@selected, @selected_approval, @selected_order) = (row, 0, "")
}

pub fn App.open_hold_form(edit self) {
  if @selected_security() is some(security) { @dialog = :hold(HoldForm { security }) }
}

// Does what the open dialog is for.
pub fn App.confirm_dialog(edit self) {
  match @dialog {
    some(:hold(_)) => @submit_hold()
    some(:fill(_)) => @submit_fill()
    some(:release(_)) => @confirm_release()
    none => {}
  }
}

// Places the form's hold. If that's refused, the form stays open and says why. It closes if the
// hold may have been saved.
fn App.submit_hold(edit self) {
  some(:hold(form)) = edit @dialog else return
  order = parse_symbol(form.order) else {
    form.problem = "Type the order's ID."
    return
  }

  shares = parse_typed_shares(unicode.trim(form.shares)) else {
    form.problem = not_shares
    return
  }

  hold = Hold { order, ticker: @desk.book.securities.at(form.security).ticker, shares }
  @desk.place(hold) catch e {
    form.problem = match e {
      Refusal(refusal) => wording.refusal(refusal)
      FileProblem(problem) => problem.message
    }

    if e is FileProblem(problem) and problem.may_be_saved {
      @notify_unsure("held", hold, problem)
      @dialog = none
    }

    return @refresh()
  }

  @dialog = none
  @notify("Held {wording.hold(hold)}.")
  @refresh()
}

// Records the form's fill. If that's refused, the form stays open and says why, unless its hold has
// changed or gone, which no second try could mend. It also closes if the fill may have been saved.
fn App.submit_fill(edit self) {
  some(:fill(form)) = edit @dialog else return
  (hold, typed) = (form.chosen.hold, unicode.trim(form.shares))
  shares = (if typed.is_empty() { some(hold.shares) } else { parse_typed_shares(typed) }) else {
    form.problem = not_shares
    return
  }

  uncovered = @desk.fill(form.chosen, shares) catch e {
    form.problem = match e {
      Refusal(refusal) => wording.refusal(refusal)
      FileProblem(problem) => problem.message
    }

    if e is Refusal(:not_held | :changed(_)) {
      @notify(form.problem)
      @dialog = none
    } else if e is FileProblem(problem) and problem.may_be_saved {
      @notify_unsure("filled", Hold { ..hold, shares }, problem)
      @dialog = none
    }

    return @refresh()
  }

  @notify(wording.fill(Hold { ..hold, shares }, uncovered))
  @dialog = none
  @refresh()
}

fn App.confirm_release(edit self) {
  // The hold that's released is the one to undo. A refusal leaves the earlier one.
  claim every Desk.release(_, chosen) returned _ { @undoable == chosen.hold }
  claim @undoable == old @undoable
    or (Desk.release returned _ or Desk.release failed FileProblem { may_be_saved: true, .. })
      and old @dialog is some(:release(asked))
      and @undoable == asked.hold

  some(:release(asked)) = copy @dialog else return
  @dialog = none
  @desk.release(asked) catch e {
    @refresh()
    match e {
      Refusal(refusal) => @notify(wording.refusal(refusal))
      FileProblem(problem) if problem.may_be_saved => {
        @notify_unsure("released", asked.hold, problem)
        if @desk.book.is_released(asked) { @undoable = asked.hold }
      }
      FileProblem(problem) => @notify(problem.message)
    }

    return
  }

  @undoable = asked.hold
  @notify("Released {wording.hold(asked.hold)}.")
  @refresh()
}

// Puts back the hold that was last released. It's placed as a new one is, since its shares may have
// been taken or have expired. If that's refused, it can be tried again.
pub fn App.undo_release(edit self) {
  // All that it can save is that whole hold, once, by the rules of `Desk.place`.
  claim never uses files except [files.read, Desk.place]
  claim before Desk.place(_, hold) { old @undoable == hold }
  claim Desk.place.calls.size == if old @undoable is none { 0 } else { 1 }

  // It's used up exactly when the hold is back, or may be.
  claim @undoable
    == if Desk.place returned _ or Desk.place failed FileProblem { may_be_saved: true, .. } {
      none
    } else {
      old @undoable
    }

  hold = @undoable else return @notify("Nothing to undo.")
  @desk.place(hold) catch e {
    reason = match e {
      Refusal(refusal) => wording.refusal(refusal)
      FileProblem(problem) => problem.message
    }

    // If the hold did get back, it could be filled before a second try put it back again.
    if e is FileProblem(problem) and problem.may_be_saved {
      @undoable = none
      @notify_unsure("restored", hold, problem)
    } else {
      @notify("Can't restore {wording.hold(hold)}. {reason}")
    }

    return @refresh()
  }

  @undoable = none
  @notify("Restored {wording.hold(hold)}.")
  @refresh()
}

// A trader types at least 1 share, with no sign. Any commas have to be in their usual places, since
// 1,00 is more likely a slip than a hundred.
fn parse_typed_shares(text: Str) -> HeldShares? {
  number = try text.replace(",", "").parse_digits(10)
  if text.has(',') and text != number.with_commas() { return none }
  HeldShares.of(number)
}

expect parse_typed_shares("1200") == 1200 and parse_typed_shares("1,200") == 1200

expect ["", "0", "-5", "1,20", "1.5", "1k", "9223372036854775808"].all(
  text => parse_typed_shares(text) is none
)
