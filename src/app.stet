// The state of the interface, and what the trader can do to it.
import idmap { Id }
import unicode
import zone { Zone }
import ./book { Book, Chosen, HeldShares, Hold, Refusal, Security, Shares, parse_symbol }
import ./desk { Desk, FileProblem }
import ./search { Search }
import ./selection { Selection }
import ./wording

// A hold that's being typed. Its security is fixed, whatever happens to the list behind it.
pub data HoldForm {
  security: Id<Security>,
  order: Text = "",
  shares: Text = "",
  problem: Text = "",
}

// A fill that's being typed, for the hold as it was when the form opened.
pub data FillForm { chosen: Chosen, shares: Text = "", problem: Text = "" }

// The release question has only the hold that the trader is being asked about.
pub type Dialog = hold(HoldForm) | fill(FillForm) | release(Chosen)

// Notes whether the hold that this is about has changed or gone.
fn Dialog.watch(edit self, book: Book) {
  match edit self {
    :hold(_) => {}
    :fill(form) => form.chosen.watch(book)
    :release(chosen) => chosen.watch(book)
  }
}

const not_shares = "Shares must be a whole number, 1 or more."
const notice_time = 6s

// What the last action came to, and when it was over.
data Notice { text: Text, posted: MonotonicTime }

pub data App {
  desk: Desk,
  zone: Zone,
  typed: Text = "",
  selection: Selection,
  // The revision of the desk that the selection and the dialog have caught up with.
  seen_revision: Int,
  dialog: Dialog? = none,
  // The hold that this picker last released, until it's put back.
  undoable: Hold? = none,
  notice: Notice? = none,
}

pub fn App.new(take desk: Desk, take zone: Zone) -> App {
  selection = Selection.new(Search.new("").rank(desk.book), desk.book)
  App { seen_revision: desk.revision, desk, zone, selection }
}

fn App.notify(edit self, take text: Text) { @notice = Notice { text, posted: Clock.monotonic() } }

// Returns the last notice, until it has had its time.
pub fn App.current_notice(self) -> Text? {
  notice = try @notice
  if Clock.monotonic() - notice.posted < notice_time { notice.text } else { none }
}

fn App.matches(self) -> List<Id<Security>> { Search.new(@typed).rank(@desk.book) }

// Lists what matches the typed text, and selects the best match.
pub fn App.search(edit self) { @selection = Selection.new(@matches(), @desk.book) }

// Loads whichever files have changed, and tells the dialog and the selection.
pub fn App.refresh(edit self) {
  @desk.refresh()
  if @seen_revision == @desk.revision { return }

  @seen_revision = @desk.revision
  if edit @dialog is some(dialog) { dialog.watch(@desk.book) }
  @selection.follow(@matches(), @desk.book)
}

pub fn App.reload(edit self) {
  @refresh()
  if @desk.problem() is none {
    @notify("Approvals and holds are up to date.")
  } else {
    @notice = none
  }
}

pub fn App.open_hold_form(edit self) {
  if @selection.security() is some(security) { @dialog = :hold(HoldForm { security }) }
}

// What came of a change to the holds. All but `saved` have the reason, in the trader's words.
type Outcome =
  | saved
  | refused(Text)  // The file is as it was, so it can be tried again.
  | stale(Text)    // The chosen hold has changed or gone, which no second try could mend.
  | unsure(Text)   // The save failed, but the change may be in the file.

fn outcome_of(change: fn() fails Refusal | FileProblem) -> Outcome {
  change() catch e {
    return match e {
      Refusal(refusal) if refusal is :not_held | :changed(_) => :stale(wording.refusal(refusal))
      Refusal(refusal) => :refused(wording.refusal(refusal))
      FileProblem(problem) if problem.may_be_saved => :unsure(problem.message)
      FileProblem(problem) => :refused(problem.message)
    }
  }

  :saved
}

// Closes the dialog, and does what it's for. A form that's refused is put back, and says why.
pub fn App.confirm_dialog(edit self) {
  // The hold that's released is the one to undo. A refusal leaves the earlier one.
  claim every Desk.release(_, chosen) returned _ { @undoable == chosen.hold }
  claim @undoable == old @undoable
    or (Desk.release returned _ or Desk.release failed FileProblem { may_be_saved: true, .. })
      and old @dialog is some(:release(asked))
      and @undoable == asked.hold

  dialog = @dialog.take() else return
  match dialog {
    :hold(form) => @place_hold(form)
    :fill(form) => @record_fill(form)
    :release(chosen) => @release_hold(chosen)
  }
}

fn App.place_hold(edit self, form: HoldForm) {
  order = parse_symbol(form.order) else return @reopen_hold(form, "Type the order's ID.")
  shares = parse_typed_shares(unicode.trim(form.shares)) else return @reopen_hold(form, not_shares)
  hold = Hold { order, ticker: @desk.book.securities.at(form.security).ticker, shares }
  match outcome_of(() => @desk.place(hold)) {
    :saved => @notify("Held {wording.hold(hold)}.")
    :refused(reason) | :stale(reason) => @reopen_hold(form, reason)
    :unsure(reason) => @notify(wording.may_have("held", hold, reason))
  }

  @refresh()
}

fn App.reopen_hold(edit self, form: HoldForm, problem: Str) {
  @dialog = :hold(HoldForm { ..form, problem })
}

fn App.record_fill(edit self, form: FillForm) {
  (hold, typed) = (form.chosen.hold, unicode.trim(form.shares))
  shares = (if typed.is_empty() { some(hold.shares) } else { parse_typed_shares(typed) })
    else return @reopen_fill(form, not_shares)
  filled = Hold { ..hold, shares }
  var uncovered: Shares = 0
  match outcome_of(() => uncovered = @desk.fill(form.chosen, shares)) {
    :saved => @notify(wording.fill(filled, uncovered))
    :refused(reason) => @reopen_fill(form, reason)
    :stale(reason) => @notify(reason)
    :unsure(reason) => @notify(wording.may_have("filled", filled, reason))
  }

  @refresh()
}

fn App.reopen_fill(edit self, form: FillForm, problem: Str) {
  @dialog = :fill(FillForm { ..form, problem })
}

fn App.release_hold(edit self, chosen: Chosen) {
  outcome = outcome_of(() => @desk.release(chosen))
  @refresh()  // This comes first, since only the file can say whether an unsure release was made.
  match outcome {
    :saved => {
      @undoable = chosen.hold
      @notify("Released {wording.hold(chosen.hold)}.")
    }
    :refused(reason) | :stale(reason) => @notify(reason)
    :unsure(reason) => {
      if @desk.book.is_released(chosen) { @undoable = chosen.hold }
      @notify(wording.may_have("released", chosen.hold, reason))
    }
  }
}

// Puts back the hold that was last released. It's placed as a new one is, since its shares may have
// been taken or have expired. If that's refused, it can be tried again.
pub fn App.undo_release(edit self) {
  // All that it can save is that whole hold, once, by the rules of `Desk.place`.
  claim never uses files except [files.read, Desk.place]
  claim before Desk.place(_, hold) { old @undoable == hold }
  claim Desk.place.calls.size == if old @undoable is none { 0 } else { 1 }

  // It's used up exactly when the hold is back, or may be.
  claim @undoable
    == if Desk.place returned _ or Desk.place failed FileProblem { may_be_saved: true, .. } {
      none
    } else {
      old @undoable
    }

  hold = @undoable else return @notify("Nothing to undo.")
  match outcome_of(() => @desk.place(hold)) {
    :saved => {
      @undoable = none
      @notify("Restored {wording.hold(hold)}.")
    }
    :refused(reason) | :stale(reason) => @notify("Can't restore {wording.hold(hold)}. {reason}")
    :unsure(reason) => {
      // If the hold did get back, it could be filled before a second try put it back again.
      @undoable = none
      @notify(wording.may_have("restored", hold, reason))
    }
  }

  @refresh()
}

// A trader types at least 1 share, with no sign. Any commas have to be in their usual places, since
// 1,00 is more likely a slip than a hundred.
fn parse_typed_shares(text: Str) -> HeldShares? {
  number = try text.replace(",", "").parse_digits(10)
  if text.has(',') and text != number.with_commas() { return none }
  HeldShares.of(number)
}

expect parse_typed_shares("1200") == 1200 and parse_typed_shares("1,200") == 1200

expect ["", "0", "-5", "1,20", "1.5", "1k", "9223372036854775808"].all(
  text => parse_typed_shares(text) is none
)
