// The dialogs that change holds.
import extra/term_ui as ui
import extra/tui { Style }
import ./app { App, FillForm, HoldForm }
import ./book { Book, Hold }
import ./wording

const width: ui.Length = :fixed(60)

// What the trader has just done with a dialog.
type Answer = undecided | confirmed | canceled

// Draws the open dialog, if there is one, and acts on its answer.
pub fn show(edit app: App, now: Moment) {
  edit dialog = app.dialog else return
  answer = match edit dialog {
    :hold(form) => hold_form(edit form, app.desk.book, now)
    :fill(form) => fill_form(edit form)
    :release(chosen) => release_question(chosen.hold)
  }

  match answer {
    :undecided => {}
    :confirmed => app.confirm_dialog()
    :canceled => app.dialog = none
  }
}

fn hold_form(edit form: HoldForm, book: Book, now: Moment) -> Answer {
  security = book.securities.at(form.security)
  help = "Enter next, then place  Tab other field  Esc cancel"
  shares_form("hold", "Hold {security.ticker}", edit form.shares, form.problem, help, () => {
    ui.label(security.issuer)
    ui.label("Usable  {wording.shares(book.usable(form.security, now))}")
    ui.separator()
    if field("Order", edit form.order) { ui.focus("Shares") }
  })
}

fn fill_form(edit form: FillForm) -> Answer {
  help = "Enter record  Esc cancel"
  shares_form("fill", "Record a fill", edit form.shares, form.problem, help, () => {
    ui.text("Holding {wording.hold(form.chosen.hold)}")
    ui.label("How many shares were filled? Blank means all.")
    ui.separator()
  })
}

// A form whose last field is Shares, where Enter confirms it. `top` draws what's above that.
fn shares_form(
  name: Str,
  title: Str,
  edit shares: Text,
  problem: Str,
  help: Str,
  top: fn(),
) -> Answer {
  var answer = Answer.undecided
  ui.dialog(name, title, width: width, () => {
    top()
    if field("Shares", edit shares) { answer = :confirmed }
    ui.separator()
    if not problem.is_empty() { ui.text(problem, style: Style { color: :red }) }
    ui.label(help, style: Style { dim: true })
    if ui.is_pressed(:escape) { answer = :canceled }
  })

  answer
}

// Returns true at Enter.
fn field(name: Str, edit value: Text) -> Bool {
  var is_entered = false
  ui.row(() => {
    ui.label(name, width: :fixed(8))
    is_entered = ui.text_input(name, edit value)
  })

  is_entered
}

// A released hold may not be had again, so this asks first.
fn release_question(hold: Hold) -> Answer {
  var answer = Answer.undecided
  ui.dialog("release", "Order canceled?", width: width, () => {
    ui.text("Release {wording.hold(hold)}?")
    ui.separator()
    if ui.is_pressed(:char('y'), help: "release") or ui.is_pressed(:char('Y')) {
      answer = :confirmed
    }

    if ui.is_pressed(:escape, help: "keep") or ui.is_pressed(:char('n')) { answer = :canceled }
    ui.key_help()
  })

  answer
}
