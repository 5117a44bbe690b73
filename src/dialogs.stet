// The dialogs that change holds.
import extra/term_ui as ui
import extra/tui { Style }
import ./app { App }
import ./wording

pub fn hold_form(edit app: App, now: Moment) {
  edit form = app.form else return
  security = app.desk.book.securities.at(form.security)
  var is_submitted = false, is_canceled = false
  ui.dialog("hold", "Hold {security.ticker}", width: :fixed(60), () => {
    ui.label(security.issuer)
    ui.label("Usable  {wording.shares(app.desk.book.usable(form.security, now))}")
    ui.separator()
    if field("Order", edit form.order) { ui.focus("Shares") }
    if field("Shares", edit form.shares) { is_submitted = true }
    ui.separator()
    if not form.problem.is_empty() { ui.text(form.problem, style: Style { color: :red }) }
    ui.label("Enter next, then place  Tab other field  Esc cancel", style: Style { dim: true })
    if ui.is_pressed(:escape) { is_canceled = true }
  })

  if is_submitted { app.submit_form() }
  if is_canceled { app.form = none }
}

pub fn fill_form(edit app: App) {
  edit form = app.filling else return
  var is_submitted = false, is_canceled = false
  ui.dialog("fill", "Record a fill", width: :fixed(60), () => {
    ui.text("Holding {wording.hold(form.chosen.hold)}")
    ui.label("How many shares were filled? Blank means all.")
    ui.separator()
    if field("Shares", edit form.shares) { is_submitted = true }
    ui.separator()
    if not form.problem.is_empty() { ui.text(form.problem, style: Style { color: :red }) }
    ui.label("Enter record  Esc cancel", style: Style { dim: true })
    if ui.is_pressed(:escape) { is_canceled = true }
  })

  if is_submitted { app.submit_fill() }
  if is_canceled { app.filling = none }
}

// Returns true at Enter.
fn field(name: Str, edit value: Text) -> Bool {
  var is_entered = false
  ui.row(() => {
    ui.label(name, width: :fixed(8))
    is_entered = ui.text_input(name, edit value)
  })

  is_entered
}

// A released hold may not be had again, so this asks first.
pub fn release_question(edit app: App) {
  hold = app.releasing?.hold else return
  ui.dialog("release", "Order canceled?", width: :fixed(60), () => {
    ui.text("Release {wording.hold(hold)}?")
    ui.separator()
    if ui.is_pressed(:char('y'), help: "release") or ui.is_pressed(:char('Y')) {
      app.confirm_release()
    }

    if ui.is_pressed(:escape, help: "keep") or ui.is_pressed(:char('n')) { app.releasing = none }
    ui.key_help()
  })
}
