// What the screen shows, and what each key does.
import idmap { Id }
import extra/term_ui as ui
import extra/tui { Run, Style }
import ./app { App, FillForm }
import ./book { Security, Total }
import ./dialogs
import ./focus
import ./search { Search }
import ./wording

// How often the screen is worked out again, so that an approval or a notice goes on time.
const tick = 100ms
const refresh_interval = 1s

const muted = Style { dim: true }
const matched = Style { color: :yellow, bold: true }
const good = Style { color: :green, bold: true }
const alarming = Style { color: :red, bold: true }

const security_columns = [
  ui.TableColumn { title: "Ticker", width: :at_most(16) },
  ui.TableColumn { title: "Issuer" },
  ui.TableColumn { title: "  Approved", width: :fit, align: :right },
  ui.TableColumn { title: "      Held", width: :fit, align: :right },
  ui.TableColumn { title: "      Sold", width: :fit, align: :right },
  ui.TableColumn { title: "    Usable", width: :fit, align: :right },
]

const approval_columns = [
  ui.TableColumn { title: "Lender" },
  ui.TableColumn { title: "Shares", width: :fit, align: :right },
  ui.TableColumn { title: "Expires", width: :fit },
  ui.TableColumn { title: "Left", width: :fixed(7), align: :right },
]

const hold_columns = [
  ui.TableColumn { title: "Order" },
  ui.TableColumn { title: "Shares", width: :fit, align: :right },
]

// This runs again after every key or timer, so change the state only inside a handler, such as
// `if ui.is_pressed(…)` or `if ui.every(…)`, or when a list returns a different row.
pub fn show(edit app: App) {
  now = Clock.now()
  _ = ui.every("clock", tick)

  search_panel(edit app, now)
  if app.selection.security() is some(security) {
    ui.row(height: :percent(38), () => {
      approvals_panel(edit app, security, now)
      holds_panel(edit app, security, now)
    })
  }

  status(app)
  if ui.is_pressed(:escape, help: "new search") {
    app.typed.clear()
    ui.focus(focus.search)
  }

  reloads(edit app)
  if ui.is_pressed(:char('q'), mods: :ctrl, help: "quit") { ui.quit() }

  ui.key_help()
  dialogs.show(edit app, now)
}

// Apart from confirming a dialog, only these reload the files, and so can take away the selected
// hold. The timer needn't come after the keys, since no run of the view gets both it and a key. But
// all three have to come before `leave_if_gone`, or the next key could act on a different hold.
fn reloads(edit app: App) {
  before = app.selection.hold()
  undo_help = if app.undoable is none { "" } else { "undo" }
  if ui.is_pressed(:char('g'), mods: :ctrl, help: undo_help) { app.undo_release() }
  if ui.is_pressed(:char('r'), mods: :ctrl, help: "reload") { app.reload() }
  if ui.every("refresh", refresh_interval) { app.refresh() }

  focus.leave_if_gone(before, app.selection.hold())
}

fn status(app: App) {
  if app.desk.problem() is some(problem) {
    ui.text("Figures may be out of date, so no new holds or fills. {problem}", style: alarming)
  }

  if app.current_notice() is some(notice) { return ui.text(notice, style: Style { bold: true }) }

  hint = if ui.has_focus(focus.search) {
    "Up and Down select. Enter places a hold. To fill or release one, Tab to it."
  } else {
    "Up and Down select. Tab goes to the next panel."
  }

  ui.label(hint, style: muted)
}

fn search_panel(edit app: App, now: Moment) {
  ui.panel("Locate Picker", height: :fill, () => {
    ui.row(gap: 1, () => {
      ui.label(">", style: matched)
      if ui.text_input(focus.search, edit app.typed, placeholder: "ticker or issuer name") {
        app.open_hold_form()
      }

      if ui.has_changed("typed", app.typed) { app.search() }
      ui.label(app.selection.securities.size.with_noun("match", "matches"), style: muted)
      ui.label(app.zone.format("%T %Z", now))
    })

    ui.separator()
    security_table(edit app, now)
  })
}

fn security_table(edit app: App, now: Moment) {
  search = Search.new(app.typed)
  selected = ui.table_list(
    "securities",
    security_columns,
    app.selection.securities.size,
    app.selection.security_row,
    takes_focus: false,
    (row, column) => {
      id = app.selection.securities[row]
      match column {
        0 => highlighted(app.desk.book.securities.at(id).ticker, search)
        1 => highlighted(app.desk.book.securities.at(id).issuer, search)
        2 => shares_cell(app.desk.book.approved(id, now))
        3 => shares_cell(
          app.desk.book.held(id),
          if app.desk.book.uncovered(id, now) > 0 { alarming } else { Style {} },
        )
        4 => shares_cell(app.desk.book.sold(id, now))
        else => {
          usable = app.desk.book.usable(id, now)
          shares_cell(usable, if usable > 0 { good } else { muted })
        }
      }
    },
  )
  if selected != app.selection.security_row {
    app.selection.select_security(selected, app.desk.book)
  }
}

// Shows a name, with the characters that matched picked out.
fn highlighted(name: Str, search: Search) {
  offsets = search.offsets(name)
  var runs = List<Run>(), offset = 0
  for char in name.chars {
    style = if offsets.has(offset) { matched } else { Style {} }
    if runs.last()?.style != style { runs.push(Run { text: "", style }) }
    runs[runs.size - 1].text.push_char(char)
    offset += char.utf8_size()
  }

  ui.styled_text(runs, wraps: false)
}

fn shares_cell(shares: Total, style: Style = Style {}) {
  ui.label(wording.shares(shares), style: style, align: :right)
}

fn name_cell(name: Str, style: Style = Style {}) {
  ui.with_size(height: :fixed(1), (columns, _) => {
    ui.label(wording.shortened(name, columns), style: style)
  })
}

fn approvals_panel(edit app: App, security: Id<Security>, now: Moment) {
  approvals = app.desk.book.approvals_of(security)
  ticker = app.desk.book.securities.at(security).ticker
  loaded = app.zone.format("%T", app.desk.approvals_loaded)
  ui.panel("{ticker} approvals, loaded at {loaded}", width: :percent(68), () => {
    if approvals.is_empty() { return ui.label("None in the approval file", style: muted) }

    app.selection.approval_row = ui.table_list(
      "approvals",
      approval_columns,
      approvals.size,
      app.selection.approval_row,
      (row, column) => {
        approval = approvals[row]
        is_live = approval.is_live(now)
        style = if is_live { Style {} } else { muted }
        match column {
          0 => name_cell(approval.lender, style)
          1 => shares_cell(approval.shares, style)
          2 => ui.label(app.zone.format("%F %T %Z", approval.expires), style: style)
          _ if is_live => ui.label(wording.time_left(approval.expires - now), align: :right)
          else => ui.label("expired", style: Style { color: :red }, align: :right)
        }
      },
    )
  })
}

fn holds_panel(edit app: App, security: Id<Security>, now: Moment) {
  ui.panel("Holds", width: :fill, () => {
    edit selection = app.selection
    if selection.holds.is_empty() { return ui.label("No pending orders", style: muted) }

    selected = ui.table_list(
      focus.holds,
      hold_columns,
      selection.holds.size,
      selection.hold_row,
      (row, column) => {
        hold = selection.holds[row]
        if column == 0 { name_cell(hold.order) } else { shares_cell(hold.shares) }
      },
    )

    if selected != selection.hold_row { selection.select_hold(selected) }

    if ui.is_pressed(:enter, help: "release") {
      app.dialog = :release(app.desk.book.choose(selection.holds[selected]))
      focus.leave_for_dialog()
    }

    if ui.is_pressed(:char('f'), help: "fill") {
      app.dialog = :fill(FillForm { chosen: app.desk.book.choose(selection.holds[selected]) })
      focus.leave_for_dialog()
    }

    uncovered = app.desk.book.uncovered(security, now)
    if uncovered > 0 {
      ui.label("{wording.shares(uncovered)} not covered", style: alarming)
    }
  })
}
