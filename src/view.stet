// What the screen shows, and what each key does.
import extra/term_ui as ui
import ./app { App }
import ./book { Total }

// How often the screen is worked out again, so that an approval drops out as it expires.
const tick = 100ms

const security_columns = [
  ui.TableColumn { title: "Ticker", width: :at_most(16) },
  ui.TableColumn { title: "Issuer" },
  ui.TableColumn { title: "Approved", width: :fit, align: :right },
]

// This runs again after every key or timer, so change the state only inside a handler, such as
// `if ui.is_pressed(…)` or `if ui.every(…)`.
pub fn show(edit app: App) {
  now = Clock.now()
  _ = ui.every("clock", tick)
  ui.panel("Locate Picker", () => security_table(edit app, now))
  if ui.is_pressed(:char('q'), mods: :ctrl, help: "quit") { ui.quit() }
  ui.key_help()
}

fn security_table(edit app: App, now: Moment) {
  app.selected = ui.table_list(
    "securities",
    security_columns,
    app.rows.size,
    app.selected,
    (row, column) => {
      id = app.rows[row]
      match column {
        0 => ui.label(app.book.securities.at(id).ticker)
        1 => ui.label(app.book.securities.at(id).issuer)
        else => ui.label(shares_text(app.book.approved(id, now)), align: :right)
      }
    },
  )
}

fn shares_text(shares: Total) -> Text { "{shares}".with_commas() }
