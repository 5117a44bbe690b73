// When the focus leaves the holds by itself. There, `f` and Enter fill an order, so it mustn't rest
// on a hold that the trader didn't move it to.
import extra/term_ui as ui
import ./book { Hold }

// The names of the two controls.
pub const search = "search"
pub const holds = "holds"

// Call this as a dialog opens on a hold. A dialog gives the focus back to where it was, which has
// to be the search however it closes.
pub fn leave_for_dialog() { ui.focus(search) }

// Call this with the selected hold from before and after a reload, and before the next key is read.
// A hold that has only changed its shares keeps the focus.
pub fn leave_if_gone(before: Hold?, after: Hold?) {
  has_gone = before?.order != after?.order or before?.ticker != after?.ticker
  if has_gone and ui.has_focus(holds) { ui.focus(search) }
}
