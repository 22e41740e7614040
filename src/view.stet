// Chooses what the screen shows, and what each key does there.
import extra/term_ui as ui
import ./app { App }
import ./board
import ./form_dialog
import ./forms { Form }
import ./styles

// This runs again after every key, so the state changes only inside a handler.
pub fn show(edit state: App) {
  ui.intercept_keys(_ => {
    state.notice.clear()
    false
  })

  if state.save_problem is some(problem) { ui.label(" NOT SAVED: {problem}", style: styles.bad) }
  show_board(edit state)
  form_dialog.show(edit state)

  // The first form was canceled, so there's nothing to plan.
  if state.planner is none and state.form is none { ui.quit() }
}

fn show_board(edit state: App) {
  edit planner = state.planner else return
  board.show(planner)
  footer(state.notice, "←↓↑→ select  Shift+←↓↑→ move  +/- length  s site  u undo  q quit")
  board.handle_keys(edit planner)
  if ui.is_pressed(:char('s')) { state.form = Form.for_site(planner.plan().site) }
  if ui.is_pressed(:char('n')) { state.form = Form.for_new_telescope() }
  if planner.selected_telescope() is some(telescope) {
    if ui.is_pressed(:char('t')) {
      state.form = Form.for_telescope(planner.cursor.lane, telescope)
    }

    if ui.is_pressed(:char('X')) {
      state.notice = "Removed {telescope.name} and its lane. Press u to undo."
      planner.remove_telescope()
    }
  }

  if ui.is_pressed(:char('q')) { ui.quit() }
}

fn footer(notice: Str, keys: Str) {
  if notice.is_empty() { return ui.label(" {keys}", style: styles.muted) }
  ui.column(padding: (1, 0), () => ui.text(notice, style: styles.accent))
}
