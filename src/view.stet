// Chooses what the screen shows, and what each key does there.
import extra/term_ui as ui
import ./app { App, SaveProblem }
import ./board
import ./card_screen
import ./form_dialog
import ./forms { Form }
import ./help
import ./object_list
import ./search_keys
import ./styles

// This runs again after every key, so the state changes only inside a handler. A search is
// done inside one too, and `on_search` is called as it begins.
pub fn show(edit state: App, on_search: fn()) {
  ui.intercept_keys(_ => {
    state.notice.clear()
    false
  })

  if state.save_problem is some(problem) { show_save_problem(problem) }
  match state.screen {
    :board => show_board(edit state, on_search)
    :objects => show_objects(edit state)
    :cards => show_cards(edit state)
    :help => show_help(edit state)
  }

  form_dialog.show(edit state)

  // The first form was canceled, so there's nothing to plan.
  if state.planner is none and state.form is none { ui.quit() }
}

fn show_save_problem(problem: SaveProblem) {
  ui.column(padding: (1, 0), style: styles.bad, () => {
    ui.label("NOT SAVED: {problem.error}")
    if problem.rescue is some(outcome) { ui.text("{outcome}") }
  })
}

fn show_board(edit state: App, on_search: fn()) {
  edit planner = state.planner else return
  board.show(planner)
  footer(
    state.notice,
    "Shift-arrows move  a add  o order  t telescope  c cards  u undo  ? help  q quit",
  )
  board.handle_keys(edit planner)
  if ui.is_pressed(:char('?')) { state.screen = :help }
  if ui.is_pressed(:char('a')) { state.screen = :objects }
  if ui.is_pressed(:char('s')) { state.form = Form.for_site(planner.plan().site) }
  if ui.is_pressed(:char('n')) { state.form = Form.for_new_telescope() }
  if planner.selected_telescope() is some(telescope) {
    if ui.is_pressed(:char('c')) { state.screen = :cards }
    if ui.is_pressed(:char('t')) {
      state.form = Form.for_telescope(planner.cursor.lane, telescope)
    }

    if ui.is_pressed(:char('X')) {
      state.notice = "Removed {telescope.name} and its lane. Press u to undo."
      planner.remove_telescope()
    }
  }

  if ui.is_pressed(:char('q')) { ui.quit() }
  search_keys.handle(edit state, on_search)
}

fn show_objects(edit state: App) {
  edit planner = state.planner else return
  state.selected_object = object_list.show(planner, state.selected_object)
  footer(state.notice, "Enter add to the lane  n new  e edit  x remove  u undo  Esc back")

  if planner.plan().objects.get(state.selected_object) is some(object) {
    if ui.is_pressed(:char('e')) { state.form = Form.for_object(state.selected_object, object) }
    if planner.selected_telescope() is not none and ui.is_pressed(:enter) {
      planner.add_slot(object.name)
      state.screen = :board
    }
  }

  if ui.is_pressed(:char('u')) { planner.undo() }
  if ui.is_pressed(:char('r')) { planner.redo() }
  if ui.is_pressed(:char('x')) { state.remove_selected_object() }
  if ui.is_pressed(:char('n')) { state.form = Form.for_new_object() }
  if is_leaving() { state.screen = :board }
}

fn show_cards(edit state: App) {
  edit planner = state.planner else return
  card_screen.show(planner.schedule, planner.cursor.lane)
  footer(state.notice, "←→ other cards  ↑↓ scroll  Esc back  To print them: lineup FILE --cards")
  if ui.is_pressed(:left) or ui.is_pressed(:char('h')) { planner.move_cursor(:left) }
  if ui.is_pressed(:right) or ui.is_pressed(:char('l')) { planner.move_cursor(:right) }
  if is_leaving() { state.screen = :board }
}

fn show_help(edit state: App) {
  help.show()
  footer(state.notice, "Esc back")
  if is_leaving() { state.screen = :board }
}

fn is_leaving() -> Bool { ui.is_pressed(:escape) or ui.is_pressed(:char('q')) }

fn footer(notice: Str, keys: Str) {
  if notice.is_empty() { return ui.label(" {keys}", style: styles.muted) }
  ui.column(padding: (1, 0), () => ui.text(notice, style: styles.accent))
}
