// Chooses what the screen shows, and what each key does there.
import extra/term_ui as ui
import ./board
import ./plan { Plan }
import ./planner { Planner }
import ./styles

pub type App { pub readonly planner: Planner, pub save_problem: Text? = none }

pub fn App.new(take saved: Plan) -> App { App { planner: Planner.new(saved) } }

// This runs again after every key, so the state changes only inside a handler.
pub fn show(edit app: App) {
  if app.save_problem is some(problem) { ui.label(" NOT SAVED: {problem}", style: styles.bad) }
  board.show(app.planner)
  ui.label(" ←↓↑→ select  Shift+←↓↑→ move  +/- length  u undo  q quit", style: styles.muted)
  board.handle_keys(edit app.planner)
  if ui.is_pressed(:char('q')) { ui.quit() }
}
