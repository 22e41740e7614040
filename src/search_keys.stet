// The board's keys that start a search. Searching a very large night can take longer than the
// program is given to stop, so the plan is saved before any key in this table is acted on.
import extra/term_ui as ui
import extra/tui
import ./app { App }

table SearchKey | letter: Char | needs_telescope: Bool {
  this_lane     | 'o'          | true
  each_lane     | 'O'          | true
  whole_night   | 'P'          | false
}

pub fn may_start_search(event: tui.Event) -> Bool {
  event is :key(:char(typed), _) and SearchKey.all.any(key => key.letter == typed)
}

// The search is done before this returns, and `on_search` is called as it begins.
pub fn handle(edit state: App, on_search: fn()) {
  planner = state.planner else return
  (lane, count) = (planner.cursor.lane, planner.plan().telescopes.size)
  for key in SearchKey.all {
    if key.needs_telescope and count == 0 { continue }
    if not ui.is_pressed(:char(key.letter)) { continue }

    on_search()
    match key {
      :this_lane => state.order_lanes([lane])
      :each_lane => state.order_lanes(List.filled_by(count, each => each))
      :whole_night => state.plan_night()
    }
  }
}
