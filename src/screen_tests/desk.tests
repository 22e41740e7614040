// The tests in this folder press keys and read the screen. There's a file for each feature, and
// this one has what they share.
import extra/term_ui as ui
import /src/app { App }
import /src/plan { Plan }
import /src/samples { hilltop }
import /src/view

// Fills in the first form of a new plan.
pub const site_keys = "Beach\r33.87 S\r151.21 E\rsydney\r2027-06-05\r18:00\r21:00\r"

// The program on a screen with no terminal.
pub data Desk { app: App, session: ui.Session }

// With none for a plan, it starts a new one. The size is in columns and rows.
pub fn Desk.new(take plan: Plan? = hilltop(), size: (Int, Int) = (80, 24)) -> Desk {
  Desk { app: App.new(plan), session: ui.Session.new(size) }
}

// Types the keys, and returns the text on the screen.
pub fn Desk.press(edit self, keys: Str) -> Text {
  @session.send_keys(keys)
  @session
    .render((edit provider) => with ui.View = edit provider {
      view.show(edit @app, () => {})
    })
    .text()
}

pub fn Desk.plan(self) -> Plan { copy (@app.planner else panic("there's no plan")).plan() }

// Types the keys into the sample.
pub fn screen_after(keys: Str, size: (Int, Int) = (80, 24)) -> Text {
  var desk = Desk(hilltop(), size)
  desk.press(keys)
}

// Types the keys into the sample. They have to leave no form open.
pub fn plan_after(keys: Str) -> Plan {
  var desk = Desk()
  _ = desk.press(keys)
  expect desk.app.form is none
  desk.plan()
}
