// Runs whole copies of the program on a simulated machine, for tests that need more than a screen.
import extra/tui
import server/scenarios { HostProcess, becomes_true, start_command, write_file }
import ./main
import ./samples { hilltop_json }

// The machine has a home folder, and the sample in plan.json.
pub fn on_a_machine(story: fn()) {
  scenarios.run(main.main, autostart: false, settings: ["HOME=/home/ann"], () => {
    write_file("/home/ann/.profile", "")
    write_file("plan.json", hilltop_json)
    story()
  })
}

pub fn screen(app: HostProcess) -> Text {
  var pane = tui.Pane.new(80, 24, 0)
  _ = pane.push(app.terminal_output().bytes)
  pane.frame(0).text()
}

pub fn open_plan() -> HostProcess {
  app = start_command("plan.json", has_terminal: true)
  expect becomes_true(1s, () => screen(app).contains("Hilltop Park"))
  app
}
