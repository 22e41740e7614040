// Runs the full-screen program on the real terminal, from opening a plan to the exit code.
import io
import screen_io { ScreenIo }
import tasks
import terminal
import extra/term_ui as ui
import ./saving { OpenPlan }
import ./view

// How long the program has to finish after a signal such as SIGTERM.
const time_to_stop = 5s

// Returns the exit code.
pub fn edit_plan(path: Path) -> u8 {
  var state = OpenPlan.open(path) catch e {
    return io.report(1, "lineup: can't read the plan: {e}")
  }

  ending = run_on_screen(edit state) catch e {
    return io.report(1, "lineup: can't use the terminal: {e}")
  }

  if not state.save_or_print() { return 1 }

  match ending {
    :quit => 0
    :interrupted => 130  // as a shell reports Ctrl-C
  }
}

// Takes over the terminal, runs the view until it ends, and then puts the terminal back.
fn run_on_screen(edit state: OpenPlan) -> ui.Ending {
  // With the mouse off, coordinates and cards can be selected and copied as usual.
  options = ui.Options { uses_mouse: false }
  (ending, received) = terminal.full_screen(time_to_stop, screen => with ScreenIo = screen.io() {
    ended = ui.run(
      edit state,
      options,
      (edit draft, edit provider) => with ui.View = edit provider {
        draft.save_on_time_or_key()  // This comes first, to save before a key is acted on.
        view.show(edit draft.app, () => say_searching())
      },
    )

    // Once the terminal is put back, Ctrl-Z stops the program at once. After a signal nothing can
    // be saved from here, so that's left to the caller.
    if not tasks.is_canceled() { state.save() }
    ended
  })

  // If a signal stopped the program, it exits by that signal once main has returned.
  if received is some(signal) { Signals.exit_with_signal(signal) }
  ending
}

// No frame is drawn until a key has been dealt with, so this writes over the last row itself.
// Putting the search off until after a frame would let keys that were typed ahead overtake it.
fn say_searching() {
  (_, rows) = ScreenIo.size()
  _ = ScreenIo.draw("\x1b[{rows};1H\x1b[0m\x1b[2K Searching…")
  ui.repaint()
}
