// lineup FILE
//
// Plans what each telescope shows at a star party, and prints the volunteers' cards.
import cli
import io
import screen_io { ScreenIo }
import terminal
import extra/term_ui as ui
import ./cards
import ./plan { Plan }
import ./schedule { Schedule }
import ./view { App }

// Plans a star party, which is kept in FILE.
data Options {
  file: cli.File,
  cards: Bool,  // print each volunteer's card, and exit
}

Options is cli.Cli { file as "FILE" }

// How long the program has to finish after a signal such as SIGTERM.
const time_to_stop = 5s

// Takes over the terminal, runs the view until it ends, and then puts the terminal back.
fn run_on_screen(edit app: App) -> ui.Ending {
  (ending, received) = terminal.full_screen(time_to_stop, screen => with ScreenIo = screen.io() {
    ui.run(edit app, (edit draft, edit provider) => with ui.View = edit provider {
      view.show(edit draft)
    })
  })

  // If a signal stopped the program, it exits by that signal once main has returned.
  if received is some(signal) { Signals.exit_with_signal(signal) }
  ending
}

fn print_cards(path: Path) -> u8 {
  saved = Plan.from_json(io.read(path)) catch e {
    return io.report(1, "lineup: can't read the plan: {e}")
  }

  io.write_stdout(cards.printout(Schedule.of(saved))) catch e {
    return io.report(1, "lineup: can't print the cards: {e}")
  }

  0
}

fn main() -> u8 {
  options = cli.read<Options>("lineup") catch e { return cli.report(e) }
  if options.cards { return print_cards(options.file.path()) }

  saved = Plan.from_json(io.read(options.file.path())) catch e {
    return io.report(1, "lineup: can't read the plan: {e}")
  }

  var app = App.new(saved)
  ending = run_on_screen(edit app) catch e {
    return io.report(1, "lineup: can't use the terminal: {e}")
  }

  // Save the user's work however it ended, but act on what they chose only after a quit.
  match ending {
    :quit => 0
    :interrupted => 130  // as a shell reports Ctrl-C
  }
}
