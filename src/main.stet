// lineup FILE
//
// Plans what each telescope shows at a star party, and prints the volunteers' cards.
import cli
import file_details
import io
import screen_io { ScreenIo }
import system
import tasks
import terminal
import extra/term_ui as ui
import ./app { App, SaveProblem }
import ./cards
import ./plan { Plan }
import ./plan_file { PlanFile }
import ./pocket
import ./rescue { Rescue }
import ./schedule { Schedule }
import ./search_keys
import ./view

// Plans a star party, which is kept in FILE.
data Options {
  file: cli.File,
  cards: Bool,   // print each volunteer's card, and exit
  pocket: Bool,  // print a short card for each telescope, 40 columns wide, and exit
}

Options is cli.Cli { file as "FILE" }

// Nothing writes or removes a file but the two functions whose claims say when they may.
claim never uses files except [
  files.read,
  PlanFile.save,
  PlanFile.remove,
  file_details.make_folder,
  io.sync_parent,
]

// How long the program has to finish after a signal such as SIGTERM.
const time_to_stop = 5s

const save_interval = 250ms

// How often a plan that's saved is checked to be still in its file.
const check_interval = 1s

type State { app: App, file: PlanFile, rescue: Rescue }

// Puts the plan in its file, or else in the rescue copy, and records which for the screen.
fn State.save(edit self) {
  // **Saved, rescued or told.** A plan that isn't in its file is flagged. If it has been changed,
  // it's in the rescue copy, or that's flagged too.
  claim identical(@app, App { ..old @app, save_problem: @app.save_problem })
  claim if @app.planner is some(planner) {
    match @app.save_problem {
      none => @file.holds(planner.plan())
      some(problem) => not @file.holds(planner.plan()) and match problem.rescue {
        none => not @app.is_new_plan and not planner.has_history()
        some(:kept(_)) => @rescue.holds(planner.plan())
        some(:failed(_, _)) => Rescue.keep called
      }
    }
  }

  // A run that has only looked writes no copy, and a copy goes only once the plan is in its file.
  claim before Rescue.keep(_, _) { (old @app).has_changes() }
  claim before Rescue.discard(_) { last PlanFile.save returned _ and Rescue.keep never called }

  current = (@app.planner else return).plan()
  @file.save(current) catch error {
    outcome = if @app.has_changes() { some(@rescue.keep(current)) } else { none }
    @app.save_problem = SaveProblem { error, rescue: outcome }
    return
  }

  @app.save_problem = none
  @rescue.discard()
}

// Editing goes on after a failure, and the save is tried again.
fn autosave(edit state: State) {
  current = (state.app.planner else return).plan()
  var is_due =
    ui.every("save", if state.file.holds(current) { check_interval } else { save_interval })
  var is_suspending = false
  ui.intercept_keys(event => {
    if search_keys.may_start_search(event) { is_due = true }
    if event is :key(:char('z'), :ctrl) { is_suspending = true }
    false
  })

  if is_due or is_suspending { state.save() }

  // `ui.run` suspends the program before it draws again. These lines appear as the screen is left.
  if is_suspending and state.app.save_problem is some(problem) {
    Log.line("lineup: NOT SAVED: {problem.error}")
    log_rescue(problem)
  }
}

fn log_rescue(problem: SaveProblem) {
  if problem.rescue is some(outcome) { Log.line("lineup: {system.unquoted_line("{outcome}")}") }
}

// No frame is drawn until a key has been dealt with, so this writes over the last row itself.
// Putting the search off until after a frame would let keys that were typed ahead overtake it.
fn say_searching() {
  (_, rows) = ScreenIo.size()
  _ = ScreenIo.draw("\x1b[{rows};1H\x1b[0m\x1b[2K Searching…")
  ui.repaint()
}

// Takes over the terminal, runs the view until it ends, and then puts the terminal back.
fn run_on_screen(edit state: State) -> ui.Ending {
  // With the mouse off, coordinates and cards can be selected and copied as usual.
  options = ui.Options { uses_mouse: false }
  (ending, received) = terminal.full_screen(time_to_stop, screen => with ScreenIo = screen.io() {
    ended = ui.run(
      edit state,
      options,
      (edit draft, edit provider) => with ui.View = edit provider {
        autosave(edit draft)  // This comes first, to save before a slow key is acted on.
        view.show(edit draft.app, () => say_searching())
      },
    )

    // Once the terminal is put back, Ctrl-Z stops the program at once. After a signal nothing can
    // be saved from here, so that's left to the caller.
    if not tasks.is_canceled() { state.save() }
    ended
  })

  // If a signal stopped the program, it exits by that signal once main has returned.
  if received is some(signal) { Signals.exit_with_signal(signal) }
  ending
}

fn edit_plan(path: Path) -> u8 {
  file = PlanFile.open(path) catch e { return io.report(1, "lineup: can't read the plan: {e}") }
  var state = State { app: App.new(file.saved), file, rescue: Rescue.new(path) }
  ending = run_on_screen(edit state) catch e {
    return io.report(1, "lineup: can't use the terminal: {e}")
  }

  state.save()
  if state.app.planner is some(planner) and state.app.save_problem is some(problem) {
    Console.print(planner.plan().to_json())
    Log.line("lineup: can't save the plan, so it's printed above: {problem.error}")
    log_rescue(problem)
    return 1
  }

  match ending {
    :quit => 0
    :interrupted => 130  // as a shell reports Ctrl-C
  }
}

fn print_cards(path: Path, is_pocket: Bool) -> u8 {
  claim never uses files except [files.read]

  saved = Plan.from_json(io.read(path)) catch e {
    return io.report(1, "lineup: can't read the plan: {e}")
  }

  schedule = Schedule.of(saved)
  printout = if is_pocket { pocket.printout(schedule) } else { cards.printout(schedule) }
  io.write_stdout(printout) catch e { return io.report(1, "lineup: can't print the cards: {e}") }

  0
}

fn main() -> u8 {
  options = cli.read<Options>("lineup") catch e { return cli.report(e) }
  path = options.file.path()
  if options.cards or options.pocket { print_cards(path, options.pocket) } else { edit_plan(path) }
}
