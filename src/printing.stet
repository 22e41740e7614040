// What `--cards` and `--pocket` do. They need no terminal, and change no file.
import io
import ./cards
import ./plan { Plan }
import ./pocket
import ./schedule { Schedule }

// Returns the exit code.
pub fn print_cards(path: Path, is_pocket: Bool) -> u8 {
  claim never uses files except [files.read]

  saved = Plan.from_json(io.read(path)) catch e {
    return io.report(1, "lineup: can't read the plan: {e}")
  }

  schedule = Schedule.of(saved)
  printout = if is_pocket { pocket.printout(schedule) } else { cards.printout(schedule) }
  io.write_stdout(printout) catch e { return io.report(1, "lineup: can't print the cards: {e}") }

  0
}
