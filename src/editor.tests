// These tests run the real main on a fake terminal. Time is simulated, so waiting takes no time.
import sockets { FakeSignals }
import system { FakeEnv, FakeLog, FakeStdin, FakeStdout }
import unix { FakeTerminal }
import ./main
import ./plan { Plan }
import ./samples {
  disk_with_plan, first_slot_minutes, hilltop, hilltop_json, hilltop_json_with, short_night,
}

with Env = FakeEnv { vars: Map(), arguments: ["plan.json"] },
  Fs, Disk = disk_with_plan(),
  Log = FakeLog.new(),
  Signals = FakeSignals.new(),
  Stdin = FakeStdin { input: [], stays_open: true },
  Stdout, Console = FakeStdout.new(),
  Terminal = FakeTerminal.new()

test "q quits, and the terminal is put back" {
  // If the q were lost, the program would rightly keep running.
  run_as_written()
  Stdin.after(1s, "+")
  Stdin.after(2s, "q")
  expect main.main() == 0 and Terminal.mode is :normal
  expect Stdout.out.contains("Hilltop Park")
}

test "Ctrl-C isn't a success" {
  run_as_written()
  Stdin.after(1s, "\x03")
  expect main.main() == 130
}

test "the terminal is put back after SIGTERM" {
  run_as_written()  // If the signal were lost, the program would rightly keep running.
  Signals.after(1s, :term)
  _ = main.main()
  expect Terminal.mode is :normal and Signals.exit_signal == :term
}

test "it says so if there's no terminal" {
  Terminal.attached = false
  expect main.main() == 1 and Log.lines.any(line => line.contains("can't use the terminal"))
}

test "a file whose zone doesn't fit still opens and saves" {
  run_as_written()
  Fs.files["plan.json"] = hilltop_json_with("America/Denver", "Etc/GMT-7")
  Stdin.after(1s, "+q")
  expect main.main() == 0 and first_slot_minutes(Fs.files["plan.json"]) == 30
  expect Fs.files["plan.json"].contains("Etc/GMT-7")
}

test "a file with a digit in an obstacle's name still prints, opens and saves" {
  run_as_written()
  Fs.files["plan.json"] = hilltop_json_with("oaks 60-130 35", "building 2 60-130 35")
  Env.arguments.push("--cards")
  expect main.main() == 0
    and Stdout.out.contains("NOT APPROVED: it's behind the building 2 at 18:40")

  _ = Env.arguments.pop()
  Stdin.after(1s, "+q")
  expect main.main() == 0 and first_slot_minutes(Fs.files["plan.json"]) == 30
  expect Fs.files["plan.json"].contains(`"all 10, building 2 60-130 35, library 250-300 20"`)
}

test "the last change is saved, however the program is stopped" {
  run_as_written()
  Stdin.after(1s, "+")
  match each(0..3) {
    0 => Stdin.after(1010ms, "q")
    1 => Stdin.after(1010ms, "\x03")
    else => Signals.after(1010ms, :hup)
  }

  _ = main.main()
  expect first_slot_minutes(Fs.files["plan.json"]) == 30
}

test "looking at a plan doesn't rewrite its file" {
  run_as_written()
  Stdin.after(1s, "jlq")
  expect main.main() == 0 and Fs.files["plan.json"] == hilltop_json
}

test "a plan that can't be saved is flagged, and printed at the end" {
  run_as_written()
  Fs.free_bytes = 0
  Stdin.after(1s, "+")
  Stdin.after(2s, "q")
  expect main.main() == 1 and Stdout.out.contains("NOT SAVED")
  expect Stdout.out.contains(`"right_ascension": "00h36m00s"`)
    and first_slot_minutes(Fs.files["plan.json"]) == 25
}

test "the last change is saved even if the terminal can't be put back" {
  run_as_written()
  Terminal.set_input_mode.answer_next(:done(:normal))
  Terminal.set_input_mode.answer_next(:failed(:other))
  Stdin.after(1s, "+")
  Stdin.after(1010ms, "q")
  _ = main.main()
  expect first_slot_minutes(Fs.files["plan.json"]) == 30
}

test "a file that may not be read isn't taken for a new plan" {
  Fs.denied.push("plan.json")
  expect main.main() == 1 and Log.lines.any(line => line.contains("can't read the plan"))
}

test "a damaged file is left as it is" {
  Fs.files["plan.json"] = copy "\{oops".bytes
  expect main.main() == 1 and Fs.files["plan.json"] == "\{oops".bytes
}

test "a new plan's file is made once its site is entered" {
  run_as_written()
  Fs.files.clear()
  Stdin.after(1s, "Beach\r33.87 S\r151.21 E\rsydney\r2027-06-05\r18:00\r21:00\rq")
  expect main.main() == 0
    and Plan.from_json(Fs.files["plan.json"]).site.time_zone == "Australia/Sydney"
}

// A Mac's terminal sends Alt-B for Option-Left.
test "Alt-B in a form goes back a word" {
  run_as_written()
  Stdin.after(1s, "nBig Dob\x1bb")
  Stdin.after(2s, "new \r\rall 0\r\r\x03")
  _ = main.main()
  telescopes = Plan.from_json(Fs.files["plan.json"]).telescopes
  expect telescopes.get(3)?.name == "Big new Dob" and telescopes[0].slots.size == 6
}

test "no key that's pressed with Alt closes a form or changes the lanes behind it" {
  run_as_written()
  Stdin.after(1s, "nDob\rAnn")
  Stdin.after(2s, "\x1b{Char(u8(each(32..=127)))}")
  Stdin.after(3s, "\rall 0\r\r\x03")
  _ = main.main()
  telescopes = Plan.from_json(Fs.files["plan.json"]).telescopes
  expect telescopes.get(3)?.name == "Dob" and telescopes[..3] == hilltop().telescopes
}

// Opens the file, types the keys and quits. Returns the plan that's then in the file.
fn after_a_run(keys: Str) -> Plan {
  Stdin.after(1s, "{keys}q")
  expect main.main() == 0
  Plan.from_json(Fs.files["plan.json"])
}

test "a pin and what a telescope avoids are saved, and P heeds them in the next run" {
  run_as_written()
  Fs.files["plan.json"] = short_night().to_json().into_bytes()
  saved = after_a_run(each("p", "lt\r\r\rNebula, comet\r"))
  expect saved != short_night()

  names = after_a_run("P").telescopes[0].slots.filter_map(slot => slot.object)
  expect names.sorted() == ["Orion Nebula", "Saturn"]
}

test "if P finds nothing better, the file isn't touched" {
  run_as_written()
  written = " " + short_night(["Orion Nebula, Andromeda", "-, -"]).to_json()
  Fs.files["plan.json"] = copy written.bytes
  _ = after_a_run("P")
  expect Fs.files["plan.json"] == written.bytes
}
