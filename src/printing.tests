// These tests run the real main with `--cards` or `--pocket`, on a fake disk.
import system { FakeEnv, FakeLog, FakeStdout }
import unix { FakeTerminal }
import ./main
import ./samples { disk_with_plan, hilltop_json_with, short_night }

with Env = FakeEnv { vars: Map(), arguments: ["plan.json"] },
  Fs, Disk = disk_with_plan(),
  Log = FakeLog.new(),
  Stdout, Console = FakeStdout.new(),
  Terminal = FakeTerminal.new()

test "--cards prints the cards, and needs no terminal" {
  Terminal.attached = false
  Env.arguments.push("--cards")
  expect main.main() == 0 and Stdout.out.starts_with("10-inch Dob · Maya\n")
}

test "--cards says so if there's no plan" {
  Fs.files.clear()
  Env.arguments.push("--cards")
  expect main.main() == 1 and Log.lines.any(line => line.contains("no such file"))
}

test "--cards can't read a declination whose degrees and minutes are run together" {
  Fs.files["plan.json"] = hilltop_json_with("-5 23 28", "-0045")
  Env.arguments.push("--cards")
  expect main.main() == 1 and Log.lines.any(line => line.contains("can't read the plan"))
}

test "--pocket prints only the pocket cards, needs no terminal and changes no file" {
  plan = short_night([each("Saturn, Andromeda", "@Saturn, Andromeda"), "Orion Nebula, Pleiades"])
  Terminal.attached = false
  Fs.files["plan.json"] = plan.to_json().into_bytes()
  files = copy Fs.files
  for option in each("--pocket", "--cards --pocket", "--pocket --cards").words() {
    Env.arguments.push(option)
  }

  expect main.main() == 0 and Stdout.out == pocket.printout(Schedule.of(plan)).bytes
  expect Stdout.out.contains("\n19:30 pack up\n\x0c8-inch SCT · Tomás\n") and Fs.files == files
}

test "--pocket prints nothing for a plan with no telescopes" {
  Fs.files["plan.json"] = short_night([]).to_json().into_bytes()
  Env.arguments.push("--pocket")
  expect main.main() == 0 and Stdout.out.is_empty()
}

test "--pocket says what --cards does of a missing or damaged file, and makes none" {
  if each(true, false) { Fs.files.clear() } else { Fs.files["plan.json"] = copy "\{oops".bytes }
  files = copy Fs.files
  Env.arguments.push("--cards")
  expect main.main() == 1

  Env.arguments[1] = "--pocket"
  expect main.main() == 1 and Stdout.out.is_empty() and Fs.files == files
  expect Log.lines.size == 2 and Log.lines[1] == Log.lines[0]
  expect Log.lines[1].contains("can't read the plan")
}

test "a file whose zone doesn't fit still prints, with a warning on each card" {
  Fs.files["plan.json"] = hilltop_json_with("America/Denver", "Etc/GMT-7")
  Env.arguments.push("--cards")
  expect main.main() == 0
    and Stdout.out.utf8_lossy().count("\nCHECK THE TIME ZONE: Etc/GMT-7 ") == 3
}
