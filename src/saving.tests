// These tests run whole copies of the program on a simulated machine, which can fail.
import server/scenarios {
  HostProcess, becomes_true, main_host, read_file, read_file_bytes, remove_file, start_command,
  wait, write_file,
}
import ./machine { on_a_machine, open_plan, screen }
import ./plan { Place, Plan, Slot }
import ./samples { first_slot_minutes, hilltop, hilltop_json, hilltop_json_with }

fn plan_on_disk() -> List<u8>? { read_file_bytes("plan.json") }

test "a change survives a kill a moment later" with scenarios {
  on_a_machine(() => {
    app = open_plan()
    app.type_text("+")
    wait(1s)
    app.signal(:kill)
    expect first_slot_minutes(plan_on_disk()) == 30
  })
}

test "a change is saved within half a second, whenever it's made" with scenarios {
  on_a_machine(() => {
    app = open_plan()
    wait(100ms * each(0..12))
    app.type_text("+")
    wait(500ms)
    expect first_slot_minutes(plan_on_disk()) == 30
  })
}

// Ordering takes no simulated time, so the kill stands for a stop in the middle of a long search.
test "a change that's made just before ordering survives a stop" with scenarios {
  on_a_machine(() => {
    app = open_plan()
    app.type_text("+O")
    wait(50ms)
    app.signal(:kill)
    expect first_slot_minutes(plan_on_disk()) == 30
  })
}

test "whatever was changed is in the file before any search begins" with scenarios {
  on_a_machine(() => {
    keys = each("J", "L", "x", "b", "X", "a\r", "+-+", "t Two\x13", "s Two\x13")
    unhurried = open_plan()
    unhurried.type_text("{keys}q")
    expect unhurried.wait_for_exit(10s) == 0
    wanted = read_file("plan.json")

    write_file("plan.json", hilltop_json)
    app = open_plan()
    app.type_text("{keys}{each("o", "O", "P")}")
    wait(50ms)
    app.signal(:kill)
    expect read_file("plan.json") == wanted
  })
}

test "changes are saved while the keys keep coming" with scenarios {
  on_a_machine(() => {
    app = open_plan()
    for _ in 0..20 {
      app.type_text(".")
      wait(100ms)
    }

    // The changes of the last half second may be lost.
    app.signal(:kill)
    expect 40 <= first_slot_minutes(plan_on_disk()) <= 45
  })
}

test "a full disk is flagged, and the plan is saved once there's room" with scenarios {
  on_a_machine(() => {
    app = open_plan()
    main_host().edit_disk(disk => disk.free_bytes = 0)
    app.type_text("+")
    wait(1s)
    expect screen(app).contains("NOT SAVED") and first_slot_minutes(plan_on_disk()) == 25

    main_host().edit_disk(disk => disk.free_bytes = 1_000_000)
    wait(1s)
    expect not screen(app).contains("NOT SAVED") and first_slot_minutes(plan_on_disk()) == 30
  })
}

test "what another program did to the file is left alone, and the whole plan is printed instead"
    with scenarios {
  on_a_machine(() => {
    (earlier_keys, later_keys) = (each("", "+"), each("", "+"))
    app = open_plan()
    app.type_text(earlier_keys)
    wait(1s)

    theirs: List<u8>? =
      each(some(hilltop_json_with("Maya", "Ann")), copy "\{oops".bytes, List<u8>(), none)
    if theirs is some(contents) {
      write_file("plan.json", contents)
    } else {
      remove_file("plan.json")
    }

    app.type_text(later_keys)
    if each(false, true) {
      wait(2s)
      expect screen(app).contains("NOT SAVED")
    }

    app.type_text("q")
    expect app.wait_for_exit(10s) == 1 and read_file_bytes("plan.json") == theirs

    var mine = hilltop()
    mine.resize_slot(Place { lane: 0, row: 0 }, 25 + 5 * (earlier_keys.size + later_keys.size))
    expect app.terminal_output().replace("\r", "").contains(mine.to_json())
  })
}

test "quitting after the file was removed doesn't pass for having saved" with scenarios {
  on_a_machine(() => {
    app = open_plan()
    app.type_text("+")
    wait(1s)
    remove_file("plan.json")
    app.type_text("q")
    expect app.wait_for_exit(10s) == 1 and app.terminal_output().contains(`"minutes": 30`)
  })
}

test "of two copies that change one file at once, one saves and the other says that it hasn't"
    with scenarios {
  on_a_machine(() => {
    (first, second) = (open_plan(), open_plan())
    first.type_text("+")
    second.type_text("-")
    wait(2s)

    (winner, loser) = if first_slot_minutes(plan_on_disk()) == 30 {
      (first, second)
    } else {
      (second, first)
    }

    expect first_slot_minutes(plan_on_disk()) is 30 | 20
    expect screen(loser).contains("NOT SAVED") and not screen(winner).contains("NOT SAVED")
  })
}

test "whatever fails, the file has the old plan or the new one" with scenarios {
  on_a_machine(() => {
    exit_code = simulate(() => {
      app = start_command("plan.json", has_terminal: true)
      app.type_text("+q")
      app.wait_for_exit(10m)
    })

    expect first_slot_minutes(plan_on_disk()) == 30
      or (first_slot_minutes(plan_on_disk()) == 25 and exit_code != 0)
  })
}

const rescue_folder = "/home/ann/star-party-rescue"
const not_ours = "Somebody else wrote this."

// Returns the names in the rescue folder.
fn rescue_copies() -> List<Text> {
  paths = main_host().edit_disk(disk => disk.files.keys())
  paths.filter_map(path => copy try path.strip_prefix("{rescue_folder}/"))
}

fn rescued_plan(name: Str) -> Plan {
  Plan.from_json(read_file("{rescue_folder}/{name}") else panic("there's no such copy"))
}

// Makes a change that's saved, and then one that can't be.
fn edit_a_removed_file() -> HostProcess {
  app = open_plan()
  app.type_text("+")
  expect becomes_true(1s, () => first_slot_minutes(plan_on_disk()) == 30)
  remove_file("plan.json")
  app.type_text("jJ")
  wait(2s)
  app
}

test "closing the terminal at NOT SAVED leaves a rescue copy, and so does a kill" with scenarios {
  on_a_machine(() => {
    app = edit_a_removed_file()
    app.signal(each(:hup, :kill))
    _ = app.wait_for_exit(10s)
    expect rescue_copies().size == 1 and read_file("plan.json") is none

    cards = scenarios.run_command("{rescue_folder}/{rescue_copies()[0]} --cards").stdout
    expect cards.lines().filter(line => line.starts_with("1")).first_items(4) == [
      "10-inch Dob · Maya",
      "18:15-18:45  Saturn (planet)",
      "18:45-19:10  Andromeda (galaxy)",
      "19:10-19:35  Orion Nebula (nebula)",
    ]
  })
}

// Removes the plan's file from outside, and then makes a change.
fn open_and_rescue() -> HostProcess {
  app = open_plan()
  remove_file("plan.json")
  app.type_text("+")
  expect becomes_true(2s, () => screen(app).contains("Rescue copy:"))
  app
}

fn move_copy_into_place() {
  path = "{rescue_folder}/{rescue_copies()[0]}"
  write_file("plan.json", read_file(path) else panic("there's no such copy"))
  remove_file(path)
}

test "NOT SAVED stays if the copy is moved into place while the program is open" with scenarios {
  on_a_machine(() => {
    app = open_and_rescue()
    move_copy_into_place()
    wait(2s)
    expect screen(app).contains("NOT SAVED")

    app.type_text("q")
    expect app.wait_for_exit(10s) == 1
  })
}

test "a copy that's moved into place after quitting opens as the plan" with scenarios {
  on_a_machine(() => {
    first = open_and_rescue()
    first.type_text("q")
    expect first.wait_for_exit(10s) == 1
    move_copy_into_place()

    app = open_plan()
    wait(2s)
    expect screen(app).contains("18:45 ✗ Orion Nebula") and not screen(app).contains("NOT SAVED")

    app.type_text("q")
    expect app.wait_for_exit(10s) == 0
  })
}

fn first_rescued_slot(name: Str) -> Slot { rescued_plan(name).telescopes[0].slots[0] }

test "of four runs on one file, each that has a change it can't save names a copy of its own"
    with scenarios {
  on_a_machine(() => {
    (first, second, third, fourth) = (open_plan(), open_plan(), open_plan(), open_plan())
    first.type_text("+")
    wait(1s)
    second.type_text("-")
    third.type_text("x")
    wait(each(0s, 2s))
    apps = [first, second, third, fourth]
    for app in apps { app.type_text("q") }
    expect apps.map(app => app.wait_for_exit(10s)) == [some(0), 1, 1, 1]
    expect first_slot_minutes(plan_on_disk()) == 30 and rescue_copies().size == 2

    named = apps.map(app => {
      message = app.terminal_output().cut_text("printed above").1 else ""
      rescue_copies().filter(name => message.contains("~/star-party-rescue/{name}"))
    })

    expect named.map(names => names.size) == [0, 1, 1, 0]
    expect first_rescued_slot(named[1][0]) == Slot { object: "Saturn", minutes: 20 }
    expect first_rescued_slot(named[2][0]).object == "Orion Nebula"
  })
}

test "once the plan is saved again, this run's copy goes and an earlier run's stays"
    with scenarios {
  on_a_machine(() => {
    edit_a_removed_file().signal(:kill)
    earlier = rescue_copies()[0]
    contents = read_file("{rescue_folder}/{earlier}")

    write_file("plan.json", hilltop_json)
    app = open_plan()
    main_host().edit_disk(disk => disk.denied = ["plan.json"])
    app.type_text("+")
    wait(1s)
    expect screen(app).contains("NOT SAVED") and rescue_copies().size == 2

    main_host().edit_disk(disk => disk.denied = [])
    wait(1s)
    expect not screen(app).contains("NOT SAVED") and not screen(app).contains("escue")
    expect first_slot_minutes(plan_on_disk()) == 30 and rescue_copies() == [earlier]
    expect read_file("{rescue_folder}/{earlier}") == contents
  })
}

test "a file that has the rescue folder's name is left alone, and the screen says there's no copy"
    with scenarios {
  on_a_machine(() => {
    write_file(rescue_folder, not_ours)
    app = edit_a_removed_file()
    expect screen(app).contains("NOT SAVED") and screen(app).contains("There's no rescue copy")

    app.type_text("q")
    expect app.wait_for_exit(10s) == 1 and app.terminal_output().contains(`"minutes": 30`)
    expect read_file(rescue_folder) == not_ours
  })
}

test "the copy is named after the file, and its place can be read at 80 columns, even behind a form"
    with scenarios {
  on_a_machine(() => {
    long = "night".repeat(20)
    (path, stem) = each(
      ("club/jan.9.json", "jan.9"),
      ("party", "party"),
      (".plan", ".plan"),
      ("{long}.json", long[..]),
    )

    write_file(path, hilltop_json)
    app = start_command(path, has_terminal: true)
    wait(1s)
    remove_file(path)
    app.type_text(each("+", "+c", "+s"))
    wait(1s)
    [name] = rescue_copies() else panic("there isn't one copy")
    expect name.starts_with("{stem}-") and screen(app).starts_with(" NOT SAVED")
    expect screen(app).words().list().join("").contains("Rescuecopy:~/star-party-rescue/{name}")
  })
}

// What the organizer, another program or the disk may do while a plan is open.
type Step =
  | lengthen
  | undo
  | look
  | pause
  | remove_plan
  | overwrite_plan
  | fill_disk
  | free_disk
  | remove_copies
  | overwrite_copies

type Stop = kill | hang_up | quit

fn holds(path: Str, wanted: Plan) -> Bool { read_file(path) == wanted.to_json() }

// The last plan has to be in the file or in one rescue copy, unless the disk is full and the screen
// says so. Nobody else's copy may be touched.
fn expect_nothing_lost(steps: [Step], stop: Stop) {
  on_a_machine(() => {
    var others: List<Text> = ["plan-earlier.json"]
    write_file("{rescue_folder}/{others[0]}", not_ours)
    write_file("plan.json", hilltop().to_json())
    app = open_plan()

    var added = 0, is_changed = false, is_full = false
    for step in steps {
      own = rescue_copies().filter(name => not others.has(name))
      match step {
        :lengthen => {
          app.type_text(".")
          (added, is_changed) = (added + 1, true)
        }
        :undo => {
          app.type_text("u")
          added = max(added - 1, 0)
        }
        :look => app.type_text("jk")
        :pause => wait(1100ms)
        :remove_plan => remove_file("plan.json")
        :overwrite_plan => write_file("plan.json", not_ours)
        :fill_disk | :free_disk => {
          is_full = step is :fill_disk
          main_host().edit_disk(disk => disk.free_bytes = if is_full { 0 } else { 1_000_000 })
        }
        :remove_copies => for name in own { remove_file("{rescue_folder}/{name}") }
        :overwrite_copies => for name in own {
          write_file("{rescue_folder}/{name}", not_ours)
          others.push(name)
        }
      }

      wait(110ms)
    }

    // Only a kill needs time first.
    if stop is :kill { wait(1500ms) }
    last_screen = screen(app)
    match stop {
      :kill => app.signal(:kill)
      :hang_up => app.signal(:hup)
      :quit => app.type_text("q")
    }

    expect app.wait_for_exit(10s) is not none
    for name in others { expect read_file("{rescue_folder}/{name}") == not_ours }

    var wanted = hilltop()
    wanted.resize_slot(Place { lane: 0, row: 0 }, 25 + added)
    own = rescue_copies().filter(name => not others.has(name))
    if holds("plan.json", wanted) or not is_changed {
      expect own.is_empty()
    } else if own is [name] and holds("{rescue_folder}/{name}", wanted) {
      expect (if stop is :kill { last_screen } else { app.terminal_output() }).contains(name)
    } else {
      expect is_full and own.size <= 1
      if stop is :kill { expect last_screen.contains("couldn't be written either") }
    }
  })
}

test "no change is lost, whatever follows a save that fails" with scenarios {
  trouble = each(Step.remove_plan, :fill_disk)
  expect_nothing_lost([:lengthen, trouble, :pause, each(Step.all), each(Step.all)], each(Stop.all))
}

test "no change is lost, whatever happens" (steps: List<Step>, stop: Stop) with scenarios {
  expect_nothing_lost(steps.first_items(12), stop)
}

test "the copy follows a change within half a second, and before a search begins" with scenarios {
  on_a_machine(() => {
    app = edit_a_removed_file()
    wait(100ms * each(0..12))
    (keys, delay) = each(("kk.", 500ms), ("kk.O", 50ms))
    app.type_text(keys)
    wait(delay)
    app.signal(:kill)
    expect rescue_copies().map(first_rescued_slot) == [Slot { object: "Saturn", minutes: 31 }]
  })
}

test "a change that was undone is still rescued, and so is a new plan that has only its site"
    with scenarios {
  on_a_machine(() => {
    (path, keys) = each(
      ("plan.json", "+u"),
      ("no/such/folder.json", "Hilltop Park\r40 N\r105 W\rDenver\r2027-01-09\r18:15\r20:45\r"),
    )

    app = start_command(path, has_terminal: true)
    wait(1s)
    remove_file("plan.json")
    app.type_text(keys)
    wait(1s)
    expect rescue_copies().map(name => rescued_plan(name).site.name) == ["Hilltop Park"]
  })
}

test "the rescue folder isn't made by a run that saves, only looks or prints" with scenarios {
  on_a_machine(() => {
    (looking, saving) = (open_plan(), open_plan())
    saving.type_text("+q")
    looking.type_text("jlc\x1b[Cqs\x13ur")
    wait(2s)
    expect screen(looking).contains("NOT SAVED") and not screen(looking).contains("escue")

    looking.type_text("q")
    expect looking.wait_for_exit(10s) == 1 and saving.exit_code() == 0
    expect scenarios.run_command("plan.json --cards").exit_code == 0
    expect scenarios.run_command("plan.json --pocket").exit_code == 0
    expect not main_host().edit_disk(disk => disk.is_folder(rescue_folder))
  })
}

test "a copy that has fallen behind isn't passed off as the latest, and catches up" with scenarios {
  on_a_machine(() => {
    app = edit_a_removed_file()
    name = rescue_copies()[0]
    main_host().edit_disk(disk => disk.free_bytes = 0)
    app.type_text("kk+")
    wait(1s)
    words = screen(app).words().list().join(" ")
    expect words.contains("couldn't be written either") and words.contains("An earlier one is in")
    expect not words.contains("Rescue copy:") and first_rescued_slot(name).minutes == 30

    has_room = each(false, true)
    if has_room { main_host().edit_disk(disk => disk.free_bytes = 1_000_000) }
    app.type_text("q")
    expect app.wait_for_exit(10s) == 1 and rescue_copies() == [name]
    expect app.terminal_output().lines().last() is some(last)
      and last.ends_with(name)
      and last.contains("An earlier one") == not has_room
    expect first_rescued_slot(name).minutes == if has_room { 35 } else { 30 }
  })
}

test "two runs that need a copy at the same moment each get their own" with scenarios {
  on_a_machine(() => {
    apps = [open_plan(), open_plan()]
    remove_file("plan.json")
    for app in apps { app.type_text("+q") }
    expect apps.map(app => app.wait_for_exit(10s)) == [some(1), 1]
    expect rescue_copies().map(name => first_rescued_slot(name).minutes) == [30, 30]
  })
}

test "whatever fails, the copy has the old plan or the new one, and only the new if it says so"
    with scenarios {
  on_a_machine(() => {
    app = edit_a_removed_file()
    simulate(() => {
      app.type_text("kk+q")
      _ = app.wait_for_exit(10m)
    })

    // A save that's cut short may leave its hidden draft.
    [name] =
      rescue_copies().filter(name => not name.starts_with(".")) else panic("there isn't one copy")
    is_promised = app.terminal_output().contains("lineup: Rescue copy:")
    minutes = first_rescued_slot(name).minutes
    expect minutes == 35 or (minutes == 30 and not is_promised)
  })
}

const edits = ["+", ",", "jJ", "L", "x", "b", "p", "u", "r", "o", "a\r", "t Two\x13", "s Two\x13"]
const ways_to_look = ["", "c", "?", "a", "t Three", "ae Three", "n"]

// A simulated program is resumed at once, so this looks as soon as it has left the screen.
test "at Ctrl-Z, the plan is in its file, or I'm told that it isn't, and where it is" (
  choices: [u8; 3],
  look: u8,
) with scenarios {
  on_a_machine(() => {
    keys = "." + choices.map(choice => copy edits[choice % edits.size]).join("")
    write_file("plan.json", hilltop().to_json())
    unhurried = open_plan()
    unhurried.type_text("{keys}q")
    expect unhurried.wait_for_exit(10s) == 0
    wanted = read_file("plan.json")

    write_file("plan.json", hilltop().to_json())
    app = open_plan()
    trouble: Step? = each(none, some(Step.overwrite_plan), some(Step.fill_disk))
    if trouble is some(:overwrite_plan) { write_file("plan.json", not_ours) }
    if trouble is some(:fill_disk) { main_host().edit_disk(disk => disk.free_bytes = 0) }
    app.type_text("{keys}{ways_to_look[look % ways_to_look.size]}\x1a")
    var waited = 0ms
    while not app.terminal_output().contains("\x1b[?1049l") {
      expect waited < 1s
      wait(2ms)
      waited += 2ms
    }

    expect app.exit_code() is none

    // test/suspend.py checks that this reaches the shell's screen, which isn't simulated.
    told = app.stderr()
    if trouble is some(:overwrite_plan) {
      [name] = rescue_copies() else panic("there isn't one copy")
      expect read_file("{rescue_folder}/{name}") == wanted and read_file("plan.json") == not_ours
      expect told.contains("NOT SAVED") and told.contains("~/star-party-rescue/{name}")
    } else if trouble is none {
      expect read_file("plan.json") == wanted and told.is_empty() and rescue_copies().is_empty()
    } else if read_file("plan.json") != wanted {
      expect told.contains("NOT SAVED") and told.contains("There's no rescue copy")
    }
  })
}
