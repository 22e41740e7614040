// The keys that search: `o`, `O` and `P`.
import extra/tui
import server/scenarios { wait }
import /src/machine { on_a_machine, open_plan }
import /src/plan { Place, Plan }
import /src/samples { hilltop, short_night }
import /src/site { ClockTime, Site }
import ./desk { Desk, plan_after, screen_after }

test "o orders the lane, and says if that isn't enough" {
  screen = screen_after("o")
  expect screen.contains("16/16 approved") and screen.contains("Reordered.")
  expect screen_after("oo").contains("No better order was found.")
  expect screen_after("lHo").contains("Still not approved: 1.")
}

test "o orders only the selected lane" {
  ordered = plan_after("lo").telescopes
  expect ordered[1] != hilltop().telescopes[1]
  expect ordered[0] == hilltop().telescopes[0] and ordered[2] == hilltop().telescopes[2]
}

test "o doesn't count the hidden slots of other lanes" {
  expect screen_after("jpllo").lines().last()?.trim() == "No better order was found."
}

test "O orders every lane, as one step to undo" {
  screen = screen_after("O")
  expect screen.contains("16/16 approved") and not screen.contains("clashing")
  expect screen_after("lJJOu") == screen_after("lJJ")
}

// The Dob's and the refractor's Orion Nebula clash, and the Dob has two clusters in a row.
fn night_with_a_clash(refractor: Str = "Almach:45, Orion Nebula:30") -> Plan {
  var plan = short_night([
    "Pleiades:30, M37:30, Orion Nebula:30",
    "Andromeda:30, Orion Nebula:15",
    refractor,
  ])

  plan.set_site(Site { ..hilltop().site, opens: ClockTime { hour: 19, minute: 15 } })
  plan
}

test "o doesn't make another lane's slot clash in order to gain variety" {
  var desk = Desk(night_with_a_clash())
  expect desk.press("").contains("7/7 approved 2 clashing")
  expect desk.press("o").contains("No better order was found.")
  expect desk.plan() == night_with_a_clash()
}

test "o on the lane that can end a clash does, and so does O" {
  var desk = Desk(night_with_a_clash())
  keys = each("llo", "O")
  screen = desk.press(keys)
  expect screen.contains("7/7 approved") and not screen.contains("clashing")
  if keys == "llo" {
    expect desk.plan() == night_with_a_clash("Orion Nebula:30, Almach:45")
  }
}

test "P trades objects between telescopes and says so, as one step that the selection follows" {
  var desk = Desk(short_night())
  first = desk.press("")
  expect desk.press("O").contains("2/4 approved") and desk.plan() == short_night()

  screen = desk.press("P")
  wanted = short_night(["Saturn, Andromeda", "Orion Nebula, Pleiades"])
  expect screen.contains("2 slots changed telescope. Approvals went from 2 to 4.")
  expect screen.contains("Orion Nebula · nebula · 19:00-19:15") and desk.plan() == wanted
  expect desk.press("P").contains("No better arrangement was found.")
  expect desk.press("u") == first
  expect desk.press("r").contains("Orion Nebula · nebula") and desk.plan() == wanted
}

test "P can approve every slot on three telescopes" {
  var desk = Desk(short_night(["Orion Nebula, Andromeda", "Saturn, Pleiades", "M81, Almach"]))
  expect desk.press("").contains("3/6 approved")
  expect desk.press("P").contains("3 slots changed telescope. Approvals went from 3 to 6.")
}

test "P moves no slot between telescopes if ordering is enough" {
  screen = screen_after("P")
  expect screen.contains("0 slots changed telescope. Approvals went from 14 to 16.")
  expect screen.contains("16/16 approved") and not screen.contains("clashing")
}

test "P works around a pin until it's taken out" {
  var desk = Desk(short_night())
  screen = desk.press("pP")
  expect screen.contains("3/4 approved") and screen.contains("\n@19:00 ✗ Orion Nebula")
  expect screen.contains("\n 19:15 ✓ Saturn")

  _ = desk.press("upP")
  expect desk.plan() == short_night(["Saturn, Andromeda", "Orion Nebula, Pleiades"])
}

test "after P, the selection is on its own slot and not one like it, or still in its own lane" {
  (lanes, keys, lane, row) = each(
    // The first break keeps its start, so the second goes ahead of it.
    (["Orion Nebula:10, -:10, -:10", "Andromeda"], "j", 0, 1),
    (["Orion Nebula:10, -:10, -:10", "Andromeda"], "jj", 0, 0),
    (["Orion Nebula, Andromeda", ""], "l", 1, 0),
  )

  var desk = Desk(short_night(lanes))
  expect desk.press("{keys}P").contains("1 slot changed telescope.")
  expect desk.app.planner?.cursor == Place { lane, row }
}

test "O and P each give the sample this very arrangement" {
  var wanted = hilltop()
  wanted.reorder(0, [0, 5, 3, 2, 4, 1])  // Saturn, M15, Pleiades, Andromeda, M37, Orion Nebula
  wanted.reorder(2, [4, 1, 2, 3, 0])     // Almach and the Orion Nebula are swapped.
  expect plan_after(each("O", "P")) == wanted
}

test "a search leaves a pinned slot where it's hidden, and mends what it can around it" {
  screen = screen_after("jp{each("o", "O", "P")}")
  expect screen.contains("\n@18:40 ✗ Orion Nebula") and screen.contains("\n 18:15 ✓ M15")
  expect screen.contains("15/16 approved") and not screen.contains("clashing")
}

test "with no telescope, o and O do nothing and P finds nothing" {
  var desk = Desk()
  empty = desk.press("XXXj")
  expect desk.press("o") == empty and desk.press("O") == empty
  expect desk.press("P").contains("No better arrangement was found.")
  expect desk.press("uuu") == screen_after("")
}

// `Searching…` is drawn straight on the terminal, so the rest run the whole program.

test "the screen says that it's searching until the result is there" with scenarios {
  on_a_machine(() => {
    app = open_plan()
    app.type_text(each("o", "O", "P", "Oj", "jO"))
    wait(1s)
    expect machine.screen(app).contains("16/16 approved")
      and not machine.screen(app).contains("Searching")

    (before, some(_)) = app.terminal_output().cut_text("Searching…") else panic("it didn't say so")
    var pane = tui.Pane.new(80, 24, 0)
    _ = pane.push("{before}Searching…")
    during = pane.frame(0).text()
    expect during.contains("14/16 approved") and during.lines()[23].trim() == "Searching…"
  })
}

test "a search's key means nothing in a form" with scenarios {
  on_a_machine(() => {
    app = open_plan()
    app.type_text("toO")
    wait(1s)
    expect machine.screen(app).contains("DoboO") and not app.terminal_output().contains("Searching")
  })
}
