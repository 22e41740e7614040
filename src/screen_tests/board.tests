// What the board shows at each size, and the keys that edit its lanes.
import /src/samples { all_wrong }
import ./desk { Desk, screen_after }

test "the board shows each slot's time, marks and height" {
  screen = screen_after("")
  expect screen.contains("14/16 approved 2 clashing")
  expect screen.contains(" 18:15 ✓ Saturn        49°")
  expect screen.contains(" 18:40 ✗ Orion Nebula  22°")
  expect screen.count("✓!Andromeda") == 2
}

test "the selected slot is explained" {
  expect screen_after("").contains("✓ Approved")
  screen = screen_after(each("j", "\x1b[B"))
  expect screen.contains("Orion Nebula · nebula · 18:40-19:05 (25 min)")
  expect screen.contains("✗ NOT APPROVED: it's behind the oaks at 18:40")
  expect not screen.contains("✓ Approved")
}

// The refractor's Orion Nebula is the last slot of the last lane.
const to_last_slot = "lljjjj"

test "the details, the chart and the list are for the selected lane, and not the first" {
  screen = screen_after(to_last_slot)
  expect screen.contains("Orion Nebula · nebula · 20:15-20:45 (30 min)")
  expect screen.contains("SE 140°, 36° up → SE 149°, 40° up · in view here: 18:15-20:45")
  expect screen.contains("gym roof") and not screen.contains("oaks")

  // The only crosses are the first lane's two marks, since this slot's path is all in view.
  expect screen_after("llj").contains("●") and screen_after("llj").count("✗") == 2
  expect screen.contains("\n{" ".repeat(30)}···●●\n")
  expect screen_after("lla").lines().any(line => {
    line.contains("Orion Nebula") and line.contains("18:15-20:45")
  })
}

test "a clash is marked in its lane and counted, whatever else is wrong with the slot" {
  var desk = Desk(all_wrong(), (110, 24))
  screen = desk.press("")
  expect screen.count("16:10 ✗!M81") == 4 and screen.contains("0/8 approved 8 clashing")
}

test "a lane says how early or late it ends" {
  expect screen_after("-,").contains("20:39 ends 6m early")
  expect screen_after("+.").contains("20:51 ends 6m late")
}

test "moving an object shows its new time and height" {
  screen = screen_after(each("jJJJ", "j\x1b[1;2B\x1b[1;2B\x1b[1;2B"))
  expect screen.contains(" 19:55 ✓!Orion Nebula  34°")
}

test "moving an object too late warns that it will have set" {
  expect screen_after("l++++++++++Hjjjjjj").contains("it will have set by 21:25")
}

test "= lengthens a slot, as + does" {
  screen = screen_after("=")
  expect screen == screen_after("+")
  expect screen.contains(" 18:45 ✗ Orion Nebula") and screen.contains("20:50 ends 5m late")
}

test "b adds a break, which isn't called approved" {
  screen = screen_after("b")
  expect screen.contains(" 18:40   break") and screen.contains("Break · 18:40-19:05 (25 min)")
  expect not screen.contains("✓ Approved")
}

test "Delete removes a slot, as x does" { expect screen_after("j\x1b[3~") == screen_after("jx") }

test "u undoes a change, and r redoes it" {
  expect screen_after("xu") == screen_after("")
  expect screen_after("xur") == screen_after("x")
}

test "a small screen scrolls to the cursor" {
  screen = screen_after("lljjjj", (30, 11))
  expect screen.contains("‹Refractor") and screen.contains("20:15 ✓ Orion Nebula")
}

test "a screen with room for two lanes scrolls to the third" {
  screen = screen_after("ll", (60, 24))
  expect screen.contains("Refractor · Priya") and not screen.contains("10-inch Dob")
}

test "a lane that's scrolled says how many slots are above and below" {
  rows = screen_after("jjj", (80, 11)).lines()
  for index, name in ["Andromeda", "Pleiades", "M37"] {
    expect rows[2 + index].cut_text("°").0.contains(name)
  }

  expect rows[5].starts_with(" ↑ 2 more, ↓ 1 more") and rows[5].ends_with("↑ 2 more, ↓ 0 more")
}

test "a slot's row has its kind and length from 116 columns on" {
  (wide, narrow) = (screen_after("", (116, 24)).lines()[2], screen_after("", (115, 24)).lines()[2])
  expect wide.contains("planet  25m  49°  18:15 ✓ Albireo")
  expect narrow.contains("   49°  18:15 ✓ Albireo") and not narrow.contains("planet")
}

test "the board has the chart from 21 rows on" {
  expect screen_after("", (80, 21)).contains("─NE─")
  expect not screen_after("", (80, 20)).contains("─NE─")
}
