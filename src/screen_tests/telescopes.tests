// Adding, changing and removing a telescope, with its skyline and what it avoids.
import /src/plan { Telescope }
import /src/pocket
import /src/samples { hilltop, hilltop_with, pages }
import /src/schedule { Schedule }
import ./desk { Desk, plan_after, screen_after, site_keys }

test "a new telescope gets an empty lane" {
  var desk = Desk(none)
  expect desk.press(site_keys).contains("Press n to add a telescope.")
  screen = desk.press("nDob\rAnn\rall 10\r\r")
  expect screen.contains("Dob · Ann") and screen.contains("a adds an object")
}

test "a telescope needs a name of its own and a skyline" {
  expect screen_after("nREFRACTOR\r\rall 0\r\r").contains("There's already one named REFRACTOR.")
  expect screen_after("nBinoculars\r\r\r\r").contains("Skyline is needed.")
  expect screen_after("nBinoculars\r\rall 5, oaks 35\r\r").contains(`"oaks 35" isn't NAME FROM-TO`)
}

test "t changes only the selected telescope" {
  var wanted = hilltop()
  wanted.set_telescope(2, Telescope { ..wanted.telescopes[2], volunteer: "Ann" })
  expect plan_after("llt\r\x15Ann\x13") == wanted
}

test "removing a telescope ends its clashes, and can be undone" {
  screen = screen_after("X")
  expect screen.contains("Removed 10-inch Dob") and not screen.contains("clashing")
  expect screen_after("XXXXuuu") == screen_after("")
}

test "changing a skyline keeps the lane, and judges it again" {
  screen = screen_after("t\r\r, tower S-SW 60\r\r")
  expect screen.contains("18:15 ✗ Saturn") and screen.contains("behind the tower at 18:15")
}

test "a skyline whose names are only words is accepted" {
  (typed, verdict) = each(
    ("oaks 68-158 35, library 250-300 20", "behind the oaks at 18:40"),
    ("building two 60-130 35", "behind the building two at 18:40"),
    ("gym roof NW-NE 25", "✓ Approved"),
  )

  expect screen_after("jt\r\r\x15{typed}\x13").contains(verdict)
}

test "an obstacle's bearings aren't taken as part of the next one's name" {
  expect screen_after("nBinoculars\r\roaks 60-120; 200-220 35\r\r")
    .contains(`"oaks 60-120;" has bearings in its name.`)
}

test "a skyline with a digit or a semicolon in a name is refused, and the plan stays as it was" {
  (name, rest) = each(
    ("oaks ENE-SSE 35; library", "250-300 20"),
    ("oaks east 35 library", "250-300 20"),
    ("oaks east-southeast 35 library", "250-300 20"),
    ("oaks ENE-SSE; library", "250-300 20"),
    ("building 2", "60-130 35"),
  )

  var desk = Desk()
  screen = desk.press("t\r\r\x15{name} {rest}\x13")
  expect desk.plan() == hilltop()
  expect screen.contains("\"{name}\" has a digit or a semicolon in its name")
}

test "an empty skyline in a file hides nothing above the horizon, and the form asks for one" {
  var desk = Desk(hilltop_with("all 10, oaks 60-130 35, library 250-300 20", ""))
  expect desk.press("").contains("16/16 approved")
  expect desk.press("t\x13").contains("Skyline is needed.")
}

test "a gap of one degree between obstacles is open sky, and Polaris can sit in it" {
  (oaks, ending) = each(
    ("270-359", "N 0° 41° up 23:00 pack up"),
    ("270-360", "N 0° 41° up NOT APPROVED: it's behind the oaks at 22:00 23:00 pack up"),
  )

  var desk = Desk()
  _ = desk.press("s\r\r\r\r\r\x1522:00\r\x1523:00\r")
  _ = desk.press("t\r\r\x15oaks {oaks} 50, pines 0-90 50\x13xxxxxx")
  _ = desk.press("anPolaris\rstar\r2 31 49\r+89 15 51\x13\r+++++++++")
  card = pages(pocket.printout, desk.plan())[0]
  expect card.words().list().join(" ").ends_with("22:00 Polaris {ending}")
}

test "a telescope avoids the kinds that are typed, in any case, and an unknown one is refused" {
  expect screen_after("lt\r\r\rcomet, nebulas\r").contains(`"nebulas" isn't a kind of object.`)

  typed = "lt\r\r\r{each("Nebula, comet", " NEBULA ,com,")}\r"
  expect plan_after(typed).telescopes.map(each => each.avoids) == [none, [:nebula, :comet], none]
  expect screen_after("{typed}t").contains("Avoids          nebula, comet")
  expect plan_after("{typed}t\x13") == plan_after(typed)
  expect plan_after("{typed}t\r\r\r\x15\r") == hilltop()
}

test "what a telescope avoids brings no warning, and can still be put there by hand" {
  expect screen_after("lt\r\r\rnebula, galaxy\rhjL") == screen_after("jL")
}
