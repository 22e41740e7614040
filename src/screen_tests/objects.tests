// The list of objects under `a`, and an object's form.
import /src/plan { Plan }
import /src/pocket
import /src/schedule { Schedule }
import ./desk { Desk, screen_after }

test "the list of objects says when this telescope can see each" {
  screen = screen_after("a")
  expect screen.contains("Add to 10-inch Dob at 18:40")
  expect screen.lines().any(line => line.contains("Orion Nebula") and line.contains("19:35-20:45"))
  expect screen.lines().any(line => line.contains("Albireo") and line.contains("never"))
}

// Reads the Slots column, which comes after the kind and the two coordinates.
fn slots_listed(screen: Str, name: Str) -> Int? {
  rows = screen.replace("│", " ").lines().map(line => line.words().map(word => copy word))
  (try rows.first_where(row => row.first() == name))[4].to_int()
}

test "the list of objects counts each one's slots" {
  screen = screen_after("a")
  expect slots_listed(screen, "Saturn") == 2 and slots_listed(screen, "M15") == 1
}

test "an object is entered, and then added after the cursor" {
  screen = screen_after("anCapella\rst\r5 16 41\r+45 59 53\r\r\r")
  expect screen.contains("18:40 ✓ Capella") and screen.contains("Capella · star · 18:40-19:05")
}

test "an object's mistakes are pointed out" {
  expect screen_after("anm15\x13").contains("There's already one named m15.")
  expect screen_after("anM1\rg\x13").contains(`Kind can't be "g".`)
  expect screen_after("anM1\rneb\r25 00\x13").contains(`Right ascension can't be "25 00".`)
}

test "changing an object changes it in every lane" {
  screen = screen_after("ae\x15Sirius\r\r\x156 45 09\r\x15-16 43\x13\x1b")
  expect screen.contains("18:15 ✗ Sirius") and screen.count("✗ Sirius") == 2
  expect not screen.contains("Saturn")
}

test "a right ascension from an almanac puts the Orion Nebula behind the oaks, typed or in a file" {
  var desk = Desk()
  screen = desk.press("jJa{"j".repeat(8)}e\r\r\x155h.588\x13q")
  expect screen.contains("NOT APPROVED: it's behind the oaks at 19:05")

  saved = desk.plan().to_json()
  expect saved.contains(`"right_ascension": "05h35m17s"`)

  card = pocket.printout(Schedule.of(desk.plan()))
  expect card.contains("""
    19:05 Orion Nebula        SE 123° 26° up
          NOT APPROVED: it's behind the oaks
          at 19:05
    """)
  expect pocket.printout(Schedule.of(Plan.from_json(saved.replace("05h35m17s", "5h.588")))) == card
}

test "an object can be removed only once no lane has it" {
  expect screen_after("ax").contains("Saturn is still in the lane for 10-inch Dob.")
  expect not screen_after("xlljxaxj").contains("Saturn")
}

test "removing an object, and the edits before it, can be undone and redone from the list" {
  var desk = Desk()
  screen = desk.press("jjjjjxajjjjx")
  expect screen.contains("Removed M15. Press u to undo.") and slots_listed(screen, "M15") is none
  expect slots_listed(desk.press("u"), "M15") == 0
  expect slots_listed(desk.press("u"), "M15") == 1
  expect not desk.press("rr").contains("M15")
}
