// What all the forms have in common. A form's own fields are tested with its feature.
import /src/cards
import /src/samples { hilltop }
import /src/schedule { Schedule }
import ./desk { Desk, plan_after, screen_after }

test "letters typed in a form aren't commands, and Esc drops them" {
  var desk = Desk()
  expect desk.press("sqxu").contains("Hilltop Parkqxu")
  expect desk.press("\x1b") == screen_after("") and not desk.session.has_quit()
}

test "a form that's handed in untouched changes nothing" {
  expect screen_after("xs\x13u") == screen_after("")
}

test "any telescope's or object's form that's handed in untouched changes nothing" {
  for lane in 0..3 { expect plan_after("l".repeat(lane) + "t\x13") == hilltop() }
  for index in 0..12 {
    expect plan_after("a" + "j".repeat(index) + "e\x13") == hilltop()
  }
}

test "the forms refuse degrees and minutes that are run together" {
  (to_field, typed) =
    each(("ae\r\r\r", "-0045"), ("ae\r\r\r", "+0003.5"), ("ae\r\r", "0005h"), ("s\r\r", "0005 W"))

  var desk = Desk()
  expect desk.press("{to_field}\x15{typed}\x13").contains("can't be \"{typed}\".")
  expect desk.plan() == hilltop()
}

test "a note that's pasted on two lines is printed as it reads" {
  plan = plan_after("ae\r\r\r\r\x15\x1b[200~Use the 9 mm.\rLook for Titan.\x1b[201~\x13")
  expect cards.printout(Schedule.of(plan)).contains("Use the 9 mm. Look for Titan.\n")
}

test "in any field of free text, any line break or tab counts as a space" {
  to_field = each("s", "t", "t\r", "ae", "ae\r\r\r\r")
  gap = each("\r", "\n", "\r\n", "\t")
  expect plan_after("{to_field}\x15\x1b[200~One{gap}Two\x1b[201~\x13")
    == plan_after("{to_field}\x15One Two\x13")
}
