// The site's form, which begins a new plan and is under `s`. Its time zone is in zones.tests.
import ./desk { Desk, screen_after, site_keys }

test "a new plan begins by asking for the site" {
  var desk = Desk(none)
  expect desk.press("").contains("Where and when")
  expect desk.press(site_keys).contains("Beach · Sat 5 Jun 2027, 18:00-21:00 AEST")
}

test "canceling the first form quits" {
  var desk = Desk(none)
  _ = desk.press("\x1b")
  expect desk.session.has_quit() and desk.app.planner is none
}

test "a mistake keeps the form open, at the field that has it" {
  var desk = Desk(none)
  screen = desk.press(site_keys.replace("151.21 E", "151.21"))
  expect screen.contains(`Longitude can't be "151.21".`) and screen.contains("With its side")
  expect not desk.press(" E").contains("can't be")
  expect desk.press("\x13").contains("Beach · Sat 5 Jun 2027")
}

test "a new date recalculates the lanes, and warns about what moves" {
  screen = screen_after("s\x1b[B\x1b[B\x1b[B\x1b[B\x152027-03-13\x13")
  expect screen.contains("Sat 13 Mar 2027") and screen.contains("18:15 ✗*Albireo")
  expect screen.contains("enter their coordinates for the new date: Saturn")
}

test "only a new date brings the reminder, which covers the Moon and comets too" {
  expect not screen_after("s Two\x13").contains("These move")

  kind = each("moon", "comet")
  screen = screen_after("aje\r\x15{kind}\x13qs\r\r\r\r\x152027-03-13\x13")
  expect screen.contains("for the new date: Saturn, Albireo")
}
