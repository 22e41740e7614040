// The cards on the screen, under `c`.
import /src/samples { all_wrong }
import ./desk { Desk, screen_after }

test "c shows a telescope's card with its warnings, and the arrows show the others" {
  screen = screen_after("c")
  expect screen.contains("18:15-18:40  Saturn (planet)")
  expect screen.contains("NOT APPROVED: it's behind the oaks at 18:40")
  expect screen_after("c\x1b[F").contains("Next: pack up.")
  expect screen_after("c\x1b[F\x1b[C").contains("18:15-18:30  Albireo (double)")
}

test "each card on the screen has its own telescope's name" {
  screen = screen_after("llc")
  expect screen.contains("Refractor · Priya") and screen.contains("18:15-18:45  Almach (double)")
}

test "a card follows the latest change" {
  expect screen_after("Jc").contains("18:40-19:05  Saturn (planet)")
}

const every_warning: List<Text> = [
  "NOT APPROVED: it's behind the oaks at 16:10",
  "CLASH: also showing on Birch and Cedar and Dob",
  "Too bright: it needs a darker sky",
  "Runs late: the party closes at 16:10",
  "No variety: it's the same kind of object as the last one",
]

test "the board and the card both show all of a slot's warnings" {
  var desk = Desk(all_wrong())
  screen = desk.press(each("j", "c"))
  for warning in every_warning { expect screen.contains(warning) }
}

test "a narrow card wraps its warnings, and doesn't cut them" {
  var desk = Desk(all_wrong(), (40, 60))
  words = desk.press("c").replace("│", " ").words().list().join(" ")
  for warning in every_warning { expect words.contains(warning) }
}
