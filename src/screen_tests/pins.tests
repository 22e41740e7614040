// Pinning a slot with `p`. What a search does around a pin is in searches.tests.
import /src/cards
import /src/samples { all_wrong, hilltop }
import /src/schedule { Schedule }
import ./desk { Desk, plan_after, screen_after }

test "p pins a slot or a break, and is undone and redone like any edit" {
  expect screen_after("jp").contains("@18:40 ✗ Orion Nebula  22°")
  expect screen_after("ljjjp").contains("@19:30   break")
  expect screen_after(each("pp", "pu")) == screen_after("")
  expect screen_after("pur") == screen_after("p")
}

test "a pin hides none of a slot's other marks, and isn't on the cards" {
  var desk = Desk(all_wrong())
  unpinned = desk.press("j")
  expect desk.press("p") == unpinned.replace("\n 16:10 ✗!M81", "\n@16:10 ✗!M81")
  expect desk.press("").contains("@16:10 ✗!M81")
  expect cards.printout(Schedule.of(plan_after("jp"))) == cards.printout(Schedule.of(hilltop()))
}

test "edits by hand shift or move a pinned slot, and a slot that's added after it isn't pinned" {
  (keys, wanted) = each(
    ("jpk+", "@18:45 ✗ Orion Nebula"),
    ("jpL", "@18:30 ✓ Orion Nebula"),
    ("pb", "@18:15 ✓ Saturn"),
    ("pae Two\x13\x1b", "@18:15 ✓ Saturn Two"),
  )

  screen = screen_after(keys)
  expect screen.contains(wanted) and screen.count("@") == 1
}
